// What the arithmetic in order.stet means. Nothing here is compiled.

import ./order {
  Entry, Offset, Slot, added_to, base_under, better, birth_in, fits, high, low, offset_from,
  slot_in, tag_of,
}

pub proof fn tags_go_by_age(birth: u32, slot: Slot, later: u32, other: Slot) {
  require birth < later

  claim tag_of(birth, slot) < tag_of(later, other)
  claim birth_in(tag_of(birth, slot)) == birth and slot_in(tag_of(birth, slot)) == slot
}

pub proof fn the_value_decides_and_then_the_age(a: Entry, b: Entry) {
  spec older = if a.tag < b.tag { a } else { b }
  claim better(a, b, low)
    == if a.value == b.value { older } else if a.value < b.value { a } else { b }
  claim better(a, b, high)
    == if a.value == b.value { older } else if a.value > b.value { a } else { b }
}

// An offset loses nothing, whatever its base is. When the base moves, the value moves by exactly as
// much, as long as it still fits.
pub proof fn an_offset_follows_its_base(value: Int, base: Offset, amount: Int) {
  require fits(value), fits(base), fits(amount), fits(value + amount)

  spec offset = offset_from(base, value)
  claim added_to(base, offset) == value and base_under(value, offset) == base
  claim added_to(added_to(base, amount), offset) == value + amount
}
