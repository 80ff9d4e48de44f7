const bottom = Int.min_value()
const top = Int.max_value()

fn entry(value: Int, birth: u32, slot: Slot) -> Entry { Entry { value, tag: tag_of(birth, slot) } }

test "the value decides before age does" {
  (small, large) = each((3, 8), (bottom, top), (-1, 0))
  (first, second) = each((u32(0), u32(1)), (u32(1), u32(0)))
  (a, b) = (entry(small, first, 0), entry(large, second, 1))
  expect better(a, b, low) == a and better(b, a, low) == a
  expect better(a, b, high) == b and better(b, a, high) == b
}

test "a tie goes to the older member at both ends, whichever slot it has" {
  slot = each(u32(0), u32.max_value())
  (older, younger) = (entry(5, 0, slot), entry(5, 1, 7))
  end = each(low, high)
  expect better(older, younger, end) == older and better(younger, older, end) == older
  expect slot_in(older.tag) == slot
}

test "offsets span the whole range" {
  (base, value) = (each(bottom, -1, 0, top), each(bottom, -1, 0, top))
  offset = offset_from(base, value)
  expect added_to(base, offset) == value and base_under(value, offset) == base
}
