type SmallKey = Int where 0 <= it < 20

fn place_for(slot: Slot) -> Place { Place { offset: -Int(slot), bucket: slot + 100, cell: 7 } }

test "each member keeps its slot, and no more are used than there were members at once" (
  keys: List<SmallKey>,
) {
  var roster = Roster<Text>.new(), slots = Map<Text, Slot>(), most = 0

  // A key joins if it's absent, and leaves if it's present.
  for number in keys + keys.reversed() + keys {
    key = "key {number}"
    if slots.swap_remove(key) is some(slot) {
      expect roster.admit(key) is none
      roster.release(slot)
      expect roster.find(key) is none
    } else {
      slot = roster.admit(key) else panic("the key is absent")
      roster.set_place(slot, place_for(slot))
      slots[key] = slot
    }

    most = max(most, slots.size)
    expect roster.seats.size == most
    for member, slot in slots {
      expect roster.find(member) == slot and roster.key(slot) == member
      expect roster.place(slot) == place_for(slot)
    }
  }
}

// Adds a key that's absent, or removes one that's present.
fn Roster.toggle(edit self, key: K) {
  if @find(key) is some(slot) { return @release(slot) }
  slot = @admit(key) else panic("the key is absent")
  @set_place(slot, place_for(slot))
}

test "a roll back restores every seat, and every key but a vacant slot's" (
  earlier: List<SmallKey>,
  outer: List<SmallKey>,
  inner: List<SmallKey>,
) {
  var roster = Roster<Text>.new(), marks = List<(RosterMark<Text>, Roster<Text>)>()
  for numbers in [earlier, outer, inner] {
    marks.push((roster.mark(), copy roster))
    for number in numbers + numbers.reversed() + numbers { roster.toggle("key {number}") }
  }

  for depth in if each(false, true) { [2, 1, 0] } else { [1, 1, 0] } {
    (mark, before) = marks[depth]
    roster.roll_back(depth, mark)
    expect roster.seats.values() == before.seats.values()
    for slot, seat in before.seats.values() {
      expect seat[0] is :vacant(_, _) or roster.key(Slot(slot)) == before.key(Slot(slot))
    }

    expect roster.first_vacant == before.first_vacant
    for number in inner { roster.toggle("key {number}") }
  }
}

test "once no mark is open, new keys fill every slot that has no member" (
  rounds: List<(List<SmallKey>, Bool)>,
) {
  var roster = Roster<Text>.new()
  for number in 0..10 { roster.toggle("key {number}") }
  _ = roster.mark()
  for (numbers, is_kept) in rounds {
    mark = roster.mark()
    for number in numbers { roster.toggle("key {number}") }
    if not is_kept { roster.roll_back(1, mark) }
    roster.keep(1)
  }

  roster.keep(0)
  size = roster.seats.size
  for at in 0..roster.seats.keys().count(key => roster.find(key) is none) {
    roster.toggle("new {at}")
  }

  expect roster.seats.size == size
}

test "keys that come and go under one mark need only one more slot" {
  var roster = Roster<Int>.new()
  roster.toggle(0)
  _ = roster.mark()
  for key in 0..100 {
    roster.toggle(key)
    roster.toggle(key + 1)
  }

  expect roster.seats.size == 2
}
