import ./container { OpenMark, renumber_births }
import ./helpers { roster_with_slots }

// A forest, with the place of each member by its slot. tests/model.tests covers the rest of it.
type Tracked {
  forest: Forest = Forest.new(),
  roster: Roster<Int> = roster_with_slots(701),
  marks: List<OpenMark<Int>> = [],
}

fn Tracked.insert(edit self, head: BucketId, slot: Slot, value: Int) {
  if @forest.is_out_of_births() { renumber_births(edit @forest, edit @marks) }
  place = @forest.insert(head, slot, value, edit @roster)
  @roster.set_place(slot, place)
}

fn Tracked.mark(edit self) {
  @marks.push(OpenMark { serial: @marks.size, forest: @forest.mark(), roster: @roster.mark() })
}

fn Tracked.pop(edit self, head: BucketId, end: End) -> Slot? {
  (slot, value) = try @forest.extreme(head, end)
  @forest.remove(head, slot, @roster.place(slot), value)
  slot
}

test "ties still go to the older member when the births run out" {
  count = each(5, 700)
  var tracked = Tracked {}
  heads = [tracked.forest.add_group(), tracked.forest.add_group()]
  leave_births(edit tracked.forest, each(0, 3, count - 1))

  // Older members have larger slots, and some have left.
  slots = List.filled_by(count, age => Slot(count - age))
  for age, slot in slots {
    tracked.insert(heads[age % 2], 0, -1)
    tracked.insert(heads[age % 2], slot, 7)
    expect tracked.pop(heads[age % 2], low) == 0
  }

  expect tracked.forest.next_birth <= 2 * count
  tracked.forest.merge(heads[0], heads[1], edit tracked.roster)
  expect tracked.forest.members(heads[0]).map(entry => slot_in(entry.tag)) == slots
  for age, slot in slots { expect tracked.pop(heads[0], End(age % 2)) == slot }
}

test "a steady turnover of members needs no more buckets" {
  var tracked = Tracked {}
  head = tracked.forest.add_group()
  for slot in 0..100 { tracked.insert(head, Slot(slot), 0) }
  for value in 1..3000 {
    tracked.insert(head, tracked.pop(head, low) else panic("it has members"), value)
  }

  expect tracked.forest.add_group() <= 6
}

test "members that keep moving need no more buckets, and no births" {
  var tracked = Tracked {}
  heads = [tracked.forest.add_group(), tracked.forest.add_group()]
  for slot in 0..100 { tracked.insert(heads[0], Slot(slot), 0) }
  for round in 1..30 {
    for slot in 0..100 {
      tracked.forest.move(Slot(slot), heads[round % 2], edit tracked.roster)
    }
  }

  expect tracked.forest.size(heads[1]) == 100 and tracked.forest.next_birth == 100
  expect tracked.forest.buckets.spent.size <= 8
}

test "a roll back splits any kind of merge again, and the forest can go on from there" {
  sizes = [each(0, 20, 600), each(1, 20, 600)]
  var tracked = Tracked { roster: roster_with_slots(1200) }
  heads = [tracked.forest.add_group(), tracked.forest.add_group()]
  for side, size in sizes {
    for at in 0..size {
      tracked.insert(heads[side], Slot(2 * at + side), at * 7 % 11)
    }
  }

  before = copy tracked
  mark = tracked.forest.mark()
  tracked.forest.shift(heads[1], -3)
  tracked.forest.merge(heads[0], heads[1], edit tracked.roster)
  while tracked.pop(heads[0], low) is not none {}
  tracked.forest.roll_back(0, mark)
  tracked.roster = before.roster

  for head in heads {
    var expected = before.forest.members(head)
    expect tracked.forest.members(head) == expected
    expect tracked.forest.total(head) == before.forest.total(head)
    expected.sort_by_int(entry => -entry.value)
    for entry in expected { expect tracked.pop(head, high) == slot_in(entry.tag) }
  }
}

test "trials don't keep renumbering the births, and an earlier mark can still be reached" {
  count = each(5, 600)
  var tracked = Tracked {}
  head = tracked.forest.add_group()
  leave_births(edit tracked.forest, count + 2)
  slots = List.filled_by(count, age => Slot(count - age))
  for slot in slots { tracked.insert(head, slot, 7) }

  tracked.mark()
  tracked.insert(head, 0, 7)
  tracked.mark()

  // The renumbering counts the two members that came after the first mark, and the empty cells'
  // tag.
  next_birth = count + 3
  for _ in 0..2 {
    for slot in 690..700 { tracked.insert(head, Slot(slot), 7) }
    tracked.forest.roll_back(1, tracked.marks[1].forest)
    expect tracked.forest.next_birth == next_birth
    expect tracked.forest.members(head).map(entry => slot_in(entry.tag)) == slots + [Slot(0)]
  }

  tracked.forest.roll_back(0, tracked.marks[0].forest)
  expect tracked.forest.next_birth == next_birth
  for age, slot in slots { expect tracked.pop(head, End(age % 2)) == slot }
  expect tracked.pop(head, low) is none
}
