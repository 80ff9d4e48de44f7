// The package's rules, as a user sees them. Each heading below is followed by one rule's tests.

const bottom = Int.min_value()
const top = Int.max_value()

fn member(key: Str, value: Int) -> Member<Text> { Member { key, value } }

// Adds a group with these members, oldest first.
fn group_with(edit groups: Groups<Text>, members: [(Str, Int)]) -> GroupId {
  group = groups.add_group()
  for (key, value) in members { groups.insert(group, key, value) }
  group
}

// Members, sizes and totals.

test "a member is found by its key, and a group knows its extremes and its total" {
  var groups = Groups<Text>.new()
  group = group_with(edit groups, [("a", 4), ("b", -2), ("c", 9)])
  expect groups.value("a") == 4 and groups.group_of("a") == group
  expect groups.min(group) == member("b", -2) and groups.max(group) == member("c", 9)
  expect groups.size(group) == 3 and groups.total(group) == 11
  expect groups.value("z") is none and groups.group_of("z") is none and not groups.has("z")
}

test "an empty group has no extremes" {
  var groups = Groups<Text>.new()
  group = groups.add_group()
  expect groups.min(group) is none and groups.max(group) is none
  expect groups.size(group) == 0 and groups.total(group) == 0
}

test "a key can't be used twice, even in another group" {
  var groups = Groups<Text>.new()
  first = group_with(edit groups, [("a", 1)])
  second = groups.add_group()
  expect groups.insert(each(first, second), "a", 2) fails :duplicate_key
  expect groups.value("a") == 1 and groups.size(first) == 1 and groups.size(second) == 0
}

test "a total is exact beyond the range of an Int" {
  var groups = Groups<Text>.new()
  value = each(bottom, top)
  group = group_with(edit groups, [("a", value), ("b", value), ("c", value)])
  expect groups.total(group) == i128(value) * 3
}

test "a group's members are listed oldest first, and leave when it's removed" {
  var groups = Groups<Text>.new()
  other = group_with(edit groups, [("x", 0), ("y", 0)])
  group = group_with(edit groups, [("a", 7), ("b", 3)])
  _ = groups.remove("x")
  groups.insert(group, "c", 5)  // This takes the slot that x had.
  groups.adjust_group(group, 1)

  expected: List<Member<Text>> = [member("a", 8), member("b", 4), member("c", 6)]
  expect groups.members(group) == expected
  expect groups.remove_group(group) == expected
  expect not groups.has_group(group) and not groups.has("a")
  expect groups.remove_group(group) fails :unknown_group
  expect groups.members(other) == [member("y", 0)]
}

// Adjustments reach just the members that they should.

test "a group's adjustment reaches its present members, and nobody else" {
  var groups = Groups<Text>.new()
  group = groups.add_group()
  _ = group_with(edit groups, [("outsider", 1)])
  groups.adjust_group(group, 1000)
  groups.insert(group, "early", 1)
  groups.adjust_group(group, 100)
  groups.insert(group, "late", 1)
  groups.adjust_group(group, -10)
  expect groups.value("early") == 91 and groups.value("late") == -9
  expect groups.value("outsider") == 1 and groups.total(group) == 82
}

test "after a move, a member gets only its new group's later adjustments" {
  var groups = Groups<Text>.new()
  source = group_with(edit groups, [("a", 10), ("b", 20)])
  target = group_with(edit groups, [("c", 1)])
  groups.adjust_group(source, 5)
  groups.adjust_group(target, -100)
  groups.move("a", target)
  expect groups.value("a") == 15

  groups.adjust_group(source, 1000)
  groups.adjust_group(target, 2)
  expect groups.value("b") == 1025 and groups.value("c") == -97
  expect groups.pop_max(target) == member("a", 17)
}

test "one member can be adjusted past the others, and keeps its age" {
  var groups = Groups<Text>.new()
  group = group_with(edit groups, [("a", 1), ("b", 5), ("c", 9)])
  groups.adjust_group(group, 100)
  groups.adjust("a", 8)
  expect groups.min(group) == member("b", 105) and groups.max(group) == member("a", 109)
  expect groups.value("c") == 109 and groups.total(group) == 323
  expect groups.adjust("z", 1) fails :unknown_key
}

// Merges and moves change no value.

test "a merge keeps every value, and later adjustments reach both sides" {
  var groups = Groups<Text>.new()
  left = group_with(edit groups, [("a", 1), ("b", 2)])
  right = group_with(edit groups, [("c", 3)])
  groups.adjust_group(left, 10)
  groups.adjust_group(right, -10)
  groups.merge(left, right)
  expect groups.value("a") == 11 and groups.value("b") == 12 and groups.value("c") == -7
  expect groups.group_of("c") == left and groups.size(left) == 3 and groups.total(left) == 16

  groups.adjust_group(left, 7)
  expect groups.min(left) == member("c", 0) and groups.max(left) == member("b", 19)
}

test "merging a group with itself does nothing" {
  var groups = Groups<Text>.new()
  group = group_with(edit groups, [("a", 1)])
  groups.merge(group, group)
  expect groups.size(group) == 1 and groups.total(group) == 1
}

test "a move takes one member to another group, with its value" {
  var groups = Groups<Text>.new()
  source = group_with(edit groups, [("a", 12), ("b", 7)])
  target = group_with(edit groups, [("c", 4)])
  groups.move("b", target)
  expect groups.value("b") == 7 and groups.group_of("b") == target
  expect groups.size(source) == 1 and groups.total(source) == 12
  expect groups.size(target) == 2 and groups.total(target) == 11
  expect groups.min(source) == member("a", 12) and groups.max(target) == member("b", 7)
}

test "a move may empty a group, and a move to the member's own group does nothing" {
  var groups = Groups<Text>.new()
  source = group_with(edit groups, [("a", 3)])
  target = groups.add_group()
  groups.adjust_group(target, 50)
  groups.move("a", target)
  expect groups.value("a") == 3 and groups.has_group(source)
  expect groups.size(source) == 0 and groups.total(source) == 0 and groups.min(source) is none

  groups.move("a", target)
  expect groups.size(target) == 1 and groups.total(target) == 3
}

test "a move is refused for an unknown group first, and then for an unknown key" {
  var groups = Groups<Text>.new()
  source = group_with(edit groups, [("a", 1)])
  target = group_with(edit groups, [("b", 2)])
  gone = groups.add_group()
  groups.merge(target, gone)
  expect groups.move("a", gone) fails :unknown_group
  expect groups.move("z", target) fails :unknown_key
  expect groups.move("z", gone) fails :unknown_group
  expect groups.value("a") == 1 and groups.group_of("a") == source
}

// Extraction takes the true extreme, and a tie goes to the older member.

test "both ends are extracted in order, and ties go to the older member" {
  var groups = Groups<Text>.new()
  group = group_with(edit groups, [("a", 9), ("b", 1), ("c", 9), ("d", 1), ("e", 5)])
  expect groups.pop_max(group) == member("a", 9)
  expect groups.pop_min(group) == member("b", 1)
  expect groups.total(group) == 15 and not groups.has("a") and not groups.has("b")
  expect groups.pop_min(group) == member("d", 1)
  expect groups.pop_min(group) == member("e", 5)
  expect groups.pop_min(group) == member("c", 9)
  expect groups.pop_min(group) is none
  expect groups.pop_max(group) is none
  expect groups.size(group) == 0 and groups.total(group) == 0
}

test "a key that's inserted again is a new member, which is the youngest" {
  var groups = Groups<Text>.new()
  group = group_with(edit groups, [("a", 0), ("b", 0)])
  groups.adjust_group(group, 3)
  expect groups.remove("a") == 3
  expect groups.remove("a") is none
  groups.insert(group, "a", 3)
  expect groups.min(group) == member("b", 3) and groups.max(group) == member("b", 3)
}

test "a member keeps its age when its group is merged into another" {
  var groups = Groups<Text>.new()
  source = group_with(edit groups, [("older", 5)])
  target = group_with(edit groups, [("younger", 5)])
  groups.merge(target, source)
  expect groups.min(target) == member("older", 5) and groups.max(target) == member("older", 5)
}

// The sizes fill a bucket, a tree's last leaf and a whole branch, or leave room there.
test "a member keeps its age when it moves, and so wins just the ties with younger ones" {
  var groups = Groups<Text>.new()
  source = group_with(edit groups, [("older", 5)])
  target = groups.add_group()
  keys: List<Text> = List.filled_by(each(1, 31, 32, 33, 64, 512), at => "m{at}")
  for key in keys { groups.insert(target, key, 5) }
  groups.insert(source, "younger", 5)

  groups.move("older", target)
  groups.move("younger", target)
  expect groups.min(target) == member("older", 5) and groups.max(target) == member("older", 5)

  is_max = each(false, true)
  for key in [Text("older")] + keys + [Text("younger")] {
    expect member(key, 5) == if is_max { groups.pop_max(target) } else { groups.pop_min(target) }
  }
}

test "a roll back gives a member its age again, even if its key was used again" {
  var groups = Groups<Text>.new()
  group = group_with(edit groups, [("x", 3), ("y", 3), ("z", 3)])
  mark = groups.mark()
  _ = groups.remove("x")
  groups.insert(group, "x", 3)
  expect groups.min(group) == member("y", 3)

  groups.roll_back(mark)
  groups.insert(group, "w", 3)
  expect groups.members(group).map(found => found.key) == ["x", "y", "z", "w"]
  expect groups.min(group) == member("x", 3) and groups.max(group) == member("x", 3)
}

test "a key that leaves and returns in a kept trial is still a new member" {
  var groups = Groups<Text>.new()
  group = group_with(edit groups, [("x", 3), ("y", 3), ("z", 3)])
  mark = groups.mark()
  expect groups.remove("x") == 3 and groups.remove("y") == 3
  groups.insert(group, "y", 3)
  expect groups.insert(group, "y", 9) fails :duplicate_key

  groups.keep(mark)
  groups.insert(group, "w", 3)
  groups.insert(group, "x", 3)
  expect groups.members(group).map(found => found.key) == ["z", "y", "w", "x"]
  expect groups.total(group) == 12
  expect groups.min(group) == member("z", 3) and groups.max(group) == member("z", 3)
}

test "keys can be pairs, and a tie between them goes by age" {
  var groups = Groups<(Int, Int)>.new()
  (source, target) = (groups.add_group(), groups.add_group())
  groups.insert(source, (1, 2), 7)
  groups.insert(target, (2, 1), 4)
  expect groups.insert(target, (1, 2), 0) fails :duplicate_key

  groups.adjust_group(target, 3)
  groups.merge(target, source)
  expect groups.pop_max(target) == Member { key: (1, 2), value: 7 }
  expect groups.pop_max(target) == Member { key: (2, 1), value: 7 }
  expect groups.pop_max(target) is none
}

// A change is refused just if a value would overflow.

test "a group's adjustment is refused if even one member would overflow" {
  var groups = Groups<Text>.new()
  group = group_with(edit groups, [("a", 0), ("high", top - 1), ("low", bottom + 1)])
  expect groups.adjust_group(group, each(2, -2, top, bottom)) fails :overflow
  expect groups.value("a") == 0 and groups.total(group) == -1

  groups.adjust_group(group, 1)
  expect groups.value("high") == top
  groups.adjust_group(group, -2)
  expect groups.value("low") == bottom
}

test "a member's adjustment is refused only if its own value would overflow" {
  var groups = Groups<Text>.new()
  group = group_with(edit groups, [("low", bottom), ("high", top)])
  expect groups.adjust("high", 1) fails :overflow
  expect groups.adjust("low", -1) fails :overflow
  groups.adjust("low", top)
  groups.adjust("high", bottom)
  expect groups.value("low") == -1 and groups.value("high") == -1 and groups.total(group) == -2
}

test "adjustments may add up to more than an Int, as long as the values fit" {
  var groups = Groups<Text>.new()
  group = group_with(edit groups, [("a", bottom)])
  for amount in [top, top, 1] { groups.adjust_group(group, amount) }
  groups.insert(group, "b", bottom)
  expect groups.value("a") == top and groups.value("b") == bottom
}

test "groups at opposite ends of the range can be merged" {
  var groups = Groups<Text>.new()
  lower = group_with(edit groups, [("a", 0)])
  upper = group_with(edit groups, [("b", 0)])
  groups.adjust_group(lower, bottom)
  groups.adjust_group(upper, top)
  groups.merge(upper, lower)
  expect groups.value("a") == bottom and groups.value("b") == top and groups.total(upper) == -1
}

test "a member that has left no longer holds back its group's adjustments" {
  var groups = Groups<Text>.new()
  group = group_with(edit groups, [("a", 0), ("high", top)])
  expect groups.adjust_group(group, top) fails :overflow
  expect groups.pop_max(group) == member("high", top)
  groups.adjust_group(group, top)
  expect groups.value("a") == top
}

test "a member at the limit holds back its new group's adjustments, and not its old one's" {
  var groups = Groups<Text>.new()
  source = group_with(edit groups, [("a", top), ("b", 0)])
  target = group_with(edit groups, [("c", bottom)])
  groups.move("a", target)
  expect groups.total(target) == -1
  expect groups.adjust_group(target, 1) fails :overflow
  groups.adjust_group(source, 1)
  expect groups.value("b") == 1
}

test "values at the limits don't refuse a roll back" {
  var groups = Groups<Text>.new()
  group = group_with(edit groups, [("a", top), ("b", 0)])
  mark = groups.mark()
  groups.adjust_group(group, bottom)
  expect groups.members(group) == [member("a", -1), member("b", bottom)]
  expect groups.adjust_group(group, -1) fails :overflow

  groups.roll_back(mark)
  expect groups.members(group) == [member("a", top), member("b", 0)] and groups.total(group) == top
  expect groups.adjust_group(group, 1) fails :overflow
}

test "an emptied group takes any adjustments, and then members at both limits" {
  var groups = Groups<Text>.new()
  group = group_with(edit groups, [("a", 1)])
  expect groups.pop_min(group) == member("a", 1)
  for _ in 0..3 { groups.adjust_group(group, top) }

  groups.insert(group, "b", top)
  groups.insert(group, "c", bottom)
  expect groups.members(group) == [member("b", top), member("c", bottom)]
  expect groups.total(group) == -1
  expect groups.adjust_group(group, each(1, -1)) fails :overflow
  expect groups.adjust_group(group, 0) succeeds
}

// A refusal says why, and changes nothing.

fn refusal_text(call: fn() fails Refusal) -> Text? {
  call() catch refusal { return "{refusal}" }
  none
}

test "each refusal is shown as a sentence" {
  var groups = Groups<Text>.new()
  kept = group_with(edit groups, [("a", 1)])
  gone = groups.add_group()
  groups.merge(kept, gone)
  closed = groups.mark()
  groups.keep(closed)

  expect refusal_text(() => groups.insert(gone, "a", 2)) == "there's no such group"
  expect refusal_text(() => groups.insert(kept, "a", 2)) == "a member already has that key"
  expect refusal_text(() => groups.adjust("z", 1)) == "no member has that key"
  expect refusal_text(() => groups.adjust("a", top)) == "a member's value wouldn't fit in 64 bits"
  expect refusal_text(() => groups.roll_back(closed)) == "there's no such open mark"
  expect groups.members(kept) == [member("a", 1)]
}

// A roll back undoes every change since its mark.

test "a roll back undoes adjustments, a merge, an extraction and an insertion" {
  var groups = Groups<Text>.new()
  first = group_with(edit groups, [("a", 12), ("b", 7)])
  second = group_with(edit groups, [("c", 5)])
  mark = groups.mark()
  groups.adjust_group(first, -4)
  groups.merge(first, second)
  groups.adjust_group(first, -1)
  expect groups.pop_min(first) == member("b", 2)
  groups.insert(first, "d", 9)
  expect groups.total(first) == 20

  groups.roll_back(mark)
  expect groups.members(first) == [member("a", 12), member("b", 7)] and groups.total(first) == 19
  expect groups.members(second) == [member("c", 5)] and groups.group_of("c") == second
  expect not groups.has("d")
  groups.adjust_group(second, 10)
  expect groups.value("c") == 15 and groups.value("a") == 12
}

test "a roll back undoes a move" {
  var groups = Groups<Text>.new()
  source = group_with(edit groups, [("a", 1)])
  target = group_with(edit groups, [("b", 5)])
  mark = groups.mark()
  groups.move("a", target)
  groups.adjust_group(target, 10)
  expect groups.value("a") == 11

  groups.roll_back(mark)
  expect groups.value("a") == 1 and groups.group_of("a") == source
  expect groups.members(target) == [member("b", 5)]
}

test "a roll back returns a removed group's members, even if a key was used again" {
  var groups = Groups<Text>.new()
  source = group_with(edit groups, [("a", 1)])
  target = group_with(edit groups, [("b", 2)])
  groups.insert(source, "c", 3)
  groups.move("c", target)
  groups.move("a", target)
  groups.adjust_group(target, 10)

  expected: List<Member<Text>> = [member("a", 11), member("b", 12), member("c", 13)]
  mark = groups.mark()
  expect groups.remove_group(target) == expected
  groups.insert(source, "b", 0)

  groups.roll_back(mark)
  expect groups.members(target) == expected and groups.total(target) == 36
  expect groups.size(source) == 0
}

// An id or a mark never comes to name a different one.

test "the id of a group that was merged away is refused, even after new groups are added" {
  var groups = Groups<Text>.new()
  kept = group_with(edit groups, [("a", 1)])
  gone = group_with(edit groups, [("b", 2)])
  groups.merge(kept, gone)
  expect groups.add_group() != gone and not groups.has_group(gone)
  expect groups.insert(gone, "c", 3) fails :unknown_group
  expect groups.adjust_group(gone, 1) fails :unknown_group
  expect groups.pop_min(gone) fails :unknown_group
  expect groups.pop_max(gone) fails :unknown_group
  expect groups.merge(gone, kept) fails :unknown_group
  expect groups.merge(kept, gone) fails :unknown_group
  expect groups.merge(gone, gone) fails :unknown_group
  expect groups.size(kept) == 2 and groups.total(kept) == 3
}

test "a roll back returns a removed group, and an added one's id is refused for good" {
  var groups = Groups<Text>.new()
  group = group_with(edit groups, [("a", 1)])
  mark = groups.mark()
  abandoned = group_with(edit groups, [("c", 2)])
  _ = groups.remove_group(group)

  groups.roll_back(mark)
  later = groups.add_group()
  expect later != abandoned
  expect groups.adjust_group(abandoned, 1) fails :unknown_group
  expect groups.members(group) == [member("a", 1)] and groups.size(later) == 0
  groups.insert(later, "c", 4)
  expect groups.members(later) == [member("c", 4)]
}

test "a group that has returned doesn't pass on the id of one that took its place" {
  var groups = Groups<Text>.new()
  group = groups.add_group()
  mark = groups.mark()
  _ = groups.remove_group(group)
  abandoned = groups.add_group()

  groups.roll_back(mark)
  expect groups.has_group(group) and not groups.has_group(abandoned)
  _ = groups.remove_group(group)
  expect groups.add_group() != abandoned
  expect not groups.has_group(group) and not groups.has_group(abandoned)
}

test "marks nest, and one that's closed never opens again" {
  var groups = Groups<Text>.new()
  group = group_with(edit groups, [("a", 0)])
  first = groups.mark()
  groups.adjust_group(group, 1)
  second = groups.mark()
  groups.adjust_group(group, 10)
  third = groups.mark()
  groups.adjust_group(group, 100)

  groups.roll_back(second)
  expect groups.value("a") == 1
  expect groups.roll_back(third) fails :unknown_mark
  groups.adjust_group(group, 20)
  groups.roll_back(second)
  expect groups.value("a") == 1

  groups.adjust_group(group, 5)
  groups.keep(second)
  expect groups.value("a") == 6
  fourth = groups.mark()
  expect groups.roll_back(second) fails :unknown_mark
  expect groups.keep(third) fails :unknown_mark
  expect groups.value("a") == 6

  groups.roll_back(first)
  expect groups.value("a") == 0
  expect groups.keep(fourth) fails :unknown_mark
  groups.keep(first)
  expect groups.keep(first) fails :unknown_mark
}

test "two marks with no change between them are still two marks" {
  var groups = Groups<Text>.new()
  group = group_with(edit groups, [("a", 5)])
  (first, second) = (groups.mark(), groups.mark())
  expect first != second

  groups.keep(second)
  groups.adjust_group(group, 3)
  expect groups.roll_back(second) fails :unknown_mark
  expect groups.value("a") == 8
  groups.roll_back(first)
  expect groups.value("a") == 5
}

// A copy is independent.

test "a copy of the container is independent, and takes the same ids" {
  var groups = Groups<Text>.new()
  group = group_with(edit groups, [("a", 1), ("b", 2)])
  saved = copy groups
  groups.adjust_group(group, 10)
  _ = groups.pop_min(group)
  expect saved.members(group) == [member("a", 1), member("b", 2)]
}

test "a copy has the same open marks, and goes on independently" {
  var groups = Groups<Text>.new()
  _ = group_with(edit groups, [("a", 1)])
  mark = groups.mark()
  groups.adjust("a", 1)
  var other = copy groups

  groups.keep(mark)
  other.roll_back(mark)
  expect groups.value("a") == 2 and other.value("a") == 1
  expect groups.roll_back(mark) fails :unknown_mark
  other.roll_back(mark)
  expect groups.value("a") == 2 and other.value("a") == 1
}
