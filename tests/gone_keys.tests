// Trials after a long key has gone. If each of them paid for that key, these tests would meet their
// limit of steps.

import groups { Groups, Member }

test "an extracted key doesn't slow the trials that insert another" {
  var groups = Groups<Text>.new()
  (a, long) = (groups.add_group(), "x".repeat(1_000_000))
  groups.insert(a, "stay", 5)
  groups.insert(a, long, 1)
  expect groups.pop_min(a)?.key == long
  for _ in 0..200_000 {
    mark = groups.mark()
    groups.insert(a, "new", 2)
    groups.roll_back(mark)
    groups.keep(mark)
  }

  expect groups.members(a) == [Member<Text> { key: "stay", value: 5 }]
  expect not groups.has(long) and not groups.has("new")
}
