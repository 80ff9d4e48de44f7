// Trials around a container's 2^32nd insertion, which renumbers the births. If that came again for
// each mark, these tests would need minutes, and meet their time limit.

import groups { GroupId, Groups, Mark }
import /src/container { renumber_after }

// A member's value is its key modulo 1,000, so there are ties at both ends.
fn large_group(edit groups: Groups<Int>, size: Size) -> GroupId {
  group = groups.add_group()
  for key in 0..size { groups.insert(group, key, key % 1000) }
  group
}

fn back_out(edit groups: Groups<Int>, mark: Mark) {
  groups.roll_back(mark)
  groups.keep(mark)
}

test "backing out of nested adjustments is quick, when the last mark has the 2^32nd insertion" {
  var groups = Groups<Int>.new(), marks = List<Mark>()
  (a, b) = (large_group(edit groups, 1_000_000), groups.add_group())
  renumber_after(edit groups, 0)
  for _ in 0..2000 {
    marks.push(groups.mark())
    groups.adjust_group(a, 1)
  }

  groups.insert(b, -1, 0)
  for mark in reverse marks { back_out(edit groups, mark) }
  expect groups.size(b) == 0 and groups.total(a) == 499_500_000
  expect groups.min(a)?.key == 0 and groups.max(a)?.key == 999
}

test "backing out of nested insertions is quick, when the 2^32nd is among them" {
  var groups = Groups<Int>.new(), marks = List<Mark>()
  a = large_group(edit groups, 1_000_000)
  renumber_after(edit groups, 999)
  for key in 1_000_000..1_002_000 {
    marks.push(groups.mark())
    groups.insert(a, key, 0)
  }

  for mark in reverse marks { back_out(edit groups, mark) }
  expect groups.size(a) == 1_000_000 and groups.total(a) == 499_500_000
  groups.insert(a, -2, 0)
  groups.insert(a, -3, 999)
  expect groups.min(a)?.key == 0 and groups.max(a)?.key == 999
}
