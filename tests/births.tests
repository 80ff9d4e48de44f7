// Trials around a container's 2^32nd insertion, which renumbers the births. If that came again for
// each mark, these tests would need minutes, and meet their limit of steps.

import groups { GroupId, Groups, Mark, Member }
import /src/container { renumber_after }

// A member's value is its key modulo 1,000, so there are ties at both ends.
fn large_group(edit groups: Groups<Int>, size: Size) -> GroupId {
  group = groups.add_group()
  for key in 0..size { groups.insert(group, key, key % 1000) }
  group
}

fn back_out(edit groups: Groups<Int>, mark: Mark) {
  groups.roll_back(mark)
  groups.keep(mark)
}

test "backing out of nested adjustments is quick, when the last mark has the 2^32nd insertion" {
  var groups = Groups<Int>.new(), marks = List<Mark>()
  (a, b) = (large_group(edit groups, 1_000_000), groups.add_group())
  renumber_after(edit groups, 0)
  for _ in 0..2000 {
    marks.push(groups.mark())
    groups.adjust_group(a, 1)
  }

  groups.insert(b, -1, 0)
  for mark in reverse marks { back_out(edit groups, mark) }
  expect groups.size(b) == 0 and groups.total(a) == 499_500_000
  expect groups.min(a)?.key == 0 and groups.max(a)?.key == 999
}

test "backing out of nested insertions is quick, when the 2^32nd is among them" {
  var groups = Groups<Int>.new(), marks = List<Mark>()
  a = large_group(edit groups, 1_000_000)
  renumber_after(edit groups, 999)
  for key in 1_000_000..1_002_000 {
    marks.push(groups.mark())
    groups.insert(a, key, 0)
  }

  for mark in reverse marks { back_out(edit groups, mark) }
  expect groups.size(a) == 1_000_000 and groups.total(a) == 499_500_000
  groups.insert(a, -2, 0)
  groups.insert(a, -3, 999)
  expect groups.min(a)?.key == 0 and groups.max(a)?.key == 999
}

type Step = adjust_group | insert | pop_min | kept_insertion | abandoned_insertion

type Crowd { groups: Groups<Int>, group: GroupId, next_key: Int = -1 }

fn Crowd.take_step(edit self, step: Step) {
  @next_key -= 1
  match step {
    :adjust_group => @groups.adjust_group(@group, 1)
    :insert => @groups.insert(@group, @next_key, 0)
    :pop_min => _ = @groups.pop_min(@group)
    :kept_insertion | :abandoned_insertion => {
      mark = @groups.mark()
      @groups.insert(@group, @next_key, 0)
      if step is :abandoned_insertion { @groups.roll_back(mark) }
      @groups.keep(mark)
    }
  }
}

fn Crowd.answers(self) -> (Member<Int>?, Member<Int>?, i128) {
  (@groups.min(@group), @groups.max(@group), @groups.total(@group))
}

test "nested marks are quick, whatever is done on the way in and on the way out" {
  (going_in, coming_out) = (each(Step.all), each(Step.all))
  var groups = Groups<Int>.new()
  group = large_group(edit groups, 100_000)
  renumber_after(edit groups, each(0, 5000))
  var crowd = Crowd { groups, group }
  levels = List.filled_by(10_000, _ => {
    level = (crowd.groups.mark(), crowd.answers())
    crowd.take_step(going_in)
    level
  })

  for (mark, answers) in reverse levels {
    back_out(edit crowd.groups, mark)
    expect crowd.answers() == answers
    crowd.take_step(coming_out)
  }
}
