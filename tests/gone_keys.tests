// Trials after a long key has gone. If each of them paid for that key, these tests would meet their
// limit of steps.

import groups { GroupId, Groups, Member }

test "an extracted key doesn't slow the trials that insert another" {
  var groups = Groups<Text>.new()
  (a, long) = (groups.add_group(), "x".repeat(1_000_000))
  groups.insert(a, "stay", 5)
  groups.insert(a, long, 1)
  expect groups.pop_min(a)?.key == long
  for _ in 0..200_000 {
    mark = groups.mark()
    groups.insert(a, "new", 2)
    groups.roll_back(mark)
    groups.keep(mark)
  }

  expect groups.members(a) == [Member<Text> { key: "stay", value: 5 }]
  expect not groups.has(long) and not groups.has("new")
}

type Exit = popped | removed | group_removed | removed_in_a_kept_trial | insertion_rolled_back

fn come_and_go(edit groups: Groups<Text>, key: Text, exit: Exit, is_under_a_mark: Bool) {
  group = groups.add_group()
  if exit is not :insertion_rolled_back { groups.insert(group, key, 1) }
  if is_under_a_mark { _ = groups.mark() }
  match exit {
    :popped => _ = groups.pop_max(group)
    :removed => _ = groups.remove(key)
    :group_removed => _ = groups.remove_group(group)
    :removed_in_a_kept_trial => {
      mark = groups.mark()
      _ = groups.remove(key)
      groups.keep(mark)
    }
    :insertion_rolled_back => {
      mark = groups.mark()
      groups.insert(group, key, 1)
      groups.roll_back(mark)
      groups.keep(mark)
    }
  }
}

type Trial = same_key | fresh_keys | leave_and_return

fn try_and_take_back(edit groups: Groups<Text>, group: GroupId, trial: Trial, round: Int) {
  mark = groups.mark()
  match trial {
    :same_key => groups.insert(group, "new", 2)
    :fresh_keys => for at in 0..3 { groups.insert(group, "new {round} {at}", 2) }
    :leave_and_return => {
      _ = groups.remove("stay")
      groups.insert(group, "new {round}", 2)
      groups.insert(group, "stay", 2)
    }
  }

  groups.roll_back(mark)
  groups.keep(mark)
}

test "however a key went, it doesn't slow any kind of trial" {
  var groups = Groups<Text>.new()
  (group, long) = (groups.add_group(), "x".repeat(1000).repeat(20_000))
  groups.insert(group, "stay", 5)
  for at in 0..each(0, 2) { groups.insert(group, "left {at}", 0) }
  while groups.size(group) > 1 { _ = groups.pop_min(group) }
  come_and_go(edit groups, long, each(Exit.all), is_under_a_mark: each(false, true))

  trial = each(Trial.all)
  for round in 0..10_000 { try_and_take_back(edit groups, group, trial, round) }
  expect groups.members(group) == [Member<Text> { key: "stay", value: 5 }] and not groups.has(long)
}
