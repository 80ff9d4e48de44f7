// Laws about a trial of any one call, which are proved and never run. Like those in proved.stet,
// they say only what a user can see. They're in this folder because one step of their proofs speaks
// of ages, which a user can't ask about.

import ./container { GroupId, Groups, Mark }

// Any call that can change a container.
pub type Call =
  | add_group
  | insert(GroupId, Text, Int)
  | adjust(Text, Int)
  | adjust_group(GroupId, Int)
  | merge(GroupId, GroupId)
  | move(Text, GroupId)
  | pop_min(GroupId)
  | pop_max(GroupId)
  | remove(Text)
  | remove_group(GroupId)
  | mark
  | roll_back(Mark)
  | keep(Mark)

fn make(edit groups: Groups<Text>, call: Call) {
  match call {
    :add_group => _ = groups.add_group()
    :insert(group, key, value) => groups.insert(group, key, value)
    :adjust(key, amount) => groups.adjust(key, amount)
    :adjust_group(group, amount) => groups.adjust_group(group, amount)
    :merge(target, source) => groups.merge(target, source)
    :move(key, group) => groups.move(key, group)
    :pop_min(group) => _ = groups.pop_min(group)
    :pop_max(group) => _ = groups.pop_max(group)
    :remove(key) => _ = groups.remove(key)
    :remove_group(group) => _ = groups.remove_group(group)
    :mark => _ = groups.mark()
    :roll_back(mark) => groups.roll_back(mark)
    :keep(mark) => groups.keep(mark)
  }
}

// Whatever call was tried, a roll back gives every key the value and the group that it had.
pub fn a_roll_back_restores_each_member(edit groups: Groups<Text>, call: Call, key: Text) -> Bool {
  claim if succeeds { result }

  (before, owner) = (groups.value(key), groups.group_of(key))
  try_and_take_back(edit groups, call)
  groups.value(key) == before and groups.group_of(key) == owner
}

// Each group is back too, with its size and its total.
pub fn a_roll_back_restores_each_group(
  edit groups: Groups<Text>,
  call: Call,
  group: GroupId,
) -> Bool {
  claim if succeeds { result }

  (size, total) = (groups.size(group), groups.total(group))
  try_and_take_back(edit groups, call)
  groups.has_group(group) and groups.size(group) == size and groups.total(group) == total
}

// The same member is its smallest, even if it's tied with others.
pub fn a_roll_back_restores_the_min(edit groups: Groups<Text>, call: Call, group: GroupId) -> Bool {
  claim if succeeds { result }

  smallest = groups.min(group)
  try_and_take_back(edit groups, call)
  groups.min(group) == smallest
}

pub fn a_roll_back_restores_the_max(edit groups: Groups<Text>, call: Call, group: GroupId) -> Bool {
  claim if succeeds { result }

  largest = groups.max(group)
  try_and_take_back(edit groups, call)
  groups.max(group) == largest
}

// The laws about ties need the order of age stated here. Without it, their proofs take minutes.
fn try_and_take_back(edit groups: Groups<Text>, call: Call) {
  claim every key: Text {
    if succeeds {
      groups.value(key) == (old groups).value(key)
        and groups.group_of(key) == (old groups).group_of(key)
        and every other: Text {
          groups.is_older(key, other) == (old groups).is_older(key, other)
        }
    }
  }

  mark = groups.mark()
  make(edit groups, call)
  groups.roll_back(mark)
}

// The id of a group from an abandoned trial stays refused, and isn't given to another.
pub fn an_abandoned_id_names_nothing(edit groups: Groups<Text>, call: Call) -> Bool {
  claim if succeeds { result }

  mark = groups.mark()
  abandoned = groups.add_group()
  groups.roll_back(mark)
  make(edit groups, call)
  groups.add_group() != abandoned and not groups.has_group(abandoned)
}

// A mark that a roll back closed stays refused, even when another has taken its place.
pub fn a_closed_mark_stays_closed(edit groups: Groups<Text>, call: Call) -> Bool {
  claim if succeeds { result }

  (outer, inner) = (groups.mark(), groups.mark())
  groups.roll_back(outer)
  make(edit groups, call)
  if groups.mark() == inner { return false }
  groups.roll_back(inner) catch refusal { return refusal is :unknown_mark }
  false
}
