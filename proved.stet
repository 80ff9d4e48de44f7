// Laws about several calls, which are proved and never run. Users can't import this file.

import ./groups { GroupId, Groups, Member }

pub fn a_refused_insertion_changes_nothing(
  edit groups: Groups<Text>,
  group: GroupId,
  key: Text,
  value: Int,
) {
  claim if fails { identical(groups, old groups) }

  proof maps_go_by_entries()
  groups.insert(group, key, value)
}

// After a group's adjustment, the same members are at its ends, and each has gained exactly the
// amount.
pub fn adjust_group_moves_both_ends(
  edit groups: Groups<Text>,
  group: GroupId,
  amount: Int,
) -> Bool {
  claim if succeeds { result }

  (smallest, largest) = (groups.min(group), groups.max(group))
  groups.adjust_group(group, amount)
  has_gained(smallest, groups.min(group), amount) and has_gained(largest, groups.max(group), amount)
}

fn has_gained(before: Member<Text>?, after: Member<Text>?, amount: Int) -> Bool {
  match (before, after) {
    (some(was), some(now)) => now.key == was.key and now.value == i128(was.value) + amount
    (none, none) => true
    else => false
  }
}
