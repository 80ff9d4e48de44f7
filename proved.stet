// Laws about several calls, which are proved and never run. Users can't import this file.

import ./groups { GroupId, Groups }

// A group's adjustment gives each of its members exactly the amount, and leaves everyone else
// alone. Nobody joins, leaves or changes group.
pub fn adjust_group_reaches_just_its_members(
  edit groups: Groups<Text>,
  group: GroupId,
  amount: Int,
  key: Text,
) -> Bool {
  tested claim result

  (before, owner) = (groups.value(key), groups.group_of(key))
  groups.adjust_group(group, amount) catch _ { return groups.value(key) == before }

  gain = if owner == group { amount } else { 0 }
  is_exact = match (before, groups.value(key)) {
    (some(was), some(now)) => now == i128(was) + gain
    (none, none) => true
    else => false
  }

  is_exact and groups.group_of(key) == owner
}
