// Laws about several calls, which are proved and never run. They use only what a user can see, so
// they don't depend on the words in src/standings.stet being right. Users can't import this file.
// The laws about a trial of any one call are in src/trial_laws.stet.

import ./groups { GroupId, Groups, Member }

pub fn a_refused_insertion_changes_nothing(
  edit groups: Groups<Text>,
  group: GroupId,
  key: Text,
  value: Int,
) {
  claim if fails { identical(groups, old groups) }

  proof maps_go_by_entries()
  groups.insert(group, key, value)
}

// A group's adjustment gives each of its members exactly the amount, and leaves everyone else
// alone. Nobody joins, leaves or changes group.
pub fn adjust_group_reaches_just_its_members(
  edit groups: Groups<Text>,
  group: GroupId,
  amount: Int,
  key: Text,
) -> Bool {
  claim result

  (before, owner) = (groups.value(key), groups.group_of(key))
  groups.adjust_group(group, amount) catch _ { return groups.value(key) == before }

  gain = if owner == group { amount } else { 0 }
  is_exact = match (before, groups.value(key)) {
    (some(was), some(now)) => now == i128(was) + gain
    (none, none) => true
    else => false
  }

  is_exact and groups.group_of(key) == owner
}

// After a group's adjustment, the same members are at its ends, and each has gained exactly the
// amount.
pub fn adjust_group_moves_both_ends(
  edit groups: Groups<Text>,
  group: GroupId,
  amount: Int,
) -> Bool {
  claim if succeeds { result }

  (smallest, largest) = (groups.min(group), groups.max(group))
  groups.adjust_group(group, amount)
  has_gained(smallest, groups.min(group), amount) and has_gained(largest, groups.max(group), amount)
}

fn has_gained(before: Member<Text>?, after: Member<Text>?, amount: Int) -> Bool {
  match (before, after) {
    (some(was), some(now)) => now.key == was.key and now.value == i128(was.value) + amount
    (none, none) => true
    else => false
  }
}

// A merge loses nobody and changes no value, and only the source's members change group.
pub fn merging_changes_no_value(
  edit groups: Groups<Text>,
  target: GroupId,
  source: GroupId,
  key: Text,
) -> Bool {
  claim if succeeds { result }

  (before, owner) = (groups.value(key), groups.group_of(key))
  groups.merge(target, source)
  groups.value(key) == before
    and groups.group_of(key) == if owner == source { target } else { owner }
}

// A move loses nobody and changes no value, even if it's refused. Only its member changes group.
pub fn moving_changes_no_value(
  edit groups: Groups<Text>,
  mover: Text,
  group: GroupId,
  key: Text,
) -> Bool {
  claim result

  (before, owner) = (groups.value(key), groups.group_of(key))
  is_allowed = groups.has(mover) and groups.has_group(group)
  groups.move(mover, group) catch _ {
    return not is_allowed and groups.value(key) == before and groups.group_of(key) == owner
  }

  groups.value(key) == before and groups.group_of(key) == if key == mover { group } else { owner }
}

// What one group loses by a move, the other gains, and both are still there.
pub fn a_move_keeps_sizes_and_totals_exact(
  edit groups: Groups<Text>,
  key: Text,
  to: GroupId,
) -> Bool {
  claim succeeds and result

  from = groups.group_of(key) else return true
  value = groups.value(key) else return false
  if from == to or not groups.has_group(to) { return true }

  sizes = (groups.size(from), groups.size(to))
  totals = (groups.total(from), groups.total(to))
  groups.move(key, to)
  (groups.size(from) + 1, groups.size(to) - 1) == sizes
    and (groups.total(from) + value, groups.total(to) - value) == totals
}

// A member gets its old group's adjustments until it moves, and its new group's from then on.
pub fn adjustments_follow_a_move(
  edit groups: Groups<Text>,
  from: GroupId,
  to: GroupId,
  key: Text,
  start: Int,
  amounts: [Int; 4],
) -> Bool {
  claim if succeeds and from != to { result }

  groups.insert(from, key, start)
  groups.adjust_group(from, amounts[0])
  groups.adjust_group(to, amounts[1])
  groups.move(key, to)
  groups.adjust_group(from, amounts[2])
  groups.adjust_group(to, amounts[3])
  groups.value(key) is some(now) and now == i128(start) + amounts[0] + amounts[3]
}

// A member that goes away and comes back has lost no tie, and won none.
pub fn a_round_trip_keeps_both_ends(edit groups: Groups<Text>, key: Text, away: GroupId) -> Bool {
  claim if succeeds { result }

  home = groups.group_of(key) else return true
  (smallest, largest) = (groups.min(home), groups.max(home))
  groups.move(key, away)
  groups.move(key, home)
  groups.min(home) == smallest and groups.max(home) == largest
}

// A new member gets none of its group's earlier adjustments, and all of its later ones, even after
// that group has been merged into another.
pub fn a_value_is_its_start_plus_its_adjustments(
  edit groups: Groups<Text>,
  first: GroupId,
  second: GroupId,
  key: Text,
  start: Int,
  amounts: [Int; 5],
) -> Bool {
  claim if succeeds and first != second { result }

  groups.adjust_group(first, amounts[0])
  groups.insert(first, key, start)
  groups.adjust_group(first, amounts[1])
  groups.adjust_group(second, amounts[2])
  groups.adjust(key, amounts[3])
  groups.merge(second, first)
  groups.adjust_group(second, amounts[4])
  groups.value(key) is some(now) and now == i128(start) + amounts[1] + amounts[3] + amounts[4]
}

// Nothing that happens to one member, or to another group, changes a bystander.
pub fn a_bystander_is_left_alone(
  edit groups: Groups<Text>,
  group: GroupId,
  key: Text,
  number: Int,
  bystander: Text,
) -> Bool {
  claim if succeeds and bystander != key { result }

  (before, owner) = (groups.value(bystander), groups.group_of(bystander))
  _ = groups.remove(key)
  groups.insert(group, key, number)
  groups.adjust(key, number)
  if groups.pop_min(group)?.key == bystander or groups.pop_max(group)?.key == bystander {
    return true
  }

  if owner != group { _ = groups.remove_group(group) }
  groups.value(bystander) == before and groups.group_of(bystander) == owner
}

// No member of a group is below its smallest or above its largest, or is left off its list.
pub fn nobody_is_beyond_the_ends(groups: Groups<Text>, key: Text) -> Bool {
  claim succeeds and result

  group = groups.group_of(key) else return true
  value = groups.value(key) else return false
  groups.min(group) is some(smallest)
    and groups.max(group) is some(largest)
    and smallest.value <= value <= largest.value
    and groups.members(group).has(Member { key, value })
}

// The member that a pop returns has gone.
pub fn a_popped_member_has_gone(edit groups: Groups<Text>, group: GroupId, is_max: Bool) -> Bool {
  claim if succeeds { result }

  popped = if is_max { groups.pop_max(group) } else { groups.pop_min(group) }
  member = popped else return true
  not groups.has(member.key)
}

// A newcomer that ties with a group's smallest or largest member doesn't take its place.
pub fn a_tie_goes_to_the_older(
  edit groups: Groups<Text>,
  group: GroupId,
  key: Text,
  value: Int,
) -> Bool {
  claim if succeeds { result }

  (smallest, largest) = (groups.min(group), groups.max(group))
  groups.insert(group, key, value)
  (smallest?.value != value or groups.min(group) == smallest)
    and (largest?.value != value or groups.max(group) == largest)
}

// A new container takes any two members, and adds them up exactly.
pub fn two_members_add_up(a: Int, b: Int) -> Bool {
  claim succeeds and result

  var groups = Groups<Text>.new()
  group = groups.add_group()
  groups.insert(group, "a", a)
  groups.insert(group, "b", b)
  groups.size(group) == 2 and groups.total(group) == i128(a) + b
}

// A mark can undo what a later one kept, and can be used again. Nothing refuses those calls.
pub fn an_earlier_mark_undoes_what_was_kept(edit groups: Groups<Text>, key: Text) -> Bool {
  claim succeeds and result

  before = groups.value(key)
  (outer, inner) = (groups.mark(), groups.mark())
  _ = groups.remove(key)
  groups.keep(inner)
  if groups.has(key) { return false }

  groups.roll_back(outer)
  _ = groups.remove(key)
  groups.roll_back(outer)
  groups.keep(outer)
  groups.value(key) == before
}
