// Mergeable groups of keyed numbers, where a whole group can be raised or lowered at once.
//
// A call that fails has changed nothing. Each time that's given is for the worst case, apart from
// a hash lookup of the key and the amortized growth of lists, and n is the size of the group.

pub module

import idmap { Id, IdMap }
import ./src/extremes { Slot, fits }
import ./src/forest { Forest, Tree }
import ./src/roster { Roster }

// Names a group. Once the group is gone, its id is refused, and is never given to another. Nothing
// ties an id to one container, so use it only with the one that it came from, or a later copy.
pub type GroupId { number: u64 }

GroupId is Equal

pub data Member<K> { key: K, value: Int }

pub type Refusal = unknown_group | unknown_key | duplicate_key | overflow

Refusal is Shown {
  fn text(self) -> Text {
    match self {
      :unknown_group => "there's no such group"
      :unknown_key => "no member has that key"
      :duplicate_key => "a member already has that key"
      :overflow => "a member's value wouldn't fit in 64 bits"
    }
  }
}

// An empty group has no tree.
type Group { tree: Tree? = none, size: Size = 0, total: i128 = 0 }

// Any number of groups. Each member is in one of them, and has a key that no other member has.
pub type Groups<K: Key + Copy + Owned> {
  groups: IdMap<Group>,
  forest: Forest,
  roster: Roster<K>,
  roster_slots: List<Slot>,  // For each of the forest's slots.
}
  // A call that's refused changes nothing.
  claim every pub method {
    if fails { identical(self, old self) }
  }

pub fn Groups.new() -> Groups<K> {
  Groups { groups: IdMap.new(), forest: Forest.new(), roster: Roster.new(), roster_slots: [] }
}

// Adds an empty group. O(1).
pub fn Groups.add_group(edit self) -> GroupId { GroupId { number: @groups.add(Group {}).number() } }

// Adds a member, which is younger than all the others. The group's earlier adjustments don't apply
// to it. O(log n).
pub fn Groups.insert(edit self, group: GroupId, key: K, value: Int) fails Refusal {
  tested claim fails == (not (old self).has_group(group) or (old self).has(key))
  tested claim if succeeds {
    @has(key) and @total(group) == (old self).total(group) + value
  }

  edit state = @groups.get(group.id()) else fail :unknown_group
  seat = @roster.admit(key) else fail :duplicate_key

  (slot, leaf) = @forest.plant(value, group.number)
  state.tree = @forest.merge(state.tree, leaf, group.number)
  state.size += 1
  state.total += value
  @roster.set_place(seat, slot)
  if slot == @roster_slots.size { @roster_slots.push(seat) } else { @roster_slots[slot] = seat }
}

// Adds `amount` to one member. It's refused if the value would overflow. O(log n).
pub fn Groups.adjust(edit self, key: K, amount: Int) fails Refusal {
  tested claim succeeds == ((old self).value(key) is some(before) and fits(before + amount))

  slot = @slot_of(key) else fail :unknown_key
  position = @forest.locate(slot)
  edit state = @groups.at(Id.from_number(position.owner))
  tree = state.occupied_tree()
  before = tree.value_at(position)
  after = before.checked_add(amount) else fail :overflow
  state.tree = @forest.set_value(tree, slot, before, after)
  state.total += amount
}

// Adds `amount` to every member that's in the group now. It's refused if any of their values would
// overflow. O(1).
pub fn Groups.adjust_group(edit self, group: GroupId, amount: Int) fails Refusal {
  tested claim succeeds == ((old self).has_group(group) and (old self).has_room(group, amount))
  tested claim if succeeds {
    @total(group) == (old self).total(group) + amount * (old self).size(group)
  }

  edit state = @groups.get(group.id()) else fail :unknown_group
  if edit state.tree is some(tree) { tree = tree.shifted(amount) else fail :overflow }
  state.total += i128(amount) * state.size
}

// Moves every member of `source` into `target`, with its value and its age, and removes `source`.
// Merging a group with itself does nothing. O(log n).
pub fn Groups.merge(edit self, target: GroupId, source: GroupId) fails Refusal {
  tested claim succeeds == ((old self).has_group(target) and (old self).has_group(source))
  tested claim every key: K { @has(key) == (old self).has(key) }
  tested claim if succeeds and source != target {
    not @has_group(source)
      and @size(target) == (old self).size(target) + (old self).size(source)
      and @total(target) == (old self).total(target) + (old self).total(source)
  }

  if not @has_group(target) { fail :unknown_group }
  if source == target { return }

  absorbed = @groups.remove(source.id()) else fail :unknown_group
  edit state = @groups.at(target.id())
  if absorbed.tree is some(tree) { state.tree = @forest.merge(state.tree, tree, target.number) }
  state.size += absorbed.size
  state.total += absorbed.total
}

// Removes the member that `min` would return, and returns it. The group stays, even if it's now
// empty. O(log n).
pub fn Groups.pop_min(edit self, group: GroupId) -> Member<K>? fails Refusal {
  tested claim succeeds == (old self).has_group(group)
  tested claim if succeeds { identical(result, (old self).min(group)) }
  tested claim if succeeds and result is some(member) { not @has(member.key) }

  state = @groups.get(group.id()) else fail :unknown_group
  extremes = (try state.tree).extremes
  @remove_member(group.id(), extremes.lowest, extremes.low)
}

// Removes the member that `max` would return, and returns it. The group stays, even if it's now
// empty. O(log n).
pub fn Groups.pop_max(edit self, group: GroupId) -> Member<K>? fails Refusal {
  tested claim succeeds == (old self).has_group(group)
  tested claim if succeeds { identical(result, (old self).max(group)) }
  tested claim if succeeds and result is some(member) { not @has(member.key) }

  state = @groups.get(group.id()) else fail :unknown_group
  extremes = (try state.tree).extremes
  @remove_member(group.id(), extremes.highest, extremes.high)
}

// Removes a member and returns its value, or returns none if no member has this key. O(log n).
pub fn Groups.remove(edit self, key: K) -> Int? {
  slot = try @slot_of(key)
  position = @forest.locate(slot)
  id = Id<Group>.from_number(position.owner)
  @remove_member(id, slot, @groups.at(id).occupied_tree().value_at(position)).value
}

// Removes a group along with its members, and returns them, oldest first. O(n log n).
pub fn Groups.remove_group(edit self, group: GroupId) -> List<Member<K>> fails Refusal {
  members = @members(group)
  for member in members { _ = @remove(member.key) }
  _ = @groups.remove(group.id())
  members
}

pub fn Groups.has(self, key: K) -> Bool { @roster.find(key) is not none }

pub fn Groups.has_group(self, group: GroupId) -> Bool { @groups.has(group.id()) }

// Returns a member's present value, or none if no member has this key. O(log n).
pub fn Groups.value(self, key: K) -> Int? {
  position = @forest.locate(try @slot_of(key))
  @groups.at(Id.from_number(position.owner)).occupied_tree().value_at(position)
}

// Returns the group that a member is in now, or none if no member has this key. O(log n).
pub fn Groups.group_of(self, key: K) -> GroupId? {
  GroupId { number: @forest.locate(try @slot_of(key)).owner }
}

// Returns the member with the smallest value, and the oldest of them if there's a tie. It's none if
// the group is empty. O(1).
pub fn Groups.min(self, group: GroupId) -> Member<K>? fails Refusal {
  state = @groups.get(group.id()) else fail :unknown_group
  extremes = (try state.tree).extremes
  Member { key: @key_in(extremes.lowest), value: extremes.low }
}

// Returns the member with the largest value, and the oldest of them if there's a tie. It's none if
// the group is empty. O(1).
pub fn Groups.max(self, group: GroupId) -> Member<K>? fails Refusal {
  state = @groups.get(group.id()) else fail :unknown_group
  extremes = (try state.tree).extremes
  Member { key: @key_in(extremes.highest), value: extremes.high }
}

// Returns all of a group's members, oldest first. O(n log n).
pub fn Groups.members(self, group: GroupId) -> List<Member<K>> fails Refusal {
  state = @groups.get(group.id()) else fail :unknown_group
  tree = state.tree else return []
  @forest.members(tree).map(((slot, value)) => Member { key: @key_in(slot), value })
}

// Returns how many members a group has. O(1).
pub fn Groups.size(self, group: GroupId) -> Size fails Refusal {
  (@groups.get(group.id()) else fail :unknown_group).size
}

// Returns the exact sum of a group's values, which may not fit in an Int. O(1).
pub fn Groups.total(self, group: GroupId) -> i128 fails Refusal {
  (@groups.get(group.id()) else fail :unknown_group).total
}

// Whether both of a group's extremes would still fit, if they gained `amount`.
spec fn Groups.has_room(self, group: GroupId, amount: Int) -> Bool {
  if @groups.get(group.id())?.tree is some(tree) {
    fits(tree.extremes.low + amount) and fits(tree.extremes.high + amount)
  } else {
    true
  }
}

fn Groups.remove_member(edit self, id: Id<Group>, slot: Slot, value: Int) -> Member<K> {
  edit state = @groups.at(id)
  state.tree = @forest.remove(state.occupied_tree(), slot, value)
  state.size -= 1
  state.total -= value

  @roster.release(@roster_slots[slot])
  Member { key: @key_in(slot), value }
}

fn Groups.key_in(self, slot: Slot) -> K { @roster.key(@roster_slots[slot]) }

fn Groups.slot_of(self, key: K) -> Slot? { @roster.place(try @roster.find(key)) }

fn Group.occupied_tree(self) -> Tree { @tree else panic("a member's group has a tree") }

fn GroupId.id(self) -> Id<Group> { Id.from_number(@number) }
