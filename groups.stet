// Mergeable groups of keyed numbers, where a whole group can be raised or lowered at once.
//
// A call that fails has changed nothing. Each time that's given is for the worst case, apart from
// a hash lookup of the key, the amortized growth of lists, and a renumbering of all the members
// once in 2^32 insertions. n is the size of the group.

pub module

import ./src/buckets { BucketId }
import ./src/forest { Forest }
import ./src/lookahead { Lookahead }
import ./src/order { End, Slot, high, low, slot_in }
import ./src/roster { Roster }

// Names a group. Once the group is gone, its id is refused, and is never given to another. Nothing
// ties an id to one container, so use it only with the one that it came from, or a later copy.
pub type GroupId { head: BucketId, generation: u32 } where generation % 2 == 1

GroupId is Equal

pub data Member<K> { key: K, value: Int }

pub type Refusal = unknown_group | unknown_key | duplicate_key | overflow

Refusal is Shown {
  fn text(self) -> Text {
    match self {
      :unknown_group => "there's no such group"
      :unknown_key => "no member has that key"
      :duplicate_key => "a member already has that key"
      :overflow => "a member's value wouldn't fit in 64 bits"
    }
  }
}

// Any number of groups. Each member is in one of them, and has a key that no other member has.
pub type Groups<K: Key + Copy + Owned> { forest: Forest, roster: Roster<K>, lookahead: Lookahead }
  // A call that's refused changes nothing. proved.stet has this for `insert`, which may grow the
  // hash table of keys first.
  claim every pub method except [insert] {
    if fails { identical(self, old self) }
  }

pub fn Groups.new() -> Groups<K> {
  Groups { forest: Forest.new(), roster: Roster.new(), lookahead: Lookahead.new() }
}

// Adds an empty group. O(1).
pub fn Groups.add_group(edit self) -> GroupId { @id_of(@forest.add_group()) }

// Adds a member, which is younger than all the others. The group's earlier adjustments don't apply
// to it. O(log n).
pub inline fn Groups.insert(edit self, group: GroupId, key: K, value: Int) fails Refusal {
  claim fails == (not (old self).has_group(group) or (old self).has(key))
  claim if succeeds { @has(key) }
  claim if fails { @is_same_as(old self) }

  head = @head_of(group)
  slot = @roster.admit(key) else fail :duplicate_key
  place = @forest.insert(head, slot, value, edit @roster)
  @roster.set_place(slot, place)
}

// Adds `amount` to one member. It's refused if the value would overflow. O(log n).
pub fn Groups.adjust(edit self, key: K, amount: Int) fails Refusal {
  claim succeeds == ((old self).value(key) is some(before) and fits(before + amount))

  slot = @roster.find(key) else fail :unknown_key
  place = @roster.place(slot)
  position = @forest.locate(place)
  value = position.value_at(place).checked_add(amount) else fail :overflow
  @roster.set_place(slot, @forest.set_value(slot, place, position, value))
}

// Adds `amount` to every member that's in the group now. It's refused if any of their values would
// overflow. O(1).
pub fn Groups.adjust_group(edit self, group: GroupId, amount: Int) fails Refusal {
  claim succeeds == ((old self).has_group(group) and (old self).has_room(group, amount))

  head = @head_of(group)
  if not @forest.has_room(head, amount) { fail :overflow }
  @forest.shift(head, amount)
}

// Moves every member of `source` into `target`, with its value and its age, and removes `source`.
// Merging a group with itself does nothing. O(log n).
pub fn Groups.merge(edit self, target: GroupId, source: GroupId) fails Refusal {
  claim succeeds == ((old self).has_group(target) and (old self).has_group(source))
  tested claim if succeeds and source != target { not @has_group(source) }

  (kept, absorbed) = (@head_of(target), @head_of(source))
  if kept != absorbed { @forest.merge(kept, absorbed, edit @roster) }
}

// Removes the member that `min` would return, and returns it. The group stays, even if it's now
// empty. O(log n).
pub fn Groups.pop_min(edit self, group: GroupId) -> Member<K>? fails Refusal {
  claim succeeds == (old self).has_group(group)
  claim if succeeds { identical(result, (old self).min(group)) }
  claim if succeeds and result is some(member) { not @has(member.key) }

  @pop(group, low)
}

// Removes the member that `max` would return, and returns it. The group stays, even if it's now
// empty. O(log n).
pub fn Groups.pop_max(edit self, group: GroupId) -> Member<K>? fails Refusal {
  claim succeeds == (old self).has_group(group)
  claim if succeeds { identical(result, (old self).max(group)) }
  claim if succeeds and result is some(member) { not @has(member.key) }

  @pop(group, high)
}

// Removes a member and returns its value, or returns none if no member has this key. O(log n).
pub fn Groups.remove(edit self, key: K) -> Int? {
  slot = try @roster.find(key)
  place = @roster.place(slot)
  position = @forest.locate(place)
  value = position.value_at(place)
  @remove_member(position.head, slot, value)
  value
}

// Removes a group along with its members, and returns them, oldest first. O(n log n).
pub fn Groups.remove_group(edit self, group: GroupId) -> List<Member<K>> fails Refusal {
  head = @head_of(group)
  members = @forest.members(head).map(entry => {
    member = @member(slot_in(entry.tag), entry.value)
    @remove_member(head, slot_in(entry.tag), entry.value)
    member
  })

  @forest.remove_group(head)
  members
}

pub fn Groups.has(self, key: K) -> Bool { @roster.find(key) is not none }

pub fn Groups.has_group(self, group: GroupId) -> Bool {
  @forest.buckets.has(group.head, group.generation)
}

// Returns a member's present value, or none if no member has this key. O(log n).
pub fn Groups.value(self, key: K) -> Int? {
  place = @roster.place(try @roster.find(key))
  @forest.locate(place).value_at(place)
}

// Returns the group that a member is in now, or none if no member has this key. O(log n).
pub fn Groups.group_of(self, key: K) -> GroupId? {
  @id_of(@forest.locate(@roster.place(try @roster.find(key))).head)
}

// Returns the member with the smallest value, and the oldest of them if there's a tie. It's none if
// the group is empty. O(1).
pub fn Groups.min(self, group: GroupId) -> Member<K>? fails Refusal { @extreme(group, low) }

// Returns the member with the largest value, and the oldest of them if there's a tie. It's none if
// the group is empty. O(1).
pub fn Groups.max(self, group: GroupId) -> Member<K>? fails Refusal { @extreme(group, high) }

// Returns all of a group's members, oldest first. O(n log n).
pub fn Groups.members(self, group: GroupId) -> List<Member<K>> fails Refusal {
  @forest.members(@head_of(group)).map(entry => @member(slot_in(entry.tag), entry.value))
}

// Returns how many members a group has. O(1).
pub fn Groups.size(self, group: GroupId) -> Size fails Refusal { @forest.size(@head_of(group)) }

// Returns the exact sum of a group's values, which may not fit in an Int. O(1).
pub fn Groups.total(self, group: GroupId) -> i128 fails Refusal { @forest.total(@head_of(group)) }

spec fn Groups.is_same_as(self, other: Groups<K>) -> Bool {
  identical(@forest, other.forest)
    and @roster.is_same_as(other.roster)
    and @lookahead == other.lookahead
}

// Whether both of a group's extremes would still fit, if they gained `amount`.
spec fn Groups.has_room(self, group: GroupId, amount: Int) -> Bool {
  match (@forest.extreme(group.head, low), @forest.extreme(group.head, high)) {
    (some((_, lowest)), some((_, highest))) => fits(lowest + amount) and fits(highest + amount)
    else => true
  }
}

spec fn fits(value: Int) -> Bool { Int.min_value() <= value <= Int.max_value() }

inline fn Groups.extreme(self, group: GroupId, end: End) -> Member<K>? fails Refusal {
  (slot, value) = try @forest.extreme(@head_of(group), end)
  @member(slot, value)
}

inline fn Groups.pop(edit self, group: GroupId, end: End) -> Member<K>? fails Refusal {
  head = @head_of(group)
  (slot, value) = try @forest.extreme(head, end)
  @forest.prefetch_for_pop(head, end)
  member = @member(slot, value)
  upcoming = @forest.pop(head, end, slot, @roster.place(slot), value)
  @roster.release(slot)
  if upcoming is some(next) { @lookahead.foresee(next, end, @roster, @forest) }
  member
}

inline fn Groups.remove_member(edit self, head: BucketId, slot: Slot, value: Int) {
  @forest.remove(head, slot, @roster.place(slot), value)
  @roster.release(slot)
}

inline fn Groups.member(self, slot: Slot, value: Int) -> Member<K> {
  Member { key: @roster.key(slot), value }
}

inline fn Groups.head_of(self, group: GroupId) -> BucketId fails Refusal {
  if @has_group(group) { group.head } else { fail :unknown_group }
}

inline fn Groups.id_of(self, head: BucketId) -> GroupId {
  GroupId { head, generation: @forest.buckets.at(head).generation }
}
