// The calls that users make, each with claims that say what it does to every member.
//
// A call that fails has changed nothing. Each time that's given is for the worst case, apart from
// a hash lookup of the key, the amortized growth of lists, and a renumbering of all the members
// once in 2^32 insertions. n is the size of the group.

part renumbering, standings

import ./buckets { BucketId, Buckets }
import ./forest { Forest, ForestMark, members_are_in_groups }
import ./lookahead { Lookahead }
import ./order { End, Entry, Slot, Tag, fits, high, low, slot_in }
import ./roster { Roster, RosterMark }
import ./rows {
  Rows, are_listed, are_members, are_oldest_first, entry_at, gaining_adds_up, is_in, is_listed,
  merging_adds_up, moved, no_rows_add_up_to_nothing, one_row_changes, same_values_add_up_alike,
  shifting_adds_up, size_of, total_of,
}

// Names a group. While the group is gone, its id is refused, and it's never given to another.
// Nothing ties an id to one container, so use it only with the one that it came from, or a later
// copy.
pub type GroupId { head: BucketId, generation: u32 } where generation % 2 == 1

GroupId is Equal

// Names a point that a container can go back to. Once it's closed it's refused for good. Like a
// GroupId, it's only for the container that it came from, or a later copy.
pub type Mark { depth: Size, serial: Int }

Mark is Equal

internal data OpenMark<K: Key + Copy + Owned> {
  serial: Int,
  forest: ForestMark,
  roster: RosterMark<K>,
}

pub data Member<K> { key: K, value: Int }

pub type Refusal = unknown_group | unknown_key | duplicate_key | overflow | unknown_mark

Refusal is Shown {
  fn text(self) -> Text {
    match self {
      :unknown_group => "there's no such group"
      :unknown_key => "no member has that key"
      :duplicate_key => "a member already has that key"
      :overflow => "a member's value wouldn't fit in 64 bits"
      :unknown_mark => "there's no such open mark"
    }
  }
}

// Any number of groups. Each member is in one of them, and has a key that no other member has.
//
// The claims speak of a member's `standing`, which is its group, its value and its age. That and
// their other words are in standings.stet.
pub type Groups<K: Key + Copy + Owned> {
  forest: Forest,
  roster: Roster<K>,
  lookahead: Lookahead,
  // The open marks, earliest first, and how many marks have ever been made.
  marks: List<OpenMark<K>>,
  next_serial: Int,
}
  claim @forest.is_valid() and @forest.is_seated(@roster.places)
  claim @forest.has_marks(@marks.size) and @roster.has_marks(@marks.size)
  claim every depth, mark in @marks {
    @forest.remembers(depth, mark.forest)
      and @roster.remembers(depth, mark.roster)
      and mark.forest.past.is_seated(mark.roster.past.places)
  }
  claim every depth, mark in @marks {
    mark.serial < @next_serial
      and every earlier in 0..depth { @marks[earlier].serial < mark.serial }
  }
  // A call that's refused changes nothing. proved.stet has this for `insert`, which may grow the
  // hash table of keys first.
  claim every pub method except [insert] {
    if fails { identical(self, old self) }
  }
  // Only a roll back brings back the id of a group that has gone.
  claim every pub method except [roll_back] {
    every group: GroupId {
      if (old self).is_retired(group) or ((old self).has_group(group) and not @has_group(group)) {
        @is_retired(group)
      }
    }
  }
  // No id or mark is given twice, and one that's gone for good or closed is never accepted again.
  claim every pub method {
    (every group: GroupId {
      (@is_spent(group) or not (old self).is_spent(group))
        and (@is_gone_for_good(group) or not (old self).is_gone_for_good(group))
    })
      and every mark: Mark {
        (@has_made(mark) or not (old self).has_made(mark))
          and (@is_closed(mark) or not (old self).is_closed(mark))
      }
  }
  // No other call opens or closes a mark, or changes what a roll back would return to. `insert`
  // has its own claim for that, since it may renumber the marks.
  claim every pub method except [mark, roll_back, keep, insert] { identical(@marks, old @marks) }

pub fn Groups.new() -> Groups<K> {
  claim every key: K { result.standing(key) is none }
  claim every group: GroupId { not result.has_group(group) }
  claim every mark: Mark { not result.is_open(mark) }

  Groups {
    forest: Forest.new(),
    roster: Roster.new(),
    lookahead: Lookahead.new(),
    marks: [],
    next_serial: 0,
  }
}

// Adds an empty group. O(1).
pub fn Groups.add_group(edit self) -> GroupId {
  claim (old self).has_groups_of(self, result) and @has_group(result)
  claim not (old self).is_spent(result) and every open in @marks { not open.has_group(result) }
  claim every key: K {
    @standing(key) == (old self).standing(key) and not @is_in(key, result)
  }

  claim @size_in(result) == 0 and @total_in(result) == 0

  head = @forest.add_group()
  proof no_rows_add_up_to_nothing(@forest.buckets.rows, head)
  @id_of(head)
}

// Adds a member, which is younger than all the others. The group's earlier adjustments don't apply
// to it. O(log n).
pub inline fn Groups.insert(edit self, group: GroupId, key: K, value: Int) fails Refusal {
  claim fails == (not (old self).has_group(group) or (old self).has(key))
  claim if fails {
    if (old self).has_group(group) { fails :duplicate_key } else { fails :unknown_group }
  }

  claim if fails { @is_same_as(old self) }
  claim @has_groups_of(old self, none)
  claim are_same_marks(@marks, old @marks)
  claim if succeeds {
    @has(key) and @is_in(key, group) and @standing(key)?.value == value
  }

  claim if succeeds {
    @size_in(group) == (old self).size_in(group) + 1
      and @total_in(group) == (old self).total_in(group) + value
  }

  // The others keep their groups, their values and their order of age, and are all older.
  claim every other: K {
    if succeeds and other != key {
      @standing(other)?.group == (old self).standing(other)?.group
        and @standing(other)?.value == (old self).standing(other)?.value
        and @is_older(other, key) == (old self).has(other)
    }
  }

  claim every one: K {
    every other: K {
      if (old self).is_older(one, other) { @is_older(one, other) }
    }
  }

  proof standings_are_rows(self)
  head = @head_of(group)
  slot = @roster.admit(key) else fail :duplicate_key
  if @forest.is_out_of_births() { renumber_births(edit @forest, edit @marks) }
  place = @forest.insert(head, slot, value, edit @roster)
  @roster.set_place(slot, place)
  proof gaining_adds_up(@forest.buckets.rows, old @forest.buckets.rows, slot, head, value)
  prove every other: K {
    if (old self).standing(other) is not none {
      @roster.slot_of(other) == (old @roster).slot_of(other)
    }
  }
}

// Adds `amount` to one member. It's refused if the value would overflow. O(log n).
pub fn Groups.adjust(edit self, key: K, amount: Int) fails Refusal {
  claim succeeds == ((old self).standing(key) is some(before) and fits(before.value + amount))
  claim if fails {
    if (old self).has(key) { fails :overflow } else { fails :unknown_key }
  }

  claim @has_groups_of(old self, none)
  claim every other: K {
    before = (old self).standing(other)
    @standing(other) == if succeeds and other == key { gained(before, amount) } else { before }
  }

  slot = @roster.find(key) else fail :unknown_key
  place = @roster.place(slot)
  position = @forest.locate(place)
  value = position.value_at(place).checked_add(amount) else fail :overflow
  @roster.set_place(slot, @forest.set_value(slot, place, position, value))
}

// Adds `amount` to every member that's in the group now. It's refused if any of their values would
// overflow. O(1).
pub fn Groups.adjust_group(edit self, group: GroupId, amount: Int) fails Refusal {
  claim succeeds
    == ((old self).has_group(group) and every key: K {
      if (old self).standing(key) is some(before) and before.group == group {
        fits(before.value + amount)
      }
    })

  claim if fails {
    if (old self).has_group(group) { fails :overflow } else { fails :unknown_group }
  }

  claim @has_groups_of(old self, none)
  claim every key: K {
    before = (old self).standing(key)
    @standing(key)
      == if succeeds and before?.group == group { gained(before, amount) } else { before }
  }

  claim if succeeds {
    @total_in(group) == (old self).total_in(group) + amount * (old self).size_in(group)
  }

  proof standings_are_rows(self)
  head = @head_of(group)
  if not @forest.can_shift(head, amount) { fail :overflow }
  @forest.shift(head, amount)
  proof shifting_adds_up(@forest.buckets.rows, old @forest.buckets.rows, head, amount)
}

// Moves every member of `source` into `target`, with its value and its age, and removes `source`.
// Merging a group with itself does nothing. O(log n).
pub fn Groups.merge(edit self, target: GroupId, source: GroupId) fails Refusal {
  claim succeeds == ((old self).has_group(target) and (old self).has_group(source))
  claim succeeds or fails :unknown_group
  claim @has_groups_of(old self, if succeeds and source != target { source } else { none })
  claim every key: K {
    before = (old self).standing(key)
    @standing(key)
      == if succeeds and before?.group == source { moved_to(before, target) } else { before }
  }

  claim if succeeds and source != target {
    @size_in(target) == (old self).size_in(target) + (old self).size_in(source)
      and @total_in(target) == (old self).total_in(target) + (old self).total_in(source)
  }

  (kept, absorbed) = (@head_of(target), @head_of(source))
  if kept == absorbed { return }

  @forest.merge(kept, absorbed, edit @roster)
  proof merging_adds_up(@forest.buckets.rows, old @forest.buckets.rows, kept, absorbed)
}

// Puts a member in a group, with its value and its age. The group that it leaves stays, even if
// it's now empty. Moving it to its own group does nothing. O(log n) in the sizes of the two.
pub fn Groups.move(edit self, key: K, group: GroupId) fails Refusal {
  claim succeeds == ((old self).has_group(group) and (old self).has(key))
  claim if fails {
    if (old self).has_group(group) { fails :unknown_key } else { fails :unknown_group }
  }

  claim if (old self).is_in(key, group) { identical(self, old self) }
  claim @has_groups_of(old self, none)
  claim every other: K {
    before = (old self).standing(other)
    @standing(other) == if succeeds and other == key { moved_to(before, group) } else { before }
  }

  // One group loses the member and its value, the other gains them, and the rest are as they were.
  claim every other: GroupId {
    if succeeds and @has_group(other) and (old self).standing(key) is some(before) {
      gain = (if other == group { 1 } else { 0 }) - (if other == before.group { 1 } else { 0 })
      @size_in(other) == (old self).size_in(other) + gain
        and @total_in(other) == (old self).total_in(other) + gain * before.value
    }
  }

  proof standings_are_rows(self)
  target = @head_of(group)
  slot = @roster.find(key) else fail :unknown_key
  proof one_row_changes(@forest.buckets.rows, slot, moved(@forest.buckets.rows.at(slot), target))
  @forest.move(slot, target, edit @roster)
}

// Removes the member that `min` would return, and returns it. The group stays, even if it's now
// empty. O(log n).
pub fn Groups.pop_min(edit self, group: GroupId) -> Member<K>? fails Refusal {
  claim succeeds == (old self).has_group(group)
  claim succeeds or fails :unknown_group
  claim if succeeds { identical(result, (old self).min(group)) }
  claim if succeeds {
    @has_lost(old self, result?.key) and @has_groups_of(old self, none)
  }

  @pop(group, low)
}

// Removes the member that `max` would return, and returns it. The group stays, even if it's now
// empty. O(log n).
pub fn Groups.pop_max(edit self, group: GroupId) -> Member<K>? fails Refusal {
  claim succeeds == (old self).has_group(group)
  claim succeeds or fails :unknown_group
  claim if succeeds { identical(result, (old self).max(group)) }
  claim if succeeds {
    @has_lost(old self, result?.key) and @has_groups_of(old self, none)
  }

  @pop(group, high)
}

// Removes a member and returns its value, or returns none if no member has this key. O(log n).
pub fn Groups.remove(edit self, key: K) -> Int? {
  claim result == (old self).standing(key)?.value
  claim @has_lost(old self, key) and @has_groups_of(old self, none)

  proof standings_are_rows(self)

  slot = try @roster.find(key)
  place = @roster.place(slot)
  position = @forest.locate(place)
  value = position.value_at(place)
  @remove_member(position.head, slot, value)
  value
}

// Removes a group along with its members, and returns them, oldest first. O(n log n).
pub fn Groups.remove_group(edit self, group: GroupId) -> List<Member<K>> fails Refusal {
  claim succeeds == (old self).has_group(group)
  claim succeeds or fails :unknown_group
  claim if succeeds {
    (old self).is_listing(result, group)
      and (old self).is_oldest_first(result)
      and @has_groups_of(old self, group)
  }

  claim every key: K {
    @standing(key) == if (old self).is_in(key, group) { none } else { (old self).standing(key) }
  }

  proof standings_are_rows(self)
  head = @head_of(group)
  entries = @forest.members(head)
  members = @listed(group, entries)
  @remove_members(head, entries)
  @forest.remove_group(head)
  members
}

// Opens a mark, which `roll_back` can return to until it's closed. Marks nest to any depth. O(1).
pub fn Groups.mark(edit self) -> Mark {
  claim @has_all_of(old self) and not (old self).has_made(result) and @has_made(result)
  claim @opened(result) is some(open) and @is_as_at(open)
  claim every other: Mark {
    if (old self).has_made(other) { other.is_before(result) }
  }

  claim every other: Mark {
    other == result or identical(@opened(other), (old self).opened(other))
  }

  mark = Mark { depth: @marks.size, serial: @next_serial }
  @next_serial = @next_serial.checked_add(1) else panic("2^63 marks would take centuries")
  @marks.push(OpenMark { serial: mark.serial, forest: @forest.mark(), roster: @roster.mark() })
  mark
}

// Undoes every change since an open mark. That mark stays open, and the later ones are closed. It
// takes time in proportion to the work that it undoes.
pub fn Groups.roll_back(edit self, mark: Mark) fails Refusal {
  claim succeeds == (old self).is_open(mark)
  claim succeeds or fails :unknown_mark

  // Everything is as it was when the mark was made.
  claim if (old self).opened(mark) is some(open) { @is_as_at(open) }

  // This adds that the mark is still open, and that another roll back would return here too.
  claim if succeeds { @opened(mark) is some(open) and @is_as_at(open) }

  // The earlier marks are as they were, and the later ones are closed.
  claim every other: Mark {
    if succeeds and other != mark {
      identical(@opened(other), if other.is_before(mark) { (old self).opened(other) } else { none })
    }
  }

  depth = @depth_of(mark)
  @forest.roll_back(depth, @marks[depth].forest)
  @roster.roll_back(depth, @marks[depth].roster)
  @marks.truncate(depth + 1)
  proof same_values_add_up_alike(@forest.buckets.rows, (old @marks)[depth].forest.past.buckets.rows)

  // It may have foreseen slots that no longer exist.
  @lookahead = Lookahead.new()
}

// Closes an open mark and the later ones, and changes no member or group. An earlier mark can still
// undo the changes since. It takes at most as long as they did.
pub fn Groups.keep(edit self, mark: Mark) fails Refusal {
  claim succeeds == (old self).is_open(mark)
  claim succeeds or fails :unknown_mark
  claim @has_all_of(old self)
  claim every other: Mark {
    if succeeds {
      identical(@opened(other), if other.is_before(mark) { (old self).opened(other) } else { none })
    }
  }

  depth = @depth_of(mark)
  @forest.keep(depth)
  @roster.keep(depth)
  @marks.truncate(depth)
}

// This is simple enough for a user's claim to call, though it doesn't claim to return.
pub fn Groups.has_group(self, group: GroupId) -> Bool {
  claim result == (@forest.buckets.generations.at(group.head) == group.generation)

  @forest.buckets.has(group.head, group.generation)
}

// Returns all of a group's members, oldest first. O(n log n). It isn't proved to return.
pub fn Groups.members(self, group: GroupId) -> List<Member<K>> fails Refusal {
  claim succeeds == @has_group(group)
  claim succeeds or fails :unknown_group
  claim if succeeds { @is_listing(result, group) and @is_oldest_first(result) }

  @listed(group, @forest.members(@head_of(group)))
}

// The questions from here to `total` claim that they always return, so that a user's own claims can
// call them.

pub fn Groups.has(self, key: K) -> Bool {
  claim never panics
  claim terminates
  claim result == (@standing(key) is not none)

  proof standings_are_rows(self)

  @roster.find(key) is not none
}

// Returns a member's present value, or none if no member has this key. O(log n).
pub fn Groups.value(self, key: K) -> Int? {
  claim never panics
  claim terminates
  claim result == @standing(key)?.value

  proof standings_are_rows(self)

  place = @roster.place(try @roster.find(key))
  @forest.locate(place).value_at(place)
}

// Returns the group that a member is in now, or none if no member has this key. O(log n).
pub fn Groups.group_of(self, key: K) -> GroupId? {
  claim never panics
  claim terminates
  claim result == @standing(key)?.group
  claim if result is some(group) { @has_group(group) }

  proof standings_are_rows(self)

  @id_of(@forest.locate(@roster.place(try @roster.find(key))).head)
}

// Returns the member with the smallest value, and the oldest of them if there's a tie. It's none if
// the group is empty. O(1).
pub fn Groups.min(self, group: GroupId) -> Member<K>? fails Refusal {
  claim never panics
  claim terminates
  claim succeeds == @has_group(group)
  claim succeeds or fails :unknown_group
  claim if succeeds { @is_extreme(result, group, low) }

  @extreme(group, low)
}

// Returns the member with the largest value, and the oldest of them if there's a tie. It's none if
// the group is empty. O(1).
pub fn Groups.max(self, group: GroupId) -> Member<K>? fails Refusal {
  claim never panics
  claim terminates
  claim succeeds == @has_group(group)
  claim succeeds or fails :unknown_group
  claim if succeeds { @is_extreme(result, group, high) }

  @extreme(group, high)
}

// Returns how many members a group has. O(1).
pub fn Groups.size(self, group: GroupId) -> Size fails Refusal {
  claim never panics
  claim terminates
  claim succeeds == @has_group(group)
  claim succeeds or fails :unknown_group
  claim every keys: List<K> {
    if succeeds and @is_roll(keys, group) { result == keys.size }
  } by {
    keys_add_up(self, group, keys)
  }

  claim if succeeds { result == @size_in(group) }

  @forest.size(@head_of(group))
}

// Returns the exact sum of a group's values, which may not fit in an Int. O(1).
pub fn Groups.total(self, group: GroupId) -> i128 fails Refusal {
  claim never panics
  claim terminates
  claim succeeds == @has_group(group)
  claim succeeds or fails :unknown_group
  claim every keys: List<K> {
    if succeeds and @is_roll(keys, group) { result == @sum_of(keys) }
  } by {
    keys_add_up(self, group, keys)
  }

  claim if succeeds { result == @total_in(group) }

  @forest.total(@head_of(group))
}

inline fn Groups.extreme(self, group: GroupId, end: End) -> Member<K>? fails Refusal {
  claim succeeds == @has_group(group)
  claim if succeeds { @is_extreme(result, group, end) }

  (slot, value) = try @forest.extreme(@head_of(group), end)
  @member(slot, value)
}

inline fn Groups.pop(edit self, group: GroupId, end: End) -> Member<K>? fails Refusal {
  claim succeeds == (old self).has_group(group)
  claim if fails { identical(self, old self) }
  claim if succeeds {
    identical(result, (old self).extreme(group, end)) and @has_lost(old self, result?.key)
  }

  claim @forest.has_groups_of(old @forest, none)

  proof standings_are_rows(self)

  head = @head_of(group)
  (slot, value) = try @forest.extreme(head, end)
  @forest.prefetch_for_pop(head, end)
  member = @member(slot, value)
  upcoming = @forest.pop(head, end, slot, @roster.place(slot), value)
  @roster.release(slot)
  if upcoming is some(next) { @lookahead.foresee(next, end, @roster, @forest) }
  member
}

fn Groups.remove_members(edit self, head: BucketId, entries: [Entry]) {
  proved require are_members(entries, @forest.buckets.rows, head)
  claim @has_removed(old self, head, entries)

  for at, entry in entries {
    invariant @has_removed(old self, head, entries[..at])

    @remove_member(head, slot_in(entry.tag), entry.value)
  }
}

inline fn Groups.remove_member(edit self, head: BucketId, slot: Slot, value: Int) {
  proved require @forest.buckets.rows.at(slot) is none
    or (is_in(@forest.buckets.rows.at(slot), head)
      and entry_at(@forest.buckets.rows, slot).value == value)
  claim @forest.buckets.rows == (old @forest.buckets.rows).set(slot, none)
  claim @roster.keys == old @roster.keys and @forest.has_groups_of(old @forest, none)

  @forest.remove(head, slot, @roster.place(slot), value)
  @roster.release(slot)
}

// Gives a group's entries their keys.
inline fn Groups.listed(self, group: GroupId, entries: [Entry]) -> List<Member<K>> {
  spec rows = @forest.buckets.rows
  proved require @has_group(group) and are_members(entries, rows, group.head)
  proved require are_oldest_first(entries)
  proved require every slot: Slot {
    if is_in(rows.at(slot), group.head) { is_listed(entries, rows, slot) }
  }

  claim @is_listing(result, group) and @is_oldest_first(result)

  proof standings_are_rows(self)
  entries.map(entry => @member(slot_in(entry.tag), entry.value))
}

inline fn Groups.member(self, slot: Slot, value: Int) -> Member<K> {
  Member { key: @roster.key(slot), value }
}

inline fn Groups.head_of(self, group: GroupId) -> BucketId fails Refusal {
  if @has_group(group) { group.head } else { fail :unknown_group }
}

inline fn Groups.depth_of(self, mark: Mark) -> Size fails Refusal {
  if @marks.get(mark.depth)?.serial == mark.serial { mark.depth } else { fail :unknown_mark }
}

inline fn Groups.id_of(self, head: BucketId) -> GroupId {
  GroupId { head, generation: @forest.buckets.at(head).generation }
}
