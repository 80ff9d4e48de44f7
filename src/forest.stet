// All the groups' members, by slot. A group is known by its head, which is a bucket that has its
// ends. That bucket holds the members too, until there are too many and they move into a tree.
//
// A call that may move members to other cells tells the roster where each of them is now.

part proofs/forest

import ./bucket_facts { Home, Places }
import ./buckets {
  BranchId, BucketId, Buckets, Lane, Place, ends_are_best, other_ends_are_elsewhere,
}
import ./order {
  End, Entry, Offset, Slot, Tag, added_to, base_under, birth_in, high, is_as_good, low,
  renumbering_keeps_order, slot_in, tag_of,
}
import ./roster { Roster }
import ./rows {
  Row, are_births_distinct, are_listed, are_members, are_oldest_first, can_shift, entry_at,
  has_ages_of, has_gained, has_nobody_twice, has_values_of, is_empty, is_extreme, is_in, is_listed,
  is_youngest, merged, merging_adds_up, moved, one_row_changes, same_values_add_up_alike, shifted,
  shifting_adds_up, size_of, total_of,
}
import ./table { same_items }
import ./trees {
  Tally, Trees, a_head_shows_the_best, a_leaf_has_its_lane, a_root_has_its_tally, a_root_is_filled,
  has_node, leaves_have_heads, renumbering_keeps_sound, stays_sound,
}

pub type Forest { pub readonly buckets: Buckets, trees: Trees, next_birth: u32 }

// What a mark needs besides the journals.
pub type ForestMark {
  next_birth: u32,
  // The forest as it was, and as a roll back would leave it. renumbering.stet says why they differ.
  pub readonly past: ProofOnly<Forest>,
  pub readonly restored: ProofOnly<Forest>,
}
  claim @past.is_valid() and @restored.is_valid() and @restored.next_birth == @next_birth
  claim @restored.is_like(@past)

// A member's group, the root of its tree if it has one, and the base of the member's bucket.
pub type Position { pub readonly head: BucketId, root: BranchId?, base: Offset }

pub inline fn Position.value_at(self, place: Place) -> Int { added_to(@base, place.offset) }

pub fn Forest.new() -> Forest {
  claim result.is_valid() and every slot: Slot { result.buckets.places.at(slot) is none }
  claim every id: BucketId { result.buckets.generations.at(id) % 2 == 0 }
  claim result.has_marks(0)

  Forest { buckets: Buckets.new(), trees: Trees.new(), next_birth: 0 }
}

internal inline fn Forest.add_group(edit self) -> BucketId {
  spec before = old @buckets.generations
  proved require @is_valid()
  claim @is_valid() and is_empty(@buckets.rows, result) and before.at(result) % 2 == 0
  claim @buckets.generations == before.set(result, @buckets.generations.at(result))
  claim @buckets.generations.at(result) == (old @buckets).ceiling(result) + 1
  claim every id: BucketId { @buckets.ceiling(id) >= (old @buckets).ceiling(id) }

  proof members_are_in_groups(self)
  head = @buckets.add()
  proof stays_sound(@trees, old @buckets, @buckets)
  head
}

// The group has to be empty.
internal fn Forest.remove_group(edit self, head: BucketId) {
  proved require @is_valid() and @buckets.is_group(head) and is_empty(@buckets.rows, head)
  claim @is_valid() and @has_groups_of(old self, head)

  proof a_group_shows_its_best(self, head, low)
  @buckets.release(head)
  proof stays_sound(@trees, old @buckets, @buckets)
}

// Returns the slot and the value of the member at one end of a group, or none if it's empty.
internal inline fn Forest.extreme(self, head: BucketId, end: End) -> (Slot, Int)? {
  proved require @is_valid() and @buckets.is_group(head)
  claim match result {
    some((slot, value)) =>
      is_extreme(@buckets.rows, head, end, slot) and value == entry_at(@buckets.rows, slot).value
    none => is_empty(@buckets.rows, head)
  }

  proof a_group_shows_its_best(self, head, end)

  bucket = @buckets.at(head)
  if bucket.is_empty_group() { return none }
  (bucket.slot_at(end), bucket.value_at(end, bucket.offset))
}

internal inline fn Forest.locate(self, place: Place) -> Position {
  proved require @is_valid() and @buckets.contents.at(place.bucket).has_cells
  claim @is_position(result, place)
  claim every slot: Slot {
    if @buckets.places.at(slot) == place {
      is_in(@buckets.rows.at(slot), result.head)
        and entry_at(@buckets.rows, slot).value == result.value_at(place)
    }
  }

  proof if @buckets.kind(place.bucket) is :leaf {
    a_leaf_has_its_lane(@trees, @buckets, place.bucket)
  }

  bucket = @buckets.at(place.bucket)
  :leaf(branch, _) = bucket.role
    else return Position { head: place.bucket, root: none, base: bucket.offset }

  (root, head, base) = @trees.climb(@buckets, branch)
  Position { head, root, base: added_to(base, bucket.offset) }
}

pub spec fn Forest.is_position(self, position: Position, place: Place) -> Bool {
  home = @buckets.homes.at(place.bucket)
  position.head == home.head and position.base == home.base and match position.root {
    some(root) => @trees.is_root(root, home.head)
    none => @buckets.kind(home.head) is :alone
  }
}

internal fn Forest.size(self, head: BucketId) -> Size {
  proved require @is_valid() and @buckets.is_group(head)
  claim result == size_of(@buckets.rows, head)

  proof look_at_group(self, head)

  if @buckets.at(head).role is :head(root) { @trees.tally(root).size } else { @buckets.size(head) }
}

internal fn Forest.total(self, head: BucketId) -> i128 {
  proved require @is_valid() and @buckets.is_group(head)
  claim result == total_of(@buckets.rows, head)

  proof look_at_group(self, head)

  if @buckets.at(head).role is :head(root) {
    @trees.tally(root).total
  } else {
    @buckets.total(head)
  }
}

// Returns a group's members, oldest first.
internal fn Forest.members(self, head: BucketId) -> List<Entry> {
  proved require @is_valid() and @buckets.is_group(head)
  claim are_members(result, @buckets.rows, head) and are_oldest_first(result)
  claim every slot: Slot {
    if is_in(@buckets.rows.at(slot), head) { is_listed(result, @buckets.rows, slot) }
  }

  proof {
    look_at_group(self, head)
    members_are_in_groups(self)
  }

  var members = List<Entry>()
  members.reserve(@size(head))
  bucket = @buckets.at(head)
  leaves = match bucket.role {
    :head(root) => @trees.leaves(@buckets, root)
    else => List.filled(1, (head, bucket.offset))
  }

  prove every leaf in leaves {
    @buckets.has_base(leaf.0, leaf.1) and @buckets.homes.at(leaf.0).head == head
  }

  prove every slot: Slot {
    if is_in(@buckets.rows.at(slot), head) and @buckets.places.at(slot) is some(place) {
      has_node(leaves, place.bucket)
    }
  }

  for at, (leaf, base) in leaves {
    invariant are_members(members, @buckets.rows, head) and has_nobody_twice(members)
    invariant every entry in members {
      every later in at..leaves.size { not @buckets.holds(leaves[later].0, slot_in(entry.tag)) }
    }

    invariant every slot: Slot {
      every done in 0..at {
        if @buckets.holds(leaves[done].0, slot) { is_listed(members, @buckets.rows, slot) }
      }
    }

    @buckets.list(leaf, base, edit members)
  }

  members.sort_by_int(entry => birth_in(entry.tag))
  members
}

pub inline fn Forest.is_out_of_births(self) -> Bool { @next_birth == u32.max_value() }

// Adds a member that's younger than all the others, and returns its place. There has to be a birth
// left for it.
internal inline fn Forest.insert<K: Key + Copy + Owned>(
  edit self,
  head: BucketId,
  slot: Slot,
  value: Int,
  edit roster: Roster<K>,
) -> Place {
  proved require @is_valid() and @buckets.is_group(head) and @is_seated(roster.places)
  proved require @buckets.rows.at(slot) is none
  claim @is_valid() and @has_groups_of(old self, none)
  claim roster.keys == old roster.keys and @is_seated(roster.places.set(slot, result))
  claim has_gained(@buckets.rows, old @buckets.rows, slot, head, value)

  entry = Entry { value, tag: tag_of(@next_birth, slot) }
  prove is_youngest(@buckets.rows, entry.tag)
  @next_birth = @next_birth.checked_add(1) else panic("renumbering frees a birth")

  bucket = @buckets.at(head)
  if bucket.role is :alone and not bucket.is_full() { return @insert_in_bucket(head, entry) }
  root = @root_for(head, edit roster)
  @insert_in_tree(head, root, entry)
}

// Whether every member of a group would still fit in an Int, if it gained `amount`.
internal inline fn Forest.can_shift(self, head: BucketId, amount: Int) -> Bool {
  proved require @is_valid() and @buckets.is_group(head)
  claim result == can_shift(@buckets.rows, head, amount)

  proof {
    a_group_shows_its_best(self, head, low)
    a_group_shows_its_best(self, head, high)
  }

  bucket = @buckets.at(head)
  bucket.is_empty_group()
    or (bucket.value_at(low, bucket.offset).checked_add(amount) is not none
      and bucket.value_at(high, bucket.offset).checked_add(amount) is not none)
}

// Adds `amount` to every member of a group. None of them may overflow.
internal inline fn Forest.shift(edit self, head: BucketId, amount: Int) {
  proved require @is_valid() and @buckets.is_group(head) and can_shift(@buckets.rows, head, amount)
  claim @is_valid()
  claim every slot: Slot {
    @buckets.rows.at(slot) == shifted((old @buckets.rows).at(slot), head, amount)
  }

  proof {
    look_at_group(self, head)
    leaf_ends_are_members(self)
    leaves_have_heads(@trees, @buckets)
  }

  match @buckets.at(head).role {
    :head(root) => @trees.shift(edit @buckets, head, root, amount)
    else => {
      @buckets.shift(head, amount)
      proof stays_sound(@trees, old @buckets, @buckets)
    }
  }

  proof shifting_adds_up(@buckets.rows, old @buckets.rows, head, amount)
  prove every id: BucketId { @knows_end(id, low) and @knows_end(id, high) } by {
    ends_are_best(old @buckets, id)
  }
}

// Changes one member's value, and returns its place.
internal inline fn Forest.set_value(
  edit self,
  slot: Slot,
  place: Place,
  position: Position,
  value: Int,
) -> Place {
  spec entry = Entry { value, tag: entry_at(old @buckets.rows, slot).tag }
  proved require @is_valid() and @buckets.places.at(slot) == place and @is_position(position, place)
  claim @is_valid() and @buckets.places == (old @buckets.places).set(slot, result)
  claim @buckets.rows == (old @buckets.rows).set(slot, Row { head: position.head, entry })

  proof {
    one_row_changes(@buckets.rows, slot, Row { head: position.head, entry })
    other_ends_are_elsewhere(@buckets, slot, place.bucket)
    ends_are_best(@buckets, place.bucket)
  }

  (base, before) = (position.base, position.value_at(place))

  // Most members are between their bucket's ends, and stay there.
  bucket = @buckets.at(place.bucket)
  is_at_low = bucket.is_reached_by(min(before, value), low, base)
  is_at_high = bucket.is_reached_by(max(before, value), high, base)
  changed = @buckets.set_value(slot, place, base, value)
  if position.root is some(root) { @trees.add_to_tally(@buckets, root, 0, i128(value) - before) }
  prove @are_tallies_right() and @are_births_past() and @are_ends_known_outside(place.bucket)
  prove (is_at_low or @knows_end(place.bucket, low))
    and (is_at_high or @knows_end(place.bucket, high))
  if is_at_low { @mend(place.bucket, base, low) }
  if is_at_high { @mend(place.bucket, base, high) }
  changed
}

// Removes a member of a group. `value` has to be its present value.
internal inline fn Forest.remove(edit self, head: BucketId, slot: Slot, place: Place, value: Int) {
  proved require @is_valid() and @buckets.places.at(slot) == place
  proved require is_in(@buckets.rows.at(slot), head)
    and entry_at(@buckets.rows, slot).value == value
  claim @is_valid() and @buckets.places == (old @buckets.places).set(slot, none)
  claim @buckets.rows == (old @buckets.rows).set(slot, none) and @has_groups_of(old self, none)

  proof {
    members_are_in_groups(self)
    look_at_group(self, head)
    one_row_changes(@buckets.rows, slot, none)
    other_ends_are_elsewhere(@buckets, slot, place.bucket)
    ends_are_best(@buckets, place.bucket)
  }

  if @buckets.at(head).role is :head(root) { @trees.add_to_tally(@buckets, root, -1, -i128(value)) }

  base = base_under(value, place.offset)
  @buckets.remove(slot, place)
  prove @are_tallies_right() and @are_births_past() and @are_ends_known_outside(place.bucket)
  prove @trees.is_at_rest(@buckets) and @buckets.has_base(place.bucket, base)
  proof if @buckets.kind(place.bucket) is :leaf {
    a_leaf_has_its_lane(@trees, @buckets, place.bucket)
  }

  bucket = @buckets.at(place.bucket)
  if bucket.has_cells() {
    (was_lowest, was_highest) = (bucket.slot_at(low) == slot, bucket.slot_at(high) == slot)
    prove (was_lowest or @knows_end(place.bucket, low))
      and (was_highest or @knows_end(place.bucket, high))
    if was_lowest { @mend(place.bucket, base, low) }
    if was_highest { @mend(place.bucket, base, high) }
  } else if bucket.role is :leaf(branch, lane) {
    @remove_leaf(place.bucket, branch, base_under(base, bucket.offset), lane)
  }
}

// Takes an empty leaf out of its tree, and releases it.
inline fn Forest.remove_leaf(
  edit self,
  leaf: BucketId,
  branch: BranchId,
  base: Offset,
  lane: Lane,
) {
  proved require @trees.is_at_rest(@buckets) and @are_ends_known_outside(leaf)
  proved require @are_tallies_right() and @are_births_past() and @are_named(none)
  proved require @buckets.kind(leaf) is :leaf and not @buckets.contents.at(leaf).has_cells
  proved require @buckets.links.at(leaf).role == :leaf(branch, lane)
    and @trees.facts.at(branch).base == base
  claim @is_valid() and @has_groups_of(old self, none)

  proof {
    a_leaf_has_its_lane(@trees, @buckets, leaf)
    ends_are_best(@buckets, leaf)
  }

  @trees.remove_leaf(edit @buckets, branch, base, lane)
  spec before = @buckets
  @buckets.release(leaf)
  proof stays_sound(@trees, before, @buckets)
}

// Removes the member at one end of a group, as `remove` does. In a large tree, it returns another
// that's likely to reach that end soon.
internal inline fn Forest.pop(
  edit self,
  head: BucketId,
  end: End,
  slot: Slot,
  place: Place,
  value: Int,
) -> Slot? {
  proved require @is_valid() and @buckets.places.at(slot) == place
  proved require is_in(@buckets.rows.at(slot), head)
    and entry_at(@buckets.rows, slot).value == value
  claim @is_valid() and @buckets.places == (old @buckets.places).set(slot, none)
  claim @buckets.rows == (old @buckets.rows).set(slot, none) and @has_groups_of(old self, none)

  subtree = match (@buckets.at(head).role, @buckets.at(place.bucket).role) {
    (:head(root), :leaf(branch, _)) => @trees.subtree_around(root, branch)
    else => none
  }

  @remove(head, slot, place, value)
  (branch, lane) = try subtree
  @trees.best_slot(branch, lane, end)
}

// Starts to fetch what's needed to remove the member at one end of a bucket.
pub inline fn Forest.prefetch_for_pop(self, id: BucketId, end: End) {
  match @buckets.at(id).role {
    :alone => @buckets.prefetch_cells(id)
    :head(root) => @trees.prefetch(root, end)
    :leaf(branch, _) => {
      @buckets.prefetch_cells(id)
      @trees.prefetch(branch, end)
    }
  }
}

// Puts a member in a group, with its value and its age, unless it's there already.
//
// An insertion takes its member to be the youngest, which loses every tie. So this one goes by way
// of a group of its own, since a merge compares ages.
internal fn Forest.move<K: Key + Copy + Owned>(
  edit self,
  slot: Slot,
  target: BucketId,
  edit roster: Roster<K>,
) {
  spec row = (old @buckets.rows).at(slot)
  proved require @is_valid() and @buckets.is_group(target) and @is_seated(roster.places)
  claim @is_valid() and @has_groups_of(old self, none)
  claim roster.keys == old roster.keys and @is_seated(roster.places)
  claim @buckets.rows == (old @buckets.rows).set(slot, moved(row, target))
  claim if is_in(row, target) { identical(self, old self) and identical(roster, old roster) }

  place = roster.place(slot)
  position = @locate(place)
  if position.head == target { return }

  entry = Entry { value: position.value_at(place), tag: @buckets.tag_at(place) }
  @remove(position.head, slot, place, entry.value)
  carrier = @add_group()
  roster.set_place(slot, @insert_in_bucket(carrier, entry))
  @merge(target, carrier, edit roster)
  proof same_items(@buckets.rows, (old @buckets.rows).set(slot, moved(row, target)))
}

// Moves every member of one group into another, and removes the first.
internal fn Forest.merge<K: Key + Copy + Owned>(
  edit self,
  target: BucketId,
  source: BucketId,
  edit roster: Roster<K>,
) {
  proved require @can_merge(target, source) and @is_seated(roster.places)
  claim @has_merged(old self, target, source)
  claim roster.keys == old roster.keys and @is_seated(roster.places)

  @buckets.prefetch_cells(target)
  @buckets.prefetch_cells(source)
  match (@buckets.at(target).role, @buckets.at(source).role) {
    (:head(a), :head(b)) => @join(target, source, a, b)
    (_, :head(root)) => @merge_tree_into_bucket(target, source, root, edit roster)
    (:alone, _) if @buckets.at(target).has_room_for(@buckets.at(source)) =>
      @merge_buckets(target, source, edit roster)
    else => @merge_bucket_into_tree(target, source, edit roster)
  }
}

inline fn Forest.join(edit self, target: BucketId, source: BucketId, a: BranchId, b: BranchId) {
  proved require @can_merge(target, source)
  proved require @buckets.links.at(target).role == :head(a)
    and @buckets.links.at(source).role == :head(b)
  claim @has_merged(old self, target, source)

  proof {
    look_at_group(self, target)
    look_at_group(self, source)
  }

  @trees.join(edit @buckets, target, source, a, b)
  spec before = @buckets
  @buckets.release(source)
  proof {
    stays_sound(@trees, before, @buckets)
    merging_adds_up(@buckets.rows, old @buckets.rows, target, source)
  }

  // The proof is steadier when it's taken a part at a time.
  proof {
    prove @are_births_past()
    prove @are_tallies_right()
    prove @are_ends_known()
    prove @are_named(none) and @has_groups_of(old self, source)
  }
}

inline fn Forest.merge_buckets<K: Key + Copy + Owned>(
  edit self,
  target: BucketId,
  source: BucketId,
  edit roster: Roster<K>,
) {
  proved require @can_merge(target, source) and @is_seated(roster.places)
  proved require @buckets.kind(target) is :alone and @buckets.kind(source) is :alone
  claim @has_merged(old self, target, source)
  claim roster.keys == old roster.keys and @is_seated(roster.places)

  @trees.proof_only_merge(edit @buckets, target, source)
  proof merging_adds_up(@buckets.rows, old @buckets.rows, target, source)
  @pour(source, target, @buckets.at(target).offset, edit roster)
}

inline fn Forest.merge_bucket_into_tree<K: Key + Copy + Owned>(
  edit self,
  target: BucketId,
  source: BucketId,
  edit roster: Roster<K>,
) {
  proved require @can_merge(target, source) and @is_seated(roster.places)
  proved require @buckets.kind(source) is :alone
  proved require @buckets.kind(target) is :head or @buckets.contents.at(target).has_cells
  claim @has_merged(old self, target, source)
  claim roster.keys == old roster.keys and @is_seated(roster.places)

  root = @root_for(target, edit roster)
  @trees.add_to_tally(@buckets, root, @size(source), @total(source))
  @trees.proof_only_merge(edit @buckets, target, source)
  proof merging_adds_up(@buckets.rows, old @buckets.rows, target, source)
  _ = @absorb(target, source, edit roster)
}

// The target becomes the tree's head, so that its id stays the same.
inline fn Forest.merge_tree_into_bucket<K: Key + Copy + Owned>(
  edit self,
  target: BucketId,
  source: BucketId,
  root: BranchId,
  edit roster: Roster<K>,
) {
  proved require @can_merge(target, source) and @is_seated(roster.places)
  proved require @buckets.kind(target) is :alone and @buckets.links.at(source).role == :head(root)
  claim @has_merged(old self, target, source)
  claim roster.keys == old roster.keys and @is_seated(roster.places)

  proof look_at_group(self, source)
  @trees.add_to_tally(@buckets, root, @size(target), @total(target))
  @trees.move_head(edit @buckets, target, source, root)
  proof merging_adds_up(@buckets.rows, old @buckets.rows, target, source)
  if @absorb(target, source, edit roster) is :kept { @buckets.report_places(source, edit roster) }
}

// Gives a tree the members of a bucket that's alone, which its tally already counts. The bucket is
// only kept, as a leaf, if they don't fit in the tree's last one.
fn Forest.absorb<K: Key + Copy + Owned>(
  edit self,
  head: BucketId,
  source: BucketId,
  edit roster: Roster<K>,
) -> Fate {
  proved require @has_stray(source, head) and @buckets.kind(head) is :head
  proved require @is_seated_outside(roster.places, source)
  claim @is_valid() and @has_groups_of(old self, source) and @buckets.rows == old @buckets.rows
  claim roster.keys == old roster.keys
  claim match result {
    :released => @is_seated(roster.places)
    :kept => @buckets.places == old @buckets.places and roster.places == old roster.places
  }

  :head(root) = @buckets.at(head).role else panic("it has a tree")
  proof a_root_has_its_tally(@trees, @buckets, head, root)
  (leaf, base) = @trees.last_leaf(@buckets, root)
  if @buckets.at(leaf).has_room_for(@buckets.at(source)) {
    @pour(source, leaf, base, edit roster)
    return :released
  }

  @buckets.retire(source)
  @add_leaf(head, root, source)
  :kept
}

type Fate = kept | released

// Moves the members of a bucket that's alone into one that has room for them, and releases it.
fn Forest.pour<K: Key + Copy + Owned>(
  edit self,
  source: BucketId,
  target: BucketId,
  base: Offset,
  edit roster: Roster<K>,
) {
  proved require @has_stray(source, @buckets.homes.at(target).head) and source != target
  proved require @buckets.has_base(target, base) and @is_seated_outside(roster.places, source)
  claim @is_valid() and @has_groups_of(old self, source) and @buckets.rows == old @buckets.rows
  claim roster.keys == old roster.keys and @is_seated(roster.places)

  proof {
    ends_are_best(@buckets, source)
    ends_are_best(@buckets, target)
  }

  (from, to) = (copy @buckets.at(source), copy @buckets.at(target))
  is_new_low = from.may_pass(to, low, base)
  is_new_high = from.may_pass(to, high, base)
  @buckets.pour(source, target, base, edit roster)
  @buckets.release(source)
  proof {
    same_items(@buckets.rows, old @buckets.rows)
    stays_sound(@trees, old @buckets, @buckets)
    ends_are_best(@buckets, source)
  }

  prove @are_ends_known_outside(target) and @is_seated(roster.places)
  prove (is_new_low or @knows_end(target, low)) and (is_new_high or @knows_end(target, high))
  prove not from.has_cells() or @buckets.contents.at(target).has_cells
  if is_new_low { @mend(target, base, low) }
  if is_new_high { @mend(target, base, high) }
}

inline fn Forest.insert_in_bucket(edit self, head: BucketId, entry: Entry) -> Place {
  proved require @buckets.kind(head) is :alone and @buckets.is_youngest_in(head, entry.tag)
  proved require @is_valid() and @is_absent(entry)
  claim @is_valid() and @has_groups_of(old self, none)
  claim @buckets.rows == (old @buckets.rows).set(slot_in(entry.tag), Row { head, entry })
  claim @buckets.places == (old @buckets.places).set(slot_in(entry.tag), result)

  proof one_row_changes(@buckets.rows, slot_in(entry.tag), Row { head, entry })
  proof other_ends_are_elsewhere(@buckets, slot_in(entry.tag), head)
  @buckets.insert(head, @buckets.at(head).offset, entry)
}

fn Forest.insert_in_tree(edit self, head: BucketId, root: BranchId, entry: Entry) -> Place {
  proved require @trees.is_root(root, head) and @buckets.kind(head) is :head
  proved require @is_valid() and @is_newcomer(entry)
  claim @is_valid() and @has_groups_of(old self, none)
  claim @buckets.rows == (old @buckets.rows).set(slot_in(entry.tag), Row { head, entry })
  claim @buckets.places == (old @buckets.places).set(slot_in(entry.tag), result)

  proof one_row_changes(@buckets.rows, slot_in(entry.tag), Row { head, entry })
  @trees.add_to_tally(@buckets, root, 1, entry.value)
  (leaf, base) = @trees.last_leaf(@buckets, root)
  if @buckets.at(leaf).is_full() {
    fresh = @add_spare(head)
    proof other_ends_are_elsewhere(@buckets, slot_in(entry.tag), fresh)
    place = @buckets.insert(fresh, 0, entry)
    prove @are_tallies_right() and @are_births_past() and @are_ends_known()
    @add_leaf(head, root, fresh)
    return place
  }

  proof other_ends_are_elsewhere(@buckets, slot_in(entry.tag), leaf)
  place = @buckets.insert(leaf, base, entry)
  proof ends_are_best(@buckets, leaf)
  prove @are_tallies_right() and @are_births_past() and @are_ends_known_outside(leaf)
  is_lowest = @buckets.at(leaf).slot_at(low) == slot_in(entry.tag)
  is_highest = @buckets.at(leaf).slot_at(high) == slot_in(entry.tag)
  prove (is_lowest or @knows_end(leaf, low)) and (is_highest or @knows_end(leaf, high))
  if is_lowest { @mend(leaf, base, low) }
  if is_highest { @mend(leaf, base, high) }
  place
}

// Adds an empty bucket that's about to be a leaf in this group, and so has no id of its own.
inline fn Forest.add_spare(edit self, head: BucketId) -> BucketId {
  proved require @trees.is_at_rest(@buckets) and @are_named(none)
  claim @trees.is_at_rest(@buckets) and @has_groups_of(old self, none)
  claim (old @buckets).kind(result) is :unused
  claim @buckets.homes == (old @buckets.homes).set(result, Home { kind: :alone, head, base: 0 })

  spare = @buckets.add()
  @buckets.retire(spare)
  @buckets.proof_only_set_group(spare, head)
  proof stays_sound(@trees, old @buckets, @buckets)
  spare
}

// Makes a leaf of a bucket whose members are already counted in this group.
inline fn Forest.add_leaf(edit self, head: BucketId, root: BranchId, leaf: BucketId) {
  proved require @is_in_order() and @are_named(leaf) and @trees.is_root(root, head)
  proved require @buckets.can_be_leaf(leaf, head) and @buckets.generations.at(leaf) % 2 == 0
  claim @is_valid()

  proof a_root_is_filled(@trees, @buckets, root)
  @trees.add_leaf(edit @buckets, root, leaf)
}

// Returns the root of a group that isn't empty. If it's one bucket, it's first made into a tree.
fn Forest.root_for<K: Key + Copy + Owned>(
  edit self,
  head: BucketId,
  edit roster: Roster<K>,
) -> BranchId {
  proved require @is_valid() and @buckets.is_group(head) and @is_seated(roster.places)
  proved require @buckets.kind(head) is :head or @buckets.contents.at(head).has_cells
  claim @has_planted(old self, head)
  claim roster.keys == old roster.keys and @is_seated(roster.places)
  claim @trees.is_root(result, head)

  if @buckets.at(head).role is :alone { @plant(head, edit roster) }
  :head(root) = @buckets.at(head).role else panic("it has a tree")
  root
}

fn Forest.plant<K: Key + Copy + Owned>(edit self, head: BucketId, edit roster: Roster<K>) {
  proved require @is_valid() and @buckets.kind(head) is :alone and @is_seated(roster.places)
  proved require @buckets.contents.at(head).has_cells
  claim @has_planted(old self, head)
  claim roster.keys == old roster.keys and @is_seated(roster.places)

  tally = Tally { size: @size(head), total: @total(head) }
  leaf = @add_spare(head)
  spec before = @buckets
  @buckets.exchange(head, leaf)
  proof stays_sound(@trees, before, @buckets)
  @buckets.report_places(leaf, edit roster)
  @trees.plant(edit @buckets, head, leaf, tally)
}

// Finds the member at one end of a bucket again, and tells the branches above it.
simd fn Forest.mend(edit self, id: BucketId, base: Offset, end: End) {
  spec other_end = End(1 - end)
  proved require @trees.is_at_rest(@buckets) and @are_ends_known_outside(id)
  proved require @buckets.has_base(id, base) and @buckets.contents.at(id).has_cells
  claim @trees.is_at_rest(@buckets) and @are_ends_known_outside(id) and @knows_end(id, end)
  claim @knows_end(id, other_end) == (old self).knows_end(id, other_end)
  claim @buckets.contents.at(id).ends[other_end] == (old @buckets.contents).at(id).ends[other_end]

  best = @buckets.rescan(id, base, end)
  proof if @buckets.kind(id) is :leaf { a_leaf_has_its_lane(@trees, @buckets, id) }
  bucket = @buckets.at(id)
  if bucket.role is :leaf(branch, lane) {
    @trees.report(edit @buckets, branch, base_under(base, bucket.offset), lane, end, best)
  }
}

internal fn Forest.mark(edit self) -> ForestMark {
  proved require @is_valid()
  claim @is_valid() and identical(result.past, old self)

  @buckets.mark()
  @trees.mark()
  ForestMark { next_birth: @next_birth, past: proof_only(old self), restored: proof_only(old self) }
}

// Puts every bucket and branch back as it was at a mark, and closes the later marks.
internal fn Forest.roll_back(edit self, depth: Size, mark: ForestMark) {
  spec past = mark.past
  proved require @remembers(depth, mark)
  claim @is_valid() and @has_marks(depth + 1) and @has_marks_of(old self, depth + 1)
  claim @buckets.places == past.buckets.places and @buckets.generations == past.buckets.generations
  claim has_values_of(@buckets.rows, past.buckets.rows)
    and has_ages_of(@buckets.rows, past.buckets.rows)

  @buckets.roll_back(depth, proof_only(mark.restored.buckets))
  @trees.roll_back(depth, proof_only(mark.restored.trees))
  @next_birth = mark.next_birth
}

internal fn Forest.keep(edit self, depth: Size) {
  proved require @is_valid() and @buckets.has_mark(depth) and @trees.has_mark(depth)
  claim @is_valid() and @has_marks(depth) and @has_marks_of(old self, depth)

  @buckets.keep(depth)
  @trees.keep(depth)
}

// Counts the births from 0 again, in the same order. No roll back undoes this, so each open mark
// has to be renumbered with the same tags, as renumbering.stet does.
internal fn Forest.renumber(edit self, tags: [Tag]) {
  proved require @can_renumber(tags)
  claim @is_valid() and @is_like(old self) and @has_renumbered_marks_of(old self, tags)

  @next_birth = u32(tags.size)
  @trees.renumber(tags)
  @buckets.renumber(tags)
  proof renumbering_keeps_valid(self, old self, tags)
}

// Has a roll back to this mark go on from the new births.
internal fn ForestMark.renumber(edit self, tags: [Tag]) {
  proved require @restored.can_renumber(tags)
  claim identical(@past, old @past) and identical(@restored, (old @restored).renumbered(tags))

  spec restored = @restored.renumbered(tags)
  proof renumbering_keeps_valid(restored, @restored, tags)
  self = ForestMark { ..self, next_birth: u32(tags.size), restored: proof_only(restored) }
}
