// What holds of the forest between calls, and what follows from it.

part of forest

pub spec fn Forest.is_valid(self) -> Bool { @is_in_order() and @are_named(none) }

spec fn Forest.is_in_order(self) -> Bool {
  @trees.is_at_rest(@buckets) and @are_ends_known() and @are_tallies_right() and @are_births_past()
}

spec fn Forest.are_ends_known(self) -> Bool {
  every id: BucketId { @knows_end(id, low) and @knows_end(id, high) }
}

// A bucket with members knows this end. A leaf has members, and its branch has the same end for it.
spec fn Forest.knows_end(self, id: BucketId, end: End) -> Bool {
  match @buckets.contents.at(id).ends[end] {
    some(best) => @buckets.kind(id) is not :leaf
      or @trees.leaf_ends.at(id)[end] == entry_at(@buckets.rows, best)
    none => @buckets.kind(id) is not :leaf and not @buckets.contents.at(id).has_cells
  }
}

spec fn Forest.are_tallies_right(self) -> Bool {
  every head: BucketId {
    if @buckets.kind(head) is :head {
      @trees.tallies.at(head).size == size_of(@buckets.rows, head)
        and @trees.tallies.at(head).total == total_of(@buckets.rows, head)
    }
  }
}

// Each member has a birth of its own, which won't be given again.
spec fn Forest.are_births_past(self) -> Bool {
  are_births_distinct(@buckets.rows) and @are_born_before(@next_birth)
}

spec fn Forest.are_born_before(self, birth: Int) -> Bool {
  every slot: Slot {
    @buckets.rows.at(slot) is none or birth_in(entry_at(@buckets.rows, slot).tag) < birth
  }
}

// The groups are just the buckets with odd generations, and each is its own head. A `stray` is a
// bucket that's alone, but whose members already count as another group's.
spec fn Forest.are_named(self, stray: BucketId?) -> Bool {
  every id: BucketId {
    id == stray
      or (@buckets.is_group(id) == (@buckets.generations.at(id) % 2 == 1)
        and (not @buckets.is_group(id) or @buckets.homes.at(id).head == id))
  }
}

// No group has been added, and only `gone` has been removed. No generation has gone back.
pub spec fn Forest.has_groups_of(self, before: Forest, gone: BucketId?) -> Bool {
  every id: BucketId {
    (now, was) = (@buckets.generations.at(id), before.buckets.generations.at(id))
    @buckets.ceiling(id) >= before.buckets.ceiling(id)
      and if was % 2 == 1 and id != gone { now == was } else { now >= was and now % 2 == 0 }
  }
}

pub spec fn Forest.has_marks(self, count: Int) -> Bool {
  @buckets.has_marks(count) and @trees.has_marks(count)
}

// Whether this is the open mark with this depth.
pub spec fn Forest.remembers(self, depth: Int, mark: ForestMark) -> Bool {
  @buckets.remembers(depth, mark.restored.buckets) and @trees.remembers(depth, mark.restored.trees)
}

// Whether the first few marks are still open.
pub spec fn Forest.has_marks_of(self, before: Forest, count: Int) -> Bool {
  every depth in 0..count {
    every mark: ForestMark {
      if before.remembers(depth, mark) { @remembers(depth, mark) }
    }
  }
}

// The two differ at most in their members' births, which are in the same order.
pub spec fn Forest.is_like(self, before: Forest) -> Bool {
  @buckets.places == before.buckets.places
    and @buckets.generations == before.buckets.generations
    and has_values_of(@buckets.rows, before.buckets.rows)
    and has_ages_of(@buckets.rows, before.buckets.rows)
}

pub spec fn Forest.can_renumber(self, tags: [Tag]) -> Bool {
  @is_valid() and tags.size < 1 << 32 and tags.is_sorted() and are_listed(tags, @buckets.rows)
}

pub spec fn Forest.has_renumbered_marks_of(self, before: Forest, tags: [Tag]) -> Bool {
  @buckets.has_renumbered_marks_of(before.buckets, tags)
    and @trees.has_renumbered_marks_of(before.trees, tags)
}

// What a renumbering makes of the forest that a mark has.
pub spec fn Forest.renumbered(self, tags: [Tag]) -> Forest {
  require tags.size < 1 << 32, tags.is_sorted(), are_listed(tags, @buckets.rows)

  Forest {
    buckets: @buckets.renumbered(tags),
    trees: @trees.renumbered(tags),
    next_birth: u32(tags.size),
  }
}

proof fn renumbering_keeps_valid(forest: Forest, before: Forest, tags: [Tag]) {
  require before.can_renumber(tags), forest.next_birth == tags.size
  require forest.buckets.is_renumbering_of(before.buckets, tags)
  require forest.trees.is_renumbering_of(before.trees, tags)

  claim forest.is_valid() and forest.is_like(before)

  leaf_ends_are_members(before)
  renumbering_keeps_sound(forest.trees, before.trees, before.buckets, tags)
  renumbering_keeps_order(tags)
  same_values_add_up_alike(forest.buckets.rows, before.buckets.rows)
  prove every id: BucketId { forest.knows_end(id, low) and forest.knows_end(id, high) }
}

// The roster has been told where every member is.
pub spec fn Forest.is_seated(self, told: Places) -> Bool {
  every slot: Slot { told.at(slot) == @buckets.places.at(slot) }
}

spec fn Forest.is_seated_outside(self, told: Places, id: BucketId) -> Bool {
  every slot: Slot {
    @buckets.holds(id, slot) or told.at(slot) == @buckets.places.at(slot)
  }
}

// Only this bucket may have an end to find again.
spec fn Forest.are_ends_known_outside(self, id: BucketId) -> Bool {
  every other: BucketId {
    other == id or (@knows_end(other, low) and @knows_end(other, high))
  }
}

proof fn leaf_ends_are_members(forest: Forest) {
  require forest.are_ends_known()

  claim forest.trees.are_leaf_ends_members(forest.buckets)
}

// Every member is in a group that exists, and a group that's one bucket has all of its members
// there.
pub proof fn members_are_in_groups(forest: Forest) {
  spec buckets = forest.buckets

  require forest.is_valid()

  claim every slot: Slot {
    if buckets.rows.at(slot) is some(row) and buckets.places.at(slot) is some(place) {
      buckets.is_group(row.head)
        and if buckets.kind(row.head) is :alone {
          place.bucket == row.head
        } else {
          buckets.kind(place.bucket) is :leaf
        }
    }
  }

  leaves_have_heads(forest.trees, buckets)
}

// A group's head is empty just if the group is, and otherwise it shows the group's best member.
proof fn a_group_shows_its_best(forest: Forest, head: BucketId, end: End) {
  spec rows = forest.buckets.rows
  spec bucket = forest.buckets.bucket(head)

  require forest.is_valid(), forest.buckets.is_group(head)

  claim if bucket.is_empty_group() {
    is_empty(rows, head)
  } else {
    is_extreme(rows, head, end, bucket.slot_at(end))
      and entry_at(rows, bucket.slot_at(end)).value == bucket.value_at(end, bucket.offset)
  }

  members_are_in_groups(forest)
  if forest.buckets.kind(head) is :head {
    leaf_ends_are_members(forest)
    a_head_shows_the_best(forest.trees, forest.buckets, head, end)
    prove every slot: Slot {
      if is_in(rows.at(slot), head) {
        is_as_good(entry_at(rows, bucket.slot_at(end)), entry_at(rows, slot), end)
      }
    } by {
      if forest.buckets.places.at(slot) is some(place) {
        ends_are_best(forest.buckets, place.bucket)
      }
    }
  }
}

// A group is either all in one bucket, or has a root with its tally.
proof fn look_at_group(forest: Forest, head: BucketId) {
  require forest.is_valid(), forest.buckets.is_group(head)

  claim match forest.buckets.links.at(head).role {
    :head(root) => forest.trees.is_root(root, head)
      and forest.trees.tally_of(root) == forest.trees.tallies.at(head)
    else => forest.buckets.is_whole_group(head)
  }

  members_are_in_groups(forest)
}

// This is a member that has just been given its birth, and isn't in a bucket yet.
spec fn Forest.is_newcomer(self, entry: Entry) -> Bool {
  @buckets.rows.at(slot_in(entry.tag)) is none
    and is_youngest(@buckets.rows, entry.tag)
    and birth_in(entry.tag) < @next_birth
    and @are_born_before(birth_in(entry.tag))
}

// This is a member that has a birth of its own, of any age, and isn't in a bucket just now.
spec fn Forest.is_absent(self, entry: Entry) -> Bool {
  @buckets.rows.at(slot_in(entry.tag)) is none
    and birth_in(entry.tag) < @next_birth
    and every slot: Slot {
      @buckets.rows.at(slot) is none
        or birth_in(entry_at(@buckets.rows, slot).tag) != birth_in(entry.tag)
    }
}

pub spec fn Forest.can_merge(self, target: BucketId, source: BucketId) -> Bool {
  @is_valid() and @buckets.is_group(target) and @buckets.is_group(source) and target != source
}

pub spec fn Forest.has_merged(self, before: Forest, target: BucketId, source: BucketId) -> Bool {
  @is_valid() and @has_groups_of(before, source) and every slot: Slot {
    @buckets.rows.at(slot) == merged(before.buckets.rows.at(slot), target, source)
  }
}

// All is well, except that one bucket is still alone though its members have joined this group.
spec fn Forest.has_stray(self, id: BucketId, head: BucketId) -> Bool {
  @is_in_order()
    and @are_named(id)
    and @buckets.kind(id) is :alone
    and @buckets.homes.at(id).head == head
}

// This group has a tree, and every other is as it was.
spec fn Forest.has_planted(self, before: Forest, head: BucketId) -> Bool {
  @is_valid()
    and @has_groups_of(before, none)
    and @buckets.kind(head) is :head
    and every id: BucketId {
      id == head or before.buckets.kind(id) is not :alone or @buckets.kind(id) is :alone
    }
}
