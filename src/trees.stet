// Mergeable heaps with pending offsets, for groups that are too large for one bucket.
//
// Each is a wide tournament tree. Its leaves are buckets, in no order and all at the same depth,
// and a branch records the smallest and the largest member under each child, so that one tree
// serves both ends. A node's base is the sum of the offsets from it up to the root, so changing one
// offset moves every member below it.
//
// No leaf is empty, and each branch but the root has at least 4 children. A tree of 2^32 members is
// therefore at most 16 high, which bounds each walk up or down.

part tree_edits, proofs/trees

import ./bucket_facts { Home, Link, exchanged, other_of, shown }
import ./buckets { BranchId, BucketId, Buckets, Lane, Role, fanout }
import ./journal { Journal, Snapshot, all_renumbered }
import ./lanes {
  Lanes, entry_in, is_best, is_renumbered, is_set, lanes_follow_their_base,
  the_best_follows_its_base, the_best_survives_renumbering,
}
import ./order {
  End, Entry, Offset, Slot, Tag, added_to, base_under, fits, high, is_as_good, low, offset_from,
  slot_in,
}
import ./pool { Pool }
import ./rows { are_listed, can_shift, entry_at, is_in, is_member, merged }
import ./table { Table }

const min_children = 4

pub data Tally { size: Size = 0, total: i128 = 0 }

pub inline fn Tally.plus(self, other: Tally) -> Tally {
  Tally { size: @size + other.size, total: @total + other.total }
}

type Above = branch(BranchId, Lane) | head(BucketId)

// What a walk up a tree needs. It's stored apart from the rest, so that more of it is in the cache.
// A leaf's height is 0, and only a root's tally is kept up to date.
type Branch { offset: Offset, above: Above, height: u8, count: u8 = 0, tally: Tally = Tally {} }

// A leaf or a branch, with its real values, so that it can be put under any branch.
type Child { id: u32, base: Offset, ends: [Entry; 2] }

// The calls that take `buckets` keep each tree's head true. They may give it another root.
pub type Trees {
  branches: Pool<Branch>,
  lanes: List<Lanes>,
  lanes_journal: Journal<Lanes>,
  // This is by branch.
  pub readonly facts: ProofOnly<Table<BranchFacts>>,
  // These are by bucket: the ends that a leaf's branch has for it, whether it has no branch just
  // now, and the tally of a head's root.
  pub readonly leaf_ends: ProofOnly<Table<[Entry; 2]>>,
  pub readonly loose_leaves: ProofOnly<Table<Bool>>,
  pub readonly tallies: ProofOnly<Table<Tally>>,
}
  claim @lanes.size == @branches.items.size and @lanes_journal.covers(@lanes)
  claim every id: BranchId {
    @branches.taken.at(id) == (@facts.at(id).state is not :unused)
  }

pub spec fn Trees.has_marks(self, count: Int) -> Bool {
  @branches.has_marks(count) and @lanes_journal.saved.size == count
}

pub spec fn Trees.has_mark(self, depth: Int) -> Bool {
  @branches.has_mark(depth) and depth < @lanes_journal.saved.size
}

// Whether the trees were like `past` at the mark with this depth.
pub spec fn Trees.remembers(self, depth: Int, past: Trees) -> Bool {
  @branches.remembers(depth, past.branches) and @lanes_journal.saved.get(depth)?.items == past.lanes
}

pub fn Trees.new() -> Trees {
  claim result.has_marks(0)
  claim every id: BranchId { not result.is_used(id) }

  Trees {
    branches: Pool.new(),
    lanes: [],
    lanes_journal: Journal.new(),
    facts: proof_only(Table.filled(unused_facts)),
    leaf_ends: proof_only(Table.filled(no_ends)),
    loose_leaves: proof_only(Table.filled(false)),
    tallies: proof_only(Table.filled(Tally {})),
  }
}

pub inline fn Trees.tally(self, root: BranchId) -> Tally { @branches.at(root).tally }

// Returns the root and the head of a branch's tree, and the branch's base.
internal inline fn Trees.climb(
  self,
  buckets: Buckets,
  branch: BranchId,
) -> (BranchId, BucketId, Offset) {
  proved require @is_at_rest(buckets) and @is_held(branch)
  claim @is_root(result.0, result.1) and result.1 == @facts.at(branch).head
  claim result.2 == @facts.at(branch).base

  var id = branch, base = 0
  loop {
    invariant @is_held(id) and @facts.at(id).head == @facts.at(branch).head
    invariant added_to(base, @facts.at(id).base) == @facts.at(branch).base
    decreases 255 - @height(id)

    proof look_at(self, buckets, id)
    base = added_to(base, @branches.at(id).offset)
    match @branches.at(id).above {
      :head(head) => return (id, head, base)
      :branch(parent, _) => id = parent
    }
  }
}

// Returns the lane for one of the hundred or so largest subtrees, which has this branch in it. It's
// none if the tree is small enough to stay in the cache.
pub inline fn Trees.subtree_around(self, root: BranchId, branch: BranchId) -> (BranchId, Lane)? {
  top = @branches.at(root)
  if top.height < 4 { return none }

  height = top.height - if top.count < 4 { 3 } else { 2 }
  var id = branch
  while @branches.at(id).above is :branch(parent, lane) {
    if @branches.at(id).height == height { return (parent, lane) }
    id = parent
  }

  none
}

// If the lane is no longer in use, this is some slot that has been.
pub inline fn Trees.best_slot(self, branch: BranchId, lane: Lane, end: End) -> Slot {
  slot_in(@lanes[branch].get(end, lane, 0).tag)
}

pub inline fn Trees.prefetch(self, branch: BranchId, end: End) {
  @branches.items.prefetch(branch)
  @lanes[branch].prefetch(end)
}

// Adds `amount` to every member of a tree. None of them may overflow.
internal inline fn Trees.shift(
  edit self,
  edit buckets: Buckets,
  head: BucketId,
  root: BranchId,
  amount: Int,
) {
  spec tally = (old @tallies).at(head)
  proved require @is_at_rest(buckets) and @is_root(root, head) and @are_leaf_ends_members(buckets)
  proved require buckets.are_groups_their_own() and can_shift(buckets.rows, head, amount)
  claim @is_at_rest(buckets) and buckets.is_shifted(old buckets, head, amount)
  claim @tallies == (old @tallies).set(head, @tallies.at(head))
  claim @tallies.at(head).size == tally.size
    and @tallies.at(head).total == tally.total + amount * tally.size
  claim every leaf: BucketId {
    @leaf_ends.at(leaf) == (old self).shifted_leaf(old buckets, leaf, head, amount)
  }

  proof look_at(self, buckets, root)
  spec leaf_ends = Table.of(leaf => @shifted_leaf(buckets, leaf, head, amount))
  buckets.shift(head, amount)
  edit branch = @branches.edit_at(root)
  branch.offset = added_to(branch.offset, amount)
  branch.tally.total += i128(amount) * branch.tally.size
  @facts = proof_only(Table.of(id => @facts.at(id).shifted(head, amount)))
  @leaf_ends = proof_only(leaf_ends)
  @tallies = proof_only(@tallies.set(head, @branches.items[root].tally))
  proof shifting_keeps_sound(self, buckets, old self, old buckets, head, root, amount)
}

// Makes an empty bucket the head of a new tree, whose only leaf is a bucket that was alone.
internal fn Trees.plant(
  edit self,
  edit buckets: Buckets,
  head: BucketId,
  leaf: BucketId,
  tally: Tally,
) {
  proved require @is_at_rest(buckets) and buckets.can_be_leaf(leaf, head)
  proved require buckets.kind(head) is :alone and not buckets.contents.at(head).has_cells
  claim @has_new_leaf(buckets, old self, old buckets, leaf)
    and @tallies == (old @tallies).set(head, tally)
  claim buckets.homes
    == (old buckets.homes)
      .set(head, Home { ..(old buckets.homes).at(head), kind: :head })
      .set(leaf, Home { ..(old buckets.homes).at(leaf), kind: :leaf })

  root = @add_branch(buckets, 1, proof_only(head), 0)
  @crown(edit buckets, head, root, 0, tally)
  @add_leaf(edit buckets, root, leaf)
}

// Gives a tree another head, which was alone. Its old head is then alone, with that one's members.
internal fn Trees.move_head(
  edit self,
  edit buckets: Buckets,
  target: BucketId,
  source: BucketId,
  root: BranchId,
) {
  proved require @is_at_rest(buckets) and @is_root(root, source) and buckets.kind(target) is :alone
  proved require buckets.homes.at(source).head == source and buckets.homes.at(target).head == target
  claim @is_at_rest(buckets) and @tallies == (old @tallies).set(target, (old @tallies).at(source))
  claim buckets.contents == (old buckets.contents).swapped(target, source)
  claim every slot: Slot {
    buckets.rows.at(slot) == merged((old buckets.rows).at(slot), target, source)
      and buckets.places.at(slot) == exchanged((old buckets.places).at(slot), target, source)
  }

  claim every id: BucketId {
    buckets.homes.at(id)
      == (old buckets.homes).at(other_of(id, target, source)).merged(target, source)
  }

  proof look_at(self, buckets, root)

  Branch { offset, tally, .. } = copy @branches.at(root)
  @depose(edit buckets, source)
  spec before = buckets
  buckets.exchange(target, source)
  proof stays_sound(self, before, buckets)
  @proof_only_merge(edit buckets, target, source)
  @crown(edit buckets, target, root, offset, tally)
  @settle(edit buckets, root, offset, none)
}

// Makes a leaf of a bucket that was alone. The caller has to update the tally.
internal simd fn Trees.add_leaf(edit self, edit buckets: Buckets, root: BranchId, leaf: BucketId) {
  spec head = (old @facts).at(root).head
  proved require @is_sound(buckets)
    and @is_root(root, head)
    and @is_open(root, 0)
    and @are_leaves_held(buckets)
  proved require @is_filled(root) or @height(root) == 1
  proved require buckets.can_be_leaf(leaf, head)
  claim @has_new_leaf(buckets, old self, old buckets, leaf) and @tallies == old @tallies
  claim buckets.homes
    == (old buckets.homes).set(leaf, Home { ..(old buckets.homes).at(leaf), kind: :leaf })

  proof nothing_is_lower_than_a_leaf(self, buckets)

  child = @as_leaf(edit buckets, leaf)
  @attach(edit buckets, root, child, 0)
}

// Takes an empty leaf out of its branch. If it was the last, the head is alone again.
internal fn Trees.remove_leaf(
  edit self,
  edit buckets: Buckets,
  branch: BranchId,
  branch_base: Offset,
  leaf_lane: Lane,
) {
  spec leaf = (old self).child(branch, leaf_lane)
  spec head = (old @facts).at(branch).head
  proved require @is_at_rest(buckets)
    and @has_child(branch, leaf_lane, leaf)
    and @height(branch) == 1
  proved require @facts.at(branch).base == branch_base
  claim @is_sound(buckets) and @are_branches_at_rest() and @tallies == old @tallies
  claim every other: BucketId {
    @loose_leaves.at(other) == ((old @loose_leaves).at(other) or other == leaf)
  }

  claim is_same_or_alone(buckets.homes, old buckets.homes, head)

  var id = branch, base = branch_base
  @remove_child(edit buckets, id, base, leaf_lane)
  loop {
    invariant @has_lost_a_child(buckets, id)
      and @facts.at(id).base == base
      and @facts.at(id).head == head

    proof {
      look_at(self, buckets, id)
      nothing_is_lower_than_a_leaf(self, buckets)
    }

    :branch(parent, lane) = @branches.at(id).above else return @shrink(edit buckets, id)
    if @branches.at(id).count >= min_children { break }

    parent_base = base_under(base, @branches.at(id).offset)
    @rebalance(edit buckets, parent, parent_base, lane)
    if @branches.at(id).count > 0 { break }

    proof look_at(self, buckets, id)
    prove @is_held(parent) and @child(parent, lane) == id and @height(parent) > 1 and parent != id
    prove every other: BranchId {
      not @is_loose(other)
        and (other == id or other == parent or not (@is_held(other) and @is_stale(other)))
    }

    @remove_child(edit buckets, parent, parent_base, lane)
    @release(buckets, id)
    prove @is_held(parent) and @count(parent) + 1 >= @fewest(parent)
    prove @is_open(parent, 0)
    (id, base) = (parent, parent_base)
  }

  @settle(edit buckets, id, base, none)
}

// Makes one tree of two, whose head is the target's. The source is then alone and empty.
internal fn Trees.join(
  edit self,
  edit buckets: Buckets,
  target: BucketId,
  source: BucketId,
  a: BranchId,
  b: BranchId,
) {
  proved require @is_at_rest(buckets)
    and @is_root(a, target)
    and @is_root(b, source)
    and target != source
  claim @is_at_rest(buckets) and @tallies == (old @tallies).set(target, @tallies.at(target))
  claim @tallies.at(target).size == (old @tallies).at(target).size + (old @tallies).at(source).size
  claim @tallies.at(target).total
    == (old @tallies).at(target).total + (old @tallies).at(source).total
  claim every slot: Slot {
    buckets.rows.at(slot) == merged((old buckets.rows).at(slot), target, source)
  }

  claim every id: BucketId {
    home = (old buckets.homes).at(id).merged(target, source)
    buckets.homes.at(id) == if id == source { Home { ..home, kind: :alone } } else { home }
  }

  proof {
    look_at(self, buckets, a)
    look_at(self, buckets, b)
  }

  (first, second) = (copy @branches.at(a), copy @branches.at(b))
  is_a_larger = (first.height, first.count) >= (second.height, second.count)
  (large, small) = if is_a_larger { (a, b) } else { (b, a) }
  @depose(edit buckets, target)
  @depose(edit buckets, source)
  @proof_only_merge(edit buckets, target, source)
  @crown(edit buckets, target, large, @branches.at(large).offset, first.tally.plus(second.tally))

  @graft(edit buckets, target, large, small)
}

// Returns the leaf that's likeliest to have room, which is usually the newest, and its base.
internal inline fn Trees.last_leaf(self, buckets: Buckets, root: BranchId) -> (BucketId, Offset) {
  proved require @is_sound(buckets) and @is_root(root, @facts.at(root).head)
  claim buckets.homes.at(result.0)
    == Home { kind: :leaf, head: @facts.at(root).head, base: result.1 }

  (id, base) = @last_branch(buckets, root, 1)
  leaf = @last_child(buckets, id)
  (leaf, added_to(base, buckets.at(leaf).offset))
}

// Returns each leaf of a tree, with its base.
internal fn Trees.leaves(self, buckets: Buckets, root: BranchId) -> List<(BucketId, Offset)> {
  spec head = @facts.at(root).head
  proved require @is_at_rest(buckets) and @is_root(root, head)
  claim @is_level(buckets, result, head, 0) and are_distinct(result)

  prove every id: BranchId {
    if @base_at(buckets, id, head, @height(root)) is not none { id == root }
  } by {
    reaches_the_root(self, buckets, id)
  }

  var level = List.filled(1, (root, @branches.at(root).offset))
  for height in reverse 0..@branches.at(root).height {
    level = @level_below(buckets, level, proof_only(head), height + 1)
  }

  level
}

// Returns the children of a level's branches, with their bases.
fn Trees.level_below(
  self,
  buckets: Buckets,
  level: [(u32, Offset)],
  head: ProofOnly<BucketId>,
  height: u8,
) -> List<(u32, Offset)> {
  proved require @is_at_rest(buckets) and height >= 1 and @is_level(buckets, level, head, height)
  proved require buckets.links.at(head).role is :head(root) and height <= @height(root)
  proved require are_distinct(level)
  claim @is_level(buckets, result, head, height - 1) and are_distinct(result)

  var below = List<(u32, Offset)>()
  for at, (id, base) in level {
    invariant @is_in_level(buckets, below, head, height - 1) and @has_children(below, level, at)
    invariant are_distinct(below)
    invariant every node in below { @hangs_before(buckets, node.0, height - 1, level, at, 0) }

    for lane in 0..@branches.at(id).count {
      invariant @is_in_level(buckets, below, head, height - 1) and @has_children(below, level, at)
      invariant every done: Lane { done >= lane or has_node(below, @child(id, done)) }
      invariant are_distinct(below)
      invariant every node in below { @hangs_before(buckets, node.0, height - 1, level, at, lane) }

      child = @lanes[id].children[lane]
      proof look_at_lane(self, buckets, id, Lane(lane))
      offset = if height == 1 { buckets.at(child).offset } else { @branches.at(child).offset }
      below.push((child, added_to(base, offset)))
    }
  }

  prove every node: u32 {
    if @base_at(buckets, node, head, height - 1) is not none { has_node(below, node) }
  } by {
    if height == 1 {
      a_leaf_has_its_lane(self, buckets, node)
    } else {
      look_at(self, buckets, node)
    }
  }

  below
}

// Records a new best member at one end of a leaf, and then mends the branches above. Call it from a
// `simd fn`.
internal inline fn Trees.report(
  edit self,
  edit buckets: Buckets,
  branch: BranchId,
  branch_base: Offset,
  leaf_lane: Lane,
  end: End,
  entry: Entry,
) {
  spec leaf = (old self).child(branch, leaf_lane)
  proved require @is_at_rest(buckets)
    and @has_child(branch, leaf_lane, leaf)
    and @height(branch) == 1
  proved require @facts.at(branch).base == branch_base
  claim @is_at_rest(buckets)
  claim @leaf_ends == (old @leaf_ends).set(leaf, (old @leaf_ends).at(leaf).with_item_at(end, entry))

  if @lanes[branch].get(end, leaf_lane, branch_base) == entry { return }

  var id = branch, base = branch_base
  var best = @lanes[id].best_with(@branches.at(id).count, end, leaf_lane, base, entry)
  @record_leaf(buckets, id, base, leaf_lane, end, entry)
  loop {
    invariant @is_sound(buckets) and @is_held(id) and @facts.at(id).base == base

    // `best` is this branch's true end, which its parent or its head hasn't been told yet.
    invariant @has_best(id, end, best) and @is_filled(id)
    invariant every other: BranchId {
      not @is_loose(other)
        and if @is_held(other) {
          not @facts.at(other).is_stale[1 - end]
            and (other == id or not @facts.at(other).is_stale[end])
        }
    }

    proof look_at(self, buckets, id)
    match @branches.at(id).above {
      :head(head) => return @record_root(edit buckets, head, id, end, best)
      :branch(parent, lane) => {
        base = base_under(base, @branches.at(id).offset)
        if @lanes[parent].get(end, lane, base) == best {
          return @proof_only_keep_end(buckets, proof_only(id), end)
        }

        winner = @lanes[parent].best_with(@branches.at(parent).count, end, lane, base, best)
        @record(buckets, parent, base, lane, end, best)
        (id, best) = (parent, winner)
      }
    }
  }
}

// Renumbers every tag, even in lanes that aren't in use.
internal fn Trees.renumber(edit self, tags: [Tag]) {
  proved require tags.size < 1 << 32
  claim @is_renumbering_of(old self, tags) and @has_renumbered_marks_of(old self, tags)

  spec after = @renumbered(tags)
  @lanes_journal.renumber(edit @lanes, tags)
  (@leaf_ends, @facts) = (proof_only(after.leaf_ends), proof_only(after.facts))
}

// The same, for the trees that a mark has, whose own journal is never read.
pub spec fn Trees.renumbered(self, tags: [Tag]) -> Trees {
  require tags.size < 1 << 32
  claim result.is_renumbering_of(self, tags)

  Trees {
    ..self,
    lanes: all_renumbered(@lanes, tags),
    lanes_journal: Journal.new(),
    leaf_ends: Table.of(leaf => renumbered_ends(@leaf_ends.at(leaf), tags)),
    facts: Table.of(id => @facts.at(id).renumbered(tags)),
  }
}

pub spec fn Trees.is_renumbering_of(self, before: Trees, tags: [Tag]) -> Bool {
  identical(@branches, before.branches)
    and @loose_leaves == before.loose_leaves
    and @tallies == before.tallies
    and (every id in 0..@lanes.size {
      @lanes[id].children == before.lanes[id].children
        and is_renumbered(@lanes[id].ends, before.lanes[id].ends, tags)
    })
    and (every leaf: BucketId {
      @leaf_ends.at(leaf) == renumbered_ends(before.leaf_ends.at(leaf), tags)
    })
    and every id: BranchId { @facts.at(id) == before.facts.at(id).renumbered(tags) }
}

pub spec fn Trees.has_renumbered_marks_of(self, before: Trees, tags: [Tag]) -> Bool {
  @lanes_journal.has_renumbered_marks_of(before.lanes_journal, tags)
    and identical(@branches, before.branches)
}

pub fn Trees.mark(edit self) {
  claim every buckets: Buckets {
    if (old self).is_at_rest(buckets) { @is_at_rest(buckets) }
  }

  @branches.mark()
  @lanes_journal.mark(@lanes.size, proof_only(Snapshot { items: @lanes }))
}

internal fn Trees.roll_back(edit self, depth: Size, past: ProofOnly<Trees>) {
  proved require @remembers(depth, past)
  claim @leaf_ends == past.leaf_ends and @tallies == past.tallies
  claim every buckets: Buckets {
    if past.is_at_rest(buckets) { @is_at_rest(buckets) }
  }

  @branches.roll_back(depth, proof_only(past.branches))
  @lanes_journal.roll_back(depth, edit @lanes)
  (@facts, @tallies) = (proof_only(past.facts), proof_only(past.tallies))
  (@leaf_ends, @loose_leaves) = (proof_only(past.leaf_ends), proof_only(past.loose_leaves))
}

internal fn Trees.keep(edit self, depth: Size) {
  proved require @has_mark(depth)
  claim every buckets: Buckets {
    if (old self).is_at_rest(buckets) { @is_at_rest(buckets) }
  }

  @branches.keep(depth)
  @lanes_journal.keep(depth, proof_only(Snapshot { items: @lanes }))
}

// Puts a branch that was a root, or else its children, in a tree that's at least as large.
inline fn Trees.graft(
  edit self,
  edit buckets: Buckets,
  head: BucketId,
  large: BranchId,
  small: BranchId,
) {
  proved require @is_sound(buckets) and @is_root(large, head) and @is_filled(large)
  proved require @is_only_loose(small, head)
    and @is_open(large, @height(small))
    and @count(small) >= 1
  proved require @height(large) > @height(small) or @count(large) >= @count(small)
  proved require @facts.at(small).base == @branch(small).offset and @height(large) >= @height(small)
  claim @is_sound(buckets) and @are_branches_at_rest()
  claim buckets.homes == old buckets.homes and @tallies == old @tallies
  claim every leaf: BucketId { @loose_leaves.at(leaf) == (old @loose_leaves).at(leaf) }

  proof look_at(self, buckets, small)
  Branch { offset, height, count, .. } = copy @branches.at(small)
  if count >= fanout / 2 {
    child = @as_child(buckets, small, offset)
    return @attach(edit buckets, large, child, height)
  }

  // A root that's mostly empty isn't worth keeping.
  while @branches.at(small).count > 0 {
    invariant @is_sound(buckets) and @is_only_loose(small, head)
    invariant @height(small) == height and @facts.at(small).base == offset
    invariant buckets.homes == old buckets.homes and @tallies == old @tallies
    invariant every leaf: BucketId { @loose_leaves.at(leaf) == (old @loose_leaves).at(leaf) }
    invariant @is_fresh()
      or (@is_root(large, head)
        and @is_filled(large)
        and @is_open(large, height)
        and @count(small) > 0)

    :head(root) = buckets.at(head).role else panic("it was crowned")
    proof {
      look_at_bucket(self, buckets, head)
      look_at(self, buckets, root)
      a_head_has_one_root(self, buckets, root, head)
    }

    child = @pop(buckets, small, offset)
    if @branches.at(root).height < height { panic("a tree doesn't get lower as it gains children") }
    @attach(edit buckets, root, child, height - 1)
  }

  @release(buckets, small)
}

// Puts a child in a tree that's at least as high as it is.
fn Trees.attach(edit self, edit buckets: Buckets, root: BranchId, child: Child, height: u8) {
  spec head = (old @facts).at(root).head
  proved require height <= @height(root)
  proved require @is_sound(buckets) and @is_root(root, head) and @is_open(root, height + 1)
  proved require @is_finished(buckets, child, height, head)
  proved require if @height(root) == height {
    @count(root) >= min_children
  } else {
    @is_filled(root) or @height(root) == 1
  }

  claim @is_sound(buckets) and @is_fresh() and @has_spares_of(old self, (child, height), (none, 0))
  claim buckets.homes == old buckets.homes

  top = if @branches.at(root).height == height { @grow(edit buckets, root) } else { root }
  (id, base) = @last_branch(buckets, top, height + 1)
  @settle(edit buckets, id, base, child)
}

// Gives a branch one more child, if there is one, and then mends it and all the branches above.
fn Trees.settle(
  edit self,
  edit buckets: Buckets,
  branch: BranchId,
  branch_base: Offset,
  child: Child?,
) {
  spec taken = (child, (old self).height(branch) - 1)
  proved require @can_settle(buckets, branch, branch_base, child)
  claim @is_sound(buckets) and @is_fresh() and @has_spares_of(old self, taken, (none, 0))
  claim buckets.homes == old buckets.homes

  var id = branch, base = branch_base, pending = child
  loop {
    invariant @can_settle(buckets, id, base, pending) and buckets.homes == old buckets.homes
    invariant @has_spares_of(old self, taken, (pending, @height(id) - 1))

    proof look_at(self, buckets, id)
    if pending is some(extra) { pending = @adopt(edit buckets, id, base, extra) }
    prove @has_spares_of(old self, taken, (pending, @height(id)))
    proof look_at(self, buckets, id)
    proof if @parent(id) is some(parent) {
      look_at(self, buckets, parent)
    } else {
      a_head_has_one_root(self, buckets, id, @facts.at(id).head)
    }

    @sum_up(edit buckets, id, base)
    :branch(parent, _) = @branches.at(id).above else return
    (id, base) = (parent, base_under(base, @branches.at(id).offset))
  }
}

spec fn Trees.can_settle(
  self,
  buckets: Buckets,
  id: BranchId,
  base: Offset,
  child: Child?,
) -> Bool {
  @is_sound(buckets) and @facts.at(id).base == base and match child {
    some(extra) =>
      @is_settling(id, id) and @is_finished(buckets, extra, @height(id) - 1, @facts.at(id).head)
    none => @is_settling(id, none)
  }
}

// Gives a branch one more child. If it was full, this returns a new sibling for its parent to take.
inline fn Trees.adopt(
  edit self,
  edit buckets: Buckets,
  id: BranchId,
  base: Offset,
  extra: Child,
) -> Child? {
  spec height = (old self).height(id)
  proved require @can_settle(buckets, id, base, extra)
  claim @is_sound(buckets) and buckets.homes == old buckets.homes and @keeps(old self, id)
  claim @has_spares_of(old self, (extra, height - 1), (result, height))
  claim @is_settling(id, if result is none { none } else { @parent(id) })
  claim if result is some(sibling) {
    @parent(id) is not none and @is_finished(buckets, sibling, height, @facts.at(id).head)
  }

  proof look_at(self, buckets, id)
  if @branches.at(id).count < fanout {
    @push(edit buckets, id, base, extra)
    return none
  }

  sibling = @split(edit buckets, id, base, extra)
  if @branches.at(id).above is :head(head) {
    proof a_head_has_one_root(self, buckets, id, head)
    _ = @grow(edit buckets, id)
  }

  sibling
}

// Finds a branch's ends, and records them in its parent or its head.
inline fn Trees.sum_up(edit self, edit buckets: Buckets, id: BranchId, base: Offset) {
  proved require @is_sound(buckets)
    and @is_held(id)
    and @facts.at(id).base == base
    and @is_filled(id)
  claim @is_sound(buckets) and not @is_stale(id)
  claim every other: BranchId {
    @keeps(old self, other)
      and (other == id or other == @parent(id) or @facts.at(other) == (old @facts).at(other))
  }

  proof look_at(self, buckets, id)
  ends = @summary(id, base)
  match @branches.at(id).above {
    :branch(parent, lane) => {
      parent_base = base_under(base, @branches.at(id).offset)
      @record(buckets, parent, parent_base, lane, low, ends[low])
      @record(buckets, parent, parent_base, lane, high, ends[high])
    }
    :head(head) => {
      @record_root(edit buckets, head, id, low, ends[low])
      @record_root(edit buckets, head, id, high, ends[high])
    }
  }
}

// Returns a new sibling for a full branch, with `extra` and as few of its children as it needs.
// Later children go to the sibling, so both end up nearly full.
fn Trees.split(
  edit self,
  edit buckets: Buckets,
  id: BranchId,
  base: Offset,
  extra: Child,
) -> Child {
  spec height = (old self).height(id)
  spec head = (old @facts).at(id).head
  proved require @is_sound(buckets) and @is_held(id) and @facts.at(id).base == base
  proved require @count(id) >= fanout and @is_finished(buckets, extra, height - 1, head)
  claim @is_sound(buckets) and @is_finished(buckets, result, height, head)
  claim @has_spares_of(old self, (extra, height - 1), (result, height)) and @keeps(old self, id)
  claim @count(id) >= min_children and @branch(id).above == (old self).branch(id).above
  claim every other: BranchId {
    if other != id and @is_held(other) and @is_stale(other) {
      @facts.at(other) == (old @facts).at(other)
        and @height(other) == (old self).height(other)
        and @count(other) == (old self).count(other)
        and (@branch(other).above == (old self).branch(other).above
          or (old self).parent(other) == id)
    }
  }

  proof look_at(self, buckets, id)
  sibling = @add_branch(buckets, @branches.at(id).height, proof_only(head), base)
  spec start = self
  for done in 0..min_children - 1 {
    invariant @is_sound(buckets) and @has_traded(start, id, sibling) and @count(sibling) == done

    @hand_over(edit buckets, id, base, sibling, base)
  }

  @push(edit buckets, sibling, base, extra)
  @as_child(buckets, sibling, base)
}

// Puts a new root over this one, and returns it.
fn Trees.grow(edit self, edit buckets: Buckets, root: BranchId) -> BranchId {
  spec facts = (old @facts).at(root)
  proved require @is_sound(buckets) and @is_root(root, facts.head) and @count(root) >= min_children
  claim @is_sound(buckets) and buckets.homes == old buckets.homes and @tallies == old @tallies
  claim @is_root(result, facts.head)
    and not (old self).is_used(result)
    and @facts.at(result).base == facts.base
  claim @height(result) == @height(root) + 1 and @count(result) == 1
  claim @keeps(old self, root) and @parent(root) == result and not @is_stale(root)
  claim @count(root) == (old self).count(root) and @loose_leaves == old @loose_leaves
  claim every id: BranchId {
    id == root
      or id == result
      or (@facts.at(id) == (old @facts).at(id) and @height(id) == (old self).height(id))
  }

  before = copy @branches.at(root)
  :head(head) = before.above else panic("a root has a head")
  proof look_at(self, buckets, root)
  top = @add_branch(buckets, before.height + 1, proof_only(head), before.offset)
  @crown(edit buckets, head, top, before.offset, before.tally)
  child = @as_child(buckets, root, before.offset)
  @push(edit buckets, top, before.offset, child)
  top
}

// Moves one branch's last child to another branch.
inline fn Trees.hand_over(
  edit self,
  edit buckets: Buckets,
  from: BranchId,
  from_base: Offset,
  to: BranchId,
  to_base: Offset,
) {
  proved require @is_sound(buckets) and @is_used(from) and @is_used(to) and from != to
  proved require @height(from) == @height(to) and @facts.at(from).head == @facts.at(to).head
  proved require @facts.at(from).base == from_base and @facts.at(to).base == to_base
  claim @is_sound(buckets) and @has_traded(old self, from, to)
  claim @count(to) == (old self).count(to) + 1

  child = @pop(buckets, from, from_base)
  @push(edit buckets, to, to_base, child)
}

// Takes away one of a branch's children. The last one fills the gap.
inline fn Trees.remove_child(
  edit self,
  edit buckets: Buckets,
  id: BranchId,
  base: Offset,
  lane: Lane,
) {
  spec height = (old self).height(id) - 1
  spec gone = (old self).child(id, lane)
  proved require @is_sound(buckets)
    and @is_held(id)
    and @facts.at(id).base == base
    and lane < @count(id)
  claim @is_sound(buckets) and @count(id) == (old self).count(id) - 1
  claim every leaf: BucketId {
    @loose_leaves.at(leaf) == ((old @loose_leaves).at(leaf) or (height == 0 and leaf == gone))
  }

  claim every other: BranchId {
    @facts.at(other)
      == if other == id {
        (old @facts).at(id).gone_stale()
      } else {
        loosened(old @facts, gone, height).at(other)
      }
  }

  claim every other: BranchId {
    @height(other) == (old self).height(other)
      and (other == id or @count(other) == (old self).count(other))
  }

  claim @branch(id).above == (old self).branch(id).above

  proof look_at_lane(self, buckets, id, lane)

  last = @pop(buckets, id, base)
  proof look_at_lane(old self, buckets, id, Lane(@count(id)))
  if lane < @branches.at(id).count { @put(edit buckets, id, base, lane, last) }
}

// Has a child with too few children take one from a sibling, or give them all away.
fn Trees.rebalance(
  edit self,
  edit buckets: Buckets,
  parent: BranchId,
  parent_base: Offset,
  lane: Lane,
) {
  spec short = (old self).child(parent, lane)
  proved require @has_lost_a_child(buckets, short) and @count(short) < min_children
  proved require @is_held(parent) and @branch(short).above == :branch(parent, lane)
  proved require @facts.at(parent).base == parent_base
  claim @is_sound(buckets) and (@count(short) == 0 or @count(short) >= min_children)
  claim every leaf: BucketId { @loose_leaves.at(leaf) == (old @loose_leaves).at(leaf) }
  claim every other: BranchId {
    @keeps(old self, other)
      and (other == short or other == parent or not (@is_held(other) and @is_stale(other)))
  }

  claim @is_filled(parent) and @branch(short).above == :branch(parent, lane)

  proof {
    look_at(self, buckets, short)
    look_at(self, buckets, parent)
  }

  id = @lanes[parent].children[lane]
  sibling = @lanes[parent].children[if lane == 0 { 1 } else { lane - 1 }]
  proof {
    look_at_lane(self, buckets, parent, if lane == 0 { 1 } else { Lane(lane - 1) })
    look_at(self, buckets, sibling)
  }

  base = added_to(parent_base, @branches.at(id).offset)
  sibling_base = added_to(parent_base, @branches.at(sibling).offset)
  if @branches.at(sibling).count + @branches.at(id).count <= fanout {
    while @branches.at(id).count > 0 {
      invariant @is_sound(buckets) and @has_traded(old self, id, sibling)

      @hand_over(edit buckets, id, base, sibling, sibling_base)
    }
  } else {
    @hand_over(edit buckets, sibling, sibling_base, id, base)
  }

  @sum_up(edit buckets, sibling, sibling_base)
}

// Mends a root that has lost a child, and removes it if it's no longer needed.
fn Trees.shrink(edit self, edit buckets: Buckets, root: BranchId) {
  proved require @has_lost_a_child(buckets, root) and @parent(root) is none
  claim @is_sound(buckets) and @are_branches_at_rest() and @tallies == old @tallies
  claim every leaf: BucketId { @loose_leaves.at(leaf) == (old @loose_leaves).at(leaf) }
  claim is_same_or_alone(buckets.homes, old buckets.homes, (old @facts).at(root).head)

  proof {
    look_at(self, buckets, root)
    nothing_is_lower_than_a_leaf(self, buckets)
  }

  before = copy @branches.at(root)
  :head(head) = before.above else panic("a root has a head")
  if before.count == 0 {
    @depose(edit buckets, head)
    @release(buckets, root)
  } else if before.count == 1 and before.height > 1 {
    child = @pop(buckets, root, before.offset)
    proof look_at(self, buckets, child.id)
    @crown(edit buckets, head, child.id, child.base, before.tally)
    @release(buckets, root)
    @settle(edit buckets, child.id, child.base, none)
  } else {
    @settle(edit buckets, root, before.offset, none)
  }
}

// Follows last children down to a branch of this height, and returns it and its base.
inline fn Trees.last_branch(
  self,
  buckets: Buckets,
  root: BranchId,
  height: u8,
) -> (BranchId, Offset) {
  proved require @is_sound(buckets)
    and @is_root(root, @facts.at(root).head)
    and 1 <= height <= @height(root)
  claim @is_held(result.0) and @height(result.0) == height and @facts.at(result.0).base == result.1
  claim @facts.at(result.0).head == @facts.at(root).head
    and (result.0 == root or height < @height(root))

  var id = root, base = @branches.at(root).offset
  while @branches.at(id).height > height {
    id = @last_child(buckets, id)
    base = added_to(base, @branches.at(id).offset)
  }

  (id, base)
}

inline fn Trees.last_child(self, buckets: Buckets, id: BranchId) -> u32 {
  proved require @is_sound(buckets) and @is_used(id)
  claim 1 <= @count(id) <= fanout and result == @child(id, Lane(@count(id) - 1))
  claim @is_linked(id, Lane(@count(id) - 1), buckets.homes, buckets.links)

  @lanes[id].children[Int(@branches.at(id).count) - 1]
}
