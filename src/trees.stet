// Mergeable heaps with pending offsets, for groups that are too large for one bucket.
//
// Each is a wide tournament tree. Its leaves are buckets, in no order and all at the same depth,
// and a branch records the smallest and the largest member under each child, so that one tree
// serves both ends. A node's base is the sum of the offsets from it up to the root, so changing one
// offset moves every member below it.
//
// No leaf is empty, and each branch but the root has at least 4 children. A tree of 2^32 members is
// therefore at most 16 high, which bounds each walk up or down.

part tree_edits, proofs/trees

import ./bucket_notes { Home, Link, shown }
import ./buckets { BranchId, BucketId, Buckets, Lane, Role, fanout }
import ./lanes { Lanes, entry_in, is_best, is_set }
import ./order {
  End, Entry, Offset, Slot, Tag, added_to, base_under, high, low, offset_from, slot_in,
}
import ./pool { Pool }
import ./table { Table }

const min_children = 4

pub data Tally { size: Size = 0, total: i128 = 0 }

pub inline fn Tally.plus(self, other: Tally) -> Tally {
  Tally { size: @size + other.size, total: @total + other.total }
}

type Above = branch(BranchId, Lane) | head(BucketId)

// What a walk up a tree needs. It's stored apart from the rest, so that more of it is in the cache.
// A leaf's height is 0, and only a root's tally is kept up to date.
type Branch { offset: Offset, above: Above, height: u8, count: u8 = 0, tally: Tally = Tally {} }

// A leaf or a branch, with its real values, so that it can be put under any branch.
type Child { id: u32, base: Offset, ends: [Entry; 2] }

// The calls that take `buckets` keep each tree's head true. They may give it another root.
pub type Trees {
  branches: Pool<Branch>,
  lanes: List<Lanes>,
  // This is by branch.
  pub readonly notes: ProofOnly<Table<Note>>,
  // These are by bucket: the ends that a leaf's branch has for it, whether it has no branch just
  // now, and the tally of a head's root.
  pub readonly leaf_ends: ProofOnly<Table<[Entry; 2]>>,
  pub readonly loose_leaves: ProofOnly<Table<Bool>>,
  pub readonly tallies: ProofOnly<Table<Tally>>,
}
  claim @lanes.size == @branches.items.size
  claim every id: BranchId {
    @branches.taken.at(id) == (@notes.at(id).state is not :unused)
  }

pub fn Trees.new() -> Trees {
  claim every id: BranchId { not result.is_used(id) }

  Trees {
    branches: Pool.new(),
    lanes: [],
    notes: proof_only(Table.filled(unused_note)),
    leaf_ends: proof_only(Table.filled(no_ends)),
    loose_leaves: proof_only(Table.filled(false)),
    tallies: proof_only(Table.filled(Tally {})),
  }
}

pub inline fn Trees.tally(self, root: BranchId) -> Tally { @branches.at(root).tally }

// Returns the root and the head of a branch's tree, and the branch's base.
pub inline fn Trees.climb(self, branch: BranchId) -> (BranchId, BucketId, Offset) {
  var id = branch, base = 0
  loop {
    base = added_to(base, @branches.at(id).offset)
    match @branches.at(id).above {
      :head(head) => return (id, head, base)
      :branch(parent, _) => id = parent
    }
  }
}

// Returns the lane for one of the hundred or so largest subtrees, which has this branch in it. It's
// none if the tree is small enough to stay in the cache.
pub inline fn Trees.subtree_around(self, root: BranchId, branch: BranchId) -> (BranchId, Lane)? {
  top = @branches.at(root)
  if top.height < 4 { return none }

  height = top.height - if top.count < 4 { 3 } else { 2 }
  var id = branch
  while @branches.at(id).above is :branch(parent, lane) {
    if @branches.at(id).height == height { return (parent, lane) }
    id = parent
  }

  none
}

// If the lane is no longer in use, this is some slot that has been.
pub inline fn Trees.best_slot(self, branch: BranchId, lane: Lane, end: End) -> Slot {
  slot_in(@lanes[branch].get(end, lane, 0).tag)
}

pub inline fn Trees.prefetch(self, branch: BranchId, end: End) {
  @branches.items.prefetch(branch)
  @lanes[branch].prefetch(end)
}

// Adds `amount` to every member under a root. The caller has to move the head too.
pub inline fn Trees.shift(edit self, root: BranchId, amount: Int) {
  edit branch = @branches.at(root)
  branch.offset = added_to(branch.offset, amount)
  branch.tally.total += i128(amount) * branch.tally.size
}

// Makes an empty bucket the head of a new tree, whose only leaf is a bucket that was alone.
// Returns the root.
pub fn Trees.plant(
  edit self,
  edit buckets: Buckets,
  head: BucketId,
  leaf: BucketId,
  tally: Tally,
) -> BranchId {
  root = @add_branch(buckets, 1, proof_only(head), 0)
  @crown(edit buckets, head, root, 0, tally)
  @add_leaf(edit buckets, root, leaf)
  root
}

// Gives a tree another head, which was alone. Its old head is then alone, with that one's members.
pub fn Trees.move_head(
  edit self,
  edit buckets: Buckets,
  target: BucketId,
  source: BucketId,
  root: BranchId,
) {
  Branch { offset, tally, .. } = copy @branches.at(root)
  @depose(edit buckets, source)
  buckets.exchange(target, source)
  @note_merge(edit buckets, target, source)
  @crown(edit buckets, target, root, offset, tally)
  @settle(edit buckets, root, offset, none)
}

// Makes a leaf of a bucket that was alone. The caller has to update the tally.
pub simd fn Trees.add_leaf(edit self, edit buckets: Buckets, root: BranchId, leaf: BucketId) {
  child = @as_leaf(edit buckets, leaf)
  @attach(edit buckets, root, child, 0)
}

// Takes an empty leaf out of its branch. If it was the last, the head is alone again.
pub fn Trees.remove_leaf(
  edit self,
  edit buckets: Buckets,
  branch: BranchId,
  branch_base: Offset,
  leaf: Lane,
) {
  var id = branch, base = branch_base
  @remove_child(edit buckets, id, base, leaf)
  loop {
    :branch(parent, lane) = @branches.at(id).above else return @shrink(edit buckets, id)
    if @branches.at(id).count >= min_children { break }

    parent_base = base_under(base, @branches.at(id).offset)
    @rebalance(edit buckets, parent, parent_base, lane)
    if @branches.at(id).count > 0 { break }

    @remove_child(edit buckets, parent, parent_base, lane)
    @release(buckets, id)
    (id, base) = (parent, parent_base)
  }

  @settle(edit buckets, id, base, none)
}

// Makes one tree of two, whose head is the target's. The source is then alone and empty.
pub fn Trees.join(
  edit self,
  edit buckets: Buckets,
  target: BucketId,
  source: BucketId,
  a: BranchId,
  b: BranchId,
) {
  (first, second) = (copy @branches.at(a), copy @branches.at(b))
  is_a_larger = (first.height, first.count) >= (second.height, second.count)
  (large, small) = if is_a_larger { (a, b) } else { (b, a) }
  @depose(edit buckets, target)
  @depose(edit buckets, source)
  @note_merge(edit buckets, target, source)
  @crown(edit buckets, target, large, @branches.at(large).offset, first.tally.plus(second.tally))

  Branch { offset, height, count, .. } = if is_a_larger { second } else { first }
  if count >= fanout / 2 {
    child = @as_child(buckets, small, offset)
    return @attach(edit buckets, large, child, height)
  }

  // A root that's mostly empty isn't worth keeping.
  while @branches.at(small).count > 0 {
    :head(root) = buckets.at(target).role else panic("it was crowned")
    child = @pop(buckets, small, offset)
    @attach(edit buckets, root, child, height - 1)
  }

  @release(buckets, small)
}

// Returns the leaf that's likeliest to have room, which is usually the newest, and its base.
pub inline fn Trees.last_leaf(self, buckets: Buckets, root: BranchId) -> (BucketId, Offset) {
  (id, base) = @last_branch(root, 1)
  leaf = @last_child(id)
  (leaf, added_to(base, buckets.at(leaf).offset))
}

// Returns each leaf of a tree, with its base.
pub fn Trees.leaves(self, buckets: Buckets, root: BranchId) -> List<(BucketId, Offset)> {
  var level = List.filled(1, (root, @branches.at(root).offset))
  for height in reverse 1..=@branches.at(root).height {
    var below = List<(u32, Offset)>()
    for (id, base) in level {
      for child in @lanes[id].children[..@branches.at(id).count] {
        offset = if height == 1 { buckets.at(child).offset } else { @branches.at(child).offset }
        below.push((child, added_to(base, offset)))
      }
    }

    level = below
  }

  level
}

// Records a new best member at one end of a leaf, and then mends the branches above. Call it from a
// `simd fn`.
pub inline fn Trees.report(
  edit self,
  edit buckets: Buckets,
  branch: BranchId,
  branch_base: Offset,
  leaf: Lane,
  end: End,
  entry: Entry,
) {
  if @lanes[branch].get(end, leaf, branch_base) == entry { return }

  var id = branch, base = branch_base
  var best = @lanes[id].best_with(@branches.at(id).count, end, leaf, base, entry)
  @record_leaf(buckets, id, base, leaf, end, entry)
  loop {
    match @branches.at(id).above {
      :head(head) => return @record_root(edit buckets, head, id, end, best)
      :branch(parent, lane) => {
        base = base_under(base, @branches.at(id).offset)
        if @lanes[parent].get(end, lane, base) == best {
          return @note_unchanged(buckets, proof_only(id), end)
        }

        winner = @lanes[parent].best_with(@branches.at(parent).count, end, lane, base, best)
        @record(buckets, parent, base, lane, end, best)
        (id, best) = (parent, winner)
      }
    }
  }
}

// Renumbers every tag, even in lanes that aren't in use.
pub fn Trees.renumber(edit self, tags: [Tag]) {
  for edit lanes in @lanes { lanes.renumber(tags) }
}

// Puts a child in a tree that's at least as high as it is.
fn Trees.attach(edit self, edit buckets: Buckets, root: BranchId, child: Child, height: u8) {
  require height <= @branches.at(root).height

  top = if @branches.at(root).height == height { @grow(edit buckets, root) } else { root }
  (id, base) = @last_branch(top, height + 1)
  @settle(edit buckets, id, base, child)
}

// Gives a branch one more child, if there is one, and then mends it and all the branches above.
fn Trees.settle(
  edit self,
  edit buckets: Buckets,
  branch: BranchId,
  branch_base: Offset,
  child: Child?,
) {
  var id = branch, base = branch_base, pending = child
  loop {
    if pending.take() is some(extra) {
      if @branches.at(id).count < fanout {
        @push(edit buckets, id, base, extra)
      } else {
        pending = @split(edit buckets, id, base, extra)
        if @branches.at(id).above is :head(_) { _ = @grow(edit buckets, id) }
      }
    }

    @sum_up(edit buckets, id, base)
    :branch(parent, _) = @branches.at(id).above else return
    (id, base) = (parent, base_under(base, @branches.at(id).offset))
  }
}

// Finds a branch's ends, and records them in its parent or its head.
inline fn Trees.sum_up(edit self, edit buckets: Buckets, id: BranchId, base: Offset) {
  ends = @summary(id, base)
  match @branches.at(id).above {
    :branch(parent, lane) => {
      parent_base = base_under(base, @branches.at(id).offset)
      @record(buckets, parent, parent_base, lane, low, ends[low])
      @record(buckets, parent, parent_base, lane, high, ends[high])
    }
    :head(head) => {
      @record_root(edit buckets, head, id, low, ends[low])
      @record_root(edit buckets, head, id, high, ends[high])
    }
  }
}

// Returns a new sibling for a full branch, with `extra` and as few of its children as it needs.
// Later children go to the sibling, so both end up nearly full.
fn Trees.split(
  edit self,
  edit buckets: Buckets,
  id: BranchId,
  base: Offset,
  extra: Child,
) -> Child {
  sibling = @add_branch(buckets, @branches.at(id).height, proof_only(@notes.at(id).head), base)
  for _ in 1..min_children { @hand_over(edit buckets, id, base, sibling, base) }
  @push(edit buckets, sibling, base, extra)
  @as_child(buckets, sibling, base)
}

// Puts a new root over this one, and returns it.
fn Trees.grow(edit self, edit buckets: Buckets, root: BranchId) -> BranchId {
  before = copy @branches.at(root)
  :head(head) = before.above else panic("a root has a head")
  top = @add_branch(buckets, before.height + 1, proof_only(head), before.offset)
  @crown(edit buckets, head, top, before.offset, before.tally)
  child = @as_child(buckets, root, before.offset)
  @push(edit buckets, top, before.offset, child)
  top
}

// Moves one branch's last child to another branch.
inline fn Trees.hand_over(
  edit self,
  edit buckets: Buckets,
  from: BranchId,
  from_base: Offset,
  to: BranchId,
  to_base: Offset,
) {
  child = @pop(buckets, from, from_base)
  @push(edit buckets, to, to_base, child)
}

// Takes away one of a branch's children. The last one fills the gap.
inline fn Trees.remove_child(
  edit self,
  edit buckets: Buckets,
  id: BranchId,
  base: Offset,
  lane: Lane,
) {
  last = @pop(buckets, id, base)
  if lane < @branches.at(id).count { @put(edit buckets, id, base, lane, last) }
}

// Has a child with too few children take one from a sibling, or give them all away.
fn Trees.rebalance(
  edit self,
  edit buckets: Buckets,
  parent: BranchId,
  parent_base: Offset,
  lane: Lane,
) {
  id = @lanes[parent].children[lane]
  sibling = @lanes[parent].children[if lane == 0 { 1 } else { lane - 1 }]
  base = added_to(parent_base, @branches.at(id).offset)
  sibling_base = added_to(parent_base, @branches.at(sibling).offset)
  if @branches.at(sibling).count + @branches.at(id).count <= fanout {
    while @branches.at(id).count > 0 { @hand_over(edit buckets, id, base, sibling, sibling_base) }
  } else {
    @hand_over(edit buckets, sibling, sibling_base, id, base)
  }

  @sum_up(edit buckets, sibling, sibling_base)
}

// Mends a root that has lost a child, and removes it if it's no longer needed.
fn Trees.shrink(edit self, edit buckets: Buckets, root: BranchId) {
  before = copy @branches.at(root)
  :head(head) = before.above else panic("a root has a head")
  if before.count == 0 {
    @depose(edit buckets, head)
    @release(buckets, root)
  } else if before.count == 1 and before.height > 1 {
    child = @pop(buckets, root, before.offset)
    @crown(edit buckets, head, child.id, child.base, before.tally)
    @release(buckets, root)
    @settle(edit buckets, child.id, child.base, none)
  } else {
    @settle(edit buckets, root, before.offset, none)
  }
}

// Follows last children down to a branch of this height, and returns it and its base.
inline fn Trees.last_branch(self, root: BranchId, height: u8) -> (BranchId, Offset) {
  var id = root, base = @branches.at(root).offset
  while @branches.at(id).height > height {
    id = @last_child(id)
    base = added_to(base, @branches.at(id).offset)
  }

  (id, base)
}

inline fn Trees.last_child(self, id: BranchId) -> u32 {
  @lanes[id].children[Int(@branches.at(id).count) - 1]
}
