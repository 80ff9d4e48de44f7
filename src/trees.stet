// Mergeable heaps with pending offsets, for groups that are too large for one bucket.
//
// Each is a wide tournament tree. Its leaves are buckets, in no order and all at the same depth,
// and a branch records the smallest and the largest member under each child, so that one tree
// serves both ends. A node's base is the sum of the offsets from it up to the root, so changing one
// offset moves every member below it.
//
// No leaf is empty, and each branch but the root has at least 4 children. A tree of 2^32 members is
// therefore at most 16 high, which bounds each walk up or down.

import ./buckets { BranchId, BucketId, Buckets, Lane, fanout }
import ./lanes { Lanes }
import ./order {
  End, Entry, Offset, Slot, Tag, added_to, base_under, better, high, low, offset_from, slot_in,
}
import ./pool { Pool }

const min_children = 4

pub data Tally { size: Size = 0, total: i128 = 0 }

pub inline fn Tally.plus(self, other: Tally) -> Tally {
  Tally { size: @size + other.size, total: @total + other.total }
}

type Above = branch(BranchId, Lane) | head(BucketId)

// What a walk up a tree needs. It's stored apart from the rest, so that more of it is in the cache.
// A leaf's height is 0, and only a root's tally is kept up to date.
type Branch { offset: Offset, above: Above, height: u8, count: u8 = 0, tally: Tally = Tally {} }

// A leaf or a branch, with its real values, so that it can be put under any branch.
type Child { id: u32, base: Offset, ends: [Entry; 2] }

// The calls that take `buckets` keep each tree's head true. They may give it another root.
pub type Trees { branches: Pool<Branch>, lanes: List<Lanes> }

pub fn Trees.new() -> Trees { Trees { branches: Pool.new(), lanes: [] } }

pub inline fn Trees.tally(self, root: BranchId) -> edit Tally { @branches.at(root).tally }

// Returns the root and the head of a branch's tree, and the branch's base.
pub inline fn Trees.climb(self, branch: BranchId) -> (BranchId, BucketId, Offset) {
  var id = branch, base = 0
  loop {
    base = added_to(base, @branches.at(id).offset)
    match @branches.at(id).above {
      :head(head) => return (id, head, base)
      :branch(parent, _) => id = parent
    }
  }
}

// Returns the lane for one of the hundred or so largest subtrees, which has this branch in it. It's
// none if the tree is small enough to stay in the cache.
pub inline fn Trees.subtree_around(self, root: BranchId, branch: BranchId) -> (BranchId, Lane)? {
  top = @branches.at(root)
  if top.height < 4 { return none }

  height = top.height - if top.count < 4 { 3 } else { 2 }
  var id = branch
  while @branches.at(id).above is :branch(parent, lane) {
    if @branches.at(id).height == height { return (parent, lane) }
    id = parent
  }

  none
}

// If the lane is no longer in use, this is some slot that has been.
pub inline fn Trees.best_slot(self, branch: BranchId, lane: Lane, end: End) -> Slot {
  slot_in(@lanes[branch].get(end, lane, 0).tag)
}

pub inline fn Trees.prefetch(self, branch: BranchId, end: End) {
  @branches.items.prefetch(branch)
  @lanes[branch].prefetch(end)
}

// Adds `amount` to every member under a root. The caller has to move the head too.
pub inline fn Trees.shift(edit self, root: BranchId, amount: Int) {
  edit branch = @branches.at(root)
  branch.offset = added_to(branch.offset, amount)
  branch.tally.total += i128(amount) * branch.tally.size
}

// Makes an empty bucket the head of a new tree, whose only leaf is a bucket that was alone.
// Returns the root.
pub fn Trees.plant(
  edit self,
  edit buckets: Buckets,
  head: BucketId,
  leaf: BucketId,
  tally: Tally,
) -> BranchId {
  root = @add_branch(Branch { offset: 0, above: :head(head), height: 1, tally })
  @crown(edit buckets, head, root)
  @add_leaf(edit buckets, root, leaf)
  root
}

// Records that a root and a head belong together.
pub fn Trees.crown(edit self, edit buckets: Buckets, head: BucketId, root: BranchId) {
  @branches.at(root).above = :head(head)
  buckets.set_root(head, root)
}

// Makes a leaf of a bucket that was alone. The caller has to update the tally.
pub simd fn Trees.add_leaf(edit self, edit buckets: Buckets, root: BranchId, leaf: BucketId) {
  base = buckets.at(leaf).offset
  ends = [buckets.rescan(leaf, base, low), buckets.rescan(leaf, base, high)]
  @attach(edit buckets, root, Child { id: leaf, base, ends }, 0)
}

// Takes an empty leaf out of its branch. If it was the last, the head is alone again.
pub fn Trees.remove_leaf(
  edit self,
  edit buckets: Buckets,
  branch: BranchId,
  branch_base: Offset,
  leaf: Lane,
) {
  var id = branch, base = branch_base, lane = leaf
  loop {
    last = @pop(buckets, id, base)
    if lane < @branches.at(id).count { @put(edit buckets, id, base, lane, last) }

    :branch(parent, its_lane) = @branches.at(id).above else return @shrink(edit buckets, id)
    if @branches.at(id).count >= min_children { break }

    // It has too few children, so it takes one from a sibling, or gives them all away.
    parent_base = base_under(base, @branches.at(id).offset)
    sibling_lane = Lane(if its_lane == 0 { 1 } else { its_lane - 1 })
    sibling = @lanes[parent].children[sibling_lane]
    sibling_base = added_to(parent_base, @branches.at(sibling).offset)
    has_room = @branches.at(sibling).count + @branches.at(id).count <= fanout
    if has_room {
      while @branches.at(id).count > 0 {
        @push(edit buckets, sibling, sibling_base, @pop(buckets, id, base))
      }
    } else {
      @push(edit buckets, id, base, @pop(buckets, sibling, sibling_base))
    }

    @set_ends(parent, parent_base, sibling_lane, @summary(sibling, sibling_base))
    if not has_room { break }

    _ = @branches.release(id)
    (id, base, lane) = (parent, parent_base, its_lane)
  }

  @settle(edit buckets, id, base, none)
}

// Makes one tree of two, with this head.
pub fn Trees.join(edit self, edit buckets: Buckets, head: BucketId, a: BranchId, b: BranchId) {
  (first, second) = (copy @branches.at(a), copy @branches.at(b))
  is_a_larger = (first.height, first.count) >= (second.height, second.count)
  (large, small) = if is_a_larger { (a, b) } else { (b, a) }
  @crown(edit buckets, head, large)
  @branches.at(large).tally = first.tally.plus(second.tally)

  Branch { offset, height, count, .. } = if is_a_larger { second } else { first }
  if count >= fanout / 2 {
    return @attach(edit buckets, large, @summary(small, offset), height)
  }

  // A root that's mostly empty isn't worth keeping.
  for _ in 0..count {
    :head(root) = buckets.at(head).role else panic("it was crowned")
    @attach(edit buckets, root, @pop(buckets, small, offset), height - 1)
  }

  _ = @branches.release(small)
}

// Returns the leaf that's likeliest to have room, which is usually the newest, and its base.
pub inline fn Trees.last_leaf(self, buckets: Buckets, root: BranchId) -> (BucketId, Offset) {
  (id, base) = @last_branch(root, 1)
  leaf = @last_child(id)
  (leaf, added_to(base, buckets.at(leaf).offset))
}

// Returns each leaf of a tree, with its base.
pub fn Trees.leaves(self, buckets: Buckets, root: BranchId) -> List<(BucketId, Offset)> {
  var level = List.filled(1, (root, @branches.at(root).offset))
  for height in reverse 1..=@branches.at(root).height {
    var below = List<(u32, Offset)>()
    for (id, base) in level {
      for child in @lanes[id].children[..@branches.at(id).count] {
        offset = if height == 1 { buckets.at(child).offset } else { @branches.at(child).offset }
        below.push((child, added_to(base, offset)))
      }
    }

    level = below
  }

  level
}

// Records a new best member at one end of a branch's child, and then mends the branches above.
// Call it from a `simd fn`.
pub inline fn Trees.report(
  edit self,
  edit buckets: Buckets,
  branch: BranchId,
  branch_base: Offset,
  child: Lane,
  end: End,
  entry: Entry,
) {
  var id = branch, base = branch_base, lane = child, best = entry
  loop {
    if @lanes[id].get(end, lane, base) == best { return }

    node = @branches.at(id)
    winner = @lanes[id].best_with(node.count, end, lane, base, best)
    @lanes[id].set(end, lane, base, best)
    best = winner
    match node.above {
      :branch(parent, its_lane) =>
        (id, lane, base) = (parent, its_lane, base_under(base, node.offset))
      :head(head) => return buckets.show(head, end, best)
    }
  }
}

// Renumbers every tag, even in lanes that aren't in use.
pub fn Trees.renumber(edit self, tags: [Tag]) {
  for edit lanes in @lanes { lanes.renumber(tags) }
}

// Puts a child in a tree that's at least as high as it is.
fn Trees.attach(edit self, edit buckets: Buckets, root: BranchId, child: Child, height: u8) {
  top = if @branches.at(root).height == height { @grow(edit buckets, root) } else { root }
  (id, base) = @last_branch(top, height + 1)
  @settle(edit buckets, id, base, child)
}

// Gives a branch one more child, if there is one, and then mends it and all the branches above.
fn Trees.settle(
  edit self,
  edit buckets: Buckets,
  branch: BranchId,
  branch_base: Offset,
  child: Child?,
) {
  var id = branch, base = branch_base, pending = child
  loop {
    if pending.take() is some(extra) {
      if @branches.at(id).count < fanout {
        @push(edit buckets, id, base, extra)
      } else {
        pending = @split(edit buckets, id, base, extra)
        if @branches.at(id).above is :head(_) { _ = @grow(edit buckets, id) }
      }
    }

    summary = @summary(id, base)
    match @branches.at(id).above {
      :branch(parent, lane) => {
        (id, base) = (parent, base_under(base, @branches.at(id).offset))
        @set_ends(id, base, lane, summary)
      }
      :head(head) => {
        for end in low..=high { buckets.show(head, end, summary.ends[end]) }
        return
      }
    }
  }
}

// Returns a new sibling for a full branch, with `extra` and as few of its children as it needs.
// Later children go to the sibling, so both end up nearly full.
fn Trees.split(
  edit self,
  edit buckets: Buckets,
  id: BranchId,
  base: Offset,
  extra: Child,
) -> Child {
  sibling = @add_branch(Branch { ..@branches.at(id), count: 0 })
  for _ in 1..min_children { @push(edit buckets, sibling, base, @pop(buckets, id, base)) }
  @push(edit buckets, sibling, base, extra)
  @summary(sibling, base)
}

// Puts a new root over this one, and returns it.
fn Trees.grow(edit self, edit buckets: Buckets, root: BranchId) -> BranchId {
  before = copy @branches.at(root)
  :head(head) = before.above else panic("a root has a head")
  top = @add_branch(Branch { ..before, height: before.height + 1, count: 0 })
  @crown(edit buckets, head, top)
  @push(edit buckets, top, before.offset, @summary(root, before.offset))
  top
}

// Mends a root that has lost a child, and removes it if it's no longer needed.
fn Trees.shrink(edit self, edit buckets: Buckets, root: BranchId) {
  before = copy @branches.at(root)
  :head(head) = before.above else panic("a root has a head")
  if before.count == 0 {
    _ = @branches.release(root)
    buckets.set_root(head, none)
  } else if before.count == 1 and before.height > 1 {
    child = @pop(buckets, root, before.offset)
    _ = @branches.release(root)
    @branches.at(child.id).offset = child.base
    @branches.at(child.id).tally = before.tally
    @crown(edit buckets, head, child.id)
    @settle(edit buckets, child.id, child.base, none)
  } else {
    @settle(edit buckets, root, before.offset, none)
  }
}

fn Trees.add_branch(edit self, branch: Branch) -> BranchId {
  id = @branches.add(branch)
  if id == @lanes.size { @lanes.push(Lanes {}) }
  id
}

// Follows last children down to a branch of this height, and returns it and its base.
inline fn Trees.last_branch(self, root: BranchId, height: u8) -> (BranchId, Offset) {
  var id = root, base = @branches.at(root).offset
  while @branches.at(id).height > height {
    id = @last_child(id)
    base = added_to(base, @branches.at(id).offset)
  }

  (id, base)
}

inline fn Trees.last_child(self, id: BranchId) -> u32 {
  @lanes[id].children[Int(@branches.at(id).count) - 1]
}

simd fn Trees.summary(self, id: BranchId, base: Offset) -> Child {
  count = @branches.at(id).count
  Child { id, base, ends: [@lanes[id].best(count, low, base), @lanes[id].best(count, high, base)] }
}

fn Trees.push(edit self, edit buckets: Buckets, id: BranchId, base: Offset, child: Child) {
  lane = Lane(@branches.at(id).count)
  @branches.at(id).count += 1
  @put(edit buckets, id, base, lane, child)
}

// Takes away a branch's last child.
fn Trees.pop(edit self, buckets: Buckets, id: BranchId, base: Offset) -> Child {
  @branches.at(id).count -= 1
  lane = Lane(@branches.at(id).count)
  child = @lanes[id].children[lane]
  is_leaf = @branches.at(id).height == 1
  offset = if is_leaf { buckets.at(child).offset } else { @branches.at(child).offset }
  ends = [@lanes[id].get(low, lane, base), @lanes[id].get(high, lane, base)]
  Child { id: child, base: added_to(base, offset), ends }
}

fn Trees.put(
  edit self,
  edit buckets: Buckets,
  id: BranchId,
  base: Offset,
  lane: Lane,
  child: Child,
) {
  @lanes[id].children[lane] = child.id
  @set_ends(id, base, lane, child)
  if @branches.at(id).height == 1 {
    buckets.hang(child.id, id, lane, offset_from(base, child.base))
  } else {
    edit branch = @branches.at(child.id)
    (branch.offset, branch.above) = (offset_from(base, child.base), :branch(id, lane))
  }
}

inline fn Trees.set_ends(edit self, id: BranchId, base: Offset, lane: Lane, child: Child) {
  for end in low..=high { @lanes[id].set(end, lane, base, child.ends[end]) }
}
