// The single edits that the changes to a tree are made of. Each one keeps the trees sound, and says
// which nodes it leaves loose or stale.

part of trees

// Lends a branch's lanes to be changed, once any open mark has what they were.
inline fn Trees.edit_lanes(edit self, id: BranchId) -> edit Lanes {
  @lanes_journal.note(id, @lanes[id])
  @lanes[id]
}

// Adds a loose branch with no children.
fn Trees.add_branch(
  edit self,
  buckets: Buckets,
  height: u8,
  head: ProofOnly<BucketId>,
  base: Offset,
) -> BranchId {
  proved require @is_sound(buckets) and height >= 1
  claim @is_sound(buckets) and not (old self).is_used(result)
  claim @facts
    == (old @facts).set(result, BranchFacts { ..unused_facts, state: :loose, head, base })
  claim @only_changes(old self, result) and @height(result) == height and @count(result) == 0

  id = @branches.add(Branch { offset: base, above: :head(0), height })
  if id == @lanes.size { @lanes.push(Lanes {}) }
  @facts = proof_only(@facts.set(id, BranchFacts { ..unused_facts, state: :loose, head, base }))
  id
}

inline fn Trees.release(edit self, buckets: Buckets, id: BranchId) {
  proved require @is_sound(buckets) and @is_loose(id) and @count(id) == 0
  claim @is_sound(buckets) and @facts == (old @facts).set(id, unused_facts)
  claim every other: BranchId { @branch(other) == (old self).branch(other) }

  @branches.release(id)
  @facts = proof_only(@facts.set(id, unused_facts))
}

// Makes a loose branch the root of a head. Any root that the head had is then loose.
fn Trees.crown(
  edit self,
  edit buckets: Buckets,
  head: BucketId,
  root: BranchId,
  base: Offset,
  tally: Tally,
) {
  spec had = old buckets.links.at(head).role
  proved require @is_sound(buckets) and @is_loose(root)
  proved require @facts.at(root).head == head and @facts.at(root).base == base
  proved require buckets.kind(head) is :head
    or (buckets.kind(head) is :alone and not buckets.contents.at(head).has_cells)
  claim @is_sound(buckets) and @is_root(root, head) and @tallies == (old @tallies).set(head, tally)
  claim buckets.homes
    == (old buckets.homes).set(head, Home { ..(old buckets.homes).at(head), kind: :head })
  claim @has_branches_of(old self, root, 0, root) and @only_changes(old self, root)
  claim @facts == with_state(with_state(old @facts, root_in(had), :loose), root, :held)

  proof look_at_bucket(self, buckets, head)
  edit branch = @branches.edit_at(root)
  (branch.offset, branch.above, branch.tally) = (base, :head(head), tally)
  buckets.set_root(head, root)
  @tallies = proof_only(@tallies.set(head, tally))
  @facts = proof_only(with_state(with_state(@facts, root_in(had), :loose), root, :held))
}

// Takes a head's root away, so that the head is alone and the root is loose.
inline fn Trees.depose(edit self, edit buckets: Buckets, head: BucketId) {
  spec root = root_in(old buckets.links.at(head).role)
  proved require @is_sound(buckets) and buckets.kind(head) is :head
  claim @is_sound(buckets) and @facts == with_state(old @facts, root, :loose)
  claim buckets.homes
    == (old buckets.homes).set(head, Home { ..(old buckets.homes).at(head), kind: :alone })

  proof look_at_bucket(self, buckets, head)
  buckets.set_root(head, none)
  @facts = proof_only(with_state(@facts, root, :loose))
}

spec fn root_in(role: Role) -> BranchId? {
  if role is :head(root) { root } else { none }
}

// A branch that gains or loses a head is stale.
spec fn with_state(facts: Table<BranchFacts>, root: BranchId?, state: State) -> Table<BranchFacts> {
  id = root else return facts
  facts.set(id, BranchFacts { ..facts.at(id).gone_stale(), state })
}

internal inline fn Trees.add_to_tally(
  edit self,
  buckets: Buckets,
  root: BranchId,
  size: Int,
  total: i128,
) {
  spec head = (old @facts).at(root).head
  spec before = (old @tallies).at(head)
  proved require @is_sound(buckets) and @is_root(root, head)
  claim @is_sound(buckets) and @tallies == (old @tallies).set(head, @tallies.at(head))
  claim @tallies.at(head).size == before.size + size
    and @tallies.at(head).total == before.total + total
  claim @has_branches_of(old self, root, 0, none)

  proof look_at(self, buckets, root)
  edit tally = @branches.edit_at(root).tally
  tally = Tally { size: tally.size + size, total: tally.total + total }
  @tallies = proof_only(@tallies.set(head, @branches.items[root].tally))
}

// Gives a branch a loose child, as its last.
fn Trees.push(edit self, edit buckets: Buckets, id: BranchId, base: Offset, child: Child) {
  spec height = (old self).height(id) - 1
  proved require @is_sound(buckets) and @is_used(id) and @facts.at(id).base == base
  proved require @is_ready(buckets, child, height, @facts.at(id).head)
  claim @is_sound(buckets) and @has_branches_of(old self, id, 1, branch_at(child.id, height))
  claim @facts == held(old @facts, child.id, height).set(id, (old @facts).at(id).gone_stale())
  claim @loose_leaves == with_leaf(old @loose_leaves, child.id, height, false)
  claim height == 0 or @branch(child.id).above is :branch(parent, _) and parent == id

  proof look_at(self, buckets, id)
  lane = Lane(@branches.at(id).count)
  @branches.edit_at(id).count += 1
  @link(edit buckets, id, base, lane, child)
  @facts = proof_only(held(@facts, child.id, height).set(id, @facts.at(id).gone_stale()))
  @loose_leaves = proof_only(with_leaf(@loose_leaves, child.id, height, false))
}

// Gives a branch a loose child, in place of another that's then loose.
fn Trees.put(
  edit self,
  edit buckets: Buckets,
  id: BranchId,
  base: Offset,
  lane: Lane,
  child: Child,
) {
  spec height = (old self).height(id) - 1
  spec other = (old self).child(id, lane)
  proved require @is_sound(buckets) and @is_used(id) and @facts.at(id).base == base
  proved require @is_ready(buckets, child, height, @facts.at(id).head) and lane < @count(id)
  claim @is_sound(buckets) and @has_branches_of(old self, id, 0, branch_at(child.id, height))
  claim @facts == held(loosened(old @facts, other, height), child.id, height)
    .set(id, (old @facts).at(id).gone_stale())
  claim @loose_leaves
    == with_leaf(with_leaf(old @loose_leaves, other, height, true), child.id, height, false)

  proof look_at_lane(self, buckets, id, lane)
  @link(edit buckets, id, base, lane, child)
  @facts = proof_only(
    held(loosened(@facts, other, height), child.id, height).set(id, @facts.at(id).gone_stale())
  )
  @loose_leaves =
    proof_only(with_leaf(with_leaf(@loose_leaves, other, height, true), child.id, height, false))

  // The proof is steadier when it's taken a part at a time.
  proof {
    prove @are_children_linked(buckets.homes, buckets.links)
    prove @are_branches_held(buckets.homes, buckets.links)
    prove @are_buckets_held(buckets.homes, buckets.links)
    prove @are_ends_recorded()
  }
}

// Takes away a branch's last child, which is then loose.
fn Trees.pop(edit self, buckets: Buckets, id: BranchId, base: Offset) -> Child {
  spec height = (old self).height(id) - 1
  proved require @is_sound(buckets) and @is_used(id) and @facts.at(id).base == base
  claim @is_sound(buckets) and @has_branches_of(old self, id, -1, none)
  claim @is_ready(buckets, result, height, @facts.at(id).head)
  claim if height == 0 {
    not (old @loose_leaves).at(result.id)
  } else {
    (old self).is_held(result.id)
      and (old self).branch(result.id).above is :branch(parent, _)
      and parent == id
  }

  claim @facts == loosened(old @facts, result.id, height).set(id, (old @facts).at(id).gone_stale())
  claim @loose_leaves == with_leaf(old @loose_leaves, result.id, height, true)
  claim @lanes_of(id) == (old self).lanes_of(id)
    and @count(id) < fanout
    and result.id == @child(id, Lane(@count(id)))

  @branches.edit_at(id).count -= 1
  lane = Lane(@branches.at(id).count)
  proof look_at_lane(old self, buckets, id, lane)
  child = @lanes[id].children[lane]
  is_leaf = @branches.at(id).height == 1
  offset = if is_leaf { buckets.at(child).offset } else { @branches.at(child).offset }
  ends = [@lanes[id].get(low, lane, base), @lanes[id].get(high, lane, base)]
  @facts = proof_only(loosened(@facts, child, height).set(id, @facts.at(id).gone_stale()))
  @loose_leaves = proof_only(with_leaf(@loose_leaves, child, height, true))
  Child { id: child, base: added_to(base, offset), ends }
}

inline fn Trees.link(
  edit self,
  edit buckets: Buckets,
  id: BranchId,
  base: Offset,
  lane: Lane,
  child: Child,
) {
  proved require @height(id) != 1 or buckets.kind(child.id) is :leaf

  edit lanes = @edit_lanes(id)
  lanes.children[lane] = child.id
  lanes.set(low, lane, base, child.ends[low])
  lanes.set(high, lane, base, child.ends[high])
  if @branches.at(id).height == 1 {
    buckets.hang(child.id, id, lane, offset_from(base, child.base))
  } else {
    edit branch = @branches.edit_at(child.id)
    (branch.offset, branch.above) = (offset_from(base, child.base), :branch(id, lane))
  }
}

// A node is a leaf if its height is 0, and otherwise a branch.
spec fn branch_at(node: u32, height: Int) -> BranchId? {
  if height == 0 { none } else { node }
}

spec fn held(facts: Table<BranchFacts>, node: u32, height: Int) -> Table<BranchFacts> {
  if height == 0 {
    facts
  } else {
    facts.set(node, BranchFacts { ..facts.at(node), state: :held })
  }
}

spec fn loosened(facts: Table<BranchFacts>, node: u32, height: Int) -> Table<BranchFacts> {
  if height == 0 {
    facts
  } else {
    facts.set(node, BranchFacts { ..facts.at(node), state: :loose })
  }
}

spec fn with_leaf(loose: Table<Bool>, node: u32, height: Int, is_loose: Bool) -> Table<Bool> {
  if height == 0 { loose.set(node, is_loose) } else { loose }
}

// Records the best member at one end of a branch's child, which is a leaf.
inline fn Trees.record_leaf(
  edit self,
  buckets: Buckets,
  id: BranchId,
  base: Offset,
  lane: Lane,
  end: End,
  best: Entry,
) {
  spec leaf = (old self).child(id, lane)
  proved require @is_sound(buckets) and @has_child(id, lane, leaf) and @height(id) == 1
  proved require @facts.at(id).base == base
  claim @is_sound(buckets)
  claim @leaf_ends == (old @leaf_ends).set(leaf, (old @leaf_ends).at(leaf).with_item_at(end, best))
  claim @facts == (old @facts).set(id, (old @facts).at(id).stale_at(end))
  claim is_set(@lanes_of(id).ends, (old self).lanes_of(id).ends, end, lane, base, best)

  proof look_at_lane(self, buckets, id, lane)
  @edit_lanes(id).set(end, lane, base, best)
  @leaf_ends = proof_only(@leaf_ends.set(leaf, @leaf_ends.at(leaf).with_item_at(end, best)))
  @facts = proof_only(@facts.set(id, @facts.at(id).stale_at(end)))
}

// The same for a child that's a branch, which is then no longer stale at that end.
inline fn Trees.record(
  edit self,
  buckets: Buckets,
  id: BranchId,
  base: Offset,
  lane: Lane,
  end: End,
  best: Entry,
) {
  spec child = (old self).child(id, lane)
  proved require @is_sound(buckets) and @has_child(id, lane, child) and @height(id) > 1
  proved require @facts.at(id).base == base and @has_best(child, end, best) and @is_filled(child)
  claim @is_sound(buckets)
  claim @facts == (old @facts)
    .set(child, (old @facts).at(child).with_end(end, best))
    .set(id, (old @facts).at(id).stale_at(end))
  claim is_set(@lanes_of(id).ends, (old self).lanes_of(id).ends, end, lane, base, best)
  claim @lanes_of(child) == (old self).lanes_of(child)
    and @lanes_of(id).children == (old self).lanes_of(id).children

  proof look_at_lane(self, buckets, id, lane)
  @edit_lanes(id).set(end, lane, base, best)
  @facts = proof_only(
    @facts.set(child, @facts.at(child).with_end(end, best)).set(id, @facts.at(id).stale_at(end))
  )
}

// The same for a root, whose ends are kept in its head.
inline fn Trees.record_root(
  edit self,
  edit buckets: Buckets,
  head: BucketId,
  root: BranchId,
  end: End,
  best: Entry,
) {
  proved require @is_sound(buckets) and @is_root(root, head)
  proved require @has_best(root, end, best) and @is_filled(root)
  claim @is_sound(buckets)
    and @facts == (old @facts).set(root, (old @facts).at(root).with_end(end, best))

  proof look_at(self, buckets, root)
  buckets.show(head, end, best)
  @facts = proof_only(@facts.set(root, @facts.at(root).with_end(end, best)))
}

// Tells the proofs that the end which a branch's parent has for it is still the best.
inline fn Trees.proof_only_keep_end(
  edit self,
  buckets: Buckets,
  id: ProofOnly<BranchId>,
  end: End,
) {
  spec facts = (old @facts).at(id)
  proved require @is_sound(buckets) and @is_held(id) and @branch(id).above is :branch(_, _)
  proved require @has_best(id, end, facts.ends[end]) and @is_filled(id)
  claim @is_sound(buckets) and @facts == (old @facts).set(id, facts.with_end(end, facts.ends[end]))

  @facts = proof_only(@facts.set(id, facts.with_end(end, facts.ends[end])))
}

// Returns a loose branch as a Child.
inline fn Trees.as_child(edit self, buckets: Buckets, id: BranchId, base: Offset) -> Child {
  proved require @is_sound(buckets)
    and @is_loose(id)
    and @facts.at(id).base == base
    and @is_filled(id)
  claim @is_sound(buckets) and result.id == id and result.base == base
  claim @facts == (old @facts).set(id, BranchFacts {
    ..(old @facts).at(id),
    ends: result.ends,
    is_stale: [false, false],
  })

  proof look_at(self, buckets, id)
  ends = @summary(id, base)
  @facts =
    proof_only(@facts.set(id, BranchFacts { ..@facts.at(id), ends, is_stale: [false, false] }))
  Child { id, base, ends }
}

// Returns a bucket that was alone as a Child. Call it from a `simd fn`.
inline fn Trees.as_leaf(edit self, edit buckets: Buckets, leaf: BucketId) -> Child {
  spec contents = old buckets.contents.at(leaf)
  proved require @is_sound(buckets) and buckets.kind(leaf) is :alone and contents.has_known_ends()
  claim @is_sound(buckets) and buckets.contents == old buckets.contents
  claim result.id == leaf and @is_ready(buckets, result, 0, buckets.homes.at(leaf).head)
  claim buckets.homes
    == (old buckets.homes).set(leaf, Home { ..(old buckets.homes).at(leaf), kind: :leaf })
  claim @loose_leaves == (old @loose_leaves).set(leaf, true)
  claim @leaf_ends == (old @leaf_ends).set(leaf, buckets.ends_of(leaf))

  base = buckets.at(leaf).offset
  ends = [buckets.rescan(leaf, base, low), buckets.rescan(leaf, base, high)]
  buckets.proof_only_set_leaf(leaf)
  @loose_leaves = proof_only(@loose_leaves.set(leaf, true))
  @leaf_ends = proof_only(@leaf_ends.set(leaf, ends))
  Child { id: leaf, base, ends }
}

// Tells the proofs that everything in a group that has no root now belongs to another.
internal inline fn Trees.proof_only_merge(
  edit self,
  edit buckets: Buckets,
  target: BucketId,
  source: BucketId,
) {
  proved require @is_sound(buckets) and buckets.kind(source) is not :head
  claim @is_sound(buckets) and buckets.is_merged(old buckets, target, source)
  claim every id: BranchId { @facts.at(id) == (old @facts).at(id).merged(target, source) }

  buckets.proof_only_merge(target, source)
  @facts = proof_only(Table.of(id => @facts.at(id).merged(target, source)))
}

simd fn Trees.summary(self, id: BranchId, base: Offset) -> [Entry; 2] {
  proved require 1 <= @count(id) <= fanout and @facts.at(id).base == base
  claim @has_best(id, low, result[low]) and @has_best(id, high, result[high])

  count = @branches.at(id).count
  [@lanes[id].best(count, low, base), @lanes[id].best(count, high, base)]
}
