// What always holds of the trees, even partway through a change, and what follows from it.

part of trees

// What the proofs remember about a branch. Its ends are those that its parent or its head has for
// it.
pub data BranchFacts {
  state: State,
  head: BucketId,
  base: Offset,
  ends: [Entry; 2],
  is_stale: [Bool; 2],
}

// A loose branch is in use, but has no parent or head just now.
pub type State = unused | loose | held

const no_ends = [Entry { value: 0, tag: 0 }; 2]

const unused_facts = BranchFacts {
  state: :unused,
  head: 0,
  base: 0,
  ends: no_ends,
  is_stale: [true, true],
}

spec fn BranchFacts.gone_stale(self) -> BranchFacts {
  BranchFacts { ..self, is_stale: [true, true] }
}

spec fn BranchFacts.stale_at(self, end: End) -> BranchFacts {
  BranchFacts { ..self, is_stale: @is_stale.with_item_at(end, true) }
}

spec fn BranchFacts.merged(self, target: BucketId, source: BucketId) -> BranchFacts {
  if @head == source { BranchFacts { ..self, head: target } } else { self }
}

spec fn BranchFacts.with_end(self, end: End, entry: Entry) -> BranchFacts {
  BranchFacts {
    ..self,
    ends: @ends.with_item_at(end, entry),
    is_stale: @is_stale.with_item_at(end, false),
  }
}

spec fn Trees.branch(self, id: BranchId) -> Branch {
  @branches.items.get(id) else Branch { offset: 0, above: :head(0), height: 0 }
}

spec fn Trees.lanes_of(self, id: BranchId) -> Lanes { @lanes.get(id) else Lanes {} }

pub spec fn Trees.child(self, id: BranchId, lane: Lane) -> u32 { @lanes_of(id).children[lane] }

pub spec fn Trees.height(self, id: BranchId) -> Int { @branch(id).height }

pub spec fn Trees.count(self, id: BranchId) -> Int { @branch(id).count }

spec fn Trees.is_used(self, id: BranchId) -> Bool { @facts.at(id).state is not :unused }

spec fn Trees.is_loose(self, id: BranchId) -> Bool { @facts.at(id).state is :loose }

pub spec fn Trees.is_held(self, id: BranchId) -> Bool { @facts.at(id).state is :held }

spec fn Trees.is_stale(self, id: BranchId) -> Bool {
  @facts.at(id).is_stale[low] or @facts.at(id).is_stale[high]
}

pub spec fn Trees.is_root(self, id: BranchId, head: BucketId) -> Bool {
  @is_held(id) and @branch(id).above == :head(head) and @facts.at(id).head == head
}

// The fewest children that a branch may have, once a change is finished. The README promises 4, so
// this doesn't use the code's constant.
spec fn Trees.fewest(self, id: BranchId) -> Int {
  if @is_held(id) and @branch(id).above is :head(_) { min(@height(id), 2) } else { 4 }
}

spec fn Trees.is_filled(self, id: BranchId) -> Bool { @count(id) >= @fewest(id) }

spec fn Trees.has_best(self, id: BranchId, end: End, entry: Entry) -> Bool {
  is_best(entry, @lanes_of(id).ends, @count(id), end, @facts.at(id).base)
}

pub spec fn Trees.is_sound(self, buckets: Buckets) -> Bool {
  @are_children_linked(buckets.homes, buckets.links)
    and @are_branches_held(buckets.homes, buckets.links)
    and @are_buckets_held(buckets.homes, buckets.links)
    and @are_ends_recorded()
    and @are_ends_best()
}

// Each child names its parent and its lane, is one level lower, is in the same group, and has its
// parent's base plus its own offset.
spec fn Trees.are_children_linked(self, homes: Table<Home>, links: Table<Link>) -> Bool {
  opaque

  every id: BranchId {
    every lane: Lane {
      if @is_used(id) and lane < @count(id) { @is_linked(id, lane, homes, links) }
    }
  }
}

spec fn Trees.is_linked(
  self,
  id: BranchId,
  lane: Lane,
  homes: Table<Home>,
  links: Table<Link>,
) -> Bool {
  (facts, child) = (@facts.at(id), @child(id, lane))
  if @height(id) == 1 {
    homes.at(child).kind is :leaf
      and not @loose_leaves.at(child)
      and links.at(child).role == :leaf(id, lane)
      and homes.at(child).head == facts.head
      and homes.at(child).base == added_to(facts.base, links.at(child).offset)
  } else {
    @is_held(child)
      and @branch(child).above == :branch(id, lane)
      and @height(child) == @height(id) - 1
      and @facts.at(child).head == facts.head
      and @facts.at(child).base == added_to(facts.base, @branch(child).offset)
  }
}

// A branch that's held really is its parent's child, or its head's root.
spec fn Trees.are_branches_held(self, homes: Table<Home>, links: Table<Link>) -> Bool {
  opaque

  every id: BranchId {
    if @is_used(id) { @is_placed(id, homes, links) }
  }
}

spec fn Trees.is_placed(self, id: BranchId, homes: Table<Home>, links: Table<Link>) -> Bool {
  facts = @facts.at(id)
  @height(id) >= 1
    and @count(id) <= fanout
    and (@is_loose(id) or match @branch(id).above {
      :branch(parent, lane) => @has_child(parent, lane, id) and @height(parent) == @height(id) + 1
      :head(head) => facts.head == head
        and facts.base == @branch(id).offset
        and homes.at(head).kind is :head
        and links.at(head).role == :head(id)
        and @branch(id).tally == @tallies.at(head)
        and (facts.is_stale[low] or links.at(head).ends[low] == shown(facts.ends[low]))
        and (facts.is_stale[high] or links.at(head).ends[high] == shown(facts.ends[high]))
    })
}

pub spec fn Trees.has_child(self, id: BranchId, lane: Lane, child: u32) -> Bool {
  @is_used(id) and lane < @count(id) and @child(id, lane) == child
}

// The same for a leaf, and a head really has its root.
spec fn Trees.are_buckets_held(self, homes: Table<Home>, links: Table<Link>) -> Bool {
  opaque

  every id: BucketId { @is_bucket_placed(id, homes.at(id), links.at(id)) }
}

spec fn Trees.is_bucket_placed(self, id: BucketId, home: Home, link: Link) -> Bool {
  match home.kind {
    :leaf => @loose_leaves.at(id)
      or (link.role is :leaf(branch, lane)
        and @has_child(branch, lane, id)
        and @height(branch) == 1)
    :head => link.role is :head(root) and @is_root(root, id)
    else => true
  }
}

// Each lane has its child's ends.
spec fn Trees.are_ends_recorded(self) -> Bool {
  opaque

  every id: BranchId {
    every lane: Lane {
      if @is_used(id) and lane < @count(id) { @is_recorded(id, lane) }
    }
  }
}

spec fn Trees.is_recorded(self, id: BranchId, lane: Lane) -> Bool {
  ends = @ends_of(@child(id, lane), @height(id) - 1)
  entry_in(@lanes_of(id).ends, low, lane, @facts.at(id).base) == ends[low]
    and entry_in(@lanes_of(id).ends, high, lane, @facts.at(id).base) == ends[high]
}

spec fn Trees.ends_of(self, node: u32, height: Int) -> [Entry; 2] {
  if height == 0 { @leaf_ends.at(node) } else { @facts.at(node).ends }
}

// A branch's ends are the best of its lanes, and it has enough children, unless it's stale.
spec fn Trees.are_ends_best(self) -> Bool {
  opaque

  every id: BranchId {
    if @is_used(id) { @is_summed_up(id) }
  }
}

spec fn Trees.is_summed_up(self, id: BranchId) -> Bool {
  facts = @facts.at(id)
  (facts.is_stale[low] or @has_best(id, low, facts.ends[low]))
    and (facts.is_stale[high] or @has_best(id, high, facts.ends[high]))
    and (@is_filled(id) or (facts.is_stale[low] and facts.is_stale[high]))
}

// Whether a Child stands for a loose leaf or branch of this height in this group.
spec fn Trees.is_ready(self, buckets: Buckets, child: Child, height: Int, head: BucketId) -> Bool {
  @ends_of(child.id, height) == child.ends
    and if height == 0 {
      @loose_leaves.at(child.id)
        and buckets.homes.at(child.id) == Home { kind: :leaf, head, base: child.base }
    } else {
      @is_loose(child.id)
        and @height(child.id) == height
        and @facts.at(child.id).head == head
        and @facts.at(child.id).base == child.base
    }
}

// Every branch is as it was, except for one's count, and where another one hangs.
spec fn Trees.has_branches_of(
  self,
  before: Trees,
  id: BranchId,
  gain: Int,
  hung: BranchId?,
) -> Bool {
  every other: BranchId {
    @height(other) == before.height(other)
      and @count(other) == before.count(other) + (if other == id { gain } else { 0 })
      and (other == hung or @branch(other).above == before.branch(other).above)
  }
}

// Every other branch is as it was.
spec fn Trees.only_changes(self, before: Trees, id: BranchId) -> Bool {
  every other: BranchId { other == id or @branch(other) == before.branch(other) }
}

// These say what soundness means for one node.

proof fn look_at(trees: Trees, buckets: Buckets, id: BranchId) {
  require trees.is_sound(buckets), trees.is_used(id)

  claim trees.is_placed(id, buckets.homes, buckets.links) and trees.is_summed_up(id)
  claim if trees.is_held(id) and trees.branch(id).above is :branch(parent, lane) {
    trees.is_linked(parent, lane, buckets.homes, buckets.links) and trees.is_recorded(parent, lane)
  }
}

proof fn look_at_lane(trees: Trees, buckets: Buckets, id: BranchId, lane: Lane) {
  require trees.is_sound(buckets), trees.is_used(id), lane < trees.count(id)

  claim trees.is_linked(id, lane, buckets.homes, buckets.links) and trees.is_recorded(id, lane)
  claim trees.height(id) >= 1
}

pub proof fn look_at_bucket(trees: Trees, buckets: Buckets, id: BucketId) {
  require trees.is_sound(buckets)

  claim trees.is_bucket_placed(id, buckets.homes.at(id), buckets.links.at(id))
  claim if buckets.kind(id) is :leaf
      and not trees.loose_leaves.at(id)
      and buckets.links.at(id).role is :leaf(branch, lane) {
    trees.is_linked(branch, lane, buckets.homes, buckets.links) and trees.is_recorded(branch, lane)
  }
}

// Soundness only depends on the buckets that are in a tree.
pub proof fn stays_sound(trees: Trees, before: Buckets, buckets: Buckets) {
  require trees.is_sound(before)
  require every id: BucketId {
    if trees.includes(before, id) or trees.includes(buckets, id) {
      buckets.homes.at(id) == before.homes.at(id) and buckets.links.at(id) == before.links.at(id)
    }
  }

  claim trees.is_sound(buckets)
}

pub spec fn Trees.includes(self, buckets: Buckets, id: BucketId) -> Bool {
  buckets.kind(id) is :head or (buckets.kind(id) is :leaf and not @loose_leaves.at(id))
}

// No change is under way: nothing is loose, and nothing is stale.
pub spec fn Trees.is_at_rest(self, buckets: Buckets) -> Bool {
  @is_sound(buckets) and @are_branches_at_rest() and @are_leaves_held(buckets)
}

pub spec fn Trees.are_leaves_held(self, buckets: Buckets) -> Bool {
  every id: BucketId { buckets.kind(id) is not :leaf or not @loose_leaves.at(id) }
}

pub spec fn Trees.has_new_leaf(
  self,
  buckets: Buckets,
  before: Trees,
  buckets_before: Buckets,
  leaf: BucketId,
) -> Bool {
  @is_at_rest(buckets)
    and buckets.contents == buckets_before.contents
    and @leaf_ends == before.leaf_ends.set(leaf, buckets.ends_of(leaf))
}

pub spec fn Trees.are_branches_at_rest(self) -> Bool {
  every id: BranchId { not @is_loose(id) and not (@is_held(id) and @is_stale(id)) }
}

spec fn Trees.parent(self, id: BranchId) -> BranchId? {
  if @branch(id).above is :branch(parent, _) { parent } else { none }
}

// A walk up from this branch would meet every stale one, and no loose one. Each has enough
// children, if `gaining` gets one more.
spec fn Trees.is_settling(self, id: BranchId, gaining: BranchId?) -> Bool {
  @is_held(id) and every other: BranchId {
    (not @is_loose(other) or @height(other) <= @height(id))
      and if @is_held(other) and @is_stale(other) {
        (other == id or other == @parent(id) or @is_root(other, @facts.at(id).head))
          and @count(other) + (if other == gaining { 1 } else { 0 }) >= @fewest(other)
      }
  }
}

// Only a root is stale, and nothing that's loose is higher than this.
spec fn Trees.is_open(self, root: BranchId, height: Int) -> Bool {
  every id: BranchId {
    (not @is_loose(id) or @height(id) <= height)
      and (id == root or not (@is_held(id) and @is_stale(id)))
  }
}

spec fn Trees.is_fresh(self) -> Bool {
  every id: BranchId { not (@is_held(id) and @is_stale(id)) }
}

// A Child that a branch of this group can take as it is.
spec fn Trees.is_finished(
  self,
  buckets: Buckets,
  child: Child,
  height: Int,
  head: BucketId,
) -> Bool {
  @is_ready(buckets, child, height, head) and (height == 0 or not @is_stale(child.id))
}

// The same nodes are loose as before, and are unchanged, apart from one that has been `taken` and
// one that has been `made`. Each is given with its height.
spec fn Trees.has_spares_of(
  self,
  before: Trees,
  taken: (Child?, Int),
  made: (Child?, Int),
) -> Bool {
  @tallies == before.tallies
    and (every id: BranchId {
      was_spare = before.is_loose(id) and not (taken.0?.id == id and taken.1 > 0)
      (@is_loose(id) and not (made.0?.id == id and made.1 > 0)) == was_spare
        and if was_spare {
          @height(id) == before.height(id)
            and @facts.at(id).head == before.facts.at(id).head
            and @facts.at(id).base == before.facts.at(id).base
        }
    })
    and every id: BucketId {
      (@loose_leaves.at(id) and not (made.0?.id == id and made.1 == 0))
        == (before.loose_leaves.at(id) and not (taken.0?.id == id and taken.1 == 0))
    }
}

// A branch that was in use still is, with the same height, group and base.
spec fn Trees.keeps(self, before: Trees, id: BranchId) -> Bool {
  @facts.at(id).state == before.facts.at(id).state
    and @height(id) == before.height(id)
    and @facts.at(id).head == before.facts.at(id).head
    and @facts.at(id).base == before.facts.at(id).base
}

// Some children have moved between two branches, which are now stale. Nothing else has changed.
spec fn Trees.has_traded(self, before: Trees, a: BranchId, b: BranchId) -> Bool {
  @count(a) + @count(b) == before.count(a) + before.count(b)
    and (every id: BucketId { @loose_leaves.at(id) == before.loose_leaves.at(id) })
    and every id: BranchId {
      @keeps(before, id)
        and (id == a
          or id == b
          or (@facts.at(id) == before.facts.at(id) and @count(id) == before.count(id)))
        and (@branch(id).above == before.branch(id).above
          or (@height(id) < @height(a)
            and @parent(id) is not none
            and (before.parent(id) == a or before.parent(id) == b)))
    }
}

proof fn nothing_is_lower_than_a_leaf(trees: Trees, buckets: Buckets) {
  require trees.is_sound(buckets)

  claim every id: BranchId {
    if trees.is_used(id) { trees.height(id) >= 1 }
  }
}

proof fn a_head_has_one_root(trees: Trees, buckets: Buckets, root: BranchId, head: BucketId) {
  require trees.is_sound(buckets), trees.is_root(root, head)

  claim every other: BranchId {
    if trees.is_root(other, head) { other == root }
  }
}

// Only this branch is stale, and it has at most one child too few.
spec fn Trees.has_lost_a_child(self, buckets: Buckets, id: BranchId) -> Bool {
  @is_sound(buckets) and @is_held(id) and @is_open(id, 0) and @count(id) + 1 >= @fewest(id)
}

// Whether a bucket's kind is all that has changed, if anything has.
pub spec fn is_same_or_alone(homes: Table<Home>, before: Table<Home>, head: BucketId) -> Bool {
  homes == before
    or (before.at(head).kind is :head
      and homes == before.set(head, Home { ..before.at(head), kind: :alone }))
}

spec fn Trees.is_only_loose(self, id: BranchId, head: BucketId) -> Bool {
  @facts.at(id).head == head and every other: BranchId { @is_loose(other) == (other == id) }
}

// The ends that the trees have for each leaf are members of its group.
pub spec fn Trees.are_leaf_ends_members(self, buckets: Buckets) -> Bool {
  every leaf: BucketId {
    every end: End {
      if buckets.kind(leaf) is :leaf {
        is_member(buckets.rows, buckets.homes.at(leaf).head, @leaf_ends.at(leaf)[end])
      }
    }
  }
}

// Every branch is under its group's root, whose ends are at least as good as its own.
proof fn reaches_the_root(trees: Trees, buckets: Buckets, id: BranchId) {
  spec head = trees.facts.at(id).head

  require trees.is_sound(buckets), trees.are_branches_at_rest(), trees.is_held(id)
  decreases 255 - trees.height(id)

  claim buckets.kind(head) is :head
    and buckets.links.at(head).role is :head(root)
    and (id == root or trees.height(id) < trees.height(root))
    and is_as_good(trees.facts.at(root).ends[low], trees.facts.at(id).ends[low], low)
    and is_as_good(trees.facts.at(root).ends[high], trees.facts.at(id).ends[high], high)

  look_at(trees, buckets, id)
  if trees.parent(id) is some(parent) {
    look_at(trees, buckets, parent)
    reaches_the_root(trees, buckets, parent)
  }
}

// Every branch's end comes from a leaf, and so is a member of its group.
proof fn an_end_is_a_member(trees: Trees, buckets: Buckets, id: BranchId, end: End) {
  spec facts = trees.facts.at(id)

  require trees.is_sound(buckets), trees.are_branches_at_rest(), trees.is_held(id)
  require trees.are_leaf_ends_members(buckets)
  decreases trees.height(id)

  claim is_member(buckets.rows, facts.head, facts.ends[end])

  look_at(trees, buckets, id)
  prove every lane: Lane {
    if lane < trees.count(id) {
      is_member(buckets.rows, facts.head, entry_in(trees.lanes_of(id).ends, end, lane, facts.base))
    }
  } by {
    if trees.height(id) > 1 {
      an_end_is_a_member(trees, buckets, trees.child(id, lane), end)
    }
  }
}

// So is each of its lanes.
proof fn ends_are_members(trees: Trees, buckets: Buckets) {
  require trees.is_at_rest(buckets), trees.are_leaf_ends_members(buckets)

  claim every id: BranchId {
    every end: End {
      if trees.is_held(id) {
        is_member(buckets.rows, trees.facts.at(id).head, trees.facts.at(id).ends[end])
      }
    }
  } by {
    an_end_is_a_member(trees, buckets, id, end)
  }
}

pub proof fn leaves_have_heads(trees: Trees, buckets: Buckets) {
  require trees.is_at_rest(buckets)

  claim every leaf: BucketId {
    if buckets.kind(leaf) is :leaf { buckets.kind(buckets.homes.at(leaf).head) is :head }
  } by {
    look_at_bucket(trees, buckets, leaf)
    if buckets.links.at(leaf).role is :leaf(branch, _) { reaches_the_root(trees, buckets, branch) }
  }
}

// What a head shows at one end is a member of its group, and no leaf's end is better.
pub proof fn a_head_shows_the_best(trees: Trees, buckets: Buckets, head: BucketId, end: End) {
  spec shows = buckets.links.at(head).ends[end]
  spec best = entry_at(buckets.rows, shows.slot)

  require trees.is_at_rest(buckets),
    trees.are_leaf_ends_members(buckets),
    buckets.kind(head) is :head

  claim is_in(buckets.rows.at(shows.slot), head) and best.value == shows.value
  claim every leaf: BucketId {
    if buckets.kind(leaf) is :leaf and buckets.homes.at(leaf).head == head {
      is_as_good(best, trees.leaf_ends.at(leaf)[end], end)
    }
  } by {
    look_at_bucket(trees, buckets, leaf)
    if buckets.links.at(leaf).role is :leaf(branch, _) {
      look_at(trees, buckets, branch)
      reaches_the_root(trees, buckets, branch)
    }
  }

  look_at_bucket(trees, buckets, head)
  if buckets.links.at(head).role is :head(root) {
    look_at(trees, buckets, root)
    an_end_is_a_member(trees, buckets, root, end)
  }
}

pub proof fn a_root_has_its_tally(trees: Trees, buckets: Buckets, head: BucketId, root: BranchId) {
  require trees.is_sound(buckets),
    buckets.kind(head) is :head,
    buckets.links.at(head).role == :head(root)

  claim trees.is_root(root, head) and trees.tally_of(root) == trees.tallies.at(head)
}

pub spec fn Trees.tally_of(self, root: BranchId) -> Tally { @branch(root).tally }

pub proof fn a_leaf_has_its_lane(trees: Trees, buckets: Buckets, leaf: BucketId) {
  spec home = buckets.homes.at(leaf)

  require trees.is_at_rest(buckets), home.kind is :leaf

  claim buckets.links.at(leaf).role is :leaf(branch, lane)
    and trees.has_child(branch, lane, leaf)
    and trees.is_held(branch)
    and trees.height(branch) == 1
    and trees.facts.at(branch).head == home.head
    and home.base == added_to(trees.facts.at(branch).base, buckets.links.at(leaf).offset)
}

spec fn BranchFacts.shifted(self, head: BucketId, amount: Offset) -> BranchFacts {
  if @head != head { return self }
  BranchFacts { ..self, base: added_to(@base, amount), ends: shifted_ends(@ends, amount) }
}

pub spec fn shifted_ends(ends: [Entry; 2], amount: Offset) -> [Entry; 2] {
  [ends[low].shifted(amount), ends[high].shifted(amount)]
}

pub spec fn renumbered_ends(ends: [Entry; 2], tags: [Tag]) -> [Entry; 2] {
  [ends[low].renumbered(tags), ends[high].renumbered(tags)]
}

spec fn BranchFacts.renumbered(self, tags: [Tag]) -> BranchFacts {
  BranchFacts { ..self, ends: renumbered_ends(@ends, tags) }
}

pub proof fn renumbering_keeps_sound(trees: Trees, before: Trees, buckets: Buckets, tags: [Tag]) {
  require before.is_at_rest(buckets), before.are_leaf_ends_members(buckets)
  require tags.size < 1 << 32, tags.is_sorted(), are_listed(tags, buckets.rows)
  require trees.is_renumbering_of(before, tags)

  claim trees.is_at_rest(buckets)

  ends_are_members(before, buckets)
  prove every id: BranchId {
    every end: End {
      if trees.is_used(id) { trees.has_best(id, end, trees.facts.at(id).ends[end]) }
    }
  } by {
    spec facts = before.facts.at(id)
    look_at(before, buckets, id)
    the_best_survives_renumbering(
      facts.ends[end],
      trees.lanes_of(id).ends,
      before.lanes_of(id).ends,
      trees.count(id),
      end,
      facts.base,
      tags,
    )
  }

  prove trees.are_ends_best()
  prove trees.are_ends_recorded()
}

// A node's base, if it's in this group's tree and has this height.
spec fn Trees.base_at(self, buckets: Buckets, node: u32, head: BucketId, height: Int) -> Offset? {
  (home, facts) = (buckets.homes.at(node), @facts.at(node))
  if height == 0 {
    if home.kind is :leaf and home.head == head { home.base } else { none }
  } else {
    if @is_held(node) and @height(node) == height and facts.head == head {
      facts.base
    } else {
      none
    }
  }
}

// Whether these are just the nodes of one height in a group's tree, with their bases.
pub spec fn Trees.is_level(
  self,
  buckets: Buckets,
  nodes: [(u32, Offset)],
  head: BucketId,
  height: Int,
) -> Bool {
  @is_in_level(buckets, nodes, head, height) and every node: u32 {
    @base_at(buckets, node, head, height) is none or has_node(nodes, node)
  }
}

spec fn Trees.is_in_level(
  self,
  buckets: Buckets,
  nodes: [(u32, Offset)],
  head: BucketId,
  height: Int,
) -> Bool {
  every node in nodes { @base_at(buckets, node.0, head, height) == node.1 }
}

pub spec fn are_distinct(nodes: [(u32, Offset)]) -> Bool { nodes.all_distinct(node => node.0) }

// Whether a node hangs from one of a level's first few branches, or from the next one's first few
// lanes.
spec fn Trees.hangs_before(
  self,
  buckets: Buckets,
  node: u32,
  height: Int,
  level: [(u32, Offset)],
  count: Int,
  lanes: Int,
) -> Bool {
  (parent, lane) = @holder_of(buckets, node, height) else return false
  every at in count..level.size {
    if level[at].0 == parent { at == count and lane < lanes }
  }
}

// The branch and the lane that a node of this height says it's in.
spec fn Trees.holder_of(self, buckets: Buckets, node: u32, height: Int) -> (BranchId, Lane)? {
  if height == 0 {
    if buckets.links.at(node).role is :leaf(parent, lane) { (parent, lane) } else { none }
  } else {
    if @branch(node).above is :branch(parent, lane) { (parent, lane) } else { none }
  }
}

pub spec fn has_node(nodes: [(u32, Offset)], id: u32) -> Bool {
  any node in nodes { node.0 == id }
}

pub spec fn Trees.shifted_leaf(
  self,
  buckets: Buckets,
  leaf: BucketId,
  head: BucketId,
  amount: Offset,
) -> [Entry; 2] {
  if buckets.homes.at(leaf).head == head {
    shifted_ends(@leaf_ends.at(leaf), amount)
  } else {
    @leaf_ends.at(leaf)
  }
}

// Moving a root's offset and its head's moves every base and every end in its tree, and no others.
proof fn shifting_keeps_sound(
  trees: Trees,
  buckets: Buckets,
  before: Trees,
  buckets_before: Buckets,
  head: BucketId,
  root: BranchId,
  amount: Offset,
) {
  spec was = before.branch(root)

  require fits(amount), before.is_at_rest(buckets_before), before.is_root(root, head)
  require before.are_leaf_ends_members(buckets_before), can_shift(buckets_before.rows, head, amount)
  require buckets.is_shifted(buckets_before, head, amount)
  require buckets.links
    == buckets_before.links.set(head, buckets_before.links.at(head).shifted(amount))
  require trees.lanes == before.lanes,
    trees.loose_leaves == before.loose_leaves,
    trees.only_changes(before, root)
  require trees.branch(root)
    == Branch { ..was, offset: added_to(was.offset, amount), tally: trees.tally_of(root) }
  require trees.tallies == before.tallies.set(head, trees.tally_of(root))
  require every id: BranchId {
    trees.facts.at(id) == before.facts.at(id).shifted(head, amount)
  }

  require every leaf: BucketId {
    trees.leaf_ends.at(leaf) == before.shifted_leaf(buckets_before, leaf, head, amount)
  }

  claim trees.is_sound(buckets)

  look_at(before, buckets_before, root)
  ends_are_members(before, buckets_before)
  prove every id: BranchId {
    every lane: Lane {
      if trees.is_used(id) and lane < trees.count(id) {
        trees.is_linked(id, lane, buckets.homes, buckets.links)
      }
    }
  } by {
    look_at_lane(before, buckets_before, id, lane)
  }

  prove every id: BranchId {
    every lane: Lane {
      if trees.is_used(id) and lane < trees.count(id) { trees.is_recorded(id, lane) }
    }
  } by {
    look_at_lane(before, buckets_before, id, lane)
    lanes_follow_their_base(before.lanes_of(id).ends, low, lane, before.facts.at(id).base, amount)
    lanes_follow_their_base(before.lanes_of(id).ends, high, lane, before.facts.at(id).base, amount)
  }

  prove every id: BranchId {
    if trees.is_used(id) { trees.is_placed(id, buckets.homes, buckets.links) }
  } by {
    look_at(before, buckets_before, id)
  }

  prove every id: BranchId {
    if trees.is_used(id) { trees.is_summed_up(id) }
  } by {
    look_at(before, buckets_before, id)
    if before.facts.at(id).head == head {
      an_end_follows_its_base(before, buckets_before, id, low, amount)
      an_end_follows_its_base(before, buckets_before, id, high, amount)
    }
  }

  prove trees.are_buckets_held(buckets.homes, buckets.links)
}

proof fn an_end_follows_its_base(
  trees: Trees,
  buckets: Buckets,
  id: BranchId,
  end: End,
  amount: Offset,
) {
  spec facts = trees.facts.at(id)
  spec ends = trees.lanes_of(id).ends

  require fits(amount), trees.is_at_rest(buckets), trees.is_held(id)
  require trees.are_leaf_ends_members(buckets), can_shift(buckets.rows, facts.head, amount)

  claim is_best(
    facts.ends[end].shifted(amount),
    ends,
    trees.count(id),
    end,
    added_to(facts.base, amount),
  )

  ends_are_members(trees, buckets)
  prove every lane: Lane {
    if lane < trees.count(id) {
      is_member(buckets.rows, facts.head, entry_in(ends, end, lane, facts.base))
    }
  } by {
    look_at_lane(trees, buckets, id, lane)
  }

  the_best_follows_its_base(facts.ends[end], ends, trees.count(id), end, facts.base, amount)
}

// Whether a list has every child of a level's first few branches.
spec fn Trees.has_children(
  self,
  nodes: [(u32, Offset)],
  level: [(u32, Offset)],
  count: Int,
) -> Bool {
  every at, node in level {
    every lane: Lane {
      if at < count and lane < @count(node.0) { has_node(nodes, @child(node.0, lane)) }
    }
  }
}

pub proof fn a_root_is_filled(trees: Trees, buckets: Buckets, root: BranchId) {
  require trees.is_at_rest(buckets), trees.is_held(root)

  claim trees.is_filled(root)
}
