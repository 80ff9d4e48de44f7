import random
import ./buckets { Place }
import ./helpers { scattered }
import ./order { Slot, rank, slot_in, tag_of }

fn best_of(members: [Entry], end: End) -> Entry {
  members.min_by(member => (rank(member.value, end), member.tag)) else panic("no node is empty")
}

// Checks every link, height and end under a branch against its members, and returns those.
fn Trees.audit(self, buckets: Buckets, id: BranchId, base: Offset) -> List<Entry> {
  branch = @branches.at(id)
  fewest = if branch.above is :branch(_, _) { min_children } else { min(Int(branch.height), 2) }
  expect fewest <= branch.count <= fanout

  var members = List<Entry>()
  for lane, child in @lanes[id].children[..branch.count] {
    var below = List<Entry>()
    if branch.height == 1 {
      leaf = buckets.at(child)
      expect leaf.role == :leaf(id, Lane(lane))
      buckets.list(child, added_to(base, leaf.offset), edit below)
      audit_ends(buckets, child, added_to(base, leaf.offset), below)
    } else {
      node = @branches.at(child)
      expect node.above == :branch(id, Lane(lane)) and node.height == branch.height - 1
      below = @audit(buckets, child, added_to(base, node.offset))
    }

    for end in low..=high {
      expect @lanes[id].get(end, Lane(lane), base) == best_of(below, end)
    }

    members.append(below)
  }

  members
}

fn audit_ends(buckets: Buckets, id: BucketId, base: Offset, members: [Entry]) {
  for end in low..=high {
    best = best_of(members, end)
    expect buckets.at(id).value_at(end, base) == best.value
    expect buckets.at(id).slot_at(end) == slot_in(best.tag)
  }
}

// Trees with one member in each leaf, so that they're high for their size.
type Orchard { trees: Trees = Trees.new(), buckets: Buckets = Buckets.new(), births: u32 = 0 }

fn Orchard.root(self, head: BucketId) -> BranchId {
  :head(root) = @buckets.at(head).role else panic("it has a tree")
  root
}

fn Orchard.add_leaf(edit self, head: BucketId, value: Int) {
  leaf = @buckets.add()
  base = Int.max_value() - @births
  @buckets.shift(leaf, base)
  _ = @buckets.insert(leaf, base, Entry { value, tag: tag_of(@births, @births) })
  @births += 1
  match @buckets.at(head).role {
    :head(root) => @trees.add_leaf(edit @buckets, root, leaf)
    else => @trees.plant(edit @buckets, head, leaf, Tally {})
  }
}

fn Orchard.grow(edit self, values: [Int]) -> BucketId {
  head = @buckets.add()
  for value in values { @add_leaf(head, value) }
  head
}

// Audits a whole tree, and returns its values, oldest first.
fn Orchard.audited_values(self, head: BucketId) -> List<Int> {
  root = @root(head)
  expect @trees.branches.at(root).above == :head(head)
  members = @trees.audit(@buckets, root, @trees.branches.at(root).offset)
  audit_ends(@buckets, head, @buckets.at(head).offset, members)

  var listed = List<Entry>()
  for (leaf, base) in @trees.leaves(@buckets, root) {
    :leaf(branch, _) = @buckets.at(leaf).role else panic("it's a leaf")
    expect @trees.climb(@buckets, branch)
      == (root, head, base_under(base, @buckets.at(leaf).offset))
    @buckets.list(leaf, base, edit listed)
  }

  expect listed == members
  members.sorted_by(member => member.tag).map(member => member.value)
}

test "a tree stays balanced as it grows" {
  values = scattered(each(1, 2, 16, 17, 30, 211, 212, 3000))
  var orchard = Orchard {}
  head = orchard.grow(values)
  expect orchard.audited_values(head) == values
}

test "a tree holds any values, however far apart" (first: Int, rest: List<Int>) {
  values = rest + [first] + rest
  var orchard = Orchard {}
  head = orchard.grow(values)
  expect orchard.audited_values(head) == values
}

test "any leaf's new value reaches the head" {
  var values = scattered(40), orchard = Orchard {}
  head = orchard.grow(values)
  (leaf, base) = orchard.trees.leaves(orchard.buckets, orchard.root(head))[each(0..40)]
  value = each(Int.min_value(), -5, 0, 5, Int.max_value())
  slot = orchard.buckets.at(leaf).slot_at(low)
  values[slot] = value

  _ = orchard.buckets.set_value(slot, Place { offset: 0, bucket: leaf, cell: 0 }, base, value)
  :leaf(branch, lane) = orchard.buckets.at(leaf).role else panic("it's a leaf")
  for end in low..=high {
    best = orchard.buckets.rescan(leaf, base, end)
    orchard.trees.report(
      edit orchard.buckets,
      branch,
      orchard.trees.climb(orchard.buckets, branch).2,
      lane,
      end,
      best,
    )
  }

  expect orchard.audited_values(head) == values
}

fn Orchard.join(edit self, target: BucketId, source: BucketId) {
  @trees.join(edit @buckets, target, source, @root(target), @root(source))
  @buckets.release(source)
}

// Removes a leaf, and returns its member's slot.
fn Orchard.remove_leaf(edit self, leaf: BucketId) -> Slot {
  :leaf(branch, lane) = @buckets.at(leaf).role else panic("it's a leaf")
  slot = @buckets.at(leaf).slot_at(low)
  @buckets.remove(slot, Place { offset: 0, bucket: leaf, cell: 0 })
  @trees.remove_leaf(edit @buckets, branch, @trees.climb(@buckets, branch).2, lane)
  @buckets.release(leaf)
  slot
}

fn Orchard.leaves(self, head: BucketId) -> List<BucketId> {
  @trees.leaves(@buckets, @root(head)).map(leaf => leaf.0)
}

test "trees of any two shapes join into a balanced one with the same values" {
  sizes = [1, 3, 7, 8, 13, 16, 17, 100, 211, 212]
  (a, b) = (scattered(each(sizes)), scattered(each(sizes)))
  var orchard = Orchard {}
  (target, source) = (orchard.grow(a), orchard.grow(b))
  orchard.join(target, source)
  expect orchard.audited_values(target) == a + b
}

test "a tree stays balanced as it loses its leaves, in any order" {
  values = scattered(230)
  var orchard = Orchard {}, slots = List.filled_by(values.size, slot => Slot(slot))
  head = orchard.grow(values)
  var leaves = orchard.leaves(head)
  match each(0..4) {
    0 => {}
    1 => leaves.reverse()
    seed => {
      var rng = random.new(seed)
      rng.shuffle(edit leaves)
    }
  }

  for leaf in leaves {
    expect orchard.audited_values(head) == slots.map(slot => values[slot])
    removed = orchard.remove_leaf(leaf)
    slots.retain(slot => slot != removed)
  }

  expect orchard.buckets.at(head).role == :alone
}

// Joins make shapes that growing one leaf at a time never does.
test "trees stay balanced through any mix of joins, shifts and removals" {
  var rng = random.new(each(0..4)), orchard = Orchard {}
  var heads = scattered(300).map(value => orchard.grow([value]))
  while heads.size > 0 {
    head = heads.swap_remove(rng.below(heads.size))
    var expected = orchard.audited_values(head)
    if heads.size > 0 and rng.chance(0.9) {
      other = heads.swap_remove(rng.below(heads.size))
      expected.append(orchard.audited_values(other))
      orchard.join(head, other)
    }

    amount = rng.below(5) - 2
    orchard.trees.shift(edit orchard.buckets, head, orchard.root(head), amount)
    expect orchard.audited_values(head).sorted() == expected.map(value => value + amount).sorted()

    if heads.is_empty() or rng.chance(0.2) {
      leaves = orchard.leaves(head)
      _ = orchard.remove_leaf(leaves[rng.below(leaves.size)])
      if leaves.size == 1 { continue }
      expect orchard.audited_values(head).size == expected.size - 1
    }

    heads.push(head)
  }
}

test "a steady turnover of leaves needs no more branches" {
  var orchard = Orchard {}
  head = orchard.grow(scattered(100))
  for value in 0..1000 {
    _ = orchard.remove_leaf(orchard.leaves(head)[value * 7 % 100])
    orchard.add_leaf(head, value)
  }

  // A hundred leaves have at most 25 parents and 6 grandparents, and a root.
  expect orchard.trees.lanes.size <= 32
}

test "only a large tree has subtrees to watch, and each has the leaf that it's around" {
  count = each(1000, 3000)
  var orchard = Orchard {}
  head = orchard.grow(List.filled_by(count, i => (i - 700).abs()))
  leaf = orchard.leaves(head).first_where(id => orchard.buckets.at(id).slot_at(low) == 700)
  :leaf(branch, _) = orchard.buckets.at(leaf else 0).role else panic("it's a leaf")
  match orchard.trees.subtree_around(orchard.root(head), branch) {
    some((parent, lane)) =>
      expect count == 3000 and orchard.trees.best_slot(parent, lane, low) == 700
    none => expect count == 1000
  }
}
