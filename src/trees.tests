import ./buckets { Place }
import ./order { rank, slot_in, tag_of }

fn best_of(members: [Entry], end: End) -> Entry {
  members.min_by(member => (rank(member.value, end), member.tag)) else panic("no node is empty")
}

// Checks every link, height and end under a branch against its members, and returns those.
fn Trees.audit(self, buckets: Buckets, id: BranchId, base: Offset) -> List<Entry> {
  branch = @branches.at(id)
  fewest = if branch.above is :branch(_, _) { min_children } else { min(Int(branch.height), 2) }
  expect fewest <= branch.count <= fanout

  var members = List<Entry>()
  for lane, child in @lanes[id].children[..branch.count] {
    var below = List<Entry>()
    if branch.height == 1 {
      leaf = buckets.at(child)
      expect leaf.role == :leaf(id, Lane(lane))
      buckets.each_member(child, added_to(base, leaf.offset), (entry, _) => below.push(entry))
      audit_ends(buckets, child, added_to(base, leaf.offset), below)
    } else {
      node = @branches.at(child)
      expect node.above == :branch(id, Lane(lane)) and node.height == branch.height - 1
      below = @audit(buckets, child, added_to(base, node.offset))
    }

    for end in low..=high {
      expect @lanes[id].ends[end][lane / width].get(lane % width, base) == best_of(below, end)
    }

    members.append(below)
  }

  members
}

fn audit_ends(buckets: Buckets, id: BucketId, base: Offset, members: [Entry]) {
  for end in low..=high {
    best = best_of(members, end)
    expect buckets.at(id).value_at(end, base) == best.value
    expect buckets.at(id).slot_at(end) == slot_in(best.tag)
  }
}

// Trees with one member in each leaf, so that they're high for their size.
type Orchard { trees: Trees = Trees.new(), buckets: Buckets = Buckets.new(), births: u32 = 0 }

fn Orchard.root(self, head: BucketId) -> BranchId {
  :head(root) = @buckets.at(head).role else panic("it has a tree")
  root
}

fn Orchard.add_leaf(edit self, head: BucketId, value: Int) {
  leaf = @buckets.add()
  base = Int.max_value() - @births
  @buckets.at(leaf).offset = base
  _ = @buckets.insert(leaf, base, Entry { value, tag: tag_of(@births, @births) })
  @births += 1
  match @buckets.at(head).role {
    :head(root) => @trees.add_leaf(edit @buckets, root, leaf)
    else => @trees.plant(edit @buckets, head, leaf, Tally {})
  }
}

fn Orchard.grow(edit self, values: [Int]) -> BucketId {
  head = @buckets.add()
  for value in values { @add_leaf(head, value) }
  head
}

// Audits a whole tree, and returns its values, oldest first.
fn Orchard.audited_values(self, head: BucketId) -> List<Int> {
  root = @root(head)
  expect @trees.branches.at(root).above == :head(head)
  members = @trees.audit(@buckets, root, @trees.branches.at(root).offset)
  audit_ends(@buckets, head, @buckets.at(head).offset, members)

  var listed = List<Entry>()
  for (leaf, base) in @trees.leaves(@buckets, root) {
    :leaf(branch, _) = @buckets.at(leaf).role else panic("it's a leaf")
    expect @trees.climb(branch) == (root, head, base_under(base, @buckets.at(leaf).offset))
    @buckets.each_member(leaf, base, (entry, _) => listed.push(entry))
  }

  expect listed == members
  members.sorted_by(member => member.tag).map(member => member.value)
}

// Values in no order, with many ties.
fn scattered(count: Size) -> List<Int> { List.filled_by(count, i => i * 7 % 11 - 5) }

test "a tree stays balanced as it grows" {
  values = scattered(each(1, 2, 16, 17, 30, 211, 212, 3000))
  var orchard = Orchard {}
  head = orchard.grow(values)
  expect orchard.audited_values(head) == values
}

test "a tree holds any values, however far apart" (first: Int, rest: List<Int>) {
  values = rest + [first] + rest
  var orchard = Orchard {}
  head = orchard.grow(values)
  expect orchard.audited_values(head) == values
}

test "any leaf's new value reaches the head" {
  var values = scattered(40), orchard = Orchard {}
  head = orchard.grow(values)
  (leaf, base) = orchard.trees.leaves(orchard.buckets, orchard.root(head))[each(0..40)]
  value = each(Int.min_value(), -5, 0, 5, Int.max_value())
  values[orchard.buckets.at(leaf).slot_at(low)] = value

  orchard.buckets.set_offset(Place { offset: offset_from(base, value), bucket: leaf, cell: 0 })
  :leaf(branch, lane) = orchard.buckets.at(leaf).role else panic("it's a leaf")
  for end in low..=high {
    best = orchard.buckets.rescan(leaf, base, end)
    orchard.trees.report(
      edit orchard.buckets,
      branch,
      orchard.trees.climb(branch).2,
      lane,
      end,
      best,
    )
  }

  expect orchard.audited_values(head) == values
}
