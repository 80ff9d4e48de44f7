import random

data Leaf { slot: Slot, value: Int, birth: Int }

// Checks every link, height and extreme in a tree against its leaves, and returns those.
fn Forest.audit(self, tree: Tree, parent: Parent) -> List<Leaf> {
  expect @parent_of(tree.root) == parent
  leaves = match tree.root {
    :leaf(slot) => {
      expect tree.height == 0
      List.filled(1, Leaf { slot, value: tree.extremes.low, birth: @births[slot] })
    }
    :branch(id) => {
      (left, right) = (@child(id, 0, tree.extremes.low), @child(id, 1, tree.extremes.low))
      expect tree.height == max(left.height, right.height) + 1
      expect (Int(left.height) - right.height).abs() <= 1
      @audit(left, :branch(id, 0)) + @audit(right, :branch(id, 1))
    }
  }

  lowest = leaves.min_by(leaf => (leaf.value, leaf.birth)) else panic("a tree has a leaf")
  highest = leaves.max_by(leaf => (leaf.value, -leaf.birth)) else panic("a tree has a leaf")
  expect tree.extremes == Extremes {
    low: lowest.value,
    high: highest.value,
    lowest: lowest.slot,
    highest: highest.slot,
  }

  leaves
}

// Audits a whole tree, and returns its values, smallest first.
fn Forest.audited_values(self, tree: Tree, owner: Owner) -> List<Int> {
  leaves = @audit(tree, :owner(owner))
  for leaf in leaves {
    position = @locate(leaf.slot)
    expect position.owner == owner and tree.value_at(position) == leaf.value
  }

  leaves.map(leaf => leaf.value).sorted()
}

fn Forest.grow(edit self, values: [Int], owner: Owner) -> Tree {
  var tree: Tree? = none
  for value in values { tree = @merge(tree, @plant(value, owner).1, owner) }
  tree else panic("a tree needs a value")
}

// Values in no order, with many ties.
fn scattered(count: Size) -> List<Int> { List.filled_by(count, i => i * 7 % 11 - 5) }

test "trees of any two sizes merge into a balanced one with the same values" {
  (a, b) = (scattered(each(1..=18)), scattered(each(1..=18)))
  var forest = Forest.new()
  merged = forest.merge(forest.grow(a, 1), forest.grow(b, 2), 3)
  expect forest.audited_values(merged, 3) == (a + b).sorted()
}

test "a tree holds any values, however far apart" (first: Int, rest: List<Int>) {
  values = rest + [first]
  var forest = Forest.new()
  tree = forest.grow(values, 1)
  expect forest.audited_values(tree, 1) == values.sorted()
}

test "any member can be given any value" {
  var values = scattered(13), forest = Forest.new()
  tree = forest.grow(values, 1)
  slot = each(0..13)
  before = values[slot]
  values[slot] = each(Int.min_value(), -5, 0, 5, Int.max_value())
  changed = forest.set_value(tree, u32(slot), before, values[slot])
  expect forest.audited_values(changed, 1) == values.sorted()
}

test "a tree stays balanced as it loses its members, in any order" {
  values = scattered(60)
  var forest = Forest.new(), slots = List.filled_by(values.size, slot => u32(slot))
  var tree: Tree? = forest.grow(values, 1)
  match each(0..6) {
    0 => {}
    1 => slots.reverse()
    // This empties one side of the tree first.
    2 => slots = forest.audit(tree else panic("just grown"), :owner(1)).map(leaf => leaf.slot)
    seed => {
      var rng = random.new(seed)
      rng.shuffle(edit slots)
    }
  }

  for at, slot in slots {
    before = tree else panic("a member is left")
    expect forest.audited_values(before, 1) == slots[at..].map(left => values[left]).sorted()
    tree = forest.remove(before, slot, values[slot])
  }

  expect tree is none
}

test "a steady turnover of members needs no more memory" {
  var forest = Forest.new()
  var tree = forest.grow(scattered(20), 1)
  for value in 0..500 {
    rest = forest.remove(tree, tree.extremes.lowest, tree.extremes.low)
    tree = forest.merge(rest, forest.plant(value, 1).1, 1)
  }

  expect forest.leaf_parents.items.size == 20 and forest.children.size == 19
}

// Merges make shapes that growing one leaf at a time never does.
test "trees stay balanced through any mix of merges and removals" {
  var rng = random.new(each(0..8)), forest = Forest.new()
  var trees = scattered(150).map(value => forest.plant(value, 1).1)
  while trees.size > 0 {
    var tree = trees.swap_remove(rng.below(trees.size))
    if trees.size > 0 and rng.chance(0.7) {
      tree = forest.merge(tree, trees.swap_remove(rng.below(trees.size)), 1)
    }

    leaves = forest.audit(tree, :owner(1))
    leaf = leaves[rng.below(leaves.size)]
    if rng.chance(0.7) {
      trees.push(tree.shifted(rng.below(5) - 2) else panic("the values are small"))
    } else if forest.remove(tree, leaf.slot, leaf.value) is some(rest) {
      expect forest.audit(rest, :owner(1)).sorted_by(other => other.slot)
        == leaves.filter(other => other != leaf).sorted_by(other => other.slot)
      trees.push(rest)
    }
  }
}
