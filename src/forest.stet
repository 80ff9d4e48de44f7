// Mergeable heaps with pending offsets, which share their storage.
//
// Each heap is a tournament tree. Its members are the leaves, in no order, and each node knows the
// smallest and the largest member below it, so that one tree serves both ends.
//
// Only the top of a tree has real values. A branch stores its children's extremes as offsets from
// its own smallest value, so moving the top moves every member. An offset is always the distance
// between two present values, so it can't build up and overflow, however long the history is.
//
// The heights of two siblings differ by at most 1. A tree of 2^32 members is therefore at most 45
// high, which bounds each walk and recursion here.

import ./extremes { Extremes, Offsets, Slot }
import ./pool { Pool }

// The caller's number for a heap, which `locate` gives back.
pub type Owner = u64

type BranchId = u32
type Side = u8 where it <= 1
type Node = leaf(Slot) | branch(BranchId)

// The top of a heap, which its owner keeps. A call that changes the heap returns a new Tree, and
// those that were passed to it mustn't be used again.
pub type Tree { root: Node, height: u8, pub readonly extremes: Extremes }

type Child { root: Node, height: u8, offsets: Offsets }
type Parent = branch(BranchId, Side) | owner(Owner)
type Branch { parent: Parent, children: [Child; 2] }

pub type Forest {
  leaf_parents: Pool<Parent>,
  births: List<Int>,
  next_birth: Int,
  branches: Pool<Branch>,
}

// Where a member is. `rise` is how far its value is above the smallest in its tree. `path` has a
// bit for each side to take on the way down to it, and the lowest bit comes first.
pub type Position { pub readonly owner: Owner, rise: u64, path: u64 }

pub fn Forest.new() -> Forest {
  Forest { leaf_parents: Pool.new(), births: [], next_birth: 0, branches: Pool.new() }
}

// Makes a member that's younger than all the others, and returns its slot and a tree of just it.
pub fn Forest.plant(edit self, value: Int, owner: Owner) -> (Slot, Tree) {
  slot = @leaf_parents.add(:owner(owner))
  @births.grow_to(Int(slot) + 1, 0)
  @births[slot] = @next_birth
  @next_birth += 1
  (slot, Tree.of_one(slot, value))
}

// Returns one tree with the members of both, which belongs to `owner`.
pub fn Forest.merge(edit self, a: Tree?, b: Tree, owner: Owner) -> Tree {
  merged = if a is some(tree) { @join(tree, b, owner) } else { b }
  @parent_of(merged.root) = :owner(owner)
  merged
}

pub fn Forest.locate(self, slot: Slot) -> Position {
  var parent = @leaf_parents.at(slot), rise: u64 = 0, path: u64 = 0
  loop {
    match parent {
      :owner(owner) => return Position { owner, rise, path }
      :branch(id, side) => {
        branch = @branches.at(id)
        rise += branch.children[side].offsets.low
        path = path * 2 + side
        parent = branch.parent
      }
    }
  }
}

pub fn Tree.value_at(self, position: Position) -> Int { Int(i128(@extremes.low) + position.rise) }

// Adds `amount` to every member, or returns none if a value would overflow.
pub fn Tree.shifted(self, amount: Int) -> Tree? {
  Tree { ..self, extremes: try @extremes.shifted(amount) }
}

// Gives the member at `position` a new value. The tree keeps its shape.
pub fn Forest.set_value(edit self, tree: Tree, position: Position, value: Int) -> Tree {
  @set_leaf(tree, position.path, value)
}

fn Forest.set_leaf(edit self, tree: Tree, path: u64, value: Int) -> Tree {
  match tree.root {
    :leaf(slot) => Tree.of_one(slot, value)
    :branch(id) => {
      side = Side(path & 1)
      changed = @set_leaf(@child(tree, id, side), path >> 1, value)
      @attach(id, side, changed, @child(tree, id, 1 - side))
    }
  }
}

// Removes the member at `position` and frees its slot. Returns none if it was the only one.
pub fn Forest.remove(edit self, tree: Tree, position: Position) -> Tree? {
  rest = try @without_leaf(tree, position.path, position.owner)
  @parent_of(rest.root) = :owner(position.owner)
  rest
}

// The result is as high as `tree`, or one lower. The caller has to set its parent.
fn Forest.without_leaf(edit self, tree: Tree, path: u64, owner: Owner) -> Tree? {
  match tree.root {
    :leaf(slot) => {
      @leaf_parents.release(slot)
      none
    }
    :branch(id) => {
      side = Side(path & 1)
      rest = @without_leaf(@child(tree, id, side), path >> 1, owner)
      sibling = @child(tree, id, 1 - side)
      if rest is some(changed) and sibling.height <= changed.height + 1 {
        return @attach(id, side, changed, sibling)
      }

      // The branch has lost a child or its balance, so what's left of it is joined again.
      @branches.release(id)
      if rest is some(changed) { @join(sibling, changed, owner) } else { sibling }
    }
  }
}

// Returns the slot and the value of each member of a tree, oldest first.
pub fn Forest.members(self, tree: Tree) -> List<(Slot, Int)> {
  var members = List<(Slot, Int)>()
  @collect(tree, edit members)
  members.sort_by_int(((slot, _)) => @births[slot])
  members
}

fn Forest.collect(self, tree: Tree, edit members: List<(Slot, Int)>) {
  match tree.root {
    :leaf(slot) => members.push((slot, tree.extremes.low))
    :branch(id) => {
      @collect(@child(tree, id, 0), edit members)
      @collect(@child(tree, id, 1), edit members)
    }
  }
}

// Joins two trees in as many steps as their heights differ. Leaves have no order, so the shorter
// tree can always go down the taller one's shorter side, and that keeps the balance by itself. The
// result is as high as the taller tree, or one higher. The caller has to set its parent.
fn Forest.join(edit self, a: Tree, b: Tree, owner: Owner) -> Tree {
  (tall, short) = if a.height >= b.height { (a, b) } else { (b, a) }
  if tall.height - short.height <= 1 { return @link(a, b, owner) }

  :branch(id) = tall.root else panic("only a branch has a height")
  [left, right] = @branches.at(id).children
  side: Side = if left.height <= right.height { 0 } else { 1 }
  joined = @join(@child(tall, id, side), short, owner)
  @attach(id, side, joined, @child(tall, id, 1 - side))
}

// Puts two trees under a new branch.
fn Forest.link(edit self, left: Tree, right: Tree, owner: Owner) -> Tree {
  extremes = left.extremes.combined(right.extremes, @births)
  children = [left.as_child(extremes.low), right.as_child(extremes.low)]
  id = @branches.add(Branch { parent: :owner(owner), children })
  @parent_of(left.root) = :branch(id, 0)
  @parent_of(right.root) = :branch(id, 1)
  Tree { root: :branch(id), height: max(left.height, right.height) + 1, extremes }
}

// Puts `changed` on one side of a branch that already has `sibling` on the other.
inline fn Forest.attach(edit self, id: BranchId, side: Side, changed: Tree, sibling: Tree) -> Tree {
  extremes = changed.extremes.combined(sibling.extremes, @births)
  edit children = @branches.at(id).children
  children[side] = changed.as_child(extremes.low)
  children[1 - side] = sibling.as_child(extremes.low)
  @parent_of(changed.root) = :branch(id, side)
  Tree { root: :branch(id), height: max(changed.height, sibling.height) + 1, extremes }
}

// Returns one side of `tree`, whose root is the branch `id`, with its real values.
inline fn Forest.child(self, tree: Tree, id: BranchId, side: Side) -> Tree {
  child = @branches.at(id).children[side]
  extremes = child.offsets.added_to(tree.extremes.low)
  Tree { root: child.root, height: child.height, extremes }
}

fn Tree.of_one(slot: Slot, value: Int) -> Tree {
  Tree { root: :leaf(slot), height: 0, extremes: Extremes.of_one(slot, value) }
}

inline fn Tree.as_child(self, base: Int) -> Child {
  Child { root: @root, height: @height, offsets: @extremes.offsets_from(base) }
}

inline fn Forest.parent_of(self, node: Node) -> edit Parent {
  match node {
    :leaf(slot) => @leaf_parents.at(slot)
    :branch(id) => @branches.at(id).parent
  }
}
