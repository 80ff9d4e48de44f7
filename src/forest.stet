// Mergeable heaps with pending offsets, which share their storage.
//
// Each heap is a tournament tree. Its members are the leaves, in no order, and each node knows the
// smallest and the largest member below it, so that one tree serves both ends.
//
// Only the top of a tree has real values. A branch stores its children's extremes as offsets from
// its own smallest value, so moving the top moves every member. An offset is always the distance
// between two present values, so it can't build up and overflow, however long the history is.
//
// The heights of two siblings differ by at most 1. A tree of 2^32 members is therefore at most 45
// high, which bounds each walk up or down.

import ./extremes { Extremes, Offsets, Slot }
import ./pool { Pool }

// The caller's number for a heap, which `locate` gives back.
pub type Owner = u64

type BranchId = u32
type Side = u8 where it <= 1
type Node = leaf(Slot) | branch(BranchId)

// The top of a heap, which its owner keeps. A call that changes the heap returns a new Tree, and
// those that were passed to it mustn't be used again.
pub type Tree { root: Node, height: u8, pub readonly extremes: Extremes }

type Child { root: Node, height: u8, offsets: Offsets }
type Parent = branch(BranchId, Side) | owner(Owner)

// Parents are stored apart from the rest. A walk up a large tree then follows links in a small
// list, and doesn't wait for one branch to arrive from memory before it asks for the next.
pub type Forest {
  leaf_parents: Pool<Parent>,
  births: List<Int>,
  next_birth: Int,
  branch_parents: Pool<Parent>,
  children: List<[Child; 2]>,
}

// Where a member is. `rise` is how far its value is above the smallest in its tree.
pub type Position { pub readonly owner: Owner, rise: u64 }

pub fn Forest.new() -> Forest {
  Forest {
    leaf_parents: Pool.new(),
    births: [],
    next_birth: 0,
    branch_parents: Pool.new(),
    children: [],
  }
}

// Makes a member that's younger than all the others, and returns its slot and a tree of just it.
pub fn Forest.plant(edit self, value: Int, owner: Owner) -> (Slot, Tree) {
  slot = @leaf_parents.add(:owner(owner))
  if slot == @births.size { @births.push(@next_birth) } else { @births[slot] = @next_birth }
  @next_birth += 1
  (slot, Tree.of_one(slot, value))
}

// Returns one tree with the members of both, which belongs to `owner`. Leaves have no order, so the
// shorter tree can always go down the taller one's shorter side, and that keeps the balance.
pub fn Forest.merge(edit self, a: Tree?, b: Tree, owner: Owner) -> Tree {
  (tall, short) = match a {
    some(tree) => if tree.height >= b.height { (tree, b) } else { (b, tree) }
    none => {
      @parent_of(b.root) = :owner(owner)
      return b
    }
  }

  @parent_of(tall.root) = :owner(owner)
  var partner = tall
  while partner.height > short.height + 1 {
    id = partner.branch_id()
    partner = @child(id, @shorter_side(id), partner.extremes.low)
  }

  parent = @parent_of(partner.root)
  @replace(tall, parent, partner.extremes.low, @link(partner, short, parent))
}

pub fn Forest.locate(self, slot: Slot) -> Position {
  var parent = @leaf_parents.at(slot), rise: u64 = 0
  loop {
    match parent {
      :owner(owner) => return Position { owner, rise }
      :branch(id, side) => {
        rise += @children[id][side].offsets.low
        parent = @branch_parents.at(id)
      }
    }
  }
}

pub fn Tree.value_at(self, position: Position) -> Int { Int(i128(@extremes.low) + position.rise) }

// Adds `amount` to every member, or returns none if a value would overflow.
pub fn Tree.shifted(self, amount: Int) -> Tree? {
  Tree { ..self, extremes: try @extremes.shifted(amount) }
}

// Changes the value of a member of `tree`. `before` has to be its present value.
pub fn Forest.set_value(edit self, tree: Tree, slot: Slot, before: Int, after: Int) -> Tree {
  @replace(tree, @leaf_parents.at(slot), before, Tree.of_one(slot, after))
}

// Removes a member of `tree` and frees its slot. `value` has to be its present value. Returns none
// if it was the only member.
pub fn Forest.remove(edit self, tree: Tree, slot: Slot, value: Int) -> Tree? {
  parent = @leaf_parents.release(slot)
  :branch(id, side) = parent else return none

  // Its sibling takes the place of their branch.
  base = @children[id][side].offsets.base_under(value)
  @replace(tree, @branch_parents.release(id), base, @child(id, 1 - side, base))
}

// Returns the slot and the value of each member of a tree, oldest first.
pub fn Forest.members(self, tree: Tree) -> List<(Slot, Int)> {
  var members = List<(Slot, Int)>(), pending: List<Tree> = [tree]
  while pending.pop() is some(next) {
    low = next.extremes.low
    match next.root {
      :leaf(slot) => members.push((slot, low))
      :branch(id) => pending.extend([@child(id, 0, low), @child(id, 1, low)])
    }
  }

  members.sort_by_int(((slot, _)) => @births[slot])
  members
}

// Puts `subtree` under `parent` in `tree`, in place of one whose smallest value was `low`. Then it
// mends the branches above, and returns the new top. The subtree may be 1 lower than the old one.
// It may be 1 higher only if the way down to it never takes a taller side.
fn Forest.replace(edit self, tree: Tree, parent: Parent, low: Int, subtree: Tree) -> Tree {
  var above = parent, old_low = low, changed = subtree
  @parent_of(changed.root) = above
  while above is :branch(id, side) {
    base = @children[id][side].offsets.base_under(old_low)

    // Most changes stop mattering after a level or two.
    if changed == @child(id, side, base) { return tree }

    sibling = @child(id, 1 - side, base)
    above = @branch_parents.at(id)
    old_low = base
    if sibling.height <= changed.height + 1 {
      changed = @store(id, side, changed, sibling)
    } else {
      _ = @branch_parents.release(id)
      changed = @tuck_under(sibling, changed)
      @parent_of(changed.root) = above
    }
  }

  changed
}

// Joins `short` with the shorter side of `tall`, which is 2 higher, and so restores the balance.
fn Forest.tuck_under(edit self, tall: Tree, short: Tree) -> Tree {
  id = tall.branch_id()
  side = @shorter_side(id)
  joined = @link(@child(id, side, tall.extremes.low), short, :branch(id, side))
  @store(id, side, joined, @child(id, 1 - side, tall.extremes.low))
}

// Puts two trees under a new branch.
fn Forest.link(edit self, left: Tree, right: Tree, parent: Parent) -> Tree {
  id = @branch_parents.add(parent)
  @children.grow_to(Int(id) + 1, [left.as_child(left.extremes.low); 2])
  @parent_of(left.root) = :branch(id, 0)
  @parent_of(right.root) = :branch(id, 1)
  @store(id, 0, left, right)
}

// Records a branch's two children, with `child` on the given side, and returns the branch's tree.
inline fn Forest.store(edit self, id: BranchId, side: Side, child: Tree, sibling: Tree) -> Tree {
  extremes = child.extremes.combined(sibling.extremes, @births)
  edit children = @children[id]
  children[side] = child.as_child(extremes.low)
  children[1 - side] = sibling.as_child(extremes.low)
  Tree { root: :branch(id), height: max(child.height, sibling.height) + 1, extremes }
}

// Returns one side of a branch with its real values, given the branch's smallest value.
inline fn Forest.child(self, id: BranchId, side: Side, base: Int) -> Tree {
  child = @children[id][side]
  Tree { root: child.root, height: child.height, extremes: child.offsets.added_to(base) }
}

inline fn Forest.shorter_side(self, id: BranchId) -> Side {
  Side(Int(@children[id][1].height < @children[id][0].height))
}

inline fn Forest.parent_of(self, node: Node) -> edit Parent {
  match node {
    :leaf(slot) => @leaf_parents.at(slot)
    :branch(id) => @branch_parents.at(id)
  }
}

fn Tree.of_one(slot: Slot, value: Int) -> Tree {
  Tree { root: :leaf(slot), height: 0, extremes: Extremes.of_one(slot, value) }
}

inline fn Tree.as_child(self, base: Int) -> Child {
  Child { root: @root, height: @height, offsets: @extremes.offsets_from(base) }
}

inline fn Tree.branch_id(self) -> BranchId {
  :branch(id) = @root else panic("only a branch has a height")
  id
}
