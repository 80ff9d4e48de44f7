// Fetches memory for the pops that are about to come. This only changes how long they take.
//
// A pop from a large tree reads a member's seat, then its bucket, and then that bucket's blocks and
// branch. None of them is in the cache, and each says where the next one is. But a member that has
// just become the best of a large subtree will be popped soon, so those three steps are taken for
// it in advance, a few pops apart.

import ./forest { Forest }
import ./order { End, Slot }
import ./roster { Roster }

// The members that were foreseen most recently. Any of them may have left since.
pub type Lookahead { slots: [Slot; 8] = [0; 8], turn: Int where 0 <= it < 8 = 0 }

pub fn Lookahead.new() -> Lookahead { Lookahead {} }

pub inline fn Lookahead.foresee<K: Key + Copy + Owned>(
  edit self,
  slot: Slot,
  end: End,
  roster: Roster<K>,
  forest: Forest,
) {
  @turn = (@turn + 1) % 8
  @slots[@turn] = slot
  roster.prefetch(slot)
  if roster.bucket_of(@foreseen(pops_ago: 3)) is some(id) { forest.buckets.prefetch(id) }
  if roster.bucket_of(@foreseen(pops_ago: 6)) is some(id) { forest.prefetch_for_pop(id, end) }
}

inline fn Lookahead.foreseen(self, pops_ago: Int) -> Slot { @slots[(@turn + 8 - pops_ago) % 8] }
