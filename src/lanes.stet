// A branch's children, and for each end, the best member under each of them.

import ./block { Block, best_in, entry_among, width }
import ./buckets { Lane, fanout }
import ./order { End, Entry, Offset, Tag, Tagged, added_to, better, fits, high, is_as_good, low }

pub type Ends = [[Block; fanout / width]; 2]

// It doesn't know its base, or how many of its lanes are in use.
pub data Lanes {
  ends: Ends = [[Block {}; fanout / width]; 2],
  children: [u32; fanout] = [0; fanout],
}

pub spec fn entry_in(ends: Ends, end: End, lane: Lane, base: Offset) -> Entry {
  opaque

  ends[end][lane / width].get(lane % width, base)
}

// Whether this is the best of the first `count` lanes at one end.
pub spec fn is_best(best: Entry, ends: Ends, count: Int, end: End, base: Offset) -> Bool {
  opaque

  (every lane: Lane {
    if lane < count { is_as_good(best, entry_in(ends, end, lane, base), end) }
  }) and any lane: Lane { lane < count and best == entry_in(ends, end, lane, base) }
}

pub inline fn Lanes.get(self, end: End, lane: Lane, base: Offset) -> Entry {
  claim result == entry_in(@ends, end, lane, base)

  @ends[end][lane / width].get(lane % width, base)
}

pub inline fn Lanes.set(edit self, end: End, lane: Lane, base: Offset, entry: Entry) {
  claim is_set(@ends, old @ends, end, lane, base, entry)

  @ends[end][lane / width].set(lane % width, base, entry)
}

pub spec fn is_set(
  ends: Ends,
  before: Ends,
  end: End,
  lane: Lane,
  base: Offset,
  entry: Entry,
) -> Bool {
  every side: End {
    every other: Lane {
      entry_in(ends, side, other, base)
        == if side == end and other == lane { entry } else { entry_in(before, side, other, base) }
    }
  }
}

// Call it from a `simd fn`.
internal inline fn Lanes.best(self, count: u8, end: End, base: Offset) -> Entry {
  proved require 1 <= count <= fanout
  claim is_best(result, @ends, count, end, base)

  proof lanes_are_entries(@ends, end, base)
  best_in(@ends[end], [u32(0), 1], first_lanes(count), base, end)
}

// Returns what would be the best if one lane had `entry`. The search leaves out that lane, so it
// doesn't have to wait for `entry`. Call it from a `simd fn`.
internal inline fn Lanes.best_with(
  self,
  count: u8,
  end: End,
  lane: Lane,
  base: Offset,
  entry: Entry,
) -> Entry {
  proved require lane < count <= fanout
  claim is_as_good(result, entry, end)
  claim every other: Lane {
    if other < count and other != lane {
      is_as_good(result, entry_in(@ends, end, other, base), end)
    }
  }

  claim result == entry or any other: Lane {
    other < count and other != lane and result == entry_in(@ends, end, other, base)
  }

  proof lanes_are_entries(@ends, end, base)
  others = first_lanes(count) & ~(u32(1) << lane)
  better(entry, best_in(@ends[end], [u32(0), 1], others, base, end), end)
}

pub inline fn Lanes.prefetch(self, end: End) {
  for row in 0..fanout / width { @ends[end].prefetch(row) }
}

// Renumbers every tag, even in lanes that aren't in use.
pub Lanes is Tagged {
  fn renumbered(self, tags: [Tag]) -> Lanes {
    claim is_renumbered(result.ends, @ends, tags) and result.children == @children
    claim never panics

    var lanes = self
    for end in low..=high {
      for row in 0..fanout / width { lanes.ends[end][row] = @ends[end][row].renumbered(tags) }
    }

    lanes
  }
}

pub spec fn is_renumbered(ends: Ends, before: Ends, tags: [Tag]) -> Bool {
  every end: End {
    every lane: Lane {
      every base: Offset {
        entry_in(ends, end, lane, base) == entry_in(before, end, lane, base).renumbered(tags)
      }
    }
  }
}

inline fn first_lanes(count: u8) -> u32 {
  claim every at in 0..fanout { has_bit32(result, at) == (at < count) }

  (u32(1) << count) - 1
}

proof fn lanes_are_entries(ends: Ends, end: End, base: Offset) {
  require fits(base)

  claim every at in 0..fanout {
    entry_among(ends[end], [u32(0), 1], at, base) == entry_in(ends, end, Lane(at), base)
  }

  claim every lane: Lane {
    entry_among(ends[end], [u32(0), 1], lane, base) == entry_in(ends, end, lane, base)
  }
}

// Each lane follows its branch's base.
pub proof fn lanes_follow_their_base(
  ends: Ends,
  end: End,
  lane: Lane,
  base: Offset,
  amount: Offset,
) {
  require fits(base), fits(amount)

  claim entry_in(ends, end, lane, added_to(base, amount))
    == entry_in(ends, end, lane, base).shifted(amount)
}

// The best lane stays the best, if every lane in use has room to move.
pub proof fn the_best_follows_its_base(
  best: Entry,
  ends: Ends,
  count: Int,
  end: End,
  base: Offset,
  amount: Offset,
) {
  require fits(base), fits(amount), is_best(best, ends, count, end, base)
  require every lane: Lane {
    if lane < count { fits(entry_in(ends, end, lane, base).value + amount) }
  }

  claim is_best(best.shifted(amount), ends, count, end, added_to(base, amount))
}

pub proof fn the_best_survives_renumbering(
  best: Entry,
  ends: Ends,
  before: Ends,
  count: Int,
  end: End,
  base: Offset,
  tags: [Tag],
) {
  require fits(base), is_best(best, before, count, end, base), is_renumbered(ends, before, tags)
  require tags.is_sorted(), tags.size < 1 << 32, tags.has(best.tag)

  claim is_best(best.renumbered(tags), ends, count, end, base)
}
