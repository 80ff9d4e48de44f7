// Blocks of eight entries, and a search for the best entry in a few of them that has no branches.

import ./order {
  End, Entry, Offset, Tag, Tagged, added_to, is_as_good, new_tag, offset_from, rank, renumbered,
}

pub const width = 8

// Each array is one cache line, and one vector with AVX-512. A Block doesn't know its base, or
// which of its lanes are in use.
pub type Block { pub offsets: [Offset; width] = [0; width], pub tags: [Tag; width] = [0; width] }

pub inline fn Block.get(self, lane: Int, base: Offset) -> Entry {
  Entry { value: added_to(base, @offsets[lane]), tag: @tags[lane] }
}

pub inline fn Block.set(edit self, lane: Int, base: Offset, entry: Entry) {
  @offsets[lane] = offset_from(base, entry.value)
  @tags[lane] = entry.tag
}

pub Block is Tagged {
  fn renumbered(self, tags: [Tag]) -> Block {
    claim result.offsets == @offsets
    claim every lane in 0..width { result.tags[lane] == new_tag(@tags[lane], tags) }
    claim never panics

    var block = self
    for edit tag in block.tags { tag = renumbered(tag, tags) }
    block
  }
}

pub spec fn Block.is_listed(self, tags: [Tag]) -> Bool {
  every lane in 0..width { tags.has(@tags[lane]) }
}

// Returns the entry that's nearest to `end` in the chosen blocks, and the oldest if there's a tie.
// `used` has a bit for each of their lanes, and the others are ignored. If no bit is set, any
// member is better than the result. Call it from a `simd fn`.
pub inline fn best_in<n>(
  blocks: [Block],
  chosen: [u32; n],
  used: u32,
  base: Offset,
  end: End,
) -> Entry {
  require n <= 4
  claim every at in 0..n * width {
    if has_bit32(used, at) {
      is_as_good(result, entry_among(blocks, chosen, at, base), end)
    }
  }

  claim result == Entry { value: rank(Int.max_value(), end), tag: Tag.max_value() }
    or any at in 0..n * width {
      has_bit32(used, at) and result == entry_among(blocks, chosen, at, base)
    }

  var ranks = [[0; width]; n], least = [Int.max_value(); width]
  for row in 0..n {
    block = blocks[chosen[row]]
    bits = u64(used >> (width * row))
    for k in 0..width { ranks[row][k] = rank(added_to(base, block.offsets[k]), end) }
    for k in 0..width {
      least[k] = if bits & (u64(1) << k) != 0 { min(least[k], ranks[row][k]) } else { least[k] }
    }
  }

  prove every at in 0..n * width {
    ranks[at / width][at % width] == rank(entry_among(blocks, chosen, at, base).value, end)
  }

  prove every k in 0..width {
    least[k] == Int.max_value() or any row in 0..n {
      has_bit32(used, row * width + k) and ranks[row][k] == least[k]
    }
  }

  var best = Int.max_value()
  for k in 0..width { best = min(best, least[k]) }

  prove best == Int.max_value() or any at in 0..n * width {
    has_bit32(used, at) and ranks[at / width][at % width] == best
  }

  var oldest = [Tag.max_value(); width]
  for row in 0..n {
    block = blocks[chosen[row]]
    bits = u64(used >> (width * row))
    for k in 0..width {
      is_tied = (bits & (u64(1) << k) != 0) & (ranks[row][k] == best)
      oldest[k] = if is_tied { min(oldest[k], block.tags[k]) } else { oldest[k] }
    }
  }

  prove every k in 0..width {
    oldest[k] == Tag.max_value() or any row in 0..n {
      has_bit32(used, row * width + k)
        and ranks[row][k] == best
        and oldest[k] == entry_among(blocks, chosen, row * width + k, base).tag
    }
  }

  var tag = Tag.max_value()
  for k in 0..width { tag = min(tag, oldest[k]) }
  Entry { value: rank(best, end), tag }
}

// The entry at a position in the chosen blocks, when they're laid end to end.
pub spec fn entry_among(blocks: [Block], chosen: [u32], at: Int, base: Offset) -> Entry {
  require 0 <= at < chosen.size * width

  (blocks.get(chosen[at / width]) else Block {}).get(at % width, base)
}
