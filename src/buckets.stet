// Buckets of up to 32 members in no order, which know their smallest and their largest.
//
// A small group is one bucket, and a larger one is a tree whose leaves are buckets. A bucket keeps
// its members in blocks, which it takes as it needs them, and a member stays in its cell until the
// bucket is poured into another.

import ./block { Block, best_in, width }
import ./order { End, Entry, Offset, Slot, Tag, added_to, high, low, offset_from, rank, slot_in }
import ./pool { Pool }

pub const capacity = 32
pub const fanout = 16

pub type BucketId = u32
pub type Cell = u8 where it < capacity
pub type BranchId = u32
pub type Lane = u8 where it < fanout

// Where a member is. It repeats the offset in that cell, so that reading a value needs no block.
pub data Place { offset: Offset, bucket: BucketId, cell: Cell }

pub type Role =
  | alone           // It's a whole group.
  | head(BranchId)  // It stands for the tree with this root. It has the tree's ends, and no cells.
  | leaf(BranchId, Lane)

// This is one cache line.
pub type Bucket {
  // A leaf's base is this plus its branch's. For any other bucket, this is the base.
  pub offset: Offset = 0,
  pub role: Role = :alone,
  ends: [Offset; 2] = [0; 2],
  lowest: Slot = 0,
  highest: Slot = 0,
  // A bit for each cell. A block belongs to the bucket only while one of its cells is in use.
  used: u32 = 0,
  blocks: [u32; capacity / width] = [0; capacity / width],
  // It's odd while the bucket is a group, and never has the same odd value twice.
  pub readonly generation: u32 = 0,
}

pub inline fn Bucket.size(self) -> Size { @used.count_ones() }

pub inline fn Bucket.has_cells(self) -> Bool { @used != 0 }

pub inline fn Bucket.is_full(self) -> Bool { @used == u32.max_value() }

pub inline fn Bucket.is_empty_group(self) -> Bool { (@used == 0) & (@role is :alone) }

pub inline fn Bucket.has_room_for(self, other: Bucket) -> Bool {
  @size() + other.size() <= capacity
}

pub inline fn Bucket.value_at(self, end: End, base: Offset) -> Int { added_to(base, @ends[end]) }

pub inline fn Bucket.slot_at(self, end: End) -> Slot {
  if end == low { @lowest } else { @highest }
}

// Whether a member with this value would be at the end, or would tie with the one that is.
pub inline fn Bucket.is_reached_by(self, value: Int, end: End, base: Offset) -> Bool {
  rank(value, end) <= rank(@value_at(end, base), end)
}

pub inline fn Bucket.set_end(edit self, end: End, base: Offset, entry: Entry) {
  @ends[end] = offset_from(base, entry.value)
  if end == low { @lowest = slot_in(entry.tag) } else { @highest = slot_in(entry.tag) }
}

inline fn Bucket.owns_block_of(self, cell: Cell) -> Bool { u8.wrap(@used >> (cell & 24)) != 0 }

pub type Buckets { pool: Pool<Bucket>, blocks: Pool<Block> }

pub fn Buckets.new() -> Buckets { Buckets { pool: Pool.new(), blocks: Pool.new() } }

pub inline fn Buckets.at(self, id: BucketId) -> edit Bucket { @pool.at(id) }

pub inline fn Buckets.has(self, id: BucketId, generation: u32) -> Bool {
  @pool.items.get(id) is some(bucket) and bucket.generation == generation
}

pub inline fn Buckets.prefetch(self, id: BucketId) { @pool.items.prefetch(id) }

pub inline fn Buckets.prefetch_cells(self, id: BucketId) {
  for block in @pool.at(id).blocks { @blocks.items.prefetch(block) }
}

// Adds an empty bucket that's alone.
pub inline fn Buckets.add(edit self) -> BucketId {
  id = @pool.reuse() else @pool.extend(Bucket {})
  edit bucket = @pool.at(id)
  bucket = Bucket { generation: bucket.generation + 1 }
  id
}

// Makes `has` false for each generation that the bucket has had.
pub inline fn Buckets.retire(edit self, id: BucketId) {
  edit generation = @pool.at(id).generation
  generation += generation & 1
}

// The bucket has to be empty. One that has run out of generations is never used again.
pub inline fn Buckets.release(edit self, id: BucketId) {
  @retire(id)
  if @pool.at(id).generation < u32.max_value() - 1 { _ = @pool.release(id) }
}

// Exchanges all but the generations. The caller has to tell the members where they are now.
pub fn Buckets.exchange(edit self, a: BucketId, b: BucketId) {
  (first, second) = (@pool.at(a), @pool.at(b))
  @pool.at(a) = Bucket { ..second, generation: first.generation }
  @pool.at(b) = Bucket { ..first, generation: second.generation }
}

// Adds a member that's younger than all the others, to a bucket that isn't full.
pub inline fn Buckets.insert(edit self, id: BucketId, base: Offset, entry: Entry) -> Place {
  place = @fill_cell(id, base, entry)
  edit bucket = @pool.at(id)
  (lowest, highest) = (bucket.value_at(low, base), bucket.value_at(high, base))
  slot = slot_in(entry.tag)
  bucket.ends[low] = offset_from(base, min(lowest, entry.value))
  bucket.ends[high] = offset_from(base, max(highest, entry.value))
  bucket.lowest = if entry.value < lowest { slot } else { bucket.lowest }
  bucket.highest = if entry.value > highest { slot } else { bucket.highest }
  place
}

// Changes a member's value. The caller has to rescan any end that this may affect.
pub inline fn Buckets.set_offset(edit self, place: Place) {
  block = @pool.at(place.bucket).blocks[place.cell / width]
  @blocks.at(block).offsets.prefetch(place.cell % width)
  @blocks.at(block).offsets[place.cell % width] = place.offset
}

// Removes a member. If any are left, the caller has to rescan each end that it was at.
pub inline fn Buckets.remove(edit self, place: Place) {
  edit bucket = @pool.at(place.bucket)
  bucket.used &= ~(u32(1) << place.cell)
  if not bucket.owns_block_of(place.cell) {
    // A search still reads a block that isn't owned, so it's given one that's usually in the cache.
    _ = @blocks.release(replace(edit bucket.blocks[place.cell / width], 0))
  }
}

// Finds and records the member at one end of a bucket that has cells. Call it from a `simd fn`.
pub inline fn Buckets.rescan(edit self, id: BucketId, base: Offset, end: End) -> Entry {
  edit bucket = @pool.at(id)
  best = best_in(@blocks.items, bucket.blocks, bucket.used, base, end)
  bucket.set_end(end, base, best)
  best
}

// Moves all of the members of a bucket that's alone into one that has room for them. The caller has
// to rescan the ends.
pub inline fn Buckets.pour(
  edit self,
  source: BucketId,
  target: BucketId,
  base: Offset,
  moved: fn(Slot, Place),
) {
  from = copy @pool.at(source)
  var left = from.used
  while left != 0 {
    entry = @entry_in(from, Cell(left.trailing_zeros()), from.offset)
    moved(slot_in(entry.tag), @fill_cell(target, base, entry))
    left &= left - 1
  }

  for row, block in from.blocks {
    if from.owns_block_of(Cell(row * width)) { _ = @blocks.release(block) }
  }

  @pool.at(source).used = 0
}

pub inline fn Buckets.each_member(self, id: BucketId, base: Offset, visit: fn(Entry, Place)) {
  bucket = @pool.at(id)
  var left = bucket.used
  while left != 0 {
    cell = Cell(left.trailing_zeros())
    entry = @entry_in(bucket, cell, base)
    visit(entry, Place { offset: offset_from(base, entry.value), bucket: id, cell })
    left &= left - 1
  }
}

// Returns the tag of every member of every bucket.
pub fn Buckets.tags(self) -> List<Tag> {
  var tags = List<Tag>()
  for id in 0..@pool.items.size {
    @each_member(BucketId(id), 0, (entry, _) => tags.push(entry.tag))
  }

  tags
}

// Changes every tag, even in cells that aren't in use. The order and the slots have to be kept.
pub fn Buckets.retag(edit self, change: fn(Tag) -> Tag) {
  for id in 0..@blocks.items.size { @blocks.at(u32(id)).retag(change) }
}

inline fn Buckets.entry_in(self, bucket: Bucket, cell: Cell, base: Offset) -> Entry {
  @blocks.at(bucket.blocks[cell / width]).get(cell % width, base)
}

inline fn Buckets.fill_cell(edit self, id: BucketId, base: Offset, entry: Entry) -> Place {
  edit bucket = @pool.at(id)
  cell = Cell((~bucket.used).trailing_zeros())
  if not bucket.owns_block_of(cell) {
    bucket.blocks[cell / width] = take_block(edit @blocks)
    if not bucket.has_cells() {
      for end in low..=high { bucket.set_end(end, base, entry) }
    }
  }

  bucket.used |= u32(1) << cell
  @blocks.items.prefetch(bucket.blocks[cell / width])
  @blocks.at(bucket.blocks[cell / width]).set(cell % width, base, entry)
  Place { offset: offset_from(base, entry.value), bucket: id, cell }
}

fn take_block(edit blocks: Pool<Block>) -> u32 { blocks.reuse() else blocks.extend(Block {}) }
