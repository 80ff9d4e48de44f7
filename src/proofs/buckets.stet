// What always holds of the buckets, and the lemmas about their masks.

part of buckets

data Owner { bucket: BucketId, row: Int }

const new_link = Link { role: :alone, offset: 0, ends: [Extreme { slot: 0, value: 0 }; 2] }
const no_contents = Contents { has_cells: false, ends: [none, none] }

spec fn Bucket.link(self) -> Link {
  Link { role: @role, offset: @offset, ends: [@shown(low), @shown(high)] }
}

// Each bucket agrees with what the proofs remember of it.
spec fn is_described(
  bucket: Bucket,
  home: Home,
  link: Link,
  contents: Contents,
  generation: Int,
) -> Bool {
  bucket.offset == link.offset
    and bucket.role == link.role
    and bucket.generation == generation
    and (bucket.used != 0) == contents.has_cells
    and match home.kind {
      :unused => bucket.used == 0 and generation % 2 == 0
      :alone => bucket.role is :alone and bucket.offset == home.base
      :head => bucket.role is :head(_)
        and bucket.offset == home.base
        and bucket.used == 0
        and link.ends[low] == bucket.shown(low)
        and link.ends[high] == bucket.shown(high)
      :leaf => true
    }
}

spec fn Bucket.shown(self, end: End) -> Extreme {
  Extreme { slot: @slot_at(end), value: @value_at(end, @offset) }
}

// No two buckets share a block, and none has one that the pool could give out.
spec fn are_blocks_owned(buckets: [Bucket], taken: Table<Bool>, owners: Table<Owner>) -> Bool {
  opaque

  every id in 0..buckets.size {
    every row in 0..4 {
      if has_row(buckets[id].used, row) {
        taken.at(buckets[id].blocks[row])
          and owners.at(buckets[id].blocks[row]).bucket == id
          and owners.at(buckets[id].blocks[row]).row == row
      }
    }
  }
}

spec fn offset_in(bucket: Bucket, blocks: [Block], cell: Cell) -> Offset {
  (blocks.get(bucket.blocks[cell / width]) else Block {}).offsets[cell % width]
}

spec fn tag_in(bucket: Bucket, blocks: [Block], cell: Cell) -> Tag {
  (blocks.get(bucket.blocks[cell / width]) else Block {}).tags[cell % width]
}

// Each member is in the cell that its place says.
spec fn are_rows_stored(buckets: [Bucket], blocks: [Block], rows: Rows, places: Places) -> Bool {
  opaque

  every slot: Slot {
    if places.at(slot) is some(place) {
      place.bucket < buckets.size
        and has_cell(buckets[place.bucket].used, place.cell)
        and offset_in(buckets[place.bucket], blocks, place.cell) == place.offset
        and rows.at(slot) is some(row)
        and tag_in(buckets[place.bucket], blocks, place.cell) == row.entry.tag
    }
  }
}

// Each cell that's in use is the place of the member whose tag it has.
spec fn are_cells_members(buckets: [Bucket], blocks: [Block], places: Places) -> Bool {
  opaque

  every id in 0..buckets.size {
    every cell: Cell {
      if has_cell(buckets[id].used, cell) {
        places.at(slot_in(tag_in(buckets[id], blocks, cell))) is some(place)
          and place.bucket == id
          and place.cell == cell
      }
    }
  }
}

// A member's value is its bucket's base plus its offset, and its group is its bucket's.
pub spec fn is_housed(
  slot: Slot,
  row: Row?,
  place: Place?,
  homes: Table<Home>,
  contents: Table<Contents>,
) -> Bool {
  match (row, place) {
    (some(member), some(its)) => slot_in(member.entry.tag) == slot
      and member.head == homes.at(its.bucket).head
      and member.entry.value == added_to(homes.at(its.bucket).base, its.offset)
      and contents.at(its.bucket).has_cells
    (none, none) => true
    else => false
  }
}

// An end that's said to be known is one of the bucket's members, and is what the bucket shows.
spec fn are_ends_shown(buckets: [Bucket], contents: Table<Contents>, places: Places) -> Bool {
  opaque

  every id: BucketId {
    every end: End {
      if contents.at(id).ends[end] is some(slot) {
        id < buckets.size
          and buckets[id].slot_at(end) == slot
          and places.at(slot) is some(place)
          and place.bucket == id
          and place.offset == buckets[id].ends[end]
      }
    }
  }
}

// No member is better than a known end of its bucket.
spec fn are_ends_best(rows: Rows, places: Places, contents: Table<Contents>) -> Bool {
  opaque

  every slot: Slot {
    every end: End {
      if places.at(slot) is some(place) and contents.at(place.bucket).ends[end] is some(best) {
        is_as_good(entry_at(rows, best), entry_at(rows, slot), end)
      }
    }
  }
}

spec fn has_cell(mask: u32, cell: Int) -> Bool {
  opaque

  has_bit32(mask, cell)
}

// Whether any cell of one block is in use.
spec fn has_row(mask: u32, row: Int) -> Bool {
  opaque

  0 <= row < 4 and (mask >> (8 * row)) & 255 != 0
}

proof fn cells_are_in_rows(mask: u32, cell: Cell) {
  about has_cell(mask, cell)

  claim if has_cell(mask, cell) { has_row(mask, cell / width) and mask != 0 }
}

proof fn nothing_has_no_rows() {
  claim every row in 0..4 { not has_row(0, row) }
}

proof fn setting_a_cell(mask: u32, cell: Cell, after: u32) {
  require after == mask | (u32(1) << cell)

  claim every other: Cell {
    has_cell(after, other) == (other == cell or has_cell(mask, other))
  }

  claim every row in 0..4 {
    has_row(after, row) == (row == cell / width or has_row(mask, row))
  }

  claim after != 0
}

proof fn clearing_a_cell(mask: u32, cell: Cell, after: u32) {
  require after == mask & ~(u32(1) << cell)

  claim every other: Cell {
    has_cell(after, other) == (other != cell and has_cell(mask, other))
  }

  claim every row in 0..4 {
    if has_row(after, row) { has_row(mask, row) }
  }
}

proof fn the_first_cell(mask: u32) {
  require mask != 0

  spec first = mask.trailing_zeros()
  spec rest = mask & (mask - 1)
  claim first < capacity and has_cell(mask, first) and rest < mask
  claim every cell: Cell {
    has_cell(rest, cell) == (cell != first and has_cell(mask, cell))
  }

  claim rest.count_ones() == mask.count_ones() - 1
}

spec fn is_within(part: u32, mask: u32) -> Bool {
  every cell: Cell {
    if has_cell(part, cell) { has_cell(mask, cell) }
  }
}

// Whether a loop over a bucket's cells has been past this member, when these cells are left.
spec fn Buckets.is_done(self, id: BucketId, slot: Slot, left: u32) -> Bool {
  @places.at(slot) is some(place) and place.bucket == id and not has_cell(left, place.cell)
}

// The member in a cell that's in use.
spec fn Buckets.slot_in_cell(self, id: BucketId, cell: Cell) -> Slot {
  slot_in(tag_in(@pool.items.get(id) else Bucket {}, @blocks.items, cell))
}

// The cells that are in use and the members whose place is in this bucket are the same.
proof fn cells_are_members(buckets: Buckets, id: BucketId) {
  require id < buckets.pool.items.size

  spec bucket = buckets.pool.items[id]
  claim every cell: Cell {
    if has_cell(bucket.used, cell) {
      buckets.places.at(buckets.slot_in_cell(id, cell))
        == Place { offset: offset_in(bucket, buckets.blocks.items, cell), bucket: id, cell }
    }
  }

  claim every slot: Slot {
    if buckets.places.at(slot) is some(place) and place.bucket == id {
      has_cell(bucket.used, place.cell)
        and buckets.slot_in_cell(id, place.cell) == slot
        and tag_in(bucket, buckets.blocks.items, place.cell) == entry_at(buckets.rows, slot).tag
    }
  }
}

// What `best_in` finds in a bucket's cells is the best of its members.
proof fn the_best_cell_is_the_best_member(
  buckets: Buckets,
  id: BucketId,
  base: Offset,
  end: End,
  best: Entry,
) {
  spec bucket = buckets.bucket(id)
  spec blocks = buckets.blocks.items

  require buckets.has_base(id, base), bucket.used != 0
  require every at in 0..capacity {
    if has_bit32(bucket.used, at) {
      is_as_good(best, entry_among(blocks, bucket.blocks, at, base), end)
    }
  }

  require best == Entry { value: rank(Int.max_value(), end), tag: Tag.max_value() }
    or any at in 0..capacity {
      has_bit32(bucket.used, at) and best == entry_among(blocks, bucket.blocks, at, base)
    }

  claim buckets.holds(id, slot_in(best.tag)) and best == entry_at(buckets.rows, slot_in(best.tag))
  claim every slot: Slot {
    if buckets.holds(id, slot) { is_as_good(best, entry_at(buckets.rows, slot), end) }
  } by {
    if buckets.places.at(slot) is some(place) {
      a_cell_has_its_member(buckets, id, base, place.cell)
    }
  }

  // Every member is in a cell that was searched.
  cells_are_members(buckets, id)

  // Some cell is in use. If the best is the worst entry that there could be, that cell has it too.
  the_first_cell(bucket.used)
  a_cell_has_its_member(buckets, id, base, Cell(bucket.used.trailing_zeros()))
  prove every at in 0..capacity {
    if has_bit32(bucket.used, at) and best == entry_among(blocks, bucket.blocks, at, base) {
      buckets.holds(id, slot_in(best.tag)) and best == entry_at(buckets.rows, slot_in(best.tag))
    }
  } by {
    a_cell_has_its_member(buckets, id, base, Cell(at))
  }
}

proof fn a_cell_has_its_member(buckets: Buckets, id: BucketId, base: Offset, cell: Cell) {
  require buckets.has_base(id, base)

  spec bucket = buckets.bucket(id)
  spec entry = entry_among(buckets.blocks.items, bucket.blocks, cell, base)
  spec slot = buckets.slot_in_cell(id, cell)
  claim has_cell(bucket.used, cell) == has_bit32(bucket.used, cell)
  claim if has_cell(bucket.used, cell) {
    slot_in(entry.tag) == slot and buckets.holds(id, slot) and entry == entry_at(buckets.rows, slot)
  }

  // The cell is the place of the member whose tag it has.
  cells_are_members(buckets, id)
}

// The sum of the values in some cells.
spec fn Buckets.total_in(self, id: BucketId, mask: u32) -> Int {
  decreases mask

  if mask == 0 { return 0 }
  proof the_first_cell(mask)
  entry_at(@rows, @slot_in_cell(id, Cell(mask.trailing_zeros()))).value
    + @total_in(id, mask & (mask - 1))
}

// If a group's rows are just the members in some cells, adding up either gives the same.
proof fn cells_add_up(buckets: Buckets, id: BucketId, mask: u32, rows: Rows) {
  require every cell: Cell {
    if has_cell(mask, cell) {
      is_in(rows.at(buckets.slot_in_cell(id, cell)), id)
        and buckets.places.at(buckets.slot_in_cell(id, cell))?.cell == cell
    }
  }

  require every slot: Slot {
    if is_in(rows.at(slot), id) {
      rows.at(slot) == buckets.rows.at(slot)
        and buckets.places.at(slot) is some(place)
        and has_cell(mask, place.cell)
        and buckets.slot_in_cell(id, place.cell) == slot
    }
  }

  decreases mask
  claim size_of(rows, id) == mask.count_ones() and total_of(rows, id) == buckets.total_in(id, mask)

  if mask != 0 {
    the_first_cell(mask)
    spec slot = buckets.slot_in_cell(id, Cell(mask.trailing_zeros()))
    one_row_changes(rows, slot, none)
    cells_add_up(buckets, id, mask & (mask - 1), rows.set(slot, none))
  }
}

// A bucket's known ends are its best members, and are what it shows.
pub proof fn ends_are_best(buckets: Buckets, id: BucketId) {
  claim every end: End {
    if buckets.contents.at(id).ends[end] is some(best) {
      buckets.holds(id, best)
        and buckets.bucket(id).slot_at(end) == best
        and buckets.bucket(id).value_at(end, buckets.homes.at(id).base)
          == entry_at(buckets.rows, best).value
        and every slot: Slot {
          if buckets.holds(id, slot) {
            is_as_good(entry_at(buckets.rows, best), entry_at(buckets.rows, slot), end)
          }
        }
    }
  }
}

// A member isn't the end of any bucket but its own.
pub proof fn other_ends_are_elsewhere(buckets: Buckets, slot: Slot, id: BucketId) {
  require buckets.places.at(slot) is none or buckets.holds(id, slot)

  claim every other: BucketId {
    other == id
      or (buckets.contents.at(other).ends[low] != slot
        and buckets.contents.at(other).ends[high] != slot)
  }
}

spec fn is_ceiling(spent: Int, generation: Int) -> Bool { spent % 2 == 0 and generation <= spent }

// The pool has at most given out more positions, and any new ones have empty buckets.
spec fn has_taken(pool: Pool<Bucket>, before: Pool<Bucket>) -> Bool {
  pool.items.size >= before.items.size
    and (every id in 0..pool.items.size { pool.items[id] == (before.items.get(id) else Bucket {}) })
    and every id: BucketId { pool.taken.at(id) or not before.taken.at(id) }
}

proof fn blocks_have_every_member(buckets: Buckets, tags: [Tag]) {
  require every block in buckets.blocks.items { block.is_listed(tags) }

  claim are_listed(tags, buckets.rows)
}
