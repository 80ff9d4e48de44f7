// Buckets of up to 32 members in no order, which know their smallest and their largest.
//
// A small group is one bucket, and a larger one is a tree whose leaves are buckets. A bucket keeps
// its members in blocks, which it takes as it needs them, and a member stays in its cell until the
// bucket is poured into another.

part proofs/buckets

import ./block { Block, best_in, entry_among, width }
import ./bucket_facts {
  Contents, Extreme, Home, Kind, Link, Places, exchanged, is_retired, other_of, shown,
}
import ./journal { saved_items_are_stored }
import ./order {
  End, Entry, Offset, Slot, Tag, added_to, high, is_as_good, low, new_tag, offset_from, rank,
  renumbering_keeps_order, slot_in,
}
import ./pool { Pool }
import ./roster { Roster }
import ./rows {
  Row, Rows, are_listed, are_members, can_shift, entry_at, has_nobody_twice, is_in, is_listed,
  merged, one_row_changes, renumbered_row, shifted, size_of, total_of,
}
import ./table { Table }

pub const capacity = 32
pub const fanout = 16

pub type BucketId = u32
pub type Cell = u8 where it < capacity
pub type BranchId = u32
pub type Lane = u8 where it < fanout

// Where a member is. It repeats the offset in that cell, so that reading a value needs no block.
pub data Place { offset: Offset, bucket: BucketId, cell: Cell }

pub type Role =
  | alone           // It's a whole group.
  | head(BranchId)  // It stands for the tree with this root. It has the tree's ends, and no cells.
  | leaf(BranchId, Lane)

// This is one cache line.
pub type Bucket {
  // A leaf's base is this plus its branch's. For any other bucket, this is the base.
  pub readonly offset: Offset = 0,
  pub readonly role: Role = :alone,
  ends: [Offset; 2] = [0; 2],
  lowest: Slot = 0,
  highest: Slot = 0,
  // A bit for each cell. A block belongs to the bucket only while one of its cells is in use.
  used: u32 = 0,
  blocks: [u32; capacity / width] = [0; capacity / width],
  // It's odd while the bucket is a group, and no two of its groups have the same one.
  pub readonly generation: u32 = 0,
}

pub inline fn Bucket.size(self) -> Size { @used.count_ones() }

pub inline fn Bucket.has_cells(self) -> Bool { @used != 0 }

pub inline fn Bucket.is_full(self) -> Bool { @used == u32.max_value() }

pub inline fn Bucket.is_empty_group(self) -> Bool { (@used == 0) & (@role is :alone) }

pub inline fn Bucket.has_room_for(self, other: Bucket) -> Bool {
  claim result == (@used.count_ones() + other.used.count_ones() <= capacity)
  claim result or (@has_cells() and other.has_cells())

  @size() + other.size() <= capacity
}

pub inline fn Bucket.value_at(self, end: End, base: Offset) -> Int { added_to(base, @ends[end]) }

pub inline fn Bucket.slot_at(self, end: End) -> Slot {
  if end == low { @lowest } else { @highest }
}

// Whether a member with this value would be at the end, or would tie with the one that is.
pub inline fn Bucket.is_reached_by(self, value: Int, end: End, base: Offset) -> Bool {
  rank(value, end) <= rank(@value_at(end, base), end)
}

// Whether pouring this bucket, which is alone, into another may change that one's end.
pub inline fn Bucket.may_pass(self, other: Bucket, end: End, base: Offset) -> Bool {
  @has_cells()
    and (not other.has_cells() or other.is_reached_by(@value_at(end, @offset), end, base))
}

inline fn Bucket.set_end(edit self, end: End, base: Offset, entry: Entry) {
  @ends[end] = offset_from(base, entry.value)
  if end == low { @lowest = slot_in(entry.tag) } else { @highest = slot_in(entry.tag) }
}

inline fn Bucket.owns_block_of(self, cell: Cell) -> Bool {
  claim result == has_row(@used, cell / width)

  u8.wrap(@used >> (cell & 24)) != 0
}

pub type Buckets {
  pool: Pool<Bucket>,
  blocks: Pool<Block>,
  // For each bucket, the even number after the last generation that it was given. A roll back
  // leaves these alone, so that the ids of the groups that it takes away aren't given again.
  pub readonly spent: List<u32>,
  // These two are by slot.
  pub readonly rows: ProofOnly<Rows>,
  pub readonly places: ProofOnly<Places>,
  // These are by bucket.
  pub readonly homes: ProofOnly<Table<Home>>,
  pub readonly links: ProofOnly<Table<Link>>,
  pub readonly contents: ProofOnly<Table<Contents>>,
  pub readonly generations: ProofOnly<Table<u32>>,
  // This is by block.
  owners: ProofOnly<Table<Owner>>,
}
  claim every id: BucketId {
    is_described(
      @pool.items.get(id) else Bucket {},
      @homes.at(id),
      @links.at(id),
      @contents.at(id),
      @generations.at(id),
    )
  }
  claim every id: BucketId { @homes.at(id).kind is :unused or @pool.taken.at(id) }
  claim every slot: Slot {
    is_housed(slot, @rows.at(slot), @places.at(slot), @homes, @contents)
  }
  claim are_blocks_owned(@pool.items, @blocks.taken, @owners)
  claim are_rows_stored(@pool.items, @blocks.items, @rows, @places)
  claim are_cells_members(@pool.items, @blocks.items, @places)
  claim are_ends_shown(@pool.items, @contents, @places)
  claim are_ends_best(@rows, @places, @contents)
  claim every id: BucketId { is_ceiling(@spent.get(id) else 0, @generations.at(id)) }

pub spec fn Buckets.bucket(self, id: BucketId) -> Bucket { @pool.items.get(id) else Bucket {} }

// No generation that the bucket has had is above this, and none that it's given will be below.
pub spec fn Buckets.ceiling(self, id: BucketId) -> Int { @spent.get(id) else 0 }

pub spec fn Buckets.has_marks(self, count: Int) -> Bool {
  @pool.has_marks(count) and @blocks.has_marks(count)
}

pub spec fn Buckets.has_mark(self, depth: Int) -> Bool {
  @pool.has_mark(depth) and @blocks.has_mark(depth)
}

// Whether the buckets were like `past` at the mark with this depth.
pub spec fn Buckets.remembers(self, depth: Int, past: Buckets) -> Bool {
  @pool.remembers(depth, past.pool)
    and @blocks.remembers(depth, past.blocks)
    and every id: BucketId { past.ceiling(id) <= @ceiling(id) }
}

pub spec fn Buckets.kind(self, id: BucketId) -> Kind { @homes.at(id).kind }

pub spec fn Buckets.is_group(self, id: BucketId) -> Bool {
  @kind(id) is :alone or @kind(id) is :head
}

pub spec fn Buckets.are_groups_their_own(self) -> Bool {
  every id: BucketId { not @is_group(id) or @homes.at(id).head == id }
}

pub spec fn Buckets.holds(self, id: BucketId, slot: Slot) -> Bool {
  @places.at(slot) is some(place) and place.bucket == id
}

pub spec fn Buckets.is_youngest_in(self, id: BucketId, tag: Tag) -> Bool {
  every slot: Slot {
    if @holds(id, slot) { entry_at(@rows, slot).tag < tag }
  }
}

// Whether this is a bucket that can have members, and this is its base.
pub spec fn Buckets.has_base(self, id: BucketId, base: Offset) -> Bool {
  (@kind(id) is :alone or @kind(id) is :leaf) and @homes.at(id).base == base
}

pub spec fn Buckets.can_be_leaf(self, id: BucketId, head: BucketId) -> Bool {
  @kind(id) is :alone and @homes.at(id).head == head and @contents.at(id).has_known_ends()
}

// Whether this bucket has all of a group's members, and no others.
pub spec fn Buckets.is_whole_group(self, id: BucketId) -> Bool {
  @kind(id) is :alone and every slot: Slot { is_in(@rows.at(slot), id) == @holds(id, slot) }
}

// It's only meaningful if the bucket's ends are known.
pub spec fn Buckets.ends_of(self, id: BucketId) -> [Entry; 2] {
  ends = @contents.at(id).ends
  [entry_at(@rows, ends[low] else 0), entry_at(@rows, ends[high] else 0)]
}

// Returns one of a bucket's ends, if it would still be known after the bucket gained `entry`.
pub spec fn Buckets.end_beside(self, id: BucketId, end: End, entry: Entry) -> Slot? {
  best = try @contents.at(id).ends[end]
  if best != slot_in(entry.tag) and is_as_good(entry_at(@rows, best), entry, end) {
    best
  } else {
    none
  }
}

pub spec fn Buckets.contents_with(self, id: BucketId, entry: Entry) -> Contents {
  Contents { has_cells: true, ends: [@end_beside(id, low, entry), @end_beside(id, high, entry)] }
}

pub fn Buckets.new() -> Buckets {
  claim every slot: Slot { result.rows.at(slot) is none }
  claim result.places == Table<Place?>.filled(none)
  claim every id: BucketId { result.kind(id) is :unused }
  claim result.has_marks(0)

  Buckets {
    pool: Pool.new(),
    blocks: Pool.new(),
    spent: [],
    rows: proof_only(Table.filled(none)),
    places: proof_only(Table.filled(none)),
    homes: proof_only(Table.filled(Home { kind: :unused, head: 0, base: 0 })),
    links: proof_only(Table.filled(new_link)),
    contents: proof_only(Table.filled(no_contents)),
    generations: proof_only(Table.filled(0)),
    owners: proof_only(Table.filled(Owner { bucket: 0, row: 0 })),
  }
}

pub inline fn Buckets.at(self, id: BucketId) -> read Bucket { @pool.at(id) }

pub inline fn Buckets.has(self, id: BucketId, generation: u32) -> Bool {
  claim if generation > 0 { result == (@generations.at(id) == generation) }

  @pool.items.get(id) is some(bucket) and bucket.generation == generation
}

pub inline fn Buckets.tag_at(self, place: Place) -> Tag {
  claim every slot: Slot {
    if @places.at(slot) == place { result == entry_at(@rows, slot).tag }
  }

  @entry_in(@pool.at(place.bucket), place.cell, 0).tag
}

pub inline fn Buckets.prefetch(self, id: BucketId) { @pool.items.prefetch(id) }

pub inline fn Buckets.prefetch_cells(self, id: BucketId) {
  for block in @pool.at(id).blocks { @blocks.items.prefetch(block) }
}

// Adds an empty bucket that's alone.
pub inline fn Buckets.add(edit self) -> BucketId {
  claim (old self).kind(result) is :unused
  claim @homes == (old @homes).set(result, Home { kind: :alone, head: result, base: 0 })
  claim @links == (old @links).set(result, new_link)
  claim @generations.at(result) == (old self).ceiling(result) + 1
  claim every id: BucketId { @ceiling(id) >= (old self).ceiling(id) }
  claim @generations == (old @generations).set(result, @generations.at(result))

  id = take_bucket(edit @pool, edit @spent)
  @pool.edit_at(id) = Bucket { generation: @spent[id] + 1 }
  @spent[id] += 2
  @homes = proof_only(@homes.set(id, Home { kind: :alone, head: id, base: 0 }))
  @links = proof_only(@links.set(id, new_link))
  @generations = proof_only(@generations.set(id, @pool.items[id].generation))
  proof nothing_has_no_rows()
  id
}

// Makes `has` false for each generation that the bucket has had.
pub inline fn Buckets.retire(edit self, id: BucketId) {
  claim is_retired(@generations, old @generations, id)

  edit generation = @pool.edit_at(id).generation
  generation += generation & 1
  @generations = proof_only(@generations.set(id, @pool.items[id].generation))
}

// The bucket has to be empty.
internal inline fn Buckets.release(edit self, id: BucketId) {
  proved require @kind(id) is not :unused and not @contents.at(id).has_cells
  claim is_retired(@generations, old @generations, id)
  claim @homes == (old @homes).set(id, Home { ..(old @homes).at(id), kind: :unused })

  @retire(id)
  @pool.release(id)
  @homes = proof_only(@homes.set(id, Home { ..@homes.at(id), kind: :unused }))
}

// Exchanges all but the generations, of two buckets that are alone. The caller has to tell the
// members where they are now.
internal fn Buckets.exchange(edit self, a: BucketId, b: BucketId) {
  proved require @kind(a) is :alone and @kind(b) is :alone and a != b
  claim @homes == (old @homes).swapped(a, b) and @links == (old @links).swapped(a, b)
  claim @contents == (old @contents).swapped(a, b)
  claim every slot: Slot { @places.at(slot) == exchanged((old @places).at(slot), a, b) }

  (first, second) = (copy @pool.at(a), copy @pool.at(b))
  @pool.edit_at(a) = Bucket { ..second, generation: first.generation }
  @pool.edit_at(b) = Bucket { ..first, generation: second.generation }
  (@homes, @links) = (proof_only(@homes.swapped(a, b)), proof_only(@links.swapped(a, b)))
  @contents = proof_only(@contents.swapped(a, b))
  @places = proof_only(Table.of(slot => exchanged(@places.at(slot), a, b)))
  @owners = proof_only(
    Table.of(block => Owner {
      ..@owners.at(block),
      bucket: other_of(@owners.at(block).bucket, a, b),
    })
  )
}

// Makes an empty bucket the head of a tree, or leaves it alone if there's no root.
internal inline fn Buckets.set_root(edit self, id: BucketId, root: BranchId?) {
  proved require (@kind(id) is :alone or @kind(id) is :head) and not @contents.at(id).has_cells
  claim @homes == (old @homes).set(id, Home {
    ..(old @homes).at(id),
    kind: if root is none { :alone } else { :head },
  })

  claim @links == (old @links).set(id, @links.at(id))
  claim if root is some(branch) { @links.at(id).role == :head(branch) }

  @pool.edit_at(id).role = if root is some(branch) { :head(branch) } else { :alone }
  @homes = proof_only(
    @homes.set(id, Home { ..@homes.at(id), kind: if root is none { :alone } else { :head } })
  )
  @links = proof_only(@links.set(id, @pool.items[id].link()))
}

// Records the member at one end of a head's tree.
internal inline fn Buckets.show(edit self, head: BucketId, end: End, entry: Entry) {
  proved require @kind(head) is :head
  spec link = (old @links).at(head)
  claim @links
    == (old @links).set(head, Link { ..link, ends: link.ends.with_item_at(end, shown(entry)) })

  edit bucket = @pool.edit_at(head)
  bucket.set_end(end, bucket.offset, entry)
  @links =
    proof_only(@links.set(head, Link { ..link, ends: link.ends.with_item_at(end, shown(entry)) }))
}

// Puts a leaf under a branch. Its base stays the same, so the offset has to make up for the
// branch's.
internal inline fn Buckets.hang(
  edit self,
  leaf: BucketId,
  branch: BranchId,
  lane: Lane,
  offset: Offset,
) {
  proved require @kind(leaf) is :leaf
  spec link = Link { ..(old @links).at(leaf), role: :leaf(branch, lane), offset }
  claim @links == (old @links).set(leaf, link)

  edit bucket = @pool.edit_at(leaf)
  (bucket.offset, bucket.role) = (offset, :leaf(branch, lane))
  @links = proof_only(@links.set(leaf, link))
}

// A call whose name begins with `proof_only` changes only ProofOnly fields, and does nothing at run
// time. This one tells the proofs that a bucket is about to be hung in a tree.
internal inline fn Buckets.proof_only_set_leaf(edit self, id: BucketId) {
  proved require @kind(id) is :alone
  claim @homes == (old @homes).set(id, Home { ..(old @homes).at(id), kind: :leaf })

  @homes = proof_only(@homes.set(id, Home { ..@homes.at(id), kind: :leaf }))
}

// Tells the proofs that an empty bucket now belongs to this group.
internal inline fn Buckets.proof_only_set_group(edit self, id: BucketId, head: BucketId) {
  proved require not @contents.at(id).has_cells
  claim @homes == (old @homes).set(id, Home { ..(old @homes).at(id), head })

  @homes = proof_only(@homes.set(id, Home { ..@homes.at(id), head }))
}

// Tells the proofs that all of one group's buckets and members now belong to another.
pub inline fn Buckets.proof_only_merge(edit self, target: BucketId, source: BucketId) {
  claim @is_merged(old self, target, source)

  @homes = proof_only(Table.of(id => @homes.at(id).merged(target, source)))
  @rows = proof_only(Table.of(slot => merged(@rows.at(slot), target, source)))
}

pub spec fn Buckets.is_merged(self, before: Buckets, target: BucketId, source: BucketId) -> Bool {
  (every id: BucketId { @homes.at(id) == before.homes.at(id).merged(target, source) })
    and every slot: Slot {
      @rows.at(slot) == merged(before.rows.at(slot), target, source)
    }
}

// Adds `amount` to a group's offset. If it has a tree, the caller has to move the root too.
internal inline fn Buckets.shift(edit self, head: BucketId, amount: Int) {
  proved require @is_group(head) and @are_groups_their_own() and can_shift(@rows, head, amount)
  claim @is_shifted(old self, head, amount)

  claim @links == (old @links).set(head, (old @links).at(head).shifted(amount))

  edit bucket = @pool.edit_at(head)
  bucket.offset = added_to(bucket.offset, amount)
  @homes = proof_only(Table.of(id => @homes.at(id).shifted(head, amount)))
  @rows = proof_only(Table.of(slot => shifted(@rows.at(slot), head, amount)))
  @links = proof_only(@links.set(head, @links.at(head).shifted(amount)))
}

pub spec fn Buckets.is_shifted(self, before: Buckets, head: BucketId, amount: Offset) -> Bool {
  (every id: BucketId { @homes.at(id) == before.homes.at(id).shifted(head, amount) })
    and every slot: Slot {
      @rows.at(slot) == shifted(before.rows.at(slot), head, amount)
    }
}

// Adds a member to a bucket that isn't full. It has to be younger than all the others there.
internal inline fn Buckets.insert(edit self, id: BucketId, base: Offset, entry: Entry) -> Place {
  spec new = slot_in(entry.tag)
  spec before = (old @contents).at(id)
  proved require @has_base(id, base) and @rows.at(new) is none
  proved require @is_youngest_in(id, entry.tag)

  proved require every end: End { before.has_cells == (before.ends[end] is not none) }
  claim @rows == (old @rows).set(new, Row { head: @homes.at(id).head, entry })
  claim @places == (old @places).set(new, result) and result.bucket == id
  claim @contents == (old @contents).set(id, @contents.at(id))
  claim every end: End {
    @contents.at(id).ends[end] == ((old self).end_beside(id, end, entry) else new)
  }

  proof ends_are_best(self, id)
  place = @fill_cell(id, base, entry)
  edit bucket = @pool.edit_at(id)
  (lowest, highest) = (bucket.value_at(low, base), bucket.value_at(high, base))
  slot = slot_in(entry.tag)
  bucket.ends[low] = offset_from(base, min(lowest, entry.value))
  bucket.ends[high] = offset_from(base, max(highest, entry.value))
  bucket.lowest = if entry.value < lowest { slot } else { bucket.lowest }
  bucket.highest = if entry.value > highest { slot } else { bucket.highest }
  spec ends = @contents.at(id).ends
  @contents = proof_only(
    @contents.set(id, Contents {
      has_cells: true,
      ends: [ends[low] else slot, ends[high] else slot],
    })
  )
  place
}

// Changes a member's value, and returns its place. The caller has to rescan any end that this may
// affect.
internal inline fn Buckets.set_value(
  edit self,
  slot: Slot,
  place: Place,
  base: Offset,
  value: Int,
) -> Place {
  spec entry = Entry { value, tag: entry_at(old @rows, slot).tag }
  proved require @places.at(slot) == place and @has_base(place.bucket, base)
  claim @rows == (old @rows).set(slot, Row { head: @homes.at(place.bucket).head, entry })
  claim @places == (old @places).set(slot, result) and result.bucket == place.bucket
  claim @contents
    == (old @contents).set(place.bucket, (old self).contents_with(place.bucket, entry))

  spec contents = @contents_with(place.bucket, entry)
  changed = Place { ..place, offset: offset_from(base, value) }
  block = @pool.at(place.bucket).blocks[place.cell / width]
  @blocks.at(block).offsets.prefetch(place.cell % width)
  @blocks.edit_at(block).offsets[place.cell % width] = changed.offset
  @rows = proof_only(@rows.set(slot, Row { head: @homes.at(place.bucket).head, entry }))
  @places = proof_only(@places.set(slot, changed))
  @contents = proof_only(@contents.set(place.bucket, contents))
  changed
}

// Removes a member. If any are left, the caller has to rescan each end that it was at.
internal inline fn Buckets.remove(edit self, slot: Slot, place: Place) {
  spec id = place.bucket
  spec before = (old @contents).at(id)
  proved require @places.at(slot) == place
  claim @rows == (old @rows).set(slot, none) and @places == (old @places).set(slot, none)
  claim @contents == (old @contents).set(id, before.without(slot, @contents.at(id).has_cells))
  claim every end: End {
    @bucket(id).slot_at(end) == (old self).bucket(id).slot_at(end)
  }

  edit bucket = @pool.edit_at(place.bucket)
  spec used = bucket.used
  bucket.used &= ~(u32(1) << place.cell)
  proof clearing_a_cell(used, place.cell, bucket.used)
  if not bucket.owns_block_of(place.cell) {
    // A search still reads a block that isn't owned, so it's given one that's usually in the cache.
    @blocks.release(replace(edit bucket.blocks[place.cell / width], 0))
  }

  (@rows, @places) = (proof_only(@rows.set(slot, none)), proof_only(@places.set(slot, none)))
  @contents = proof_only(@contents.set(id, before.without(slot, @pool.items[id].used != 0)))
}

// Finds and records the member at one end of a bucket that has cells. Call it from a `simd fn`.
internal inline fn Buckets.rescan(edit self, id: BucketId, base: Offset, end: End) -> Entry {
  spec before = (old @contents).at(id)
  proved require @has_base(id, base) and before.has_cells
  claim @contents == (old @contents).set(id, before.with_end(end, slot_in(result.tag)))
  claim result == entry_at(@rows, slot_in(result.tag))
  claim if before.ends[end] is not none { @contents == old @contents }

  edit bucket = @pool.edit_at(id)
  best = best_in(@blocks.items, bucket.blocks, bucket.used, base, end)
  proof the_best_cell_is_the_best_member(old self, id, base, end, best)
  prove if before.ends[end] is some(known) { known == slot_in(best.tag) } by {
    ends_are_best(old self, id)
  }

  prove if before.ends[end] is not none { before.with_end(end, slot_in(best.tag)) == before }
  bucket.set_end(end, base, best)
  @contents = proof_only(@contents.set(id, before.with_end(end, slot_in(best.tag))))
  best
}

// Moves all of the members of a bucket that's alone into one that has room for them, and tells the
// roster where they are now. The caller has to rescan the ends.
internal inline fn Buckets.pour<K: Key + Copy + Owned>(
  edit self,
  source: BucketId,
  target: BucketId,
  base: Offset,
  edit roster: Roster<K>,
) {
  proved require @kind(source) is :alone and @has_base(target, base) and source != target
  proved require @homes.at(source).head == @homes.at(target).head
  claim @is_pouring(old self, source, target, roster.places, old roster.places)
  claim not @contents.at(source).has_cells and roster.keys == old roster.keys

  proof ends_are_best(self, source)
  while @pool.at(source).has_cells() {
    invariant @is_pouring(old self, source, target, roster.places, old roster.places)
    invariant roster.keys == old roster.keys

    from = @pool.at(source)
    cell = Cell(from.used.trailing_zeros())
    proof {
      the_first_cell(from.used)
      cells_are_members(self, source)
    }

    entry = @entry_in(from, cell, from.offset)
    slot = slot_in(entry.tag)
    prove (old self).holds(source, slot) and entry == entry_at(old @rows, slot)
    prove every end: End {
      if (old self).outranks(target, source, end) {
        (old self).end_beside(target, end, entry) == (old @contents).at(target).ends[end]
      }
    }

    @remove(slot, Place { offset: offset_from(from.offset, entry.value), bucket: source, cell })
    prove every end: End {
      if (old self).outranks(target, source, end) {
        @end_beside(target, end, entry) == (old @contents).at(target).ends[end]
      }
    }

    roster.prefetch_and_set_place(slot, @fill_cell(target, base, entry))
  }
}

// Some members have gone from `source` to `target`, and those have been told. The target's ends are
// still known, unless a member of the source is better.
pub spec fn Buckets.is_pouring(
  self,
  before: Buckets,
  source: BucketId,
  target: BucketId,
  told: Places,
  told_before: Places,
) -> Bool {
  (every slot: Slot {
    @rows.at(slot) == before.rows.at(slot)
      and if before.holds(source, slot) and not @holds(source, slot) {
        @holds(target, slot) and told.at(slot) == @places.at(slot)
      } else {
        @places.at(slot) == before.places.at(slot) and told.at(slot) == told_before.at(slot)
      }
  })
    and (every id: BucketId {
      id == source or id == target or @contents.at(id) == before.contents.at(id)
    })
    and (@contents.at(target).has_cells or not before.contents.at(target).has_cells)
    and (before.contents.at(source).has_cells or @contents == before.contents)
    and every end: End {
      if before.outranks(target, source, end) {
        @contents.at(target).ends[end] == before.contents.at(target).ends[end]
      }
    }
}

pub spec fn Buckets.outranks(self, id: BucketId, other: BucketId, end: End) -> Bool {
  @contents.at(id).ends[end] is some(best)
    and @contents.at(other).ends[end] is some(rival)
    and is_as_good(entry_at(@rows, best), entry_at(@rows, rival), end)
}

// Tells the roster where each of a bucket's members is.
pub fn Buckets.report_places<K: Key + Copy + Owned>(self, id: BucketId, edit roster: Roster<K>) {
  claim roster.keys == old roster.keys
  claim every slot: Slot {
    roster.places.at(slot)
      == if @holds(id, slot) { @places.at(slot) } else { (old roster.places).at(slot) }
  }

  bucket = @pool.at(id)
  proof cells_are_members(self, id)
  var left = bucket.used
  while left != 0 {
    invariant roster.keys == old roster.keys and is_within(left, bucket.used)
    invariant every slot: Slot {
      roster.places.at(slot)
        == if @is_done(id, slot, left) { @places.at(slot) } else { (old roster.places).at(slot) }
    }

    proof the_first_cell(left)
    cell = Cell(left.trailing_zeros())
    entry = @entry_in(bucket, cell, 0)
    place = Place { offset: entry.value, bucket: id, cell }
    roster.prefetch_and_set_place(slot_in(entry.tag), place)
    left &= left - 1
  }
}

// Returns the size of a group that's one bucket.
internal inline fn Buckets.size(self, id: BucketId) -> Size {
  proved require @is_whole_group(id)
  claim result == size_of(@rows, id)

  size = @pool.at(id).size()
  proof cells_add_up(self, id, @bucket(id).used, @rows)
  size
}

// Returns the total of a group that's one bucket. It isn't stored, since few calls need it, and
// it's quick to add up.
internal inline fn Buckets.total(self, id: BucketId) -> i128 {
  proved require @is_whole_group(id)
  claim result == total_of(@rows, id)

  bucket = @pool.at(id)
  proof {
    cells_are_members(self, id)
    cells_add_up(self, id, bucket.used, @rows)
  }

  var left = bucket.used, total: i128 = 0
  while left != 0 {
    invariant total + @total_in(id, left) == total_of(@rows, id) and is_within(left, bucket.used)
    invariant (left.count_ones() - capacity) * (1 << 63)
      <= total
      <= (capacity - left.count_ones()) * (1 << 63)

    proof the_first_cell(left)
    total += @entry_in(bucket, Cell(left.trailing_zeros()), bucket.offset).value
    left &= left - 1
  }

  total
}

// Adds a bucket's members to a list.
pub inline fn Buckets.list(self, id: BucketId, base: Offset, edit members: List<Entry>) {
  claim every slot: Slot {
    if @holds(id, slot) or is_listed(old members, @rows, slot) { is_listed(members, @rows, slot) }
  }

  claim every head: BucketId {
    if @has_base(id, base)
        and @homes.at(id).head == head
        and are_members(old members, @rows, head) {
      are_members(members, @rows, head)
    }
  }

  spec is_new = has_nobody_twice(old members)
    and every entry in old members { not @holds(id, slot_in(entry.tag)) }
  claim if is_new { has_nobody_twice(members) }
  claim every entry in members { (old members).has(entry) or @holds(id, slot_in(entry.tag)) }

  bucket = @pool.at(id)
  proof cells_are_members(self, id)
  var left = bucket.used
  while left != 0 {
    invariant is_within(left, bucket.used)
    invariant every slot: Slot {
      if @is_done(id, slot, left) or is_listed(old members, @rows, slot) {
        is_listed(members, @rows, slot)
      }
    }

    invariant if @has_base(id, base) and are_members(old members, @rows, @homes.at(id).head) {
      are_members(members, @rows, @homes.at(id).head)
    }

    invariant if is_new { has_nobody_twice(members) }
    invariant every entry in members {
      (old members).has(entry) or @is_done(id, slot_in(entry.tag), left)
    }

    proof the_first_cell(left)
    members.push(@entry_in(bucket, Cell(left.trailing_zeros()), base))
    left &= left - 1
  }
}

// Returns the tag of every member, and of each that a roll back could bring back. Those are in
// cells that aren't in use, or in the journal, so under a mark it lists them all.
pub fn Buckets.tags(self) -> List<Tag> {
  claim are_listed(result, @rows)
  claim every depth: Size {
    every past: Buckets {
      if @remembers(depth, past) { are_listed(result, past.rows) }
    }
  }

  if not @blocks.journal.is_marked() { return @tags_of_members() }

  var tags = List<Tag>()
  for block in @blocks.items { tags.extend(block.tags) }

  changes = @blocks.journal.since(0)
  for at, change in changes {
    invariant every done in 0..at { changes[done].before.is_listed(tags) }

    tags.extend(change.before.tags)
  }

  proof blocks_have_every_member(self, tags)
  prove every depth: Size {
    every past: Buckets {
      if @remembers(depth, past) { are_listed(tags, past.rows) }
    }
  } by {
    saved_items_are_stored(@blocks.journal, @blocks.items, depth)
  }

  tags
}

fn Buckets.tags_of_members(self) -> List<Tag> {
  claim are_listed(result, @rows)

  var tags = List<Tag>(), members = List<Entry>()
  for id in 0..@pool.items.size {
    invariant every slot: Slot {
      if @places.at(slot) is some(place) and place.bucket < id {
        tags.has(entry_at(@rows, slot).tag)
      }
    }

    members.clear()
    @list(BucketId(id), 0, edit members)
    tags.append(members.map(member => member.tag))
  }

  tags
}

// Renumbers every tag, even in cells that aren't in use, and in the journal.
internal fn Buckets.renumber(edit self, tags: [Tag]) {
  proved require tags.is_sorted() and tags.size < 1 << 32 and are_listed(tags, @rows)
  claim @is_renumbering_of(old self, tags) and @has_renumbered_marks_of(old self, tags)

  @blocks.renumber(tags)
  @rows = proof_only(Table.of(slot => renumbered_row(@rows.at(slot), tags)))
  proof renumbering_keeps_order(tags)
}

// The same, for the buckets that a mark has.
pub spec fn Buckets.renumbered(self, tags: [Tag]) -> Buckets {
  require tags.size < 1 << 32, tags.is_sorted(), are_listed(tags, @rows)
  claim result.is_renumbering_of(self, tags)

  proof renumbering_keeps_order(tags)

  rows = Table.of(slot => renumbered_row(@rows.at(slot), tags))
  Buckets { ..self, blocks: @blocks.renumbered(tags), rows }
}

pub spec fn Buckets.is_renumbering_of(self, before: Buckets, tags: [Tag]) -> Bool {
  identical(@pool, before.pool)
    and @spent == before.spent
    and @places == before.places
    and @homes == before.homes
    and @links == before.links
    and @contents == before.contents
    and @generations == before.generations
    and every slot: Slot { @rows.at(slot) == renumbered_row(before.rows.at(slot), tags) }
}

pub spec fn Buckets.has_renumbered_marks_of(self, before: Buckets, tags: [Tag]) -> Bool {
  @blocks.has_renumbered_marks_of(before.blocks, tags)
    and identical(@pool, before.pool)
    and @spent == before.spent
}

pub fn Buckets.mark(edit self) {
  @pool.mark()
  @blocks.mark()
}

internal fn Buckets.roll_back(edit self, depth: Size, past: ProofOnly<Buckets>) {
  proved require @remembers(depth, past)
  claim @rows == past.rows and @places == past.places and @homes == past.homes
  claim @links == past.links and @contents == past.contents and @generations == past.generations

  @pool.roll_back(depth, proof_only(past.pool))
  @blocks.roll_back(depth, proof_only(past.blocks))
  (@rows, @places) = (proof_only(past.rows), proof_only(past.places))
  (@homes, @links) = (proof_only(past.homes), proof_only(past.links))
  (@contents, @generations) = (proof_only(past.contents), proof_only(past.generations))
  @owners = proof_only(past.owners)
}

internal fn Buckets.keep(edit self, depth: Size) {
  proved require @has_mark(depth)

  @pool.keep(depth)
  @blocks.keep(depth)
}

inline fn Buckets.entry_in(self, bucket: Bucket, cell: Cell, base: Offset) -> Entry {
  claim result.tag == tag_in(bucket, @blocks.items, cell)
  claim result.value == added_to(base, offset_in(bucket, @blocks.items, cell))

  @blocks.at(bucket.blocks[cell / width]).get(cell % width, base)
}

inline fn Buckets.fill_cell(edit self, id: BucketId, base: Offset, entry: Entry) -> Place {
  spec slot = slot_in(entry.tag)
  spec before = (old self).bucket(id)
  proved require @has_base(id, base) and @rows.at(slot) is none
  claim @rows == (old @rows).set(slot, Row { head: @homes.at(id).head, entry })
  claim @places == (old @places).set(slot, result) and result.bucket == id
  claim @contents == (old @contents).set(id, (old self).contents_with(id, entry))
  claim every end: End {
    if before.has_cells() {
      @bucket(id).ends[end] == before.ends[end] and @bucket(id).slot_at(end) == before.slot_at(end)
    } else {
      @bucket(id).ends[end] == result.offset and @bucket(id).slot_at(end) == slot
    }
  }

  spec contents = @contents_with(id, entry)
  edit bucket = @pool.edit_at(id)
  cell = Cell((~bucket.used).trailing_zeros())
  prove not has_cell(bucket.used, cell)
  proof nothing_has_no_rows()
  if not bucket.owns_block_of(cell) {
    bucket.blocks[cell / width] = take_block(edit @blocks)
    @owners =
      proof_only(@owners.set(bucket.blocks[cell / width], Owner { bucket: id, row: cell / width }))
    if not bucket.has_cells() {
      bucket.set_end(low, base, entry)
      bucket.set_end(high, base, entry)
    }
  }

  bucket.used |= u32(1) << cell
  proof setting_a_cell(before.used, cell, bucket.used)
  @blocks.items.prefetch(bucket.blocks[cell / width])
  @blocks.edit_at(bucket.blocks[cell / width]).set(cell % width, base, entry)
  place = Place { offset: offset_from(base, entry.value), bucket: id, cell }
  @rows = proof_only(@rows.set(slot, Row { head: @homes.at(id).head, entry }))
  (@places, @contents) =
    (proof_only(@places.set(slot, place)), proof_only(@contents.set(id, contents)))
  prove are_blocks_owned(@pool.items, @blocks.taken, @owners)
  prove every other in 0..@pool.items.size {
    every at: Cell {
      if has_cell((old @pool.items)[other].used, at) {
        tag_in(@pool.items[other], @blocks.items, at)
            == tag_in((old @pool.items)[other], old @blocks.items, at)
          and offset_in(@pool.items[other], @blocks.items, at)
            == offset_in((old @pool.items)[other], old @blocks.items, at)
      }
    }
  }

  prove are_rows_stored(@pool.items, @blocks.items, @rows, @places)
  prove are_cells_members(@pool.items, @blocks.items, @places)
  prove are_ends_shown(@pool.items, @contents, @places)
  prove are_ends_best(@rows, @places, @contents)
  place
}

// A bucket that has run out of generations is passed over, and stays out of the pool.
inline fn take_bucket(edit pool: Pool<Bucket>, edit spent: List<u32>) -> BucketId {
  claim has_taken(pool, old pool) and not (old pool.taken).at(result) and pool.taken.at(result)
  claim every id: BucketId { (spent.get(id) else 0) == ((old spent).get(id) else 0) }

  loop {
    id = pool.reuse() else pool.extend(Bucket {})
    if id == spent.size { spent.push(0) }
    if spent[id] < u32.max_value() - 1 { return id }
  }
}

fn take_block(edit blocks: Pool<Block>) -> u32 {
  claim not (old blocks.taken).at(result) and blocks.taken == (old blocks.taken).set(result, true)
  claim blocks.items.size >= old blocks.items.size
  claim every id in 0..old blocks.items.size { blocks.items[id] == (old blocks.items)[id] }

  blocks.reuse() else blocks.extend(Block {})
}
