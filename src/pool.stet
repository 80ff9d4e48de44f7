// A list whose items keep their positions, and whose released positions are used again.

import ./journal { Journal, Snapshot, all_renumbered }
import ./order { Tag, Tagged }
import ./table { Table }

pub type Pool<T: Plain> {
  pub readonly items: List<T>,
  vacant: List<u32>,
  pub readonly journal: Journal<T>,
  vacant_journal: Journal<u32>,
  // Whether each position has been given out, and not released since.
  pub readonly taken: ProofOnly<Table<Bool>>,
}
  claim every position: u32 {
    if @taken.at(position) { position < @items.size }
  }
  claim @items.size <= 1 << 32
  claim is_vacant_list(@vacant, @taken, @items.size)
  claim @journal.covers(@items) and @vacant_journal.covers(@vacant)

// Whether this many marks are open.
pub spec fn Pool.has_marks(self, count: Int) -> Bool {
  @journal.saved.size == count and @vacant_journal.saved.size == count
}

pub spec fn Pool.has_mark(self, depth: Int) -> Bool {
  depth < @journal.saved.size and depth < @vacant_journal.saved.size
}

// Whether the pool was like `past` at the mark with this depth.
pub spec fn Pool.remembers(self, depth: Int, past: Pool<T>) -> Bool {
  identical(@journal.saved.get(depth)?.items, past.items)
    and @vacant_journal.saved.get(depth)?.items == past.vacant
}

pub spec fn Pool.has_renumbered_marks_of<T: Plain + Tagged>(
  self,
  before: Pool<T>,
  tags: [Tag],
) -> Bool {
  @journal.has_renumbered_marks_of(before.journal, tags)
    and identical(@vacant_journal.saved, before.vacant_journal.saved)
}

// What a renumbering makes of the pool that a mark has, whose own journal is never read.
pub spec fn Pool.renumbered<T: Plain + Tagged>(self, tags: [Tag]) -> Pool<T> {
  require tags.size < 1 << 32

  Pool { ..self, items: all_renumbered(@items, tags), journal: Journal.new() }
}

spec fn is_vacant_list(vacant: [u32], taken: Table<Bool>, size: Int) -> Bool {
  opaque

  (every position in vacant { position < size and not taken.at(position) })
    and every j in 0..vacant.size {
      every i in 0..j { vacant[i] != vacant[j] }
    }
}

pub fn Pool.new() -> Pool<T> {
  claim result.items.is_empty() and result.has_marks(0)

  Pool {
    items: [],
    vacant: [],
    journal: Journal.new(),
    vacant_journal: Journal.new(),
    taken: proof_only(Table.filled(false)),
  }
}

// Stores an item, and returns its position.
pub fn Pool.add(edit self, item: T) -> u32 {
  claim not (old @taken).at(result) and @taken == (old @taken).set(result, true)
  claim result <= old @items.size
  claim identical(
    @items,
    if result < old @items.size {
      (old @items).with_item_at(result, item)
    } else {
      old @items + [item]
    },
  )

  position = @reuse() else return @extend(item)
  @edit_at(position) = item
  position
}

// Returns a released position, if there is one. It still has the item that was left there.
pub inline fn Pool.reuse(edit self) -> u32? {
  claim identical(@items, old @items)
  claim match result {
    some(position) => not (old @taken).at(position) and @taken == (old @taken).set(position, true)
    none => @taken == old @taken
  }

  position = try @vacant.pop()
  @vacant_journal.note(@vacant.size, position)
  @taken = proof_only(@taken.set(position, true))
  position
}

// Stores an item at a position that has never been used.
pub inline fn Pool.extend(edit self, item: T) -> u32 {
  claim result == old @items.size and identical(@items, old @items + [item])
  claim @taken == (old @taken).set(result, true)

  position = u32.of(@items.size) else panic("a pool holds at most 2^32 items")
  @items.push(item)
  @taken = proof_only(@taken.set(position, true))
  position
}

pub inline fn Pool.at(self, position: u32) -> read T {
  @items.get(position) else panic("a position comes from this pool")
}

// Lends an item to be changed, once any open mark has what it was.
pub inline fn Pool.edit_at(edit self, position: u32) -> edit T {
  edit item = @items.get(position) else panic("a position comes from this pool")
  @journal.note(position, item)
  item
}

// Frees a position, and leaves its item there. The caller mustn't use it until it's given again.
internal fn Pool.release(edit self, position: u32) {
  proved require @taken.at(position)
  claim identical(@items, old @items) and @taken == (old @taken).set(position, false)

  @vacant.push(position)
  @taken = proof_only(@taken.set(position, false))
}

internal fn Pool.renumber<T: Plain + Tagged>(edit self, tags: [Tag]) {
  proved require tags.size < 1 << 32
  claim identical(@items, all_renumbered(old @items, tags))
  claim @has_renumbered_marks_of(old self, tags)

  @journal.renumber(edit @items, tags)
}

pub fn Pool.mark(edit self) {
  @journal.mark(@items.size, proof_only(Snapshot { items: @items }))
  @vacant_journal.mark(@vacant.size, proof_only(Snapshot { items: @vacant }))
}

internal fn Pool.roll_back(edit self, depth: Size, past: ProofOnly<Pool<T>>) {
  proved require @remembers(depth, past)
  claim identical(@items, past.items) and @taken == past.taken

  @journal.roll_back(depth, edit @items)
  @vacant_journal.roll_back(depth, edit @vacant)
  @taken = proof_only(past.taken)
}

internal fn Pool.keep(edit self, depth: Size) {
  proved require @has_mark(depth)

  @journal.keep(depth, proof_only(Snapshot { items: @items }))
  @vacant_journal.keep(depth, proof_only(Snapshot { items: @vacant }))
}
