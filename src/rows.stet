// The plain model that the proofs are about: a row for each member, by its slot, with no offsets
// and no trees. Nothing here is compiled.

import ./buckets { BucketId }
import ./order { End, Entry, Slot, is_as_good }
import ./table { Table }

// A member's group, which is known by its head, and its real value and its tag.
pub data Row { head: BucketId, entry: Entry }

pub type Rows = Table<Row?>

pub spec fn is_in(row: Row?, head: BucketId) -> Bool { row is some(member) and member.head == head }

pub spec fn size_share(row: Row?, head: BucketId) -> Int {
  if is_in(row, head) { 1 } else { 0 }
}

pub spec fn total_share(row: Row?, head: BucketId) -> Int {
  if row is some(member) and member.head == head { member.entry.value } else { 0 }
}

pub spec fn size_of(rows: Rows, head: BucketId) -> Int {
  opaque

  rows.items.sum(row => size_share(row, head))
}

pub spec fn total_of(rows: Rows, head: BucketId) -> Int {
  opaque

  rows.items.sum(row => total_share(row, head))
}

pub proof fn one_row_changes(rows: Rows, slot: Slot, row: Row?) {
  spec (before, after) = (rows.at(slot), rows.set(slot, row))
  claim every head: BucketId {
    size_of(after, head) == size_of(rows, head) - size_share(before, head) + size_share(row, head)
      and total_of(after, head)
        == total_of(rows, head) - total_share(before, head) + total_share(row, head)
  }
}

pub proof fn no_rows_add_up_to_nothing(rows: Rows, head: BucketId) {
  require every slot: Slot { not is_in(rows.at(slot), head) }

  claim size_of(rows, head) == 0 and total_of(rows, head) == 0
}
