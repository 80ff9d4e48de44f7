// The plain model that the proofs are about: a row for each member, by its slot, with no offsets
// and no trees. Nothing here is compiled.

import ./buckets { BucketId }
import ./order { Entry, Offset, Slot, Tag, fits, slot_in }
import ./table { Table }

// A member's group, which is known by its head, and its real value and its tag.
pub data Row { head: BucketId, entry: Entry }

pub type Rows = Table<Row?>

pub spec fn is_in(row: Row?, head: BucketId) -> Bool { row is some(member) and member.head == head }

// It's only meaningful for a slot that has a member.
pub spec fn entry_at(rows: Rows, slot: Slot) -> Entry {
  rows.at(slot)?.entry else Entry { value: 0, tag: 0 }
}

pub spec fn moved(row: Row?, head: BucketId) -> Row? { Row { head, entry: (try row).entry } }

pub spec fn merged(row: Row?, target: BucketId, source: BucketId) -> Row? {
  if is_in(row, source) { moved(row, target) } else { row }
}

pub spec fn shifted(row: Row?, head: BucketId, amount: Offset) -> Row? {
  if is_in(row, head) { Row { head, entry: (try row).entry.shifted(amount) } } else { row }
}

pub spec fn renumbered_row(row: Row?, tags: [Tag]) -> Row? {
  member = try row
  Row { ..member, entry: member.entry.renumbered(tags) }
}

// Whether every member of a group would still fit in an Int, if it gained `amount`.
pub spec fn has_room(rows: Rows, head: BucketId, amount: Int) -> Bool {
  every slot: Slot {
    if is_in(rows.at(slot), head) { fits(entry_at(rows, slot).value + amount) }
  }
}

pub spec fn is_listed(entries: [Entry], rows: Rows, slot: Slot) -> Bool {
  any entry in entries { entry.tag == entry_at(rows, slot).tag }
}

pub spec fn are_listed(tags: [Tag], rows: Rows) -> Bool {
  every slot: Slot { rows.at(slot) is none or tags.has(entry_at(rows, slot).tag) }
}

pub spec fn are_members(entries: [Entry], rows: Rows, head: BucketId) -> Bool {
  every entry in entries { is_member(rows, head, entry) }
}

pub spec fn size_share(row: Row?, head: BucketId) -> Int {
  if is_in(row, head) { 1 } else { 0 }
}

pub spec fn total_share(row: Row?, head: BucketId) -> Int {
  if row is some(member) and member.head == head { member.entry.value } else { 0 }
}

pub spec fn size_of(rows: Rows, head: BucketId) -> Int {
  opaque

  rows.items.sum(row => size_share(row, head))
}

pub spec fn total_of(rows: Rows, head: BucketId) -> Int {
  opaque

  rows.items.sum(row => total_share(row, head))
}

pub proof fn one_row_changes(rows: Rows, slot: Slot, row: Row?) {
  spec before = rows.at(slot)
  spec after = rows.set(slot, row)
  claim every head: BucketId {
    size_of(after, head) == size_of(rows, head) - size_share(before, head) + size_share(row, head)
      and total_of(after, head)
        == total_of(rows, head) - total_share(before, head) + total_share(row, head)
  }
}

pub proof fn no_rows_add_up_to_nothing(rows: Rows, head: BucketId) {
  require every slot: Slot { not is_in(rows.at(slot), head) }

  claim size_of(rows, head) == 0 and total_of(rows, head) == 0
}

pub spec fn is_member(rows: Rows, head: BucketId, entry: Entry) -> Bool {
  rows.at(slot_in(entry.tag)) == Row { head, entry }
}
