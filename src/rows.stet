// The plain model that the proofs are about: a row for each member, by its slot, with no offsets
// and no trees. Nothing here is compiled.

import ./buckets { BucketId }
import ./order { End, Entry, Offset, Slot, Tag, birth_in, fits, is_as_good, slot_in }
import ./table { Table }

// A member's group, which is known by its head, and its real value and its tag.
pub data Row { head: BucketId, entry: Entry }

pub type Rows = Table<Row?>

pub spec fn is_in(row: Row?, head: BucketId) -> Bool { row is some(member) and member.head == head }

// It's only meaningful for a slot that has a member.
pub spec fn entry_at(rows: Rows, slot: Slot) -> Entry {
  rows.at(slot)?.entry else Entry { value: 0, tag: 0 }
}

pub spec fn moved(row: Row?, head: BucketId) -> Row? { Row { head, entry: (try row).entry } }

pub spec fn merged(row: Row?, target: BucketId, source: BucketId) -> Row? {
  if is_in(row, source) { moved(row, target) } else { row }
}

pub spec fn shifted(row: Row?, head: BucketId, amount: Offset) -> Row? {
  if is_in(row, head) { Row { head, entry: (try row).entry.shifted(amount) } } else { row }
}

pub spec fn renumbered_row(row: Row?, tags: [Tag]) -> Row? {
  member = try row
  Row { ..member, entry: member.entry.renumbered(tags) }
}

// Whether every member of a group would still fit in an Int, if it gained `amount`.
pub spec fn can_shift(rows: Rows, head: BucketId, amount: Int) -> Bool {
  every slot: Slot {
    if is_in(rows.at(slot), head) { fits(entry_at(rows, slot).value + amount) }
  }
}

pub spec fn is_listed(entries: [Entry], rows: Rows, slot: Slot) -> Bool {
  any entry in entries { entry.tag == entry_at(rows, slot).tag }
}

pub spec fn are_listed(tags: [Tag], rows: Rows) -> Bool {
  every slot: Slot { rows.at(slot) is none or tags.has(entry_at(rows, slot).tag) }
}

pub spec fn are_members(entries: [Entry], rows: Rows, head: BucketId) -> Bool {
  every entry in entries { is_member(rows, head, entry) }
}

pub spec fn has_nobody_twice(entries: [Entry]) -> Bool {
  entries.all_distinct(entry => slot_in(entry.tag))
}

pub spec fn are_oldest_first(entries: [Entry]) -> Bool {
  every j in 0..entries.size {
    every i in 0..j { entries[i].tag < entries[j].tag }
  }
}

// No two members have the same birth.
pub spec fn are_births_distinct(rows: Rows) -> Bool {
  every slot: Slot {
    every other: Slot {
      if slot != other and rows.at(slot) is some(a) and rows.at(other) is some(b) {
        birth_in(a.entry.tag) != birth_in(b.entry.tag)
      }
    }
  }
}

pub spec fn is_empty(rows: Rows, head: BucketId) -> Bool {
  every slot: Slot { not is_in(rows.at(slot), head) }
}

// Whether this member is in the group, and none there is nearer to the end, or is tied and older.
pub spec fn is_extreme(rows: Rows, head: BucketId, end: End, best: Slot) -> Bool {
  is_in(rows.at(best), head) and every slot: Slot {
    if is_in(rows.at(slot), head) { is_as_good(entry_at(rows, best), entry_at(rows, slot), end) }
  }
}

// The same members are in the same groups with the same values, though their tags may differ.
pub spec fn has_values_of(rows: Rows, before: Rows) -> Bool {
  every slot: Slot {
    rows.at(slot)?.head == before.at(slot)?.head
      and entry_at(rows, slot).value == entry_at(before, slot).value
  }
}

// Each member that was older than another still is.
pub spec fn has_ages_of(rows: Rows, before: Rows) -> Bool {
  every slot: Slot {
    every other: Slot {
      if before.at(slot) is some(a) and before.at(other) is some(b) and a.entry.tag < b.entry.tag {
        entry_at(rows, slot).tag < entry_at(rows, other).tag
      }
    }
  }
}

pub spec fn is_youngest(rows: Rows, tag: Tag) -> Bool {
  every slot: Slot { rows.at(slot) is none or entry_at(rows, slot).tag < tag }
}

// There's one more member, which is the youngest. The others are as they were, but for their tags.
pub spec fn has_gained(rows: Rows, before: Rows, new: Slot, head: BucketId, value: Int) -> Bool {
  others = rows.set(new, none)
  is_in(rows.at(new), head)
    and entry_at(rows, new).value == value
    and is_youngest(others, entry_at(rows, new).tag)
    and has_values_of(others, before)
    and has_ages_of(others, before)
}

pub spec fn size_share(row: Row?, head: BucketId) -> Int {
  if is_in(row, head) { 1 } else { 0 }
}

pub spec fn total_share(row: Row?, head: BucketId) -> Int {
  if row is some(member) and member.head == head { member.entry.value } else { 0 }
}

pub spec fn size_of(rows: Rows, head: BucketId) -> Int {
  opaque

  rows.items.sum(row => size_share(row, head))
}

pub spec fn total_of(rows: Rows, head: BucketId) -> Int {
  opaque

  rows.items.sum(row => total_share(row, head))
}

pub proof fn one_row_changes(rows: Rows, slot: Slot, row: Row?) {
  spec before = rows.at(slot)
  spec after = rows.set(slot, row)
  claim every head: BucketId {
    size_of(after, head) == size_of(rows, head) - size_share(before, head) + size_share(row, head)
      and total_of(after, head)
        == total_of(rows, head) - total_share(before, head) + total_share(row, head)
  }
}

pub proof fn no_rows_add_up_to_nothing(rows: Rows, head: BucketId) {
  require is_empty(rows, head)

  claim size_of(rows, head) == 0 and total_of(rows, head) == 0
}

pub spec fn is_member(rows: Rows, head: BucketId, entry: Entry) -> Bool {
  rows.at(slot_in(entry.tag)) == Row { head, entry }
}

pub proof fn same_values_add_up_alike(rows: Rows, before: Rows) {
  require has_values_of(rows, before)

  claim every head: BucketId {
    size_of(rows, head) == size_of(before, head) and total_of(rows, head) == total_of(before, head)
  }
}

pub proof fn merging_adds_up(rows: Rows, before: Rows, target: BucketId, source: BucketId) {
  require target != source
  require every slot: Slot { rows.at(slot) == merged(before.at(slot), target, source) }

  claim size_of(rows, target) == size_of(before, target) + size_of(before, source) by {
    sums_match(
      rows,
      before,
      row => size_share(row, target),
      row => size_share(row, target) + size_share(row, source),
    )
  }

  claim total_of(rows, target) == total_of(before, target) + total_of(before, source) by {
    sums_match(
      rows,
      before,
      row => total_share(row, target),
      row => total_share(row, target) + total_share(row, source),
    )
  }

  claim every head: BucketId {
    if head != target and head != source {
      size_of(rows, head) == size_of(before, head)
        and total_of(rows, head) == total_of(before, head)
    }
  } by {
    sums_match(rows, before, row => size_share(row, head), row => size_share(row, head))
  }
}

pub proof fn shifting_adds_up(rows: Rows, before: Rows, group: BucketId, amount: Offset) {
  require fits(amount), can_shift(before, group, amount)
  require every slot: Slot { rows.at(slot) == shifted(before.at(slot), group, amount) }

  claim every head: BucketId { size_of(rows, head) == size_of(before, head) }

  claim total_of(rows, group) == total_of(before, group) + amount * size_of(before, group) by {
    sums_match(
      rows,
      before,
      row => total_share(row, group),
      row => total_share(row, group) + amount * size_share(row, group),
    )
  }

  claim every head: BucketId {
    if head != group { total_of(rows, head) == total_of(before, head) }
  } by {
    sums_match(rows, before, row => total_share(row, head), row => total_share(row, head))
  }
}

proof fn sums_match(a: Rows, b: Rows, f: fn(Row?) -> Int, g: fn(Row?) -> Int) {
  require every slot: Slot { f(a.at(slot)) == g(b.at(slot)) }

  claim a.items.sum(f) == b.items.sum(g)
}

pub proof fn gaining_adds_up(rows: Rows, before: Rows, new: Slot, head: BucketId, value: Int) {
  require has_gained(rows, before, new, head, value)

  claim size_of(rows, head) == size_of(before, head) + 1
  claim total_of(rows, head) == total_of(before, head) + value

  same_values_add_up_alike(rows.set(new, none), before)
}
