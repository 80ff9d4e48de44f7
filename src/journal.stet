// What a list's items were before they changed, so that the list can go back to a mark.
//
// The list's owner calls `note` before it changes or removes an item. Adding one needs no note,
// since each mark has the list's size. A mark is known by its depth, which is 0 for the earliest.

part proofs/journal

import ./order { Tag, Tagged }

pub data Change<T> { position: Int, before: T }

// A whole list, which only proofs keep.
pub data Snapshot<T> { items: List<T> }

// How many changes had been noted when a mark was made, and the list's size then.
type Start { changes: Size, size: Size }

type Log<T: Copy + Owned> {
  starts: List<Start> = [],
  changes: List<Change<T>> = [],
  // Where each position's latest change may be. Positions share these, and a wrong one only costs a
  // second note. There are more of them than changes, so a long log has one for every position.
  hints: List<Size> = [],
}

// It has no log while no mark is open, so it then costs one word.
pub type Journal<T: Copy + Owned> {
  log: Box<Log<T>>?,
  // The whole list, as it was at each open mark.
  pub readonly saved: ProofOnly<List<Snapshot<T>>>,
}
  claim is_log_of(@log, @saved)

// Whether the list can go back to every open mark, if it now has these items.
pub spec fn Journal.covers(self, items: [T]) -> Bool {
  opaque

  every position: Int {
    if @relies_on(position) is some(item) {
      0 <= position < items.size and identical(items[position], item)
    }
  }
}

// The item that the list must still have here, because a mark had it and it hasn't been noted.
pub spec fn Journal.relies_on(self, position: Int) -> T? {
  opaque

  latest = try @saved.last()
  if is_noted(@changes_since(@saved.size - 1), position) {
    none
  } else {
    latest.items.get(position)
  }
}

pub spec fn Journal.has_noted(self, before: Journal<T>, position: Int) -> Bool {
  identical(@saved, before.saved) and @relies_on(position) is none and every other: Int {
    other == position or identical(@relies_on(other), before.relies_on(other))
  }
}

// Whether undoing these changes, from the latest, makes one list of the other. A position's first
// change is the one that counts.
pub spec fn leads_back<T: Copy + Owned>(changes: [Change<T>], later: [T], earlier: [T]) -> Bool {
  opaque

  are_firsts_from(changes, earlier) and every position in 0..earlier.size {
    is_noted(changes, position)
      or (position < later.size and identical(later[position], earlier[position]))
  }
}

pub fn Journal.new() -> Journal<T> {
  claim result.saved.is_empty() and every items: List<T> { result.covers(items) }

  Journal { log: none, saved: proof_only([]) }
}

// Opens a mark on a list of this size.
internal fn Journal.mark(edit self, size: Size, now: ProofOnly<Snapshot<T>>) {
  proved require @covers(now.items) and now.items.size == size
  claim @covers(now.items) and identical(@saved, old @saved + [now])

  proof every_mark_is_in_reach(self, now.items)
  if @log is none { @log = Box.of(Log<T> {}) }
  edit log = @open_log()
  log.starts.push(Start { changes: log.changes.size, size })
  @saved = proof_only(@saved + [now])
}

// Remembers an item that's about to be changed or removed, unless the latest mark already has it.
internal inline fn Journal.note(edit self, position: Int, before: T) {
  proved require @relies_on(position) is none or identical(@relies_on(position), before)
  claim @has_noted(old self, position)

  if @log is not none { @note_once(position, before) }
}

// Puts a list back as it was at a mark, and closes the later ones.
internal fn Journal.roll_back(edit self, depth: Size, edit items: List<T>) {
  proved require @covers(items) and depth < @saved.size
  claim @covers(items) and identical(@saved, (old @saved)[..depth + 1])
  claim identical(items, @saved[depth].items)

  // The changes since this mark lead back to it, across any later marks.
  proof every_mark_is_in_reach(self, items)
  (size, changes) = (@size_at(depth), @since(depth))
  items.truncate(size)
  for at, change in reverse changes {
    invariant items.size <= size and leads_back(changes[..at], items, @saved[depth].items)

    if change.position < size {
      // Any gap that this fills had an item too, which an earlier change will put back.
      items.grow_to(change.position + 1, change.before)
      items[change.position] = change.before
    }
  }

  @rewind(depth)
}

// Closes a mark and the later ones. Their changes stay for as long as an earlier one is open.
internal fn Journal.keep(edit self, depth: Size, now: ProofOnly<Snapshot<T>>) {
  proved require @covers(now.items) and depth < @saved.size
  claim @covers(now.items) and identical(@saved, (old @saved)[..depth])

  if depth == 0 { @log = none } else { @open_log().starts.truncate(depth) }
  @saved = proof_only(@saved[..depth])
}

// Renumbers every item, both in the list and as each mark has it, so that no roll back undoes this.
internal fn Journal.renumber<T: Copy + Owned + Tagged>(
  edit self,
  edit items: List<T>,
  tags: [Tag],
) {
  proved require @covers(items) and tags.size < 1 << 32
  claim @covers(items) and identical(items, all_renumbered(old items, tags))
  claim @has_renumbered_marks_of(old self, tags)

  for at in 0..items.size {
    invariant items.size == old items.size and every other, item in old items {
      identical(items[other], if other < at { item.renumbered(tags) } else { item })
    }

    items[at] = items[at].renumbered(tags)
  }

  if edit @log is some(log) { renumber_changes(edit log.changes, tags) }
  @saved = proof_only(@saved.map(past => Snapshot { items: all_renumbered(past.items, tags) }))
  proof renumbering_keeps_the_log(@log, @saved, old @log, old @saved, tags)
  proof if not @saved.is_empty() {
    spec latest = @saved.size - 1
    prove old @log is not none and @log is not none
    if @log is some(log) and old @log is some(before) {
      spec from = log.starts[latest].changes
      renumbering_keeps_notes(
        log.changes[from..],
        before.changes[from..],
        @saved[latest].items,
        tags,
      )
    }
  }
}

fn renumber_changes<T: Copy + Owned + Tagged>(edit changes: List<Change<T>>, tags: [Tag]) {
  proved require tags.size < 1 << 32
  claim are_renumbered(changes, old changes, tags)

  for at in 0..changes.size { changes[at].before = changes[at].before.renumbered(tags) }
}

pub spec fn Journal.has_renumbered_marks_of<T: Copy + Owned + Tagged>(
  self,
  before: Journal<T>,
  tags: [Tag],
) -> Bool {
  tags.size < 1 << 32 and @saved.size == before.saved.size and every depth, past in @saved {
    identical(past.items, all_renumbered(before.saved[depth].items, tags))
  }
}

pub spec fn all_renumbered<T: Copy + Owned + Tagged>(items: [T], tags: [Tag]) -> [T] {
  opaque

  require tags.size < 1 << 32
  claim result.size == items.size
  claim every at in 0..items.size { identical(result[at], items[at].renumbered(tags)) }

  items.map(item => item.renumbered(tags))
}

pub inline fn Journal.is_marked(self) -> Bool {
  claim result or @saved.is_empty()

  @log is not none
}

// Whether a mark is open, and the list had this position at the latest one.
pub inline fn Journal.has_at_latest_mark(self, position: Size) -> Bool {
  claim result == (@saved.last() is some(latest) and position < latest.items.size)
  claim result or @relies_on(position) is none

  @log is some(log) and log.starts.last() is some(start) and position < start.size
}

pub fn Journal.size_at(self, depth: Size) -> Size {
  claim depth < @saved.size and result == @saved[depth].items.size

  @open_log().starts[depth].size
}

// Returns the changes since a mark, earliest first.
pub fn Journal.since(self, depth: Size) -> [Change<T>] {
  claim identical(result, @changes_since(depth))

  log = @open_log()
  log.changes[log.starts[depth].changes..]
}

// Forgets the changes since a mark, which have been undone, and closes the later marks.
pub fn Journal.rewind(edit self, depth: Size) {
  claim depth < old @saved.size and identical(@saved, (old @saved)[..depth + 1])
  claim @covers(@saved[depth].items)

  edit log = @open_log()
  log.changes.truncate(log.starts[depth].changes)
  log.starts.truncate(depth + 1)
  @saved = proof_only(@saved[..depth + 1])
}

inline fn Journal.open_log(self) -> edit Log<T> { (@log else panic("a mark is open")).value }

fn Journal.note_once(edit self, position: Int, before: T) {
  proved require @relies_on(position) is none or identical(@relies_on(position), before)
  claim @has_noted(old self, position)

  edit log = @open_log()
  start = log.starts.last() else panic("a log has a mark")
  if position >= start.size { return }

  if log.hints.size <= log.changes.size { log.hints.grow_to(2 * log.changes.size + 16, 0) }
  edit hint = log.hints[position % log.hints.size]
  if hint >= start.changes and log.changes.get(hint)?.position == position { return }

  hint = log.changes.size
  log.changes.push(Change { position, before })
}
