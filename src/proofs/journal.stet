// What always holds of a journal's log, and what follows from it.

part of journal

spec fn is_noted<T: Copy + Owned>(changes: [Change<T>], position: Int) -> Bool {
  any at in 0..changes.size { changes[at].position == position }
}

// The first change at each of the list's positions has the list's item.
spec fn are_firsts_from<T: Copy + Owned>(changes: [Change<T>], items: [T]) -> Bool {
  every at in 0..changes.size {
    position = changes[at].position
    not 0 <= position < items.size
      or identical(changes[at].before, items[position])
      or any earlier in 0..at { changes[earlier].position == position }
  }
}

// The changes between any two marks lead back to the earlier one.
spec fn is_log_of<T: Copy + Owned>(boxed: Box<Log<T>>?, saved: [Snapshot<T>]) -> Bool {
  opaque

  log = boxed else return saved.is_empty()
  (starts, changes) = (log.starts, log.changes)
  starts.size == saved.size
    and (every depth in 0..saved.size {
      starts[depth].size == saved[depth].items.size and starts[depth].changes <= changes.size
    })
    and (every depth in 0..saved.size {
      every earlier in 0..depth {
        (from, to) = (starts[earlier].changes, starts[depth].changes)
        from <= to and leads_back(changes[from..to], saved[depth].items, saved[earlier].items)
      }
    })
    and (saved.is_empty()
      or are_firsts_from(changes[starts[saved.size - 1].changes..], saved[saved.size - 1].items))
}

pub spec fn Journal.changes_since(self, depth: Int) -> [Change<T>] {
  log = @log else return []
  start = log.starts.get(depth) else return []
  log.changes[min(start.changes, log.changes.size)..]
}

pub proof fn every_mark_is_in_reach<T: Copy + Owned>(journal: Journal<T>, items: [T]) {
  require journal.covers(items)

  claim every depth in 0..journal.saved.size {
    leads_back(journal.changes_since(depth), items, journal.saved[depth].items)
  }
}
