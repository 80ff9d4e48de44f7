// What always holds of a journal's log, and what follows from it.

part of journal

spec fn is_noted<T: Copy + Owned>(changes: [Change<T>], position: Int) -> Bool {
  any at in 0..changes.size { changes[at].position == position }
}

// The first change at each of the list's positions has the list's item.
spec fn are_firsts_from<T: Copy + Owned>(changes: [Change<T>], items: [T]) -> Bool {
  every at in 0..changes.size {
    position = changes[at].position
    not 0 <= position < items.size
      or identical(changes[at].before, items[position])
      or any earlier in 0..at { changes[earlier].position == position }
  }
}

// The changes between any two marks lead back to the earlier one.
spec fn is_log_of<T: Copy + Owned>(boxed: Box<Log<T>>?, saved: [Snapshot<T>]) -> Bool {
  opaque

  log = boxed else return saved.is_empty()
  (starts, changes) = (log.starts, log.changes)
  starts.size == saved.size
    and (every depth in 0..saved.size {
      starts[depth].size == saved[depth].items.size and starts[depth].changes <= changes.size
    })
    and (every depth in 0..saved.size {
      every earlier in 0..depth {
        (from, to) = (starts[earlier].changes, starts[depth].changes)
        from <= to and leads_back(changes[from..to], saved[depth].items, saved[earlier].items)
      }
    })
    and (saved.is_empty()
      or are_firsts_from(changes[starts[saved.size - 1].changes..], saved[saved.size - 1].items))
}

pub spec fn Journal.changes_since(self, depth: Int) -> [Change<T>] {
  log = @log else return []
  start = log.starts.get(depth) else return []
  log.changes[min(start.changes, log.changes.size)..]
}

pub proof fn every_mark_is_in_reach<T: Copy + Owned>(journal: Journal<T>, items: [T]) {
  require journal.covers(items)

  claim every depth in 0..journal.saved.size {
    leads_back(journal.changes_since(depth), items, journal.saved[depth].items)
  }
}

// Each item that a mark had is still in the list, or else is in the log.
pub proof fn saved_items_are_stored<T: Copy + Owned>(journal: Journal<T>, items: [T], depth: Size) {
  require journal.covers(items), depth < journal.saved.size

  claim every position, item in journal.saved[depth].items {
    identical(items.get(position), item)
      or any change in journal.changes_since(0) { identical(change.before, item) }
  }

  every_mark_is_in_reach(journal, items)
}

spec fn are_renumbered<T: Copy + Owned + Tagged>(
  changes: [Change<T>],
  before: [Change<T>],
  tags: [Tag],
) -> Bool {
  tags.size < 1 << 32 and changes.size == before.size and every at in 0..changes.size {
    changes[at].position == before[at].position
      and identical(changes[at].before, before[at].before.renumbered(tags))
  }
}

proof fn renumbering_keeps_notes<T: Copy + Owned + Tagged>(
  changes: [Change<T>],
  before: [Change<T>],
  items: [T],
  tags: [Tag],
) {
  require are_renumbered(changes, before, tags)

  claim every position: Int { is_noted(changes, position) == is_noted(before, position) }
  claim if are_firsts_from(before, items) { are_firsts_from(changes, all_renumbered(items, tags)) }
}

proof fn renumbering_leads_back<T: Copy + Owned + Tagged>(
  changes: [Change<T>],
  before: [Change<T>],
  later: [T],
  earlier: [T],
  tags: [Tag],
) {
  require are_renumbered(changes, before, tags), leads_back(before, later, earlier)

  claim leads_back(changes, all_renumbered(later, tags), all_renumbered(earlier, tags))
}

proof fn renumbering_keeps_the_log<T: Copy + Owned + Tagged>(
  boxed: Box<Log<T>>?,
  saved: [Snapshot<T>],
  boxed_before: Box<Log<T>>?,
  saved_before: [Snapshot<T>],
  tags: [Tag],
) {
  require tags.size < 1 << 32,
    is_log_of(boxed_before, saved_before),
    saved.size == saved_before.size
  require every depth, past in saved {
    identical(past.items, all_renumbered(saved_before[depth].items, tags))
  }

  require (boxed is none) == (boxed_before is none)
  require if boxed is some(log) and boxed_before is some(before) {
    log.starts == before.starts and are_renumbered(log.changes, before.changes, tags)
  }

  claim is_log_of(boxed, saved)

  if boxed is some(log) and boxed_before is some(before) and not saved.is_empty() {
    prove every depth in 0..saved.size {
      every earlier in 0..depth {
        (from, to) = (log.starts[earlier].changes, log.starts[depth].changes)
        from <= to and leads_back(log.changes[from..to], saved[depth].items, saved[earlier].items)
      }
    } by {
      spec from = log.starts[earlier].changes
      spec to = log.starts[depth].changes
      renumbering_leads_back(
        log.changes[from..to],
        before.changes[from..to],
        saved_before[depth].items,
        saved_before[earlier].items,
        tags,
      )
    }
  }
}
