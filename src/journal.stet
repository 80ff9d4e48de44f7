// What a list's items were before they changed, so that the list can go back to a mark.
//
// The list's owner calls `note` before it changes or removes an item. Adding one needs no note,
// since each mark has the list's size. A mark is known by its depth, which is 0 for the earliest.

pub data Change<T> { position: Int, before: T }

// How many changes had been noted when a mark was made, and the list's size then.
type Start { changes: Size, size: Size }

type Log<T: Copy + Owned> {
  starts: List<Start> = [],
  changes: List<Change<T>> = [],
  // Where each position's latest change may be. Positions share these, and a wrong one only costs a
  // second note. There are more of them than changes, so a long log has one for every position.
  hints: List<Size> = [],
}

// It has no log while no mark is open, so it then costs one word.
pub type Journal<T: Copy + Owned> { log: Box<Log<T>>? }

pub fn Journal.new() -> Journal<T> { Journal { log: none } }

// Opens a mark on a list of this size.
pub fn Journal.mark(edit self, size: Size) {
  if @log is none { @log = Box.of(Log<T> {}) }
  edit log = @open_log()
  log.starts.push(Start { changes: log.changes.size, size })
}

// Remembers an item that's about to be changed or removed, unless the latest mark already has it.
pub inline fn Journal.note(edit self, position: Int, before: T) {
  if edit @log is some(log) { log.value.note(position, before) }
}

// Remembers it even then, for an owner that has to retrace every step.
pub inline fn Journal.note_again(edit self, position: Int, before: T) {
  if edit @log is some(log) { log.changes.push(Change { position, before }) }
}

// Puts a list back as it was at a mark, and closes the later ones.
pub fn Journal.roll_back(edit self, depth: Size, edit items: List<T>) {
  size = @size_at(depth)
  items.truncate(size)
  for change in reverse @since(depth) {
    if change.position < size {
      // Any gap that this fills had an item too, which an earlier change will put back.
      items.grow_to(change.position + 1, change.before)
      items[change.position] = change.before
    }
  }

  @rewind(depth)
}

// Closes a mark and the later ones. Their changes stay for as long as an earlier one is open.
pub fn Journal.keep(edit self, depth: Size) {
  if depth == 0 { @log = none } else { @open_log().starts.truncate(depth) }
}

pub fn Journal.size_at(self, depth: Size) -> Size { @open_log().starts[depth].size }

// Returns the changes since a mark, earliest first.
pub fn Journal.since(self, depth: Size) -> [Change<T>] {
  log = @open_log()
  log.changes[log.starts[depth].changes..]
}

// Forgets the changes since a mark, which have been undone, and closes the later marks.
pub fn Journal.rewind(edit self, depth: Size) {
  edit log = @open_log()
  log.changes.truncate(log.starts[depth].changes)
  log.starts.truncate(depth + 1)
}

inline fn Journal.open_log(self) -> edit Log<T> { (@log else panic("a mark is open")).value }

fn Log.note(edit self, position: Int, before: T) {
  start = @starts.last() else panic("a log has a mark")
  if position >= start.size { return }

  if @hints.size <= @changes.size { @hints.grow_to(2 * @changes.size + 16, 0) }
  edit hint = @hints[position % @hints.size]
  if hint >= start.changes and @changes.get(hint)?.position == position { return }

  hint = @changes.size
  @changes.push(Change { position, before })
}
