// Uses up all but a few births, as inserting and removing a member would in some minutes.
pub fn leave_births(edit forest: Forest, count: Size) {
  forest.next_birth = max(forest.next_birth, u32(u32.max_value() - count))
}
