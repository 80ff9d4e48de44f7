import ./forest { leave_births }

// Skips ahead, so that this many more insertions come before the one that renumbers the births.
pub fn renumber_after<K: Key + Copy + Owned>(edit groups: Groups<K>, insertions: Size) {
  leave_births(edit groups.forest, insertions)
}
