// Two groups of 500,000 members, which the benchmarks of moves and of trials start from.

import groups { GroupId, Groups }

internal const half = 500_000

internal data Halves { groups: Groups<Int>, first: GroupId, second: GroupId }

// The first group has the keys below `half`, and the second has the rest. A key is its own value.
internal fn Halves.new() -> Halves {
  var groups = Groups<Int>.new()
  (first, second) = (groups.add_group(), groups.add_group())
  for key in 0..2 * half {
    groups.insert(if key < half { first } else { second }, key, key)
  }

  Halves { groups, first, second }
}
