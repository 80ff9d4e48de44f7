# groups
A Stet package for mergeable groups of keyed numbers. You can raise or lower a whole group at once,
merge two groups, find any member by its key, and take a group's smallest or largest member. None of
those visits every member, so it suits simulations and clustering.

Add it to your program with `stet add PATH/TO/THIS/FOLDER local/groups`, and then:

```stet
import local/groups { Groups }

fn main() {
  var water = Groups<Text>.new()
  north = water.add_group()
  south = water.add_group()
  water.insert(north, "Ada", 12)
  water.insert(south, "Chen", 5)

  water.adjust_group(north, -4)  // Ada has 8.
  water.merge(north, south)  // Chen still has 5, and south is gone.
  water.adjust_group(north, -1)

  Console.print("{water.total(north)} in all")  // 11 in all
  while water.pop_min(north) is some(member) {
    Console.print("{member.key} has {member.value}")  // Chen has 4, and then Ada has 7
  }
}
```

demo/main.stet is a longer example. Build and run it with
`stet build demo/main.stet -o tmp/demo && tmp/demo`.

## Calls
A key can be of any type that can be copied and used in a Map, and is unique in the whole container.
A value is an Int. A `Member` has a `key` and a `value`.

| Call | What it does | Time |
|-|-|-|
| `add_group()` | Adds an empty group, and returns its `GroupId` | O(1) |
| `insert(group, key, value)` | Adds a member. Earlier adjustments don't apply to it | O(log n) |
| `adjust_group(group, amount)` | Adds to every member that's in the group now | O(1) |
| `adjust(key, amount)` | Adds to one member | O(log n) |
| `merge(target, source)` | Moves the members of `source` into `target`, and removes `source` | O(log n) |
| `min(group)`, `max(group)` | Returns that `Member`, or none if the group is empty | O(1) |
| `pop_min(group)`, `pop_max(group)` | The same, and removes it | O(log n) |
| `value(key)`, `group_of(key)` | Returns a member's value or group, or none | O(log n) |
| `remove(key)` | Removes a member and returns its value, or none | O(log n) |
| `size(group)`, `total(group)` | Returns the number of members, or their exact sum as an i128 | O(1) |
| `has(key)`, `has_group(group)` | Says whether it exists | O(1) |
| `members(group)` | Lists the members, oldest first | O(n log n) |
| `remove_group(group)` | The same, and removes them and the group | O(n log n) |

- A tie goes to the member that was inserted first, at both ends.
- A call that can't be done fails with a `Refusal`, and changes nothing. That's `:unknown_group`,
  `:unknown_key`, `:duplicate_key`, or `:overflow` if a member's value wouldn't fit in an Int.
- Use a `GroupId` only with the container that gave it, or a later copy. In another container it
  may name some other group.

## Speed
Each group is a balanced tournament tree, whose branches store offsets (src/forest.stet). In the
table, n is the group's size, and the times are for the worst case, apart from hashing a key and
growing a list. Memory is used again after a removal, but isn't given back. A container has room for
2^32 members, and panics beyond that.

These are the nanoseconds per call on one server, with keys in random order. To time your own, run
`stet build bench/main.stet -o tmp/bench && tmp/bench 1000000`, which peaks at about 290 MB.

| Members | `adjust_group` and `min` | `merge` | `insert` | `value` | `adjust` | A pop |
|-|-|-|-|-|-|-|
| 10,000 | 5 | 230 | 360 | 150 | 320 | 630 |
| 1,000,000 | 7 | 800 | 1,100 | 1,400 | 1,600 | 2,200 |

## What's proved, and what's tested
**Proved,** for calls that return. The proofs are checked for Int keys, and the second for Text.
- A refused change leaves the whole container as it was.
- `adjust_group` changes the `value` of each member of that group by exactly the amount, and nobody
  else's (proved.stet).
- `adjust` is refused just when the key is unknown or its value would overflow. `adjust_group` is
  refused just when the group is unknown or one of its recorded extremes would overflow. `insert`,
  `merge` and the pops are refused only for an unknown group or a duplicate key.
- `insert` and `adjust_group` change the group's total by exactly the right amount. `merge` adds the
  two sizes and the two totals, and keeps every key.
- A pop returns what `min` or `max` would have, and that key is then gone.
- Combining the true extremes of two sets of members gives the true extremes of both, with ties to
  the older. If the extremes are true, shifting them is refused just when some member would
  overflow. Storing them as offsets loses nothing (src/extremes_laws.stet).

**Only tested:** that the trees are linked, balanced and updated correctly. So it's tests that show
that inserting, merging, `adjust` and removing leave the other values alone, that `adjust` gives the
right value, that the recorded extremes are the true ones, that a total stays the sum of the values,
and that calls end within the times above. They compare every call with a plain list
(tests/model.tests), audit each node of the trees, and check the answers for 500,000 members
(test/large.sh).

**Checked at run time:** the trees' indexes and arithmetic, so that a bug there would panic and not
wrap around.
