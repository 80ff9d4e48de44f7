# groups
A Stet package for mergeable groups of keyed numbers. You can raise or lower a whole group at once,
merge two groups, find or move any member by its key, and take a group's smallest or largest member.
None of those visits every member of a large group, so it suits simulations and clustering. You can
also try any changes, and take them back.

## Getting started
Add it to your program with `stet add PATH/TO/THIS/FOLDER local/groups`, and then:

```stet
import local/groups { Groups }

fn main() {
  var water = Groups<Text>.new()
  north = water.add_group()
  south = water.add_group()
  water.insert(north, "Ada", 12)
  water.insert(south, "Chen", 5)

  water.adjust_group(north, -4)  // Ada has 8.
  water.merge(north, south)  // Chen still has 5, and south is gone.
  water.adjust_group(north, -1)

  Console.print("{water.total(north)} in all")  // 11 in all
  while water.pop_min(north) is some(member) {
    Console.print("{member.key} has {member.value}")  // Chen has 4, and then Ada has 7
  }
}
```

It prints:

```text
11 in all
Chen has 4
Ada has 7
```

demo/main.stet is a longer example. Build and run it with
`stet build demo/main.stet -o tmp/demo && tmp/demo`.

## Trials
Open a mark, make some changes and look at the result. Then roll back to the mark, or keep it.

```stet
// Merges two groups, unless that would put their values more than 10 apart.
fn merge_if_close(edit water: Groups<Text>, target: GroupId, source: GroupId) {
  mark = water.mark()
  {
    water.merge(target, source)
    if water.min(target) is some(low) and water.max(target) is some(high) {
      if i128(high.value) - low.value > 10 { water.roll_back(mark) }  // source is back.
    }
  } catch refusal {
    // A refusal leaves the mark open. Take the trial back and close it, and then tell the caller.
    water.roll_back(mark)
    water.keep(mark)
    fail refusal
  }

  water.keep(mark)  // A roll back leaves its mark open too, so close it either way.
}
```

- A refusal doesn't close a mark, or undo the calls before it. So catch it before it leaves the
  function that has the mark, as above, or every later change is remembered for that mark.
- After a roll back, every member has the value, the group and the age that it had at the mark, and
  every group is back under its old id. The ids of groups that were added since are refused for
  good.
- Marks nest to any depth. `roll_back` and `keep` both close all later marks, and a closed mark
  never opens again. An earlier mark can still undo what a later one kept.
- A copy of a container has the same open marks, and the two then go on independently.

## Calls
A key can be of any type that can be copied and used in a Map, and is unique in the whole container.
A value is an Int. A `Member` has a `key` and a `value`.

| Call | What it does | Time |
|-|-|-|
| `add_group()` | Adds an empty group, and returns its `GroupId` | O(1) |
| `insert(group, key, value)` | Adds a member. Earlier adjustments don't apply to it | O(log n) |
| `adjust_group(group, amount)` | Adds to every member that's in the group now | O(1) |
| `adjust(key, amount)` | Adds to one member | O(log n) |
| `merge(target, source)` | Moves the members of `source` into `target`, and removes `source` | O(log n) |
| `move(key, group)` | Puts one member in `group`, with the value and the age that it has now | O(log n) |
| `min(group)`, `max(group)` | Returns that `Member`, or none if the group is empty | O(1) |
| `pop_min(group)`, `pop_max(group)` | The same, and removes it | O(log n) |
| `value(key)`, `group_of(key)` | Returns a member's value or group, or none | O(log n) |
| `remove(key)` | Removes a member and returns its value, or none | O(log n) |
| `size(group)`, `total(group)` | Returns the number of members, or their exact sum as an i128 | O(1) |
| `has(key)`, `has_group(group)` | Says whether it exists | O(1) |
| `members(group)` | Lists the members, oldest first | O(n log n) |
| `remove_group(group)` | The same, and removes them and the group | O(n log n) |
| `mark()` | Opens a `Mark`, and returns it | O(1) |
| `roll_back(mark)` | Undoes every change since the mark, which stays open | That of the calls since, at most |
| `keep(mark)` | Closes the mark, and changes no member or group | The same |

- A tie goes to the member that was inserted first, at both ends, wherever it has been since.
- After a move, a member gets its new group's later adjustments, and no more of its old group's. The
  old group stays, even if it's empty. Moving a member to its own group does nothing.
- A call that can't be done fails with a `Refusal`, and changes nothing. That's `:unknown_group`,
  `:unknown_key`, `:duplicate_key`, `:unknown_mark` if a mark is closed, or `:overflow` if a
  member's value wouldn't fit in an Int.
- Use a `GroupId` or a `Mark` only with the container that gave it, or a later copy. In another
  container it may name some other group or mark.

## Speed
A group of up to 32 members is one bucket, which is searched with vector instructions. A larger one
is a balanced tournament tree of buckets, 16 wide, whose nodes store offsets (src/trees.stet).

In the table above, n is the group's size, or the larger one's if there are two. The times are for
the worst case, apart from hashing a key, growing a list, and renumbering the members' ages once in
2^32 insertions. A container has room for about 2^32 members and as many buckets, and panics beyond
that. While a mark is open, members that have left may count too.

Memory is used again after a removal, but isn't given back, and a removed key is kept until a new
one takes its place. A large group only inserts into its last bucket, so the gaps in another stay
until that bucket is empty. One group of 1,000,000 Int keys peaks at 65 MB as it's filled, at about
115 MB if members keep leaving and joining at random, and at 290 MB if each is left in its own
bucket. Moves alone can reach that worst case.

These are the nanoseconds per call on one server with AVX-512, with keys in random order. To time
your own, run `stet build bench/main.stet -o tmp/bench && tmp/bench 1000000`. That peaks at about
310 MB, because it starts with a group for each member, and even a group of one takes 192 bytes.

| Members | `adjust_group` and `min` | `merge` | `insert` | `value` | `adjust` | A pop |
|-|-|-|-|-|-|-|
| 10,000 | 3 | 150 | 45 | 17 | 40 | 80 |
| 1,000,000 | 3 | 560 | 260 | 170 | 300 | 220 |

A `move` between two groups of 500,000 takes about 750 ns with keys in random order, and 220 ns with
keys in rising order. It leaves a gap as a removal does, so endless random moves there settle at
about 110 MB. To time your own, run `stet build bench/moves.stet -o tmp/moves && tmp/moves 200000`.

bench/jobs.stet has whole jobs. Run one with
`stet build bench/jobs.stet -o tmp/jobs && tmp/jobs numbers`. With only AVX2, the first two take
about a fifth and two fifths longer.

| Job | What it does | Time | Memory |
|-|-|-|-|
| `numbers` | Simulates 1,000,000 members in 100,000 groups, until they've all merged | 1.5 s | 91 MB |
| `texts` | The same for 10,000 members with text keys and many ties, 100 times | 0.4 s | 2 MB |
| `arborescence` | Runs Chu-Liu/Edmonds on 400,000 nodes and 2,000,000 arcs | 0.6 s | 193 MB |

package.counts is a profile of all the jobs, which saves about 4%. After a large change, take it
again with `stet build --profile --for-package`.

### What a trial costs
While a mark is open, each bucket, branch and member that's about to change is first copied to a
journal (src/journal.stet). A roll back copies those back, and visits nothing else. So undoing a
call may cost as much as making it did. The other calls keep their bounds. A renumbering of the ages
covers the journals too, so no roll back undoes it, and it doesn't come again for another mark.

These are for two groups of 500,000 members. To time your own, run
`stet build bench/trials.stet -o tmp/trials && tmp/trials 200000`.

| Trial | Time |
|-|-|
| `adjust_group`, `merge`, `pop_min` and `roll_back`, to a mark that stays open | 0.6 µs |
| `mark`, five calls on random members, `roll_back` and `keep` | 1.5 µs |

- A roll back leaves its part of the journals to be used again, and keeping the earliest mark frees
  them. So the first trial above stays at 65 MB, however often it's made.
- An open mark takes about 150 bytes, and its journals grow with what has changed. Popping all
  1,000,000 members in one trial takes about 45 MB more, and 10 ms to roll back.
- Changes that are kept inside an earlier mark stay in the journals until that one is rolled back or
  closed. That's about 150 bytes for each kept `adjust_group`, so close a mark that you no longer
  need.
- A member that leaves under a mark may keep its key's place until no mark is open, so that a roll
  back never has to put a key back. A key that has gone is copied and hashed once more, when a new
  one takes its place, and costs later trials nothing.
- A program that makes no mark pays for them too, with up to 8% of the jobs' times above, 4 bytes
  for each bucket, and about 130 bytes for each container.

## What's proved, and what's tested
**Proved,** for any sequence of calls and groups of any size, as long as the calls return:
- `adjust_group` gives each of the group's members exactly the amount, `adjust` gives it to just
  one, and `insert` gives a member exactly its starting value. None of them changes anyone else.
- `merge` keeps every member with its value and its age, and moves just the source's. The source's
  id is then refused, as is that of a removed group, and only a roll back can bring either back. No
  other group comes or goes.
- `move` puts just its member in the group, and keeps every member with its value and its age. The
  old group's size and total lose exactly that member, the new one's gain it, and no group comes or
  goes. A move to the member's own group changes nothing.
- `min` and `max` return the group's true extreme, with a tie going to the older member, and return
  none just if it's empty. A pop returns the same. A new member is younger than all the others, and
  no call changes who is older than whom.
- A pop, `remove` and `remove_group` take out just the members that they should, and change no
  other.
- `has`, `value` and `group_of` tell the truth about every key. `members` and `remove_group` list
  every member of the group once, with its value, oldest first, and nobody else.
- `size` is the number of a group's members, and `total` is the exact sum of their values. An
  insertion adds its value to the total, `adjust_group` adds the amount times the size, and a merge
  adds the two sizes and the two totals.
- After `roll_back` there are just the groups and the members that there were at the mark, with the
  same values, groups, order of age, sizes and totals. `mark` and `keep` change none of those, and
  all the other rules here hold whatever marks are open.
- `roll_back` closes just the later marks, and `keep` closes those and its own. No other call closes
  a mark, and none changes what an open one would go back to.
- A container never gives the same id or mark twice, though two copies may each give the same one.
  A closed mark stays closed. The id of a group that has gone is refused for good, once no roll back
  could bring that group back.
- A call is refused just when its group or key is unknown, its key is a duplicate, its mark isn't
  open, or some member's value would overflow, and its `Refusal` says which. A refused call changes
  nothing. `has`, `has_group`, `value`, `group_of` and `remove` are never refused, and return false
  or none instead.
- `has`, `value`, `group_of`, `min`, `max`, `size` and `total` always finish, and never panic.
- The trees stay balanced: all of a tree's leaves are at one depth, none is empty, and each branch
  but the root has at least 4 children.

This is about the code that runs, including the vector search, the offsets that wrap modulo 2^64 and
the renumbering of ages. The proofs are checked with Text keys, and most of them with Int keys too.
Other types of key run the same code, but aren't proved here. A refused `insert` changes no answer,
but may leave the container using more memory.

**Only tested:** that the other calls return without a panic, that all are within the times above,
and that memory is used again.

The tests also cover what's proved. They compare every call with a plain list (tests/model.tests),
compare a tree of 120,000 members and its pops with a plain table (tests/high_trees.tests), audit
each node of the trees, check the answers for 500,000 members (test/large.sh) and for trials and
moves on 1,000,000 (test/trials.sh, test/moves.sh), and compare the whole jobs' answers with those
of an earlier design (test/jobs.sh). The tests of times, in the first three of those scripts, catch
a call that visits every member of a large group, but not one that's just a few times slower. Others
catch a renumbering of the ages that comes again for each mark (tests/births.tests), and trials that
each pay for a key that has gone (tests/gone_keys.tests). test/readme.sh runs the example of a trial
above. The figures for memory were measured by hand.

**Checked at run time:** indexes, counts and a few facts about links, such as the list of vacant
slots. A bug there would panic, and not give a wrong answer.

### Reading the proofs
The claims are on the calls in src/container.stet, in words that src/standings.stet defines.
proved.stet has laws about several calls, which use only what a user can see. Under those, each
module is proved to agree with one plain table of rows (src/rows.stet), and src/proofs/ says what
always holds of the buckets, the trees, the forest and the journals. None of that is compiled. To
read a module without it, run `stet doc src/trees.stet --code`.

Proving it all from nothing takes about three minutes on four cores.

### Claims in your own program
A program with no claims is released in about a second (test/importer.sh). **If it has any claim,
even one that has nothing to do with this package, its first `stet release` or `stet prove` takes
one to two minutes on four cores.** Stet then proves the parts of the package that the program
reaches, for its types of key. It does that for any package that has a claim on a type or a
`proved require`, and the package can't turn it off. Later releases take seconds, from Stet's cache.
The wait comes again on a machine without that cache, or with a new version of the package. Commit
the proofs/found/ that Stet writes in your program, which shortens it.

Your claims can rely on the package's, as those in proved.stet do, and can themselves call `value`
and the other questions that are proved to finish. slow/release.sh releases such programs, with
Text, Int and record keys. It takes minutes, so `stet test` doesn't run it. Run it after changing
any proof, since one that passes here may fail in a program.
