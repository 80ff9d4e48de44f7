# groups
This Stet package keeps numbers in groups, each number under its own key. You can raise or lower a
whole group at once, merge two groups, find or move any member by its key, and take a group's
smallest or largest member. None of those visits every member of a large group, so it suits
simulations and clustering. You can also try any changes, and take them back.

## Getting started
Add the package to your program with `stet add PATH/TO/THIS/FOLDER local/groups`. This program makes
two groups, lowers and merges them, and then takes their members from the smallest up.

```stet
import local/groups { Groups }

fn main() {
  var water = Groups<Text>.new()
  north = water.add_group()
  south = water.add_group()
  water.insert(north, "Ada", 12)
  water.insert(south, "Chen", 5)

  water.adjust_group(north, -4)  // Ada has 8.
  water.merge(north, south)  // Chen still has 5, and south is gone.
  water.adjust_group(north, -1)

  Console.print("{water.total(north)} in all")  // 11 in all
  while water.pop_min(north) is some(member) {
    Console.print("{member.key} has {member.value}")  // Chen has 4, and then Ada has 7
  }
}
```

It prints:

```text
11 in all
Chen has 4
Ada has 7
```

demo/main.stet is a longer example, which `stet run demo/main.stet` runs.

## Calls
A key can be of any type that can be copied and used in a Map, and is unique in the whole container.
A value is an Int, and a `Member` has a `key` and a `value`. In the times, n is the size of the
group, or of the larger one if there are two.

| Call | What it does | Time |
|-|-|-|
| `add_group()` | Adds an empty group, and returns its `GroupId` | O(1) |
| `insert(group, key, value)` | Adds a member. Earlier adjustments don't apply to it | O(log n) |
| `adjust_group(group, amount)` | Adds to every member that's in the group now | O(1) |
| `adjust(key, amount)` | Adds to one member | O(log n) |
| `merge(target, source)` | Moves the members of `source` into `target`, and removes `source` | O(log n) |
| `move(key, group)` | Puts one member in `group`, with the value and the age that it has now | O(log n) |
| `min(group)`, `max(group)` | Returns that `Member`, or none if the group is empty | O(1) |
| `pop_min(group)`, `pop_max(group)` | Removes that member, and returns it | O(log n) |
| `value(key)`, `group_of(key)` | Returns a member's value or group, or none | O(log n) |
| `remove(key)` | Removes a member and returns its value, or none | O(log n) |
| `size(group)`, `total(group)` | Returns the number of members, or their exact sum as an i128 | O(1) |
| `has(key)`, `has_group(group)` | Says whether it exists | O(1) |
| `members(group)` | Lists the members, oldest first | O(n log n) |
| `remove_group(group)` | Removes the group and its members, and lists them | O(n log n) |
| `mark()` | Opens a `Mark`, and returns it | O(1) |
| `roll_back(mark)` | Undoes every change since the mark, which stays open | At most that of the calls since |
| `keep(mark)` | Closes the mark, and changes no member or group | At most that of the calls since |

- A tie goes to the member that was inserted first, at both ends, wherever it has been since.
- After a move, a member gets its new group's later adjustments, and no more of its old group's.
  Moving a member to its own group does nothing.
- A group stays when its last member leaves, until it's merged away or removed.
- A call that can't be done fails with a `Refusal`, and changes nothing. That's `:unknown_group`,
  `:unknown_key`, `:duplicate_key`, `:unknown_mark` if a mark is closed, or `:overflow` if a
  member's value wouldn't fit in an Int.

## Trials
To try some changes, open a mark, make them and look at the result. Then roll back to the mark, or
keep them. This function also needs `GroupId` in the import.

```stet
// Merges two groups, unless that would put their values more than 10 apart.
fn merge_if_close(edit water: Groups<Text>, target: GroupId, source: GroupId) {
  mark = water.mark()
  {
    water.merge(target, source)
    if water.min(target) is some(low) and water.max(target) is some(high) {
      if i128(high.value) - low.value > 10 { water.roll_back(mark) }  // source is back.
    }
  } catch refusal {
    // A refusal leaves the mark open. Take the trial back and close it, and then tell the caller.
    water.roll_back(mark)
    water.keep(mark)
    fail refusal
  }

  water.keep(mark)  // A roll back leaves its mark open too, so close it either way.
}
```

- A refusal doesn't close a mark, or undo the calls before it. So catch it before it leaves the
  function that has the mark, as above, or every later change is remembered for that mark.
- After a roll back, every member has the value, the group and the age that it had at the mark, and
  every group is back under its old id. The ids of groups that were added since are refused for
  good.
- Marks nest to any depth. `roll_back` and `keep` both close all later marks, and a closed mark
  never opens again. An earlier mark can still undo what a later one kept.
- A copy of a container has the same open marks, and the two then go on independently.

## Limits
- **If your program has any claim, its first `stet release` or `stet prove` takes one to two minutes
  on four cores,** even if the claim has nothing to do with this package. Stet proves the parts of
  the package that you use, and the package can't turn that off. Later releases take seconds, until
  you change machines, lose Stet's cache or update the package. Commit the proofs/found/ that Stet
  writes in your program, which shortens the wait. A program with no claims doesn't wait.
- **Use a `GroupId` or a `Mark` only with the container that gave it,** or a later copy. Any other
  container may take it for one of its own, with no warning.
- **A container has room for about 2^32 members,** and as many groups and buckets, and panics beyond
  that. A bucket holds up to 32 members of one group. While a mark is open, members that have left
  may count too.
- **The times above are for the worst case, with three exceptions.** They leave out hashing a key,
  growing a list, and a pause once in 2^32 insertions, which is about 40 ms for 1,000,000 members.
- **Memory is used again after a removal, but isn't given back.** A removed key is kept until a new
  one takes its place. A group of 1,000,000 Int keys takes about 65 MB, and removals or moves can
  leave gaps that take it to 290 MB at worst. Even a group of one takes about 200 bytes.
- **An open mark takes memory for what has changed since,** including changes that a later mark
  kept. So close a mark when you no longer need it.

## What's proved, and what's only tested
These are proved for any sequence of calls and groups of any size, as long as the calls return:
- `insert` gives a member exactly its starting value. `adjust` adds exactly the amount to that one
  member, and `adjust_group` adds it to each member of the group. None of them changes anyone else.
- `merge` and `move` keep every member with its value and its age, and change the groups of just the
  members that they should.
- `min` and `max` return the group's true extreme, with a tie going to the older member, and return
  none just if it's empty. A pop returns the same. A new member is younger than all the others, and
  no call changes who is older than whom.
- A pop, `remove` and `remove_group` take out just the members that they should.
- `has`, `value` and `group_of` tell the truth about every key. `members` and `remove_group` list
  every member of the group once, with its value, oldest first, and nobody else.
- `size` is the number of a group's members, and `total` is the exact sum of their values.
- After `roll_back` there are just the groups and the members that there were at the mark, with the
  same values, groups and order of age. `mark` and `keep` change none of those. Only `roll_back` and
  `keep` close marks, and no call changes what an open mark would go back to.
- Apart from a roll back, only `add_group` adds a group, and only `merge` and `remove_group` take
  one away. The id of a group that has gone is refused, unless a roll back returns that group. A
  container never gives the same id or mark twice, and a closed mark stays closed.
- A call is refused just when its group or key is unknown, its key is a duplicate, its mark isn't
  open, or some member's value would overflow, and its `Refusal` says which. `has`, `has_group`,
  `value`, `group_of` and `remove` return false or none instead. A refused call changes nothing,
  though a refused `insert` may leave the container using more memory.

The proofs are about the code that runs. They're checked here with Text keys, and most of them with
Int keys too. Other types of key run the same code, but aren't proved here.

`has`, `value`, `group_of`, `min`, `max`, `size` and `total` are also proved to return, and never to
panic. Your own claims can call those and `has_group`, and can rely on everything above, as the laws
in proved.stet do. **`members` isn't proved to return,** so call it in your function's body and not
in its claim.

It's only tested that the other calls return without a panic, that all calls are within their times,
and that memory is used again. The tests of times catch a call that visits every member of a large
group, but not one that's just a few times slower. The figures for memory were measured by hand.
Some indexes, counts and links are checked as the code runs, so a bug there would panic, and not
give a wrong answer. The tests also cover what's proved, by comparing every call with a plain list.

To read the claims themselves, see the calls in src/container.stet. Their words are defined in
src/standings.stet. proved.stet and src/trial_laws.stet have laws about several calls.

## For maintainers
NOTES.md has the rules that must always hold, and bench/README.md has measurements and how to take
them. Each module begins by saying what it's for, and these are the ones to read first:

| Module in src/ | What it has |
|-|-|
| container.stet | The calls that users make |
| roster.stet | The keys, and where each member is |
| forest.stet | The groups, each of which is one bucket or a tree |
| buckets.stet | Buckets, which are searched with vector instructions |
| trees.stet | Balanced tournament trees of buckets, whose nodes store the pending offsets |
| journal.stet | What a roll back needs |
| renumbering.stet | How ages are stored, and the reason for the rare pause |

The forest is proved to agree with one plain table of rows (src/rows.stet), and its trees to stay
balanced. src/proofs/ says what always holds of each structure. None of that is compiled, and a call
whose name begins with `proof_only` does nothing at run time. To read a module without its claims
and proofs, run `stet doc src/trees.stet --code`.

Before you commit, run `stet prove --thorough`, which takes about five minutes from nothing, and
`stet test --thorough --scripts`. After changing any proof, run slow/release.sh too. It takes
minutes to release programs that have claims of their own, where a proof that passes here may fail.
