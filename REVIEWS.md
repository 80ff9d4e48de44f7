# Reviews

## 2027-01-09, at b8e042e
No call gave a wrong answer or panicked. There are two bugs, one of time and one of memory. Each was
seen from a program that imports the package, built by `stet build`.

### Bug 1: backing out of nested marks can take minutes
It's rare, since a container has to reach its 2^32nd insertion while marks are open. The loop below
gets there in about two minutes.

```stet
var groups = Groups<Int>.new(), marks = List<Mark>()
(big, spare) = (groups.add_group(), groups.add_group())
for key in 0..1_000_000 { groups.insert(big, key, key % 1000) }
for _ in 1_000_000..(1 << 32) - 1 {
  groups.insert(spare, -1, 0)
  _ = groups.remove(-1)
}

for _ in 0..2000 {
  marks.push(groups.mark())
  groups.adjust_group(big, 1)
}

groups.insert(spare, -1, 0)
for mark in reverse marks {  // Time this loop.
  groups.roll_back(mark)
  groups.keep(mark)
}
```

- **Right:** well under a second. Each roll back but the first undoes just one `adjust_group`, which
  by rule 6 of NOTES.md never visits every member of a large group. README.md says that a roll back
  takes at most the time of the calls since its mark. It allows for renumbering the ages "once in
  2^32 insertions" and then "once more", which would be about 40 ms each here.
- **Seen:** 80 s, or 40 ms for every roll back. With one insertion fewer in the long loop, it takes
  0.07 ms in all. The answers are right both times.
- **Also seen,** with 10,000 nested marks and one insertion under each, starting 5,000 short of 2^32:
  rolling back a mark at a time takes 175 s, and rolling straight back to the first takes 44 ms.

### Bug 2: README.md's `merge_if_close` leaves its mark open if the merge is refused
Copy that function as it's printed. Group A has a = 0, B has b = 1, and C has c = 1000. Call it on
A and B, which merges them. Call it on A and B again, and catch the `:unknown_group`, as a
clustering with a stale pair would. Then, 10,000,000 times, adjust A by -1 and call it on A and C.

- **Right:** under 15 MB, as without the refused call. The example says to close the mark "either
  way", and no trial is under way between the calls.
- **Seen:** 816 MB, with no warning. The caller never gets the mark, so it can't close it. The
  package does as documented, but this is the only example of a trial that README.md gives.

### For the owner to decide
README.md names both of these gaps.
- **An id from another copy is accepted without warning.** Save a copy, add a group X, go back to
  the copy, and add a group Y. Then X == Y, and `adjust_group(X, 100)` raises Y's members. A mark
  from the abandoned copy likewise rolls back a new one. You accepted this in the ticket for trials,
  so it needs nothing unless you've changed your mind.
- **Moves alone can reach the worst case for memory.** Move 1,000,000 members into a group one at a
  time, and after each, move 31 others out and back, taking turns between two such sets. That peaks
  at 285 MB, where README.md gives 110 MB for random moves. Is that acceptable?

### What else was tried
- 1,400 random runs against a plain model, with every call, nested marks and copies. They had up to
  200,000 keys, of seven types, and values that were all tied, nearly tied or at both ends of Int.
- Times on 1,024 members and on about 1,000,000: keys that differ only in their high bits, endless
  new keys, 200,000 nested marks, small trials inside a large one, and merging a large group into
  tiny ones. None grew by more than the cache would explain, and a `--dev` build was fast too.
- Adding and removing 2^31 groups, and then moves and trials as those ids ran out. None came twice.
- `stet prove` says that the loops of `Roster.roll_back` are "not proved, since this program doesn't
  build their code". They are proved, for the programs that do build them: a slip that was put into
  one of them, in a scratch copy, was refused.

## 2027-01-09, a second review, at 20611f4
This one looked where the first didn't: at programs that import the package, and at other builds and
sizes. No call gave a wrong answer or panicked. There's one new bug. The code hasn't changed since
the first review, so its two are still open.

### Bug 3: a program that uses the package can't be released if it has a claim of its own
Make a program by `stet new . tool empty`, and add the package as README.md says. Put README.md's
first example in src/main.stet, add this function, and run `stet release`.

```stet
fn double(x: u8) -> Int {
  claim result >= 0

  2 * Int(x)
}
```

- **Right:** it's released. SPEC.md asks for a package that other programs import, and README.md
  says that they don't have to prove it, unless one of their own claims relies on the package's.
  This one doesn't. The example without the function is released in under a second, and so is the
  function without the package.
- **Seen:** it sets about proving the package, and ends with `release: FAILED: the claim at
  deps/local.groups/src/buckets.stet:502 isn't proved`, because the search reaches its limit at
  line 510. `stet prove --thorough --fresh` fails there too, after about a minute.
- **A claim that does rely on the package fails at the same line,** so a user can't build on what
  README.md calls proved. Try `claim if succeeds { groups.has(key) }` on a function that inserts
  the key, or `two_members_add_up` from proved.stet. A claim about `merge` fails with both Text and
  Int keys. All eight programs that had a claim and used the package failed.
- **Nothing here shows it.** `stet prove` passes in the package, and so does test/importer.sh, whose
  program has no claim. In the importer, `stet build`, `stet test` and `stet prove deps` all pass.
  Neither running that last one first nor copying proofs/found/ across helps.
- It's older than `move`, since the package at 6abe2d4 fails too.

### For the owner to decide
README.md names both of the gaps that meet here: a removed key is kept, and the times leave out
hashing a key.
- **One long key can slow other keys' trials after it has gone.** Pop a member whose key is 1 MB of
  text. Then repeat `mark`, an `insert` of the key "new", `roll_back` and `keep`. Every round takes
  300 µs, against 3 µs if the key had 10 KB and 0.5 µs if it had 10 bytes. Is that acceptable? It
  only matters if keys can be as long as documents.

### What else was tried
- Random runs of 20,000 steps against a plain model, with nested marks, ties, and values near 2^53
  and at both ends of Int. There were 300 each for a plain build, `--no-avx512`, `--min` and Wasm,
  100 for a release, and 15 for JavaScript. An ARM build compiled, but wasn't run.
- 140,000,000 members near the top of Int, in two groups, through a trial, a merge and popping them
  all. Every pop and total was right. It took 35 s, and 66 bytes for each member.
- Trials and new keys at 21 sizes where a hash table might grow, rolling back a copy that was made
  in a large trial, and calls whose arguments come from the same container. None was slow.
- Using up twelve buckets' ids, with 2^31 groups each, in trials that were rolled back. Later trials
  weren't clearly slower.
- Keys that are records, pairs, i128s, Frozen texts, `()` and `GroupId`s, a container that's a
  constant, and four tasks with a copy each. The compiler refuses a key that has its own `equals`,
  so a member can't come back under an earlier spelling of its key.
- README.md's first example, the demo and the four benchmarks. The times and memory that they show
  are close to README.md's, or better.
