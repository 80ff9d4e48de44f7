# Reviews

## 2027-01-09, at b8e042e
No call gave a wrong answer or panicked. There are two bugs, one of time and one of memory. Each was
seen from a program that imports the package, built by `stet build`.

### Bug 1: backing out of nested marks can take minutes
It's rare, since a container has to reach its 2^32nd insertion while marks are open. The loop below
gets there in about two minutes.

```stet
var groups = Groups<Int>.new(), marks = List<Mark>()
(big, spare) = (groups.add_group(), groups.add_group())
for key in 0..1_000_000 { groups.insert(big, key, key % 1000) }
for _ in 1_000_000..(1 << 32) - 1 {
  groups.insert(spare, -1, 0)
  _ = groups.remove(-1)
}

for _ in 0..2000 {
  marks.push(groups.mark())
  groups.adjust_group(big, 1)
}

groups.insert(spare, -1, 0)
for mark in reverse marks {  // Time this loop.
  groups.roll_back(mark)
  groups.keep(mark)
}
```

- **Right:** well under a second. Each roll back but the first undoes just one `adjust_group`, which
  by rule 6 of NOTES.md never visits every member of a large group. README.md says that a roll back
  takes at most the time of the calls since its mark. It allows for renumbering the ages "once in
  2^32 insertions" and then "once more", which would be about 40 ms each here.
- **Seen:** 80 s, or 40 ms for every roll back. With one insertion fewer in the long loop, it takes
  0.07 ms in all. The answers are right both times.
- **Also seen,** with 10,000 nested marks and one insertion under each, starting 5,000 short of 2^32:
  rolling back a mark at a time takes 175 s, and rolling straight back to the first takes 44 ms.

### Bug 2: README.md's `merge_if_close` leaves its mark open if the merge is refused
Copy that function as it's printed. Group A has a = 0, B has b = 1, and C has c = 1000. Call it on
A and B, which merges them. Call it on A and B again, and catch the `:unknown_group`, as a
clustering with a stale pair would. Then, 10,000,000 times, adjust A by -1 and call it on A and C.

- **Right:** under 15 MB, as without the refused call. The example says to close the mark "either
  way", and no trial is under way between the calls.
- **Seen:** 816 MB, with no warning. The caller never gets the mark, so it can't close it. The
  package does as documented, but this is the only example of a trial that README.md gives.

### For the owner to decide
README.md names both of these gaps.
- **An id from another copy is accepted without warning.** Save a copy, add a group X, go back to
  the copy, and add a group Y. Then X == Y, and `adjust_group(X, 100)` raises Y's members. A mark
  from the abandoned copy likewise rolls back a new one. You accepted this in the ticket for trials,
  so it needs nothing unless you've changed your mind.
- **Moves alone can reach the worst case for memory.** Move 1,000,000 members into a group one at a
  time, and after each, move 31 others out and back, taking turns between two such sets. That peaks
  at 285 MB, where README.md gives 110 MB for random moves. Is that acceptable?

### What else was tried
- 1,400 random runs against a plain model, with every call, nested marks and copies. They had up to
  200,000 keys, of seven types, and values that were all tied, nearly tied or at both ends of Int.
- Times on 1,024 members and on about 1,000,000: keys that differ only in their high bits, endless
  new keys, 200,000 nested marks, small trials inside a large one, and merging a large group into
  tiny ones. None grew by more than the cache would explain, and a `--dev` build was fast too.
- Adding and removing 2^31 groups, and then moves and trials as those ids ran out. None came twice.
- `stet prove` says that the loops of `Roster.roll_back` are "not proved, since this program doesn't
  build their code". They are proved, for the programs that do build them: a slip that was put into
  one of them, in a scratch copy, was refused.
