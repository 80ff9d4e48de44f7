# Notes

## Rules that must always hold
1. A member's value is its starting value, plus its own adjustments, plus exactly those made to a
   group while it belonged to that group. An adjustment that was rolled back doesn't count.
2. A merge or a move changes no value and loses no member. Only the members that it names change
   group.
3. Extraction takes the true smallest or largest member, and a tie goes to the older one, at both
   ends.
4. A group's size is the number of its members, and its total is the exact sum of their values.
5. A call is refused just when its group or key is unknown, its key is a duplicate, its mark is
   closed, or a value would overflow. A refused call changes nothing.
6. After a roll back, every question about members and groups, ties included, has the answer that it
   had at the mark. Making or keeping a mark changes no such answer.
7. In one container, a group's id or a mark never comes to name a different one, whatever is rolled
   back. A closed mark never opens again, and a retired id only returns by a roll back to a mark at
   which its group existed.
8. Adjusting, merging, moving and extracting take at most logarithmic time, whatever calls came
   before and whatever marks are open. They may visit the 32 members of a bucket, but never every
   member of a large group, and nor does undoing a merge, a move or a group's adjustment. A trial's
   time depends on the calls in it, and not on earlier insertions or on keys that have gone. The one
   exception is a rare pause, which never comes again for each mark or each trial.
9. Adding the package never stops a program from being released, and a program's own claims can rely
   on the package's.

## Other rules
- A key that's removed and inserted again is a new member, and the youngest.
- Merging a group with itself succeeds and does nothing, so two results of `group_of` can be merged
  without comparing them first.
- Any adjustment of an empty group succeeds.
- An insertion with both an unknown group and a duplicate key is refused for the group. So is a move
  with both an unknown group and an unknown key.
- Two marks with no change between them are still two marks, and the later one can be closed alone.
