# Notes

## Open questions about the spec
None.

## Rules that must always hold
1. A member's value is its starting value, plus its own adjustments, plus exactly those made to a
   group while it belonged to that group. An adjustment that was rolled back doesn't count.
2. Merging never changes any value, and never loses a member.
3. Extraction takes the true smallest or largest member, and a tie goes to the older one, at both
   ends.
4. A change that would overflow is refused, one that wouldn't is accepted, and a refused call
   changes nothing.
5. A group's total is the exact sum of its members' values.
6. Adjusting, merging, moving and extracting take at most logarithmic time, whatever calls came
   before, and whatever marks are open. They may visit every member of a bucket, which has at most
   32, but never of a large group. Nor does undoing a merge, a move or a group's adjustment.
7. After a roll back, every question about members and groups, ties included, has the answer that it
   had at the mark.
8. In one container, a group's id or a mark never comes to name a different one, whatever is rolled
   back. A closed mark never opens again, and a retired id only returns by a roll back to a mark at
   which its group existed.
9. Making and keeping marks changes no answer about members or groups, and the rules above hold
   inside a trial and after it.
10. A roll back or a keep is refused only if its mark is closed.
11. A move changes nobody's value, loses nobody, and changes no other member's group. After it, both
    groups' sizes and totals are exact.
12. A move is refused only if its group or its key is unknown.
13. Apart from a rare pause, a trial's time depends on the calls in it, and not on how many
    insertions came before, or on keys that have gone. Such a pause never comes again for each mark,
    or for each trial.
14. Adding the package never stops a program from being released, and a program's own claims can
    rely on the package's.

## Other rules
- Age runs from a member's insertion into the container, and it keeps its age through adjustments,
  merges and moves. A key that's removed and inserted again is a new member, and the youngest.
- Merging a group with itself succeeds and does nothing, so two results of `group_of` can be merged
  without comparing them first.
- Moving a member to the group that it's already in succeeds, and does nothing.
- A group stays when its last member leaves, until it's merged away or removed. Any adjustment of an
  empty group succeeds, and has no effect on later members.
- An insertion with both an unknown group and a duplicate key is refused for the group. So is a move
  with both an unknown group and an unknown key.
- Two marks with no change between them are still two marks, and the later one can be closed alone.
