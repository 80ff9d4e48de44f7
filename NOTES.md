# Notes

## Open questions about the spec
- **May undoing one call cost as much as making it did?** A roll back is to cost "in proportion to
  the calls made since that mark, whatever the container's size". Here that's read as the work that
  those calls did. So undoing a pop can take O(log n) in its group's size, and undoing
  `remove_group` visits each member that it removed. Nothing that the trial left alone is visited.
- **Does an earlier mark "need" all that later ones kept?** Here it does. Trials that are rolled
  back don't grow in memory, and nor do those that are kept with no mark around them. But those that
  are kept inside an open mark do, until it's rolled back or kept, even if they keep changing the
  same members. Weeding those out would slow every such `keep`.
- **Does "within about a tenth" cover a great many tiny containers?** Here each container is about
  130 bytes larger than before there were marks. That's 6% for one with 20 members, but 19% for one
  with 5, and 44% for an empty one.

## Rules that must always hold
1. A member's value is its starting value, plus its own adjustments, plus exactly those made to a
   group while it belonged to that group. An adjustment that was rolled back doesn't count.
2. Merging never changes any value, and never loses a member.
3. Extraction takes the true smallest or largest member, and a tie goes to the older one, at both
   ends.
4. A change that would overflow is refused, one that wouldn't is accepted, and a refused call
   changes nothing.
5. A group's total is the exact sum of its members' values.
6. Adjusting, merging and extracting take at most logarithmic time, whatever calls came before, and
   whatever marks are open. They may visit every member of a bucket, which has at most 32, but never
   of a large group. Nor does undoing a merge or a group's adjustment.
7. After a roll back, every question about members and groups, ties included, has the answer that it
   had at the mark.
8. In one container, a group's id or a mark never comes to name a different one, whatever is rolled
   back. A closed mark never opens again, and a retired id only returns by a roll back to a mark at
   which its group existed.
9. Making and keeping marks changes no answer about members or groups, and the rules above hold
   inside a trial and after it.
10. A roll back or a keep is refused only if its mark is closed.

## Other rules
- Age runs from a member's insertion into the container, and it keeps its age through adjustments
  and merges. A key that's removed and inserted again is a new member, and the youngest.
- Merging a group with itself succeeds and does nothing, so two results of `group_of` can be merged
  without comparing them first.
- A group stays when its last member leaves, until it's merged away or removed. Any adjustment of an
  empty group succeeds, and has no effect on later members.
- An insertion with both an unknown group and a duplicate key is refused for the group.
- Two marks with no change between them are still two marks, and the later one can be closed alone.
