# Notes

## Open questions about the spec
- **What overflows?** The spec gives no range. Here a member's value is an Int (64 bits), and a
  change is refused only if some member's value would leave that range. A total has 128 bits, so it
  always fits, and neither an insertion nor a merge is ever refused because of it.
- **What is a "total"?** Here it's the sum of a group's values. The other reading, a member's start
  plus its adjustments, is that member's `value`.
- **Who is "older"?** Here it's the member that was inserted into the container first, and not the
  one that has been in its present group the longest.
- **What's left after a merge?** Here one group survives, and the other's id is refused from then
  on, so that an adjustment that's sent to it isn't silently lost.
- **Should an id from another container be refused?** Here it isn't always. Every new container
  gives out the same first id, so `b.adjust_group(id_from_a, 5)` can succeed and change a group of
  `b`. So can an id that's newer than a saved copy, once that copy has added a group of its own.
  Telling containers apart would need `new` to take a label or use `Random`, and larger ids.
- **Should a removal free memory?** Here a container never shrinks, and a removed key stays in
  memory, out of sight, until another takes its place. Dropping it at once would make each pop hash
  its key. The other choice is a call that compacts the container.

## Rules that must always hold
1. A member's value is its starting value, plus its own adjustments, plus exactly those made to a
   group while it belonged to that group.
2. Merging never changes any value, and never loses a member.
3. Extraction takes the true smallest or largest member, and a tie goes to the older one, at both
   ends.
4. A change that would overflow is refused, one that wouldn't is accepted, and a refused call
   changes nothing.
5. A group's total is the exact sum of its members' values.
6. Adjusting, merging and extracting take at most logarithmic time, whatever calls came before. They
   may visit every member of a bucket, which has at most 32, but never of a large group.

## Other rules
- Merging a group with itself succeeds and does nothing, so two results of `group_of` can be merged
  without comparing them first.
- A member keeps its age through adjustments and merges. A key that's removed and inserted again is
  a new member, and the youngest.
- A group stays when its last member leaves, until it's merged away or removed. Any adjustment of an
  empty group succeeds, and has no effect on later members.
- An insertion with both an unknown group and a duplicate key is refused for the group.
