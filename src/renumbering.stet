// Counts the members' births from 0 again when they run out, about once in 2^32 insertions. This
// changes no answer, so all that a user can notice is a pause.
//
// A tie goes to the older member, and three words are used for that:
// - A member's age is its place in the order of insertion. Only the order counts, and no call
//   changes it. The public claims speak of ages.
// - Its birth is the u32 that stands for its age just now. Each insertion takes the forest's
//   `next_birth`, and a member that leaves doesn't give its birth back.
// - Its tag is its birth and its slot in one u64, with the birth on top (order.stet). Tags are what
//   the buckets and the branches store, since one vector comparison then finds the oldest member
//   and says which it is.
//
// That leaves a birth only 32 bits, so even a small container runs out if members keep coming and
// going. The insertion that finds none left first calls `renumber_births`, which has three steps:
// 1. It sorts the tags that still matter. With no mark open, those are the members'. Under a mark,
//    a roll back may return members that have left, so `Buckets.tags` lists every tag in the blocks
//    and in their journal, including some that nobody will need again.
// 2. It gives each stored tag a new birth, which is the number of listed tags below it
//    (`renumbered` in order.stet). That keeps their order, and frees all the births from the list's
//    size up. Each module rewrites the tags that it owns, including the copies in its journal:
//
//      Forest.renumber -> Buckets.renumber -> Pool.renumber -> Journal.renumber -> Block.renumbered
//                      -> Trees.renumber -------------------> Journal.renumber -> Lanes.renumbered
//
// 3. It gives each open mark the same `next_birth` as the forest (`ForestMark.renumber`).
//
// The journals and the marks are rewritten so that no roll back undoes a renumbering. If one did,
// the births would be about to run out again, and every later trial could pay for another.
//
// So a roll back may not return to the very forest that there was at its mark, and for the proofs a
// ForestMark keeps both. `past` is the forest as it was. It never changes, and the public claims
// are about it. `restored` is what the journals lead back to, so it's renumbered along with them.
// The mark's own claim says that the two differ at most in births, which are in the same order.
//
// A test gets here without 2^32 insertions by `renumber_after` (container.fakes) or `leave_births`
// (forest.fakes).

part of container

internal fn renumber_births<K: Key + Copy + Owned>(
  edit forest: Forest,
  edit marks: List<OpenMark<K>>,
) {
  proved require forest.is_valid() and forest.has_marks(marks.size)
  proved require every depth, mark in marks { forest.remembers(depth, mark.forest) }
  claim forest.is_valid() and forest.is_like(old forest) and forest.has_marks(marks.size)
  claim every depth, mark in marks { forest.remembers(depth, mark.forest) }
  claim are_same_marks(marks, old marks)

  tags = sorted_tags(forest.buckets)
  forest.renumber(tags)
  for at in 0..marks.size {
    invariant every depth in 0..at { forest.remembers(depth, marks[depth].forest) }
    invariant every depth in at..marks.size { identical(marks[depth], (old marks)[depth]) }

    marks[at].forest.renumber(tags)
  }
}

// Returns the tags that a renumbering has to keep in order.
fn sorted_tags(buckets: Buckets) -> List<Tag> {
  claim result.is_sorted() and result.size < 1 << 32 and are_listed(result, buckets.rows)
  claim every depth: Size {
    every past: Buckets {
      if buckets.remembers(depth, past) { are_listed(result, past.rows) }
    }
  }

  var tags = buckets.tags()
  tags.sort()
  tags.dedup()
  if tags.size >= u32.max_value() { panic("a container has room for about 2^32 members") }
  tags
}
