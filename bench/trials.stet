// Times trials on 1,000,000 members, and checks their answers. The argument is how many of each
// kind to make. The peak memory shouldn't depend on it.

import groups { Member }
import random
import ./halves { Halves, half }
import ./harness { check, count_argument, timed }

fn check_unchanged(halves: Halves) {
  for group in [halves.first, halves.second] { check(halves.groups.size(group) == half, "sizes") }
  check(halves.groups.total(halves.first) == 124_999_750_000, "the first total")
  check(halves.groups.total(halves.second) == 374_999_750_000, "the second total")
  for key in 0..2 * half { check(halves.groups.value(key) == key, "value") }
}

// Goes back to one mark again and again.
fn try_merges(edit halves: Halves, rounds: Int) {
  mark = halves.groups.mark()
  for _ in 0..rounds {
    halves.groups.adjust_group(halves.second, -2 * half)
    halves.groups.merge(halves.first, halves.second)
    check(halves.groups.pop_min(halves.first) == Member { key: half, value: -half }, "pop_min")
    halves.groups.roll_back(mark)
  }

  halves.groups.keep(mark)
}

// Each trial has a mark of its own, a new group, and a new key that takes another's slot.
fn try_newcomers(edit halves: Halves, rounds: Int) {
  var rng = random.new(1)
  for round in 0..rounds {
    (mark, key, group) = (halves.groups.mark(), rng.below(2 * half), halves.groups.add_group())
    check(halves.groups.remove(key) == key, "remove")
    halves.groups.insert(group, -1 - round, -1)
    halves.groups.merge(group, halves.first)
    check(halves.groups.min(group)?.key == -1 - round, "min")
    halves.groups.roll_back(mark)
    halves.groups.keep(mark)
  }
}

// The same inside a mark that stays open.
fn try_inside_a_mark(edit halves: Halves, rounds: Int) {
  outer = halves.groups.mark()
  try_newcomers(edit halves, rounds)
  halves.groups.keep(outer)
}

// Opens marks inside each other, and then takes them back or keeps them, from the latest.
fn nest(edit halves: Halves, depth: Size) {
  var marks = List.filled_by(depth, _ => {
    mark = halves.groups.mark()
    halves.groups.adjust_group(halves.first, 1)
    mark
  })

  while marks.pop() is some(mark) {
    if marks.size % 2 == 0 {
      halves.groups.roll_back(mark)
      check(halves.groups.value(0) == marks.size, "a nested roll back")
    }

    halves.groups.keep(mark)
  }
}

fn main() {
  rounds = count_argument()
  var halves = Halves.new()
  timed("adjust_group, merge, pop_min, roll_back", rounds, () => try_merges(edit halves, rounds))
  check_unchanged(halves)
  timed("mark, five calls, roll_back, keep", rounds, () => try_newcomers(edit halves, rounds))
  timed("the same inside another mark", rounds, () => try_inside_a_mark(edit halves, rounds))
  check_unchanged(halves)
  timed("each of 100,000 nested marks", 100_000, () => nest(edit halves, 100_000))
  check_unchanged(halves)
}
