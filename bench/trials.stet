// Times trials on 1,000,000 members, and checks their answers. The argument is how many of each
// kind to make. The peak memory shouldn't depend on it.

import groups { GroupId, Groups, Member }
import random

type Failure = usage | wrong_answer(Text)

const half = 500_000

fn check(is_right: Bool, what: Str) {
  if not is_right { fail Failure.wrong_answer(what) }
}

// The first group has the keys below `half`, and the second has the rest. A key is its own value.
type Halves { groups: Groups<Int>, first: GroupId, second: GroupId }

fn Halves.new() -> Halves {
  var groups = Groups<Int>.new()
  (first, second) = (groups.add_group(), groups.add_group())
  for key in 0..2 * half {
    groups.insert(if key < half { first } else { second }, key, key)
  }

  Halves { groups, first, second }
}

fn Halves.check_unchanged(self) {
  check(@groups.size(@first) == half and @groups.size(@second) == half, "sizes")
  check(@groups.total(@first) == 124_999_750_000, "the first total")
  check(@groups.total(@second) == 374_999_750_000, "the second total")
  for key in 0..2 * half { check(@groups.value(key) == key, "value") }
}

// Goes back to one mark again and again.
fn Halves.try_merges(edit self, rounds: Int) {
  mark = @groups.mark()
  for _ in 0..rounds {
    @groups.adjust_group(@second, -2 * half)
    @groups.merge(@first, @second)
    check(@groups.pop_min(@first) == Member { key: half, value: -half }, "pop_min")
    @groups.roll_back(mark)
  }

  @groups.keep(mark)
}

// Each trial has a mark of its own, a new group, and a new key that takes another's slot.
fn Halves.try_newcomers(edit self, rounds: Int) {
  var rng = random.new(1)
  for round in 0..rounds {
    (mark, key, group) = (@groups.mark(), rng.below(2 * half), @groups.add_group())
    check(@groups.remove(key) == key, "remove")
    @groups.insert(group, -1 - round, -1)
    @groups.merge(group, @first)
    check(@groups.min(group)?.key == -1 - round, "min")
    @groups.roll_back(mark)
    @groups.keep(mark)
  }
}

// The same inside a mark that stays open.
fn Halves.try_inside_a_mark(edit self, rounds: Int) {
  outer = @groups.mark()
  @try_newcomers(rounds)
  @groups.keep(outer)
}

// Opens marks inside each other, and then takes them back or keeps them, from the latest.
fn Halves.nest(edit self, depth: Size) {
  var marks = List.filled_by(depth, _ => {
    mark = @groups.mark()
    @groups.adjust_group(@first, 1)
    mark
  })

  while marks.pop() is some(mark) {
    if marks.size % 2 == 0 {
      @groups.roll_back(mark)
      check(@groups.value(0) == marks.size, "a nested roll back")
    }

    @groups.keep(mark)
  }
}

fn timed<E>(name: Str, rounds: Int, work: fn() fails E) fails E {
  start = Clock.monotonic()
  work()
  nanoseconds = (Clock.monotonic() - start).micros() * 1000 / rounds
  Console.print("{name.pad_end(40)}{nanoseconds.with_commas().pad_start(6)} ns")
}

fn main() {
  [argument] = Env.args() else fail Failure.usage
  rounds = argument.to_int() else fail Failure.usage
  if rounds < 1 { fail Failure.usage }

  var halves = Halves.new()
  timed("adjust_group, merge, pop_min, roll_back", rounds, () => halves.try_merges(rounds))
  halves.check_unchanged()
  timed("mark, five calls, roll_back, keep", rounds, () => halves.try_newcomers(rounds))
  timed("the same inside another mark", rounds, () => halves.try_inside_a_mark(rounds))
  halves.check_unchanged()
  timed("each of 100,000 nested marks", 100_000, () => halves.nest(100_000))
  halves.check_unchanged()
}
