// Times moves between two groups of 500,000 members, and checks their answers. The argument is how
// many random moves to make afterward.

import groups { GroupId, Groups, Member }
import random

type Failure = usage | wrong_answer(Text)

const half = 500_000

fn check(is_right: Bool, what: Str) {
  if not is_right { fail Failure.wrong_answer(what) }
}

// A key is its own value, and `sides` has the position in `ids` of the group that it should be in.
type Halves { groups: Groups<Int>, ids: [GroupId; 2], sides: List<u8> }

fn Halves.new() -> Halves {
  var groups = Groups<Int>.new()
  ids = [groups.add_group(), groups.add_group()]
  sides = List.filled_by(2 * half, key => u8(key / half))
  for key, side in sides { groups.insert(ids[side], key, key) }
  Halves { groups, ids, sides }
}

fn Halves.move_across(edit self, key: Int) {
  @sides[key] = 1 - @sides[key]
  @groups.move(key, @ids[@sides[key]])
}

fn Halves.check_members(self) {
  for key, side in @sides {
    check(@groups.value(key) == key and @groups.group_of(key) == @ids[side], "a member")
  }
}

fn Halves.check_half(self, side: Int, total: Int, smallest: Int, largest: Int) {
  group = @ids[side]
  check(@groups.size(group) == half and @groups.total(group) == total, "size and total")
  check(@groups.min(group) == Member { key: smallest, value: smallest }, "min")
  check(@groups.max(group) == Member { key: largest, value: largest }, "max")
}

// Takes back each move, so that they all start from the same groups.
fn Halves.try_moves(edit self, rounds: Int, edit rng: random.Rng) {
  mark = @groups.mark()
  for _ in 0..rounds {
    key = rng.below(2 * half)
    @groups.move(key, @ids[1 - @sides[key]])
    @groups.roll_back(mark)
  }

  @groups.keep(mark)
}

fn timed<E>(name: Str, moves: Int, work: fn() fails E) fails E {
  start = Clock.monotonic()
  work()
  nanoseconds = (Clock.monotonic() - start).micros() * 1000 / moves
  Console.print("{name.pad_end(32)}{nanoseconds.with_commas().pad_start(6)} ns")
}

fn main() {
  [argument] = Env.args() else fail Failure.usage
  rounds = argument.to_int() else fail Failure.usage
  if rounds < 1 { fail Failure.usage }

  var halves = Halves.new(), rng = random.new(1)
  timed("every third key, in order", (2 * half).ceil_div(3), () => {
    for key in 0..2 * half by 3 { halves.move_across(key) }
  })

  halves.check_half(0, total: 208_333_416_667, smallest: 1, largest: 999_999)
  halves.check_half(1, total: 291_666_083_333, smallest: 0, largest: 999_998)
  halves.check_members()

  timed("a random key, and roll_back", rounds, () => halves.try_moves(rounds, edit rng))
  timed("a random key", rounds, () => {
    for _ in 0..rounds { halves.move_across(rng.below(2 * half)) }
  })

  halves.check_members()
}
