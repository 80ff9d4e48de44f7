// Times moves between two groups of 500,000 members, and checks their answers. The argument is how
// many random moves to make afterward.

import groups { GroupId, Groups, Member }
import random
import ./halves { Halves, half }
import ./harness { check, count_argument, timed }

// The two halves, and for each key the position in `ids` of the group that it should be in.
type Movers { groups: Groups<Int>, ids: [GroupId; 2], sides: List<u8> }

fn Movers.new() -> Movers {
  Halves { groups, first, second } = take Halves.new()
  Movers { groups, ids: [first, second], sides: List.filled_by(2 * half, key => u8(key / half)) }
}

fn Movers.move_across(edit self, key: Int) {
  @sides[key] = 1 - @sides[key]
  @groups.move(key, @ids[@sides[key]])
}

fn Movers.check_members(self) {
  for key, side in @sides {
    check(@groups.value(key) == key and @groups.group_of(key) == @ids[side], "a member")
  }
}

fn Movers.check_half(self, side: Int, total: Int, smallest: Int, largest: Int) {
  group = @ids[side]
  check(@groups.size(group) == half and @groups.total(group) == total, "size and total")
  check(@groups.min(group) == Member { key: smallest, value: smallest }, "min")
  check(@groups.max(group) == Member { key: largest, value: largest }, "max")
}

// Takes back each move, so that they all start from the same groups.
fn Movers.try_moves(edit self, rounds: Int, edit rng: random.Rng) {
  mark = @groups.mark()
  for _ in 0..rounds {
    key = rng.below(2 * half)
    @groups.move(key, @ids[1 - @sides[key]])
    @groups.roll_back(mark)
  }

  @groups.keep(mark)
}

fn main() {
  rounds = count_argument()
  var movers = Movers.new(), rng = random.new(1)
  timed("every third key, in order", (2 * half).ceil_div(3), () => {
    for key in 0..2 * half by 3 { movers.move_across(key) }
  })

  movers.check_half(0, total: 208_333_416_667, smallest: 1, largest: 999_999)
  movers.check_half(1, total: 291_666_083_333, smallest: 0, largest: 999_998)
  movers.check_members()

  timed("a random key, and roll_back", rounds, () => movers.try_moves(rounds, edit rng))
  timed("a random key", rounds, () => {
    for _ in 0..rounds { movers.move_across(rng.below(2 * half)) }
  })

  movers.check_members()
}
