const bottom = Int.min_value()
const top = Int.max_value()

fn pair(a: Int, b: Int, births: [Int]) -> Extremes {
  Extremes.of_one(0, a).combined(Extremes.of_one(1, b), births)
}

test "the value decides before age does" {
  births = each([0, 1], [1, 0])
  expect pair(3, 8, births) == Extremes { low: 3, high: 8, lowest: 0, highest: 1 }
  expect pair(8, 3, births) == Extremes { low: 3, high: 8, lowest: 1, highest: 0 }
}

test "a tie goes to the older member at both ends, whichever slot it has" {
  expect pair(5, 5, [0, 1]) == Extremes.of_one(0, 5)
  expect pair(5, 5, [1, 0]) == Extremes.of_one(1, 5)
}

test "a shift may reach the ends of the range, but not pass them" {
  extremes = pair(-2, 3, [0, 1])
  expect extremes.shifted(top - 3) == pair(top - 5, top, [0, 1])
  expect extremes.shifted(top - 2) is none
  expect extremes.shifted(bottom + 2) == pair(bottom, bottom + 5, [0, 1])
  expect extremes.shifted(bottom + 1) is none
}

test "offsets span the whole range" {
  widest = pair(bottom, top, [0, 1])
  expect widest.offsets_from(bottom).high == u64.max_value()
  expect widest.offsets_from(bottom).added_to(bottom) == widest
}
