test "a released position is used again, and the other items stay where they are" {
  var pool = Pool<Int>.new()
  first = pool.add(10)
  second = pool.add(20)
  expect pool.release(first) == 10
  expect pool.add(30) == first
  expect pool.add(40) == 2
  expect pool.at(first) == 30 and pool.at(second) == 20
}
