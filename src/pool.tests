test "a released position is used again, and the other items stay where they are" {
  var pool = Pool<Int>.new()
  first = pool.add(10)
  second = pool.add(20)
  pool.release(first)
  expect pool.at(first) == 10
  expect pool.add(30) == first
  expect pool.add(40) == 2
  expect pool.at(first) == 30 and pool.at(second) == 20
}

test "a roll back restores the items, and which positions are vacant" {
  var pool = Pool<Int>.new()
  for item in [10, 20, 30] { _ = pool.add(item) }
  pool.release(1)
  past = copy pool
  pool.mark()
  expect pool.add(40) == 1 and pool.add(50) == 3
  pool.edit_at(2) += 1
  pool.release(0)
  pool.roll_back(0, proof_only(past))
  expect pool.items == [10, 20, 30]
  expect pool.add(60) == 1 and pool.add(70) == 3
}
