// A Pick chooses a position or a depth.
type Pick = u8
type Step = push(Int) | pop | set(Pick, Int) | mark | roll_back(Pick) | keep(Pick)

test "a roll back gives the list that was copied at the mark" (
  start: List<Int>,
  steps: List<Step>,
) {
  var items = start, journal = Journal<Int>.new(), copies = List<List<Int>>()
  for step in [Step.mark] + steps + [Step.roll_back(0)] {
    match step {
      :push(item) => items.push(item)
      :pop => if items.pop() is some(item) { journal.note(items.size, item) }
      :set(pick, item) if not items.is_empty() => {
        position = Int(pick) % items.size
        journal.note(position, replace(edit items[position], item))
      }
      :mark => {
        journal.mark(items.size, proof_only(Snapshot { items }))
        copies.push(items)
      }
      :roll_back(pick) if not copies.is_empty() => {
        depth = Int(pick) % copies.size
        journal.roll_back(depth, edit items)
        copies.truncate(depth + 1)
        expect items == copies[depth]
      }
      :keep(pick) if not copies.is_empty() => {
        journal.keep(Int(pick) % copies.size, proof_only(Snapshot { items }))
        copies.truncate(Int(pick) % copies.size)
      }
      else => {}
    }

    expect (journal.log is none) == copies.is_empty()
  }
}

test "the log stops growing when the same items keep changing" {
  size = each(1, 16, 1000)
  var items = List.filled(size, 0), journal = Journal<Int>.new()
  journal.mark(size, proof_only(Snapshot { items }))
  for round in 1..=100 {
    for position in 0..size { journal.note(position, replace(edit items[position], round)) }
  }

  expect journal.since(0).size <= 3 * size
  journal.roll_back(0, edit items)
  expect items == List.filled(size, 0) and journal.since(0).is_empty()
}
