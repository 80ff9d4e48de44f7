import ./order { better, high, low }

test "the search agrees with a plain one, and ignores unused lanes" (
  values: [Int; 32],
  tags: [u8; 32],
  used: u32,
  base: Offset,
) {
  has_ties = each(false, true)
  chosen: [u32; 4] = [2, 0, 3, 1]
  var blocks = [Block {}; 4], members = List<Entry>()
  for at, value in values {
    entry = Entry { value: if has_ties { value % 2 } else { value }, tag: tags[at] }
    blocks[chosen[at / width]].set(at % width, base, entry)
    if (used >> at) & 1 == 1 { members.push(entry) }
  }

  smallest = members.min_by(entry => (entry.value, entry.tag)) else return
  largest = members.max_by(entry => (entry.value, -Int(entry.tag))) else return
  expect best_in(blocks, chosen, used, base, low) == smallest
  expect best_in(blocks, chosen, used, base, high) == largest
}

test "any member is better than what's found in no lanes" {
  end = each(low, high)
  entry = Entry { value: each(Int.min_value(), 0, Int.max_value()), tag: Tag.max_value() - 1 }
  expect better(best_in([Block {}], [u32(0)], 0, 0, end), entry, end) == entry
}
