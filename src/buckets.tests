import ./helpers { roster_with_slots, scattered }
import ./order { tag_of }

// Adds a bucket with these values, whose slots and births count up from `first`.
fn Buckets.with_values(edit self, values: [Int], first: u32, base: Offset) -> BucketId {
  id = @add()
  @shift(id, base)
  for at, value in values {
    slot = u32(first + at)
    _ = @insert(id, base, Entry { value, tag: tag_of(slot, slot) })
  }

  id
}

fn Buckets.listed(self, id: BucketId) -> List<(Entry, Place)> {
  var members = List<Entry>(), roster = roster_with_slots(capacity)
  @list(id, @at(id).offset, edit members)
  @report_places(id, edit roster)
  members.map(entry => (entry, roster.place(slot_in(entry.tag))))
}

test "inserting keeps the ends, with ties to the older" (first: Int, rest: List<Int>, base: Int) {
  values = (rest + [first] + rest).first_items(capacity).list()
  var buckets = Buckets.new()
  id = buckets.with_values(values, 0, base)
  bucket = buckets.at(id)
  expect bucket.size() == values.size and bucket.is_full() == (values.size == capacity)
  expect buckets.listed(id).map(member => member.0.value) == values
  for end, extreme in [values.min(), values.max()] {
    expect bucket.value_at(End(end), base) == extreme
    expect Int(bucket.slot_at(End(end))) == values.find_where(value => value == extreme)
  }
}

test "members leave in order from either end, and their blocks are used again" {
  end = each(low, high)
  values = scattered(capacity)
  var buckets = Buckets.new(), popped = List<(Int, Slot)>()
  id = buckets.with_values(values, 0, 100)
  places = buckets.listed(id).map(member => member.1)
  while buckets.at(id).has_cells() {
    best = buckets.rescan(id, 100, end)
    popped.push((rank(best.value, end), slot_in(best.tag)))
    slot = buckets.at(id).slot_at(end)
    buckets.remove(slot, places[slot])
  }

  expect popped.size == capacity and popped.is_sorted()
  _ = buckets.with_values(values, 0, 0)
  expect buckets.blocks.items.size == capacity / width
}

test "pouring keeps every value, and says where each member went" {
  (a, b) = (scattered(each(0, 1, 8, 15)), scattered(each(1, 8, 17)))
  var buckets = Buckets.new(), roster = roster_with_slots(capacity)
  target = buckets.with_values(a, 0, Int.max_value())
  source = buckets.with_values(b, u32(a.size), Int.min_value() + 3)
  buckets.pour(source, target, Int.max_value(), edit roster)

  members = buckets.listed(target)
  expect members.map(member => member.0.value) == a + b and not buckets.at(source).has_cells()
  for slot, (_, place) in members {
    expect if slot < a.size {
      roster.bucket_of(Slot(slot)) is none
    } else {
      roster.place(Slot(slot)) == place
    }
  }
}

test "a bucket that's used again has a new generation, until there are none left" {
  var buckets = Buckets.new()
  id = buckets.add()
  expect buckets.has(id, 1)
  buckets.release(id)
  expect not buckets.has(id, 1)
  expect buckets.add() == id and buckets.has(id, 3) and not buckets.has(id, 1)

  buckets.release(id)
  buckets.spent[id] = u32.max_value() - 3
  expect buckets.add() == id and buckets.has(id, u32.max_value() - 2)
  buckets.release(id)
  expect buckets.add() != id
}

test "trials use the same bucket again, but never the same generation" {
  var buckets = Buckets.new()
  past = copy buckets
  buckets.mark()
  for round in 0..100 {
    expect buckets.add() == 0 and buckets.has(0, u32(2 * round + 1))
    buckets.roll_back(0, proof_only(past))
    expect buckets.pool.items.is_empty() and buckets.spent.size == 1
  }

  buckets.spent[0] = u32.max_value() - 3
  for id in [0, 1, 1] {
    expect buckets.add() == id
    buckets.roll_back(0, proof_only(past))
  }
}
