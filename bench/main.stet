// Times each kind of call on as many members as its argument says, and checks the answers.

import groups { GroupId, Groups, Member }
import random
import ./harness { Failure, check, count_argument, time_of, timed }

// Starts each member in a group of its own, and merges random groups until one is left.
fn cluster(edit groups: Groups<Int>, values: [Int], edit rng: random.Rng) -> GroupId {
  var ids = List<GroupId>()
  timed("add_group + insert", values.size, () => {
    for key, value in values {
      ids.push(groups.add_group())
      groups.insert(ids[key], key, value)
    }
  })

  timed("merge", values.size, () => {
    while ids.size > 1 {
      source = ids.swap_remove(rng.below(ids.size))
      groups.merge(ids[rng.below(ids.size)], source)
    }
  })

  ids[0]
}

// Takes members from both ends in turn. A key is its member's age, and values[key] is its value.
fn drain(edit groups: Groups<Int>, group: GroupId, values: [Int]) {
  var lows = List<Member<Int>>(), highs = List<Member<Int>>()
  timed("pop_min, pop_max", values.size, () => {
    while groups.pop_min(group) is some(low) {
      lows.push(low)
      if groups.pop_max(group) is some(high) { highs.push(high) }
    }
  })

  check(lows.size + highs.size == values.size and groups.total(group) == 0, "nobody is lost")
  check((lows + highs).all(member => member.value == values[member.key]), "popped values")
  check(lows.map(member => (member.value, member.key)).is_sorted(), "pop_min's order")
  check(highs.map(member => (-member.value, member.key)).is_sorted(), "pop_max's order")
}

// Times the calls that only read, on a group whose keys are the positions in `values`.
fn inspect(groups: Groups<Int>, group: GroupId, keys: [Int], values: [Int]) {
  timed("value", keys.size, () => check(keys.all(key => groups.value(key) == values[key]), "value"))
  timed("has + group_of", keys.size, () => {
    check(keys.all(key => groups.has(key) and groups.group_of(key) == group), "group_of")
  })

  // The group is looked up each time, so that the compiler can't move these calls out of the loop.
  (largest, total) = (values.max(), values.sum())
  timed("group_of + max + size + total", keys.size, () => {
    for key in keys {
      found = groups.group_of(key) else fail Failure.wrong_answer("group_of")
      check(groups.max(found)?.value == largest, "max")
      check(groups.size(found) == values.size and groups.total(found) == total, "size and total")
    }
  })
}

// Takes each member out of a large group and merges it back, with each side as the target in turn.
// Random merges are mostly of small groups, so they'd be quick even if they visited every member.
fn rejoin(edit groups: Groups<Int>, group: GroupId, values: [Int]) -> GroupId {
  var large = group
  timed("remove + insert + merge", values.size, () => {
    for key, value in values {
      check(groups.remove(key) == value, "remove")
      var other = groups.add_group()
      groups.insert(other, key, value)
      if key % 2 == 0 { swap(edit large, edit other) }
      groups.merge(large, other)
    }
  })

  large
}

// Building two large groups takes longer than visiting their members would, so no limit on the
// whole run can show that their merge is quick. So it's compared with the time that the members
// took to insert. Only the fastest of several merges counts, since a busy machine may delay a few.
fn merge_large_pairs() {
  (pairs, size) = (8, 50_000)
  var groups = Groups<Int>.new(), fastest = 1h
  ids = List.filled_by(2 * pairs, _ => groups.add_group())
  inserting = time_of(() => {
    for key in 0..ids.size * size { groups.insert(ids[key / size], key, key % 1000) }
  })

  for pair in ids.chunks(2) {
    fastest = min(fastest, time_of(() => groups.merge(pair[0], pair[1])))
  }

  check(fastest < inserting / ids.size / 100, "a merge costs less than inserting 1% of a group")
}

// Values are drawn from below `spread`, so a small one makes many ties.
fn run(count: Size, spread: Int) {
  Console.print("{count.with_commas()} members, with values below {spread.with_commas()}")
  var rng = random.new(1), groups = Groups<Int>.new()
  var values = List.filled_by(count, _ => rng.below(spread))
  var keys = List.filled_by(count, key => key)
  rng.shuffle(edit keys)
  group = cluster(edit groups, values, edit rng)

  timed("adjust_group + min", count, () => {
    smallest = values.min() else panic("there's a member")
    for step in 1..=count {
      groups.adjust_group(group, 1)
      check(groups.min(group)?.value == smallest + step, "min")
    }
  })

  timed("adjust", count, () => {
    for key in keys { groups.adjust(key, key % 3) }
  })

  for key in 0..count { values[key] += count + key % 3 }
  inspect(groups, group, keys, values)
  drain(edit groups, group, values)

  timed("insert into one group", count, () => {
    for key, value in values { groups.insert(group, key, value) }
  })

  rejoined = rejoin(edit groups, group, values)
  timed("members, per member", count, () => {
    check(groups.members(rejoined).map(member => member.value) == values, "members")
  })

  timed("remove_group, per member", count, () => {
    check(groups.remove_group(rejoined).size == count and not groups.has(0), "remove_group")
  })
}

fn main() {
  count = count_argument()
  run(count, 1_000_000_000)
  run(count, 2)
  merge_large_pairs()
}
