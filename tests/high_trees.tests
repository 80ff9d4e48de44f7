// Compares the package with a plain table, on a group that's large enough for a tree four levels
// high. Only there do pops look ahead. It sees only what a user of the package does.

import groups { GroupId, Groups, Member }
import random

data Row { is_in_large: Bool, value: Int, age: Int }

// A key is a position in `rows`. Each member is in the large group, or in a bystander.
type Pair {
  real: Groups<Int>,
  large: GroupId,
  bystander: GroupId,
  rows: List<Row?> = [],
  births: Int = 0,
}

fn Pair.new() -> Pair {
  var real = Groups<Int>.new()
  (large, bystander) = (real.add_group(), real.add_group())
  Pair { real, large, bystander }
}

fn Pair.insert(edit self, group: GroupId, key: Int, value: Int) {
  @real.insert(group, key, value)
  @rows.grow_to(key + 1, none)
  @rows[key] = Row { is_in_large: group != @bystander, value, age: @births }
  @births += 1
}

// Adds a group that has to be merged into the large one. It has an offset of its own.
fn Pair.add_part(edit self, size: Size, edit rng: random.Rng, spread: Int) -> GroupId {
  (part, first, amount) = (@real.add_group(), @rows.size, rng.below(spread))
  for key in first..first + size { @insert(part, key, rng.below(spread) - amount) }
  @real.adjust_group(part, amount)
  for key in first..first + size { @gain(key, amount) }
  part
}

fn Pair.gain(edit self, key: Int, amount: Int) {
  if edit @rows[key] is some(row) { row.value += amount }
}

fn Pair.adjust_large(edit self, amount: Int) {
  @real.adjust_group(@large, amount)
  for key in 0..@rows.size {
    if @rows[key]?.is_in_large == true { @gain(key, amount) }
  }
}

// Inserts a key that's absent, and either removes or adjusts one that's present.
fn Pair.disturb(edit self, key: Int, edit rng: random.Rng, spread: Int) {
  number = rng.below(spread)
  if @rows[key] is none {
    @insert(if rng.chance(0.8) { @large } else { @bystander }, key, number)
  } else if rng.chance(0.5) {
    expect @real.remove(key) == @rows[key].take()?.value
  } else {
    @real.adjust(key, number - spread / 2)
    @gain(key, number - spread / 2)
  }
}

// Moves a key that's present to whichever of the two groups it isn't in.
fn Pair.move_across(edit self, key: Int) {
  if edit @rows[key] is some(row) {
    row.is_in_large = not row.is_in_large
    @real.move(key, if row.is_in_large { @large } else { @bystander })
  }
}

// Returns the large group's members, oldest first.
fn Pair.members(self) -> List<Member<Int>> {
  var by_age: List<Member<Int>?> = List.filled(@births, none)
  for key, entry in @rows {
    if entry is some(row) and row.is_in_large { by_age[row.age] = Member { key, value: row.value } }
  }

  by_age.filter_map(member => member)
}

// Pops from one end, and returns the keys. A sort is stable, so it leaves a tie to the older.
fn Pair.pop(edit self, count: Size, is_max: Bool) -> List<Int> {
  var members = @members()
  members.sort_by_int(member => if is_max { ~member.value } else { member.value })
  members.first_items(count).map(member => {
    expect member == if is_max { @real.pop_max(@large) } else { @real.pop_min(@large) }
    @rows[member.key] = none
    member.key
  })
}

fn Pair.compare(self) {
  for key, row in @rows {
    group = row.map(found => if found.is_in_large { @large } else { @bystander })
    expect @real.value(key) == row?.value and @real.group_of(key) == group
  }

  members = @members()
  expect @real.members(@large) == members and @real.size(@large) == members.size
  expect @real.total(@large) == members.sum(member => i128(member.value))
}

// Two parts of 17 members never share a bucket, so each is a leaf. A tree is four levels high from
// about 2,700 leaves, and with 7,200 its root has enough children to look ahead in the other way.
test "a group with a high tree agrees with the model, until it's empty" {
  set_time_limit(120s)
  spread = each(3, 1 << 61)
  var rng = random.new(spread), pair = Pair.new()
  second_half = pair.real.add_group()
  for count in 0..7200 {
    part = pair.add_part(17, edit rng, spread)
    pair.real.merge(if count < 5000 { pair.large } else { second_half }, part)
  }

  pair.real.merge(pair.large, second_half)
  for is_max in [false, true] {
    pair.adjust_large(rng.below(spread) - spread / 2)
    popped = pair.pop(5000, is_max)

    // This also removes members that the pops have foreseen, and gives their slots to other keys.
    for key in popped { pair.disturb(key, edit rng, spread) }
    for _ in 0..10_000 { pair.disturb(rng.below(pair.rows.size), edit rng, spread) }
    for _ in 0..10_000 { pair.move_across(rng.below(pair.rows.size)) }
  }

  pair.compare()
  _ = pair.pop(pair.real.size(pair.large) / 2, is_max: false)
  _ = pair.pop(pair.real.size(pair.large), is_max: true)
  expect pair.real.pop_min(pair.large) is none
  pair.compare()
}

// The pops foresee members that the roll back then takes away, slots and all.
test "a high tree comes back whole, after a trial that replaced its members" {
  set_time_limit(120s)
  spread = each(3, 1 << 61)
  var rng = random.new(spread), pair = Pair.new()
  for _ in 0..3000 {
    pair.real.merge(pair.large, pair.add_part(17, edit rng, spread))
  }

  (mark, rows) = (pair.real.mark(), copy pair.rows)
  for _ in 0..3000 {
    pair.real.merge(pair.large, pair.add_part(17, edit rng, spread))
  }

  pair.adjust_large(spread / 2)
  for key in pair.pop(20_000, is_max: false) { pair.disturb(key, edit rng, spread) }
  for _ in 0..10_000 { pair.move_across(rng.below(pair.rows.size)) }
  if each(false, true) { _ = pair.real.remove_group(pair.large) }

  pair.real.roll_back(mark)
  for key in rows.size..pair.rows.size { expect not pair.real.has(key) }
  pair.rows = rows
  pair.compare()
  _ = pair.pop(pair.real.size(pair.large), is_max: true)
}
