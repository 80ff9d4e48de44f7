// Compares the package with a plain list that's written from SPEC.md, and that touches every member
// each time. A mark copies all of it. It sees only what a user of the package does.

import groups { GroupId, Groups, Mark, Member, Refusal }
import random
import /src/container { renumber_after }

data Row { key: Int, group: GroupId, value: Int }

fn Row.adjusted(self, amount: Int) -> Row {
  Row { ..self, value: Int.of(i128(@value) + amount) else fail Refusal.overflow }
}

data Saved { mark: Mark, rows: List<Row>, groups: List<GroupId> }

// The rows and the open marks are oldest first.
type Model { rows: List<Row> = [], groups: List<GroupId> = [], open: List<Saved> = [] }

fn Model.find_mark(self, mark: Mark) -> Size {
  @open.find_where(saved => saved.mark == mark) else fail Refusal.unknown_mark
}

fn Model.roll_back(edit self, mark: Mark) {
  at = @find_mark(mark)
  (@rows, @groups) = (@open[at].rows, @open[at].groups)
  @open.truncate(at + 1)
}

fn Model.keep(edit self, mark: Mark) { @open.truncate(@find_mark(mark)) }

fn Model.check_group(self, group: GroupId) {
  if not @groups.has(group) { fail Refusal.unknown_group }
}

fn Model.insert(edit self, group: GroupId, key: Int, value: Int) {
  @check_group(group)
  if @rows.any(row => row.key == key) { fail Refusal.duplicate_key }
  @rows.push(Row { key, group, value })
}

fn Model.adjust(edit self, key: Int, amount: Int) {
  at = @rows.find_where(row => row.key == key) else fail Refusal.unknown_key
  @rows[at] = @rows[at].adjusted(amount)
}

fn Model.adjust_group(edit self, group: GroupId, amount: Int) {
  @check_group(group)
  @rows = @rows.map(row => if row.group == group { row.adjusted(amount) } else { row })
}

fn Model.merge(edit self, target: GroupId, source: GroupId) {
  @check_group(target)
  @check_group(source)
  @groups.retain(group => group == target or group != source)
  for edit row in @rows {
    if row.group == source { row.group = target }
  }
}

fn Model.move(edit self, key: Int, group: GroupId) {
  @check_group(group)
  at = @rows.find_where(row => row.key == key) else fail Refusal.unknown_key
  @rows[at].group = group
}

fn Model.remove(edit self, key: Int) -> Int? {
  @rows.remove(try @rows.find_where(row => row.key == key)).value
}

fn Model.remove_group(edit self, group: GroupId) -> List<Member<Int>> {
  members = @members(group)
  @rows.retain(row => row.group != group)
  @groups.retain(other => other != group)
  members
}

fn Model.members(self, group: GroupId) -> List<Member<Int>> {
  @check_group(group)
  @rows.filter(row => row.group == group).map(row => Member { key: row.key, value: row.value })
}

fn Model.min(self, group: GroupId) -> Member<Int>? {
  members = @members(group)
  smallest = try members.map(member => member.value).min()
  members.first_where(member => member.value == smallest)
}

fn Model.max(self, group: GroupId) -> Member<Int>? {
  members = @members(group)
  largest = try members.map(member => member.value).max()
  members.first_where(member => member.value == largest)
}

// A Pick chooses among all the groups or marks that there have been, including those that are gone.
type Pick = u8
type SmallKey = Int where 0 <= it < 12

type Step =
  | add_group
  | insert(Pick, SmallKey, Int)
  | adjust(SmallKey, Int)
  | adjust_group(Pick, Int)
  | merge(Pick, Pick)
  | move(SmallKey, Pick)
  | pop_min(Pick)
  | pop_max(Pick)
  | remove(SmallKey)
  | remove_group(Pick)
  | mark
  | roll_back(Pick)
  | keep(Pick)
  | use_up_births

type Pair {
  real: Groups<Int> = Groups.new(),
  model: Model = Model {},
  ids: List<GroupId> = [],
  marks: List<Mark> = [],
}

fn Pair.new() -> Pair {
  var pair = Pair {}
  for _ in 0..3 { pair.add_group() }
  pair
}

fn Pair.add_group(edit self) {
  group = @real.add_group()
  expect not @ids.has(group)
  @ids.push(group)
  @model.groups.push(group)
}

fn Pair.insert(edit self, group: GroupId, key: Int, value: Int) {
  before = @tally(group)
  outcome = refusal(() => @real.insert(group, key, value))
  expect outcome == refusal(() => @model.insert(group, key, value))
  if outcome is none { expect @tally(group) == (before.0 + 1, before.1 + value) }
}

fn Pair.adjust(edit self, key: Int, amount: Int) {
  expect refusal(() => @real.adjust(key, amount)) == refusal(() => @model.adjust(key, amount))
}

fn Pair.adjust_group(edit self, group: GroupId, amount: Int) {
  (size, total) = @tally(group)
  outcome = refusal(() => @real.adjust_group(group, amount))
  expect outcome == refusal(() => @model.adjust_group(group, amount))
  if outcome is none { expect @tally(group) == (size, total + i128(amount) * size) }
  @compare_members()
}

fn Pair.merge(edit self, target: GroupId, source: GroupId) {
  (kept, absorbed) = (@tally(target), @tally(source))
  outcome = refusal(() => @real.merge(target, source))
  expect outcome == refusal(() => @model.merge(target, source))
  if outcome is none and target != source {
    expect @tally(target) == (kept.0 + absorbed.0, kept.1 + absorbed.1)
  }

  @compare_members()
}

fn Pair.move(edit self, key: Int, group: GroupId) {
  expect refusal(() => @real.move(key, group)) == refusal(() => @model.move(key, group))
  if @model.groups.has(group) {
    expect @real.min(group) == @model.min(group) and @real.max(group) == @model.max(group)
  }
}

fn Pair.pop(edit self, group: GroupId, is_max: Bool) {
  var popped: Member<Int>? = none, expected: Member<Int>? = none
  expect refusal(() => popped = if is_max { @real.pop_max(group) } else { @real.pop_min(group) })
    == refusal(() => expected = if is_max { @model.max(group) } else { @model.min(group) })
  expect popped == expected
  if expected is some(member) { _ = @model.remove(member.key) }
}

fn Pair.remove(edit self, key: Int) { expect @real.remove(key) == @model.remove(key) }

fn Pair.remove_group(edit self, group: GroupId) {
  var removed = List<Member<Int>>(), expected = List<Member<Int>>()
  expect refusal(() => removed = @real.remove_group(group))
    == refusal(() => expected = @model.remove_group(group))
  expect removed == expected
}

fn Pair.mark(edit self) -> Mark {
  mark = @real.mark()
  expect not @marks.has(mark)
  @marks.push(mark)
  @model.open.push(Saved { mark, rows: @model.rows, groups: @model.groups })
  mark
}

fn Pair.roll_back(edit self, mark: Mark) {
  expect refusal(() => @real.roll_back(mark)) == refusal(() => @model.roll_back(mark))
}

fn Pair.keep(edit self, mark: Mark) {
  expect refusal(() => @real.keep(mark)) == refusal(() => @model.keep(mark))
}

// Returns a group's size and its total, which are 0 if it's gone.
fn Pair.tally(self, group: GroupId) -> (Int, i128) {
  if @real.has_group(group) { (@real.size(group), @real.total(group)) } else { (0, 0) }
}

fn Pair.compare_members(self) {
  for row in @model.rows {
    expect @real.value(row.key) == row.value and @real.group_of(row.key) == row.group
  }
}

fn Pair.picked(self, pick: Pick) -> GroupId { @ids[Int(pick) % @ids.size] }

fn Pair.picked_mark(self, pick: Pick) -> Mark? { @marks.get(Int(pick) % max(@marks.size, 1)) }

fn refusal(call: fn() fails Refusal) -> Refusal? {
  call() catch reason { return reason }
  none
}

// Compares all that can be read about every group, and about the keys below `key_count`.
fn Pair.compare(self, key_count: Size) {
  for key in 0..key_count {
    row = @model.rows.first_where(row => row.key == key)
    expect @real.has(key) == (row is not none)
    expect @real.value(key) == row?.value and @real.group_of(key) == row?.group
  }

  for group in @ids.filter(id => not @model.groups.has(id)) {
    expect not @real.has_group(group)
    expect @real.min(group) fails :unknown_group
    expect @real.max(group) fails :unknown_group
    expect @real.members(group) fails :unknown_group
    expect @real.size(group) fails :unknown_group
    expect @real.total(group) fails :unknown_group
  }

  for group in @model.groups {
    members = @model.members(group)
    expect @real.members(group) == members
    expect @real.has_group(group) and @real.size(group) == members.size
    expect @real.min(group) == @model.min(group) and @real.max(group) == @model.max(group)

    var total: i128 = 0
    for member in members { total += member.value }
    expect @real.total(group) == total
  }
}

test "any calls on a few keys agree with the model" (steps: List<Step>) {
  var pair = Pair.new()

  // Few lists get as far as undoing anything by themselves, so the steps are also run as a trial.
  for step in steps + [Step.mark] + steps.reversed() + [Step.roll_back(0)] + steps {
    match step {
      :add_group => pair.add_group()
      :insert(pick, key, value) => pair.insert(pair.picked(pick), key, value)
      :adjust(key, amount) => pair.adjust(key, amount)
      :adjust_group(pick, amount) => pair.adjust_group(pair.picked(pick), amount)
      :merge(target, source) => pair.merge(pair.picked(target), pair.picked(source))
      :move(key, pick) => pair.move(key, pair.picked(pick))
      :pop_min(pick) => pair.pop(pair.picked(pick), is_max: false)
      :pop_max(pick) => pair.pop(pair.picked(pick), is_max: true)
      :remove(key) => pair.remove(key)
      :remove_group(pick) => pair.remove_group(pair.picked(pick))
      :mark => _ = pair.mark()
      :roll_back(pick) => if pair.picked_mark(pick) is some(mark) { pair.roll_back(mark) }
      :keep(pick) => if pair.picked_mark(pick) is some(mark) { pair.keep(mark) }
      :use_up_births => renumber_after(edit pair.real, 0)
    }

    pair.compare(12)
  }
}

// Small numbers make ties, and the others make overflows and the widest offsets.
fn draw_number(edit rng: random.Rng, has_extremes: Bool) -> Int {
  if not has_extremes or rng.chance(0.7) { return rng.below(5) - 2 }
  match rng.below(3) {
    0 => Int.min_value() + rng.below(3)
    1 => Int.max_value() - rng.below(3)
    else => Int.wrap(rng.next())
  }
}

// Generated lists of steps are short, so they never grow a tall tree.
test "a long run with large groups agrees with the model" {
  key_count = 200
  has_extremes = each(false, true)
  var rng = random.new(each(0..4)), pair = Pair.new()
  for step in 1..=2300 {
    pair.take_step(edit rng, key_count, has_extremes)
    if step % 50 == 0 { pair.compare(key_count) }
  }

  for group in copy pair.model.groups {
    while pair.real.size(group) > 0 { pair.pop(group, is_max: rng.chance(0.5)) }
  }

  pair.compare(key_count)
}

fn Pair.take_step(edit self, edit rng: random.Rng, key_count: Size, has_extremes: Bool) {
  group = @live_group(edit rng)
  key = rng.below(key_count)
  number = draw_number(edit rng, has_extremes)
  match rng.below(115) {
    0..=1 => @add_group()
    2..=16 => @adjust_group(group, number)
    17..=19 => @merge(group, rng.choice(@model.groups) else group)
    20..=39 => @adjust(key, number)
    40..=49 => @pop(group, is_max: rng.chance(0.5))
    50..=54 => @remove(key)
    55 if @model.groups.size > 3 => @remove_group(group)
    100..=114 => @move(key, group)
    else => @insert(group, key, number)
  }
}

fn Pair.live_group(self, edit rng: random.Rng) -> GroupId {
  rng.choice(@model.groups) else panic("a group is always left")
}

// This goes through every kind of merge, between buckets and trees of one or two levels.
test "groups of all sizes agree with the model as they merge into one" {
  set_time_limit(120s)
  has_extremes = each(false, true)
  var rng = random.new(each(0..3)), pair = Pair {}, sizes = [0, 1, 2, 9, 16, 31, 32, 33, 70, 560]
  rng.shuffle(edit sizes)
  var key_count = 0
  for size in sizes {
    pair.add_group()
    for _ in 0..size {
      pair.insert(pair.ids[pair.ids.size - 1], key_count, draw_number(edit rng, has_extremes))
      key_count += 1
    }
  }

  while pair.model.groups.size > 1 {
    for _ in 0..6 {
      pair.adjust_group(pair.live_group(edit rng), draw_number(edit rng, has_extremes))
      pair.adjust(rng.below(key_count), draw_number(edit rng, has_extremes))
      pair.pop(pair.live_group(edit rng), is_max: rng.chance(0.5))
      key = rng.below(key_count)
      pair.remove(key)
      pair.insert(pair.live_group(edit rng), key, draw_number(edit rng, has_extremes))
    }

    pair.merge(pair.live_group(edit rng), pair.live_group(edit rng))
    pair.compare(key_count)
  }

  group = pair.live_group(edit rng)
  while pair.real.size(group) > 0 { pair.pop(group, is_max: rng.chance(0.5)) }
  pair.compare(key_count)
}

// Half of the keys are absent at first, so that new ones keep taking the slots of those that leave.
test "nested trials on buckets and trees agree with the model" {
  set_time_limit(120s)
  (has_extremes, has_renumberings) = (each(false, true), each(false, true))
  var rng = random.new(each(0..3)), pair = Pair {}
  for size in [0, 1, 20, 32, 33, 70, 520] {
    pair.add_group()
    for _ in 0..size {
      key = 2 * pair.model.rows.size
      pair.insert(pair.ids[pair.ids.size - 1], key, draw_number(edit rng, has_extremes))
    }
  }

  key_count = 2 * pair.model.rows.size
  for _ in 0..40 {
    if pair.model.open.is_empty() or rng.chance(0.6) { _ = pair.mark() }
    if has_renumberings { renumber_after(edit pair.real, rng.below(20)) }
    for _ in 0..rng.below(70) { pair.take_step(edit rng, key_count, has_extremes) }

    marks = if rng.chance(0.8) { pair.model.open.map(saved => saved.mark) } else { copy pair.marks }
    mark = rng.choice(marks) else panic("one was just made")
    match rng.below(4) {
      0 => {}
      1 => pair.keep(mark)
      else => pair.roll_back(mark)
    }

    pair.compare(key_count)
  }
}

// Each group in turn takes every member, so that trees shrink to nothing and grow again.
test "moves that empty and fill large groups agree with the model, and can be rolled back" {
  set_time_limit(120s)
  (key_count, has_extremes) = (600, each(false, true))
  var rng = random.new(1), pair = Pair.new(), keys = List.filled_by(key_count, key => key)
  for key in keys {
    pair.insert(pair.live_group(edit rng), key, draw_number(edit rng, has_extremes))
  }

  mark = pair.mark()
  for target in copy pair.ids {
    rng.shuffle(edit keys)
    for at, key in keys {
      pair.move(key, target)
      if at % 50 == 0 {
        pair.adjust_group(pair.live_group(edit rng), draw_number(edit rng, has_extremes))
        pair.compare(key_count)
      }
    }

    pair.compare(key_count)
  }

  pair.roll_back(mark)
  pair.compare(key_count)
}
