// The words that the public claims are written in, and how they follow from the plain table of
// rows. Nothing here is compiled.

part of container

// All that's true of a member. Its age is only for comparing, and is smaller for an older member.
spec data Standing { group: GroupId, value: Int, age: Int }

// It's none if no member has this key. `has`, `value` and `group_of` are proved to agree with it.
spec fn Groups.standing(self, key: K) -> Standing? { standing_in(@forest, @roster, key) }

spec fn standing_in<K: Key + Copy + Owned>(forest: Forest, roster: Roster<K>, key: K) -> Standing? {
  row = try forest.buckets.rows.at(try roster.slot_of(key))
  generation = forest.buckets.generations.at(row.head)
  if generation % 2 == 0 { return none }
  Standing {
    group: GroupId { head: row.head, generation },
    value: row.entry.value,
    age: row.entry.tag,
  }
}

spec fn Groups.is_in(self, key: K, group: GroupId) -> Bool { @standing(key)?.group == group }

spec fn gained(standing: Standing?, amount: Int) -> Standing? {
  before = try standing
  Standing { ..before, value: before.value + amount }
}

spec fn moved_to(standing: Standing?, group: GroupId) -> Standing? {
  Standing { ..try standing, group }
}

// trial_laws.stet uses this too.
internal spec fn Groups.is_older(self, key: K, other: K) -> Bool {
  @standing(key) is some(a) and @standing(other) is some(b) and a.age < b.age
}

// Whether this is a member of the group, with its present value.
spec fn Groups.is_member(self, member: Member<K>, group: GroupId) -> Bool {
  @is_in(member.key, group) and @standing(member.key)?.value == member.value
}

// Whether every other member of the group is further from this end, or is tied and younger. None is
// right just for an empty group.
spec fn Groups.is_extreme(self, found: Member<K>?, group: GroupId, end: End) -> Bool {
  match found {
    none => every key: K { not @is_in(key, group) }
    some(member) => @is_member(member, group) and every key: K {
      if key != member.key and @standing(key) is some(other) and other.group == group {
        if other.value == member.value {
          @is_older(member.key, key)
        } else {
          (member.value < other.value) == (end == low)
        }
      }
    }
  }
}

// Whether a list has each member of the group, and nobody else.
spec fn Groups.is_listing(self, members: [Member<K>], group: GroupId) -> Bool {
  (every member in members { @is_member(member, group) }) and every key: K {
    if @is_in(key, group) {
      any member in members { member.key == key }
    }
  }
}

// Nobody is older than themselves, so such a list has nobody twice.
spec fn Groups.is_oldest_first(self, members: [Member<K>]) -> Bool {
  every j in 0..members.size {
    every i in 0..j { @is_older(members[i].key, members[j].key) }
  }
}

// Whether this key, if there is one, has left, and every other member is as it was.
spec fn Groups.has_lost(self, before: Groups<K>, gone: K?) -> Bool {
  every key: K {
    @standing(key) == if key == gone { none } else { before.standing(key) }
  }
}

// Whether this group, if there is one, has gone, and every other is still there.
spec fn Groups.has_groups_of(self, before: Groups<K>, gone: GroupId?) -> Bool {
  every group: GroupId {
    @has_group(group) == (before.has_group(group) and group != gone)
  }
}

// Whether this id has been used up, so that `add_group` can't return it.
spec fn Groups.is_spent(self, group: GroupId) -> Bool {
  claim result or not @has_group(group)

  group.generation < @forest.buckets.ceiling(group.head)
}

spec fn Groups.is_retired(self, group: GroupId) -> Bool {
  @is_spent(group) and not @has_group(group)
}

// Whether it's retired, and no open mark could bring it back.
spec fn Groups.is_gone_for_good(self, group: GroupId) -> Bool {
  @is_retired(group) and every open in @marks { not open.has_group(group) }
}

// What the container has for a mark, or none if it isn't open.
spec fn Groups.opened(self, mark: Mark) -> OpenMark<K>? {
  open = try @marks.get(mark.depth)
  if open.serial == mark.serial { open } else { none }
}

spec fn Groups.is_open(self, mark: Mark) -> Bool { @opened(mark) is not none }

// Whether this mark has been made, and `mark` can't return it again.
spec fn Groups.has_made(self, mark: Mark) -> Bool { mark.serial < @next_serial }

spec fn Groups.is_closed(self, mark: Mark) -> Bool { @has_made(mark) and not @is_open(mark) }

spec fn Mark.is_before(self, other: Mark) -> Bool { @serial < other.serial }

// The same marks are open, and each stands for the same past. They may have been renumbered.
spec fn are_same_marks<K: Key + Copy + Owned>(marks: [OpenMark<K>], before: [OpenMark<K>]) -> Bool {
  marks.size == before.size and every depth, mark in marks {
    mark.serial == before[depth].serial
      and identical(mark.forest.past, before[depth].forest.past)
      and identical(mark.roster, before[depth].roster)
  }
}

// These say how things were at a mark.
spec fn OpenMark.standing(self, key: K) -> Standing? {
  standing_in(@forest.past, @roster.past, key)
}

spec fn OpenMark.is_older(self, key: K, other: K) -> Bool {
  @standing(key) is some(a) and @standing(other) is some(b) and a.age < b.age
}

spec fn OpenMark.has_group(self, group: GroupId) -> Bool {
  @forest.past.buckets.generations.at(group.head) == group.generation
}

spec fn OpenMark.size_in(self, group: GroupId) -> Int {
  size_of(@forest.past.buckets.rows, group.head)
}

spec fn OpenMark.total_in(self, group: GroupId) -> Int {
  total_of(@forest.past.buckets.rows, group.head)
}

// Whether there are just the groups and the members that there were at a mark, with the same values
// and in the same order of age.
spec fn Groups.is_as_at(self, open: OpenMark<K>) -> Bool {
  (every group: GroupId {
    @has_group(group) == open.has_group(group)
      and @size_in(group) == open.size_in(group)
      and @total_in(group) == open.total_in(group)
  })
    and (every key: K {
      @standing(key)?.group == open.standing(key)?.group
        and @standing(key)?.value == open.standing(key)?.value
    })
    and every one: K {
      every other: K { @is_older(one, other) == open.is_older(one, other) }
    }
}

// Whether every member and every group is as it was.
spec fn Groups.has_all_of(self, before: Groups<K>) -> Bool {
  @has_lost(before, none) and @has_groups_of(before, none) and every group: GroupId {
    @size_in(group) == before.size_in(group) and @total_in(group) == before.total_in(group)
  }
}

// What `size` and `total` are proved to return.
spec fn Groups.size_in(self, group: GroupId) -> Int { size_of(@forest.buckets.rows, group.head) }

spec fn Groups.total_in(self, group: GroupId) -> Int { total_of(@forest.buckets.rows, group.head) }

// Whether a list has the key of each of a group's members once, and no others.
spec fn Groups.is_roll(self, keys: [K], group: GroupId) -> Bool {
  (every key: K { keys.has(key) == @is_in(key, group) }) and every j in 0..keys.size {
    every i in 0..j { keys[i] != keys[j] }
  }
}

spec fn Groups.sum_of(self, keys: [K]) -> Int { keys.sum(key => @standing(key)?.value else 0) }

// These entries' members have left, and no row outside their group has changed.
spec fn Groups.has_removed(self, before: Groups<K>, head: BucketId, entries: [Entry]) -> Bool {
  rows = @forest.buckets.rows
  @roster.keys == before.roster.keys
    and @forest.has_groups_of(before.forest, none)
    and (every entry in entries { rows.at(slot_in(entry.tag)) is none })
    and every slot: Slot {
      was = before.forest.buckets.rows.at(slot)
      rows.at(slot) == was or (rows.at(slot) is none and is_in(was, head))
    }
}

// The two differ at most in the hash table of keys, which no code can see.
spec fn Groups.is_same_as(self, other: Groups<K>) -> Bool {
  identical(@forest, other.forest)
    and @roster.is_same_as(other.roster)
    and @lookahead == other.lookahead
    and identical(@marks, other.marks)
    and @next_serial == other.next_serial
}

// A key has a standing just if its slot has a row, and each row has a key.
proof fn standings_are_rows<K: Key + Copy + Owned>(groups: Groups<K>) {
  spec buckets = groups.forest.buckets
  claim every slot: Slot {
    if buckets.rows.at(slot) is some(row) {
      buckets.generations.at(row.head) % 2 == 1
        and groups.roster.slot_of(groups.roster.key(slot)) == slot
    }
  }

  members_are_in_groups(groups.forest)
}

// Adding up a group's rows is the same as adding up its keys' values.
proof fn keys_add_up<K: Key + Copy + Owned>(groups: Groups<K>, group: GroupId, keys: [K]) {
  spec rows = groups.forest.buckets.rows

  require groups.has_group(group), groups.is_roll(keys, group)

  claim size_of(rows, group.head) == keys.size and total_of(rows, group.head) == groups.sum_of(keys)

  standings_are_rows(groups)

  first_keys_add_up(groups, group, keys, keys.size, rows)
}

// The same for the first few keys, if the rows of the group's other members have been left out.
proof fn first_keys_add_up<K: Key + Copy + Owned>(
  groups: Groups<K>,
  group: GroupId,
  keys: [K],
  count: Int,
  rows: Rows,
) {
  require groups.is_roll(keys, group), 0 <= count <= keys.size
  require every i in 0..count {
    groups.roster.slot_of(keys[i]) is some(slot)
      and rows.at(slot) == groups.forest.buckets.rows.at(slot)
  }

  require every slot: Slot {
    if is_in(rows.at(slot), group.head) {
      any i in 0..count { groups.roster.slot_of(keys[i]) == slot }
    }
  }

  decreases count

  claim size_of(rows, group.head) == count
    and total_of(rows, group.head) == groups.sum_of(keys[..count])

  if count == 0 {
    no_rows_add_up_to_nothing(rows, group.head)
  } else {
    spec slot = groups.roster.slot_of(keys[count - 1]) else 0
    prove groups.is_in(keys[count - 1], group) by { prove keys.has(keys[count - 1]) }
    one_row_changes(rows, slot, none)
    first_keys_add_up(groups, group, keys, count - 1, rows.set(slot, none))
  }
}
