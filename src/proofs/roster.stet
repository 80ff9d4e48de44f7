// The words that the roster's claims are written in.

part of roster

spec fn place_in(seat: Seat) -> Place? {
  if seat is :taken(offset, bucket, cell) { Place { offset, bucket, cell } } else { none }
}

// The slot that has this key, even if it has no member.
pub spec fn Roster.slot_of(self, key: K) -> Slot? {
  opaque

  claim if result is some(slot) { slot < @keys.size and @keys[slot] == key }
  claim every slot in 0..@keys.size {
    if @keys[slot] == key { result == slot }
  }

  Slot.of(try @keys.find(key))
}

// The two differ at most in their Maps' hash tables, which no code can see.
pub spec fn Roster.is_same_as(self, other: Roster<K>) -> Bool {
  identical(@seats.entry_list(), other.seats.entry_list())
    and @first_vacant == other.first_vacant
    and identical(@keys, other.keys)
    and @places == other.places
    and identical(@journal, other.journal)
    and identical(@saved_keys, other.saved_keys)
}

// A slot that was vacant or new now has this key, and no member's slot has changed.
pub spec fn Roster.has_admitted(self, before: Roster<K>, key: K, slot: Slot) -> Bool {
  @places == before.places
    and @places.at(slot) is none
    and @slot_of(key) == slot
    and @keys.size >= before.keys.size
    and every other in 0..before.keys.size { other == slot or @keys[other] == before.keys[other] }
}

pub spec fn Roster.has_marks(self, count: Int) -> Bool { @journal.saved.size == count }

// Whether this is the open mark with this depth.
pub spec fn Roster.remembers(self, depth: Int, mark: RosterMark<K>) -> Bool {
  @journal.saved.get(depth)?.items == mark.past.seats.values()
    and identical(@saved_keys.get(depth)?.items, mark.past.seats.keys())
}

// Each slot that wasn't vacant before still isn't, and has the same key.
spec fn holds_keys<K: Key + Copy + Owned>(
  seats: [[Seat; 1]],
  keys: [K],
  seats_before: [[Seat; 1]],
  keys_before: [K],
) -> Bool {
  seats_before.size == keys_before.size
    and keys_before.size <= keys.size
    and keys.size == seats.size
    and every slot in 0..keys_before.size {
      seats_before[slot][0] is :vacant(_, _)
        or (seats[slot][0] is not :vacant(_, _) and identical(keys[slot], keys_before[slot]))
    }
}

// The keys have been held since every open mark.
spec fn are_keys_held<K: Key + Copy + Owned>(
  seats: [[Seat; 1]],
  keys: [K],
  saved_seats: [Snapshot<[Seat; 1]>],
  saved_keys: [Snapshot<K>],
) -> Bool {
  opaque

  saved_seats.size == saved_keys.size and every depth in 0..saved_keys.size {
    holds_keys(seats, keys, saved_seats[depth].items, saved_keys[depth].items)
  }
}

// The keys were also held between any two open marks.
spec fn are_marks_nested<K: Key + Copy + Owned>(
  seats: [Snapshot<[Seat; 1]>],
  keys: [Snapshot<K>],
) -> Bool {
  opaque

  seats.size == keys.size and every depth in 0..keys.size {
    every earlier in 0..depth {
      holds_keys(seats[depth].items, keys[depth].items, seats[earlier].items, keys[earlier].items)
    }
  }
}
