// The members' keys. Each has a slot, which stays the same for as long as it's a member.
//
// A slot is a position in a Map, so a key is stored once, and can be found from either side. When a
// member leaves, its key stays in the Map until a new key needs the slot. Removing a member
// therefore hashes nothing, and inserting the same key again is only a lookup.

part proofs/roster

import ./buckets { BucketId, Cell, Place }
import ./journal { Journal, Snapshot, every_mark_is_in_reach, leads_back }
import ./order { Offset, Slot }
import ./table { Table }

// What a slot holds. A seat is in one of three states:
// - It's taken while its key is a member, and then says where that member is.
// - It's reserved if the member has left, but a roll back might return it. No other key can have
//   the slot. So a roll back never has to put a key back, and a key that has lost its slot is never
//   copied or hashed again.
// - It's vacant if any key can have it. The vacant seats make a list, which is linked both ways so
//   that any of them can leave it.
//
// `roll_back` puts each seat back as it was. Otherwise these are the only changes of state:
//
//   From      To        By                         When
//   vacant    taken     `admit`, then `set_place`  its own key returns, or a new key needs a slot
//   reserved  taken     the same                   its own key returns
//   taken     reserved  `release`                  the slot existed at the latest open mark
//   taken     vacant    `release`                  it didn't, or no mark is open
//   reserved  vacant    `keep`                     the last open mark is closed
//
// A taken seat has a Place's fields and not a Place, since that makes it 16 bytes and not 24.
type Seat = taken(Offset, BucketId, Cell) | vacant(Slot?, Slot?) | reserved

// A new key's seat until `set_place`, which isn't in the list of vacant ones. This is a constant
// because `put` stalls on a seat that has only just been built.
const unplaced: [Seat; 1] = [:vacant(none, none)]

// Each seat is in an array because only an array's items can be prefetched.
pub type Roster<K: Key + Copy + Owned> {
  seats: Map<K, [Seat; 1]>,
  first_vacant: Slot?,
  journal: Journal<[Seat; 1]>,
  // Each slot's key, whatever its state, and the place of its member, if it has one.
  pub readonly keys: ProofOnly<List<K>>,
  pub readonly places: ProofOnly<Table<Place?>>,
  // The keys at each open mark.
  saved_keys: ProofOnly<List<Snapshot<K>>>,
}
  claim @keys.size == @seats.size and @keys.size <= 1 << 32
  claim every slot in 0..@keys.size {
    @seats.entry_list()[slot].key == @keys[slot]
      and place_in(@seats.entry_list()[slot].value[0]) == @places.at(Slot(slot))
  }
  claim every slot: Slot { @places.at(slot) is none or slot < @keys.size }
  claim @journal.covers(@seats.values()) and @saved_keys.size == @journal.saved.size
  claim are_keys_held(@seats.values(), @seats.keys(), @journal.saved, @saved_keys)
  claim are_marks_nested(@journal.saved, @saved_keys)

// What a mark needs besides the journals.
pub type RosterMark<K: Key + Copy + Owned> {
  first_vacant: Slot?,
  pub readonly past: ProofOnly<Roster<K>>,
}

pub fn Roster.new() -> Roster<K> {
  claim result.places == Table<Place?>.filled(none) and result.has_marks(0)

  Roster {
    seats: Map(),
    first_vacant: none,
    journal: Journal.new(),
    keys: proof_only([]),
    places: proof_only(Table.filled(none)),
    saved_keys: proof_only([]),
  }
}

pub inline fn Roster.find(self, key: K) -> Slot? {
  claim result
    == if @slot_of(key) is some(slot) and @places.at(slot) is not none { slot } else { none }

  position = try @seats.position(key)
  if @seat(position) is :taken(_, _, _) { slot_at(position) } else { none }
}

pub inline fn Roster.key(self, slot: Slot) -> read K {
  claim slot < @keys.size and result == @keys[slot]

  @seats.key_at(slot)
}

pub inline fn Roster.place(self, slot: Slot) -> Place {
  claim result == @places.at(slot)

  :taken(offset, bucket, cell) = @seat(slot) else panic("a member's seat is taken")
  Place { offset, bucket, cell }
}

// Returns none if the slot has no member, because it's vacant or reserved.
pub inline fn Roster.bucket_of(self, slot: Slot) -> BucketId? {
  if @seat(slot) is :taken(_, bucket, _) { bucket } else { none }
}

pub inline fn Roster.prefetch(self, slot: Slot) { @seats.value_at(slot).prefetch(0) }

pub inline fn Roster.set_place(edit self, slot: Slot, place: Place) {
  claim @keys == old @keys and @places == (old @places).set(slot, place)

  @note_seat(slot)
  @seat(slot) = :taken(place.offset, place.bucket, place.cell)
  @places = proof_only(@places.set(slot, place))
}

// Sets the place of a member whose seat may not be in the cache. Stores wait for memory one at a
// time, and prefetches don't.
pub inline fn Roster.prefetch_and_set_place(edit self, slot: Slot, place: Place) {
  claim @keys == old @keys and @places == (old @places).set(slot, place)

  @prefetch(slot)
  @set_place(slot, place)
}

// Gives a key a slot, or returns none if it's a member already. The caller has to set its place.
pub inline fn Roster.admit(edit self, key: K) -> Slot? {
  claim (result is none) == ((old self).find(key) is not none)
  claim if result is none { @is_same_as(old self) }
  claim if result is some(slot) { @has_admitted(old self, key, slot) }

  if @first_vacant is some(slot) { return @admit_to_vacancy(key, slot) }

  // The key is nearly always new, and `put` is the one call that then hashes it only once.
  size = @seats.size
  if @seats.put(key, unplaced) is some(seat) {
    if seat[0] is :vacant(_, _) { panic("a vacant seat is in the list") }
    position = @seats.position(key) else panic("the key was just put")
    @seats.value_at(position) = seat
    return @readmit(slot_at(position))
  }

  @keys = proof_only(@keys + [key])
  slot_at(size)
}

// Admits a key while a slot is vacant. A new key takes that slot, and the key that had it is gone.
fn Roster.admit_to_vacancy(edit self, key: K, vacant: Slot) -> Slot? {
  claim (result is none) == ((old self).find(key) is not none)
  claim if result is none { @is_same_as(old self) }
  claim if result is some(slot) { @has_admitted(old self, key, slot) }

  size = @seats.size
  if vacant >= size { panic("a slot comes from this roster") }
  position = @seats.position_or_insert(key, unplaced)
  if position == size {
    @keys = proof_only(@keys + [key])

    // The Map moves its newest key into the gap.
    @unlink(vacant)
    @note_seat(vacant)
    @seats.swap_remove(copy @seats.key_at(vacant))
    @keys = proof_only(@keys[..size].with_item_at(vacant, key))
    return vacant
  }

  @readmit(slot_at(position))
}

// Admits a key that still has its slot, or returns none if it's a member already. It isn't inline,
// since `admit` is, and that made the insertion of new keys slower.
fn Roster.readmit(edit self, slot: Slot) -> Slot? {
  match @seat(slot) {
    :taken(_, _, _) => return none
    :vacant(_, _) => @unlink(slot)
    :reserved => {}
  }

  slot
}

// Takes a member out of its slot, where its key stays.
pub inline fn Roster.release(edit self, slot: Slot) {
  claim @keys == old @keys and @places == (old @places).set(slot, none)

  if @journal.has_at_latest_mark(slot) { @reserve(slot) } else { @vacate(slot) }
}

inline fn Roster.reserve(edit self, slot: Slot) {
  claim @keys == old @keys and @places == (old @places).set(slot, none)

  @note_seat(slot)
  @seat(slot) = :reserved
  @places = proof_only(@places.set(slot, none))
}

// No open mark has this slot, so its own seat needn't be noted.
inline fn Roster.vacate(edit self, slot: Slot) {
  proved require not @journal.has_at_latest_mark(slot)
  claim @keys == old @keys and @places == (old @places).set(slot, none)

  @seat(slot) = :vacant(none, @first_vacant)
  @places = proof_only(@places.set(slot, none))
  if @first_vacant is some(next) { @set_previous(next, slot) }
  @first_vacant = slot
}

pub fn Roster.mark(edit self) -> RosterMark<K> {
  spec saved_keys = @saved_keys + [Snapshot { items: @seats.keys() }]
  @journal.mark(@seats.size, proof_only(Snapshot { items: @seats.values() }))
  @saved_keys = proof_only(saved_keys)
  RosterMark { first_vacant: @first_vacant, past: proof_only(old self) }
}

// Puts every seat back as it was at a mark, and closes the later marks. A vacant slot keeps the key
// that it has now.
//
// This can't call `Journal.roll_back`, which edits a List. The seats are a Map's values, so each is
// written through the Map, and a newer slot goes by removing its key. No slot that a mark had is
// ever removed, so there are no gaps to fill either.
internal fn Roster.roll_back(edit self, depth: Size, mark: RosterMark<K>) {
  proved require @remembers(depth, mark)
  claim @places == mark.past.places and @keys.size == mark.past.keys.size
  claim every slot: Slot {
    @places.at(slot) is none or identical(@keys[slot], mark.past.keys[slot])
  }

  claim identical(@journal.saved, (old @journal.saved)[..depth + 1])
  claim identical(@saved_keys, (old @saved_keys)[..depth + 1])

  proof every_mark_is_in_reach(@journal, @seats.values())
  size = @journal.size_at(depth)
  spec keys = @keys[..size]
  spec saved_keys = @saved_keys[..depth + 1]
  while @seats.size > size {
    invariant min(size, old @seats.size) <= @seats.size <= old @seats.size
    invariant identical(@seats.entry_list(), (old @seats).entry_list()[..@seats.size])

    @seats.swap_remove(copy @seats.key_at(@seats.size - 1))
  }

  for at, change in reverse @journal.since(depth) {
    invariant identical(@seats.keys(), (old @keys)[..size])
    invariant leads_back(
      @journal.changes_since(depth)[..at],
      @seats.values(),
      mark.past.seats.values(),
    )

    if change.position < size { @seats.value_at(change.position) = change.before }
  }

  @journal.rewind(depth)
  @first_vacant = mark.first_vacant
  (@keys, @places) = (proof_only(keys), proof_only(mark.past.places))
  @saved_keys = proof_only(saved_keys)
}

// Closes a mark and the later ones. Once none is open, the reserved slots become vacant.
internal fn Roster.keep(edit self, depth: Size) {
  proved require depth < @journal.saved.size
  claim identical(@keys, old @keys)
    and every slot: Slot { @places.at(slot) == (old @places).at(slot) }
  claim identical(@journal.saved, (old @journal.saved)[..depth])
  claim identical(@saved_keys, (old @saved_keys)[..depth])

  @saved_keys = proof_only(@saved_keys[..depth])
  if depth > 0 {
    return @journal.keep(depth, proof_only(Snapshot { items: @seats.values() }))
  }

  closed = replace(edit @journal, Journal.new())
  for change in closed.since(0) {
    invariant @has_marks(0) and identical(@keys, old @keys)
    invariant every slot: Slot { @places.at(slot) == (old @places).at(slot) }

    if @seat(change.position) is :reserved { @vacate(slot_at(change.position)) }
  }
}

inline fn slot_at(position: Int) -> Slot {
  Slot.of(position) else panic("a Map has fewer than 2^32 entries")
}

inline fn Roster.seat(self, position: Int) -> edit Seat {
  if not 0 <= position < @seats.size { panic("a slot comes from this roster") }
  @seats.value_at(position)[0]
}

// This has to come before each change to a seat.
inline fn Roster.note_seat(edit self, slot: Slot) {
  claim @journal.has_noted(old @journal, slot)

  if slot >= @seats.size { panic("a slot comes from this roster") }
  @journal.note(slot, @seats.value_at(slot))
}

inline fn Roster.unlink(edit self, slot: Slot) {
  claim @keys == old @keys and @places == old @places and @places.at(slot) is none

  (previous, next) = @neighbors(slot)
  if next is some(after) { @set_previous(after, previous) }
  match previous {
    some(before) => {
      @note_seat(before)
      @seat(before) = :vacant(@neighbors(before).0, next)
    }
    none => @first_vacant = next
  }
}

inline fn Roster.set_previous(edit self, slot: Slot, previous: Slot?) {
  claim @keys == old @keys and @places == old @places

  @note_seat(slot)
  @seat(slot) = :vacant(previous, @neighbors(slot).1)
}

inline fn Roster.neighbors(self, slot: Slot) -> (Slot?, Slot?) {
  claim slot < @keys.size and @places.at(slot) is none

  :vacant(previous, next) = @seat(slot) else panic("only vacant seats are linked")
  (previous, next)
}
