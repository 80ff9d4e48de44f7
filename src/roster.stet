// The members' keys. Each has a slot, which stays the same for as long as it's a member.
//
// A slot is a position in a Map, so a key is stored once, and can be found from either side. When a
// member leaves, its key stays in the Map until a new key needs the slot. Removing a member
// therefore hashes nothing, and inserting the same key again is only a lookup.

import ./buckets { BucketId, Cell, Place }
import ./order { Offset, Slot }

// The vacant seats make a list, which is linked both ways so that any of them can leave it. A
// taken one has a Place's fields and not a Place, since that makes it 16 bytes and not 24.
type Seat = taken(Offset, BucketId, Cell) | vacant(Slot?, Slot?)

// This is a constant because `put` stalls on a seat that has only just been built.
const unplaced: [Seat; 1] = [:vacant(none, none)]

// Each seat is in an array because only an array's items can be prefetched.
pub type Roster<K: Key + Copy + Owned> { seats: Map<K, [Seat; 1]>, first_vacant: Slot? }

pub fn Roster.new() -> Roster<K> { Roster { seats: Map(), first_vacant: none } }

pub inline fn Roster.find(self, key: K) -> Slot? {
  position = try @seats.position(key)
  if @seat(position) is :taken(_, _, _) { slot_at(position) } else { none }
}

pub inline fn Roster.key(self, slot: Slot) -> read K { @seats.key_at(slot) }

pub inline fn Roster.place(self, slot: Slot) -> Place {
  :taken(offset, bucket, cell) = @seat(slot) else panic("a member's seat is taken")
  Place { offset, bucket, cell }
}

// Returns none if the slot is vacant.
pub inline fn Roster.bucket_of(self, slot: Slot) -> BucketId? {
  if @seat(slot) is :taken(_, bucket, _) { bucket } else { none }
}

pub inline fn Roster.prefetch(self, slot: Slot) { @seats.value_at(slot).prefetch(0) }

pub inline fn Roster.set_place(edit self, slot: Slot, place: Place) {
  @seat(slot) = :taken(place.offset, place.bucket, place.cell)
}

// Sets the place of a member whose seat may not be in the cache. Stores wait for memory one at a
// time, and prefetches don't.
pub inline fn Roster.move(edit self, slot: Slot, place: Place) {
  @prefetch(slot)
  @set_place(slot, place)
}

// Gives a key a slot, or returns none if it's a member already. The caller has to set its place.
pub inline fn Roster.admit(edit self, key: K) -> Slot? {
  if @first_vacant is some(slot) { return @admit_to_vacancy(key, slot) }

  // The key is nearly always new, and `put` is the one call that then hashes it only once.
  size = @seats.size
  if @seats.put(key, unplaced) is some(seat) {
    if seat[0] is :vacant(_, _) { panic("a vacant seat is in the list") }
    @seats[key] = seat
    return none
  }

  slot_at(size)
}

pub inline fn Roster.release(edit self, slot: Slot) {
  @seat(slot) = :vacant(none, @first_vacant)
  if @first_vacant is some(next) { @set_previous(next, slot) }
  @first_vacant = slot
}

fn Roster.admit_to_vacancy(edit self, key: K, vacant: Slot) -> Slot? {
  size = @seats.size
  position = @seats.position_or_insert(key, unplaced)
  if position == size {
    // The Map moves its newest key into the gap.
    @unlink(vacant)
    @seats.swap_remove(copy @seats.key_at(vacant))
    return vacant
  }

  if @seat(position) is :taken(_, _, _) { return none }
  @unlink(slot_at(position))
  slot_at(position)
}

inline fn slot_at(position: Int) -> Slot {
  Slot.of(position) else panic("a Map has fewer than 2^32 entries")
}

inline fn Roster.seat(self, position: Int) -> edit Seat {
  if not 0 <= position < @seats.size { panic("a slot comes from this roster") }
  @seats.value_at(position)[0]
}

inline fn Roster.unlink(edit self, slot: Slot) {
  (previous, next) = @neighbors(slot)
  if next is some(after) { @set_previous(after, previous) }
  match previous {
    some(before) => @seat(before) = :vacant(@neighbors(before).0, next)
    none => @first_vacant = next
  }
}

inline fn Roster.set_previous(edit self, slot: Slot, previous: Slot?) {
  @seat(slot) = :vacant(previous, @neighbors(slot).1)
}

inline fn Roster.neighbors(self, slot: Slot) -> (Slot?, Slot?) {
  :vacant(previous, next) = @seat(slot) else panic("only vacant seats are linked")
  (previous, next)
}
