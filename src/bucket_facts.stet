// What the proofs remember about each bucket. Nothing here is compiled. Each type has a table of
// its own, so that a call can leave all of one kind alone.

import ./buckets { BucketId, Place, Role }
import ./order { End, Entry, Offset, Slot, added_to, high, low, slot_in }
import ./table { Table }

// What a bucket is for, the group that it's in, and its base.
pub data Home { kind: Kind, head: BucketId, base: Offset }

pub type Kind = unused | alone | head | leaf

pub spec fn Home.merged(self, target: BucketId, source: BucketId) -> Home {
  if @head == source { Home { ..self, head: target } } else { self }
}

pub spec fn Home.shifted(self, head: BucketId, amount: Offset) -> Home {
  if @head == head { Home { ..self, base: added_to(@base, amount) } } else { self }
}

// The parts of a bucket that belong to its tree. Only a head's ends mean anything.
pub data Link { role: Role, offset: Offset, ends: [Extreme; 2] }

pub spec fn Link.shifted(self, amount: Offset) -> Link {
  Link {
    role: @role,
    offset: added_to(@offset, amount),
    ends: [@ends[low].shifted(amount), @ends[high].shifted(amount)],
  }
}

pub data Extreme { slot: Slot, value: Int }

pub spec fn shown(entry: Entry) -> Extreme {
  Extreme { slot: slot_in(entry.tag), value: entry.value }
}

pub spec fn Extreme.shifted(self, amount: Offset) -> Extreme {
  Extreme { ..self, value: added_to(@value, amount) }
}

// An end is none if the bucket is empty, or has to be rescanned.
pub data Contents { has_cells: Bool, ends: [Slot?; 2] }

pub spec fn Contents.has_known_ends(self) -> Bool {
  @has_cells and @ends[low] is not none and @ends[high] is not none
}

pub spec fn Contents.with_end(self, end: End, slot: Slot) -> Contents {
  Contents { ..self, ends: @ends.with_item_at(end, slot) }
}

pub spec fn Contents.without(self, slot: Slot, has_cells: Bool) -> Contents {
  Contents {
    has_cells,
    ends: [
      if @ends[low] == slot { none } else { @ends[low] },
      if @ends[high] == slot { none } else { @ends[high] },
    ],
  }
}

pub type Places = Table<Place?>

pub spec fn exchanged(place: Place?, a: BucketId, b: BucketId) -> Place? {
  before = try place
  Place { ..before, bucket: other_of(before.bucket, a, b) }
}

pub spec fn other_of(id: BucketId, a: BucketId, b: BucketId) -> BucketId {
  if id == a { b } else if id == b { a } else { id }
}

pub spec fn is_retired(generations: Table<u32>, before: Table<u32>, id: BucketId) -> Bool {
  generations == before.set(id, generations.at(id))
    and generations.at(id) == before.at(id) + before.at(id) % 2
}
