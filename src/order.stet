// How members are compared, and how their values are stored. This module knows nothing about trees.

must only panic explicitly

// The number under which a member is stored. A later member may reuse it.
pub type Slot = u32

// A member's birth and its slot, in one number that's smaller for an older member. renumbering.stet
// says what a birth is, and what happens when they run out.
pub type Tag = u64

pub inline fn tag_of(birth: u32, slot: Slot) -> Tag { (u64(birth) << 32) | slot }

pub inline fn birth_in(tag: Tag) -> u32 { u32(tag >> 32) }

pub inline fn slot_in(tag: Tag) -> Slot { Slot.wrap(tag) }

pub data Entry { value: Int, tag: Tag }

// One of a group's two ends. It's a number so that it can be an index.
pub type End = Int where 0 <= it <= 1

pub const low: End = 0
pub const high: End = 1

// Returns a number that's smaller for a value that's nearer to this end. Flipping every bit
// reverses the order of Ints, and unlike negation it can't overflow. A rank's rank is its value.
pub inline fn rank(value: Int, end: End) -> Int {
  claim result == if end == low { value } else { -1 - value }

  value ^ -end
}

// Whether `a` is nearer to this end than `b` is, or is tied with it and isn't younger.
pub spec fn is_as_good(a: Entry, b: Entry, end: End) -> Bool {
  if a.value == b.value { a.tag <= b.tag } else { (a.value < b.value) == (end == low) }
}

// Returns whichever is nearer to this end, or the older if they're tied.
pub inline fn better(a: Entry, b: Entry, end: End) -> Entry {
  claim result == if is_as_good(a, b, end) { a } else { b }

  (rank_a, rank_b) = (rank(a.value, end), rank(b.value, end))
  if (rank_a < rank_b) | ((rank_a == rank_b) & (a.tag < b.tag)) { a } else { b }
}

pub spec fn fits(value: Int) -> Bool { Int.min_value() <= value <= Int.max_value() }

// A distance from a base, which follows the base when it moves. Offsets and bases are meant to
// wrap: a group's adjustments may add up to any amount, and only their sum modulo 2^64 is kept. A
// value always fits in an Int, so that's enough to give it exactly. Offsets can't be compared.
pub type Offset = Int

pub inline fn offset_from(base: Offset, value: Int) -> Offset { value -% base }

pub inline fn added_to(base: Offset, offset: Offset) -> Int { base +% offset }

// Returns the base that an offset is measured from, given what it stands for.
pub inline fn base_under(value: Int, offset: Offset) -> Offset { value -% offset }

pub spec fn Entry.shifted(self, amount: Offset) -> Entry {
  Entry { ..self, value: added_to(@value, amount) }
}

// Something that holds tags.
pub trait Tagged {
  renumbered(self, tags: [Tag]) -> Self
    require tags.size < 1 << 32
}

// The new birth is the number of listed tags that are smaller. Under a mark, those include tags of
// members that have left. `tags` has to be sorted.
pub fn renumbered(tag: Tag, tags: [Tag]) -> Tag {
  require tags.size < 1 << 32
  claim result == new_tag(tag, tags)

  older = tags.partition_point(other => other < tag)
  tag_of(u32(older), slot_in(tag))
}

pub spec fn new_tag(tag: Tag, tags: [Tag]) -> Tag {
  opaque

  claim slot_in(result) == slot_in(tag)

  if tags.size > Size.max_items() { return tag }
  tag_of(u32.of(tags.partition_point(other => other < tag)) else 0, slot_in(tag))
}

pub spec fn Entry.renumbered(self, tags: [Tag]) -> Entry {
  Entry { ..self, tag: new_tag(@tag, tags) }
}

// Renumbering keeps each listed tag older than all those that it was older than.
pub proof fn renumbering_keeps_order(tags: [Tag]) {
  require tags.is_sorted(), tags.size < 1 << 32

  claim every tag: Tag {
    if tags.has(tag) { birth_in(new_tag(tag, tags)) < tags.size }
  }

  claim every tag: Tag {
    every other: Tag {
      if tags.has(tag) and tag < other {
        new_tag(tag, tags) < new_tag(other, tags)
          and birth_in(new_tag(tag, tags)) < birth_in(new_tag(other, tags))
      }
    }
  }
}
