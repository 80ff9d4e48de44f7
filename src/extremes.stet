// The smallest and the largest of some members, and the arithmetic that keeps them exact. This
// module makes every decision about order, ties and overflow, and knows nothing about trees.

must only panic explicitly

// The number under which a member is stored. A later member may reuse it.
pub type Slot = u32

pub data Extremes { low: Int, high: Int, lowest: Slot, highest: Slot } where low <= high

pub fn Extremes.of_one(slot: Slot, value: Int) -> Extremes {
  Extremes { low: value, high: value, lowest: slot, highest: slot }
}

// Returns the extremes of two sets of members together. `births` has a number for each slot, which
// is smaller for an older member. It's read only to settle a tie.
pub inline fn Extremes.combined(self, other: Extremes, births: [Int]) -> Extremes {
  keeps_low = @low < other.low or (@low == other.low and is_older(@lowest, other.lowest, births))
  keeps_high =
    @high > other.high or (@high == other.high and is_older(@highest, other.highest, births))

  Extremes {
    low: min(@low, other.low),
    high: max(@high, other.high),
    lowest: if keeps_low { @lowest } else { other.lowest },
    highest: if keeps_high { @highest } else { other.highest },
  }
}

fn is_older(a: Slot, b: Slot, births: [Int]) -> Bool { birth(a, births) < birth(b, births) }

fn birth(slot: Slot, births: [Int]) -> Int {
  births.get(slot) else panic("every member's slot has a birth")
}

// Returns the extremes after every member has gained `amount`, or none if a value would overflow.
pub fn Extremes.shifted(self, amount: Int) -> Extremes? {
  Extremes { ..self, low: try @low.checked_add(amount), high: try @high.checked_add(amount) }
}

// Extremes that are measured up from a base, so that they follow it when it moves. Two Ints are
// never further apart than a u64 can say.
pub data Offsets { low: u64, high: u64, lowest: Slot, highest: Slot }

pub inline fn Extremes.offsets_from(self, base: Int) -> Offsets {
  require base <= @low

  Offsets {
    low: u64(i128(@low) - base),
    high: u64(i128(@high) - base),
    lowest: @lowest,
    highest: @highest,
  }
}

pub inline fn Offsets.added_to(self, base: Int) -> Extremes {
  require @low <= @high, i128(base) + @high <= Int.max_value()

  Extremes {
    low: Int(i128(base) + @low),
    high: Int(i128(base) + @high),
    lowest: @lowest,
    highest: @highest,
  }
}

// Returns the base that these offsets are measured from, given the real value of their low end.
pub inline fn Offsets.base_under(self, low: Int) -> Int {
  require i128(low) - @low >= Int.min_value()

  Int(i128(low) - @low)
}

pub spec fn fits(value: Int) -> Bool { Int.min_value() <= value <= Int.max_value() }
