// What Extremes mean, in terms of a plain list of the members that they stand for. Nothing here is
// compiled. Each law is about one step, and the tests show that the trees take the right steps.

import ./extremes { Extremes, Slot, fits }

pub spec data Entry { slot: Slot, value: Int }

// Both ends are members, nobody is beyond either, and nobody who ties with one is older.
pub spec fn describes(extremes: Extremes, members: [Entry], births: [Int]) -> Bool {
  members.has(Entry { slot: extremes.lowest, value: extremes.low })
    and members.has(Entry { slot: extremes.highest, value: extremes.high })
    and (every member in members { member.slot < births.size })
    and every member in members {
      extremes.low <= member.value <= extremes.high
        and (member.value > extremes.low or births[extremes.lowest] <= births[member.slot])
        and (member.value < extremes.high or births[extremes.highest] <= births[member.slot])
    }
}

pub proof fn one_member_is_both_extremes(slot: Slot, value: Int, births: [Int]) {
  require slot < births.size, fits(value)

  claim describes(Extremes.of_one(slot, value), [Entry { slot, value }], births)
}

pub proof fn combining_finds_the_true_extremes(
  a: Extremes,
  a_members: [Entry],
  b: Extremes,
  b_members: [Entry],
  births: [Int],
) {
  require describes(a, a_members, births), describes(b, b_members, births)

  claim describes(a.combined(b, births), a_members + b_members, births)
}

pub proof fn a_shift_is_refused_just_when_a_member_overflows(
  extremes: Extremes,
  members: [Entry],
  births: [Int],
  amount: Int,
) {
  require describes(extremes, members, births)

  claim (extremes.shifted(amount) is none)
    == any member in members { not fits(member.value + amount) }
}

// Offsets lose nothing, and when their base moves, both ends move by exactly as much.
pub proof fn offsets_follow_their_base(extremes: Extremes, base: Int, amount: Int) {
  require base <= extremes.low, fits(base + amount), fits(extremes.high + amount)

  spec offsets = extremes.offsets_from(base)
  spec moved = offsets.added_to(base + amount)
  claim moved.low == extremes.low + amount and moved.high == extremes.high + amount
  claim moved.lowest == extremes.lowest and moved.highest == extremes.highest
  claim offsets.base_under(moved.low) == base + amount
}
