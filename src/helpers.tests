import ./roster { Roster }

// Returns a roster whose first slots are ready to be given places.
pub fn roster_with_slots(count: Size) -> Roster<Int> {
  var roster = Roster<Int>.new()
  for key in 0..count { _ = roster.admit(key) }
  roster
}

// Values in no order, with many ties.
pub fn scattered(count: Size) -> List<Int> { List.filled_by(count, i => i * 7 % 11 - 5) }
