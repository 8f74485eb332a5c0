// What the loop over the caller's own airs keeps true.

part of parcels

// If the air is the same as the ascent's level, this is that level's ascent.
spec fn is_as_its_level(column: Column, air: Level, found: Ascent) -> Bool {
  found.level < column.levels.size
    and if air == column.levels[found.level] {
      if lift_level(column, found.level) returns alone { identical(found, alone) }
    }
}

spec fn are_answers(column: Column, airs: [Level], outcomes: [AirOutcome]) -> Bool {
  outcomes.size <= airs.size and every at, outcome in outcomes {
    is_fair_outcome(column.levels, airs[at], outcome)
      and if outcome is :lifted(found) { is_as_its_level(column, airs[at], found) }
  }
}
