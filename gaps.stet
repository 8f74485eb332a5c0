// The gaps in a sounding, which are the temperatures and humidities that are NaNs. The first level
// is the ground and can have none, so its NaNs are left for the usual check to refuse.

part proofs/gaps

import ./profile { Level }

// In hPa. Lower down, a guess at a missing humidity could hide a cap.
const max_dry_pressure = 400.0

// Fills the gaps that are allowed, and keeps each level at its index. A level that's left out gets
// harmless readings, so that only its pressure is checked. Those must never be lifted.
pub fn filled(levels: [Level]) -> List<Level> {
  claim is_filled(levels, result)

  List.filled_by(levels.size, at => {
    level = levels[at]
    if is_left_out(at, level) {
      Level { pressure: level.pressure, temperature: 0.0, humidity: 0.0 }
    } else if at > 0 and level.humidity.is_nan() and level.pressure <= max_dry_pressure {
      Level { ..level, humidity: 0.0 }
    } else {
      level
    }
  })
}

// The indexes of the levels that aren't left out, in order.
pub fn kept(levels: [Level]) -> List<Size> {
  claim are_kept(levels, result)

  var indexes = List<Size>()
  for at, level in levels {
    if not is_left_out(at, level) { indexes.push(at) }
  }

  indexes
}

fn is_left_out(at: Size, level: Level) -> Bool { at > 0 and level.temperature.is_nan() }

// The profile that's lifted.
pub fn remaining(levels: [Level], indexes: [Size]) -> List<Level> {
  proved require every at in indexes { at < levels.size }
  claim is_picked(levels, indexes, result)

  indexes.map(at => levels[at])
}

// The claims are written in these terms, which repeat the rules so that a slip in one shows.

pub spec fn remains(levels: [Level], at: Int) -> Bool {
  0 <= at < levels.size and (at == 0 or not levels[at].temperature.is_nan())
}

pub spec fn has_no_gap(levels: [Level]) -> Bool {
  every level in levels {
    not level.temperature.is_nan() and not level.humidity.is_nan()
  }
}

pub spec fn is_only_ground(levels: [Level]) -> Bool {
  every at in 1..levels.size { not remains(levels, at) }
}

pub spec fn is_filled(levels: [Level], after: [Level]) -> Bool {
  after.size == levels.size and every at, level in levels {
    identical(
      after[at],
      if not remains(levels, at) {
        Level { pressure: level.pressure, temperature: 0.0, humidity: 0.0 }
      } else if at != 0 and level.pressure <= 400.0 and level.humidity.is_nan() {
        Level { ..level, humidity: 0.0 }
      } else {
        level
      },
    )
  }
}

pub spec fn are_kept(levels: [Level], indexes: [Size]) -> Bool {
  (every at in indexes { remains(levels, at) })
    and (every at in 0..levels.size {
      if remains(levels, at) { indexes.has(at) }
    })
    and every upper in 0..indexes.size {
      every lower in 0..upper { indexes[lower] < indexes[upper] }
    }
}

pub spec fn is_picked(levels: [Level], indexes: [Size], picked: [Level]) -> Bool {
  picked.size == indexes.size
    and every at, index in indexes { index < levels.size and identical(picked[at], levels[index]) }
}
