// The gaps in a sounding, which are the temperatures and humidities that are NaNs. The first level
// is the ground and can have none, so its NaNs are left for the usual check to refuse.

import ./profile { Level }

// In hPa. Lower down, a guess at a missing humidity could hide a cap.
const max_dry_pressure = 400.0

// Fills the gaps that are allowed, and keeps each level at its index. A level that's left out gets
// harmless readings, so that only its pressure is checked. Those must never be lifted.
pub fn filled(levels: [Level]) -> List<Level> {
  List.filled_by(levels.size, at => {
    level = levels[at]
    if is_left_out(levels, at) {
      Level { pressure: level.pressure, temperature: 0.0, humidity: 0.0 }
    } else if at > 0 and level.humidity.is_nan() and level.pressure <= max_dry_pressure {
      Level { ..level, humidity: 0.0 }
    } else {
      level
    }
  })
}

// The indexes of the levels that aren't left out, in order.
pub fn kept(levels: [Level]) -> List<Size> {
  var indexes = List<Size>()
  for at in 0..levels.size {
    if not is_left_out(levels, at) { indexes.push(at) }
  }

  indexes
}

fn is_left_out(levels: [Level], at: Size) -> Bool { at > 0 and levels[at].temperature.is_nan() }
