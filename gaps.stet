// The gaps in a sounding, which are the temperatures and humidities that are NaNs. The first level
// is the ground and can have none, so its NaNs are left for the usual check to refuse.

import ./profile { Level }

// In hPa. Lower down, a guess at a missing humidity could hide a cap.
const max_dry_pressure = 400.0

// Fills the gaps that are allowed, and keeps each level at its index.
pub fn filled(levels: [Level]) -> List<Level> {
  List.filled_by(levels.size, at => {
    level = levels[at]
    if at > 0 and level.humidity.is_nan() and level.pressure <= max_dry_pressure {
      Level { ..level, humidity: 0.0 }
    } else {
      level
    }
  })
}
