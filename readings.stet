// Reads a profile into rows of F32s, and checks it on the way.

import ./moist_air { freezing }
import ./profile { Level, Refusal }
import ./rows { Row, lanes, row_of, skipping }

// A run of levels, one in each lane, in hPa, kelvins and parts of 1.
pub data Readings { pressure: Row, temperature: Row, humidity: Row }

// Passes on each run of levels, and repeats the last level to fill the last run. A profile is only
// refused at the end, so `add` has to put up with any numbers.
pub inline fn read(levels: [Level], add: fn(Readings)) fails Refusal {
  if levels.size <= lanes {
    profile.check(levels)
    add(Readings.of(lane => levels[min(lane, levels.size - 1)]))
    return
  }

  var check = Check {}
  whole = (levels.size - 1) / lanes * lanes
  for first in 0..whole by lanes { add(check.read(levels[first..first + lanes])) }

  // It's quicker to read some levels a second time, and then move the new ones down.
  first = levels.size - lanes
  check.pressures = [levels[first - 1].pressure; half]
  last = check.read(levels[first..])
  repeated = u32(whole - first)
  add(Readings {
    pressure: skipping(last.pressure, repeated),
    temperature: skipping(last.temperature, repeated),
    humidity: skipping(last.humidity, repeated),
  })

  // If the pressures fall all the way, the first and the last put them all in range.
  is_sound = check.sound.all(lane => lane == 1.0)
    and levels[0].pressure <= profile.max_pressure
    and levels[levels.size - 1].pressure >= profile.min_pressure

  if not is_sound { profile.check(levels) }
}

inline fn Readings.of(level: fn(rows.Lane) -> Level) -> Readings {
  Readings {
    pressure: row_of(lane => F32(level(lane).pressure)),
    temperature: row_of(lane => F32(level(lane).temperature) + F32(freezing)),
    humidity: row_of(lane => F32(level(lane).humidity) * 0.01),
  }
}

// The check is made on the caller's own F64s, of which a vector holds half as many.
const half = lanes / 2

// It only notices that there's a fault, and leaves the plain check to name it.
data Check {
  // A lane turns to 0 if any level that it's given has a fault.
  sound: [F64; half] = [1.0; half],
  // Those of the levels that were checked last.
  pressures: [F64; half] = [F64.infinity(); half],
}

inline fn Check.read(edit self, run: [Level]) -> Readings {
  require run.size == lanes

  for first in 0..lanes by half {
    var pressures = [0.0; half]
    for lane in 0..half { pressures[lane] = run[first + lane].pressure }

    // Each test is written so that a NaN fails it.
    for lane in 0..half {
      level = run[first + lane]
      below = if lane == 0 { @pressures[half - 1] } else { pressures[lane - 1] }
      is_sound = (pressures[lane] < below)
        & (level.temperature >= profile.min_temperature)
        & (level.temperature <= profile.max_temperature)
        & (level.humidity >= 0.0)
        & (level.humidity <= 100.0)

      @sound[lane] = if is_sound { @sound[lane] } else { 0.0 }
    }

    @pressures = pressures
  }

  Readings.of(lane => run[lane])
}
