// Reads a profile into rows of F32s, and checks it on the way.

part proofs/readings

import ./moist_air { freezing }
import ./profile { Level, Refusal, is_fair_fault, is_sound }
import ./rows { Row, lanes, row_of, skipping }

// A run of levels, one in each lane, in hPa, kelvins and parts of 1.
pub data Readings { pressure: Row, temperature: Row, humidity: Row }

// Converts each run of levels, and repeats the last level to fill the last run. A profile is only
// refused at the end, so `convert` has to put up with any numbers.
pub inline fn read<T: Plain>(levels: [Level], convert: fn(Readings) -> T) -> List<T> fails Refusal {
  claim succeeds == is_sound(levels)
  claim if fails Refusal { level, fault } { is_fair_fault(levels, level, fault) }
  claim if succeeds {
    result.size == levels.size.ceil_div(lanes)
      and every at in 0..result.size { identical(result[at], convert(run_of(levels, at))) }
  }

  var runs = List<T>()
  runs.reserve_exact(levels.size.ceil_div(lanes))
  if levels.size <= lanes {
    profile.check(levels)
    only = Readings.of(lane => levels[min(lane, levels.size - 1)])
    runs.push(convert(only))
    return runs
  }

  var check = Check {}
  whole = (levels.size - 1) / lanes
  for at in 0..whole {
    invariant runs.size == at
    invariant every done in 0..at { identical(runs[done], convert(run_of(levels, done))) }
    invariant if check.has_passed() { passes_below(levels, at * lanes) }
    invariant if at > 0 {
      identical(check.pressures[half - 1], levels[at * lanes - 1].pressure)
    }

    run = check.read(levels[at * lanes..at * lanes + lanes])
    runs.push(convert(run))
  }

  // It's quicker to read some levels a second time, and then move the new ones down.
  first = levels.size - lanes
  check.pressures = [levels[first - 1].pressure; half]
  last = check.read(levels[first..])
  repeated = u32(whole * lanes - first)
  rest = Readings {
    pressure: skipping(last.pressure, repeated),
    temperature: skipping(last.temperature, repeated),
    humidity: skipping(last.humidity, repeated),
  }

  prove identical(rest, run_of(levels, whole))
  runs.push(convert(rest))

  // If the pressures fall all the way, the first and the last put them all in range.
  has_passed = check.sound.all(lane => lane == 1.0)
    and levels[0].pressure <= profile.max_pressure
    and levels[levels.size - 1].pressure >= profile.min_pressure

  proof if has_passed { passing_is_sound(levels) }
  if not has_passed { profile.check(levels) }
  runs
}

// The level that goes in a lane of run `at`.
pub spec fn level_in(levels: [Level], at: Int, lane: rows.Lane) -> Level {
  require levels.size > 0, at >= 0

  levels[min(at * lanes + lane, levels.size - 1)]
}

// What run `at` has to hold.
pub spec fn run_of(levels: [Level], at: Int) -> Readings {
  opaque

  require levels.size > 0, at >= 0
  claim every lane in 0..lanes { result.has(lane, level_in(levels, at, lane)) }

  var run = Readings { pressure: rows.zeros, temperature: rows.zeros, humidity: rows.zeros }
  for lane in 0..lanes {
    invariant every done in 0..lane { run.has(done, level_in(levels, at, done)) }

    level = level_in(levels, at, lane)
    run.pressure[lane] = F32(level.pressure)
    run.temperature[lane] = F32(level.temperature) + F32(freezing)
    run.humidity[lane] = F32(level.humidity) * 0.01
  }

  run
}

pub spec fn Readings.has(self, lane: rows.Lane, level: Level) -> Bool {
  identical(@pressure[lane], F32(level.pressure))
    and identical(@temperature[lane], F32(level.temperature) + F32(freezing))
    and identical(@humidity[lane], F32(level.humidity) * 0.01)
}

pub inline fn Readings.of(level: fn(rows.Lane) -> Level) -> Readings {
  claim every lane in 0..lanes { result.has(lane, level(lane)) }

  Readings {
    pressure: row_of(lane => F32(level(lane).pressure)),
    temperature: row_of(lane => F32(level(lane).temperature) + F32(freezing)),
    humidity: row_of(lane => F32(level(lane).humidity) * 0.01),
  }
}

// The check is made on the caller's own F64s, of which a vector holds half as many.
const half = lanes / 2

// It only notices that there's a fault, and leaves the plain check to name it.
data Check {
  // A lane turns to 0 if any level that it's given has a fault.
  sound: [F64; half] = [1.0; half],
  // Those of the levels that were checked last.
  pressures: [F64; half] = [F64.infinity(); half],
}

inline fn Check.read(edit self, run: [Level]) -> Readings {
  require run.size == lanes
  claim every lane in 0..lanes { result.has(lane, run[lane]) }
  claim identical(@pressures[half - 1], run[lanes - 1].pressure)
  claim if @has_passed() {
    (old self).has_passed()
      and passes(run[0], (old @pressures)[half - 1])
      and every lane in 1..lanes { passes(run[lane], run[lane - 1].pressure) }
  }

  for first in 0..lanes by half {
    var pressures = [0.0; half]
    for lane in 0..half { pressures[lane] = run[first + lane].pressure }

    // Each test is written so that a NaN fails it.
    for lane in 0..half {
      level = run[first + lane]
      below = if lane == 0 { @pressures[half - 1] } else { pressures[lane - 1] }
      is_fine = (pressures[lane] < below)
        & (level.temperature >= profile.min_temperature)
        & (level.temperature <= profile.max_temperature)
        & (level.humidity >= 0.0)
        & (level.humidity <= 100.0)

      @sound[lane] = if is_fine { @sound[lane] } else { 0.0 }
    }

    @pressures = pressures
  }

  Readings.of(lane => run[lane])
}
