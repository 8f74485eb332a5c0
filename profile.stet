// The measurements that callers pass in, and the reasons for refusing them.

import ./ascent { Warnings }
import ./lane_math { ln }
import ./moist_air { freezing, log_temperature_at, saturated_share, saturation_ratio }

// One measurement. A profile is a list of these, from the ground up.
pub data Level {
  pressure: F64,     // hPa
  temperature: F64,  // °C
  humidity: F64,     // Relative humidity over liquid water, in percent.
}

// Makes a level from a dew point in °C. A profile is refused for the level's humidity if the dew
// point is above the temperature, or isn't above absolute zero. A NaN gives a NaN, which is a gap.
pub fn Level.from_dewpoint(pressure: F64, temperature: F64, dewpoint: F64) -> Level {
  // By the formula, a marker such as 99999 would pass for dry air, and one such as -999 for a gap.
  if dewpoint > temperature or dewpoint <= -freezing {
    return Level { pressure, temperature, humidity: F64.infinity() }
  }

  ratio = saturation_ratio(temperature + freezing, dewpoint + freezing)
  Level { pressure, temperature, humidity: 100.0 * ratio }
}

// The ranges are wider than any weather, and narrow enough to catch pascals, kelvins and markers
// for missing data, such as -999. One that's inside them, such as -99.9, is believed.
pub const min_pressure = 0.001
pub const max_pressure = 1200.0
pub const min_temperature = -150.0
pub const max_temperature = 100.0

// In hPa. An F64 can't hold a pressure such as 755.7 exactly, so without this, a level that's right
// at a depth could be missed, and two that are exactly `max_spacing` apart could be warned of.
pub const pressure_slack = 1e-9

// A level is `missing` if the profile has fewer than two, or fewer than the caller asked for.
pub table Fault   | reason: Str {
  out_of_order    | "its pressure isn't lower than that of the level before it"
  bad_pressure    | "its pressure isn't between 0.001 and 1200 hPa"
  bad_temperature | "its temperature isn't between -150 and 100 °C"
  bad_humidity    | "its humidity isn't between 0 and 100%"
  too_much_vapor  | "its water vapor would be over a tenth of its pressure"
  missing         | "the profile ends before it"
}

// `level` is an index into the profile, so the ground is level 0.
pub data Refusal { level: Int, fault: Fault }

Refusal is Shown {
  fn text(self) -> Text { "level {@level} is refused: {@fault.reason}" }
}

// Why a caller's own air wasn't lifted. It's a type apart from Fault, so that it can't be taken for
// a fault in the profile.
pub table AirFault | reason: Str {
  bad_pressure     | Fault.bad_pressure.reason
  bad_temperature  | Fault.bad_temperature.reason
  bad_humidity     | Fault.bad_humidity.reason
  too_much_vapor   | Fault.too_much_vapor.reason
  outside_profile  | "its pressure isn't between the first level's and the last level's"
}

AirFault is Shown {
  fn text(self) -> Text { "the air isn't lifted: {@reason}" }
}

// Returns the first fault in the table that a caller's own air has.
pub inline fn air_fault(levels: [Level], air: Level) -> AirFault? {
  proved require levels.size > 0
  claim result == first_air_fault(levels, air)

  match air.fault() {
    :bad_pressure => return :bad_pressure
    :bad_temperature => return :bad_temperature
    :bad_humidity => return :bad_humidity
    else => {}
  }

  // These are the steps that a Column takes, so an air is judged just as a level would be.
  coldness = F32(freezing) / (F32(air.temperature) + F32(freezing))
  log_height = -ln(F32(air.pressure) * 0.001)
  saturated = saturated_share(coldness, log_temperature_at(coldness), log_height)
  if saturated * (F32(air.humidity) * 0.01) > moist_air.max_share { return :too_much_vapor }

  is_inside = levels[levels.size - 1].pressure <= air.pressure <= levels[0].pressure
  if is_inside { none } else { :outside_profile }
}

// Fails at the lowest level that has a fault. `too_much_vapor` is left to Column.new, which works
// out the vapor anyway.
pub fn check(levels: [Level]) fails Refusal {
  claim succeeds == is_sound(levels)
  claim if fails Refusal { level, fault } { is_fair_fault(levels, level, fault) }

  // Whatever else is wrong with it, a profile whose pressure rises anywhere never gets through.
  claim if succeeds {
    every at in 1..levels.size { levels[at].pressure < levels[at - 1].pressure }
  }

  for at, level in levels {
    if level.fault() is some(fault) { fail Refusal { level: at, fault } }
    check_order(levels, at)
  }

  if levels.size < 2 { fail Refusal { level: levels.size, fault: :missing } }
}

pub inline fn check_order(levels: [Level], at: Size) fails Refusal {
  proved require at < levels.size

  if at > 0 and levels[at].pressure >= levels[at - 1].pressure {
    fail Refusal { level: at, fault: :out_of_order }
  }
}

pub inline fn is_allowed_pressure(pressure: F64) -> Bool {
  min_pressure <= pressure <= max_pressure
}

// Each test is written so that a NaN fails it.
internal fn Level.fault(self) -> Fault? {
  if not is_allowed_pressure(@pressure) { return :bad_pressure }
  if not (min_temperature <= @temperature <= max_temperature) { return :bad_temperature }
  if not (0.0 <= @humidity <= 100.0) { return :bad_humidity }
  none
}

// Returns the highest level at or under a pressure, or the first if there's none.
pub fn level_under_pressure(levels: [Level], pressure: F64) -> Size {
  proved require has_sound_pressures(levels)
  claim is_level_under(levels, result, pressure)

  found = levels[1..].partition_point(level => level.pressure >= pressure)
  prove if pressure <= levels[0].pressure {
    every back in 0..found + 1 { levels[found - back].pressure >= pressure }
  }

  found
}

// Counts the levels within `depth` hPa of the first.
pub fn count_within(levels: [Level], depth: F64) -> Size {
  proved require has_sound_pressures(levels) and depth >= 0.0
  claim result >= 1 and is_count_within(levels, depth, result)

  level_under_pressure(levels, levels[0].pressure - depth - pressure_slack) + 1
}

// In hPa. A storm may be hidden above a profile that ends lower down, or between two levels that
// are further apart.
const max_end_pressure = 300.0
const max_spacing = 200.0

pub inline fn warnings_for(levels: [Level]) -> Warnings {
  proved require levels.size > 0
  claim are_fair_warnings(levels, result)

  var is_sparse = false
  for at in 1..levels.size {
    is_sparse |= levels[at - 1].pressure - levels[at].pressure > max_spacing + pressure_slack
  }

  Warnings { ends_low: levels[levels.size - 1].pressure > max_end_pressure, wide_gap: is_sparse }
}

// The claims are written in these terms, which repeat the ranges so that a slip in one shows.

pub spec fn is_sound(levels: [Level]) -> Bool {
  levels.size >= 2 and is_sound_below(levels, levels.size)
}

// The other readings may be anything.
pub spec fn has_sound_pressures(levels: [Level]) -> Bool {
  levels.size > 0 and every at in 0..levels.size {
    not has_fault(levels, at, :out_of_order) and not has_fault(levels, at, :bad_pressure)
  }
}

// These are the profiles that get an answer.
pub spec fn is_acceptable(levels: [Level]) -> Bool {
  is_sound(levels) and every level in levels { not is_too_moist(level) }
}

// Only a profile with no other fault is refused for its vapor. Either way, the refusal names the
// lowest level that has such a fault, and a fault that it really has.
pub spec fn is_fair_refusal(levels: [Level], at: Int, fault: Fault) -> Bool {
  if fault != :too_much_vapor { return is_fair_fault(levels, at, fault) }
  is_sound(levels)
    and 0 <= at < levels.size
    and is_too_moist(levels[at])
    and every below in 0..at { not is_too_moist(levels[below]) }
}

// Unless the pressure is under the profile, the levels up to `chosen` are just those at or under
// it.
pub spec fn is_level_under(levels: [Level], chosen: Int, pressure: F64) -> Bool {
  0 <= chosen < levels.size
    and if pressure <= levels[0].pressure {
      every at, level in levels { (at <= chosen) == (level.pressure >= pressure) }
    }
}

// The first `count` levels are just those within the depth, to a billionth of a hPa.
pub spec fn is_count_within(levels: [Level], depth: F64, count: Int) -> Bool {
  count <= levels.size and every at, level in levels {
    (at < count) == (level.pressure >= levels[0].pressure - depth - 1e-9)
  }
}

// A profile is warned of just what it has.
pub spec fn are_fair_warnings(levels: [Level], warnings: Warnings) -> Bool {
  levels.size > 0
    and warnings.ends_low == (levels[levels.size - 1].pressure > 300.0)
    and warnings.wide_gap
      == any at in 1..levels.size { levels[at - 1].pressure - levels[at].pressure > 200.0 + 1e-9 }
}

pub spec fn first_air_fault(levels: [Level], air: Level) -> AirFault? {
  require levels.size > 0

  if has_fault([air], 0, :bad_pressure) { return :bad_pressure }
  if has_fault([air], 0, :bad_temperature) { return :bad_temperature }
  if has_fault([air], 0, :bad_humidity) { return :bad_humidity }
  if is_too_moist(air) { return :too_much_vapor }
  if air.pressure <= levels[0].pressure and air.pressure >= levels[levels.size - 1].pressure {
    none
  } else {
    :outside_profile
  }
}

pub spec fn is_too_moist(level: Level) -> Bool { vapor_share(level) > 0.1 }

// This shares its approximations with the code, so column.tests checks it against the plain
// version.
pub spec fn vapor_share(level: Level) -> F32 {
  opaque

  coldness = F32(freezing) / (F32(level.temperature) + F32(freezing))
  log_height = -ln(F32(level.pressure) * 0.001)
  saturated_share(coldness, log_temperature_at(coldness), log_height) * (F32(level.humidity) * 0.01)
}

// The level is the lowest that has any fault but too much vapor, and it has this one. If it has
// several, this is the first of pressure, temperature, humidity and order.
pub spec fn is_fair_fault(levels: [Level], at: Int, fault: Fault) -> Bool {
  is_sound_below(levels, at)
    and has_fault(levels, at, fault)
    and (fault == :bad_pressure or not has_fault(levels, at, :bad_pressure))
    and (fault is :bad_pressure | :bad_temperature or not has_fault(levels, at, :bad_temperature))
    and (fault != :out_of_order or not has_fault(levels, at, :bad_humidity))
}

spec fn has_fault(levels: [Level], at: Int, fault: Fault) -> Bool {
  level = levels.get(at) else return at == levels.size and at < 2 and fault == :missing
  match fault {
    :out_of_order => at > 0 and level.pressure >= levels[at - 1].pressure
    :bad_pressure => not (0.001 <= level.pressure <= 1200.0)
    :bad_temperature => not (-150.0 <= level.temperature <= 100.0)
    :bad_humidity => not (0.0 <= level.humidity <= 100.0)
    :too_much_vapor | :missing => false
  }
}

pub spec fn is_sound_below(levels: [Level], end: Int) -> Bool {
  0 <= end <= levels.size and every at in 0..end {
    not has_fault(levels, at, :out_of_order)
      and not has_fault(levels, at, :bad_pressure)
      and not has_fault(levels, at, :bad_temperature)
      and not has_fault(levels, at, :bad_humidity)
  }
}

// Whatever the approximations give, air with no vapor is never refused for having too much.
pub proof fn dry_air_is_never_too_moist(level: Level) {
  require level.humidity == 0.0
  claim not is_too_moist(level)

  prove F32(level.humidity) * 0.01 == 0.0

  unfold vapor_share(level)
}

pub proof fn pressures_fall(levels: [Level], lower: Size, upper: Size) {
  require is_sound(levels), lower <= upper < levels.size
  claim levels[upper].pressure <= levels[lower].pressure
}
