// A profile in the form that lifting needs. It's worked out once, and shared by all the parcels.

import cpu/simd512
import ./ascent { Altitude }
import ./lane_math { Row, exp, lanes, ln, zeros }
import ./moist_air { dry_lapse, freezing, gas_constant, gravity, log_saturation, relative_density }
import ./profile { Level, Refusal, is_fair_refusal, is_sound }

// The air at one level. moist_air.stet gives the units.
pub data Air {
  altitude: Altitude,
  // This never falls from one level to the next, but very close levels can have the same one.
  log_height: F32,
  temperature: F32,
  virtual_temperature: F32,
  log_vapor: F32,
  // Lifting a parcel from 1000 hPa to here without cloud multiplies its temperature by this.
  dry_cooling: F32,
  // The lowest virtual temperature here or at any level above.
  coldest_ahead: F32,
}

pub type Column { pub readonly levels: List<Air> }

// The formulas for a cloud assume that vapor is a small part of the air. The most humid weather on
// record had a share under 0.06.
const max_share: F32 = 0.1

// Stands for the logarithm of a humidity of zero. It puts the cloud base above any profile.
const log_of_no_humidity: F32 = -10_000.0

pub fn Column.new(levels: [Level]) -> Column fails Refusal {
  claim if succeeds { result.levels.size == levels.size and is_sound(levels) }
  claim if fails Refusal { level, fault } { is_fair_refusal(levels, level, fault) }

  profile.check(levels)
  var column = convert(levels)
  stack(edit column)
  Column { levels: column }
}

// Fills in the fields that depend on one level alone, a level to a lane.
simd fn convert(levels: [Level]) -> List<Air> fails Refusal {
  claim if succeeds {
    result.size == levels.size
  } else {
    fails Refusal { fault: :too_much_vapor, .. }
  }

  simd512.enable()
  var column = List<Air>()
  column.reserve(levels.size)

  // Lanes beyond the last level keep an earlier value, and are ignored.
  var pressure: Row = [1.0; lanes], temperature: Row = [1.0; lanes], humidity: Row = [1.0; lanes]
  var log_height = zeros, log_vapor = zeros, share = zeros
  var virtual_temperature = zeros, dry_cooling = zeros
  while column.size < levels.size {
    block = levels[column.size..].first_items(lanes)
    for lane, level in block {
      pressure[lane] = F32(level.pressure)
      temperature[lane] = F32(level.temperature + freezing)
      humidity[lane] = F32(level.humidity * 0.01)
    }

    for lane in 0..lanes {
      is_dry = humidity[lane] < F32.smallest_normal()
      log_humidity = if is_dry { log_of_no_humidity } else { ln(humidity[lane]) }
      log_height[lane] = ln(1000.0 / pressure[lane])
      log_vapor[lane] = log_saturation(temperature[lane]) + log_humidity
      share[lane] = exp(log_vapor[lane] + log_height[lane])
      virtual_temperature[lane] = temperature[lane] / relative_density(share[lane])
      dry_cooling[lane] = exp(-dry_lapse * log_height[lane])
    }

    for lane, level in block {
      if share[lane] > max_share { fail Refusal { level: column.size, fault: :too_much_vapor } }
      column.push(Air {
        altitude: Altitude { pressure: level.pressure, height: 0.0 },
        log_height: log_height[lane],
        temperature: temperature[lane],
        virtual_temperature: virtual_temperature[lane],
        log_vapor: log_vapor[lane],
        dry_cooling: dry_cooling[lane],
        coldest_ahead: virtual_temperature[lane],
      })
    }
  }

  column
}

// Fills in the fields that depend on the levels below or above.
fn stack(edit column: [Air]) {
  var lower = column[0]
  for edit air in column[1..] {
    // Rounding could otherwise put two very close levels in the wrong order.
    if air.log_height < lower.log_height { air.log_height = lower.log_height }
    air.altitude.height = lower.height_at(air.log_height, air.virtual_temperature)
    lower = air
  }

  var coldest = lower.virtual_temperature
  for edit air in reverse column {
    if air.virtual_temperature < coldest { coldest = air.virtual_temperature }
    air.coldest_ahead = coldest
  }
}

// The height of a place in the layer above this level, by the hypsometric equation.
fn Air.height_at(self, log_height: F32, virtual_temperature: F32) -> F64 {
  mean = F64(@virtual_temperature + virtual_temperature) / 2.0
  @altitude.height + gas_constant / gravity * mean * F64(log_height - @log_height)
}

// How fast the virtual temperature changes with log_height, in the layer above this level.
pub inline fn Air.slope_to(self, upper: Air) -> F32 {
  (upper.virtual_temperature - @virtual_temperature) / (upper.log_height - @log_height)
}

// Returns none for a place above the last level.
pub fn Column.altitude(self, log_height: F32) -> Altitude? {
  require log_height >= @levels[0].log_height

  next = @levels.partition_point(air => air.log_height <= log_height)
  lower = @levels[next - 1]
  if log_height == lower.log_height { return lower.altitude }

  upper = try @levels.get(next)
  rise = log_height - lower.log_height
  Altitude {
    pressure: lower.altitude.pressure * F64(exp(-rise)),
    height: lower.height_at(log_height, lower.virtual_temperature + lower.slope_to(upper) * rise),
  }
}
