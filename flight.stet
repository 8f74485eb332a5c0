// The hot loop, which steps a row of parcels up a column, with one parcel in each SIMD lane.

import cpu/simd512
import ./column { Air, Column }
import ./lane_math { exp, ln, rough_exp }
import ./rows { Row, lanes, larger, zeros }
import ./moist_air { Cloud, dry_lapse, gas_constant, neutral_buoyancy }

// The parcels as they start. moist_air.stet gives the units.
pub data Parcels { log_height: Row, temperature: Row, log_vapor: Row }

// Stands for the logarithm of a humidity of zero. It puts the cloud base above any profile.
const log_of_no_humidity: F32 = -10_000.0

// The air of each level from `first` up, a level to a lane. Spare lanes repeat level `last`.
pub inline fn Parcels.from_levels(column: Column, first: Size, last: Size) -> Parcels {
  require first <= last < column.levels.size

  var parcels = Parcels { log_height: zeros, temperature: zeros, log_vapor: zeros }
  for lane in 0..lanes {
    level = min(first + lane, last)
    parcels.log_height[lane] = column.air(level).log_height
    parcels.temperature[lane] = F32(column.levels[level].temperature + moist_air.freezing)
    parcels.log_vapor[lane] = F32(column.levels[level].humidity * 0.01)
  }

  for lane in 0..lanes {
    humidity = parcels.log_vapor[lane]
    is_dry = humidity < F32.smallest_normal()
    log_humidity = if is_dry { log_of_no_humidity } else { ln(humidity) }
    parcels.log_vapor[lane] = moist_air.log_saturation(parcels.temperature[lane]) + log_humidity
  }

  parcels
}

// What happened to a row of parcels. A parcel's buoyancy is how far its virtual temperature is
// above that of its surroundings. It's worked out at each level and at the cloud base, and taken to
// be linear in log_height between those.
pub data Flight {
  // The level that `buoyancy` starts at.
  first: Size,
  // A row for each level. The rows stop early once no parcel can ever be buoyant again, and a lane
  // means nothing below its own parcel's start.
  buoyancy: List<Row>,
  // The log_height of the cloud base, which may be above the last level.
  base: Row,
  // This only has a meaning if the base is below the level of the last row.
  base_buoyancy: Row,
  // In J/kg.
  energy: Row,
}

// The parcels on their way up. Below its cloud base, a parcel's temperature has a closed form. The
// solver's fields wait at the base until the rest of the row has caught up, so no lane needs a
// mask.
data Rising {
  // The virtual temperatures that the parcels would have at 1000 hPa, and have at their bases.
  potential_temperature: Row,
  base_temperature: Row,
  // The solver's fields.
  entropy: Row,
  log_height: Row,
  log_temperature: Row,
  lapse: Row,
  cloud_temperature: Row,
}

// After a step in log_height of at most this, one round of Newton's method is within 0.001 K.
const max_step: F32 = 0.06

// Lifts parcels that start at level `first` or above, as far as level `last`.
pub simd fn fly(column: Column, parcels: Parcels, first: Size, last: Size) -> Flight {
  require first <= last < column.levels.size
  claim result.first == first

  simd512.enable()
  var rising = Rising(parcels)
  base = rising.log_height
  var flight = Flight { first, buoyancy: [], base, base_buoyancy: zeros, energy: zeros }
  flight.buoyancy.reserve(last - first + 1)

  // The solver has nothing to do below this.
  var lowest_base = base[0]
  for each in base {
    lowest_base = if each < lowest_base { each } else { lowest_base }
  }

  var below = zeros
  for at in first..=last {
    upper = column.air(at)
    lower = column.air(max(at - 1, first))
    dry_cooling = exp(-dry_lapse * upper.log_height)
    if upper.log_height > lowest_base { rising.cross_layer(lower.log_height, upper.log_height) }

    var above = zeros, has_hope = u32(0)
    for lane in 0..lanes {
      is_cloudy = base[lane] < upper.log_height
      dry = rising.potential_temperature[lane] * dry_cooling
      temperature = if is_cloudy { rising.cloud_temperature[lane] } else { dry }
      above[lane] = buoyancy(temperature, upper.virtual_temperature)
      has_hope |= u32(temperature >= upper.coldest_ahead)
    }

    flight.add_energy(rising.base_temperature, lower, upper, below, above)
    flight.buoyancy.push(above)
    below = above

    // Parcels only get colder, so this skips most of the stratosphere.
    if has_hope == 0 { break }
  }

  flight
}

// Finds each parcel's cloud base, and leaves the solver there. The loops stay vectorized only
// while they're short and write to plain rows.
inline fn Rising.new(parcels: Parcels) -> Rising {
  cooling = moist_air.cooling_to_saturate(parcels.temperature, parcels.log_vapor)
  var base = zeros, log_temperature = zeros
  for lane in 0..lanes {
    base[lane] = parcels.log_height[lane] + larger(ln(cooling[lane]), 0.0) / dry_lapse
    log_temperature[lane] = moist_air.log_temperature(parcels.temperature[lane] / cooling[lane])
  }

  var potential_temperature = zeros, base_temperature = zeros
  for lane in 0..lanes {
    share = rough_exp(parcels.log_vapor[lane] + parcels.log_height[lane])
    virtual_temperature = parcels.temperature[lane] / moist_air.relative_density(share)
    potential_temperature[lane] = virtual_temperature * exp(dry_lapse * parcels.log_height[lane])
    base_temperature[lane] = virtual_temperature / cooling[lane]
  }

  var entropy = zeros, lapse = zeros
  for lane in 0..lanes {
    cloud = Cloud(log_temperature[lane], base[lane])
    entropy[lane] = cloud.entropy
    lapse[lane] = cloud.lapse
  }

  Rising {
    potential_temperature,
    base_temperature,
    entropy,
    log_height: base,
    log_temperature,
    lapse,
    cloud_temperature: base_temperature,
  }
}

// The steps depend on the layer alone, so a parcel's answer doesn't depend on the other lanes.
inline fn Rising.cross_layer(edit self, bottom: F32, top: F32) {
  var reached = bottom
  while reached < top {
    reached = if top - reached > max_step { reached + max_step } else { top }
    @condense_at(reached)
  }
}

// Solves for the temperature at which each parcel is just saturated and has its first entropy. The
// lapse rate gives a guess, and Newton's method corrects it, so errors don't add up along the way.
inline fn Rising.condense_at(edit self, log_height: F32) {
  for lane in 0..lanes {
    next = larger(log_height, @log_height[lane])
    guess = @lapse[lane].mul_add(@log_height[lane] - next, @log_temperature[lane])
    cloud = Cloud(guess, next)
    correction = (@entropy[lane] - cloud.entropy) * cloud.sensitivity

    @log_height[lane] = next
    @log_temperature[lane] = guess + correction
    @lapse[lane] = cloud.lapse
    @cloud_temperature[lane] = cloud.virtual_temperature_after(correction)
  }
}

// Adds the work done in the cloudy part of a layer, given the buoyancy `below` and `above` it.
inline fn Flight.add_energy(
  edit self,
  base_temperature: Row,
  lower: Air,
  upper: Air,
  below: Row,
  above: Row,
) {
  // This isn't finite for a layer with no thickness, but such a layer never holds a base.
  slope = lower.slope_to(upper)
  for lane in 0..lanes {
    base = @base[lane]
    holds_base = (lower.log_height <= base) & (base < upper.log_height)
    surroundings = slope.mul_add(base - lower.log_height, lower.virtual_temperature)
    at_base = buoyancy(base_temperature[lane], surroundings)
    @base_buoyancy[lane] = if holds_base { at_base } else { @base_buoyancy[lane] }

    thickness = larger(upper.log_height - larger(base, lower.log_height), 0.0)
    mean = positive_mean(if holds_base { at_base } else { below[lane] }, above[lane])
    @energy[lane] = mean.mul_add(F32(gas_constant) * thickness, @energy[lane])
  }
}

inline fn buoyancy(parcel: F32, surroundings: F32) -> F32 {
  excess = parcel - surroundings
  if excess.abs() < neutral_buoyancy { 0.0 } else { excess }
}

// The mean of max(y, 0), as y goes in a straight line from one buoyancy to another.
pub inline fn positive_mean(from: F32, to: F32) -> F32 {
  positive = larger(from, 0.0) + larger(to, 0.0)
  0.5 * positive * positive / larger(from.abs() + to.abs(), neutral_buoyancy)
}
