// A profile in the form that lifting needs. It's worked out once, and shared by all the parcels.

import hint
import cpu/simd512
import ./ascent { Altitude }
import ./lane_math { exp, ln }
import ./moist_air { dry_lapse, freezing, gas_constant, gravity, lightness, max_share }
import ./profile { Level, Refusal, is_fair_refusal, is_sound }
import ./rows { Row, lanes, larger, mask_of, row_of, shifted_up, smaller, zeros }

// The air at a run of levels, one in each lane. moist_air.stet gives the units.
pub data Block {
  // These two never fall from one level to the next, but very close levels can have the same ones.
  log_height: Row,
  height: Row,
  virtual_temperature: Row,
  coldness: Row,
  log_temperature: Row,
  saturated_share: Row,
  // In parts of 1.
  humidity: Row,
  // A cloud with no more entropy than this isn't buoyant anywhere in the layer under this level.
  entropy_floor: Row,
}

pub inline fn Block.share(self, lane: rows.Lane) -> F32 { @saturated_share[lane] * @humidity[lane] }

// Spare lanes of the last block repeat the last level.
pub type Column { pub readonly levels: [Level], pub readonly blocks: List<Block> }

// A cloud's temperature is a curve, so it can be buoyant inside a layer and not at either end. Its
// entropy is then short of neutral at one end by at most 0.06 times the square of the layer's rise
// in log_height. This is twice that.
const max_bulge: F32 = 0.125

// By the hypsometric equation, a layer's thickness in meters is this, times the sum of the virtual
// temperatures at its ends, times its rise in log_height.
const thickness_scale = F32(gas_constant / gravity / 2.0)

pub simd fn Column.new(levels: [Level]) -> Column fails Refusal {
  tested claim if succeeds { result.levels.size == levels.size and is_sound(levels) }
  tested claim if fails Refusal { level, fault } { is_fair_refusal(levels, level, fault) }

  simd512.enable()
  if not has_sound_ends(levels) { profile.check(levels) }

  var blocks = List<Block>(), last_height = 0.0
  var previous_log_height = zeros, previous_temperature = zeros, previous_neutral = zeros
  blocks.reserve_exact(levels.size.ceil_div(lanes))
  for first in 0..levels.size by lanes {
    readings = read_block(levels, first)
    var log_height = row_of(lane => -ln(readings.pressure[lane] * 0.001))
    coldness = row_of(lane => F32(freezing) / readings.temperature[lane])
    log_temperature = row_of(lane => moist_air.log_temperature_at(coldness[lane]))
    saturated_share = row_of(lane => {
      moist_air.saturated_share(coldness[lane], log_temperature[lane], log_height[lane])
    })

    share = row_of(lane => saturated_share[lane] * readings.humidity[lane])
    too_moist = mask_of(lane => share[lane] > max_share)
    if too_moist != 0 {
      hint.cold_path()
      profile.check(levels)
      fail Refusal { level: first + too_moist.trailing_zeros(), fault: :too_much_vapor }
    }

    neutral = row_of(lane => {
      dry_entropy = dry_lapse.mul_add(log_height[lane], log_temperature[lane])
      moist_air.under_neutral_entropy(
        dry_entropy,
        coldness[lane],
        saturated_share[lane],
        share[lane],
      )
    })

    if first == 0 {
      (previous_log_height, previous_neutral) = ([log_height[0]; lanes], [neutral[0]; lanes])
    }

    var lower_log_height = shifted_up(previous_log_height, log_height)
    if mask_of(lane => log_height[lane] < lower_log_height[lane]) != 0 {
      hint.cold_path()
      log_height = put_in_order(previous_log_height[lanes - 1], log_height)
      lower_log_height = shifted_up(previous_log_height, log_height)
    }

    virtual_temperature = row_of(lane => readings.temperature[lane] * lightness(share[lane]))
    lower_temperature = shifted_up(previous_temperature, virtual_temperature)
    rise = row_of(lane => log_height[lane] - lower_log_height[lane])
    climbed = rows.running_totals(
      row_of(lane => (lower_temperature[lane] + virtual_temperature[lane]) * rise[lane])
    )

    // The blocks are added up in an F64, since a sounding has hundreds of them.
    start = F32(last_height)
    last_height += F64(thickness_scale * climbed[lanes - 1])
    end = F32(last_height)
    height = row_of(lane => smaller(climbed[lane].mul_add(thickness_scale, start), end))

    lower_neutral = shifted_up(previous_neutral, neutral)
    entropy_floor = row_of(lane => {
      (rise[lane] * rise[lane]).mul_add(-max_bulge, smaller(lower_neutral[lane], neutral[lane]))
    })

    blocks.push(Block {
      log_height,
      height,
      virtual_temperature,
      coldness,
      log_temperature,
      saturated_share,
      humidity: readings.humidity,
      entropy_floor,
    })

    (previous_log_height, previous_temperature) = (log_height, virtual_temperature)
    previous_neutral = neutral
  }

  Column { levels, blocks }
}

// If the pressures fall all the way, this puts every one of them in range.
inline fn has_sound_ends(levels: [Level]) -> Bool {
  levels.size >= lanes
    and levels[0].pressure <= profile.max_pressure
    and levels[levels.size - 1].pressure >= profile.min_pressure
}

// A block's levels, in hPa, kelvins and parts of 1.
data Readings { pressure: Row, temperature: Row, humidity: Row }

// A profile that doesn't fill one block has to have been checked already.
inline fn read_block(levels: [Level], first: Size) -> Readings fails Refusal {
  last = levels.size - 1
  if first + lanes <= levels.size { return read_and_check(levels, first) }
  if first == 0 { return Readings.of(lane => levels[min(lane, last)]) }

  // It's quicker to read some levels a second time, and then move the new ones down.
  whole = read_and_check(levels, levels.size - lanes)
  repeated = u32(first + lanes - levels.size)
  Readings {
    pressure: rows.skipping(whole.pressure, repeated),
    temperature: rows.skipping(whole.temperature, repeated),
    humidity: rows.skipping(whole.humidity, repeated),
  }
}

inline fn read_and_check(levels: [Level], first: Size) -> Readings fails Refusal {
  block = levels[first..first + lanes]
  below = if first == 0 { F64.infinity() } else { levels[first - 1].pressure }
  var pressures = [0.0; lanes]
  for lane in 0..lanes { pressures[lane] = block[lane].pressure }

  // Each test is written so that a NaN fails it. The plain check then says what's wrong.
  sound = mask_of(lane => {
    level = block[lane]
    (pressures[lane] < (if lane == 0 { below } else { pressures[lane - 1] }))
      & (level.temperature >= profile.min_temperature)
      & (level.temperature <= profile.max_temperature)
      & (level.humidity >= 0.0)
      & (level.humidity <= 100.0)
  })

  readings = Readings.of(lane => block[lane])
  if sound != rows.all_lanes {
    hint.cold_path()
    profile.check(levels)
    panic("the plain check refuses whatever this one does")
  }

  readings
}

inline fn Readings.of(level: fn(rows.Lane) -> Level) -> Readings {
  Readings {
    pressure: row_of(lane => F32(level(lane).pressure)),
    temperature: row_of(lane => F32(level(lane).temperature) + F32(freezing)),
    humidity: row_of(lane => F32(level(lane).humidity) * 0.01),
  }
}

// Rounding can put two very close levels in the wrong order.
inline fn put_in_order(below: F32, log_height: Row) -> Row {
  var ordered = zeros, highest = below
  for lane in 0..lanes {
    highest = larger(highest, log_height[lane])
    ordered[lane] = highest
  }

  ordered
}

// The air at one level.
pub data Air { log_height: F32, virtual_temperature: F32 }

pub inline fn Column.air(self, level: Size) -> Air {
  (block, lane) = (@blocks[level / lanes], level % lanes)
  Air { log_height: block.log_height[lane], virtual_temperature: block.virtual_temperature[lane] }
}

// How fast the virtual temperature changes with log_height, in the layer above this level.
pub inline fn Air.slope_to(self, upper: Air) -> F32 {
  (upper.virtual_temperature - @virtual_temperature) / (upper.log_height - @log_height)
}

// The virtual temperature at a place in that layer.
pub inline fn Air.temperature_at(self, slope: F32, log_height: F32) -> F32 {
  slope.mul_add(log_height - @log_height, @virtual_temperature)
}

inline fn Column.height(self, level: Size) -> F32 { @blocks[level / lanes].height[level % lanes] }

pub inline fn Column.altitude_of(self, level: Size) -> Altitude {
  Altitude { pressure: @levels[level].pressure, height: F64(@height(level)) }
}

// The altitude of a place that's at `level`, or in the layer above it.
pub inline fn Column.altitude(self, level: Size, log_height: F32) -> Altitude {
  lower = @air(level)
  if log_height == lower.log_height { return @altitude_of(level) }

  upper = @air(level + 1)
  if log_height == upper.log_height { return @altitude_of(level + 1) }

  rise = log_height - lower.log_height
  ends = lower.slope_to(upper).mul_add(rise, 2.0 * lower.virtual_temperature)
  height = (thickness_scale * rise).mul_add(ends, @height(level))
  Altitude {
    pressure: @levels[level].pressure * F64(exp(-rise)),
    height: F64(smaller(height, @height(level + 1))),
  }
}

// Returns the highest level that's at or below a place, which can't be below level `lowest`.
pub inline fn Column.level_under(self, log_height: F32, lowest: Size) -> Size {
  var at = lowest / lanes
  while at + 1 < @blocks.size and @blocks[at + 1].log_height[0] <= log_height { at += 1 }
  below = mask_of(lane => @blocks[at].log_height[lane] <= log_height).count_ones()
  min(at * lanes + below, @levels.size) - 1
}

// Returns a level above which a cloud with this entropy is buoyant nowhere.
pub inline fn Column.reach(self, entropy: F32) -> Size {
  for at, block in reverse @blocks {
    hopeful = mask_of(lane => entropy > block.entropy_floor[lane])
    if hopeful != 0 {
      return min(at * lanes + hopeful.bit_width(), @levels.size) - 1
    }
  }

  0
}
