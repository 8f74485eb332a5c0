// A profile in the form that lifting needs. It's worked out once, and shared by all the parcels.

part proofs/column

import cpu/simd512
import ./ascent { Altitude, Warnings }
import ./lane_math { exp, ln }
import ./moist_air { dry_lapse, freezing, gas_constant, gravity, lightness, max_share }
import ./profile {
  Level, Refusal, are_fair_warnings, is_acceptable, is_fair_fault, is_fair_refusal, is_sound,
  vapor_share,
}
import ./readings { Readings, level_in }
import ./rows { Row, lanes, larger, last_lane, mask_of, row_of, shifted_up, smaller, zeros }

// The air at a run of levels, one in each lane. moist_air.stet gives the units.
pub data Block {
  // These two never fall from one level to the next, but very close levels can have the same ones.
  log_height: Row,
  height: Row = zeros,
  virtual_temperature: Row,
  coldness: Row,
  log_temperature: Row = zeros,
  saturated_share: Row = zeros,
  // In parts of 1.
  humidity: Row,
  // A cloud with no more entropy than this isn't buoyant anywhere in the layer under this level.
  entropy_floor: Row = zeros,
}

pub inline fn Block.share(self, lane: rows.Lane) -> F32 { @saturated_share[lane] * @humidity[lane] }

// Spare lanes of the last block repeat the last level.
pub type Column {
  pub readonly levels: [Level],
  pub readonly blocks: List<Block>,
  pub readonly warnings: Warnings,
}
  claim @levels.size >= 2 and @blocks.size == @levels.size.ceil_div(lanes)
  claim is_rising(@blocks, @blocks.size)

// In the blocks below `end`, the log_height is in range and never falls from one lane to the next.
pub spec fn is_rising(blocks: [Block], end: Int) -> Bool {
  end <= blocks.size and every at in 0..end {
    is_in_range(blocks[at].log_height)
      and is_in_order(blocks[at].log_height)
      and (at == 0 or blocks[at - 1].log_height[lanes - 1] <= blocks[at].log_height[0])
  }
}

pub spec fn is_in_range(log_height: Row) -> Bool {
  every lane in 0..lanes { -200.0 <= log_height[lane] <= 200.0 }
}

pub spec fn is_in_order(row: Row) -> Bool {
  every lane in 1..lanes { row[lane - 1] <= row[lane] }
}

// A cloud's temperature is a curve, so it can be buoyant inside a layer and not at either end. Its
// entropy is then short of neutral at one end by at most 0.06 times the square of the layer's rise
// in log_height. This is twice that.
const max_bulge: F32 = 0.125

// By the hypsometric equation, a layer's thickness in meters is this, times the sum of the virtual
// temperatures at its ends, times its rise in log_height.
const thickness_scale = F32(gas_constant / gravity / 2.0)

pub simd fn Column.new(levels: [Level]) -> Column fails Refusal {
  claim succeeds == is_acceptable(levels)
  claim if succeeds {
    identical(result.levels, levels) and are_fair_warnings(levels, result.warnings)
  }

  claim if fails Refusal { level, fault } { is_fair_refusal(levels, level, fault) }

  simd512.enable()

  // In one long loop, each block would wait on its own chain of results. In short ones, the
  // processor works on several blocks at once.
  var blocks = read_blocks(levels)
  add_saturation(edit blocks)
  prove every at in 0..blocks.size {
    every lane in 0..lanes {
      identical(blocks[at].share(lane), vapor_share(level_in(levels, at, lane)))
    }
  }

  prove every level in 0..levels.size {
    identical(blocks[level / lanes].share(level % lanes), vapor_share(levels[level]))
  }

  add_vapor(edit blocks)
  add_layers(edit blocks)
  Column { levels, blocks, warnings: profile.warnings_for(levels) }
}

// Checks the levels, and returns their blocks as if the air were dry.
inline fn read_blocks(levels: [Level]) -> List<Block> fails Refusal {
  claim succeeds == is_sound(levels)
  claim if fails Refusal { level, fault } { is_fair_fault(levels, level, fault) }
  claim if succeeds {
    result.size == levels.size.ceil_div(lanes) and every at, block in result {
      every lane in 0..lanes { block.is_read_from(lane, level_in(levels, at, lane)) }
    }
  }

  readings.read(levels, read => dry_block(read))
}

inline fn dry_block(read: Readings) -> Block {
  Block {
    log_height: row_of(lane => -ln(read.pressure[lane] * 0.001)),
    virtual_temperature: read.temperature,
    coldness: row_of(lane => F32(freezing) / read.temperature[lane]),
    humidity: read.humidity,
  }
}

// A block of airs that aren't levels of a column, so it has no heights or entropy floors.
pub inline fn Block.of_airs(read: Readings) -> Block {
  var blocks = [dry_block(read)]
  add_saturation(edit blocks)
  block = blocks[0]
  Block {
    ..block,
    virtual_temperature: row_of(lane => read.temperature[lane] * lightness(block.share(lane))),
  }
}

inline fn add_saturation(edit blocks: [Block]) {
  claim every at, block in blocks { block.is_saturated_from((old blocks)[at]) }

  for edit block in blocks {
    block.log_temperature = row_of(lane => moist_air.log_temperature_at(block.coldness[lane]))
    block.saturated_share = row_of(lane => {
      moist_air.saturated_share(
        block.coldness[lane],
        block.log_temperature[lane],
        block.log_height[lane],
      )
    })
  }
}

inline fn add_vapor(edit blocks: [Block]) fails Refusal {
  claim every at, block in blocks { identical(block.log_height, (old blocks)[at].log_height) }
  claim if succeeds { has_little_vapor(old blocks, blocks.size * lanes) }
  claim if fails Refusal { level, fault } {
    fault == :too_much_vapor
      and 0 <= level < blocks.size * lanes
      and has_little_vapor(old blocks, level)
      and (old blocks)[level / lanes].share(level % lanes) > 0.1
  }

  for at, edit block in blocks {
    invariant has_little_vapor(old blocks, at * lanes)

    invariant every later in at..blocks.size { identical(blocks[later], (old blocks)[later]) }

    share = row_of(lane => block.share(lane))
    too_moist = mask_of(lane => share[lane] > max_share)
    if too_moist != 0 {
      fail Refusal { level: at * lanes + rows.first_lane(too_moist), fault: :too_much_vapor }
    }

    block.virtual_temperature =
      row_of(lane => block.virtual_temperature[lane] * lightness(share[lane]))
    block.entropy_floor = row_of(lane => {
      moist_air.under_neutral_entropy(
        dry_lapse.mul_add(block.log_height[lane], block.log_temperature[lane]),
        block.coldness[lane],
        block.saturated_share[lane],
        share[lane],
      )
    })
  }
}

// Fills in what depends on the level below. Until then, a floor only covers its own level.
inline fn add_layers(edit blocks: [Block]) {
  proved require blocks.size > 0, every block in blocks { is_in_range(block.log_height) }
  claim is_rising(blocks, blocks.size)

  var previous_log_height: Row = [blocks[0].log_height[0]; lanes], previous_temperature = zeros
  var previous_floor: Row = [blocks[0].entropy_floor[0]; lanes], last_height = 0.0
  for at, edit block in blocks {
    invariant is_rising(blocks, at) and is_in_range(previous_log_height)
    invariant at == 0 or identical(previous_log_height, blocks[at - 1].log_height)

    var log_height = block.log_height
    var lower_log_height = shifted_up(previous_log_height, log_height)
    if mask_of(lane => log_height[lane] < lower_log_height[lane]) != 0 {
      block.log_height = put_in_order(previous_log_height, log_height)
      (log_height, lower_log_height) =
        (block.log_height, shifted_up(previous_log_height, block.log_height))
    }

    rise = row_of(lane => log_height[lane] - lower_log_height[lane])
    (temperature, floor) = (block.virtual_temperature, block.entropy_floor)
    lower_temperature = shifted_up(previous_temperature, temperature)
    lower_floor = shifted_up(previous_floor, floor)
    (previous_log_height, previous_temperature, previous_floor) = (log_height, temperature, floor)

    block.entropy_floor = row_of(lane => {
      (rise[lane] * rise[lane]).mul_add(-max_bulge, smaller(lower_floor[lane], floor[lane]))
    })

    // The blocks are added up in an F64, since a sounding has hundreds of them.
    climbed = rows.running_totals(
      row_of(lane => (lower_temperature[lane] + temperature[lane]) * rise[lane])
    )
    start = F32(last_height)
    last_height += F64(thickness_scale * climbed[lanes - 1])
    end = F32(last_height)
    block.height = row_of(lane => smaller(climbed[lane].mul_add(thickness_scale, start), end))
  }
}

// Rounding can put two very close levels in the wrong order.
inline fn put_in_order(previous: Row, log_height: Row) -> Row {
  proved require is_in_range(previous), is_in_range(log_height)
  claim is_in_range(result) and is_in_order(result) and previous[lanes - 1] <= result[0]

  var ordered = zeros, highest = previous[lanes - 1]
  for lane in 0..lanes {
    highest = larger(highest, log_height[lane])
    ordered[lane] = highest
  }

  ordered
}

// The air at one level.
pub data Air { log_height: F32, virtual_temperature: F32 }

pub inline fn Column.air(self, level: Size) -> Air {
  proved require level < @levels.size

  (block, lane) = (@blocks[level / lanes], level % lanes)
  Air { log_height: block.log_height[lane], virtual_temperature: block.virtual_temperature[lane] }
}

// How fast the virtual temperature changes with log_height, in the layer above this level.
pub inline fn Air.slope_to(self, upper: Air) -> F32 {
  (upper.virtual_temperature - @virtual_temperature) / (upper.log_height - @log_height)
}

// The virtual temperature at a place in that layer.
pub inline fn Air.temperature_at(self, slope: F32, log_height: F32) -> F32 {
  slope.mul_add(log_height - @log_height, @virtual_temperature)
}

inline fn Column.height(self, level: Size) -> F32 { @blocks[level / lanes].height[level % lanes] }

pub inline fn Column.altitude_of(self, level: Size) -> Altitude {
  proved require level < @levels.size

  Altitude { pressure: @levels[level].pressure, height: F64(@height(level)) }
}

// A place that's at `level`, or in the layer above it.
pub data Place { level: Size, log_height: F32 }

// The place is at `level`, or in the layer above it.
pub spec fn Column.has_place(self, level: Size, log_height: F32) -> Bool {
  level < @levels.size
    and @air(level).log_height <= log_height
    and if level + 1 < @levels.size {
      log_height <= @air(level + 1).log_height
    } else {
      identical(log_height, @air(level).log_height)
    }
}

// The virtual temperature at a pressure that's at `level`, or in the layer above it. This goes by
// the caller's own F64s, since an F32 is too coarse to tell where it is in a thin layer.
pub inline fn Column.surroundings(self, level: Size, pressure: F64) -> F32 {
  proved require level < @levels.size

  (bottom, lower) = (@levels[level].pressure, @air(level).virtual_temperature)
  if pressure == bottom or level + 1 == @levels.size { return lower }

  (top, upper) = (@levels[level + 1].pressure, @air(level + 1).virtual_temperature)
  part = ((bottom - pressure) / pressure).log1p() / ((bottom - top) / top).log1p()
  F32(part).mul_add(upper - lower, lower)
}

// The altitude of a place that's at `level`, or in the layer above it.
pub inline fn Column.altitude(self, level: Size, log_height: F32) -> Altitude {
  proved require level < @levels.size
  proved require level + 1 < @levels.size or log_height == @air(level).log_height
  claim if is_sound(@levels) { result.pressure <= @levels[level].pressure }

  // No place is under its level, so `==` would do here. But the claim's proof would then have to
  // show that for every caller, and the prover can't follow a NaN through the mul_add that finds
  // one.
  lower = @air(level)
  if log_height <= lower.log_height { return @altitude_of(level) }

  upper = @air(level + 1)
  if log_height == upper.log_height { return @altitude_of(level + 1) }

  rise = log_height - lower.log_height
  ends = lower.slope_to(upper).mul_add(rise, 2.0 * lower.virtual_temperature)
  height = (thickness_scale * rise).mul_add(ends, @height(level))

  proof lane_math.exp_is_between_0_and_1(-rise)

  // Rounding mustn't carry it past the upper level, which may be the last.
  Altitude {
    pressure: max(@levels[level].pressure * F64(exp(-rise)), @levels[level + 1].pressure),
    height: F64(smaller(height, @height(level + 1))),
  }
}

// Returns the highest level that's at or below a place, which can't be below level `lowest`.
pub inline fn Column.level_under_log_height(self, log_height: F32, lowest: Size) -> Size {
  proved require lowest < @levels.size and @air(lowest).log_height <= log_height
  claim lowest <= result < @levels.size and @air(result).log_height <= log_height
  claim result + 1 == @levels.size or log_height < @air(result + 1).log_height

  var at = lowest / lanes
  while at + 1 < @blocks.size and @blocks[at + 1].log_height[0] <= log_height { at += 1 }
  heights = @blocks[at].log_height
  below = last_lane(mask_of(lane => heights[lane] <= log_height))
  proof if at * lanes + below >= @levels.size {
    lanes_are_in_order(heights, (@levels.size - 1) % lanes, below)
  }

  min(at * lanes + below, @levels.size - 1)
}

// Returns a level above which a cloud with this entropy is buoyant nowhere.
pub inline fn Column.reach(self, entropy: F32) -> Size {
  claim result < @levels.size
  claim if entropy > @entropy_floor(@levels.size - 1) { result == @levels.size - 1 }

  for at, block in reverse @blocks {
    hopeful = mask_of(lane => entropy > block.entropy_floor[lane])
    if hopeful != 0 {
      return min(at * lanes + last_lane(hopeful), @levels.size - 1)
    }
  }

  0
}

pub spec fn Column.entropy_floor(self, level: Size) -> F32 {
  require level < @levels.size

  @blocks[level / lanes].entropy_floor[level % lanes]
}
