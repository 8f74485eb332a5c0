// Air as a parcel: where its cloud forms, and what it keeps on the way up.

import ./column { Block, Column, Place, is_in_range }
import ./lane_math { exp, ln }
import ./moist_air { dry_lapse, latent_entropy, saturation_b_over_freezing, saturation_c }
import ./rows { Lane, Mask, Row, has_lane, lanes, larger, mask_of, row_of }

// The parcels from one block of levels or of airs. moist_air.stet gives the units.
pub data Parcels {
  // The log_height of the cloud base, which may be above the last level.
  base: Row,
  base_coldness: Row,
  // The entropy that the cloud has at its base, and so at every level above.
  entropy: Row,
}

// No cloud base is below its parcel's start, or is a NaN.
pub spec fn Parcels.start_from(self, block: Block) -> Bool {
  every lane in 0..lanes { block.log_height[lane] <= @base[lane] }
}

// The base of a parcel that has no vapor. It's above any profile.
const no_base: F32 = 1000.0

// A block of levels is refined until all of it has settled, so a very dry lane changes the last
// bits of the others. Lanes that are `unrelated` mustn't affect each other, so each stops by
// itself.
pub inline fn Parcels.new(block: Block, unrelated: Bool = false) -> Parcels {
  claim if is_in_range(block.log_height) { result.start_from(block) }

  // A parcel is saturated once its log_temperature has fallen by the `cooling` that solves
  // a (e^cooling - 1) - c cooling = dryness.
  c = F32(saturation_c) + 1.0 / dry_lapse
  a = row_of(lane => saturation_b_over_freezing * block.coldness[lane])
  dryness = row_of(lane => -ln(if is_dry(block, lane) { 1.0 } else { block.humidity[lane] }))

  // This ratio has the first three terms of the answer's series, so one round of Newton's method is
  // enough down to a humidity of about 1%.
  var cooling = row_of(lane => {
    slope = a[lane] - c
    square = slope * slope
    bend = slope.mul_add(-1.0 / 3.0, a[lane])
    dryness[lane] * a[lane].mul_add(-0.5, bend).mul_add(dryness[lane], square)
      / (slope * bend.mul_add(dryness[lane], square))
  })

  var moving = Mask.max_value()
  for _ in 0..max_rounds {
    excess = row_of(lane => {
      ratio = exp(cooling[lane])
      error = a[lane].mul_add(ratio - 1.0, -cooling[lane].mul_add(c, dryness[lane]))
      error / a[lane].mul_add(ratio, -c)
    })

    cooling = row_of(lane => {
      if has_lane(moving, lane) { larger(cooling[lane] - excess[lane], 0.0) } else { cooling[lane] }
    })

    unsettled = moving & mask_of(lane => excess[lane].abs() > 0.001)
    if unsettled == 0 { break }
    if unrelated { moving = unsettled }
  }

  base_coldness = row_of(lane => {
    rise = cooling[lane].mul_add(c, dryness[lane])
    rise.mul_add(1.0 / saturation_b_over_freezing, block.coldness[lane])
  })

  Parcels {
    base: row_of(lane => {
      // The cooling is never negative, so `larger` changes nothing, but a proof can't tell that.
      base = cooling[lane].mul_add(1.0 / dry_lapse, block.log_height[lane])
      if is_dry(block, lane) { no_base } else { larger(base, block.log_height[lane]) }
    }),
    base_coldness,
    entropy: row_of(lane => {
      dry_lapse.mul_add(block.log_height[lane], block.log_temperature[lane])
        + latent_entropy(base_coldness[lane], block.share(lane))
    }),
  }
}

// Air with the least humidity that an F32 can hold takes six.
const max_rounds = 12

inline fn is_dry(block: Block, lane: Lane) -> Bool { block.humidity[lane] < F32.smallest_normal() }

// One lane of Parcels, with the air that it started as.
pub data Parcel {
  // It starts at this level, or in the layer above it.
  level: Size,
  log_height: F32,
  virtual_temperature: F32,
  // The virtual temperature around it at its start.
  surroundings: F32,
  share: F32,
  base: F32,
  base_coldness: F32,
  // The virtual temperature at the base.
  base_temperature: F32,
  entropy: F32,
  // Nothing under this place counts as blocking it. It's the start, or a level above that.
  blocking_from: Place,
}

// The air of one level, as a parcel.
pub spec fn parcel_from(column: Column, level: Size) -> Parcel {
  require level < column.levels.size

  Parcels(column.blocks[level / lanes]).at(column.blocks[level / lanes], level)
}

pub spec fn Parcel.is_in(self, column: Column) -> Bool {
  column.has_place(@level, @log_height)
    and @log_height <= @base
    and @level <= @blocking_from.level
    and column.has_place(@blocking_from.level, @blocking_from.log_height)
    and if @level + 1 == column.levels.size {
      identical(@surroundings, column.air(@level).virtual_temperature)
    }
}

// `block` has to be the one that holds `level`.
pub inline fn Parcels.at(self, block: Block, level: Size) -> Parcel {
  @in_lane(block, level % lanes, level, block.virtual_temperature[level % lanes])
}

pub inline fn Parcels.in_lane(
  self,
  block: Block,
  lane: Lane,
  level: Size,
  surroundings: F32,
) -> Parcel {
  Parcel {
    level,
    log_height: block.log_height[lane],
    virtual_temperature: block.virtual_temperature[lane],
    surroundings,
    share: block.share(lane),
    base: @base[lane],
    base_coldness: @base_coldness[lane],
    base_temperature: @base_temperature(block, lane),
    entropy: @entropy[lane],
    blocking_from: Place { level, log_height: block.log_height[lane] },
  }
}

pub inline fn Parcels.base_temperature(self, block: Block, lane: Lane) -> F32 {
  block.virtual_temperature[lane] * (block.coldness[lane] / @base_coldness[lane])
}

// Lets the parcel be heavy anywhere under this level, without counting as blocked.
pub inline fn Parcel.count_blocking_from(edit self, column: Column, level: Size) {
  proved require level < column.levels.size

  if level > @level {
    @blocking_from = Place { level, log_height: column.air(level).log_height }
  }
}

// The parcel's virtual temperature at a place that it reaches without cloud.
pub inline fn Parcel.dry_temperature(self, log_height: F32) -> F32 {
  @virtual_temperature * exp(dry_lapse * (@log_height - log_height))
}
