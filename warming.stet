// Finds how much warmer a parcel has to start to get past its blocking layers.
//
// Warming a parcel raises its cloud base along its dew line, which is the temperature at which its
// share of vapor is saturated at each height. So the warmed parcel meets a level that's warmer than
// that line without cloud, and any other level as a cloud. Either way the level's own need can be
// solved for, and the answer is the greatest of those and the need of the cloud base itself.

import cpu/simd512
import ./ascent { Warming }
import ./column { Block, Column, Place }
import ./lane_math { exp, polynomial }
import ./moist_air { Cloudy, dry_lapse, freezing, neutral_buoyancy, saturation_c, vapor_lightness }
import ./parcel { Parcel }
import ./profile
import ./rows { Mask, Row, greatest, has_lane, lanes, larger, mask_of, row_of, smaller }

// Warming is counted in hundredths of a degree.
const steps_per_degree = 100.0

// The need is only found to within 0.002 °C, and a warming that falls short by that much leaves the
// parcel blocked. So this is added before it's rounded up.
const spare_degrees = 0.004

// The parcel starts at `celsius`, and mustn't be heavy anywhere from its `blocking_from` to `top`.
pub simd fn least_warming(column: Column, parcel: Parcel, celsius: F64, top: Place) -> Warming {
  proved require parcel.is_in(column) and parcel.level <= top.level < column.levels.size - 1

  simd512.enable()
  line = DewLine(parcel)
  (first, last) = (parcel.blocking_from.level, top.level)

  var dry_needs: Row = [1.0; lanes], entropy_needs: Row = [parcel.entropy; lanes]
  var highest_dry: Size? = none

  // The start takes the place of the parcel's level, which may be under it.
  if first == parcel.level {
    start_need = (parcel.surroundings - neutral_buoyancy) * (1.0 / parcel.virtual_temperature)
    dry_needs = [larger(start_need, 1.0); lanes]
    highest_dry = parcel.level
  }

  for at in parcel.level / lanes..=last / lanes {
    block = column.blocks[at]
    climbed = rows.lanes_of(at, max(parcel.level + 1, first), last + 1)
    cloudy = climbed & mask_of(lane => {
      (block.log_height[lane] > parcel.base)
        & (line.shortfall(block.log_height[lane], block.virtual_temperature[lane]) < 0.0)
    })

    dry = climbed & ~cloudy
    if dry != 0 { highest_dry = at * lanes + rows.last_lane(dry) }
    dry_needs = row_of(lane => {
      needed = block.virtual_temperature[lane] - neutral_buoyancy
      ratio = needed * exp(dry_lapse * (block.log_height[lane] - parcel.log_height))
      need = ratio * (1.0 / parcel.virtual_temperature)
      if has_lane(dry, lane) { larger(dry_needs[lane], need) } else { dry_needs[lane] }
    })

    if cloudy != 0 {
      neutral = neutral_entropy(block, cloudy)
      entropy_needs = row_of(lane => {
        need = entropy_needs[lane]
        if has_lane(cloudy, lane) { larger(need, neutral[lane]) } else { need }
      })
    }
  }

  for_cloud = line.log_warming_to_gain(greatest(entropy_needs) - parcel.entropy)

  // If the parcel may be a cloud at every level that counts, its base needn't rise.
  base = if highest_dry is some(level) {
    lowest_free_base(column, line, level, top.log_height)
  } else {
    line.base
  }

  for_base = line.log_warming_to_reach(base)
  ratio = larger(greatest(dry_needs), exp(larger(for_cloud, for_base)))

  // No need is negative, so this is at least one step.
  need = F64(ratio - 1.0) * (celsius + freezing)
  steps = ((need + spare_degrees) * steps_per_degree).ceil()
  if steps > (profile.max_temperature - celsius) * steps_per_degree { return :out_of_reach }
  :degrees(steps / steps_per_degree)
}

// Solves for the entropy of a cloud that's only just not blocked at each of the `wanted` levels.
inline fn neutral_entropy(block: Block, wanted: Mask) -> Row {
  // The unknown is how far the cloud's log_temperature is from the level's. The first round of
  // Newton's method starts from the level's own saturated share.
  var change = row_of(lane => {
    share = block.saturated_share[lane]
    growth = moist_air.share_growth(block.coldness[lane])
    (block.share(lane) - share) / share.mul_add(growth, 1.0 / vapor_lightness)
  })

  var entropy = rows.zeros
  for _ in 0..max_rounds {
    var unsettled = rows.zeros
    for lane in 0..lanes {
      coldness = block.coldness[lane] * lane_math.small_exp(-change[lane])
      cloud = Cloudy(coldness, block.log_temperature[lane] + change[lane], block.log_height[lane])
      needed = block.virtual_temperature[lane] - neutral_buoyancy
      scale = coldness * needed * F32(1.0 / freezing)
      density = moist_air.relative_density(cloud.share)
      slope = (vapor_lightness * cloud.share).mul_add(cloud.share_growth, density)
      correction = scale.mul_add(density, -1.0) / (scale * slope)

      change[lane] += correction
      entropy[lane] = cloud.entropy_growth.mul_add(correction, cloud.entropy)
      unsettled[lane] = correction * correction * cloud.share
    }

    if mask_of(lane => unsettled[lane] > 1e-9) & wanted == 0 { break }
  }

  entropy
}

// It takes one round in real weather, and a few more in the most absurd.
const max_rounds = 20

// Returns the least log_height to which the cloud base has to rise, so that the parcel isn't heavy
// at the base itself. That's where the surroundings last cross the dew line, unless it's above
// `top`.
inline fn lowest_free_base(column: Column, line: DewLine, highest_dry: Size, top: F32) -> F32 {
  (lower, upper) = (column.air(highest_dry), column.air(highest_dry + 1))
  var low = larger(lower.log_height, line.base)
  var high = smaller(smaller(upper.log_height, top), line.base + max_tightening * line.rise)
  if low >= high { return line.base }

  // Each lane tries a place. One round is enough in a layer of the usual thickness.
  slope = lower.slope_to(upper)
  var rounds_left = max_base_rounds
  loop {
    decreases rounds_left

    step = (high - low) * (1.0 / F32(lanes - 1))
    places = row_of(lane => F32(lane).mul_add(step, low))
    shortfalls =
      row_of(lane => line.shortfall(places[lane], lower.temperature_at(slope, places[lane])))
    free = mask_of(lane => shortfalls[lane] <= 0.0).trailing_zeros()
    if free == 0 { return low }
    if free == lanes { return high }

    (low, high) = (places[free - 1], places[free])
    rounds_left -= 1
    if step < 0.01 or rounds_left == 0 {
      return (shortfalls[free - 1] / (shortfalls[free - 1] - shortfalls[free])).mul_add(step, low)
    }
  }
}

// A whole profile is at most 14 deep in log_height, so the third round's step is under 0.005.
const max_base_rounds = 3

// If a cloud base's coldness grows by the part `tightening`, its log_height grows by
// a tightening - c ln(1 + tightening), where c is saturation_c.
data DewLine {
  base: F32,
  base_temperature: F32,
  a: F32,
  // The derivatives of the base's log_height and of the latent part of the entropy, by tightening.
  rise: F32,
  latent_gain: F32,
}

// It would take warming any parcel past 100 °C to tighten its base by this much.
const max_tightening: F32 = 0.12

inline fn DewLine.new(parcel: Parcel) -> DewLine {
  a = moist_air.saturation_b_over_freezing * parcel.base_coldness
  DewLine {
    base: parcel.base,
    base_temperature: parcel.base_temperature,
    a,
    rise: a - F32(saturation_c),
    latent_gain: parcel.base_coldness * moist_air.latent_heat(parcel.share),
  }
}

// Solves t + bend (t - ln(1 + t)) = linear, for a small t, by its series.
inline fn unbend(linear: F32, bend: F32) -> F32 {
  linear * polynomial(linear, [1.0, -0.5 * bend, bend * bend.mul_add(0.5, 1.0 / 3.0)])
}

inline fn DewLine.tightening_at(self, log_height: F32) -> F32 {
  per_rise = 1.0 / @rise
  unbend((log_height - @base) * per_rise, F32(saturation_c) * per_rise)
}

// Roughly how much colder than its surroundings a parcel would be, if it had its base at this
// place. It would be blocked there just if this is positive.
inline fn DewLine.shortfall(self, log_height: F32, surroundings: F32) -> F32 {
  (surroundings - neutral_buoyancy).mul_add(1.0 + @tightening_at(log_height), -@base_temperature)
}

// How far the parcel's log_temperature has to rise to put its base here.
inline fn DewLine.log_warming_to_reach(self, log_height: F32) -> F32 {
  t = @tightening_at(log_height)
  dry_lapse * (log_height - @base) - t * polynomial(t, [1.0, -1.0 / 2.0, 1.0 / 3.0, -1.0 / 4.0])
}

// How far it has to rise to add this much entropy. A colder base gives some of that.
inline fn DewLine.log_warming_to_gain(self, entropy: F32) -> F32 {
  per_gain = 1.0 / (dry_lapse.mul_add(@rise, @latent_gain) - 1.0)
  bend = dry_lapse.mul_add(F32(saturation_c), 1.0) * per_gain
  entropy - @latent_gain * unbend(smaller(entropy * per_gain, max_tightening), bend)
}
