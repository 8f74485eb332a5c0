// Mixes the air of the lowest layer of a profile. It's only a few levels, so this is plain F64
// code.

import ./moist_air { dry_lapse, freezing, max_share, saturation_pressure }
import ./profile { Level, max_temperature, min_temperature, pressure_slack }

pub type Mixture = air(Level) | too_shallow | too_hot

// Mixes the layer that reaches `depth` hPa up from the first level.
pub fn mix(levels: [Level], depth: F64) -> Mixture {
  proved require profile.is_sound(levels)
  claim (result is :too_shallow) == not reaches_top(levels, levels.size - 1, depth)
  claim if result is :air(air) { air.pressure == levels[0].pressure }
  claim if depth == 0.0 { identical(result, :air(levels[0])) }

  top = levels[0].pressure - depth
  prove if depth == 0.0 { top == levels[0].pressure and top <= top + pressure_slack }
  last = levels.find_where(level => level.pressure <= top + pressure_slack) else return :too_shallow
  if last == 0 { return :air(levels[0]) }
  mix_layer(levels[..last + 1], max(top, levels[last].pressure))
}

// This level is at or over the layer's top, to a billionth of a hPa.
pub spec fn reaches_top(levels: [Level], level: Int, depth: F64) -> Bool {
  0 <= level < levels.size and levels[level].pressure <= levels[0].pressure - depth + 1e-9
}

// Two profiles that are the same up to a level at or over the layer's top have the same mixed air.
pub proof fn only_the_layer_counts(one: [Level], other: [Level], level: Size, depth: F64) {
  require profile.is_sound(one), profile.is_sound(other), reaches_top(one, level, depth)
  require level < other.size, every at in 0..level + 1 { identical(one[at], other[at]) }
  claim identical(mix(one, depth), mix(other, depth))
}

// The pressure `top` is at the last of these levels, or in the layer under it.
fn mix_layer(levels: [Level], top: F64) -> Mixture {
  proved require levels.size >= 2
  claim result is not :too_shallow
  claim if result is :air(air) { identical(air.pressure, levels[0].pressure) }

  ground = levels[0]
  var lower = Conserved(ground, ground), warmth = 0.0, moisture = 0.0
  for at in 1..levels.size {
    upper = Conserved(levels[at], ground)
    bottom = levels[at - 1].pressure
    thickness = bottom - max(levels[at].pressure, top)

    // A straight line's mean is its value halfway along the part that's inside the mixed layer.
    halfway = 0.5 * thickness / (bottom - levels[at].pressure)
    weight = thickness / (ground.pressure - top)
    warmth += weight * (lower.warmth + halfway * (upper.warmth - lower.warmth))
    moisture += weight * (lower.moisture + halfway * (upper.moisture - lower.moisture))
    lower = upper
  }

  // Air only gets warmer on its way down to the ground, so only rounding could make it too cold.
  temperature = max(ground.temperature + warmth, min_temperature)
  if temperature > max_temperature { return :too_hot }

  share = min(moisture / (1.0 + moisture), surely_allowed_share)
  saturation = share * ground.pressure / saturation_pressure(temperature + freezing)
  :air(Level { pressure: ground.pressure, temperature, humidity: min(100.0 * saturation, 100.0) })
}

// Air that's within 0.01% of the limit on vapor may fall on either side of it. Mixed air stays that
// far under, so that it's never refused when the caller lifts it as their own.
const surely_allowed_share = 0.9999 * F64(max_share)

// What mixing keeps.
data Conserved {
  // The potential temperature at the ground's pressure, less the ground's own temperature.
  warmth: F64,
  // The mixing ratio, by count of molecules.
  moisture: F64,
}

fn Conserved.new(level: Level, ground: Level) -> Conserved {
  kelvins = level.temperature + freezing
  potential = kelvins * (ground.pressure / level.pressure).pow(F64(dry_lapse))
  vapor = 0.01 * level.humidity * saturation_pressure(kelvins)
  Conserved {
    warmth: potential - (ground.temperature + freezing),
    moisture: vapor / (level.pressure - vapor),
  }
}
