// Made-up profiles, for the tests and the benchmark.

import random
import ../profile { Level }
import ./plain

// Weather of the usual kind: a mixed layer at the ground, a cap on top of it, air that cools with
// height, and a stratosphere. As in a weather model, the levels are closest near the ground.
pub fn weather(seed: Int, count: Size) -> List<Level> {
  require count >= 2

  var rng = random.new(seed)
  ground = between(edit rng, 850.0, 1040.0)
  ceiling = if rng.chance(0.2) { between(edit rng, 250.0, 600.0) } else { 20.0 }
  warmth = between(edit rng, 0.0, 36.0)
  mixed_depth = between(edit rng, 0.2, 1.5)
  cap = between(edit rng, -1.0, 6.0)
  lapse_rate = between(edit rng, 5.5, 8.0)
  tropopause = between(edit rng, 9.0, 13.0)
  moist_layer = between(edit rng, 0.0, 2.5)
  night_cooling = if rng.chance(0.4) { between(edit rng, 0.0, 10.0) } else { 0.0 }

  var levels = List<Level>()
  for at in 0..count {
    pressure = ground * (ceiling / ground).pow((F64(at) / F64(count - 1)).powi(2))
    km = 7.8 * (ground / pressure).ln()
    above = max(min(km, tropopause) - mixed_depth, 0.0)
    temperature = warmth
      - 9.0 * min(km, mixed_depth)
      - lapse_rate * above
      + cap * min(above / 0.3, 1.0)
      - night_cooling * (-km / 0.4).exp()
      + 0.2 * rng.normal()

    humidity = 30.0 + 65.0 * (-((km - moist_layer) / 1.5).powi(2)).exp() + 4.0 * rng.normal()
    levels.push(Level { pressure, temperature, humidity: humidity.clamp(0.0, 100.0) })
  }

  levels
}

// A profile that's allowed but absurd. It favors the ends of each range, and its layers run from
// thinner than an F32 can tell to thicker than the whole troposphere.
pub fn nonsense(seed: Int) -> List<Level> {
  var rng = random.new(seed), levels = List<Level>()
  var pressure = near_an_end(edit rng, 1.0, 1200.0)
  count = rng.between(2, 45)
  while levels.size < count and pressure >= 0.001 {
    temperature = near_an_end(edit rng, -150.0, 100.0)
    wettest = min(100.0, 9.99 * pressure / plain.saturation_pressure(temperature + 273.15))
    levels.push(Level { pressure, temperature, humidity: near_an_end(edit rng, 0.0, wettest) })
    thickest = [1e-9, 0.001, 0.1, 0.1, 0.3, 3.0][rng.below(6)]
    pressure *= (-between(edit rng, 1e-12, thickest)).exp()
  }

  levels
}

fn between(edit rng: random.Rng, low: F64, high: F64) -> F64 { low + (high - low) * rng.float() }

fn near_an_end(edit rng: random.Rng, low: F64, high: F64) -> F64 {
  match rng.below(6) {
    0 => low
    1 => high
    else => between(edit rng, low, high)
  }
}
