// Made-up profiles, for the tests and the benchmark.

import random
import ../profile { Level }
import ./plain

// Takes pressures in hPa, and temperatures and dew points in °C.
pub fn from_dewpoints(rows: [(F64, F64, F64)]) -> List<Level> {
  rows.map(((pressure, temperature, dewpoint)) => {
    Level.from_dewpoint(pressure, temperature, dewpoint)
  })
}

// A summer day with a cap at 800 hPa. It's README.md's first example, and many tests write out its
// answers.
pub fn day() -> List<Level> {
  from_dewpoints([
    (1000.0, 31.0, 20.0),
    (925.0, 22.0, 17.0),
    (850.0, 17.0, 12.0),
    (800.0, 18.0, 2.0),
    (700.0, 10.0, -6.0),
    (500.0, -10.0, -25.0),
    (300.0, -38.0, -50.0),
    (200.0, -56.0, -67.0),
    (100.0, -63.0, -80.0),
  ])
}

// Weather of the usual kind: a mixed layer at the ground, a cap on top of it, air that cools with
// height, and a stratosphere. As in a weather model, the levels are closest near the ground.
pub fn weather(seed: Int, count: Size) -> List<Level> {
  require count >= 2

  var rng = random.new(seed)
  ground = between(edit rng, 850.0, 1040.0)
  ceiling = if rng.chance(0.2) { between(edit rng, 250.0, 600.0) } else { 20.0 }
  warmth = between(edit rng, 0.0, 36.0)
  mixed_depth = between(edit rng, 0.2, 1.5)
  cap = between(edit rng, -1.0, 6.0)
  lapse_rate = between(edit rng, 5.5, 8.0)
  tropopause = between(edit rng, 9.0, 13.0)
  moist_layer = between(edit rng, 0.0, 2.5)
  night_cooling = if rng.chance(0.4) { between(edit rng, 0.0, 10.0) } else { 0.0 }

  var levels = List<Level>()
  for at in 0..count {
    pressure = ground * (ceiling / ground).pow((F64(at) / F64(count - 1)).powi(2))
    km = 7.8 * (ground / pressure).ln()
    above = max(min(km, tropopause) - mixed_depth, 0.0)
    temperature = warmth
      - 9.0 * min(km, mixed_depth)
      - lapse_rate * above
      + cap * min(above / 0.3, 1.0)
      - night_cooling * (-km / 0.4).exp()
      + 0.2 * rng.normal()

    humidity = 30.0 + 65.0 * (-((km - moist_layer) / 1.5).powi(2)).exp() + 4.0 * rng.normal()
    levels.push(Level { pressure, temperature, humidity: humidity.clamp(0.0, 100.0) })
  }

  levels
}

// A forecast model's profile, from the ground to about 20 hPa, with its levels closest near the
// ground. About half are stable, and the rest are stormy, most of those under a cap.
pub fn model(seed: Int, count: Size) -> List<Level> {
  require count >= 2

  var rng = random.new(seed)
  day = Day.any(edit rng)
  span = (day.ground / between(edit rng, 19.0, 21.0)).ln()
  var levels = List<Level>()
  levels.reserve_exact(count)
  for at in 0..count {
    part = F64(at) / F64(count - 1)
    levels.push(day.level(span * part * (0.06 + 0.94 * part), 0.05, edit rng))
  }

  levels
}

// The same weather as a balloon measures it, with a noisy level every 5 m or so.
pub fn balloon(seed: Int) -> List<Level> {
  var rng = random.new(seed), rise = 0.0
  day = Day.any(edit rng)
  var levels = List<Level>()
  for _ in 0..rng.between(3000, 6000) {
    levels.push(day.level(rise, 0.15, edit rng))
    rise += between(edit rng, 0.004, 0.006) / scale_height
  }

  levels
}

// In kilometers, as are a Day's heights.
const scale_height = 7.6

data Day {
  ground: F64,
  warmth: F64,
  humidity: F64,
  mixed_depth: F64,
  mixed_lapse_rate: F64,
  cap: F64,
  lapse_rate: F64,
  tropopause: F64,
}

fn Day.any(edit rng: random.Rng) -> Day {
  is_stormy = rng.chance(0.5)
  Day {
    ground: between(edit rng, 900.0, 1030.0),
    warmth: if is_stormy { between(edit rng, 22.0, 34.0) } else { between(edit rng, -10.0, 20.0) },
    humidity: between(edit rng, if is_stormy { 50.0 } else { 35.0 }, 75.0),
    mixed_depth: between(edit rng, 0.5, 1.5),
    mixed_lapse_rate: if is_stormy {
      between(edit rng, 8.0, 9.7)
    } else {
      between(edit rng, 0.0, 6.5)
    },
    cap: if rng.chance(0.8) { between(edit rng, 2.0, 6.0) } else { 0.0 },
    lapse_rate: if is_stormy { between(edit rng, 6.5, 7.8) } else { between(edit rng, 4.0, 6.0) },
    tropopause: between(edit rng, 10.0, 13.5),
  }
}

// The air at `rise` in log pressure above the ground. `noise` is in °C.
fn Day.level(self, rise: F64, noise: F64, edit rng: random.Rng) -> Level {
  km = scale_height * rise
  above = max(min(km, @tropopause) - @mixed_depth, 0.0)
  through_cap = min(above / 0.3, 1.0)
  temperature = @warmth
    - @mixed_lapse_rate * min(km, @mixed_depth)
    - @lapse_rate * above
    + @cap * through_cap
    + max(km - @tropopause, 0.0)
    + noise * rng.normal()

  below_cap = @humidity + 14.0 * min(km, @mixed_depth)
  aloft = if km < @tropopause { 35.0 } else { 3.0 }
  humidity = below_cap + (aloft - below_cap) * through_cap + 8.0 * noise * rng.normal()
  Level { pressure: @ground * (-rise).exp(), temperature, humidity: humidity.clamp(0.0, 100.0) }
}

// A profile that's allowed but absurd. It favors the ends of each range, and its layers run from
// thinner than an F32 can tell to thicker than the whole troposphere.
pub fn nonsense(seed: Int) -> List<Level> {
  var rng = random.new(seed), levels = List<Level>()
  var pressure = near_an_end(edit rng, 1.0, 1200.0)
  count = rng.between(2, 45)
  while levels.size < count and pressure >= 0.001 {
    temperature = near_an_end(edit rng, -150.0, 100.0)
    humidity = near_an_end(edit rng, 0.0, wettest(pressure, temperature))
    levels.push(Level { pressure, temperature, humidity })
    thickest = [1e-9, 0.001, 0.1, 0.1, 0.3, 3.0][rng.below(6)]
    pressure *= (-between(edit rng, 1e-12, thickest)).exp()
  }

  levels
}

// Real weather with flaws that the checks allow: levels as close as an F64 or an F32 can put them,
// jumps in temperature between those, and humidities of 100% or next to nothing.
pub fn flawed(seed: Int, count: Size) -> List<Level> {
  var rng = random.new(seed), levels = List<Level>()
  for level in weather(seed, count) {
    var pressure = level.pressure
    for _ in 0..[1, 1, 1, 2, 3, 18][rng.below(6)] {
      jump = [0.0, 0.0, 0.001, 3.0][rng.below(4)] * between(edit rng, -1.0, 1.0)
      humidity = [level.humidity, level.humidity, 100.0, 99.9999, 2e-36, 5e-324][rng.below(6)]
      temperature = level.temperature + jump
      levels.push(Level {
        pressure,
        temperature,
        humidity: min(humidity, wettest(pressure, temperature)),
      })

      pressure = if rng.chance(0.5) { pressure.nextafter(0.0) } else { pressure * (1.0 - 1e-7) }
    }
  }

  levels
}

// Three levels whose pressures are whole numbers of units, with `per_hpa` units in a hPa. The
// second is `span` units above the first, and the third is one more. Returns the levels and that
// span, from which a test can get the right answer with no rounding.
pub fn in_decimals(ground: u32, depth: u32, per_hpa: Int, temperature: F64) -> (List<Level>, Int) {
  bottom = 500 * per_hpa + Int(ground) % (700 * per_hpa)
  span = 1 + Int(depth) % (400 * per_hpa)
  levels = [bottom, bottom - span, bottom - span - 1].map(units => Level {
    pressure: F64(units) / F64(per_hpa),
    temperature,
    humidity: 10.0,
  })

  (levels, span)
}

pub type Kind = weather(u8) | model(u8) | balloon | nonsense

pub fn generate(kind: Kind, seed: Int) -> List<Level> {
  match kind {
    :weather(count) => weather(seed, 2 + count % 80)
    :model(count) => model(seed, 2 + count % 80)
    :balloon => thinned(balloon(seed))
    :nonsense => nonsense(seed)
  }
}

// The plain version is too slow for every parcel of a whole sounding, and balloons.tests has a few.
// This keeps the lowest levels, whose noise makes many thin layers, and some of the rest.
fn thinned(levels: [Level]) -> List<Level> {
  var kept = copy levels[..40]
  for at in 40..levels.size by 150 { kept.push(levels[at]) }
  kept
}

// The same profile with gaps that are allowed, from a few to nearly all. At least one level above
// the ground keeps its temperature.
pub fn with_gaps(take levels: List<Level>, seed: Int) -> List<Level> {
  var rng = random.new(seed)
  (rate, spared) = ([0.05, 0.3, 0.9][rng.below(3)], rng.below(levels.size - 1))
  for at, edit level in levels[1..] {
    if at != spared and rng.chance(rate) {
      level.temperature = F64.nan()
      level.humidity = [level.humidity, F64.nan(), -999.0][rng.below(3)]
    } else if level.pressure <= 400.0 and rng.chance(rate) {
      level.humidity = F64.nan()
    }
  }

  levels
}

// Airs that could be lifted in this profile. Most are a little warmer or cooler than a level near
// the ground. They start on levels, a hair from them and between them, and some are absurd.
pub fn airs(levels: [Level], seed: Int, count: Size) -> List<Level> {
  var rng = random.new(seed), found = List<Level>()
  for _ in 0..count {
    at = rng.below(if rng.chance(0.6) { levels.size.ceil_div(4) } else { levels.size })
    (level, upper) = (levels[at], levels[min(at + 1, levels.size - 1)].pressure)
    pressure = match rng.below(8) {
      0 | 1 => level.pressure
      2 => level.pressure.nextafter(upper)
      3 => upper.nextafter(level.pressure)
      else => between(edit rng, upper, level.pressure)
    }

    temperature = if rng.chance(0.1) {
      near_an_end(edit rng, -150.0, 100.0)
    } else {
      (level.temperature + between(edit rng, -8.0, 8.0)).clamp(-150.0, 100.0)
    }

    humidity = match rng.below(5) {
      0 => level.humidity
      1 => 100.0
      2 => [0.01, 1e-20, 0.0][rng.below(3)]
      else => between(edit rng, 40.0, 100.0)
    }

    found.push(Level {
      pressure,
      temperature,
      humidity: min(humidity, wettest(pressure, temperature)),
    })
  }

  found
}

// Air with more humidity than this may be refused for its vapor.
fn wettest(pressure: F64, temperature: F64) -> F64 {
  min(100.0, 9.99 * pressure / plain.saturation_pressure(temperature + 273.15))
}

fn between(edit rng: random.Rng, low: F64, high: F64) -> F64 { low + (high - low) * rng.float() }

fn near_an_end(edit rng: random.Rng, low: F64, high: F64) -> F64 {
  match rng.below(6) {
    0 => low
    1 => high
    else => between(edit rng, low, high)
  }
}
