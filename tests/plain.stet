// The plain version, which the package is tested against. It lifts one parcel at a time in F64,
// and solves every equation by bisection. It shares the package's types, but none of its code or
// constants. Temperatures are in kelvins here.

import ../ascent { Altitude, Ascent, Layer, Top, Warming, Warnings }
import ../profile { Level }

const gas_constant = 287.04
const gravity = 9.80665
const kappa = 0.2854
const epsilon = 0.622

// The parcel at one pressure. Its buoyancy is linear in log pressure from one point to the next.
pub data Point { pressure: F64, buoyancy: F64 }

pub data Parcel { pressure: F64, temperature: F64, vapor_pressure: F64 }

pub fn parcel_at(level: Level) -> Parcel {
  temperature = level.temperature + 273.15
  vapor_pressure = level.humidity / 100.0 * saturation_pressure(temperature)
  Parcel { pressure: level.pressure, temperature, vapor_pressure }
}

// Emanuel (1994), equation 4.4.13.
pub fn saturation_pressure(temperature: F64) -> F64 {
  (53.67957 - 6743.769 / temperature - 4.8451 * temperature.ln()).exp()
}

pub fn Parcel.mixing_ratio(self) -> F64 {
  epsilon * @vapor_pressure / (@pressure - @vapor_pressure)
}

pub fn Parcel.virtual_temperature(self) -> F64 {
  @temperature * (1.0 + @mixing_ratio() / epsilon) / (1.0 + @mixing_ratio())
}

// The equivalent potential temperature of saturated air: Bolton (1980), equation 39.
pub fn Parcel.equivalent_temperature(self) -> F64 {
  ratio = @mixing_ratio()
  dry = @temperature * (1000.0 / (@pressure - @vapor_pressure)).pow(kappa)
  dry * ((3036.0 / @temperature - 1.78) * ratio * (1.0 + 0.448 * ratio)).exp()
}

pub fn Parcel.lifted_dry(self, pressure: F64) -> Parcel {
  ratio = pressure / @pressure
  Parcel {
    pressure,
    temperature: @temperature * ratio.pow(kappa),
    vapor_pressure: @vapor_pressure * ratio,
  }
}

fn Parcel.is_saturated(self) -> Bool {
  @vapor_pressure > 0.0 and @vapor_pressure >= saturation_pressure(@temperature)
}

// The pressure at which cloud forms, or none if that's less than `lowest`.
pub fn Parcel.cloud_base(self, lowest: F64) -> F64? {
  if @is_saturated() { return @pressure }
  if not @lifted_dry(lowest).is_saturated() { return none }
  bisect(lowest, @pressure, pressure => not @lifted_dry(pressure).is_saturated())
}

// Lifts a saturated parcel, whose water falls out as soon as it condenses.
pub fn Parcel.lifted_moist(self, pressure: F64) -> Parcel {
  target = @equivalent_temperature()
  temperature = bisect(1.0, @temperature, guess => {
    air = saturated(pressure, guess)
    air.vapor_pressure >= pressure or air.equivalent_temperature() >= target
  })

  saturated(pressure, temperature)
}

pub fn saturated(pressure: F64, temperature: F64) -> Parcel {
  Parcel { pressure, temperature, vapor_pressure: saturation_pressure(temperature) }
}

// Finds the number at which `is_enough` turns true.
fn bisect(low: F64, high: F64, is_enough: fn(F64) -> Bool) -> F64 {
  var below = low, above = high
  for _ in 0..40 {
    middle = (below + above) / 2.0
    if is_enough(middle) { above = middle } else { below = middle }
  }

  above
}

// The virtual temperature of the air around the parcel.
fn surroundings(levels: [Level], pressure: F64) -> F64 {
  at = levels[1..].partition_point(level => level.pressure > pressure)
  (lower, upper) = (parcel_at(levels[at]), parcel_at(levels[at + 1]))

  // A ratio of two pressures would lose its digits in a very thin layer.
  part = ((lower.pressure - pressure) / pressure).log1p()
    / ((lower.pressure - upper.pressure) / upper.pressure).log1p()
  lower.virtual_temperature() * (1.0 - part) + upper.virtual_temperature() * part
}

// The cloud that's just as light as the air around it, unless that would be over a tenth vapor.
pub fn neutral_cloud(levels: [Level], pressure: F64) -> Parcel? {
  target = surroundings(levels, pressure)
  cloud = saturated(pressure, bisect(1.0, target, guess => {
    air = saturated(pressure, guess)
    air.vapor_pressure >= pressure or air.virtual_temperature() >= target
  }))

  if cloud.vapor_pressure <= 0.1 * pressure { cloud } else { none }
}

pub fn altitude(levels: [Level], pressure: F64) -> Altitude {
  var height = 0.0
  for at in 1..levels.size {
    (bottom, top) = (levels[at - 1].pressure, max(levels[at].pressure, pressure))
    if top >= bottom { break }
    mean = (surroundings(levels, bottom) + surroundings(levels, top)) / 2.0
    height += gas_constant / gravity * mean * (bottom / top).ln()
  }

  Altitude { pressure, height }
}

// The parcel's buoyancy at its start, at each level above that, and at its cloud base.
pub fn path(levels: [Level], parcel: Parcel) -> List<Point> {
  base = parcel.cloud_base(levels[levels.size - 1].pressure)
  var pressures = levels.map(level => level.pressure).filter(p => p < parcel.pressure)
  pressures.push(parcel.pressure)
  if base is some(pressure) { pressures.push_unique(pressure) }

  pressures.sorted_by(pressure => -pressure).map(pressure => {
    lifted = if base is some(cloudy) and pressure < cloudy {
      parcel.lifted_dry(cloudy).lifted_moist(pressure)
    } else {
      parcel.lifted_dry(pressure)
    }

    excess = lifted.virtual_temperature() - surroundings(levels, pressure)
    Point { pressure, buoyancy: if excess.abs() < 0.001 { 0.0 } else { excess } }
  })
}

// A stretch of the path in which the buoyancy keeps one sign.
data Piece { bottom: F64, top: F64, energy: F64, is_heavy: Bool, starts_heavy: Bool }

fn piece(lower: Point, upper: Point) -> Piece {
  mean = (lower.buoyancy + upper.buoyancy) / 2.0
  energy = gas_constant * mean * (lower.pressure / upper.pressure).ln()
  Piece {
    bottom: lower.pressure,
    top: upper.pressure,
    energy,
    is_heavy: mean < 0.0,
    starts_heavy: lower.buoyancy < 0.0,
  }
}

fn pieces(points: [Point]) -> List<Piece> {
  var found = List<Piece>()
  for at in 1..points.size {
    (lower, upper) = (points[at - 1], points[at])
    if lower.buoyancy * upper.buoyancy < 0.0 {
      part = lower.buoyancy / (lower.buoyancy - upper.buoyancy)
      pressure = lower.pressure * (upper.pressure / lower.pressure).pow(part)
      neutral = Point { pressure, buoyancy: 0.0 }
      found.extend([piece(lower, neutral), piece(neutral, upper)])
    } else {
      found.push(piece(lower, upper))
    }
  }

  found
}

// The pieces in which the parcel is cloudy and buoyant.
fn free_pieces(all: [Piece], base: F64?) -> List<Piece> {
  all.filter(each => each.energy > 0.0 and base is some(cloudy) and each.bottom <= cloudy)
}

fn total_energy(some_pieces: [Piece]) -> F64 {
  var total = 0.0
  for each in some_pieces { total += each.energy }
  total
}

// The energy of the parcel from each level within `depth` of the first, allowing for rounding.
pub fn energies(levels: [Level], depth: F64) -> List<F64> {
  levels.filter(level => levels[0].pressure - level.pressure <= depth + 1e-9).map(level => {
    parcel = parcel_at(level)
    base = parcel.cloud_base(levels[levels.size - 1].pressure)
    total_energy(free_pieces(pieces(path(levels, parcel)), base))
  })
}

// Drops each level that has no temperature, and takes a missing humidity as 0. The gaps have to be
// ones that are allowed.
pub fn cleaned(levels: [Level]) -> List<Level> {
  levels.filter(level => not level.temperature.is_nan()).map(level => {
    if level.humidity.is_nan() { Level { ..level, humidity: 0.0 } } else { level }
  })
}

pub fn lift(levels: [Level], level: Size) -> Ascent { lift_air(levels, levels[level]) }

// The air starts at its own pressure, which has to be inside the profile.
pub fn lift_air(levels: [Level], air: Level) -> Ascent { lift_counting(levels, air, air.pressure) }

// The pressure of the highest level at or under a mixed layer's top, allowing for rounding.
pub fn highest_mixed(levels: [Level], depth: F64) -> F64 {
  within = levels.filter(level => level.pressure >= levels[0].pressure - depth - 1e-9)
  within[within.size - 1].pressure
}

// Blocking is only counted from the pressure `from`, which is the air's own or a level's above it.
pub fn lift_counting(levels: [Level], air: Level, from: F64) -> Ascent {
  parcel = parcel_at(air)
  base = parcel.cloud_base(levels[levels.size - 1].pressure)
  points = path(levels, parcel)
  all = pieces(points)
  free = free_pieces(all, base)

  var top = Top.never_free, ceiling = parcel.pressure
  if points[points.size - 1].buoyancy > 0.0 {
    (top, ceiling) = (:unknown, 0.0)
  } else if free.last() is some(highest) {
    (top, ceiling) = (:at(altitude(levels, highest.top)), highest.top)
  }

  blocking =
    blocking_layers(levels, all.filter(each => each.bottom <= from and each.top >= ceiling))
  Ascent {
    level: levels.count(level => level.pressure >= air.pressure) - 1,
    start: altitude(levels, parcel.pressure),
    cloud_base: base.map(pressure => altitude(levels, pressure)),
    top,
    energy: total_energy(free),
    blocking,
    warming: if top == :never_free {
      :nothing_to_release
    } else {
      warming(levels, parcel, from, blocking)
    },
    warnings: warnings(levels),
  }
}

pub fn warnings(levels: [Level]) -> Warnings {
  var widest = 0.0
  for at in 1..levels.size {
    widest = max(widest, levels[at - 1].pressure - levels[at].pressure)
  }

  Warnings {
    ends_low: levels.all(level => level.pressure > 300.0),
    wide_gap: widest > 200.0 + 1e-9,
  }
}

// The mean air of the layer that reaches `depth` up from the first level, however hot it is. The
// depth has to be over 0, and inside the profile.
pub fn mixed_air(levels: [Level], depth: F64) -> Level {
  potential = layer_mean(levels, depth, air => air.temperature * (1000.0 / air.pressure).pow(kappa))
  ratio = layer_mean(levels, depth, air => air.mixing_ratio())

  pressure = levels[0].pressure
  temperature = potential * (pressure / 1000.0).pow(kappa)
  humidity = 100.0 * pressure * ratio / (epsilon + ratio) / saturation_pressure(temperature)
  Level { pressure, temperature: temperature - 273.15, humidity: min(humidity, 100.0) }
}

// Adds up trapezoids, the last of which is cut off at the top.
fn layer_mean(levels: [Level], depth: F64, value: fn(Parcel) -> F64) -> F64 {
  var area = 0.0
  for at in 1..levels.size {
    from = levels[0].pressure - levels[at - 1].pressure
    to = levels[0].pressure - levels[at].pressure
    if from >= depth { break }

    (lower, upper) = (value(parcel_at(levels[at - 1])), value(parcel_at(levels[at])))
    end = if to <= depth { upper } else { lower + (upper - lower) * (depth - from) / (to - from) }
    area += (lower + end) / 2.0 * (min(to, depth) - from)
  }

  area / depth
}

fn warming(levels: [Level], parcel: Parcel, from: F64, blocking: [Layer]) -> Warming {
  highest = blocking.last() else return :degrees(0.0)
  most = 373.15 - parcel.temperature
  if worst_buoyancy(levels, parcel, most, from, highest) < 0.0 { return :out_of_reach }
  :degrees(
    bisect(0.0, most, degrees => worst_buoyancy(levels, parcel, degrees, from, highest) >= 0.0)
  )
}

// The lowest buoyancy of a warmed parcel, from the pressure `from` to the top of a layer.
pub fn worst_buoyancy(
  levels: [Level],
  parcel: Parcel,
  degrees: F64,
  from: F64,
  layer: Layer,
) -> F64 {
  warmed = Parcel { ..parcel, temperature: parcel.temperature + degrees }
  end = levels.count(level => level.pressure >= layer.top.pressure) + 1
  climb = path(levels.first_items(end), warmed).filter(point => {
    from > point.pressure > layer.top.pressure or point.pressure == from
  })

  climb.map(point => point.buoyancy).min() else panic("a path includes its start and its levels")
}

fn blocking_layers(levels: [Level], below_top: [Piece]) -> List<Layer> {
  var runs = List<Piece>()
  for each in below_top {
    if not each.is_heavy { continue }
    if each.starts_heavy and edit runs.last() is some(run) {
      (run.top, run.energy) = (each.top, run.energy + each.energy)
    } else {
      runs.push(each)
    }
  }

  runs.map(run => Layer {
    bottom: altitude(levels, run.bottom),
    top: altitude(levels, run.top),
    energy: -run.energy,
  })
}
