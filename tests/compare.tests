// How closely an ascent has to match the plain version's, and what has to be true of any.

import parcels { Altitude, Ascent, Layer, Level }
import ./plain

pub fn expect_energy(found: F64, expected: F64) {
  expect found.is_near(expected, 1.0 + 0.0005 * expected)
}

// How far the package's buoyancy may be from the plain version's, in kelvins.
const buoyancy_tolerance = 0.002

// If the buoyancy at a point of the path is within the tolerance of being neutral, rounding can
// make or unmake a whole layer.
pub fn marginal_points(points: [plain.Point]) -> List<plain.Point> {
  points[1..].filter(point => point.buoyancy.abs() < 0.001 + buoyancy_tolerance)
}

// Only a level's own air is sure to be neutral at its start, however it's rounded.
fn is_marginal(levels: [Level], air: Level, points: [plain.Point]) -> Bool {
  not marginal_points(points).is_empty()
    or (not levels.has(air) and points[0].buoyancy.abs() < 0.001 + buoyancy_tolerance)
}

// `leeway` is in log pressure, one unit of which is never more than 12 km.
fn expect_altitude(found: Altitude, expected: Altitude, leeway: F64 = 0.0) {
  expect (found.pressure / expected.pressure).ln().abs() <= 2e-5 + leeway
  expect found.height.is_near(expected.height, 0.25 + 12_000.0 * leeway)
}

// The more gently the buoyancy changes sign, the further the tolerance can move that place.
fn expect_neutral_place(points: [plain.Point], found: Altitude, expected: Altitude) {
  at = points[1..].find_where(point => point.pressure <= expected.pressure) else panic("too high")
  (lower, upper) = (points[at], points[at + 1])
  slope = (upper.buoyancy - lower.buoyancy) / (lower.pressure / upper.pressure).ln()
  expect_altitude(found, expected, buoyancy_tolerance / slope.abs())
}

// `found` is the ascent of `air`. If that's mixed air, `blocking_from` is the pressure of its
// layer's highest level.
pub fn expect_plain(levels: [Level], air: Level, found: Ascent, blocking_from: F64? = none) {
  from = blocking_from else air.pressure
  expected = plain.lift_counting(levels, air, from)
  expect found.level == expected.level and found.start.pressure == air.pressure
  expect_altitude(found.start, expected.start)
  expect_energy(found.energy, expected.energy)
  expect (found.cloud_base is none) == (expected.cloud_base is none)
  if (found.cloud_base, expected.cloud_base) is (some(a), some(b)) { expect_altitude(a, b) }

  points = plain.path(levels, plain.parcel_at(air))
  if is_marginal(levels, air, points) { return }
  if (found.top, expected.top) is (:at(a), :at(b)) {
    expect_neutral_place(points, a, b)
  } else {
    expect found.top == expected.top
  }

  expect found.blocking.size == expected.blocking.size
  if from == air.pressure and points[0].buoyancy < 0.0 and found.top != :never_free {
    expect found.blocking[0].bottom == found.start
  }

  for at, layer in found.blocking {
    expect_neutral_place(points, layer.bottom, expected.blocking[at].bottom)
    expect_neutral_place(points, layer.top, expected.blocking[at].top)
    expect_energy(layer.energy, expected.blocking[at].energy)
  }

  match (found.warming, expected.warming) {
    (:degrees(a), :degrees(b)) => expect a.is_near(b, 0.02)
    // The same tolerance can put the two on different sides of the limit.
    (:degrees(a), :out_of_reach) | (:out_of_reach, :degrees(a)) =>
      expect (air.temperature + a).is_near(100.0, 0.02)
    else => expect found.warming == expected.warming
  }
}

fn expect_inside(levels: [Level], place: Altitude) {
  expect levels[levels.size - 1].pressure <= place.pressure <= levels[0].pressure
  expect 0.0 <= place.height < F64.infinity()
}

fn is_at_or_under(lower: Altitude, upper: Altitude) -> Bool {
  lower.height <= upper.height and lower.pressure >= upper.pressure
}

// Each comparison here fails for a NaN.
pub fn expect_sensible(levels: [Level], ascent: Ascent) {
  expect 0.0 <= ascent.energy < F64.infinity()
  expect ascent.warnings == plain.warnings(levels)

  expect_inside(levels, ascent.start)
  if ascent.cloud_base is some(base) { expect_inside(levels, base) }
  if ascent.top is :at(top) { expect_inside(levels, top) }

  var places: List<Altitude> = [ascent.start]
  for layer in ascent.blocking {
    expect 0.0 <= layer.energy < F64.infinity()
    expect_inside(levels, layer.bottom)
    expect_inside(levels, layer.top)
    places.extend([layer.bottom, layer.top])
  }

  if ascent.top is :at(top) {
    expect ascent.cloud_base is some(base) and is_at_or_under(base, top)
    places.push(top)
  }

  end = plain.altitude(levels, levels[levels.size - 1].pressure)
  places.push(Altitude { ..end, height: end.height + 1.0 })
  for at in 1..places.size { expect is_at_or_under(places[at - 1], places[at]) }
  if ascent.cloud_base is some(base) { expect is_at_or_under(ascent.start, base) }
  if ascent.top == :never_free { expect ascent.energy == 0.0 and ascent.blocking.is_empty() }
  expect (ascent.warming == :nothing_to_release) == (ascent.top == :never_free)
  if ascent.warming is :degrees(degrees) {
    expect 0.0 <= degrees <= 250.0 and (degrees == 0.0) == ascent.blocking.is_empty()
  }
}

// The warming is enough for the package's parcel and the plain version's, and 0.02 °C less isn't.
// It takes the same arguments as expect_plain.
pub fn expect_least_warming(
  levels: [Level],
  air: Level,
  found: Ascent,
  blocking_from: F64? = none,
) {
  :degrees(degrees) = found.warming else return
  from = blocking_from else air.pressure
  if not found.blocking.is_empty() {
    again = lift_air(levels, warmed_air(air, degrees)).blocking
    expect_cleared(found, again.filter(layer => from == air.pressure or layer.top.pressure < from))

    // A level's air is also warmed as a level, since `lift` takes other steps than `lift_airs`.
    if air == levels[found.level] and from == air.pressure {
      expect_cleared(found, parcels.lift(warmed(levels, found.level, degrees), 0).blocking)
    }
  }

  highest = plain.lift_counting(levels, air, from).blocking.last() else return
  parcel = plain.parcel_at(air)
  if is_marginal(levels, air, plain.path(levels, parcel)) { return }
  expect plain.worst_buoyancy(levels, parcel, degrees, from, highest) >= 0.0
  expect plain.worst_buoyancy(levels, parcel, degrees - 0.02, from, highest) < 0.0
}

// Once it's warmed, the package itself finds none of the ascent's layers, even if it's marginal. It
// may now get far enough to meet new ones above them.
fn expect_cleared(ascent: Ascent, again: [Layer]) {
  highest = ascent.blocking[ascent.blocking.size - 1]
  expect again.all(layer => layer.bottom.pressure <= highest.top.pressure)
}

// The same moisture at a higher temperature.
pub fn warmed_air(air: Level, degrees: F64) -> Level {
  kelvins = air.temperature + 273.15
  drying = plain.saturation_pressure(kelvins) / plain.saturation_pressure(kelvins + degrees)
  Level { ..air, temperature: air.temperature + degrees, humidity: air.humidity * drying }
}

// A profile that starts with one level's air, warmed at the same moisture. The level itself follows
// right above that, so the surroundings are unchanged.
pub fn warmed(levels: [Level], level: Size, degrees: F64) -> List<Level> {
  var profile: List<Level> = [warmed_air(levels[level], degrees)]
  for around in levels[level..] {
    just_above = profile[profile.size - 1].pressure.nextafter(0.0)
    profile.push(Level { ..around, pressure: min(around.pressure, just_above) })
  }

  profile
}

// Rounding up to a hundredth hides a small error, unless the true need is just over one. This is
// the warming that leaves the air with such a need, or none if it needs less than a hundredth.
pub fn warming_for_close_call(levels: [Level], air: Level) -> F64? {
  :degrees(need) = plain.lift_air(levels, air).warming else return none
  if need < 0.01 { return none }
  odd_part = need - ((need - 1e-6) * 100.0).floor() / 100.0
  odd_part - 1e-6
}

// Lifts one air that has no fault.
pub fn lift_air(levels: [Level], air: Level) -> Ascent {
  [:lifted(ascent)] = parcels.lift_airs(levels, [air]) else panic("the air wasn't lifted")
  ascent
}

// The rest compare an ascent with numbers that are written out in a test. Those are good to 2 m for
// a height and 0.02 °C for a warming, and an energy has its usual tolerance.

pub fn expect_cloud_base(ascent: Ascent, height: F64) {
  expect ascent.cloud_base is some(place) and place.height.is_near(height, 2.0)
}

pub fn expect_storm(ascent: Ascent, energy: F64, top: F64) {
  expect_energy(ascent.energy, energy)
  expect ascent.top is :at(place) and place.height.is_near(top, 2.0)
}

pub fn expect_warming(ascent: Ascent, warming: F64) {
  expect ascent.warming is :degrees(degrees) and degrees.is_near(warming, 0.02)
}

// A layer is its bottom, top and energy.
pub fn expect_blocked(ascent: Ascent, layers: [(F64, F64, F64)], warming: F64) {
  expect ascent.blocking.size == layers.size
  for at, (bottom, top, energy) in layers {
    found = ascent.blocking[at]
    expect found.bottom.height.is_near(bottom, 2.0) and found.top.height.is_near(top, 2.0)
    expect_energy(found.energy, energy)
  }

  expect_warming(ascent, warming)
}
