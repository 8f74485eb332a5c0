// Tries the package's rules on generated profiles.

import parcels { Altitude, Ascent, Level, Refusal }
import ./plain
import ./soundings

type Kind = weather(u8) | model(u8) | balloon | nonsense

fn generate(kind: Kind, seed: Int) -> List<Level> {
  match kind {
    :weather(count) => soundings.weather(seed, 2 + count % 80)
    :model(count) => soundings.model(seed, 2 + count % 80)
    :balloon => thinned(soundings.balloon(seed))
    :nonsense => soundings.nonsense(seed)
  }
}

// The plain version is too slow for a whole sounding. This keeps the lowest levels, whose noise
// makes many thin layers, and a few of the rest.
fn thinned(levels: [Level]) -> List<Level> {
  var kept = copy levels[..40]
  for at in 40..levels.size by 150 { kept.push(levels[at]) }
  kept
}

fn expect_energy(found: F64, expected: F64) {
  expect found.is_near(expected, 1.0 + 0.0005 * expected)
}

// How far the package's buoyancy may be from the plain version's, in kelvins.
const buoyancy_tolerance = 0.002

// If the buoyancy at a point of the path is within the tolerance of being neutral, rounding can
// make or unmake a whole layer.
fn is_marginal(points: [plain.Point]) -> Bool {
  points[1..].any(point => point.buoyancy.abs() < 0.001 + buoyancy_tolerance)
}

// `leeway` is in log pressure, one unit of which is never more than 12 km.
fn expect_altitude(found: Altitude, expected: Altitude, leeway: F64 = 0.0) {
  expect (found.pressure / expected.pressure).ln().abs() <= 2e-5 + leeway
  expect found.height.is_near(expected.height, 0.25 + 12_000.0 * leeway)
}

// The more gently the buoyancy changes sign, the further the tolerance can move that place.
fn expect_neutral_place(points: [plain.Point], found: Altitude, expected: Altitude) {
  at = points[1..].find_where(point => point.pressure <= expected.pressure) else panic("too high")
  (lower, upper) = (points[at], points[at + 1])
  slope = (upper.buoyancy - lower.buoyancy) / (lower.pressure / upper.pressure).ln()
  expect_altitude(found, expected, buoyancy_tolerance / slope.abs())
}

fn expect_plain(levels: [Level], found: Ascent) {
  expected = plain.lift(levels, found.level)
  expect_altitude(found.start, expected.start)
  expect_energy(found.energy, expected.energy)
  expect (found.cloud_base is none) == (expected.cloud_base is none)
  if (found.cloud_base, expected.cloud_base) is (some(a), some(b)) { expect_altitude(a, b) }

  points = plain.path(levels, plain.parcel_at(levels[found.level]))
  if is_marginal(points) { return }
  if (found.top, expected.top) is (:at(a), :at(b)) {
    expect_neutral_place(points, a, b)
  } else {
    expect found.top == expected.top
  }

  expect found.blocking.size == expected.blocking.size
  for at, layer in found.blocking {
    expect_neutral_place(points, layer.bottom, expected.blocking[at].bottom)
    expect_neutral_place(points, layer.top, expected.blocking[at].top)
    expect_energy(layer.energy, expected.blocking[at].energy)
  }

  match (found.warming, expected.warming) {
    (:degrees(a), :degrees(b)) => expect a.is_near(b, 0.02)
    // The same tolerance can put the two on different sides of the limit.
    (:degrees(a), :out_of_reach) | (:out_of_reach, :degrees(a)) =>
      expect (levels[found.level].temperature + a).is_near(100.0, 0.02)
    else => expect found.warming == expected.warming
  }
}

// Each comparison here fails for a NaN.
fn expect_sensible(levels: [Level], ascent: Ascent) {
  expect 0.0 <= ascent.energy < F64.infinity()

  var heights: List<F64> = [0.0, ascent.start.height]
  for layer in ascent.blocking {
    expect 0.0 <= layer.energy < F64.infinity()
    heights.extend([layer.bottom.height, layer.top.height])
  }

  if ascent.top is :at(top) {
    expect ascent.cloud_base is some(base) and base.height <= top.height
    heights.push(top.height)
  }

  heights.push(plain.altitude(levels, levels[levels.size - 1].pressure).height + 1.0)
  for at in 1..heights.size { expect heights[at - 1] <= heights[at] }
  if ascent.cloud_base is some(base) { expect ascent.start.height <= base.height }
  if ascent.top == :never_free { expect ascent.energy == 0.0 and ascent.blocking.is_empty() }
  expect (ascent.warming == :nothing_to_release) == (ascent.top == :never_free)
  if ascent.warming is :degrees(degrees) {
    expect 0.0 <= degrees <= 250.0 and (degrees == 0.0) == ascent.blocking.is_empty()
  }
}

test "a lifted parcel matches the plain version" (kind: Kind, seed: u32, start: u8) {
  levels = generate(kind, seed)
  for level in [0, start % levels.size] {
    ascent = parcels.lift(levels, level)
    expect ascent.level == level
    expect_sensible(levels, ascent)
    expect_plain(levels, ascent)
  }
}

test "wherever a profile ends, the top is unknown just if the parcel is buoyant there" (seed: u32) {
  levels = soundings.weather(seed, 30)
  for point in plain.path(levels, plain.parcel_at(levels[0]))[1..] {
    last = levels.find_where(level => level.pressure == point.pressure) else continue
    if point.buoyancy.abs() < 0.002 { continue }
    expect (parcels.lift(levels[..last + 1], 0).top == :unknown) == (point.buoyancy > 0.0)
  }
}

test "the chosen start has the greatest energy, here and in the plain version" (
  kind: Kind,
  seed: u32,
) {
  levels = generate(kind, seed)
  analysis = parcels.analyze(levels)
  expected = plain.energies(levels, 300.0)
  expect analysis.energies.size == expected.size
  for level, energy in expected { expect_energy(analysis.energies[level], energy) }

  chosen = analysis.most_unstable
  expect analysis.energies.max() == chosen.energy
  expect analysis.energies.find(chosen.energy) == chosen.level
  expect_energy(expected[chosen.level], expected.max() else panic("nothing was tried"))
  expect_plain(levels, chosen)
}

test "a parcel's answer doesn't depend on the others in its row" (kind: Kind, seed: u32) {
  levels = generate(kind, seed)
  analysis = parcels.analyze(levels, F64.infinity())
  expect analysis.energies.size == levels.size
  for level, energy in analysis.energies {
    alone = parcels.lift(levels, level)
    expect_sensible(levels, alone)
    expect alone.energy == energy
    if level == 0 { expect alone == analysis.surface }
    if level == analysis.most_unstable.level { expect alone == analysis.most_unstable }
  }
}

// The buoyancy changes by only 0.2 K across a layer that's 18 km thick.
test "a very gentle change of sign is placed as well as the tolerance allows" {
  levels = soundings.nonsense(967_214_741)
  expect_plain(levels, parcels.analyze(levels).most_unstable)
}

test "the warming is enough, and 0.02 °C less isn't" (kind: Kind, seed: u32) {
  levels = generate(kind, seed)
  analysis = parcels.analyze(levels)
  for ascent in [analysis.surface, analysis.most_unstable] {
    :degrees(degrees) = ascent.warming else continue
    highest = plain.lift(levels, ascent.level).blocking.last() else continue
    parcel = plain.parcel_at(levels[ascent.level])
    if is_marginal(plain.path(levels, parcel)) { continue }
    expect plain.worst_buoyancy(levels, parcel, degrees, highest) >= -buoyancy_tolerance
    expect plain.worst_buoyancy(levels, parcel, degrees - 0.02, highest) < 0.0
  }
}

test "a warming that's rounded up past 100 °C is out of reach" {
  levels = soundings.nonsense(4_026_205_831)
  ascent = parcels.lift(levels, 198 % levels.size)
  expect ascent.warming == :out_of_reach
  expect_plain(levels, ascent)
}

test "a batch gives each profile its own answer, whichever others are refused" (
  seed: u32,
  swaps: List<u8?>,
) {
  var profiles = List<List<Level>>()
  for at, swap in swaps {
    var levels = soundings.weather(Int(seed) + at, 20)
    if swap is some(lower) { levels.swap(lower % 19, lower % 19 + 1) }
    profiles.push(levels)
  }

  outcomes = parcels.analyze_all(profiles, 150.0)
  expect outcomes.size == profiles.size
  for at, outcome in outcomes {
    expect outcome == match swaps[at] {
      some(lower) => :refused(Refusal { level: lower % 19 + 1, fault: :out_of_order })
      none => :analyzed(parcels.analyze(profiles[at], 150.0))
    }
  }
}
