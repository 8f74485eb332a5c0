// Tries the package's rules on generated profiles.

import parcels { Altitude, Ascent, Level }
import ./plain
import ./soundings

type Kind = weather(u8) | nonsense

fn generate(kind: Kind, seed: Int) -> List<Level> {
  match kind {
    :weather(count) => soundings.weather(seed, 2 + count % 80)
    :nonsense => soundings.nonsense(seed)
  }
}

fn expect_energy(found: F64, expected: F64) {
  expect found.is_near(expected, 1.0 + 0.0005 * expected)
}

// A place where the buoyancy changes sign can't be pinned down if the buoyancy is close to zero at
// a point of the path. There, a thousandth of a degree can make or unmake a whole layer.
fn is_marginal(points: [plain.Point]) -> Bool {
  points.any(point => point.pressure < points[0].pressure and point.buoyancy.abs() < 0.02)
}

fn expect_altitude(found: Altitude, expected: Altitude) {
  expect found.pressure.is_near(expected.pressure, 0.001 * expected.pressure)
  expect found.height.is_near(expected.height, 10.0)
}

fn expect_plain(levels: [Level], found: Ascent) {
  expected = plain.lift(levels, found.level)
  expect_altitude(found.start, expected.start)
  expect_energy(found.energy, expected.energy)
  expect (found.cloud_base is none) == (expected.cloud_base is none)
  if (found.cloud_base, expected.cloud_base) is (some(a), some(b)) { expect_altitude(a, b) }

  if is_marginal(plain.path(levels, plain.parcel_at(levels[found.level]))) { return }
  if (found.top, expected.top) is (:at(a), :at(b)) {
    expect_altitude(a, b)
  } else {
    expect found.top == expected.top
  }

  expect found.blocking.size == expected.blocking.size
  for at, layer in found.blocking {
    expect_altitude(layer.bottom, expected.blocking[at].bottom)
    expect_altitude(layer.top, expected.blocking[at].top)
    expect_energy(layer.energy, expected.blocking[at].energy)
  }
}

// Each comparison here fails for a NaN.
fn expect_sensible(levels: [Level], ascent: Ascent) {
  expect 0.0 <= ascent.energy < F64.infinity()

  var heights: List<F64> = [0.0, ascent.start.height]
  for layer in ascent.blocking {
    expect 0.0 <= layer.energy < F64.infinity()
    heights.extend([layer.bottom.height, layer.top.height])
  }

  if ascent.top is :at(top) {
    expect ascent.cloud_base is some(base) and base.height <= top.height
    heights.push(top.height)
  }

  heights.push(plain.altitude(levels, levels[levels.size - 1].pressure).height + 1.0)
  for at in 1..heights.size { expect heights[at - 1] <= heights[at] }
  if ascent.cloud_base is some(base) { expect ascent.start.height <= base.height }
  if ascent.top == :never_free { expect ascent.energy == 0.0 and ascent.blocking.is_empty() }
}

test "a lifted parcel matches the plain version" (kind: Kind, seed: u32, start: u8) {
  levels = generate(kind, seed)
  for level in [0, start % levels.size] {
    ascent = parcels.lift(levels, level)
    expect ascent.level == level
    expect_sensible(levels, ascent)
    expect_plain(levels, ascent)
  }
}

test "wherever a profile ends, the top is unknown just if the parcel is buoyant there" (seed: u32) {
  levels = soundings.weather(seed, 30)
  for point in plain.path(levels, plain.parcel_at(levels[0]))[1..] {
    last = levels.find_where(level => level.pressure == point.pressure) else continue
    if point.buoyancy.abs() < 0.002 { continue }
    expect (parcels.lift(levels[..last + 1], 0).top == :unknown) == (point.buoyancy > 0.0)
  }
}
