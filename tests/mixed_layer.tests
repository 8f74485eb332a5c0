// Lifts the mixed layer. mixing.tests has more on the air itself.

import parcels { Ascent, Level, Refusal }
import ./compare {
  expect_blocked, expect_cloud_base, expect_energy, expect_least_warming, expect_plain,
  expect_sensible, expect_storm, lift_air,
}
import ./plain
import ./soundings { Kind, day, from_dewpoints, generate }

fn expect_mixed(found: parcels.MixedLayer, temperature: F64, humidity: F64, energy: F64) -> Ascent {
  :lifted(air, ascent) = found else panic("there's no air")
  expect air.pressure == 1000.0 and air.temperature.is_near(temperature, 0.01)
  expect air.humidity.is_near(humidity, 0.05)
  expect_energy(ascent.energy, energy)
  ascent
}

fn swapped_day() -> List<Level> {
  var levels = day()
  levels.swap(2, 3)
  levels
}

test "the mixed layer is 100 hPa deep, and is lifted through the air as it was measured" {
  ascent = expect_mixed(parcels.lift_mixed(day()), 29.61, 52.21, 1460.6)
  expect_cloud_base(ascent, 1378.0)
  expect_storm(ascent, 1460.6, 12_068.0)
  expect_blocked(ascent, [(1170.0, 3128.0, 90.1)], 6.64)
}

test "the caller may choose the depth" {
  _ = expect_mixed(parcels.lift_mixed(day(), 50.0), 30.21, 52.53, 1897.3)
  expect parcels.lift_mixed(day(), 0.0) == :lifted(day()[0], parcels.analyze(day()).surface)
}

test "one damp reading nearly doubles the surface parcel's energy, but not the mixed layer's" {
  levels = from_dewpoints([(1000.0, 31.0, 23.0), (998.0, 30.8, 20.0)]) + day()[1..]
  expect_energy(parcels.analyze(levels).surface.energy, 4227.5)
  _ = expect_mixed(parcels.lift_mixed(levels), 29.63, 52.38, 1493.6)
}

fn mixed(levels: [Level], depth: F64 = 100.0) -> (Level, Ascent) {
  :lifted(air, ascent) = parcels.lift_mixed(levels, depth) else panic("there's no air")
  (air, ascent)
}

fn hot_ground() -> List<Level> { from_dewpoints([(1000.0, 38.0, 20.0), (999.0, 30.9, 20.0)]) }

test "hot ground doesn't cap the mixed air, though it caps the same air as the caller's own" {
  afternoon = hot_ground()
    + from_dewpoints([(900.0, 22.0, 18.0), (850.0, 17.5, 14.0), (700.0, 7.0, -6.0)])
    + day()[5..]

  (air, ascent) = mixed(afternoon)
  expect_storm(ascent, 2550.4, 12_491.0)
  expect ascent.blocking.is_empty() and ascent.warming == :degrees(0.0)
  expect parcels.lift_mixed_all([afternoon]) == [:answered(:lifted(air, ascent))]
  expect_blocked(lift_air(afternoon, air), [(0.0, 9.0, 1.0)], 7.0)
}

test "a cap above the mixed layer still counts, and sets the warming alone" {
  (_, ascent) = mixed(hot_ground() + day()[1..])
  expect_energy(ascent.energy, 1476.3)
  expect_blocked(ascent, [(1190.0, 3113.0, 88.2)], 6.58)
}

fn morning() -> List<Level> {
  from_dewpoints([
    (1000.0, 20.0, 18.0),
    (950.0, 24.0, 19.0),
    (925.0, 23.0, 18.0),
    (850.0, 18.0, 12.0),
  ]) + day()[3..]
}

test "a blocking layer that crosses the mixed layer's highest level begins there" {
  (_, usual) = mixed(morning())
  expect_energy(usual.energy, 1013.4)
  expect_blocked(usual, [(680.0, 3607.0, 226.2)], 9.25)
  expect usual.blocking[0].bottom.pressure == 925.0

  (_, shallower) = mixed(morning(), 75.0)
  expect_blocked(shallower, [(680.0, 3772.0, 261.1)], 10.21)
  expect shallower.blocking[0].bottom.pressure == 925.0
}

test "a level within a billionth of a hPa of the layer's top is at it" {
  expect mixed(morning(), 75.0 - 5e-10).1.blocking[0].bottom.pressure == 925.0
  expect mixed(morning(), 75.0 - 2e-9).1.blocking[0].bottom.pressure == 950.0
}

test "if the layer holds only the first level, its air has the ascent of the caller's own" {
  (air, ascent) = mixed(morning(), 40.0)
  expect ascent == lift_air(morning(), air)
  expect_blocked(ascent, [(179.0, 4594.0, 488.0)], 12.92)
}

test "hot ground still caps the mixed air if the layer holds no other level" {
  levels = [Level.from_dewpoint(1000.0, 38.0, 20.0)] + day()[2..]
  (air, ascent) = mixed(levels)
  expect air.temperature.is_near(35.59, 0.02) and ascent == lift_air(levels, air)
  expect_energy(ascent.energy, 2538.6)
  expect_blocked(ascent, [(0.0, 508.0, 21.7), (1949.0, 2414.0, 5.2)], 2.69)
}

test "blocking counts from the layer's highest level, even if that's inside the cloud" {
  (air, ascent) = mixed(day(), 300.0)
  expect air.temperature.is_near(33.46, 0.02)
  expect_cloud_base(ascent, 2589.0)
  expect_storm(ascent, 218.6, 9911.0)
  expect_blocked(ascent, [(3063.0, 4915.0, 104.8)], 6.55)
  expect ascent.blocking[0].bottom.pressure == 700.0

  [whole] = lift_air(day(), air).blocking else panic("there should be one layer")
  expect whole.bottom.height.is_near(1656.0, 2.0) and whole.top == ascent.blocking[0].top
  expect_energy(whole.energy, 257.1)
}

test "mixed air that's never free has nothing to release" {
  levels = from_dewpoints([(1000.0, 5.0, 0.0), (900.0, 5.0, -5.0), (700.0, -5.0, -15.0)])
  (air, ascent) = mixed(levels)
  expect air.temperature.is_near(9.25, 0.02)
  expect_cloud_base(ascent, 1365.0)
  expect ascent.top == :never_free and ascent.blocking.is_empty()
  expect ascent.warming == :nothing_to_release
  expect ascent.warnings.ends_low and not ascent.warnings.wide_gap
}

test "a layer that's too shallow or too hot isn't a refusal" {
  expect parcels.lift_mixed(day()[..2]) == :too_shallow
  expect parcels.lift_mixed(day(), F64.infinity()) == :too_shallow

  hot = [1000.0, 900.0].map(pressure => Level { pressure, temperature: 99.0, humidity: 0.0 })
  expect parcels.lift_mixed(hot) == :too_hot
}

test "a bad profile is refused, whatever the depth" {
  depth = each(0.0, 100.0, F64.infinity())
  expect parcels.lift_mixed(swapped_day(), depth) fails Refusal { level: 3, fault: :out_of_order }
  expect parcels.lift_mixed([], depth) fails Refusal { level: 0, fault: :missing }
}

test "a batch gives each profile what it would get alone" {
  expect parcels.lift_mixed_all([day(), copy day()[..2], swapped_day()]) == [
    :answered(parcels.lift_mixed(day())),
    :answered(:too_shallow),
    :refused(Refusal { level: 3, fault: :out_of_order }),
  ]

  expect parcels.lift_mixed_all([day()], 50.0) == [:answered(parcels.lift_mixed(day(), 50.0))]
  expect parcels.lift_mixed_all([]).is_empty()
}

test "any mixed air's ascent matches the plain version's" (kind: Kind, seed: u32, depth: u8) {
  levels = generate(kind, seed)
  :lifted(air, ascent) = parcels.lift_mixed(levels, F64(depth)) else return
  from = plain.highest_mixed(levels, F64(depth))
  expect_plain(levels, air, ascent, from)
  expect_least_warming(levels, air, ascent, from)
}

// The level may be under the cloud base, in the cloud, above the top or the last of all.
test "mixed air matches the plain version wherever its layer ends" (
  kind: Kind,
  seed: u32,
  last: u8,
) {
  levels = generate(kind, seed)
  depth = levels[0].pressure - levels[last % levels.size].pressure
  :lifted(air, ascent) = parcels.lift_mixed(levels, depth) else return
  from = plain.highest_mixed(levels, depth)
  expect_plain(levels, air, ascent, from)
  expect_least_warming(levels, air, ascent, from)
}

test "mixed air rises as the caller's own does, less the blocking under its layer's highest level" (
  kind: Kind,
  seed: u32,
  depth: u8,
) {
  for levels in [generate(kind, seed), soundings.flawed(seed, 8)] {
    (ground, surface) = mixed(levels, 0.0)
    expect ground == levels[0]
    expect_only_less_blocked(parcels.lift(levels, 0), plain.highest_mixed(levels, 0.0), surface)

    :lifted(air, ascent) = parcels.lift_mixed(levels, F64(depth)) else continue
    expect_sensible(levels, ascent)
    expect_only_less_blocked(lift_air(levels, air), plain.highest_mixed(levels, F64(depth)), ascent)
  }
}

// This compares the package with itself, so it holds however close to neutral the air is.
fn expect_only_less_blocked(own: Ascent, from: F64, found: Ascent) {
  if from == own.start.pressure { expect found == own }
  expect Ascent { ..found, blocking: own.blocking, warming: own.warming } == own

  // Rounding can give a layer above that level no thickness, so one that ends there may be listed.
  expect own.blocking.count(layer => layer.top.pressure < from) <= found.blocking.size
  expect found.blocking.size <= own.blocking.count(layer => layer.top.pressure <= from)
  for at, whole in own.blocking.last_items(found.blocking.size) {
    layer = found.blocking[at]
    expect layer.top == whole.top and layer.bottom.pressure == min(whole.bottom.pressure, from)
    if whole.bottom.pressure < from { expect_energy(layer.energy, whole.energy) }
  }

  if own.warming is :degrees(most) {
    expect found.warming is :degrees(degrees) and degrees <= most
  }
}
