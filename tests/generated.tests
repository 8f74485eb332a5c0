// Tries the package's rules on generated profiles.

import parcels { Level, Refusal }
import ./compare {
  expect_energy, expect_least_warming, expect_plain, expect_sensible, warmed,
  warming_for_close_call,
}
import ./plain
import ./soundings { Kind, generate }

test "a lifted parcel matches the plain version" (kind: Kind, seed: u32, start: u8) {
  levels = generate(kind, seed)
  for level in [0, start % levels.size] {
    ascent = parcels.lift(levels, level)
    expect ascent.level == level
    expect_sensible(levels, ascent)
    expect_plain(levels, levels[level], ascent)
  }
}

test "wherever a profile ends, the top is unknown just if the parcel is buoyant there" (seed: u32) {
  expect_unknown_if_buoyant(soundings.weather(seed, 30))
}

test "in an absurd profile, the top is unknown just if the parcel ends buoyant" (seed: u32) {
  expect_unknown_if_buoyant(soundings.nonsense(seed))
}

fn expect_unknown_if_buoyant(levels: [Level]) {
  for point in plain.path(levels, plain.parcel_at(levels[0]))[1..] {
    last = levels.find_where(level => level.pressure == point.pressure) else continue
    if point.buoyancy.abs() < 0.002 { continue }
    expect (parcels.lift(levels[..last + 1], 0).top == :unknown) == (point.buoyancy > 0.0)
  }
}

test "the chosen start has the greatest energy, here and in the plain version" (
  kind: Kind,
  seed: u32,
) {
  levels = generate(kind, seed)
  analysis = parcels.analyze(levels)
  expected = plain.energies(levels, 300.0)
  expect analysis.energies.size == expected.size
  for level, energy in expected { expect_energy(analysis.energies[level], energy) }

  chosen = analysis.most_unstable
  expect analysis.energies.max() == chosen.energy
  expect analysis.energies.find(chosen.energy) == chosen.level
  expect_energy(expected[chosen.level], expected.max() else panic("nothing was tried"))
  expect_plain(levels, levels[chosen.level], chosen)
}

test "the depth includes its own end and no more, in any number of decimals" (
  ground: u32,
  depth: u32,
) {
  per_hpa = each(10, 100, 1000, 1_000_000)
  (levels, span) = soundings.in_decimals(ground, depth, per_hpa, 0.0)
  expect parcels.analyze(levels, F64(span) / F64(per_hpa)).energies.size == 2
  expect parcels.analyze(levels, levels[0].pressure - levels[1].pressure).energies.size == 2
}

test "a parcel's answer doesn't depend on the others in its row" (kind: Kind, seed: u32) {
  expect_sensible_and_independent(generate(kind, seed))
}

test "among levels that are barely apart, a parcel is sensible and independent of its row" (
  seed: u32,
  count: u8,
) {
  expect_sensible_and_independent(soundings.flawed(seed, 2 + count % 20))
}

fn expect_sensible_and_independent(levels: [Level]) {
  analysis = parcels.analyze(levels, F64.infinity())
  expect analysis.energies.size == levels.size
  for level, energy in analysis.energies {
    alone = parcels.lift(levels, level)
    expect_sensible(levels, alone)
    expect alone.energy == energy
    if level == 0 { expect alone == analysis.surface }
    if level == analysis.most_unstable.level { expect alone == analysis.most_unstable }
  }
}

// The comparisons above skip the layers of a parcel that's neutral at some level.
test "a neutral level parts two blocking layers, here and in the plain version" {
  levels = [(1000.0, 0.0), (900.0, 2.0), (800.0, 0.0), (700.0, 2.0), (600.0, -2.0)].map(
    ((pressure, excess)) => Level {
      pressure,
      temperature: 300.0 * (pressure / 1000.0).pow(0.2854) - 273.15 + excess,
      humidity: 0.0,
    }
  )

  for ascent in [parcels.lift(levels, 0), plain.lift(levels, 0)] {
    expect ascent.blocking is [lower, upper]
      and lower.top.pressure == 800.0
      and upper.bottom.pressure == 800.0
  }
}

// The buoyancy changes by only 0.2 K across a layer that's 18 km thick.
test "a very gentle change of sign is placed as well as the tolerance allows" {
  levels = soundings.nonsense(967_214_741)
  chosen = parcels.analyze(levels).most_unstable
  expect_plain(levels, levels[chosen.level], chosen)
}

test "the warming is enough, and 0.02 °C less isn't" (kind: Kind, seed: u32) {
  levels = generate(kind, seed)
  analysis = parcels.analyze(levels)
  for ascent in [analysis.surface, analysis.most_unstable] {
    expect_least_warming(levels, levels[ascent.level], ascent)
  }
}

test "a level's warming is enough when its need is barely over a hundredth" (
  kind: Kind,
  seed: u32,
) {
  levels = generate(kind, seed)
  for level in 0..min(levels.size, 4) {
    degrees = warming_for_close_call(levels, levels[level]) else continue
    close_call = warmed(levels, level, degrees)
    expect_least_warming(close_call, close_call[0], parcels.lift(close_call, 0))
  }
}

test "a warming that's rounded up past 100 °C is out of reach" {
  levels = soundings.nonsense(4_026_205_831)
  ascent = parcels.lift(levels, 198 % levels.size)
  expect ascent.warming == :out_of_reach
  expect_plain(levels, levels[ascent.level], ascent)
}

test "a batch gives each profile its own answer, whichever others are refused" (
  seed: u32,
  swaps: List<u8?>,
) {
  var profiles = List<List<Level>>()
  for at, swap in swaps {
    var levels = soundings.weather(Int(seed) + at, 20)
    if swap is some(lower) { levels.swap(lower % 19, lower % 19 + 1) }
    profiles.push(levels)
  }

  outcomes = parcels.analyze_all(profiles, 150.0)
  expect outcomes.size == profiles.size
  for at, outcome in outcomes {
    expect outcome == match swaps[at] {
      some(lower) => :refused(Refusal { level: lower % 19 + 1, fault: :out_of_order })
      none => :analyzed(parcels.analyze(profiles[at], 150.0))
    }
  }
}
