// Profiles whose answers a forecaster could tell at a glance. tests/generated.tests has the rest.

import ./tests/compare { expect_storm, warmed_air }
import ./tests/soundings { day }

fn levels_of(rows: [(F64, F64, F64)]) -> List<Level> {
  rows.map(((pressure, temperature, humidity)) => Level { pressure, temperature, humidity })
}

// Warm, moist air under a cap at 800 hPa, with cold air above.
fn capped() -> List<Level> {
  levels_of([
    (1000.0, 29.0, 60.0),
    (925.0, 22.0, 80.0),
    (850.0, 16.0, 85.0),
    (800.0, 20.0, 25.0),
    (700.0, 10.0, 25.0),
    (500.0, -12.0, 30.0),
    (400.0, -24.0, 30.0),
    (300.0, -40.0, 30.0),
    (200.0, -57.0, 20.0),
    (150.0, -60.0, 10.0),
    (100.0, -62.0, 5.0),
  ])
}

test "a capped storm has a base, a top, energy and a blocking layer around the cap" {
  ascent = lift(capped(), 0)
  expect ascent.start == Altitude { pressure: 1000.0, height: 0.0 }
  expect ascent.cloud_base is some(base) and 1000.0 < base.height < 1150.0
  expect ascent.top is :at(top) and 150.0 < top.pressure < 200.0
  expect 2000.0 < ascent.energy < 3500.0
  expect ascent.blocking is [cap] and cap.bottom.pressure > 800.0 > cap.top.pressure
  expect 10.0 < ascent.inhibition() < 100.0
}

test "a parcel that's still buoyant at the last level has an unknown top" {
  ascent = lift(capped()[..each(6..=9)], 0)
  expect ascent.top == :unknown and ascent.energy > 0.0 and ascent.blocking.size == 1
}

test "the top is unknown even if a lower one was passed" {
  expect lift(capped()[..4], 0).top is :at(top) and top.pressure > 800.0
  expect lift(capped()[..6], 0).top == :unknown
}

test "the top is unknown even if no cloud has formed yet" {
  ascent = lift(capped()[..2], 0)
  expect ascent.top == :unknown and ascent.cloud_base is none and ascent.energy == 0.0
}

test "a cloud that forms right at the last level isn't placed beyond it" {
  ascent = lift(levels_of([(910.0, 14.8, 44.0), (757.6, 10.0, 10.0)]), 0)
  expect ascent.cloud_base is some(base) and 757.6 <= base.pressure < 757.601
}

test "fog under an inversion has its base at the ground, and is never free" {
  ascent = lift(levels_of([(1020.0, each(-30.0, 0.0, 4.3), 100.0), (900.0, 8.0, 40.0)]), 0)
  expect ascent.cloud_base == ascent.start
  expect ascent.top == :never_free and ascent.energy == 0.0 and ascent.blocking.is_empty()
}

test "perfectly dry air makes no cloud, however far it's lifted" {
  ascent = lift(levels_of([(1200.0, each(-150.0, 100.0), 0.0), (0.001, -150.0, 0.0)]), 0)
  expect ascent.cloud_base is none and ascent.top == :never_free
}

test "rounding makes no layers in air that's perfectly mixed" {
  var levels = List.filled_by(100, at => {
    pressure = 1000.0 - 3.0 * F64(at)
    Level { pressure, temperature: 310.0 * (pressure / 1000.0).pow(0.2854) - 273.15, humidity: 0.0 }
  })

  expect lift(levels, 0).top == :never_free
  levels[99].temperature -= 1.0
  expect lift(levels, 0).top == :unknown and lift(levels, 0).blocking.is_empty()
}

test "the last level's own air goes nowhere" { expect lift(capped(), 10).top == :never_free }

test "lifting a level that isn't there is refused" {
  expect lift(capped(), 11) fails Refusal { level: 11, fault: :missing }
}

test "lifting checks the whole profile, even below the start" {
  var levels = capped()
  levels.swap(1, 2)
  expect lift(levels, 5) fails Refusal { level: 2, fault: :out_of_order }
}

test "by day, the most unstable air is at the ground" {
  analysis = analyze(capped())
  expect analysis.surface == lift(capped(), 0) and analysis.most_unstable == analysis.surface
}

test "at night, the most unstable air is above the cold ground" {
  var levels = capped()
  levels[0].temperature = 12.0
  analysis = analyze(levels)
  expect analysis.surface.energy == 0.0
  expect analysis.most_unstable.level == 1 and analysis.most_unstable.energy > 1000.0
  expect analysis.most_unstable.start.pressure == 925.0
}

test "if no air has any energy, the lowest is chosen" {
  levels =
    List.filled_by(70, at => Level { pressure: 1000.0 - F64(at), temperature: 0.0, humidity: 50.0 })
  analysis = analyze(levels)
  expect analysis.energies == List.filled(70, 0.0) and analysis.most_unstable.level == 0
}

test "the most unstable air is found in any lane of any row" {
  moist = each(1, 31, 32, 33, 63, 64, 69)
  var levels = List.filled_by(70, at => Level {
    pressure: 1000.0 - F64(at),
    temperature: 25.0,
    humidity: 60.0,
  })

  levels[moist].humidity = 90.0
  levels.extend(capped()[2..])
  expect analyze(levels).most_unstable == lift(levels, moist)
}

test "the depth says which levels are tried, and includes its own end" {
  expect analyze(capped()).energies.size == 5
  expect analyze(capped(), 299.9).energies.size == 4
  expect analyze(capped(), 0.0).energies.size == 1
  expect analyze(capped(), F64.infinity()).energies.size == 11
}

test "a storm that starts exactly 300 hPa above a mountain station is found" {
  levels = levels_of([
    (755.7, 5.0, 10.0),
    (600.0, 0.0, 10.0),
    (455.7, -5.0, 95.0),
    (300.0, -35.0, 30.0),
    (150.0, -55.0, 10.0),
  ])

  expect lift(levels, 2).energy > 500.0
  expect analyze(levels).most_unstable == lift(levels, 2)
}

test "an analysis checks the whole profile, even above the depth" {
  var levels = capped()
  levels.swap(9, 10)
  expect analyze(levels) fails Refusal { level: 10, fault: :out_of_order }
  expect analyze([]) fails Refusal { level: 0, fault: :missing }
}

test "a little humidity in the high stratosphere is too much vapor" {
  var levels = day() + [Level { pressure: 1.0, temperature: -3.0, humidity: 2.0 }]
  expect_storm(analyze(levels).surface, 2363.4, 12_543.0)

  levels[9].humidity = 3.0
  expect analyze(levels) fails Refusal { level: 9, fault: :too_much_vapor }
}

test "heating the ground by the warming breaks the cap, and heating it less doesn't" {
  (ground, aloft) = (capped()[0], copy capped()[1..])
  :degrees(needed) = lift(capped(), 0).warming else panic("no warming")

  // By hand, it takes 8.3 °C to reach the cap, and the cloud base is then a little above that.
  expect 8.3 < needed < 8.5
  expect lift([warmed_air(ground, needed)] + aloft, 0).warming == :degrees(0.0)
  expect lift([warmed_air(ground, needed - 0.015)] + aloft, 0).blocking.size == 1
}

// By the plain version, this cap takes 1.68003 °C.
test "a warming that's barely over a hundredth is still enough" {
  levels = levels_of([
    (894.0, 17.2, 81.0),
    (871.0, 14.9, 84.0),
    (804.0, 9.5, 98.0),
    (703.0, 6.5, 73.0),
    (584.0, -2.9, 30.0),
    (459.0, -15.1, 32.0),
    (343.0, -29.4, 28.0),
  ])

  :degrees(needed) = lift(levels, 0).warming else panic("no warming")
  expect lift([warmed_air(levels[0], needed)] + levels[1..], 0).blocking.is_empty()
  expect needed == 1.69
}

// The parcel stays dry, and so cools by a known ratio on its way to a cap at 900 hPa.
fn dry_air_capped_by(degrees: F64) -> List<Level> {
  cap = (273.15 + degrees) * 0.9.pow(0.2854) - 273.15
  levels_of([(1000.0, 0.0, 0.0), (900.0, cap, 0.0), (800.0, -60.0, 0.0)])
}

test "the warming is exact to a hundredth, however large" {
  hundredths = each(1, 31, 32, 33, 1023, 1024, 1025, 2048, 2049, 9999)
  levels = dry_air_capped_by((F64(hundredths) - 0.5) / 100.0)
  expect lift(levels, 0).warming == :degrees(F64(hundredths) / 100.0)
}

test "a warming that would take the parcel past 100 °C is out of reach" {
  expect lift(dry_air_capped_by(each(100.1, 110.0)), 0).warming == :out_of_reach
}

test "air that's never free has nothing to release" {
  expect lift(capped(), 4).warming == :nothing_to_release
}
