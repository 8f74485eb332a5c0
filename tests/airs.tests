// Lifts air of the caller's own.

import parcels { AirFault, Level, Refusal }
import ./compare {
  expect_blocked, expect_cloud_base, expect_energy, expect_least_warming, expect_plain,
  expect_sensible, expect_storm, lift_air, warmed_air, warming_for_close_call,
}
import ./plain
import ./soundings { Kind, day, from_dewpoints, generate }

test "four forecasts are answered in order" {
  airs = [25.0, 34.0, 37.0, 31.0].map(temperature => Level.from_dewpoint(1000.0, temperature, 20.0))
  [:lifted(cool), :lifted(warm), :lifted(hot), :lifted(measured)] =
    parcels.lift_airs(day(), airs) else panic("some weren't lifted")

  expect_energy(cool.energy, 1091.7)
  expect_blocked(cool, [(0.0, 3520.0, 288.9)], 10.33)
  expect_energy(warm.energy, 3036.8)
  expect_blocked(warm, [(1847.0, 2105.0, 1.9)], 1.33)
  expect_energy(hot.energy, 3725.9)
  expect hot.blocking.is_empty() and hot.warming == :degrees(0.0)
  expect_energy(measured.energy, 2363.4)
  expect measured == parcels.analyze(day()).surface
}

test "air may start between two levels" {
  ascent = lift_air(day(), Level.from_dewpoint(900.0, 22.0, 18.0))
  expect ascent.level == 1 and ascent.start.pressure == 900.0
  expect ascent.start.height.is_near(927.0, 2.0)
  expect_cloud_base(ascent, 1435.0)
  expect_storm(ascent, 2199.5, 12_472.0)
  expect_blocked(ascent, [(1591.0, 2607.0, 29.7)], 4.49)
}

test "saturated air that starts heavy has its cloud and its blocking layer right at its start" {
  ascent = lift_air(day(), Level {
    pressure: each(1000.0, 987.6, 950.1),
    temperature: 22.0,
    humidity: 100.0,
  })

  expect ascent.cloud_base == ascent.start and ascent.blocking[0].bottom == ascent.start
}

test "a start inside a very thin layer has the surroundings of just that place" {
  thickness = each(0.01, 1e-4, 1e-9)
  levels = [(900.0, 30.0), (900.0 - thickness, 20.0), (700.0, -40.0)].map(
    ((pressure, temperature)) => Level { pressure, temperature, humidity: 0.0 }
  )

  // A quarter of the way up, they're at 27.5 °C.
  air = Level { pressure: 900.0 - thickness / 4.0, temperature: 27.0, humidity: 0.0 }
  expect lift_air(levels, air).warming == :degrees(0.51)
  expect lift_air(levels, Level { ..air, temperature: 27.51 }).blocking.is_empty()
}

test "air that starts inside an absurd profile's thin layers matches the plain version" {
  levels = soundings.nonsense(1_115_348_030)
  for air in soundings.airs(levels, 1_115_348_030, 4) {
    expect_plain(levels, air, lift_air(levels, air))
  }
}

test "air at the last level has an unknown top if it's light, and is never free if it's heavy" {
  light = lift_air(day(), Level { pressure: 100.0, temperature: -50.0, humidity: 0.0 })
  expect light.level == 8 and light.cloud_base is none
  expect light.energy == 0.0 and light.top == :unknown

  heavy = lift_air(day(), Level { pressure: 100.0, temperature: -70.0, humidity: 0.0 })
  expect heavy.top == :never_free and heavy.blocking.is_empty()
}

test "air that's still buoyant at the last level has an unknown top" {
  ascent = lift_air(day()[..6], Level.from_dewpoint(1000.0, 34.0, 20.0))
  expect ascent.top == :unknown
  expect_energy(ascent.energy, 586.0)
}

// This is README.md's way to check for a further cap.
test "air that's given its warming can meet a higher cap, which lifting it again shows" {
  levels = from_dewpoints([
    (1000.0, 30.0, 18.5),
    (900.0, 22.0, 14.0),
    (800.0, 13.0, 8.0),
    (700.0, 12.0, -6.0),
    (500.0, -4.5, -25.0),
    (300.0, -30.0, -50.0),
    (200.0, -50.0, -67.0),
  ])

  expect parcels.analyze(levels).surface.warming == :degrees(0.84)
  expect lift_air(levels, Level.from_dewpoint(1000.0, 30.84, 18.5)).warming == :degrees(5.08)

  var air = levels[0]
  for degrees in [0.84, 5.08, 0.0] {
    expect lift_air(levels, air).warming == :degrees(degrees)
    temperature = air.temperature + degrees
    drying = Level.from_dewpoint(air.pressure, temperature, air.temperature).humidity / 100.0
    air = Level { ..air, temperature, humidity: air.humidity * drying }
  }
}

test "a bad air spoils only its own answer" {
  airs = from_dewpoints([
    (1010.0, 30.0, 20.0),
    (1000.0, 34.0, 20.0),
    (1000.0, 20.0, 21.0),
    (99.0, -60.0, -80.0),
  ])
  expect parcels.lift_airs(day(), airs) == [
    :bad_air(:outside_profile),
    :lifted(lift_air(day(), airs[1])),
    :bad_air(:bad_humidity),
    :bad_air(:outside_profile),
  ]
}

test "no airs get no answers" { expect parcels.lift_airs(day(), []).is_empty() }

test "a bad profile refuses the whole call, even with no airs" {
  var levels = day()
  levels.swap(2, 3)
  expect parcels.lift_airs(levels, day()[..each(0, 4)]) fails Refusal {
    level: 3,
    fault: :out_of_order,
  }
}

test "any air matches the plain version, and its warming is only just enough" (
  kind: Kind,
  seed: u32,
) {
  levels = generate(kind, seed)
  for air in soundings.airs(levels, seed, 4) {
    ascent = lift_air(levels, air)
    expect_sensible(levels, ascent)
    expect_plain(levels, air, ascent)
    expect_least_warming(levels, air, ascent)
  }
}

test "an air's warming is enough when its need is barely over a hundredth" (kind: Kind, seed: u32) {
  levels = generate(kind, seed)
  for air in soundings.airs(levels, seed, 2) {
    degrees = warming_for_close_call(levels, air) else continue
    close_call = warmed_air(air, degrees)
    expect_least_warming(levels, close_call, lift_air(levels, close_call))
  }
}

test "an air's answer doesn't depend on the others in the call" (kind: Kind, seed: u32) {
  expect_independent(generate(kind, seed), seed)
}

test "an air's answer doesn't depend on the others, among levels that are barely apart" (
  seed: u32,
  count: u8,
) {
  expect_independent(soundings.flawed(seed, 2 + count % 20), seed)
}

// Some of the airs are spoiled, with numbers that would upset a row if they were lifted.
fn expect_independent(levels: [Level], seed: Int) {
  var airs = soundings.airs(levels, seed, 1 + seed % 50)
  for at in 3..airs.size by 7 {
    marker = [F64.nan(), F64.infinity(), -999.0, 1e30][(seed + at) % 4]
    match at % 3 {
      0 => airs[at].pressure = marker
      1 => airs[at].temperature = marker
      else => airs[at].humidity = marker
    }
  }

  outcomes = parcels.lift_airs(levels, airs)
  expect outcomes.size == airs.size
  for at, outcome in outcomes {
    if at % 7 == 3 {
      expect outcome == :bad_air([AirFault.bad_pressure, :bad_temperature, :bad_humidity][at % 3])
    } else {
      alone = lift_air(levels, airs[at])
      expect outcome == :lifted(alone)
      expect_sensible(levels, alone)
    }
  }
}

// The flawed profiles have very dry levels beside ordinary ones, which changes the last bits.
test "a level's air gets exactly that level's ascent" (kind: Kind, seed: u32) {
  for levels in [generate(kind, seed), soundings.flawed(seed, 6)] {
    for level, outcome in parcels.lift_airs(levels, levels) {
      expect outcome == :lifted(parcels.lift(levels, level))
    }
  }
}

test "an air has too much vapor just when a level would" (hundredths: u16, step: u8) {
  (pressure, temperature) = (1.0 + F64(hundredths) / 100.0, 60.0)
  limit = 10.0 * pressure / plain.saturation_pressure(temperature + 273.15)
  air = Level { pressure, temperature, humidity: limit * (1.0 + 1e-7 * (F64(step) - 128.0)) }
  ends = [1000.0, 0.5].map(end => Level { pressure: end, temperature: 0.0, humidity: 0.0 })

  is_too_moist = parcels.lift_airs(ends, [air]) == [:bad_air(:too_much_vapor)]
  if is_too_moist {
    expect parcels.lift([air, ends[1]], 0) fails Refusal { level: 0, fault: :too_much_vapor }
  } else {
    expect parcels.lift([air, ends[1]], 0) succeeds
  }
}
