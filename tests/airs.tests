// Lifts air of the caller's own.

import parcels { Level, Refusal }
import ./compare { expect_blocked, expect_energy, expect_storm, lift_air }
import ./soundings { day, from_dewpoints }

test "four forecasts are answered in order" {
  airs = [25.0, 34.0, 37.0, 31.0].map(temperature => Level.from_dewpoint(1000.0, temperature, 20.0))
  [:lifted(cool), :lifted(warm), :lifted(hot), :lifted(measured)] =
    parcels.lift_airs(day(), airs) else panic("some weren't lifted")

  expect_energy(cool.energy, 1091.7)
  expect_blocked(cool, [(0.0, 3520.0, 288.9)], 10.33)
  expect_energy(warm.energy, 3036.8)
  expect_blocked(warm, [(1847.0, 2105.0, 1.9)], 1.33)
  expect_energy(hot.energy, 3725.9)
  expect hot.blocking.is_empty() and hot.warming == :degrees(0.0)
  expect_energy(measured.energy, 2363.4)
  expect measured == parcels.analyze(day()).surface
}

test "air may start between two levels" {
  ascent = lift_air(day(), Level.from_dewpoint(900.0, 22.0, 18.0))
  expect ascent.level == 1 and ascent.start.pressure == 900.0
  expect ascent.start.height.is_near(927.0, 2.0)
  expect_storm(ascent, 1435.0, 12_472.0, 2199.5)
  expect_blocked(ascent, [(1591.0, 2607.0, 29.7)], 4.49)
}

test "saturated air that starts heavy has its cloud and its blocking layer right at its start" {
  ascent = lift_air(day(), Level {
    pressure: each(1000.0, 987.6, 950.1),
    temperature: 22.0,
    humidity: 100.0,
  })

  expect ascent.cloud_base == ascent.start and ascent.blocking[0].bottom == ascent.start
}

test "air at the last level has an unknown top if it's light, and is never free if it's heavy" {
  light = lift_air(day(), Level { pressure: 100.0, temperature: -50.0, humidity: 0.0 })
  expect light.level == 8 and light.cloud_base is none
  expect light.energy == 0.0 and light.top == :unknown

  heavy = lift_air(day(), Level { pressure: 100.0, temperature: -70.0, humidity: 0.0 })
  expect heavy.top == :never_free and heavy.blocking.is_empty()
}

test "air that's still buoyant at the last level has an unknown top" {
  ascent = lift_air(day()[..6], Level.from_dewpoint(1000.0, 34.0, 20.0))
  expect ascent.top == :unknown
  expect_energy(ascent.energy, 586.0)
}

test "a bad air spoils only its own answer" {
  airs = from_dewpoints([
    (1010.0, 30.0, 20.0),
    (1000.0, 34.0, 20.0),
    (1000.0, 20.0, 21.0),
    (99.0, -60.0, -80.0),
  ])
  expect parcels.lift_airs(day(), airs) == [
    :bad_air(:outside_profile),
    :lifted(lift_air(day(), airs[1])),
    :bad_air(:bad_humidity),
    :bad_air(:outside_profile),
  ]
}

test "no airs get no answers" { expect parcels.lift_airs(day(), []).is_empty() }

test "a bad profile refuses the whole call, even with no airs" {
  var levels = day()
  levels.swap(2, 3)
  expect parcels.lift_airs(levels, day()[..each(0, 4)]) fails Refusal {
    level: 3,
    fault: :out_of_order,
  }
}
