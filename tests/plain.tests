// The plain version judges the package, so it's checked against physics that it doesn't use.

import ./soundings

test "the saturation pressure matches the steam tables" {
  (celsius, pressure) = each((0.01, 6.117), (10.0, 12.28), (20.0, 23.39), (40.0, 73.85))
  expect saturation_pressure(celsius + 273.15).is_near(pressure, pressure * 0.002)
}

test "the cloud base matches Bolton's closed formula" {
  level = Level {
    pressure: 950.0,
    temperature: each(-10.0, 15.0, 35.0),
    humidity: each(20.0, 90.0),
  }

  parcel = parcel_at(level)
  base = parcel.cloud_base(100.0) else panic("no cloud")
  expected =
    55.0 + 1.0 / (1.0 / (parcel.temperature - 55.0) - (level.humidity / 100.0).ln() / 2840.0)
  expect parcel.lifted_dry(base).temperature.is_near(expected, 0.15)
}

// The textbook's pseudoadiabatic lapse rate, in kelvins per unit of log pressure.
fn moist_lapse_rate(air: Parcel) -> F64 {
  (kelvins, ratio) = (air.temperature, air.mixing_ratio())
  latent = 2.501e6 - 2370.0 * (kelvins - 273.15)
  wet = 1.0 + ratio / 0.622
  cooling = 287.04 * kelvins + latent * ratio
  capacity = 1005.7 + 1870.0 * ratio + latent * latent * ratio * wet / (461.5 * kelvins * kelvins)
  wet * cooling / capacity
}

test "a cloudy parcel cools as the integrated lapse rate says" {
  start = saturated(1000.0, each(263.0, 283.0, 293.0, 303.0))
  step = -0.0005
  var air = start
  for count in 1..=4000 {
    air = saturated(air.pressure * step.exp(), air.temperature + moist_lapse_rate(air) * step)
    if count % 500 == 0 {
      expect start.lifted_moist(air.pressure).temperature.is_near(air.temperature, 0.15)
    }
  }
}

test "heights match the standard atmosphere" {
  levels = [
    Level { pressure: 1013.25, temperature: 15.0, humidity: 0.0 },
    Level { pressure: 701.09, temperature: -4.5, humidity: 0.0 },
    Level { pressure: 471.81, temperature: -24.0, humidity: 0.0 },
  ]

  expect altitude(levels, 1013.25).height == 0.0
  expect altitude(levels, 850.0).height.is_near(1457.0, 3.0)
  expect altitude(levels, 500.0).height.is_near(5574.0, 5.0)
}

test "a parcel that's 2 K lighter than the air has the energy of that area" {
  start = saturated(1000.0, 295.0)
  var levels: List<Level> = [Level { pressure: 1000.0, temperature: 21.85, humidity: 100.0 }]
  for pressure in [999.9, 800.0, 500.0] {
    temperature = start.lifted_moist(pressure).virtual_temperature() - 273.15 - 2.0
    levels.push(Level { pressure, temperature, humidity: 0.0 })
  }

  ascent = lift(levels, 0)
  expect ascent.energy.is_near(287.04 * 2.0 * 2.0.ln(), 0.1)
  expect ascent.top == :unknown and ascent.inhibition() == 0.0
}

test "air that starts between two of the day's levels has its known energy and warming" {
  ascent = lift_air(soundings.day(), Level.from_dewpoint(900.0, 22.0, 18.0))
  expect ascent.level == 1 and ascent.start.height.is_near(927.0, 0.5)
  expect ascent.energy.is_near(2199.5, 0.05) and ascent.inhibition().is_near(29.7, 0.05)
  expect ascent.warming is :degrees(degrees) and degrees.is_near(4.49, 0.02)
}

test "air that starts heavier than its surroundings has its known energy and warming" {
  ascent = lift_air(soundings.day(), Level.from_dewpoint(1000.0, 25.0, 20.0))
  expect ascent.blocking is [layer] and layer.bottom == ascent.start
  expect ascent.energy.is_near(1091.7, 0.05) and ascent.inhibition().is_near(288.9, 0.05)
  expect ascent.warming is :degrees(degrees) and degrees.is_near(10.33, 0.02)
}
