import ./tests/plain
import ./tests/soundings { Kind, day, from_dewpoints, generate }

fn expect_air(found: Mixture, temperature: F64, humidity: F64) {
  :air(air) = found else panic("there's no air")
  expect air.temperature.is_near(temperature, 0.01) and air.humidity.is_near(humidity, 0.05)
}

test "a layer may end on a level or between two" {
  expect_air(mix(day(), 100.0), 29.61, 52.21)
  expect_air(mix(day(), 50.0), 30.21, 52.53)
  expect_air(mix(day()[..2], 75.0), 29.82, 52.76)
}

test "a depth of 0 gives the first level's air, and so does one that's only rounding" {
  expect mix(day(), each(0.0, 5e-324, 1e-10)) == :air(day()[0])
}

test "a profile that ends under the layer's top is too shallow" {
  expect mix(day()[..2], each(75.000_001, 100.0)) == :too_shallow
  expect mix(day(), F64.infinity()) == :too_shallow
  expect mix(from_dewpoints([(1024.1, 20.0, 10.0), (924.1, 12.0, 5.0)]), 100.0) is :air(_)
}

test "a level that's right at the top ends the layer, in any number of decimals" (
  ground: u32,
  depth: u32,
) {
  per_hpa = each(10, 100, 1000, 1_000_000)
  var (levels, span) = soundings.in_decimals(ground, depth, per_hpa, -50.0)
  levels[2].temperature = 100.0
  found = mix(levels[..2], F64(span) / F64(per_hpa))
  expect found is :air(_) and mix(levels, F64(span) / F64(per_hpa)) == found
  expect mix(levels[..2], F64(span + 1) / F64(per_hpa)) == :too_shallow
}

fn two_levels(top: F64, lower: F64, upper: F64, humidity: F64) -> List<Level> {
  [
    Level { pressure: 1000.0, temperature: lower, humidity },
    Level { pressure: top, temperature: upper, humidity },
  ]
}

test "supersaturated air keeps its temperature, and has a humidity of 100%" {
  found = mix(two_levels(990.0, 30.0, 10.0, 100.0), 10.0)
  expect_air(found, 20.41, 100.0)
  expect found is :air(air) and air.humidity == 100.0
}

test "air over 100 °C is too hot, and air at either limit isn't" {
  expect mix(two_levels(900.0, 99.0, 99.0, 0.0), 100.0) == :too_hot
  expect mix(two_levels(900.0, 100.0, 100.0, 0.0), 0.0) is :air(_)
  expect mix(two_levels(900.0, -150.0, -150.0, 0.0), 2e-9) is :air(air)
    and air.temperature >= -150.0
}

test "a layer with all the vapor that's allowed mixes to air that's allowed too" {
  for degrees in 50..=90 {
    var levels = two_levels(990.0, F64(degrees), F64(degrees), 0.0)
    for edit level in levels {
      level.humidity = 10.001 * level.pressure / plain.saturation_pressure(F64(degrees) + 273.15)
    }

    for at in 0..2 {
      while profile.air_fault(levels, levels[at]) is not none { levels[at].humidity *= 1.0 - 1e-7 }
    }

    expect mix(levels, 10.0) is :air(air) and profile.air_fault(levels, air) is none
  }
}

test "crowded levels don't count for more" {
  var levels = day()
  for at in 1..50 {
    // These are on the straight lines between the first two levels.
    levels.insert(at, on_line(day(), 1000.0 - 0.1 * F64(at)))
  }

  expect_air(mix(levels, 100.0), 29.61, 52.21)
}

// The mean of a straight line is its value halfway along.
fn on_line(levels: [Level], pressure: F64) -> Level {
  mean = plain.mixed_air(levels, 2.0 * (levels[0].pressure - pressure))
  air = plain.parcel_at(mean).lifted_dry(pressure)
  humidity = 100.0 * air.vapor_pressure / plain.saturation_pressure(air.temperature)
  Level { pressure, temperature: air.temperature - 273.15, humidity }
}

test "any layer mixes as in the plain version, and from its own levels alone" (
  kind: Kind,
  seed: u32,
  part: u8,
) {
  levels = generate(kind, seed)
  span = levels[0].pressure - levels[levels.size - 1].pressure
  depth = span * (F64(Int(part) + 1) / 256.0).powi(2)
  found = mix(levels, depth)

  last = levels.count(level => level.pressure > levels[0].pressure - depth)
  expect mix(levels.first_items(max(last + 1, 2)), depth) == found

  // In so thin a layer, the allowance for decimals decides which levels count.
  if depth < 1e-4 { return }
  expected = plain.mixed_air(levels, depth)
  if expected.temperature.is_near(100.0, 0.01) and found == :too_hot { return }
  if expected.temperature > 100.01 {
    expect found == :too_hot
  } else {
    expect_air(found, expected.temperature, expected.humidity)
    expect found is :air(air)
      and air.pressure == levels[0].pressure
      and profile.air_fault(levels, air) is none
  }
}
