import ./tests/plain
import ./tests/soundings

test "each level has the plain version's height" (seed: u32, extra: u8) {
  levels = if extra % 2 == 0 {
    soundings.weather(seed, 2 + extra / 3)
  } else {
    soundings.nonsense(seed)
  }

  column = Column.new(levels)
  for at, level in levels {
    expected = plain.altitude(levels, level.pressure)
    expect column.altitude_of(at).pressure == expected.pressure
    expect column.altitude_of(at).height.is_near(expected.height, 0.1)
  }
}

test "a place between levels has the plain version's altitude" (seed: u32) {
  levels = soundings.weather(seed, 8)
  column = Column.new(levels)
  place = ln(1000.0 / 700.0)
  found = column.altitude(column.level_under_log_height(place, 0), place)
  expect found.pressure.is_near(700.0, 0.001)
  expect found.height.is_near(plain.altitude(levels, 700.0).height, 0.01)
}

test "a place that's barely inside a layer is inside it by pressure and by height" (seed: u32) {
  levels = if seed % 2 == 0 { soundings.flawed(seed, 8) } else { soundings.nonsense(seed) }
  column = Column.new(levels)
  for at in 1..levels.size {
    (bottom, top) = (column.air(at - 1).log_height, column.air(at).log_height)
    (lower, upper) = (column.altitude_of(at - 1), column.altitude_of(at))
    for place in [bottom.nextafter(top), top.nextafter(bottom)] {
      found = column.altitude(at - 1, place)
      expect upper.pressure <= found.pressure <= lower.pressure
      expect lower.height <= found.height <= upper.height
    }
  }
}

test "the last level is in the column, and under anything above it" {
  levels = soundings.weather(1, each(8, 16, 17, 32))
  column = Column.new(levels)
  last = levels.size - 1
  place = column.air(last).log_height
  expect column.altitude(column.level_under_log_height(place, 0), place) == column.altitude_of(last)
  expect column.level_under_log_height(place + 0.001, 0) == last
}

test "air that's more than a tenth vapor is refused at its level" {
  at = each(0, 31, 32, 39)
  var levels = soundings.weather(1, 40)
  saturating = 100.0 * levels[at].pressure / plain.saturation_pressure(333.15)
  levels[at].temperature = 60.0
  levels[at].humidity = 0.0999 * saturating
  expect Column.new(levels) succeeds

  levels[at].humidity = 0.1001 * saturating
  expect Column.new(levels) fails Refusal { level: at, fault: :too_much_vapor }
}

// The claims go by the package's own approximations, and this says that those are right.
test "the limit on vapor is a tenth, to within 0.01%, at any pressure and temperature" {
  last = Level { pressure: 0.001, temperature: 0.0, humidity: 0.0 }
  for step in 0..140 {
    pressure = 1200.0 * (-0.1 * F64(step)).exp()
    for degrees in -150..=100 {
      temperature = F64(degrees)
      limit = 10.0 * pressure / plain.saturation_pressure(temperature + 273.15)
      under = [Level { pressure, temperature, humidity: min(0.9999 * limit, 100.0) }, last]
      expect Column.new(under) succeeds

      if 1.0001 * limit > 100.0 { continue }
      over = [Level { pressure, temperature, humidity: 1.0001 * limit }, last]
      expect Column.new(over) fails Refusal { level: 0, fault: :too_much_vapor }
    }
  }
}

test "a fault is found in any lane of any block, as the plain check finds it" {
  var levels = soundings.weather(1, each(15, 16, 17, 35))
  at = each(0, 1, 14, 15, 16, 18, 19, 31, 32, 34) % levels.size
  match each(0..4) {
    0 => levels[at].pressure = each(1200.1, 0.0009, -5.0, F64.nan())
    1 => levels[at].temperature =
      each((-150.0).nextafter(-200.0), 100.0.nextafter(200.0), F64.nan())
    2 => levels[at].humidity = each(-1e-300, 100.0.nextafter(200.0), F64.nan())
    else => levels[max(at, 1)].pressure = levels[max(at, 1) - 1].pressure
  }

  profile.check(levels) catch refusal {
    expect Column.new(levels) fails Refusal { level: refusal.level, fault: refusal.fault }
    return
  }

  panic("the profile should have a fault")
}

test "too much vapor gives way to any other fault, even in a later block" {
  var levels = soundings.weather(1, 40)
  levels[3] = Level { ..levels[3], temperature: 90.0, humidity: 100.0 }
  levels[39].humidity = 101.0
  expect Column.new(levels) fails Refusal { level: 39, fault: :bad_humidity }
}

test "levels that are closer than an F32 can tell stay in order" {
  levels = List.filled_by(100, at => Level {
    pressure: 707.108 - 2e-5 * F64(at),
    temperature: 0.0,
    humidity: 0.0,
  })

  column = Column.new(levels)
  for at in 1..levels.size {
    expect column.air(at - 1).log_height <= column.air(at).log_height
    expect column.altitude_of(at - 1).height <= column.altitude_of(at).height
  }
}

test "a cloud that's buoyant anywhere in a layer has more entropy than its floor" (seed: u32) {
  levels = if seed % 2 == 0 {
    soundings.weather(seed, 2 + seed % 21)
  } else {
    soundings.nonsense(seed)
  }

  column = Column.new(levels)
  for at in 1..levels.size {
    floor = column.blocks[at / lanes].entropy_floor[at % lanes]
    (bottom, top) = (levels[at - 1].pressure, levels[at].pressure)
    for eighths in 0..=8 {
      pressure = (bottom * (top / bottom).pow(F64(eighths) / 8.0)).clamp(top, bottom)
      cloud = plain.neutral_cloud(levels, pressure) else continue
      expect F64(floor) < (cloud.equivalent_temperature() / 273.15).ln()
    }
  }
}
