import ./tests/plain
import ./tests/soundings

test "each level has the plain version's height" (seed: u32, extra: u8) {
  levels = if extra % 2 == 0 {
    soundings.weather(seed, 2 + extra / 3)
  } else {
    soundings.nonsense(seed)
  }

  for at, air in Column.new(levels).levels {
    expected = plain.altitude(levels, levels[at].pressure)
    expect air.altitude.pressure == expected.pressure
    expect air.altitude.height.is_near(expected.height, 0.1)
  }
}

test "a place between levels has the plain version's altitude" (seed: u32) {
  levels = soundings.weather(seed, 8)
  found = Column.new(levels).altitude(ln(1000.0 / 700.0)) else panic("700 hPa is in the profile")
  expect found.pressure.is_near(700.0, 0.001)
  expect found.height.is_near(plain.altitude(levels, 700.0).height, 0.01)
}

test "the last level is in the column, and nothing above it is" {
  column = Column.new(soundings.weather(1, 8))
  last = column.levels[7]
  expect column.altitude(last.log_height) == last.altitude
  expect column.altitude(last.log_height + 0.001) is none
}

test "air that's more than a tenth vapor is refused at its level" {
  at = each(0, 31, 32, 39)
  var levels = soundings.weather(1, 40)
  saturating = 100.0 * levels[at].pressure / plain.saturation_pressure(333.15)
  levels[at].temperature = 60.0
  levels[at].humidity = 0.0999 * saturating
  expect Column.new(levels) succeeds

  levels[at].humidity = 0.1001 * saturating
  expect Column.new(levels) fails Refusal { level: at, fault: :too_much_vapor }
}
