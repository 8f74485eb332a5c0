fn at_pressures(pressures: [F64]) -> List<Level> {
  pressures.map(pressure => Level { pressure, temperature: 10.0, humidity: 50.0 })
}

test "falling pressures are accepted, up to the ends of their range" {
  expect check(at_pressures([1200.0, 850.0, 849.999999, 0.001])) succeeds
}

test "the first level that's out of order is named" {
  levels = at_pressures([1000.0, 850.0, 700.0, 750.0, 500.0, 600.0])
  expect check(levels) fails Refusal { level: 3, fault: :out_of_order }
}

test "a repeated pressure is out of order" {
  levels = at_pressures([1000.0, 850.0, 850.0])
  expect check(levels) fails Refusal { level: 2, fault: :out_of_order }
}

test "a profile that's upside down is refused" {
  levels = at_pressures([500.0, 850.0, 1000.0])
  expect check(levels) fails Refusal { level: 1, fault: :out_of_order }
}

test "a bad pressure is blamed, and not the level after it" {
  bad = each(-999.0, 0.0, 85_000.0, F64.nan(), F64.infinity())
  expect check(at_pressures([1000.0, bad, 700.0])) fails Refusal { level: 1, fault: :bad_pressure }
}

test "a temperature out of range is refused" {
  var levels = at_pressures([1000.0, 850.0])
  levels[1].temperature = each(-150.1, 100.1, 288.15, F64.nan())
  expect check(levels) fails Refusal { level: 1, fault: :bad_temperature }
}

test "a humidity out of range is refused" {
  var levels = at_pressures([1000.0, 850.0])
  levels[0].humidity = each(-0.1, 100.1, F64.nan())
  expect check(levels) fails Refusal { level: 0, fault: :bad_humidity }
}

test "a profile needs two levels" {
  expect check([]) fails Refusal { level: 0, fault: :missing }
  expect check(at_pressures([1000.0])) fails Refusal { level: 1, fault: :missing }
}

test "a refusal reads as a sentence" {
  refusal = Refusal { level: 3, fault: :out_of_order }
  expect "{refusal}"
    == "level 3 is refused: its pressure isn't lower than that of the level before it"
}

test "a dew point gives the humidity in the tables" {
  expect Level.from_dewpoint(1000.0, 20.0, 10.0).humidity.is_near(52.5, 0.1)
  expect Level.from_dewpoint(1000.0, 30.0, 25.0).humidity.is_near(74.7, 0.1)
}

test "a dew point at or just under the temperature is never over 100%" (tenths: u16, under: u8) {
  temperature = F64(tenths % 2500) / 10.0 - 150.0
  expect Level.from_dewpoint(1000.0, temperature, temperature).humidity == 100.0
  expect Level.from_dewpoint(1000.0, temperature, temperature - F64(under) * 1e-14).humidity
    <= 100.0
}

test "an impossible dew point is refused" {
  var levels = at_pressures([1000.0, 850.0])
  levels[1] = Level.from_dewpoint(850.0, 10.0, each(10.1, 99_999.0, 1e37, -999.0, F64.nan()))
  expect check(levels) fails Refusal { level: 1, fault: :bad_humidity }
}

test "a NaN dew point gives a NaN humidity, and no other dew point does" (tenths: u16, drawn: F64) {
  temperature = F64(tenths % 2501) / 10.0 - 150.0
  for dewpoint in [drawn, F64.nan(), -999.0, -F64.infinity(), -freezing, -freezing.nextafter(0.0)] {
    expect Level.from_dewpoint(300.0, temperature, dewpoint).humidity.is_nan() == dewpoint.is_nan()
  }
}

fn fault_of(pressure: F64, temperature: F64, humidity: F64) -> AirFault? {
  air_fault(at_pressures([1000.0, 850.0, 100.0]), Level { pressure, temperature, humidity })
}

test "an air may be anywhere from the first level to the last, and no further" {
  expect fault_of(each(1000.0, 900.0, 850.0, 100.0), 10.0, 50.0) is none

  outside = each(1200.0, 1000.0.nextafter(2000.0), 100.0.nextafter(0.0), 0.001)
  expect fault_of(outside, 10.0, 0.0) == :outside_profile
}

test "an air is told the first limit that it breaks, even if it's outside the profile" {
  expect fault_of(each(1200.1, 0.0, F64.nan(), F64.infinity()), 999.0, -1.0) == :bad_pressure

  pressure = each(900.0, 1010.0, 99.0)
  expect fault_of(pressure, each(-150.1, 100.1, F64.nan()), -1.0) == :bad_temperature
  expect fault_of(pressure, 90.0, each(-0.1, 100.1, F64.nan())) == :bad_humidity
  expect fault_of(pressure, 90.0, 100.0) == :too_much_vapor
}

expect "{AirFault.bad_humidity}" == "the air isn't lifted: its humidity isn't between 0 and 100%"
