// Analyzes soundings that have gaps.

import parcels { Analysis, Ascent, Level, Refusal, analyze, analyze_with_gaps }
import ./compare { expect_energy }
import ./soundings { day }

const nan = F64.nan()

fn day_with(at: Size, pressure: F64, temperature: F64, dewpoint: F64) -> List<Level> {
  var levels = day()
  levels[at] = Level.from_dewpoint(pressure, temperature, dewpoint)
  levels
}

// These three have the tolerances of the owner's cases.
fn expect_free(ascent: Ascent, energy: F64, top: F64) {
  expect_energy(ascent.energy, energy)
  expect ascent.top is :at(place) and place.height.is_near(top, 2.0)
}

fn expect_warming(ascent: Ascent, expected: F64) {
  expect ascent.warming is :degrees(degrees) and degrees.is_near(expected, 0.02)
}

fn expect_energies(analysis: Analysis, expected: [F64]) {
  expect analysis.energies.size == expected.size
  for level, energy in expected { expect_energy(analysis.energies[level], energy) }
}

test "a sounding with no gap gets the usual answer" {
  analysis = analyze_with_gaps(day())
  expect analysis == analyze(day())
  expect_energy(analysis.surface.energy, 2363.4)
  expect_warming(analysis.surface, 4.33)
}

test "air aloft with no humidity is dry, but only if gaps are allowed" {
  var levels = day()
  for edit level in levels[6..] {
    level = Level.from_dewpoint(level.pressure, level.temperature, nan)
  }

  analysis = analyze_with_gaps(levels)
  expect_free(analysis.surface, 2366.1, 12_543.0)
  expect_warming(analysis.surface, 4.33)
  expect_energies(analysis, [2366.1, 1042.0, 246.4, 0.0, 0.0])
  expect analyze(levels) fails Refusal { level: 6, fault: :bad_humidity }
}

test "a humidity may be missing at 400 hPa, and no lower down" {
  var levels = day()
  levels.insert(6, Level.from_dewpoint(400.0, -26.0, nan))
  expect_free(analyze_with_gaps(levels).surface, 2703.1, 12_514.0)

  levels[6].pressure = each(401.0, 400.0.nextafter(401.0))
  expect analyze_with_gaps(levels) fails Refusal { level: 6, fault: :bad_humidity }
}

test "the ground can have no gap, however high it is" {
  expect analyze_with_gaps(day_with(0, 1000.0, nan, 20.0)) fails Refusal {
    level: 0,
    fault: :bad_temperature,
  }

  expect analyze_with_gaps(day_with(0, 1000.0, 31.0, nan)) fails Refusal {
    level: 0,
    fault: :bad_humidity,
  }

  expect analyze_with_gaps(day_with(6, 300.0, -38.0, nan)[6..]) fails Refusal {
    level: 0,
    fault: :bad_humidity,
  }
}

test "a marker isn't a gap, and nor is a NaN pressure" {
  marker = each(-999.0, 99_999.0, F64.infinity(), -F64.infinity())
  expect analyze_with_gaps(day_with(4, 700.0, marker, -6.0)) fails Refusal {
    level: 4,
    fault: :bad_temperature,
  }

  expect analyze_with_gaps(day_with(4, nan, 10.0, -6.0)) fails Refusal {
    level: 4,
    fault: :bad_pressure,
  }

  var levels = day_with(6, 300.0, -38.0, marker)
  expect analyze_with_gaps(levels) fails Refusal { level: 6, fault: :bad_humidity }
  levels[6].humidity = marker
  expect analyze_with_gaps(levels) fails Refusal { level: 6, fault: :bad_humidity }
}
