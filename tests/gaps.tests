// Analyzes soundings that have gaps.

import parcels { Analysis, Ascent, Level, Refusal, analyze, analyze_with_gaps }
import ./compare { expect_energy, expect_plain, expect_sensible, expect_storm, expect_warming }
import ./plain
import ./soundings { Kind, day, from_dewpoints, generate, with_gaps }

const nan = F64.nan()

fn day_with(at: Size, pressure: F64, temperature: F64, dewpoint: F64) -> List<Level> {
  var levels = day()
  levels[at] = Level.from_dewpoint(pressure, temperature, dewpoint)
  levels
}

fn expect_energies(analysis: Analysis, expected: [F64]) {
  expect analysis.energies.size == expected.size
  for level, energy in expected { expect_energy(analysis.energies[level], energy) }
}

test "a sounding with no gap gets the usual answer" {
  analysis = analyze_with_gaps(day())
  expect analysis == analyze(day())
  expect_energy(analysis.surface.energy, 2363.4)
  expect_warming(analysis.surface, 4.33)
}

test "air aloft with no humidity is dry, but only if gaps are allowed" {
  var levels = day()
  for edit level in levels[6..] {
    level = Level.from_dewpoint(level.pressure, level.temperature, nan)
  }

  analysis = analyze_with_gaps(levels)
  expect_storm(analysis.surface, 2366.1, 12_543.0)
  expect_warming(analysis.surface, 4.33)
  expect_energies(analysis, [2366.1, 1042.0, 246.4, 0.0, 0.0])
  expect analyze(levels) fails Refusal { level: 6, fault: :bad_humidity }
}

test "a humidity may be missing at 400 hPa, and no lower down" {
  var levels = day()
  levels.insert(6, Level.from_dewpoint(400.0, -26.0, nan))
  expect_storm(analyze_with_gaps(levels).surface, 2703.1, 12_514.0)

  levels[6].pressure = each(401.0, 400.0.nextafter(401.0))
  expect analyze_with_gaps(levels) fails Refusal { level: 6, fault: :bad_humidity }
}

test "the ground can have no gap, however high it is" {
  expect analyze_with_gaps(day_with(0, 1000.0, nan, 20.0)) fails Refusal {
    level: 0,
    fault: :bad_temperature,
  }

  expect analyze_with_gaps(day_with(0, 1000.0, 31.0, nan)) fails Refusal {
    level: 0,
    fault: :bad_humidity,
  }

  expect analyze_with_gaps(day_with(6, 300.0, -38.0, nan)[6..]) fails Refusal {
    level: 0,
    fault: :bad_humidity,
  }
}

test "a marker isn't a gap, and nor is a NaN pressure" {
  marker = each(-999.0, 99_999.0, F64.infinity(), -F64.infinity())
  expect analyze_with_gaps(day_with(4, 700.0, marker, -6.0)) fails Refusal {
    level: 4,
    fault: :bad_temperature,
  }

  expect analyze_with_gaps(day_with(4, nan, 10.0, -6.0)) fails Refusal {
    level: 4,
    fault: :bad_pressure,
  }

  var levels = day_with(6, 300.0, -38.0, marker)
  expect analyze_with_gaps(levels) fails Refusal { level: 6, fault: :bad_humidity }
  levels[6].humidity = marker
  expect analyze_with_gaps(levels) fails Refusal { level: 6, fault: :bad_humidity }
}

test "a value within the limits is believed, even if it's a marker or in the wrong unit" {
  expect_energy(analyze_with_gaps(day_with(6, 300.0, -99.9, nan)).surface.energy, 10_506.0)

  fractions = day().map(level => Level { ..level, humidity: level.humidity / 100.0 })
  expect analyze(fractions).most_unstable.top == :never_free
}

test "a level with no temperature is left out, whatever its humidity" {
  var levels = day_with(3, 800.0, nan, 2.0)
  levels[3].humidity = each(levels[3].humidity, 50.0, -999.0, F64.infinity())

  analysis = analyze_with_gaps(levels)
  expect_storm(analysis.surface, 2416.9, 12_536.0)
  expect analysis.surface.blocking.is_empty() and analysis.surface.warming == :degrees(0.0)
  expect_energies(analysis, [2416.9, 1039.5, 244.6, 0.0, 0.0])
  expect analyze(levels) fails Refusal { level: 3, fault: :bad_temperature }
}

fn night() -> List<Level> {
  from_dewpoints([(1000.0, 18.0, 15.0), (975.0, nan, nan), (925.0, 22.0, 19.0)]) + day()[2..]
}

test "the most unstable level and the energies go by the caller's own list" {
  analysis = analyze_with_gaps(night())
  expect analysis.surface.top == :never_free
  expect_energies(analysis, [0.0, 0.0, 1973.6, 244.6, 0.0, 0.0])

  chosen = analysis.most_unstable
  expect chosen.level == 2 and chosen.start.pressure == 925.0
  expect chosen.start.height.is_near(674.0, 2.0)
  expect_storm(chosen, 1973.6, 12_356.0)
  expect_warming(chosen, 5.94)
}

test "a level that's left out is listed if it's within the depth, and is never chosen" {
  analysis = analyze_with_gaps(night(), each(25.0, 50.0))
  expect analysis.energies == [0.0, 0.0] and analysis.most_unstable == analysis.surface
  expect analyze_with_gaps(night(), each(0.0, 24.9)).energies == [0.0]
}

test "a sounding whose temperatures give out ends there, so its top is unknown" {
  var levels = day()
  for edit level in levels[6..] { level.temperature = nan }

  surface = analyze_with_gaps(levels).surface
  expect surface.top == :unknown and surface == parcels.lift(day()[..6], 0)
  expect analyze_with_gaps(levels, F64.infinity()).energies
    == analyze(day()[..6], F64.infinity()).energies + [0.0, 0.0, 0.0]
}

test "if only the ground remains, level 1 is missing" {
  levels = from_dewpoints([(1000.0, 31.0, 20.0), (925.0, nan, nan), (850.0, nan, 12.0)])
  expect analyze_with_gaps(levels[..each(1..=3)]) fails Refusal { level: 1, fault: :missing }
  expect analyze_with_gaps([]) fails Refusal { level: 0, fault: :missing }
}

test "a level that's left out still needs a pressure that's in range and in order" {
  bad = day_with(4, each(nan, -999.0), nan, nan)
  expect analyze_with_gaps(bad) fails Refusal { level: 4, fault: :bad_pressure }

  too_low = day_with(4, each(800.0, 810.0), nan, nan)
  expect analyze_with_gaps(too_low) fails Refusal { level: 4, fault: :out_of_order }

  too_high = day_with(4, each(500.0, 490.0), nan, nan)
  expect analyze_with_gaps(too_high) fails Refusal { level: 5, fault: :out_of_order }
}

test "a refusal above a level that's left out goes by the caller's own list" {
  var levels = night()
  levels[3] = Level { pressure: 850.0, temperature: 90.0, humidity: 100.0 }
  expect analyze_with_gaps(levels) fails Refusal { level: 3, fault: :too_much_vapor }
  levels[5].humidity = nan
  expect analyze_with_gaps(levels) fails Refusal { level: 5, fault: :bad_humidity }
}

const depths = [0.0, 40.0, 300.0, F64.infinity()]

test "any sounding gets exactly the answer of the levels that remain" (kind: Kind, seed: u32) {
  for whole in [generate(kind, seed), soundings.flawed(seed, 8)] {
    for depth in depths { expect_as_if_cleaned(with_gaps(whole, seed), depth) }
  }
}

// This tells the levels apart by their pressures, and not by counting gaps.
fn expect_as_if_cleaned(levels: [Level], depth: F64) {
  cleaned = plain.cleaned(levels)
  (found, expected) = (analyze_with_gaps(levels, depth), analyze(cleaned, depth))
  expect found.surface == expected.surface

  chosen = found.most_unstable
  expect Ascent { ..chosen, level: expected.most_unstable.level } == expected.most_unstable
  expect levels[chosen.level].pressure == chosen.start.pressure
  expect not levels[chosen.level].temperature.is_nan()

  within = levels.filter(level => levels[0].pressure - level.pressure <= depth + 1e-9)
  expect found.energies == within.map(level => {
    at = cleaned.find_where(other => other.pressure == level.pressure) else return 0.0
    expected.energies[at]
  })
}

test "a sounding with gaps matches the plain version of the levels that remain" (
  kind: Kind,
  seed: u32,
) {
  levels = with_gaps(generate(kind, seed), seed)
  (cleaned, analysis) = (plain.cleaned(levels), analyze_with_gaps(levels))
  gaps_below = levels[..analysis.most_unstable.level].count(level => level.temperature.is_nan())
  chosen = Ascent { ..analysis.most_unstable, level: analysis.most_unstable.level - gaps_below }
  expect_energy(chosen.energy, plain.energies(cleaned, 300.0).max() else panic("nothing was tried"))
  for ascent in [analysis.surface, chosen] {
    expect_sensible(cleaned, ascent)
    expect_plain(cleaned, cleaned[ascent.level], ascent)
  }
}

test "with no gap, allowing gaps changes no answer and no refusal" (
  kind: Kind,
  seed: u32,
  spoiled: u8,
) {
  var levels = generate(kind, seed)
  for depth in depths {
    expect analyze_with_gaps(levels, depth) == analyze(levels, depth)
  }

  at = spoiled % levels.size
  levels[at] = match seed % 5 {
    0 => Level { ..levels[at], pressure: nan }
    1 => Level { ..levels[at], temperature: -999.0 }
    2 => Level { ..levels[at], humidity: -999.0 }
    3 => Level { ..levels[at], temperature: 100.0, humidity: 100.0 }
    else => levels[(at + 1) % levels.size]
  }

  [:refused(refusal)] = parcels.analyze_all([levels]) else panic("it wasn't spoiled")
  _ = analyze_with_gaps(levels) catch found {
    expect found == refusal
    return
  }

  panic("it was only refused without gaps")
}
