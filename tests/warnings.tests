// Warns of a profile that may hide a storm.

import parcels { Level, analyze, analyze_with_gaps }
import ./compare { expect_energy }
import ./soundings { day }

fn cool_day() -> List<Level> { [Level.from_dewpoint(1000.0, 27.0, 20.0)] + day()[1..] }

fn day_without_temperatures(missing: [Size]) -> List<Level> {
  var levels = day()
  for at in missing { levels[at].temperature = F64.nan() }
  levels
}

test "a balloon that bursts inside the cap isn't taken for stable air" {
  expect_energy(analyze(cool_day()).surface.energy, 1491.0)

  burst = analyze(cool_day()[..5]).surface
  expect burst.top == :never_free and burst.warming == :nothing_to_release
  expect burst.warnings.ends_low
}

test "a profile ends low just when its last pressure is over 300 hPa" {
  expect not analyze(day()).surface.warnings.ends_low

  var levels = copy cool_day()[..7]
  surface = analyze(levels).surface
  expect_energy(surface.energy, 1126.0)
  expect surface.top == :unknown and not surface.warnings.ends_low

  levels[6].pressure = each(300.1, 300.0.nextafter(301.0))
  expect analyze(levels).surface.warnings.ends_low
}

test "a sounding whose temperatures give out early ends low" {
  surface = analyze_with_gaps(day_without_temperatures([4, 5, 6, 7, 8])).surface
  expect_energy(surface.energy, 5.0)
  expect surface.warnings.ends_low
}
