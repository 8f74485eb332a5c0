// Warns of a profile that may hide a storm.

import parcels { Level, Warnings, analyze, analyze_with_gaps }
import ./compare { expect_blocked, expect_energy, expect_storm, lift_air }
import ./soundings { day, from_dewpoints }

const neither = Warnings { ends_low: false, wide_gap: false }
const only_low = Warnings { ends_low: true, wide_gap: false }
const only_gap = Warnings { ends_low: false, wide_gap: true }

fn cool_day() -> List<Level> { [Level.from_dewpoint(1000.0, 27.0, 20.0)] + day()[1..] }

fn day_without_temperatures(missing: [Size]) -> List<Level> {
  var levels = day()
  for at in missing { levels[at].temperature = F64.nan() }
  levels
}

test "a balloon that bursts inside the cap isn't taken for stable air" {
  expect_energy(analyze(cool_day()).surface.energy, 1491.0)

  burst = analyze(cool_day()[..5]).surface
  expect burst.top == :never_free and burst.warming == :nothing_to_release
  expect burst.warnings == only_low
}

test "air with no energy still has a warming, if it's buoyant where the profile ends" {
  levels = from_dewpoints([(1000.0, 30.0, -5.0), (950.0, 27.0, -5.0), (850.0, 14.0, -10.0)])
  surface = analyze(levels).surface
  expect surface.cloud_base is none and surface.energy == 0.0 and surface.top == :unknown
  expect_blocked(surface, [(0.0, 821.0, 19.2)], 1.46)
  expect surface.warnings == only_low
}

test "a profile ends low just when its last pressure is over 300 hPa" {
  expect analyze(day()).surface.warnings == neither

  var levels = copy cool_day()[..7]
  surface = analyze(levels).surface
  expect_energy(surface.energy, 1126.0)
  expect surface.top == :unknown and surface.warnings == neither

  levels[6].pressure = each(300.1, 300.0.nextafter(301.0))
  expect analyze(levels).surface.warnings == only_low
}

test "a sounding whose temperatures give out early ends low" {
  surface = analyze_with_gaps(day_without_temperatures([4, 5, 6, 7, 8])).surface
  expect_energy(surface.energy, 5.0)
  expect surface.warnings == only_low
}

test "missing temperatures that hide a storm are a wide gap" {
  surface = analyze_with_gaps(day_without_temperatures([5, 6, 7])).surface
  expect_storm(surface, 38.4, 3825.0)
  expect surface.warnings == only_gap
}

test "a missing temperature is only warned of if the levels that remain call for it" {
  middle = analyze_with_gaps(day_without_temperatures([4])).surface
  expect_energy(middle.energy, 2336.3)
  expect middle.warnings == only_gap

  high = analyze_with_gaps(day_without_temperatures([7])).surface
  expect_storm(high, 1989.4, 11_250.0)
  expect high.warnings == neither

  cut_short = analyze_with_gaps(day_without_temperatures([7, 8])).surface
  expect_energy(cut_short.energy, 1649.4)
  expect cut_short.top == :unknown and cut_short.warnings == neither
}

test "one thick layer is a wide gap, in every call and wherever the parcel starts" {
  levels = from_dewpoints([
    (1000.0, 30.0, 22.0),
    (900.0, 21.0, 19.0),
    (130.0, -75.0, -85.0),
    (100.0, -75.0, -85.0),
  ])

  analysis = analyze(levels)
  expect analysis.surface.warnings == only_gap and analysis.most_unstable.warnings == only_gap
  expect parcels.analyze_all([day(), levels]) == [:analyzed(analyze(day())), :analyzed(analysis)]
  expect parcels.lift(levels, 3).warnings == only_gap
  expect parcels.lift_mixed(levels) is :lifted(_, ascent) and ascent.warnings == only_gap
  expect parcels.lift_mixed_all([levels]) == [:answered(parcels.lift_mixed(levels))]
  expect lift_air(levels, Level.from_dewpoint(110.0, -70.0, -85.0)).warnings == only_gap
}

test "a profile can have both warnings" {
  levels = from_dewpoints([(1000.0, 30.0, 22.0), (700.0, 10.0, -6.0)])
  expect analyze(levels).surface.warnings == Warnings { ends_low: true, wide_gap: true }
}

test "a gap is wide just when it's over 200 hPa, whatever the rounding of decimals" {
  var levels = day()
  levels[5].pressure = each(499.9, 499.999_999_998)
  expect analyze(levels).surface.warnings == only_gap

  (levels[5].pressure, levels[6].pressure) = (512.2, 312.2)
  expect analyze(levels).surface.warnings == neither
}

// The right answer comes from whole numbers, which have no rounding.
test "a wide gap is told from 200 hPa in any number of decimals, between any two levels" (
  ground: u32,
  count: u8,
  at: u8,
) {
  (per_hpa, extra) = (each(10, 100, 1000, 1_000_000), each(0, 1))
  bottom = 500 * per_hpa + Int(ground) % (700 * per_hpa)
  size = 2 + Int(count)
  levels = List.filled_by(size, level => {
    jump = if level > at % (size - 1) { 200 * per_hpa - 1 + extra } else { 0 }
    Level { pressure: F64(bottom - level - jump) / F64(per_hpa), temperature: 0.0, humidity: 10.0 }
  })

  expect parcels.lift(levels, size - 1).warnings.wide_gap == (extra > 0)
}
