// Compares every part of an ascent with the plain version's, on soundings of thousands of levels.

import parcels { Ascent, Level }
import ./compare { expect_least_warming, expect_plain, expect_sensible, lift_air, marginal_points }
import ./plain
import ./soundings

// Among thousands of noisy levels, some are nearly always too close to neutral for the layers to be
// compared. This warms those a little, until this air is clearly blocked there.
fn without_marginal_levels(take levels: List<Level>, air: Level) -> List<Level> {
  for _ in 0..20 {
    marginal = marginal_points(plain.path(levels, plain.parcel_at(air)))
    if marginal.is_empty() { return levels }
    for point in marginal {
      levels[levels.partition_point(level => level.pressure > point.pressure)].temperature += 0.01
    }
  }

  panic("the parcel is still marginal, so its layers wouldn't be compared")
}

fn compared_ascent(sounding: [Level], start: Size) -> Ascent {
  levels = without_marginal_levels(sounding, sounding[start])
  ascent = parcels.lift(levels, start)
  expect_sensible(levels, ascent)
  expect_plain(levels, levels[start], ascent)
  expect_least_warming(levels, levels[start], ascent)
  ascent
}

test "a whole balloon sounding has the plain version's top, layers and warming" {
  set_time_limit(120s)
  levels = soundings.balloon(each(0..24))
  _ = compared_ascent(levels, parcels.analyze(levels).most_unstable.level)
}

test "a storm under dozens of blocking layers matches the plain version, from the ground or above" {
  set_time_limit(120s)
  (seed, start) = each((4, 0), (5, 6), (9, 1))
  ascent = compared_ascent(soundings.balloon(seed), start)
  expect ascent.top is :at(_) and ascent.blocking.size > 24
  expect ascent.warming is :degrees(degrees) and degrees > 0.5
}

test "a balloon that bursts inside the storm matches the plain version" {
  ascent = compared_ascent(soundings.balloon(5)[..each(2000, 2001)], 0)
  expect ascent.top == :unknown and ascent.blocking.size > 12
}

test "a storm that starts over a thousand levels up matches the plain version" {
  set_time_limit(120s)
  ascent = compared_ascent(soundings.weather(5, 6000), each(1100, 1375))
  expect ascent.top is :at(_) and ascent.energy > 100.0
}

test "warmer or cooler air between two of a balloon's levels matches the plain version" {
  set_time_limit(120s)
  sounding = soundings.balloon(each(5, 9))
  air = Level {
    pressure: (sounding[20].pressure + sounding[21].pressure) / 2.0,
    temperature: sounding[20].temperature + each(-0.5, 1.5),
    humidity: sounding[20].humidity,
  }

  levels = without_marginal_levels(sounding, air)
  ascent = lift_air(levels, air)
  expect ascent.level == 20 and ascent.energy > 100.0 and not ascent.blocking.is_empty()
  expect_sensible(levels, ascent)
  expect_plain(levels, air, ascent)
  expect_least_warming(levels, air, ascent)
}
