// Runs the built package on more data than the other tests can: large batches on real threads,
// every level of some raw balloon soundings, thousands of airs, and profiles of up to a million
// levels, with gaps and without.

import parallel
import parcels { Level }
import ../tests/plain
import ../tests/soundings

fn main() {
  check_batch()
  check_long_sounding()
  check_balloons()
  check_mixed_batch()
  check_airs(soundings.model(5, 137), 20_000)
  check_airs(soundings.balloon(5), 1000)

  crowded = soundings.weather(5, 1_000_000)
  check_airs(crowded, 16)
  check_mixed_air(crowded)
  check_mixed_blocking(crowded)
  check_warnings(crowded)
  check_gaps(soundings.with_gaps(crowded, 1), 0.01)
  for seed in 0..6 {
    check_gaps(soundings.with_gaps(soundings.balloon(seed), seed), F64.infinity())
  }

  for count in [1000, 10_000, 100_000, 1_000_000] { check_known_areas(count) }
}

fn check_batch() {
  profiles = List.filled_by(7500, seed => {
    if seed % 3 == 0 {
      soundings.model(seed, 50 + seed % 2 * 87)
    } else {
      soundings.weather(seed, 137)
    }
  })

  for at, outcome in parcels.analyze_all(profiles) {
    analysis = parcels.analyze(profiles[at])
    if outcome != :analyzed(analysis) { panic("profile {at} has another answer in a batch") }
    if at % 250 == 0 {
      check_energies(analysis.energies, plain.energies(profiles[at], 300.0))
    }
  }
}

// The plain version is slow on this many levels, so only two parcels are compared with it.
fn check_long_sounding() {
  levels = soundings.weather(5, 6000)
  analysis = parcels.analyze(levels, F64.infinity())
  if analysis.energies.size != 6000 { panic("some levels weren't tried") }
  if analysis.most_unstable.energy < 500.0 { panic("this sounding should have a storm") }

  for level, energy in analysis.energies {
    if parcels.lift(levels, level).energy != energy { panic("level {level} differs when alone") }
  }

  chosen = analysis.most_unstable.level
  check_energies([analysis.surface.energy], plain.energies(levels, 0.0))
  check_energies([analysis.most_unstable.energy], plain.energies(levels[chosen..], 0.0))
}

// An instrument's noise gives these many blocking layers, all the way up to the top.
fn check_balloons() {
  var stormy = 0
  for seed in 0..6 {
    levels = soundings.balloon(seed)
    analysis = parcels.analyze(levels)
    chosen = analysis.most_unstable
    if chosen != parcels.lift(levels, chosen.level) {
      panic("balloon {seed} differs when lifted alone")
    }

    check_energies([chosen.energy], plain.energies(levels[chosen.level..], 0.0))
    stormy += Int(chosen.blocking.size > 1)
  }

  if stormy == 0 { panic("some of these balloons should have a storm") }
}

// Some of these profiles are too shallow, and some are refused.
fn check_mixed_batch() {
  profiles = List.filled_by(7500, seed => {
    var levels = soundings.model(seed, 50 + seed % 2 * 87)
    if seed % 7 == 0 { levels.truncate(5) }
    if seed % 11 == 0 { levels.swap(1, 2) }
    levels
  })

  outcomes = parcels.lift_mixed_all(profiles)
  for at, levels in profiles {
    alone = parcels.MixedOutcome.answered(parcels.lift_mixed(levels) catch refusal {
      if outcomes[at] != :refused(refusal) { panic("profile {at} is only refused alone") }
      continue
    })

    if outcomes[at] != alone { panic("profile {at} has another mixed layer in a batch") }
  }
}

fn check_airs(levels: [Level], count: Size) {
  airs = soundings.airs(levels, 1, count)
  outcomes = parcels.lift_airs(levels, airs)
  if outcomes.count(outcome => outcome is :lifted(_)) != count { panic("some airs weren't lifted") }

  // This step reaches every lane in turn.
  for at in 0..count by 13 {
    alone = parcels.lift_airs(levels, [airs[at]])
    if outcomes[at] != alone[0] { panic("air {at} differs when alone") }
  }
}

fn check_mixed_air(levels: [Level]) {
  :lifted(air, _) = parcels.lift_mixed(levels) else panic("the layer wasn't mixed")
  expected = plain.mixed_air(levels, 100.0)
  if not (air.temperature.is_near(expected.temperature, 0.01)
      and air.humidity.is_near(expected.humidity, 0.05)) {
    panic("{levels.size} levels mix to {air}, not {expected}")
  }
}

fn check_mixed_blocking(levels: [Level]) {
  :lifted(air, found) = parcels.lift_mixed(levels) else panic("the layer wasn't mixed")
  [:lifted(own)] = parcels.lift_airs(levels, [air]) else panic("the mixed air wasn't lifted")
  from = plain.highest_mixed(levels, 100.0)
  above = own.blocking.filter(layer => layer.top.pressure < from)
  if not (0 < above.size < own.blocking.size) { panic("there should be layers on both sides") }
  if found.blocking.map(layer => layer.top) != above.map(layer => layer.top)
      or found.blocking.any(layer => layer.bottom.pressure > from) {
    panic("the mixed air's blocking isn't counted from {from} hPa")
  }
}

// The levels between each two pressures are cut out.
fn check_warnings(levels: [Level]) {
  for (bottom, top, ends_low, wide_gap) in [
    (500.0, 301.0, false, false),
    (501.0, 300.0, false, true),
    (301.0, 0.0, true, false),
  ] {
    cut = levels.filter(level => not (top < level.pressure < bottom))
    if parcels.lift(cut, 0).warnings != parcels.Warnings { ends_low, wide_gap } {
      panic("with no levels from {bottom} to {top} hPa, the warnings are wrong")
    }
  }
}

fn check_gaps(levels: [Level], depth: F64) {
  found = parcels.analyze_with_gaps(levels, depth)
  expected = parcels.analyze(plain.cleaned(levels), depth)
  chosen = parcels.Ascent { ..found.most_unstable, level: expected.most_unstable.level }
  if found.surface != expected.surface or chosen != expected.most_unstable {
    panic("{levels.size} levels with gaps have other ascents once they're cleaned")
  }

  var energies = List<F64>()
  for at, energy in found.energies {
    if not levels[at].temperature.is_nan() {
      energies.push(energy)
    } else if energy != 0.0 or at == found.most_unstable.level {
      panic("level {at} wasn't left out")
    }
  }

  if energies != expected.energies { panic("the levels that remain have other energies") }
}

// A cloud whose buoyancy is the same all the way up has a known energy, or a known inhibition. The
// bound is well inside the tolerance, so that an error that grows with the count shows early.
fn check_known_areas(count: Size) {
  ground = Level { pressure: 1000.0, temperature: 26.0, humidity: 100.0 }
  neutral = parallel.filled_by(count, at => {
    pressure = 1000.0 * 0.15.pow(F64(at) / F64(count - 1))
    cloud = plain.parcel_at(ground).lifted_moist(pressure)
    Level { pressure, temperature: cloud.virtual_temperature() - 273.15, humidity: 0.0 }
  })

  for buoyancy in [0.5, 2.0, 5.0, 8.3, 12.0, -0.5, -8.3] {
    var levels = neutral.map(level => Level { ..level, temperature: level.temperature - buoyancy })
    levels[0] = ground

    // A parcel only has blocking layers if it's free above them.
    levels.push(Level { pressure: 149.9999, temperature: -100.0, humidity: 0.0 })
    ascent = parcels.lift(levels, 0)
    found = ascent.energy - ascent.inhibition()
    area = 287.04 * buoyancy * (1000.0 / 150.0).ln() * (1.0 - 0.5 / F64(count - 1))
    if not found.is_near(area, 0.25) { panic("{count} levels give {found}, not {area}") }
  }
}

fn check_energies(found: [F64], expected: [F64]) {
  if found.size != expected.size {
    panic("{found.size} parcels were tried, not {expected.size}")
  }

  for at, energy in expected {
    if not found[at].is_near(energy, 1.0 + 0.0005 * energy) { panic("{found[at]} isn't {energy}") }
  }
}
