// Runs the built package on more data than the other tests can: a large batch on real threads, and
// every level of a raw balloon sounding.

import parcels
import ../tests/plain
import ../tests/soundings

fn main() {
  check_batch()
  check_long_sounding()
}

fn check_batch() {
  profiles = List.filled_by(5000, seed => soundings.weather(seed, 137))
  for at, outcome in parcels.analyze_all(profiles) {
    analysis = parcels.analyze(profiles[at])
    if outcome != :analyzed(analysis) { panic("profile {at} has another answer in a batch") }
    if at % 250 == 0 {
      check_energies(analysis.energies, plain.energies(profiles[at], 300.0))
    }
  }
}

// Rounding has the most steps to add up over in this one.
fn check_long_sounding() {
  levels = soundings.weather(5, 6000)
  analysis = parcels.analyze(levels, F64.infinity())
  if analysis.energies.size != 6000 { panic("some levels weren't tried") }
  if analysis.most_unstable.energy < 500.0 { panic("this sounding should have a storm") }

  chosen = analysis.most_unstable.level
  check_energies([analysis.surface.energy], plain.energies(levels, 0.0))
  check_energies([analysis.most_unstable.energy], plain.energies(levels[chosen..], 0.0))
}

fn check_energies(found: [F64], expected: [F64]) {
  if found.size != expected.size {
    panic("{found.size} parcels were tried, not {expected.size}")
  }

  for at, energy in expected {
    if not found[at].is_near(energy, 1.0 + 0.0005 * energy) { panic("{found[at]} isn't {energy}") }
  }
}
