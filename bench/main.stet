// Times the package and the plain version on made-up weather, and checks that they agree.

import parcels { Level }
import ../tests/plain
import ../tests/soundings

fn main() -> u8 {
  // These are the sizes of a forecast model's output, its own levels, and a balloon sounding.
  for (count, size) in [(100_000, 37), (100_000, 137), (2000, 1000)] {
    profiles = List.filled_by(count, seed => soundings.weather(seed, size))
    if not measure(profiles) {
      Log.line("the package disagrees with the plain version")
      return 1
    }
  }

  0
}

// Returns false if an energy is out of tolerance.
fn measure(profiles: [List<Level>]) -> Bool {
  var started = Clock.monotonic(), lifted = 0
  for levels in profiles { lifted += parcels.analyze(levels).energies.size }
  one_core = microseconds_each(started, profiles.size)

  started = Clock.monotonic()
  outcomes = parcels.analyze_all(profiles)
  all_cores = microseconds_each(started, outcomes.size)

  // The plain version is too slow for more than a sample.
  sample = profiles.first_items(max(profiles.size / 2000, 1))
  started = Clock.monotonic()
  expected = sample.map(levels => plain.energies(levels, parcels.usual_depth))
  plain_time = microseconds_each(started, sample.size)

  var worst = 0.0
  for at, energies in expected {
    :analyzed(analysis) = outcomes[at] else return false
    for level, energy in energies {
      if not analysis.energies[level].is_near(energy, 1.0 + 0.0005 * energy) { return false }
      worst = max(worst, (analysis.energies[level] - energy).abs())
    }
  }

  Console.print("{profiles.size} profiles of {profiles[0].size} levels, {lifted} parcels")
  Console.print("  µs a profile: {one_core} on one core, {all_cores} on all, {plain_time} plain")
  Console.print("  largest difference in energy: {worst.to_fixed(3)} J/kg")
  true
}

fn microseconds_each(started: MonotonicTime, count: Size) -> Text {
  ((Clock.monotonic() - started).float_seconds() * 1e6 / F64(count)).to_fixed(2)
}
