// Times a forecast office's run: two model grids for each of 12 hours, and then 200 balloon
// soundings. Making the weather isn't timed, but reading and dropping the answers is.

import parallel
import parcels { Analysis, Level }
import ../tests/soundings

const hours = 12

fn main() {
  total = time_grid(200_000, 50) + time_grid(50_000, 137) + time_soundings(200)
  Console.print("in all: {total.ms()} ms")
}

fn time_grid(count: Size, size: Size) -> Duration {
  var grid = parallel.filled_by(count, seed => soundings.model(seed, size))
  var spent = 0s, in_calls = 0s, tally = Tally {}
  for _ in 0..hours {
    started = Clock.monotonic()
    outcomes = parcels.analyze_all(grid)
    in_calls += Clock.monotonic() - started
    for outcome in take outcomes {
      :analyzed(analysis) = outcome else panic("a profile was refused")
      tally.add(analysis)
    }

    spent += Clock.monotonic() - started
    grid.parallel_each((_, edit levels) => warm_the_ground(edit levels))
  }

  Console.print("{hours} grids of {count} by {size}: {spent.ms()} ms, {in_calls.ms()} in the calls")
  Console.print("  {tally}")
  spent
}

fn warm_the_ground(edit levels: [Level]) {
  ground = levels[0].pressure
  for edit level in levels {
    level.temperature += 0.001 * max(level.pressure - ground + 80.0, 0.0)
  }
}

fn time_soundings(count: Size) -> Duration {
  balloons = parallel.filled_by(count, soundings.balloon)
  var tally = Tally {}
  started = Clock.monotonic()
  for levels in balloons {
    tally.add(parcels.analyze(levels) catch _ { panic("it was refused") })
  }

  spent = Clock.monotonic() - started
  Console.print("{count} soundings: {spent.ms()} ms")
  Console.print("  {tally}")
  spent
}

// A summary of the most unstable parcels, for comparing two builds.
data Tally { profiles: Int = 0, stormy: Int = 0, capped: Int = 0, energy: F64 = 0.0 }

fn Tally.add(edit self, analysis: Analysis) {
  @profiles += 1
  @stormy += Int(analysis.most_unstable.energy > 0.0)
  @capped += Int(not analysis.most_unstable.blocking.is_empty())
  @energy += analysis.most_unstable.energy
}

Tally is Shown {
  fn text(self) -> Text {
    mean = (@energy / F64(@stormy)).to_fixed(1)
    "{100 * @stormy / @profiles}% stormy with {mean} J/kg, {100 * @capped / @profiles}% capped"
  }
}
