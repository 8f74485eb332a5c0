// Times air of the caller's own, in one call and in a call for each, and then the mixed layer.

import parallel
import parcels { Level }
import random
import ../tests/soundings

fn main() {
  for levels in [soundings.day(), soundings.model(5, 137), soundings.balloon(5)] {
    time_airs(levels, forecasts(levels[0], 10_000))
  }

  time_mixed_layers(200_000, 50)
  time_mixed_layers(50_000, 137)
}

// Air near the ground that's up to 8 °C warmer or cooler than it, and from dry to humid.
fn forecasts(ground: Level, count: Size) -> List<Level> {
  var rng = random.new(1)
  List.filled_by(count, _ => Level {
    pressure: ground.pressure - 20.0 * rng.float(),
    temperature: ground.temperature - 8.0 + 16.0 * rng.float(),
    humidity: 30.0 + 60.0 * rng.float(),
  })
}

fn time_airs(levels: [Level], airs: [Level]) {
  together = best_time(() => parcels.lift_airs(levels, airs).size)
  apart = best_time(() => airs.sum(air => parcels.lift_airs(levels, [air]).size))
  Console.print("{airs.size} airs, {levels.size} levels: {together} in one call, {apart} apart")
}

fn time_mixed_layers(count: Size, size: Size) {
  grid = parallel.filled_by(count, seed => soundings.model(seed, size))
  spent = best_time(() => parcels.lift_mixed_all(grid).size)
  Console.print("{count} mixed layers, {size} levels: {spent}")
}

// The best of five runs. `work` returns how many answers it got.
fn best_time(work: fn() -> Int fails parcels.Refusal) -> Text {
  var best = F64.infinity()
  for _ in 0..5 {
    started = Clock.monotonic()
    if work() == 0 { panic("there were no answers") }
    best = min(best, (Clock.monotonic() - started).float_seconds())
  }

  "{(1000.0 * best).to_fixed(1)} ms"
}
