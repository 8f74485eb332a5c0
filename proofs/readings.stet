// Why the vector check passes every faulty profile on to the plain one.

part of readings

spec fn Check.has_passed(self) -> Bool {
  every lane in 0..half { @sound[lane] == 1.0 }
}

spec fn passes(level: Level, pressure_below: F64) -> Bool {
  level.pressure < pressure_below
    and -150.0 <= level.temperature <= 100.0
    and 0.0 <= level.humidity <= 100.0
}

spec fn passes_below(levels: [Level], end: Int) -> Bool {
  end <= levels.size and every at in 0..end {
    -150.0 <= levels[at].temperature <= 100.0
      and 0.0 <= levels[at].humidity <= 100.0
      and (at == 0 or levels[at].pressure < levels[at - 1].pressure)
  }
}

proof fn passing_is_sound(levels: [Level]) {
  require levels.size >= 2, passes_below(levels, levels.size)
  require levels[0].pressure <= 1200.0, levels[levels.size - 1].pressure >= 0.001
  claim is_sound(levels)
}
