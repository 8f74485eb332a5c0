// The gaps in a sounding, which are the temperatures and humidities that are NaNs. The first level
// is the ground and can have none, so its NaNs are left for the usual check to refuse.

part proofs/gaps

import ./ascent { Analysis, Ascent }
import ./profile { Level }
import ./survey { is_best_chosen }

// In hPa. Lower down, a guess at a missing humidity could hide a cap.
const max_dry_pressure = 400.0

// Fills the gaps that are allowed, and keeps each level at its index. A level that's left out gets
// harmless readings, so that only its pressure is checked. Those must never be lifted.
pub fn filled(levels: [Level]) -> List<Level> {
  claim is_filled(levels, result)

  List.filled_by(levels.size, at => {
    level = levels[at]
    if is_left_out(at, level) {
      Level { pressure: level.pressure, temperature: 0.0, humidity: 0.0 }
    } else if at > 0 and level.humidity.is_nan() and level.pressure <= max_dry_pressure {
      Level { ..level, humidity: 0.0 }
    } else {
      level
    }
  })
}

// The indexes of the levels that aren't left out, in order.
pub fn kept(levels: [Level]) -> List<Size> {
  claim are_kept(levels, result)

  var indexes = List<Size>()
  for at, level in levels {
    if not is_left_out(at, level) { indexes.push(at) }
  }

  indexes
}

fn is_left_out(at: Size, level: Level) -> Bool { at > 0 and level.temperature.is_nan() }

// The profile that's lifted.
pub fn remaining(levels: [Level], indexes: [Size]) -> List<Level> {
  proved require every at in indexes { at < levels.size }
  claim is_picked(levels, indexes, result)

  indexes.map(at => levels[at])
}

// Moves each level of an analysis to its index in `kept`, in a list of `tried` energies.
pub fn renumbered(take found: Analysis, kept: [Size], tried: Size) -> Analysis {
  proved require is_best_chosen(found), found.energies.size <= kept.size, kept[0] == 0
  proved require every at in 0..found.energies.size { kept[at] < tried }
  proved require every upper in 0..kept.size {
    every lower in 0..upper { kept[lower] < kept[upper] }
  }

  claim result.energies.size == tried and is_renumbered(found, kept, result)
  claim every level, energy in result.energies { energy == 0.0 or kept.has(level) }
  claim is_best_chosen(result)

  var energies = List.filled(tried, 0.0)
  for at, energy in found.energies {
    invariant every done in 0..at { identical(energies[kept[done]], found.energies[done]) }
    invariant every level in 0..tried {
      energies[level] == 0.0 or any done in 0..at { kept[done] == level }
    }

    energies[kept[at]] = energy
  }

  most_unstable = Ascent { ..found.most_unstable, level: kept[found.most_unstable.level] }
  Analysis { surface: found.surface, most_unstable, energies }
}

// The claims are written in these terms, which repeat the rules so that a slip in one shows.

pub spec fn remains(levels: [Level], at: Int) -> Bool {
  0 <= at < levels.size and (at == 0 or not levels[at].temperature.is_nan())
}

pub spec fn has_no_gap(levels: [Level]) -> Bool {
  every level in levels {
    not level.temperature.is_nan() and not level.humidity.is_nan()
  }
}

pub spec fn is_only_ground(levels: [Level]) -> Bool {
  every at in 1..levels.size { not remains(levels, at) }
}

pub spec fn is_filled(levels: [Level], after: [Level]) -> Bool {
  after.size == levels.size and every at, level in levels {
    identical(
      after[at],
      if not remains(levels, at) {
        Level { pressure: level.pressure, temperature: 0.0, humidity: 0.0 }
      } else if at != 0 and level.pressure <= 400.0 and level.humidity.is_nan() {
        Level { ..level, humidity: 0.0 }
      } else {
        level
      },
    )
  }
}

pub spec fn are_kept(levels: [Level], indexes: [Size]) -> Bool {
  (every at in indexes { remains(levels, at) })
    and (every at in 0..levels.size {
      if remains(levels, at) { indexes.has(at) }
    })
    and every upper in 0..indexes.size {
      every lower in 0..upper { indexes[lower] < indexes[upper] }
    }
}

pub spec fn is_picked(levels: [Level], indexes: [Size], picked: [Level]) -> Bool {
  picked.size == indexes.size
    and every at, index in indexes { index < levels.size and identical(picked[at], levels[index]) }
}

// The two are the same, except that each level of `found` is at its index in `kept`.
pub spec fn is_renumbered(found: Analysis, kept: [Size], moved: Analysis) -> Bool {
  chosen = found.most_unstable
  identical(moved.surface, found.surface)
    and chosen.level < found.energies.size <= kept.size
    and identical(moved.most_unstable, Ascent { ..chosen, level: kept[chosen.level] })
    and every at, energy in found.energies {
      kept[at] < moved.energies.size and identical(moved.energies[kept[at]], energy)
    }
}
