// The gaps in a sounding, which are the temperatures and humidities that are NaNs. The first level
// is the ground and can have none, so its NaNs are left for the usual check to refuse.

part proofs/gaps

import ./ascent { Analysis, Ascent }
import ./profile { Level, Refusal, is_fair_fault, is_sound }
import ./survey { is_best_chosen }

// In hPa. Lower down, a guess at a missing humidity could hide a cap.
const max_dry_pressure = 400.0

// A sounding whose gaps have been dealt with, and which has no fault but perhaps too much vapor.
pub type Cleaned {
  // As the caller gave it.
  pub readonly sounding: [Level],
  // The levels that remain, which are the profile that's lifted.
  pub readonly levels: List<Level>,
  // The index of each of those in the sounding.
  pub readonly indexes: List<Size>,
}
  claim are_kept(@sounding, @indexes) and is_picked(filled(@sounding), @indexes, @levels)
  claim is_sound(filled(@sounding)) and @levels.size >= 2

pub fn Cleaned.new(sounding: [Level]) -> Cleaned fails Refusal {
  claim succeeds == (is_sound(filled(sounding)) and not is_only_ground(sounding))
  claim if succeeds { identical(result.sounding, sounding) }
  claim if fails Refusal { level, fault } {
    if is_sound(filled(sounding)) {
      level == 1 and fault == :missing
    } else {
      is_fair_fault(filled(sounding), level, fault)
    }
  }

  var levels = List<Level>(), indexes = List<Size>()
  levels.reserve_exact(sounding.size)
  indexes.reserve_exact(sounding.size)
  for at, given in sounding {
    invariant profile.is_sound_below(filled(sounding), at)
    invariant are_kept(sounding[..at], indexes) and is_picked(filled(sounding), indexes, levels)

    if at > 0 and given.temperature.is_nan() {
      // It's left out, but still needs a pressure that's in range and in order.
      if not profile.is_allowed_pressure(given.pressure) {
        fail Refusal { level: at, fault: :bad_pressure }
      }
    } else {
      is_dry = at > 0 and given.humidity.is_nan() and given.pressure <= max_dry_pressure
      level = if is_dry { Level { ..given, humidity: 0.0 } } else { given }
      if level.fault() is some(fault) { fail Refusal { level: at, fault } }
      levels.push(level)
      indexes.push(at)
    }

    profile.check_order(sounding, at)
  }

  if levels.size < 2 { fail Refusal { level: levels.size, fault: :missing } }
  Cleaned { sounding, levels, indexes }
}

// Takes the analysis of the levels that remain, to this depth, and moves each level to its index in
// the sounding.
pub fn Cleaned.renumbered(self, take found: Analysis, depth: F64) -> Analysis {
  proved require depth >= 0.0, is_best_chosen(found)
  proved require profile.is_count_within(@levels, depth, found.energies.size)
  claim profile.is_count_within(@sounding, depth, result.energies.size)
  claim is_renumbered(found, @indexes, result) and is_best_chosen(result)
  claim every level, energy in result.energies { energy == 0.0 or @indexes.has(level) }

  tried = profile.count_within(@sounding, depth)

  // A level is within the depth in both lists or in neither, since they have the same ground.
  proof ground_is_kept(@sounding, @indexes)
  prove every at in 0..@indexes.size { (at < found.energies.size) == (@indexes[at] < tried) }

  var energies = List.filled(tried, 0.0)
  for at, energy in found.energies {
    invariant every done in 0..at { identical(energies[@indexes[done]], found.energies[done]) }
    invariant every level in 0..tried {
      energies[level] == 0.0 or any done in 0..at { @indexes[done] == level }
    }

    energies[@indexes[at]] = energy
  }

  most_unstable = Ascent { ..found.most_unstable, level: @indexes[found.most_unstable.level] }
  Analysis { surface: found.surface, most_unstable, energies }
}

// The claims are written in these terms, which repeat the rules so that a slip in one shows.

pub spec fn remains(sounding: [Level], at: Int) -> Bool {
  0 <= at < sounding.size and (at == 0 or not sounding[at].temperature.is_nan())
}

pub spec fn has_no_gap(sounding: [Level]) -> Bool {
  every level in sounding {
    not level.temperature.is_nan() and not level.humidity.is_nan()
  }
}

pub spec fn is_only_ground(sounding: [Level]) -> Bool {
  every at in 1..sounding.size { not remains(sounding, at) }
}

// A sounding is judged as this profile would be, in which a level that's left out has harmless
// readings. It's never built, so those can't be lifted.
pub spec fn filled(sounding: [Level]) -> [Level] {
  range_list(0, sounding.size).map(at => {
    level = sounding[at]
    if not remains(sounding, at) {
      Level { pressure: level.pressure, temperature: 0.0, humidity: 0.0 }
    } else if at != 0 and level.pressure <= 400.0 and level.humidity.is_nan() {
      Level { ..level, humidity: 0.0 }
    } else {
      level
    }
  })
}

spec fn are_kept(sounding: [Level], indexes: [Size]) -> Bool {
  (every at in indexes { remains(sounding, at) })
    and (every at in 0..sounding.size {
      if remains(sounding, at) { indexes.has(at) }
    })
    and every upper in 0..indexes.size {
      every lower in 0..upper { indexes[lower] < indexes[upper] }
    }
}

spec fn is_picked(levels: [Level], indexes: [Size], picked: [Level]) -> Bool {
  picked.size == indexes.size
    and every at, index in indexes { index < levels.size and identical(picked[at], levels[index]) }
}

// The two are the same, except that each level of `found` is at its index in `indexes`.
pub spec fn is_renumbered(found: Analysis, indexes: [Size], moved: Analysis) -> Bool {
  chosen = found.most_unstable
  identical(moved.surface, found.surface)
    and chosen.level < found.energies.size <= indexes.size
    and identical(moved.most_unstable, Ascent { ..chosen, level: indexes[chosen.level] })
    and every at, energy in found.energies {
      indexes[at] < moved.energies.size and identical(moved.energies[indexes[at]], energy)
    }
}
