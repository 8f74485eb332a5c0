// Why the levels that remain are judged just as the whole sounding is.

part of gaps

pub proof fn ground_is_kept(levels: [Level], indexes: [Size]) {
  require are_kept(levels, indexes), levels.size > 0
  claim indexes.size > 0 and indexes[0] == 0
  claim (indexes.size < 2) == is_only_ground(levels)
}

pub proof fn remaining_is_sound(levels: [Level], after: [Level], indexes: [Size], rest: [Level]) {
  require is_filled(levels, after), are_kept(levels, indexes), is_picked(after, indexes, rest)
  require profile.is_sound(after), indexes.size >= 2
  claim profile.is_sound(rest)
  claim every at, level in after {
    if profile.is_too_moist(level) { indexes.has(at) }
  }

  prove every at in 0..after.size {
    if not remains(levels, at) { not profile.is_too_moist(after[at]) }
  } by {
    profile.dry_air_is_never_too_moist(after[at])
  }
}

pub proof fn last_is_highest(levels: [Level], after: [Level], indexes: [Size], rest: [Level]) {
  require is_filled(levels, after), are_kept(levels, indexes), is_picked(after, indexes, rest)
  require profile.is_sound(rest)
  claim (rest[rest.size - 1].pressure > 300.0)
    == every level in levels { level.pressure > 300.0 or level.temperature.is_nan() }
}

proof fn all_are_kept(levels: [Level], indexes: [Size], count: Size) {
  require are_kept(levels, indexes), has_no_gap(levels), count <= levels.size
  claim count <= indexes.size and every at in 0..count { indexes[at] == at }
  decreases count

  if count > 0 { all_are_kept(levels, indexes, count - 1) }
}

pub proof fn nothing_changes(levels: [Level], after: [Level], indexes: [Size], rest: [Level]) {
  require is_filled(levels, after), are_kept(levels, indexes), is_picked(after, indexes, rest)
  require has_no_gap(levels)
  claim identical(after, levels) and identical(rest, levels)
  claim every at, index in indexes { index == at }

  all_are_kept(levels, indexes, levels.size)
}
