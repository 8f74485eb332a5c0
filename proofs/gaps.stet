// Why the levels that remain are judged just as the whole sounding is.

part of gaps

proof fn ground_is_kept(sounding: [Level], indexes: [Size]) {
  require are_kept(sounding, indexes), sounding.size > 0
  claim indexes.size > 0 and indexes[0] == 0
  claim (indexes.size < 2) == is_only_ground(sounding)
}

pub proof fn remaining_is_sound(cleaned: Cleaned) {
  claim is_sound(cleaned.levels)
  claim every at, level in filled(cleaned.sounding) {
    if profile.is_too_moist(level) { cleaned.indexes.has(at) }
  }

  prove every at, level in filled(cleaned.sounding) {
    if not remains(cleaned.sounding, at) { not profile.is_too_moist(level) }
  } by {
    profile.dry_air_is_never_too_moist(level)
  }
}

pub proof fn last_is_highest(cleaned: Cleaned) {
  require is_sound(cleaned.levels)
  claim (cleaned.levels[cleaned.levels.size - 1].pressure > 300.0)
    == every level in cleaned.sounding { level.pressure > 300.0 or level.temperature.is_nan() }
}

proof fn all_are_kept(cleaned: Cleaned, count: Size) {
  require has_no_gap(cleaned.sounding), count <= cleaned.sounding.size
  claim count <= cleaned.indexes.size and every at in 0..count { cleaned.indexes[at] == at }
  decreases count

  if count > 0 { all_are_kept(cleaned, count - 1) }
}

pub proof fn nothing_changes(cleaned: Cleaned) {
  require has_no_gap(cleaned.sounding)
  claim identical(cleaned.levels, cleaned.sounding)
  claim every at, index in cleaned.indexes { index == at }

  all_are_kept(cleaned, cleaned.sounding.size)
}
