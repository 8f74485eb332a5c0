// Lifts imaginary air parcels through profiles of the atmosphere, to find which air will rise.

pub module

// One profile that met a panic would lose its whole batch.
must not panic

import parallel
import ./airs { is_fair_outcome, lift_in_rows, lift_mixed_air, starts_at }
import ./ascent
import ./column { Column }
import ./gaps { Cleaned }
import ./mixing
import ./prefetch
import ./profile {
  are_fair_warnings, count_within, is_acceptable, is_count_within, is_fair_refusal,
}
import ./survey { has_honest_top, is_best_chosen, lift_level, survey, was_lifted }

pub type Level = profile.Level
pub type Refusal = profile.Refusal
pub type Fault = profile.Fault
pub type AirFault = profile.AirFault
pub type AirOutcome = airs.AirOutcome
pub type Altitude = ascent.Altitude
pub type Analysis = ascent.Analysis
pub type Ascent = ascent.Ascent
pub type Layer = ascent.Layer
pub type Top = ascent.Top
pub type Warming = ascent.Warming
pub type Warnings = ascent.Warnings

// How far up from the first level a layer reaches, in hPa. For `analyze`, infinity tries every
// level.
pub type Depth = F64 where it >= 0.0

pub const usual_depth: Depth = 300.0
pub const usual_mixed_depth: Depth = 100.0

// Lifts the air of every level within `depth` of the first, to find the most unstable.
pub fn analyze(levels: [Level], depth: Depth = usual_depth) -> Analysis fails Refusal {
  // A profile with no fault is never refused, and any other is refused at its exact level.
  claim succeeds == is_acceptable(levels)
  claim if fails Refusal { level, fault } { is_fair_refusal(levels, level, fault) }

  // The levels that are tried are just those within the depth, to a billionth of a hPa.
  claim if succeeds { is_count_within(levels, depth, result.energies.size) }

  claim if succeeds and Column.new(levels) returns column {
    every level, energy in result.energies { was_lifted(column, level, energy) }
  }

  // The chosen start is the first with the greatest energy, and has the energy that's listed.
  claim if succeeds { is_best_chosen(result) }

  // A parcel that's still buoyant at the last level has an unknown top, and no other does.
  // - This goes by the package's own buoyancy and entropy floors, which are only tested.
  claim if succeeds and Column.new(levels) returns column {
    has_honest_top(column, result.surface) and has_honest_top(column, result.most_unstable)
  }

  claim if succeeds {
    are_fair_warnings(levels, result.surface.warnings)
      and are_fair_warnings(levels, result.most_unstable.warnings)
  }

  claim terminates

  column = Column.new(levels)
  survey(column, count_within(levels, depth))
}

pub type Outcome = analyzed(Analysis) | refused(Refusal)

// Analyzes many profiles on all cores, and returns an outcome for each, in order. A profile that's
// refused doesn't affect the others.
pub fn analyze_all(profiles: [List<Level>], depth: Depth = usual_depth) -> List<Outcome> {
  claim result.size == profiles.size

  // Each outcome is exactly what `analyze` gives for that profile alone, so its claims hold here.
  claim every at, levels in profiles {
    if analyze(levels, depth) returns analysis { identical(result[at], :analyzed(analysis)) }
  }

  claim every at, levels in profiles {
    if analyze(levels, depth) fails refusal { result[at] == :refused(refusal) }
  }

  claim terminates

  parallel.filled_by(profiles.size, at => {
    upcoming = profiles[min(at + 1, profiles.size - 1)]
    column = prefetch.column_of(profiles[at], upcoming) catch refusal { return :refused(refusal) }
    :analyzed(survey(column, count_within(profiles[at], depth)))
  })
}

// Analyzes a sounding in which a NaN marks a missing reading. A level with no temperature is left
// out, and one with no humidity is perfectly dry at 400 hPa or less. The answer and any refusal go
// by the indexes in `levels`.
pub fn analyze_with_gaps(levels: [Level], depth: Depth = usual_depth) -> Analysis fails Refusal {
  // Once its gaps are filled, a sounding is judged as any other, but needs two levels that remain.
  claim succeeds == (is_acceptable(gaps.filled(levels)) and not gaps.is_only_ground(levels))
  claim if fails Refusal { level, fault } {
    if profile.is_sound(gaps.filled(levels)) and gaps.is_only_ground(levels) {
      level == 1 and fault == :missing
    } else {
      is_fair_refusal(gaps.filled(levels), level, fault)
    }
  }

  // No gap hides a pressure that's out of order, and no humidity is guessed where a cap could be.
  claim if succeeds {
    every at in 1..levels.size { levels[at].pressure < levels[at - 1].pressure }
  }

  claim if succeeds {
    every level in levels {
      level.pressure <= 400.0 or level.temperature.is_nan() or 0.0 <= level.humidity <= 100.0
    }
  }

  // The answer is exactly that of the levels that remain, at their indexes in `levels`.
  claim if succeeds {
    Cleaned.new(levels) returns cleaned
      and analyze(cleaned.levels, depth) returns found
      and gaps.is_renumbered(found, cleaned.indexes, result)
  }

  // Every level within the depth is listed. One that's left out has no energy, and is never chosen.
  claim if succeeds { is_count_within(levels, depth, result.energies.size) }

  claim if succeeds {
    every at, energy in result.energies { gaps.remains(levels, at) or energy == 0.0 }
  }

  claim if succeeds {
    is_best_chosen(result) and not levels[result.most_unstable.level].temperature.is_nan()
  }

  // It ends low just when no temperature was measured at 300 hPa or less.
  claim if succeeds {
    result.surface.warnings.ends_low
      == every level in levels { level.pressure > 300.0 or level.temperature.is_nan() }
  }

  // With no gap, it makes no difference that gaps are allowed.
  claim if gaps.has_no_gap(levels) and analyze(levels, depth) returns usual {
    succeeds and identical(result, usual)
  }

  claim if gaps.has_no_gap(levels) and analyze(levels, depth) fails usual {
    fails Refusal { level, fault } and level == usual.level and fault == usual.fault
  }

  claim terminates

  cleaned = Cleaned.new(levels)
  proof if gaps.has_no_gap(levels) { gaps.nothing_changes(cleaned) }
  proof gaps.remaining_is_sound(cleaned)
  proof gaps.last_is_highest(cleaned)
  found = analyze(cleaned.levels, depth) catch refusal {
    fail Refusal { ..refusal, level: cleaned.indexes[refusal.level] }
  }

  cleaned.renumbered(found, depth)
}

// Lifts the air of one level, given by its index in `levels`.
pub fn lift(levels: [Level], level: Size) -> Ascent fails Refusal {
  claim succeeds == (is_acceptable(levels) and level < levels.size)
  claim if fails Refusal { level: at, fault } {
    if is_acceptable(levels) {
      fault == :missing and at == level
    } else {
      is_fair_refusal(levels, at, fault)
    }
  }

  claim if succeeds and Column.new(levels) returns column {
    result.level == level and has_honest_top(column, result)
  }

  claim if succeeds and Column.new(levels) returns column {
    identical(result, lift_level(column, level))
  }

  claim if succeeds { 0.0 <= result.energy < F64.infinity() }
  claim if succeeds { are_fair_warnings(levels, result.warnings) }
  claim terminates

  column = Column.new(levels)
  if level >= levels.size { fail Refusal { level, fault: :missing } }
  lift_level(column, level)
}

// Lifts each of the caller's own `airs` from its own pressure, and returns an outcome for each, in
// order. A bad air doesn't affect the others.
pub fn lift_airs(levels: [Level], airs: [Level]) -> List<AirOutcome> fails Refusal {
  // The airs have no say in whether the call is refused.
  claim succeeds == is_acceptable(levels)
  claim if fails Refusal { level, fault } { is_fair_refusal(levels, level, fault) }

  claim if succeeds {
    result.size == airs.size and every at, air in airs { is_fair_outcome(levels, air, result[at]) }
  }

  // A level's air gets exactly that level's ascent.
  claim if succeeds {
    every at, outcome in result {
      every level, air in levels {
        if identical(airs[at], air) and lift(levels, level) returns found {
          identical(outcome, :lifted(found))
        }
      }
    }
  }

  claim terminates

  column = Column.new(levels)
  outcomes = lift_in_rows(column, airs)
  prove every at, outcome in outcomes {
    every level, air in levels {
      if identical(airs[at], air) { outcome is :lifted(found) and found.level == level }
    }
  }

  outcomes
}

pub type MixedLayer =
  // The layer's mean air, at the first level's pressure, and its ascent.
  | lifted(Level, Ascent)
  // The profile ends under the layer's top.
  | too_shallow
  // The mixed air would be over 100 °C.
  | too_hot

// Mixes the air within `depth` of the first level, and lifts it from there. Its blocking and its
// warming only count from the layer's highest level, since the air under that is what was mixed.
pub fn lift_mixed(levels: [Level], depth: Depth = usual_mixed_depth) -> MixedLayer fails Refusal {
  claim succeeds == is_acceptable(levels)
  claim if fails Refusal { level, fault } { is_fair_refusal(levels, level, fault) }

  // It's only too shallow if the last level is under the layer's top.
  claim if succeeds {
    (result is :too_shallow) == not mixing.reaches_top(levels, levels.size - 1, depth)
  }

  // The air is what `mix` gives, so it comes from its layer alone. It starts at the first level.
  claim if succeeds and mixing.mix(levels, depth) returns mixture {
    match result {
      :lifted(air, found) => identical(mixture, :air(air))
        and air.pressure == levels[0].pressure
        and starts_at(levels, air, found)
      :too_shallow => mixture is :too_shallow
      :too_hot => mixture is :too_hot
    }
  }

  // It's never blocked under any higher level that's in the layer, to a billionth of a hPa.
  claim if succeeds and result is :lifted(_, found) {
    every at in 1..levels.size {
      if levels[at].pressure >= levels[0].pressure - depth - 1e-9 {
        every layer in found.blocking { layer.bottom.pressure <= levels[at].pressure }
      }
    }
  }

  // A depth of 0 gives exactly the first level's air, and its ascent if no other level is that
  // close.
  claim if succeeds and depth == 0.0 and lift(levels, 0) returns surface {
    result is :lifted(air, found)
      and identical(air, levels[0])
      and (levels[1].pressure >= levels[0].pressure - 1e-9 or identical(found, surface))
  }

  claim terminates

  column = Column.new(levels)
  blocking_from = count_within(levels, depth) - 1
  prove if depth == 0.0 { levels[0].pressure - depth == levels[0].pressure }
  prove if depth == 0.0 and levels[1].pressure < levels[0].pressure - 1e-9 { blocking_from == 0 }
  match mixing.mix(levels, depth) {
    :air(air) => :lifted(air, lift_mixed_air(column, air, blocking_from))
    :too_shallow => :too_shallow
    :too_hot => :too_hot
  }
}

pub type MixedOutcome = answered(MixedLayer) | refused(Refusal)

// Lifts the mixed layers of many profiles on all cores, and returns an outcome for each, in order.
// A profile that's refused doesn't affect the others.
pub fn lift_mixed_all(
  profiles: [List<Level>],
  depth: Depth = usual_mixed_depth,
) -> List<MixedOutcome> {
  claim result.size == profiles.size

  // Each outcome is exactly what `lift_mixed` gives for that profile alone.
  claim every at, levels in profiles {
    if lift_mixed(levels, depth) returns layer { identical(result[at], :answered(layer)) }
  }

  claim every at, levels in profiles {
    if lift_mixed(levels, depth) fails refusal { result[at] == :refused(refusal) }
  }

  claim terminates

  parallel.filled_by(profiles.size, at => {
    :answered(lift_mixed(profiles[at], depth) catch refusal { return :refused(refusal) })
  })
}
