// Lifts imaginary air parcels through profiles of the atmosphere, to find which air will rise.

pub module

import parallel
import cpu/simd512
import ./ascent
import ./column { Column }
import ./flight { Flight, Parcels, fly }
import ./rows { lanes }
import ./path
import ./profile { is_fair_refusal, is_sound }

pub type Level = profile.Level
pub type Refusal = profile.Refusal
pub type Fault = profile.Fault
pub type Altitude = ascent.Altitude
pub type Ascent = ascent.Ascent
pub type Layer = ascent.Layer
pub type Top = ascent.Top
pub type Warming = ascent.Warming

// How far above the first level a parcel may start, in hPa. Infinity tries every level.
pub type Depth = F64 where it >= 0.0

pub const usual_depth: Depth = 300.0

pub data Analysis {
  // The parcel from the first level.
  surface: Ascent,
  // The parcel with the most energy. Of several that tie, it's the lowest.
  most_unstable: Ascent,
  // The energy of each parcel that was tried, in J/kg, by the level that it starts from.
  energies: List<F64>,
}

// Lifts the air of every level within `depth` of the first, to find the most unstable.
pub fn analyze(levels: [Level], depth: Depth = usual_depth) -> Analysis fails Refusal {
  tested claim if succeeds { is_sound(levels) }
  tested claim if fails Refusal { level, fault } { is_fair_refusal(levels, level, fault) }
  claim if succeeds {
    is_first_greatest(result.energies, result.most_unstable.level)
  }

  claim if succeeds {
    identical(result.most_unstable.energy, result.energies[result.most_unstable.level])
  }

  column = Column.new(levels)
  tried = count_within(levels, depth)
  var best = fly_row(column, 0, tried), chosen: Size = 0, energies = List<F64>()
  surface = path.describe(column, best, 0)
  record(best, tried, edit energies, edit chosen)

  // Only the best flight is kept, since all of them would take memory by the square of the levels.
  while energies.size < tried {
    invariant best.first <= chosen < best.first + lanes

    flight = fly_row(column, energies.size, tried)
    record(flight, tried, edit energies, edit chosen)
    if chosen >= flight.first { best = flight }
  }

  most_unstable = if chosen == 0 { surface } else { path.describe(column, best, chosen) }
  Analysis { surface, most_unstable, energies }
}

pub type Outcome = analyzed(Analysis) | refused(Refusal)

// Analyzes many profiles on all cores, and returns an outcome for each, in order. A profile that's
// refused doesn't affect the others.
pub fn analyze_all(profiles: [List<Level>], depth: Depth = usual_depth) -> List<Outcome> {
  claim result.size == profiles.size

  parallel.map(profiles, levels => outcome_of(levels, depth))
}

fn outcome_of(levels: [Level], depth: Depth) -> Outcome {
  :analyzed(analyze(levels, depth) catch refusal { return :refused(refusal) })
}

fn count_within(levels: [Level], depth: Depth) -> Size {
  lowest = levels[0].pressure - depth
  1 + (levels[1..].find_where(level => level.pressure < lowest) else levels.size - 1)
}

// Lifts the air of as many levels in `first..end` as there are lanes.
simd fn fly_row(column: Column, first: Size, end: Size) -> Flight {
  simd512.enable()
  fly(column, Parcels.from_levels(column, first, end - 1), first, column.levels.size - 1)
}

// Adds a flight's energies to those of the levels below it, and keeps `chosen` at the greatest.
fn record(flight: Flight, tried: Size, edit energies: List<F64>, edit chosen: Size) {
  proved require energies.size == flight.first < tried
  proved require if energies.is_empty() { chosen == 0 } else { is_first_greatest(energies, chosen) }
  claim energies.size == min(flight.first + lanes, tried)
  claim identical(energies[..flight.first], old energies)
  claim every level in flight.first..energies.size {
    identical(energies[level], F64(flight.energy[level - flight.first]))
  }

  claim is_first_greatest(energies, chosen) and (chosen == old chosen or chosen >= flight.first)

  for level in flight.first..min(flight.first + lanes, tried) {
    invariant if level == 0 { chosen == 0 } else { is_first_greatest(energies, chosen) }

    energies.push(F64(flight.energy[level - flight.first]))
    if energies[level] > energies[chosen] { chosen = level }
  }
}

// Lifts the air of one level, given by its index in `levels`.
pub fn lift(levels: [Level], level: Size) -> Ascent fails Refusal {
  tested claim if succeeds { is_sound(levels) }
  tested claim if fails Refusal { level: at, fault } {
    is_fair_refusal(levels, at, fault)
      or (fault == :missing and at == level and level >= levels.size)
  }

  column = Column.new(levels)
  if level >= levels.size { fail Refusal { level, fault: :missing } }
  path.describe(column, fly_row(column, level, level + 1), level)
}

spec fn is_first_greatest(energies: [F64], chosen: Int) -> Bool {
  0 <= chosen < energies.size and every level, energy in energies {
    not (energy > energies[chosen]) and (level >= chosen or energy != energies[chosen])
  }
}
