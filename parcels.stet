// Lifts imaginary air parcels through profiles of the atmosphere, to find which air will rise.

pub module

// One profile that met a panic would lose its whole batch.
must not panic

import parallel
import cpu/simd512
import ./ascent
import ./column { Column }
import ./condensation { Solver }
import ./flight
import ./parcel { Parcels, parcel_from }
import ./path
import ./profile { is_acceptable, is_fair_refusal }
import ./rows { lanes, mask_of }

pub type Level = profile.Level
pub type Refusal = profile.Refusal
pub type Fault = profile.Fault
pub type Altitude = ascent.Altitude
pub type Ascent = ascent.Ascent
pub type Layer = ascent.Layer
pub type Top = ascent.Top
pub type Warming = ascent.Warming

// How far above the first level a parcel may start, in hPa. Infinity tries every level.
pub type Depth = F64 where it >= 0.0

pub const usual_depth: Depth = 300.0

pub data Analysis {
  // The parcel from the first level.
  surface: Ascent,
  // The parcel with the most energy. Of several that tie, it's the lowest.
  most_unstable: Ascent,
  // The energy of each parcel that was tried, in J/kg, by the level that it starts from.
  energies: List<F64>,
}

// Lifts the air of every level within `depth` of the first, to find the most unstable.
pub fn analyze(levels: [Level], depth: Depth = usual_depth) -> Analysis fails Refusal {
  claim succeeds == is_acceptable(levels)
  claim if fails Refusal { level, fault } { is_fair_refusal(levels, level, fault) }
  claim if succeeds and Column.new(levels) returns air {
    has_honest_top(air, result.surface) and has_honest_top(air, result.most_unstable)
  }

  tested claim if succeeds {
    is_first_greatest(result.energies, result.most_unstable.level)
  }

  tested claim if succeeds {
    identical(result.most_unstable.energy, result.energies[result.most_unstable.level])
  }

  claim terminates

  column = Column.new(levels)
  survey(column, count_within(levels, depth))
}

// Analyzes a profile, and meanwhile fetches the start of the next one into the cache. That's done
// in two halves, since asking for all of it at once would stall the processor.
fn analyze_before(levels: [Level], depth: Depth, upcoming: [Level]) -> Analysis fails Refusal {
  claim same as analyze

  half = min(upcoming.size, most_to_fetch) / 2
  fetch(upcoming[..half])
  column = Column.new(levels)
  fetch(upcoming[half..2 * half])
  survey(column, count_within(levels, depth))
}

// The processor fetches the rest of a longer profile by itself.
const most_to_fetch = 256

// Every third level is enough to touch each line of the cache.
fn fetch(levels: [Level]) {
  for at in 0..levels.size by 3 { levels.prefetch(at) }
}

// Lifts the air of the first `tried` levels, a block at a time.
simd fn survey(column: Column, tried: Size) -> Analysis {
  proved require 1 <= tried <= column.levels.size
  claim has_honest_top(column, result.surface) and has_honest_top(column, result.most_unstable)

  simd512.enable()
  var parcels = Parcels(column.blocks[0])
  var solver = Solver(column.blocks[0], parcels.entropy)
  ground = parcels.at(column.blocks[0], 0)

  var energies = List.filled(tried, 0.0), best = ground, most: F32 = 0.0
  for at in 0..tried.ceil_div(lanes) {
    invariant best.is_in(column) and most >= 0.0 and solver.is_for(column)
    invariant identical(best, parcel_from(column, best.level))
    invariant at > 0 or identical(parcels, Parcels(column.blocks[0]))

    if at > 0 { parcels = Parcels(column.blocks[at]) }
    wanted = flight.hopeful(column, at, parcels) & rows.lanes_of(at, 0, tried)
    if wanted == 0 { continue }

    row = flight.fly(column, edit solver, at, parcels, wanted)
    for lane, edit energy in energies[at * lanes..min(at * lanes + lanes, tried)] {
      energy = F64(row[lane])
    }

    greatest = rows.greatest(row)
    if greatest > most {
      lane = rows.first_lane(mask_of(lane => row[lane] == greatest))
      (best, most) = (parcels.at(column.blocks[at], at * lanes + lane), greatest)
    }
  }

  surface = path.describe(column, edit solver, ground, energies[0])
  most_unstable = if best.level == 0 {
    surface
  } else {
    path.describe(column, edit solver, best, F64(most))
  }

  Analysis { surface, most_unstable, energies }
}

pub type Outcome = analyzed(Analysis) | refused(Refusal)

// Analyzes many profiles on all cores, and returns an outcome for each, in order. A profile that's
// refused doesn't affect the others.
pub fn analyze_all(profiles: [List<Level>], depth: Depth = usual_depth) -> List<Outcome> {
  claim result.size == profiles.size

  // Each outcome is exactly what `analyze` gives for that profile alone, so its claims hold here.
  claim every at, levels in profiles {
    if analyze(levels, depth) returns analysis { identical(result[at], :analyzed(analysis)) }
  }

  claim every at, levels in profiles {
    if analyze(levels, depth) fails refusal { result[at] == :refused(refusal) }
  }

  claim terminates

  parallel.filled_by(profiles.size, at => {
    upcoming = profiles[min(at + 1, profiles.size - 1)]
    :analyzed(analyze_before(profiles[at], depth, upcoming) catch refusal {
      return :refused(refusal)
    })
  })
}

fn count_within(levels: [Level], depth: Depth) -> Size {
  proved require levels.size > 0
  claim 1 <= result <= levels.size

  lowest = levels[0].pressure - depth
  1 + levels[1..].partition_point(level => level.pressure >= lowest)
}

// Lifts the air of one level, given by its index in `levels`.
pub fn lift(levels: [Level], level: Size) -> Ascent fails Refusal {
  claim succeeds == (is_acceptable(levels) and level < levels.size)
  claim if fails Refusal { level: at, fault } {
    if is_acceptable(levels) {
      fault == :missing and at == level
    } else {
      is_fair_refusal(levels, at, fault)
    }
  }

  claim if succeeds and Column.new(levels) returns air {
    result.level == level and has_honest_top(air, result)
  }

  claim terminates

  column = Column.new(levels)
  if level >= levels.size { fail Refusal { level, fault: :missing } }
  lift_alone(column, level)
}

simd fn lift_alone(column: Column, level: Size) -> Ascent {
  proved require level < column.levels.size
  claim result.level == level and has_honest_top(column, result)

  simd512.enable()
  var solver = Solver(column.blocks[0], Parcels(column.blocks[0]).entropy)
  at = level / lanes
  parcels = Parcels(column.blocks[at])
  wanted = flight.hopeful(column, at, parcels) & rows.lanes_of(at, level, level + 1)
  energy = flight.fly(column, edit solver, at, parcels, wanted)[level % lanes]
  path.describe(column, edit solver, parcels.at(column.blocks[at], level), F64(energy))
}

spec fn is_first_greatest(energies: [F64], chosen: Int) -> Bool {
  0 <= chosen < energies.size and every level, energy in energies {
    not (energy > energies[chosen]) and (level >= chosen or energy != energies[chosen])
  }
}

spec fn has_honest_top(column: Column, found: Ascent) -> Bool {
  found.level < column.levels.size
    and path.is_honest_top(column, parcel_from(column, found.level), found.top)
}
