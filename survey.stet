// Lifts the air of a column's own levels: the lowest ones together, to find the most unstable, or
// any one by itself.

part proofs/survey

import cpu/simd512
import ./ascent { Analysis, Ascent }
import ./column { Column }
import ./condensation { Solver }
import ./flight
import ./parcel { Parcels, parcel_from }
import ./path { FlownParcel }
import ./rows { Lane, Row, lanes }

// Lifts the air of the first `tried` levels, a block at a time.
pub simd fn survey(column: Column, tried: Size) -> Analysis {
  proved require 1 <= tried <= column.levels.size
  claim result.energies.size == tried and is_best_chosen(result)
  claim every level, energy in result.energies { was_lifted(column, level, energy) }
  claim has_honest_top(column, result.surface) and has_honest_top(column, result.most_unstable)
  claim result.surface.warnings == column.warnings == result.most_unstable.warnings

  simd512.enable()
  var parcels = Parcels(column.blocks[0])
  var solver = Solver.placed_by(column, parcels)
  ground = parcels.at(column.blocks[0], 0)

  var energies = List.filled(tried, 0.0), best = ground, most: F32 = 0.0
  for at in 0..tried.ceil_div(lanes) {
    invariant best.is_in(column) and flight.is_energy(most) and solver.is_for(column)
    invariant energies.size == tried and is_first_greatest(energies, best.level)
    invariant every level in 0..min(at * lanes, tried) {
      was_lifted(column, level, energies[level])
    }

    invariant energies[best.level] == F64(most)
    invariant most == 0.0 and best.level == 0 or best.level < at * lanes
    invariant every level in at * lanes..tried { energies[level] == 0.0 }
    invariant identical(best, parcel_from(column, best.level))
    invariant at > 0 or identical(parcels, Parcels(column.blocks[0]))

    if at > 0 { parcels = Parcels(column.blocks[at]) }
    wanted = flight.hopeful(column, at, parcels) & rows.lanes_of(at, 0, tried)
    if wanted == 0 { continue }

    row = flight.fly(column, edit solver, at * lanes, column.blocks[at], parcels, wanted)
    spec before = energies
    record(edit energies, at, row)
    lane = rows.first_greatest(row)
    proof keeps_the_best(before, energies, best.level, most, at, row, lane)
    if row[lane] > most {
      prove has_bit(wanted, lane)
      (best, most) = (parcels.at(column.blocks[at], at * lanes + lane), row[lane])
    }
  }

  surface = path.describe(column, edit solver, FlownParcel {
    air: column.levels[0],
    parcel: ground,
    energy: energies[0],
  })

  most_unstable = if best.level == 0 {
    surface
  } else {
    path.describe(column, edit solver, FlownParcel {
      air: column.levels[best.level],
      parcel: best,
      energy: F64(most),
    })
  }

  Analysis { surface, most_unstable, energies }
}

inline fn record(edit energies: [F64], at: Size, row: Row) {
  proved require at * lanes <= energies.size
  claim is_recorded(old energies, energies, at, row)

  for lane, edit energy in energies[at * lanes..min(at * lanes + lanes, energies.size)] {
    energy = F64(row[lane])
  }
}

pub simd fn lift_level(column: Column, level: Size) -> Ascent {
  proved require level < column.levels.size
  claim 0.0 <= result.energy < F64.infinity() and result.warnings == column.warnings
  claim result.level == level and has_honest_top(column, result)
  claim identical(result.start.pressure, column.levels[level].pressure)

  simd512.enable()
  var solver = Solver(column)
  flown = fly_level(column, edit solver, level)
  path.describe(column, edit solver, flown)
}

// Flies one level's air alone, in its own lane of its block.
pub inline fn fly_level(column: Column, edit solver: Solver, level: Size) -> FlownParcel {
  proved require level < column.levels.size and solver.is_for(column)

  at = level / lanes
  parcels = Parcels(column.blocks[at])
  wanted = flight.hopeful(column, at, parcels) & rows.lanes_of(at, level, level + 1)
  row = flight.fly(column, edit solver, at * lanes, column.blocks[at], parcels, wanted)
  FlownParcel {
    air: column.levels[level],
    parcel: parcels.at(column.blocks[at], level),
    energy: F64(row[level % lanes]),
  }
}

// The claims are written in these terms.

pub spec fn is_best_chosen(analysis: Analysis) -> Bool {
  (surface, chosen, energies) = (analysis.surface, analysis.most_unstable, analysis.energies)
  is_first_greatest(energies, chosen.level)
    and chosen.energy == energies[chosen.level]
    and surface.level == 0
    and surface.energy == energies[0]
}

// A NaN, an infinity or a negative energy anywhere in the list would make this false.
spec fn is_first_greatest(energies: [F64], chosen: Int) -> Bool {
  0 <= chosen < energies.size
    and energies[chosen] < F64.infinity()
    and every level, energy in energies {
      0.0 <= energy <= energies[chosen] and (level >= chosen or energy < energies[chosen])
    }
}

pub spec fn has_honest_top(column: Column, found: Ascent) -> Bool {
  found.level < column.levels.size
    and path.is_honest_top(column, parcel_from(column, found.level), found.top)
}

// The energy is from that level's own lane of a flight, or is 0 if `hopeful` ruled the parcel out.
pub spec fn was_lifted(column: Column, level: Size, energy: F64) -> Bool {
  (at, lane) = (level / lanes, level % lanes)
  at < column.blocks.size
    and if has_bit(flight.hopeful(column, at, Parcels(column.blocks[at])), lane) {
      any flight.fly(_, _, _, block, flown, wanted) returned row {
        identical(block, column.blocks[at])
          and identical(flown, Parcels(column.blocks[at]))
          and has_bit(wanted, lane)
          and energy == F64(row[lane])
      }
    } else {
      energy == 0.0
    }
}
