// Lifts a row of airs that needn't be levels of the column, nor have anything to do with each
// other.

import ./ascent { Ascent }
import ./column { Block, Column }
import ./condensation { Solver }
import ./flight
import ./parcel { Parcels }
import ./path
import ./profile { Level }
import ./readings { Readings }
import ./rows { Lane, Mask, Row, lanes, larger, smaller }

// A row of airs whose energies have been found.
pub type Flown {
  // The highest level at or under each start.
  pub readonly levels: [Size; lanes],
  block: Block,
  parcels: Parcels,
  energies: Row,
}

// Only the `wanted` airs are flown, and the others may hold any numbers.
pub inline fn Flown.new(column: Column, edit solver: Solver, airs: [Level], wanted: Mask) -> Flown {
  proved require 1 <= airs.size <= lanes and solver.is_for(column)
  claim solver.is_for(column)

  var block = Block.of_airs(Readings.of(lane => airs[min(lane, airs.size - 1)]))
  var levels: [Size; lanes] = [0; lanes]
  for lane, air in airs {
    levels[lane] = column.levels[1..].partition_point(level => level.pressure >= air.pressure)
  }

  // Rounding mustn't carry a start out of its layer.
  for lane, level in levels {
    bottom = column.air(level).log_height
    top = column.air(min(level + 1, column.levels.size - 1)).log_height
    block.log_height[lane] = smaller(larger(block.log_height[lane], bottom), top)
  }

  parcels = Parcels(block, unrelated: true)
  energies = flight.fly(column, edit solver, 0, block, parcels, wanted)
  Flown { levels, block, parcels, energies }
}

// `air` has to be the one in this lane.
pub inline fn Flown.describe(
  self,
  column: Column,
  edit solver: Solver,
  lane: Lane,
  air: Level,
) -> Ascent {
  level = @levels[lane]
  parcel = @parcels.in_lane(@block, lane, level, column.surroundings(level, air.pressure))
  path.describe(column, edit solver, air, parcel, F64(@energies[lane]))
}
