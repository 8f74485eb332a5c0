// Lifts a row of airs that needn't be levels of the column, nor have anything to do with each
// other.

import ./ascent { Ascent }
import ./column { Block, Column, is_in_range, levels_are_in_order }
import ./condensation { Solver }
import ./flight
import ./parcel { Parcels }
import ./path
import ./profile { Level, is_sound }
import ./readings { Readings }
import ./rows { Lane, Mask, Row, lanes, larger, smaller }

// A row of airs whose energies have been found.
pub type Flown {
  // The highest level at or under each start.
  pub readonly levels: [Size; lanes],
  block: Block,
  parcels: Parcels,
  energies: Row,
}

pub spec fn Flown.is_in(self, column: Column) -> Bool {
  @parcels.start_from(@block) and every lane in 0..lanes {
    column.has_place(@levels[lane], @block.log_height[lane]) and flight.is_energy(@energies[lane])
  }
}

// Only the `wanted` airs are flown, and the others may hold any numbers.
pub inline fn Flown.new(column: Column, edit solver: Solver, airs: [Level], wanted: Mask) -> Flown {
  proved require 1 <= airs.size <= lanes and is_sound(column.levels) and solver.is_for(column)
  claim solver.is_for(column) and result.is_in(column)
  claim every lane, air in airs {
    is_level_under(column.levels, result.levels[lane], air.pressure)
  }

  var levels: [Size; lanes] = [0; lanes]
  for lane, air in airs { levels[lane] = level_under(column.levels, air.pressure) }

  var block = Block.of_airs(Readings.of(lane => airs[min(lane, airs.size - 1)]))
  block.log_height = in_layers(column, levels, block.log_height)
  parcels = Parcels(block, unrelated: true)
  energies = flight.fly(column, edit solver, 0, block, parcels, wanted)
  Flown { levels, block, parcels, energies }
}

// Unless the pressure is under the profile, the levels up to `chosen` are just those at or under
// it.
pub spec fn is_level_under(levels: [Level], chosen: Int, pressure: F64) -> Bool {
  0 <= chosen < levels.size
    and if pressure <= levels[0].pressure {
      every at, level in levels { (at <= chosen) == (level.pressure >= pressure) }
    }
}

fn level_under(levels: [Level], pressure: F64) -> Size {
  proved require is_sound(levels)
  claim is_level_under(levels, result, pressure)

  found = levels[1..].partition_point(level => level.pressure >= pressure)
  prove if pressure <= levels[0].pressure {
    every back in 0..found + 1 { levels[found - back].pressure >= pressure }
  }

  prove every at in found + 1..levels.size { not (levels[at].pressure >= pressure) }
  found
}

// Rounding mustn't carry a start out of the layer above its level.
inline fn in_layers(column: Column, levels: [Size; lanes], log_height: Row) -> Row {
  proved require every lane in 0..lanes { levels[lane] < column.levels.size }
  claim every lane in 0..lanes { column.has_place(levels[lane], result[lane]) }
  claim is_in_range(result)
  claim every lane in 0..lanes { column.air(0).log_height <= result[lane] }

  var placed = log_height
  for lane in 0..lanes {
    placed[lane] = in_layer(column, levels[lane], log_height[lane])
  }

  placed
}

inline fn in_layer(column: Column, level: Size, log_height: F32) -> F32 {
  proved require level < column.levels.size
  claim column.has_place(level, result)
  claim -200.0 <= column.air(0).log_height <= result <= 200.0

  above = min(level + 1, column.levels.size - 1)
  proof levels_are_in_order(column, 0, level)
  smaller(larger(log_height, column.air(level).log_height), column.air(above).log_height)
}

// `air` has to be the one in this lane.
pub inline fn Flown.describe(
  self,
  column: Column,
  edit solver: Solver,
  lane: Lane,
  air: Level,
  counted_from: Size,
) -> Ascent {
  proved require @is_in(column) and solver.is_for(column) and counted_from < column.levels.size
  claim solver.is_for(column)
  claim result.level == @levels[lane] and identical(result.start.pressure, air.pressure)
  claim 0.0 <= result.energy < F64.infinity() and result.warnings == column.warnings
  claim if counted_from > result.level { path.are_above(column, counted_from, result.blocking) }

  level = @levels[lane]
  parcel = @parcels.in_lane(@block, lane, level, column.surroundings(level, air.pressure))
  path.describe(column, edit solver, air, parcel, F64(@energies[lane]), counted_from)
}
