// Lifts airs that needn't be levels of the column, nor have anything to do with each other. They're
// the caller's own, or the mixed layer's.

import cpu/simd512
import ./ascent { Ascent }
import ./column { Block, Column, is_in_range, levels_are_in_order }
import ./condensation { Solver }
import ./flight
import ./parcel { Parcels }
import ./path { FlownParcel }
import ./profile { AirFault, Level, are_fair_warnings, is_level_under, is_sound }
import ./readings { Readings }
import ./rows { Lane, Mask, Row, lanes, larger, smaller }
import ./survey { fly_level, lift_level }

pub type AirOutcome = lifted(Ascent) | bad_air(AirFault)

// Lifts the caller's own airs, a row at a time.
pub simd fn lift_in_rows(column: Column, airs: [Level]) -> List<AirOutcome> {
  proved require is_sound(column.levels), are_fair_warnings(column.levels, column.warnings)
  claim result.size == airs.size
  claim every at, air in airs { is_fair_outcome(column.levels, air, result[at]) }
  claim every at, air in airs {
    if result[at] is :lifted(found) { is_as_its_level(column, air, found) }
  }

  simd512.enable()
  var solver = Solver(column)
  var outcomes = List<AirOutcome>()
  outcomes.reserve_exact(airs.size)
  for at in 0..airs.size.ceil_div(lanes) {
    invariant solver.is_for(column) and outcomes.size == min(at * lanes, airs.size)
    invariant are_answers(column, airs, outcomes)

    run = airs[at * lanes..min(at * lanes + lanes, airs.size)]
    var faults: [AirFault?; lanes] = [none; lanes]
    for lane, air in run { faults[lane] = profile.air_fault(column.levels, air) }

    wanted = rows.mask_of(lane => lane < run.size and faults[lane] is none)
    row = FlownRow(column, edit solver, run, wanted)
    for lane, air in run {
      outcomes.push(match faults[lane] {
        some(fault) => :bad_air(fault)
        none => :lifted(ascent_of(column, edit solver, row, lane, air))
      })
    }
  }

  outcomes
}

// The last bits of a level's ascent depend on the levels in its block, as Parcels.new explains. So
// air that's the same as a level is lifted as that level.
inline fn ascent_of(
  column: Column,
  edit solver: Solver,
  row: FlownRow,
  lane: Lane,
  air: Level,
) -> Ascent {
  proved require row.is_in(column) and solver.is_for(column)
  claim solver.is_for(column) and result.level == row.levels[lane]
  claim result.warnings == column.warnings
  claim if not air.pressure.is_nan() { result.start.pressure == air.pressure }
  claim 0.0 <= result.energy < F64.infinity()
  claim is_as_its_level(column, air, result)

  level = row.levels[lane]
  if air == column.levels[level] { return lift_level(column, level) }
  path.describe(column, edit solver, row.in_lane(column, lane, air))
}

// Lifts air from the first level, and only counts its blocking from the level `blocking_from`.
pub simd fn lift_mixed_air(column: Column, air: Level, blocking_from: Size) -> Ascent {
  proved require air.pressure == column.levels[0].pressure and blocking_from < column.levels.size
  proved require is_sound(column.levels), are_fair_warnings(column.levels, column.warnings)
  claim starts_at(column.levels, air, result)
  claim if blocking_from == 0 { is_as_its_level(column, air, result) }
  claim if blocking_from > 0 { path.are_above(column, blocking_from, result.blocking) }

  simd512.enable()
  var solver = Solver(column)

  // As in ascent_of, air that's the same as the level is flown as that level.
  var flown = if air == column.levels[0] {
    fly_level(column, edit solver, 0)
  } else {
    FlownRow(column, edit solver, [air], 1).in_lane(column, 0, air)
  }

  flown.parcel.count_blocking_from(column, blocking_from)
  path.describe(column, edit solver, flown)
}

// A row of airs whose energies have been found.
type FlownRow {
  // The highest level at or under each start.
  levels: [Size; lanes],
  block: Block,
  parcels: Parcels,
  energies: Row,
}

spec fn FlownRow.is_in(self, column: Column) -> Bool {
  @parcels.start_from(@block) and every lane in 0..lanes {
    column.has_place(@levels[lane], @block.log_height[lane]) and flight.is_energy(@energies[lane])
  }
}

// Only the `wanted` airs are flown, and the others may hold any numbers.
inline fn FlownRow.new(
  column: Column,
  edit solver: Solver,
  airs: [Level],
  wanted: Mask,
) -> FlownRow {
  proved require 1 <= airs.size <= lanes and is_sound(column.levels) and solver.is_for(column)
  claim solver.is_for(column) and result.is_in(column)
  claim every lane, air in airs {
    is_level_under(column.levels, result.levels[lane], air.pressure)
  }

  var levels: [Size; lanes] = [0; lanes]
  for lane, air in airs {
    levels[lane] = profile.level_under_pressure(column.levels, air.pressure)
  }

  var block = Block.of_airs(Readings.of(lane => airs[min(lane, airs.size - 1)]))
  block.log_height = in_layers(column, levels, block.log_height)
  parcels = Parcels(block, unrelated: true)
  energies = flight.fly(column, edit solver, 0, block, parcels, wanted)
  FlownRow { levels, block, parcels, energies }
}

// Rounding mustn't carry a start out of the layer above its level.
inline fn in_layers(column: Column, levels: [Size; lanes], log_height: Row) -> Row {
  proved require every lane in 0..lanes { levels[lane] < column.levels.size }
  claim every lane in 0..lanes { column.has_place(levels[lane], result[lane]) }
  claim is_in_range(result)
  claim every lane in 0..lanes { column.air(0).log_height <= result[lane] }

  var placed = log_height
  for lane in 0..lanes {
    placed[lane] = in_layer(column, levels[lane], log_height[lane])
  }

  placed
}

inline fn in_layer(column: Column, level: Size, log_height: F32) -> F32 {
  proved require level < column.levels.size
  claim column.has_place(level, result)
  claim -200.0 <= column.air(0).log_height <= result <= 200.0

  above = min(level + 1, column.levels.size - 1)
  proof levels_are_in_order(column, 0, level)
  smaller(larger(log_height, column.air(level).log_height), column.air(above).log_height)
}

// `air` has to be the one in this lane.
inline fn FlownRow.in_lane(self, column: Column, lane: Lane, air: Level) -> FlownParcel {
  proved require @is_in(column)
  claim result.parcel.is_in(column) and result.parcel.level == @levels[lane]
  claim identical(result.air, air) and 0.0 <= result.energy < F64.infinity()

  level = @levels[lane]
  parcel = @parcels.in_lane(@block, lane, level, column.surroundings(level, air.pressure))
  FlownParcel { air, parcel, energy: F64(@energies[lane]) }
}

// The claims are written in these terms.

// A bad air is told its first fault, and any other is lifted.
pub spec fn is_fair_outcome(levels: [Level], air: Level, outcome: AirOutcome) -> Bool {
  levels.size > 0 and match outcome {
    :bad_air(fault) => profile.first_air_fault(levels, air) == fault
    :lifted(found) => profile.first_air_fault(levels, air) is none and starts_at(levels, air, found)
  }
}

// The ascent starts at the air's own pressure, its energy is a number that isn't negative, and it
// has the profile's warnings.
pub spec fn starts_at(levels: [Level], air: Level, found: Ascent) -> Bool {
  found.start.pressure == air.pressure
    and is_level_under(levels, found.level, air.pressure)
    and 0.0 <= found.energy < F64.infinity()
    and are_fair_warnings(levels, found.warnings)
}

// If the air is the same as the ascent's level, this is that level's ascent.
spec fn is_as_its_level(column: Column, air: Level, found: Ascent) -> Bool {
  found.level < column.levels.size
    and if air == column.levels[found.level] {
      if lift_level(column, found.level) returns alone { identical(found, alone) }
    }
}

spec fn are_answers(column: Column, airs: [Level], outcomes: [AirOutcome]) -> Bool {
  outcomes.size <= airs.size and every at, outcome in outcomes {
    is_fair_outcome(column.levels, airs[at], outcome)
      and if outcome is :lifted(found) { is_as_its_level(column, airs[at], found) }
  }
}
