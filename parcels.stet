// Lifts imaginary air parcels through profiles of the atmosphere, to find which air will rise.

pub module

import ./ascent
import ./column { Column }
import ./flight { Parcels, fly }
import ./path
import ./profile

pub type Level = profile.Level
pub type Refusal = profile.Refusal
pub type Fault = profile.Fault
pub type Altitude = ascent.Altitude
pub type Ascent = ascent.Ascent
pub type Layer = ascent.Layer
pub type Top = ascent.Top

// Lifts the air of one level, given by its index in `levels`.
pub fn lift(levels: [Level], level: Size) -> Ascent fails Refusal {
  column = Column.new(levels)
  if level >= levels.size { fail Refusal { level, fault: :missing } }
  flight = fly(column, Parcels.from_levels(column, level, level), level, levels.size - 1)
  path.describe(column, flight, level)
}
