// Reads one parcel's cloud top and blocking layers out of its buoyancy at each level.

import cpu/simd512
import ./ascent { Altitude, Ascent, Layer, Top }
import ./column { Column }
import ./condensation { Solver }
import ./moist_air { gas_constant, neutral_buoyancy }
import ./parcel { Parcel }
import ./rows { lanes, larger }
import ./warming { least_warming }

// A path is a list of these, joined by straight lines. `level` is the one at or below the point.
data Point { level: Size, log_height: F32, buoyancy: F32 }

// A blocking layer, whose ends are log_heights. Its top is in the layer above `last_level`.
data Barrier { bottom: F32, top: F32, last_level: Size, energy: F64 }

pub fn describe(column: Column, edit solver: Solver, parcel: Parcel, energy: F64) -> Ascent {
  claim result.level == parcel.level and identical(result.energy, energy)

  (level, base) = (parcel.level, parcel.base)
  path = path_of(column, edit solver, parcel)

  var top = Top.never_free, barriers = List<Barrier>()
  last = path[path.size - 1]
  if last.buoyancy > 0.0 and last.level == column.levels.size - 1 {
    top = :unknown
    barriers = barriers_along(path)
  } else if path.find_last_where(point => point.buoyancy > 0.0) is some(at)
      and path[at].log_height >= base {
    top = :at(place(column, neutral_point(path[at], path[at + 1])))
    barriers = barriers_along(path[..at + 1])
  }

  Ascent {
    level,
    start: column.altitude_of(level),
    cloud_base: if base > column.air(column.levels.size - 1).log_height {
      none
    } else {
      place(column, base)
    },
    top,
    energy,
    blocking: barriers.map(barrier => Layer {
      bottom: place(column, barrier.bottom),
      top: place(column, barrier.top),
      energy: barrier.energy,
    }),
    warming: match barriers.last() {
      some(highest) => least_warming(column, parcel, highest.last_level, highest.top)
      none => if top == :never_free { :nothing_to_release } else { :degrees(0.0) }
    },
  }
}

// The parcel's buoyancy at each level from its start, and at its cloud base. It stops early if the
// cloud can never be buoyant again.
simd fn path_of(column: Column, edit solver: Solver, parcel: Parcel) -> List<Point> {
  simd512.enable()
  under_base = column.level_under(parcel.base, parcel.level)
  is_dry = under_base == column.levels.size - 1
  last = if is_dry { under_base } else { max(column.reach(parcel.entropy), parcel.level) }

  var path = List<Point>()
  path.reserve(last + 2 - parcel.level)
  for level in parcel.level..=min(under_base, last) {
    air = column.air(level)
    excess = parcel.dry_temperature(air.log_height) - air.virtual_temperature
    path.push(Point { level, log_height: air.log_height, buoyancy: buoyancy_of(excess) })
  }

  if last <= under_base { return path }
  lower = column.air(under_base)
  surroundings = lower.temperature_at(lower.slope_to(column.air(under_base + 1)), parcel.base)
  at_base = buoyancy_of(parcel.base_temperature - surroundings)
  path.push(Point { level: under_base, log_height: parcel.base, buoyancy: at_base })

  middle = solver.middle_for(parcel.entropy)
  edit band = solver.band_around(middle)
  band.cover(column, middle, (under_base + 1) / lanes, last / lanes)
  for level in under_base + 1..=last {
    roots = band.blocks[level / lanes - band.first]
    buoyancy = buoyancy_of(roots.buoyancy(level % lanes, parcel.entropy - middle))
    path.push(Point { level, log_height: roots.log_height[level % lanes], buoyancy })
  }

  path
}

inline fn buoyancy_of(excess: F32) -> F32 {
  if excess.abs() < neutral_buoyancy { 0.0 } else { excess }
}

// The mean of max(y, 0), as y goes in a straight line from one buoyancy to another.
inline fn positive_mean(from: F32, to: F32) -> F32 {
  positive = larger(from, 0.0) + larger(to, 0.0)
  0.5 * positive * positive / larger(from.abs() + to.abs(), neutral_buoyancy)
}

// The path has to end at a point that's buoyant, so that every barrier has a top.
fn barriers_along(path: [Point]) -> List<Barrier> {
  var barriers = List<Barrier>(), bottom = path[0].log_height, energy = 0.0
  for at in 1..path.size {
    (lower, upper) = (path[at - 1], path[at])
    if lower.buoyancy >= 0.0 and upper.buoyancy >= 0.0 { continue }
    if lower.buoyancy >= 0.0 { (bottom, energy) = (neutral_point(lower, upper), 0.0) }

    thickness = upper.log_height - lower.log_height
    energy += gas_constant * F64(thickness * positive_mean(-lower.buoyancy, -upper.buoyancy))
    if upper.buoyancy >= 0.0 {
      top = neutral_point(lower, upper)
      barriers.push(Barrier { bottom, top, last_level: lower.level, energy })
    }
  }

  barriers
}

// The log_height at which the buoyancy changes sign between two points.
fn neutral_point(lower: Point, upper: Point) -> F32 {
  part = lower.buoyancy / (lower.buoyancy - upper.buoyancy)

  // Rounding mustn't carry it past the upper point, which may be the last level.
  min(lower.log_height + part * (upper.log_height - lower.log_height), upper.log_height)
}

simd fn place(column: Column, log_height: F32) -> Altitude {
  simd512.enable()
  column.altitude(column.level_under(log_height, 0), log_height)
}
