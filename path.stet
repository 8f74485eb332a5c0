// Reads one parcel's cloud top and blocking layers out of a flight.

import cpu/simd512
import ./ascent { Altitude, Ascent, Layer, Top }
import ./column { Column }
import ./flight { Flight, positive_mean }
import ./moist_air { gas_constant }
import ./warming { least_warming }
import ./parcel { Parcel, Parcels }
import ./rows { lanes }

// A path is a list of these, joined by straight lines. `level` is the one at or below the point.
data Point { level: Size, log_height: F32, buoyancy: F32 }

// A blocking layer, whose ends are log_heights. Its top is in the layer above `last_level`.
data Barrier { bottom: F32, top: F32, last_level: Size, energy: F64 }

// Describes the parcel from `level`, in a flight that has one lane for each level from its first.
pub fn describe(column: Column, flight: Flight, level: Size) -> Ascent {
  claim result.level == level
  claim identical(result.energy, F64(flight.energy[level - flight.first]))

  lane = level - flight.first
  base = flight.base[lane]
  path = path_of(column, flight, level)

  var top = Top.never_free, barriers = List<Barrier>()
  if path[path.size - 1].buoyancy > 0.0 {
    top = :unknown
    barriers = barriers_along(path)
  } else if path.find_last_where(point => point.buoyancy > 0.0) is some(at)
      and path[at].log_height >= base {
    top = :at(place(column, neutral_point(path[at], path[at + 1])))
    barriers = barriers_along(path[..at + 1])
  }

  Ascent {
    level,
    start: column.altitude_of(level),
    cloud_base: column.altitude(base),
    top,
    energy: F64(flight.energy[lane]),
    blocking: barriers.map(barrier => Layer {
      bottom: place(column, barrier.bottom),
      top: place(column, barrier.top),
      energy: barrier.energy,
    }),
    warming: match barriers.last() {
      some(highest) =>
        least_warming(column, parcel_from(column, level), highest.last_level, highest.top)
      none => if top == :never_free { :nothing_to_release } else { :degrees(0.0) }
    },
  }
}

simd fn parcel_from(column: Column, level: Size) -> Parcel {
  simd512.enable()
  block = column.blocks[level / lanes]
  Parcels(block).at(block, level)
}

// The parcel's buoyancy at each level from its start, and at its cloud base.
fn path_of(column: Column, flight: Flight, level: Size) -> List<Point> {
  lane = level - flight.first
  base = flight.base[lane]
  var path = List<Point>(), below = F32.infinity()
  path.reserve(flight.buoyancy.size + 1)
  for at in level..flight.first + flight.buoyancy.size {
    log_height = column.air(at).log_height
    if below <= base < log_height {
      path.push(Point { level: at - 1, log_height: base, buoyancy: flight.base_buoyancy[lane] })
    }

    path.push(Point { level: at, log_height, buoyancy: flight.buoyancy[at - flight.first][lane] })
    below = log_height
  }

  path
}

// The path has to end at a point that's buoyant, so that every barrier has a top.
fn barriers_along(path: [Point]) -> List<Barrier> {
  var barriers = List<Barrier>(), bottom = path[0].log_height, energy = 0.0
  for at in 1..path.size {
    (lower, upper) = (path[at - 1], path[at])
    if lower.buoyancy >= 0.0 and upper.buoyancy >= 0.0 { continue }
    if lower.buoyancy >= 0.0 { (bottom, energy) = (neutral_point(lower, upper), 0.0) }

    thickness = upper.log_height - lower.log_height
    energy += gas_constant * F64(thickness * positive_mean(-lower.buoyancy, -upper.buoyancy))
    if upper.buoyancy >= 0.0 {
      top = neutral_point(lower, upper)
      barriers.push(Barrier { bottom, top, last_level: lower.level, energy })
    }
  }

  barriers
}

// The log_height at which the buoyancy changes sign between two points.
fn neutral_point(lower: Point, upper: Point) -> F32 {
  part = lower.buoyancy / (lower.buoyancy - upper.buoyancy)

  // Rounding mustn't carry it past the upper point, which may be the last level.
  min(lower.log_height + part * (upper.log_height - lower.log_height), upper.log_height)
}

fn place(column: Column, log_height: F32) -> Altitude {
  column.altitude(log_height) else panic("a path stays inside its column")
}
