// Finds how much warmer a parcel has to start to get past its blocking layers, by lifting a
// differently warmed copy of it in each lane.

import cpu/simd512
import ./ascent { Warming }
import ./column { Column }
import ./flight { Parcels, fly }
import ./rows { lanes }
import ./profile

// The stretch that a parcel has to get through. It starts at level `first`, and ends at the
// log_height `top`, which is in the layer above level `last`.
pub data Climb { first: Size, last: Size, top: F32 }

// Warming is counted in hundredths of a degree.
const steps_per_degree = 100.0

pub fn least_warming(column: Column, climb: Climb) -> Warming {
  celsius = column.levels[climb.first].temperature
  most = (profile.max_temperature - celsius) * steps_per_degree

  // One row brackets the answer, and another searches the bracket a step at a time.
  var too_little = 0
  while F64(too_little) < most {
    if first_to_clear(column, climb, too_little, lanes) is some(enough) {
      least = first_to_clear(column, climb, enough - lanes, 1) else panic("its last lane clears")
      return if F64(least) <= most {
        :degrees(F64(least) / steps_per_degree)
      } else {
        :out_of_reach
      }
    }

    too_little += lanes * lanes
  }

  :out_of_reach
}

// Tries `from + stride`, `from + 2 * stride` and so on, and returns the first warming at which the
// parcel is never heavier than its surroundings on the climb.
simd fn first_to_clear(column: Column, climb: Climb, from: Int, stride: Int) -> Int? {
  simd512.enable()
  var parcels = Parcels.from_levels(column, climb.first, climb.first)
  for lane in 0..lanes {
    steps = F32(from) + F32(stride) * F32(lane + 1)
    parcels.temperature[lane] += steps / F32(steps_per_degree)
  }

  flight = fly(column, parcels, climb.first, climb.last + 1)
  var is_blocked = [u32(0); lanes]
  for lane in 0..lanes {
    is_blocked[lane] = u32((flight.base[lane] < climb.top) & (flight.base_buoyancy[lane] < 0.0))
  }

  for row in flight.buoyancy.first_items(climb.last - climb.first + 1) {
    for lane in 0..lanes { is_blocked[lane] |= u32(row[lane] < 0.0) }
  }

  from + stride * (1 + try is_blocked.find(0))
}
