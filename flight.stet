// The hot loop, which steps a row of parcels up a column, with one parcel in each SIMD lane.
//
// A parcel's buoyancy is how far its virtual temperature is above that of its surroundings. It's
// worked out at each level and at the cloud base, and taken to be linear in log_height between
// those.

part proofs/flight

import cpu/simd512
import ./column { Air, Block, Column, is_in_order, is_in_range }
import ./condensation { Band, Roots, Solver }
import ./moist_air { gas_constant, neutral_buoyancy }
import ./parcel { Parcels }
import ./rows {
  Lane, Mask, Row, greatest, has_lane, lanes, larger, mask_of, row_of, smaller, zeros,
}

// Returns the parcels of block `at` whose clouds may be buoyant somewhere. The rest have no energy,
// and in stable air that's usually all of them.
pub inline fn hopeful(column: Column, at: Size, parcels: Parcels) -> Mask {
  proved require at < column.blocks.size

  var above: Row = [F32.infinity(); lanes]
  for block in column.blocks[at + 1..] {
    above = row_of(lane => smaller(above[lane], block.entropy_floor[lane]))
  }

  // The layer under a parcel's own level doesn't count.
  ahead = rows.shifted_down(column.blocks[at].entropy_floor, [rows.least(above); lanes])
  floors = rows.least_from(ahead)
  mask_of(lane => parcels.entropy[lane] > floors[lane])
}

// Returns the energies in J/kg of the `wanted` parcels, and 0 for the others. They're made from the
// air in `block`, and none starts below level `lowest`.
pub simd fn fly(
  column: Column,
  edit solver: Solver,
  lowest: Size,
  block: Block,
  parcels: Parcels,
  wanted: Mask,
) -> Row {
  proved require lowest < column.levels.size and parcels.start_from(block)
  proved require every lane in 0..lanes { column.air(lowest).log_height <= block.log_height[lane] }
  proved require solver.is_for(column)
  claim solver.is_for(column)
  claim every lane in 0..lanes { is_energy(result[lane]) }
  claim every lane in 0..lanes { has_bit(wanted, lane) or result[lane] == 0.0 }

  simd512.enable()
  middles = row_of(lane => solver.middle_for(parcels.entropy[lane]))
  var energies = zeros, waiting = wanted
  while waiting != 0 {
    invariant waiting & ~wanted == 0 and solver.is_for(column)
    invariant every lane in 0..lanes { is_energy(energies[lane]) }
    decreases waiting

    // The first lane stops waiting whatever its middle is, even if that doesn't equal itself.
    middle = middles[waiting.trailing_zeros()]
    in_band = waiting & mask_of(lane => middles[lane] == middle)
    waiting &= (waiting - 1) & ~in_band

    last = column.reach(greatest(rows.masked(in_band, parcels.entropy, F32.min_value())))
    ceiling = column.air(last).log_height
    flying = in_band & mask_of(lane => parcels.base[lane] < ceiling)
    if flying == 0 { continue }

    lowest_base = rows.least(rows.masked(flying, parcels.base, ceiling))
    highest_base = greatest(rows.masked(flying, parcels.base, F32.min_value()))
    prove every lane in 0..lanes { column.air(lowest).log_height <= parcels.base[lane] }
    prove parcels.base[rows.first_lane(flying)] < ceiling
    first = column.level_under_log_height(lowest_base, lowest) + 1
    edit band = solver.band_around(middle)
    band.cover(column, middle, first / lanes, last / lanes)

    surroundings = temperatures_at(column, parcels.base, flying, first - 1)
    start = Start {
      base: parcels.base,
      buoyancy: row_of(lane => parcels.base_temperature(block, lane) - surroundings[lane]),
      offset: row_of(lane => parcels.entropy[lane] - middle),
    }

    prove every lane in 0..lanes {
      if has_bit(flying, lane) { start.is_under(lane, highest_base) }
    }

    gained = climb(band, start, highest_base, first, last)
    energies = row_of(lane => if has_lane(flying, lane) { gained[lane] } else { energies[lane] })
  }

  energies
}

// It isn't negative, infinite or a NaN.
pub spec fn is_energy(energy: F32) -> Bool { 0.0 <= energy <= 1e36 }

// The virtual temperature at each of the `wanted` places, which are at or above level `lowest` and
// below the last level.
inline fn temperatures_at(column: Column, places: Row, wanted: Mask, lowest: Size) -> Row {
  var found = zeros, waiting = wanted
  for at in lowest / lanes..column.blocks.size {
    (block, next) = (column.blocks[at], column.blocks[min(at + 1, column.blocks.size - 1)])
    upper_log_height = rows.shifted_down(block.log_height, next.log_height)
    upper_temperature = rows.shifted_down(block.virtual_temperature, next.virtual_temperature)
    under = rows.last_at_most(block.log_height, places)
    found = row_of(lane => {
      layer = Int(under[lane] & 15)
      lower = Air {
        log_height: block.log_height[layer],
        virtual_temperature: block.virtual_temperature[layer],
      }

      upper = Air {
        log_height: upper_log_height[layer],
        virtual_temperature: upper_temperature[layer],
      }

      here = lower.temperature_at(lower.slope_to(upper), places[lane])
      if has_lane(waiting, lane) { here } else { found[lane] }
    })

    waiting &= mask_of(lane => places[lane] >= next.log_height[0])
    if waiting == 0 { break }
  }

  found
}

// The parcels at their cloud bases. `offset` is the entropy, less the middle of the band.
data Start { base: Row, buoyancy: Row, offset: Row }

// Adds up the work that buoyancy does on each cloud, in the layers under the levels `first..=last`.
// A parcel waits at its base until the row has caught up, and gains exactly nothing from a layer
// that only the others needed.
inline fn climb(band: Band, start: Start, highest_base: F32, first: Size, last: Size) -> Row {
  proved require is_rising(band)
  proved require band.first <= first / lanes and last / lanes < band.first + band.blocks.size
  claim every lane in 0..lanes {
    if start.is_under(lane, highest_base) { is_energy(result[lane]) }
  }

  var climber = Climber {
    reached: start.base,
    lift: row_of(lane => lift_of(start.buoyancy[lane])),
    size: row_of(lane => size_of(start.buoyancy[lane])),
  }

  // The levels go in pairs, which are the same ones whatever the first and the last.
  skipped = band.first * pairs_per_block
  var pair = first / 2 - skipped
  end = last / 2 + 1 - skipped
  while pair < end {
    invariant 0 <= pair
    invariant every lane in 0..lanes {
      if start.is_under(lane, highest_base) {
        climber.is_sound(lane)
          and (climber.reached[lane] <= start.base[lane]
            or (0 < pair <= end and climber.reached[lane] <= top_before(band, pair)))
      }
    }

    roots = band.blocks[pair / pairs_per_block]
    level = pair % pairs_per_block * 2
    prove pair == 0 or top_before(band, pair) <= roots.log_height[level]
    prove identical(top_before(band, pair + 1), roots.log_height[level + 1])
    climber.cross_two(roots, level, start, true)
    climber.bank_after(skipped + pair)
    pair += 1
    if roots.log_height[level + 1] > highest_base { break }
  }

  for later in pair..end {
    invariant every lane in 0..lanes {
      if start.is_under(lane, highest_base) {
        climber.is_sound(lane)
          and (later >= end or (0 < later and climber.reached[lane] <= top_before(band, later)))
      }
    }

    prove later == 0
      or top_before(band, later)
        <= band.blocks[later / pairs_per_block].log_height[later % pairs_per_block * 2]
    prove identical(
      top_before(band, later + 1),
      band.blocks[later / pairs_per_block].log_height[later % pairs_per_block * 2 + 1],
    )
    climber.cross_two(
      band.blocks[later / pairs_per_block],
      later % pairs_per_block * 2,
      start,
      false,
    )
    climber.bank_after(skipped + later)
  }

  row_of(lane => (climber.banked[lane] + climber.work[lane]) * F32(gas_constant / 2.0))
}

const pairs_per_block = lanes / 2

// The parcels on their way up, with the lift and the size of the buoyancy that they last had.
data Climber { reached: Row, lift: Row, size: Row, work: Row = zeros, banked: Row = zeros }

// One F32 sum of very many thin layers would drift, so each stretch of them gets its own. The
// stretches are counted from the ground, so they don't depend on which other parcels are flying.
inline fn Climber.bank_after(edit self, pair: Size) {
  claim identical(@reached, old @reached)
  claim every lane in 0..lanes {
    if (old self).is_sound(lane) { @is_sound(lane) }
  }

  if (pair + 1) % pairs_per_stretch != 0 { return }
  @banked = row_of(lane => @banked[lane] + @work[lane])
  @work = zeros
}

const pairs_per_stretch = 256

// Division is the slowest step, so two layers' fractions are added up before it.
inline fn Climber.cross_two(edit self, roots: Roots, level: Size, start: Start, may_wait: Bool) {
  proved require level + 1 < lanes
    and is_in_range(roots.log_height)
    and is_in_order(roots.log_height)
  claim every lane in 0..lanes {
    if (old self).is_sound(lane) and (may_wait or (old @reached)[lane] <= roots.log_height[level]) {
      @is_sound(lane)
        and (@reached[lane] <= roots.log_height[level + 1]
          or @reached[lane] <= (old @reached)[lane])
    }
  }

  (lower, lower_divisor) = @cross(roots, level, start, may_wait)
  (upper, upper_divisor) = @cross(roots, level + 1, start, may_wait)
  @work = row_of(lane => {
    add_fractions(@work[lane], lower[lane], lower_divisor[lane], upper[lane], upper_divisor[lane])
  })
}

inline fn add_fractions(sum: F32, a: F32, a_divisor: F32, b: F32, b_divisor: F32) -> F32 {
  claim if 0.0 <= sum <= 1e20 and is_fraction(a, a_divisor) and is_fraction(b, b_divisor) {
    0.0 <= result <= 1e20
  }

  both = a.mul_add(b_divisor, b * a_divisor) / (a_divisor * b_divisor)
  prove if is_fraction(a, a_divisor) and is_fraction(b, b_divisor) { 0.0 <= both <= 1e10 }
  sum + both
}

// Returns the work in the layer under a level, as a fraction. It's the area of a trapezoid, or of a
// triangle if the buoyancy changes sign.
inline fn Climber.cross(
  edit self,
  roots: Roots,
  level: Lane,
  start: Start,
  may_wait: Bool,
) -> (Row, Row) {
  proved require is_in_range(roots.log_height)
  claim every lane in 0..lanes {
    @has_crossed(old self, lane, roots.log_height[level], may_wait, result.0[lane], result.1[lane])
  }

  log_height = roots.log_height[level]
  var dividend = zeros, divisor = zeros
  for lane in 0..lanes {
    in_cloud = roots.buoyancy(level, start.offset[lane])
    buoyancy = if not may_wait or start.base[lane] < log_height {
      in_cloud
    } else {
      start.buoyancy[lane]
    }

    next = if may_wait { larger(log_height, @reached[lane]) } else { log_height }
    (lift, size) = (lift_of(buoyancy), size_of(buoyancy))

    (dividend[lane], divisor[lane]) =
      area(@reached[lane], next, @lift[lane], lift, @size[lane], size)
    (@reached[lane], @lift[lane], @size[lane]) = (next, lift, size)
  }

  (dividend, divisor)
}

inline fn area(
  bottom: F32,
  top: F32,
  lower_lift: F32,
  upper_lift: F32,
  lower_size: F32,
  upper_size: F32,
) -> (F32, F32) {
  claim if -200.0 <= bottom <= top <= 200.0
      and 0.0 <= lower_lift <= lower_size
      and 0.0 <= upper_lift <= upper_size
      and 1e-12 <= lower_size <= 1000.0
      and 1e-12 <= upper_size <= 1000.0 {
    is_fraction(result.0, result.1)
  }

  lifts = lower_lift + upper_lift
  (lifts * lifts * (top - bottom), lower_size + upper_size)
}

inline fn lift_of(buoyancy: F32) -> F32 {
  claim 0.0 <= result <= size_of(buoyancy)

  if buoyancy >= neutral_buoyancy { size_of(buoyancy) } else { 0.0 }
}

// This is never quite zero, so that a neutral layer doesn't divide by zero. No air is anywhere near
// 1000 K from other air, and that limit lets a proof bound the energy without bounding the roots.
inline fn size_of(buoyancy: F32) -> F32 {
  claim 1e-12 <= result <= 1000.0

  smaller(larger(buoyancy.abs(), 1e-12), 1000.0)
}
