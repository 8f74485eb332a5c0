// Rows of SIMD lanes, and the operations that cross from one lane to another.

import masks

// One vector with AVX-512, or two with AVX2.
pub const lanes = 16

pub type Lane = Int where 0 <= it < lanes
pub type Row = [F32; lanes]

// A bit for each lane.
pub type Mask = u16

pub const zeros: Row = [0.0; lanes]

// Unlike `max` and `min`, these are one instruction, since they have no rule for NaNs or for -0.
pub inline fn larger(a: F32, b: F32) -> F32 {
  if a > b { a } else { b }
}

pub inline fn smaller(a: F32, b: F32) -> F32 {
  if a < b { a } else { b }
}

pub inline fn row_of(value: fn(Lane) -> F32) -> Row {
  claim every lane in 0..lanes { identical(result[lane], value(lane)) }

  var row = zeros
  for lane in 0..lanes { row[lane] = value(lane) }
  row
}

pub inline fn mask_of(test: fn(Lane) -> Bool) -> Mask {
  claim every lane in 0..lanes { has_bit(result, lane) == test(lane) }

  masks.bitmask_x16(test)
}

// The first lane of a mask, or `lanes` if it has none.
pub inline fn first_lane(mask: Mask) -> Int {
  claim 0 <= result <= lanes and (result == lanes) == (mask == 0)
  claim mask == 0 or has_bit(mask, result)
  claim every lane in 0..lanes { lane >= result or not has_bit(mask, lane) }

  mask.trailing_zeros()
}

// The last lane of a mask, or -1 if it has none.
pub inline fn last_lane(mask: Mask) -> Int {
  claim -1 <= result < lanes and (result == -1) == (mask == 0)
  claim mask == 0 or has_bit(mask, result)
  claim every lane in 0..lanes { lane <= result or not has_bit(mask, lane) }

  mask.bit_width() - 1
}

pub inline fn has_lane(mask: Mask, lane: Lane) -> Bool { (mask >> lane) & 1 != 0 }

// If a list is cut into rows, these are the lanes of row `at` that hold the items `first..end`.
pub inline fn lanes_of(at: Size, first: Size, end: Size) -> Mask {
  claim every lane in 0..lanes { has_bit(result, lane) == (first <= at * lanes + lane < end) }

  start = at * lanes
  Mask.wrap((1 << (end - start).clamp(0, lanes)) - 1)
    & ~Mask.wrap((1 << (first - start).clamp(0, lanes)) - 1)
}

pub spec fn is_numbers(row: Row) -> Bool {
  every lane in 0..lanes { not row[lane].is_nan() }
}

pub inline fn greatest(row: Row) -> F32 {
  claim if is_numbers(row) {
    every lane in 0..lanes { row[lane] <= result }
  }

  claim any lane in 0..lanes { identical(row[lane], result) }

  eight = row_of(lane => larger(row[lane], row[lane ^ 8]))
  four = row_of(lane => larger(eight[lane], eight[lane ^ 4]))
  two = row_of(lane => larger(four[lane], four[lane ^ 2]))
  row_of(lane => larger(two[lane], two[lane ^ 1]))[0]
}

pub spec fn is_first_greatest(row: Row, chosen: Lane) -> Bool {
  (every lane in 0..lanes { row[lane] <= row[chosen] })
    and every lane in 0..chosen { row[lane] < row[chosen] }
}

pub inline fn first_greatest(row: Row) -> Lane {
  proved require is_numbers(row)
  claim is_first_greatest(row, result)

  most = greatest(row)
  first_lane(mask_of(lane => row[lane] == most))
}

pub inline fn least(row: Row) -> F32 {
  claim any lane in 0..lanes { identical(row[lane], result) }

  eight = row_of(lane => smaller(row[lane], row[lane ^ 8]))
  four = row_of(lane => smaller(eight[lane], eight[lane ^ 4]))
  two = row_of(lane => smaller(four[lane], four[lane ^ 2]))
  row_of(lane => smaller(two[lane], two[lane ^ 1]))[0]
}

// Keeps the lanes in the mask, and fills the others.
pub inline fn masked(mask: Mask, row: Row, filler: F32) -> Row {
  claim every lane in 0..lanes {
    identical(result[lane], if has_bit(mask, lane) { row[lane] } else { filler })
  }

  row_of(lane => if has_lane(mask, lane) { row[lane] } else { filler })
}

// For each of the `values`, finds the last lane of `sorted` that's no greater, or else the first.
pub inline fn last_at_most(sorted: Row, values: Row) -> [u32; lanes] {
  var found = [u32(0); lanes]
  for round in 0..4 {
    for lane in 0..lanes {
      next = found[lane] | (u32(8) >> round)
      found[lane] = if sorted[Int(next & 15)] <= values[lane] { next } else { found[lane] }
    }
  }

  found
}

// Gives each lane the value of the one after it, and the last lane the first of `next`.
pub inline fn shifted_down(row: Row, next: Row) -> Row {
  row_of(lane => if lane == lanes - 1 { next[0] } else { row[lane + 1] })
}

// Gives each lane the value of the one before it, and the first lane the last of `previous`.
pub inline fn shifted_up(previous: Row, row: Row) -> Row {
  row_of(lane => if lane == 0 { previous[lanes - 1] } else { row[lane - 1] })
}

// Drops the first `count` lanes, and repeats the last one to fill the row.
pub inline fn skipping(row: Row, count: u32) -> Row {
  require count < lanes

  row_of(lane => row[Int(min(u32(lane) + count, lanes - 1))])
}

// Gives each lane the least of itself and the lanes after it.
pub inline fn least_from(row: Row) -> Row {
  two = row_of(lane => smaller(row[lane], row[lane | 1]))
  four = row_of(lane => smaller(two[lane], two[if lane & 2 == 0 { (lane & 12) | 2 } else { lane }]))
  eight =
    row_of(lane => smaller(four[lane], four[if lane & 4 == 0 { (lane & 8) | 4 } else { lane }]))
  row_of(lane => smaller(eight[lane], eight[max(lane, 8)]))
}

// Gives each lane the sum of itself and the lanes before it. They're all added up by the same tree,
// so if none is negative, rounding can't make a sum less than the one before it.
pub inline fn running_totals(row: Row) -> Row {
  two = row_of(lane => row[lane] + (if lane & 1 == 0 { 0.0 } else { row[lane & 14] }))
  four = row_of(lane => two[lane] + (if lane & 2 == 0 { 0.0 } else { two[(lane & 12) | 1] }))
  eight = row_of(lane => four[lane] + (if lane & 4 == 0 { 0.0 } else { four[(lane & 8) | 3] }))
  row_of(lane => eight[lane] + (if lane & 8 == 0 { 0.0 } else { eight[7] }))
}
