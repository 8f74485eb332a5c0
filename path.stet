// Finds one parcel's cloud top and blocking layers, with its buoyancy at a level in each lane.

import cpu/simd512
import ./ascent { Altitude, Ascent, Layer, Top }
import ./column { Column, Place, levels_are_in_order }
import ./condensation { Band, Solver, cloud_buoyancy }
import ./moist_air { gas_constant, neutral_buoyancy }
import ./parcel { Parcel }
import ./profile { Level, is_sound }
import ./rows {
  Lane, Mask, Row, first_lane, lanes, lanes_of, larger, mask_of, row_of, shifted_up, smaller,
}
import ./warming { least_warming }

// The top is only unknown if the parcel is buoyant at the last level. If it's buoyant there, the
// top is unknown, unless it's a cloud under the last layer's entropy floor, which column.tests and
// path.tests show is never buoyant.
pub spec fn is_honest_top(column: Column, parcel: Parcel, top: Top) -> Bool {
  last = column.levels.size - 1
  air = column.air(last)
  if air.log_height <= parcel.base {
    buoyancy = parcel.dry_temperature(air.log_height) - air.virtual_temperature
    return (top is :unknown) == (buoyancy >= 0.001)
  }

  is_buoyant = cloud_buoyancy(column, last, parcel.entropy) >= 0.001
  if top is :unknown {
    is_buoyant
  } else {
    not (is_buoyant and parcel.entropy > column.entropy_floor(last))
  }
}

// No layer begins under this level.
pub spec fn are_above(column: Column, level: Size, layers: [Layer]) -> Bool {
  level < column.levels.size
    and if is_sound(column.levels) {
      every layer in layers { layer.bottom.pressure <= column.levels[level].pressure }
    }
}

// If the parcel's blocking counts from a level above its start, no layer begins under that level.
spec fn are_counted(column: Column, parcel: Parcel, layers: [Layer]) -> Bool {
  if parcel.blocking_from.level > parcel.level {
    are_above(column, parcel.blocking_from.level, layers)
  }
}

// A parcel whose energy has been found, and the air that it was made from.
pub data FlownParcel { air: Level, parcel: Parcel, energy: F64 }

pub simd fn describe(column: Column, edit solver: Solver, flown: FlownParcel) -> Ascent {
  proved require flown.parcel.is_in(column) and solver.is_for(column)
  claim solver.is_for(column)
  claim result.level == flown.parcel.level and identical(result.energy, flown.energy)
  claim identical(result.start.pressure, flown.air.pressure) and result.warnings == column.warnings
  claim is_honest_top(column, flown.parcel, result.top)
  claim are_counted(column, flown.parcel, result.blocking)

  simd512.enable()
  (air, parcel) = (flown.air, flown.parcel)
  path = ParcelPath(column, parcel, air.pressure)
  var top = Top.never_free, barriers = Barriers { bottom: parcel.blocking_from }

  spec last = column.levels.size - 1
  proof if path.under_base < last { levels_are_in_order(column, path.under_base + 1, last) }

  reach = column.reach(parcel.entropy)
  if reach > path.under_base {
    middle = solver.middle_for(parcel.entropy)
    edit band = solver.band_around(middle)
    band.cover(column, middle, (path.under_base + 1) / lanes, reach / lanes)

    prove if reach == last {
      identical(
        band.blocks[last / lanes - band.first].buoyancy(last % lanes, parcel.entropy - band.middle),
        cloud_buoyancy(column, last, parcel.entropy),
      )
    }

    top = follow_cloud(column, path, band, reach, edit barriers)
  }

  if top is :never_free { top = follow_without_cloud(column, path, edit barriers) }
  warming = if barriers.last_top is some(last_top) {
    least_warming(column, parcel, air.temperature, last_top)
  } else if top is :never_free {
    :nothing_to_release
  } else {
    :degrees(0.0)
  }

  Ascent {
    level: parcel.level,
    start: path.start,
    cloud_base: if path.has_cloud {
      path.altitude(column, path.under_base, parcel.base)
    } else {
      none
    },
    top,
    energy: flown.energy,
    blocking: take barriers.layers,
    warming,
    warnings: column.warnings,
  }
}

// A path joins the parcel's buoyancy at its start, at each level above that and at its cloud base
// by straight lines. It has a dry part that ends at the base, and a cloudy part that starts there.
data ParcelPath {
  parcel: Parcel,
  start: Altitude,
  // The highest level that's at or below the base.
  under_base: Size,
  has_cloud: Bool,
  base_buoyancy: F32,
}

spec fn ParcelPath.is_in(self, column: Column) -> Bool {
  @parcel.is_in(column)
    and @parcel.level <= @under_base < column.levels.size
    and column.air(@under_base).log_height <= @parcel.base
    and if @under_base + 1 < column.levels.size {
      @parcel.base < column.air(@under_base + 1).log_height
    } else {
      not @has_cloud or @parcel.base == column.air(@under_base).log_height
    }
}

inline fn ParcelPath.new(column: Column, parcel: Parcel, pressure: F64) -> ParcelPath {
  proved require parcel.is_in(column)
  claim identical(result.parcel, parcel) and result.is_in(column)
  claim identical(result.start.pressure, pressure)

  start = Altitude { pressure, height: column.altitude(parcel.level, parcel.log_height).height }
  under_base = column.level_under_log_height(parcel.base, parcel.level)
  lower = column.air(under_base)
  if under_base == column.levels.size - 1 {
    return ParcelPath {
      parcel,
      start,
      under_base,
      has_cloud: parcel.base == lower.log_height,
      base_buoyancy: 0.0,
    }
  }

  surroundings = lower.temperature_at(lower.slope_to(column.air(under_base + 1)), parcel.base)
  base_buoyancy = buoyancy_of(parcel.base_temperature - surroundings)
  ParcelPath { parcel, start, under_base, has_cloud: true, base_buoyancy }
}

// The altitude of a place on the path that's at `level`, or in the layer above it. An F32 can't
// hold the pressure of a start between two levels, and rounding mustn't put anything under that.
inline fn ParcelPath.altitude(self, column: Column, level: Size, log_height: F32) -> Altitude {
  proved require level < column.levels.size
  proved require level + 1 < column.levels.size or log_height == column.air(level).log_height

  found = column.altitude(level, log_height)
  if level > @parcel.level { return found }
  if log_height == @parcel.log_height { return @start }
  Altitude {
    pressure: min(found.pressure, @start.pressure),
    height: max(found.height, @start.height),
  }
}

inline fn buoyancy_of(excess: F32) -> F32 {
  claim (result > 0.0) == (excess >= 0.001)

  if excess.abs() < neutral_buoyancy { 0.0 } else { excess }
}

// One part of a path, at the levels of a block. A level in the other part is replaced by the base,
// and one under the start by the start.
data Points { log_height: Row, buoyancy: Row }

inline fn ParcelPath.dry_points(self, column: Column, at: Size) -> Points {
  block = column.blocks[at]
  passed = lanes_of(at, 0, @parcel.level + 1)
  Points {
    log_height: row_of(
      lane => smaller(larger(block.log_height[lane], @parcel.log_height), @parcel.base)
    ),
    buoyancy: row_of(lane => {
      is_passed = rows.has_lane(passed, lane)
      log_height = if is_passed { @parcel.log_height } else { block.log_height[lane] }
      around = if is_passed { @parcel.surroundings } else { block.virtual_temperature[lane] }
      dry = buoyancy_of(@parcel.dry_temperature(log_height) - around)
      if log_height <= @parcel.base { dry } else { @base_buoyancy }
    }),
  }
}

inline fn ParcelPath.cloudy_points(self, band: Band, at: Size) -> Points {
  roots = band.blocks[at - band.first]
  Points {
    log_height: row_of(lane => larger(roots.log_height[lane], @parcel.base)),
    buoyancy: row_of(lane => {
      cloudy = buoyancy_of(roots.buoyancy(lane, @parcel.entropy - band.middle))
      if roots.log_height[lane] > @parcel.base { cloudy } else { @base_buoyancy }
    }),
  }
}

data Point { log_height: F32, buoyancy: F32 }

inline fn Points.at(self, lane: Lane) -> Point {
  Point { log_height: @log_height[lane], buoyancy: @buoyancy[lane] }
}

inline fn ParcelPath.cloudy_point(self, band: Band, level: Size) -> Point {
  if level == @under_base {
    return Point { log_height: @parcel.base, buoyancy: @base_buoyancy }
  }

  roots = band.blocks[level / lanes - band.first]
  Point {
    log_height: roots.log_height[level % lanes],
    buoyancy: buoyancy_of(roots.buoyancy(level % lanes, @parcel.entropy - band.middle)),
  }
}

// Finds the top of a cloud that isn't buoyant in any layer above level `reach`, and the barriers
// under that.
inline fn follow_cloud(
  column: Column,
  path: ParcelPath,
  band: Band,
  reach: Size,
  edit barriers: Barriers,
) -> Top {
  proved require path.is_in(column) and barriers.is_in(column, path.parcel)
  proved require path.under_base < reach < column.levels.size
  proved require band.first <= (path.under_base + 1) / lanes
  proved require reach / lanes < band.first + band.blocks.size
  claim barriers.is_in(column, path.parcel)
  claim if reach + 1 < column.levels.size {
    result is not :unknown
  } else if band.blocks[reach / lanes - band.first].log_height[reach % lanes] > path.parcel.base {
    (result is :unknown)
      == (band.blocks[reach / lanes - band.first].buoyancy(
        reach % lanes,
        path.parcel.entropy - band.middle,
      ) >= 0.001)
  }

  // If there's a layer above `reach`, that level is its bottom, so the cloud isn't buoyant there.
  cloudy = (path.under_base + 1, if reach + 1 < column.levels.size { reach } else { reach + 1 })
  last = last_where(cloudy, at => {
    points = path.cloudy_points(band, at)
    mask_of(lane => points.buoyancy[lane] > 0.0)
  }) else if path.base_buoyancy > 0.0 { path.under_base } else { return :never_free }

  barriers.follow_from_start(column, path, path.under_base + 1)
  base = path.cloudy_point(band, path.under_base)
  barriers.follow(column, path, base, path.under_base, last, at => path.cloudy_points(band, at))
  if last == column.levels.size - 1 { return :unknown }

  neutral = neutral_point(path.cloudy_point(band, last), path.cloudy_point(band, last + 1))
  :at(path.altitude(column, last, neutral))
}

// A parcel that isn't buoyant above its base may still be at the last level, if it has no cloud by
// then. Or it may be at a level that an F32 can't tell from its base.
inline fn follow_without_cloud(column: Column, path: ParcelPath, edit barriers: Barriers) -> Top {
  proved require path.is_in(column) and barriers.is_in(column, path.parcel)
  claim barriers.is_in(column, path.parcel)
  claim (result is :unknown)
    == (path.under_base + 1 == column.levels.size
      and path.parcel.dry_temperature(column.air(path.under_base).log_height)
          - column.air(path.under_base).virtual_temperature
        >= 0.001)

  (parcel, final_level) = (path.parcel, column.levels.size - 1)
  if path.under_base < final_level and column.air(path.under_base).log_height < parcel.base {
    return :never_free
  }

  spec air = column.air(final_level)
  spec is_light = parcel.dry_temperature(air.log_height) - air.virtual_temperature >= 0.001
  spec final_points = path.dry_points(column, final_level / lanes)
  prove if path.under_base == final_level {
    (final_points.buoyancy[final_level % lanes] > 0.0) == is_light
  }

  last = last_where((parcel.level, path.under_base + 1), at => {
    points = path.dry_points(column, at)
    mask_of(lane => points.buoyancy[lane] > 0.0)
  }) else return :never_free

  prove if path.under_base == final_level and final_points.buoyancy[final_level % lanes] > 0.0 {
    last == final_level
  }

  if last < final_level and column.air(last).log_height < parcel.base { return :never_free }
  barriers.follow_from_start(column, path, last)
  if last == final_level { :unknown } else { :at(column.altitude_of(path.under_base)) }
}

// Returns the last of the levels `first..end` that's in its block's mask.
inline fn last_where(levels: (Size, Size), mask_at: fn(Size) -> Mask) -> Size? {
  claim if result is some(level) { levels.0 <= level < levels.1 }

  (first, end) = levels
  for at in reverse first / lanes..end.ceil_div(lanes) {
    found = mask_at(at) & lanes_of(at, first, end)
    if found != 0 { return at * lanes + rows.last_lane(found) }
  }

  none
}

// The blocking layers along a path, as far as it's been followed.
data Barriers {
  layers: List<Layer> = [],
  // The top of the last of those.
  last_top: Place? = none,
  // If the parcel is inside one now, these are its bottom and its energy so far. The bottom starts
  // as the parcel's `blocking_from`, in case it's already heavy there.
  bottom: Place,
  energy: F64 = 0.0,
}

// Its places are in the column, and nothing that it has noted is under the parcel's
// `blocking_from`.
spec fn Barriers.is_in(self, column: Column, parcel: Parcel) -> Bool {
  parcel.level <= parcel.blocking_from.level <= @bottom.level < column.levels.size
    and (@bottom.level + 1 < column.levels.size
      or @bottom.log_height == column.air(@bottom.level).log_height)
    and (if @last_top is some(top) { parcel.level <= top.level < column.levels.size - 1 })
    and are_counted(column, parcel, @layers)
}

// Follows the dry part of a path up to level `last`.
inline fn Barriers.follow_from_start(edit self, column: Column, path: ParcelPath, last: Size) {
  proved require last < column.levels.size and @is_in(column, path.parcel)
  claim @is_in(column, path.parcel)

  (first, log_height) = (path.parcel.level, path.parcel.log_height)
  if first >= last { return }
  buoyancy = buoyancy_of(path.parcel.virtual_temperature - path.parcel.surroundings)
  start = Point { log_height, buoyancy }
  @follow(column, path, start, first, last, at => path.dry_points(column, at))
}

// Follows one part of a path, from `start` at level `first` up to level `last`.
inline fn Barriers.follow(
  edit self,
  column: Column,
  path: ParcelPath,
  start: Point,
  first: Size,
  last: Size,
  points_at: fn(Size) -> Points,
) {
  proved require first < column.levels.size
  proved require last < column.levels.size and @is_in(column, path.parcel)
  claim @is_in(column, path.parcel)

  var previous = Points { log_height: [start.log_height; lanes], buoyancy: [start.buoyancy; lanes] }
  for at in (first + 1) / lanes..=last / lanes {
    invariant @is_in(column, path.parcel)

    upper = points_at(at)
    lower = Points {
      log_height: shifted_up(previous.log_height, upper.log_height),
      buoyancy: shifted_up(previous.buoyancy, upper.buoyancy),
    }

    @cross(column, path, at, first, last, lower, upper)
    previous = upper
  }
}

// Crosses those of the layers from level `first` to level `last` whose tops are in block `at`.
inline fn Barriers.cross(
  edit self,
  column: Column,
  path: ParcelPath,
  at: Size,
  first: Size,
  last: Size,
  lower: Points,
  upper: Points,
) {
  proved require first < column.levels.size
  proved require last < column.levels.size and @is_in(column, path.parcel)
  claim @is_in(column, path.parcel)

  layers = lanes_of(at, max(first, path.parcel.blocking_from.level) + 1, last + 1)
  heavy_below = layers & mask_of(lane => lower.buoyancy[lane] < 0.0)
  heavy_above = layers & mask_of(lane => upper.buoyancy[lane] < 0.0)
  if heavy_below | heavy_above == 0 { return }

  work = row_of(lane => {
    thickness = upper.log_height[lane] - lower.log_height[lane]
    F32(gas_constant) * thickness * positive_mean(-lower.buoyancy[lane], -upper.buoyancy[lane])
  })

  // Only barriers take work, so each one's is all that's been done since the one before it.
  totals = rows.running_totals(rows.masked(layers, work, 0.0))
  var bottoms = heavy_above & ~heavy_below, tops = heavy_below & ~heavy_above, counted: F32 = 0.0

  // A batch keeps very many short lists, so they get no spare room.
  if @layers.size < 4 { @layers.reserve_exact(tops.count_ones()) }
  while tops != 0 {
    invariant tops & ~layers == 0 and bottoms & ~layers == 0

    // Each crossing is in one of `layers`, so none is under `blocking_from`.
    invariant @is_in(column, path.parcel)

    lane = first_lane(tops)
    prove has_bit(layers, lane)
    if first_lane(bottoms) < lane {
      prove has_bit(layers, first_lane(bottoms))
      @bottom = crossing(at, first_lane(bottoms), lower, upper)
      bottoms &= bottoms - 1
    }

    top = crossing(at, lane, lower, upper)
    proof if is_sound(column.levels) {
      profile.pressures_fall(column.levels, path.parcel.blocking_from.level, @bottom.level)
    }

    @layers.push(Layer {
      bottom: path.altitude(column, @bottom.level, @bottom.log_height),
      top: path.altitude(column, top.level, top.log_height),
      energy: @energy + F64(totals[lane] - counted),
    })

    (@last_top, @energy, counted) = (top, 0.0, totals[lane])
    tops &= tops - 1
  }

  if bottoms != 0 { @bottom = crossing(at, first_lane(bottoms), lower, upper) }

  @energy += F64(totals[lanes - 1] - counted)
}

inline fn crossing(at: Size, lane: Lane, lower: Points, upper: Points) -> Place {
  Place { level: at * lanes + lane - 1, log_height: neutral_point(lower.at(lane), upper.at(lane)) }
}

// The log_height at which the buoyancy changes sign between two points.
inline fn neutral_point(lower: Point, upper: Point) -> F32 {
  part = lower.buoyancy / (lower.buoyancy - upper.buoyancy)

  // Rounding mustn't carry it past the upper point, which may be the last level.
  smaller(part.mul_add(upper.log_height - lower.log_height, lower.log_height), upper.log_height)
}

// The mean of max(y, 0), as y goes in a straight line from one buoyancy to another.
inline fn positive_mean(from: F32, to: F32) -> F32 {
  positive = larger(from, 0.0) + larger(to, 0.0)
  0.5 * positive * positive / larger(from.abs() + to.abs(), neutral_buoyancy)
}
