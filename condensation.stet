// Solves for condensation at each level: a cloud has the temperature at which saturated air there
// has the cloud's entropy.
//
// The costly part of that equation is the same for every parcel, so they share it. At each level,
// three trial clouds are worked out exactly, with entropies that span a band. A parcel in that band
// then gets its own root by inverse interpolation, from the polynomial that has the trials' values
// and slopes.

import cpu/simd512
import ./column { Block, Column }
import ./lane_math { exp, polynomial, small_exp }
import ./moist_air { Cloudy, dry_lapse, freezing, vapor_lightness }
import ./parcel { Parcels }
import ./rows { Lane, Row, larger, mask_of, row_of, smaller }

// In a band of entropy this wide, a root is within 0.001 K. It spans over 20 K at the top of a
// storm, so it usually holds every parcel that has any energy.
pub const band_width: F32 = 0.1

// The outer trials are this far from the middle of the band, which is best for the worst error.
const trial_spread: F32 = 0.435 * band_width

// For each level of a block, a cloud's buoyancy as a polynomial in its entropy, less the middle of
// the band.
pub data Roots { log_height: Row, terms: [Row; 6] }

pub inline fn Roots.new(block: Block, middle: F32) -> Roots {
  claim identical(result.log_height, block.log_height)
  claim never panics
  claim terminates

  interpolate(block, try_clouds(block, middle))
}

pub inline fn Roots.buoyancy(self, lane: Lane, offset: F32) -> F32 {
  var sum = @terms[5][lane]
  for power in reverse 0..5 { sum = sum.mul_add(offset, @terms[power][lane]) }
  sum
}

// The bands are placed by the air near the ground, so a parcel's band doesn't depend on which other
// parcels are tried. That air's band is kept, along with the last other one that was needed.
pub type Solver { usual_middle: F32, usual: Band = Band {}, other: Band = Band {} }

// Its bands are placed by this column's air, and all that they hold was solved for this column.
pub spec fn Solver.is_for(self, column: Column) -> Bool {
  identical(@usual_middle, fresh_solver(column).usual_middle)
    and @usual.is_for(column)
    and @other.is_for(column)
}

spec fn fresh_solver(column: Column) -> Solver {
  Solver.placed_by(column, Parcels(column.blocks[0]))
}

// The buoyancy at one level of a cloud with this entropy, if that level were solved by itself.
pub spec fn cloud_buoyancy(column: Column, level: Size, entropy: F32) -> F32 {
  require level < column.levels.size

  middle = fresh_solver(column).middle_for(entropy)
  Roots(column.blocks[level / rows.lanes], middle).buoyancy(level % rows.lanes, entropy - middle)
}

// The air within this much log_height of the ground is at the top of the usual band, which leaves a
// little headroom for any that has more entropy.
const near_ground: F32 = 0.15
const headroom: F32 = 0.015

pub inline fn Solver.new(column: Column) -> Solver {
  Solver.placed_by(column, Parcels(column.blocks[0]))
}

// The same, for a caller that already has the `parcels` of the column's first block.
pub inline fn Solver.placed_by(column: Column, parcels: Parcels) -> Solver {
  log_height = column.blocks[0].log_height
  is_near = mask_of(lane => log_height[lane] <= log_height[0] + near_ground)
  most = rows.greatest(rows.masked(is_near, parcels.entropy, F32.min_value()))
  Solver { usual_middle: most + (headroom - band_width / 2.0) }
}

// The middle of the band that holds this entropy.
pub inline fn Solver.middle_for(self, entropy: F32) -> F32 {
  bands_up = ((entropy - @usual_middle) * (1.0 / band_width)).round_half_even()
  bands_up.mul_add(band_width, @usual_middle)
}

pub inline fn Solver.band_around(self, middle: F32) -> edit Band {
  if middle == @usual_middle { @usual } else { @other }
}

// The roots for one band, in the blocks from `first` up.
pub type Band {
  pub readonly middle: F32 = 0.0,
  pub readonly first: Size = 0,
  pub readonly blocks: List<Roots> = [],
}

pub spec fn Band.is_for(self, column: Column) -> Bool {
  every at, roots in @blocks {
    @first + at < column.blocks.size
      and identical(roots, Roots(column.blocks[@first + at], @middle))
  }
}

// Makes this the band around `middle`, with at least the blocks `first..=last`. It keeps any that
// it can, and a block's roots never depend on which others are solved.
pub inline fn Band.cover(edit self, column: Column, middle: F32, first: Size, last: Size) {
  proved require last < column.blocks.size and @is_for(column)
  claim @is_for(column) and identical(@middle, middle)
  claim @first <= first and last < @first + @blocks.size

  if middle.bits() != @middle.bits() or first < @first or @blocks.is_empty() {
    @blocks.clear()
    (@middle, @first) = (middle, first)
  }

  end = @first + @blocks.size
  if end <= last { solve(column.blocks[end..last + 1], middle, edit @blocks) }
}

simd fn solve(blocks: [Block], middle: F32, edit solved: List<Roots>) {
  claim solved.size == old solved.size + blocks.size
  claim every at in 0..old solved.size { identical(solved[at], (old solved)[at]) }
  claim every at, block in blocks {
    identical(solved[old solved.size + at], Roots(block, middle))
  }

  simd512.enable()
  solved.reserve(blocks.size)
  for block in blocks { solved.push(Roots(block, middle)) }
}

// A cloud at each level of a block. `offset` is its entropy less the middle of the band, and
// `slope` is the derivative of its virtual temperature by that.
data Trial { offset: Row, virtual_temperature: Row, slope: Row, entropy_growth: Row }

const targets: [F32; 3] = [-trial_spread, 0.0, trial_spread]

// The trials only have to be near their targets. In real weather the first guesses are, and
// elsewhere Newton's method moves them.
inline fn try_clouds(block: Block, middle: F32) -> [Trial; 3] {
  var guesses = [rows.zeros; 3]
  for at in 0..3 {
    guesses[at] = row_of(lane => guess(middle + targets[at], block.log_height[lane]))
  }

  trials = evaluate(block, middle, guesses)
  if are_on_target(block, trials) { trials } else { refine(block, middle, guesses) }
}

simd fn refine(block: Block, middle: F32, take guesses: [Row; 3]) -> [Trial; 3] {
  simd512.enable()
  for _ in 0..max_rounds {
    trials = evaluate(block, middle, guesses)
    if are_on_target(block, trials) { return trials }

    // The vapor grows so fast with the temperature that a longer step could overshoot badly.
    for at in 0..3 {
      guesses[at] = row_of(lane => {
        step = (targets[at] - trials[at].offset[lane]) / trials[at].entropy_growth[lane]
        guesses[at][lane] + smaller(step, 0.04)
      })
    }
  }

  evaluate(block, middle, bisect(block, middle))
}

const max_rounds = 100

// Newton's method has settled on every input that's been tried, but nothing proves that it must.
// This is slower, and only needs the entropy to rise with the temperature. Its range is from under
// 1 K to over 700 K, and its last step is about as small as an F32 can tell.
simd fn bisect(block: Block, middle: F32) -> [Row; 3] {
  simd512.enable()
  var found: [Row; 3] = [[-7.0; rows.lanes]; 3], step: F32 = 4.0
  for _ in 0..24 {
    for at in 0..3 {
      found[at] = row_of(lane => {
        warmer = found[at][lane] + step
        cloud = Cloudy(exp(-warmer), warmer, block.log_height[lane])
        if cloud.entropy < middle + targets[at] { warmer } else { found[at][lane] }
      })
    }

    step *= 0.5
  }

  found
}

// The thinner the air, the more sharply the roots bend, and the better the trials have to be
// placed.
inline fn are_on_target(block: Block, trials: [Trial; 3]) -> Bool {
  missed = mask_of(lane => {
    low = (trials[0].offset[lane] - targets[0]).abs()
    high = (trials[2].offset[lane] - targets[2]).abs()
    miss = larger(larger(low, high), trials[1].offset[lane].abs())
    miss > block.log_height[lane].mul_add(-0.00047, 0.007)
  })

  missed == 0
}

// Roughly the log_temperature of a cloud. It's that of dry air with the same entropy, less a latent
// part that grows once the air is warm enough to hold vapor. The numbers are a fit, which misses
// the entropy by at most 0.005 below 80 hPa and a share of 0.05.
inline fn guess(entropy: F32, log_height: F32) -> F32 {
  dry = log_height.mul_add(-dry_lapse, entropy)
  warmth = larger(dry + log_height.mul_add(0.04733, 0.11286), 0.0)
  dry - warmth * warmth / warmth.mul_add(0.885, log_height.mul_add(-0.02982, 0.4636))
}

inline fn evaluate(block: Block, middle: F32, log_temperatures: [Row; 3]) -> [Trial; 3] {
  central = row_of(lane => exp(-log_temperatures[1][lane]))
  low = row_of(
    lane => central[lane] * small_exp(log_temperatures[1][lane] - log_temperatures[0][lane])
  )
  high =
    row_of(lane => central[lane] * small_exp(log_temperatures[1][lane] - log_temperatures[2][lane]))
  [
    Trial(block, middle, low, log_temperatures[0]),
    Trial(block, middle, central, log_temperatures[1]),
    Trial(block, middle, high, log_temperatures[2]),
  ]
}

inline fn Trial.new(block: Block, middle: F32, coldness: Row, log_temperature: Row) -> Trial {
  var offset = rows.zeros, virtual_temperature = rows.zeros
  var slope = rows.zeros, entropy_growth = rows.zeros
  for lane in 0..rows.lanes {
    cloud = Cloudy(coldness[lane], log_temperature[lane], block.log_height[lane])
    density = coldness[lane] * moist_air.relative_density(cloud.share)
    per_growth = F32(freezing) / (density * cloud.entropy_growth)

    // More vapor makes a warmer cloud lighter still.
    lightening = cloud.share * polynomial(cloud.share, [vapor_lightness, 0.148])
    offset[lane] = cloud.entropy - middle
    virtual_temperature[lane] = per_growth * cloud.entropy_growth
    slope[lane] = per_growth * lightening.mul_add(cloud.share_growth, 1.0)
    entropy_growth[lane] = cloud.entropy_growth
  }

  Trial { offset, virtual_temperature, slope, entropy_growth }
}

// Hermite interpolation, by divided differences.
inline fn interpolate(block: Block, trials: [Trial; 3]) -> Roots {
  var terms = [rows.zeros; 6]
  for lane in 0..rows.lanes {
    (a, b, c) = (trials[0].offset[lane], trials[1].offset[lane], trials[2].offset[lane])
    (per_ab, per_bc, per_ac) = (1.0 / (b - a), 1.0 / (c - b), 1.0 / (c - a))

    // Each of these is named for the trials that it's taken over.
    aa = trials[0].slope[lane]
    bb = trials[1].slope[lane]
    cc = trials[2].slope[lane]
    ab = (trials[1].virtual_temperature[lane] - trials[0].virtual_temperature[lane]) * per_ab
    bc = (trials[2].virtual_temperature[lane] - trials[1].virtual_temperature[lane]) * per_bc
    (aab, abb) = ((ab - aa) * per_ab, (bb - ab) * per_ab)
    (bbc, bcc) = ((bc - bb) * per_bc, (cc - bc) * per_bc)
    (aabb, abbc, bbcc) = ((abb - aab) * per_ab, (bbc - abb) * per_ac, (bcc - bbc) * per_bc)
    (aabbc, abbcc) = ((abbc - aabb) * per_ac, (bbcc - abbc) * per_ac)

    terms[0][lane] = trials[0].virtual_temperature[lane] - block.virtual_temperature[lane]
    terms[1][lane] = aa
    terms[2][lane] = aab
    terms[3][lane] = aabb
    terms[4][lane] = aabbc
    terms[5][lane] = (abbcc - aabbc) * per_ac
  }

  // That's Newton's form of the polynomial. Multiplying it out leaves each parcel less to do.
  for at in reverse 0..5 {
    for power in at..5 {
      terms[power] = row_of(lane => {
        terms[power + 1][lane].mul_add(-trials[at / 2].offset[lane], terms[power][lane])
      })
    }
  }

  Roots { log_height: block.log_height, terms }
}
