// Why a climb's energies are finite and not negative: no layer's thickness is negative, no divisor
// is near zero, and no buoyancy counts as over 1000 K.

part of flight

spec fn Start.is_under(self, lane: Lane, highest_base: F32) -> Bool {
  -200.0 <= @base[lane] <= 200.0 and @base[lane] <= highest_base
}

spec fn is_rising(band: Band) -> Bool {
  every at, roots in band.blocks {
    is_in_range(roots.log_height)
      and is_in_order(roots.log_height)
      and (at == 0 or band.blocks[at - 1].log_height[lanes - 1] <= roots.log_height[0])
  }
}

// The log_height of the top of the pair of levels before this one.
spec fn top_before(band: Band, pair: Int) -> F32 {
  require 0 < pair <= band.blocks.size * pairs_per_block

  band.blocks[(pair - 1) / pairs_per_block].log_height[(pair - 1) % pairs_per_block * 2 + 1]
}

// Sums that are this large are no longer changed by adding to them, however many layers there are.
spec fn Climber.is_sound(self, lane: Lane) -> Bool {
  -200.0 <= @reached[lane] <= 200.0
    and 0.0 <= @lift[lane] <= @size[lane]
    and 1e-12 <= @size[lane] <= 1000.0
    and 0.0 <= @work[lane] <= 1e20
    and 0.0 <= @banked[lane] <= 1e33
}

spec fn is_fraction(dividend: F32, divisor: F32) -> Bool {
  1e-12 <= divisor <= 3000.0 and 0.0 <= dividend <= 4e6 * divisor
}

spec fn Climber.has_crossed(
  self,
  before: Climber,
  lane: Lane,
  log_height: F32,
  may_wait: Bool,
  dividend: F32,
  divisor: F32,
) -> Bool {
  if before.is_sound(lane) and (may_wait or before.reached[lane] <= log_height) {
    @is_sound(lane)
      and is_fraction(dividend, divisor)
      and (@reached[lane] <= log_height or @reached[lane] <= before.reached[lane])
  }
}
