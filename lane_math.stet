// Arithmetic for one SIMD lane. These functions have no branches, calls or tables, so a loop over
// a Row that uses them becomes vector instructions. F32's own `exp` and `ln` would keep it scalar.

// Each step of a parcel waits for the one before it, so it takes several vectors side by side to
// keep a core busy. With AVX-512, 32 lanes take hardly longer than 16.
pub const lanes = 32

pub type Row = [F32; lanes]

pub const zeros: Row = [0.0; lanes]

const ln_2: F32 = 0.6931472

// Unlike `max`, this is one instruction, since it has no rule for NaNs or for -0.
pub inline fn larger(a: F32, b: F32) -> F32 {
  if a > b { a } else { b }
}

// Returns e^x, for x up to 80. Anything under -40 counts as -40. That's as good as no vapor at all,
// and its square still isn't a subnormal number, which some processors are very slow at.
pub inline fn exp(x: F32) -> F32 {
  // Adding 1.5 × 2^23 rounds to a whole number in the low bits, and 127 is the exponent's bias.
  rounder: F32 = 12_582_912.0 + 127.0
  limited = larger(x, -40.0)
  rounded = limited.mul_add(1.0 / ln_2, rounder)
  rest = (rounded - rounder).mul_add(-ln_2, limited)

  // Taylor's series, in pairs of terms that don't wait for each other.
  square = rest * rest
  middle = rest.mul_add(1.0 / 6.0, 0.5)
  high = square.mul_add(1.0 / 720.0, rest.mul_add(1.0 / 120.0, 1.0 / 24.0))
  series = square.mul_add(square.mul_add(high, middle), 1.0 + rest)
  series * F32.from_bits(rounded.bits() <<% 23)
}

// Returns the natural logarithm of a number that's positive, finite and not subnormal.
pub inline fn ln(x: F32) -> F32 {
  // Split x into a power of two and a factor between √½ and √2.
  root_half: u32 = 0x3f35_04f3
  offset = x.bits() -% root_half
  power = F32(i32.wrap(offset) >> 23)
  factor = F32.from_bits((offset & 0x007f_ffff) + root_half)

  // The factor's logarithm is 2 atanh(ratio).
  ratio = (factor - 1.0) / (factor + 1.0)
  square = ratio * ratio
  high = square.mul_add(2.0 / 7.0, 2.0 / 5.0)
  series = (square * square).mul_add(high, square.mul_add(2.0 / 3.0, 2.0))
  power.mul_add(ln_2, ratio * series)
}
