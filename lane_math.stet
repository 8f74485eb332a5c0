// Arithmetic for one SIMD lane. These functions have no branches, calls or tables, so a loop over
// a Row that uses them becomes vector instructions. F32's own `exp` and `ln` would keep it scalar.
//
// The polynomials in this package have the least greatest error over the range that each names.

part proofs/lane_math

import ./rows { larger }

const ln_2: F32 = 0.6931472

// The terms start with the constant one.
pub inline fn polynomial<count>(x: F32, terms: [F32; count]) -> F32 {
  var sum = terms[count - 1]
  for at in reverse 0..count - 1 { sum = sum.mul_add(x, terms[at]) }
  sum
}

// Returns e^x, for x up to 80. Anything under -40 counts as -40. That's as good as no vapor at all,
// and its square still isn't a subnormal number, which some processors are very slow at.
pub inline fn exp(x: F32) -> F32 {
  // Adding 1.5 × 2^23 rounds to a whole number in the low bits, and 127 is the exponent's bias.
  rounder: F32 = 12_582_912.0 + 127.0
  limited = larger(x, -40.0)
  rounded = limited.mul_add(1.0 / ln_2, rounder)

  // This is within ln(2) / 2 of zero.
  rest = (rounded - rounder).mul_add(-ln_2, limited)
  series = polynomial(rest, [1.0, 0.9999997, 0.49999149, 0.16667637, 0.041898064, 0.00829032])
  series * F32.from_bits(rounded.bits() <<% 23)
}

// Returns e^x within 3 parts in ten million, for x from -0.05 to 0.05.
pub inline fn small_exp(x: F32) -> F32 { polynomial(x, [1.0, 1.0, 0.50009, 1.0 / 6.0]) }

// Returns the natural logarithm of a number that's positive, finite and not subnormal.
pub inline fn ln(x: F32) -> F32 {
  // Even for any other, it's never a NaN or an infinity.
  claim -200.0 <= result <= 200.0

  // Split x into a power of two and a factor between √½ and √2.
  root_half: u32 = 0x3f35_04f3
  offset = x.bits() -% root_half
  power = F32(i32.wrap(offset) >> 23)
  factor = F32.from_bits((offset & 0x007f_ffff) + root_half)

  // The factor's logarithm is 2 atanh(ratio).
  ratio = (factor - 1.0) / (factor + 1.0)
  square = ratio * ratio
  high = square.mul_add(2.0 / 7.0, 2.0 / 5.0)
  series = (square * square).mul_add(high, square.mul_add(2.0 / 3.0, 2.0))
  power.mul_add(ln_2, ratio * series)
}
