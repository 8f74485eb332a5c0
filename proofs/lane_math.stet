// Why a place above a level never has a greater pressure than that level.

part of lane_math

// Either `exp` scales its series by 1, and the series is at most 1, or it scales it by half or
// less.
pub proof fn exp_is_between_0_and_1(x: F32) {
  require not (x > 0.0)
  claim 0.0 <= exp(x) <= 1.0

  rounder: F32 = 12_582_912.0 + 127.0
  limited = larger(x, -40.0)
  prove -40.0 <= limited <= 0.0
  rounded = limited.mul_add(1.0 / ln_2, rounder)
  prove rounder - 60.0 <= rounded <= rounder
  rest = (rounded - rounder).mul_add(-ln_2, limited)
  scale = F32.from_bits(rounded.bits() <<% 23)
  if rounded == rounder {
    prove scale == 1.0
  } else {
    prove 0.0 <= scale <= 0.5
    prove -0.55 <= rest <= 0.55
  }
}
