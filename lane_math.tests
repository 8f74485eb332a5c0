test "exp is within 4 parts in ten million" {
  for step in -40_000..=80_000 by 7 {
    x = F32(step) / 1000.0
    expect (F64(exp(x)) / F64(x).exp()).is_near(1.0, 4e-7)
  }
}

test "exp stops falling at -40" {
  expect exp(each(F32(-40.5), -10_000.0, F32.min_value())) == exp(-40.0)
}

test "small_exp is within 3 parts in ten million" {
  for step in -500..=500 {
    x = F32(step) / 10_000.0
    expect (F64(small_exp(x)) / F64(x).exp()).is_near(1.0, 3e-7)
  }
}

test "ln is within a few roundings, from the smallest normal number to the largest" {
  for bits in 0x0080_0000..0x7f80_0000 by 100_003 {
    x = F32.from_bits(u32(bits))
    exact = F64(x).ln()
    expect F64(ln(x)).is_near(exact, 3e-7 * exact.abs())
  }
}

// A saturated parcel's cloud base is exactly its start because of this.
expect ln(1.0) == 0.0 and exp(0.0) == 1.0
