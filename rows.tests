fn row_from(numbers: [u8; lanes]) -> Row { row_of(lane => F32(numbers[lane])) }

test "each lane gets the least from it onward, and the total up to it" (numbers: [u8; lanes]) {
  row = row_from(numbers)
  expect greatest(row) == row.max() and least(row) == row.min()

  var total: F32 = 0.0
  for lane in 0..lanes {
    total += row[lane]
    expect running_totals(row)[lane] == total
    expect least_from(row)[lane] == row[lane..].min()
  }
}

test "rounding never makes a running total fall" (powers: [u8; lanes]) {
  totals = running_totals(row_of(lane => F32(0.7).powi(powers[lane] % 64)))
  for lane in 1..lanes { expect totals[lane - 1] <= totals[lane] }
}

test "a shift carries one lane over from the row beside it" (a: [u8; lanes], b: [u8; lanes]) {
  shifted = shifted_up(row_from(a), row_from(b))
  expect shifted[0] == F32(a[lanes - 1]) and shifted[1..] == row_from(b)[..lanes - 1]

  back = shifted_down(row_from(a), row_from(b))
  expect back[..lanes - 1] == row_from(a)[1..] and back[lanes - 1] == F32(b[0])
}

test "a search finds the last lane that's no greater" (numbers: [u8; lanes], values: [u8; lanes]) {
  sorted = numbers.sorted()
  found = last_at_most(row_of(lane => F32(sorted[lane])), row_from(values))
  for lane, value in values {
    expect found[lane] == (sorted.find_last_where(number => number <= value) else 0)
  }
}

expect lanes_of(0, 2, 5) == 0b11100 and lanes_of(1, 2, 18) == 0b11 and lanes_of(1, 0, 99) == 0xffff

expect lanes_of(0, 16, 20) == 0 and lanes_of(2, 0, 32) == 0
