import ./plain

test "halves are rounded up, and nothing passes 65,535" {
  expect [101, 102, 103].map(reading => scaled(u16(reading), 100, 1200)) == [8, 9, 9]
  expect scaled(65_534, 10_000_000, 1) == 65_535 and scaled(65_535, 1, 10_000_000) == 0
}

test "the fractions that are nearest to a half are rounded the right way" {
  expect scaled(1, 4_999_999, 9_999_999) == 0 and scaled(1, 5_000_000, 9_999_999) == 1
  expect scaled(65_533, 5_000_000, 10_000_000) == 32_767

  // These are a twenty-millionth below 43,993.5, and as far above 21,539.5.
  expect scaled(65_533, 6_713_182, 9_999_999) == 43_993
  expect scaled(65_533, 3_286_817, 9_999_999) == 21_540
}

test "a row is rounded as it is with integers" (
  readings: List<u16>,
  multiplier: Factor,
  over: Factor,
) {
  divisor = Factor(max(over, 1))
  row = scaled_row(readings.flat_map(reading => reading.be_bytes().list()), multiplier, divisor)
  for x, reading in readings {
    expect row.load_be16(2 * x) == plain.rounded(Int(reading) * multiplier, divisor)
  }
}
