test "drives worked by hand" {
  // 100 * 1.25 - 2.5 is 122.5 levels.
  expect drive(100, 20_480, 32_768 - 640) == 1960

  // Half of a sixteenth rounds up.
  expect drive(1, 16_384, 32_768 + 7) == 16
  expect drive(1, 16_384, 32_768 + 8) == 17
}

test "the extreme gains and offsets stop at black and white" {
  expect drive(255, 65_535, 65_535) == 4080
  expect drive(1, 0, 0) == 0
  expect drive(0, 65_535, 65_535) == 0
}
