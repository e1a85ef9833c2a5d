test "drives worked by hand" {
  // 100 * 1.25 - 2.5 is 122.5 levels.
  expect drive(100, 20_480, 32_768 - 640) == 1960

  // Half of a sixteenth rounds up.
  expect drive(1, 16_384, 32_768 + 7) == 16
  expect drive(1, 16_384, 32_768 + 8) == 17
}

test "the extreme gains and offsets stop at black and white" {
  expect drive(255, 65_535, 65_535) == 4080
  expect drive(1, 0, 0) == 0
  expect drive(0, 65_535, 65_535) == 0
}

fn is_same_in_floats(level: u8, gain: u16, offset: u16) -> Bool {
  in_floats = float_drive(F32(level), float_gain(gain), float_offset(offset)) - float_zero
  level == 0 or in_floats == F32(drive(level, gain, offset))
}

test "the sum in floats is the same, at every level but black" (gain: u16, offset: u16) {
  for level in 1..256 { expect is_same_in_floats(u8(level), gain, offset) }
}

// At level 1 the gain steps through every fraction of a drive, so this meets each tie.
test "the sum in floats rounds the same way" {
  (level, offset) = each((1, 32_768), (1, 65_535), (63, 0), (127, 65_535), (255, 0), (255, 32_769))
  for gain in 0..65_536 { expect is_same_in_floats(u8(level), u16(gain), u16(offset)) }
}
