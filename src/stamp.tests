test "a stamp, worked by hand" {
  bytes: List<u8> = [0x53, 0x4e, 0x07, 0x41, 0x37, 0x2d, 0x30, 0x30, 0x34, 0x32]
  expect encode("A7-0042") == bytes and decode(bytes) == "A7-0042"
  expect size("A7-0042") == 10 and size(none) == 0
}

test "a serial number is 1 to 64 letters, digits, dashes, underscores or dots" {
  for count in 0..300 {
    expect (Serial.of("7".repeat(count)) is not none) == (1 <= count <= 64)
  }

  allowed = "ABCDEFGHIJKLMNOPQRSTUVWXYZabcdefghijklmnopqrstuvwxyz0123456789-_."
  for c in 0..256 {
    for text in ["{Char(u8(c))}", "A{Char(u8(c))}7"] {
      expect (Serial.of(text) is not none) == allowed.bytes.has(u8(c))
    }
  }
}

test "only a whole stamp is read back" {
  whole = encode("A7-0042")
  for count in 0..whole.size { expect decode(whole[..count]) is none }
  expect decode(whole + ['0']) is none and decode(['S', 'N', 0]) is none
  for at in 0..whole.size {
    var damaged = copy whole
    damaged[at] = each(u8(0), u8(255))
    expect decode(damaged) is none
  }
}
