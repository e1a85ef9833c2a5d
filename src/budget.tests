test "a budget is in bytes, K or M, and nothing else" {
  expect ["0", "500000", "64K", "2M"].map(text => Budget.read(text)?.bytes)
    == [0, 500_000, 65_536, 2_097_152]
  expect Budget.read(each("2Mb", "2MB", "2m", "1.5M", "-5", "", "M", "9999999999999999M")) is none
}
