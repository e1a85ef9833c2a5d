// The size of the panel's memory, as it's given on the command line.

pub data Budget { bytes: Size }

pub Budget is Shown {
  fn text(self) -> Text { "{@bytes}" }
}

pub Budget is FromText {
  misfit = "must be a number of bytes, such as 500000, 64K or 2M"

  // No other units are guessed at. Flash is sold in megabits, so "2Mb" could be read 8 times too
  // large.
  fn read(text: Str) -> Budget? {
    unit = if text.ends_with("M") { 1 << 20 } else if text.ends_with("K") { 1 << 10 } else { 1 }
    digits = if unit == 1 { text } else { text[..text.size - 1] }
    count = try digits.parse_digits(10)
    Budget { bytes: try Size.of(try count.checked_mul(unit)) }
  }
}
