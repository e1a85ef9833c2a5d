// Reads a correction file as a panel would, one bit at a time. It's written from the format's
// description, and calls none of the program's code.

fn number_at(file: [u8], at: Int) -> Int { Int(file[at]) + 256 * Int(file[at + 1]) }

// Returns the gain and the offset of a pixel.
pub fn stored_trim(file: [u8], x: Int, y: Int) -> (Int, Int) {
  side = 2.pow(Int(file[8]))
  bits = Int(file[9])
  columns = (number_at(file, 4) + side - 1) / side
  row_start = 18 + y / side * ((columns * 2 * bits + 7) / 8)

  var values = [0, 0]
  for field in 0..2 {
    var code = 0
    for bit in 0..bits {
      position = (x / side * 2 + field) * bits + bit
      code += Int(file[row_start + position / 8]) / 2.pow(position % 8) % 2 * 2.pow(bit)
    }

    scale_at = 10 + 4 * field
    values[field] = min(number_at(file, scale_at) + code * number_at(file, scale_at + 2), 65_535)
  }

  (values[0], values[1])
}

// Returns a pixel's drive, in levels.
pub fn stored_drive(file: [u8], x: Int, y: Int, level: Int) -> F64 {
  if level == 0 { return 0.0 }
  (gain, offset) = stored_trim(file, x, y)
  exact = F64(level) * F64(gain) / 16_384.0 + F64(offset - 32_768) / 256.0
  ((exact * 16.0 + 0.5).floor() / 16.0).clamp(0.0, 255.0)
}

// The check that a station makes before it loads a file.
pub fn is_stamped_for(file: [u8], barcode: Str) -> Bool {
  if file.size < 18 or file[..4] != "DMR1" { return false }
  side = 2.pow(Int(file[8]))
  (columns, rows) = ((number_at(file, 4) + side - 1) / side, (number_at(file, 6) + side - 1) / side)
  at = 18 + rows * ((columns * 2 * Int(file[9]) + 7) / 8)
  file.size == at + 3 + barcode.size
    and file[at..at + 2] == "SN"
    and file[at + 2] == barcode.size
    and file[at + 3..] == barcode
}
