import ./raster { Malformed, Raster }

// Reads a whole image, as the program does a row at a time.
fn decode(file: [u8]) -> Image {
  raster = Raster.of("capture", file.list()) catch Malformed(malformed) { fail malformed.problem }
  Format { width, height, full_scale } = raster.format
  var rows = List.filled(2 * width * height, u8(0))
  raster.read(0, edit rows)
  Image {
    width,
    height,
    full_scale,
    readings: List.filled_by(width * height, i => rows.load_be16(2 * i)),
  }
}

test "16-bit readings are big-endian, and may look like blanks" {
  expect decode(concat(["P5 2 1 65535\n", [10, 32, 1, 2]]))
    == Image { width: 2, height: 1, full_scale: 65_535, readings: [0x0a20, 0x0102] }
}

test "8-bit readings, and comments" {
  expect decode(concat(["P5\r\n# camera 2\r\n#\n1 2 # high\n255\n", [7, 255]])).readings == [7, 255]
}

test "each problem is named" {
  expect decode("P2 1 1 255\n7") fails :not_pgm
  expect decode("P5 0 1 255\n") fails :bad_header
  expect decode("P5 1 1 65536\nab") fails :bad_header
  expect decode("P5 99999999999999999999 1 255\n") fails :bad_header
  expect decode("P5 1 1 # no end") fails :bad_header
  expect decode("P5 65535 65535 65535\nab") fails :wrong_size
  expect decode("P5 1 1 255\nab") fails :wrong_size
  expect decode("P5 1 1 96\na") fails :above_full_scale
}

test "an image is read back, unless it's cut short" (first: u16, others: List<u16>, spare: u8) {
  readings = [first] + others
  full_scale = u16((Int(readings.max() else 0) + spare).clamp(1, 65_535))
  image = Image { width: 1, height: readings.size, full_scale, readings }
  file = encode(image)
  expect decode(file) == image
  for size in 0..file.size { expect decode(file[..size]) fails _ }
}
