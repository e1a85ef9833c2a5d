// Binary PGM images, which is how the factory's camera delivers its readings.

must only panic explicitly

import ./layout { Extent }

// `full_scale` is the most that the camera can read.
pub data Image { width: Extent, height: Extent, full_scale: u16, readings: List<u16> }
  where readings.size == width * height

pub table Problem  | message: Str {
  not_pgm          | "it isn't a binary PGM image (P5)"
  bad_header       | "its width, height and maximum value have to be from 1 to 65535"
  wrong_size       | "its size doesn't match its header"
  above_full_scale | "it has a reading above its header's maximum value"
}

const blank = ascii_set(" \t\r\n")
const digits = ascii_set("0123456789")
const line_end = ascii_set("\r\n")

pub fn decode(file: [u8]) -> Image {
  if not file.starts_with("P5") { fail Problem.not_pgm }
  (width, after_width) = header_number(file[2..])
  (height, after_height) = header_number(after_width)
  (full_scale, rest) = header_number(after_height)

  // Just one blank ends the header, since a reading can look like another.
  if rest.is_empty() or not blank.has(rest[0]) { fail Problem.bad_header }
  raster = rest[1..]
  is_wide = full_scale > 255
  if raster.size != width * height * (if is_wide { 2 } else { 1 }) { fail Problem.wrong_size }

  readings = if is_wide { from_big_endian(raster) } else { raster.map(byte => u16(byte)) }
  if largest(readings) > full_scale { fail Problem.above_full_scale }
  Image { width, height, full_scale: u16(full_scale), readings }
}

// Returns the next number and the bytes after it, passing over blanks and comments.
fn header_number(header: [u8]) -> (Extent, [u8]) {
  var rest = header[header.skip(0, blank)..]
  while rest.starts_with("#") {
    comment_end = rest.find_in(line_end) else fail Problem.bad_header
    rest = rest[rest.skip(comment_end, blank)..]
  }

  end = rest.skip(0, digits)
  number = rest[..end].parse_digits(10) else fail Problem.bad_header
  (Extent.of(number) else fail Problem.bad_header, rest[end..])
}

simd fn from_big_endian(raster: [u8]) -> List<u16> {
  claim result.size == raster.size / 2

  var readings = List.filled(raster.size / 2, u16(0))
  for i in 0..readings.size { readings[i] = raster.load_be16(2 * i) }
  readings
}

simd fn largest(readings: [u16]) -> u16 {
  var most = u16(0)
  for reading in readings { most = max(most, reading) }
  most
}

pub fn encode(image: Image) -> List<u8> {
  var file = "P5\n{image.width} {image.height}\n{image.full_scale}\n".into_bytes()
  for reading in image.readings {
    if image.full_scale > 255 { file.push(u8(reading >> 8)) }
    file.push(u8.wrap(reading))
  }

  file
}
