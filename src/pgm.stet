// Binary PGM images, which is how the factory's camera delivers its readings.

must only panic explicitly

import cpu/simd512
import ./layout { Extent }

// `full_scale` is the most that the camera can read.
pub data Format { width: Extent, height: Extent, full_scale: u16 }

// Returns whether a reading takes two bytes.
pub fn Format.is_wide(self) -> Bool { @full_scale > 255 }

pub data Image { width: Extent, height: Extent, full_scale: u16, readings: List<u16> }
  where readings.size == width * height

pub table Problem  | message: Str {
  not_pgm          | "it isn't a binary PGM image (P5)"
  bad_header       | "its width, height and maximum value have to be from 1 to 65535"
  wrong_size       | "its size doesn't match its header"
  above_full_scale | "it has a reading above its header's maximum value"
}

const blank = ascii_set(" \t\r\n")
const digits = ascii_set("0123456789")
const line_end = ascii_set("\r\n")

// Given the start of a file and its whole size, this returns its format and its header's size. A
// header that's cut short is a `bad_header`.
pub fn decode_header(head: [u8], file_size: Int) -> (Format, Size) {
  if not head.starts_with("P5") { fail Problem.not_pgm }
  (width, after_width) = header_number(head[2..])
  (height, after_height) = header_number(after_width)
  (full_scale, rest) = header_number(after_height)

  // Just one blank ends the header, since a reading can look like another.
  if rest.is_empty() or not blank.has(rest[0]) { fail Problem.bad_header }
  format = Format { width, height, full_scale: u16(full_scale) }
  header_size = Size.of(head.size - rest.size + 1) else panic("the rest is part of the head")
  if file_size != header_size + width * height * (if format.is_wide() { 2 } else { 1 }) {
    fail Problem.wrong_size
  }

  (format, header_size)
}

// Returns the next number and the bytes after it, passing over blanks and comments.
fn header_number(header: [u8]) -> (Extent, [u8]) {
  var rest = header[header.skip(0, blank)..]
  while rest.starts_with("#") {
    comment_end = rest.find_in(line_end) else fail Problem.bad_header
    rest = rest[rest.skip(comment_end, blank)..]
  }

  end = rest.skip(0, digits)
  number = rest[..end].parse_digits(10) else fail Problem.bad_header
  (Extent.of(number) else fail Problem.bad_header, rest[end..])
}

// Gives each 8-bit reading two bytes, as a wide format has.
pub simd fn widen(narrow: [u8], edit wide: [u8]) {
  require wide.size / 2 == narrow.size

  for x, reading in narrow { wide.store_be16(2 * x, reading) }
}

// The reading at an index, where each has two bytes.
pub spec fn reading_in(readings: [u8], index: Int) -> u16 { readings.be16(2 * index) else 0 }

// The readings have two bytes each. Most formats can't hold one that's too large.
pub fn Format.is_exceeded_by(self, readings: [u8]) -> Bool {
  @full_scale is not 255 | 65_535 and largest(readings) > @full_scale
}

pub simd fn largest(readings: [u8]) -> u16 {
  claim every x in 0..readings.size / 2 { readings.load_be16(2 * x) <= result }

  simd512.enable()
  var most = u16(0)
  for x in 0..readings.size / 2 { most = max(most, readings.load_be16(2 * x)) }
  most
}

pub fn encode(image: Image) -> List<u8> {
  var file = "P5\n{image.width} {image.height}\n{image.full_scale}\n".into_bytes()
  for reading in image.readings {
    if image.full_scale > 255 { file.push(u8(reading >> 8)) }
    file.push(u8.wrap(reading))
  }

  file
}
