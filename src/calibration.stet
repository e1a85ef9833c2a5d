// Takes the camera's own faults out of its readings. The *dark* is what it reads with the lens
// capped, and the *flat* is what it reads of an evenly lit surface.
//
// Like the captures, both stay in their files, and are read a few rows at a time.

import cores
import cpu/simd512
import ./histogram { Histogram }
import ./layout { Extent }
import ./pgm { Format, largest, reading_in }
import ./raster { Raster }
import ./scaling { nearest_reading, scaled }

pub data Spot { x: Int, y: Int }

Spot is Shown {
  fn text(self) -> Text { "({@x}, {@y})" }
}

pub type Unusable =
  | unlike_captures(option: Text)
  | clipped_dark(Spot)
  | clipped_flat(Spot)
  | dim_flat(Spot)

pub Unusable is Shown {
  fn text(self) -> Text {
    match self {
      :unlike_captures(option) =>
        "{option} and the captures differ in width, height or maximum value"
      :clipped_dark(spot) => "--dark is clipped at {spot}"
      :clipped_flat(spot) => "--flat is clipped at {spot}"
      :dim_flat(spot) => "--flat is at most a quarter of its median at {spot}"
    }
  }
}

// `median` is the flat's, once the dark is subtracted.
pub type Calibration {
  pub readonly format: Format,
  dark: Raster?,
  flat: Raster?,
  pub readonly median: u16 = 0,
}

// `format` and `clip` are the captures'.
pub fn Calibration.of(
  take dark: Raster?,
  take flat: Raster?,
  format: Format,
  clip: u16,
) -> Calibration {
  claim if succeeds { result.format == format and result.is_by(dark, flat) }

  if dark is some(image) and image.format != format { fail Unusable.unlike_captures("--dark") }
  if flat is some(image) and image.format != format { fail Unusable.unlike_captures("--flat") }

  var checked = Calibration { format, dark, flat }
  if checked.dark is not none { checked.refuse_first(top => checked.flaw_in_dark(top, clip)) }

  if checked.flat is not none {
    checked.median = checked.flat_median()
    checked.refuse_first(top => checked.flaw_in_flat(top, clip))
  }

  checked
}

// The rule, in the words that claims use. It's given one pixel's value in each of the three images.
pub spec fn Calibration.reading(self, camera: u16, dark: u16, flat: u16) -> Int {
  claim 0 <= result <= 65_535

  black = if @dark is none { 0 } else { Int(dark) }
  lit = max(camera - black, 0)
  if @flat is none { lit } else { nearest_reading(lit * @median, max(flat - black, 1)) }
}

pub proof fn a_perfect_camera_changes_nothing(calibration: Calibration, camera: u16) {
  require calibration.flat is none or calibration.median > 0

  claim calibration.reading(camera, dark: 0, flat: calibration.median) == camera
}

pub spec fn Calibration.is_by(self, dark: Raster?, flat: Raster?) -> Bool {
  identical(@dark, dark) and identical(@flat, flat)
}

// Whether every read so far has agreed with these images. It's the condition of claims about them.
pub spec fn Calibration.holds(self, dark: [u8], flat: [u8]) -> Bool {
  (every Calibration.read_dark(_, top, _) returned rows {
    @dark is none or are_rows_of(rows, dark, top * 2 * @format.width)
  })
    and every Calibration.read_flat(_, top, _) returned given {
      if given is some(rows) { are_rows_of(rows, flat, top * 2 * @format.width) }
    }
}

spec fn are_rows_of(rows: [u8], image: [u8], from: Int) -> Bool {
  from + rows.size > image.size or (from >= 0 and rows == image[from..from + rows.size])
}

// The camera's limit applies to its own value, since calibrating may move that to either side.
pub inline fn is_clipped(camera: u16, calibrated: u16, clip: u16) -> Bool {
  (camera >= clip) | (calibrated == 65_535)
}

pub fn Calibration.is_empty(self) -> Bool { @dark is none and @flat is none }

pub fn Calibration.check_unchanged(self) {
  if @dark is some(image) { image.check_unchanged() }
  if @flat is some(image) { image.check_unchanged() }
}

// Each of these returns `size` bytes of rows, as `Raster.read` has them.
fn Calibration.read_dark(self, top: Size, size: Size) -> List<u8> {
  claim if succeeds {
    result.size == size and (@dark is not none or every byte in result { byte == 0 })
  }

  var rows = List.filled(size, u8(0))
  if @dark is some(image) { image.read(top, edit rows) }
  rows
}

fn Calibration.read_flat(self, top: Size, size: Size) -> List<u8>? {
  claim if succeeds {
    if result is some(rows) { @flat is not none and rows.size == size } else { @flat is none }
  }

  image = try @flat
  var rows = List.filled(size, u8(0))
  image.read(top, edit rows)
  rows
}

// What calibrates the same rows of every capture. The dark has been subtracted from this flat.
pub type Frames { dark: List<u8>, flat: List<u8>?, median: u16 }

pub spec fn Frames.reading(self, camera: u16, index: Int) -> Int {
  lit = max(Int(camera) - reading_in(@dark, index), 0)
  flat = @flat else return lit
  nearest_reading(lit * @median, max(reading_in(flat, index), 1))
}

pub fn Calibration.frames(self, top: Size, size: Size) -> Frames {
  spec first = top * @format.width
  claim every dark_image: List<u8> {
    every flat_image: List<u8> {
      if succeeds
          and @holds(dark_image, flat_image)
          and 2 * first + size <= dark_image.size == flat_image.size {
        every index in 0..size / 2 {
          every camera: u16 {
            result.reading(camera, index) == @reading(
              camera,
              reading_in(dark_image, first + index),
              reading_in(flat_image, first + index),
            )
          }
        }
      }
    }
  }

  dark = @read_dark(top, size)
  var flat = @read_flat(top, size)
  if edit flat is some(rows) { subtract(edit rows, dark) }
  Frames { dark, flat, median: @median }
}

pub fn Frames.calibrate(self, edit rows: [u8]) {
  claim every index in 0..rows.size / 2 {
    reading_in(rows, index) == @reading(reading_in(old rows, index), index)
  }

  subtract(edit rows, @dark)
  if @flat is some(flat) { even_out(edit rows, flat, @median) }
}

simd fn subtract(edit rows: [u8], dark: [u8]) {
  require dark.size == rows.size

  claim every x in 0..rows.size / 2 {
    reading_in(rows, x) == max(Int(reading_in(old rows, x)) - reading_in(dark, x), 0)
  }

  simd512.enable()
  for x in 0..rows.size / 2 {
    rows.store_be16(2 * x, rows.load_be16(2 * x).saturating_sub(dark.load_be16(2 * x)))
  }
}

simd fn even_out(edit rows: [u8], flat: [u8], median: u16) {
  require flat.size == rows.size

  claim every x in 0..rows.size / 2 {
    reading_in(rows, x)
      == nearest_reading(reading_in(old rows, x) * median, max(reading_in(flat, x), 1))
  }

  simd512.enable()
  for x in 0..rows.size / 2 {
    // A flat with a 0 is refused. But a file can change, and that's only noticed after the pass.
    divisor = max(flat.load_be16(2 * x), 1)
    rows.store_be16(2 * x, scaled(rows.load_be16(2 * x), median, divisor))
  }
}

// The checks work on this many rows at a time, on all cores.
const piece_rows = 32

fn Calibration.pieces(self) -> List<Size> {
  List.filled_by(@format.height.ceil_div(piece_rows), k => Size(k * piece_rows))
}

fn Calibration.piece_size(self, top: Size) -> Size {
  2 * @format.width * min(piece_rows, @format.height - top)
}

fn Calibration.refuse_first<E: Copy>(self, flaw_in: concurrent fn(Size) -> Unusable? fails E) {
  flaws = cores.map(@pieces(), flaw_in)
  @check_unchanged()
  for found in flaws {
    if found is some(flaw) { fail flaw }
  }
}

fn Calibration.spot(self, top: Size, index: Size) -> Spot {
  Spot { x: index % @format.width, y: top + index / @format.width }
}

fn Calibration.flaw_in_dark(self, top: Size, clip: u16) -> Unusable? {
  dark = @read_dark(top, @piece_size(top))
  if largest(dark) < clip { return none }
  :clipped_dark(@spot(top, try readings_in(dark).find_where(reading => reading >= clip)))
}

fn Calibration.flaw_in_flat(self, top: Size, clip: u16) -> Unusable? {
  camera = try @read_flat(top, @piece_size(top))
  flat = @lit_flat(top)
  if largest(camera) < clip and histogram.range_of(flat).0 > @median / 4 { return none }
  for index, reading in flat {
    if camera.load_be16(2 * index) >= clip { return :clipped_flat(@spot(top, index)) }
    if reading <= @median / 4 { return :dim_flat(@spot(top, index)) }
  }

  none
}

// A piece of the flat, with the dark subtracted.
fn Calibration.lit_flat(self, top: Size) -> List<u16> {
  readings_in(@frames(top, @piece_size(top)).flat else panic("there's a flat"))
}

// Of an even number, it's the lower of the middle two.
fn Calibration.flat_median(self) -> u16 {
  counted = cores.fold(
    @pieces(),
    :in_order,
    Histogram.new(),
    top => Histogram.of(@lit_flat(top)),
    (edit all, take below) => all.merge(below),
  )

  counted.value_at((@format.width * @format.height - 1) / 2) else panic("every pixel is counted")
}

simd fn readings_in(rows: [u8]) -> List<u16> {
  simd512.enable()
  var readings = List.filled(rows.size / 2, u16(0))
  for x in 0..readings.size { readings[x] = rows.load_be16(2 * x) }
  readings
}
