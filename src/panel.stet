// One panel's captures, checked to belong together.

import cores
import ./band { Band, band_rows }
import ./dead { DeadPixels }
import ./layout { Extent }
import ./pgm { Image }

// Black isn't captured, because it's never corrected.
pub type Level = u8 where it >= 1

pub data Capture { level: Level, image: Image }

pub type Mismatch = too_few | repeated(Level) | different_format(Level, Level)

pub Mismatch is Shown {
  fn text(self) -> Text {
    match self {
      :too_few => "a gain and an offset need captures at two levels or more"
      :repeated(level) => "level {level} is given twice"
      :different_format(a, b) => "levels {a} and {b} differ in width, height or maximum value"
    }
  }
}

// The captures are in order, darkest first.
pub type Panel {
  pub readonly width: Extent,
  pub readonly height: Extent,
  pub readonly captures: List<Capture>,
  pub readonly dead: DeadPixels,
} where captures.size >= 2

pub fn Panel.of(take captures: List<Capture>) -> Panel {
  if captures.size < 2 { fail Mismatch.too_few }
  captures.sort_by(capture => capture.level)
  for k in 1..captures.size {
    (below, above) = (captures[k - 1].level, captures[k].level)
    if below == above { fail Mismatch.repeated(below) }
    if not is_same_format(captures[k - 1].image, captures[k].image) {
      fail Mismatch.different_format(below, above)
    }
  }

  dead_pixels = dead.find(captures[0].image, captures[captures.size - 1].image)
  (width, height) = (captures[0].image.width, captures[0].image.height)
  Panel { width, height, captures, dead: dead_pixels }
}

fn is_same_format(a: Image, b: Image) -> Bool {
  a.width == b.width and a.height == b.height and a.full_scale == b.full_scale
}

pub fn Panel.levels(self) -> List<Level> { @captures.map(capture => capture.level) }

pub fn Panel.readings_in_row(self, capture: Size, y: Size) -> [u16] {
  @captures[capture].image.readings[y * @width..(y + 1) * @width]
}

pub fn Panel.dead_in_row(self, y: Size) -> [Bool] { @dead.is_dead[y * @width..(y + 1) * @width] }

// A run of rows that one core works through, a band at a time.
pub data Strip { top: Size, bottom: Size }

pub const strip_rows = 32

// Calls `work` for each strip of `rows` rows on all cores, and `add` with each result from the top.
pub fn Panel.fold_strips<S: Owned, R: Copy + Owned, E: Copy>(
  self,
  rows: Size,
  take initial: S,
  work: concurrent fn(Strip) -> R fails E,
  add: concurrent fn(edit S, take R) fails E,
) -> S {
  strips = List.filled_by(@height.ceil_div(rows), k => {
    Strip { top: k * rows, bottom: min((k + 1) * rows, @height) }
  })

  cores.fold(strips, :in_order, initial, work, add)
}

pub fn Panel.each_band(self, strip: Strip, visit: fn(Band)) {
  var band = Band.new(@width, u8(@captures.size))
  for top in strip.top..strip.bottom by band_rows {
    rows = min(band_rows, strip.bottom - top)
    band.load(top, rows, (capture, edit bytes) => {
      readings = @captures[capture].image.readings[top * @width..(top + rows) * @width]
      for x, reading in readings { bytes.store_be16(2 * x, reading) }
    })

    for y in top..top + rows {
      if not @dead_in_row(y).has(true) { continue }
      for x, is_dead in @dead_in_row(y) {
        if is_dead { band.leave_out(x, y) }
      }
    }

    visit(band)
  }
}
