// One panel's captures, checked to belong together, and the way that work on them is shared out.

import cores
import ./band { Band, band_rows }
import ./layout { Extent }
import ./pgm { Image }

// Black isn't captured, because it's never corrected.
pub type Level = u8 where it >= 1

pub data Capture { level: Level, image: Image }

pub type Mismatch = too_few | repeated(Level) | different_format(Level, Level)

pub Mismatch is Shown {
  fn text(self) -> Text {
    match self {
      :too_few => "a gain and an offset need captures at two levels or more"
      :repeated(level) => "level {level} is given twice"
      :different_format(a, b) => "levels {a} and {b} differ in width, height or maximum value"
    }
  }
}

// They're in order, darkest first.
pub type Captures {
  pub readonly width: Extent,
  pub readonly height: Extent,
  pub readonly full_scale: u16,
  all: List<Capture>,
} where all.size >= 2

pub fn Captures.of(take all: List<Capture>) -> Captures {
  if all.size < 2 { fail Mismatch.too_few }
  all.sort_by(capture => capture.level)
  for k in 1..all.size {
    (below, above) = (all[k - 1].level, all[k].level)
    if below == above { fail Mismatch.repeated(below) }
    if not is_same_format(all[k - 1].image, all[k].image) {
      fail Mismatch.different_format(below, above)
    }
  }

  (width, height, full_scale) = (all[0].image.width, all[0].image.height, all[0].image.full_scale)
  Captures { width, height, full_scale, all }
}

fn is_same_format(a: Image, b: Image) -> Bool {
  a.width == b.width and a.height == b.height and a.full_scale == b.full_scale
}

pub fn Captures.count(self) -> u8 { u8(@all.size) }

pub fn Captures.levels(self) -> List<Level> { @all.map(capture => capture.level) }

// Fills `rows` from one capture, with two bytes for each reading and the higher first.
pub fn Captures.read(self, capture: Size, top: Size, edit rows: [u8]) {
  readings = @all[capture].image.readings[top * @width..][..rows.size / 2]
  for x, reading in readings { rows.store_be16(2 * x, reading) }
}

// A run of rows that one core works through, a band at a time.
pub data Strip { top: Size, bottom: Size }

pub const strip_rows = 32

// Calls `work` for each strip of `rows` rows on all cores, and `add` with each result from the top.
pub fn Captures.fold_strips<S: Owned, R: Copy + Owned, E: Copy>(
  self,
  rows: Size,
  take initial: S,
  work: concurrent fn(Strip) -> R fails E,
  add: concurrent fn(edit S, take R) fails E,
) -> S {
  strips = List.filled_by(@height.ceil_div(rows), k => {
    Strip { top: k * rows, bottom: min((k + 1) * rows, @height) }
  })

  cores.fold(strips, :in_order, initial, work, add)
}

pub fn Captures.each_band(self, strip: Strip, visit: fn(edit Band)) {
  var band = Band.new(@width, @count())
  for top in strip.top..strip.bottom by band_rows {
    band.load(top, min(band_rows, strip.bottom - top), (k, edit rows) => @read(k, top, edit rows))
    visit(edit band)
  }
}
