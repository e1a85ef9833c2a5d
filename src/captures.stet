// One panel's captures, checked to belong together, and the way that work on them is shared out.

import cores
import ./band { band_rows }
import ./calibration { Calibration }
import ./layout { Extent }
import ./pgm { Format, reading_in }
import ./raster { Raster }

// Black isn't captured, because it's never corrected.
pub type Level = u8 where it >= 1

// How long a capture was exposed for, in any one unit.
pub type Time = i32 where 1 <= it <= 10_000_000

// How a capture was taken: the level that the panel showed, and the camera's time.
pub data Shot { level: Level, time: Time = 1 }

pub spec fn time_of(shots: [Shot], capture: Int) -> Int {
  if 0 <= capture < shots.size { Int(shots[capture].time) } else { 1 }
}

pub data Capture { shot: Shot, raster: Raster }

pub type Mismatch =
  | too_few
  | level_given_twice(Level)
  | different_format(Level, Level)
  | bad_clip(full_scale: u16)
  | needs_one_time(Level)
  | stray_time(Level)

pub Mismatch is Shown {
  fn text(self) -> Text {
    match self {
      :too_few => "a grade needs captures at three levels or more"
      :level_given_twice(level) => "level {level} is given twice"
      :different_format(a, b) => "levels {a} and {b} differ in width, height or maximum value"
      :bad_clip(full_scale) => "--clip must be from 1 to {full_scale}, the images' maximum value"
      :needs_one_time(level) => "--exposure must be given once for level {level}, or for none"
      :stray_time(level) => "--exposure is given for level {level}, which isn't captured"
    }
  }
}

// Pairs each level with its time. If none is given, they're all the same.
pub fn shots_for(levels: [Level], exposures: [(Level, Time)]) -> List<Shot> {
  claim succeeds
    == (exposures.is_empty()
      or ((every level in levels { exposures.count(given => given.0 == level) == 1 })
        and every given in exposures { levels.has(given.0) }))
  claim if succeeds {
    result.size == levels.size and every k, shot in result {
      shot.level == levels[k]
        and if exposures.is_empty() {
          shot.time == 1
        } else {
          exposures.has((levels[k], shot.time))
        }
    }
  }

  if exposures.is_empty() { return levels.map(level => Shot { level }) }
  for (level, _) in exposures {
    if not levels.has(level) { fail Mismatch.stray_time(level) }
  }

  var shots = List<Shot>()
  for level in levels {
    [(_, time)] =
      exposures.filter(given => given.0 == level) else fail Mismatch.needs_one_time(level)
    shots.push(Shot { level, time })
  }

  shots
}

// They're in order, darkest first. A line fits any two, so it takes three to check one.
pub type Captures {
  pub readonly width: Extent,
  pub readonly height: Extent,
  pub readonly clip: u16,  // A reading is clipped if the camera's own value is this or more.
  pub readonly calibration: Calibration,
  all: List<Capture>,
} where all.size >= 3
  claim every k in 1..@all.size { @all[k - 1].shot.level < @all[k].shot.level }
  claim @calibration.format.width == @width

pub fn Captures.of(
  take all: List<Capture>,
  clip: Int? = none,
  take dark: Raster? = none,
  take flat: Raster? = none,
) -> Captures {
  claim if succeeds {
    is_permutation(result.all, all) and result.calibration.is_by(dark, flat)
  }

  claim if succeeds {
    full_scale = result.all[0].raster.format.full_scale
    result.clip == (clip else full_scale) and 1 <= result.clip <= full_scale
  }

  if all.size < 3 { fail Mismatch.too_few }
  all.sort_by(capture => capture.shot.level)
  for k in 1..all.size {
    (below, above) = (all[k - 1].shot.level, all[k].shot.level)
    if below == above { fail Mismatch.level_given_twice(below) }
    if all[k - 1].raster.format != all[k].raster.format {
      fail Mismatch.different_format(below, above)
    }
  }

  Format { width, height, full_scale } = all[0].raster.format
  least_clipped = clip else Int(full_scale)
  if not 1 <= least_clipped <= full_scale { fail Mismatch.bad_clip(full_scale) }
  calibration = Calibration.of(dark, flat, all[0].raster.format, u16(least_clipped))
  Captures { width, height, clip: u16(least_clipped), calibration, all }
}

pub fn Captures.count(self) -> u8 { u8(@all.size) }

pub fn Captures.levels(self) -> List<Level> { @all.map(capture => capture.shot.level) }

pub fn Captures.shots(self) -> List<Shot> { @all.map(capture => capture.shot) }

// Fills `rows` with the camera's own values, with two bytes for each and the higher first.
pub fn Captures.read(self, capture: Size, top: Size, edit rows: [u8]) {
  @all[capture].raster.read(top, edit rows)
}

// Calibrates rows that `read` has filled.
pub fn Captures.calibrate(self, top: Size, edit rows: [u8]) {
  if not @calibration.is_empty() { @calibration.frames(top, rows.size).calibrate(edit rows) }
}

// Whether every read of this capture so far has agreed with `image`, which has all of its readings.
// A proof can't know that a file stays as it is, so this is the condition of claims about them.
pub spec fn Captures.holds(self, capture: Int, image: [u8]) -> Bool {
  image.size == @height * 2 * @width
    and every Captures.read(_, k, top, rows) returned _ {
      from = top * 2 * @width
      k != capture or from + rows.size > image.size or rows == image[from..from + rows.size]
    }
}

// All that the camera read, with two bytes for each reading. A dark or a flat that isn't given is
// ignored.
pub spec data Images { captures: List<List<u8>>, dark: List<u8>, flat: List<u8> }

pub spec fn Captures.hold(self, images: Images) -> Bool {
  images.captures.size == @all.size
    and (every capture, image in images.captures { @holds(capture, image) })
    and images.dark.size == images.flat.size == @height * 2 * @width
    and @calibration.holds(images.dark, images.flat)
}

pub spec fn Images.camera(self, capture: Int, place: Int) -> u16 {
  reading_in(@captures.get(capture) else [], place)
}

// The calibrated reading of the pixel at `y * width + x`.
pub spec fn Captures.reading(self, images: Images, capture: Int, place: Int) -> u16 {
  (dark, flat) = (reading_in(images.dark, place), reading_in(images.flat, place))
  u16(@calibration.reading(images.camera(capture, place), dark, flat))
}

pub spec fn Captures.readings(self, images: Images, place: Int) -> [u16] {
  range_list(0, images.captures.size).map(capture => @reading(images, capture, place))
}

pub spec fn Captures.is_clipped(self, images: Images, capture: Int, place: Int) -> Bool {
  images.camera(capture, place) >= @clip or @reading(images, capture, place) == 65_535
}

// A run of rows that one core works through, a band at a time.
pub data Strip { top: Size, bottom: Size }

pub spec fn Strip.has_whole_bands(self, height: Int) -> Bool {
  @top % band_rows == 0 and (@bottom % band_rows == 0 or @bottom == height)
}

// Whether the strips run from the top down to row `end`, with no gap and no overlap.
pub spec fn run_down_to(strips: [Strip], end: Int) -> Bool {
  last = strips.last() else return end == 0
  last.top < last.bottom == end and run_down_to(strips[..strips.size - 1], last.top)
}

// Tall strips need less setting up, and short ones at the end let the cores finish together. No
// band is split between two, and nor is a cell of `cell_side` rows.
pub fn Captures.strips(self, cell_side: Extent) -> List<Strip> {
  claim run_down_to(result, @height)
  claim every strip in result { strip.top < strip.bottom <= @height }
  claim if cell_side == 1 {
    every strip in result { strip.has_whole_bands(@height) }
  }

  var strips = List<Strip>(), top = 0
  while top < @height {
    invariant run_down_to(strips, min(top, @height))

    rows = ((@height - top) / 8).clamp(16, 128).round_up(max(cell_side, band_rows))
    strips.push(Strip { top, bottom: min(top + rows, @height) })
    top += rows
  }

  strips
}

// Calls `work` for each strip on all cores, and `add` with each result from the top.
pub fn Captures.fold_strips<S: Owned, R: Copy + Owned, E: Copy>(
  self,
  cell_side: Extent,
  take initial: S,
  work: concurrent fn(Strip) -> R fails E,
  add: concurrent fn(edit S, take R) fails E,
) -> S {
  total = cores.fold(@strips(cell_side), :in_order, initial, work, add)
  for capture in @all { capture.raster.check_unchanged() }
  @calibration.check_unchanged()
  total
}
