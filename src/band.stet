// A band is four rows of a panel, in every capture. It's small enough to stay in a core's cache,
// and the vector loops work through it in blocks of 16 columns.

part proofs/band

import cpu/simd512
import ./calibration { Calibration }
import ./captures { Captures, Images }
import ./layout { Extent }
import ./pgm { largest, reading_in }

pub const band_rows = 4
pub const lanes = 16

// One row of a block. Each of these fills a vector register, or two with AVX2.
pub type Floats = [F32; lanes]
pub type Ints = [i32; lanes]

pub type Block = [Floats; band_rows]

// A bit for each column of a block, which is set where there's a dead pixel or none at all.
pub type Gaps = u16

// The rows are kept as a 16-bit PGM has them, so that they can be read straight from one.
pub type Band {
  pub readonly width: Extent,
  pub readonly captures: u8,
  pub readonly top: Size = 0,
  pub readonly rows: Size = 0,                 // The panel's last band may have fewer than four.
  pub readonly gaps: List<[Gaps; band_rows]>,  // For each block.
  pub readonly clip: u16 = 0,
  bytes: List<u8>,           // The calibrated readings.
  camera: List<u8>? = none,  // The camera's own, if there's a dark or a flat.
}
  claim @gaps.size == @width.ceil_div(lanes) and @rows <= band_rows

// A loop may load this many bytes past the end of a row, as long as it ignores them.
const slack = 64

pub fn Band.new(width: Extent, captures: u8) -> Band {
  Band {
    width,
    captures,
    gaps: List.filled(width.ceil_div(lanes), [Gaps(0); band_rows]),
    bytes: List.filled(Int(captures) * band_rows * 2 * width + slack, u8(0)),
  }
}

pub fn Band.load(edit self, from: Captures, top: Size, rows: Size) {
  require rows <= band_rows, from.width == @width, from.count() == @captures

  claim if succeeds { @top == top and @rows == rows }
  claim every x in 0..@gaps.size * lanes {
    every row in 0..band_rows { fails or @is_gap(row, x) == (row >= rows or x >= @width) }
  }

  claim every images: Images {
    if succeeds and from.hold(images) and top + rows <= from.height { @is_from(from, images) }
  }

  (@top, @rows, @clip) = (top, rows, from.clip)
  @read(from)
  if from.calibration.is_empty() { @camera = none } else { @calibrate(from) }

  var whole = [Gaps.max_value(); band_rows]
  whole[..rows].fill(0)
  @gaps.fill(whole)
  past_edge = Gaps.wrap(0x1_0000 - (2 << ((@width - 1) % lanes)))
  for edit gaps in @gaps[@gaps.size - 1] { gaps |= past_edge }
  prove every x in 0..@gaps.size * lanes {
    every row in 0..band_rows { @is_gap(row, x) == (row >= rows or x >= @width) }
  } by {
    edge_is_marked((@width - 1) % lanes, x % lanes)
  }
}

fn Band.read(edit self, from: Captures) {
  proved require from.width == @width and from.count() == @captures

  claim every images: Images {
    if succeeds and from.hold(images) and @top + @rows <= from.height {
      @has_cameras(@bytes, images)
    }
  }

  for capture in 0..Int(@captures) {
    invariant every done in 0..capture {
      every image: List<u8> {
        if from.holds(done, image) and @top + @rows <= from.height { @has_rows_of(done, image) }
      }
    }

    start = capture * band_rows * 2 * @width
    from.read(capture, @top, edit @bytes[start..start + @rows * 2 * @width])
  }
}

fn Band.calibrate(edit self, from: Captures) {
  proved require from.width == @width

  claim if succeeds { @camera == old @bytes }
  claim every images: Images {
    if succeeds
        and from.hold(images)
        and @top + @rows <= from.height
        and @has_cameras(old @bytes, images) {
      @is_calibrated(from, images)
    }
  }

  if edit @camera is some(kept) { kept.copy_from(@bytes) } else { @camera = @bytes }
  frames = from.calibration.frames(@top, @rows * 2 * @width)
  for capture in 0..Int(@captures) {
    invariant @bytes.size == (old @bytes).size
    invariant every at in capture * band_rows * 2 * @width..@bytes.size {
      @bytes[at] == (old @bytes)[at]
    }

    invariant every done in 0..capture {
      every index in 0..@rows * @width {
        @stored(@bytes, done, index) == frames.reading(@stored(old @bytes, done, index), index)
      }
    }

    start = capture * band_rows * 2 * @width
    frames.calibrate(edit @bytes[start..start + @rows * 2 * @width])
  }
}

// Whether each pixel has its calibrated reading in every capture, and is clipped if it should be.
pub spec fn Band.is_from(self, captures: Captures, images: Images) -> Bool {
  every capture in 0..Int(@captures) {
    every row in 0..@rows {
      every x in 0..@width {
        place = (@top + row) * @width + x
        @reading(capture, row, x) == captures.reading(images, capture, place)
          and @is_clipped(capture, row, x) == captures.is_clipped(images, capture, place)
      }
    }
  }
}

pub spec fn has_gap(gaps: Gaps, lane: Int) -> Bool { 0 <= lane < lanes and (gaps >> lane) & 1 == 1 }

pub spec fn Band.is_gap(self, row: Int, x: Int) -> Bool {
  not (0 <= row < band_rows and 0 <= x < @gaps.size * lanes)
    or has_gap(@gaps[x / lanes][row], x % lanes)
}

pub spec fn Band.reading(self, capture: Int, row: Int, x: Int) -> u16 {
  @bytes.be16(2 * ((capture * band_rows + row) * @width + x)) else 0
}

// One pixel's reading in each capture.
pub spec fn Band.readings(self, row: Int, x: Int) -> [u16] {
  range_list(0, @captures).map(capture => @reading(capture, row, x))
}

spec fn Band.camera_reading(self, capture: Int, row: Int, x: Int) -> u16 {
  reading_in(@camera else @bytes, (capture * band_rows + row) * @width + x)
}

pub spec fn Band.is_clipped(self, capture: Int, row: Int, x: Int) -> Bool {
  @camera_reading(capture, row, x) >= @clip or @reading(capture, row, x) == 65_535
}

proof fn edge_is_marked(last: Int, lane: Int) {
  require 0 <= last < lanes, 0 <= lane < lanes

  claim has_gap(Gaps.wrap(0x1_0000 - (2 << last)), lane) == (lane > last)
  claim has_gap(Gaps.max_value(), lane) and not has_gap(0, lane)
}

pub fn Band.leave_out(edit self, x: Size, y: Size) {
  claim every column in 0..@gaps.size * lanes {
    every row in 0..band_rows {
      @is_gap(row, column) == ((old self).is_gap(row, column) or (column == x and @top + row == y))
    }
  }

  @gaps[x / lanes][y - @top] |= Gaps(1) << (x % lanes)
}

pub fn Band.row(self, capture: Size, row: Size) -> [u8] {
  claim result.size == 2 * @width
  claim every x in 0..@width { result.load_be16(2 * x) == @reading(capture, row, x) }

  @bytes.chunk(capture * band_rows + row, 2 * @width)
}

fn Band.camera_row(self, capture: Size, row: Size) -> [u8] {
  claim result.size == 2 * @width
  claim every x in 0..@width { result.load_be16(2 * x) == @camera_reading(capture, row, x) }

  if @camera is some(bytes) {
    bytes.chunk(capture * band_rows + row, 2 * @width)
  } else {
    @row(capture, row)
  }
}

// Returns whether each reading in a row is clipped.
pub simd fn Band.clipped(self, capture: Size, row: Size) -> List<Bool> {
  claim result.size == @width
  claim every x in 0..@width { result[x] == @is_clipped(capture, row, x) }

  simd512.enable()
  (camera, readings, clip) = (@camera_row(capture, row), @row(capture, row), @clip)
  var clipped = List.filled(@width, false)
  for x in 0..@width {
    clipped[x] = calibration.is_clipped(camera.load_be16(2 * x), readings.load_be16(2 * x), clip)
  }

  clipped
}

// Most rows have none, and this is the quicker way to find that out.
pub fn Band.may_have_clipped(self, capture: Size, row: Size) -> Bool {
  claim result or every x in 0..@width { not @is_clipped(capture, row, x) }

  largest(@camera_row(capture, row)) >= @clip
    or (@camera is not none and largest(@row(capture, row)) == 65_535)
}

pub inline fn Band.block(self, capture: u8, row: Size, block: u16) -> Ints {
  require row < band_rows

  claim every k in 0..lanes { result[k] == @reading(capture, row, block * lanes + k) }

  at = 2 * ((Int(capture) * band_rows + row) * @width + Int(block) * lanes)
  bytes = @bytes[at..at + 2 * lanes]
  var readings = [i32(0); lanes]
  for k in 0..lanes { readings[k] = bytes.load_be16(2 * k) }
  readings
}

pub inline fn zero_in_gaps(values: Floats, gaps: Gaps) -> Floats {
  claim every k in 0..lanes {
    identical(result[k], if has_gap(gaps, k) { 0.0 } else { values[k] })
  }

  var kept = [F32(0); lanes]
  for k in 0..lanes {
    kept[k] = if (gaps >> k) & 1 == 1 { 0.0 } else { values[k] }
  }

  kept
}

pub inline fn has_gaps(gaps: [Gaps; band_rows]) -> Bool {
  claim result or every row in 0..band_rows { gaps[row] == 0 }

  gaps[0] | gaps[1] | gaps[2] | gaps[3] != 0
}
