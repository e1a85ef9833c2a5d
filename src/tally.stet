// Finds a capture's median, given a window that it's guessed to be in. Only the few readings in the
// window are counted one by one, and the rest are just compared with it, 32 at a time.

import masks
import cpu/filters
import cpu/simd512
import ./histogram { Histogram, Window }

pub type Tally { window: Window, below: Int = 0, inside: Histogram = Histogram.new() }

pub fn Tally.new(window: Window) -> Tally { Tally { window } }

// `row` is as a `Band` has it, and `scratch` needs room for 32 more readings than that.
pub fn Tally.add_row(edit self, row: [u8], edit scratch: [u16]) {
  require row.size <= 2 * 65_535, scratch.size >= row.size / 2 + 32

  (below, inside) = sift(row, @window, edit scratch)
  @below += below
  @inside.add_all(scratch[..inside])
}

// Takes back a reading that was added.
pub fn Tally.remove(edit self, reading: u16) {
  if reading < @window.low {
    @below -= 1
  } else if reading <= @window.high {
    @inside.remove(reading)
  }
}

pub fn Tally.merge(edit self, other: Tally) {
  @below += other.below
  @inside.merge(other.inside)
}

// Returns the median of all `count` readings, or none if it isn't in the window. Of an even number,
// it's the lower of the middle two.
pub fn Tally.median(self, count: Size) -> u16? { @inside.value_at((count - 1) / 2 - @below) }

// Copies out the readings that are in the window. Returns how many are below it, and inside it.
simd fn sift(row: [u8], window: Window, edit inside: [u16]) -> (Int, Size) {
  require row.size <= 2 * 65_535, inside.size >= row.size / 2 + 32

  simd512.enable()
  (low, span) = (window.low, window.high - window.low)
  var lanes_below = [u16(0); 32], count: Size = 0
  for block in 0..row.size / 64 {
    var readings = [u16(0); 32]
    for k in 0..32 { readings[k] = row.load_be16(64 * block + 2 * k) }

    // A reading below the window wraps to beyond its span.
    for k in 0..32 {
      lanes_below[k] += if readings[k] < low { 1 } else { 0 }
    }

    chosen = masks.bitmask_x32(k => readings[k] -% low <= span)
    count = filters.append_selected_u16(readings, chosen, edit inside, count)
  }

  var below = lanes_below.sum(lane => Int(lane))
  for x in row.size / 64 * 32..row.size / 2 {
    reading = row.load_be16(2 * x)
    if reading < low {
      below += 1
    } else if reading <= window.high {
      inside[count] = reading
      count += 1
    }
  }

  (below, count)
}
