// Counts 16-bit values, which gives a whole panel's medians without sorting it.

import parallel

// A u32 holds any count, since the largest panel has fewer than 2^32 pixels.
pub type Histogram { counts: List<u32> } where counts.size == 65_536

pub fn Histogram.new() -> Histogram { Histogram { counts: List.filled(65_536, u32(0)) } }

pub inline fn Histogram.add(edit self, value: u16) { @counts[value] += 1 }

// Calls `add_row` for each row, on all cores.
pub fn of_rows(rows: Size, add_row: pure fn(edit Histogram, Int)) -> Histogram {
  parts = min(1 + rows / 128, 8)
  parallel.fold(rows, parts, Histogram.new(), add_row, (edit all, take part) => all.merge(part))
}

simd fn Histogram.merge(edit self, other: Histogram) {
  for value in 0..65_536 { @counts[value] += other.counts[value] }
}

pub data Bin { value: u16, count: Int }

// The values that occurred, in order.
pub fn Histogram.bins(self) -> List<Bin> {
  var bins = List<Bin>()
  for value, count in @counts {
    if count > 0 { bins.push(Bin { value: u16(value), count }) }
  }

  bins
}

// Returns the first value at which half of the total weight is reached, or none if it's empty.
pub fn Histogram.median_by(self, weight: fn(Bin) -> Int) -> u16? {
  bins = @bins()
  total = bins.sum(weight)
  var reached = 0
  for bin in bins {
    reached += weight(bin)
    if 2 * reached >= total { return bin.value }
  }

  none
}

// Of an even number of values, this is the lower of the middle two.
pub fn Histogram.median(self) -> u16? { @median_by(bin => bin.count) }
