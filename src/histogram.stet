// Counts 16-bit values, which gives a whole panel's medians without sorting it.

import cpu/simd512

// The values from `low` to `high`, including both.
pub data Window { low: u16, high: u16 } where low <= high

// The counts start at `low`, and reach only as far as the values have needed. So a histogram is
// cheap to make and to merge. A u32 holds any count, since a panel has fewer than 2^32 pixels.
pub type Histogram { low: u16 = 0, counts: List<u32> = [] }

pub fn Histogram.new() -> Histogram { Histogram {} }

pub fn Histogram.of(values: [u16]) -> Histogram {
  var counted = Histogram.new()
  counted.add_all(values)
  counted
}

pub fn Histogram.add_all(edit self, values: [u16]) {
  if values.is_empty() { return }
  (least, most) = range_of(values)
  @cover(least, most)
  count_into(edit @counts, @low, values)
}

pub fn Histogram.remove(edit self, value: u16) { @counts[Int(value) - @low] -= 1 }

pub fn Histogram.merge(edit self, other: Histogram) {
  if other.counts.is_empty() { return }
  @cover(other.low, u16(other.low + other.counts.size - 1))
  add_counts(edit @counts[other.low - @low..][..other.counts.size], other.counts)
}

// A range that has to grow gets a margin, so that it seldom has to again.
fn Histogram.cover(edit self, least: u16, most: u16) {
  margin = (most - least) / 8
  if @counts.is_empty() { @low = least.saturating_sub(margin) }
  if least < @low {
    added = @low - least.saturating_sub(margin)
    @counts = List.filled(added, u32(0)) + @counts
    @low -= added
  }

  if most - @low >= @counts.size {
    @counts.grow_to(Int(most.saturating_add(margin) - @low) + 1, 0)
  }
}

// Returns the least value and the greatest.
pub simd fn range_of(values: [u16]) -> (u16, u16) {
  claim every value in values { result.0 <= value <= result.1 }

  simd512.enable()
  var least = u16.max_value(), most = u16(0)
  for value in values { (least, most) = (min(least, value), max(most, value)) }
  (least, most)
}

fn count_into(edit counts: [u32], low: u16, values: [u16]) {
  for group in 0..values.size / 8 {
    for k in 0..8 { counts[Int(values[8 * group + k]) - low] += 1 }
  }

  for value in values[values.size / 8 * 8..] { counts[Int(value) - low] += 1 }
}

simd fn add_counts(edit counts: [u32], more: [u32]) {
  require counts.size == more.size

  for k, count in more { counts[k] += count }
}

pub data Bin { value: u16, count: Int }

// The values that occurred, in order.
pub fn Histogram.bins(self) -> List<Bin> {
  var bins = List<Bin>()
  for k, count in @counts {
    if count > 0 { bins.push(Bin { value: u16(@low + k), count }) }
  }

  bins
}

// Returns what would be at this index if the values were sorted.
pub fn Histogram.value_at(self, index: Int) -> u16? {
  if index < 0 { return none }
  var passed = 0
  for k, count in @counts {
    passed += count
    if passed > index { return u16(@low + k) }
  }

  none
}

// Returns the first value at which this share of the total weight is reached, if there are any.
pub fn percentile(bins: [Bin], percent: Int, weight: fn(Bin) -> Int) -> u16? {
  total = bins.sum(weight)
  var reached = 0
  for bin in bins {
    reached += weight(bin)
    if 100 * reached >= percent * total { return bin.value }
  }

  none
}
