// Measures how uneven a panel looks at each level, from its working pixels' brightness.
//
// A patch is 8 by 8 pixels. One starts at every fourth pixel, so that a blotch can't escape by
// lying across their corners. Each is summed from 2 by 2 tiles, and a band is one row of tiles.

import math
import cpu/simd512
import ./band { Band, Block, Gaps, band_rows, has_gap, has_gaps, lanes, zero_in_gaps }
import ./layout { Extent }

const tile_side = band_rows

// Both are deviations from the typical brightness, as fractions of it.
pub data Unevenness {
  blotch: F64,  // The mean of the worst patch, whether that's too bright or too dim.
  grain: F64,   // The root mean square of the pixels.
}

// The typical brightness at one level.
pub data Target { brightness: F32, inverse: F32 }

pub fn Target.of(typical: u16) -> Target {
  Target { brightness: F32(typical), inverse: 1.0 / F32(typical) }
}

pub spec fn Target.deviation(self, brightness: F32) -> F32 { (brightness - @brightness) * @inverse }

// The deviations in one column of a band, from the top. A gap's is 0.
pub type Column = [F32; band_rows]

// Totals for each column of a band, at one level.
pub type ColumnSums { pub readonly deviations: List<F32>, squares: List<F32> }
  where squares.size == deviations.size

pub fn ColumnSums.new(width: Extent) -> ColumnSums {
  size = width.round_up(lanes)
  ColumnSums { deviations: List.filled(size, F32(0)), squares: List.filled(size, F32(0)) }
}

// The sum of a column's deviations, and of their squares.
pub spec data ColumnTotals { deviations: F32, squares: F32 }

pub spec fn totals_of(column: Column) -> ColumnTotals {
  (a, b, c, d) = (column[0], column[1], column[2], column[3])
  ColumnTotals { deviations: a + b + c + d, squares: a * a + b * b + c * c + d * d }
}

pub spec fn ColumnSums.at(self, x: Int) -> ColumnTotals {
  ColumnTotals { deviations: @deviations.get(x) else 0.0, squares: @squares.get(x) else 0.0 }
}

pub spec fn ColumnSums.has(self, x: Int, column: Column) -> Bool {
  0 <= x < @deviations.size and identical(@at(x), totals_of(column))
}

pub spec fn ColumnSums.starts_like(self, other: ColumnSums, end: Int) -> Bool {
  @deviations.size == other.deviations.size and every x in 0..min(end, @deviations.size) {
    identical(@deviations[x], other.deviations[x]) and identical(@squares[x], other.squares[x])
  }
}

pub spec fn column_of(
  brightness: Block,
  gaps: [Gaps; band_rows],
  target: Target,
  k: Int,
) -> Column {
  require 0 <= k < lanes

  [
    if has_gap(gaps[0], k) { 0.0 } else { target.deviation(brightness[0][k]) },
    if has_gap(gaps[1], k) { 0.0 } else { target.deviation(brightness[1][k]) },
    if has_gap(gaps[2], k) { 0.0 } else { target.deviation(brightness[2][k]) },
    if has_gap(gaps[3], k) { 0.0 } else { target.deviation(brightness[3][k]) },
  ]
}

pub inline fn ColumnSums.set(
  edit self,
  block: u16,
  brightness: Block,
  gaps: [Gaps; band_rows],
  target: Target,
) {
  claim every k in 0..lanes {
    @has(block * lanes + k, column_of(brightness, gaps, target, k))
  }

  claim @starts_like(old self, block * lanes)

  var each = [[F32(0); lanes]; band_rows]
  for row in 0..band_rows {
    for k in 0..lanes {
      each[row][k] = (brightness[row][k] - target.brightness) * target.inverse
    }
  }

  if has_gaps(gaps) {
    for row in 0..band_rows { each[row] = zero_in_gaps(each[row], gaps[row]) }
  }

  prove every row in 0..band_rows {
    every k in 0..lanes {
      identical(each[row][k], column_of(brightness, gaps, target, k)[row])
    }
  }

  at = Int(block) * lanes
  edit deviations = @deviations[at..at + lanes]
  for k in 0..lanes {
    deviations[k] = each[0][k] + each[1][k] + each[2][k] + each[3][k]
  }

  for row in 0..band_rows {
    for k in 0..lanes { each[row][k] *= each[row][k] }
  }

  edit squares = @squares[at..at + lanes]
  for k in 0..lanes {
    squares[k] = each[0][k] + each[1][k] + each[2][k] + each[3][k]
  }
}

// The totals for each tile of a band, with a list of deviations for each capture. The band is whole
// if every pixel of every tile works.
type Tiles { is_whole: Bool, working: List<F32>, deviations: List<List<F32>> }

// What's been seen in a run of bands. Its first and last are kept, for the patches that lie across
// its edges.
pub type Survey {
  // All that it has been given: for each band and each capture, the totals of each column.
  pub readonly bands: ProofOnly<List<List<List<ColumnTotals>>>> = proof_only([]),
  first: Tiles? = none,
  last: Tiles? = none,       // This is none until there are two bands.
  worst: List<F32>,          // For each capture.
  squares: List<List<F32>>,  // For each capture, and each band.
}

pub fn Survey.new(captures: Size) -> Survey {
  Survey { worst: List.filled(captures, F32(0)), squares: List.filled(captures, List<F32>()) }
}

pub spec fn Survey.captures(self) -> Int { @worst.size }

pub spec fn totals_in(band: Band, columns: [ColumnSums]) -> [[ColumnTotals]] {
  columns.map(sums => range_list(0, band.gaps.size * lanes).map(x => sums.at(x)))
}

// Adds the next band down, given its sums for each capture.
pub fn Survey.add(edit self, band: Band, columns: [ColumnSums]) {
  claim identical(@bands, old @bands + [totals_in(band, columns)])

  @bands = proof_only(@bands + [totals_in(band, columns)])

  // A row is padded with empty columns to whole tiles, and to at least one whole patch.
  padded = max(band.width.round_up(tile_side), 2 * tile_side)
  for capture, sums in columns { @squares[capture].push(total(sums.squares[..padded])) }
  working = working_in_tiles(band.gaps, padded / tile_side)
  @add_tiles(Tiles {
    is_whole: total(working) == F32(padded * tile_side),
    working,
    deviations: columns.map(sums => tile_sums(sums.deviations[..padded])),
  })
}

// Adds the next run of bands down.
pub fn Survey.append(edit self, take below: Survey) {
  claim identical(@bands, old @bands + below.bands) and @captures() == (old self).captures()

  Survey { bands, first, last, worst, squares } = take below
  @bands = proof_only(@bands + bands)
  if take first is some(tiles) { @add_tiles(tiles) }
  if last is not none { @last = last }
  for capture, blotch in worst {
    @worst[capture] = max(@worst[capture], blotch)
    @squares[capture].extend(squares[capture])
  }
}

fn Survey.add_tiles(edit self, take lower: Tiles) {
  if @last is some(upper) {
    find_worse(edit @worst, upper, lower)
  } else if @first is some(upper) {
    find_worse(edit @worst, upper, lower)
  }

  if @first is none { @first = lower } else { @last = lower }
}

// Returns a result for each capture, given the number of pixels that work.
pub fn Survey.finish(take self, working: Size) -> List<Unevenness> {
  require working > 0

  claim result.size == @captures()

  // A lone band is paired with itself, which leaves its means as they are.
  if @last is none and @first is some(only) { find_worse(edit @worst, only, only) }
  List.filled_by(@worst.size, capture => Unevenness {
    blotch: F64(@worst[capture]),
    grain: (@squares[capture].sum(of_band => F64(of_band)) / F64(working)).sqrt(),
  })
}

simd fn total(values: [F32]) -> F32 {
  simd512.enable()
  math.sum(values)
}

fn working_in_tiles(gaps: [[Gaps; band_rows]], tiles: Size) -> List<F32> {
  var working = List.filled(gaps.size * lanes / tile_side, F32(tile_side * tile_side))
  for block, rows in gaps {
    if not has_gaps(rows) { continue }
    for x in 0..lanes / tile_side {
      missing = rows.sum(row => ((row >> (tile_side * x)) & 0b1111).count_ones())
      working[block * lanes / tile_side + x] -= F32(missing)
    }
  }

  working.truncate(tiles)
  working
}

simd fn tile_sums(columns: [F32]) -> List<F32> {
  simd512.enable()
  var tiles = List.filled(columns.size / 4, F32(0))
  for x in 0..tiles.size {
    tiles[x] = (columns[4 * x] + columns[4 * x + 1]) + (columns[4 * x + 2] + columns[4 * x + 3])
  }

  tiles
}

fn find_worse(edit worst: [F32], upper: Tiles, lower: Tiles) {
  for capture, edit blotch in worst { blotch = max(blotch, worst_patch(upper, lower, capture)) }
}

simd fn worst_patch(upper: Tiles, lower: Tiles, capture: Size) -> F32 {
  simd512.enable()
  tiles = upper.working.size
  (upper_working, lower_working) = (upper.working[..tiles], lower.working[..tiles])
  (upper_sums, lower_sums) =
    (upper.deviations[capture][..tiles], lower.deviations[capture][..tiles])

  // Floats with no sign are in the same order as their bits, and an integer maximum vectorizes.
  var worst = u32(0)
  if upper.is_whole and lower.is_whole {
    for x in 1..tiles {
      worst = max(worst, patch_sum(upper_sums, lower_sums, x).abs().bits())
    }

    return F32.from_bits(worst) / F32(4 * tile_side * tile_side)
  }

  for x in 1..tiles {
    // A patch with no working pixel has a sum of 0.
    working = max(patch_sum(upper_working, lower_working, x), 1.0)
    worst = max(worst, (patch_sum(upper_sums, lower_sums, x) / working).abs().bits())
  }

  F32.from_bits(worst)
}

inline fn patch_sum(upper: [F32], lower: [F32], x: Size) -> F32 {
  upper[x - 1] + upper[x] + lower[x - 1] + lower[x]
}
