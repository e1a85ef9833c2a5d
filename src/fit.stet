// Derives each cell's ideal gain and offset.
//
// A pixel's apparent level is close to `slope * level + intercept`. That line is fitted to the
// captures, averaged over a cell's working pixels, and inverted.

part proofs/fit

import cores
import cpu/simd
import cpu/simd512
import ./band { Band, band_rows, lanes, zero_in_gaps }
import ./captures { Level, Strip, run_down_to }
import ./drive { offset_steps, unit_gain, zero_offset }
import ./histogram { Histogram }
import ./layout { Layout }
import ./lookup { gather }
import ./panel { Panel }
import ./response { Response }
import ./trims { TrimRow, TrimStrip }

// The trims from the top down, and a count of their gains.
pub data Fitted { strips: List<TrimStrip>, gains: Histogram }

pub spec fn rows_in(strips: [TrimStrip]) -> Int { strips.sum(strip => strip.rows()) }

pub fn ideal_trims(panel: Panel, response: Response, layout: Layout) -> Fitted {
  require layout.width == panel.width, layout.height == panel.height

  claim if succeeds { rows_in(result.strips) == layout.rows() }

  // Huge pages are quicker to get and to give back, but they'd only add to a small correction's
  // cost.
  if layout.rows() * layout.columns() >= 4_000_000 { cores.use_huge_pages() }
  fitted = panel.captures.fold_strips(
    layout.cell_side(),
    Fitted { strips: [], gains: Histogram.new() },
    strip => fit_strip(panel, response, layout, strip),
    (edit all, take below) => {
      all.gains.merge(below.gains)
      all.strips.append(take below.strips)
    },
  )

  spec strips = panel.captures.strips(layout.cell_side())
  prove rows_in(fitted.strips) == strips.sum(strip => rows_ended_in(strip, layout))
  proof rows_add_up(strips, layout.height, layout)
  fitted
}

fn fit_strip(panel: Panel, response: Response, layout: Layout, strip: Strip) -> Fitted {
  proved require strip.top <= strip.bottom <= layout.height and layout.height == panel.height

  claim if succeeds { rows_in(result.strips) == rows_ended_in(strip, layout) }

  weights = capture_weights(panel.levels())
  side = layout.cell_side()
  var sums = LineSums.new(panel.width.round_up(max(side, lanes)))
  var trims = TrimRow.new(layout.columns()), gains = Histogram.new()
  var fitted = TrimStrip.new(layout.columns(), (strip.bottom - strip.top).ceil_div(side))
  spec var done = strip.top
  panel.each_band(strip, band => {
    invariant fitted.rows() == rows_ended_by(done, layout) - rows_ended_by(strip.top, layout)

    prove done == band.top
    spec done = done + band.rows
    for row in 0..band.rows {
      invariant fitted.rows()
        == rows_ended_by(band.top + row, layout) - rows_ended_by(strip.top, layout)

      y = band.top + row
      proof one_row_further(y, layout)
      sums.add(band, row, response, weights, starts_cell: y % side == 0)
      if (y + 1) % side == 0 or y + 1 == panel.height {
        sums.invert_cells(side, edit trims)
        gains.add_all(trims.gains)
        fitted.push(trims)
      }
    }
  })

  Fitted { strips: [fitted], gains }
}

// How much one capture's apparent level adds to a pixel's slope and intercept.
data Weight { slope: F32, intercept: F32 }

// The eye sees an error in proportion to its level, so the fit minimizes relative errors. That's
// ordinary least squares of `apparent / level` against `1 / level`. Every pixel has the same
// levels, so the solution is the same weighted sum for all of them.
fn capture_weights(levels: [Level]) -> List<Weight> {
  inverses = levels.map(level => 1.0 / F64(level))
  count = F64(levels.size)
  mean = inverses.sum() / count
  spread = inverses.sum(inverse => (inverse - mean).powi(2))
  inverses.map(inverse => {
    intercept = inverse * (inverse - mean) / spread
    Weight { slope: F32(inverse / count - mean * intercept), intercept: F32(intercept) }
  })
}

// The level at which an offset should cancel an error in a gain, to leave the least relative error.
pub fn pivot_level(levels: [Level]) -> F32 {
  F32(levels.sum(level => 1.0 / F64(level)) / levels.sum(level => 1.0 / F64(level).powi(2)))
}

// Totals over the working pixels of each column, in one row of cells.
type LineSums { slopes: List<F32>, intercepts: List<F32>, working: List<F32> }
  where intercepts.size == slopes.size and working.size == slopes.size

fn LineSums.new(columns: Size) -> LineSums {
  zeros = List.filled(columns, F32(0))
  LineSums { slopes: zeros, intercepts: zeros, working: zeros }
}

// Adds one row of a band, which replaces the totals if it's the first in its cells.
simd fn LineSums.add(
  edit self,
  band: Band,
  row: Size,
  response: Response,
  weights: [Weight],
  starts_cell: Bool,
) {
  require row < band_rows, weights.size == band.captures, response.tables.size == weights.size
  require band.gaps.size * lanes <= @slopes.size

  simd.enable_gathers()
  simd512.enable()
  for block, gaps in band.gaps {
    at = block * lanes
    var slope = [F32(0); lanes], intercept = [F32(0); lanes], working = [F32(0); lanes]
    if not starts_cell {
      for k in 0..lanes { slope[k] = @slopes[at + k] }
      for k in 0..lanes { intercept[k] = @intercepts[at + k] }
      for k in 0..lanes { working[k] = @working[at + k] }
    }

    missing = gaps[row]
    for capture, weight in weights {
      table = response.tables[capture].apparent_level
      var apparent = gather(table, band.block(u8(capture), row, u16(block)))
      if missing != 0 { apparent = zero_in_gaps(apparent, missing) }
      for k in 0..lanes { slope[k] += weight.slope * apparent[k] }
      for k in 0..lanes { intercept[k] += weight.intercept * apparent[k] }
    }

    counted = zero_in_gaps([F32(1); lanes], missing)
    for k in 0..lanes { @slopes[at + k] = slope[k] }
    for k in 0..lanes { @intercepts[at + k] = intercept[k] }
    for k in 0..lanes { @working[at + k] = working[k] + counted[k] }
  }
}

fn LineSums.invert_cells(self, side: Size, edit trims: TrimRow) {
  if side == 1 { @invert(edit trims) } else { @halved().invert_cells(side / 2, edit trims) }
}

fn LineSums.halved(self) -> LineSums {
  LineSums {
    slopes: pair_sums(@slopes),
    intercepts: pair_sums(@intercepts),
    working: pair_sums(@working),
  }
}

simd fn pair_sums(values: [F32]) -> List<F32> {
  simd512.enable()
  var sums = List.filled(values.size / 2, F32(0))
  for x in 0..sums.size { sums[x] = values[2 * x] + values[2 * x + 1] }
  sums
}

// A cell that needs more than a trim can hold gets the most that it can, and the grade shows the
// rest. A cell with no working pixel is left alone.
simd fn LineSums.invert(self, edit trims: TrimRow) {
  require trims.gains.size <= @working.size

  simd512.enable()
  for x in 0..trims.gains.size {
    working = @working[x]
    (slope, least) = (@slopes[x], 0.25 * working)
    scale = 1.0 / (if slope > least { slope } else { least })
    gain = if working > 0.0 { working * scale } else { 1.0 }
    offset = if working > 0.0 { @intercepts[x] * scale } else { 0.0 }
    trims.gains[x] = nearest_u16(gain * F32(unit_gain))
    trims.offsets[x] = nearest_u16(offset.mul_add(-F32(offset_steps), F32(zero_offset)))
  }
}

pub inline fn nearest_u16(value: F32) -> u16 { u16((value + 0.5).to_int_clamped(0, 65_535)) }
