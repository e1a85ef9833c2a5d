// Derives each cell's ideal gain and offset.
//
// A pixel's apparent level is close to `slope * level + intercept`. That line is fitted to the
// captures, averaged over a cell's working pixels, and inverted.

import parallel
import ./correction { TrimRow }
import ./drive { offset_steps, unit_gain, zero_offset }
import ./layout { Layout }
import ./lookup { look_up }
import ./panel { Level, Panel }
import ./response { Response }

// Returns a row of trims for each row of cells.
pub fn ideal_trims(panel: Panel, response: Response, layout: Layout) -> List<TrimRow> {
  require layout.width == panel.width, layout.height == panel.height

  weights = capture_weights(panel.levels())
  side = layout.cell_side()
  parallel.filled_by(layout.rows(), row => {
    var sums = LineSums.new(layout.columns() * side)
    for y in row * side..min((row + 1) * side, panel.height) {
      is_dead = panel.dead_in_row(y)
      sums.count_working(is_dead)
      for capture, weight in weights {
        apparent = look_up(response.apparent_level, panel.readings_in_row(capture, y))
        sums.add(apparent, is_dead, weight)
      }
    }

    for _ in 0..layout.cell_shift { sums = sums.halved() }
    sums.inverted()
  })
}

// How much one capture's apparent level adds to a pixel's slope and intercept.
data Weight { slope: F32, intercept: F32 }

// The eye sees an error in proportion to its level, so the fit minimizes relative errors. That's
// ordinary least squares of `apparent / level` against `1 / level`. Every pixel has the same
// levels, so the solution is the same weighted sum for all of them.
fn capture_weights(levels: [Level]) -> List<Weight> {
  inverses = levels.map(level => 1.0 / F64(level))
  count = F64(levels.size)
  mean = inverses.sum() / count
  spread = inverses.sum(inverse => (inverse - mean).powi(2))
  inverses.map(inverse => {
    intercept = inverse * (inverse - mean) / spread
    Weight { slope: F32(inverse / count - mean * intercept), intercept: F32(intercept) }
  })
}

// The level at which an offset should cancel an error in a gain, to leave the least relative error.
pub fn pivot_level(levels: [Level]) -> F32 {
  F32(levels.sum(level => 1.0 / F64(level)) / levels.sum(level => 1.0 / F64(level).powi(2)))
}

// Totals over the working pixels of each column, in one row of cells.
type LineSums { slopes: List<F32>, intercepts: List<F32>, working: List<F32> }
  where intercepts.size == slopes.size and working.size == slopes.size

fn LineSums.new(columns: Size) -> LineSums {
  zeros = List.filled(columns, F32(0))
  LineSums { slopes: zeros, intercepts: zeros, working: zeros }
}

simd fn LineSums.count_working(edit self, is_dead: [Bool]) {
  require is_dead.size <= @working.size

  for x, dead in is_dead {
    @working[x] += if dead { 0.0 } else { 1.0 }
  }
}

simd fn LineSums.add(edit self, apparent: [F32], is_dead: [Bool], weight: Weight) {
  require is_dead.size == apparent.size, apparent.size <= @slopes.size

  for x, level in apparent {
    counted = if is_dead[x] { 0.0 } else { level }
    @slopes[x] += weight.slope * counted
    @intercepts[x] += weight.intercept * counted
  }
}

fn LineSums.halved(self) -> LineSums {
  LineSums {
    slopes: pair_sums(@slopes),
    intercepts: pair_sums(@intercepts),
    working: pair_sums(@working),
  }
}

simd fn pair_sums(values: [F32]) -> List<F32> {
  var sums = List.filled(values.size / 2, F32(0))
  for x in 0..sums.size { sums[x] = values[2 * x] + values[2 * x + 1] }
  sums
}

// A cell that needs more than a trim can hold gets the most that it can, and the grade shows the
// rest. A cell with no working pixel is left alone.
simd fn LineSums.inverted(self) -> TrimRow {
  var gains = List.filled(@slopes.size, u16(0)), offsets = List.filled(@slopes.size, u16(0))
  for x, working in @working {
    scale = 1.0 / max(@slopes[x], 0.25 * working)
    gain = if working > 0.0 { working * scale } else { 1.0 }
    offset = if working > 0.0 { -@intercepts[x] * scale } else { 0.0 }
    gains[x] = nearest_u16(gain * F32(unit_gain))
    offsets[x] = nearest_u16(offset * F32(offset_steps) + F32(zero_offset))
  }

  TrimRow { gains, offsets }
}

pub inline fn nearest_u16(value: F32) -> u16 { u16((value + 0.5).to_int_clamped(0, 65_535)) }
