// Predicts how bright each pixel will be, once a stored correction is driving it.
//
// This reads each pixel's own measurements at its new drive, and not the line that was fitted to
// them, so whatever a line can't describe stays in the prediction. Its apparent level is taken on
// the *stretch* between the captures on either side. The first and last stretches extend outward.

import cpu/simd
import cpu/simd512
import ./band { Band, Block, Floats, band_rows, lanes }
import ./captures { Level }
import ./correction { Correction, Header, Scale }
import ./drive { drive_steps, float_drive, float_gain, float_offset, float_zero, full_drive }
import ./lookup { gather, table_size }
import ./response { Response, steps_per_level }
import ./survey { ColumnSums, Target }

// A band is taken this many blocks at a time, so that each loop finds the last one's results in
// the cache.
const run_size = 64

type CaptureIndex = i32 where 0 <= it < 255

// `index` is that of the capture where it starts, and `start` is that capture's `float_drive`.
data Stretch { index: CaptureIndex, start: F32, per_step: F32 }

// A capture's level, and the stretches that the file's lowest and highest trims drive it into.
data Reach { level: F32, lowest: Stretch, highest: Stretch, target: Target }

data Trims { gains: Block, offsets: Block }

// Some blocks of a band, starting with `first`.
type Run {
  first: u16 = 0,
  count: Size = 0,
  are_rows_alike: Bool,  // Large cells span the whole band, and only its first row has trims.
  trims: List<Trims>,
  measured: List<Block>,  // The apparent levels, with `run_size` blocks for each capture.
}

pub type Predictor {
  stretches: List<Stretch>,  // For each drive.
  reaches: List<Reach>,      // For each capture.
  cells: List<List<u16>>,    // For each row of the band.
  run: Run,
}

pub fn Predictor.new(levels: [Level], typical: [u16], header: Header) -> Predictor {
  var stretches = List<Stretch>()
  for index in 0..levels.size - 1 {
    (start, end) = (Int(levels[index]) * drive_steps, Int(levels[index + 1]) * drive_steps)
    stretches.grow_to(if index + 2 == levels.size { full_drive + 1 } else { end }, Stretch {
      index: i32(index),
      start: float_zero + F32(start),
      per_step: 1.0 / F32(end - start),
    })
  }

  (gains, offsets, last_code) = (header.gains, header.offsets, u8((1 << header.layout.bits) - 1))
  reaches = List.filled_by(levels.size, k => Reach {
    level: F32(levels[k]),
    lowest: stretches[drive.drive(levels[k], gains.value(0), offsets.value(0))],
    highest: stretches[drive.drive(levels[k], gains.value(last_code), offsets.value(last_code))],
    target: Target.of(typical[k]),
  })

  zeros = [[F32(0); lanes]; band_rows]
  Predictor {
    stretches,
    reaches,
    cells: List.filled(band_rows, List.filled(header.layout.columns() + lanes, u16(0))),
    run: Run {
      are_rows_alike: header.layout.cell_side() >= band_rows,
      trims: List.filled(run_size, Trims { gains: zeros, offsets: zeros }),
      measured: List.filled(levels.size * run_size, zeros),
    },
  }
}

// Sums a band's pixels at each capture's level, as they were captured and as they're corrected.
pub fn Predictor.sum(
  edit self,
  band: Band,
  stored: Correction,
  response: Response,
  edit before: [ColumnSums],
  edit after: [ColumnSums],
) {
  rows = if @run.are_rows_alike { 1 } else { band.rows }
  for row in 0..rows {
    stored.read_row((band.top + row) >> stored.header.layout.cell_shift, edit @cells[row])
  }

  for first in 0..band.gaps.size by run_size {
    (@run.first, @run.count) = (u16(first), min(run_size, band.gaps.size - first))
    for row in 0..rows { @run.set_trims(row, stored.header, @cells[row]) }
    for k, reach in @reaches {
      @run.measure(band, u8(k), response.apparent_level, reach.target, edit before[k])
    }

    for k, reach in @reaches {
      @run.predict(band, reach, @stretches, response.brightness, edit after[k])
    }
  }
}

// A scale whose values are in the form that `float_drive` takes.
data FloatScale { low: F32, step: F32, most: F32 }

inline fn FloatScale.of(scale: Scale, convert: fn(u16) -> F32) -> FloatScale {
  FloatScale {
    low: convert(scale.low),
    step: convert(scale.step) - convert(0),
    most: convert(u16.max_value()),
  }
}

inline fn FloatScale.value(self, code: i32) -> F32 {
  value = F32(code).mul_add(@step, @low)
  if value < @most { value } else { @most }
}

// Gives each pixel in one row the trims of its cell.
simd fn Run.set_trims(edit self, row: Size, header: Header, cells: [u16]) {
  require row < band_rows

  simd512.enable()
  (shift, bits, first) = (header.layout.cell_shift, header.layout.bits, @first)
  gain_mask = (i32(1) << bits) - 1
  gains = FloatScale.of(header.gains, gain => float_gain(gain))
  offsets = FloatScale.of(header.offsets, offset => float_offset(offset))
  var sources = [i32(0); lanes]
  for k in 0..lanes { sources[k] = i32(k >> shift) }
  for index, edit trims in @trims[..@count] {
    at = ((first + index) * lanes) >> shift
    nearby = cells[at..at + lanes]
    var loaded = [i32(0); lanes], own = [i32(0); lanes]
    for k in 0..lanes { loaded[k] = nearby[k] }
    for k in 0..lanes { own[k] = loaded[sources[k] & (lanes - 1)] }
    for k in 0..lanes { trims.gains[row][k] = gains.value(own[k] & gain_mask) }
    for k in 0..lanes { trims.offsets[row][k] = offsets.value(own[k] >> bits) }
  }
}

// Looks up one capture's apparent levels, and sums its readings while they're at hand.
simd fn Run.measure(
  edit self,
  band: Band,
  capture: u8,
  apparent_level: [F32],
  target: Target,
  edit columns: ColumnSums,
) {
  require apparent_level.size == table_size

  simd.enable_gathers()
  simd512.enable()
  first = @first
  for index, edit apparent in @measured[Int(capture) * run_size..][..@count] {
    block = u16(first + index)
    var brightness = [[F32(0); lanes]; band_rows]
    for row in 0..band_rows {
      readings = band.block(capture, row, block)
      apparent[row] = gather(apparent_level, readings)
      for k in 0..lanes { brightness[row][k] = F32(readings[k]) }
    }

    columns.set(block, brightness, band.gaps[block], target)
  }
}

// Sums the corrected pixels at one level. Its drives are nearly always within one stretch, or two
// that meet, and then a pixel's stretch needn't be looked up.
simd fn Run.predict(
  self,
  band: Band,
  reach: Reach,
  stretches: [Stretch],
  brightness: [F32],
  edit columns: ColumnSums,
) {
  require brightness.size == table_size, stretches.size == full_drive + 1

  simd.enable_gathers()
  simd512.enable()
  (lower, upper, level, target) = (reach.lowest, reach.highest, reach.level, reach.target)
  (first, are_rows_alike) = (@first, @are_rows_alike)
  all_trims = @trims[..@count]
  starts = @measured[Int(lower.index) * run_size..][..all_trims.size]
  middles = @measured[(Int(lower.index) + 1) * run_size..][..all_trims.size]
  ends = @measured[(Int(upper.index) + 1) * run_size..][..all_trims.size]
  for index, trims in all_trims {
    apparent = if lower.index == upper.index {
      on_one_stretch(level, trims, are_rows_alike, lower, starts[index], ends[index])
    } else if Int(lower.index) + 1 == upper.index {
      on_two_stretches(
        level,
        trims,
        are_rows_alike,
        lower,
        upper,
        starts[index],
        middles[index],
        ends[index],
      )
    } else {
      on_any_stretch(level, trims, are_rows_alike, stretches, @measured[index..])
    }

    block = u16(first + index)
    columns.set(block, brightness_at(apparent, brightness), band.gaps[block], target)
  }
}

inline fn drives_in(trims: Trims, row: Size, level: F32) -> Floats {
  require row < band_rows

  var driven = [F32(0); lanes]
  for k in 0..lanes {
    driven[k] = float_drive(level, trims.gains[row][k], trims.offsets[row][k])
  }

  driven
}

inline fn between(below: F32, above: F32, along: F32) -> F32 { below + (above - below) * along }

inline fn on_one_stretch(
  level: F32,
  trims: Trims,
  are_rows_alike: Bool,
  stretch: Stretch,
  starts: Block,
  ends: Block,
) -> Block {
  var along = [F32(0); lanes], found = [[F32(0); lanes]; band_rows]
  for row in 0..band_rows {
    if row == 0 or not are_rows_alike {
      driven = drives_in(trims, row, level)
      for k in 0..lanes { along[k] = (driven[k] - stretch.start) * stretch.per_step }
    }

    for k in 0..lanes {
      found[row][k] = between(starts[row][k], ends[row][k], along[k])
    }
  }

  found
}

inline fn on_two_stretches(
  level: F32,
  trims: Trims,
  are_rows_alike: Bool,
  lower: Stretch,
  upper: Stretch,
  starts: Block,
  middles: Block,
  ends: Block,
) -> Block {
  var driven = [F32(0); lanes], along = [F32(0); lanes], found = [[F32(0); lanes]; band_rows]
  for row in 0..band_rows {
    if row == 0 or not are_rows_alike {
      driven = drives_in(trims, row, level)
      for k in 0..lanes {
        is_upper = driven[k] >= upper.start
        start = if is_upper { upper.start } else { lower.start }
        along[k] = (driven[k] - start) * (if is_upper { upper.per_step } else { lower.per_step })
      }
    }

    for k in 0..lanes {
      is_upper = driven[k] >= upper.start
      below = if is_upper { middles[row][k] } else { starts[row][k] }
      above = if is_upper { ends[row][k] } else { middles[row][k] }
      found[row][k] = between(below, above, along[k])
    }
  }

  found
}

// `measured` starts at this block of the first capture.
inline fn on_any_stretch(
  level: F32,
  trims: Trims,
  are_rows_alike: Bool,
  stretches: [Stretch],
  measured: [Block],
) -> Block {
  var below = [i32(0); lanes], above = [i32(0); lanes], along = [F32(0); lanes]
  var found = [[F32(0); lanes]; band_rows]
  for row in 0..band_rows {
    if row == 0 or not are_rows_alike {
      driven = drives_in(trims, row, level)
      var at = [i32(0); lanes], start = [F32(0); lanes], per_step = [F32(0); lanes]
      for k in 0..lanes {
        at[k] = i32((driven[k] - float_zero).to_int_clamped(0, full_drive))
      }

      for k in 0..lanes { below[k] = stretches[at[k]].index * run_size }
      for k in 0..lanes { above[k] = below[k] + run_size }
      for k in 0..lanes { start[k] = stretches[at[k]].start }
      for k in 0..lanes { per_step[k] = stretches[at[k]].per_step }
      for k in 0..lanes { along[k] = (driven[k] - start[k]) * per_step[k] }
    }

    for k in 0..lanes {
      found[row][k] = between(measured[below[k]][row][k], measured[above[k]][row][k], along[k])
    }
  }

  found
}

// A pixel can't be darker than black. The table ends at twice white, far past any passing grade.
inline fn brightness_at(apparent: Block, table: [F32]) -> Block {
  var brightness = [[F32(0); lanes]; band_rows]
  for row in 0..band_rows {
    var steps = [i32(0); lanes]
    for k in 0..lanes {
      step = apparent[row][k].mul_add(F32(steps_per_level), 0.5)
      steps[k] = i32(step.to_int_clamped(0, table_size - 1))
    }

    brightness[row] = gather(table, steps)
  }

  brightness
}
