// Predicts how bright each pixel will be, once a stored correction is driving it.
//
// This reads each pixel's own measurements at its new drive, and not the line that was fitted to
// them, so whatever a line can't describe stays in the prediction. Its apparent level is taken on
// the *stretch* between the captures on either side. The first and last stretches extend outward.
//
// With the neutral file, each pixel is just as it was measured. The tables' rounding could
// otherwise cost it a grade.

part proofs/predict

import masks
import cpu/simd
import cpu/simd512
import ./band { Band, Block, Floats, Ints, band_rows, lanes }
import ./captures { Level }
import ./correction { Correction, Header, Scale, cell_at, drive_at }
import ./drive {
  Drive, WideTrim, as_float, drive_steps, float_drive, float_gain, float_offset, float_zero,
  full_drive,
}
import ./layout { Bits }
import ./lookup { gather, table_size }
import ./response { Response, Tables, Tail, steps_per_level, table_end }
import ./survey { Column, ColumnSums, Target }

// What a prediction is made from, besides a pixel's own readings.
pub spec data Basis { file: List<u8>, levels: List<Level>, typical: List<u16>, response: Response }

// How far the pixel at (x, y) is from typical at a capture's level, when the file drives it. This
// is the prediction a pixel at a time, which the vector loops are proved to match.
pub spec fn Basis.deviation(self, capture: Int, x: Int, y: Int, readings: [u16]) -> F32 {
  opaque

  if not (@is_whole() and 0 <= capture < @levels.size == readings.size) { return 0.0 }
  target = @target(capture)
  if @is_neutral() { return target.deviation(F32(readings[capture])) }

  driven = drive_at(@file, x, y, @levels[capture])
  stretch = stretch_for(@levels, driven)
  below = @response.tables[stretch.index].apparent_level[readings[stretch.index]]
  above = @response.tables[stretch.index + 1].apparent_level[readings[stretch.index + 1]]
  apparent = on_stretch(stretch, as_float(driven), below, above)
  tables = @response.tables[capture]
  target.deviation(on_curve(tables.brightness, tables.tail, apparent))
}

spec fn Basis.target(self, capture: Int) -> Target {
  require 0 <= capture < @typical.size

  Target.of(@typical[capture])
}

spec fn Basis.is_neutral(self) -> Bool {
  correction.header_in(@file) is some(header) and header.is_neutral()
}

pub spec fn Basis.is_whole(self) -> Bool {
  2 <= @levels.size <= 255 and @typical.size == @response.tables.size == @levels.size
}

spec fn stretch_for(levels: [Level], driven: Int) -> Stretch {
  require 2 <= levels.size <= 255

  claim is_stretch(levels, result.index, driven)

  inner = levels[1..levels.size - 1]
  stretch_from(levels, inner.find_where(level => driven < level * drive_steps) else inner.size)
}

spec fn stretch_from(levels: [Level], index: Int) -> Stretch {
  require 0 <= index < levels.size - 1 <= 254

  (start, end) = (levels[index] * drive_steps, levels[index + 1] * drive_steps)
  Stretch { index: i32(index), start: float_zero + F32(start), per_step: 1.0 / F32(end - start) }
}

spec fn on_stretch(stretch: Stretch, driven: F32, below: F32, above: F32) -> F32 {
  along = stretch.along(driven)

  // Rounding moves `along` by less than 1e-6, and one step of the drive moves it by far more.
  is_at_end = (along - 1.0).abs() < 1e-6
  if is_at_end and below > table_end { above } else { below + (above - below) * along }
}

spec fn Stretch.along(self, driven: F32) -> F32 { (driven - @start) * @per_step }

spec fn on_curve(table: [F32], tail: Tail, apparent: F32) -> F32 {
  if apparent > table_end { tail.at(apparent) } else { table.get(step_of(apparent)) else 0.0 }
}

// A pixel can't be darker than black.
spec fn step_of(apparent: F32) -> Int {
  apparent.mul_add(F32(steps_per_level), 0.5).to_int_clamped(0, table_size - 1)
}

pub spec fn Basis.column(self, band: Band, capture: Int, x: Int) -> Column {
  [
    @in_band(band, capture, x, 0),
    @in_band(band, capture, x, 1),
    @in_band(band, capture, x, 2),
    @in_band(band, capture, x, 3),
  ]
}

pub spec fn Basis.in_band(self, band: Band, capture: Int, x: Int, row: Int) -> F32 {
  if band.is_gap(row, x) {
    0.0
  } else {
    @deviation(capture, x, band.top + row, band.readings(row, x))
  }
}

// Whether these are the sums of the band's first few blocks, at a capture's level.
pub spec fn are_sums(
  sums: ColumnSums,
  basis: Basis,
  band: Band,
  capture: Int,
  blocks: Int,
) -> Bool {
  every x in 0..blocks * lanes { sums.has(x, basis.column(band, capture, x)) }
}

// Whether the band starts on a fourth row of this file's panel, and has gaps beyond its edges.
pub spec fn is_band_of(band: Band, header: Header) -> Bool {
  band.width == header.layout.width
    and band.top % band_rows == 0
    and band.rows > 0
    and every x in 0..band.gaps.size * lanes {
      every row in 0..band_rows { band.is_gap(row, x) or (row < band.rows and x < band.width) }
    }
}

// A band is taken this many blocks at a time, so that each loop finds the last one's results in
// the cache.
const run_size = 64

type CaptureIndex = i32 where 0 <= it < 255

// `index` is that of the capture where it starts, and `start` is that capture's `float_drive`.
data Stretch { index: CaptureIndex, start: F32, per_step: F32 }

// A capture's level, and the stretches that the file's lowest and highest trims drive it into.
data Reach { level: F32, lowest: Stretch, highest: Stretch }

data Trims { gains: Block, offsets: Block }

// Some blocks of a band, starting with `first`.
type Run {
  first: u16 = 0,
  count: Size = 0,
  are_rows_alike: Bool,  // Large cells span the whole band, and only its first row has trims.
  trims: List<Trims>,
  measured: List<Block>,  // The apparent levels, with `run_size` blocks for each capture.
}

pub type Predictor {
  pub readonly basis: ProofOnly<Basis>,
  stretches: List<Stretch>,  // For each drive.
  reaches: List<Reach>,      // For each capture.
  targets: List<Target>,     // For each capture.
  cells: List<List<u16>>,    // For each row of the band.
  run: Run,
}
  claim are_tables_for(@basis, @stretches, @reaches)
  claim @targets.size == @reaches.size
    and every k, target in @targets { identical(target, @basis.target(k)) }
  claim correction.header_in(@basis.file) is some(header)
    and @run.are_rows_alike == (header.layout.cell_shift >= 2)

pub fn Predictor.new(
  levels: [Level],
  typical: [u16],
  response: Response,
  stored: Correction,
) -> Predictor {
  require 2 <= levels.size <= 255, typical.size == response.tables.size == levels.size

  claim identical(result.basis, Basis { file: stored.bytes, levels, typical, response })

  header = stored.header
  var stretches = List<Stretch>()
  for index in 0..levels.size - 1 {
    invariant stretches.size <= full_drive + 1
      and (index + 1 < levels.size or stretches.size > full_drive)
    invariant every k in 1..min(index + 1, levels.size - 1) {
      levels[k] * drive_steps <= stretches.size
    }

    (start, end) = (Int(levels[index]) * drive_steps, Int(levels[index + 1]) * drive_steps)
    stretches.grow_to(if index + 2 == levels.size { full_drive + 1 } else { end }, Stretch {
      index: i32(index),
      start: float_zero + F32(start),
      per_step: 1.0 / F32(end - start),
    })
  }

  (gains, offsets, last_code) = (header.gains, header.offsets, u8((1 << header.layout.bits) - 1))
  reaches = List.filled_by(levels.size, k => Reach {
    level: F32(levels[k]),
    lowest: stretches[drive.drive(levels[k], gains.value(0), offsets.value(0))],
    highest: stretches[drive.drive(levels[k], gains.value(last_code), offsets.value(last_code))],
  })

  zeros = [[F32(0); lanes]; band_rows]
  Predictor {
    basis: proof_only(Basis { file: stored.bytes, levels, typical, response }),
    stretches,
    reaches,
    targets: typical.map(reading => Target.of(reading)),
    cells: List.filled(band_rows, List.filled(header.layout.columns() + lanes, u16(0))),
    run: Run {
      are_rows_alike: header.layout.cell_side() >= band_rows,
      trims: List.filled(run_size, Trims { gains: zeros, offsets: zeros }),
      measured: List.filled(levels.size * run_size, zeros),
    },
  }
}

// Sums a band's pixels at each capture's level, as they were captured and as they're corrected.
pub fn Predictor.sum(
  edit self,
  band: Band,
  stored: Correction,
  response: Response,
  edit before: [ColumnSums],
  edit after: [ColumnSums],
) {
  proved require identical(@basis.response, response) and @basis.file == stored.bytes
  proved require is_band_of(band, stored.header) and band.captures == @basis.levels.size

  claim identical(@basis, old @basis)
  claim after.size >= band.captures
  claim every capture in 0..Int(band.captures) {
    are_sums(after[capture], @basis, band, capture, band.gaps.size)
  }

  // No drive changes, so there's nothing to predict.
  if stored.header.is_neutral() {
    for k, target in @targets {
      invariant k <= after.size
        and every done in 0..k { are_sums(after[done], @basis, band, done, band.gaps.size) }

      sum_readings(band, u8(k), target, edit before[k])
      proof readings_are_predicted(before[k], @basis, band, k)
      after[k] = before[k]
    }

    return
  }

  rows = if @run.are_rows_alike { 1 } else { band.rows }
  for row in 0..rows {
    stored.read_row((band.top + row) >> stored.header.layout.cell_shift, edit @cells[row])
  }

  var first = 0
  while first < band.gaps.size {
    invariant first == 0
      or (after.size >= band.captures and every capture in 0..Int(band.captures) {
        are_sums(after[capture], @basis, band, capture, first)
      })

    (@run.first, @run.count) = (u16(first), min(run_size, band.gaps.size - first))
    spec span = @run.span()
    for row in 0..rows {
      invariant every done in 0..row {
        has_trims(@run.trims, span, done, stored.header, @cells[done])
      }

      @run.set_trims(row, stored.header, @cells[row])
    }

    for k, target in @targets {
      invariant every done in 0..k {
        has_measured(@run.measured, span, band, done, response.tables[done].apparent_level)
      }

      @run.measure(band, u8(k), response.tables[k].apparent_level, target, edit before[k])
    }

    proof trims_are_stored(@run, band, stored, @cells)
    for k, reach in @reaches {
      invariant k <= after.size and (first == 0 or after.size >= band.captures)
      invariant every done in 0..k {
        are_sums(after[done], @basis, band, done, first + @run.count)
      }

      spec earlier = after
      @run.predict(band, reach, @stretches, response.tables[k], @targets[k], edit after[k])
      proof run_is_predicted(@run, band, @basis, @stretches, @reaches, k)
      proof sums_go_on(earlier[k], after[k], @run, band, @basis, @stretches, @reaches, k)
    }

    first += @run.count
  }
}

// Sums one capture's readings, as they are.
simd fn sum_readings(band: Band, capture: u8, target: Target, edit columns: ColumnSums) {
  claim are_sums_of_readings(columns, band, capture, target, band.gaps.size)

  simd512.enable()
  for block, gaps in band.gaps {
    columns.set(u16(block), as_measured(band, capture, u16(block)), gaps, target)
  }
}

inline fn as_measured(band: Band, capture: u8, block: u16) -> Block {
  claim every row in 0..band_rows {
    every k in 0..lanes {
      identical(result[row][k], F32(band.reading(capture, row, block * lanes + k)))
    }
  }

  var brightness = [[F32(0); lanes]; band_rows]
  for row in 0..band_rows {
    readings = band.block(capture, row, block)
    for k in 0..lanes { brightness[row][k] = F32(readings[k]) }
  }

  brightness
}

// Gives each pixel in one row the trims of its cell.
simd fn Run.set_trims(edit self, row: Size, header: Header, cells: [u16]) {
  require row < band_rows

  claim @span() == (old self).span() and has_trims(@trims, @span(), row, header, cells)
  claim keeps_other_rows(@trims, old @trims, row)

  simd512.enable()
  (shift, bits, first) = (header.layout.cell_shift, header.layout.bits, @first)
  (gains, offsets) = (header.gains, header.offsets)
  var sources = [i32(0); lanes]
  for k in 0..lanes { sources[k] = i32(k >> shift) }
  for index, edit trims in @trims[..@count] {
    invariant has_trims(@trims, Span { ..@span(), count: index }, row, header, cells)

    at = ((first + index) * lanes) >> shift
    nearby = cells[at..at + lanes]
    var loaded = [i32(0); lanes], own = [i32(0); lanes]
    for k in 0..lanes { loaded[k] = nearby[k] }
    for k in 0..lanes { own[k] = loaded[sources[k] & (lanes - 1)] }
    prove every k in 0..lanes {
      own[k] == cell_for(cells, header, (first + index) * lanes + k)
    }

    trims.gains[row] = gains_of(own, gains, bits)
    trims.offsets[row] = offsets_of(own, offsets, bits)
  }
}

inline fn gains_of(cells: Ints, scale: Scale, bits: Bits) -> Floats {
  claim every k, cell in cells {
    if 0 <= cell <= 65_535 {
      identical(result[k], float_gain(scale.value(u8.wrap(u16(cell) & ((u16(1) << bits) - 1)))))
    }
  }

  mask = (i32(1) << bits) - 1
  var values = [WideTrim(0); lanes], gains = [F32(0); lanes]
  for k in 0..lanes { values[k] = scale.wide_value(cells[k] & mask & 255) }
  for k in 0..lanes { gains[k] = float_gain(values[k]) }
  gains
}

inline fn offsets_of(cells: Ints, scale: Scale, bits: Bits) -> Floats {
  claim every k, cell in cells {
    if 0 <= cell <= 65_535 {
      identical(result[k], float_offset(scale.value(u8.wrap(u16(cell) >> bits))))
    }
  }

  var values = [WideTrim(0); lanes], offsets = [F32(0); lanes]
  for k in 0..lanes { values[k] = scale.wide_value((cells[k] >> bits) & 255) }
  for k in 0..lanes { offsets[k] = float_offset(values[k]) }
  offsets
}

// Looks up one capture's apparent levels, and sums its readings while they're at hand.
simd fn Run.measure(
  edit self,
  band: Band,
  capture: u8,
  apparent_level: [F32],
  target: Target,
  edit columns: ColumnSums,
) {
  require apparent_level.size == table_size

  claim @span() == (old self).span() and identical(@trims, old @trims)
  claim has_measured(@measured, @span(), band, capture, apparent_level)
  claim keeps_before(@measured, old @measured, capture * run_size)

  simd.enable_gathers()
  simd512.enable()
  first = @first
  for index, edit apparent in @measured[Int(capture) * run_size..][..@count] {
    invariant has_measured(
      @measured,
      Span { ..@span(), count: index },
      band,
      capture,
      apparent_level,
    )

    block = u16(first + index)
    var brightness = [[F32(0); lanes]; band_rows]
    for row in 0..band_rows {
      readings = band.block(capture, row, block)
      apparent[row] = gather(apparent_level, readings)
      for k in 0..lanes { brightness[row][k] = F32(readings[k]) }
    }

    prove is_measured(apparent, band, capture, block, apparent_level)
    columns.set(block, brightness, band.gaps[block], target)
  }
}

// Sums the corrected pixels at one level. Its drives are nearly always within one stretch, or two
// that meet, and then a pixel's stretch needn't be looked up.
simd fn Run.predict(
  self,
  band: Band,
  reach: Reach,
  stretches: [Stretch],
  tables: Tables,
  target: Target,
  edit columns: ColumnSums,
) {
  require stretches.size == full_drive + 1

  claim columns.starts_like(old columns, @first * lanes)
  claim @has_sums(columns, @count, band, reach, stretches, tables, target)

  simd.enable_gathers()
  simd512.enable()
  (lower, upper, level) = (reach.lowest, reach.highest, reach.level)
  (brightness, tail) = (tables.brightness[..], tables.tail)
  (first, are_rows_alike) = (@first, @are_rows_alike)
  all_trims = @trims[..@count]
  starts = @measured[Int(lower.index) * run_size..][..all_trims.size]
  middles = @measured[(Int(lower.index) + 1) * run_size..][..all_trims.size]
  ends = @measured[(Int(upper.index) + 1) * run_size..][..all_trims.size]
  for index, trims in all_trims {
    // Earlier runs' sums are left alone.
    invariant columns.starts_like(old columns, first * lanes)

    // This run's are done up to this block.
    invariant @has_sums(columns, index, band, reach, stretches, tables, target)

    apparent = if lower.index == upper.index {
      on_one_stretch(level, trims, are_rows_alike, lower, starts[index], ends[index])
    } else if Int(lower.index) + 1 == upper.index {
      on_two_stretches(
        level,
        trims,
        are_rows_alike,
        lower,
        upper,
        starts[index],
        middles[index],
        ends[index],
      )
    } else {
      on_any_stretch(level, trims, are_rows_alike, stretches, @measured[index..])
    }

    prove every row in 0..band_rows {
      every k in 0..lanes {
        identical(apparent[row][k], @apparent(reach, stretches, index, row, k))
      }
    }

    block = u16(first + index)
    lit = brightness_at(apparent, brightness, tail)
    gaps = band.gaps[block]
    prove every k in 0..lanes {
      identical(
        survey.column_of(lit, gaps, target, k),
        @column(band, reach, stretches, tables, target, index, k),
      )
    }

    columns.set(block, lit, gaps, target)
  }
}

inline fn drives_in(trims: Trims, row: Size, level: F32) -> Floats {
  require row < band_rows

  claim every k in 0..lanes { identical(result[k], drive_in(trims, false, level, row, k)) }

  var driven = [F32(0); lanes]
  for k in 0..lanes {
    driven[k] = float_drive(level, trims.gains[row][k], trims.offsets[row][k])
  }

  driven
}

// `per_step` is rounded, so at a stretch's end `along` can miss 1 by about 1e-7. A stretch has at
// most 4,064 steps, so any other drive misses it by over 2e-4. This lies between the two.
const end_tolerance: F32 = 1e-6

// At the stretch's very end, the sum would lose `above` beside a `below` that's huge.
inline fn between(below: F32, above: F32, along: F32) -> F32 {
  is_lost = (below > table_end) & ((along - 1.0).abs() < end_tolerance)
  if is_lost { above } else { below + (above - below) * along }
}

inline fn on_one_stretch(
  level: F32,
  trims: Trims,
  are_rows_alike: Bool,
  stretch: Stretch,
  starts: Block,
  ends: Block,
) -> Block {
  spec drives = drives_of(trims, are_rows_alike, level)
  claim is_on_one(result, band_rows, drives, stretch, starts, ends)

  var along = [F32(0); lanes], found = [[F32(0); lanes]; band_rows]
  for row in 0..band_rows {
    invariant is_on_one(found, row, drives, stretch, starts, ends)

    if row == 0 or not are_rows_alike {
      driven = drives_in(trims, row, level)
      for k in 0..lanes { along[k] = (driven[k] - stretch.start) * stretch.per_step }
    }

    prove every k in 0..lanes { identical(along[k], stretch.along(drives[row][k])) }
    for k in 0..lanes {
      found[row][k] = between(starts[row][k], ends[row][k], along[k])
    }
  }

  found
}

inline fn on_two_stretches(
  level: F32,
  trims: Trims,
  are_rows_alike: Bool,
  lower: Stretch,
  upper: Stretch,
  starts: Block,
  middles: Block,
  ends: Block,
) -> Block {
  spec drives = drives_of(trims, are_rows_alike, level)
  claim is_on_two(result, band_rows, drives, lower, upper, starts, middles, ends)

  var driven = [F32(0); lanes], along = [F32(0); lanes], found = [[F32(0); lanes]; band_rows]
  for row in 0..band_rows {
    // The rows above are done, and what they worked out of their drives may be used again.
    invariant is_on_two(found, row, drives, lower, upper, starts, middles, ends)
    invariant row == 0 or are_along_two(driven, along, drives[row - 1], lower, upper)

    if row == 0 or not are_rows_alike {
      driven = drives_in(trims, row, level)
      for k in 0..lanes {
        is_upper = driven[k] >= upper.start
        start = if is_upper { upper.start } else { lower.start }
        along[k] = (driven[k] - start) * (if is_upper { upper.per_step } else { lower.per_step })
      }
    }

    for k in 0..lanes {
      invariant every done in 0..k {
        identical(
          found[row][done],
          on_two(
            drives[row][done],
            lower,
            upper,
            starts[row][done],
            middles[row][done],
            ends[row][done],
          ),
        )
      }

      is_upper = driven[k] >= upper.start
      below = if is_upper { middles[row][k] } else { starts[row][k] }
      above = if is_upper { ends[row][k] } else { middles[row][k] }
      found[row][k] = between(below, above, along[k])
    }
  }

  found
}

// `measured` starts at this block of the first capture.
inline fn on_any_stretch(
  level: F32,
  trims: Trims,
  are_rows_alike: Bool,
  stretches: [Stretch],
  measured: [Block],
) -> Block {
  require stretches.size == full_drive + 1

  spec drives = drives_of(trims, are_rows_alike, level)
  claim is_on_any(result, band_rows, drives, stretches, measured)

  var below = [i32(0); lanes], above = [i32(0); lanes], along = [F32(0); lanes]
  var found = [[F32(0); lanes]; band_rows]
  for row in 0..band_rows {
    invariant row == 0 or are_along_any(below, above, along, drives[row - 1], stretches)

    if row == 0 or not are_rows_alike {
      driven = drives_in(trims, row, level)
      var at = [i32(0); lanes], start = [F32(0); lanes], per_step = [F32(0); lanes]
      for k in 0..lanes {
        at[k] = i32((driven[k] - float_zero).to_int_clamped(0, full_drive))
      }

      for k in 0..lanes { below[k] = stretches[at[k]].index * run_size }
      for k in 0..lanes { above[k] = below[k] + run_size }
      for k in 0..lanes { start[k] = stretches[at[k]].start }
      for k in 0..lanes { per_step[k] = stretches[at[k]].per_step }

      for k in 0..lanes { along[k] = (driven[k] - start[k]) * per_step[k] }
    }

    for k in 0..lanes {
      invariant every done in 0..k {
        identical(found[row][done], on_any(drives[row][done], stretches, measured, row, done))
      }

      found[row][k] = between(measured[below[k]][row][k], measured[above[k]][row][k], along[k])
    }
  }

  found
}

inline fn brightness_at(apparent: Block, table: [F32], tail: Tail) -> Block {
  require table.size == table_size

  claim is_on_curve(result, band_rows * lanes, apparent, table, tail)

  var beyond = u16(0)
  for row in 0..band_rows {
    beyond |= masks.bitmask_x16(k => apparent[row][k] > table_end)
  }

  if beyond != 0 { return brightness_with_tail(apparent, table, tail) }

  var brightness = [[F32(0); lanes]; band_rows]
  for row in 0..band_rows {
    var steps = [i32(0); lanes]
    for k in 0..lanes { steps[k] = nearest_step(apparent[row][k]) }
    brightness[row] = gather(table, steps)
  }

  brightness
}

// This is for the rare block that has a pixel beyond the table.
fn brightness_with_tail(apparent: Block, table: [F32], tail: Tail) -> Block {
  require table.size == table_size

  claim is_on_curve(result, band_rows * lanes, apparent, table, tail)

  var brightness = [[F32(0); lanes]; band_rows]
  for at in 0..band_rows * lanes {
    // The pixels are done row by row, so those before this one are final.
    invariant is_on_curve(brightness, at, apparent, table, tail)

    (row, k) = (at / lanes, at % lanes)
    level = apparent[row][k]
    brightness[row][k] = if level > table_end { tail.at(level) } else { table[nearest_step(level)] }
  }

  brightness
}

inline fn nearest_step(apparent: F32) -> i32 {
  i32(apparent.mul_add(F32(steps_per_level), 0.5).to_int_clamped(0, table_size - 1))
}
