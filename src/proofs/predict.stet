// Why the vector loops predict each pixel as `Basis.deviation` does. Each stage of a run has a spec
// function that says what it leaves, and the lemmas at the end join them up.

part of predict

// The tables.

spec fn is_stretch(levels: [Level], index: Int, driven: Int) -> Bool {
  0 <= index < levels.size - 1
    and (every k in 1..index + 1 { levels[k] * drive_steps <= driven })
    and (index + 2 == levels.size or driven < levels[index + 1] * drive_steps)
}

spec fn reach_for(basis: Basis, header: Header, capture: Int) -> Reach {
  require basis.is_whole(), 0 <= capture < basis.levels.size

  (level, last_code) = (basis.levels[capture], u8((1 << header.layout.bits) - 1))
  (gains, offsets) = (header.gains, header.offsets)
  Reach {
    level: F32(level),
    lowest: stretch_for(basis.levels, drive.drive(level, gains.value(0), offsets.value(0))),
    highest: stretch_for(
      basis.levels,
      drive.drive(level, gains.value(last_code), offsets.value(last_code)),
    ),
  }
}

spec fn are_tables_for(basis: Basis, stretches: [Stretch], reaches: [Reach]) -> Bool {
  basis.is_whole()
    and stretches.size == full_drive + 1
    and reaches.size == basis.levels.size
    and (every driven, stretch in stretches {
      identical(stretch, stretch_for(basis.levels, driven))
    })
    and correction.header_in(basis.file) is some(header)
    and every capture, reach in reaches { identical(reach, reach_for(basis, header, capture)) }
}

// The trims.

spec data Span { first: Int, count: Int, are_rows_alike: Bool }

spec fn Run.span(self) -> Span {
  Span { first: @first, count: @count, are_rows_alike: @are_rows_alike }
}

spec fn are_cells_of(cells: [u16], stored: Correction, y: Int) -> Bool {
  layout = stored.header.layout
  cells.size >= layout.columns() and every x in 0..layout.columns() {
    cells[x] == cell_at(stored.bytes, layout, x, y >> layout.cell_shift)
  }
}

spec fn cell_for(cells: [u16], header: Header, x: Int) -> u16 {
  cells.get(x >> header.layout.cell_shift) else 0
}

spec fn is_lane(row: Int, k: Int) -> Bool { 0 <= row < band_rows and 0 <= k < lanes }

spec fn is_trim(trims: Trims, row: Int, k: Int, trim: (u16, u16)) -> Bool {
  is_lane(row, k)
    and identical(trims.gains[row][k], float_gain(trim.0))
    and identical(trims.offsets[row][k], float_offset(trim.1))
}

spec fn has_trims(trims: [Trims], span: Span, row: Int, header: Header, cells: [u16]) -> Bool {
  span.count <= trims.size and every index in 0..span.count {
    every k in 0..lanes {
      is_trim(
        trims[index],
        row,
        k,
        header.trim(cell_for(cells, header, (span.first + index) * lanes + k)),
      )
    }
  }
}

spec fn keeps_other_rows(now: [Trims], was: [Trims], row: Int) -> Bool {
  now.size == was.size and every index, trims in now {
    every other in 0..band_rows {
      other == row
        or (identical(trims.gains[other], was[index].gains[other])
          and identical(trims.offsets[other], was[index].offsets[other]))
    }
  }
}

// The apparent levels, as they were captured.

spec fn is_measured(apparent: Block, band: Band, capture: Int, block: Int, table: [F32]) -> Bool {
  table.size == table_size and every row in 0..band_rows {
    every k in 0..lanes {
      identical(apparent[row][k], table[band.reading(capture, row, block * lanes + k)])
    }
  }
}

spec fn has_measured(
  measured: [Block],
  span: Span,
  band: Band,
  capture: Int,
  table: [F32],
) -> Bool {
  capture >= 0
    and capture * run_size + span.count <= measured.size
    and every index in 0..span.count {
      is_measured(measured[capture * run_size + index], band, capture, span.first + index, table)
    }
}

spec fn keeps_before(now: [Block], was: [Block], end: Int) -> Bool {
  now.size == was.size and every at in 0..min(end, now.size) { identical(now[at], was[at]) }
}

// The sums, from whatever trims and apparent levels a run has.

spec fn drive_in(trims: Trims, are_rows_alike: Bool, level: F32, row: Int, k: Int) -> F32 {
  require is_lane(row, k)

  from = if are_rows_alike { 0 } else { row }
  float_drive(level, trims.gains[from][k], trims.offsets[from][k])
}

spec fn stretch_at(stretches: [Stretch], driven: F32) -> Stretch {
  stretches.get((driven - float_zero).to_int_clamped(0, full_drive))
    else Stretch { index: 0, start: 0.0, per_step: 0.0 }
}

spec fn lane_in(measured: [Block], at: Int, row: Int, k: Int) -> F32 {
  require is_lane(row, k)

  if 0 <= at < measured.size { measured[at][row][k] } else { 0.0 }
}

spec fn drives_of(trims: Trims, are_rows_alike: Bool, level: F32) -> [[F32]] {
  range_list(0, band_rows).map(row => {
    range_list(0, lanes).map(k => drive_in(trims, are_rows_alike, level, row, k))
  })
}

spec fn is_block(drives: [[F32]]) -> Bool {
  drives.size == band_rows and every row in drives { row.size == lanes }
}

// These say what each loop has found in its first few rows, and what it carries to the next.
spec fn is_on_one(
  found: Block,
  rows: Int,
  drives: [[F32]],
  stretch: Stretch,
  starts: Block,
  ends: Block,
) -> Bool {
  is_block(drives) and every row in 0..min(rows, band_rows) {
    every k in 0..lanes {
      identical(found[row][k], on_stretch(stretch, drives[row][k], starts[row][k], ends[row][k]))
    }
  }
}

spec fn on_two(
  driven: F32,
  lower: Stretch,
  upper: Stretch,
  start: F32,
  middle: F32,
  end: F32,
) -> F32 {
  if driven >= upper.start {
    on_stretch(upper, driven, middle, end)
  } else {
    on_stretch(lower, driven, start, middle)
  }
}

spec fn is_on_two(
  found: Block,
  rows: Int,
  drives: [[F32]],
  lower: Stretch,
  upper: Stretch,
  starts: Block,
  middles: Block,
  ends: Block,
) -> Bool {
  is_block(drives) and every row in 0..min(rows, band_rows) {
    every k in 0..lanes {
      identical(
        found[row][k],
        on_two(drives[row][k], lower, upper, starts[row][k], middles[row][k], ends[row][k]),
      )
    }
  }
}

spec fn are_along_two(
  driven: Floats,
  along: Floats,
  drives: [F32],
  lower: Stretch,
  upper: Stretch,
) -> Bool {
  drives.size == lanes and every k in 0..lanes {
    stretch = if drives[k] >= upper.start { upper } else { lower }
    identical(driven[k], drives[k]) and identical(along[k], stretch.along(drives[k]))
  }
}

spec fn on_any(driven: F32, stretches: [Stretch], measured: [Block], row: Int, k: Int) -> F32 {
  require is_lane(row, k)

  stretch = stretch_at(stretches, driven)
  at = stretch.index * run_size
  on_stretch(
    stretch,
    driven,
    lane_in(measured, at, row, k),
    lane_in(measured, at + run_size, row, k),
  )
}

spec fn is_on_any(
  found: Block,
  rows: Int,
  drives: [[F32]],
  stretches: [Stretch],
  measured: [Block],
) -> Bool {
  is_block(drives) and every row in 0..min(rows, band_rows) {
    every k in 0..lanes {
      identical(found[row][k], on_any(drives[row][k], stretches, measured, row, k))
    }
  }
}

spec fn are_along_any(
  below: Ints,
  above: Ints,
  along: Floats,
  drives: [F32],
  stretches: [Stretch],
) -> Bool {
  drives.size == lanes and every k in 0..lanes {
    stretch = stretch_at(stretches, drives[k])
    below[k] == stretch.index * run_size
      and above[k] == below[k] + run_size
      and identical(along[k], stretch.along(drives[k]))
  }
}

// Whether a block's first few pixels have the brightness of their apparent levels.
spec fn is_on_curve(found: Block, pixels: Int, apparent: Block, table: [F32], tail: Tail) -> Bool {
  every row in 0..band_rows {
    every k in 0..lanes {
      row * lanes + k >= pixels or identical(found[row][k], on_curve(table, tail, apparent[row][k]))
    }
  }
}

// The stretch that the loops use, which is looked up only if the reach is wide.
spec fn Reach.stretch(self, stretches: [Stretch], driven: F32) -> Stretch {
  if @lowest.index == @highest.index {
    @lowest
  } else if @lowest.index + 1 == @highest.index {
    if driven >= @highest.start { @highest } else { @lowest }
  } else {
    stretch_at(stretches, driven)
  }
}

spec fn Run.apparent(
  self,
  reach: Reach,
  stretches: [Stretch],
  index: Int,
  row: Int,
  k: Int,
) -> F32 {
  require is_lane(row, k)

  trims = @trims.get(index) else return 0.0
  driven = drive_in(trims, @are_rows_alike, reach.level, row, k)
  stretch = reach.stretch(stretches, driven)
  at = stretch.index * run_size + index
  on_stretch(
    stretch,
    driven,
    lane_in(@measured, at, row, k),
    lane_in(@measured, at + run_size, row, k),
  )
}

spec fn Run.deviation(
  self,
  band: Band,
  reach: Reach,
  stretches: [Stretch],
  tables: Tables,
  target: Target,
  index: Int,
  row: Int,
  k: Int,
) -> F32 {
  require is_lane(row, k)

  x = (@first + index) * lanes + k
  if band.is_gap(row, x) { return 0.0 }
  target.deviation(
    on_curve(tables.brightness, tables.tail, @apparent(reach, stretches, index, row, k))
  )
}

spec fn Run.column(
  self,
  band: Band,
  reach: Reach,
  stretches: [Stretch],
  tables: Tables,
  target: Target,
  index: Int,
  k: Int,
) -> Column {
  opaque

  require 0 <= k < lanes

  [
    @deviation(band, reach, stretches, tables, target, index, 0, k),
    @deviation(band, reach, stretches, tables, target, index, 1, k),
    @deviation(band, reach, stretches, tables, target, index, 2, k),
    @deviation(band, reach, stretches, tables, target, index, 3, k),
  ]
}

spec fn Run.has_sums(
  self,
  sums: ColumnSums,
  blocks: Int,
  band: Band,
  reach: Reach,
  stretches: [Stretch],
  tables: Tables,
  target: Target,
) -> Bool {
  every index in 0..blocks {
    every k in 0..lanes {
      sums.has(
        (@first + index) * lanes + k,
        @column(band, reach, stretches, tables, target, index, k),
      )
    }
  }
}

// Joining them up.

// Each pixel that's counted has the trims that the file gives it.
spec fn Run.has_stored_trims(self, band: Band, file: [u8]) -> Bool {
  correction.header_in(file) is some(header)
    and @count <= @trims.size
    and every index in 0..@count {
      every row in 0..band_rows {
        every k in 0..lanes { @has_stored_trim(band, file, header, index, row, k) }
      }
    }
}

spec fn Run.has_stored_trim(
  self,
  band: Band,
  file: [u8],
  header: Header,
  index: Int,
  row: Int,
  k: Int,
) -> Bool {
  (x, y, shift) = ((@first + index) * lanes + k, band.top + row, header.layout.cell_shift)
  band.is_gap(row, x)
    or (0 <= index < @trims.size
      and is_trim(
        @trims[index],
        if @are_rows_alike { 0 } else { row },
        k,
        header.trim(cell_at(file, header.layout, x >> shift, y >> shift)),
      ))
}

proof fn trims_are_stored(run: Run, band: Band, stored: Correction, cells: [List<u16>]) {
  spec rows = if run.are_rows_alike { 1 } else { band.rows }

  require is_band_of(band, stored.header),
    run.are_rows_alike == (stored.header.layout.cell_shift >= 2)
  require rows <= cells.size,
    every row in 0..rows { are_cells_of(cells[row], stored, band.top + row) }
  require every row in 0..rows {
    has_trims(run.trims, run.span(), row, stored.header, cells[row])
  }

  claim run.has_stored_trims(band, stored.bytes)

  prove every index in 0..run.count {
    every row in 0..band_rows {
      every k in 0..lanes {
        run.has_stored_trim(band, stored.bytes, stored.header, index, row, k)
      }
    }
  } by {
    x = (run.first + index) * lanes + k
    from = if run.are_rows_alike { 0 } else { row }
    if not band.is_gap(row, x) {
      pixel_has_a_cell(stored.header, x, band.top, row)
      prove has_trims(run.trims, run.span(), from, stored.header, cells[from])
      prove are_cells_of(cells[from], stored, band.top + from)
    }
  }
}

proof fn pixel_has_a_cell(header: Header, x: Int, top: Size, row: Int) {
  spec (layout, shift) = (header.layout, header.layout.cell_shift)

  require 0 <= x < layout.width, top % band_rows == 0, 0 <= row < band_rows

  claim 0 <= x >> shift < layout.columns()
  claim if shift >= 2 { (top + row) >> shift == top >> shift }
}

// Any cell's drive is within the reach, so its shortcuts give the stretch that a search would.
proof fn reach_is_enough(
  basis: Basis,
  header: Header,
  stretches: [Stretch],
  capture: Int,
  cell: u16,
) {
  require basis.is_whole(), 0 <= capture < basis.levels.size, cell < 1 << (2 * header.layout.bits)
  require stretches.size == full_drive + 1,
    every driven, stretch in stretches { identical(stretch, stretch_for(basis.levels, driven)) }

  spec (level, trim) = (basis.levels[capture], header.trim(cell))
  spec driven = drive.drive(level, trim.0, trim.1)
  claim identical(
    reach_for(basis, header, capture).stretch(stretches, as_float(driven)),
    stretch_for(basis.levels, driven),
  )

  last_code = u8((1 << header.layout.bits) - 1)
  least = (header.gains.value(0), header.offsets.value(0))
  most = (header.gains.value(last_code), header.offsets.value(last_code))
  trim_is_within_scales(header, cell)
  drive.higher_trim_never_drives_lower(level, least, trim)
  drive.higher_trim_never_drives_lower(level, trim, most)
  reach = reach_for(basis, header, capture)
  start = Drive(basis.levels[reach.highest.index] * drive_steps)
  drive.floats_keep_drives(driven, start)
}

proof fn trim_is_within_scales(header: Header, cell: u16) {
  spec (trim, last_code) = (header.trim(cell), u8((1 << header.layout.bits) - 1))

  require cell < 1 << (2 * header.layout.bits)

  claim header.gains.value(0) <= trim.0 <= header.gains.value(last_code)
  claim header.offsets.value(0) <= trim.1 <= header.offsets.value(last_code)

  bits = header.layout.bits
  prove u8.wrap(cell & ((u16(1) << bits) - 1)) <= last_code and u8.wrap(cell >> bits) <= last_code
}

spec fn Run.is_ready(self, band: Band, basis: Basis) -> Bool {
  band.captures == basis.levels.size == basis.response.tables.size
    and not basis.is_neutral()
    and @has_stored_trims(band, basis.file)
    and every capture in 0..basis.levels.size {
      has_measured(@measured, @span(), band, capture, basis.response.tables[capture].apparent_level)
    }
}

proof fn pixel_is_predicted(
  run: Run,
  band: Band,
  basis: Basis,
  stretches: [Stretch],
  reaches: [Reach],
  capture: Int,
  index: Int,
  row: Int,
  k: Int,
) {
  require are_tables_for(basis, stretches, reaches), run.is_ready(band, basis)
  require 0 <= capture < reaches.size, 0 <= index < run.count, is_lane(row, k)

  spec x = (run.first + index) * lanes + k
  claim identical(
    run.deviation(
      band,
      reaches[capture],
      stretches,
      basis.response.tables[capture],
      basis.target(capture),
      index,
      row,
      k,
    ),
    basis.in_band(band, capture, x, row),
  )

  if correction.header_in(basis.file) is some(header) and not band.is_gap(row, x) {
    (y, shift, level) = (band.top + row, header.layout.cell_shift, basis.levels[capture])
    cell = cell_at(basis.file, header.layout, x >> shift, y >> shift)
    (gain, offset) = header.trim(cell)
    driven = drive_at(basis.file, x, y, level)
    prove run.has_stored_trim(band, basis.file, header, index, row, k)
    drive.float_drive_is_drive(level, gain, offset)
    reach_is_enough(basis, header, stretches, capture, cell)
    stretch = stretch_for(basis.levels, driven)
    below = basis.response.tables[stretch.index].apparent_level
    above = basis.response.tables[stretch.index + 1].apparent_level
    prove has_measured(run.measured, run.span(), band, stretch.index, below)
    prove has_measured(run.measured, run.span(), band, stretch.index + 1, above)
    at = stretch.index * run_size + index
    prove identical(lane_in(run.measured, at, row, k), below[band.readings(row, x)[stretch.index]])
    prove identical(
      lane_in(run.measured, at + run_size, row, k),
      above[band.readings(row, x)[stretch.index + 1]],
    )
  }
}

spec fn Run.is_predicted(
  self,
  band: Band,
  basis: Basis,
  stretches: [Stretch],
  reach: Reach,
  capture: Int,
) -> Bool {
  0 <= capture < basis.response.tables.size and every index in 0..@count {
    every k in 0..lanes {
      identical(
        @column(
          band,
          reach,
          stretches,
          basis.response.tables[capture],
          basis.target(capture),
          index,
          k,
        ),
        basis.column(band, capture, (@first + index) * lanes + k),
      )
    }
  }
}

proof fn run_is_predicted(
  run: Run,
  band: Band,
  basis: Basis,
  stretches: [Stretch],
  reaches: [Reach],
  capture: Int,
) {
  require are_tables_for(basis, stretches, reaches),
    run.is_ready(band, basis),
    0 <= capture < reaches.size

  claim run.is_predicted(band, basis, stretches, reaches[capture], capture)

  prove every index in 0..run.count {
    every k in 0..lanes {
      identical(
        run.column(
          band,
          reaches[capture],
          stretches,
          basis.response.tables[capture],
          basis.target(capture),
          index,
          k,
        ),
        basis.column(band, capture, (run.first + index) * lanes + k),
      )
    }
  } by {
    pixel_is_predicted(run, band, basis, stretches, reaches, capture, index, 0, k)
    pixel_is_predicted(run, band, basis, stretches, reaches, capture, index, 1, k)
    pixel_is_predicted(run, band, basis, stretches, reaches, capture, index, 2, k)
    pixel_is_predicted(run, band, basis, stretches, reaches, capture, index, 3, k)
  }
}

proof fn sums_go_on(
  was: ColumnSums,
  now: ColumnSums,
  run: Run,
  band: Band,
  basis: Basis,
  stretches: [Stretch],
  reaches: [Reach],
  capture: Int,
) {
  require 0 <= capture < reaches.size == basis.response.tables.size,
    are_sums(was, basis, band, capture, run.first),
    now.starts_like(was, run.first * lanes)
  require run.is_predicted(band, basis, stretches, reaches[capture], capture)
  require run.has_sums(
    now,
    run.count,
    band,
    reaches[capture],
    stretches,
    basis.response.tables[capture],
    basis.target(capture),
  )

  claim are_sums(now, basis, band, capture, run.first + run.count)

  prove every x in run.first * lanes..(run.first + run.count) * lanes {
    now.has(x, basis.column(band, capture, x))
  } by {
    (index, k) = (x / lanes - run.first, x % lanes)
    prove now.has(
      x,
      run.column(
        band,
        reaches[capture],
        stretches,
        basis.response.tables[capture],
        basis.target(capture),
        index,
        k,
      ),
    )
  }
}

// The neutral file.

spec fn reading_deviation(band: Band, capture: Int, target: Target, x: Int, row: Int) -> F32 {
  if band.is_gap(row, x) { 0.0 } else { target.deviation(F32(band.reading(capture, row, x))) }
}

spec fn are_sums_of_readings(
  sums: ColumnSums,
  band: Band,
  capture: Int,
  target: Target,
  blocks: Int,
) -> Bool {
  every x in 0..blocks * lanes {
    sums.has(x, [
      reading_deviation(band, capture, target, x, 0),
      reading_deviation(band, capture, target, x, 1),
      reading_deviation(band, capture, target, x, 2),
      reading_deviation(band, capture, target, x, 3),
    ])
  }
}

proof fn readings_are_predicted(sums: ColumnSums, basis: Basis, band: Band, capture: Int) {
  require basis.is_whole(), basis.is_neutral(), 0 <= capture < basis.levels.size == band.captures
  require are_sums_of_readings(sums, band, capture, basis.target(capture), band.gaps.size)

  claim are_sums(sums, basis, band, capture, band.gaps.size)
}
