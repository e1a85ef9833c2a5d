// An *odd* cell's gain or offset is far from nearly all the others'. A scale that reaches it is
// coarse for the rest of the panel, so it may be better left uncorrected.
//
// An odd cell is *lone* if it's far from the cells around it too, as a weak pixel is. Any other is
// part of a blotch.

import parallel
import ./drive { unit_gain, zero_offset }
import ./fit { Fitted, rows_in }
import ./histogram { Histogram, range_of }
import ./trims { TrimRow, TrimStrip }

// The ends of the middle 98% of the cells' gains, or of their offsets.
data Usual { low: u16, high: u16 }

fn usual_among(counted: Histogram) -> Usual {
  total = counted.bins().sum(bin => bin.count)
  low = counted.value_at(total / 100) else panic("a layout has at least one cell")
  high = counted.value_at(total - 1 - total / 100) else panic("a layout has at least one cell")
  Usual { low, high }
}

// Values are far apart if they differ by more than the middle 98% are wide. On a bell curve, one
// that's far from them is seven standard deviations out, so ordinary grain has none.
fn Usual.is_far(self, value: u16, from: u16) -> Bool { (Int(value) - from).abs() > @high - @low }

fn Usual.is_odd(self, value: u16) -> Bool { @is_far(value, from: value.clamp(@low, @high)) }

fn Usual.has_odd(self, values: [u16]) -> Bool {
  (least, most) = range_of(values)
  @is_odd(least) or @is_odd(most)
}

pub fn has_any(counted: Histogram) -> Bool {
  usual = usual_among(counted)
  counted.bins().any(bin => usual.is_odd(bin.value))
}

data Trim { gain: u16, offset: u16 }

const no_change = Trim { gain: unit_gain, offset: zero_offset }

// A row of cells, by its strip and its index in that.
data Row { strip: u16, index: u16 }

// `blended` is the trim that would blend it in with the cells around it.
pub type OddCell { row: Row, x: u16, is_lone: Bool, blended: Trim }

// Returns the odd cells, row by row. This goes by the ideal offsets, since it's those that are
// replaced. The moved ones that `rounding.to_file` looks at depend on the gains' scale, which is
// chosen again once the odd cells have new trims.
pub fn find(fitted: Fitted) -> List<OddCell> {
  var counted = Histogram.new(), rows = List<Row>()
  for offsets in parallel.map(fitted.strips, strip => count_offsets(strip)) {
    counted.merge(offsets)
  }

  for k, strip in fitted.strips {
    for index in 0..strip.rows() { rows.push(Row { strip: u16(k), index: u16(index) }) }
  }

  (gains, offsets) = (usual_among(fitted.gains), usual_among(counted))
  var own = TrimRow.new(fitted.strips[0].columns), found = List<OddCell>()
  for y, row in rows {
    fitted.strips[row.strip].read(row.index, edit own)
    if not (gains.has_odd(own.gains) or offsets.has_odd(own.offsets)) { continue }

    nearby = rows[max(y - 1, 0)..min(y + 2, rows.size)].map(near => trims_in(fitted, near))
    for x in 0..own.gains.size {
      (gain, offset) = (own.gains[x], own.offsets[x])
      if not (gains.is_odd(gain) or offsets.is_odd(offset)) { continue }
      blended = blend(Trim { gain, offset }, x, nearby)
      is_lone = gains.is_far(gain, blended.gain) or offsets.is_far(offset, blended.offset)
      found.push(OddCell { row, x: u16(x), is_lone, blended })
    }
  }

  found
}

fn count_offsets(strip: TrimStrip) -> Histogram {
  var row = TrimRow.new(strip.columns), counted = Histogram.new()
  for index in 0..strip.rows() {
    strip.read(index, edit row)
    counted.add_all(row.offsets)
  }

  counted
}

fn trims_in(fitted: Fitted, row: Row) -> TrimRow {
  var trims = TrimRow.new(fitted.strips[row.strip].columns)
  fitted.strips[row.strip].read(row.index, edit trims)
  trims
}

// Brings a cell's trim within what three of the 3 by 3 cells around it reach. A patch can still
// pass with two black pixels, but not with three. Cells beyond the panel's edge need no change.
fn blend(own: Trim, x: Size, nearby: [TrimRow]) -> Trim {
  var gains = [no_change.gain; 9], offsets = [no_change.offset; 9], count = 0
  for row in nearby {
    for near in max(x - 1, 0)..min(x + 2, row.gains.size) {
      (gains[count], offsets[count]) = (row.gains[near], row.offsets[near])
      count += 1
    }
  }

  Trim { gain: within_three(own.gain, gains), offset: within_three(own.offset, offsets) }
}

// A large blotch has many cells, and sorting for each would be slow.
fn within_three(value: u16, around: [u16; 9]) -> u16 {
  var lowest = [u16.max_value(); 3], highest = [u16(0); 3]
  for near in around {
    var low = near, high = near
    for k in 0..3 {
      (lowest[k], low) = (min(lowest[k], low), max(lowest[k], low))
      (highest[k], high) = (max(highest[k], high), min(highest[k], high))
    }
  }

  value.clamp(lowest[2], highest[2])
}

// Whether some of the cells are lone, and some are in a blotch.
pub fn are_mixed(cells: [OddCell]) -> Bool { 0 < cells.count(cell => cell.is_lone) < cells.size }

// Gives each odd cell the trim that changes nothing. Going part of the way could make it worse,
// since its pixels may not follow a line at all.
pub fn left_alone(take fitted: Fitted, cells: [OddCell]) -> Fitted {
  claim rows_in(result.strips) == rows_in(fitted.strips)

  with_trims(fitted, cells, _ => no_change)
}

// Corrects the blotches, and gives each lone cell the trim of those around it.
pub fn lone_blended(take fitted: Fitted, cells: [OddCell]) -> Fitted {
  claim rows_in(result.strips) == rows_in(fitted.strips)

  with_trims(fitted, cells, cell => if cell.is_lone { cell.blended } else { none })
}

fn with_trims(take fitted: Fitted, cells: [OddCell], new_trim: fn(OddCell) -> Trim?) -> Fitted {
  claim rows_in(result.strips) == rows_in(fitted.strips)

  for in_row in cells.chunks_by(cell => cell.row) {
    row = in_row[0].row
    var trims = trims_in(fitted, row)
    for cell in in_row {
      trim = new_trim(cell) else continue
      fitted.gains.remove(trims.gains[cell.x])
      fitted.gains.add_all([trim.gain])
      (trims.gains[cell.x], trims.offsets[cell.x]) = (trim.gain, trim.offset)
    }

    fitted.strips[row.strip].replace(row.index, trims)
  }

  fitted
}
