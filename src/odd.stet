// An *odd* cell's gain or offset is far from nearly all the others'. A scale that reaches it is
// coarse for the rest of the panel, so it may be better left uncorrected.

import parallel
import ./drive { unit_gain, zero_offset }
import ./fit { Fitted, rows_in }
import ./histogram { Histogram }
import ./trims { TrimRow, TrimStrip }

data Usual { low: Int, high: Int }

fn Usual.has(self, value: u16) -> Bool { @low <= value <= @high }

// A value is odd if it's further from the middle 98% than they are wide. On a bell curve that's
// seven standard deviations, so ordinary grain has none.
fn usual_among(counted: Histogram) -> Usual {
  total = counted.bins().sum(bin => bin.count)
  low = counted.value_at(total / 100) else panic("a layout has at least one cell")
  high = counted.value_at(total - 1 - total / 100) else panic("a layout has at least one cell")
  width = Int(high) - low
  Usual { low: low - width, high: high + width }
}

pub fn has_any(counted: Histogram) -> Bool {
  usual = usual_among(counted)
  counted.bins().any(bin => not usual.has(bin.value))
}

// Gives each odd cell the trim that changes nothing. Going part of the way could make it worse,
// since its pixels may not follow a line at all.
pub fn left_alone(take fitted: Fitted) -> Fitted {
  claim rows_in(result.strips) == rows_in(fitted.strips)

  var offsets = Histogram.new()
  for counted in parallel.map(fitted.strips, strip => count_offsets(strip)) {
    offsets.merge(counted)
  }

  (usual_gains, usual_offsets) = (usual_among(fitted.gains), usual_among(offsets))
  for k in 0..fitted.strips.size {
    reset_odd(edit fitted.strips[k], usual_gains, usual_offsets, edit fitted.gains)
  }

  fitted
}

fn count_offsets(strip: TrimStrip) -> Histogram {
  var row = TrimRow.new(strip.columns), counted = Histogram.new()
  for index in 0..strip.rows() {
    strip.read(index, edit row)
    counted.add_all(row.offsets)
  }

  counted
}

fn reset_odd(edit strip: TrimStrip, gains: Usual, offsets: Usual, edit gain_counts: Histogram) {
  claim strip.rows() == old strip.rows()

  var row = TrimRow.new(strip.columns)
  for index in 0..strip.rows() {
    strip.read(index, edit row)
    for x in 0..row.gains.size {
      if gains.has(row.gains[x]) and offsets.has(row.offsets[x]) { continue }
      gain_counts.remove(row.gains[x])
      gain_counts.add_all([unit_gain])
      (row.gains[x], row.offsets[x]) = (unit_gain, zero_offset)
    }

    strip.replace(index, row)
  }
}
