// Rounds ideal trims into a few bits each.

import ./correction { CodeRow, Header, Scale, TrimRow }
import ./drive { offset_steps, unit_gain }
import ./fit
import ./histogram { Bin }
import ./layout { Bits, Layout }

// Returns the correction's file. `pivot` is from `fit.pivot_level`.
pub fn to_file(take trims: List<TrimRow>, layout: Layout, pivot: F32) -> List<u8> {
  claim result.size == layout.file_size()

  bits = layout.bits
  gains = best_scale(trims.size, bits, row => trims[row].gains)

  // The offsets are rounded second, so that they can make up for the rounding of the gains.
  trims.parallel_each((_, edit row) => make_up_for_gains(edit row, gains, bits, pivot))
  offsets = best_scale(trims.size, bits, row => trims[row].offsets)

  correction.encode(Header { layout, gains, offsets }, row => CodeRow {
    gains: nearest_codes(trims[row].gains, gains, bits),
    offsets: nearest_codes(trims[row].offsets, offsets, bits),
  })
}

// A scale that reaches one odd pixel would be coarse for all the others, so this also tries leaving
// out the 1, 2, 4… most extreme values at each end.
fn best_scale(rows: Size, bits: Bits, values_in: pure fn(Int) -> [u16]) -> Scale {
  counted = histogram.of_rows(rows, (edit counts, row) => {
    for value in values_in(row) { counts.add(value) }
  })

  bins = counted.bins()
  descending = bins.reversed()
  total = bins.sum(bin => bin.count)
  var candidates = List<Scale>(), left_out = 0
  while 2 * left_out < total {
    candidates.push_unique(
      spanning(value_after(bins, left_out), value_after(descending, left_out), bits)
    )
    left_out = max(2 * left_out, 1)
  }

  candidates.min_by(scale => harm(scale, bins, bits)) else panic("a layout has at least one cell")
}

fn value_after(bins: [Bin], skipped: Int) -> u16 {
  var passed = 0
  for bin in bins {
    passed += bin.count
    if passed > skipped { return bin.value }
  }

  panic("fewer than half of the values are skipped")
}

fn spanning(low: u16, high: u16, bits: Bits) -> Scale {
  Scale { low, step: u16(max(Int(high - low).ceil_div(largest_code(bits)), 1)) }
}

// Errors count by their fourth power. With squares, a small strong blotch would be left in place to
// save a little rounding everywhere else, though it's far easier to see.
fn harm(scale: Scale, bins: [Bin], bits: Bits) -> F64 {
  bins.sum(bin => {
    stored = scale.value(nearest_code(bin.value, scale, bits))
    F64(bin.count) * F64(Int(stored) - bin.value).powi(4)
  })
}

inline fn largest_code(bits: Bits) -> Int { (1 << bits) - 1 }

inline fn nearest_code(value: u16, scale: Scale, bits: Bits) -> u8 {
  steps = (F32(value) - F32(scale.low)) / F32(scale.step)
  u8(min(steps + 0.5, F32(largest_code(bits))).to_int_clamped(0, 255))
}

simd fn nearest_codes(values: [u16], scale: Scale, bits: Bits) -> List<u8> {
  var codes = List.filled(values.size, u8(0))
  for x, value in values { codes[x] = nearest_code(value, scale, bits) }
  codes
}

simd fn make_up_for_gains(edit row: TrimRow, scale: Scale, bits: Bits, pivot: F32) {
  offset_per_gain = pivot * F32(offset_steps) / F32(unit_gain)
  for x in 0..row.gains.size {
    lost = F32(row.gains[x]) - F32(scale.value(nearest_code(row.gains[x], scale, bits)))
    row.offsets[x] = fit.nearest_u16(F32(row.offsets[x]) + lost * offset_per_gain)
  }
}
