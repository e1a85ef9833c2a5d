// Rounds ideal trims into a few bits each.

part proofs/rounding

import parallel
import cpu/simd512
import ./correction { Header, Scale, bytes_of }
import ./drive { offset_steps, unit_gain }
import ./fit { Fitted }
import ./histogram { Bin, Histogram }
import ./layout { Bits, Layout }
import ./trims { TrimRow, TrimStrip }

// Returns the correction's file, in pieces. `pivot` is from `fit.pivot_level`.
pub fn to_file(take fitted: Fitted, layout: Layout, pivot: F32) -> List<List<u8>> {
  proved require fit.rows_in(fitted.strips) == layout.rows()

  claim correction.is_file(result) and correction.has_layout(bytes_of(result), layout)

  bits = layout.bits
  gains = best_scale(fitted.gains, bits)

  // The offsets are rounded second, so that they can make up for the rounding of the gains.
  spec heights = fitted.strips.map(strip => strip.rows())
  edit strips = fitted.strips[..]
  var counts = List.filled(strips.size, Histogram.new()), wanted = Histogram.new()
  parallel.each_index(strips.size, k => {
    invariant every j, strip in strips { strip.rows() == heights[j] }

    counts[k] = round_strip(edit strips[k], gains, bits, pivot)
  })

  for counted in counts { wanted.merge(counted) }

  header = Header { layout, gains, offsets: best_scale(wanted, bits) }
  var file = List.filled(strips.size, List<u8>())
  parallel.each_index(file.size, k => {
    invariant every j in k..strips.size { strips[j].rows() == heights[j] }
    invariant every j in 0..k { file[j].size == heights[j] * layout.row_size() }

    strip = replace(edit strips[k], TrimStrip.new(layout.columns(), 0))
    file[k] = encode_strip(strip, header)
  })

  proof sizes_of_strips(file, heights, layout.row_size())
  prove every piece in file { piece.size % layout.row_size() == 0 }
  file.insert(0, header.encoded())
  proof correction.starts_with_first(file)
  file
}

// Rounds the gains, and returns a count of the offsets that are then wanted.
fn round_strip(edit strip: TrimStrip, gains: Scale, bits: Bits, pivot: F32) -> Histogram {
  claim strip.rows() == (old strip).rows()

  var row = TrimRow.new(strip.columns), offsets = Histogram.new()
  for index in 0..strip.rows() {
    strip.read(index, edit row)
    round_gains(edit row, gains, bits, pivot)
    offsets.add_all(row.offsets)
    strip.replace(index, row)
  }

  offsets
}

fn encode_strip(take strip: TrimStrip, header: Header) -> List<u8> {
  claim result.size == strip.rows() * header.layout.row_size()

  (bits, rows) = (header.layout.bits, strip.rows())
  var row = TrimRow.new(strip.columns), cells = List.filled(header.layout.columns(), u16(0))
  var packed = List.filled(header.layout.row_size(), u8(0)), recycler = strip.recycle()
  for y in 0..rows {
    invariant recycler.output().size == y * header.layout.row_size()

    recycler.read(edit row)
    round_offsets(row, header.offsets, bits, edit cells)
    correction.pack(cells, bits, edit packed)
    recycler.write(packed)
  }

  recycler.finish()
}

// A scale that reaches one odd pixel would be coarse for all the others, so this also tries leaving
// out the 1, 2, 4… most extreme values at each end.
fn best_scale(counted: Histogram, bits: Bits) -> Scale {
  bins = counted.bins()
  descending = bins.reversed()
  total = bins.sum(bin => bin.count)
  var candidates = List<Scale>(), left_out = 0
  while 2 * left_out < total {
    candidates.push_unique(
      spanning(value_after(bins, left_out), value_after(descending, left_out), bits)
    )
    left_out = max(2 * left_out, 1)
  }

  candidates.min_by(scale => harm(scale, bins, bits)) else panic("a layout has at least one cell")
}

fn value_after(bins: [Bin], skipped: Int) -> u16 {
  var passed = 0
  for bin in bins {
    passed += bin.count
    if passed > skipped { return bin.value }
  }

  panic("fewer than half of the values are skipped")
}

fn spanning(low: u16, high: u16, bits: Bits) -> Scale {
  Scale { low, step: u16(max(Int(high - low).ceil_div(largest_code(bits)), 1)) }
}

// Errors count by their fourth power. With squares, a small strong blotch would be left in place to
// save a little rounding everywhere else, though it's far easier to see.
fn harm(scale: Scale, bins: [Bin], bits: Bits) -> F64 {
  bins.sum(bin => {
    stored = scale.value(nearest_code(bin.value, scale, bits))
    F64(bin.count) * F64(Int(stored) - bin.value).powi(4)
  })
}

inline fn largest_code(bits: Bits) -> Int { (1 << bits) - 1 }

// A half rounds up. The quarter keeps each value that far from a boundary between codes, which is
// far more than is lost by multiplying in place of dividing.
inline fn nearest_code(value: u16, scale: Scale, bits: Bits) -> u8 {
  per_step = 1.0 / F32(scale.step)
  at_zero = (0.5 * F32(scale.step) + 0.25 - F32(scale.low)) * per_step
  (steps, most) = (F32(value).mul_add(per_step, at_zero), F32(largest_code(bits)))
  u8((if steps < most { steps } else { most }).to_int_clamped(0, 255))
}

// Replaces each gain with its code, and moves its offset to make up for the difference.
simd fn round_gains(edit row: TrimRow, scale: Scale, bits: Bits, pivot: F32) {
  simd512.enable()
  offset_per_gain = pivot * F32(offset_steps) / F32(unit_gain)
  for x in 0..row.gains.size {
    code = nearest_code(row.gains[x], scale, bits)

    // This is `scale.value(code)`, which is quicker in floats.
    on_scale = F32(code).mul_add(F32(scale.step), F32(scale.low))
    lost = F32(row.gains[x]) - (if on_scale < 65_535.0 { on_scale } else { 65_535.0 })
    row.gains[x] = code
    row.offsets[x] = fit.nearest_u16(F32(row.offsets[x]) + lost * offset_per_gain)
  }
}

// Joins each offset's code to its gain's, which `round_gains` left in the row.
simd fn round_offsets(row: TrimRow, scale: Scale, bits: Bits, edit cells: [u16]) {
  require cells.size == row.offsets.size

  simd512.enable()
  for x, offset in row.offsets {
    cells[x] = row.gains[x] | (u16(nearest_code(offset, scale, bits)) << bits)
  }
}
