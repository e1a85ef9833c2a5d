// Rounds ideal trims into a few bits each.

part proofs/rounding

import parallel
import cpu/simd512
import ./correction { Header, Scale, bytes_of }
import ./drive { offset_steps, unit_gain }
import ./fit { Fitted }
import ./histogram { Bin, Histogram }
import ./layout { Bits, Layout, header_size }
import ./odd
import ./trims { TrimRow, TrimStrip }

// The cells that a row of ideal trims is rounded to.
pub spec fn cells_for(row: TrimRow, header: Header, pivot: F32) -> [u16] {
  (gains, bits) = (header.gains, header.layout.bits)
  range_list(0, row.gains.size).map(
    x => cell_of(
      nearest_code(row.gains[x], gains, bits),
      moved_offset(row.gains[x], row.offsets[x], gains, bits, pivot),
      header.offsets,
      bits,
    )
  )
}

// The file is in pieces.
pub data Rounded { file: List<List<u8>>, has_odd_cells: Bool }

// `pivot` is from `fit.pivot_level`.
pub fn to_file(take fitted: Fitted, layout: Layout, pivot: F32) -> Rounded {
  proved require fit.rows_in(fitted.strips) == layout.rows()

  spec bytes = bytes_of(result.file)
  claim correction.is_file(result.file, none) and correction.has_layout(bytes, layout, none)

  // Each cell of the file decodes to the codes that its own trim was rounded to.
  claim correction.header_in(bytes) is some(header)
    and every y, row in fitted.strips.flat_map(strip => strip.trims) {
      row.gains.size == layout.columns() and every x, cell in cells_for(row, header, pivot) {
        correction.cell_at(bytes, layout, x, y) == cell
      }
    }

  bits = layout.bits
  gains = best_scale(fitted.gains, bits)

  // The offsets are rounded second, so that they can make up for the rounding of the gains.
  spec ideal = fitted.strips
  edit strips = fitted.strips[..]
  var counts = List.filled(strips.size, Histogram.new()), wanted = Histogram.new()
  parallel.each_index(strips.size, k => {
    invariant every j in 0..k {
      has_gains_rounded(strips[j].trims, ideal[j].trims, gains, bits, pivot)
    }

    counts[k] = round_strip(edit strips[k], gains, bits, pivot)
  })

  for counted in counts { wanted.merge(counted) }

  header = Header { layout, gains, offsets: best_scale(wanted, bits) }
  var file = List.filled(strips.size, List<u8>())
  parallel.each_index(file.size, k => {
    strip = replace(edit strips[k], TrimStrip.new(layout.columns(), 0))
    proof halves_make_cells(strip.trims, ideal[k].trims, header, pivot)
    file[k] = encode_strip(strip, header)
  })

  spec pieces = file
  proof strips_join(pieces, ideal, header, pivot)
  file.insert(0, header.encoded())
  prove file[1..] == pieces
  proof correction.starts_with_first(file)
  proof follows_header(
    file[0],
    bytes_of(pieces),
    ideal.flat_map(strip => strip.trims),
    header,
    pivot,
  )

  // It's the moved offsets that the scale had to reach, and they're already counted, so an ordinary
  // panel is spared a pass over the ideal ones. Near the limit, `odd.find` may then find no odd
  // cell, and the next file is the same as this one. Or it would have found one, and isn't asked.
  Rounded { file, has_odd_cells: odd.has_any(fitted.gains) or odd.has_any(wanted) }
}

// Rounds the gains, and returns a count of the offsets that are then wanted.
fn round_strip(edit strip: TrimStrip, gains: Scale, bits: Bits, pivot: F32) -> Histogram {
  claim has_gains_rounded(strip.trims, old strip.trims, gains, bits, pivot)

  var row = TrimRow.new(strip.columns), offsets = Histogram.new()
  for index in 0..strip.rows() {
    invariant every y in 0..index {
      is_half_rounded(strip.trims[y], (old strip.trims)[y], gains, bits, pivot)
    }

    invariant every y in index..strip.trims.size { strip.trims[y] == (old strip.trims)[y] }

    strip.read(index, edit row)
    round_gains(edit row, gains, bits, pivot)
    offsets.add_all(row.offsets)
    strip.replace(index, row)
  }

  offsets
}

fn encode_strip(take strip: TrimStrip, header: Header) -> List<u8> {
  claim encodes(result, strip.trims.map(row => joined(row, header)), header.layout)

  spec trims = strip.trims
  spec wanted = trims.map(row => joined(row, header))
  (bits, rows) = (header.layout.bits, strip.rows())
  var row = TrimRow.new(strip.columns), cells = List.filled(header.layout.columns(), u16(0))
  var packed = List.filled(header.layout.row_size(), u8(0)), recycler = strip.recycle()
  for y in 0..rows {
    invariant encodes(recycler.output(), wanted[..y], header.layout)

    recycler.read(edit row)
    round_offsets(row, header.offsets, bits, edit cells)
    correction.pack(cells, bits, edit packed)

    proof encodings_join(recycler.output(), wanted[..y], packed, [wanted[y]], header.layout)
    recycler.write(packed)
  }

  recycler.finish()
}

// A scale that reaches every value may be coarse for most of them, so this also tries leaving out
// the 1, 2, 4… most extreme at each end.
fn best_scale(counted: Histogram, bits: Bits) -> Scale {
  bins = counted.bins()
  descending = bins.reversed()
  total = bins.sum(bin => bin.count)
  var candidates = List<Scale>(), left_out = 0
  while 2 * left_out < total {
    candidates.push_unique(
      spanning(value_after(bins, left_out), value_after(descending, left_out), bits)
    )
    left_out = max(2 * left_out, 1)
  }

  candidates.min_by(scale => harm(scale, bins, bits)) else panic("a layout has at least one cell")
}

fn value_after(bins: [Bin], skipped: Int) -> u16 {
  var passed = 0
  for bin in bins {
    passed += bin.count
    if passed > skipped { return bin.value }
  }

  panic("fewer than half of the values are skipped")
}

fn spanning(low: u16, high: u16, bits: Bits) -> Scale {
  Scale { low, step: u16(max(Int(high - low).ceil_div(largest_code(bits)), 1)) }
}

// Errors count by their fourth power. With squares, a small strong blotch would be left in place to
// save a little rounding everywhere else, though it's far easier to see.
fn harm(scale: Scale, bins: [Bin], bits: Bits) -> F64 {
  bins.sum(bin => {
    stored = scale.value(nearest_code(bin.value, scale, bits))
    F64(bin.count) * F64(Int(stored) - bin.value).powi(4)
  })
}

inline fn largest_code(bits: Bits) -> Int { (1 << bits) - 1 }

// A half rounds up. The quarter keeps each value that far from a boundary between codes, which is
// far more than is lost by multiplying in place of dividing.
inline fn nearest_code(value: u16, scale: Scale, bits: Bits) -> u8 {
  claim result <= largest_code(bits) by { cases bits }

  per_step = 1.0 / F32(scale.step)
  at_zero = (0.5 * F32(scale.step) + 0.25 - F32(scale.low)) * per_step
  (steps, most) = (F32(value).mul_add(per_step, at_zero), F32(largest_code(bits)))
  u8((if steps < most { steps } else { most }).to_int_clamped(0, 255))
}

// Moves an offset to make up for the rounding of its gain.
inline fn moved_offset(gain: u16, offset: u16, scale: Scale, bits: Bits, pivot: F32) -> u16 {
  // This is `scale.value` of the gain's code, which is quicker in floats.
  on_scale = F32(nearest_code(gain, scale, bits)).mul_add(F32(scale.step), F32(scale.low))
  lost = F32(gain) - (if on_scale < 65_535.0 { on_scale } else { 65_535.0 })
  fit.nearest_u16(F32(offset) + lost * (pivot * F32(offset_steps) / F32(unit_gain)))
}

// Replaces each gain with its code, and moves its offset.
simd fn round_gains(edit row: TrimRow, scale: Scale, bits: Bits, pivot: F32) {
  claim is_half_rounded(row, old row, scale, bits, pivot)

  simd512.enable()
  for x in 0..row.gains.size {
    gain = row.gains[x]
    row.gains[x] = nearest_code(gain, scale, bits)
    row.offsets[x] = moved_offset(gain, row.offsets[x], scale, bits, pivot)
  }
}

inline fn cell_of(gain_code: u16, offset: u16, offsets: Scale, bits: Bits) -> u16 {
  gain_code | (u16(nearest_code(offset, offsets, bits)) << bits)
}

// Joins each offset's code to its gain's, which `round_gains` left in the row.
simd fn round_offsets(row: TrimRow, scale: Scale, bits: Bits, edit cells: [u16]) {
  require cells.size == row.offsets.size

  claim every x, cell in cells { cell == cell_of(row.gains[x], row.offsets[x], scale, bits) }

  simd512.enable()
  for x, offset in row.offsets { cells[x] = cell_of(row.gains[x], offset, scale, bits) }
}
