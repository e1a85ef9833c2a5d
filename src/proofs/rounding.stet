// Why the strips' bytes make up the whole file, with each cell in its place.

part of rounding

spec fn is_half_rounded(
  row: TrimRow,
  ideal: TrimRow,
  gains: Scale,
  bits: Bits,
  pivot: F32,
) -> Bool {
  row.gains.size == ideal.gains.size and every x, gain in ideal.gains {
    row.gains[x] == nearest_code(gain, gains, bits)
      and row.offsets[x] == moved_offset(gain, ideal.offsets[x], gains, bits, pivot)
  }
}

spec fn has_gains_rounded(
  rows: [TrimRow],
  ideal: [TrimRow],
  gains: Scale,
  bits: Bits,
  pivot: F32,
) -> Bool {
  rows.size == ideal.size
    and every y, row in rows { is_half_rounded(row, ideal[y], gains, bits, pivot) }
}

// The cells of a row whose gains have been rounded.
spec fn joined(row: TrimRow, header: Header) -> [u16] {
  range_list(0, row.gains.size)
    .map(x => cell_of(row.gains[x], row.offsets[x], header.offsets, header.layout.bits))
}

proof fn halves_make_cells(rows: [TrimRow], ideal: [TrimRow], header: Header, pivot: F32) {
  require has_gains_rounded(rows, ideal, header.gains, header.layout.bits, pivot)

  claim rows.map(row => joined(row, header)) == ideal.map(row => cells_for(row, header, pivot))
}

spec fn encodes_row(bytes: [u8], cells: [u16], layout: Layout) -> Bool {
  opaque

  cells.size == layout.columns()
    and (not correction.are_cells(cells, layout.bits)
      or correction.row_has(bytes, layout.bits, cells))
}

spec fn encodes(bytes: [u8], rows: [[u16]], layout: Layout) -> Bool {
  size = layout.row_size()
  bytes.size == rows.size * size and every y, cells in rows {
    encodes_row(correction.row_at(bytes, 0, size, y), cells, layout)
  }
}

proof fn cells_fit(row: TrimRow, header: Header, pivot: F32) {
  spec (cells, bits) = (cells_for(row, header, pivot), header.layout.bits)
  claim correction.are_cells(cells, bits)
}

proof fn encodings_join(upper: [u8], above: [[u16]], lower: [u8], below: [[u16]], layout: Layout) {
  require encodes(upper, above, layout), encodes(lower, below, layout)

  claim encodes(upper + lower, above + below, layout)
}

proof fn strips_join(pieces: [List<u8>], strips: [TrimStrip], header: Header, pivot: F32) {
  require pieces.size == strips.size
  require every k, piece in pieces {
    encodes(piece, strips[k].trims.map(row => cells_for(row, header, pivot)), header.layout)
  }

  spec rows = strips.flat_map(strip => strip.trims)
  claim encodes(bytes_of(pieces), rows.map(row => cells_for(row, header, pivot)), header.layout)
  claim rows.size == fit.rows_in(strips)
  claim every piece in pieces { piece.size % header.layout.row_size() == 0 }

  if pieces.size > 0 {
    last = pieces.size - 1
    strips_join(pieces[..last], strips[..last], header, pivot)
    above = strips[..last].flat_map(strip => strip.trims).map(row => cells_for(row, header, pivot))
    below = strips[last].trims.map(row => cells_for(row, header, pivot))
    encodings_join(bytes_of(pieces[..last]), above, pieces[last], below, header.layout)
    prove rows.map(row => cells_for(row, header, pivot)) == above + below
  }
}

proof fn follows_header(first: [u8], rest: [u8], ideal: [TrimRow], header: Header, pivot: F32) {
  require first.size == header_size
  require encodes(rest, ideal.map(row => cells_for(row, header, pivot)), header.layout)

  claim every y, row in ideal {
    row.gains.size == header.layout.columns() and every x, cell in cells_for(row, header, pivot) {
      correction.cell_at(first + rest, header.layout, x, y) == cell
    }
  } by {
    size = header.layout.row_size()
    cells_fit(row, header, pivot)
    prove encodes_row(
      correction.row_at(rest, 0, size, y),
      cells_for(row, header, pivot),
      header.layout,
    )
  }
}
