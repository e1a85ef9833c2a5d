fn rows_in(strip: TrimStrip) -> List<TrimRow> {
  var rows = List<TrimRow>()
  strip.each_row((edit row) => rows.push(row))
  rows
}

test "rows are read back, and can be rewritten in place" (cells: List<[(u16, u16); 3]>) {
  rows = cells.map(row => TrimRow { gains: row.map(c => c.0), offsets: row.map(c => c.1) })
  var strip = TrimStrip.new(3, 1)
  for row in rows { strip.push(row) }
  expect rows_in(strip) == rows

  var seen = List<TrimRow>()
  bytes = strip.rewrite(6, (edit row, edit written) => {
    seen.push(row)
    written.fill(u8.wrap(seen.size))
  })

  expect seen == rows
  expect bytes == List.filled_by(6 * rows.size, at => u8.wrap(at / 6 + 1))
}
