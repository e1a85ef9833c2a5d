fn rows_in(take strip: TrimStrip) -> List<TrimRow> {
  var rows = List<TrimRow>()
  strip.edit_rows((edit row) => rows.push(row))
  rows
}

test "rows are read back, and can be changed and rewritten in place" (
  cells: List<[(u16, u16); 3]>,
) {
  rows = cells.map(row => TrimRow { gains: row.map(c => c.0), offsets: row.map(c => c.1) })
  var strip = TrimStrip.new(3, 1)
  for row in rows { strip.push(row) }
  expect rows_in(strip) == rows

  strip.edit_rows((edit row) => { row = TrimRow { gains: row.offsets, offsets: row.gains } })
  var seen = List<TrimRow>()
  bytes = strip.rewrite(6, (row, edit written) => {
    seen.push(TrimRow { gains: row.offsets, offsets: row.gains })
    written.fill(u8.wrap(seen.size))
  })

  expect seen == rows
  expect bytes == List.filled_by(6 * rows.size, at => u8.wrap(at / 6 + 1))
}

test "no bit is lost, however many a row needs" {
  spans = List.filled_by(32, k => u16((1 << ((k + 1) / 2)) - k % 2))
  for gains in spans {
    for offsets in spans {
      row = TrimRow { gains: [65_535 - gains, 65_535], offsets: [offsets, 0] }
      var strip = TrimStrip.new(2, 1)
      strip.push(row)
      expect rows_in(strip) == [row]
    }
  }
}
