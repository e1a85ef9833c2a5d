fn rows_in(strip: TrimStrip) -> List<TrimRow> {
  List.filled_by(strip.rows(), index => {
    var row = TrimRow.new(strip.columns)
    strip.read(index, edit row)
    row
  })
}

test "rows are read back, and can be changed and rewritten in place" (
  cells: List<[(u16, u16); 3]>,
) {
  rows = cells.map(row => TrimRow { gains: row.map(c => c.0), offsets: row.map(c => c.1) })
  var strip = TrimStrip.new(3, 1)
  for row in rows { strip.push(row) }
  expect rows_in(strip) == rows

  for index, row in rows {
    strip.replace(index, TrimRow { gains: row.offsets, offsets: row.gains })
  }

  var recycler = strip.recycle(), seen = TrimRow.new(3)
  for index, row in rows {
    recycler.read(edit seen)
    expect seen == TrimRow { gains: row.offsets, offsets: row.gains }
    recycler.write([u8.wrap(index + 1); 6])
  }

  bytes = recycler.finish()
  expect bytes == List.filled_by(6 * rows.size, at => u8.wrap(at / 6 + 1))
}

test "no bit is lost, however many a row needs" {
  spans = List.filled_by(32, k => u16((1 << ((k + 1) / 2)) - k % 2))
  for gains in spans {
    for offsets in spans {
      row = TrimRow { gains: [65_535 - gains, 65_535], offsets: [offsets, 0] }
      var strip = TrimStrip.new(2, 1)
      strip.push(row)
      expect rows_in(strip) == [row]
    }
  }
}
