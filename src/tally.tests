fn tally_of(readings: [u16], window: Window) -> Tally {
  var scratch = List.filled(readings.size + 32, u16(0)), tally = Tally.new(window)
  for in_row in readings.chunks(65_535) {
    var row = List<u8>()
    for reading in in_row { row.put_be16(reading) }
    tally.add_row(row, edit scratch)
  }

  tally
}

test "the median is found just when it's in the window" (
  kept: List<u16>,
  removed: List<u16>,
  ends: (u16, u16),
  copies: u8,
) {
  window = Window { low: min(ends.0, ends.1), high: max(ends.0, ends.1) }
  readings = (kept + [window.low, window.high]).repeat(1 + copies % 40)
  var tally = tally_of(removed + readings[..1], window)
  tally.merge(tally_of(readings[1..], window))
  for reading in removed { tally.remove(reading) }

  median = readings.sorted()[(readings.size + 1) / 2 - 1]
  expect tally.median(readings.size)
    == if window.low <= median <= window.high { median } else { none }
}

test "the widest row is counted in full" {
  readings = List.filled(32_767, u16(1)) + [5] + List.filled(32_767, u16(9))
  expect tally_of(readings, Window { low: 5, high: 5 }).median(65_535) == 5
}
