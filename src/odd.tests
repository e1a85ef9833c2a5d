test "a value is odd once it's further from the middle 98% than they are wide" {
  cloud = List.filled_by(200, i => u16(1000 + i % 2 * 100))
  expect has_any(Histogram.of(cloud + [each(899, 1201)]))
  expect not has_any(Histogram.of(cloud + [900, 1200]))

  // Three in 203 are over a hundredth.
  expect not has_any(Histogram.of(cloud + [5000, 5000, 5000]))
}

test "a cell with an odd gain or an odd offset is left uncorrected, and no other is" {
  gains = List.filled_by(200, i => u16(16_000 + i))
  offsets = List.filled_by(200, i => u16(33_000 - i))
  var strip = TrimStrip.new(202, 1)
  strip.push(TrimRow { gains: gains + [30_000, 16_100], offsets: offsets + [32_900, 20_000] })
  ideal = Fitted { strips: [strip], gains: Histogram.of(gains + [30_000, 16_100]) }
  fitted = left_alone(ideal, find(ideal))

  var row = TrimRow.new(202)
  fitted.strips[0].read(0, edit row)
  expect row == TrimRow { gains: gains + [16_384, 16_384], offsets: offsets + [32_768, 32_768] }
  expect fitted.gains.bins() == Histogram.of(row.gains).bins()
}

// A panel of 40 by 40 cells, in strips of four rows. The usual gains span 100, and the offsets are
// all alike. `odd` has some cells' x, y and gain.
fn cells_with(odd: [(Int, Int, u16)]) -> Fitted {
  var fitted = Fitted { strips: List.filled(10, TrimStrip.new(40, 4)), gains: Histogram.new() }
  for y in 0..40 {
    gains = List.filled_by(40, x => {
      odd.first_where(cell => (cell.0, cell.1) == (x, y))?.2 else u16(16_300 + x % 2 * 100)
    })

    fitted.gains.add_all(gains)
    fitted.strips[y / 4].push(TrimRow { gains, offsets: List.filled(40, u16(zero_offset)) })
  }

  fitted
}

test "lone cells take their neighbors' trims, and three together are a blotch" {
  // The blotch and the pair each lie across two strips.
  blotch: List<(Int, Int, u16)> = [(5, 3, 20_000), (5, 4, 20_100), (6, 4, 20_050)]
  lone: List<(Int, Int, u16)> = [(20, 7, 9000), (21, 8, 9000), (39, 39, 30_000), (6, 3, 20_151)]
  blended: List<(Int, Int, u16)> = [
    (20, 7, 16_300),
    (21, 8, 16_300),
    (39, 39, 16_384),
    (6, 3, 20_050),
  ]
  ideal = cells_with(blotch + lone)
  expect are_mixed(find(ideal))
  expect not are_mixed(find(cells_with(each(blotch, lone))))

  (fitted, expected) = (lone_blended(ideal, find(ideal)), cells_with(blotch + blended))
  expect fitted.gains.bins() == expected.gains.bins()
  for y in 0..40 {
    row = Row { strip: u16(y / 4), index: u16(y % 4) }
    expect trims_in(fitted, row) == trims_in(expected, row)
  }
}
