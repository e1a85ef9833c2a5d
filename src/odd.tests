test "a value is odd once it's further from the middle 98% than they are wide" {
  cloud = List.filled_by(200, i => u16(1000 + i % 2 * 100))
  expect has_any(Histogram.of(cloud + [each(899, 1201)]))
  expect not has_any(Histogram.of(cloud + [900, 1200]))

  // Three in 203 are over a hundredth.
  expect not has_any(Histogram.of(cloud + [5000, 5000, 5000]))
}

test "a cell with an odd gain or an odd offset is left uncorrected, and no other is" {
  gains = List.filled_by(200, i => u16(16_000 + i))
  offsets = List.filled_by(200, i => u16(33_000 - i))
  var strip = TrimStrip.new(202, 1)
  strip.push(TrimRow { gains: gains + [30_000, 16_100], offsets: offsets + [32_900, 20_000] })
  fitted = left_alone(Fitted { strips: [strip], gains: Histogram.of(gains + [30_000, 16_100]) })

  var row = TrimRow.new(202)
  fitted.strips[0].read(0, edit row)
  expect row == TrimRow { gains: gains + [16_384, 16_384], offsets: offsets + [32_768, 32_768] }
  expect fitted.gains.bins() == Histogram.of(row.gains).bins()
}
