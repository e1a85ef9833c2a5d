import ./plain_panel

// Returns what's read back after one row of trims is rounded and stored.
fn stored(gains: List<u16>, offsets: List<u16>, bits: Bits, pivot: F32 = 0.0) -> TrimRow {
  layout = Layout { width: gains.size, height: 1, cell_shift: 0, bits }
  var strip = TrimStrip.new(gains.size, 1)
  strip.push(TrimRow { gains, offsets })
  fitted = Fitted { strips: [strip], gains: Histogram.of(gains) }
  file = to_file(fitted, layout, pivot).file.flatten()
  trims = List.filled_by(gains.size, x => plain_panel.stored_trim(file, x, 0))
  TrimRow { gains: trims.map(trim => u16(trim.0)), offsets: trims.map(trim => u16(trim.1)) }
}

test "no code is nearer than the one that's chosen" (value: u16, low: u16, span: u16, bits: Bits) {
  scale = spanning(low, low.saturating_add(span), bits)
  expect scale.value(u8(largest_code(bits))) >= low.saturating_add(span)

  // The scale's last value may be cut short by the end of a u16, which brings it nearer.
  error = (Int(scale.value(nearest_code(value, scale, bits))) - value).abs()
  for code in 0..=largest_code(bits) {
    expect error <= (Int(low) + code * scale.step - value).abs()
  }
}

test "values that fit a scale are stored exactly" (bits: Bits) {
  gains = List.filled_by(1 << bits, i => u16(16_000 + 3 * i))
  offsets = List.filled(gains.size, u16(32_768))
  expect stored(gains, offsets, bits, 20.0) == TrimRow { gains, offsets }
}

// Returns the scale for 256,000 cells from 16,000 to 17,500, and some odd ones at 19,000.
fn scale_with_odd_cells(count: Size) -> Scale {
  cloud = List.filled_by(1600, i => u16(16_000 + i % 16 * 100))
  odd = List.filled(count, u16(19_000))
  best_scale(Histogram.of(cloud.repeat(160) + odd), 4)
}

test "one odd cell doesn't coarsen the rest, but a small blotch is still corrected" {
  expect scale_with_odd_cells(1) == Scale { low: 16_000, step: 100 }
  expect scale_with_odd_cells(16) == Scale { low: 16_000, step: 200 }
}

test "an offset makes up for its gain's rounding" {
  // The last gain loses 64 in 16,384, which at level 16 is 16 in 256 of a level.
  gains = List.filled_by(1600, i => u16(16_000 + i % 16 * 200)) + [16_064]
  row = stored(gains, List.filled(gains.size, u16(32_768)), 4, 16.0)
  expect (row.gains[1600], row.offsets[1600]) == (16_000, 32_784)
}

test "a code changes exactly halfway between two steps" (low: u16, span: u16, bits: Bits) {
  scale = spanning(low, low.saturating_add(span), bits)
  for code in 1..=largest_code(bits) {
    halfway = u16.of(low + code * scale.step - scale.step / 2) else break
    expect nearest_code(halfway, scale, bits) == code
    expect nearest_code(halfway - 1, scale, bits) == code - 1
  }
}
