import random
import ./captures { Strip }
import ./codes { CodeRow }
import ./layout { CellShift, Layout }
import ./panel { Panel }
import ./panels { panel_of, reading_at, square_law }
import ./plain_panel

// Returns a row of pixels for each level. The band's other rows are left out of its sums.
fn predicted(panel: Panel, file: [u8], y: Size) -> List<List<F32>> {
  stored = correction.decode([file.list()]) else panic("it's a whole file")
  response = Response.of(panel)
  var predictor = Predictor.new(panel.levels(), response, stored)
  var before = List.filled(response.typical.size, ColumnSums.new(panel.width)), after = copy before
  top = y - y % band_rows
  panel.each_band(Strip { top, bottom: y + 1 }, whole => {
    var band = copy whole
    for above in top..y {
      for x in 0..panel.width { band.leave_out(x, above) }
    }

    predictor.sum(band, stored, response, edit before, edit after)
  })

  List.filled_by(after.size, k => after[k].deviations[..panel.width].map(deviation => {
    // This undoes the deviation's rounding, by finding the table's entry that it came from.
    target = Target.of(response.typical[k])
    response.tables[k].brightness[
      response.tables[k].brightness.partition_point(brightness => {
        (brightness - target.brightness) * target.inverse < deviation
      })
    ]
  }))
}

test "a pixel that stops responding isn't expected to follow its drive" {
  panel = panel_of(
    3,
    1,
    [20, 100, 200],
    (x, _, level) => square_law(if x == 2 { min(level, 120.0) } else { level }),
  )

  // Every pixel is driven 10 levels higher.
  header = Header {
    layout: Layout { width: 3, height: 1, cell_shift: 2, bits: 4 },
    gains: Scale { low: 16_384, step: 1 },
    offsets: Scale { low: 32_768 + 2560, step: 1 },
  }

  rows = predicted(panel, codes.encode(header, _ => CodeRow { gains: [0], offsets: [0] }), 0)
  expect rows.map(row => row.map(brightness => brightness.sqrt().round()))
    == [[30.0, 30.0, 30.0], [110.0, 110.0, 102.0], [210.0, 210.0, 122.0]]
}

type Small = Int where 1 <= it <= 21

// The codes are random, and their scales are wide, so drives land in every stretch and at both
// ends.
test "the prediction matches a plain one, for any stored correction" (
  width: Small,
  height: Small,
  cell_shift: CellShift,
  bits: Bits,
  seed: u64,
) {
  levels: List<Level> = [20, 24, 90, 230]

  // Most pixels are typical, so the panel's curve is the square law.
  panel = panel_of(width, height, levels, (x, y, level) => {
    square_law(if (x + y * width) % 3 == 2 { level + 3.0 * (F64(x) + level).sin() } else { level })
  })

  layout = Layout { width, height, cell_shift, bits }
  step = u16(24_000 >> bits)
  header = Header { layout, gains: Scale { low: 4000, step }, offsets: Scale { low: 20_000, step } }

  file = codes.encode(header, row => {
    var rng = random.new(seed +% u64(row))
    CodeRow {
      gains: List.filled_by(layout.columns(), _ => u8(rng.below(1 << bits))),
      offsets: List.filled_by(layout.columns(), _ => u8(rng.below(1 << bits))),
    }
  })

  y = Int(seed % u64(height))
  for capture, row in predicted(panel, file, y) {
    for x, brightness in row {
      driven = plain_panel.stored_drive(file, x, y, levels[capture])
      k = if driven < 24.0 { 0 } else if driven < 90.0 { 1 } else { 2 }
      below = F64(reading_at(panel, k, x, y)).sqrt()
      above = F64(reading_at(panel, k + 1, x, y)).sqrt()
      along = (driven - F64(levels[k])) / F64(levels[k + 1] - levels[k])

      // The brightness table is in 128ths of a level.
      expect F64(brightness).sqrt().is_near(max(below + (above - below) * along, 0.0), 0.004)
    }
  }
}
