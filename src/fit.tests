import ./layout { CellShift }
import ./panels { panel_of, reading_at, square_law }

fn trims_of(panel: Panel, cell_shift: CellShift) -> List<TrimRow> {
  layout = Layout { width: panel.width, height: panel.height, cell_shift, bits: 8 }
  var rows = List<TrimRow>()
  var fitted = ideal_trims(panel, Response.of(panel), layout)
  for strip in fitted.strips {
    var row = TrimRow.new(strip.columns)
    for index in 0..strip.rows() {
      strip.read(index, edit row)
      rows.push(row)
    }
  }

  rows
}

test "a pixel's gain and offset undo its own" {
  panel = panel_of(3, 1, [16, 64, 192], (x, _, level) => {
    square_law(if x == 1 { 1.25 * level - 5.0 } else { level })
  })

  // It needs a gain of 0.8, and an offset of 4 levels.
  expect trims_of(panel, 0)
    == [TrimRow { gains: [16_384, 13_107, 16_384], offsets: [32_768, 33_792, 32_768] }]
}

test "dead pixels don't pull on their cell, and a dead cell is left alone" {
  // The first cell is 2 levels too bright, with a stuck pixel. The last is one dark column.
  panel = panel_of(7, 2, [16, 32, 64], (x, y, level) => {
    if (x, y) == (0, 0) {
      60_000.0
    } else if x == 6 {
      0.0
    } else {
      square_law(if x < 2 { level + 2.0 } else { level })
    }
  })

  expect trims_of(panel, 1)
    == [TrimRow { gains: [16_384; 4], offsets: [32_256, 32_768, 32_768, 32_768] }]
}

// Solves the normal equations for each cell's mean apparent levels, in F64.
fn plain_trim(panel: Panel, response: Response, column: Int, row: Int, side: Int) -> (F64, F64) {
  var (n, su, suu, sr, sur) = (0.0, 0.0, 0.0, 0.0, 0.0)
  for capture, level in panel.levels() {
    for i in 0..panel.width * panel.height {
      if i % panel.width / side != column or i / panel.width / side != row { continue }
      reading = reading_at(panel, capture, i % panel.width, i / panel.width)
      u = 1.0 / F64(level)
      r = F64(response.tables[capture].apparent_level[reading]) * u
      (n, su, suu, sr, sur) = (n + 1.0, su + u, suu + u * u, sr + r, sur + u * r)
    }
  }

  intercept = (n * sur - su * sr) / (n * suu - su * su)
  slope = (sr - intercept * su) / n
  (1.0 / slope, -intercept / slope)
}

type Small = Int where 1 <= it <= 19

test "the fit matches plain least squares" (
  width: Small,
  height: Small,
  cell_shift: CellShift,
  seed: u8,
) {
  panel = panel_of(width, height, [12, 30, 90, 200], (x, y, level) => {
    square_law(level * (1.0 + 0.1 * (F64(x * 7 + y * y + seed) + level).sin()))
  })

  response = Response.of(panel)
  for row, trims in trims_of(panel, cell_shift) {
    for column in [0, trims.gains.size - 1] {
      (gain, offset) = plain_trim(panel, response, column, row, 1 << cell_shift)
      expect F64(trims.gains[column]).is_near(gain * 16_384.0, 0.6)
      expect F64(trims.offsets[column]).is_near(offset * 256.0 + 32_768.0, 0.6)
    }
  }
}
