import random
import ./captures { Strip }
import ./codes { CodeRow }
import ./layout { CellShift, Layout }
import ./panel { Panel }
import ./panels { panel_in, panel_of, reading_at, square_law }
import ./plain { Scene }
import ./plain_panel

// Returns the sums of one row of pixels, for each level. The band's other rows are left out.
fn sums_of_row(panel: Panel, response: Response, file: [u8], y: Size) -> List<ColumnSums> {
  stored = correction.decode([file.list()]) else panic("it's a whole file")
  var predictor = Predictor.new(panel.levels(), panel.typical, response, stored)
  var before = List.filled(panel.typical.size, ColumnSums.new(panel.width)), after = copy before
  top = y - y % band_rows
  panel.each_band(Strip { top, bottom: y + 1 }, whole => {
    var band = copy whole
    for above in top..y {
      for x in 0..panel.width { band.leave_out(x, above) }
    }

    predictor.sum(band, stored, response, edit before, edit after)
  })

  after
}

// Returns the brightness of a row of pixels, for each level.
fn predicted(panel: Panel, file: [u8], y: Size) -> List<List<F32>> {
  response = Response.of(panel)
  after = sums_of_row(panel, response, file, y)
  List.filled_by(after.size, k => after[k].deviations[..panel.width].map(deviation => {
    // This undoes the deviation's rounding, by finding the table's entry that it came from.
    target = Target.of(panel.typical[k])
    response.tables[k].brightness[
      response.tables[k].brightness.partition_point(brightness => {
        (brightness - target.brightness) * target.inverse < deviation
      })
    ]
  }))
}

test "a pixel that stops responding isn't expected to follow its drive" {
  panel = panel_of(
    3,
    1,
    [20, 100, 200],
    (x, _, level) => square_law(if x == 2 { min(level, 120.0) } else { level }),
  )

  // Every pixel is driven 10 levels higher.
  header = Header {
    layout: Layout { width: 3, height: 1, cell_shift: 2, bits: 4 },
    gains: Scale { low: 16_384, step: 1 },
    offsets: Scale { low: 32_768 + 2560, step: 1 },
  }

  rows = predicted(panel, codes.encode(header, _ => CodeRow { gains: [0], offsets: [0] }), 0)
  expect rows.map(row => row.map(brightness => brightness.sqrt().round()))
    == [[30.0, 30.0, 30.0], [110.0, 110.0, 102.0], [210.0, 210.0, 122.0]]
}

type Small = Int where 1 <= it <= 21

// The codes are random, and their scales are wide, so drives land in every stretch and at both
// ends.
test "the prediction matches a plain one, for any stored correction" (
  width: Small,
  height: Small,
  cell_shift: CellShift,
  bits: Bits,
  seed: u64,
) {
  levels: List<Level> = [20, 24, 90, 230]

  // Most pixels are typical, so the panel's curve is the square law.
  panel = panel_of(width, height, levels, (x, y, level) => {
    square_law(if (x + y * width) % 3 == 2 { level + 3.0 * (F64(x) + level).sin() } else { level })
  })

  layout = Layout { width, height, cell_shift, bits }
  step = u16(24_000 >> bits)
  header = Header { layout, gains: Scale { low: 4000, step }, offsets: Scale { low: 20_000, step } }

  file = codes.encode(header, row => {
    var rng = random.new(seed +% u64(row))
    CodeRow {
      gains: List.filled_by(layout.columns(), _ => u8(rng.below(1 << bits))),
      offsets: List.filled_by(layout.columns(), _ => u8(rng.below(1 << bits))),
    }
  })

  y = Int(seed % u64(height))
  for capture, row in predicted(panel, file, y) {
    for x, brightness in row {
      driven = plain_panel.stored_drive(file, x, y, levels[capture])
      k = if driven < 24.0 { 0 } else if driven < 90.0 { 1 } else { 2 }
      below = F64(reading_at(panel, k, x, y)).sqrt()
      above = F64(reading_at(panel, k + 1, x, y)).sqrt()
      along = (driven - F64(levels[k])) / F64(levels[k + 1] - levels[k])

      // The brightness table is in 128ths of a level.
      expect F64(brightness).sqrt().is_near(max(below + (above - below) * along, 0.0), 0.004)
    }
  }
}

// The first two pixels may read anything that isn't dead. The rest are typical, on a curve of any
// gamma, and there are enough of them to keep the usual rise theirs.
fn scene_with_wild_pixels(edit rng: random.Rng) -> Scene {
  var levels: List<u8> = [u8(rng.between(1, 40)), u8(rng.between(200, 255))]
  while levels.size < 4 { levels.push_unique(u8(rng.between(20, 150))) }
  levels.sort()

  // Each level is exposed for about as long as its typical pixel needs to read `usual`.
  (gamma, usual) = ([0.55, 1.0, 2.2][rng.below(3)], [100, 1000, 10_000][rng.below(3)])
  times =
    levels.map(level => (1000.0 * (255.0 / F64(level)).pow(gamma)).to_int_clamped(1, 10_000_000))
  readings = List.filled_by(4, k => List.filled_by(4000, x => {
    if x >= 2 or rng.chance(0.5) { return u16(usual) }
    u16(if k == 0 { rng.between(0, usual) } else { rng.between(usual, 65_534) })
  }))

  Scene { width: 4000, height: 1, full_scale: 65_535, levels, readings, times }
}

test "a pixel whose drive is unchanged is predicted as it was measured, however bright" (
  seed: u64,
) {
  var rng = random.new(seed)
  scene = scene_with_wild_pixels(edit rng)
  panel = panel_in(scene)
  response = Response.of(panel)

  // Every cell's codes stand for no change. The wider the scales, the more stretches they reach.
  step = [u16(1), 200, 2000][rng.below(3)]
  header = Header {
    layout: Layout { width: 4000, height: 1, cell_shift: 0, bits: 4 },
    gains: Scale { low: 16_384 - 8 * step, step },
    offsets: Scale { low: 32_768 - 8 * step, step },
  }

  file = codes.encode(header, _ => CodeRow { gains: [8; 4000], offsets: [8; 4000] })
  levels = scene.levels.map(level => F64(level))
  for k, sums in sums_of_row(panel, response, file, 0) {
    curve = List.filled_by(4, j => F64(panel.typical[j] * scene.time(k)) / F64(scene.time(j)))
    for x, reading in scene.readings[k][..3] {
      if panel.dead.places.has(u32(x)) { continue }

      // It's rounded to a 128th of a level, and to the precision of an F32.
      apparent = F64(plain.on_curve(curve, levels, F64(reading)))
      (least, most) = (max(apparent * 0.99999 - 0.004, 0.0), apparent * 1.00001 + 0.004)
      brightness = (1.0 + F64(sums.deviations[x])) * curve[k]
      expect brightness >= F64(plain.on_curve(levels, curve, least)) - 0.01
      expect brightness <= F64(plain.on_curve(levels, curve, most)) + 0.01
    }
  }
}

test "a pixel that's glaring in one capture still counts as it was measured in the next" {
  // At a gamma of 0.55, it looks like level 17,000,000 in the middle capture.
  panel = panel_of(4000, 1, [16, 128, 255], (x, _, level) => {
    if x == 0 and level == 128.0 { 65_000.0 } else { 100.0 * (level / 128.0).pow(0.55) }
  })

  header = Header {
    layout: Layout { width: 4000, height: 1, cell_shift: 6, bits: 4 },
    gains: Scale { low: 16_384, step: 1 },
    offsets: Scale { low: 32_768, step: 1 },
  }

  file = codes.encode(header, _ => CodeRow { gains: [0; 63], offsets: [0; 63] })
  sums = sums_of_row(panel, Response.of(panel), file, 0)
  expect sums[1].deviations[0].is_near(649.0, 0.001) and sums[2].deviations[0] == 0.0
}
