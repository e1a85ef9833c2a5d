import random
import ./captures { Strip }
import ./panels { panel_of }

// Surveys a panel whose pixels should read 10,000. It's dead wherever they read 0.
fn survey_of(width: Small, height: Small, reading: fn(Int, Int) -> F64) -> Unevenness {
  panel = panel_of(width, height, [1, 50, 100], (x, y, level) => reading(x, y) * level / 100.0)
  var columns = [ColumnSums.new(width)], all = Survey.new(1)
  for top in 0..height by 12 {
    var part = Survey.new(1)
    panel.each_band(Strip { top, bottom: min(top + 12, height) }, band => {
      for block, gaps in band.gaps {
        var brightness = [[F32(0); lanes]; band_rows]
        for row in 0..band_rows {
          for k, value in band.block(2, row, u16(block)) { brightness[row][k] = F32(value) }
        }

        columns[0].set(u16(block), brightness, gaps, Target.of(10_000))
      }

      part.add(band, columns)
    })

    all.append(part)
  }

  all.finish(width * height - panel.dead.count())[0]
}

type Small = Int where 1 <= it <= 40

test "a blotch is seen in full across the corners of patches, and in the panel's own corner" {
  at = each(0, 4, 12)
  seen = survey_of(20, 20, (x, y) => if at <= x < at + 8 and at <= y < at + 8 {
    9500.0
  } else {
    10_000.0
  })

  expect seen.blotch.is_near(0.05, 1e-6) and seen.grain.is_near(0.02, 1e-6)
}

test "one dead pixel doesn't thin out the blotch around it, wherever it is" {
  dead = (each(0, 7), each(0..8))
  seen = survey_of(8, 8, (x, y) => if (x, y) == dead { 0.0 } else { 9500.0 })
  expect seen.blotch.is_near(0.05, 1e-6) and seen.grain.is_near(0.05, 1e-6)
}

test "a checkerboard is grain, and not a blotch" {
  seen = survey_of(16, 16, (x, y) => if (x + y) % 2 == 0 { 9000.0 } else { 11_000.0 })
  expect seen.blotch == 0.0 and seen.grain.is_near(0.1, 1e-6)
}

test "the survey matches a plain one, and leaves dead pixels out" (
  width: Small,
  height: Small,
  seed: u64,
) {
  var rng = random.new(seed)
  readings = List.filled_by(width * height, i => if i > 0 and rng.chance(0.2) {
    0.0
  } else {
    F64(rng.between(8000, 12_000))
  })

  seen = survey_of(width, height, (x, y) => readings[y * width + x])

  var worst = 0.0
  for top in 0..max(height - 4, 1) by 4 {
    for left in 0..max(width - 4, 1) by 4 {
      var patch = List<F64>()
      for y in top..min(top + 8, height) {
        patch.append(deviations(readings[y * width + left..y * width + min(left + 8, width)]))
      }

      if patch.size > 0 { worst = max(worst, patch.sum().abs() / F64(patch.size)) }
    }
  }

  all = deviations(readings)
  expect seen.blotch.is_near(worst, 1e-6)
  expect seen.grain.is_near((all.sum(d => d * d) / F64(all.size)).sqrt(), 1e-6)
}

fn deviations(readings: [F64]) -> List<F64> {
  readings.filter(reading => reading > 0.0).map(reading => reading / 10_000.0 - 1.0)
}
