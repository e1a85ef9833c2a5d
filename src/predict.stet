// Predicts how bright each pixel will be, once a stored correction is driving it.
//
// This reads each pixel's own measurements at its new drive, and not the line that was fitted to
// them, so whatever a line can't describe stays in the prediction.

import ./correction { Correction, TrimRow }
import ./drive { drive_steps, full_drive }
import ./fit
import ./layout { CellShift }
import ./lookup { look_up }
import ./panel { Level, Panel }
import ./response { Response, steps_per_level }

// Returns a row of pixels for each capture's level, in the camera's units.
pub fn corrected_row(
  panel: Panel,
  response: Response,
  stored: Correction,
  y: Size,
) -> List<List<F32>> {
  shift = stored.header.layout.cell_shift
  trims = for_each_pixel(stored.row(y >> shift), shift, panel.width)
  levels = panel.levels()
  measured = List.filled_by(levels.size, capture => {
    look_up(response.apparent_level, panel.readings_in_row(capture, y))
  })

  levels.map(level => {
    apparent = interpolate(levels, measured, drives_at(level, trims))
    look_up(response.brightness, table_steps(apparent))
  })
}

fn for_each_pixel(take cells: TrimRow, shift: CellShift, width: Size) -> TrimRow {
  if shift == 0 { return cells }
  TrimRow {
    gains: List.filled_by(width, x => cells.gains[x >> shift]),
    offsets: List.filled_by(width, x => cells.offsets[x >> shift]),
  }
}

type Drives { each: List<i32>, lowest: i32, highest: i32 }

simd fn drives_at(level: Level, trims: TrimRow) -> Drives {
  var drives = List.filled(trims.gains.size, i32(0)), lowest = i32(full_drive), highest = i32(0)
  for x, gain in trims.gains {
    driven = drive.drive(level, gain, trims.offsets[x])
    drives[x] = driven
    lowest = min(lowest, driven)
    highest = max(highest, driven)
  }

  Drives { each: drives, lowest, highest }
}

// Returns each pixel's apparent level at its drive, on the line between the captures on either
// side. The first and last of those stretches extend outward.
//
// A row's drives are nearly always within two stretches, so a pass over the row for each of those
// is quicker than a search for each pixel.
simd fn interpolate(levels: [Level], measured: [List<F32>], drives: Drives) -> List<F32> {
  driven = drives.each[..]
  var row = List.filled(driven.size, F32(0))
  for stretch in stretch_of(levels, drives.lowest)..=stretch_of(levels, drives.highest) {
    start = i32(levels[stretch]) * drive_steps
    per_step = 1.0 / F32(i32(levels[stretch + 1]) * drive_steps - start)
    applies_from = if stretch == 0 { i32(0) } else { start }
    below = measured[stretch][..row.size]
    above = measured[stretch + 1][..row.size]
    for x in 0..row.size {
      along = (F32(driven[x]) - F32(start)) * per_step
      on_line = below[x] + (above[x] - below[x]) * along
      row[x] = if driven[x] >= applies_from { on_line } else { row[x] }
    }
  }

  row
}

fn stretch_of(levels: [Level], driven: i32) -> Size {
  levels[1..levels.size - 1].count(level => i32(level) * drive_steps <= driven)
}

// A pixel can't be darker than black. The table ends at twice white, far past any passing grade.
simd fn table_steps(apparent: [F32]) -> List<u16> {
  var steps = List.filled(apparent.size, u16(0))
  for x, level in apparent { steps[x] = fit.nearest_u16(level * F32(steps_per_level)) }
  steps
}
