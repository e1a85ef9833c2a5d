// Measures how uneven a panel looks at each level, from its working pixels' brightness.
//
// A patch is 8 by 8 pixels. One starts at every fourth pixel, so that a blotch can't escape by
// lying across their corners. Each is summed from 2 by 2 tiles, and a row of tiles is called a
// band.

import math
import parallel
import ./panel { Panel }

const tile_side = 4

// Both are deviations from the typical brightness, as fractions of it.
pub data Unevenness {
  blotch: F64,  // The mean of the worst patch, whether that's too bright or too dim.
  grain: F64,   // The root mean square of the pixels.
}

// Returns a result for each capture. `rows_at` gives the row of pixels at a y, for each capture.
pub fn survey(
  panel: Panel,
  typical: [u16],
  rows_at: pure fn(Size) -> List<List<F32>>,
) -> List<Unevenness> {
  require panel.dead.count < panel.width * panel.height

  bands = parallel.filled_by(panel.height.ceil_div(tile_side), band => {
    var columns = ColumnSums.new(panel.width, typical.size)
    for y in band * tile_side..min((band + 1) * tile_side, panel.height) {
      columns.add(rows_at(y), panel.dead_in_row(y), typical)
    }

    columns.to_band()
  })

  working = F64(panel.width * panel.height - panel.dead.count)
  parallel.filled_by(typical.size, capture => Unevenness {
    blotch: F64(worst_blotch(bands, capture)),
    grain: (bands.sum(band => band.squares[capture]) / working).sqrt(),
  })
}

// The pixels as they were captured, in the form that `survey` takes.
pub fn measured_row(panel: Panel, y: Size) -> List<List<F32>> {
  List.filled_by(panel.captures.size, capture => as_floats(panel.readings_in_row(capture, y)))
}

simd fn as_floats(readings: [u16]) -> List<F32> {
  var row = List.filled(readings.size, F32(0))
  for x, reading in readings { row[x] = F32(reading) }
  row
}

// Totals for each column of a band. The outer lists have an item for each capture.
type ColumnSums { working: List<F32>, deviations: List<List<F32>>, squares: List<List<F32>> }

// The totals for each tile of a band, and the squares for all of it.
type Band { working: List<F32>, deviations: List<List<F32>>, squares: List<F64> }

// The columns are padded with empty ones to whole tiles, and to at least one whole patch.
fn ColumnSums.new(width: Size, captures: Size) -> ColumnSums {
  zeros = List.filled(max(width.round_up(tile_side), 2 * tile_side), F32(0))
  ColumnSums {
    working: zeros,
    deviations: List.filled(captures, zeros),
    squares: List.filled(captures, zeros),
  }
}

simd fn ColumnSums.add(edit self, rows: [List<F32>], is_dead: [Bool], typical: [u16]) {
  edit working = @working[..is_dead.size]
  for x, dead in is_dead {
    working[x] += if dead { 0.0 } else { 1.0 }
  }

  for capture, row in rows {
    target = F32(typical[capture])
    per_target = 1.0 / target
    brightness = row[..is_dead.size]
    edit deviations = @deviations[capture][..is_dead.size]
    edit squares = @squares[capture][..is_dead.size]
    for x, dead in is_dead {
      deviation = if dead { 0.0 } else { (brightness[x] - target) * per_target }
      deviations[x] += deviation
      squares[x] += deviation * deviation
    }
  }
}

fn ColumnSums.to_band(self) -> Band {
  Band {
    working: tile_sums(@working),
    deviations: @deviations.map(columns => tile_sums(columns)),
    squares: @squares.map(columns => F64(math.sum(columns))),
  }
}

simd fn tile_sums(columns: [F32]) -> List<F32> {
  var tiles = List.filled(columns.size / 4, F32(0))
  for x in 0..tiles.size {
    tiles[x] = (columns[4 * x] + columns[4 * x + 1]) + (columns[4 * x + 2] + columns[4 * x + 3])
  }

  tiles
}

// A lone band is paired with itself, which leaves its means as they are.
fn worst_blotch(bands: [Band], capture: Size) -> F32 {
  var worst = F32(0)
  for index in 0..max(bands.size - 1, 1) {
    worst = max(worst, worst_patch(bands[index], bands[min(index + 1, bands.size - 1)], capture))
  }

  worst
}

simd fn worst_patch(upper: Band, lower: Band, capture: Size) -> F32 {
  tiles = upper.working.size
  (upper_working, lower_working) = (upper.working[..tiles], lower.working[..tiles])
  (upper_sums, lower_sums) =
    (upper.deviations[capture][..tiles], lower.deviations[capture][..tiles])

  // Floats with no sign are in the same order as their bits, and an integer maximum vectorizes.
  var worst = u32(0)
  for x in 1..tiles {
    working = upper_working[x - 1] + upper_working[x] + lower_working[x - 1] + lower_working[x]
    total = upper_sums[x - 1] + upper_sums[x] + lower_sums[x - 1] + lower_sums[x]

    // A patch with no working pixel has a total of 0.
    worst = max(worst, (total / max(working, 1.0)).abs().bits())
  }

  F32.from_bits(worst)
}
