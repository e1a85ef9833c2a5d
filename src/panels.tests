// Builds panels for the tests.

import ./layout { Extent }
import ./panel { Capture, Level, Panel }
import ./pgm { Image }

// `reading` is given a pixel's x and y, and the level.
pub fn captures_of(
  width: Extent,
  height: Extent,
  levels: [Level],
  reading: fn(Int, Int, F64) -> F64,
) -> List<Capture> {
  levels.map(level => {
    readings = List.filled_by(width * height, i => {
      u16(reading(i % width, i / width, F64(level)).round().to_int_clamped(0, 65_535))
    })

    Capture { level, image: Image { width, height, full_scale: 65_535, readings } }
  })
}

pub fn panel_of(
  width: Extent,
  height: Extent,
  levels: [Level],
  reading: fn(Int, Int, F64) -> F64,
) -> Panel {
  Panel.of(captures_of(width, height, levels, reading))
}

// What a good pixel reads. It's a whole number at every level.
pub fn square_law(level: F64) -> F64 { max(level, 0.0).powi(2) }
