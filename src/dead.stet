// Finds the pixels that no correction can mend, from the darkest capture and the brightest.

import ./histogram
import ./pgm { Image }

pub type DeadPixels { pub readonly is_dead: List<Bool>, pub readonly count: Size }
  claim @count == @is_dead.count(is_dead => is_dead)

pub fn find(darkest: Image, brightest: Image) -> DeadPixels {
  require darkest.readings.size == brightest.readings.size

  claim result.is_dead.size == brightest.readings.size

  // However bad the rest of the panel is, a pixel that gets no brighter, or is clipped, is dead.
  claim every i, reading in brightest.readings {
    if reading <= darkest.readings[i] or reading >= brightest.full_scale { result.is_dead[i] }
  }

  mark(darkest.readings, brightest.readings, usual_rise(darkest, brightest), brightest.full_scale)
}

// How much brighter a working pixel gets. It's a median in which each pixel counts for as much as
// it rises, so that dead pixels don't become the standard even if they're most of the panel.
fn usual_rise(darkest: Image, brightest: Image) -> u16 {
  width = brightest.width
  rises = histogram.of_rows(brightest.height, (edit counts, y) => {
    from = darkest.readings[y * width..(y + 1) * width]
    to = brightest.readings[y * width..(y + 1) * width]
    counts.add_all(List.filled_by(width, x => to[x].saturating_sub(from[x])))
  })

  rises.median_by(bin => bin.count * bin.value) else panic("an image has at least one pixel")
}

simd fn mark(darkest: [u16], brightest: [u16], usual: u16, full_scale: u16) -> DeadPixels {
  require darkest.size == brightest.size

  claim result.is_dead.size == brightest.size
  claim every i, reading in brightest {
    result.is_dead[i] == (4 * (reading - darkest[i]) <= usual or reading >= full_scale)
  }

  var is_dead = List.filled(brightest.size, false)
  for i, reading in brightest {
    is_dead[i] = (reading.saturating_sub(darkest[i]) <= usual / 4) | (reading >= full_scale)
  }

  count = is_dead.count(dead => dead)
  DeadPixels { is_dead, count }
}
