// A panel's captures, with what has been learned from a first pass over them.

import ./band { Band }
import ./captures { Capture, Captures, Level, Strip }
import ./census
import ./dead { DeadPixels }
import ./layout { Extent }

pub type Panel {
  pub readonly width: Extent,
  pub readonly height: Extent,
  pub readonly captures: Captures,
  pub readonly dead: DeadPixels,

  // The median of the working pixels, for each capture. It's empty if no pixel works.
  pub readonly typical: List<u16>,
}

pub fn Panel.of(take all: List<Capture>) -> Panel {
  captures = Captures.of(all)
  (dead, typical) = census.count(captures, census.guess(captures))
  Panel { width: captures.width, height: captures.height, captures, dead, typical }
}

pub fn Panel.levels(self) -> List<Level> { @captures.levels() }

// The bands have gaps for the dead pixels.
pub fn Panel.each_band(self, strip: Strip, visit: fn(Band)) {
  @captures.each_band(strip, (edit band) => {
    for place in @dead.between(band.top * @width, (band.top + band.rows) * @width) {
      band.leave_out(Int(place) % @width, Int(place) / @width)
    }

    visit(band)
  })
}
