// A panel's captures, with what has been learned from a first pass over them.

import ./band { Band, band_rows }
import ./captures { Capture, Captures, Level, Strip }
import ./census { Compared }
import ./dead { DeadPixels }
import ./layout { Extent }

pub type Panel {
  pub readonly width: Extent,
  pub readonly height: Extent,
  pub readonly captures: Captures,
  pub readonly dead: DeadPixels,

  // The median of the working pixels, for each capture. It's empty if no pixel works.
  pub readonly typical: List<u16>,
}
  claim @width == @captures.width and @height == @captures.height

pub fn Panel.of(take all: List<Capture>) -> Panel {
  claim every compared: Compared {
    if succeeds and compared.is_from(result.captures) {
      result.dead.are_those_among(compared.pixels(), result.captures.full_scale)
    }
  }

  captures = Captures.of(all)
  (dead, typical) = census.count(captures, census.guess(captures))
  Panel { width: captures.width, height: captures.height, captures, dead, typical }
}

pub fn Panel.levels(self) -> List<Level> { @captures.levels() }

// The bands have gaps for the dead pixels.
pub fn Panel.each_band(self, strip: Strip, visit: fn(Band)) {
  var band = Band.new(@width, @captures.count())
  for top in strip.top..strip.bottom by band_rows {
    band.load(@captures, top, min(band_rows, strip.bottom - top))
    for place in @dead.between(band.top * @width, (band.top + band.rows) * @width) {
      band.leave_out(Int(place) % @width, Int(place) / @width)
    }

    visit(band)
  }
}
