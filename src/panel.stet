// A panel's captures, with what has been learned from a first pass over them.

import ./band { Band, band_rows, lanes }
import ./captures { Capture, Captures, Images, Level, Strip }
import ./census { Census }
import ./dead { DeadPixels }
import ./exposure { Mistake, is_mistake_in }
import ./layout { Extent }
import ./pixel { pixels_of }
import ./raster { Raster }

pub type Panel {
  pub readonly width: Extent,
  pub readonly height: Extent,
  pub readonly captures: Captures,
  pub readonly dead: DeadPixels,

  // The median of the working pixels, for each capture. It's empty if no pixel works.
  pub readonly typical: List<u16>,

  // If there's one, the captures can't be graded.
  pub readonly mistake: Mistake?,
}
  claim @width == @captures.width and @height == @captures.height

pub fn Panel.of(
  take all: List<Capture>,
  clip: Int? = none,
  take dark: Raster? = none,
  take flat: Raster? = none,
) -> Panel {
  claim every images: Images {
    if succeeds and result.captures.hold(images) {
      pixels = pixels_of(result.captures, images)
      result.dead.are_those_among(pixels, result.captures.shots())
        and is_mistake_in(result.mistake, pixels, result.captures.shots(), result.captures.clip)
    }
  }

  // Whatever the dark and the flat make of it, a pixel that reaches the camera's limit is counted.
  claim every images: Images {
    if succeeds and result.captures.hold(images) {
      every capture in 0..images.captures.size {
        every place in 0..result.height * result.width {
          images.camera(capture, place) < result.captures.clip
            or result.dead.places.any(listed => listed == place)
        }
      }
    }
  }

  claim never uses files except [files.read]

  captures = Captures.of(all, clip, dark, flat)
  Census { dead, medians, mistake } = census.count(captures, census.guess(captures))
  Panel {
    width: captures.width,
    height: captures.height,
    captures,
    dead,
    typical: medians,
    mistake,
  }
}

pub fn Panel.levels(self) -> List<Level> { @captures.levels() }

pub spec fn Panel.works_at(self, x: Int, y: Int) -> Bool {
  0 <= x < @width and 0 <= y < @height and not @dead.places.any(place => place == y * @width + x)
}

pub fn Panel.new_band(self) -> Band { Band.new(@width, @captures.count()) }

// Loads a band, with gaps for its dead pixels.
pub fn Panel.load(self, top: Size, rows: Size, edit band: Band) {
  claim band.width == old band.width and band.captures == old band.captures
  claim if succeeds {
    band.top == top and band.rows == rows and band.width == @width
  }

  // No pixel that works is left out, and no other is left in.
  claim every x in 0..band.gaps.size * lanes {
    every row in 0..band_rows {
      if succeeds and top + rows <= @height {
        band.is_gap(row, x) == (row >= rows or not @works_at(x, top + row))
      }
    }
  }

  claim every images: Images {
    if succeeds and @captures.hold(images) and top + rows <= @height {
      band.is_from(@captures, images)
    }
  }

  band.load(@captures, top, rows)
  places = @dead.between(top * @width, (top + rows) * @width)
  for done, place in places {
    invariant every x in 0..band.gaps.size * lanes {
      every row in 0..band_rows {
        band.is_gap(row, x)
          == (row >= rows
            or x >= @width
            or places[..done].any(at => at == (top + row) * @width + x))
      }
    }

    band.leave_out(Int(place) % @width, Int(place) / @width)
  }

  prove every row in 0..rows {
    top * @width <= (top + row) * @width and (top + row + 1) * @width <= (top + rows) * @width
  }
}

pub fn Panel.each_band(self, strip: Strip, visit: fn(Band)) {
  var band = @new_band()
  for top in strip.top..strip.bottom by band_rows {
    @load(top, min(band_rows, strip.bottom - top), edit band)
    visit(band)
  }
}
