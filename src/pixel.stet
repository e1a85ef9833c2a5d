// A panel's pixels, in the words that claims use.

import ./band { Band }
import ./captures { Captures, Images }

// The place is `y * width + x`. The lists have an item for each capture, darkest first, and the
// readings are calibrated.
pub spec data Pixel { place: Int, readings: List<u16>, clipped: List<Bool> }

pub spec fn Pixel.reading(self, capture: Int) -> u16 { @readings.get(capture) else 0 }

pub spec fn Pixel.is_clipped_in(self, capture: Int) -> Bool { @clipped.get(capture) else false }

pub spec fn Pixel.is_ever_clipped(self) -> Bool {
  any is_clipped in @clipped { is_clipped }
}

pub spec fn Pixel.is_stuck_on(self) -> Bool {
  every is_clipped in @clipped { is_clipped }
}

// The whole panel, in order.
pub spec fn pixels_of(captures: Captures, images: Images) -> [Pixel] {
  range_list(0, captures.height * captures.width).map(place => Pixel {
    place,
    readings: captures.readings(images, place),
    clipped: range_list(0, images.captures.size).map(k => captures.is_clipped(images, k, place)),
  })
}

pub spec fn pixels_in(band: Band, row: Int) -> [Pixel] {
  range_list(0, band.width).map(x => Pixel {
    place: (band.top + row) * band.width + x,
    readings: band.readings(row, x),
    clipped: range_list(0, band.captures).map(capture => band.is_clipped(capture, row, x)),
  })
}
