// A panel's pixels, in the words that claims use.

import ./band { Band }
import ./captures { Captures }

// The place is `y * width + x`. There's a reading for each capture, darkest first.
pub spec data Pixel { place: Int, readings: List<u16> }

pub spec fn Pixel.reading(self, capture: Int) -> u16 { @readings.get(capture) else 0 }

pub spec fn Pixel.brightest(self) -> u16 { @reading(@readings.size - 1) }

// The whole panel, in order. `images` has all the readings of each capture.
pub spec fn pixels_of(captures: Captures, images: [List<u8>]) -> [Pixel] {
  range_list(0, captures.height * captures.width)
    .map(place => Pixel { place, readings: images.map(image => image.be16(2 * place) else 0) })
}

pub spec fn pixels_in(band: Band, row: Int) -> [Pixel] {
  range_list(0, band.width)
    .map(x => Pixel { place: (band.top + row) * band.width + x, readings: band.readings(row, x) })
}
