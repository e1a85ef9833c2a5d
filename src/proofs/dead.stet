// Why a search that's certain has found the same pixels as the usual rise would.

part of dead

proof fn sums_of_row(darkest: [u8], brightest: [u8], first: Int, usual: Window) {
  spec (here, anywhere) = (pixels_of(darkest, brightest, first), pixels_of(darkest, brightest, 0))
  claim total_rise(here) == total_rise(anywhere)
  claim rise_below(here, usual.low) == rise_below(anywhere, usual.low)
  claim rise_above(here, usual.high) == rise_above(anywhere, usual.high)
}

proof fn window_decides(search: Search, usual: u16) {
  require search.is_certain(), is_usual_rise(search.searched, usual)

  claim dead_places(search.searched, usual, search.full_scale)
    == dead_places(search.searched, search.usual.high, search.full_scale)

  if search.total == 0 {
    nothing_rises(search.searched)
  } else {
    if usual < search.usual.low { sides_cover_all(search.searched, usual, search.usual.low) }
    if usual > search.usual.high { sides_cover_all(search.searched, search.usual.high, usual) }
    prove search.usual.low <= usual <= search.usual.high
  }

  prove every pixel in search.searched {
    pixel.is_dead(usual, search.full_scale) == pixel.is_dead(search.usual.high, search.full_scale)
  }
}

proof fn nothing_rises(pixels: [Pixel]) {
  claim total_rise(pixels) >= 0
  claim if total_rise(pixels) == 0 {
    every pixel in pixels { pixel.rise() == 0 }
  }
}

proof fn sides_cover_all(pixels: [Pixel], low: u16, high: u16) {
  require low < high

  claim rise_above(pixels, low) + rise_below(pixels, high) >= total_rise(pixels)
}

proof fn each_is_listed_once(pixels: [Pixel], usual: u16, full_scale: u16) {
  require is_whole_panel(pixels)

  spec places = dead_places(pixels, usual, full_scale)
  claim every place in places { 0 <= place < pixels.size }
  claim every place, pixel in pixels { places.has(place) == pixel.is_dead(usual, full_scale) }

  if pixels.last() is some(last) {
    above = pixels[..pixels.size - 1]
    each_is_listed_once(above, usual, full_scale)
  }
}

proof fn usual_is_at_most(pixels: [Pixel], limit: u16) {
  require 2 * rise_above(pixels, limit) <= total_rise(pixels)
  decreases limit

  claim any usual: u16 { is_usual_rise(pixels, usual) }

  if limit > 0 and 2 * rise_above(pixels, u16(limit - 1)) <= total_rise(pixels) {
    usual_is_at_most(pixels, u16(limit - 1))
  } else {
    prove if limit > 0 {
      rise_below(pixels, limit) + rise_above(pixels, u16(limit - 1)) == total_rise(pixels)
    }
  }
}
