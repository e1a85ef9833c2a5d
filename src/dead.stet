// Finds the pixels that no correction can mend, from the darkest capture and the brightest.
//
// A pixel is dead if it's clipped, or rises by at most a quarter of the *usual rise*. That's a
// median in which each pixel counts for as much as it rises, so that dead pixels don't become the
// standard even if they're most of the panel.
//
// Hardly any panel has a pixel near that limit. So the search starts from a window that the usual
// rise is guessed to be in, and finds out along the way whether that was good enough.

import cpu/simd512
import ./histogram { Window }

// A pixel's place is `y * width + x`, and they're in order.
pub type DeadPixels { pub readonly places: List<u32> }

pub fn DeadPixels.count(self) -> Size { @places.size }

pub fn DeadPixels.between(self, from: Int, to: Int) -> [u32] {
  @places[
    @places.partition_point(place => place < from)..@places.partition_point(place => place < to)
  ]
}

pub inline fn rise(darkest: u16, brightest: u16) -> u16 { brightest.saturating_sub(darkest) }

pub fn is_dead(darkest: u16, brightest: u16, usual: u16, full_scale: u16) -> Bool {
  claim result == (4 * (Int(brightest) - darkest) <= usual or brightest >= full_scale)

  // However bad the rest of the panel is, a pixel that gets no brighter, or is clipped, is dead.
  claim if brightest <= darkest or brightest >= full_scale { result }

  rise(darkest, brightest) <= usual / 4 or brightest >= full_scale
}

pub type Search {
  usual: Window,
  full_scale: u16,
  pub readonly places: List<u32> = [],
  has_doubts: Bool = false,  // Some pixel is dead at one end of the window, and not at the other.

  // These are sums of all the rises, and of those on either side of the window.
  total: Int = 0,
  below: Int = 0,
  above: Int = 0,
}

pub fn Search.new(usual: Window, full_scale: u16) -> Search { Search { usual, full_scale } }

// The rows are as a `Band` has them, and `first` is the place of their first pixel.
pub fn Search.add_row(edit self, darkest: [u8], brightest: [u8], first: Size) {
  require darkest.size == brightest.size

  // No pixel that's dead by any rise in the window is missed.
  claim every x in 0..brightest.size / 2 {
    if is_dead(darkest.load_be16(2 * x), brightest.load_be16(2 * x), @usual.high, @full_scale) {
      @places.any(place => place == first + x)
    }
  }

  seen = summarize(darkest, brightest, @usual)
  @total += seen.total
  @below += seen.below
  @above += seen.above
  if seen.least_rise > @usual.high / 4 and seen.brightest < @full_scale { return }

  for x in 0..brightest.size / 2 {
    (from, to) = (darkest.load_be16(2 * x), brightest.load_be16(2 * x))
    if is_dead(from, to, @usual.high, @full_scale) {
      @places.push(u32(first + x))
      if not is_dead(from, to, @usual.low, @full_scale) { @has_doubts = true }
    }
  }
}

// A row is short enough that its sums fit.
data Summary { total: u32, below: u32, above: u32, least_rise: u32, brightest: u32 }

simd fn summarize(darkest: [u8], brightest: [u8], usual: Window) -> Summary {
  require darkest.size == brightest.size, brightest.size <= 2 * 65_535

  claim every x in 0..brightest.size / 2 {
    reading = brightest.load_be16(2 * x)
    result.least_rise <= rise(darkest.load_be16(2 * x), reading) and reading <= result.brightest
  }

  simd512.enable()
  var total = u32(0), below = u32(0), above = u32(0), least_rise = u32(65_535), most = u32(0)
  (low, high) = (u32(usual.low), u32(usual.high))
  for x in 0..brightest.size / 2 {
    reading = u32(brightest.load_be16(2 * x))
    risen = reading - min(reading, u32(darkest.load_be16(2 * x)))
    total += risen
    below += if risen < low { risen } else { 0 }
    above += if risen > high { risen } else { 0 }
    least_rise = min(least_rise, risen)
    most = max(most, reading)
  }

  Summary { total, below, above, least_rise, brightest: most }
}

// Adds the search of the next rows down.
pub fn Search.append(edit self, next: Search) {
  @places.extend(next.places)
  @has_doubts = @has_doubts or next.has_doubts
  @total += next.total
  @below += next.below
  @above += next.above
}

// Returns whether the usual rise is in the window, and it doesn't matter where. If no pixel rises
// at all, they're all dead anyway.
pub fn Search.is_certain(self) -> Bool {
  @total == 0 or (2 * @below < @total and 2 * @above <= @total and not @has_doubts)
}

pub fn Search.found(take self) -> DeadPixels { DeadPixels { places: take @places } }
