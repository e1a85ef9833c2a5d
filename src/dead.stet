// Finds the pixels that no correction can mend, from the darkest capture and the brightest.
//
// A pixel is dead if it's clipped, or rises by at most a quarter of the *usual rise*. That's a
// median in which each pixel counts for as much as it rises, so that dead pixels don't become the
// standard even if they're most of the panel.
//
// Hardly any panel has a pixel near that limit. So the search starts from a window that the usual
// rise is guessed to be in, and finds out along the way whether that was good enough.

part proofs/dead

import cpu/simd512
import ./histogram { Window }

// A pixel's place is `y * width + x`, and they're in order.
pub type DeadPixels { pub readonly places: List<u32> }
  claim are_in_order(@places)

spec fn are_in_order(places: [u32]) -> Bool {
  every j in 0..places.size {
    every i in 0..j { places[i] < places[j] }
  }
}

// The rules, in the words that claims use.
pub spec data Pixel { place: Int, darkest: u16, brightest: u16 }

pub spec fn Pixel.rise(self) -> Int { max(Int(@brightest) - @darkest, 0) }

pub spec fn Pixel.is_dead(self, usual: u16, full_scale: u16) -> Bool {
  4 * (Int(@brightest) - @darkest) <= usual or @brightest >= full_scale
}

spec fn total_rise(pixels: [Pixel]) -> Int { pixels.sum(pixel => pixel.rise()) }

spec fn rise_below(pixels: [Pixel], limit: u16) -> Int {
  pixels.sum(pixel => if pixel.rise() < limit { pixel.rise() } else { 0 })
}

spec fn rise_above(pixels: [Pixel], limit: u16) -> Int {
  pixels.sum(pixel => if pixel.rise() > limit { pixel.rise() } else { 0 })
}

pub spec fn is_usual_rise(pixels: [Pixel], usual: u16) -> Bool {
  total = total_rise(pixels)
  total == 0 or (2 * rise_below(pixels, usual) < total and 2 * rise_above(pixels, usual) <= total)
}

pub proof fn every_panel_has_a_usual_rise(pixels: [Pixel]) {
  claim any usual: u16 { is_usual_rise(pixels, usual) }

  usual_is_at_most(pixels, 65_535)
}

spec fn dead_places(pixels: [Pixel], usual: u16, full_scale: u16) -> [Int] {
  pixels.filter(pixel => pixel.is_dead(usual, full_scale)).map(pixel => pixel.place)
}

// The readings have two bytes each, and `first` is the place of the first.
pub spec fn pixels_of(darkest: [u8], brightest: [u8], first: Int) -> [Pixel] {
  range_list(0, min(darkest.size, brightest.size) / 2).map(x => Pixel {
    place: first + x,
    darkest: darkest.load_be16(2 * x),
    brightest: brightest.load_be16(2 * x),
  })
}

// `pixels` is the whole panel, in order.
pub spec fn DeadPixels.are_those_among(self, pixels: [Pixel], full_scale: u16) -> Bool {
  places = @places.map(place => Int(place))

  // Each is on the panel, and none is listed twice.
  (every place in places { place < pixels.size })
    and are_in_order(@places)
    // However bad the rest of the panel is, a pixel that gets no brighter, or is clipped, is
    // listed.
    and (every place, pixel in pixels {
      if pixel.brightest <= pixel.darkest or pixel.brightest >= full_scale { places.has(place) }
    })
    // The quarter rule holds both ways.
    and every usual: u16 {
      if is_usual_rise(pixels, usual) {
        every place, pixel in pixels { places.has(place) == pixel.is_dead(usual, full_scale) }
      }
    }
}

pub fn DeadPixels.count(self) -> Size { @places.size }

pub fn DeadPixels.between(self, from: Int, to: Int) -> [u32] {
  claim every place in result { from <= place < to and @places.has(place) }
  claim every place in @places {
    if from <= place < to { result.has(place) }
  }

  @places[
    @places.partition_point(place => place < from)..@places.partition_point(place => place < to)
  ]
}

pub inline fn rise(darkest: u16, brightest: u16) -> u16 { brightest.saturating_sub(darkest) }

pub fn is_dead(darkest: u16, brightest: u16, usual: u16, full_scale: u16) -> Bool {
  claim result == (4 * (Int(brightest) - darkest) <= usual or brightest >= full_scale)

  // However bad the rest of the panel is, a pixel that gets no brighter, or is clipped, is dead.
  claim if brightest <= darkest or brightest >= full_scale { result }

  rise(darkest, brightest) <= usual / 4 or brightest >= full_scale
}

pub type Search {
  pub readonly usual: Window,
  pub readonly full_scale: u16,
  pub readonly searched: ProofOnly<List<Pixel>> = proof_only([]),
  pub readonly places: List<u32> = [],
  has_doubts: Bool = false,  // Some pixel is dead at one end of the window, and not at the other.

  // These are sums of all the rises, and of those on either side of the window.
  total: Int = 0,
  below: Int = 0,
  above: Int = 0,
}
  claim @places.map(place => Int(place)) == dead_places(@searched, @usual.high, @full_scale)
  claim are_in_order(@places)
  claim @has_doubts or are_beyond_doubt(@searched, @usual, @full_scale)
  claim @total == total_rise(@searched)
  claim @below == rise_below(@searched, @usual.low)
  claim @above == rise_above(@searched, @usual.high)

spec fn are_beyond_doubt(pixels: [Pixel], usual: Window, full_scale: u16) -> Bool {
  every pixel in pixels {
    pixel.is_dead(usual.low, full_scale) == pixel.is_dead(usual.high, full_scale)
  }
}

pub fn Search.new(usual: Window, full_scale: u16) -> Search { Search { usual, full_scale } }

fn Search.ends_before(self, place: Int) -> Bool {
  @places.is_empty() or @places[@places.size - 1] < place
}

// The rows are as a `Band` has them, and `first` is the place of their first pixel.
pub fn Search.add_row(edit self, darkest: [u8], brightest: [u8], first: Size) {
  require darkest.size == brightest.size, @ends_before(first)

  claim @searched == old @searched + pixels_of(darkest, brightest, first)
  claim @usual == old @usual and @full_scale == old @full_scale

  spec row = pixels_of(darkest, brightest, first)
  seen = summarize(darkest, brightest, @usual)
  proof sums_of_row(darkest, brightest, first, @usual)
  @total += seen.total
  @below += seen.below
  @above += seen.above
  @searched = proof_only(@searched + row)
  if seen.least_rise > @usual.high / 4 and seen.brightest < @full_scale {
    prove every pixel in row { not pixel.is_dead(@usual.high, @full_scale) }
    prove dead_places(row, @usual.high, @full_scale) == []
    return
  }

  for x in 0..brightest.size / 2 {
    invariant @places.map(place => Int(place))
      == (old @places).map(place => Int(place)) + dead_places(row[..x], @usual.high, @full_scale)
    invariant are_in_order(@places) and every place in @places { place < first + x }
    invariant @has_doubts
      or (not old @has_doubts and are_beyond_doubt(row[..x], @usual, @full_scale))

    (from, to) = (darkest.load_be16(2 * x), brightest.load_be16(2 * x))
    prove row[..x + 1] == row[..x] + [Pixel { place: first + x, darkest: from, brightest: to }]
    if is_dead(from, to, @usual.high, @full_scale) {
      @places.push(u32(first + x))
      if not is_dead(from, to, @usual.low, @full_scale) { @has_doubts = true }
    }
  }
}

// A row is short enough that its sums fit.
data Summary { total: u32, below: u32, above: u32, least_rise: u32, brightest: u32 }

simd fn summarize(darkest: [u8], brightest: [u8], usual: Window) -> Summary {
  require darkest.size == brightest.size, brightest.size <= 2 * 65_535

  claim every x in 0..brightest.size / 2 {
    reading = brightest.load_be16(2 * x)
    result.least_rise <= rise(darkest.load_be16(2 * x), reading) and reading <= result.brightest
  }

  spec row = pixels_of(darkest, brightest, 0)
  claim result.total == total_rise(row)
  claim result.below == rise_below(row, usual.low) and result.above == rise_above(row, usual.high)

  simd512.enable()
  var total = u32(0), below = u32(0), above = u32(0), least_rise = u32(65_535), most = u32(0)
  (low, high) = (u32(usual.low), u32(usual.high))
  for x in 0..brightest.size / 2 {
    invariant total == total_rise(row[..x])
    invariant below == rise_below(row[..x], usual.low) and above == rise_above(row[..x], usual.high)

    reading = u32(brightest.load_be16(2 * x))
    risen = reading - min(reading, u32(darkest.load_be16(2 * x)))
    total += risen
    below += if risen < low { risen } else { 0 }
    above += if risen > high { risen } else { 0 }
    least_rise = min(least_rise, risen)
    most = max(most, reading)
  }

  Summary { total, below, above, least_rise, brightest: most }
}

// Adds the search of the next rows down.
pub fn Search.append(edit self, next: Search) {
  require next.usual == @usual, next.full_scale == @full_scale
  require next.places.is_empty() or @ends_before(next.places[0])

  claim @searched == old @searched + next.searched
  claim @usual == old @usual and @full_scale == old @full_scale

  @searched = proof_only(@searched + next.searched)
  @places.extend(next.places)
  @has_doubts = @has_doubts or next.has_doubts
  @total += next.total
  @below += next.below
  @above += next.above
}

// Returns whether the usual rise is in the window, and it doesn't matter where. If no pixel rises
// at all, they're all dead anyway.
pub fn Search.is_certain(self) -> Bool {
  @total == 0 or (2 * @below < @total and 2 * @above <= @total and not @has_doubts)
}

spec fn is_whole_panel(pixels: [Pixel]) -> Bool {
  every place, pixel in pixels { pixel.place == place }
}

pub fn Search.found(take self) -> DeadPixels {
  require @is_certain()

  claim if is_whole_panel(@searched) { result.are_those_among(@searched, @full_scale) }

  spec places = @places.map(place => Int(place))
  prove every usual: u16 {
    if is_whole_panel(@searched) and is_usual_rise(@searched, usual) {
      every place, pixel in @searched { places.has(place) == pixel.is_dead(usual, @full_scale) }
    }
  } by {
    window_decides(self, usual)
    each_is_listed_once(@searched, usual, @full_scale)
  }

  DeadPixels { places: take @places }
}
