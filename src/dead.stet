// Finds the pixels that no correction can mend.
//
// A pixel is dead if it's clipped in any capture, or rises from the darkest to a *judged* one by at
// most a quarter of that one's *usual rise*. That's a median in which each pixel counts for as much
// as it rises, so that dead pixels don't become the standard even if they're most of the panel.
//
// A rise starts from what the darkest capture would have read in the judged one's exposure time.
//
// Hardly any panel has a pixel near that limit. So the search starts from a window that each usual
// rise is guessed to be in, and finds out along the way whether that was good enough.

part proofs/dead

import cpu/simd512
import ./band { Band }
import ./captures { Shot, time_of }
import ./histogram { Window }
import ./pixel { Pixel, pixels_in }
import ./scaling { nearest_reading, scaled_row }

// A pixel's place is `y * width + x`, and they're in order.
pub type DeadPixels { pub readonly places: List<u32> }
  claim are_in_order(@places)

spec fn are_in_order(places: [u32]) -> Bool {
  every j in 0..places.size {
    every i in 0..j { places[i] < places[j] }
  }
}

// The rules, in the words that claims use.
spec fn judges(shots: [Shot], capture: Int) -> Bool {
  0 < capture < shots.size
    and (capture == shots.size - 1
      or (shots[capture].level >= 64 and shots[capture].level >= 2 * shots[0].level))
}

spec fn start_of(pixel: Pixel, shots: [Shot], capture: Int) -> Int {
  nearest_reading(pixel.reading(0) * time_of(shots, capture), time_of(shots, 0))
}

pub proof fn equal_times_change_no_rise(pixel: Pixel, shots: [Shot], capture: Int) {
  require time_of(shots, capture) == time_of(shots, 0)

  claim start_of(pixel, shots, capture) == pixel.reading(0)
}

spec fn rise_of(pixel: Pixel, shots: [Shot], capture: Int) -> Int {
  max(pixel.reading(capture) - start_of(pixel, shots, capture), 0)
}

spec fn rises_to(pixels: [Pixel], shots: [Shot], capture: Int) -> [Int] {
  pixels.map(pixel => rise_of(pixel, shots, capture))
}

// There's a usual rise for each capture, though only those of the judged ones matter.
spec data Rule { shots: List<Shot>, usual: List<u16> }

spec fn Rule.is_dead(self, pixel: Pixel) -> Bool {
  pixel.is_ever_clipped() or any capture, usual in @usual {
    judges(@shots, capture) and 4 * rise_of(pixel, @shots, capture) <= usual
  }
}

spec fn Rule.has_usual_rises_of(self, pixels: [Pixel]) -> Bool {
  @usual.size == @shots.size and every capture, usual in @usual {
    not judges(@shots, capture) or is_usual_rise(rises_to(pixels, @shots, capture), usual)
  }
}

spec fn rise_below(rises: [Int], limit: u16) -> Int {
  rises.sum(risen => if risen < limit { risen } else { 0 })
}

spec fn rise_above(rises: [Int], limit: u16) -> Int {
  rises.sum(risen => if risen > limit { risen } else { 0 })
}

spec fn is_usual_rise(rises: [Int], usual: u16) -> Bool {
  total = rises.sum()
  total == 0 or (2 * rise_below(rises, usual) < total and 2 * rise_above(rises, usual) <= total)
}

pub proof fn every_capture_has_a_usual_rise(pixels: [Pixel], shots: [Shot], capture: Int) {
  claim any usual: u16 { is_usual_rise(rises_to(pixels, shots, capture), usual) }

  usual_is_at_most(rises_to(pixels, shots, capture), 65_535)
}

spec fn dead_places(pixels: [Pixel], rule: Rule) -> [Int] {
  pixels.filter(pixel => rule.is_dead(pixel)).map(pixel => pixel.place)
}

// `pixels` is the whole panel, in order.
pub spec fn DeadPixels.are_those_among(self, pixels: [Pixel], shots: [Shot]) -> Bool {
  places = @places.map(place => Int(place))

  // Each is on the panel, and none is listed twice.
  (every place in places { place < pixels.size })
    and are_in_order(@places)
    // However bad the rest of the panel is, a pixel is listed if it's clipped, or if it gets no
    // brighter in some judged capture.
    and (every place, pixel in pixels {
      if pixel.is_ever_clipped() or any capture in 0..shots.size {
        judges(shots, capture)
          and pixel.reading(capture) * time_of(shots, 0)
            <= pixel.reading(0) * time_of(shots, capture)
      } {
        places.has(place)
      }
    })
    // The quarter rule holds both ways.
    and every usual: List<u16> {
      rule = Rule { shots, usual }
      if rule.has_usual_rises_of(pixels) {
        every place, pixel in pixels { places.has(place) == rule.is_dead(pixel) }
      }
    }
}

pub fn DeadPixels.count(self) -> Size { @places.size }

pub fn DeadPixels.between(self, from: Int, to: Int) -> [u32] {
  claim every place in result { from <= place < to and @places.has(place) }
  claim every place in @places {
    if from <= place < to { result.has(place) }
  }

  @places[
    @places.partition_point(place => place < from)..@places.partition_point(place => place < to)
  ]
}

pub fn is_judged(shots: [Shot], capture: Size) -> Bool {
  require capture < shots.size

  claim result == judges(shots, capture)

  capture > 0
    and (capture == shots.size - 1 or shots[capture].level >= max(64, 2 * Int(shots[0].level)))
}

pub inline fn rise(darkest: u16, brighter: u16) -> u16 { brighter.saturating_sub(darkest) }

pub inline fn is_dark(darkest: u16, brighter: u16, usual: u16) -> Bool {
  claim result == (4 * (Int(brighter) - darkest) <= usual)

  rise(darkest, brighter) <= usual / 4
}

// These are sums of all the rises to one capture, and of those on either side of its window.
data Sums {
  total: Int = 0,
  below: Int = 0,
  above: Int = 0,
  has_doubts: Bool = false,  // Some pixel is dark at one end of the window, and not at the other.
}

spec fn Sums.are_of(self, rises: [Int], usual: Window) -> Bool {
  @total == rises.sum()
    and @below == rise_below(rises, usual.low)
    and @above == rise_above(rises, usual.high)
    and (@has_doubts or are_beyond_doubt(rises, usual))
}

spec fn are_beyond_doubt(rises: [Int], usual: Window) -> Bool {
  every risen in rises { 4 * risen <= usual.low or 4 * risen > usual.high }
}

fn Sums.plus(self, other: Sums) -> Sums {
  Sums {
    total: @total + other.total,
    below: @below + other.below,
    above: @above + other.above,
    has_doubts: @has_doubts or other.has_doubts,
  }
}

// Returns whether the usual rise is in the window, and it doesn't matter where. If no pixel rises
// at all, they're all dead anyway.
fn Sums.are_certain(self) -> Bool {
  @total == 0 or (2 * @below < @total and 2 * @above <= @total and not @has_doubts)
}

// `shots`, `usual` and `sums` have an item for each capture.
pub type Search {
  pub readonly shots: List<Shot>,
  pub readonly usual: List<Window>,
  pub readonly searched: ProofOnly<List<Pixel>> = proof_only([]),
  pub readonly places: List<u32> = [],
  sums: List<Sums>,
} where shots.size >= 2 and shots.size == usual.size == sums.size
  claim @places.map(place => Int(place)) == dead_places(@searched, at_most(@shots, @usual))
  claim are_in_order(@places)
  claim every capture, sums in @sums {
    not judges(@shots, capture)
      or sums.are_of(rises_to(@searched, @shots, capture), @usual[capture])
  }

// The rule if each usual rise is at the top of its window.
spec fn at_most(shots: [Shot], usual: [Window]) -> Rule {
  Rule { shots, usual: usual.map(window => window.high) }
}

pub fn Search.new(shots: [Shot], usual: [Window]) -> Search {
  Search { shots, usual, sums: List.filled(shots.size, Sums {}) }
}

fn Search.ends_before(self, place: Int) -> Bool {
  @places.is_empty() or @places[@places.size - 1] < place
}

pub fn Search.add_row(edit self, band: Band, row: Size) {
  require band.captures == @shots.size, @ends_before((band.top + row) * band.width)

  claim @searched == old @searched + pixels_in(band, row)
  claim @shots == old @shots and @usual == old @usual

  spec (pixels, rule) = (pixels_in(band, row), at_most(@shots, @usual))
  var may_have_dead = false
  for capture, usual in @usual {
    invariant every k, sums in @sums {
      not judges(@shots, k)
        or sums.are_of(
          rises_to(if k < capture { @searched + pixels } else { @searched }, @shots, k),
          @usual[k],
        )
    }

    invariant may_have_dead or every k in 0..capture {
      every pixel in pixels {
        not pixel.is_clipped_in(k)
          and (not judges(@shots, k) or 4 * rise_of(pixel, @shots, k) > @usual[k].high)
      }
    }

    if band.may_have_clipped(capture, row) { may_have_dead = true }
    if not is_judged(@shots, capture) { continue }
    seen = summarize(band, capture, row, @shots, usual)
    proof sums_join(@sums[capture], @searched, seen.sums, pixels, @shots, capture, usual)
    @sums[capture] = @sums[capture].plus(seen.sums)
    if seen.least_rise <= usual.high / 4 { may_have_dead = true }
  }

  @searched = proof_only(@searched + pixels)
  if not may_have_dead {
    prove every pixel in pixels { not rule.is_dead(pixel) }
    prove dead_places(pixels, rule) == []
    return
  }

  first = (band.top + row) * band.width
  for x, is_dead in dead_in_row(band, row, @shots, @usual) {
    invariant @places.map(place => Int(place))
      == (old @places).map(place => Int(place)) + dead_places(pixels[..x], rule)
    invariant are_in_order(@places) and every place in @places { place < first + x }

    prove pixels[..x + 1] == pixels[..x] + [pixels[x]]
    if is_dead { @places.push(u32(first + x)) }
  }
}

// A row is short enough that its sums fit.
data Summary { sums: Sums, least_rise: u32 }

simd fn summarize(band: Band, capture: Size, row: Size, shots: [Shot], usual: Window) -> Summary {
  require capture < band.captures, shots.size == band.captures

  spec pixels = pixels_in(band, row)
  spec rises = rises_to(pixels, shots, capture)
  claim result.sums.are_of(rises, usual)
  claim every risen in rises { result.least_rise <= risen }

  simd512.enable()
  darkest = scaled_row(band.row(0, row), shots[capture].time, shots[0].time)
  brighter = band.row(capture, row)
  var total = u32(0), below = u32(0), above = u32(0), doubtful = u32(0)
  var least_rise = u32(65_535)
  (low, high) = (u32(usual.low), u32(usual.high))
  for x in 0..band.width {
    invariant total == rises[..x].sum()
    invariant below == rise_below(rises[..x], usual.low)
      and above == rise_above(rises[..x], usual.high)
    invariant doubtful > 0 or are_beyond_doubt(rises[..x], usual)
    invariant every risen in rises[..x] { least_rise <= risen }

    reading = u32(brighter.load_be16(2 * x))
    risen = reading - min(reading, u32(darkest.load_be16(2 * x)))
    total += risen
    below += if risen < low { risen } else { 0 }
    above += if risen > high { risen } else { 0 }
    doubtful += if (risen > low / 4) & (risen <= high / 4) { 1 } else { 0 }
    least_rise = min(least_rise, risen)
  }

  Summary { sums: Sums { total, below, above, has_doubts: doubtful > 0 }, least_rise }
}

// Returns whether each pixel is dead, if each usual rise is at the top of its window.
simd fn dead_in_row(band: Band, row: Size, shots: [Shot], usual: [Window]) -> List<Bool> {
  require band.captures == shots.size == usual.size

  spec pixels = pixels_in(band, row)
  claim result.size == band.width
  claim every x, pixel in pixels { result[x] == at_most(shots, usual).is_dead(pixel) }

  simd512.enable()
  var are_dead = List.filled(band.width, false)
  for capture in 0..shots.size {
    invariant every x, pixel in pixels {
      are_dead[x] == any k in 0..capture { pixel.is_clipped_in(k) }
    }

    for x, is_clipped in band.clipped(capture, row) { are_dead[x] = are_dead[x] | is_clipped }
  }

  for capture, window in usual {
    invariant every x, pixel in pixels {
      are_dead[x] == at_most(shots, usual[..capture]).is_dead(pixel)
    }

    if not is_judged(shots, capture) { continue }
    darkest = scaled_row(band.row(0, row), shots[capture].time, shots[0].time)
    brighter = band.row(capture, row)
    for x in 0..band.width {
      are_dead[x] =
        are_dead[x] | is_dark(darkest.load_be16(2 * x), brighter.load_be16(2 * x), window.high)
    }
  }

  are_dead
}

// Adds the search of the next rows down.
pub fn Search.append(edit self, next: Search) {
  require next.shots == @shots, next.usual == @usual
  require next.places.is_empty() or @ends_before(next.places[0])

  claim @searched == old @searched + next.searched
  claim @shots == old @shots and @usual == old @usual

  @searched = proof_only(@searched + next.searched)
  @places.extend(next.places)
  for capture, edit sums in @sums { sums = sums.plus(next.sums[capture]) }
}

// A capture that isn't judged has no sums, and so no doubts.
pub fn Search.is_certain_of(self, capture: Size) -> Bool { @sums[capture].are_certain() }

pub fn Search.is_certain(self) -> Bool { @sums.all(sums => sums.are_certain()) }

spec fn is_whole_panel(pixels: [Pixel]) -> Bool {
  every place, pixel in pixels { pixel.place == place }
}

// allow(slow-guard): this check is what confirms the guesses, and it only loops over the captures.
pub fn Search.found(take self) -> DeadPixels {
  require @is_certain()

  claim if is_whole_panel(@searched) { result.are_those_among(@searched, @shots) }

  spec places = @places.map(place => Int(place))
  prove every usual: List<u16> {
    rule = Rule { shots: @shots, usual }
    if is_whole_panel(@searched) and rule.has_usual_rises_of(@searched) {
      every place, pixel in @searched { places.has(place) == rule.is_dead(pixel) }
    }
  } by {
    windows_decide(self, Rule { shots: @shots, usual })
  }

  DeadPixels { places: take @places }
}
