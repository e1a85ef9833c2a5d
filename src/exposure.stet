// Tells a mistake with the camera from a fault in the panel. Either can make pixels look dead, but
// a mistake only calls for new captures.

import cpu/simd512
import ./band { Band }
import ./captures { Level }
import ./pixel { Pixel, pixels_in }

pub type Mistake = overexposed(Level, pixels: Int) | no_brighter(Level, Level)

pub Mistake is Shown {
  fn text(self) -> Text {
    problem = match self {
      :overexposed(level, pixels) =>
        "level {level} is overexposed: {pixels} pixels are clipped in it and aren't stuck on"
      :no_brighter(below, above) => "the panel is no brighter at level {above} than at {below}"
    }

    "{problem}, so take new captures"
  }
}

// Up to this many overexposed pixels are taken for the panel's fault, and count as dead.
const most_overexposed = 10

// The rules, in the words that claims use.
spec fn overexposed_among(pixels: [Pixel], capture: Int) -> Int {
  pixels.count(pixel => pixel.is_clipped_in(capture) and not pixel.is_stuck_on())
}

// Whether none of the first `count` captures is overexposed.
spec fn are_well_exposed(pixels: [Pixel], count: Int) -> Bool {
  every capture in 0..count { overexposed_among(pixels, capture) <= 10 }
}

spec fn sum_of(pixels: [Pixel], capture: Int) -> Int { pixels.sum(pixel => pixel.reading(capture)) }

// Whether each of the first `count` captures is brighter than the one before.
spec fn brighten(pixels: [Pixel], count: Int) -> Bool {
  every capture in 1..count { sum_of(pixels, capture) > sum_of(pixels, capture - 1) }
}

pub spec fn is_mistake_in(mistake: Mistake?, pixels: [Pixel], levels: [Level]) -> Bool {
  match mistake {
    some(:overexposed(level, count)) => any k in 0..levels.size {
      level == levels[k]
        and count == overexposed_among(pixels, k) > 10
        and are_well_exposed(pixels, k)
    }
    some(:no_brighter(below, above)) => are_well_exposed(pixels, levels.size)
      and any k in 1..levels.size {
        (below, above) == (levels[k - 1], levels[k])
          and sum_of(pixels, k) <= sum_of(pixels, k - 1)
          and brighten(pixels, k)
      }
    none => are_well_exposed(pixels, levels.size) and brighten(pixels, levels.size)
  }
}

// What's been seen of one capture.
data Totals {
  sum: Int = 0,          // Of all its readings.
  overexposed: Int = 0,  // The pixels that are clipped in it, and aren't stuck on.
}

spec fn Totals.are_of(self, pixels: [Pixel], capture: Int) -> Bool {
  @sum == sum_of(pixels, capture) and @overexposed == overexposed_among(pixels, capture)
}

fn Totals.plus(self, other: Totals) -> Totals {
  Totals { sum: @sum + other.sum, overexposed: @overexposed + other.overexposed }
}

pub type Exposure {
  pub readonly levels: List<Level>,
  pub readonly seen: ProofOnly<List<Pixel>> = proof_only([]),
  totals: List<Totals>,
} where totals.size == levels.size
  claim every capture, totals in @totals { totals.are_of(@seen, capture) }

pub fn Exposure.new(levels: [Level]) -> Exposure {
  Exposure { levels, totals: List.filled(levels.size, Totals {}) }
}

pub fn Exposure.add_row(edit self, band: Band, row: Size) {
  require band.captures == @levels.size

  claim @seen == old @seen + pixels_in(band, row)
  claim @levels == old @levels

  @seen = proof_only(@seen + pixels_in(band, row))
  stuck = stuck_on(band, row)
  for capture, edit totals in @totals { totals = totals.plus(totals_in(band, capture, row, stuck)) }
}

// Returns whether each pixel in a row is stuck on.
simd fn stuck_on(band: Band, row: Size) -> List<Bool> {
  spec pixels = pixels_in(band, row)
  claim result.size == band.width
  claim every x, pixel in pixels { result[x] == pixel.is_stuck_on() }

  simd512.enable()
  var stuck = List.filled(band.width, true)
  for capture in 0..Int(band.captures) {
    invariant every x, pixel in pixels {
      stuck[x] == every k in 0..capture { pixel.is_clipped_in(k) }
    }

    if not band.may_have_clipped(capture, row) { return List.filled(band.width, false) }
    for x, is_clipped in band.clipped(capture, row) { stuck[x] = stuck[x] & is_clipped }
  }

  stuck
}

simd fn totals_in(band: Band, capture: Size, row: Size, stuck: [Bool]) -> Totals {
  require capture < band.captures, stuck.size == band.width

  spec pixels = pixels_in(band, row)
  proved require every x, pixel in pixels { stuck[x] == pixel.is_stuck_on() }

  claim result.are_of(pixels, capture)

  simd512.enable()
  sum = total(band, capture, row)
  if not band.may_have_clipped(capture, row) { return Totals { sum } }

  var overexposed = u32(0)
  for x, is_clipped in band.clipped(capture, row) {
    invariant overexposed == overexposed_among(pixels[..x], capture)

    overexposed += if is_clipped & (not stuck[x]) { 1 } else { 0 }
  }

  Totals { sum, overexposed }
}

// A row is short enough that its sum fits.
simd fn total(band: Band, capture: Size, row: Size) -> u32 {
  require capture < band.captures

  spec pixels = pixels_in(band, row)
  claim result == sum_of(pixels, capture)

  simd512.enable()
  readings = band.row(capture, row)
  var sum = u32(0)
  for x in 0..band.width {
    invariant sum == sum_of(pixels[..x], capture)

    sum += u32(readings.load_be16(2 * x))
  }

  sum
}

// Adds the exposure of the next rows down.
pub fn Exposure.append(edit self, next: Exposure) {
  require next.levels == @levels

  claim @seen == old @seen + next.seen
  claim @levels == old @levels

  @seen = proof_only(@seen + next.seen)
  for capture, edit totals in @totals { totals = totals.plus(next.totals[capture]) }
}

pub fn Exposure.mistake(self) -> Mistake? {
  claim is_mistake_in(result, @seen, @levels)

  for k, totals in @totals {
    if totals.overexposed > most_overexposed { return :overexposed(@levels[k], totals.overexposed) }
  }

  for k in 1..@totals.size {
    if @totals[k].sum <= @totals[k - 1].sum { return :no_brighter(@levels[k - 1], @levels[k]) }
  }

  none
}
