// Tells a mistake with the camera from a fault in the panel. Either can make pixels look dead, but
// a mistake only calls for new captures.

import cpu/simd512
import ./band { Band }
import ./captures { Level }
import ./pixel { Pixel, pixels_in }

pub type Mistake = overexposed(pixels: Int) | no_brighter(Level, Level)

pub Mistake is Shown {
  fn text(self) -> Text {
    problem = match self {
      :overexposed(pixels) => "the brightest capture is overexposed: {pixels} pixels are clipped in it but not in the darkest"
      :no_brighter(below, above) => "the panel is no brighter at level {above} than at {below}"
    }

    "{problem}, so take new captures"
  }
}

// Up to this many overexposed pixels are taken for the panel's fault, and count as dead.
const most_overexposed = 10

// The rules, in the words that claims use. A pixel that's clipped in the darkest too is stuck on.
spec fn overexposed_among(pixels: [Pixel], clip: u16) -> Int {
  pixels.count(pixel => pixel.brightest() >= clip and pixel.reading(0) < clip)
}

spec fn sum_of(pixels: [Pixel], capture: Int) -> Int { pixels.sum(pixel => pixel.reading(capture)) }

// Whether each of the first `count` captures is brighter than the one before.
spec fn brighten(pixels: [Pixel], count: Int) -> Bool {
  every capture in 1..count { sum_of(pixels, capture) > sum_of(pixels, capture - 1) }
}

pub spec fn is_mistake_in(mistake: Mistake?, pixels: [Pixel], levels: [Level], clip: u16) -> Bool {
  overexposed = overexposed_among(pixels, clip)
  match mistake {
    some(:overexposed(count)) => count == overexposed > 10
    some(:no_brighter(below, above)) => overexposed <= 10 and any k in 1..levels.size {
      (below, above) == (levels[k - 1], levels[k])
        and sum_of(pixels, k) <= sum_of(pixels, k - 1)
        and brighten(pixels, k)
    }
    none => overexposed <= 10 and brighten(pixels, levels.size)
  }
}

pub type Exposure {
  pub readonly levels: List<Level>,
  pub readonly clip: u16,
  pub readonly seen: ProofOnly<List<Pixel>> = proof_only([]),
  overexposed: Int = 0,
  sums: List<Int>,  // Of all the readings, for each capture.
} where sums.size == levels.size
  claim @overexposed == overexposed_among(@seen, @clip)
  claim every capture, sum in @sums { sum == sum_of(@seen, capture) }

pub fn Exposure.new(levels: [Level], clip: u16) -> Exposure {
  Exposure { levels, clip, sums: List.filled(levels.size, 0) }
}

pub fn Exposure.add_row(edit self, band: Band, row: Size) {
  require band.captures == @levels.size

  claim @seen == old @seen + pixels_in(band, row)
  claim @levels == old @levels and @clip == old @clip

  @seen = proof_only(@seen + pixels_in(band, row))
  @overexposed += count_overexposed(band, row, @clip)
  for capture, edit sum in @sums { sum += total(band, capture, row) }
}

simd fn count_overexposed(band: Band, row: Size, clip: u16) -> u32 {
  spec pixels = pixels_in(band, row)
  claim result == overexposed_among(pixels, clip)

  simd512.enable()
  (darkest, brightest) = (band.row(0, row), band.row(band.captures - 1, row))
  var count = u32(0)
  for x in 0..band.width {
    invariant count == overexposed_among(pixels[..x], clip)

    (from, to) = (darkest.load_be16(2 * x), brightest.load_be16(2 * x))
    count += if (to >= clip) & (from < clip) { 1 } else { 0 }
  }

  count
}

// A row is short enough that its sum fits.
simd fn total(band: Band, capture: Size, row: Size) -> u32 {
  require capture < band.captures

  spec pixels = pixels_in(band, row)
  claim result == sum_of(pixels, capture)

  simd512.enable()
  readings = band.row(capture, row)
  var sum = u32(0)
  for x in 0..band.width {
    invariant sum == sum_of(pixels[..x], capture)

    sum += u32(readings.load_be16(2 * x))
  }

  sum
}

// Adds the exposure of the next rows down.
pub fn Exposure.append(edit self, next: Exposure) {
  require next.levels == @levels, next.clip == @clip

  claim @seen == old @seen + next.seen
  claim @levels == old @levels and @clip == old @clip

  @seen = proof_only(@seen + next.seen)
  @overexposed += next.overexposed
  for capture, edit sum in @sums { sum += next.sums[capture] }
}

pub fn Exposure.mistake(self) -> Mistake? {
  claim is_mistake_in(result, @seen, @levels, @clip)

  if @overexposed > most_overexposed { return :overexposed(@overexposed) }
  for k in 1..@sums.size {
    if @sums[k] <= @sums[k - 1] { return :no_brighter(@levels[k - 1], @levels[k]) }
  }

  none
}
