// Tells a mistake with the camera from a fault in the panel. Either can make pixels look dead, but
// a mistake only calls for new captures.

import cpu/simd512
import ./band { Band }
import ./captures { Level, Shot, time_of }
import ./pixel { Pixel, pixels_in }

pub type Mistake =
  | overexposed(Level, pixels: Int)
  | mostly_clipped(Level)
  | no_brighter(Level, Level)
  | underexposed(Level)
  | repeated(Level, Level)

pub Mistake is Shown {
  fn text(self) -> Text {
    problem = match self {
      :overexposed(level, pixels) =>
        "level {level} is overexposed: {pixels} pixels are clipped in it and aren't stuck on"
      :mostly_clipped(level) => "level {level} is overexposed: most of its pixels are clipped"
      :no_brighter(below, above) => "the panel is no brighter at level {above} than at {below}"
      :underexposed(level) => "level {level} is underexposed: its mean reading is below a "
        + "thirty-second of the clipping limit (--clip, or else the images' maximum value)"
      :repeated(lower, higher) =>
        "levels {lower} and {higher} are repeated: their readings have exactly the same sum"
    }

    "{problem}, so take new captures"
  }
}

// Up to this many overexposed pixels are taken for the panel's fault, and count as dead.
const most_overexposed = 10

// The rules, in the words that claims use.
spec fn clipped_among(pixels: [Pixel], capture: Int) -> Int {
  pixels.count(pixel => pixel.is_clipped_in(capture))
}

spec fn overexposed_among(pixels: [Pixel], capture: Int) -> Int {
  pixels.count(pixel => pixel.is_clipped_in(capture) and not pixel.is_stuck_on())
}

// If each capture has its own time, they can all be overexposed, and good pixels then look stuck
// on.
spec fn is_mostly_clipped(pixels: [Pixel], shots: [Shot], capture: Int) -> Bool {
  (any shot in shots { shot.time != time_of(shots, 0) })
    and 2 * clipped_among(pixels, capture) > pixels.size
}

// Whether none of the first `count` captures is overexposed.
spec fn are_well_exposed(pixels: [Pixel], shots: [Shot], count: Int) -> Bool {
  every capture in 0..count {
    overexposed_among(pixels, capture) <= 10 and not is_mostly_clipped(pixels, shots, capture)
  }
}

spec fn sum_of(pixels: [Pixel], capture: Int) -> Int { pixels.sum(pixel => pixel.reading(capture)) }

// Whether a capture's sum divided by its time is more than that of the one before.
spec fn is_brighter(pixels: [Pixel], shots: [Shot], capture: Int) -> Bool {
  sum_of(pixels, capture) * time_of(shots, capture - 1)
    > sum_of(pixels, capture - 1) * time_of(shots, capture)
}

// Whether each of the first `count` captures is brighter than the one before.
spec fn brighten(pixels: [Pixel], shots: [Shot], count: Int) -> Bool {
  every capture in 1..count { is_brighter(pixels, shots, capture) }
}

// Whether a capture's mean reading is at least a thirty-second of the clipping limit.
spec fn is_lit(pixels: [Pixel], clip: u16, capture: Int) -> Bool {
  32 * sum_of(pixels, capture) >= clip * pixels.size
}

// Whether no capture after this one, and before `end`, has the same sum.
spec fn is_unmatched(pixels: [Pixel], capture: Int, end: Int) -> Bool {
  every later in capture + 1..end { sum_of(pixels, later) != sum_of(pixels, capture) }
}

pub spec fn is_mistake_in(mistake: Mistake?, pixels: [Pixel], shots: [Shot], clip: u16) -> Bool {
  match mistake {
    some(:overexposed(level, count)) => any k in 0..shots.size {
      level == shots[k].level
        and count == overexposed_among(pixels, k) > 10
        and are_well_exposed(pixels, shots, k)
    }
    some(:mostly_clipped(level)) => any k in 0..shots.size {
      level == shots[k].level
        and is_mostly_clipped(pixels, shots, k)
        and are_well_exposed(pixels, shots, k)
    }
    some(:no_brighter(below, above)) => are_well_exposed(pixels, shots, shots.size)
      and any k in 1..shots.size {
        (below, above) == (shots[k - 1].level, shots[k].level)
          and not is_brighter(pixels, shots, k)
          and brighten(pixels, shots, k)
      }
    some(:underexposed(level)) => are_well_exposed(pixels, shots, shots.size)
      and brighten(pixels, shots, shots.size)
      and shots.last()?.level == level
      and not is_lit(pixels, clip, shots.size - 1)
    some(:repeated(lower, higher)) => are_well_exposed(pixels, shots, shots.size)
      and brighten(pixels, shots, shots.size)
      and is_lit(pixels, clip, shots.size - 1)
      and any k in 0..shots.size {
        lower == shots[k].level
          and (every below in 0..k { is_unmatched(pixels, below, shots.size) })
          and any same in k + 1..shots.size {
            higher == shots[same].level
              and sum_of(pixels, same) == sum_of(pixels, k)
              and is_unmatched(pixels, k, same)
          }
      }
    none => are_well_exposed(pixels, shots, shots.size)
      and brighten(pixels, shots, shots.size)
      and is_lit(pixels, clip, shots.size - 1)
      and every capture in 0..shots.size { is_unmatched(pixels, capture, shots.size) }
  }
}

// What's been seen of one capture.
data CaptureTotals {
  sum: Int = 0,  // Of all its readings.
  clipped: Int = 0,
  overexposed: Int = 0,  // The pixels that are clipped in it, and aren't stuck on.
}

spec fn CaptureTotals.are_of(self, pixels: [Pixel], capture: Int) -> Bool {
  @sum == sum_of(pixels, capture)
    and @clipped == clipped_among(pixels, capture)
    and @overexposed == overexposed_among(pixels, capture)
}

fn CaptureTotals.plus(self, other: CaptureTotals) -> CaptureTotals {
  CaptureTotals {
    sum: @sum + other.sum,
    clipped: @clipped + other.clipped,
    overexposed: @overexposed + other.overexposed,
  }
}

pub type Exposure {
  pub readonly seen: ProofOnly<List<Pixel>> = proof_only([]),
  pixels: Int = 0,
  totals: List<CaptureTotals>,
}
  claim @pixels == @seen.size
  claim every capture, totals in @totals { totals.are_of(@seen, capture) }

pub fn Exposure.new(count: Size) -> Exposure {
  Exposure { totals: List.filled(count, CaptureTotals {}) }
}

// The number of captures.
pub fn Exposure.count(self) -> Size { @totals.size }

pub fn Exposure.add_row(edit self, band: Band, row: Size) {
  require band.captures == @count()

  claim @seen == old @seen + pixels_in(band, row)

  @seen = proof_only(@seen + pixels_in(band, row))
  @pixels += band.width
  stuck = stuck_on(band, row)
  for capture, edit totals in @totals { totals = totals.plus(totals_in(band, capture, row, stuck)) }
}

// Returns whether each pixel in a row is stuck on.
simd fn stuck_on(band: Band, row: Size) -> List<Bool> {
  spec pixels = pixels_in(band, row)
  claim result.size == band.width
  claim every x, pixel in pixels { result[x] == pixel.is_stuck_on() }

  simd512.enable()
  var stuck = List.filled(band.width, true)
  for capture in 0..Int(band.captures) {
    invariant every x, pixel in pixels {
      stuck[x] == every k in 0..capture { pixel.is_clipped_in(k) }
    }

    if not band.may_have_clipped(capture, row) {
      prove every pixel in pixels { not pixel.clipped[capture] }
      return List.filled(band.width, false)
    }

    for x, is_clipped in band.clipped(capture, row) { stuck[x] = stuck[x] & is_clipped }
  }

  stuck
}

simd fn totals_in(band: Band, capture: Size, row: Size, stuck: [Bool]) -> CaptureTotals {
  require capture < band.captures, stuck.size == band.width

  spec pixels = pixels_in(band, row)
  proved require every x, pixel in pixels { stuck[x] == pixel.is_stuck_on() }

  claim result.are_of(pixels, capture)

  simd512.enable()
  sum = total(band, capture, row)
  if not band.may_have_clipped(capture, row) { return CaptureTotals { sum } }

  var clipped = u32(0), overexposed = u32(0)
  for x, is_clipped in band.clipped(capture, row) {
    invariant clipped == clipped_among(pixels[..x], capture)
    invariant overexposed == overexposed_among(pixels[..x], capture)

    clipped += if is_clipped { 1 } else { 0 }
    overexposed += if is_clipped & (not stuck[x]) { 1 } else { 0 }
  }

  CaptureTotals { sum, clipped, overexposed }
}

// A row is short enough that its sum fits.
simd fn total(band: Band, capture: Size, row: Size) -> u32 {
  require capture < band.captures

  spec pixels = pixels_in(band, row)
  claim result == sum_of(pixels, capture)

  simd512.enable()
  readings = band.row(capture, row)
  var sum = u32(0)
  for x in 0..band.width {
    invariant sum == sum_of(pixels[..x], capture)

    sum += u32(readings.load_be16(2 * x))
  }

  sum
}

// Adds the exposure of the next rows down.
pub fn Exposure.append(edit self, next: Exposure) {
  require next.count() == @count()

  claim @seen == old @seen + next.seen

  @seen = proof_only(@seen + next.seen)
  @pixels += next.pixels
  for capture, edit totals in @totals { totals = totals.plus(next.totals[capture]) }
}

pub fn Exposure.mistake(self, shots: [Shot], clip: u16) -> Mistake? {
  require shots.size == @count()

  claim is_mistake_in(result, @seen, shots, clip)

  do_times_differ = shots.any(shot => shot.time != shots[0].time)
  for k, totals in @totals {
    if totals.overexposed > most_overexposed {
      return :overexposed(shots[k].level, totals.overexposed)
    }

    if do_times_differ and 2 * totals.clipped > @pixels { return :mostly_clipped(shots[k].level) }
  }

  for k in 1..@totals.size {
    invariant brighten(@seen, shots, k)

    prove @totals[k].sum == sum_of(@seen, k) and @totals[k - 1].sum == sum_of(@seen, k - 1)
    prove is_brighter(@seen, shots, k)
      == (@totals[k].sum * shots[k - 1].time > @totals[k - 1].sum * shots[k].time)
    if i128(@totals[k].sum) * shots[k - 1].time <= i128(@totals[k - 1].sum) * shots[k].time {
      return :no_brighter(shots[k - 1].level, shots[k].level)
    }
  }

  // Times can make a camera's own black seem to brighten, so the readings themselves have to be
  // large.
  highest = @totals.size - 1
  if 32 * @totals[highest].sum < clip * @pixels { return :underexposed(shots[highest].level) }

  // They hide a file that's given twice, too.
  for k, totals in @totals {
    for later in k + 1..@totals.size {
      if @totals[later].sum == totals.sum { return :repeated(shots[k].level, shots[later].level) }
    }
  }

  none
}
