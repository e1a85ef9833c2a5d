// Finds a panel's dead pixels, and the median of the others in each capture.
//
// A sample of the rows says about where the answers are, and then one pass finds them exactly. A
// bad guess costs more passes, but never changes an answer.

part proofs/census

import cores
import parallel
import ./band { Band, band_rows }
import ./captures { Captures, Strip, reach }
import ./dead { DeadPixels, Pixel, Search, pixels_of }
import ./histogram { Bin, Histogram, Window }
import ./tally { Tally }

pub data Guess { usual_rise: Window, medians: List<Window> }

const sampled_rows = 64
const sampled_pixels = 16_384

// A window reaches this many hundredths of the sample to each side of its middle.
const margin = 3

const any_value = Window { low: 0, high: u16.max_value() }

pub fn guess(captures: Captures) -> Guess {
  samples = cores.map(List.filled_by(captures.count(), k => k), k => sample(captures, k))
  (darkest, brightest) = (samples[0], samples[samples.size - 1])
  rises = Histogram.of(List.filled_by(darkest.size, i => dead.rise(darkest[i], brightest[i])))
  usual_rise = middle(rises, bin => rise_weight(bin))
  works = List.filled_by(darkest.size, i => {
    not dead.is_dead(darkest[i], brightest[i], usual_rise.low, captures.full_scale)
  })

  medians = parallel.map(samples, readings => {
    var working = List<u16>()
    for i, reading in readings {
      if works[i] { working.push(reading) }
    }

    middle(Histogram.of(working), bin => bin.count)
  })

  Guess { usual_rise, medians }
}

// Each row starts at another column, so that streaks are sampled fairly too.
fn sample(captures: Captures, capture: Size) -> List<u16> {
  rows = min(sampled_rows, captures.height)
  stride = max(rows * captures.width / sampled_pixels, 1)
  var row = List.filled(2 * captures.width, u8(0)), readings = List<u16>()
  for k in 0..rows {
    captures.read(capture, (2 * k + 1) * captures.height / (2 * rows), edit row)
    for x in k % stride..captures.width by stride { readings.push(row.load_be16(2 * x)) }
  }

  readings
}

fn middle(counted: Histogram, weight: fn(Bin) -> Int) -> Window {
  bins = counted.bins()
  low = histogram.percentile(bins, 50 - margin, weight) else return any_value
  high = histogram.percentile(bins, 50 + margin, weight) else return any_value
  Window { low, high }
}

fn rise_weight(bin: Bin) -> Int { bin.count * bin.value }

// The whole of the darkest capture and the brightest. Only claims use this.
pub data Compared { darkest: List<u8>, brightest: List<u8> }

pub spec fn Compared.is_from(self, captures: Captures) -> Bool {
  captures.holds(0, @darkest) and captures.holds(captures.count() - 1, @brightest)
}

pub spec fn Compared.pixels(self) -> [Pixel] { pixels_of(@darkest, @brightest, 0) }

// There are no medians if no pixel works.
pub fn count(captures: Captures, take guessed: Guess) -> (DeadPixels, List<u16>) {
  claim every compared: Compared {
    if succeeds and compared.is_from(captures) {
      result.0.are_those_among(compared.pixels(), captures.full_scale)
    }
  }

  var counted = count_panel(captures, guessed)
  if not counted.search.is_certain() {
    usual = usual_rise(captures)
    guessed.usual_rise = Window { low: usual, high: usual }
    counted = count_panel(captures, guessed)
  }

  working = captures.width * captures.height - counted.search.places.size
  if working == 0 { return (counted.search.found(), []) }

  if counted.tallies.any(tally => tally.median(working) is none) {
    for k, tally in counted.tallies {
      if tally.median(working) is none { guessed.medians[k] = any_value }
    }

    counted = count_panel(captures, guessed)
  }

  medians = counted.tallies.map(tally => tally.median(working) else panic("it's in its window"))
  (counted.search.found(), medians)
}

data Counts { search: Search, tallies: List<Tally> }

fn Counts.new(captures: Captures, guessed: Guess) -> Counts {
  Counts {
    search: Search.new(guessed.usual_rise, captures.full_scale),
    tallies: guessed.medians.map(window => Tally.new(window)),
  }
}

fn count_panel(captures: Captures, guessed: Guess) -> Counts {
  claim if succeeds { result.search.full_scale == captures.full_scale }

  // Every pixel is searched, once and in order.
  claim every compared: Compared {
    if succeeds and compared.is_from(captures) { result.search.searched == compared.pixels() }
  }

  counted = captures.fold_strips(
    cell_side: 1,
    Counts.new(captures, guessed),
    strip => count_strip(captures, guessed, strip),
    (edit all, take below) => all.append(below),
  )

  spec strips = captures.strips(1)
  prove every compared: Compared {
    if compared.is_from(captures) {
      counted.search.searched
        == strips.flat_map(strip => compared.rows(captures.width, strip.top, strip.bottom))
    }
  }

  prove every compared: Compared {
    if compared.is_from(captures) { counted.search.searched == compared.pixels() }
  } by {
    strips_join(compared, captures.width, strips, captures.height)
  }

  counted
}

fn Counts.append(edit self, below: Counts) {
  claim @search.searched == old @search.searched + below.search.searched
  claim @search.full_scale == old @search.full_scale

  @search.append(below.search)
  for k, tally in below.tallies { @tallies[k].merge(tally) }
}

fn count_strip(captures: Captures, guessed: Guess, strip: Strip) -> Counts {
  proved require strip.top <= strip.bottom <= captures.height

  claim every compared: Compared {
    if succeeds and compared.is_from(captures) {
      result.search.searched == compared.rows(captures.width, strip.top, strip.bottom)
    }
  }

  var counts = Counts.new(captures, guessed), scratch = List.filled(captures.width + 32, u16(0))
  var band = Band.new(captures.width, captures.count()), top = strip.top
  while top < strip.bottom {
    invariant strip.top <= top <= strip.bottom
    invariant band.width == captures.width and band.captures == captures.count()
    invariant every compared: Compared {
      if compared.is_from(captures) {
        counts.search.searched == compared.rows(captures.width, strip.top, top)
      }
    }

    band.load(captures, top, min(band_rows, strip.bottom - top))
    counts.add_band(band, edit scratch)
    prove every compared: Compared {
      if compared.is_from(captures) {
        counts.search.searched == compared.rows(captures.width, strip.top, top + band.rows)
      }
    } by {
      rows_join(compared, captures.width, strip.top, top, top + band.rows)
    }

    top += band.rows
  }

  counts
}

fn Counts.add_band(edit self, band: Band, edit scratch: [u16]) {
  claim every compared: Compared {
    if compared.is_in(band) {
      @search.searched
        == old @search.searched + compared.rows(band.width, band.top, band.top + band.rows)
    }
  }

  for row in 0..band.rows {
    // The rows above this one have been searched.
    invariant every compared: Compared {
      if compared.is_in(band) {
        @search.searched
          == old @search.searched + compared.rows(band.width, band.top, band.top + row)
      }
    }

    (darkest, brightest) = (band.row(0, row), band.row(band.captures - 1, row))
    first = (band.top + row) * band.width
    known = @search.places.size
    @search.add_row(darkest, brightest, first)
    prove every compared: Compared {
      if compared.is_in(band) {
        @search.searched
          == old @search.searched + compared.rows(band.width, band.top, band.top + row + 1)
      }
    } by {
      row_is_in_place(compared, band.width, band.top + row, darkest, brightest)
    }

    dead_here = @search.places[known..]
    if dead_here.size == band.width { continue }

    // So few pixels are dead that it's quickest to count them, and then take them back.
    for capture, edit tally in @tallies {
      readings = band.row(capture, row)
      tally.add_row(readings, edit scratch)
      for place in dead_here { tally.remove(readings.load_be16(2 * (place - first))) }
    }
  }
}

fn usual_rise(captures: Captures) -> u16 {
  rises = captures.fold_strips(
    cell_side: 1,
    Histogram.new(),
    strip => count_rises(captures, strip),
    (edit all, take below) => all.merge(below),
  )

  histogram.percentile(rises.bins(), 50, bin => rise_weight(bin))
    else panic("an image has at least one pixel")
}

fn count_rises(captures: Captures, strip: Strip) -> Histogram {
  var darkest = List.filled(2 * captures.width, u8(0)), brightest = copy darkest
  var rises = List.filled(captures.width, u16(0)), counted = Histogram.new()
  for y in strip.top..strip.bottom {
    captures.read(0, y, edit darkest)
    captures.read(captures.count() - 1, y, edit brightest)
    for x, edit rise in rises {
      rise = dead.rise(darkest.load_be16(2 * x), brightest.load_be16(2 * x))
    }

    counted.add_all(rises)
  }

  counted
}
