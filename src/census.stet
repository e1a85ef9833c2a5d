// Finds a panel's dead pixels, and the median of the others in each capture.
//
// A sample of the rows says about where the answers are, and then one pass finds them exactly. A
// bad guess costs more passes, but never changes an answer.

import cores
import parallel
import ./captures { Captures, Strip }
import ./dead { DeadPixels, Search }
import ./histogram { Bin, Histogram, Window }
import ./tally { Tally }

pub data Guess { usual_rise: Window, medians: List<Window> }

const sampled_rows = 64
const sampled_pixels = 16_384

// A window reaches this many hundredths of the sample to each side of its middle.
const margin = 3

const any_value = Window { low: 0, high: u16.max_value() }

pub fn guess(captures: Captures) -> Guess {
  samples = cores.map(List.filled_by(captures.count(), k => k), k => sample(captures, k))
  (darkest, brightest) = (samples[0], samples[samples.size - 1])
  rises = Histogram.of(List.filled_by(darkest.size, i => dead.rise(darkest[i], brightest[i])))
  usual_rise = middle(rises, bin => rise_weight(bin))
  works = List.filled_by(darkest.size, i => {
    not dead.is_dead(darkest[i], brightest[i], usual_rise.low, captures.full_scale)
  })

  medians = parallel.map(samples, readings => {
    var working = List<u16>()
    for i, reading in readings {
      if works[i] { working.push(reading) }
    }

    middle(Histogram.of(working), bin => bin.count)
  })

  Guess { usual_rise, medians }
}

// Each row starts at another column, so that streaks are sampled fairly too.
fn sample(captures: Captures, capture: Size) -> List<u16> {
  rows = min(sampled_rows, captures.height)
  stride = max(rows * captures.width / sampled_pixels, 1)
  var row = List.filled(2 * captures.width, u8(0)), readings = List<u16>()
  for k in 0..rows {
    captures.read(capture, (2 * k + 1) * captures.height / (2 * rows), edit row)
    for x in k % stride..captures.width by stride { readings.push(row.load_be16(2 * x)) }
  }

  readings
}

fn middle(counted: Histogram, weight: fn(Bin) -> Int) -> Window {
  bins = counted.bins()
  low = histogram.percentile(bins, 50 - margin, weight) else return any_value
  high = histogram.percentile(bins, 50 + margin, weight) else return any_value
  Window { low, high }
}

fn rise_weight(bin: Bin) -> Int { bin.count * bin.value }

// There are no medians if no pixel works.
pub fn count(captures: Captures, take guessed: Guess) -> (DeadPixels, List<u16>) {
  var counted = count_panel(captures, guessed)
  if not counted.search.is_certain() {
    usual = usual_rise(captures)
    guessed.usual_rise = Window { low: usual, high: usual }
    counted = count_panel(captures, guessed)
  }

  working = captures.width * captures.height - counted.search.places.size
  if working == 0 { return (counted.search.found(), []) }

  if counted.tallies.any(tally => tally.median(working) is none) {
    for k, tally in counted.tallies {
      if tally.median(working) is none { guessed.medians[k] = any_value }
    }

    counted = count_panel(captures, guessed)
  }

  medians = counted.tallies.map(tally => tally.median(working) else panic("it's in its window"))
  (counted.search.found(), medians)
}

data Counts { search: Search, tallies: List<Tally> }

fn Counts.new(captures: Captures, guessed: Guess) -> Counts {
  Counts {
    search: Search.new(guessed.usual_rise, captures.full_scale),
    tallies: guessed.medians.map(window => Tally.new(window)),
  }
}

fn count_panel(captures: Captures, guessed: Guess) -> Counts {
  captures.fold_strips(
    cell_side: 1,
    Counts.new(captures, guessed),
    strip => count_strip(captures, guessed, strip),
    (edit all, take below) => {
      all.search.append(below.search)
      for k, tally in below.tallies { all.tallies[k].merge(tally) }
    },
  )
}

fn count_strip(captures: Captures, guessed: Guess, strip: Strip) -> Counts {
  var counts = Counts.new(captures, guessed), scratch = List.filled(captures.width + 32, u16(0))
  captures.each_band(strip, (edit band) => {
    for row in 0..band.rows {
      first = (band.top + row) * band.width
      known = counts.search.places.size
      counts.search.add_row(band.row(0, row), band.row(band.captures - 1, row), first)
      dead_here = counts.search.places[known..]
      if dead_here.size == band.width { continue }

      // So few pixels are dead that it's quickest to count them, and then take them back.
      for capture, edit tally in counts.tallies {
        readings = band.row(capture, row)
        tally.add_row(readings, edit scratch)
        for place in dead_here { tally.remove(readings.load_be16(2 * (place - first))) }
      }
    }
  })

  counts
}

fn usual_rise(captures: Captures) -> u16 {
  rises = captures.fold_strips(
    cell_side: 1,
    Histogram.new(),
    strip => count_rises(captures, strip),
    (edit all, take below) => all.merge(below),
  )

  histogram.percentile(rises.bins(), 50, bin => rise_weight(bin))
    else panic("an image has at least one pixel")
}

fn count_rises(captures: Captures, strip: Strip) -> Histogram {
  var darkest = List.filled(2 * captures.width, u8(0)), brightest = copy darkest
  var rises = List.filled(captures.width, u16(0)), counted = Histogram.new()
  for y in strip.top..strip.bottom {
    captures.read(0, y, edit darkest)
    captures.read(captures.count() - 1, y, edit brightest)
    for x, edit rise in rises {
      rise = dead.rise(darkest.load_be16(2 * x), brightest.load_be16(2 * x))
    }

    counted.add_all(rises)
  }

  counted
}
