// Finds a panel's dead pixels, the median of the others in each capture, and any mistake with the
// camera.
//
// A sample of the rows says about where the answers are, and then one pass finds them exactly. A
// bad guess costs more passes, but never changes an answer.

part proofs/census

import cores
import parallel
import ./band { Band, band_rows }
import ./calibration { is_clipped }
import ./captures { Captures, Images, Strip, run_down_to }
import ./dead { DeadPixels, Search }
import ./exposure { Exposure, Mistake, is_mistake_in }
import ./histogram { Bin, Histogram, Window }
import ./pixel { Pixel, pixels_in, pixels_of }
import ./scaling { scaled, scaled_row }
import ./tally { Tally }

// Both have a window for each capture.
pub data Guess { usual_rises: List<Window>, medians: List<Window> }

const sampled_rows = 64
const sampled_pixels = 16_384

// A window reaches this many hundredths of the sample to each side of its middle.
const margin = 3

const any_value = Window { low: 0, high: u16.max_value() }

pub fn guess(captures: Captures) -> Guess {
  samples = cores.map(List.filled_by(captures.count(), k => k), k => sample(captures, k))
  (darkest, shots) = (samples[0].readings, captures.shots())
  starts =
    parallel.map(shots, shot => darkest.map(reading => scaled(reading, shot.time, shots[0].time)))
  usual_rises = parallel.filled_by(samples.size, k => {
    rises = List.filled_by(darkest.size, i => dead.rise(starts[k][i], samples[k].readings[i]))
    middle(Histogram.of(rises), bin => rise_weight(bin))
  })

  var works = List.filled_by(darkest.size, i => not samples.any(sampled => sampled.clipped[i]))
  for capture, sampled in samples {
    if not dead.is_judged(shots, capture) { continue }
    for i, reading in sampled.readings {
      if dead.is_dark(starts[capture][i], reading, usual_rises[capture].low) { works[i] = false }
    }
  }

  medians = parallel.map(samples, sampled => {
    var working = List<u16>()
    for i, reading in sampled.readings {
      if works[i] { working.push(reading) }
    }

    middle(Histogram.of(working), bin => bin.count)
  })

  Guess { usual_rises, medians }
}

data Sample { readings: List<u16> = [], clipped: List<Bool> = [] }

// Each row starts at another column, so that streaks are sampled fairly too.
fn sample(captures: Captures, capture: Size) -> Sample {
  rows = min(sampled_rows, captures.height)
  stride = max(rows * captures.width / sampled_pixels, 1)
  var camera = List.filled(2 * captures.width, u8(0)), row = copy camera, sampled = Sample {}
  for k in 0..rows {
    y = (2 * k + 1) * captures.height / (2 * rows)
    captures.read(capture, y, edit camera)
    row.copy_from(camera)
    captures.calibrate(y, edit row)
    for x in k % stride..captures.width by stride {
      reading = row.load_be16(2 * x)
      sampled.readings.push(reading)
      sampled.clipped.push(is_clipped(camera.load_be16(2 * x), reading, captures.clip))
    }
  }

  sampled
}

fn middle(counted: Histogram, weight: fn(Bin) -> Int) -> Window {
  bins = counted.bins()
  low = histogram.percentile(bins, 50 - margin, weight) else return any_value
  high = histogram.percentile(bins, 50 + margin, weight) else return any_value
  Window { low, high }
}

fn rise_weight(bin: Bin) -> Int { bin.count * bin.value }

// There are no medians if no pixel works.
pub data Census { dead: DeadPixels, medians: List<u16>, mistake: Mistake? }

pub fn count(captures: Captures, take guessed: Guess) -> Census {
  claim every images: Images {
    if succeeds and captures.hold(images) {
      pixels = pixels_of(captures, images)
      result.dead.are_those_among(pixels, captures.shots())
        and is_mistake_in(result.mistake, pixels, captures.shots(), captures.clip)
    }
  }

  var counted = count_panel(captures, guessed)
  if not counted.search.is_certain() {
    for capture, edit window in guessed.usual_rises {
      if counted.search.is_certain_of(capture) { continue }
      usual = usual_rise(captures, capture)
      window = Window { low: usual, high: usual }
    }

    counted = count_panel(captures, guessed)
  }

  mistake = counted.exposure.mistake(captures.shots(), captures.clip)
  working = captures.width * captures.height - counted.search.places.size
  if working == 0 {
    return Census { dead: counted.search.found(), medians: [], mistake }
  }

  if counted.tallies.any(tally => tally.median(working) is none) {
    for k, tally in counted.tallies {
      if tally.median(working) is none { guessed.medians[k] = any_value }
    }

    counted = count_panel(captures, guessed)
  }

  medians = counted.tallies.map(tally => tally.median(working) else panic("it's in its window"))
  Census { dead: counted.search.found(), medians, mistake }
}

type Counts { search: Search, exposure: Exposure, tallies: List<Tally> }
  claim @exposure.seen == @search.searched

fn Counts.new(captures: Captures, guessed: Guess) -> Counts {
  Counts {
    search: Search.new(captures.shots(), guessed.usual_rises),
    exposure: Exposure.new(captures.count()),
    tallies: guessed.medians.map(window => Tally.new(window)),
  }
}

fn count_panel(captures: Captures, guessed: Guess) -> Counts {
  claim if succeeds { result.search.shots == captures.shots() }

  // Every pixel is searched, once and in order.
  claim every images: Images {
    if succeeds and captures.hold(images) { result.search.searched == pixels_of(captures, images) }
  }

  counted = captures.fold_strips(
    cell_side: 1,
    Counts.new(captures, guessed),
    strip => count_strip(captures, guessed, strip),
    (edit all, take below) => all.append(below),
  )

  spec strips = captures.strips(1)
  prove every images: Images {
    if captures.hold(images) {
      counted.search.searched
        == strips.flat_map(strip => rows_of(captures, images, strip.top, strip.bottom))
    }
  }

  prove every images: Images {
    if captures.hold(images) { counted.search.searched == pixels_of(captures, images) }
  } by {
    strips_join(captures, images, strips, captures.height)
  }

  counted
}

fn Counts.append(edit self, below: Counts) {
  claim @search.searched == old @search.searched + below.search.searched
  claim @search.shots == old @search.shots

  @search.append(below.search)
  @exposure.append(below.exposure)
  for k, tally in below.tallies { @tallies[k].merge(tally) }
}

fn count_strip(captures: Captures, guessed: Guess, strip: Strip) -> Counts {
  proved require strip.top <= strip.bottom <= captures.height

  claim every images: Images {
    if succeeds and captures.hold(images) {
      result.search.searched == rows_of(captures, images, strip.top, strip.bottom)
    }
  }

  var counts = Counts.new(captures, guessed), scratch = List.filled(captures.width + 32, u16(0))
  var band = Band.new(captures.width, captures.count()), top = strip.top
  while top < strip.bottom {
    invariant band.width == captures.width and band.captures == captures.count()
    invariant every images: Images {
      if captures.hold(images) {
        counts.search.searched == rows_of(captures, images, strip.top, top)
      }
    }

    band.load(captures, top, min(band_rows, strip.bottom - top))
    counts.add_band(band, edit scratch)
    prove every images: Images {
      if captures.hold(images) {
        counts.search.searched == rows_of(captures, images, strip.top, top + band.rows)
      }
    } by {
      band_is_in_place(captures, images, band, band.rows)
      rows_join(captures, images, strip.top, top, top + band.rows)
    }

    top += band.rows
  }

  counts
}

fn Counts.add_band(edit self, band: Band, edit scratch: [u16]) {
  claim @search.searched == old @search.searched + rows_in(band, band.rows)

  for row in 0..band.rows {
    first = (band.top + row) * band.width
    known = @search.places.size
    @search.add_row(band, row)
    @exposure.add_row(band, row)
    dead_here = @search.places[known..]
    if dead_here.size == band.width { continue }

    // So few pixels are dead that it's quickest to count them, and then take them back.
    for capture, edit tally in @tallies {
      readings = band.row(capture, row)
      tally.add_row(readings, edit scratch)
      for place in dead_here { tally.remove(readings.load_be16(2 * (place - first))) }
    }
  }
}

fn usual_rise(captures: Captures, capture: Size) -> u16 {
  rises = captures.fold_strips(
    cell_side: 1,
    Histogram.new(),
    strip => count_rises(captures, capture, strip),
    (edit all, take below) => all.merge(below),
  )

  histogram.percentile(rises.bins(), 50, bin => rise_weight(bin))
    else panic("an image has at least one pixel")
}

fn count_rises(captures: Captures, capture: Size, strip: Strip) -> Histogram {
  var darkest = List.filled(2 * captures.width, u8(0)), brighter = copy darkest
  var rises = List.filled(captures.width, u16(0)), counted = Histogram.new()
  shots = captures.shots()
  for y in strip.top..strip.bottom {
    captures.read(0, y, edit darkest)
    captures.read(capture, y, edit brighter)
    captures.calibrate(y, edit darkest)
    captures.calibrate(y, edit brighter)
    starts = scaled_row(darkest, shots[capture].time, shots[0].time)
    for x, edit rise in rises {
      rise = dead.rise(starts.load_be16(2 * x), brighter.load_be16(2 * x))
    }

    counted.add_all(rises)
  }

  counted
}
