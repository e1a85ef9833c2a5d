// The whole job, done a pixel at a time and with none of the program's code. The program has to
// give exactly these answers, so this adds its floats in the same order.

import math
import ./plain_panel

// There's a list of the camera's readings for each level, darkest first.
pub data Scene {
  width: Int,
  height: Int,
  full_scale: u16,
  clip: u16? = none,
  levels: List<u8>,
  readings: List<List<u16>>,
  times: List<Int>? = none,
  dark: List<u16>? = none,
  flat: List<u16>? = none,
}

pub fn Scene.time(self, capture: Int) -> Int {
  if @times is some(all) { all[capture] } else { 1 }
}

pub fn rounded(numerator: Int, denominator: Int) -> u16 {
  is_nearer_above = 2 * (numerator % denominator) >= denominator
  u16(min(numerator / denominator + if is_nearer_above { 1 } else { 0 }, 65_535))
}

fn Scene.without_dark(self, image: [u16]) -> List<Int> {
  dark = @dark else List.filled(image.size, u16(0))
  List.filled_by(image.size, i => max(Int(image[i]) - dark[i], 0))
}

fn lower_median(values: [Int]) -> Int { values.sorted()[(values.size + 1) / 2 - 1] }

// If the dark or the flat is refused, this returns the message.
pub fn flaw(scene: Scene) -> Text? {
  clip = scene.clip else scene.full_scale
  for i, reading in scene.dark else [] {
    if reading >= clip {
      return "--dark is clipped at ({i % scene.width}, {i / scene.width})"
    }
  }

  flat = try scene.flat
  lit = scene.without_dark(flat)
  median = lower_median(lit)
  for i, reading in flat {
    place = "({i % scene.width}, {i / scene.width})"
    if reading >= clip { return "--flat is clipped at {place}" }
    if 4 * lit[i] <= median {
      return "--flat is at most a quarter of its median at {place}"
    }
  }

  none
}

pub fn calibrated(scene: Scene) -> List<List<u16>> {
  lit = scene.readings.map(image => scene.without_dark(image))
  image = scene.flat else return lit.map(all => all.map(reading => u16(reading)))
  flat = scene.without_dark(image)
  median = lower_median(flat)
  lit.map(all => List.filled_by(all.size, i => rounded(all[i] * median, flat[i])))
}

// Returns whether each reading of each capture is clipped.
fn clipping(scene: Scene) -> List<List<Bool>> {
  readings = calibrated(scene)
  List.filled_by(readings.size, k => List.filled_by(readings[k].size, i => {
    scene.readings[k][i] >= (scene.clip else scene.full_scale) or readings[k][i] == 65_535
  }))
}

pub fn dead_pixels(scene: Scene) -> List<Bool> {
  (last, readings, clipped) = (scene.levels.size - 1, calibrated(scene), clipping(scene))
  var is_dead = List.filled_by(scene.width * scene.height, i => clipped.any(marks => marks[i]))
  for k, level in scene.levels {
    if k != last and (level < 64 or Int(level) < 2 * Int(scene.levels[0])) { continue }
    starts = readings[0].map(reading => rounded(reading * scene.time(k), scene.time(0)))
    rises = List.filled_by(is_dead.size, i => max(Int(readings[k][i]) - starts[i], 0))
    usual = usual_rise(rises)
    for i, rise in rises {
      if 4 * rise <= usual { is_dead[i] = true }
    }
  }

  is_dead
}

fn usual_rise(rises: [Int]) -> Int {
  total = rises.sum()
  var usual = 0, reached = 0
  for rise in rises.sorted() {
    (usual, reached) = (rise, reached + rise)
    if 2 * reached >= total { break }
  }

  usual
}

// If the captures have to be taken again, this returns words that the message has to have.
pub fn refusal(scene: Scene) -> Text? {
  (size, all_marks) = (scene.width * scene.height, clipping(scene))
  for k, level in scene.levels {
    clipped = List.filled_by(size, i => i).filter(i => all_marks[k][i])
    overexposed = clipped.count(i => not all_marks.all(marks => marks[i]))
    if overexposed > 10 { return "level {level} is overexposed: {overexposed} pixels" }
    if scene.times is some(times) and times.min() != times.max() and clipped.size > size / 2 {
      return "level {level} is overexposed: most"
    }
  }

  sums = calibrated(scene).map(all => all.sum(reading => Int(reading)))
  for k in 1..sums.size {
    if i128(sums[k]) * scene.time(k - 1) <= i128(sums[k - 1]) * scene.time(k) {
      return "the panel is no brighter at level {scene.levels[k]} than at {scene.levels[k - 1]},"
    }
  }

  if sums[sums.size - 1] * 32 / size < (scene.clip else scene.full_scale) {
    return "level {scene.levels[sums.size - 1]} is underexposed"
  }

  for sum in sums {
    same = List.filled_by(sums.size, k => k).filter(k => sums[k] == sum)
    if same.size > 1 {
      return "levels {scene.levels[same[0]]} and {scene.levels[same[1]]} are repeated"
    }
  }

  none
}

// This is empty if no pixel works.
pub fn medians(scene: Scene, is_dead: [Bool]) -> List<u16> {
  working = List.filled_by(is_dead.size, i => i).filter(i => not is_dead[i])
  calibrated(scene).filter_map(all => {
    working.map(i => all[i]).sorted().get((working.size + 1) / 2 - 1)
  })
}

pub data Measured {
  scene: Scene,
  readings: List<List<u16>>,
  is_dead: List<Bool>,
  typical: List<u16>,
}

pub fn measure(scene: Scene) -> Measured {
  is_dead = dead_pixels(scene)
  Measured { scene, readings: calibrated(scene), is_dead, typical: medians(scene, is_dead) }
}

// Follows a power law from each point to the next, and the overall one beyond the ends.
pub fn on_curve(xs: [F64], ys: [F64], x: F64) -> F32 {
  passed = xs.count(point => point <= x)
  (from, to) = if 0 < passed < xs.size { (passed - 1, passed) } else { (0, xs.size - 1) }
  power = (ys[to] / ys[from]).ln() / (xs[to] / xs[from]).ln()
  anchor = max(passed - 1, 0)
  F32(min(ys[anchor] * (x / xs[anchor]).pow(power), 2e12))
}

// What the typical pixel would read at each level, in one capture's time.
fn Measured.typical_in(self, capture: Int) -> List<F64> {
  time = F64(@scene.time(capture))
  List.filled_by(@typical.size, k => F64(@typical[k]) * time / F64(@scene.time(k)))
}

fn Measured.apparent(self, capture: Int, i: Int) -> F32 {
  reading = F64(@readings[capture][i])
  on_curve(@typical_in(capture), @scene.levels.map(x => F64(x)), reading)
}

fn nearest(value: F32) -> Int { (value + 0.5).to_int_clamped(0, 65_535) }

// Adds neighbors in pairs, and then the pairs in pairs.
fn tree_sum(values: [F32]) -> F32 {
  half = values.size / 2
  if half == 0 { values[0] } else { tree_sum(values[..half]) + tree_sum(values[half..]) }
}

fn Measured.ideal_trim(self, left: Int, top: Int, side: Int) -> (Int, Int) {
  inverses = @scene.levels.map(level => 1.0 / F64(level))
  mean = inverses.sum() / F64(inverses.size)
  spread = inverses.sum(inverse => (inverse - mean).powi(2))

  var slopes = List.filled(side, F32(0)), intercepts = List.filled(side, F32(0)), working = F32(0)
  for x in left..min(left + side, @scene.width) {
    for y in top..min(top + side, @scene.height) {
      if @is_dead[y * @scene.width + x] { continue }
      working += 1.0
      for capture, inverse in inverses {
        apparent = @apparent(capture, y * @scene.width + x)
        weight = inverse * (inverse - mean) / spread
        slopes[x - left] += F32(inverse / F64(inverses.size) - mean * weight) * apparent
        intercepts[x - left] += F32(weight) * apparent
      }
    }
  }

  if working == 0.0 { return (16_384, 32_768) }
  scale = 1.0 / max(tree_sum(slopes), 0.25 * working)
  (nearest(working * scale * 16_384.0), nearest(-tree_sum(intercepts) * scale * 256.0 + 32_768.0))
}

data Steps { low: Int, step: Int, largest: Int }

fn Steps.code(self, value: Int) -> Int {
  (F32(value - @low) / F32(@step) + 0.5).to_int_clamped(0, @largest)
}

fn Steps.error(self, value: Int) -> Int { value - min(@low + @code(value) * @step, 65_535) }

fn best_steps(values: [Int], bits: Int) -> Steps {
  sorted = values.sorted()
  largest = 2.pow(bits) - 1
  var candidates = List<Steps>(), left_out = 0
  while 2 * left_out < sorted.size {
    (low, high) = (sorted[left_out], sorted[sorted.size - 1 - left_out])
    candidates.push(Steps { low, step: max((high - low).ceil_div(largest), 1), largest })
    left_out = max(2 * left_out, 1)
  }

  runs = sorted.chunks_by(value => value)
  candidates.min_by(steps => runs.sum(run => F64(run.size) * F64(steps.error(run[0])).powi(4)))
    else panic("there's at least one cell")
}

// The least and the most that a value can be without being odd.
fn usual(values: [Int]) -> (Int, Int) {
  sorted = values.sorted()
  (from, to) = (sorted[sorted.size / 100], sorted[sorted.size - 1 - sorted.size / 100])
  (2 * from - to, 2 * to - from)
}

fn has_odd(values: [Int]) -> Bool {
  (least, most) = usual(values)
  values.any(value => value < least or value > most)
}

pub fn Measured.file(self, shift: Int, bits: Int) -> List<u8> {
  side = 2.pow(shift)
  columns = @scene.width.ceil_div(side)
  trims = List.filled_by(columns * @scene.height.ceil_div(side), cell => {
    @ideal_trim(cell % columns * side, cell / columns * side, side)
  })

  (whole, has_odd_cells) = @rounded(trims, shift, bits)
  if not has_odd_cells { return whole }
  (gains, offsets) = (usual(trims.map(trim => trim.0)), usual(trims.map(trim => trim.1)))
  var left = copy trims, blended = copy trims, odd = 0, lone = 0
  for cell, (gain, offset) in trims {
    if gains.0 <= gain <= gains.1 and offsets.0 <= offset <= offsets.1 { continue }
    odd += 1
    left[cell] = (16_384, 32_768)
    around = block_around(cell, trims, columns)
    near = (
      within_three(gain, around.map(trim => trim.0)),
      within_three(offset, around.map(trim => trim.1)),
    )

    // What's usual is three times as wide as the middle 98%.
    if 3 * (near.0 - gain).abs() > gains.1 - gains.0
        or 3 * (near.1 - offset).abs() > offsets.1 - offsets.0 {
      lone += 1
      blended[cell] = near
    }
  }

  var files = [whole, @rounded(left, shift, bits).0].list()
  if 0 < lone < odd { files.push(@rounded(blended, shift, bits).0) }
  files.min_by(file => @grades_missed(file)) else panic("there are two or three")
}

fn block_around(cell: Int, trims: [(Int, Int)], columns: Int) -> List<(Int, Int)> {
  List.filled_by(9, k => {
    (x, y) = (cell % columns + k % 3 - 1, cell / columns + k / 3 - 1)
    if 0 <= x < columns and 0 <= y < trims.size / columns {
      trims[y * columns + x]
    } else {
      (16_384, 32_768)
    }
  })
}

// Returns the nearest value that has three of the others at or above it, and three at or below.
fn within_three(value: Int, others: [Int]) -> Int {
  others
      .filter(
        near => others.count(other => other >= near) >= 3
          and others.count(other => other <= near) >= 3
      )
      .min_by(near => (near - value).abs())
    else panic("their median has")
}

fn Measured.grades_missed(self, file: [u8]) -> Int {
  figures = @after(file)
  [100.0, 200.0, 400.0].count(limit => figures.any(((blotch, grain)) => {
    (blotch * 10_000.0).round() > limit or (grain * 10_000.0).round() > 2.0 * limit
  }))
}

// Returns a file, and whether any of the values that were rounded is odd.
fn Measured.rounded(self, trims: [(Int, Int)], shift: Int, bits: Int) -> (List<u8>, Bool) {
  columns = @scene.width.ceil_div(2.pow(shift))
  inverses = @scene.levels.sum(level => 1.0 / F64(level))
  pivot = F32(inverses / @scene.levels.sum(level => 1.0 / F64(level).powi(2)))
  gains = best_steps(trims.map(trim => trim.0), bits)
  wanted = trims.map(trim => nearest(F32(trim.1) + F32(gains.error(trim.0)) * (pivot / 64.0)))
  offsets = best_steps(wanted, bits)

  var file = copy "DMR1".bytes
  for number in [
    @scene.width,
    @scene.height,
    shift + 256 * bits,
    gains.low,
    gains.step,
    offsets.low,
    offsets.step,
  ] {
    file.put_le16(u16(number))
  }

  for cell, trim in trims {
    codes = gains.code(trim.0) + offsets.code(wanted[cell]) * 2.pow(bits)
    for bit in 0..2 * bits {
      position = (cell % columns * 2 * bits + bit) % 8
      if position == 0 { file.push(0) }
      file[file.size - 1] += u8(codes / 2.pow(bit) % 2 * 2.pow(position))
    }
  }

  (file, has_odd(trims.map(trim => trim.0)) or has_odd(wanted))
}

// Returns how bright a pixel is at a capture's level, when the file drives it.
fn Measured.corrected(self, file: [u8], capture: Int, i: Int) -> F32 {
  // These scales have only a gain of 1 and an offset of 0.
  if file[10..18] == [0, 64, 0, 0, 0, 128, 0, 0] { return F32(@readings[capture][i]) }
  levels = @scene.levels.map(level => F64(level))
  driven =
    plain_panel.stored_drive(file, i % @scene.width, i / @scene.width, @scene.levels[capture])
  k = levels[1..levels.size - 1].count(level => level <= driven)
  along = F32(driven - levels[k]) * (1.0 / F32(levels[k + 1] - levels[k]))
  (below, above) = (@apparent(k, i), @apparent(k + 1, i))
  apparent = if driven == levels[k + 1] and below > 512.0 {
    above
  } else {
    below + (above - below) * along
  }

  rounded_level = if apparent > 512.0 {
    F64(apparent)
  } else {
    F64(nearest(apparent * 128.0)) / 128.0
  }

  on_curve(levels, @typical_in(capture), rounded_level)
}

// Each of these returns a blotch and a grain for each capture.
pub fn Measured.before(self) -> List<(F64, F64)> {
  List.filled_by(@typical.size, k => @unevenness(k, i => F32(@readings[k][i])))
}

pub fn Measured.after(self, file: [u8]) -> List<(F64, F64)> {
  List.filled_by(@typical.size, k => @unevenness(k, i => @corrected(file, k, i)))
}

fn Measured.unevenness(self, capture: Int, brightness: fn(Int) -> F32) -> (F64, F64) {
  target = F32(@typical[capture])
  zeros = List.filled(max(@scene.width.round_up(4), 8), F32(0))

  // For every four rows, this has each column's count of working pixels, and their deviation.
  var bands = List<(List<F32>, List<F32>)>(), squared = 0.0
  for top in 0..@scene.height by 4 {
    var working = copy zeros, deviations = copy zeros, squares = copy zeros
    for i in top * @scene.width..min(top + 4, @scene.height) * @scene.width {
      if @is_dead[i] { continue }
      deviation = (brightness(i) - target) * (1.0 / target)
      working[i % @scene.width] += 1.0
      deviations[i % @scene.width] += deviation
      squares[i % @scene.width] += deviation * deviation
    }

    bands.push((working, deviations))
    squared += F64(math.sum(squares))
  }

  var worst = F32(0)
  for k in 0..max(bands.size - 1, 1) {
    (upper, lower) = (bands[k], bands[min(k + 1, bands.size - 1)])
    for x in 0..zeros.size - 4 by 4 {
      mean = patch_sum(upper.1, lower.1, x) / max(patch_sum(upper.0, lower.0, x), 1.0)
      worst = max(worst, mean.abs())
    }
  }

  (F64(worst), (squared / F64(@is_dead.count(is_dead => not is_dead))).sqrt())
}

fn patch_sum(upper: [F32], lower: [F32], x: Int) -> F32 {
  tree_sum(upper[x..x + 8]) + tree_sum(lower[x..x + 4]) + tree_sum(lower[x + 4..x + 8])
}
