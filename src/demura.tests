import io
import random
import system { FakeDisk }
import tasks
import ./captures { Capture, Level, Shot, Time }
import ./layout { Bits, CellShift, Extent }
import ./panels {
  any_scene, captures_in, image_in, marks_of, panel_in, panel_of, scene_of, square_law,
  through_any_camera,
}
import ./pgm
import ./plain { Scene }
import ./plain_panel
import ./raster { Raster }

const levels: List<Level> = [24, 48, 96, 192]

// A panel with clouds in its gain and offset, and differences between neighbors.
fn cloudy(x: Int, y: Int, level: F64) -> F64 {
  gain = 1.0 + 0.04 * (F64(x) / 7.0).sin() + 0.01 * F64(x * x + 3 * y).sin()
  square_law(gain * level + 1.5 * (F64(y) / 5.0).cos())
}

fn assessed(panel: Panel, budget: Int) -> Assessment {
  response = Response.of(panel)
  assess(panel, response, correct(panel, response, budget))
}

test "a cloudy panel is evened out, as far as its memory allows" {
  panel = panel_of(48, 32, levels, cloudy)
  fine = assessed(panel, 4000)
  expect grade.grade(fine.before, 0) is none

  // About 0.1% remains, from the drive's steps, and since each level's median is another pixel's.
  expect fine.after.all(score => score.blotch <= 15 and score.grain <= 20)
  expect fine.grade == :a
  expect assessed(panel, 19).grade is none
  expect assessed(panel, 18) fails NoRoom { needed: 19 }
}

// The predictions never see `cloudy` itself, but only its readings at four levels.
test "the grain that's reported is what the real panel would show with the stored file" {
  panel = panel_of(48, 32, levels, cloudy)
  response = Response.of(panel)
  file = correct(panel, response, each(4000, 1554, 800, 300, 19))
  whole = file.flatten()
  for capture, score in assess(panel, response, file).after {
    var squares = 0.0
    for i in 0..48 * 32 {
      driven = plain_panel.stored_drive(whole, i % 48, i / 48, levels[capture])
      squares += (cloudy(i % 48, i / 48, driven) / F64(panel.typical[capture]) - 1.0).powi(2)
    }

    expect F64(score.grain).is_near((squares / (48.0 * 32.0)).sqrt() * 10_000.0, 3.0)
  }
}

test "the grade follows the file, and not the fit" {
  panel = panel_of(48, 32, levels, cloudy)
  response = Response.of(panel)
  var file = correct(panel, response, 4000)
  for edit piece in file[1..] { piece.fill(0) }
  expect assess(panel, response, file).grade is none
}

test "an even panel is left exactly alone, and its dead pixel still counts" {
  panel =
    panel_of(9, 9, levels, (x, y, level) => if (x, y) == (4, 4) { 0.0 } else { square_law(level) })
  response = Response.of(panel)
  file = correct(panel, response, each(19, 60, 1000))
  whole = file.flatten()
  for level in 0..256 {
    expect plain_panel.stored_drive(whole, 8, 8, level) == F64(level)
  }

  assessment = assess(panel, response, file)
  expect assessment.after == [Score { blotch: 0, grain: 0 }; 4]
  expect assessment.grade == :b
}

test "a dim patch at full white stays dim, since it can't be driven harder" {
  panel = panel_of(
    24,
    8,
    [64, 128, 255],
    (x, _, level) => square_law(if x < 8 { 0.95 * level } else { level }),
  )
  expect assessed(panel, 1000).after.map(score => score.blotch / 10) == [0, 0, 97]
}

// The first pixel keeps the captures usable, and the others may read anything at all.
test "no readings make it panic or overrun its budget" (
  first_level: Level,
  gaps: (Level, Level),
  typical: [u16; 3],
  others: List<[u16; 3]>,
  budget: u8,
) {
  darkest = u8(min(first_level, 253))
  middle = min(darkest.saturating_add(gaps.0), 254)
  captured: List<Level> = [darkest, middle, middle.saturating_add(gaps.1)]
  pixels = [typical.sorted()] + others.map(readings => readings.list())
  panel = panel_of(pixels.size, 1, captured, (x, _, level) => {
    F64(pixels[x][captured.count(below => F64(below) < level)])
  })

  response = Response.of(panel) catch _ { return }
  file = correct(panel, response, Int(budget) + 18 + pixels.size.ceil_div(64))
  expect file.flatten().size <= Int(budget) + 18 + pixels.size.ceil_div(64)
  expect assess(panel, response, file).after.size == 3
}

test "no times make it panic" (times: [Time; 3], typical: [u16; 3], others: List<[u16; 3]>) {
  pixels = [typical, typical, typical].list() + others.first_items(2)
  panel = panel_in(Scene {
    width: pixels.size,
    height: 1,
    full_scale: 65_535,
    levels: each([1, 2, 3], [1, 64, 255], [253, 254, 255]),
    readings: List.filled_by(3, k => pixels.map(pixel => pixel[k])),
    times: times.sorted().reversed().map(time => Int(time)),
  })

  response = Response.of(panel) catch _ { return }
  expect assess(panel, response, correct(panel, response, 100)).after.size == 3
}

test "a curve that's absurdly steep still gets a grade" {
  darkest = each(1, 100, 253)
  usual = [1.0, 30_000.0, 60_000.0]
  pixels = [usual, usual, [30_000.0, 45_000.0, 60_000.0], [0.0, 10_000.0, 20_000.0]]
  panel = panel_of(4, 1, [u8(darkest), u8(darkest + 1), u8(darkest + 2)], (x, _, level) => {
    pixels[x][level.to_int_clamped(0, 255) - darkest]
  })

  expect assessed(panel, each(19, 20, 26)).grade is none
}

fn compare_with_plain(scene: Scene, cell_shift: CellShift, bits: Bits) {
  (width, height) = (Extent(scene.width), Extent(scene.height))
  expected = plain.measure(scene)
  panel = panel_in(scene)
  expect marks_of(panel.dead, width * height) == expected.is_dead
  expect (panel.mistake is none) == (plain.refusal(scene) is none)

  response = Response.of(panel) catch _ { return }
  expect panel.typical == expected.typical

  file = correct(panel, response, Layout { width, height, cell_shift, bits }.file_size())
  assessment = assess(panel, response, file)
  expect file.flatten() == expected.file(assessment.layout.cell_shift, assessment.layout.bits)
  expect assessment.before == scores_of(expected.before())
  expect assessment.after == scores_of(expected.after(file.flatten()))

  neutral_file = neutral(panel, file.flatten().size, none)
  expect assess(panel, response, neutral_file).after == assessment.before
  expect expected.after(neutral_file.flatten()) == expected.before()

  // Rounding could hide a small slip.
  stored = correction.decode(file) else panic("it's a whole file")
  Surveys { before, after } = survey_panel(panel, response, stored)
  working = width * height - panel.dead.count()
  expect before.finish(working).map(seen => (seen.blotch, seen.grain)) == expected.before()
  expect after.finish(working).map(seen => (seen.blotch, seen.grain))
    == expected.after(file.flatten())
}

fn scores_of(figures: [(F64, F64)]) -> List<Score> {
  figures.map(((blotch, grain)) => score(Unevenness { blotch, grain }))
}

type Side = Int where 1 <= it <= 70

test "every answer is the plain version's" (
  width: Side,
  height: Side,
  cell_shift: CellShift,
  bits: Bits,
  seed: u64,
) {
  compare_with_plain(any_scene(width, height, seed), cell_shift, bits)
}

test "with times too, every answer is the plain version's" (
  width: Side,
  height: Side,
  cell_shift: CellShift,
  bits: Bits,
  seed: u64,
) {
  compare_with_plain(any_scene(width, height, seed, has_times: true), cell_shift, bits)
}

test "through a dark and a flat too, every answer is the plain version's" (
  width: Side,
  height: Side,
  cell_shift: CellShift,
  has_times: Bool,
  seed: u64,
) {
  scene = through_any_camera(any_scene(width, height, seed, has_times), seed)
  compare_with_plain(scene, cell_shift, 4 + Int(seed % 5))
}

test "a tall panel and a wide one get the plain version's answers, in cells of every size" {
  set_time_limit(120s)
  (width, height) = each((19, 203), (1043, 6))
  for shift in 0..=6 {
    compare_with_plain(any_scene(width, height, u64(shift + width)), shift, 4 + shift % 5)
  }
}

test "a capture that's written over during a run stops the fit and the grading"
    with Fs, Disk, FileInfo, FileControl = FakeDisk.new() {
  scene = scene_of(8, 8, levels, cloudy)
  panel = Panel.of(List.filled_by(levels.size, k => {
    level = levels[k]
    io.save("capture{level}", pgm.encode(image_in(scene, scene.readings[k])))
    Capture { shot: Shot { level }, raster: Raster.open("{level}", "capture{level}") }
  }))

  response = Response.of(panel)
  file = correct(panel, response, 1000)
  _ = tasks.sleep(1s)
  io.open_to_write("capture{each(levels)}").write_at(20, [1, 2])
  expect correct(panel, response, 1000) fails io.Error { reason: :changed, .. }
  expect assess(panel, response, file) fails io.Error { reason: :changed, .. }
}

test "a dark or a flat that's written over during a run stops the fit and the grading"
    with Fs, Disk, FileInfo, FileControl = FakeDisk.new() {
  scene = scene_of(8, 8, levels, cloudy)
  for (name, reading) in [("dark", 1), ("flat", 900)] {
    io.save("./{name}", pgm.encode(image_in(scene, [u16(reading); 64])))
  }

  panel = Panel.of(
    captures_in(scene),
    dark: Raster.open("dark", "dark"),
    flat: Raster.open("flat", "flat"),
  )

  response = Response.of(panel)
  file = correct(panel, response, 1000)
  _ = tasks.sleep(1s)

  // Either way, this leaves the flat with nothing to divide by.
  (name, byte) = each(("dark", u8(9)), ("flat", u8(0)))
  io.open_to_write("./{name}").write_at(21, [byte; 2])
  expect correct(panel, response, 1000) fails io.Error { reason: :changed, .. }
  expect assess(panel, response, file) fails io.Error { reason: :changed, .. }
}

// It's dark at level 24, and far too dim above that, but it isn't dead.
test "one weak pixel doesn't get a good panel rejected" {
  panel = panel_of(96, 64, levels, (x, y, level) => {
    cloudy(x, y, if (x, y) == (40, 30) { level - 40.0 } else { level })
  })

  expect panel.dead.count() == 0
  expect assessed(panel, Layout { width: 96, height: 64, cell_shift: 0, bits: 4 }.file_size()).grade
    == :b
}

type Percent = Int where 0 <= it <= 150

// Three pixels each have a share of their proper brightness at each level.
fn with_lone_pixels(shares: [[Percent; 4]; 3], bits: Bits) -> Assessment {
  places = [(9, 5), (40, 30), (95, 63)]
  panel = panel_of(96, 64, levels, (x, y, level) => {
    which = places.find((x, y)) else return cloudy(x, y, level)
    capture = levels.find_where(captured => F64(captured) == level) else panic("it's captured")
    cloudy(x, y, level) * F64(shares[which][capture]) / 100.0
  })

  assessed(panel, Layout { width: 96, height: 64, cell_shift: 0, bits }.file_size())
}

test "a few lone pixels don't get a good panel rejected" (shares: [[Percent; 4]; 3], bits: Bits) {
  assessment = with_lone_pixels(shares, bits)
  expect assessment.grade is not none

  // However dim a pixel is, it's only 1.56% of its patch, which is within a B. Rounding to 4 bits
  // can add 0.6% on this panel.
  if shares.all(pixel => pixel.all(share => share <= 100)) {
    most = if bits == 4 { 216 } else { 200 }
    expect assessment.after.all(score => score.blotch <= most and score.grain <= 400)
  }
}

test "a pixel that's given up on isn't made worse" {
  // It's dead with 4% at level 96, and only just works with 26%.
  expect with_lone_pixels([[0, 0, each(4, 26), 145], [0; 4], [0; 4]], 4).grade == :b
}

test "a small strong blotch is still corrected, though its cells are odd" {
  // The stronger one misses an A, so leaving it alone is tried too.
  (excess, earned) = each((6.0, Pass.a), (12.0, Pass.b))
  panel = panel_of(96, 64, levels, (x, y, level) => {
    cloudy(x, y, if 40 <= x < 44 and 28 <= y < 32 { level + excess } else { level })
  })

  response = Response.of(panel)
  layout = Layout { width: 96, height: 64, cell_shift: 0, bits: 4 }
  reaching = round(panel, fit.ideal_trims(panel, response, layout), layout)
  expect reaching.has_odd_cells and correct(panel, response, layout.file_size()) == reaching.file
  expect assessed(panel, layout.file_size()).grade == earned
}

// The blotch is anywhere, and off in its gain or its offset. Each weak pixel is anywhere in its own
// third of the panel, which may be in the blotch, and has any share of its brightness at each
// level.
fn try_blotch_with_weak_pixels(bits: Bits, edit rng: random.Rng) {
  side = rng.between(4, 8)
  (left, top) = (rng.between(0, 120 - side), rng.between(0, 80 - side))
  (gain, offset) = [(0.85, 0.0), (0.8, 0.0), (1.12, 0.0), (1.0, -5.0), (1.0, 6.0)][rng.below(5)]
  weak = List.filled_by(1 + rng.below(3), k => (44 * k + rng.below(32), rng.below(80)))
  shares = weak.map(_ => levels.map(_ => if rng.chance(0.4) { 0.0 } else { rng.float() }))
  [without, panel] = [false, true].map(has_weak => panel_of(120, 80, levels, (x, y, level) => {
    is_blotch = left <= x < left + side and top <= y < top + side
    reading = cloudy(x, y, if is_blotch { gain * level + offset } else { level })
    which = weak.find((x, y)) else return reading
    capture = levels.count(below => F64(below) < level)
    if has_weak { reading * shares[which][capture] } else { reading }
  })) else panic("there are two")

  // This is what the file for the blotch alone leaves, with the weak pixels there. Another file's
  // steps fall elsewhere, which is allowed a quarter of a percent.
  budget = Layout { width: 120, height: 80, cell_shift: 0, bits }.file_size()
  left_by_other = assess(
    panel,
    Response.of(panel),
    correct(without, Response.of(without), budget),
  ).after.map(score => Score { blotch: score.blotch + 25, grain: score.grain + 25 })
  earned = grade.grade(assessed(panel, budget).after, 0)
  expect not grade.is_better(grade.grade(left_by_other, 0), than: earned)
}

test "lone weak pixels don't spoil the correction of a small blotch" (seed: u64) {
  set_time_limit(120s)
  var rng = random.new(seed)
  for bits in [4, 4, 4, 5, 6] { try_blotch_with_weak_pixels(bits, edit rng) }
}

test "a small blotch beside weak pixels gets the plain version's answers" {
  // One is in a corner, and one is in the blotch.
  weak = [(0, 0), (43, 31), (70, 48)]
  scene = scene_of(120, 80, levels, (x, y, level) => {
    if weak.has((x, y)) and level < 50.0 { return 0.0 }
    cloudy(x, y, if 40 <= x < 48 and 28 <= y < 36 { 0.8 * level } else { level })
  })

  compare_with_plain(scene, each(0, 1), 4)
}

test "a very bright pixel that the file leaves alone is graded as it was measured" {
  panel = panel_of(64, 64, [16, 64, 128, 255], (x, y, level) => {
    if (x, y) == (20, 20) and level == 255.0 { 61_200.0 } else { 40.0 * level }
  })

  response = Response.of(panel)
  layout = Layout { width: 64, height: 64, cell_shift: 2, bits: 8 }
  fitted = fit.ideal_trims(panel, response, layout)
  file = round(panel, odd.left_alone(fitted, odd.find(fitted)), layout).file
  expect plain_panel.stored_drive(file.flatten(), 20, 20, 255) == 255.0

  assessment = assess(panel, response, file)
  expect assessment.after[3] == Score { blotch: 781, grain: 781 } and assessment.grade is none
}

test "a panel with no odd cell is only fitted once" {
  panel = panel_of(96, 64, levels, cloudy)
  layout = Layout { width: 96, height: 64, cell_shift: each(0, 2), bits: each(4, 8) }
  expect not round(panel, fit.ideal_trims(panel, Response.of(panel), layout), layout).has_odd_cells
}

// These are the panels above: one with no odd cell, a weak pixel, and each small blotch.
test "the file is stamped, whichever way its odd cells go" {
  (side, excess) = each((0, 0.0), (1, -40.0), (4, 6.0), (4, 12.0))
  panel = panel_of(96, 64, levels, (x, y, level) => {
    cloudy(x, y, if 40 <= x < 40 + side and 28 <= y < 28 + side { level + excess } else { level })
  })

  response = Response.of(panel)
  size = Layout { width: 96, height: 64, cell_shift: 0, bits: 4 }.file_size()
  (bare, file) = (correct(panel, response, size), correct(panel, response, size + 5, "A7"))
  expect file.flatten() == bare.flatten() + ['S', 'N', 2, 'A', '7']
  expect assess(panel, response, file)
    == Assessment { ..assess(panel, response, bare), serial: "A7", file_size: size + 5 }
}

test "the least budget has room for the stamp" {
  panel = panel_of(48, 32, levels, cloudy)
  response = Response.of(panel)
  expect correct(panel, response, 24, "A7").flatten().size == 24
  expect correct(panel, response, each(23, 19, 4, 0), "A7") fails NoRoom { needed: 24 }
}
