import io
import system { FakeDisk }
import tasks
import ./captures { Capture, Level, Shot, Time }
import ./choice { NoRoom, correct, neutral }
import ./clouds { assessed, cloudy, levels }
import ./layout { Bits, CellShift, Extent }
import ./panels {
  any_scene, captures_in, image_in, marks_of, panel_in, panel_of, scene_of, square_law,
  through_any_camera,
}
import ./pgm
import ./plain { Scene }
import ./plain_panel
import ./raster { Raster }

test "a cloudy panel is evened out, as far as its memory allows" {
  panel = panel_of(48, 32, levels, cloudy)
  fine = assessed(panel, 4000)
  expect grade.grade(fine.before, 0) is none

  // About 0.1% remains, from the drive's steps, and since each level's median is another pixel's.
  expect fine.after.all(score => score.blotch <= 15 and score.grain <= 20)
  expect fine.grade == :a
  expect assessed(panel, 19).grade is none
  expect assessed(panel, 18) fails NoRoom { needed: 19 }
}

// The predictions never see `cloudy` itself, but only its readings at four levels.
test "the grain that's reported is what the real panel would show with the stored file" {
  panel = panel_of(48, 32, levels, cloudy)
  response = Response.of(panel)
  file = correct(panel, response, each(4000, 1554, 800, 300, 19))
  whole = file.flatten()
  for capture, score in assess(panel, response, file).after {
    var squares = 0.0
    for i in 0..48 * 32 {
      driven = plain_panel.stored_drive(whole, i % 48, i / 48, levels[capture])
      squares += (cloudy(i % 48, i / 48, driven) / F64(panel.typical[capture]) - 1.0).powi(2)
    }

    expect F64(score.grain).is_near((squares / (48.0 * 32.0)).sqrt() * 10_000.0, 3.0)
  }
}

test "the grade follows the file, and not the fit" {
  panel = panel_of(48, 32, levels, cloudy)
  response = Response.of(panel)
  var file = correct(panel, response, 4000)
  for edit piece in file[1..] { piece.fill(0) }
  expect assess(panel, response, file).grade is none
}

test "an even panel is left exactly alone, and its dead pixel still counts" {
  panel =
    panel_of(9, 9, levels, (x, y, level) => if (x, y) == (4, 4) { 0.0 } else { square_law(level) })
  response = Response.of(panel)
  file = correct(panel, response, each(19, 60, 1000))
  whole = file.flatten()
  for level in 0..256 {
    expect plain_panel.stored_drive(whole, 8, 8, level) == F64(level)
  }

  assessment = assess(panel, response, file)
  expect assessment.after == [Score { blotch: 0, grain: 0 }; 4]
  expect assessment.grade == :b
}

test "a dim patch at full white stays dim, since it can't be driven harder" {
  panel = panel_of(
    24,
    8,
    [64, 128, 255],
    (x, _, level) => square_law(if x < 8 { 0.95 * level } else { level }),
  )
  expect assessed(panel, 1000).after.map(score => score.blotch / 10) == [0, 0, 97]
}

// The first pixel keeps the captures usable, and the others may read anything at all.
test "no readings make it panic or overrun its budget" (
  first_level: Level,
  gaps: (Level, Level),
  typical: [u16; 3],
  others: List<[u16; 3]>,
  budget: u8,
) {
  darkest = u8(min(first_level, 253))
  middle = min(darkest.saturating_add(gaps.0), 254)
  captured: List<Level> = [darkest, middle, middle.saturating_add(gaps.1)]
  pixels = [typical.sorted()] + others.map(readings => readings.list())
  panel = panel_of(pixels.size, 1, captured, (x, _, level) => {
    F64(pixels[x][captured.count(below => F64(below) < level)])
  })

  response = Response.of(panel) catch _ { return }
  file = correct(panel, response, Int(budget) + 18 + pixels.size.ceil_div(64))
  expect file.flatten().size <= Int(budget) + 18 + pixels.size.ceil_div(64)
  expect assess(panel, response, file).after.size == 3
}

test "no times make it panic" (times: [Time; 3], typical: [u16; 3], others: List<[u16; 3]>) {
  pixels = [typical, typical, typical].list() + others.first_items(2)
  panel = panel_in(Scene {
    width: pixels.size,
    height: 1,
    full_scale: 65_535,
    levels: each([1, 2, 3], [1, 64, 255], [253, 254, 255]),
    readings: List.filled_by(3, k => pixels.map(pixel => pixel[k])),
    times: times.sorted().reversed().map(time => Int(time)),
  })

  response = Response.of(panel) catch _ { return }
  expect assess(panel, response, correct(panel, response, 100)).after.size == 3
}

test "a curve that's absurdly steep still gets a grade" {
  darkest = each(1, 100, 253)
  usual = [1.0, 30_000.0, 60_000.0]
  pixels = [usual, usual, [30_000.0, 45_000.0, 60_000.0], [0.0, 10_000.0, 20_000.0]]
  panel = panel_of(4, 1, [u8(darkest), u8(darkest + 1), u8(darkest + 2)], (x, _, level) => {
    pixels[x][level.to_int_clamped(0, 255) - darkest]
  })

  expect assessed(panel, each(19, 20, 26)).grade is none
}

fn compare_with_plain(scene: Scene, cell_shift: CellShift, bits: Bits) {
  (width, height) = (Extent(scene.width), Extent(scene.height))
  expected = plain.measure(scene)
  panel = panel_in(scene)
  expect marks_of(panel.dead, width * height) == expected.is_dead
  expect (panel.mistake is none) == (plain.refusal(scene) is none)

  response = Response.of(panel) catch _ { return }
  expect panel.typical == expected.typical

  file = correct(panel, response, Layout { width, height, cell_shift, bits }.file_size())
  assessment = assess(panel, response, file)
  expect file.flatten() == expected.file(assessment.layout.cell_shift, assessment.layout.bits)
  expect assessment.before == scores_of(expected.before())
  expect assessment.after == scores_of(expected.after(file.flatten()))

  neutral_file = neutral(panel, file.flatten().size, none)
  expect assess(panel, response, neutral_file).after == assessment.before
  expect expected.after(neutral_file.flatten()) == expected.before()

  // Rounding could hide a small slip.
  stored = correction.decode(file) else panic("it's a whole file")
  Surveys { before, after } = survey_panel(panel, response, stored)
  working = width * height - panel.dead.count()
  expect before.finish(working).map(seen => (seen.blotch, seen.grain)) == expected.before()
  expect after.finish(working).map(seen => (seen.blotch, seen.grain))
    == expected.after(file.flatten())
}

fn scores_of(figures: [(F64, F64)]) -> List<Score> {
  figures.map(((blotch, grain)) => score(Unevenness { blotch, grain }))
}

type Side = Int where 1 <= it <= 70

test "every answer is the plain version's" (
  width: Side,
  height: Side,
  cell_shift: CellShift,
  bits: Bits,
  seed: u64,
) {
  compare_with_plain(any_scene(width, height, seed), cell_shift, bits)
}

test "with times too, every answer is the plain version's" (
  width: Side,
  height: Side,
  cell_shift: CellShift,
  bits: Bits,
  seed: u64,
) {
  compare_with_plain(any_scene(width, height, seed, has_times: true), cell_shift, bits)
}

test "through a dark and a flat too, every answer is the plain version's" (
  width: Side,
  height: Side,
  cell_shift: CellShift,
  has_times: Bool,
  seed: u64,
) {
  scene = through_any_camera(any_scene(width, height, seed, has_times), seed)
  compare_with_plain(scene, cell_shift, 4 + Int(seed % 5))
}

test "a tall panel and a wide one get the plain version's answers, in cells of every size" {
  set_time_limit(120s)
  (width, height) = each((19, 203), (1043, 6))
  for shift in 0..=6 {
    compare_with_plain(any_scene(width, height, u64(shift + width)), shift, 4 + shift % 5)
  }
}

test "a capture that's written over during a run stops the fit and the grading"
    with Fs, Disk, FileInfo, FileControl = FakeDisk.new() {
  scene = scene_of(8, 8, levels, cloudy)
  panel = Panel.of(List.filled_by(levels.size, k => {
    level = levels[k]
    io.save("capture{level}", pgm.encode(image_in(scene, scene.readings[k])))
    Capture { shot: Shot { level }, raster: Raster.open("{level}", "capture{level}") }
  }))

  response = Response.of(panel)
  file = correct(panel, response, 1000)
  _ = tasks.sleep(1s)
  io.open_to_write("capture{each(levels)}").write_at(20, [1, 2])
  expect correct(panel, response, 1000) fails io.Error { reason: :changed, .. }
  expect assess(panel, response, file) fails io.Error { reason: :changed, .. }
}

test "a dark or a flat that's written over during a run stops the fit and the grading"
    with Fs, Disk, FileInfo, FileControl = FakeDisk.new() {
  scene = scene_of(8, 8, levels, cloudy)
  for (name, reading) in [("dark", 1), ("flat", 900)] {
    io.save("./{name}", pgm.encode(image_in(scene, [u16(reading); 64])))
  }

  panel = Panel.of(
    captures_in(scene),
    dark: Raster.open("dark", "dark"),
    flat: Raster.open("flat", "flat"),
  )

  response = Response.of(panel)
  file = correct(panel, response, 1000)
  _ = tasks.sleep(1s)

  // Either way, this leaves the flat with nothing to divide by.
  (name, byte) = each(("dark", u8(9)), ("flat", u8(0)))
  io.open_to_write("./{name}").write_at(21, [byte; 2])
  expect correct(panel, response, 1000) fails io.Error { reason: :changed, .. }
  expect assess(panel, response, file) fails io.Error { reason: :changed, .. }
}

test "a small blotch beside weak pixels gets the plain version's answers" {
  // One is in a corner, and one is in the blotch.
  weak = [(0, 0), (43, 31), (70, 48)]
  scene = scene_of(120, 80, levels, (x, y, level) => {
    if weak.has((x, y)) and level < 50.0 { return 0.0 }
    cloudy(x, y, if 40 <= x < 48 and 28 <= y < 36 { 0.8 * level } else { level })
  })

  compare_with_plain(scene, each(0, 1), 4)
}
