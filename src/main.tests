// These tests run the real main on a simulated machine.

import random
import server/scenarios { CommandResult, check_all_or_nothing, check_concurrent, run_command }
import ./captures { Level, Time }
import ./correction
import ./grade { Pass }
import ./layout
import ./panels { any_scene, capture_at, scene_of, square_law, through_any_camera }
import ./plain { Scene }
import ./plain_panel
import ./command/reports { even_report, first_dead }
import ./command/scenes {
  Side, blotchy_scene, doubtful_scene, even_scene, gamma_law, good_scene, is_in_patch, small_scene,
  timed_scene,
}
import ./command/station {
  Outcome, at_station, command_for, correct_scene, input_error_of, is_saved_for, refusal_of,
  write_old_file,
}

test "a panel is corrected and graded" with scenarios {
  at_station(() => {
    Outcome { result, saved } = correct_scene(blotchy_scene(), "--budget 1K", has_old_file: false)
    expect result == CommandResult {
      stdout: """
        panel       16 x 8
        dead        1 at (13, 2)
        correction  1 x 1 cells, 8-bit gains and offsets
        memory      274 of 1,024 bytes

        level  typical   blotch before -> after    grain before -> after
           20      400         10.50% ->  0.00%         10.54% ->  0.00%
           60     3600          3.39% ->  0.00%          3.40% ->  0.00%
          180    32400          1.12% ->  0.00%          1.12% ->  0.00%

        grade       B

        """,
    }

    expect saved?.size == 274
  })
}

// No layout evens this out, so each figure differs from the others.
fn speckled(x: Int, y: Int, level: F64) -> F64 {
  square_law(level * (1.0 + 0.002 * F64(x) + 0.02 * F64(x * x + 3 * y).sin()))
}

fn percent(fraction: F64) -> Text { "{((fraction * 10_000.0).round() / 100.0).to_fixed(2)}%" }

test "the printed layout and figures are those of the file that was saved" with scenarios {
  (budget, cells, size) = each(
    (200, "1 x 1 cells, 5-bit", 178),
    (40, "4 x 4 cells, 8-bit", 34),
    (19, "16 x 16 cells, 4-bit", 19),
  )

  scene = scene_of(16, 8, [20, 60, 180], speckled)
  measured = plain.measure(scene)
  at_station(() => {
    outcome = correct_scene(small_scene(speckled), "-b {budget}")
    lines = outcome.result.stdout.lines()
    saved = outcome.saved else panic("it was saved")
    expect lines[2] == "correction  {cells} gains and offsets"
    expect lines[3] == "memory      {size} of {budget} bytes" and saved.size == size

    (before, after) = (measured.before(), measured.after(saved))
    for k, level in scene.levels {
      blotch = "{percent(before[k].0)} -> {percent(after[k].0)}"
      grain = "{percent(before[k].1)} -> {percent(after[k].1)}"
      expect lines[6 + k].words().list().join(" ")
        == "{level} {measured.typical[k]} {blotch} {grain}"
    }
  })
}

test "a rejected panel exits with 1, and its correction is still saved" with scenarios {
  at_station(() => {
    Outcome { result, saved } = correct_scene(blotchy_scene(), "-b 19")
    expect result.exit_code == 1 and result.stdout.ends_with("grade       reject\n")
    expect saved?.size == 19
  })
}

test "whatever fails, the saved correction is the old one or the new one" with scenarios {
  at_station(() => {
    write_old_file()
    check_all_or_nothing(command_for(blotchy_scene(), "-b 1K"))
  })
}

test "two runs that save to one file act as if one ran after the other" with scenarios {
  at_station(
    () => check_concurrent(
      command_for(blotchy_scene(), "-b 1K"),
      command_for(blotchy_scene(), "-b 100"),
    )
  )
}

test "the sample panel passes once it's corrected" with scenarios {
  at_station(() => {
    expect run_command("sample --width 60 --height 30 -o demo") == CommandResult {}
    captures = sample.levels.map(level => "-l {level} demo/{level}.pgm").join(" ")
    report_text = run_command("correct {captures} -b 4K -o out").stdout
    expect report_text.contains("2 at (15, 10) (40, 15)\n") and report_text.ends_with(" B\n")
  })
}

test "a budget is in bytes, K or M, and nothing else" {
  expect ["0", "500000", "64K", "2M"].map(text => Budget.read(text)?.bytes)
    == [0, 500_000, 65_536, 2_097_152]
  expect Budget.read(each("2Mb", "2MB", "2m", "1.5M", "-5", "", "M", "9999999999999999M")) is none
}

test "with times, the typical reading is reported as it is" with scenarios {
  at_station(() => {
    expect correct_scene(
      Scene { ..timed_scene(4), readings: [[95; 16], [97; 16], [96; 16]] },
      "-b 100",
    ).result == CommandResult { stdout: even_report([95, 97, 96]) }
  })
}

// With one exposure, the typical pixel reads 1 at level 4, and 5 at level 8.
test "a 12-bit camera passes a good panel's dark levels, given time for each" with scenarios {
  levels: List<Level> = [4, 8, 16, 64, 192]
  (times, ending) = each(([1, 1, 1, 1, 1], "reject\n"), ([2304, 576, 144, 9, 1], "A\n"))
  var scene = scene_of(48, 32, levels, (x, y, level) => {
    (gain, time) = (1.0 + 0.04 * (F64(x) / 7.0).sin(), times[capture_at(levels, level)])
    3000.0 * F64(time) * square_law((gain * level + 0.25 * (F64(y) / 5.0).cos()) / 192.0)
  })

  (scene.full_scale, scene.times) = (4095, times.list())
  at_station(() => {
    expect correct_scene(scene, "-b 4K").result.stdout.ends_with("grade       {ending}")
  })
}

test "a dark and a flat take the camera's faults out of an even panel" with scenarios {
  scene = Scene {
    width: 4,
    height: 4,
    full_scale: 127,
    levels: [16, 64, 192],
    dark: [4, 4, 4, 4, 4, 9, 4, 4, 4, 4, 4, 4, 4, 4, 4, 4],
    flat: [68, 84, 84, 44, 84, 89, 84, 84, 104, 104, 104, 104, 104, 104, 104, 104],
    readings: [
      [10, 12, 12, 8, 12, 17, 12, 12, 14, 14, 14, 14, 14, 14, 14, 14],
      [36, 44, 44, 24, 44, 49, 44, 44, 54, 54, 54, 54, 54, 54, 54, 54],
      [81, 100, 100, 52, 100, 105, 100, 100, 124, 124, 124, 124, 124, 124, 124, 124],
    ],
  }

  at_station(() => {
    expect correct_scene(scene, "-b 100").result
      == CommandResult { stdout: even_report([8, 40, 96]) }
  })
}

// The first pixel is calibrated to 160, and the clipped one to 61.
test "--clip applies to the camera's own values" with scenarios {
  var flat = List.filled(16, u16(70))
  (flat[0], flat[6]) = (40, 98)
  var scene = Scene {
    ..even_scene(4, [(16, 18), (64, 42), (192, 90)]),
    clip: 100,
    dark: List.filled(16, u16(10)),
    flat,
  }

  scene.readings[2][6..8].copy_from([100, 99])
  at_station(() => {
    result = refusal_of(scene, "-b 1")
    expect result.stdout == "panel       4 x 4\ndead        1 at (2, 1)\n"
    expect result.stderr.contains("budget")
  })
}

test "a refused dark or flat is named, with its first faulty pixel" with scenarios {
  var flat = List.filled(16, u16(104))
  (flat[1], flat[6]) = (30, 29)
  dark = List.filled(16, u16(4))
  even = Scene { ..even_scene(4, [(16, 12), (64, 36), (192, 100)]), dark, flat }
  (scene, message) = each(
    (even, "--flat is at most a quarter of its median at (2, 1)"),
    (Scene { ..even, clip: 104 }, "--flat is clipped at (0, 0)"),
    (Scene { ..even, dark: dark[..13] + [127, 127, 4] }, "--dark is clipped at (1, 3)"),
  )

  at_station(() => {
    expect input_error_of(scene, "-b 100") == "demura: {message}\n"
  })
}

test "equal times, a dark of zeros and an even flat change nothing" (
  width: Side,
  height: Side,
  seed: u64,
  time: Time,
) with scenarios {
  at_station(() => {
    var rng = random.new(seed)
    for scene in [any_scene(width, height, seed), Scene { ..doubtful_scene(seed), times: none }] {
      (size, clip) = (scene.width * scene.height, scene.clip else scene.full_scale)
      var same = copy scene
      if rng.chance(0.7) { same.times = scene.levels.map(_ => Int(time)) }
      if rng.chance(0.7) { same.dark = List.filled(size, u16(0)) }
      if rng.chance(0.7) and clip > 1 {
        same.flat = List.filled(size, u16(1 + rng.below(clip - 1)))
      }

      budget = 19 + rng.below(2 * size)
      expect correct_scene(same, "-b {budget}") == correct_scene(scene, "-b {budget}")
    }
  })
}

// The scene's readings are even numbers up to 16,384, or else 40,000 and clipped. So each camera's
// rounding can be undone, and it clips the same ones. Most of its flat is at the median.
fn through_exact_camera(take scene: Scene, edit rng: random.Rng) -> Scene {
  size = scene.width * scene.height
  (median, dark) = (2 * (1 + rng.below(10_000)), List.filled_by(size, _ => rng.below(5000)))
  flat = List.filled_by(size, i => {
    is_clipped = scene.readings.any(readings => readings[i] == 40_000)
    if i % 3 == 1 and not is_clipped {
      median / 2
    } else if i % 3 == 2 {
      median + rng.below(median / 2)
    } else {
      median
    }
  })

  for edit readings in scene.readings {
    for i, edit reading in readings {
      reading = u16(dark[i]) + plain.rounded(reading * flat[i], median)
    }
  }

  scene.dark = dark.map(black => u16(black))
  scene.flat = List.filled_by(size, i => u16(dark[i] + flat[i]))
  scene
}

test "the report and the file are the same through any dark and flat" (
  width: Side,
  height: Side,
  seed: u64,
  has_times: Bool,
) with scenarios {
  var rng = random.new(seed), scene = any_scene(width, height + 2, seed, has_times)
  (clip, full_scale) = (scene.clip else scene.full_scale, Int(scene.full_scale))
  for edit readings in scene.readings {
    for edit reading in readings {
      reading = if reading >= clip { 40_000 } else { u16(Int(reading) * 8192 / full_scale * 2) }
    }
  }

  (scene.full_scale, scene.clip) = (65_535, 40_000)
  budget = 19 + rng.below(2 * scene.width * scene.height)
  at_station(() => {
    expect correct_scene(through_exact_camera(scene, edit rng), "-b {budget}")
      == correct_scene(scene, "-b {budget}")
  })
}

// An even 48 by 32 panel, through a lens that loses 15% in the corners.
fn through_lens(x: Int, y: Int, level: F64) -> F64 {
  share = 1.0 - 0.075 * ((F64(x) / 23.5 - 1.0).powi(2) + (F64(y) / 15.5 - 1.0).powi(2))
  share * square_law(level)
}

test "a lens that loses 15% in the corners isn't burned into an even panel" with scenarios {
  scene = scene_of(48, 32, [32, 64, 192], through_lens)
  flat = scene_of(48, 32, [200], through_lens).readings[0]
  at_station(() => {
    expect worst_pixel_error(correct_scene(scene, "-b 4096").saved) > 0.1
    expect worst_pixel_error(correct_scene(Scene { ..scene, flat }, "-b 4096").saved) < 0.002
  })
}

// How far the worst pixel of an even 48 by 32 panel is off at level 64, with this file in it.
fn worst_pixel_error(saved: List<u8>?) -> F64 {
  file = saved else panic("it was saved")
  var worst = 0.0
  for i in 0..48 * 32 {
    driven = plain_panel.stored_drive(file, i % 48, i / 48, 64)
    worst = max(worst, (square_law(driven / 64.0) - 1.0).abs())
  }

  worst
}

const longest_serial = "Fab2.Line_07-01234567890123456789012345678901234567890123456789z"

test "--serial stamps the file, and heads the report" with scenarios {
  at_station(() => {
    bare = correct_scene(good_scene(), "-b 100").saved else panic("it was saved")
    Outcome { result, saved } = correct_scene(good_scene(), "-b 100 --serial A7-0042")
    expect result
      == CommandResult { stdout: "serial      A7-0042\n" + even_report(memory: "60 of 100") }
    expect saved == bare + [0x53, 0x4e, 0x07, 0x41, 0x37, 0x2d, 0x30, 0x30, 0x34, 0x32]
  })
}

test "a serial number of 64 characters is kept whole" with scenarios {
  var scene = good_scene()
  for edit readings in scene.readings { readings[6] = 0 }
  expected = "serial      {longest_serial}\n"
    + even_report(dead: "1 at (2, 1)", memory: "117 of 1,024", grade: "B")

  at_station(() => {
    expect correct_scene(scene, "-b 1K --serial {longest_serial}").result
      == CommandResult { stdout: expected }
    expect is_saved_for(longest_serial) and not is_saved_for(longest_serial[..63])
  })
}

test "--serial keeps leading zeros, and works with a dark and times" with scenarios {
  scene = Scene {
    ..even_scene(4, [(16, 99), (64, 101), (192, 100)]),
    times: [1200, 300, 100],
    dark: List.filled(16, u16(4)),
  }

  at_station(() => {
    expect correct_scene(scene, "-b 200 --serial 007").result == CommandResult {
      stdout: "serial      007\n" + even_report([95, 97, 96], memory: "56 of 200"),
    }

    expect is_saved_for("007")
  })
}

test "a rejected panel's file is stamped too" with scenarios {
  var scene = even_scene(8, [(16, 8), (64, 32), (192, 96)])
  for edit readings in scene.readings { readings[..11].fill(0) }
  dead = first_dead(11, width: 8)
  expected =
    "serial      x\n" + even_report(width: 8, dead: dead, memory: "86 of 200", grade: "reject")

  at_station(() => {
    expect correct_scene(scene, "-b 200 --serial x").result
      == CommandResult { exit_code: 1, stdout: expected }
    expect is_saved_for("x")
  })
}

test "with no correction, the serial number is still shown and the old file is kept"
    with scenarios {
  (scene, budget, message) = each(
    (even_scene(4, [(16, 8), (64, 96), (192, 32)]), 100, "no brighter"),
    (good_scene(), 28, "the coarsest correction takes 29 bytes"),
    (good_scene(), 0, "the coarsest correction takes 29 bytes"),
  )

  at_station(() => {
    Outcome { result, saved } = correct_scene(scene, "-b {budget} --serial A7-0043")
    expect result.stdout == "serial      A7-0043\npanel       4 x 4\ndead        0\n"
    expect result.exit_code == 2 and result.stderr.contains(message) and saved is none
  })
}

test "a panel that's rejected with no correction doesn't stamp the last one's file" with scenarios {
  at_station(() => {
    Outcome { result, saved } =
      correct_scene(even_scene(1, [(16, 8), (64, 32), (192, 127)]), "-b 100 --serial A7")
    expect result.stdout.starts_with("serial      A7\npanel       1 x 4\n")
    expect result.stdout.contains("correction  none") and result.exit_code == 1 and saved is none
  })
}

test "a stamp that wouldn't fit makes the correction coarser" with scenarios {
  (budget, cells, size) = each(
    (60, "1 x 1 cells, 8-bit", 60),
    (59, "1 x 1 cells, 7-bit", 56),
    (50, "1 x 1 cells, 5-bit", 48),
    (29, "4 x 4 cells, 4-bit", 29),
  )

  at_station(() => {
    Outcome { result, saved } = correct_scene(good_scene(), "-b {budget} --serial A7-0042")
    expect result.stdout.contains("{cells} gains and offsets\nmemory      {size} of {budget} bytes")
    expect saved?.size == size and is_saved_for("A7-0042")
  })
}

test "any other serial number is refused before anything is printed or saved" with scenarios {
  at_station(() => {
    for serial in ["{longest_serial}z", "7".repeat(257), "A7 0042", "", " A7", "A7\n", "é", "a/b"] {
      expect input_error_of(good_scene(), "-b 1K --serial A7 --serial '{serial}'")
        .contains("--serial")
    }
  })
}

test "the last --serial counts, and may look like an option" with scenarios {
  (options, serial) = each(
    ("--serial A7 --serial b8", "b8"),
    ("--serial '' --serial b8", "b8"),
    ("--serial -A7", "-A7"),
    ("--serial=-A7", "-A7"),
    ("--serial -", "-"),
    ("--serial --", "--"),
    ("--serial -h", "-h"),
    ("--serial --help", "--help"),
  )

  at_station(() => {
    result = correct_scene(good_scene(), "-b 100 {options}").result
    expect result.stdout.starts_with("serial      {serial}\npanel ") and is_saved_for(serial)
  })
}

type SerialSize = Int where 1 <= it <= 64

test "a stamped run is the unstamped one in what's left of the budget" (
  width: Side,
  height: Side,
  seed: u64,
  has_times: Bool,
  count: SerialSize,
) with scenarios {
  var rng = random.new(seed), serial = ""
  for _ in 0..count { serial.push(longest_serial[rng.below(64)]) }
  scene = through_any_camera(any_scene(width, height, seed, has_times), seed)
  left = 17 + rng.below(2 * width * height + 4)
  budget = left + 3 + count
  at_station(() => {
    bare = correct_scene(scene, "-b {left}")
    Outcome { result, saved } = correct_scene(scene, "-b {budget} --serial {serial}")
    var lines = bare.result.stdout.split('\n').map(line => "{line}")
    if bare.saved is some(unstamped) {
      stamped = concat([unstamped, "SN", [u8(count)], serial])
      expect saved == stamped and stamped.size <= budget and is_saved_for(serial)
      expect lines[3] == "memory      {unstamped.size} of {left} bytes"
      lines[3] = "memory      {stamped.size} of {budget} bytes"
    } else {
      expect saved is none and not bare.result.stdout.contains("memory")
    }

    expect result.exit_code == bare.result.exit_code
    expect result.stdout == "serial      {serial}\n" + lines.join("\n")
  })
}

test "whatever fails, a correction is never saved with another panel's stamp" with scenarios {
  at_station(() => {
    expect correct_scene(blotchy_scene(), "-b 200 --serial A7").result.exit_code == 0
    check_all_or_nothing(command_for(blotchy_scene(), "-b 1K --serial B8"))
  })
}

test "two runs that stamp one file act as if one ran after the other" with scenarios {
  at_station(() => {
    check_concurrent(
      command_for(blotchy_scene(), "-b 1K --serial A7"),
      command_for(blotchy_scene(), "-b 100 --serial B8"),
    )
  })
}

test "a serial number heads the report on repeated captures" with scenarios {
  scene = Scene { ..timed_scene(4), readings: [[100; 16]; 3], dark: List.filled(16, u16(4)) }
  at_station(() => {
    Outcome { result, saved } = correct_scene(scene, "-b 200 --serial 007")
    expect result.stdout == "serial      007\npanel       4 x 4\ndead        0\n"
    expect result.exit_code == 2 and result.stderr.contains("repeated") and saved is none
  })
}

test "a very bright pixel is graded by how far the saved file dims it" with scenarios {
  scene = scene_of(64, 64, [16, 64, 128, 255], (x, y, level) => {
    if (x, y) == (20, 20) and level == 255.0 { 61_200.0 } else { 40.0 * level }
  })

  at_station(() => {
    Outcome { result, saved } = correct_scene(scene, "-b 600")

    // Its cell's other 15 pixels are dimmed with it.
    driven = plain_panel.stored_drive(saved else panic("it was saved"), 20, 20, 255)
    bright = 5120.0 + (61_200.0 - 5120.0) * (driven - 128.0) / 127.0
    blotch = ((bright + 15.0 * 40.0 * driven) / 10_200.0 - 16.0) / 64.0
    expect result.stdout.contains("10200          7.81% ->  {percent(blotch)} ")
    expect result.exit_code == 0 and result.stdout.ends_with("grade       C\n")
  })
}

test "a very bright pixel counts in full toward the grain" with scenarios {
  var scene = Scene {
    width: 16,
    height: 16,
    full_scale: 127,
    levels: [20, 80, 255],
    readings: [[4; 256], [16; 256], [51; 256]],
  }

  for place in 0..216 by 3 { scene.readings[2][place] = 50 }
  scene.readings[2][232] = 123
  at_station(() => {
    expect correct_scene(scene, "-b 20").result == CommandResult {
      exit_code: 1,
      stdout: """
        panel       16 x 16
        dead        0
        correction  16 x 16 cells, 8-bit gains and offsets
        memory      20 of 20 bytes

        level  typical   blotch before -> after    grain before -> after
           20        4          0.00% ->  0.00%          0.00% ->  0.00%
           80       16          0.00% ->  0.00%          0.00% ->  0.00%
          255       51          1.81% ->  1.81%          8.88% ->  8.88%

        grade       reject

        """,
    }
  })
}

// Whether the file drives every pixel of a panel at exactly its level.
fn changes_no_drive(saved: List<u8>?, scene: Scene) -> Bool {
  file = saved else panic("it was saved")
  List.filled_by(scene.width * scene.height, i => i).all(i => {
    plain_panel.stored_trim(file, i % scene.width, i / scene.width) == (16_384, 32_768)
  })
}

// It's only 2% brighter at white than at level 192, and its patch is a little dim.
fn leveling_scene() -> Scene {
  scene_of(64, 64, [16, 32, 64, 128, 192, 255], (x, y, level) => {
    min(gamma_law(level), 48_960.0) * if is_in_patch(x, y) { 0.991 } else { 1.0 }
  })
}

test "an even panel that levels off near white isn't ruined by its correction" with scenarios {
  at_station(() => {
    Outcome { result, saved } = correct_scene(leveling_scene(), "-b 1M")
    expect result.stdout.contains("1 x 1 cells, 8-bit gains and offsets\nmemory      8,210 of")
    expect result.stdout.contains("128    19672          0.90% ->  0.90% ")
    expect result.exit_code == 0 and result.stdout.ends_with("grade       A\n")
    expect changes_no_drive(saved, leveling_scene())
  })
}

test "the report on a file that changes nothing has the measured figures" with scenarios {
  var scene = even_scene(4, [(32, 20), (96, 60), (192, 120), (255, 121)])
  for place in [5, 6, 9, 10] {
    (scene.readings[2][place], scene.readings[3][place]) = (118, 119)
  }

  at_station(() => {
    expect correct_scene(scene, "-b 100").result == CommandResult {
      stdout: """
        panel       4 x 4
        dead        0
        correction  1 x 1 cells, 8-bit gains and offsets
        memory      50 of 100 bytes

        level  typical   blotch before -> after    grain before -> after
           32       20          0.00% ->  0.00%          0.00% ->  0.00%
           96       60          0.00% ->  0.00%          0.00% ->  0.00%
          192      120          0.42% ->  0.42%          0.83% ->  0.83%
          255      121          0.41% ->  0.41%          0.83% ->  0.83%

        grade       A

        """,
    }
  })
}

// Makes up a panel that's near the grades' limits uncorrected, and hard to correct. Its curve may
// flatten between any two levels, and its patch may be off by another share at each.
fn nearly_even_scene(seed: u64) -> Scene {
  var rng = random.new(seed), typical = 0.0
  var scene = Scene { width: 16, height: 12, full_scale: 65_535, levels: [], readings: [] }
  (most, dead) = ([0.011, 0.021, 0.041][rng.below(3)], [0, 0, 1, 11][rng.below(4)])
  for level in [u8(rng.between(2, 16)), 32, 64, 128, 192, 255] {
    typical = if level > 64 and rng.chance(0.3) {
      1.02 * typical
    } else {
      200.0 + 0.5 * gamma_law(F64(level))
    }

    off = most * (2.0 * rng.float() - 1.0)
    scene.levels.push(level)
    scene.readings.push(List.filled_by(16 * 12, i => {
      share = if i >= 16 * 12 - dead {
        0.0
      } else if i % 16 < 8 and i / 16 < 8 {
        1.0 + off
      } else {
        1.0
      }

      u16((share * typical).to_int_clamped(0, 65_535))
    }))
  }

  scene
}

test "no panel gets a worse grade than it earns as it was measured" (seed: u64) with scenarios {
  at_station(() => {
    for k, budget in [19, 50, 210, 1000] {
      scene = nearly_even_scene(seed +% u64(1000 * k))
      measured = plain.measure(scene)
      scores = measured.before().map(((blotch, grain)) => grade.Score {
        blotch: (blotch * 10_000.0).round().to_int_clamped(0, 10_000),
        grain: (grain * 10_000.0).round().to_int_clamped(0, 10_000),
      })

      result = correct_scene(scene, "-b {budget}").result
      if plain.refusal(scene) is some(words) {
        expect result.exit_code == 2 and result.stderr.contains(words)
        continue
      }

      given = Pass.all.first_where(pass => result.stdout.ends_with("grade       {pass.title}\n"))
      expect result.exit_code == if given is none { 1 } else { 0 }
      expect not grade.is_better(
        grade.grade(scores, measured.is_dead.count(is_dead => is_dead)),
        than: given,
      )
    }
  })
}

test "a file that changes nothing is stamped, in the layout that the correction had"
    with scenarios {
  at_station(() => {
    Outcome { result, saved } = correct_scene(leveling_scene(), "-b 8210 --serial A7")
    expect result.stdout.contains("1 x 1 cells, 7-bit gains and offsets\nmemory      7,191 of")
    expect result.exit_code == 0
      and is_saved_for("A7")
      and changes_no_drive(saved, leveling_scene())
  })
}

test "the correction is kept if doing nothing grades no better, whatever the dead count"
    with scenarios {
  // The second patch is only a little dim, so it earns an A either way.
  (scene, is_neutral) = each(
    (leveling_scene(), true),
    (
      scene_of(
        64,
        64,
        sample.levels,
        (x, y, level) => gamma_law(level) * if is_in_patch(x, y) { 0.995 } else { 1.0 },
      ),
      false,
    ),
  )

  var with_dead = copy scene
  dead = each(0, 11)
  for edit readings in with_dead.readings { readings[..dead].fill(0) }
  at_station(() => {
    Outcome { result, saved } = correct_scene(with_dead, "-b 1M")
    expect result.stdout.ends_with(if dead == 0 { " A\n" } else { " reject\n" })
    expect changes_no_drive(saved, scene) == is_neutral
  })
}

test "whatever fails, a correction that does harm never replaces the old file" with scenarios {
  scene = small_scene((x, _, level) => {
    min(square_law(level), 3700.0) * if x < 6 { 0.991 } else { 1.0 }
  })

  neutral = correction.neutral(layout.Layout { width: 16, height: 8, cell_shift: 0, bits: 8 })
  at_station(() => {
    Outcome { result, saved } = correct_scene(scene, "-b 1K", has_old_file: false)
    expect result.exit_code == 0 and saved == neutral.flatten()
    write_old_file()
    check_all_or_nothing(command_for(scene, "-b 1K"))
  })
}
