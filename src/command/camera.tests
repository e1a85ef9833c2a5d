// Calibrating the camera with exposure times, a dark and a flat.

import random
import server/scenarios { CommandResult }
import /src/captures { Level, Time }
import /src/panels { any_scene, capture_at, scene_of, square_law }
import /src/plain { Scene }
import /src/plain_panel
import ./reports { even_report }
import ./scenes { Side, doubtful_scene, even_scene, timed_scene }
import ./station { at_station, correct_scene, input_error_of, refusal_of }

// The scene's readings are even numbers up to 16,384, or else 40,000 and clipped. So each camera's
// rounding can be undone, and it clips the same ones. Most of its flat is at the median.
fn through_exact_camera(take scene: Scene, edit rng: random.Rng) -> Scene {
  size = scene.width * scene.height
  (median, dark) = (2 * (1 + rng.below(10_000)), List.filled_by(size, _ => rng.below(5000)))
  flat = List.filled_by(size, i => {
    is_clipped = scene.readings.any(readings => readings[i] == 40_000)
    if i % 3 == 1 and not is_clipped {
      median / 2
    } else if i % 3 == 2 {
      median + rng.below(median / 2)
    } else {
      median
    }
  })

  for edit readings in scene.readings {
    for i, edit reading in readings {
      reading = u16(dark[i]) + plain.rounded(reading * flat[i], median)
    }
  }

  scene.dark = dark.map(black => u16(black))
  scene.flat = List.filled_by(size, i => u16(dark[i] + flat[i]))
  scene
}

// An even 48 by 32 panel, through a lens that loses 15% in the corners.
fn through_lens(x: Int, y: Int, level: F64) -> F64 {
  share = 1.0 - 0.075 * ((F64(x) / 23.5 - 1.0).powi(2) + (F64(y) / 15.5 - 1.0).powi(2))
  share * square_law(level)
}

// How far the worst pixel of an even 48 by 32 panel is off at level 64, with this file in it.
fn worst_pixel_error(saved: List<u8>?) -> F64 {
  file = saved else panic("it was saved")
  var worst = 0.0
  for i in 0..48 * 32 {
    driven = plain_panel.stored_drive(file, i % 48, i / 48, 64)
    worst = max(worst, (square_law(driven / 64.0) - 1.0).abs())
  }

  worst
}

test "with times, the typical reading is reported as it is" with scenarios {
  at_station(() => {
    expect correct_scene(
      Scene { ..timed_scene(4), readings: [[95; 16], [97; 16], [96; 16]] },
      "-b 100",
    ).result == CommandResult { stdout: even_report([95, 97, 96]) }
  })
}

// With one exposure, the typical pixel reads 1 at level 4, and 5 at level 8.
test "a 12-bit camera passes a good panel's dark levels, given time for each" with scenarios {
  levels: List<Level> = [4, 8, 16, 64, 192]
  (times, ending) = each(([1, 1, 1, 1, 1], "reject\n"), ([2304, 576, 144, 9, 1], "A\n"))
  var scene = scene_of(48, 32, levels, (x, y, level) => {
    (gain, time) = (1.0 + 0.04 * (F64(x) / 7.0).sin(), times[capture_at(levels, level)])
    3000.0 * F64(time) * square_law((gain * level + 0.25 * (F64(y) / 5.0).cos()) / 192.0)
  })

  (scene.full_scale, scene.times) = (4095, times.list())
  at_station(() => {
    expect correct_scene(scene, "-b 4K").result.stdout.ends_with("grade       {ending}")
  })
}

test "a dark and a flat take the camera's faults out of an even panel" with scenarios {
  scene = Scene {
    width: 4,
    height: 4,
    full_scale: 127,
    levels: [16, 64, 192],
    dark: [4, 4, 4, 4, 4, 9, 4, 4, 4, 4, 4, 4, 4, 4, 4, 4],
    flat: [68, 84, 84, 44, 84, 89, 84, 84, 104, 104, 104, 104, 104, 104, 104, 104],
    readings: [
      [10, 12, 12, 8, 12, 17, 12, 12, 14, 14, 14, 14, 14, 14, 14, 14],
      [36, 44, 44, 24, 44, 49, 44, 44, 54, 54, 54, 54, 54, 54, 54, 54],
      [81, 100, 100, 52, 100, 105, 100, 100, 124, 124, 124, 124, 124, 124, 124, 124],
    ],
  }

  at_station(() => {
    expect correct_scene(scene, "-b 100").result
      == CommandResult { stdout: even_report([8, 40, 96]) }
  })
}

test "a lens that loses 15% in the corners isn't burned into an even panel" with scenarios {
  scene = scene_of(48, 32, [32, 64, 192], through_lens)
  flat = scene_of(48, 32, [200], through_lens).readings[0]
  at_station(() => {
    expect worst_pixel_error(correct_scene(scene, "-b 4096").saved) > 0.1
    expect worst_pixel_error(correct_scene(Scene { ..scene, flat }, "-b 4096").saved) < 0.002
  })
}

// The first pixel is calibrated to 160, and the clipped one to 61.
test "--clip applies to the camera's own values" with scenarios {
  var flat = List.filled(16, u16(70))
  (flat[0], flat[6]) = (40, 98)
  var scene = Scene {
    ..even_scene(4, [(16, 18), (64, 42), (192, 90)]),
    clip: 100,
    dark: List.filled(16, u16(10)),
    flat,
  }

  scene.readings[2][6..8].copy_from([100, 99])
  at_station(() => {
    result = refusal_of(scene, "-b 1")
    expect result.stdout == "panel       4 x 4\ndead        1 at (2, 1)\n"
    expect result.stderr.contains("budget")
  })
}

test "a refused dark or flat is named, with its first faulty pixel" with scenarios {
  var flat = List.filled(16, u16(104))
  (flat[1], flat[6]) = (30, 29)
  dark = List.filled(16, u16(4))
  even = Scene { ..even_scene(4, [(16, 12), (64, 36), (192, 100)]), dark, flat }
  (scene, message) = each(
    (even, "--flat is at most a quarter of its median at (2, 1)"),
    (Scene { ..even, clip: 104 }, "--flat is clipped at (0, 0)"),
    (Scene { ..even, dark: dark[..13] + [127, 127, 4] }, "--dark is clipped at (1, 3)"),
  )

  at_station(() => {
    expect input_error_of(scene, "-b 100") == "demura: {message}\n"
  })
}

test "equal times, a dark of zeros and an even flat change nothing" (
  width: Side,
  height: Side,
  seed: u64,
  time: Time,
) with scenarios {
  at_station(() => {
    var rng = random.new(seed)
    for scene in [any_scene(width, height, seed), Scene { ..doubtful_scene(seed), times: none }] {
      (size, clip) = (scene.width * scene.height, scene.clip else scene.full_scale)
      var same = copy scene
      if rng.chance(0.7) { same.times = scene.levels.map(_ => Int(time)) }
      if rng.chance(0.7) { same.dark = List.filled(size, u16(0)) }
      if rng.chance(0.7) and clip > 1 {
        same.flat = List.filled(size, u16(1 + rng.below(clip - 1)))
      }

      budget = 19 + rng.below(2 * size)
      expect correct_scene(same, "-b {budget}") == correct_scene(scene, "-b {budget}")
    }
  })
}

test "the report and the file are the same through any dark and flat" (
  width: Side,
  height: Side,
  seed: u64,
  has_times: Bool,
) with scenarios {
  var rng = random.new(seed), scene = any_scene(width, height + 2, seed, has_times)
  (clip, full_scale) = (scene.clip else scene.full_scale, Int(scene.full_scale))
  for edit readings in scene.readings {
    for edit reading in readings {
      reading = if reading >= clip { 40_000 } else { u16(Int(reading) * 8192 / full_scale * 2) }
    }
  }

  (scene.full_scale, scene.clip) = (65_535, 40_000)
  budget = 19 + rng.below(2 * scene.width * scene.height)
  at_station(() => {
    expect correct_scene(through_exact_camera(scene, edit rng), "-b {budget}")
      == correct_scene(scene, "-b {budget}")
  })
}
