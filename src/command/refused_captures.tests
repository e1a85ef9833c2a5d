// Mistakes with the camera, which call for new captures.

import random
import server/scenarios { CommandResult }
import /src/panels { any_scene, capture_at, scene_of, through_any_camera }
import /src/plain { Scene }
import /src/sample
import ./reports { even_report, first_dead }
import ./scenes {
  Side, doubtful_scene, even_scene, gamma_law, is_in_patch, sample_times, sample_scene, small_scene,
  timed_scene,
}
import ./station { Outcome, at_station, correct_scene, refusal_of }

// Calibrating moves readings across the clip, in both directions.
fn with_dark_and_flat(scene: Scene, seed: u64) -> Scene {
  var rng = random.new(seed)
  Scene {
    ..scene,
    clip: scene.clip.map(clip => max(clip, 90)),
    dark: List.filled_by(32, _ => u16(rng.below(10))),
    flat: List.filled_by(32, _ => u16(rng.between(40, 89))),
  }
}

test "a mistake with the camera asks for new captures, and doesn't reject the panel"
    with scenarios {
  good = sample_scene(reading => reading)
  var swapped = copy good, repeated = copy good
  swapped.readings.swap(0, 4)
  repeated.readings[0] = good.readings[4]
  (scene, message) = each(
    (sample_scene(reading => 1.3 * reading), "overexposed"),
    (swapped, "no brighter at level 32 than at 16"),
    (repeated, "no brighter at level 32 than at 16"),
  )

  at_station(() => {
    expect correct_scene(good, "-b 4M").result.stdout.ends_with("grade       B\n")
    expect refusal_of(scene, "-b 4M").stderr.contains(message)
  })
}

test "captures are refused if and only if the rules say so, whatever the budget" (seed: u64)
    with scenarios {
  at_station(() => {
    for k, budget in ["1", "19", "1K", "1K", "1K"] {
      var scene = doubtful_scene(seed +% u64(1000 * k))
      if k == 4 { scene = with_dark_and_flat(scene, seed) }
      Outcome { result, saved } = correct_scene(scene, "-b {budget}")
      dead = plain.dead_pixels(scene).count(is_dead => is_dead)
      lines = result.stdout.lines()
      expect lines[0] == "panel       8 x 4" and lines[1].words().get(1) == "{dead}"
      if plain.refusal(scene) is some(words) {
        expect result.exit_code == 2 and result.stderr.contains(words)
        expect lines.size == 2 and saved is none
      } else {
        expect not result.stderr.contains("new captures")
      }
    }
  })
}

// Overexposed captures.

test "a 12-bit camera that clips in a 16-bit file doesn't get a grade" with scenarios {
  at_station(() => {
    scene = sample_scene(reading => min(reading * 1.3 / 16.0, 4095.0))
    expect refusal_of(scene, "-b 4M --clip 4095").stderr.contains("overexposed")
  })
}

test "ten overexposed pixels and a stuck one are dead, and eleven are refused" with scenarios {
  dead = "11 at (0, 0) (1, 0) (2, 0) (3, 0) (4, 0) (5, 0) (6, 0) (7, 0) (0, 1) (1, 1) and 1 more"
  even = Scene { ..even_scene(8, [(16, 8), (64, 32), (192, 96)]), clip: 100 }
  var with_stuck = copy even, overexposed = copy even
  for x in 0..10 { with_stuck.readings[2][x] = u16(100 + x % 2) }
  for edit readings in with_stuck.readings { readings[31] = 100 }
  overexposed.readings[2][..11].fill(100)

  at_station(() => {
    expect correct_scene(with_stuck, "-b 100").result == CommandResult {
      exit_code: 1,
      stdout: even_report(width: 8, dead: dead, memory: "82 of 100", grade: "reject"),
    }

    result = refusal_of(overexposed, "-b 100")
    expect result.stdout == "panel       8 x 4\ndead        {dead}\n"
    expect result.stderr.contains("overexposed")
  })
}

test "the lowest overexposed level is named, and only a pixel clipped in all is stuck on"
    with scenarios {
  (captures, level) = each(([1, 1], 64), ([1, 2], 64), ([0, 2], 16))
  var scene = even_scene(8, [(16, 8), (64, 32), (192, 96)])
  for capture in captures { scene.readings[capture][..11].fill(127) }
  at_station(() => {
    result = refusal_of(scene, "-b 100")
    expect result.stderr
      == "demura: level {level} is overexposed: 11 pixels are clipped in it and aren't stuck on, so take new captures\n"
  })
}

test "with times, any capture can be overexposed or no brighter" with scenarios {
  var in_gray = timed_scene(8), in_all = timed_scene(8)
  in_gray.readings[1][..11].fill(127)
  for edit readings in in_all.readings { readings[..17].fill(127) }
  slow = Scene { ..even_scene(4, [(16, 8), (64, 40), (192, 120)]), times: [100, 100, 300] }
  (scene, dead, message) = each(
    (in_gray, first_dead(11, width: 8), "level 64 is overexposed"),
    (in_all, first_dead(17, width: 8), "level 16 is overexposed: most of its pixels are clipped"),
    (slow, "0", "no brighter at level 192 than at 64"),
  )

  at_station(() => {
    result = refusal_of(scene, "-b 100")
    expect result.stdout == "panel       {scene.width} x 4\ndead        {dead}\n"
    expect result.stderr.contains(message)
  })
}

// Captures that are no brighter.

test "swapped captures name the lowest pair of levels that's out of order" with scenarios {
  at_station(() => {
    result = refusal_of(even_scene(4, [(16, 96), (64, 32), (192, 8)]), "-b 100")
    expect result.stdout == "panel       4 x 4\ndead        {first_dead(16, width: 4)}\n"
    expect result.stderr
      == "demura: the panel is no brighter at level 64 than at 16, so take new captures\n"
  })
}

test "a panel that never lights is counted, and refused as a capped lens would be" with scenarios {
  scene = small_scene((_, _, _) => 3.0)
  at_station(() => {
    Outcome { result, saved } = correct_scene(scene, "-b 1K", has_old_file: false)
    expect result == CommandResult {
      exit_code: 2,
      stdout: "panel       16 x 8\ndead        {first_dead(128, width: 16)}\n",
      stderr: "demura: the panel is no brighter at level 60 than at 20, so take new captures\n",
    }

    expect saved is none
  })
}

// Underexposed captures.

test "a panel that never lights is underexposed, though times make it seem to brighten"
    with scenarios {
  (black, noise) = each((65.0, 0.0), (64.0, 2.0))
  var rng = random.new(1), scene = scene_of(64, 64, sample.levels, (_, _, _) => black)
  for edit readings in scene.readings {
    for edit reading in readings {
      reading = u16((black + noise * rng.normal()).round().to_int_clamped(0, 65_535))
    }
  }

  (scene.times, scene.dark) = (sample_times, List.filled(64 * 64, u16(64)))
  at_station(() => {
    message = refusal_of(scene, "-b 1M").stderr
    expect message.contains("level 192 is underexposed") and message.contains("--clip")
  })
}

test "the highest capture needs a mean of a thirty-second of the clip, with or without times"
    with scenarios {
  dark = List.filled(16, u16(4))
  unlit = Scene { ..even_scene(4, [(16, 5), (64, 5), (192, 5)]), times: [1200, 300, 100], dark }
  just_lit = Scene { ..unlit, clip: 96, readings: [[9; 16], [8; 16], [7; 16]] }
  var one_short = copy just_lit
  one_short.readings[2][15] = 6

  noise: List<List<u16>> = [
    [4, 3, 5, 4, 2, 4, 4, 3],
    [3, 6, 4, 4, 5, 2, 4, 4],
    [6, 4, 3, 5, 4, 4, 5, 2],
  ]
  capped = Scene {
    ..unlit,
    width: 8,
    readings: noise.map(row => row.repeat(4)),
    times: none,
    dark: dark + dark,
  }

  at_station(() => {
    expect correct_scene(just_lit, "-b 100").result
      == CommandResult { stdout: even_report([5, 4, 3]) }
    for (scene, dead) in [(unlit, "0"), (one_short, "0"), (capped, first_dead(32, width: 8))] {
      result = refusal_of(scene, "-b 100")
      expect result.stdout == "panel       {scene.width} x 4\ndead        {dead}\n"
      expect result.stderr.contains("underexposed")
    }
  })
}

// Whatever is left after the dark is the camera's own black and noise, and at most 2% of its range.
test "captures with no light in them never get a grade, whatever the times" (
  width: Side,
  height: Side,
  seed: u64,
  has_times: Bool,
) with scenarios {
  var rng = random.new(seed), scene = any_scene(width, height, seed, has_times)
  room = Int(scene.clip else scene.full_scale)
  dark = List.filled_by(width * height, _ => u16(rng.below(room / 10)))
  (black, noise) = (rng.between(0, room / 100), rng.between(0, room / 100))
  for edit readings in scene.readings {
    readings = dark.map(start => u16(start + black + rng.between(0, noise)))
  }

  scene.dark = dark
  at_station(() => {
    expect refusal_of(scene, "-b {each(1, 1000)}").stderr.contains("new captures")
  })
}

// Repeated captures.

test "with times, a file that's given twice is refused" with scenarios {
  var scene = scene_of(64, 64, sample.levels, (x, y, level) => {
    time = sample_times[capture_at(sample.levels, level)]
    gamma_law(if is_in_patch(x, y) { level + 1.0 } else { level }) * F64(time) / 125.0
  })

  scene.times = sample_times
  at_station(() => {
    expect correct_scene(scene, "-b 1M").result.stdout.ends_with("grade       A\n")
    scene.readings[0] = scene.readings[1]
    expect refusal_of(scene, "-b 1M").stderr.contains("levels 16 and 32 are repeated")
  })
}

test "repeated captures needn't be neighbors, and the lowest two are named" with scenarios {
  var apart = Scene { ..timed_scene(4), readings: [[100; 16], [98; 16], [100; 16]] }
  for place in [5, 6, 9, 10] {
    (apart.readings[0][place], apart.readings[2][place]) = (104, 104)
  }

  // The inner pair is the first to be complete, but the outer one has the lowest level.
  nested = Scene {
    ..even_scene(4, [(16, 90), (32, 96), (64, 96), (128, 90), (192, 90)]),
    times: sample_times,
  }

  (scene, pair) = each((apart, "16 and 192"), (nested, "16 and 128"), (timed_scene(4), "16 and 64"))
  at_station(() => {
    result = refusal_of(scene, "-b 100")
    expect result.stdout == "panel       4 x 4\ndead        0\n"
    expect result.stderr.contains("levels {pair} are repeated")
  })
}

test "a file that's given for any two levels never gets a grade, whatever the times" (
  width: Side,
  height: Side,
  seed: u64,
  has_times: Bool,
) with scenarios {
  var rng = random.new(seed), scene = any_scene(width, height, seed, has_times)
  count = scene.levels.size
  from = rng.below(count)
  scene.readings[(from + 1 + rng.below(count - 1)) % count] = scene.readings[from]

  // Times that fall steeply make any captures seem to brighten.
  if rng.chance(0.5) {
    scene.times = List.filled_by(count, k => 20.pow(count - 1 - k))
  }

  if rng.chance(0.5) { scene = through_any_camera(scene, seed) }
  at_station(() => {
    expect refusal_of(scene, "-b {each(1, 1000)}").stderr.contains("new captures")
  })
}
