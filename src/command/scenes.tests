// Made-up panels that several files of the command's tests share.

import random
import /src/panels { capture_at, scene_of, square_law }
import /src/plain { Scene }
import /src/sample

pub type Side = Int where 1 <= it <= 20

// At a gamma of 2.2, these make the sample's five levels read about the same.
pub const sample_times: List<Int> = [18_936, 5151, 1121, 244, 100]

// What a good pixel reads, at a gamma of 2.2.
pub fn gamma_law(level: F64) -> F64 { 48_000.0 * (level / 192.0).pow(2.2) }

pub fn is_in_patch(x: Int, y: Int) -> Bool { 16 <= x < 32 and 16 <= y < 32 }

// Each capture has a level, and what every pixel reads in it. The most that one can read is 127.
pub fn even_scene(width: Int, captures: [(u8, u16)]) -> Scene {
  Scene {
    width,
    height: 4,
    full_scale: 127,
    levels: captures.map(capture => capture.0),
    readings: captures.map(capture => List.filled(4 * width, capture.1)),
  }
}

pub fn good_scene() -> Scene { even_scene(4, [(16, 8), (64, 32), (192, 96)]) }

// Each capture is exposed for long enough to read 96.
pub fn timed_scene(width: Int) -> Scene {
  Scene { ..even_scene(width, [(16, 96), (64, 96), (192, 96)]), times: [1200, 300, 100] }
}

// A 16 by 8 panel, whose captures are given out of order.
pub fn small_scene(reading: fn(Int, Int, F64) -> F64) -> Scene {
  scene_of(16, 8, [20, 180, 60], reading)
}

// The left quarter is 2 levels too bright, and one pixel is stuck.
pub fn blotchy_scene() -> Scene {
  small_scene((x, y, level) => {
    if (x, y) == (13, 2) { return 30_000.0 }
    square_law(if x < 4 { level + 2.0 } else { level })
  })
}

// A small sample panel, with what the camera makes of each of its readings.
pub fn sample_scene(camera: fn(F64) -> F64) -> Scene {
  images = sample.levels.map(level => sample.capture(60, 40, level))
  scene_of(60, 40, sample.levels, (x, y, level) => {
    camera(F64(images[capture_at(sample.levels, level)].readings[y * 60 + x]))
  })
}

// Makes up captures that are often near a limit. A capture may be as bright as the one before, to
// within one reading, and about 10 pixels may be clipped in some captures, with or without being
// stuck on. The camera may clip below the most that the images can hold, and the times may differ.
pub fn doubtful_scene(seed: u64) -> Scene {
  var rng = random.new(seed), reading = 30
  levels: List<u8> = [16, 32, 64, 128, 192]
  var scene = even_scene(8, levels[rng.below(3)..].map(level => {
    reading += [-5, 0, 0, 20, 20, 20, 20, 20][rng.below(8)]
    (level, u16(min(reading, 120)))
  }))

  (stuck, clipped) = ([0, 0, 0, 1, 12, 16, 17][rng.below(7)], [0, 0, 10, 11][rng.below(4)])
  if rng.chance(0.6) { scene.clip = [u16(1), 90, 123, 123, 124, 127][rng.below(6)] }
  for edit readings in scene.readings {
    readings[..stuck].fill([u16(123), 127][rng.below(2)])
    readings[31] += u16(rng.below(2))
  }

  for k, edit readings in scene.readings {
    if rng.chance(if k == scene.levels.size - 1 { 0.8 } else { 0.3 }) {
      readings[stuck..stuck + clipped].fill([u16(123), 127][rng.below(2)])
    }
  }

  if rng.chance(0.5) {
    scene.times = scene.levels.map(_ => [3, 3, 3, 4, 5][rng.below(5)])
  }

  scene
}
