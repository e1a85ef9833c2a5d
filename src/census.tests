import random
import ./panel { Panel }
import ./panels { any_scene, capture_of, marks_of, panel_in, through_any_camera }
import ./pgm { Image }
import ./plain { Scene }

// Each pair is a pixel's darkest and brightest reading, from a camera that clips at 4,095. It's
// halfway between them in the middle capture.
fn dead_among(pixels: [(u16, u16)]) -> List<Bool> {
  darkest = Image {
    width: pixels.size,
    height: 1,
    full_scale: 4095,
    readings: pixels.map(p => p.0),
  }

  panel = Panel.of([
    capture_of(16, darkest),
    capture_of(40, Image { ..darkest, readings: pixels.map(p => (p.0 + p.1) / 2) }),
    capture_of(64, Image { ..darkest, readings: pixels.map(p => p.1) }),
  ])

  marks_of(panel.dead, pixels.size)
}

const working: (u16, u16) = (100, 2100)

test "dark, stuck, reversed and clipped pixels are dead" {
  odd = each((0, 0), (2100, 2100), (900, 905), (2100, 100), (100, 4095), (4095, 4095))
  expect dead_among([working, working, (u16(odd.0), u16(odd.1)), working])
    == [false, false, true, false]
}

test "a pixel has to gain more than a quarter of the usual brightness" {
  expect dead_among([working, working, (100, 600), (100, 601), (100, 4094), working])
    == [false, false, true, false, false, false]
}

test "dead pixels are found when they're nearly all of the panel, and the camera is noisy" {
  noise = List.filled_by(99, i => (u16(i % 3), u16(i % 7)))
  expect dead_among(noise + [working]) == List.filled(99, true) + [false]
}

test "a panel that never lights is all dead" {
  expect dead_among([(0, 0), (3, 3), (5, 2)]) == [true, true, true]
}

type Darkest = Int where 1 <= it <= 253

// The levels are on both sides of each limit. The readings are few, so many rises are at theirs.
test "a pixel is dead if it's dark in any capture that counts, and is listed once" (
  darkest: Darkest,
  seed: u64,
) {
  var rng = random.new(seed)
  var levels: List<u8> = [u8(darkest), u8(darkest + 1), u8(rng.between(darkest + 2, 255))]
  for level in [63, 64, 2 * darkest - 1, 2 * darkest, 255] {
    if darkest < level <= 255 and rng.chance(0.7) { levels.push_unique(u8(level)) }
  }

  levels.sort()
  readings = List.filled_by(levels.size, k => List.filled_by(35 * 6, _ => {
    u16(if k == 0 or rng.chance(0.1) { rng.below(4 + 2 * k) } else { 8 * k + rng.below(8) })
  }))

  var scene = Scene { width: 35, height: 6, full_scale: 255, levels, readings }
  expect marks_of(panel_in(scene).dead, 35 * 6) == plain.dead_pixels(scene)

  scene.times = levels.map(_ => [1, 2, 3, 4, 12, 10_000_000][rng.below(6)])
  expect marks_of(panel_in(scene).dead, 35 * 6) == plain.dead_pixels(scene)
}

type Side = Int where 1 <= it <= 70

fn window_of(ends: (u16, u16)) -> Window {
  Window { low: min(ends.0, ends.1), high: max(ends.0, ends.1) }
}

test "no guess changes the answers" (
  width: Side,
  height: Side,
  seed: u64,
  has_times: Bool,
  is_calibrated: Bool,
  rise: (u16, u16),
  median: (u16, u16),
) {
  var scene = any_scene(width, height, seed, has_times)
  if is_calibrated { scene = through_any_camera(scene, seed) }
  expected = plain.measure(scene)
  panel = panel_in(scene)
  captures = panel.captures
  good = guess(captures)
  bad = Guess {
    usual_rises: scene.levels.map(_ => window_of(rise)),
    medians: scene.levels.map(_ => window_of(median)),
  }

  for guessed in [
    good,
    bad,
    Guess { ..good, usual_rises: bad.usual_rises },
    Guess { ..good, medians: bad.medians },
  ] {
    Census { dead: found, medians, .. } = count(captures, guessed)
    expect marks_of(found, width * height) == expected.is_dead and medians == expected.typical
  }
}

// The usual rise is 2,000 by the narrowest of margins, and the last two pixels are at its limit.
test "a guess that's only just wrong is noticed, for gray or for the brightest" {
  close = Image {
    width: 6,
    height: 1,
    full_scale: 4095,
    readings: [2000, 2000, 2499, 2502, 500, 501],
  }

  even = Image { ..close, readings: [1000; 6] }
  (capture, gray, brightest) = each((1, close, even), (2, even, close))
  captures = Captures.of([
    capture_of(1, Image { ..close, readings: [0; 6] }),
    capture_of(64, gray),
    capture_of(99, brightest),
  ])

  ends: List<u16> = [0, 1996, 1999, 2000, 2003, 2004, 2499, 2502, 4095]
  for low in ends {
    for high in ends {
      var guessed = Guess { usual_rises: [window_of((1000, 1000)); 3], medians: [any_value; 3] }
      guessed.usual_rises[capture] = window_of((low, high))
      expect count(captures, guessed).dead.places == [4]
    }
  }
}

test "rows that the sample misses still decide the answers" {
  // The sampled rows are the only bright ones.
  panel = panels.panel_of(
    5,
    256,
    [10, 20, 30],
    (_, y, level) => level * (if y % 4 == 2 { 150.0 } else { 100.0 }),
  )
  expect guess(panel.captures).medians[0] == Window { low: 1500, high: 1500 }
  expect panel.typical == [1000, 2000, 3000] and panel.dead.count() == 0
}

test "clipped pixels count toward the usual rise, and with times one that's stuck on does rise" {
  readings: List<List<u16>> = [[65_535, 100], [65_535, 200], [65_535, 900]]
  var scene = Scene { width: 2, height: 1, full_scale: 65_535, levels: [16, 32, 192], readings }
  expect panel_in(scene).dead.places == [0]

  scene.times = [8, 8, 7]
  expect panel_in(scene).dead.places == [0, 1] and plain.dead_pixels(scene) == [true, true]
}

test "a reading that's calibrated up to 65,535 is clipped, and one that only passes the clip isn't" {
  readings: List<List<u16>> = [
    [100; 5],
    [5000, 5000, 32_767, 32_768, 5000],
    [30_000, 30_000, 30_000, 30_000, 40_000],
  ]
  scene = Scene {
    width: 5,
    height: 1,
    full_scale: 65_535,
    clip: 40_000,
    levels: [16, 32, 192],
    readings,
    flat: [200, 200, 100, 100, 400],
  }

  expect panel_in(scene).dead.places == [3, 4]
}
