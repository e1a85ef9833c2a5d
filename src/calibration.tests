import random
import ./panels { calibration_in }
import ./plain { Scene }

fn scene_of(readings: List<u16>, dark: List<u16>?, flat: List<u16>?) -> Scene {
  Scene {
    width: readings.size,
    height: 1,
    full_scale: 65_535,
    levels: [16],
    readings: [readings],
    dark,
    flat,
  }
}

fn calibrated(scene: Scene) -> List<u16> {
  var rows = scene.readings[0].flat_map(reading => reading.be_bytes().list())
  calibration_in(scene).frames(0, rows.size).calibrate(edit rows)
  readings_in(rows)
}

test "the dark is subtracted, down to 0" {
  expect calibrated(scene_of([3, 4, 900], dark: [4, 4, 10], flat: none)) == [0, 0, 890]
}

test "the flat scales by its lower median, with halves up, and stops at 65,535" {
  expect calibrated(scene_of([40_000, 7, 3, 5], dark: none, flat: [40, 80, 160, 320]))
    == [65_535, 7, 2, 1]
}

test "the dark is subtracted from the flat too" {
  expect calibrated(scene_of([20, 60, 10], dark: [10, 50, 0], flat: [60, 150, 200])) == [20, 10, 5]
}

test "a dark is refused before a flat, and each at its first faulty pixel" {
  dim: List<u16> = [100, 26, 25, 65_535, 100]
  expect calibration_in(
    scene_of([0; 5], dark: [0, 0, 0, 0, 65_535], flat: dim)
  ) fails :clipped_dark(Spot { x: 4, y: 0 })
  expect calibration_in(scene_of([0; 5], dark: none, flat: dim)) fails :dim_flat(Spot {
    x: 2,
    y: 0,
  })

  expect calibration_in(scene_of([0; 5], dark: none, flat: dim.reversed())) fails :clipped_flat(
    Spot { x: 1, y: 0 }
  )
  expect calibration_in(scene_of([0; 2], dark: [9, 9], flat: [9, 9])) fails :dim_flat(Spot {
    x: 0,
    y: 0,
  })
}

type Side = Int where 1 <= it <= 100

// A few pixels are at a limit, or just inside it.
test "the refusals and the readings are the plain version's" (
  width: Side,
  height: Side,
  seed: u64,
) {
  var rng = random.new(seed)
  (size, clip) = (width * height, u16(rng.between(200, 255)))
  var dark = List.filled_by(size, _ => u16(rng.below(3)))
  var flat = List.filled_by(size, _ => u16(rng.between(99, 104)))
  for _ in 0..rng.below(2) { dark[rng.below(size)] = [clip, 50, 74][rng.below(3)] }
  for _ in 0..rng.below(4) {
    flat[rng.below(size)] = [clip, clip - 1, 25, 26, 27, 28][rng.below(6)]
  }

  scene = Scene {
    width,
    height,
    full_scale: 255,
    clip,
    levels: [16],
    readings: [List.filled_by(size, _ => u16(rng.below(256)))],
    dark: if rng.chance(0.7) { dark } else { none },
    flat: if rng.chance(0.8) { flat } else { none },
  }

  found = calibrated(scene) catch Unusable(flaw) {
    expect plain.flaw(scene) == "{flaw}"
    return
  }

  expect plain.flaw(scene) is none and found == plain.calibrated(scene)[0]
}
