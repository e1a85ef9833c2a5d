// Builds panels for the tests.

import random
import ./calibration { Calibration }
import ./captures { Capture, Level, Shot, Time }
import ./dead { DeadPixels }
import ./layout { Extent }
import ./panel { Panel }
import ./pgm { Format, Image }
import ./plain { Scene }
import ./raster { Raster }

pub fn capture_of(level: Level, image: Image, time: Time = 1) -> Capture {
  raster = Raster.of("{level}", pgm.encode(image)) catch _ { panic("the image is valid") }
  Capture { shot: Shot { level, time }, raster }
}

// A panel with 16-bit captures. `reading` is given a pixel's x and y, and the level.
pub fn scene_of(
  width: Extent,
  height: Extent,
  levels: [Level],
  reading: fn(Int, Int, F64) -> F64,
) -> Scene {
  readings = levels.map(level => List.filled_by(width * height, i => {
    u16(reading(i % width, i / width, F64(level)).round().to_int_clamped(0, 65_535))
  }))

  Scene { width, height, full_scale: 65_535, levels: levels.map(level => u8(level)), readings }
}

// Returns which capture has this level.
pub fn capture_at(levels: [Level], level: F64) -> Size { levels.count(below => F64(below) < level) }

pub fn panel_of(
  width: Extent,
  height: Extent,
  levels: [Level],
  reading: fn(Int, Int, F64) -> F64,
) -> Panel {
  panel_in(scene_of(width, height, levels, reading))
}

// What a good pixel reads. It's a whole number at every level.
pub fn square_law(level: F64) -> F64 { max(level, 0.0).powi(2) }

// Makes up a panel, from nearly even to wildly uneven, and with no dead pixels, a few or most.
pub fn any_scene(width: Extent, height: Extent, seed: u64, has_times: Bool = false) -> Scene {
  var rng = random.new(seed)
  var levels: List<u8> = [u8(rng.between(1, 40)), u8(rng.between(150, 255))]
  count = 3 + rng.below(4)
  while levels.size < count { levels.push_unique(u8(rng.between(20, 200))) }
  levels.sort()

  full_scale = [u16(255), 4095, 65_535, 65_535][rng.below(4)]
  unevenness = [0.0, 0.01, 0.03, 0.3][rng.below(4)]
  weak_share = [0.0, 0.002, 0.05, 0.7][rng.below(4)]
  gamma = 0.8 + 1.6 * rng.float()
  pixels = List.filled_by(width * height, i => {
    cloud = (F64(i % width) / 9.0 + F64(i / width) / 13.0).sin()
    gain = if rng.chance(weak_share) { rng.float() } else { 1.0 + unevenness * cloud }
    (gain + 0.3 * unevenness * rng.normal(), 20.0 * unevenness * rng.normal())
  })

  // Some pixels are dim in one capture, and not in the next.
  lapse_share = [0.0, 0.0, 0.002, 0.05][rng.below(4)]
  lights = levels.map(level => pixels.map(((gain, offset)) => {
    lit = if rng.chance(lapse_share) { rng.float() } else { 1.0 }
    0.01 + 0.8 * lit * (max(gain * F64(level) + offset, 0.0) / 255.0).pow(gamma)
  }))

  clip = if rng.chance(0.25) { u16(rng.between(full_scale / 2, full_scale)) } else { none }

  // With times, the darker levels are exposed for longer, and some may share a time.
  var scene = Scene { width, height, full_scale, clip, levels, readings: [] }
  unit = [1, 70, 100_000][rng.below(3)]
  if has_times {
    scene.times = levels.map(level => unit * (1 + rng.below(min(255 / Int(level), 20))))
  }

  for k, light in lights {
    scale = F64(full_scale) * if has_times { F64(scene.time(k) / unit) } else { 1.0 }
    scene.readings.push(light.map(share => u16((share * scale).to_int_clamped(0, full_scale))))
  }

  scene
}

pub fn image_in(scene: Scene, readings: [u16]) -> Image {
  Image { width: scene.width, height: scene.height, full_scale: scene.full_scale, readings }
}

fn raster_in(scene: Scene, readings: [u16]) -> Raster {
  capture_of(1, image_in(scene, readings)).raster
}

pub fn calibration_in(scene: Scene) -> Calibration {
  Calibration.of(
    scene.dark.map(readings => raster_in(scene, readings)),
    scene.flat.map(readings => raster_in(scene, readings)),
    Format { width: scene.width, height: scene.height, full_scale: scene.full_scale },
    scene.clip else scene.full_scale,
  )
}

pub fn captures_in(scene: Scene) -> List<Capture> {
  List.filled_by(scene.levels.size, k => {
    capture_of(scene.levels[k], image_in(scene, scene.readings[k]), Time(scene.time(k)))
  })
}

pub fn panel_in(scene: Scene) -> Panel {
  Panel.of(
    captures_in(scene),
    scene.clip.map(reading => Int(reading)),
    scene.dark.map(readings => raster_in(scene, readings)),
    scene.flat.map(readings => raster_in(scene, readings)),
  )
}

// The scene through a camera that has a black level, a lens that dims some pixels, or both.
pub fn through_any_camera(take scene: Scene, seed: u64) -> Scene {
  var rng = random.new(~seed)
  (size, room) = (scene.width * scene.height, Int(scene.clip else scene.full_scale))
  (has_dark, has_flat) = [(true, true), (true, true), (true, false), (false, true)][rng.below(4)]
  black = List.filled_by(size, _ => if has_dark { rng.below(room / 20) } else { 0 })
  least = [0.3, 0.85][rng.below(2)]
  lens = List.filled_by(size, _ => if has_flat { least + (1.0 - least) * rng.float() } else { 1.0 })
  full_scale = Int(scene.full_scale)
  for edit readings in scene.readings {
    for i, edit reading in readings {
      reading = u16((F64(black[i]) + lens[i] * F64(reading)).to_int_clamped(0, full_scale))
    }
  }

  if has_dark { scene.dark = black.map(level => u16(level)) }
  if has_flat {
    scene.flat = List.filled_by(size, i => {
      u16((F64(black[i]) + 0.9 * lens[i] * F64(room)).to_int_clamped(0, full_scale))
    })
  }

  scene
}

// Returns whether each pixel is dead.
pub fn marks_of(dead: DeadPixels, pixels: Size) -> List<Bool> {
  expect dead.places.is_sorted()
  var marks = List.filled(pixels, false)
  for place in dead.places { marks[place] = true }
  expect marks.count(is_dead => is_dead) == dead.count()
  marks
}

pub fn reading_at(panel: Panel, capture: Size, x: Size, y: Size) -> u16 {
  var row = List.filled(2 * panel.width, u8(0))
  panel.captures.read(capture, y, edit row)
  row.load_be16(2 * x)
}
