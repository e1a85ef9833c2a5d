// Makes up a panel's captures, for trying the command without a factory.

import parallel
import random
import ./captures { Level }
import ./layout { Extent }
import ./pgm { Image }

pub const levels: List<Level> = [16, 32, 64, 128, 192]

// The panel has clouds, streaks down its columns, grain, one dark pixel and one that's stuck on.
pub fn capture(width: Extent, height: Extent, level: Level) -> Image {
  streaks = noise(0, width)
  rows = parallel.filled_by(height, y => {
    grain = noise(y + 1, 2 * width)
    down = F64(y) / F64(height)
    List.filled_by(width, x => {
      across = F64(x) / F64(width)
      gain = 1.0 + 0.03 * cloud(across, down) + 0.003 * streaks[x] + 0.008 * grain[2 * x]
      offset = 1.2 * cloud(down + 0.4, 0.7 - across) + 0.15 * grain[2 * x + 1]
      reading_at(gain * F64(level) + offset)
    })
  })

  var readings = rows.join([])
  readings[height / 3 * width + width / 4] = 0
  readings[height / 2 * width + width * 2 / 3] = reading_at(200.0)
  Image { width, height, full_scale: 65_535, readings }
}

// The gamma is 2.2, and the camera is exposed for the brightest capture.
fn reading_at(level: F64) -> u16 {
  u16((48_000.0 * (level / 192.0).pow(2.2)).round().to_int_clamped(0, 65_535))
}

// A smooth pattern from -1 to 1.
fn cloud(u: F64, v: F64) -> F64 {
  (9.0 * u + 2.0 * (7.0 * v).sin()).sin() * (5.0 * v + 3.0 * u).cos()
}

// A row's noise is the same at every level, since it stands for the pixels and not the camera.
fn noise(seed: Size, count: Size) -> List<F64> {
  var rng = random.new(u64(seed))
  List.filled_by(count, _ => rng.normal())
}
