// The cloudy panel that the tests of `assessment` and `choice` start from.

import ./assessment { Assessment, assess }
import ./captures { Level }
import ./choice { correct }
import ./panel { Panel }
import ./panels { square_law }
import ./response { Response }

pub const levels: List<Level> = [24, 48, 96, 192]

// A panel with clouds in its gain and offset, and differences between neighbors.
pub fn cloudy(x: Int, y: Int, level: F64) -> F64 {
  gain = 1.0 + 0.04 * (F64(x) / 7.0).sin() + 0.01 * F64(x * x + 3 * y).sin()
  square_law(gain * level + 1.5 * (F64(y) / 5.0).cos())
}

pub fn assessed(panel: Panel, budget: Int) -> Assessment {
  response = Response.of(panel)
  assess(panel, response, correct(panel, response, budget))
}
