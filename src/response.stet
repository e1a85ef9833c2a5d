// How the panel's typical pixel responds to its level. This is what every pixel is evened out to.
//
// The curve passes through each capture's median, and is a power law from one to the next. So it
// needs no gamma from the user, and it keeps the panel's own.
//
// A pixel's *apparent level* is the level at which the typical pixel would be as bright as it is.

import parallel
import ./captures { Level }
import ./lookup { table_size }
import ./panel { Panel }

pub type Unresponsive = all_dead | dark(Level) | no_brighter(Level, Level) | too_flat

pub Unresponsive is Shown {
  fn text(self) -> Text {
    match self {
      :all_dead => "no pixel works"
      :dark(level) => "the typical pixel reads 0 at level {level}"
      :no_brighter(below, above) =>
        "the typical pixel is no brighter at level {above} than at {below}"
      :too_flat => "the typical pixel's brightness hardly follows its level"
    }
  }
}

// Below this, a reading's apparent level could be too large to compute with. Panels have about 2.2.
const least_gamma = 0.5

// `brightness` has this many entries for each level, up to twice white.
pub const steps_per_level = 128

// A very steep curve would overflow an F32. This is over ten million times any reading, so a pixel
// that's predicted to reach it fails every grade either way.
const table_ceiling = 2e12

pub type Response {
  pub readonly typical: List<u16>,         // The median of the working pixels, for each capture.
  pub readonly apparent_level: List<F32>,  // For each reading.
  pub readonly brightness: List<F32>,      // For each apparent level.
} where apparent_level.size == table_size and brightness.size == table_size

pub fn Response.of(panel: Panel) -> Response {
  levels = panel.levels()
  typical = panel.typical
  if typical.is_empty() { fail Unresponsive.all_dead }
  for k, reading in typical {
    if reading == 0 { fail Unresponsive.dark(levels[k]) }
    if k > 0 and reading <= typical[k - 1] {
      fail Unresponsive.no_brighter(levels[k - 1], levels[k])
    }
  }

  curve = Curve { xs: levels.map(level => F64(level)), ys: typical.map(reading => F64(reading)) }
  if curve.overall_power() < least_gamma { fail Unresponsive.too_flat }
  inverse = Curve { xs: curve.ys, ys: curve.xs }
  Response {
    typical,
    apparent_level: inverse.tabulate(1),
    brightness: curve.tabulate(steps_per_level),
  }
}

// Two points or more, whose coordinates are positive and rising.
type Curve { xs: List<F64>, ys: List<F64> }

fn Curve.power_between(self, from: Size, to: Size) -> F64 {
  (@ys[to] / @ys[from]).ln() / (@xs[to] / @xs[from]).ln()
}

fn Curve.overall_power(self) -> F64 { @power_between(0, @xs.size - 1) }

// Beyond its ends the curve follows its overall power, which is steadier than the last stretch's.
fn Curve.tabulate(self, steps_per_unit: Int) -> List<F32> {
  inner = List.filled_by(@xs.size - 1, k => @power_between(k, k + 1))
  powers = [@overall_power()] + inner + [@overall_power()]
  parallel.filled_by(table_size, step => {
    x = F64(step) / F64(steps_per_unit)
    passed = @xs.partition_point(point => point <= x)
    anchor = max(passed - 1, 0)
    F32(min(@ys[anchor] * (x / @xs[anchor]).pow(powers[passed]), table_ceiling))
  })
}
