// How the panel's typical pixel responds to its level. This is what every pixel is evened out to.
//
// The curve passes through each capture's median, and is a power law from one to the next. So it
// needs no gamma from the user, and it keeps the panel's own.
//
// A pixel's *apparent level* is the level at which the typical pixel would be as bright as it is.
//
// Each exposure time has its own copy of the curve, in the units of its own readings.

import ./captures { Level, Shot, Time }
import ./lookup { table_size }
import ./panel { Panel }

pub type Unresponsive = all_dead | dark(Level) | not_rising(Level, Level) | too_flat

pub Unresponsive is Shown {
  fn text(self) -> Text {
    match self {
      :all_dead => "no pixel works"
      :dark(level) => "the typical pixel reads 0 at level {level}"
      :not_rising(below, above) =>
        "the typical pixel is no brighter at level {above} than at {below}"
      :too_flat => "the typical pixel's brightness hardly follows its level"
    }
  }
}

// Below this, a reading's apparent level could be too large to compute with. Panels have about 2.2.
const least_gamma = 0.5

// `brightness` has this many entries for each level, up to twice white.
pub const steps_per_level = 128
pub const table_end: F32 = 512.0

// A very steep curve would overflow an F32. This is over ten million times any reading, so a pixel
// that's predicted to reach it fails every grade either way.
const table_ceiling = 2e12

// The curve from the brightest capture on, for the few pixels that are beyond the table's end.
pub type Tail { level: F64, brightness: F64, power: F64 }

pub fn Tail.at(self, apparent: F32) -> F32 {
  table_entry(@brightness * (F64(apparent) / @level).pow(@power))
}

// The curve, as it's seen in one exposure time.
pub type Tables {
  pub readonly apparent_level: List<F32>,  // For each reading.
  pub readonly brightness: List<F32>,      // For each apparent level.
  pub readonly tail: Tail,
} where apparent_level.size == table_size and brightness.size == table_size

// Each capture has its tables, and those with the same time share them.
pub type Response { pub readonly tables: List<Frozen<Tables>> }

pub fn Response.of(panel: Panel) -> Response {
  (shots, typical) = (panel.captures.shots(), panel.typical)
  if typical.is_empty() { fail Unresponsive.all_dead }
  for k, reading in typical {
    if reading == 0 { fail Unresponsive.dark(shots[k].level) }
    if k > 0 and Int(reading) * shots[k - 1].time <= Int(typical[k - 1]) * shots[k].time {
      fail Unresponsive.not_rising(shots[k - 1].level, shots[k].level)
    }
  }

  if overall_gamma(shots, typical) < least_gamma { fail Unresponsive.too_flat }
  var tables = List<Frozen<Tables>>()
  for k, shot in shots {
    tables.push(match shots[..k].find_where(other => other.time == shot.time) {
      some(earlier) => tables[earlier]
      none => Frozen.of(tables_for(shot.time, shots, typical))
    })
  }

  Response { tables }
}

// The products are exact, so a panel that's right at the limit gets one answer whatever its times.
fn overall_gamma(shots: [Shot], typical: [u16]) -> F64 {
  last = shots.size - 1
  Curve {
    xs: [F64(shots[0].level), F64(shots[last].level)],
    ys: [F64(Int(typical[0]) * shots[last].time), F64(Int(typical[last]) * shots[0].time)],
  }.overall_power()
}

fn tables_for(time: Time, shots: [Shot], typical: [u16]) -> Tables {
  xs = shots.map(shot => F64(shot.level))
  ys = List.filled_by(typical.size, k => F64(Int(typical[k]) * time) / F64(shots[k].time))
  (curve, last) = (Curve { xs, ys }, xs.size - 1)
  Tables {
    apparent_level: Curve { xs: ys, ys: xs }.tabulate(1),
    brightness: curve.tabulate(steps_per_level),
    tail: Tail { level: xs[last], brightness: ys[last], power: curve.overall_power() },
  }
}

// Two points or more, whose coordinates are positive and rising.
type Curve { xs: List<F64>, ys: List<F64> }

fn Curve.power_between(self, from: Size, to: Size) -> F64 {
  (@ys[to] / @ys[from]).ln() / (@xs[to] / @xs[from]).ln()
}

fn Curve.overall_power(self) -> F64 { @power_between(0, @xs.size - 1) }

// Beyond its ends the curve follows its overall power, which is steadier than the last stretch's.
fn Curve.tabulate(self, steps_per_unit: Int) -> List<F32> {
  inner = List.filled_by(@xs.size - 1, k => @power_between(k, k + 1))
  powers = [@overall_power()] + inner + [@overall_power()]
  var table = List.filled(table_size, F32(0))
  table.parallel_chunks(64 * group_size, (start, edit part) => {
    for at in 0..part.size by group_size {
      @fill_group(powers, steps_per_unit, start + at, edit part[at..at + group_size])
    }
  })

  table
}

// `pow` is slow, so most entries are reached from their group's first by the binomial series.
const group_size = 32

// With a ratio this small between its terms, seven of them are within 3e-13 of the series' sum.
const largest_ratio = 1.0 / 64.0

// An estimate is only used if all values this near it give the same F32, so it changes no entry.
const tolerance = 1e-11

fn Curve.fill_group(self, powers: [F64], steps_per_unit: Int, first: Size, edit entries: [F32]) {
  x = F64(first) / F64(steps_per_unit)
  passed = @points_up_to(x)
  is_smooth = passed == @points_up_to(F64(first + group_size) / F64(steps_per_unit))
    and max(powers[passed], 1.0) * F64(group_size) <= largest_ratio * F64(first)
  if is_smooth and estimate(@at(powers, x), powers[passed], first, edit entries) { return }
  for k, edit entry in entries {
    entry = table_entry(@at(powers, F64(first + k) / F64(steps_per_unit)))
  }
}

fn Curve.points_up_to(self, x: F64) -> Size { @xs.partition_point(point => point <= x) }

fn Curve.at(self, powers: [F64], x: F64) -> F64 {
  passed = @points_up_to(x)
  anchor = max(passed - 1, 0)
  @ys[anchor] * (x / @xs[anchor]).pow(powers[passed])
}

inline fn table_entry(value: F64) -> F32 { F32(min(value, table_ceiling)) }

// Returns false if any entry was too near a tie to be sure of.
simd fn estimate(at_first: F64, power: F64, first: Size, edit entries: [F32]) -> Bool {
  require entries.size == group_size

  per_step = 1.0 / F64(first)
  var sums = [1.0; group_size]
  for term in reverse 1..7 {
    factor = (power - F64(term - 1)) * (1.0 / F64(term)) * per_step
    for k in 0..group_size { sums[k] = 1.0 + sums[k] * factor * F64(k) }
  }

  var upper = [F32(0); group_size], is_sure = true
  for k in 0..group_size {
    entries[k] = table_entry(at_first * (1.0 - tolerance) * sums[k])
  }

  for k in 0..group_size {
    upper[k] = table_entry(at_first * (1.0 + tolerance) * sums[k])
  }

  for k in 0..group_size { is_sure = is_sure & (entries[k] == upper[k]) }
  is_sure
}
