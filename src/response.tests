import ./panels { panel_in, panel_of, square_law }
import ./plain { Scene }

test "the curve follows the working pixels, between the captures and beyond them" {
  // Most of this panel is dead, and one working pixel is too bright.
  factors = [0.0, 0.0, 0.0, 0.0, 1.0, 1.0, 1.2]
  panel = panel_of(7, 1, [20, 50, 100], (x, _, level) => factors[x] * square_law(level))
  response = Response.of(panel)
  expect panel.typical == [400, 2500, 10_000]
  for level in [0, 5, 20, 33, 50, 100, 255] {
    expect response.tables[0].apparent_level[level * level].is_near(F32(level), 0.001)
    expect response.tables[0].brightness[level * 128].is_near(F32(level * level), 0.01)
  }
}

// Returns the response of a pixel with these readings at levels 10, 40 and 160.
fn response_of(readings: [F64]) -> Response {
  Response.of(
    panel_of(
      1,
      1,
      [10, 40, 160],
      (_, _, level) => readings[if level < 20.0 { 0 } else if level < 80.0 { 1 } else { 2 }],
    )
  )
}

test "each stretch of the curve has its own gamma" {
  response = response_of([100.0, 400.0, 6400.0])
  expect response.tables[0].apparent_level[200].is_near(20.0, 0.001)
  expect response.tables[0].apparent_level[1600].is_near(80.0, 0.001)
}

test "a panel that doesn't follow its levels has no curve" {
  expect response_of([5.0, 5.0, 5.0]) fails :all_dead
  expect response_of([0.0, 400.0, 6400.0]) fails :dark(10)
  expect response_of([100.0, 100.0, 6400.0]) fails :not_rising(10, 40)
  expect response_of([100.0, 7000.0, 6400.0]) fails :not_rising(40, 160)
  expect response_of([100.0, 200.0, 399.0]) fails :too_flat
}

fn timed_response(levels: List<u8>, readings: [u16], times: List<Int>) -> Response {
  images = readings.map(reading => List.filled(1, reading))
  panel =
    panel_in(Scene { width: 1, height: 1, full_scale: 65_535, levels, readings: images, times })
  response = Response.of(panel)
  expect panel.typical == readings
  response
}

test "with times, each capture's tables are in its own readings" {
  response = timed_response([10, 40, 160], [6400, 6400, 6400], [256, 16, 1])
  for k, level in [10, 40, 160] {
    expect response.tables[k].apparent_level[1600].is_near(F32(level / 2), 0.001)
    expect response.tables[k].brightness[level / 2 * 128].is_near(1600.0, 0.01)
  }
}

test "with times, it's the brightness that has to follow the levels" {
  expect timed_response([10, 40, 160], [100, 300, 6400], [1, 3, 1]) fails :not_rising(10, 40)
  expect timed_response([10, 40, 160], [100, 301, 6400], [1, 3, 1]) succeeds
  expect timed_response([10, 40, 160], [100, 200, 1199], [1, 1, 3]) fails :too_flat
  expect timed_response([10, 40, 160], [700, 600, 400], [7, 3, 1]) succeeds
}

fn compare_tables(xs: List<F64>, ys: List<F64>) {
  expect Curve { xs, ys }.tabulate(steps_per_level)
    == List.filled_by(table_size, step => plain.on_curve(xs, ys, F64(step) / 128.0))
  expect Curve { xs: ys, ys: xs }.tabulate(1)
    == List.filled_by(table_size, step => plain.on_curve(ys, xs, F64(step)))
}

test "every entry of the tables is the plain one" {
  compare_tables([16.0, 32.0, 64.0, 128.0, 192.0], [201.0, 928.0, 4273.0, 19_659.0, 47_988.0])
  compare_tables([254.0, 255.0], [1.0, 65_534.0])
  compare_tables([1.0, 100.0, 140.0, 255.0], [1.0, 2.0, 60_000.0, 60_001.0])
}

test "every entry is the plain one, on any curve" (
  first: (Level, u16),
  others: List<(Level, u16)>,
) {
  points = [first] + others.first_items(6)
  var levels = points.map(point => F64(point.0)).sorted_by(x => x)
  var readings = points.map(point => F64(max(point.1, 1))).sorted_by(y => y)
  levels.dedup()
  readings.dedup()
  count = min(levels.size, readings.size)
  if count >= 2 {
    compare_tables(levels[..count].list(), readings[..count].list())
  }
}
