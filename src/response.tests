import ./panels { panel_of, square_law }

test "the curve follows the working pixels, between the captures and beyond them" {
  // Most of this panel is dead, and one working pixel is too bright.
  factors = [0.0, 0.0, 0.0, 0.0, 1.0, 1.0, 1.2]
  response =
    Response.of(panel_of(7, 1, [20, 50, 100], (x, _, level) => factors[x] * square_law(level)))
  expect response.typical == [400, 2500, 10_000]
  for level in [0, 5, 20, 33, 50, 100, 255] {
    expect response.apparent_level[level * level].is_near(F32(level), 0.001)
    expect response.brightness[level * 128].is_near(F32(level * level), 0.01)
  }
}

// Returns the response of a pixel with these readings at levels 10, 40 and 160.
fn response_of(readings: [F64]) -> Response {
  Response.of(
    panel_of(
      1,
      1,
      [10, 40, 160],
      (_, _, level) => readings[if level < 20.0 { 0 } else if level < 80.0 { 1 } else { 2 }],
    )
  )
}

test "each stretch of the curve has its own gamma" {
  response = response_of([100.0, 400.0, 6400.0])
  expect response.apparent_level[200].is_near(20.0, 0.001)
  expect response.apparent_level[1600].is_near(80.0, 0.001)
}

test "a panel that doesn't follow its levels has no curve" {
  expect response_of([5.0, 5.0, 5.0]) fails :all_dead
  expect response_of([0.0, 400.0, 6400.0]) fails :dark(10)
  expect response_of([100.0, 100.0, 6400.0]) fails :no_brighter(10, 40)
  expect response_of([100.0, 7000.0, 6400.0]) fails :no_brighter(40, 160)
  expect response_of([100.0, 200.0, 399.0]) fails :too_flat
}
