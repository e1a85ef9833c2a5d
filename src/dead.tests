// Each pair is a pixel's darkest and brightest reading, from a camera that clips at 4,095.
fn dead_among(pixels: [(u16, u16)]) -> List<Bool> {
  darkest = Image {
    width: pixels.size,
    height: 1,
    full_scale: 4095,
    readings: pixels.map(p => p.0),
  }

  find(darkest, Image { ..darkest, readings: pixels.map(p => p.1) }).is_dead
}

const working: (u16, u16) = (100, 2100)

test "dark, stuck, reversed and clipped pixels are dead" {
  odd = each((0, 0), (2100, 2100), (900, 905), (2100, 100), (100, 4095), (4095, 4095))
  expect dead_among([working, working, (u16(odd.0), u16(odd.1)), working])
    == [false, false, true, false]
}

test "a pixel has to gain more than a quarter of the usual brightness" {
  expect dead_among([working, working, (100, 600), (100, 601), (100, 4094), working])
    == [false, false, true, false, false, false]
}

test "dead pixels are found when they're nearly all of the panel, and the camera is noisy" {
  noise = List.filled_by(99, i => (u16(i % 3), u16(i % 7)))
  expect dead_among(noise + [working]) == List.filled(99, true) + [false]
}

test "a panel that never lights is all dead" {
  expect dead_among([(0, 0), (3, 3), (5, 2)]) == [true, true, true]
}
