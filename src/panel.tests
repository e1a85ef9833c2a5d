import ./panels { reading_at }
import ./pgm { Image }

fn capture(level: Level, readings: List<u16>) -> Capture {
  Capture { level, image: Image { width: readings.size, height: 1, full_scale: 4095, readings } }
}

test "captures may come in any order" {
  panel = Panel.of([capture(64, [300, 9]), capture(128, [900, 9]), capture(16, [20, 9])])
  expect panel.levels() == [16, 64, 128]
  expect [0, 1].map(x => reading_at(panel, 1, x, 0)) == [300, 9]
  expect panel.dead.places == [1]
}

test "captures that don't belong together are refused" {
  dark = capture(16, [20, 20])
  light = capture(64, [300, 300])
  expect Panel.of([]) fails :too_few
  expect Panel.of([dark]) fails :too_few
  expect Panel.of([dark, light, dark]) fails :repeated(16)

  odd = each(
    capture(64, [300]).image,
    Image { ..light.image, width: 1, height: 2 },
    Image { ..light.image, full_scale: 1023 },
  )

  expect Panel.of([dark, Capture { level: 64, image: odd }]) fails :different_format(16, 64)
}
