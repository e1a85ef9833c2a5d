import ./panels { capture_of, reading_at }
import ./pgm { Image }

fn image(readings: List<u16>) -> Image {
  Image { width: readings.size, height: 1, full_scale: 4095, readings }
}

fn capture(level: Level, readings: List<u16>) -> Capture { capture_of(level, image(readings)) }

test "captures may come in any order" {
  panel = Panel.of([capture(64, [300, 9]), capture(128, [900, 9]), capture(16, [20, 9])])
  expect panel.levels() == [16, 64, 128]
  expect [0, 1].map(x => reading_at(panel, 1, x, 0)) == [300, 9]
  expect panel.dead.places == [1]
}

test "captures that don't belong together are refused" {
  light = image([300, 300])
  expect Panel.of([]) fails :too_few
  expect Panel.of([capture(16, [20, 20])]) fails :too_few
  expect Panel.of([capture(16, [20, 20]), capture_of(64, light)]) fails :too_few
  expect Panel.of([
    capture(16, [20, 20]),
    capture_of(64, light),
    capture(16, [20, 20]),
  ]) fails :repeated(16)

  odd = each(
    image([300]),
    Image { ..light, width: 1, height: 2 },
    Image { ..light, full_scale: 1023 },
  )
  expect Panel.of([
    capture(16, [20, 20]),
    capture_of(64, odd),
    capture_of(128, odd),
  ]) fails :different_format(16, 64)
  expect Panel.of([
    capture(16, [20, 20]),
    capture_of(64, light),
    capture_of(128, odd),
  ]) fails :different_format(64, 128)
}
