import ./panels { capture_of, panel_in, panel_of, reading_at }
import ./pgm { Image }
import ./plain { Scene }

fn image(readings: List<u16>) -> Image {
  Image { width: readings.size, height: 1, full_scale: 4095, readings }
}

fn capture(level: Level, readings: List<u16>) -> Capture { capture_of(level, image(readings)) }

test "captures may come in any order" {
  panel = Panel.of([capture(64, [300, 9]), capture(128, [900, 9]), capture(16, [20, 9])])
  expect panel.levels() == [16, 64, 128]
  expect [0, 1].map(x => reading_at(panel, 1, x, 0)) == [300, 9]
  expect panel.dead.places == [1]
}

test "captures that don't belong together are refused" {
  light = image([300, 300])
  expect Panel.of([]) fails :too_few
  expect Panel.of([capture(16, [20, 20])]) fails :too_few
  expect Panel.of([capture(16, [20, 20]), capture_of(64, light)]) fails :too_few
  expect Panel.of([
    capture(16, [20, 20]),
    capture_of(64, light),
    capture(16, [20, 20]),
  ]) fails :level_given_twice(16)

  odd = each(
    image([300]),
    Image { ..light, width: 1, height: 2 },
    Image { ..light, full_scale: 1023 },
  )
  expect Panel.of([
    capture(16, [20, 20]),
    capture_of(64, odd),
    capture_of(128, odd),
  ]) fails :different_format(16, 64)
  expect Panel.of([
    capture(16, [20, 20]),
    capture_of(64, light),
    capture_of(128, odd),
  ]) fails :different_format(64, 128)
}

test "the widest rows are summed exactly, and every strip is" {
  // The middle capture is brighter than the darkest by just its last reading, if at all.
  (width, height) = each((65_535, 2), (3, 300))
  extra = each(0.0, 1.0)
  panel = panel_of(width, height, [16, 32, 192], (x, y, level) => {
    is_last = (x, y) == (width - 1, height - 1)
    if level == 192.0 {
      65_534.0
    } else if level == 32.0 and is_last {
      60_000.0 + extra
    } else {
      60_000.0
    }
  })

  expect panel.mistake == if extra == 0.0 { :no_brighter(16, 32) } else { none }
}

test "overexposed pixels are counted over the whole panel" {
  (rows, clipped_at) = (each(10, 11), each(u8(16), 32, 192))
  panel = panel_of(40, 330, [16, 32, 192], (x, y, level) => {
    if level == F64(clipped_at) and y % 30 == 0 and x == y / 8 % 40 and y / 30 < rows {
      65_535.0
    } else {
      100.0 * level
    }
  })

  expect panel.dead.count() == rows
  expect panel.mistake == if rows == 11 { :overexposed(clipped_at, 11) } else { none }
}

fn timed(times: List<Int>, readings: List<List<u16>>) -> Panel {
  (width, levels) = (min(readings[0].size, 50_000), [u8(16), 32, 192])
  height = readings[0].size / width
  panel_in(Scene { width, height, full_scale: 65_535, levels, readings, times })
}

test "sums are compared by brightness, exactly" {
  // The two darkest differ by just one reading, if at all.
  extra = each(u16(0), 1)
  var readings = [u16(30_000), 60_000, 65_000].map(reading => List.filled(100_000, reading))
  readings[1][0] += extra
  expect timed([5_000_000, 10_000_000, 9_999_999], readings).mistake
    == if extra == 0 { :no_brighter(16, 32) } else { none }
}

test "a capture that's over half clipped is overexposed, but only if the times differ" {
  (stuck, last_time) = (each(15, 16), each(7, 8))
  var readings = [u16(10_000), 20_000, 50_000].map(reading => List.filled(30, reading))
  for edit row in readings { row[..stuck].fill(65_535) }
  panel = timed([8, 8, last_time], readings)
  expect panel.dead.count() == stuck
  expect panel.mistake == if stuck == 16 and last_time == 7 { :mostly_clipped(16) } else { none }
}
