import random
import ./clouds { assessed, cloudy, levels }
import ./grade { Score }
import ./layout { Bits }
import ./panels { panel_of }
import ./plain_panel

type Percent = Int where 0 <= it <= 150

// Three pixels each have a share of their proper brightness at each level.
fn with_lone_pixels(shares: [[Percent; 4]; 3], bits: Bits) -> Assessment {
  places = [(9, 5), (40, 30), (95, 63)]
  panel = panel_of(96, 64, levels, (x, y, level) => {
    which = places.find((x, y)) else return cloudy(x, y, level)
    capture = levels.find_where(captured => F64(captured) == level) else panic("it's captured")
    cloudy(x, y, level) * F64(shares[which][capture]) / 100.0
  })

  assessed(panel, Layout { width: 96, height: 64, cell_shift: 0, bits }.file_size())
}

// The blotch is anywhere, and off in its gain or its offset. Each weak pixel is anywhere in its own
// third of the panel, which may be in the blotch, and has any share of its brightness at each
// level.
fn try_blotch_with_weak_pixels(bits: Bits, edit rng: random.Rng) {
  side = rng.between(4, 8)
  (left, top) = (rng.between(0, 120 - side), rng.between(0, 80 - side))
  (gain, offset) = [(0.85, 0.0), (0.8, 0.0), (1.12, 0.0), (1.0, -5.0), (1.0, 6.0)][rng.below(5)]
  weak = List.filled_by(1 + rng.below(3), k => (44 * k + rng.below(32), rng.below(80)))
  shares = weak.map(_ => levels.map(_ => if rng.chance(0.4) { 0.0 } else { rng.float() }))
  [without, panel] = [false, true].map(has_weak => panel_of(120, 80, levels, (x, y, level) => {
    is_blotch = left <= x < left + side and top <= y < top + side
    reading = cloudy(x, y, if is_blotch { gain * level + offset } else { level })
    which = weak.find((x, y)) else return reading
    capture = levels.count(below => F64(below) < level)
    if has_weak { reading * shares[which][capture] } else { reading }
  })) else panic("there are two")

  // This is what the file for the blotch alone leaves, with the weak pixels there. Another file's
  // steps fall elsewhere, which is allowed a quarter of a percent.
  budget = Layout { width: 120, height: 80, cell_shift: 0, bits }.file_size()
  left_by_other = assess(
    panel,
    Response.of(panel),
    correct(without, Response.of(without), budget),
  ).after.map(score => Score { blotch: score.blotch + 25, grain: score.grain + 25 })
  earned = grade.grade(assessed(panel, budget).after, 0)
  expect not grade.is_better(grade.grade(left_by_other, 0), than: earned)
}

test "a panel with no odd cell is only fitted once" {
  panel = panel_of(96, 64, levels, cloudy)
  layout = Layout { width: 96, height: 64, cell_shift: each(0, 2), bits: each(4, 8) }
  expect not round(panel, fit.ideal_trims(panel, Response.of(panel), layout), layout).has_odd_cells
}

// It's dark at level 24, and far too dim above that, but it isn't dead.
test "one weak pixel doesn't get a good panel rejected" {
  panel = panel_of(96, 64, levels, (x, y, level) => {
    cloudy(x, y, if (x, y) == (40, 30) { level - 40.0 } else { level })
  })

  expect panel.dead.count() == 0
  expect assessed(panel, Layout { width: 96, height: 64, cell_shift: 0, bits: 4 }.file_size()).grade
    == :b
}

test "a few lone pixels don't get a good panel rejected" (shares: [[Percent; 4]; 3], bits: Bits) {
  assessment = with_lone_pixels(shares, bits)
  expect assessment.grade is not none

  // However dim a pixel is, it's only 1.56% of its patch, which is within a B. Rounding to 4 bits
  // can add 0.6% on this panel.
  if shares.all(pixel => pixel.all(share => share <= 100)) {
    most = if bits == 4 { 216 } else { 200 }
    expect assessment.after.all(score => score.blotch <= most and score.grain <= 400)
  }
}

test "a pixel that's given up on isn't made worse" {
  // It's dead with 4% at level 96, and only just works with 26%.
  expect with_lone_pixels([[0, 0, each(4, 26), 145], [0; 4], [0; 4]], 4).grade == :b
}

test "a small strong blotch is still corrected, though its cells are odd" {
  // The stronger one misses an A, so leaving it alone is tried too.
  (excess, earned) = each((6.0, Pass.a), (12.0, Pass.b))
  panel = panel_of(96, 64, levels, (x, y, level) => {
    cloudy(x, y, if 40 <= x < 44 and 28 <= y < 32 { level + excess } else { level })
  })

  response = Response.of(panel)
  layout = Layout { width: 96, height: 64, cell_shift: 0, bits: 4 }
  reaching = round(panel, fit.ideal_trims(panel, response, layout), layout)
  expect reaching.has_odd_cells and correct(panel, response, layout.file_size()) == reaching.file
  expect assessed(panel, layout.file_size()).grade == earned
}

test "lone weak pixels don't spoil the correction of a small blotch" (seed: u64) {
  set_time_limit(120s)
  var rng = random.new(seed)
  for bits in [4, 4, 4, 5, 6] { try_blotch_with_weak_pixels(bits, edit rng) }
}

test "a very bright pixel that the file leaves alone is graded as it was measured" {
  panel = panel_of(64, 64, [16, 64, 128, 255], (x, y, level) => {
    if (x, y) == (20, 20) and level == 255.0 { 61_200.0 } else { 40.0 * level }
  })

  response = Response.of(panel)
  layout = Layout { width: 64, height: 64, cell_shift: 2, bits: 8 }
  fitted = fit.ideal_trims(panel, response, layout)
  file = round(panel, odd.left_alone(fitted, odd.find(fitted)), layout).file
  expect plain_panel.stored_drive(file.flatten(), 20, 20, 255) == 255.0

  assessment = assess(panel, response, file)
  expect assessment.after[3] == Score { blotch: 781, grain: 781 } and assessment.grade is none
}

// These are the panels above: one with no odd cell, a weak pixel, and each small blotch.
test "the file is stamped, whichever way its odd cells go" {
  (side, excess) = each((0, 0.0), (1, -40.0), (4, 6.0), (4, 12.0))
  panel = panel_of(96, 64, levels, (x, y, level) => {
    cloudy(x, y, if 40 <= x < 40 + side and 28 <= y < 28 + side { level + excess } else { level })
  })

  response = Response.of(panel)
  size = Layout { width: 96, height: 64, cell_shift: 0, bits: 4 }.file_size()
  (bare, file) = (correct(panel, response, size), correct(panel, response, size + 5, "A7"))
  expect file.flatten() == bare.flatten() + ['S', 'N', 2, 'A', '7']
  expect assess(panel, response, file)
    == Assessment { ..assess(panel, response, bare), serial: "A7", file_size: size + 5 }
}

test "the least budget has room for the stamp" {
  panel = panel_of(48, 32, levels, cloudy)
  response = Response.of(panel)
  expect correct(panel, response, 24, "A7").flatten().size == 24
  expect correct(panel, response, each(23, 19, 4, 0), "A7") fails NoRoom { needed: 24 }
}
