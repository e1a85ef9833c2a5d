// Why the strips have every row of cells between them.

part of fit

// How many rows of cells lie wholly above the pixels in row `y`.
spec fn rows_ended_by(y: Int, layout: Layout) -> Int {
  if y == layout.height { layout.rows() } else { y / layout.cell_side() }
}

spec fn rows_ended_in(strip: Strip, layout: Layout) -> Int {
  rows_ended_by(strip.bottom, layout) - rows_ended_by(strip.top, layout)
}

proof fn one_row_further(y: Int, layout: Layout) {
  require 0 <= y < layout.height

  spec ends_cell = (y + 1) % layout.cell_side() == 0 or y + 1 == layout.height
  claim rows_ended_by(y + 1, layout) == rows_ended_by(y, layout) + if ends_cell { 1 } else { 0 }
}

proof fn rows_add_up(strips: [Strip], end: Int, layout: Layout) {
  require run_down_to(strips, end)

  claim strips.sum(strip => rows_ended_in(strip, layout)) == rows_ended_by(end, layout)

  if strips.last() is some(last) { rows_add_up(strips[..strips.size - 1], last.top, layout) }
}
