test "sizes worked by hand" {
  expect Layout { width: 1920, height: 1080, cell_shift: 0, bits: 8 }.file_size() == 18 + 4_147_200

  // There are 2 rows of 3 cells, and a row's 30 bits take 4 bytes.
  expect Layout { width: 9, height: 5, cell_shift: 2, bits: 5 }.file_size() == 18 + 8
}

fn choice(budget: Int, stamp_size: Size = 0) -> (Int, Int)? {
  layout = try finest(1920, 1080, budget, stamp_size)
  (layout.cell_side(), layout.bits)
}

test "one byte less gives up a bit, and then the small cells" {
  expect choice(Int.max_value()) == (1, 8)
  expect choice(4_147_218) == (1, 8)
  expect choice(4_147_217) == (1, 7)
  expect choice(2_073_618) == (1, 4)
  expect choice(2_073_617) == (2, 8)
  expect choice(528) == (64, 4)
  expect choice(527) is none
  expect choice(0) is none
}

test "a stamp comes out of the budget" {
  expect choice(4_147_228, stamp_size: 10) == (1, 8)
  expect choice(4_147_227, stamp_size: 10) == (1, 7)
  expect choice(538, stamp_size: 10) == (64, 4)
  expect choice(537, stamp_size: 10) is none
  expect choice(0, stamp_size: 67) is none
}

test "the coarsest layout is the least that a budget has to hold" (width: Extent, height: Extent) {
  least = coarsest(width, height).file_size()
  expect finest(width, height, least) is not none
  expect finest(width, height, least - 1) is none
}
