// Why searching each row of each band of each strip is searching the whole panel.

part of census

// The pixels from row `top` down to `bottom`, as far as there are any.
spec fn Compared.rows(self, width: Int, top: Int, bottom: Int) -> [Pixel] {
  all = @pixels()
  end = (bottom * width).clamp(0, all.size)
  all[(top * width).clamp(0, end)..end]
}

spec fn Compared.is_in(self, band: Band) -> Bool {
  band.has_rows_of(0, @darkest) and band.has_rows_of(band.captures - 1, @brightest)
}

proof fn rows_join(compared: Compared, width: Int, top: Int, middle: Int, bottom: Int) {
  require width > 0, 0 <= top <= middle <= bottom

  claim compared.rows(width, top, middle) + compared.rows(width, middle, bottom)
    == compared.rows(width, top, bottom)
}

proof fn row_is_in_place(compared: Compared, width: Int, y: Int, darkest: [u8], brightest: [u8]) {
  spec (from, to) = (y * 2 * width, (y + 1) * 2 * width)

  require width > 0, y >= 0, to <= compared.darkest.size, to <= compared.brightest.size
  require darkest == compared.darkest[from..to], brightest == compared.brightest[from..to]

  claim pixels_of(darkest, brightest, y * width) == compared.rows(width, y, y + 1)
}

proof fn strips_join(compared: Compared, width: Int, strips: [Strip], end: Int) {
  require width > 0, reach(strips, end)

  claim strips.flat_map(strip => compared.rows(width, strip.top, strip.bottom))
    == compared.rows(width, 0, end)

  if strips.last() is some(last) {
    strips_join(compared, width, strips[..strips.size - 1], last.top)
  }
}
