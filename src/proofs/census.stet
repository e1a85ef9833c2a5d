// Why searching each row of each band of each strip is searching the whole panel.

part of census

// The pixels from row `top` down to `bottom`, as far as there are any.
spec fn rows_of(captures: Captures, images: Images, top: Int, bottom: Int) -> [Pixel] {
  all = pixels_of(captures, images)
  end = (bottom * captures.width).clamp(0, all.size)
  all[(top * captures.width).clamp(0, end)..end]
}

// The pixels of a band's first rows.
spec fn rows_in(band: Band, rows: Int) -> [Pixel] {
  if rows <= 0 { [] } else { rows_in(band, rows - 1) + pixels_in(band, rows - 1) }
}

proof fn rows_join(captures: Captures, images: Images, top: Int, middle: Int, bottom: Int) {
  require 0 <= top <= middle <= bottom

  claim rows_of(captures, images, top, middle) + rows_of(captures, images, middle, bottom)
    == rows_of(captures, images, top, bottom)
}

spec fn is_loaded(captures: Captures, images: Images, band: Band) -> Bool {
  band.width == captures.width
    and band.top + band.rows <= captures.height
    and band.captures == images.captures.size
    and band.is_from(captures, images)
}

proof fn row_is_in_place(captures: Captures, images: Images, band: Band, row: Int) {
  require is_loaded(captures, images, band), 0 <= row < band.rows

  claim pixels_in(band, row) == rows_of(captures, images, band.top + row, band.top + row + 1)
}

proof fn band_is_in_place(captures: Captures, images: Images, band: Band, rows: Int) {
  require is_loaded(captures, images, band), 0 <= rows <= band.rows

  claim rows_in(band, rows) == rows_of(captures, images, band.top, band.top + rows)

  if rows > 0 {
    band_is_in_place(captures, images, band, rows - 1)
    row_is_in_place(captures, images, band, rows - 1)
  }
}

proof fn strips_join(captures: Captures, images: Images, strips: [Strip], end: Int) {
  require run_down_to(strips, end)

  claim strips.flat_map(strip => rows_of(captures, images, strip.top, strip.bottom))
    == rows_of(captures, images, 0, end)

  if strips.last() is some(last) {
    strips_join(captures, images, strips[..strips.size - 1], last.top)
  }
}
