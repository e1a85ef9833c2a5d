// Why surveying each band of each strip is surveying the whole panel.

part of assessment

spec fn Corrected.is_in(self, band: Band) -> Bool {
  band.width == @panel.width
    and band.captures == @images.captures.size
    and band.is_from(@panel.captures, @images)
    and every x in 0..band.gaps.size * lanes {
      every row in 0..band_rows {
        band.is_gap(row, x) == not @panel.works_at(x, band.top + row)
      }
    }
}

proof fn pixel_is_in_place(whole: Corrected, band: Band, capture: Int, x: Int, row: Int) {
  require whole.is_in(band), 0 <= x < band.gaps.size * lanes, 0 <= row < band_rows
  require band.is_gap(row, x) or row < band.rows

  claim identical(
    whole.basis.in_band(band, capture, x, row),
    whole.deviation(capture, x, band.top + row),
  )

  if not band.is_gap(row, x) {
    place = (band.top + row) * band.width + x
    prove band.readings(row, x) == whole.panel.captures.readings(whole.images, place)
  }
}

proof fn band_is_in_place(whole: Corrected, band: Band, sums: [ColumnSums]) {
  require whole.is_in(band), band.top % band_rows == 0, band.rows > 0, sums.size == band.captures
  require band.rows == band_rows or band.top + band.rows == whole.panel.height
  require every capture, columns in sums {
    predict.are_sums(columns, whole.basis, band, capture, band.gaps.size)
  }

  claim identical([survey.totals_in(band, sums)], whole.bands(band.top, band.top + band.rows))

  index = band.top / band_rows
  unfold whole.band(index)
  prove every capture in 0..sums.size {
    every x in 0..band.gaps.size * lanes {
      identical(sums[capture].at(x), survey.totals_of(whole.column(capture, x, index * band_rows)))
    }
  } by {
    // A column is the band's four rows.
    pixel_is_in_place(whole, band, capture, x, 0)
    pixel_is_in_place(whole, band, capture, x, 1)
    pixel_is_in_place(whole, band, capture, x, 2)
    pixel_is_in_place(whole, band, capture, x, 3)
  }

  prove identical(survey.totals_in(band, sums), whole.band(index))
}

proof fn bands_join(whole: Corrected, top: Int, middle: Int, bottom: Int) {
  require 0 <= top <= middle <= bottom

  claim identical(whole.bands(top, middle) + whole.bands(middle, bottom), whole.bands(top, bottom))
}

proof fn strips_join(whole: Corrected, strips: [Strip], end: Int) {
  require run_down_to(strips, end)

  claim identical(
    strips.flat_map(strip => whole.bands(strip.top, strip.bottom)),
    whole.bands(0, end),
  )

  if strips.last() is some(last) { strips_join(whole, strips[..strips.size - 1], last.top) }
}
