// Grades a panel with a correction file in its memory. This is told nothing about the correction
// but its file, so the grade can only be based on what's stored.

part proofs/assessment

import ./band { Band, band_rows, lanes }
import ./captures { Images, Strip, run_down_to }
import ./correction { Correction, bytes_of }
import ./grade { Pass, Score }
import ./layout { Layout }
import ./panel { Panel }
import ./predict { Basis, Predictor }
import ./response { Response }
import ./stamp { Serial }
import ./survey { ColumnSums, Survey, ColumnTotals, Unevenness }

// The scores are in the order of the panel's captures. A panel with no grade is rejected.
pub data Assessment {
  layout: Layout,
  serial: Serial?,
  file_size: Int,
  before: List<Score>,
  after: List<Score>,
  grade: Pass?,
}

// The grade that the file earns by its blotch and grain alone.
pub fn Assessment.evenness(self) -> Pass? { grade.grade(@after, 0) }

// Whether the panel would grade better without the file, by blotch and grain alone.
pub fn Assessment.does_harm(self) -> Bool {
  claim every dead: Size {
    result or not grade.is_better(grade.grade(@before, dead), than: grade.grade(@after, dead))
  }

  grade.is_better(grade.grade(@before, 0), than: @evenness())
}

// The panel with a file in its memory.
spec data Corrected { panel: Panel, images: Images, basis: Basis }

spec fn corrected_by(file: [u8], panel: Panel, response: Response, images: Images) -> Corrected {
  Corrected {
    panel,
    images,
    basis: Basis { file, levels: panel.levels(), typical: panel.typical, response },
  }
}

spec fn Corrected.deviation(self, capture: Int, x: Int, y: Int) -> F32 {
  if not @panel.works_at(x, y) { return 0.0 }
  readings = @panel.captures.readings(@images, y * @panel.width + x)
  @basis.deviation(capture, x, y, readings)
}

// The totals of each column, for each capture. Columns beyond the panel's edge are empty.
spec fn Corrected.band(self, index: Int) -> [[ColumnTotals]] {
  opaque

  range_list(0, @images.captures.size).map(capture => {
    range_list(0, @panel.width.round_up(lanes))
      .map(x => survey.totals_of(@column(capture, x, index * band_rows)))
  })
}

spec fn Corrected.column(self, capture: Int, x: Int, top: Int) -> survey.Column {
  [
    @deviation(capture, x, top),
    @deviation(capture, x, top + 1),
    @deviation(capture, x, top + 2),
    @deviation(capture, x, top + 3),
  ]
}

spec fn Corrected.bands(self, top: Int, bottom: Int) -> [[[ColumnTotals]]] {
  range_list(top.ceil_div(band_rows), bottom.ceil_div(band_rows)).map(index => @band(index))
}

pub fn assess(panel: Panel, response: Response, file: [List<u8>]) -> Assessment {
  claim if succeeds {
    result.grade == grade.grade(result.after, panel.dead.places.size)
  }

  claim if succeeds {
    correction.has_layout(bytes_of(file), result.layout, result.serial)
      and result.file_size == bytes_of(file).size
  }

  // Every level is graded.
  claim if succeeds { result.after.size == panel.captures.count() }

  // The figures come from a survey of every working pixel, as this file's bytes drive it.
  claim every images: Images {
    if succeeds and panel.captures.hold(images) {
      wanted = corrected_by(bytes_of(file), panel, response, images).bands(0, panel.height)
      any Survey.finish(surveyed, working) returned seen {
        identical(surveyed.bands, wanted)
          and working == panel.width * panel.height - panel.dead.places.size
          and result.after.size == seen.size
          and every capture, figures in seen { result.after[capture] == score(figures) }
      }
    }
  }

  claim never uses files except [files.read]

  stored = correction.decode(file) else panic("only a whole file is assessed")
  Surveys { before, after } = survey_panel(panel, response, stored)
  working = panel.width * panel.height - panel.dead.count()
  scores = after.finish(working).map(seen => score(seen))
  Assessment {
    layout: stored.header.layout,
    serial: stored.serial,
    file_size: correction.size_of(file),
    before: before.finish(working).map(seen => score(seen)),
    after: scores,
    grade: grade.grade(scores, panel.dead.count()),
  }
}

// The panel as it was captured, and once it's corrected.
data Surveys { before: Survey, after: Survey }

fn survey_panel(panel: Panel, response: Response, stored: Correction) -> Surveys {
  claim if succeeds { result.after.captures() == panel.captures.count() }
  claim every images: Images {
    if succeeds and panel.captures.hold(images) {
      identical(
        result.after.bands,
        corrected_by(stored.bytes, panel, response, images).bands(0, panel.height),
      )
    }
  }

  empty = Survey.new(panel.captures.count())
  surveys = panel.captures.fold_strips(
    cell_side: 1,
    Surveys { before: empty, after: empty },
    strip => survey_strip(panel, response, stored, strip),
    (edit all, take below) => {
      all.before.append(take below.before)
      all.after.append(take below.after)
    },
  )

  spec strips = panel.captures.strips(1)
  prove every images: Images {
    if panel.captures.hold(images) {
      identical(
        surveys.after.bands,
        strips.flat_map(
          strip => corrected_by(stored.bytes, panel, response, images)
            .bands(strip.top, strip.bottom)
        ),
      )
    }
  }

  prove every images: Images {
    if panel.captures.hold(images) {
      identical(
        surveys.after.bands,
        corrected_by(stored.bytes, panel, response, images).bands(0, panel.height),
      )
    }
  } by {
    strips_join(corrected_by(stored.bytes, panel, response, images), strips, panel.height)
  }

  surveys
}

fn survey_strip(panel: Panel, response: Response, stored: Correction, strip: Strip) -> Surveys {
  require stored.header.layout.width == panel.width
  proved require strip.has_whole_bands(panel.height) and strip.top <= strip.bottom <= panel.height

  claim every images: Images {
    if succeeds and panel.captures.hold(images) {
      identical(
        result.after.bands,
        corrected_by(stored.bytes, panel, response, images).bands(strip.top, strip.bottom),
      )
    }
  }

  captures = panel.captures.count()
  var predictor = Predictor.new(panel.levels(), panel.typical, response, stored)
  var measured = List.filled_by(captures, _ => ColumnSums.new(panel.width))
  var corrected = List.filled_by(captures, _ => ColumnSums.new(panel.width))
  var before = Survey.new(captures), after = Survey.new(captures)
  var band = panel.new_band(), top = strip.top
  while top < strip.bottom {
    invariant strip.top <= top <= strip.bottom and (top % band_rows == 0 or top == strip.bottom)
    invariant identical(predictor.basis, Basis {
      file: stored.bytes,
      levels: panel.levels(),
      typical: panel.typical,
      response,
    })

    invariant band.captures == panel.captures.count() and corrected.size == captures
    invariant every images: Images {
      if panel.captures.hold(images) {
        identical(
          after.bands,
          corrected_by(stored.bytes, panel, response, images).bands(strip.top, top),
        )
      }
    }

    panel.load(top, min(band_rows, strip.bottom - top), edit band)
    predictor.sum(band, stored, response, edit measured, edit corrected)
    before.add(band, measured)
    after.add(band, corrected)
    prove every images: Images {
      if panel.captures.hold(images) {
        identical(
          after.bands,
          corrected_by(stored.bytes, panel, response, images).bands(strip.top, top + band.rows),
        )
      }
    } by {
      whole = corrected_by(stored.bytes, panel, response, images)
      band_is_in_place(whole, band, corrected)
      bands_join(whole, strip.top, top, top + band.rows)
    }

    top += band.rows
  }

  Surveys { before, after }
}

// The grade goes by the same rounded figures that are printed.
fn score(seen: Unevenness) -> Score {
  Score { blotch: hundredths_of_percent(seen.blotch), grain: hundredths_of_percent(seen.grain) }
}

fn hundredths_of_percent(fraction: F64) -> Int {
  (fraction * 10_000.0).round().to_int() else panic("brightness is finite")
}
