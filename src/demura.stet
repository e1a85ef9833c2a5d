// The two halves of the job. They share nothing about the correction but its file, so the grade
// can only be based on what's stored.

part proofs/demura

import ./band { Band, band_rows, lanes }
import ./captures { Images, Strip, run_down_to }
import ./correction { Correction, bytes_of }
import ./fit { Fitted }
import ./grade { Pass, Score }
import ./layout { Layout }
import ./odd
import ./panel { Panel }
import ./predict { Basis, Predictor }
import ./response { Response }
import ./rounding { Rounded }
import ./stamp { Serial }
import ./survey { ColumnSums, Survey, ColumnTotals, Unevenness }

pub data NoRoom { needed: Size }

// Whether the bytes fit the budget, and are a whole file with this serial number, in the finest
// layout that leaves room for its stamp.
pub spec fn is_finest(bytes: [u8], panel: Panel, budget: Int, serial: Serial?) -> Bool {
  bytes.size <= budget
    and layout.finest(panel.width, panel.height, budget, stamp.size(serial)) is some(finest)
    and correction.has_layout(bytes, finest, serial)
}

// Returns the file of the finest correction that fits the budget, stamp and all, in pieces.
pub fn correct(
  panel: Panel,
  response: Response,
  budget: Int,
  serial: Serial? = none,
) -> List<List<u8>> {
  claim if succeeds {
    correction.is_file(result, serial) and is_finest(bytes_of(result), panel, budget, serial)
  }

  // The header and the rows are the ones that were rounded, and only a stamp is added.
  claim if succeeds {
    any rounding.to_file(_, _, _) returned rounded {
      rounded.file == if serial is none { result } else { result[..result.size - 1] }
    }
  }

  claim (fails NoRoom { .. })
    == (layout.finest(panel.width, panel.height, budget, stamp.size(serial)) is none)

  correction.stamped(best_file(panel, response, finest_layout(panel, budget, serial)), serial)
}

// Returns a file that changes no drive, in the layout that `correct` takes.
pub fn neutral(panel: Panel, budget: Int, serial: Serial?) -> List<List<u8>> {
  claim if succeeds {
    correction.is_file(result, serial) and is_finest(bytes_of(result), panel, budget, serial)
  }

  claim if succeeds {
    correction.header_in(bytes_of(result)) is some(header) and header.is_neutral()
  }

  correction.stamped(correction.neutral(finest_layout(panel, budget, serial)), serial)
}

fn finest_layout(panel: Panel, budget: Int, serial: Serial?) -> Layout {
  stamp_size = stamp.size(serial)
  layout.finest(panel.width, panel.height, budget, stamp_size)
    else fail NoRoom { needed: layout.coarsest(panel.width, panel.height).file_size() + stamp_size }
}

fn best_file(panel: Panel, response: Response, chosen: Layout) -> List<List<u8>> {
  claim if succeeds {
    correction.is_file(result, none) and correction.has_layout(bytes_of(result), chosen, none)
  }

  claim if succeeds {
    any rounding.to_file(_, _, _) returned rounded { rounded.file == result }
  }

  // Rounding uses up the trims, so each file needs a fit of its own.
  Rounded { file, has_odd_cells } = round(panel, fit.ideal_trims(panel, response, chosen), chosen)
  if not has_odd_cells { return file }

  // Reaching odd cells coarsens all the others. That's worth it for a small blotch, and not for a
  // few scattered pixels or ones that no trim can mend. Only a prediction can tell which they are.
  var best = Candidate { earned: evenness(panel, response, file), file }
  if best.earned == :a { return take best.file }

  fitted = fit.ideal_trims(panel, response, chosen)
  odd_cells = odd.find(fitted)
  best.consider(panel, response, round(panel, odd.left_alone(fitted, odd_cells), chosen).file)
  if best.earned == :a or not odd.are_mixed(odd_cells) { return take best.file }

  blended = odd.lone_blended(fit.ideal_trims(panel, response, chosen), odd_cells)
  best.consider(panel, response, round(panel, blended, chosen).file)
  take best.file
}

fn round(panel: Panel, take fitted: Fitted, chosen: Layout) -> Rounded {
  proved require fit.rows_in(fitted.strips) == chosen.rows()

  claim correction.is_file(result.file, none)
    and correction.has_layout(bytes_of(result.file), chosen, none)
  claim rounding.to_file returned result

  rounding.to_file(fitted, chosen, fit.pivot_level(panel.levels()))
}

data Candidate { file: List<List<u8>>, earned: Pass? }

// Another file only takes its place by earning a better grade.
fn Candidate.consider(edit self, panel: Panel, response: Response, take file: List<List<u8>>) {
  claim @file == old @file or @file == file

  earned = evenness(panel, response, file)
  if grade.is_better(earned, than: @earned) { self = Candidate { file, earned } }
}

// The grade that a file would earn by its blotch and grain alone.
fn evenness(panel: Panel, response: Response, file: [List<u8>]) -> Pass? {
  stored = correction.decode(file) else panic("the file is one that `to_file` made")
  Surveys { after, .. } = survey_panel(panel, response, stored)
  working = panel.width * panel.height - panel.dead.count()
  grade.grade(after.finish(working).map(seen => score(seen)), 0)
}

// The scores are in the order of the panel's captures. A panel with no grade is rejected.
pub data Assessment {
  layout: Layout,
  serial: Serial?,
  file_size: Int,
  before: List<Score>,
  after: List<Score>,
  grade: Pass?,
}

// Whether the panel would grade better without the file, by blotch and grain alone.
pub fn Assessment.does_harm(self) -> Bool {
  claim every dead: Size {
    result or not grade.is_better(grade.grade(@before, dead), than: grade.grade(@after, dead))
  }

  grade.is_better(grade.grade(@before, 0), than: grade.grade(@after, 0))
}

// The panel with a file in its memory.
spec data Corrected { panel: Panel, images: Images, basis: Basis }

spec fn corrected_by(file: [u8], panel: Panel, response: Response, images: Images) -> Corrected {
  Corrected {
    panel,
    images,
    basis: Basis { file, levels: panel.levels(), typical: panel.typical, response },
  }
}

spec fn Corrected.deviation(self, capture: Int, x: Int, y: Int) -> F32 {
  if not @panel.works_at(x, y) { return 0.0 }
  readings = @panel.captures.readings(@images, y * @panel.width + x)
  @basis.deviation(capture, x, y, readings)
}

// The totals of each column, for each capture. Columns beyond the panel's edge are empty.
spec fn Corrected.band(self, index: Int) -> [[ColumnTotals]] {
  opaque

  range_list(0, @images.captures.size).map(capture => {
    range_list(0, @panel.width.round_up(lanes))
      .map(x => survey.totals_of(@column(capture, x, index * band_rows)))
  })
}

spec fn Corrected.column(self, capture: Int, x: Int, top: Int) -> survey.Column {
  [
    @deviation(capture, x, top),
    @deviation(capture, x, top + 1),
    @deviation(capture, x, top + 2),
    @deviation(capture, x, top + 3),
  ]
}

spec fn Corrected.bands(self, top: Int, bottom: Int) -> [[[ColumnTotals]]] {
  range_list(top.ceil_div(band_rows), bottom.ceil_div(band_rows)).map(index => @band(index))
}

pub fn assess(panel: Panel, response: Response, file: [List<u8>]) -> Assessment {
  claim if succeeds {
    result.grade == grade.grade(result.after, panel.dead.places.size)
  }

  claim if succeeds {
    correction.has_layout(bytes_of(file), result.layout, result.serial)
      and result.file_size == bytes_of(file).size
  }

  // Every level is graded.
  claim if succeeds { result.after.size == panel.captures.count() }

  // The figures come from a survey of every working pixel, as this file's bytes drive it.
  claim every images: Images {
    if succeeds and panel.captures.hold(images) {
      wanted = corrected_by(bytes_of(file), panel, response, images).bands(0, panel.height)
      any Survey.finish(surveyed, working) returned seen {
        identical(surveyed.bands, wanted)
          and working == panel.width * panel.height - panel.dead.places.size
          and result.after.size == seen.size
          and every capture, figures in seen { result.after[capture] == score(figures) }
      }
    }
  }

  claim never uses files except [files.read]

  stored = correction.decode(file) else panic("the file is one that `correct` made")
  Surveys { before, after } = survey_panel(panel, response, stored)
  working = panel.width * panel.height - panel.dead.count()
  scores = after.finish(working).map(seen => score(seen))
  Assessment {
    layout: stored.header.layout,
    serial: stored.serial,
    file_size: correction.size_of(file),
    before: before.finish(working).map(seen => score(seen)),
    after: scores,
    grade: grade.grade(scores, panel.dead.count()),
  }
}

// The panel as it was captured, and once it's corrected.
data Surveys { before: Survey, after: Survey }

fn survey_panel(panel: Panel, response: Response, stored: Correction) -> Surveys {
  claim if succeeds { result.after.captures() == panel.captures.count() }
  claim every images: Images {
    if succeeds and panel.captures.hold(images) {
      identical(
        result.after.bands,
        corrected_by(stored.bytes, panel, response, images).bands(0, panel.height),
      )
    }
  }

  empty = Survey.new(panel.captures.count())
  surveys = panel.captures.fold_strips(
    cell_side: 1,
    Surveys { before: empty, after: empty },
    strip => survey_strip(panel, response, stored, strip),
    (edit all, take below) => {
      all.before.append(take below.before)
      all.after.append(take below.after)
    },
  )

  spec strips = panel.captures.strips(1)
  prove every images: Images {
    if panel.captures.hold(images) {
      identical(
        surveys.after.bands,
        strips.flat_map(
          strip => corrected_by(stored.bytes, panel, response, images)
            .bands(strip.top, strip.bottom)
        ),
      )
    }
  }

  prove every images: Images {
    if panel.captures.hold(images) {
      identical(
        surveys.after.bands,
        corrected_by(stored.bytes, panel, response, images).bands(0, panel.height),
      )
    }
  } by {
    strips_join(corrected_by(stored.bytes, panel, response, images), strips, panel.height)
  }

  surveys
}

fn survey_strip(panel: Panel, response: Response, stored: Correction, strip: Strip) -> Surveys {
  require stored.header.layout.width == panel.width
  proved require strip.has_whole_bands(panel.height) and strip.top <= strip.bottom <= panel.height

  claim every images: Images {
    if succeeds and panel.captures.hold(images) {
      identical(
        result.after.bands,
        corrected_by(stored.bytes, panel, response, images).bands(strip.top, strip.bottom),
      )
    }
  }

  captures = panel.captures.count()
  var predictor = Predictor.new(panel.levels(), panel.typical, response, stored)
  var measured = List.filled_by(captures, _ => ColumnSums.new(panel.width))
  var corrected = List.filled_by(captures, _ => ColumnSums.new(panel.width))
  var before = Survey.new(captures), after = Survey.new(captures)
  var band = panel.new_band(), top = strip.top
  while top < strip.bottom {
    invariant strip.top <= top <= strip.bottom and (top % band_rows == 0 or top == strip.bottom)
    invariant identical(predictor.basis, Basis {
      file: stored.bytes,
      levels: panel.levels(),
      typical: panel.typical,
      response,
    })

    invariant band.captures == panel.captures.count() and corrected.size == captures
    invariant every images: Images {
      if panel.captures.hold(images) {
        identical(
          after.bands,
          corrected_by(stored.bytes, panel, response, images).bands(strip.top, top),
        )
      }
    }

    panel.load(top, min(band_rows, strip.bottom - top), edit band)
    predictor.sum(band, stored, response, edit measured, edit corrected)
    before.add(band, measured)
    after.add(band, corrected)
    prove every images: Images {
      if panel.captures.hold(images) {
        identical(
          after.bands,
          corrected_by(stored.bytes, panel, response, images).bands(strip.top, top + band.rows),
        )
      }
    } by {
      whole = corrected_by(stored.bytes, panel, response, images)
      band_is_in_place(whole, band, corrected)
      bands_join(whole, strip.top, top, top + band.rows)
    }

    top += band.rows
  }

  Surveys { before, after }
}

// The grade goes by the same rounded figures that are printed.
fn score(seen: Unevenness) -> Score {
  Score { blotch: hundredths_of_percent(seen.blotch), grain: hundredths_of_percent(seen.grain) }
}

fn hundredths_of_percent(fraction: F64) -> Int {
  (fraction * 10_000.0).round().to_int() else panic("brightness is finite")
}
