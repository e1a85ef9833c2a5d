// The two halves of the job. They share nothing about the correction but its file, so the grade
// can only be based on what's stored.

import ./band { band_rows }
import ./captures { Strip }
import ./correction { Correction, bytes_of }
import ./fit
import ./grade { Pass, Score }
import ./layout { Layout }
import ./panel { Panel }
import ./predict { Basis, Predictor }
import ./response { Response }
import ./rounding
import ./survey { ColumnSums, Survey, Unevenness }

pub data NoRoom { needed: Size }

// Whether the bytes fit the budget, and are a whole file in the finest layout that does.
pub spec fn is_finest(bytes: [u8], panel: Panel, budget: Int) -> Bool {
  bytes.size <= budget
    and layout.finest(panel.width, panel.height, budget) is some(finest)
    and correction.has_layout(bytes, finest)
}

// Returns the file of the finest correction that fits the budget, in pieces.
pub fn correct(panel: Panel, response: Response, budget: Int) -> List<List<u8>> {
  claim if succeeds {
    correction.is_file(result) and is_finest(bytes_of(result), panel, budget)
  }

  claim (fails NoRoom { .. }) == (layout.finest(panel.width, panel.height, budget) is none)

  chosen = layout.finest(panel.width, panel.height, budget)
    else fail NoRoom { needed: layout.coarsest(panel.width, panel.height).file_size() }
  rounding.to_file(
    fit.ideal_trims(panel, response, chosen),
    chosen,
    fit.pivot_level(panel.levels()),
  )
}

// The scores are in the order of the panel's captures. A panel with no grade is rejected.
pub data Assessment { layout: Layout, before: List<Score>, after: List<Score>, grade: Pass? }

pub fn assess(panel: Panel, response: Response, file: [List<u8>]) -> Assessment {
  claim if succeeds {
    result.grade == grade.grade(result.after, panel.dead.places.size)
  }

  claim if succeeds { correction.has_layout(bytes_of(file), result.layout) }

  stored = correction.decode(file) else panic("the file is one that `correct` made")
  Surveys { before, after } = survey_panel(panel, response, stored)
  working = panel.width * panel.height - panel.dead.count()
  scores = after.finish(working).map(seen => score(seen))
  Assessment {
    layout: stored.header.layout,
    before: before.finish(working).map(seen => score(seen)),
    after: scores,
    grade: grade.grade(scores, panel.dead.count()),
  }
}

// The panel as it was captured, and once it's corrected.
data Surveys { before: Survey, after: Survey }

fn survey_panel(panel: Panel, response: Response, stored: Correction) -> Surveys {
  empty = Survey.new(response.typical.size)
  panel.captures.fold_strips(
    cell_side: 1,
    Surveys { before: empty, after: empty },
    strip => survey_strip(panel, response, stored, strip),
    (edit all, take below) => {
      all.before.append(take below.before)
      all.after.append(take below.after)
    },
  )
}

fn survey_strip(panel: Panel, response: Response, stored: Correction, strip: Strip) -> Surveys {
  require stored.header.layout.width == panel.width
  proved require strip.top % band_rows == 0 and strip.top <= strip.bottom <= panel.height

  captures = response.typical.size
  var predictor = Predictor.new(panel.levels(), response, stored)
  var measured = List.filled_by(captures, _ => ColumnSums.new(panel.width))
  var corrected = List.filled_by(captures, _ => ColumnSums.new(panel.width))
  var before = Survey.new(captures), after = Survey.new(captures)
  var band = panel.new_band()
  for top in strip.top..strip.bottom by band_rows {
    invariant identical(predictor.basis, Basis {
      file: stored.bytes,
      levels: panel.levels(),
      response,
    })

    invariant band.captures == panel.captures.count()

    panel.load(top, min(band_rows, strip.bottom - top), edit band)
    predictor.sum(band, stored, response, edit measured, edit corrected)
    before.add(band, measured)
    after.add(band, corrected)
  }

  Surveys { before, after }
}

// The grade goes by the same rounded figures that are printed.
fn score(seen: Unevenness) -> Score {
  Score { blotch: hundredths_of_percent(seen.blotch), grain: hundredths_of_percent(seen.grain) }
}

fn hundredths_of_percent(fraction: F64) -> Int {
  (fraction * 10_000.0).round().to_int() else panic("brightness is finite")
}
