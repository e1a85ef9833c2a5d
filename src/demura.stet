// The two halves of the job. They share nothing about the correction but its file, so the grade
// can only be based on what's stored.

import ./correction
import ./fit
import ./grade { Pass, Score }
import ./layout { Layout }
import ./panel { Panel }
import ./predict
import ./response { Response }
import ./rounding
import ./survey { Unevenness }

pub data NoRoom { needed: Size }

// Returns the file of the finest correction that fits the budget.
pub fn correct(panel: Panel, response: Response, budget: Int) -> List<u8> {
  claim if succeeds { result.size <= budget }
  claim fails == (layout.finest(panel.width, panel.height, budget) is none)

  chosen = layout.finest(panel.width, panel.height, budget)
    else fail NoRoom { needed: layout.coarsest(panel.width, panel.height).file_size() }
  rounding.to_file(
    fit.ideal_trims(panel, response, chosen),
    chosen,
    fit.pivot_level(panel.levels()),
  )
}

// The scores are in the order of the panel's captures. A panel with no grade is rejected.
pub data Assessment { layout: Layout, before: List<Score>, after: List<Score>, grade: Pass? }

pub fn assess(panel: Panel, response: Response, file: [u8]) -> Assessment {
  claim result.grade == grade.grade(result.after, panel.dead.is_dead.count(is_dead => is_dead))

  stored = correction.decode(file) else panic("the file is one that `correct` made")
  before = survey.survey(panel, response.typical, y => survey.measured_row(panel, y))
  after =
    survey.survey(panel, response.typical, y => predict.corrected_row(panel, response, stored, y))
  scores = after.map(seen => score(seen))
  Assessment {
    layout: stored.header.layout,
    before: before.map(seen => score(seen)),
    after: scores,
    grade: grade.grade(scores, panel.dead.count),
  }
}

// The grade goes by the same rounded figures that are printed.
fn score(seen: Unevenness) -> Score {
  Score { blotch: hundredths_of_percent(seen.blotch), grain: hundredths_of_percent(seen.grain) }
}

fn hundredths_of_percent(fraction: F64) -> Int {
  (fraction * 10_000.0).round().to_int() else panic("brightness is finite")
}
