// Decides which file a panel gets, and saves it. There are up to four, all in the finest layout
// that fits, and each is only kept if it grades better than those before it, by blotch and grain:
//
//   1. Every cell is corrected.
//   2. The odd cells are left alone.
//   3. The lone cells are blended in, and the other odd ones are corrected.
//   4. The neutral file, which changes nothing.
//
// The best of the first three is *the correction*. Grading it also shows what the neutral file
// would earn, so that one is only made if it's needed.

import file_changes
import io
import ./assessment { Assessment, assess }
import ./correction { bytes_of }
import ./fit { Fitted }
import ./grade { Pass }
import ./layout { Layout }
import ./odd
import ./panel { Panel }
import ./response { Response }
import ./rounding { Rounded }
import ./saving
import ./stamp { Serial }

pub data NoRoom { needed: Size }

// Whether the bytes fit the budget, and are a whole file with this serial number, in the finest
// layout that leaves room for its stamp.
pub spec fn is_finest(bytes: [u8], panel: Panel, budget: Int, serial: Serial?) -> Bool {
  bytes.size <= budget
    and layout.finest(panel.width, panel.height, budget, stamp.size(serial)) is some(finest)
    and correction.has_layout(bytes, finest, serial)
}

// They're tried in this order.
type Kind = corrected | uncorrected

// Returns the assessment of the file that it saved.
pub fn save_best(
  panel: Panel,
  response: Response,
  budget: Int,
  out: Path,
  serial: Serial?,
) -> Assessment {
  // What's written fits the budget, in the finest layout that does, and goes to `out`. It ends with
  // the serial number's stamp, or with its last row if there's none.
  claim before saving.write_draft(_, written) {
    is_finest(bytes_of(written), panel, budget, serial)
  }

  claim before file_changes.save_by_writer(path, _, _) { path == out }
  claim before io.save(path, written, _) {
    path == out and is_finest(written, panel, budget, serial)
  }

  claim never uses files except [files.read, save_if_harmless]

  // The file is the correction, unless that does harm, and then it's the neutral one.
  claim before save_if_harmless(assessed, _, graded, _) {
    identical(assessed, panel)
      and correction.is_file(graded, serial)
      and if save_if_harmless called {
        last save_if_harmless returned none and neutral returned graded
      } else {
        correct returned graded
      }
  }

  claim if succeeds {
    last save_if_harmless returned some(saved)
      and saved == result
      and saving.save_during<Assessment> returned some(_)
  }

  for kind in Kind.all {
    file = match kind {
      :corrected => correct(panel, response, budget, serial)
      :uncorrected => neutral(panel, budget, serial)
    }

    if save_if_harmless(panel, response, file, out) is some(assessment) { return assessment }
  }

  panic("the neutral file leaves each pixel as it was measured")
}

// Grades a file while it's being saved. If the panel is better off without it, this returns none
// and keeps the old file. Finding that out first would cost every panel another pass.
fn save_if_harmless(panel: Panel, response: Response, file: [List<u8>], out: Path) -> Assessment? {
  // A draft only takes the old file's place once the very bytes in it have been graded, and found
  // to do no harm. If there can't be a draft, as for a device, nothing is written until then.
  claim before Disk.publish(_, _, _) {
    any assess(_, _, graded) returned assessment {
      not assessment.does_harm()
        and (file_changes.save_by_writer failed _
          or any saving.write_draft(_, written) returned _ { written == graded })
    }
  }

  claim before io.save(_, written, _) {
    any assess(_, _, graded) returned assessment {
      not assessment.does_harm() and written == bytes_of(graded)
    }
  }

  claim never uses files except [files.read, saving.save_during]

  claim before assess(assessed, _, graded) { identical(assessed, panel) and graded == file }
  claim if succeeds {
    last assess returned assessment
      and result == if assessment.does_harm() { none } else { assessment }
  }

  claim if succeeds and result is not none { saving.save_during<Assessment> returned some(_) }

  saving.save_during(out, file, () => {
    assessment = assess(panel, response, file)
    if assessment.does_harm() { none } else { assessment }
  })
}

// Returns the file of the finest correction that fits the budget, stamp and all, in pieces.
pub fn correct(
  panel: Panel,
  response: Response,
  budget: Int,
  serial: Serial? = none,
) -> List<List<u8>> {
  claim if succeeds {
    correction.is_file(result, serial) and is_finest(bytes_of(result), panel, budget, serial)
  }

  // The header and the rows are the ones that were rounded, and only a stamp is added.
  claim if succeeds {
    any rounding.to_file(_, _, _) returned rounded {
      rounded.file == if serial is none { result } else { result[..result.size - 1] }
    }
  }

  claim (fails NoRoom { .. })
    == (layout.finest(panel.width, panel.height, budget, stamp.size(serial)) is none)

  correction.stamped(best_correction(panel, response, finest_layout(panel, budget, serial)), serial)
}

// Returns a file that changes no drive, in the layout that `correct` takes.
pub fn neutral(panel: Panel, budget: Int, serial: Serial?) -> List<List<u8>> {
  claim if succeeds {
    correction.is_file(result, serial) and is_finest(bytes_of(result), panel, budget, serial)
  }

  claim if succeeds {
    correction.header_in(bytes_of(result)) is some(header) and header.is_neutral()
  }

  correction.stamped(correction.neutral(finest_layout(panel, budget, serial)), serial)
}

fn finest_layout(panel: Panel, budget: Int, serial: Serial?) -> Layout {
  stamp_size = stamp.size(serial)
  layout.finest(panel.width, panel.height, budget, stamp_size)
    else fail NoRoom { needed: layout.coarsest(panel.width, panel.height).file_size() + stamp_size }
}

fn best_correction(panel: Panel, response: Response, chosen: Layout) -> List<List<u8>> {
  claim if succeeds {
    correction.is_file(result, none) and correction.has_layout(bytes_of(result), chosen, none)
  }

  claim if succeeds {
    any rounding.to_file(_, _, _) returned rounded { rounded.file == result }
  }

  // Rounding uses up the trims, so each file needs a fit of its own.
  Rounded { file, has_odd_cells } = round(panel, fit.ideal_trims(panel, response, chosen), chosen)
  if not has_odd_cells { return file }

  // Reaching odd cells coarsens all the others. That's worth it for a small blotch, and not for a
  // few scattered pixels or ones that no trim can mend. Only a prediction can tell which they are.
  var best = Candidate { earned: assess(panel, response, file).evenness(), file }
  if best.earned == :a { return take best.file }

  fitted = fit.ideal_trims(panel, response, chosen)
  odd_cells = odd.find(fitted)
  best.consider(panel, response, round(panel, odd.left_alone(fitted, odd_cells), chosen).file)
  if best.earned == :a or not odd.are_mixed(odd_cells) { return take best.file }

  blended = odd.lone_blended(fit.ideal_trims(panel, response, chosen), odd_cells)
  best.consider(panel, response, round(panel, blended, chosen).file)
  take best.file
}

fn round(panel: Panel, take fitted: Fitted, chosen: Layout) -> Rounded {
  proved require fit.rows_in(fitted.strips) == chosen.rows()

  claim correction.is_file(result.file, none)
    and correction.has_layout(bytes_of(result.file), chosen, none)
  claim rounding.to_file returned result

  rounding.to_file(fitted, chosen, fit.pivot_level(panel.levels()))
}

data Candidate { file: List<List<u8>>, earned: Pass? }

// Another file only takes its place by earning a better grade.
fn Candidate.consider(edit self, panel: Panel, response: Response, take file: List<List<u8>>) {
  claim @file == old @file or @file == file

  earned = assess(panel, response, file).evenness()
  if grade.is_better(earned, than: @earned) { self = Candidate { file, earned } }
}
