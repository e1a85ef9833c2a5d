// Makes the files that a panel may get, and chooses among them.

import ./assessment { assess }
import ./correction { bytes_of }
import ./fit { Fitted }
import ./grade { Pass }
import ./layout { Layout }
import ./odd
import ./panel { Panel }
import ./response { Response }
import ./rounding { Rounded }
import ./stamp { Serial }

pub data NoRoom { needed: Size }

// Whether the bytes fit the budget, and are a whole file with this serial number, in the finest
// layout that leaves room for its stamp.
pub spec fn is_finest(bytes: [u8], panel: Panel, budget: Int, serial: Serial?) -> Bool {
  bytes.size <= budget
    and layout.finest(panel.width, panel.height, budget, stamp.size(serial)) is some(finest)
    and correction.has_layout(bytes, finest, serial)
}

// Returns the file of the finest correction that fits the budget, stamp and all, in pieces.
pub fn correct(
  panel: Panel,
  response: Response,
  budget: Int,
  serial: Serial? = none,
) -> List<List<u8>> {
  claim if succeeds {
    correction.is_file(result, serial) and is_finest(bytes_of(result), panel, budget, serial)
  }

  // The header and the rows are the ones that were rounded, and only a stamp is added.
  claim if succeeds {
    any rounding.to_file(_, _, _) returned rounded {
      rounded.file == if serial is none { result } else { result[..result.size - 1] }
    }
  }

  claim (fails NoRoom { .. })
    == (layout.finest(panel.width, panel.height, budget, stamp.size(serial)) is none)

  correction.stamped(best_correction(panel, response, finest_layout(panel, budget, serial)), serial)
}

// Returns a file that changes no drive, in the layout that `correct` takes.
pub fn neutral(panel: Panel, budget: Int, serial: Serial?) -> List<List<u8>> {
  claim if succeeds {
    correction.is_file(result, serial) and is_finest(bytes_of(result), panel, budget, serial)
  }

  claim if succeeds {
    correction.header_in(bytes_of(result)) is some(header) and header.is_neutral()
  }

  correction.stamped(correction.neutral(finest_layout(panel, budget, serial)), serial)
}

fn finest_layout(panel: Panel, budget: Int, serial: Serial?) -> Layout {
  stamp_size = stamp.size(serial)
  layout.finest(panel.width, panel.height, budget, stamp_size)
    else fail NoRoom { needed: layout.coarsest(panel.width, panel.height).file_size() + stamp_size }
}

fn best_correction(panel: Panel, response: Response, chosen: Layout) -> List<List<u8>> {
  claim if succeeds {
    correction.is_file(result, none) and correction.has_layout(bytes_of(result), chosen, none)
  }

  claim if succeeds {
    any rounding.to_file(_, _, _) returned rounded { rounded.file == result }
  }

  // Rounding uses up the trims, so each file needs a fit of its own.
  Rounded { file, has_odd_cells } = round(panel, fit.ideal_trims(panel, response, chosen), chosen)
  if not has_odd_cells { return file }

  // Reaching odd cells coarsens all the others. That's worth it for a small blotch, and not for a
  // few scattered pixels or ones that no trim can mend. Only a prediction can tell which they are.
  var best = Candidate { earned: assess(panel, response, file).evenness(), file }
  if best.earned == :a { return take best.file }

  fitted = fit.ideal_trims(panel, response, chosen)
  odd_cells = odd.find(fitted)
  best.consider(panel, response, round(panel, odd.left_alone(fitted, odd_cells), chosen).file)
  if best.earned == :a or not odd.are_mixed(odd_cells) { return take best.file }

  blended = odd.lone_blended(fit.ideal_trims(panel, response, chosen), odd_cells)
  best.consider(panel, response, round(panel, blended, chosen).file)
  take best.file
}

fn round(panel: Panel, take fitted: Fitted, chosen: Layout) -> Rounded {
  proved require fit.rows_in(fitted.strips) == chosen.rows()

  claim correction.is_file(result.file, none)
    and correction.has_layout(bytes_of(result.file), chosen, none)
  claim rounding.to_file returned result

  rounding.to_file(fitted, chosen, fit.pivot_level(panel.levels()))
}

data Candidate { file: List<List<u8>>, earned: Pass? }

// Another file only takes its place by earning a better grade.
fn Candidate.consider(edit self, panel: Panel, response: Response, take file: List<List<u8>>) {
  claim @file == old @file or @file == file

  earned = assess(panel, response, file).evenness()
  if grade.is_better(earned, than: @earned) { self = Candidate { file, earned } }
}
