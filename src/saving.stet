// Saves the command's files. A correction is saved while it's being graded, since the disk takes
// about as long as the grading does.

import file_changes { Writer }
import io
import tasks
import ./correction { bytes_of }
import ./layout { Extent }
import ./options { Input, Refused }
import ./pgm
import ./sample

pub fn check_is_apart(out: Path, inputs: [Input]) {
  for input in inputs {
    if not io.is_same_file(input.file.path(), out) { continue }
    message = match input.role {
      :capture => "--out is one of the captures"
      :dark => "--out is the same file as --dark"
      :flat => "--out is the same file as --flat"
    }

    fail Refused { message }
  }

  if io.is_same_file(out, "/dev/stdout") and not io.is_same_file(out, "/dev/null") {
    fail Refused { message: "--out is standard output, where the report goes" }
  }
}

// A task can't edit what it captures, so the one that writes is handed the draft through a port.
type Slot { draft: Writer? }

shared port Handover = Slot { take_draft }

fn Slot.take_draft(edit self) -> Writer { @draft.take() else panic("only one task writes") }

// A draft is thrown away by failing with this.
type Unwanted {}

// Returns what `check` does. A draft is written and synced meanwhile, but it only replaces the old
// file once `check` has returned something. If that's none, or `check` fails, the old file is kept.
pub fn save_during<R: Owned, E>(
  out: Path,
  file: [List<u8>],
  check: fn() -> R? fails E | io.Error,
) -> R? {
  // Nothing is written but this file, and nowhere but at `out`.
  claim before file_changes.save_by_writer(path, _, _) { path == out }
  claim before write_draft(_, pieces) { pieces == file }
  claim before io.save(path, bytes, _) { path == out and bytes == bytes_of(file) }
  claim write_draft.calls.size <= 1
  claim never uses files except [files.read, file_changes.save_by_writer, write_draft, io.save]

  claim if succeeds and result is not none {
    (write_draft returned _ and file_changes.save_by_writer returned _) or io.save returned _
  }

  save_by_draft(out, file, check) catch io.Error { reason: :invalid, .. } {
    // A device, such as /dev/null, has no draft to write to.
    checked = try check()
    io.save(out, file.flatten())
    return checked
  }
}

fn save_by_draft<R: Owned, E>(
  out: Path,
  file: [List<u8>],
  check: fn() -> R? fails E | io.Error,
) -> R? {
  var checked: R? = none
  file_changes.save_by_writer(out, (edit draft) => {
    with Handover = Slot { draft: draft.take() } {
      (result, written) = tasks.all(check, () => write_draft(Handover.take_draft(), file))
      checked = result
      draft = written
    }

    if checked is none { fail Unwanted {} }
  }) catch Unwanted(_) {
    return none
  }

  checked
}

fn write_draft(take draft: Writer, file: [List<u8>]) -> Writer {
  // Each piece is added once and in order, and then they're synced.
  claim before Writer.add(_, bytes) { file.get(Writer.add.calls.size) == bytes }
  claim before Writer.sync(_) { Writer.add.calls.size == file.size }
  claim if succeeds { Writer.sync returned _ and Writer.add never failed }
  claim never uses files except [Writer.add, Writer.sync]

  // This task starts first, and writing holds its core. So let the check set the others to work.
  _ = tasks.sleep(0s)
  for piece in file { draft.add(piece) }
  draft.sync()
  draft
}

pub fn save_sample(width: Extent, height: Extent, folder: Path) {
  io.make_folders(folder)
  for level in sample.levels {
    io.save("{folder}/{level}.pgm", pgm.encode(sample.capture(width, height, level)))
  }
}
