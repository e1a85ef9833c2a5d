// Saves a file while it's being graded. The disk takes about as long as the grading does.

import file_changes
import io
import tasks

type Progress { has_passed: Bool = false }

const progressed = tasks.Notify.new()

shared port Check = Progress { pass, is_passed }

fn Progress.pass(edit self) {
  @has_passed = true
  progressed.wake_all()
}

fn Progress.is_passed(self) -> Bool { @has_passed }

// Returns what `check` does. The file is written and synced meanwhile, but it only replaces the old
// one once `check` has succeeded.
pub fn save_during<R: Owned, E>(
  out: Path,
  file: [List<u8>],
  check: fn() -> R fails E | io.Error,
) -> R {
  with Check = Progress {} {
    tasks.all(
      () => {
        result = check()
        Check.pass()
        result
      },
      () => save(out, file),
    ).0
  }
}

fn save(out: Path, file: [List<u8>]) {
  // This task starts first, and writing holds its core. So let `check` set the others to work.
  _ = tasks.sleep(0s)
  file_changes.save_by_writer(out, (edit writer) => {
    for piece in file { writer.add(piece) }
    writer.sync()
    wait_for_check(out)
  }) catch io.Error { reason: :invalid, .. } {
    // A device, such as /dev/stdout, has no draft to write to.
    wait_for_check(out)
    io.save(out, file.flatten())
  }
}

fn wait_for_check(out: Path) {
  if not progressed.wait_until(() => Check.is_passed()) { fail io.error(out, :canceled) }
}
