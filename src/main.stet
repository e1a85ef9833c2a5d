// Runs the command, prints its report and chooses its exit code. Only `raster` and `saving` touch
// files.

import cli
import io
import system
import ./assessment { Assessment }
import ./calibration { Unusable }
import ./captures { Mismatch }
import ./choice
import ./exposure { Mistake }
import ./grade { Pass }
import ./inputs { read_panel }
import ./options { Command, Refused }
import ./panel { Panel }
import ./raster { Malformed }
import ./report
import ./response { Response }
import ./saving { save_sample }
import ./stamp { Serial }

const passed: u8 = 0
const rejected: u8 = 1
const not_graded: u8 = 2

// The panel gets the grade that its file was assessed at. With no file, it's rejected.
spec fn is_verdict(given: Pass?) -> Bool {
  (last choice.save_best returned assessment and assessment.grade == given)
    or (choice.save_best never called and given is none)
}

fn correct(panel: Panel, budget: Int, out: Path, serial: Serial?) -> u8 {
  claim never uses files except [files.read, choice.save_best]

  // Any serial number and the dead count are printed first, whatever happens. The grade follows,
  // unless this fails.
  claim Console.print.calls.size == if succeeds { 2 } else { 1 }
  claim before Console.print(text) {
    if not Console.print called {
      report.shows_panel(text, panel, serial)
    } else {
      every given: Pass? {
        if is_verdict(given) { report.shows_grade(text, given) }
      }
    }
  }

  // The file is chosen for this very panel, with these options.
  claim before choice.save_best(chosen_for, _, limit, path, stamped) {
    identical(chosen_for, panel) and limit == budget and path == out and stamped == serial
  }

  claim choice.save_best.calls.size <= 1

  claim if succeeds {
    result == if is_verdict(none) { 1 } else { 0 }
  }

  // If a correction can be made, a file is saved whatever its grade. A panel only passes with one.
  claim if succeeds {
    (result == 1 and Response.of failed _) or saving.save_during<Assessment> returned some(_)
  }

  // No panel gets a worse grade than it would earn uncorrected.
  claim if succeeds and choice.save_best called {
    last choice.save_best returned assessment
      and not grade.is_better(
        grade.grade(assessment.before, panel.dead.places.size),
        than: assessment.grade,
      )
  }

  // No correction can pass a panel that has more than 10 dead pixels.
  claim if succeeds and panel.dead.places.size > 10 { result == 1 }

  // After a mistake with the camera, nothing is graded or saved, whatever the budget or dead count.
  claim (fails Mistake) == (panel.mistake is not none)
  claim if panel.mistake is not none { saving.save_during never called }

  // This comes first, so that dead pixels are counted even if nothing can be corrected.
  Console.print(report.of_panel(panel, serial))
  if panel.mistake is some(mistake) { fail mistake }

  response = Response.of(panel) catch reason {
    // With few dead pixels, the fault may well be in the captures, so the panel isn't blamed.
    if reason is not :all_dead and grade.grade([], panel.dead.count()) is not none { fail reason }
    Console.print(report.of_no_correction(reason))
    return rejected
  }

  assessment = choice.save_best(panel, response, budget, out, serial)
  prove if panel.dead.places.size > 10 { assessment.grade is none }
  Console.print(report.of_correction(panel, assessment, budget))
  if assessment.grade is none { rejected } else { passed }
}

fn run(command: Command) -> u8 {
  // `correct` gets the budget, the path and the serial number that were asked for, and nothing else
  // writes for it.
  claim before correct(panel, budget, out, serial) {
    command is :correct(options)
      and budget == options.budget.bytes
      and out == options.out.path()
      and (serial is none) == (options.serial is none)
      and (if serial is some(text) and options.serial is some(given) { text == given.text() })
      and any read_panel(given) returned read { given == options and identical(read, panel) }
  }

  claim if command is :correct(_) and succeeds { correct returned result }
  claim if command is :correct(_) { save_sample never called }
  claim correct.calls.size <= 1
  claim never uses files except [files.read, correct, save_sample]
  claim never uses Stdout except [correct]

  match command {
    :correct(options) => {
      serial = options.checked_serial()
      correct(read_panel(options), options.budget.bytes, options.out.path(), serial)
    }
    :sample(options) => {
      save_sample(options.width, options.height, options.out.path())
      0
    }
  }
}

pub fn main() -> u8 {
  claim before run(command) { last cli.read<Command> returned asked and asked == command }
  claim run called or cli.read<Command> failed _
  claim every run(_) returned code { result == code }
  claim if run failed _ { result == 2 }
  claim run.calls.size <= 1
  claim never uses files except [run]

  command = cli.read<Command>("demura") catch e { return cli.report(e) }
  run(command) catch failure {
    message = match failure {
      Refused(refused) => refused.message
      Malformed(file) => "\"{file.name}\": {file.problem.message}"
      choice.NoRoom(room) =>
        "the budget is too small: the coarsest correction takes {room.needed} bytes"
      Mismatch(mismatch) => "{mismatch}"
      Unusable(flaw) => "{flaw}"
      Mistake(mistake) => "{mistake}"
      response.Unresponsive(reason) => "{reason}"
      io.Error(error) => "{error}"
    }

    io.report(not_graded, "demura: {system.unquoted_line(message)}")
  }
}
