// The tests in this folder run the real main on a simulated machine, as a factory's station would.
// This is how they run it.

import server/scenarios { CommandResult, read_file_bytes, run_command, write_file }
import /src/main
import /src/panels { image_in }
import /src/pgm
import /src/plain { Scene }
import /src/plain_panel

pub fn at_station(steps: fn()) { scenarios.run(main.main, autostart: false, steps) }

// Each capture's file is named after its level.
pub fn write_captures(scene: Scene) {
  for k, level in scene.levels {
    write_file("{level}", pgm.encode(image_in(scene, scene.readings[k])))
  }
}

// Writes a scene's images, and returns the command that corrects them into the file "out".
pub fn command_for(scene: Scene, options: Str) -> Text {
  write_captures(scene)
  var command = "correct {options} -o out"
  for level in scene.levels { command.add(" -l {level} {level}") }
  for (name, image) in [("dark", scene.dark), ("flat", scene.flat)] {
    readings = image else continue
    write_file(name, pgm.encode(image_in(scene, readings)))
    command.add(" --{name} {name}")
  }

  if scene.clip is some(reading) { command.add(" --clip {reading}") }
  for k, time in reverse (scene.times else []) {
    command.add(" --exposure {scene.levels[k]} {time}")
  }

  command
}

pub fn write_old_file() { write_file("out", "an earlier correction") }

// `saved` is none if --out was left as it was.
pub data Outcome { result: CommandResult, saved: List<u8>? = none }

pub fn correct_scene(scene: Scene, options: Str, has_old_file: Bool = true) -> Outcome {
  if has_old_file { write_old_file() }
  before = read_file_bytes("out")
  result = run_command(command_for(scene, options))
  after = read_file_bytes("out")
  if after == before { return Outcome { result } }

  saved = after else panic("the old file is never removed")
  Outcome { result, saved }
}

// The run has to count the dead pixels, and then exit with 2, with no grade and nothing saved.
pub fn refusal_of(scene: Scene, options: Str) -> CommandResult {
  Outcome { result, saved } = correct_scene(scene, options)
  expect result.exit_code == 2 and saved is none
  expect result.stdout.lines().map(line => line.words().first()) == ["panel", "dead"]
  result
}

// The run has to exit with 2, with no report at all and nothing saved. Returns the message.
pub fn input_error_of(scene: Scene, options: Str) -> Text {
  Outcome { result, saved } = correct_scene(scene, options)
  expect result.exit_code == 2 and result.stdout == "" and saved is none
  result.stderr
}

pub fn is_saved_for(barcode: Str) -> Bool {
  read_file_bytes("out") is some(file) and plain_panel.is_stamped_for(file, barcode)
}
