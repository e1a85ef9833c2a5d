// The command line's options. The comments on them are what --help prints.

import cli
import ./budget { Budget }
import ./captures { Level, Time }
import ./layout { Extent }
import ./stamp { Serial }

// Evens out a display panel's blotches, and grades the panel.
pub type Command =
  | correct(Correct)  // build a panel's correction from its captures, and grade it
  | sample(Sample)    // make up a panel's captures, to try the command with

pub data Correct {
  captures: List<(Level, cli.File)>,  // a gray level from 1 to 255, and its PGM image
  budget: Budget,  // the panel's memory, as in 500000, 64K or 2M, where K is 1,024
  out: cli.File,  // where to save the correction
  clip: Int?,  // the least reading that's clipped, if that's below the images' maximum value
  dark: cli.File?,  // an image taken with the lens capped
  flat: cli.File?,  // an image of an evenly lit surface
  exposures: List<(Level, Time)>,  // a capture's exposure time, for every level or for none
  serial: cli.AnyText?,  // the panel's serial number, to stamp the file with
}

pub data Sample {
  width: Extent = 1920,
  height: Extent = 1080,
  out: cli.File,  // where to save 16.pgm, 32.pgm, 64.pgm, 128.pgm and 192.pgm
}

pub Command is cli.Cli
pub Sample is cli.Cli { out as "-o --out FOLDER" }

pub Correct is cli.Cli {
  captures as "-l --level LEVEL FILE",
  budget as "-b --budget BYTES",
  out as "-o --out FILE",
  clip as "--clip N",
  dark as "--dark FILE",
  flat as "--flat FILE",
  exposures as "--exposure LEVEL TIME",
  serial as "--serial TEXT"
}

pub data Refused { message: Text }

// A serial number may start with a dash, which is why the option takes any text.
pub fn Correct.checked_serial(self) -> Serial? {
  given = try @serial
  serial = Serial.of(given.text())
    else fail Refused { message: "--serial must be 1 to 64 ASCII letters, digits, '-', '_' or '.'" }
  serial
}

pub type Role = capture | dark | flat

// An image that the command reads.
pub data Input { role: Role, file: cli.File }

// The captures are in the order that they were given.
pub fn Correct.inputs(self) -> List<Input> {
  var inputs = @captures.map(((_, file)) => Input { role: :capture, file })
  if @dark is some(file) { inputs.push(Input { role: :dark, file }) }
  if @flat is some(file) { inputs.push(Input { role: :flat, file }) }
  inputs
}
