// The text that the command prints.

import ./assessment { Assessment }
import ./grade { Pass }
import ./panel { Panel }
import ./response { Unresponsive }
import ./stamp { Serial }

// It's enough to locate every dead pixel of a panel that passes.
const most_listed = 10

// Any serial number has the first line. The line after the panel's gives the dead count, and may go
// on to say where they are.
pub spec fn shows_panel(text: [u8], panel: Panel, serial: Serial?) -> Bool {
  counted = "panel       {panel.width} x {panel.height}\ndead        {panel.dead.places.size}"
  start = if serial is some(number) { "serial      {number}\n" + counted } else { counted }
  text == start or (start + " at ").is_prefix_of(text)
}

// The grade is on the last line.
pub spec fn shows_grade(text: [u8], grade: Pass?) -> Bool {
  line = match grade {
    some(:a) => "\ngrade       A"
    some(:b) => "\ngrade       B"
    some(:c) => "\ngrade       C"
    none => "\ngrade       reject"
  }

  appears_at(text, line, text.size - line.size)
}

pub fn of_panel(panel: Panel, serial: Serial?) -> Text {
  claim shows_panel(result, panel, serial)

  counted = "panel       {panel.width} x {panel.height}\ndead        {dead_pixels(panel)}"
  if serial is some(number) { "serial      {number}\n{counted}" } else { counted }
}

fn dead_pixels(panel: Panel) -> Text {
  count = panel.dead.count()
  if count == 0 { return "0" }

  var places = panel.dead.places.first_items(most_listed)
    .map(at => { "({Int(at) % panel.width}, {Int(at) / panel.width})" })

  if count > most_listed { places.push("and {count - most_listed} more") }
  "{count} at {places.join(" ")}"
}

pub fn of_correction(panel: Panel, assessment: Assessment, budget: Int) -> Text {
  claim shows_grade(result, assessment.grade)

  layout = assessment.layout
  side = layout.cell_side()
  var lines: List<Text> = [
    "correction  {side} x {side} cells, {layout.bits}-bit gains and offsets",
    "memory      {assessment.file_size.with_commas()} of {budget.with_commas()} bytes",
    "",
    "level  typical   blotch before -> after    grain before -> after",
  ]

  for k, level in panel.levels() {
    (before, after) = (assessment.before[k], assessment.after[k])
    lines.push(
      "{level}".pad_start(5)
        + "{panel.typical[k]}".pad_start(9)
        + change(before.blotch, after.blotch)
        + change(before.grain, after.grain)
    )
  }

  "{lines.join("\n")}\n\n{of_grade(assessment.grade)}"
}

pub fn of_no_correction(reason: Unresponsive) -> Text {
  claim shows_grade(result, none)

  "correction  none, as {reason}\n\n{of_grade(none)}"
}

fn of_grade(grade: Pass?) -> Text { "grade       {grade?.title else "reject"}" }

fn change(before: Int, after: Int) -> Text {
  "{percent(before).pad_start(15)} -> {percent(after).pad_start(6)}"
}

fn percent(hundredths: Int) -> Text { "{hundredths / 100}.{(hundredths % 100).zero_pad(2)}%" }
