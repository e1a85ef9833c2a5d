// The text that the command prints.

import ./demura { Assessment }
import ./grade { Pass }
import ./panel { Panel }
import ./response { Response }

// It's enough to locate every dead pixel of a panel that passes.
const most_listed = 10

pub fn of_panel(panel: Panel) -> Text {
  "panel       {panel.width} x {panel.height}\ndead        {dead_pixels(panel)}"
}

fn dead_pixels(panel: Panel) -> Text {
  count = panel.dead.count()
  if count == 0 { return "0" }

  var places = panel.dead.places.first_items(most_listed)
    .map(at => { "({Int(at) % panel.width}, {Int(at) / panel.width})" })

  if count > most_listed { places.push("and {count - most_listed} more") }
  "{count} at {places.join(" ")}"
}

pub fn of_correction(
  panel: Panel,
  response: Response,
  assessment: Assessment,
  budget: Int,
) -> Text {
  layout = assessment.layout
  side = layout.cell_side()
  var lines: List<Text> = [
    "correction  {side} x {side} cells, {layout.bits}-bit gains and offsets",
    "memory      {layout.file_size().with_commas()} of {budget.with_commas()} bytes",
    "",
    "level  typical   blotch before -> after    grain before -> after",
  ]

  for k, level in panel.levels() {
    (before, after) = (assessment.before[k], assessment.after[k])
    lines.push(
      "{level}".pad_start(5)
        + "{response.typical[k]}".pad_start(9)
        + change(before.blotch, after.blotch)
        + change(before.grain, after.grain)
    )
  }

  "{lines.join("\n")}\n\n{of_grade(assessment.grade)}"
}

pub fn of_grade(grade: Pass?) -> Text { "grade       {grade?.title else "reject"}" }

fn change(before: Int, after: Int) -> Text {
  "{percent(before).pad_start(15)} -> {percent(after).pad_start(6)}"
}

fn percent(hundredths: Int) -> Text { "{hundredths / 100}.{(hundredths % 100).zero_pad(2)}%" }
