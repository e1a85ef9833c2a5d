// The command's main job, from the captures to the report and the saved file. The tests of its
// other rules are in command/, a file for each.

import server/scenarios { CommandResult, check_all_or_nothing, check_concurrent, run_command }
import ./panels { scene_of, square_law }
import ./plain { Scene }
import ./plain_panel
import ./command/scenes { blotchy_scene, even_scene, small_scene }
import ./command/station { Outcome, at_station, command_for, correct_scene, write_old_file }
import ./sample

// No layout evens this out, so each figure differs from the others.
fn speckled(x: Int, y: Int, level: F64) -> F64 {
  square_law(level * (1.0 + 0.002 * F64(x) + 0.02 * F64(x * x + 3 * y).sin()))
}

fn percent(fraction: F64) -> Text { "{((fraction * 10_000.0).round() / 100.0).to_fixed(2)}%" }

// Its top left 4 by 2 pixels are 4 levels too bright.
fn bright_corner_scene() -> Scene {
  var scene = even_scene(8, [(40, 40), (80, 80), (120, 120)])
  for edit readings in scene.readings {
    for place in [0, 1, 2, 3, 8, 9, 10, 11] { readings[place] += 4 }
  }

  scene
}

test "a panel is corrected and graded" with scenarios {
  at_station(() => {
    Outcome { result, saved } = correct_scene(blotchy_scene(), "--budget 1K", has_old_file: false)
    expect result == CommandResult {
      stdout: """
        panel       16 x 8
        dead        1 at (13, 2)
        correction  1 x 1 cells, 8-bit gains and offsets
        memory      274 of 1,024 bytes

        level  typical   blotch before -> after    grain before -> after
           20      400         10.50% ->  0.00%         10.54% ->  0.00%
           60     3600          3.39% ->  0.00%          3.40% ->  0.00%
          180    32400          1.12% ->  0.00%          1.12% ->  0.00%

        grade       B

        """,
    }

    expect saved?.size == 274
  })
}

test "an offset evens out a bright corner" with scenarios {
  at_station(() => {
    expect correct_scene(bright_corner_scene(), "-b 100").result == CommandResult {
      stdout: """
        panel       8 x 4
        dead        0
        correction  1 x 1 cells, 8-bit gains and offsets
        memory      82 of 100 bytes

        level  typical   blotch before -> after    grain before -> after
           40       40          2.50% ->  0.00%          5.00% ->  0.00%
           80       80          1.25% ->  0.00%          2.50% ->  0.00%
          120      120          0.83% ->  0.00%          1.67% ->  0.00%

        grade       A

        """,
    }
  })
}

test "dead pixels cost grades, but don't spoil their cells' correction" with scenarios {
  var scene = bright_corner_scene()
  for edit readings in scene.readings {
    for place in [1, 14, 20, 31] { readings[place] = 0 }
  }

  at_station(() => {
    expect correct_scene(scene, "-b 49").result == CommandResult {
      stdout: """
        panel       8 x 4
        dead        4 at (1, 0) (6, 1) (4, 2) (7, 3)
        correction  2 x 2 cells, 8-bit gains and offsets
        memory      34 of 49 bytes

        level  typical   blotch before -> after    grain before -> after
           40       40          2.50% ->  0.00%          5.00% ->  0.00%
           80       80          1.25% ->  0.00%          2.50% ->  0.00%
          120      120          0.83% ->  0.00%          1.67% ->  0.00%

        grade       C

        """,
    }
  })
}

test "the sample panel passes once it's corrected" with scenarios {
  at_station(() => {
    expect run_command("sample --width 60 --height 30 -o demo") == CommandResult {}
    captures = sample.levels.map(level => "-l {level} demo/{level}.pgm").join(" ")
    expect run_command("correct {captures} -b 4K -o out") == CommandResult {
      stdout: """
        panel       60 x 30
        dead        2 at (15, 10) (40, 15)
        correction  1 x 1 cells, 8-bit gains and offsets
        memory      3,618 of 4,096 bytes

        level  typical   blotch before -> after    grain before -> after
           16      202         18.26% ->  0.09%          9.01% ->  0.26%
           32      930         11.83% ->  0.09%          5.48% ->  0.15%
           64     4281          8.61% ->  0.02%          4.21% ->  0.07%
          128    19682          7.06% ->  0.02%          3.85% ->  0.04%
          192    48044          6.52% ->  0.03%          3.79% ->  0.04%

        grade       B

        """,
    }
  })
}

test "the printed layout and figures are those of the file that was saved" with scenarios {
  (budget, cells, size) = each(
    (200, "1 x 1 cells, 5-bit", 178),
    (40, "4 x 4 cells, 8-bit", 34),
    (19, "16 x 16 cells, 4-bit", 19),
  )

  scene = scene_of(16, 8, [20, 60, 180], speckled)
  measured = plain.measure(scene)
  at_station(() => {
    outcome = correct_scene(small_scene(speckled), "-b {budget}")
    lines = outcome.result.stdout.lines()
    saved = outcome.saved else panic("it was saved")
    expect lines[2] == "correction  {cells} gains and offsets"
    expect lines[3] == "memory      {size} of {budget} bytes" and saved.size == size

    (before, after) = (measured.before(), measured.after(saved))
    for k, level in scene.levels {
      blotch = "{percent(before[k].0)} -> {percent(after[k].0)}"
      grain = "{percent(before[k].1)} -> {percent(after[k].1)}"
      expect lines[6 + k].words().list().join(" ")
        == "{level} {measured.typical[k]} {blotch} {grain}"
    }
  })
}

test "a rejected panel exits with 1, and its correction is still saved" with scenarios {
  at_station(() => {
    Outcome { result, saved } = correct_scene(blotchy_scene(), "-b 19")
    expect result.exit_code == 1 and result.stdout.ends_with("grade       reject\n")
    expect saved?.size == 19
  })
}

test "a very bright pixel is graded by how far the saved file dims it" with scenarios {
  scene = scene_of(64, 64, [16, 64, 128, 255], (x, y, level) => {
    if (x, y) == (20, 20) and level == 255.0 { 61_200.0 } else { 40.0 * level }
  })

  at_station(() => {
    Outcome { result, saved } = correct_scene(scene, "-b 600")

    // Its cell's other 15 pixels are dimmed with it.
    driven = plain_panel.stored_drive(saved else panic("it was saved"), 20, 20, 255)
    bright = 5120.0 + (61_200.0 - 5120.0) * (driven - 128.0) / 127.0
    blotch = ((bright + 15.0 * 40.0 * driven) / 10_200.0 - 16.0) / 64.0
    expect result.stdout.contains("10200          7.81% ->  {percent(blotch)} ")
    expect result.exit_code == 0 and result.stdout.ends_with("grade       C\n")
  })
}

test "a very bright pixel counts in full toward the grain" with scenarios {
  var scene = Scene {
    width: 16,
    height: 16,
    full_scale: 127,
    levels: [20, 80, 255],
    readings: [[4; 256], [16; 256], [51; 256]],
  }

  for place in 0..216 by 3 { scene.readings[2][place] = 50 }
  scene.readings[2][232] = 123
  at_station(() => {
    expect correct_scene(scene, "-b 20").result == CommandResult {
      exit_code: 1,
      stdout: """
        panel       16 x 16
        dead        0
        correction  16 x 16 cells, 8-bit gains and offsets
        memory      20 of 20 bytes

        level  typical   blotch before -> after    grain before -> after
           20        4          0.00% ->  0.00%          0.00% ->  0.00%
           80       16          0.00% ->  0.00%          0.00% ->  0.00%
          255       51          1.81% ->  1.81%          8.88% ->  8.88%

        grade       reject

        """,
    }
  })
}

test "whatever fails, the saved correction is the old one or the new one" with scenarios {
  at_station(() => {
    write_old_file()
    check_all_or_nothing(command_for(blotchy_scene(), "-b 1K"))
  })
}

test "two runs that save to one file act as if one ran after the other" with scenarios {
  at_station(
    () => check_concurrent(
      command_for(blotchy_scene(), "-b 1K"),
      command_for(blotchy_scene(), "-b 100"),
    )
  )
}
