// Which pixels are dead, and that they are always counted.

import server/scenarios { CommandResult }
import ./scenes { blotchy_scene, even_scene, sample_scene, timed_scene }
import ./station { Outcome, at_station, correct_scene, refusal_of }

test "a pixel that's dark in several captures counts once" with scenarios {
  var scene = even_scene(4, [(16, 8), (32, 16), (64, 32), (128, 64), (192, 96)])
  for capture in 0..4 { scene.readings[capture][5] = 0 }
  scene.readings[3][14] = 0
  at_station(() => {
    expect correct_scene(scene, "-b 100").result == CommandResult {
      stdout: """
        panel       4 x 4
        dead        2 at (1, 1) (2, 3)
        correction  1 x 1 cells, 8-bit gains and offsets
        memory      50 of 100 bytes

        level  typical   blotch before -> after    grain before -> after
           16        8          0.00% ->  0.00%          0.00% ->  0.00%
           32       16          0.00% ->  0.00%          0.00% ->  0.00%
           64       32          0.00% ->  0.00%          0.00% ->  0.00%
          128       64          0.00% ->  0.00%          0.00% ->  0.00%
          192       96          0.00% ->  0.00%          0.00% ->  0.00%

        grade       B

        """,
    }
  })
}

test "darkness isn't counted below level 64, or below twice the darkest" with scenarios {
  var from_16 = even_scene(4, [(16, 8), (63, 28), (64, 32), (192, 96)])
  from_16.readings[1][3] = 0
  from_16.readings[2][1] = 14
  from_16.readings[2][2] = 15

  var from_40 = even_scene(4, [(40, 20), (79, 39), (80, 40), (192, 96)])
  from_40.readings[1][4] = 0
  from_40.readings[2][9] = 0

  (scene, place) = each((from_16, "(1, 0)"), (from_40, "(1, 2)"))
  at_station(() => {
    result = refusal_of(scene, "-b 1")
    expect result.stdout == "panel       4 x 4\ndead        1 at {place}\n"
    expect result.stderr.contains("budget")
  })
}

test "pixels that are black in every capture but the brightest reject the panel" with scenarios {
  var scene = sample_scene(reading => reading)
  for edit readings in scene.readings[..4] {
    for place in [130, 333, 555, 777, 999, 1111, 1333, 1555, 1777] { readings[place] = 0 }
  }

  at_station(() => {
    result = correct_scene(scene, "-b 4M").result
    expect result.stdout.lines()[1].starts_with("dead        11 at ")
    expect result.exit_code == 1 and result.stdout.ends_with("grade       reject\n")
  })
}

test "a pixel that's clipped in any capture is dead, and counts once" with scenarios {
  var scene = even_scene(8, [(16, 40), (32, 60), (192, 96)])
  for capture in 0..3 { scene.readings[capture][capture] = 127 }
  for capture in 0..2 { scene.readings[capture][5] = 127 }
  at_station(() => {
    expect correct_scene(scene, "-b 100").result.stdout.lines()[1]
      == "dead        4 at (0, 0) (1, 0) (2, 0) (5, 0)"
  })
}

test "a rise starts from the darkest reading in the judged time, with halves up" with scenarios {
  var scene = timed_scene(4)
  scene.readings[0][1] = 102
  scene.readings[0][2] = 101
  scene.readings[0][12] = 127
  scene.readings[2][1..3].fill(31)
  at_station(() => {
    result = refusal_of(scene, "-b 1")
    expect result.stdout == "panel       4 x 4\ndead        2 at (1, 0) (0, 3)\n"
    expect result.stderr.contains("budget")
  })
}

test "dead pixels are counted even if no correction fits" with scenarios {
  at_station(() => {
    Outcome { result, saved } = correct_scene(blotchy_scene(), "-b 18", has_old_file: false)
    expect result == CommandResult {
      exit_code: 2,
      stdout: "panel       16 x 8\ndead        1 at (13, 2)\n",
      stderr: "demura: the budget is too small: the coarsest correction takes 19 bytes\n",
    }

    expect saved is none
  })
}
