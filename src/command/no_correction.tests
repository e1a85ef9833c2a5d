// Panels whose typical pixel gives no curve to correct them to.

import server/scenarios { CommandResult }
import /src/panels { square_law }
import /src/plain { Scene }
import ./reports { first_dead }
import ./scenes { even_scene, small_scene }
import ./station { Outcome, at_station, correct_scene, refusal_of }

test "a dead panel is rejected, even if it has fewer pixels than a grade allows" with scenarios {
  // Its one pixel is clipped in the brightest capture.
  readings: List<List<u16>> = [[33], [65], [96]]
  scene = Scene { width: 1, height: 1, full_scale: 96, levels: [20, 60, 180], readings }
  at_station(() => {
    Outcome { result, saved } = correct_scene(scene, "-b 1K", has_old_file: false)
    expect result == CommandResult {
      exit_code: 1,
      stdout: """
        panel       1 x 1
        dead        1 at (0, 0)
        correction  none, as no pixel works

        grade       reject

        """,
    }

    expect saved is none
  })
}

test "captures that can't be used only reject a panel that its dead pixels would" with scenarios {
  (dead, exit_code, ending) = each(
    (10, 2, ""),
    (11, 1, "correction  none, as the typical pixel reads 0 at level 20\n\ngrade       reject\n"),
  )

  scene = small_scene((x, y, level) => {
    if level == 20.0 or (y == 0 and x < dead) { 0.0 } else { square_law(level) }
  })

  at_station(() => {
    Outcome { result, saved } = correct_scene(scene, "-b 1K")
    expect result.exit_code == exit_code and saved is none
    expect result.stdout
      == "panel       16 x 8\ndead        {first_dead(dead, width: 16)}\n{ending}"
  })
}

test "a capture whose sum is brighter can still have a typical pixel that isn't" with scenarios {
  var scene = even_scene(4, [(16, 8), (32, 8), (192, 96)])
  scene.readings[1][0] = 9
  at_station(() => {
    result = refusal_of(scene, "-b 100")
    expect result.stdout == "panel       4 x 4\ndead        0\n"
    expect result.stderr == "demura: the typical pixel is no brighter at level 32 than at 16\n"
  })
}

test "a panel whose gamma is just under a half gets no grade" with scenarios {
  at_station(() => {
    result = refusal_of(even_scene(4, [(10, 30), (40, 60), (160, 119)]), "-b 100")
    expect result.stdout == "panel       4 x 4\ndead        0\n"
    expect result.stderr == "demura: the typical pixel's brightness hardly follows its level\n"
  })
}
