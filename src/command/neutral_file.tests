// Panels that are better left uncorrected, and get the file that changes nothing.

import random
import server/scenarios { CommandResult, check_all_or_nothing }
import /src/correction
import /src/grade { Pass }
import /src/layout
import /src/panels { scene_of, square_law }
import /src/plain { Scene }
import /src/plain_panel
import /src/sample
import ./scenes { even_scene, gamma_law, is_in_patch, small_scene }
import ./station { Outcome, at_station, command_for, correct_scene, is_saved_for, write_old_file }

// It's only 2% brighter at white than at level 192, and its patch is a little dim.
fn leveling_scene() -> Scene {
  scene_of(64, 64, [16, 32, 64, 128, 192, 255], (x, y, level) => {
    min(gamma_law(level), 48_960.0) * if is_in_patch(x, y) { 0.991 } else { 1.0 }
  })
}

// The same in 4 by 4 pixels, with the middle four a little dim.
fn tiny_leveling_scene() -> Scene {
  var scene = even_scene(4, [(32, 20), (96, 60), (192, 120), (255, 121)])
  for place in [5, 6, 9, 10] {
    (scene.readings[2][place], scene.readings[3][place]) = (118, 119)
  }

  scene
}

// Makes up a panel that's near the grades' limits uncorrected, and hard to correct. Its curve may
// flatten between any two levels, and its patch may be off by another share at each.
fn nearly_even_scene(seed: u64) -> Scene {
  var rng = random.new(seed), typical = 0.0
  var scene = Scene { width: 16, height: 12, full_scale: 65_535, levels: [], readings: [] }
  (most, dead) = ([0.011, 0.021, 0.041][rng.below(3)], [0, 0, 1, 11][rng.below(4)])
  for level in [u8(rng.between(2, 16)), 32, 64, 128, 192, 255] {
    typical = if level > 64 and rng.chance(0.3) {
      1.02 * typical
    } else {
      200.0 + 0.5 * gamma_law(F64(level))
    }

    off = most * (2.0 * rng.float() - 1.0)
    scene.levels.push(level)
    scene.readings.push(List.filled_by(16 * 12, i => {
      share = if i >= 16 * 12 - dead {
        0.0
      } else if i % 16 < 8 and i / 16 < 8 {
        1.0 + off
      } else {
        1.0
      }

      u16((share * typical).to_int_clamped(0, 65_535))
    }))
  }

  scene
}

// Whether the file drives every pixel of a panel at exactly its level.
fn changes_no_drive(saved: List<u8>?, scene: Scene) -> Bool {
  file = saved else panic("it was saved")
  List.filled_by(scene.width * scene.height, i => i).all(i => {
    plain_panel.stored_trim(file, i % scene.width, i / scene.width) == (16_384, 32_768)
  })
}

test "an even panel that levels off near white isn't ruined by its correction" with scenarios {
  at_station(() => {
    Outcome { result, saved } = correct_scene(leveling_scene(), "-b 1M")
    expect result.stdout.contains("1 x 1 cells, 8-bit gains and offsets\nmemory      8,210 of")
    expect result.stdout.contains("128    19672          0.90% ->  0.90% ")
    expect result.exit_code == 0 and result.stdout.ends_with("grade       A\n")
    expect changes_no_drive(saved, leveling_scene())
  })
}

test "the report on a file that changes nothing has the measured figures" with scenarios {
  at_station(() => {
    expect correct_scene(tiny_leveling_scene(), "-b 100").result == CommandResult {
      stdout: """
        panel       4 x 4
        dead        0
        correction  1 x 1 cells, 8-bit gains and offsets
        memory      50 of 100 bytes

        level  typical   blotch before -> after    grain before -> after
           32       20          0.00% ->  0.00%          0.00% ->  0.00%
           96       60          0.00% ->  0.00%          0.00% ->  0.00%
          192      120          0.42% ->  0.42%          0.83% ->  0.83%
          255      121          0.41% ->  0.41%          0.83% ->  0.83%

        grade       A

        """,
    }
  })
}

test "a file that changes nothing is stamped, in the layout that the correction had"
    with scenarios {
  at_station(() => {
    Outcome { result, saved } = correct_scene(leveling_scene(), "-b 8210 --serial A7")
    expect result.stdout.contains("1 x 1 cells, 7-bit gains and offsets\nmemory      7,191 of")
    expect result.exit_code == 0
      and is_saved_for("A7")
      and changes_no_drive(saved, leveling_scene())
  })
}

test "the neutral file is its header, codes of 0 and the stamp" with scenarios {
  numbers: List<u8> = [4, 0, 4, 0, 0, 7, 0, 64, 0, 0, 0, 128, 0, 0]
  at_station(() => {
    Outcome { result, saved } =
      correct_scene(tiny_leveling_scene(), "-b 53 --serial A7 --serial -B8")
    expect saved == concat(["DMR1", numbers, [u8(0); 28], "SN", [u8(3)], "-B8"])
    expect result == CommandResult {
      stdout: """
        serial      -B8
        panel       4 x 4
        dead        0
        correction  1 x 1 cells, 7-bit gains and offsets
        memory      52 of 53 bytes

        level  typical   blotch before -> after    grain before -> after
           32       20          0.00% ->  0.00%          0.00% ->  0.00%
           96       60          0.00% ->  0.00%          0.00% ->  0.00%
          192      120          0.42% ->  0.42%          0.83% ->  0.83%
          255      121          0.41% ->  0.41%          0.83% ->  0.83%

        grade       A

        """,
    }
  })
}

test "the correction is kept if doing nothing grades no better, whatever the dead count"
    with scenarios {
  // The second patch is only a little dim, so it earns an A either way.
  (scene, is_neutral) = each(
    (leveling_scene(), true),
    (
      scene_of(
        64,
        64,
        sample.levels,
        (x, y, level) => gamma_law(level) * if is_in_patch(x, y) { 0.995 } else { 1.0 },
      ),
      false,
    ),
  )

  var with_dead = copy scene
  dead = each(0, 11)
  for edit readings in with_dead.readings { readings[..dead].fill(0) }
  at_station(() => {
    Outcome { result, saved } = correct_scene(with_dead, "-b 1M")
    expect result.stdout.ends_with(if dead == 0 { " A\n" } else { " reject\n" })
    expect changes_no_drive(saved, scene) == is_neutral
  })
}

test "no panel gets a worse grade than it earns as it was measured" (seed: u64) with scenarios {
  at_station(() => {
    for k, budget in [19, 50, 210, 1000] {
      scene = nearly_even_scene(seed +% u64(1000 * k))
      measured = plain.measure(scene)
      scores = measured.before().map(((blotch, grain)) => grade.Score {
        blotch: (blotch * 10_000.0).round().to_int_clamped(0, 10_000),
        grain: (grain * 10_000.0).round().to_int_clamped(0, 10_000),
      })

      result = correct_scene(scene, "-b {budget}").result
      if plain.refusal(scene) is some(words) {
        expect result.exit_code == 2 and result.stderr.contains(words)
        continue
      }

      given = Pass.all.first_where(pass => result.stdout.ends_with("grade       {pass.title}\n"))
      expect result.exit_code == if given is none { 1 } else { 0 }
      expect not grade.is_better(
        grade.grade(scores, measured.is_dead.count(is_dead => is_dead)),
        than: given,
      )
    }
  })
}

test "whatever fails, a correction that does harm never replaces the old file" with scenarios {
  scene = small_scene((x, _, level) => {
    min(square_law(level), 3700.0) * if x < 6 { 0.991 } else { 1.0 }
  })

  neutral = correction.neutral(layout.Layout { width: 16, height: 8, cell_shift: 0, bits: 8 })
  at_station(() => {
    Outcome { result, saved } = correct_scene(scene, "-b 1K", has_old_file: false)
    expect result.exit_code == 0 and saved == neutral.flatten()
    write_old_file()
    check_all_or_nothing(command_for(scene, "-b 1K"))
  })
}
