// Mistakes in the options, and in the files that they name.

import server/scenarios { CommandResult, read_file_bytes, run_command, write_file }
import /src/panels { scene_of, square_law }
import /src/plain { Scene }
import ./scenes { blotchy_scene, good_scene }
import ./station { Outcome, at_station, correct_scene, input_error_of, write_captures }

test "a mistake exits with 2, says what's wrong and saves nothing" with scenarios {
  at_station(() => {
    write_captures(blotchy_scene())
    write_file("notes", "hello")
    write_file("over", "P5 1 1 96\na")
    write_file("under", "P5 1 1 96\n!")
    for (arguments, message) in [
      ("-l 20 20 -b 1K -o out", "captures at three levels or more"),
      ("-l 20 20 -l 20 60 -l 180 180 -b 1K -o out", "level 20 is given twice"),
      ("-l 20 20 -l 60 180 -l 180 60 -b 1K -o out", "no brighter at level 180 than at 60"),
      ("-l 20 20 -l 60 gone -l 180 180 -b 1K -o out", "\"gone\": no such file or folder"),
      ("-l 20 20 -l 60 notes -l 180 180 -b 1K -o out", "\"notes\": it isn't a binary PGM image"),
      ("-l 20 under -l 60 over -l 180 under -b 1K -o out", "\"over\": it has a reading above"),
      ("-l 20 over -l 60 gone -l 180 180 -b 1K -o out", "\"over\": it has a reading above"),
      ("-l 20 20 -l 60 over -l 180 180 -b 1K -o out", "\"over\": it has a reading above"),
      ("-l 20 20 -l 60 60 -l 180 180 -b 1K -o ./60", "--out is one of the captures"),
      ("-l 20 20 -l 60 60 -l 180 180 -b 1K -o gone/out", "no such file or folder"),
      ("-l 20 20 -l 60 60 -l 180 180 -b lots -o out", "must be a number of bytes"),
      ("-l 0 20 -l 60 60 -l 180 180 -b 1K -o out", "--level"),
      ("-l 20 20 -l 60 60 -l 256 180 -b 1K -o out", "--level"),
    ] {
      result = run_command("correct {arguments}")
      expect result.exit_code == 2 and result.stderr.contains(message)
      expect not result.stdout.contains("grade") and read_file_bytes("out") is none
    }
  })
}

test "a capture that's named as --out is refused before any report, and kept" with scenarios {
  at_station(() => {
    write_captures(good_scene())
    capture = read_file_bytes("64")
    expect run_command("correct -b 100 -o ./64 -l 16 16 -l 64 64 -l 192 192")
      == CommandResult { exit_code: 2, stderr: "demura: --out is one of the captures\n" }
    expect read_file_bytes("64") == capture
  })
}

// A line fits any two captures, so it takes a third to show that the patch doesn't follow one.
test "a patch that lights late can't pass on two captures" with scenarios {
  scene = scene_of(60, 40, [16, 64, 192], (x, y, level) => {
    square_law(if x < 20 and y < 20 { level - 20.0 } else { level })
  })

  ends = Scene { ..scene, levels: [16, 192], readings: [scene.readings[0], scene.readings[2]] }
  at_station(() => {
    Outcome { result, saved } = correct_scene(ends, "-b 1M", has_old_file: false)
    expect result == CommandResult {
      exit_code: 2,
      stderr: "demura: a grade needs captures at three levels or more\n",
    }

    expect saved is none
    expect correct_scene(scene, "-b 1M").result.exit_code == 1
  })
}

test "--clip is a whole number from 1 to the images' maximum value" with scenarios {
  scene = good_scene()
  at_station(() => {
    for clip in ["128", "0", "-1", "65663", "99.5", "1e2", "most", "99999999999999999999"] {
      expect input_error_of(scene, "-b 100 --clip {clip}").contains("--clip")
    }

    expect correct_scene(scene, "-b 100 --clip 127").result == correct_scene(scene, "-b 100").result
    expect correct_scene(scene, "-b 100 --clip 1").result.stdout.contains("dead        16 at")
  })
}

test "--exposure is given once for every level, as a whole number up to 10,000,000" with scenarios {
  scene = good_scene()
  two = "-b 100 --exposure 16 100 --exposure 192 100"
  at_station(() => {
    for more in [
      "",
      "--exposure 16 100",
      "--exposure 65 100",
      "--exposure 64 100 --exposure 64 100",
      "--exposure 64 100 --exposure 128 100",
      "--exposure 64 0",
      "--exposure 64 -1",
      "--exposure 64 1.5",
      "--exposure 64 10000001",
      "--exposure 64 4294967396",
      "--exposure 320 100",
    ] {
      expect input_error_of(scene, "{two} {more}").contains("--exposure")
    }

    expect correct_scene(
      Scene { ..scene, times: [10_000_000, 9_999_999, 1] },
      "-b 100",
    ).result.exit_code != 2
  })
}

test "the dark and the flat follow the rules for captures' files" with scenarios {
  option = each("--dark", "--flat")
  scene = good_scene()
  unlike = "{option} and the captures differ in width, height or maximum value"
  at_station(() => {
    write_file("wide", "P5 8 2 127\n{"!".repeat(16)}")
    write_file("deep", "P5 4 4 128\n{"!".repeat(16)}")
    write_file("over", "P5 4 4 96\n{"a".repeat(16)}")
    write_file("short", "P5 4 4 127\n!")
    for (file, message) in [
      ("wide", unlike),
      ("deep", unlike),
      ("over", "\"over\": it has a reading above its header's maximum value"),
      ("short", "\"short\": its size doesn't match its header"),
      ("gone", "\"gone\": no such file or folder"),
      ("./out", "--out is the same file as {option}"),
    ] {
      expect input_error_of(scene, "-b 100 {option} {file}") == "demura: {message}\n"
    }
  })
}
