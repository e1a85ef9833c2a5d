// Stamping the file with --serial.

import random
import server/scenarios { CommandResult, check_all_or_nothing, check_concurrent }
import /src/panels { any_scene, through_any_camera }
import /src/plain { Scene }
import ./reports { even_report, first_dead }
import ./scenes { Side, blotchy_scene, even_scene, good_scene, timed_scene }
import ./station { Outcome, at_station, command_for, correct_scene, input_error_of, is_saved_for }

type SerialSize = Int where 1 <= it <= 64

const longest_serial = "Fab2.Line_07-01234567890123456789012345678901234567890123456789z"

test "--serial stamps the file, and heads the report" with scenarios {
  at_station(() => {
    bare = correct_scene(good_scene(), "-b 100").saved else panic("it was saved")
    Outcome { result, saved } = correct_scene(good_scene(), "-b 100 --serial A7-0042")
    expect result
      == CommandResult { stdout: "serial      A7-0042\n" + even_report(memory: "60 of 100") }
    expect saved == bare + [0x53, 0x4e, 0x07, 0x41, 0x37, 0x2d, 0x30, 0x30, 0x34, 0x32]
  })
}

test "--serial keeps leading zeros, and works with a dark and times" with scenarios {
  scene = Scene {
    ..even_scene(4, [(16, 99), (64, 101), (192, 100)]),
    times: [1200, 300, 100],
    dark: List.filled(16, u16(4)),
  }

  at_station(() => {
    expect correct_scene(scene, "-b 200 --serial 007").result == CommandResult {
      stdout: "serial      007\n" + even_report([95, 97, 96], memory: "56 of 200"),
    }

    expect is_saved_for("007")
  })
}

test "a rejected panel's file is stamped too" with scenarios {
  var scene = even_scene(8, [(16, 8), (64, 32), (192, 96)])
  for edit readings in scene.readings { readings[..11].fill(0) }
  dead = first_dead(11, width: 8)
  expected =
    "serial      x\n" + even_report(width: 8, dead: dead, memory: "86 of 200", grade: "reject")

  at_station(() => {
    expect correct_scene(scene, "-b 200 --serial x").result
      == CommandResult { exit_code: 1, stdout: expected }
    expect is_saved_for("x")
  })
}

test "a serial number of 64 characters is kept whole" with scenarios {
  var scene = good_scene()
  for edit readings in scene.readings { readings[6] = 0 }
  expected = "serial      {longest_serial}\n"
    + even_report(dead: "1 at (2, 1)", memory: "117 of 1,024", grade: "B")

  at_station(() => {
    expect correct_scene(scene, "-b 1K --serial {longest_serial}").result
      == CommandResult { stdout: expected }
    expect is_saved_for(longest_serial) and not is_saved_for(longest_serial[..63])
  })
}

test "any other serial number is refused before anything is printed or saved" with scenarios {
  at_station(() => {
    for serial in ["{longest_serial}z", "7".repeat(257), "A7 0042", "", " A7", "A7\n", "é", "a/b"] {
      expect input_error_of(good_scene(), "-b 1K --serial A7 --serial '{serial}'")
        .contains("--serial")
    }
  })
}

test "the last --serial counts, and may look like an option" with scenarios {
  (options, serial) = each(
    ("--serial A7 --serial b8", "b8"),
    ("--serial '' --serial b8", "b8"),
    ("--serial -A7", "-A7"),
    ("--serial=-A7", "-A7"),
    ("--serial -", "-"),
    ("--serial --", "--"),
    ("--serial -h", "-h"),
    ("--serial --help", "--help"),
  )

  at_station(() => {
    result = correct_scene(good_scene(), "-b 100 {options}").result
    expect result.stdout.starts_with("serial      {serial}\npanel ") and is_saved_for(serial)
  })
}

test "a stamp that wouldn't fit makes the correction coarser" with scenarios {
  (budget, cells, size) = each(
    (60, "1 x 1 cells, 8-bit", 60),
    (59, "1 x 1 cells, 7-bit", 56),
    (50, "1 x 1 cells, 5-bit", 48),
    (29, "4 x 4 cells, 4-bit", 29),
  )

  at_station(() => {
    Outcome { result, saved } = correct_scene(good_scene(), "-b {budget} --serial A7-0042")
    expect result.stdout.contains("{cells} gains and offsets\nmemory      {size} of {budget} bytes")
    expect saved?.size == size and is_saved_for("A7-0042")
  })
}

test "a stamped run is the unstamped one in what's left of the budget" (
  width: Side,
  height: Side,
  seed: u64,
  has_times: Bool,
  count: SerialSize,
) with scenarios {
  var rng = random.new(seed), serial = ""
  for _ in 0..count { serial.push(longest_serial[rng.below(64)]) }
  scene = through_any_camera(any_scene(width, height, seed, has_times), seed)
  left = 17 + rng.below(2 * width * height + 4)
  budget = left + 3 + count
  at_station(() => {
    bare = correct_scene(scene, "-b {left}")
    Outcome { result, saved } = correct_scene(scene, "-b {budget} --serial {serial}")
    var lines = bare.result.stdout.split('\n').map(line => "{line}")
    if bare.saved is some(unstamped) {
      stamped = concat([unstamped, "SN", [u8(count)], serial])
      expect saved == stamped and stamped.size <= budget and is_saved_for(serial)
      expect lines[3] == "memory      {unstamped.size} of {left} bytes"
      lines[3] = "memory      {stamped.size} of {budget} bytes"
    } else {
      expect saved is none and not bare.result.stdout.contains("memory")
    }

    expect result.exit_code == bare.result.exit_code
    expect result.stdout == "serial      {serial}\n" + lines.join("\n")
  })
}

test "with no correction, the serial number is still shown and the old file is kept"
    with scenarios {
  (scene, budget, message) = each(
    (even_scene(4, [(16, 8), (64, 96), (192, 32)]), 100, "no brighter"),
    (good_scene(), 28, "the coarsest correction takes 29 bytes"),
    (good_scene(), 0, "the coarsest correction takes 29 bytes"),
  )

  at_station(() => {
    Outcome { result, saved } = correct_scene(scene, "-b {budget} --serial A7-0043")
    expect result.stdout == "serial      A7-0043\npanel       4 x 4\ndead        0\n"
    expect result.exit_code == 2 and result.stderr.contains(message) and saved is none
  })
}

test "a serial number heads the report on repeated captures" with scenarios {
  scene = Scene { ..timed_scene(4), readings: [[100; 16]; 3], dark: List.filled(16, u16(4)) }
  at_station(() => {
    Outcome { result, saved } = correct_scene(scene, "-b 200 --serial 007")
    expect result.stdout == "serial      007\npanel       4 x 4\ndead        0\n"
    expect result.exit_code == 2 and result.stderr.contains("repeated") and saved is none
  })
}

test "a panel that's rejected with no correction doesn't stamp the last one's file" with scenarios {
  at_station(() => {
    Outcome { result, saved } =
      correct_scene(even_scene(1, [(16, 8), (64, 32), (192, 127)]), "-b 100 --serial A7")
    expect result.stdout.starts_with("serial      A7\npanel       1 x 4\n")
    expect result.stdout.contains("correction  none") and result.exit_code == 1 and saved is none
  })
}

test "whatever fails, a correction is never saved with another panel's stamp" with scenarios {
  at_station(() => {
    expect correct_scene(blotchy_scene(), "-b 200 --serial A7").result.exit_code == 0
    check_all_or_nothing(command_for(blotchy_scene(), "-b 1K --serial B8"))
  })
}

test "two runs that stamp one file act as if one ran after the other" with scenarios {
  at_station(() => {
    check_concurrent(
      command_for(blotchy_scene(), "-b 1K --serial A7"),
      command_for(blotchy_scene(), "-b 100 --serial B8"),
    )
  })
}
