// Reads a panel from the images that the options name.

import ./captures { Capture, Captures, Shot }
import ./options { Correct, Input }
import ./panel { Panel }
import ./raster { Raster }
import ./saving

pub fn read_panel(options: Correct) -> Panel {
  claim before Captures.of(_, clip, dark, flat) {
    clip == options.clip
      and (dark is none) == (options.dark is none)
      and (flat is none) == (options.flat is none)
  }

  claim before Captures.of(all, _, _, _) {
    any captures.shots_for(levels, exposures) returned shots {
      exposures == options.exposures
        and levels == options.captures.map(capture => capture.0)
        and shots == all.map(capture => capture.shot)
    }
  }

  inputs = options.inputs()
  saving.check_is_apart(options.out.path(), inputs)
  shots = captures.shots_for(options.captures.map(capture => capture.0), options.exposures)
  open_panel(inputs, shots, options.clip) catch failure {
    // Readings are checked as they're used, but it's the first faulty file that should be named.
    raster.check_all(inputs.map(input => input.file))
    fail failure
  }
}

// There's a shot for each capture. All the images are opened together, since any may be a pipe.
fn open_panel(inputs: [Input], shots: [Shot], clip: Int?) -> Panel {
  opened = raster.open_all(inputs.map(input => input.file))
  var all = List<Capture>(), dark: Raster? = none, flat: Raster? = none
  for k, image in take opened {
    // Each image so far has gone to its role.
    invariant all.size == inputs[..k].count(input => input.role == :capture) <= shots.size
    invariant all.map(capture => capture.shot) == shots[..all.size]
    invariant (dark is not none) == inputs[..k].any(input => input.role == :dark)
    invariant (flat is not none) == inputs[..k].any(input => input.role == :flat)

    match inputs[k].role {
      :capture => all.push(Capture { shot: shots[all.size], raster: image })
      :dark => dark = image
      :flat => flat = image
    }
  }

  Panel.of(all, clip, dark, flat)
}
