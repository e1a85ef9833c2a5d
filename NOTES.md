# Notes

## Open questions about the spec
- **Should the three levels have to be spread out?** Any three are accepted, but a middle one near
  the brightest checks little. A 20 x 20 patch that's black up to level 20 is rejected from levels
  16, 64 and 192, but got a B from 16, 128 and 192, and an A from 16, 191 and 192.

## Rules that must always hold
1. The correction file never takes more bytes than the panel's memory has, header included.
2. I get the finest correction that fits, and my budget is refused only if none does.
3. A higher input level never drives a pixel lower.
4. Black stays exactly zero.
5. The grade describes the file that was written, with its rounding, and not an ideal correction.
6. Every dead pixel is counted once, and no other is. No correction can hide one from the grade.
7. Captures that are refused never get a grade, and never change the file at `--out`.

## Other rules
- The *finest* correction has the smallest square cells that fit at 4 bits or more, and then the
  most bits. It depends on the panel's size and the budget alone, and not on which would grade best.
- The grades' limits are the ones in README.md's table.
- No pixel is driven past white. So a capture at level 255 is graded with its dim patches still dim.
- A rejected panel's correction is still saved.
- If the typical pixel reads 0 at a level, is no brighter than at the level below, or has an overall
  gamma under 0.5, no correction is made. The panel is rejected if its dead pixels alone would
  reject it, or no pixel works. Otherwise the captures are suspect, and the command exits with 2.
  This only applies if README.md's two mistakes with the camera don't.
- Whenever no correction is made, a file that's already at `--out` is left as it was.
- The dead count is printed as soon as the captures are read, even if the command then fails. The
  first 10 are listed as (x, y), counted from 0 at the top left.
- Each judged capture has its own "usual" rise from the darkest. It's a median that weights each
  pixel by its own rise, so it holds even if most of the panel is dark. A stuck pixel doesn't rise,
  so it's dead too.
- A few extreme cells may be only partly corrected, so that the rest get finer steps. A gain stops
  just under 4, and an offset at 128 levels. The grade includes what that leaves.
- A cell is *odd* if its gain or offset is further from the middle 98% of cells than they are wide.
  All the odd cells are left uncorrected if that gives blotch and grain a better grade.
- Blotch and grain are rounded to a hundredth of a percent, and graded as they're printed.
- A patch starts at every fourth pixel, and may be cut short at the right and bottom edges.
- A panel is at most 65,535 pixels on a side, which is what the file's header holds.
- The captures have to agree in width, height and maximum value, and `--out` can't be one of them.
- `--out` can't lead to standard output, where the report goes, unless both are /dev/null. A named
  pipe is refused too.
- If a capture's size or modification time changes during a run, the command exits with 2 and saves
  nothing. Renaming another file over it does no harm.
