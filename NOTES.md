# Notes

## Rules that must always hold
1. The file has the finest correction that fits the budget, counting its header and any stamp. A
   budget is refused only if none fits.
2. Black stays exactly zero, and a higher input level never drives a pixel lower.
3. The grade describes the file that was written, with its rounding, and not an ideal correction.
   So where the file leaves a pixel's drive unchanged, the pixel counts as it was measured, however
   bright, apart from rounding.
4. No panel gets a worse grade than a file that changes nothing would earn.
5. Every dead pixel is counted once, and no other is. No correction can hide one from the grade.
6. Captures that are refused never get a grade, and never change the file at `--out`.
7. The camera is never corrected as if it were the panel. The same calibrated readings, clipping and
   times give the same report and file, whatever dark and flat they came through. Equal times, a
   dark of zeros and an even flat that's accepted are the same as giving none.
8. Calibration never hides clipping: the pixel is dead, and overexposed captures are refused.
9. A file that's saved with `--serial` holds the whole serial number, exactly as given, and it's
   the one that the report shows.

## Other rules
**Options and files**
- The argument after `--serial` is always taken as its text, even if it starts with a dash. If it's
  given twice, only the last one is checked.
- When the budget is too small, the size that the message asks for includes the stamp.
- A panel is at most 65,535 pixels on a side, which is what the file's header holds.
- The captures have to agree in width, height and maximum value, and `--out` can't be one of them.
- `--out` can't lead to standard output, where the report goes, unless both are /dev/null. A named
  pipe is refused too.
- If the size or modification time of a capture, the dark or the flat changes during a run, the
  command exits with 2 and saves nothing. Renaming another file over it does no harm.
- The flat's median is that of all its pixels, once the dark is subtracted. A refused flat's first
  faulty pixel is found row by row from the top left, whether it's clipped or too dim.

**Dead pixels**
- The dead count is printed as soon as the captures are read, even if the command then fails. The
  first 10 are listed as (x, y), counted from 0 at the top left.
- Each judged capture has its own "usual" rise from the darkest. It's a median that weights each
  pixel by its own rise, so it holds even if most of the panel is dark. A stuck pixel doesn't rise,
  so it's dead too. Clipped pixels count toward the usual rise, at what they read.
- Dead pixels count toward the mean of an underexposed capture. So a panel that's nearly all dark
  calls for new captures, and isn't rejected.

**The correction**
- If the typical pixel reads 0 at a level, is no brighter than at the level below, or has an overall
  gamma under 0.5, no correction is made. The panel is rejected if its dead pixels alone would
  reject it, or no pixel works. Otherwise the captures are suspect, and the command exits with 2.
  This only applies if README.md's mistakes with the camera don't. With exposure times, it goes
  by the typical reading divided by its time.
- A rejected panel's file is still saved. The dead count plays no part in which file that is.
- A few extreme cells may be only partly corrected, so that the rest get finer steps. A gain stops
  just under 4, and an offset at 128 levels. The grade includes what that leaves.
- A cell is *odd* if its gain or offset is further from the middle 98% of cells than they are wide.
  It's also *lone* if it's that far beyond the third highest or third lowest of the 3 x 3 cells
  around it, counting itself. Cells beyond the panel's edge count as needing no change.

**The grade**
- Blotch and grain are rounded to a hundredth of a percent, and graded as they're printed.
- A patch starts at every fourth pixel, and may be cut short at the right and bottom edges.
