# Notes

## Open questions about the spec
- Should a pixel that's very bright in just one capture reject the panel outright? Today the grade
  goes by what the best file leaves. A linear 64 x 64 panel with one pixel six times too bright at
  255 is a reject if that's left alone. With 4 x 4 cells, dimming its cell earns a C, so that's
  saved. The C trusts that the pixel follows a line between its two highest captures.

## Rules that must always hold
1. The correction file never takes more bytes than the panel's memory has, header and stamp
   included.
2. I get the finest correction that fits with its stamp, and my budget is refused only if none does.
3. A higher input level never drives a pixel lower.
4. Black stays exactly zero.
5. The grade describes the file that was written, with its rounding, and not an ideal correction.
6. Every dead pixel is counted once, and no other is. No correction can hide one from the grade.
7. Captures that are refused never get a grade, and never change the file at `--out`. That includes
   underexposed and repeated ones.
8. The camera is never corrected as if it were the panel. The same calibrated readings, clipping and
   times give the same report and file, whatever dark and flat they came through.
9. Calibration never hides clipping: the pixel is counted dead, once, and overexposed captures get
   no grade.
10. Equal times, a dark of zeros and an even flat that's accepted change nothing.
11. A file that's saved with `--serial` holds the whole serial number, exactly as given, and it's
    the one that the report shows.
12. Without `--serial`, the file has no stamp, the report has no serial line, and the whole budget
    goes to the correction.
13. Where the file leaves a pixel's drive unchanged, the grade counts that pixel as it was measured,
    however bright, apart from rounding.
14. No panel gets a worse grade than a file that changes nothing would earn.

## Other rules
- Any three levels are accepted, however close together they are.
- The *finest* correction has the smallest square cells that fit at 4 bits or more, and then the
  most bits. It depends only on the panel's size and what the stamp leaves of the budget, and not on
  which would grade best.
- When the budget is too small, the size that the message asks for includes the stamp.
- The argument after `--serial` is always taken as its text, even if it starts with a dash. If it's
  given twice, only the last one is checked.
- The grades' limits are the ones in README.md's table.
- No pixel is driven past white. So a capture at level 255 is graded with its dim patches still dim.
- A rejected panel's file is still saved. Dead pixels play no part in which file that is.
- If the typical pixel reads 0 at a level, is no brighter than at the level below, or has an overall
  gamma under 0.5, no correction is made. The panel is rejected if its dead pixels alone would
  reject it, or no pixel works. Otherwise the captures are suspect, and the command exits with 2.
  This only applies if README.md's mistakes with the camera don't. With exposure times, it goes
  by the typical reading divided by its time.
- Dead pixels count toward the mean of an underexposed capture. So a panel that's nearly all dark
  calls for new captures, and isn't rejected.
- Whenever no correction is made, a file that's already at `--out` is left as it was.
- The dead count is printed as soon as the captures are read, even if the command then fails. The
  first 10 are listed as (x, y), counted from 0 at the top left.
- Each judged capture has its own "usual" rise from the darkest. It's a median that weights each
  pixel by its own rise, so it holds even if most of the panel is dark. A stuck pixel doesn't rise,
  so it's dead too. Clipped pixels count toward the usual rise, at what they read.
- A few extreme cells may be only partly corrected, so that the rest get finer steps. A gain stops
  just under 4, and an offset at 128 levels. The grade includes what that leaves.
- A cell is *odd* if its gain or offset is further from the middle 98% of cells than they are wide.
  It's also *lone* if it's that far beyond the third highest or third lowest of the 3 x 3 cells
  around it, counting itself. Cells beyond the panel's edge count as needing no change.
- Odd cells are all corrected, unless leaving them all gives blotch and grain a better grade. If
  only some are lone, a third file brings just those within their neighbors' trims, and is kept if
  it grades better than both.
- Blotch and grain are rounded to a hundredth of a percent, and graded as they're printed.
- A patch starts at every fourth pixel, and may be cut short at the right and bottom edges.
- A panel is at most 65,535 pixels on a side, which is what the file's header holds.
- The captures, the dark and the flat have to agree in width, height and maximum value, and `--out`
  can't be one of them.
- The flat's median is that of all its pixels, once the dark is subtracted.
- A refused flat's message names its first faulty pixel, row by row from the top left, whether that
  one is clipped or too dim.
- `--out` can't lead to standard output, where the report goes, unless both are /dev/null. A named
  pipe is refused too.
- If the size or modification time of a capture, the dark or the flat changes during a run, the
  command exits with 2 and saves nothing. Renaming another file over it does no harm.
