# Reviews

## 2027-01-09, of d311740

### What was tried
- 17,551 random small runs against a separate model, with darks, flats, times, serial numbers and
  tight budgets. Dead counts, refused flats, medians, figures before correction, sizes and stamps
  all agreed, and nothing panicked.
- Made-up panels with known curves, driven from the saved file and compared with the report.
- Odd serial numbers, options and PGM headers, files cut short, links, devices and pipes.
- Captures changed or replaced during a run, kills, and two runs with one `--out`.
- 16K, sides of 65,535, and 255 captures with their own times. Each took under a second.

Nothing was wrong with the stamp, the budget, the dead count or saving.

### Bugs
**1. One weak pixel gets a good panel rejected, if it also has a small blotch.**
- Input: `sample --width 640 --height 480`. In all five captures, take 70% (rounded down) of each
  reading with x and y from 40 to 47. Set the pixel at (200, 200) to 0 at levels 16 and 32, which
  doesn't make it dead. Run `correct` on all five with `--budget 320K`.
- Right answer: B, and exit 0. Either fault alone gets a B. The file that's saved for the blotch
  alone has the same layout, and on these very captures it leaves at most 1.86% blotch and 0.89%
  grain. That's by a separate predictor, which matches the report below on the file that was saved.
  NOTES.md allows for leaving all the odd cells or none, but no owner would want one pixel to make
  the whole panel six times as grainy, and have it scrapped.
- What it did: "reject" and exit 1, with 6.01% blotch and 5.39% grain at level 16. So did 320 x 240
  at 80K and 454 x 454 at 220K. README.md's 1920 x 1080 run at 2M is rejected with the same blotch
  and a second such pixel at (250, 220).

**2. It hangs if there are more named pipes than cores, and they're filled in another order.**
- Input: on four cores, `sample -o p` and `mkfifo q16 q32 q64 q128 q192`. Give those as `-l 16 q16`
  to `-l 192 q192`, while one writer fills them brightest first:

      for l in 192 128 64 32 16; do cat p/$l.pgm > q$l; done

- Right answer: the same grade as from the files. README.md allows captures through pipes, and sets
  no order. Four pipes in reverse work, and so do five in order.
- What it did: it printed nothing, and was still waiting when it was stopped after 60 s. Held to two
  cores by `taskset`, it hangs with three pipes.

### For the owner to decide
These follow from the design, but each can give a wrong grade with no warning. The panels are
64 x 64, with 1 x 1 cells of 8 bits. `B` is `48000 * (level / 192) ^ 2.2`, and the patch has x and y
from 16 to 31.

1. **A panel whose black isn't zero is graded too kindly at its darkest level.** With `90 + B`, as
   on a 1000:1 LCD, a patch that's 20% too bright gets an A from levels 16, 64 and 192. The report
   says 0.10% blotch at 16, but the file leaves 4.45%, which is a reject. From five levels it says
   0.79%, and leaves 3.82%. Light that leaks in only at the patch, `B + 100`, gets a C from the three
   levels, with 1.62% reported and 9.99% left. Those pixels are driven below the darkest capture,
   where nothing was measured. Should such panels be measured again once they're corrected?
2. **Readings may be too coarse to show a blotch.** With 8-bit captures at 16, 64 and 192, where 192
   reads 230, level 16 reads 1. A patch that's 35% too bright there reads 1 as well, and the panel
   gets an A with 0.00%. Should a very low typical reading be refused?
3. **Close levels can pass a file that ruins the panel.** README.md says only that they check
   little. A grainy panel that gets an A from five spread levels was captured at 190, 191 and 192,
   with 0.3% camera noise. It gets a C and exit 0, and the file leaves over 2,000% grain at level 8.
4. **A capture is accepted as the flat.** With `--flat 192.pgm -l 192 192.pgm`, a patch that's 30%
   dim at every level gets an A, and is left uncorrected. Should one file in both roles be refused?
5. **A patch that's black in the darkest capture may be rejected, though an offset would mend it.**
   From levels 16, 32, 64, 128 and 192, one that lights 10 or 16 levels late gets an A. One that's
   15 or 17 late is rejected.

## 2027-01-09, second review, of 5f2fa28

### What was tried
This looked where the review above didn't.
- Mistakes at the station, with camera noise and with exposure times: a capped lens, files swapped
  or repeated, a level that wasn't switched, and times left out.
- Panels with other curves (linear, flat near white), very bright pixels, lines, and up to 177 noisy
  levels. Each saved file was decoded separately, and most were used to drive the made-up panel.
- 65,535 x 65,535, which took 9 s, and found its one dead pixel in the last corner.
- One core against four, and a run under valgrind. Six layouts gave the same reports and files.
- Odd names for `--out`, /dev/full, /dev/fd, closed streams, and limits on file size and open files.

Nothing was wrong with the last three.

Below, a panel is 64 x 64 with `--budget 1M` and 16-bit captures at 16, 32, 64, 128 and 192, unless
it says otherwise. `B(level)` is `48000 * (level / 192) ^ 2.2`, readings are rounded, and the patch
has x and y from 16 to 31. *The times* are README.md's: 18936, 5151, 1121, 244 and 100.

### Bugs
**1. With exposure times, a panel that never lights can get an A, and a capped lens gets a good one
rejected.**
- Input: the times, and a `--dark` that's 64 everywhere. (a) Every capture is 65 everywhere, as if
  the camera's black had drifted by one. (b) Every capture is 64 plus normal noise, with a standard
  deviation of 2.
- Right answer: exit 2 and no grade, for both. README.md says that a panel that never lights "can't
  be told from a capped lens", so it calls for new captures "and isn't rejected". Without the times,
  (b) exited with 2 in 60 runs of 60.
- What it did: (a) got an A and exit 0, with no dead pixels, and its file was saved. So did captures
  of 1024 with noise of 3 and no dark. (b) got "reject" and exit 1 in 60 runs of 60. With no times
  and only levels 16, 64 and 192, (b) was still rejected in 10 runs of 60.

**2. With exposure times, a file that's given twice isn't noticed, and a bad correction passes.**
- Input: the times, and captures of `B(level) * time / 125`, with `B(level + 1)` in the patch. Give
  level 32's file for level 16 too.
- Right answer: exit 2 and no grade. README.md says that captures are refused "when files are
  swapped or repeated". These do pass its test of sums, but no owner would want a pass from them.
- What it did: B and exit 0, with 0.72% blotch reported at level 16. The file leaves 5.23% there,
  which is a reject. Level 192's file at all five levels got an A, and leaves 13.35%. Swapping the
  files for 16 and 32 got "reject" and exit 1, though the panel earns an A from the right files.

**3. The correction ruins an even panel whose brightness levels off near white, and rejects it.**
- Input: the five captures of `B(level)`, and one at level 255 that reads 48,960, which is 2% more
  than at 192, as under a power limit. In all six, multiply the patch by 0.991.
- Right answer: A, and exit 0. The report's own figures before correction are at most 0.99% blotch
  and 0.25% grain, so a file that changes nothing earns an A.
- What it did: "reject" and exit 1. At level 128 the blotch went from 0.90% to 7.03%, and the file
  really does that. Cells up to 8 x 8 did the same. With white 3% over level 192 it's still
  rejected. With 5% it passes as a C, and the file triples the blotch.

**4. A very bright pixel is graded as if it had been dimmed, though the file leaves it alone.**
- Input: a linear panel that reads `40 * level`, at levels 16, 64, 128 and 255, with `--budget 600`.
  The pixel at (20, 20) reads 61,200 at level 255, which is six times the others and isn't clipped.
- Right answer: reject, and exit 1. The saved file drives every pixel at exactly 255 for level 255,
  so the blotch stays at the 7.81% that was measured. NOTES.md's rule 5 says that the grade
  describes the file that was written.
- What it did: B and exit 0, with "7.81% -> 1.57%". So did 640 x 480 at 40K. At a gamma of 2.2, with
  levels 16, 64 and 255 and `--budget 20`, such a pixel's 7.81% is reported as 5.60%.

### For the owner to decide
1. **A level that wasn't switched can get a good panel rejected.** If level 128 is shot again as
   192, with 0.3% noise, 10 runs of 30 exit with 1 and the rest with 2. Should a capture have to be
   brighter by more than noise?
2. **With times, stuck pixels are blamed on the camera.** Eleven that are stuck at level 100 only
   clip in the long exposures. The command asks for new captures, and doesn't reject the panel.
3. **Lines and dim pixels can get an A.** At 256 x 256 with 8 x 8 cells, a whole column that's 10%
   dim gets one. So do 25 lone pixels at 30% brightness. Should the grade limit either?
4. **Capturing white rejects any patch that's over 4% dim.** One that's 5% dim gets an A from the
   five levels, and is rejected once 255 is added. Either way it's still 5% dim at white. README.md
   advises capturing up to the brightest level that matters, and only NOTES.md warns of this.
5. **One more capture can cost two grades.** With 1% camera noise, a cloudy panel gets an A from the
   five levels, and a C once 191 is added. The report then says 2.05% blotch at 192, but the file
   leaves 0.17%.
6. **One more byte of budget can cost a grade.** A 256 x 256 panel with smooth clouds of 25% gets an
   A from 65,553 bytes, and a B from 65,554. Should a coarser layout be kept if it grades better?
7. **`sample -o FOLDER` replaces real captures** that are named 16.pgm and so on, without warning.
