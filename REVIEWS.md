# Reviews

## 2027-01-09, of d311740

### What was tried
- 17,551 random small runs against a separate model, with darks, flats, times, serial numbers and
  tight budgets. Dead counts, refused flats, medians, figures before correction, sizes and stamps
  all agreed, and nothing panicked.
- Made-up panels with known curves, driven from the saved file and compared with the report.
- Odd serial numbers, options and PGM headers, files cut short, links, devices and pipes.
- Captures changed or replaced during a run, kills, and two runs with one `--out`.
- 16K, sides of 65,535, and 255 captures with their own times. Each took under a second.

Nothing was wrong with the stamp, the budget, the dead count or saving.

### Bugs
**1. One weak pixel gets a good panel rejected, if it also has a small blotch.**
- Input: `sample --width 640 --height 480`. In all five captures, take 70% (rounded down) of each
  reading with x and y from 40 to 47. Set the pixel at (200, 200) to 0 at levels 16 and 32, which
  doesn't make it dead. Run `correct` on all five with `--budget 320K`.
- Right answer: B, and exit 0. Either fault alone gets a B. The file that's saved for the blotch
  alone has the same layout, and on these very captures it leaves at most 1.86% blotch and 0.89%
  grain. That's by a separate predictor, which matches the report below on the file that was saved.
  NOTES.md allows for leaving all the odd cells or none, but no owner would want one pixel to make
  the whole panel six times as grainy, and have it scrapped.
- What it did: "reject" and exit 1, with 6.01% blotch and 5.39% grain at level 16. So did 320 x 240
  at 80K and 454 x 454 at 220K. README.md's 1920 x 1080 run at 2M is rejected with the same blotch
  and a second such pixel at (250, 220).

**2. It hangs if there are more named pipes than cores, and they're filled in another order.**
- Input: on four cores, `sample -o p` and `mkfifo q16 q32 q64 q128 q192`. Give those as `-l 16 q16`
  to `-l 192 q192`, while one writer fills them brightest first:

      for l in 192 128 64 32 16; do cat p/$l.pgm > q$l; done

- Right answer: the same grade as from the files. README.md allows captures through pipes, and sets
  no order. Four pipes in reverse work, and so do five in order.
- What it did: it printed nothing, and was still waiting when it was stopped after 60 s. Held to two
  cores by `taskset`, it hangs with three pipes.

### For the owner to decide
These follow from the design, but each can give a wrong grade with no warning. The panels are
64 x 64, with 1 x 1 cells of 8 bits. `B` is `48000 * (level / 192) ^ 2.2`, and the patch has x and y
from 16 to 31.

1. **A panel whose black isn't zero is graded too kindly at its darkest level.** With `90 + B`, as
   on a 1000:1 LCD, a patch that's 20% too bright gets an A from levels 16, 64 and 192. The report
   says 0.10% blotch at 16, but the file leaves 4.45%, which is a reject. From five levels it says
   0.79%, and leaves 3.82%. Light that leaks in only at the patch, `B + 100`, gets a C from the three
   levels, with 1.62% reported and 9.99% left. Those pixels are driven below the darkest capture,
   where nothing was measured. Should such panels be measured again once they're corrected?
2. **Readings may be too coarse to show a blotch.** With 8-bit captures at 16, 64 and 192, where 192
   reads 230, level 16 reads 1. A patch that's 35% too bright there reads 1 as well, and the panel
   gets an A with 0.00%. Should a very low typical reading be refused?
3. **Close levels can pass a file that ruins the panel.** README.md says only that they check
   little. A grainy panel that gets an A from five spread levels was captured at 190, 191 and 192,
   with 0.3% camera noise. It gets a C and exit 0, and the file leaves over 2,000% grain at level 8.
4. **A capture is accepted as the flat.** With `--flat 192.pgm -l 192 192.pgm`, a patch that's 30%
   dim at every level gets an A, and is left uncorrected. Should one file in both roles be refused?
5. **A patch that's black in the darkest capture may be rejected, though an offset would mend it.**
   From levels 16, 32, 64, 128 and 192, one that lights 10 or 16 levels late gets an A. One that's
   15 or 17 late is rejected.
