# demura

demura evens out a new display panel. Every pixel of a panel responds a little differently, which
leaves cloudy patches in dark scenes. A factory photographs the panel at several shades of gray, and
gives the images to this command. It saves the finest correction that fits the panel's memory, and
grades the panel by the unevenness and dead pixels that remain.

This page uses these words:
- A **level** is the shade of gray that a pixel is asked to show, from 0 for black to 255 for white.
- A **capture** is an image of the whole panel at one level. It has a **reading** for each pixel,
  which says how bright that pixel was.
- The **typical** pixel is the median of those that work. Every other is evened out to it, so the
  panel keeps its own curve from level to brightness, which is called its **gamma**.
- A pixel's **drive** is the level that the panel really sends it, after correction.
- A **trim** turns a level into a drive. It multiplies by a **gain**, and adds an **offset**. Each
  of those is stored as a **code** of a few bits.
- A **cell** is a square of pixels that share one trim. The **correction** is a file that has every
  cell's trim, and its **layout** is the size of its cells and codes.
- The **budget** is the number of bytes that the panel has for that file.
- A **stamp** is the panel's serial number, which the file may end with.
- **Blotch** measures uneven patches, and **grain** measures uneven pixels. A **dead** pixel hardly
  responds, or is too bright to measure. Together they give a **grade** of A, B or C, or a reject.

## Try it
Run these from the project's folder. They build the program, make up five captures of a blotchy
1920 x 1080 panel, and correct it. Each `-l` gives a level and its capture.

    stet build
    tmp/main sample -o tmp/panel
    tmp/main correct --budget 2M -o tmp/panel.dmr -l 16 tmp/panel/16.pgm -l 32 tmp/panel/32.pgm \
      -l 64 tmp/panel/64.pgm -l 128 tmp/panel/128.pgm -l 192 tmp/panel/192.pgm

That prints:

    panel       1920 x 1080
    dead        2 at (480, 360) (1280, 540)
    correction  1 x 1 cells, 4-bit gains and offsets
    memory      2,073,618 of 2,097,152 bytes

    level  typical   blotch before -> after    grain before -> after
       16      201         25.57% ->  0.61%          9.20% ->  0.78%
       32      928         15.81% ->  0.36%          5.56% ->  0.40%
       64     4272         11.35% ->  0.28%          4.25% ->  0.31%
      128    19656          9.33% ->  0.22%          3.88% ->  0.32%
      192    47980          8.69% ->  0.23%          3.81% ->  0.34%

    grade       B

The correction is saved at `-o`, which is short for `--out`. The command exits with 0 if the panel
passes, 1 if it's rejected, and 2 if it couldn't be graded. If the report can't be printed, it may
exit with 101 even though the correction was saved. Read the [limits](#limits) before you use it on
real panels.

**Load the file at `--out` only after exit 0.** When no correction is made, a file that's already
there is kept, and it may be the last panel's. Give `--serial`, as below, so that the station that
loads it can tell.

On four cores with AVX-512, five captures of a 4K panel take about 0.04 s and 40 MB, or 0.03 s and
9 MB with 4 x 4 cells. A 16K panel takes 0.5 s and 430 MB. With only AVX2, allow a sixth more time.
A panel with a few very uneven pixels is corrected two ways, and keeps the one that grades better.
That takes up to 2.5 times as long, and 70 MB at 4K. If it has a small blotch as well, it's
corrected three ways, which takes up to 3.5 times as long. A panel that's better left uncorrected is
graded once more. With a dark, a flat and times, five 4K captures take about 0.06 s and 45 MB. Each
different time adds half a megabyte.

## The captures
Give three or more, each with its gray level from 1 to 255. Fewer exit with 2, since a gain and an
offset can fit any two. A capture is a binary PGM image (P5, 8 or 16 bits) with one reading for each
of the panel's pixels. Readings have to be proportional to brightness. Unless you calibrate the
camera, as below, they also need its black subtracted, and the same scale in every capture.

**Only the captured levels are graded, so spread them out,** from the darkest that matters to the
brightest.

A reading is *clipped* if the camera's own value is the images' maximum, or with `--clip N`, if it's
N or more. N is a whole number from 1 to that maximum. **Give `--clip` whenever the camera stops
below the images' maximum,** or clipping goes unseen and the grade trusts those readings. A 12-bit
camera in a 16-bit file needs `--clip 4095`, with or without `--dark`. If you subtract its black
yourself, it needs the least that a saturated pixel can then read. A reading that's calibrated up to
65,535 is clipped too. A pixel that's clipped in every capture is *stuck on*.

The captures are read three times or more, a few rows at a time, so they mustn't be written to
during a run. One that comes through a pipe is held in memory.

These mistakes with the camera call for new captures, whatever the budget or the dead count. The
command prints the panel and dead lines, says what's wrong on standard error, and exits with 2. It
gives no grade and saves nothing. The first that applies is the one that's named.
- A capture is **overexposed** if more than 10 pixels that aren't stuck on are clipped in it. Ten or
  fewer count as dead, and so do those that are stuck on. If the exposure times differ, it's also
  overexposed when more than half of all its pixels are clipped. The lowest such level is named.
- A capture is **no brighter** if the sum of its readings, divided by its time, is no more than that
  of the next darker one, as when files are swapped. The lowest such pair of levels is named.
- The highest level's capture is **underexposed** if its mean calibrated reading is below a
  thirty-second of the clipping limit, with or without times. That limit is `--clip`, or else the
  images' maximum. A panel that never lights can't be told from a capped lens, so it's refused by
  this rule or the one above, and isn't rejected.
- Any two captures, neighbors or not, are **repeated** if their calibrated readings have exactly the
  same sum, which different shots almost never do. The lowest such level is named, with its lowest
  match. With equal times or none, a file that's given twice is refused as no brighter.

## Calibrating the camera
The camera's faults end up in the panel unless they're taken out. Each of these options works alone
or with the others.
- `--dark FILE` is an image taken with the lens capped. It's subtracted, pixel by pixel and stopping
  at 0, from every capture and from the flat.
- `--flat FILE` is an image of an evenly lit surface. After that subtraction, each reading is
  multiplied by the flat's median (the lower, if there are two), and divided by the flat's reading
  for that pixel.
- `--exposure LEVEL TIME` gives one capture's exposure time, as a whole number from 1 to 10,000,000
  in any one unit. Give it once for every captured level and no other, or not at all.

To try them, run the first example, and then this one. The script shows the same panel through a
lens that loses 15% in the corners, with the darker levels exposed for longer.

    python3 examples/camera.py tmp/panel tmp/camera
    tmp/main correct --budget 2M -o tmp/panel.dmr \
      --dark tmp/camera/dark.pgm --flat tmp/camera/flat.pgm \
      -l 16 tmp/camera/16.pgm --exposure 16 150 -l 32 tmp/camera/32.pgm --exposure 32 36 \
      -l 64 tmp/camera/64.pgm --exposure 64 8 -l 128 tmp/camera/128.pgm --exposure 128 2 \
      -l 192 tmp/camera/192.pgm --exposure 192 1

That prints:

    panel       1920 x 1080
    dead        2 at (480, 360) (1280, 540)
    correction  1 x 1 cells, 4-bit gains and offsets
    memory      2,073,618 of 2,097,152 bytes

    level  typical   blotch before -> after    grain before -> after
       16    28711         25.56% ->  0.60%          9.19% ->  0.78%
       32    31813         15.81% ->  0.36%          5.56% ->  0.40%
       64    32545         11.35% ->  0.28%          4.25% ->  0.31%
      128    37435          9.33% ->  0.22%          3.88% ->  0.32%
      192    45689          8.69% ->  0.23%          3.81% ->  0.34%

    grade       B

A *calibrated* reading is what the dark and the flat leave, rounded to the nearest whole number with
halves up, and at most 65,535. It may pass the images' maximum value. Every rule but clipping uses
only calibrated readings. With times, brightness is a reading divided by its capture's time. The
report's "typical" is the median calibrated reading, and isn't divided by time.

The dark and the flat need the captures' size and maximum value, can't be `--out`, and mustn't
change during a run. A dark with a clipped reading is refused. So is a flat with one, or with one
that's at most a quarter of its median after subtraction. The command then names the option and the
first such pixel as (x, y), prints no report, and exits with 2.

## The grade
| Grade | Blotch | Grain | Dead pixels |
|-|-|-|-|
| A | 1% | 2% | 0 |
| B | 2% | 4% | 3 |
| C | 4% | 8% | 10 |

A panel gets the best grade whose limits it meets at every captured level, or else is rejected.
- **Blotch** is how far the worst 8 x 8 patch is from the typical brightness, on average.
- **Grain** is the root mean square of how far each pixel is from it.
- A **dead** pixel gains at most a quarter of the usual brightness from the darkest capture to a
  *judged* one, or is clipped in any. It's counted once, and left out of the other two. With times,
  its darkest reading is first multiplied by the judged capture's time over the darkest's, and
  rounded as above.
- The **judged** captures are the brightest, and every other whose level is both 64 or more and at
  least twice the darkest's. Darkness in the other captures isn't counted.

The figures after correction are predicted from each pixel's own readings, at the drive that the
file gives it. Where that drive is unchanged, the pixel counts as it was measured, however bright,
apart from rounding to a 128th of a level.

## The correction
Square cells of 1, 2, 4… or 64 pixels on a side each hold a gain and an offset of 4 to 8 bits. The
command takes the smallest cells that fit the budget, and then the most bits. The budget is a number
of bytes, which may end in K (1,024) or M (1,048,576), and it has to hold the whole file, with any
stamp. The file's numbers are little-endian:

| Bytes | Holds |
|-|-|
| 4 | `DMR1` |
| 2 + 2 | The panel's width and height |
| 1 + 1 | `shift`, where a cell is `1 << shift` pixels on a side, and the bits in a code |
| 2 + 2 | The gains' `low` and `step` |
| 2 + 2 | The offsets' `low` and `step` |
| `rows * row_size` | Rows of cells from the top, each padded to a whole byte. A cell is its gain's code and then its offset's, lowest bit first |
| 2 + 1 + `n` | Only with `--serial`, the stamp: `SN`, a byte that holds `n`, and the serial number's `n` characters |

With each division rounded up, `rows` is `height / (1 << shift)`, `columns` is
`width / (1 << shift)`, and `row_size` is `columns * 2 * bits / 8`.

A code stands for `min(low + code * step, 65535)`. The panel drives a pixel, in sixteenths of a
level, at 0 if its level is 0, and otherwise at

    clamp((level * gain + 64 * (offset - 32768) + 512) >> 10, 0, 4080)

All the cells share those steps, so reaching a few extreme cells makes the rest coarser. If that
misses an A, the command also tries leaving them all uncorrected. If some are lone, as a weak pixel
is, and others form a small blotch, it then tries correcting the blotch and giving the lone ones
their neighbors' trims. It keeps the first file that earns the best grade.

**If a file that changes no drive would grade better by blotch and grain, that one is saved and
reported,** as can happen with an even panel whose brightness levels off near white. This *neutral*
file has the same layout and stamp. Its gains' `low` is 16,384, its offsets' is 32,768, and both
steps and all its codes are 0. Its figures after correction are exactly those before. If the two
files earn the same grade, the correction is kept.

## The serial number
`--serial TEXT` stamps the file with the panel's serial number. TEXT is 1 to 64 ASCII letters,
digits, `-`, `_` or `.`, and is kept exactly as given. Anything else exits with 2, prints no report
and saves nothing. If it's given twice, the last one counts. With `--serial A7-0042`, the file ends
in `53 4E 07 41 37 2D 30 30 34 32`, and the report of the first run above begins:

    serial      A7-0042
    panel       1920 x 1080
    dead        2 at (480, 360) (1280, 540)
    correction  1 x 1 cells, 4-bit gains and offsets
    memory      2,073,628 of 2,097,152 bytes

**The stamp counts toward the budget.** It takes 4 to 67 bytes, so a budget that only just held a
correction gets a coarser one, or is too small.

Before loading a file, a station checks it against the panel's barcode:
1. Check that it begins with `DMR1`, and work out from its header where the rows end, which is at
   byte `18 + rows * row_size`. Don't search for `SN` or read back from the end of the file, since
   cells can hold any bytes.
2. Check that `SN` comes next, then a byte `n`, and then exactly `n` more bytes to the end of the
   file. A file that ends with its rows has no stamp, and could be any panel's.
3. Check that those `n` bytes are the whole barcode, with the same case and leading zeros.

If any check fails, don't load it. A stamp says whose file it is, and not that the panel passed. A
rejected panel's file is stamped too, and a kept one may be from an earlier run on the same panel.
So still load only after exit 0.

## Limits
No real panel has been tried. The command gives no warning of any of these.
- **`sample` replaces real captures** in its folder, if they're named 16.pgm and so on.
- **The command can hang if there are more named pipes than cores.** Fill them in the order that the
  captures are given, and then the dark and the flat.
- **The dark and the flat are trusted.** One dark serves every exposure time. The flat's noise and
  unevenness are burned into the panel, so average many frames to make it. Even a capture is
  accepted as the flat, which hides the blotches.
- **The times are trusted.** A wrong time gives a wrong grade, and with times so can swapped files
  or a camera's unsubtracted black. Over ten stuck pixels that only clip in the long exposures are
  blamed on the camera.
- **Poor captures can get a grade.** A level that's shot again as the next can get a good panel
  rejected. Very low readings, as from an 8-bit camera, can hide a patch that's 35% too bright.
- **Close levels mislead.** Any three are accepted, but 190, 191 and 192 can pass a file that ruins
  dark scenes. With a noisy camera, adding level 191 beside 192 can lower the grade.
- **The darkest level is the least certain.** A panel whose black isn't zero, such as an LCD, can
  get an A with over 4% blotch left, and a patch that leaks light can pass with 10%. A patch that's
  black in the darkest capture may be rejected, though an offset would mend it.
- **No pixel is driven past white,** so a capture at level 255 rejects any patch that's over 4% dim.
- **Lines and single pixels have no limit of their own.** A column that's 10% dim can get an A, and
  so can scattered pixels at 30% brightness. A very bright pixel doesn't reject the panel outright.
  The grade goes by what the saved file is predicted to leave.
- **Weak pixels can cost a grade.** One that's black at a level is 1.56% of its patch, which is a B
  at best. In cells of 2 x 2 or more, it may be averaged in, and overdrive its neighbors. Three
  extreme cells within 3 x 3 are taken for a blotch, and lone ones are corrected or given up
  together.
- **The finest layout may not grade best,** so one more byte of budget can cost a grade.

## What's proved
`stet prove` shows that these hold for the `correct` command on any input, unless it panics (stops
at an internal error), never ends, or can't print its report.

The proofs about readings start from rows that are already read, and suppose that the images don't
change during the run. Reading the files is only tested, and so is keeping track of which is which
level, the dark or the flat.

**The file**
- What's written is never larger than the budget, stamp included. It's a whole file, in the finest
  layout that leaves room for any stamp, and a budget is only too small if none does. The finest has
  the smallest cells and then the most bits.
- With `--serial`, all that follows the last row is the stamp of that whole text, exactly as given,
  and the report's first line shows the same text. Without it, the file ends with its last row, and
  the report begins with the panel line. Which texts are accepted is only tested.
- Each cell of a correction decodes, by the format above, to the codes that the cell's gain and
  offset were rounded to. The neutral file changes no drive.
- It's all written, once and in order. It goes only to `--out`, and only replaces the old file once
  those very bytes have been graded. Nothing else is written, but for the draft of a correction that
  grades worse than the figures before it, which never replaces the old file. The neutral file is
  saved then, and only then. The proof stops at the calls to Stet's library for saving files.
- Whatever a file holds, the drive formula keeps each pixel's black at zero, and never drives a
  higher level lower.

**Calibration**
- The dead pixels, the refused captures and the prediction below all go by readings that are
  calibrated and rounded exactly by the rule above, each with its own pixel of the dark and the
  flat. Finding the flat's median is only tested.
- Whatever the dark and the flat, a pixel that reaches the camera's limit in any capture is counted.
- A dark of 0 and a flat at its median leave a reading as it was, and equal times leave a rise as it
  was.
- Times are accepted if and only if there's one for each captured level and no other, or there are
  none. Each capture gets the one that was given for its level.

**Dead pixels**
- Over the whole panel, a pixel is counted if and only if it's dead by the rule above, and none is
  counted twice. So every pixel that's no brighter in some judged capture than in the darkest, or is
  clipped in any, is counted.
- The usual gain in brightness, which that rule compares each pixel with, is found by unproved code.
  It's checked on every run, and the command would panic rather than use a wrong one.

**Refused captures**
- Captures are refused as overexposed, no brighter, underexposed or repeated if and only if the
  rules above say so, and in that order. The level or pair of levels that's named is the one that
  they give, and any count of clipped pixels is right.
- The command then prints the dead count and no grade, saves nothing, and exits with 2.
- Readings are clipped from `--clip` on, or at the images' maximum value if it isn't given.
- Nothing is graded or saved if `--clip` is out of range, or there are fewer than three captures.

**The grade**
- The figures after correction come from predicting every working pixel once at each captured level,
  and no dead one. Each is predicted from its own readings, at exactly the drive that the saved
  bytes give it. With the neutral file, each is exactly as it was measured. Pooling the predictions
  into blotch and grain is only tested.
- The grade is never worse than the figures before correction would earn. That's checked on every
  run, and the command would panic rather than save a neutral file that broke it. That the neutral
  file's figures equal those before correction is only tested.
- **It isn't proved that the panel will look as predicted.** The prediction assumes how a pixel
  behaves between the captures, and also below the darkest and above the brightest.
- The grade is the best whose limits those figures and the dead count meet. A panel with a dead
  pixel never gets an A, and one with more than 10 never passes.
- The report shows that same dead count, even if the command then fails to correct the panel.
- The grade that's printed is the one that was assessed. With no correction, the command prints
  "reject" or no grade.
- The exit code is 0 if that grade passes, and then the file has been saved. It's 1 for "reject",
  and 2 if reading, correcting or saving fails, in which case no grade is printed.

## What's only tested
`stet test --scripts` tries these on chosen and made-up inputs.
- The quality of the correction and the prediction is tested against simpler models. That covers the
  medians, the typical pixel's curve, the trims, the choice of steps and of cells to leave or blend
  in, that a trim is rounded to its nearest code, and that a pixel's brightness follows a line
  between two captures.
- The reported grain is what a simulated panel shows when it's driven from the file, up to 8K.
- A pixel whose drive a correction leaves unchanged counts as it was measured, however bright.
- The dead pixels, the medians, the file and the figures before and after correction match, bit for
  bit, those of a plain version of the whole job (src/plain.tests). That covers pooling the pixels
  into blotch and grain, and other tests cover how those are rounded.
- The whole report and file are the same through any dark and flat that leave the same readings and
  clipping. Equal times, a dark of zeros and an even flat don't change them.
- The flat's median is right, and a faulty dark or flat is refused.
- The typical pixel's curve, and the rules for making no correction, go by brightness.
- Only valid serial numbers are accepted, and a stamped run is otherwise the same as one without
  `--serial` in what's left of the budget.
- The options and the images are read correctly, and an image that changes is noticed.
- The messages on standard error are right, and so is the rest of the report: the dead pixels'
  places, the layout, the memory and the table.
- `--out` is refused if it leads to a capture, the dark, the flat, or where the report is printed.
- A crash or a failing disk leaves the old file or the new one.
- The command doesn't panic. An index or a sum that isn't proved to fit is checked as the program
  runs.

## Finding your way in the code
src/main.stet runs the command. `inputs` reads the panel, `census` finds its dead pixels and any
mistake with the camera, `choice` decides which file it gets, and `assessment` grades that file.
The claims are at the top of the functions that they're about, and their lemmas are in src/proofs/.

Each module's tests are beside it. Those that run the whole command are in src/main.tests, and in
src/command/ by rule. NOTES.md has the rules that a change has to keep.
