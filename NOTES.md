# Notes

## Open questions about the spec
SPEC.md is a short brief, so these were decided here, and the owner may want them otherwise.

- **What is "finest"?** The smallest square cells that fit at 4 bits or more, and then the most
  bits. It depends on the panel's size and the budget alone, and not on which would grade best.
- **What limits does each grade have?** The ones in README.md are a guess at a factory's.
- **What is a dead pixel?** One that gains at most a quarter of the usual brightness between the
  darkest capture and the brightest, so both dark and stuck pixels count. One that the camera
  clipped in the brightest capture counts too, because nothing shows that it's good.
- **Can a pixel be driven past white?** It's assumed not. So a capture at level 255 is graded with
  its dim patches still dim.

## Rules that must always hold
1. The correction file never takes more bytes than the panel's memory has, header included.
2. I get the finest correction that fits, and I'm refused only if none does.
3. A higher input level never drives a pixel lower.
4. Black stays exactly zero.
5. The grade describes the file that was written, with its rounding, and not an ideal correction.
6. Every dead pixel is counted, and no correction can hide one from the grade.
