#!/bin/sh
# Tries the built program, $PROGRAM, on a panel of three pixels. It runs in an empty folder.
set -eu

printf 'P5 3 1 255\n\020\020\031' > dark.pgm
printf 'P5 3 1 255\n\100\100\121' > light.pgm
"$PROGRAM" correct -l 32 dark.pgm -l 64 light.pgm --budget 24 -o panel.dmr > report
grep -qx 'grade       A' report
test "$(wc -c < panel.dmr)" -eq 24

code=0
"$PROGRAM" correct -l 32 dark.pgm -l 64 light.pgm --budget 18 -o small.dmr > report 2> errors || code=$?
test "$code" -eq 2
grep -q 'takes 19 bytes' errors
test ! -e small.dmr
