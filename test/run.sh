#!/bin/sh
# Tries the built program, $PROGRAM, on a panel of three pixels. It runs in an empty folder.
set -eu

printf 'P5 3 1 255\n\020\020\031' > dark.pgm
printf 'P5 3 1 255\n\044\044\061' > gray.pgm
printf 'P5 3 1 255\n\100\100\121' > light.pgm
brighter='-l 48 gray.pgm -l 64 light.pgm'
"$PROGRAM" correct -l 32 dark.pgm $brighter --budget 24 -o panel.dmr > report
grep -qx 'grade       A' report
test "$(wc -c < panel.dmr)" -eq 24

code=0
"$PROGRAM" correct -l 32 dark.pgm $brighter --budget 18 -o small.dmr > report 2> errors || code=$?
test "$code" -eq 2
grep -q 'takes 19 bytes' errors
test ! -e small.dmr

# A capture may come through a pipe, and the correction may go to a device.
cat dark.pgm | "$PROGRAM" correct -l 32 /dev/stdin $brighter --budget 24 -o piped.dmr > report
cmp piped.dmr panel.dmr
"$PROGRAM" correct -l 32 dark.pgm $brighter --budget 24 -o /dev/null | cmp - report
"$PROGRAM" correct -l 32 dark.pgm $brighter --budget 24 -o /dev/stderr 2>&1 > /dev/null | cmp - panel.dmr

# So may a dark or a flat. These two change nothing.
printf 'P5 3 1 255\n\000\000\000' > zeros.pgm
printf 'P5 3 1 255\n\200\200\200' > even.pgm
for options in '--dark /dev/stdin --flat even.pgm:zeros.pgm' '--dark zeros.pgm --flat /dev/stdin:even.pgm'; do
  cat "${options#*:}" | "$PROGRAM" correct -l 32 dark.pgm $brighter ${options%:*} -b 24 -o same.dmr | cmp - report
  cmp same.dmr panel.dmr
done

# A stamp takes its share of the budget, and reaches a device too.
stamped="-l 32 dark.pgm $brighter --budget 30 --serial -07"
"$PROGRAM" correct $stamped -o stamped.dmr > report
test "$(head -n 1 report)" = 'serial      -07'
{ cat panel.dmr; printf 'SN\003-07'; } | cmp - stamped.dmr
"$PROGRAM" correct $stamped -o /dev/stderr 2>&1 > /dev/null | cmp - stamped.dmr

# Bytes that aren't UTF-8 can't be part of a serial number.
code=0
"$PROGRAM" correct $stamped --serial "$(printf 'A\377')" -o bad.dmr > report 2> errors || code=$?
test "$code" -eq 2
grep -q -e --serial errors
test ! -s report
test ! -e bad.dmr

# The report goes to standard output, so the correction can't.
code=0
"$PROGRAM" correct -l 32 dark.pgm $brighter --budget 24 -o /dev/stdout > mixed 2> errors || code=$?
echo "exited with $code, and printed $(wc -c < mixed) bytes"
test "$code" -eq 2
test ! -s mixed
