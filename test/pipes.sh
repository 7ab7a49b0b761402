#!/bin/sh
# Tries the built program, $PROGRAM, at either end of real pipes. It runs in an empty folder.
set -eu

printf 'blocks 8\nfile a 0 2\n' | "$PROGRAM" run - -b 1 | grep -q '^After: 1 fragment,'

# A reader that leaves early isn't an error to report.
"$PROGRAM" sample --files 20000 2> err | head -n 1 | grep -qx begin
test ! -s err

# The moves are the same in a plain file, a pipe, and a stream that leads to a file.
"$PROGRAM" sample --files 2000 > volume
"$PROGRAM" run volume -b 99999 --moves moves > report
"$PROGRAM" run volume -b 99999 --moves /dev/stdout 2> err | cmp - moves
cmp err report
"$PROGRAM" run volume -b 99999 --moves /dev/stdout > printed 2> err
cmp printed moves
cmp err report
"$PROGRAM" run volume -b 99999 --moves /dev/null | cmp - report

# A second run can read the first one's volume from a pipe.
"$PROGRAM" run volume -b 99999 --out /dev/stdout 2> err | "$PROGRAM" run - -b 0 > second
test "$(sed -n 's/^After: //p' err)" = "$(sed -n 's/^Before: //p' second)"
