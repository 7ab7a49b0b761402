#!/bin/sh
# Tries the built program, $PROGRAM, with real pipes. It runs in an empty folder.
set -eu

printf 'blocks 8\nfile a 0 2\n' | "$PROGRAM" run - -b 1 | grep -q '^After: 1 fragment,'

# A reader that leaves early isn't an error to report.
"$PROGRAM" sample --files 20000 2> err | head -n 1 | grep -qx begin
test ! -s err

# The moves are the same in a plain file, a pipe, and a stream that leads to a file.
"$PROGRAM" sample --files 2000 > volume
"$PROGRAM" run volume -b 99999 --moves moves > report
"$PROGRAM" run volume -b 99999 --moves /dev/stdout 2> err | cmp - moves
cmp err report
"$PROGRAM" run volume -b 99999 --moves /dev/stdout > printed 2> err
cmp printed moves
cmp err report
"$PROGRAM" run volume -b 99999 --moves /dev/null | cmp - report

# The moves don't replace a volume that's read from standard input.
cp volume kept
status=0
"$PROGRAM" run - -b 9 --moves volume < volume > report 2> err || status=$?
cmp volume kept
test $status = 2
grep -q 'needs a file of its own' err

# Nor one that's saved during the run. The comments fill the pipe, so the run has begun by then.
for name in late /dev/stdout; do
  status=0
  { yes '#' | head -n 1000000; tee late < volume; } |
    "$PROGRAM" run - -b 9 --moves $name --out unsaved >> late 2> err || status=$?
  cmp late volume
  test $status = 2
  test ! -e unsaved
  rm late
done

# A bad line of any kind, early or late, is reported without reading on to the end.
check_stops_at() {
  status=0
  { cat "$1"; printf "$2\n"; yes; } | timeout 20 "$PROGRAM" run - -b 1 2> err || status=$?
  test $status = 1
  grep -q "^defrag: line $(($(wc -l < "$1") + 1)): " err
}

"$PROGRAM" sample --files 30000 > long
sed '$d' volume > unended
sed '$d' long > long_unended
for lines_before in /dev/null unended long_unended volume long; do
  for line in y '\377' file 'pin 5-4' 'pin 99999999'; do check_stops_at $lines_before "$line"; done
done

# A second run can read the first one's volume from a pipe.
"$PROGRAM" run volume -b 99999 --out /dev/stdout 2> err | "$PROGRAM" run - -b 0 > second
test "$(sed -n 's/^After: //p' err)" = "$(sed -n 's/^Before: //p' second)"
