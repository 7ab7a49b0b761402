#!/bin/sh
# Checks that a bad line of any kind, early or late, is reported without reading on to the end.
set -eu

check_stops_at() {
  status=0
  { cat "$1"; printf "$2\n"; yes; } | timeout 20 "$PROGRAM" run - -b 1 2> err || status=$?
  test $status = 1
  grep -q "^defrag: line $(($(wc -l < "$1") + 1)): " err
}

"$PROGRAM" sample --files 2000 > volume
"$PROGRAM" sample --files 30000 > long
sed '$d' volume > unended
sed '$d' long > long_unended
for lines_before in /dev/null unended long_unended volume long; do
  for line in y '\377' file 'pin 5-4' 'pin 99999999'; do check_stops_at $lines_before "$line"; done
done
