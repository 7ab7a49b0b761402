#!/bin/sh
# Tries the built program, $PROGRAM, in an empty folder.
set -eu

printf 'blocks 8\nfile a 0 2\n' | "$PROGRAM" run - -b 1 | grep -q '^After: 1 fragment,'
