#!/bin/sh
# Runs the built program, $PROGRAM, on real files. It starts in an empty folder.
set -e
export XDG_DATA_HOME="$PWD/share"

"$PROGRAM" budget 25
test -f share/rotate/household.json
"$PROGRAM" status > out
grep -qF 'Budget: 25.00 a month' out
