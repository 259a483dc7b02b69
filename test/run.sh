#!/bin/sh
# Runs the built program, $PROGRAM, on real files. It starts in an empty folder.
set -e
export XDG_DATA_HOME="$PWD/share"

"$PROGRAM" budget 25
test -f share/rotate/household.json
"$PROGRAM" status > out
grep -qF 'Budget: 25.00 a month' out

"$PROGRAM" update - <<'LIST'
service Flix, 9.99
show Harbor
S1E1-8 60m from 2020-01-01
LIST

# Several people note things at once, and none is lost.
for number in 1 2 3 4 5 6 7 8; do "$PROGRAM" wish "Wish $number" & done
"$PROGRAM" watched Harbor S1E2
wait
"$PROGRAM" status > out
test "$(grep -c '^  Wish ' out)" = 8

"$PROGRAM" plan > out
grep -q 'Harbor S1E3  1h  Flix' out
grep -q 'Start .* 9.99 for 6h of Harbor' out
