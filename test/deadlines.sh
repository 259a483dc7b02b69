#!/bin/sh
# Races far more deadlines than a household would have, and the longest season there can be.
set -e
rotate() { "$PROGRAM" --data home --date 2025-01-10 "$@"; }

# Each of 40 shows has 1,000 episodes that leave one by one, and there's only time if they take turns.
awk 'BEGIN {
  print "service Flix, 5"
  for (show = 0; show < 40; show++) {
    printf "show Show %d\n", show
    for (episode = 0; episode < 1000; episode++) {
      week = 4 + episode
      printf "S1E%d 30m from 2024-01-01 until %d-%02d-%02d\n",
        episode + 1, 2025 + int(week / 48), 1 + int(week % 48 / 4), 7 + week % 4 * 7
    }
  }
}' > list

rotate update list > out
rotate budget 20 > out
rotate hours 25 > out
for show in $(seq 0 39); do rotate wish "Show $show" > out; done
rotate plan --months 12 > out
test "$(grep -c "isn't planned: it leaves Flix after 2025" out)" = 0

# The favorite runs for centuries past the plan's end, and loses nothing to the film.
rm -r home
rotate update - > out <<'LIST'
service Flix, 5
price 50 from 9999-12-31
show Long
S1E1-99999 1440m from 2024-01-01 until 9999-12-30
show Film
S1E1 1440m from 2024-01-01 until 2025-02-20
LIST

rotate budget 20 > out
rotate hours 168 > out
rotate favorite Long > out
rotate wish Film > out
rotate plan --months 12 > out
grep -qF '2025-01-10  Film S1E1' out
