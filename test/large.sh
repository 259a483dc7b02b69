#!/bin/sh
# Runs each command on far more than a household would have: 20 services, 100,000 episodes and
# 200 wishes, all of which are leaving.
set -e
rotate() { "$PROGRAM" --data home --date 2025-01-10 "$@"; }

awk 'BEGIN {
  for (service = 0; service < 20; service++) {
    printf "service Service %d, %d.99\n", service, 5 + service % 11
    for (show = service; show < 2000; show += 20) {
      printf "show Show %d\n", show
      for (season = 1; season <= 1 + show % 9; season++) {
        printf "S%dE1-10 %dm from 2024-01-01 until 2025-%02d-28\n",
          season, 20 + show % 41, 1 + show % 12
      }
    }
  }
}' > list

rotate budget 40 > out
rotate hours 30 > out
for show in $(seq 1 40); do rotate favorite "Show $show" > out; done
for show in $(seq 41 200); do rotate wish "Show $show" > out; done
rotate update list > out
rotate update list > out
grep -qF '20 services and 2' out
rotate subscribed 'Service 1' > out
rotate canceled 'Service 1' > out
rotate undo 'Service 1' > out
rotate canceled 'Service 1' > out
rotate watched 'Show 1' S2E5 > out
rotate resume 'Show 2' S2E1 > out
rotate drop 'Show 3' > out
rotate status > out
rotate plan --months 12 > out
grep -q '^WARNING: Show ' out
grep -q '^January 2026: ' out

# A tenth of the wishes are put off, some until after they leave or the plan ends.
cp home/household.json kept
for show in $(seq 10 10 200); do
  day=$(printf '%d-%02d-15' $((2025 + show % 7 / 6)) $((1 + show % 11)))
  rotate postpone "Show $show" "$day" > out
done
rotate plan --months 12 > out
test "$(grep -c ' is put off until ' out)" = 20
rotate status > out
test "$(grep -c ' put off until ' out)" = 20
mv kept home/household.json

# With every service pinned, half of them for good, the budget has room for nothing else.
for service in $(seq 0 19); do rotate subscribed "Service $service" > out; done
for service in $(seq 0 9); do rotate pin "Service $service" > out; done
for service in $(seq 10 19); do rotate pin "Service $service" --through 2025-06-30 > out; done
rotate plan --months 12 > out
grep -q '^January 2026: 104.90 pinned, which is over the budget' out
test "$(grep -c '^  Cancel ' out)" = 10
rotate unpin 'Service 0' > out
