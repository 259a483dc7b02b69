#!/bin/sh
# Learns the hours from the longest season there can be, after the longest wait.
set -e
on() { day=$1; shift; "$PROGRAM" --data home --date "$day" "$@" > out; }

on 1000-01-07 update - <<'LIST'
service Flix, 5
show Shorts
S1E1-99999 1m from 1000-01-01
S2E1-4 60m from 9000-12-01
LIST

on 1000-01-07 budget 20
on 1000-01-07 subscribed Flix
on 1000-01-07 watched Shorts S1E99999
# A note that's made a thousand years late leaves the later one standing.
on 2000-01-20 subscribed Flix
on 1000-02-01 canceled Flix
grep -qF 'Flix renews on 2000-02-20' out
# Taking back a cancellation restores seven thousand years of renewals.
on 2000-02-01 canceled Flix
on 2000-02-01 undo Flix
grep -qF 'Took back "canceled Flix" of 2000-02-01.' out

on 9000-12-01 status
grep -qF 'Viewing: 421h 54m a week (from a guess and 7 days of notes)' out
on 9000-12-31 plan
grep -qF '(from 31 days of notes)' out
grep -qF 'Shorts S2E4' out
on 2000-02-01 pin Flix --through 9999-12-31
on 9000-12-31 plan --months 12
grep -qF 'December 9001: 5.00 pinned' out
