#!/bin/sh
# Shares a month in a plan that has the longest season there can be, and no hour off.
set -e
rotate() { "$PROGRAM" --data home --date 2025-01-10 "$@"; }

rotate update - > out <<'LIST'
service Flix, 5
show Film
S1E1 120m from 2024-01-01
show Shorts
S1E1-99999 2m from 2025-03-01
LIST

rotate budget 20 > out
rotate hours 168 > out
rotate wish Film > out
rotate wish Shorts > out
rotate plan --months 12 > out
grep -qF 'January 2025: 0.00 planned' out
grep -qF 'on 2025-03-01  5.00 for 744h of Film, Shorts' out
grep -qF ' to S1E99999 ' out

# On a pinned service, every one of those episodes looks out for the more important show.
rotate subscribed Flix > out
rotate pin Flix > out
rotate plan --months 12 > out
grep -qF 'February 2025: 5.00 pinned and 0.00 planned' out
grep -qF ' to S1E99999 ' out
