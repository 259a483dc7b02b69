import ./planner
import ./scenes { scene }

fn found(runs: Str) -> List<Text> {
  situation = scene("service Flix, 10\nshow A\n{runs}", 10.00, favorites: 1)
  track = planner.make_plan(situation).tracks[0]
  too_soon(track, situation.today).map(departure => "{departure.service} {departure.day}")
}

test "a show that's finished on its last day is in time, and one more episode isn't" {
  expect found("S1E1-5 60m from 2026-01-01 until 2027-01-14").is_empty()
  expect found("S1E1-6 60m from 2026-01-01 until 2027-01-14") == ["Flix 2027-01-14"]
}

test "a departure counts if it's today, but not if it's past" {
  expect found("S1E1-2 60m from 2026-01-01 until 2027-01-10") == ["Flix 2027-01-10"]
  expect found("S1E1-2 60m from 2026-01-01 until 2027-01-09").is_empty()
}

test "a departure is found beyond the end of the plan, and beyond a gap in the list" {
  expect found("S1E1-900 60m from 2026-01-01 until 2028-12-31") == ["Flix 2028-12-31"]
  expect found("S2E1 60m from 2026-01-01 until 2027-05-01") == ["Flix 2027-05-01"]
}

test "a departure is found even if another service takes the show over" {
  moved = "service Max, 5\nshow A\nS1E1-6 60m from 2027-03-01"
  expect found("S1E1-6 60m from 2026-01-01 until 2027-01-14\n{moved}") == ["Flix 2027-01-14"]
}

test "a later season may be the first to leave" {
  first_season = "S1E1-40 60m from 2026-01-01 until 2027-02-01"
  expect found("{first_season}\nS2E1 60m from 2026-01-01 until 2027-01-20") == ["Flix 2027-01-20"]
}
