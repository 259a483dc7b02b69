import ./commands
import ./helpers { code, date }
import ./household { Household }
import ./listing_file
import ./progress { Interest }

// Flix is paid for in January and in March, and Max never is.
fn viewer(runs: Str) -> Household {
  var home = Household {}
  list = "service Flix, 5\nshow A\n{runs}\nservice Max, 5\nshow A\nS1E1-3 60m from 2026-01-01"
  home.update(listing_file.parse(list), date("2027-01-01"))
  for day in [date("2027-01-01"), date("2027-03-01")] {
    _ = commands.subscribed(edit home, "Flix", none, day)
    _ = commands.canceled(edit home, "Flix", day)
  }

  _ = home.follow("A", date("2027-01-01"))
  home
}

fn Household.note(edit self, episode: Str, day: Str) {
  _ = commands.watched(edit self, "A", code(episode), date(day))
}

fn Household.chances(self) -> List<Text> {
  to_watch(@shows, @listing, @subscriptions, date("2027-06-01"))
    .map(period => "{period.first} to {period.last}")
}

test "an episode has to be out, not gone, and on a service that's paid for" {
  expect viewer("S1E1 60m from 2027-01-10 until 2027-03-05").chances()
    == ["2027-01-10 to 2027-01-31", "2027-03-01 to 2027-03-05"]
}

test "only the next episode counts, until the day it's noted" {
  var home = viewer("S1E1 60m from 2026-01-01\nS1E2 60m from 2027-03-20\nS1E3 60m from 2026-01-01")
  home.note("S1E1", "2027-01-20")
  expect home.chances() == ["2027-01-01 to 2027-01-19", "2027-03-20 to 2027-03-31"]
}

test "an episode that was skipped never counts" {
  var home = viewer("S1E1 60m from 2026-01-01\nS1E2 60m from 2027-03-20")
  _ = commands.resume(edit home, "A", code("S1E2"), date("2027-01-01"))
  expect home.chances() == ["2027-03-20 to 2027-03-31"]
}

test "a show that's dropped, or stopped by a gap in the list, has nothing to watch" {
  var home =
    viewer("S1E1-3 60m from 2026-01-01\nS1E5 60m from 2026-01-01\nS2E1 60m from 2026-01-01")
  home.note("S1E3", "2027-01-20")
  expect home.chances() == ["2027-01-01 to 2027-01-19"]
  _ = commands.drop(edit home, "A", date("2027-06-01"))
  expect home.chances() == []
}

fn Household.wish(edit self, interest: Interest, day: Str) {
  _ = commands.wish(edit self, "A", interest, each(false, true), date(day))
}

test "a wish keeps its day until it's dropped, and then starts a new one" {
  var home = viewer("S1E1 60m from 2026-01-01")
  home.wish(:favorite, "2027-01-20")
  home.wish(:wish, "2027-03-05")
  expect home.chances() == ["2027-01-01 to 2027-01-31", "2027-03-01 to 2027-03-31"]
  _ = commands.drop(edit home, "A", date("2027-03-05"))
  home.wish(each(Interest.wish, Interest.favorite), "2027-03-10")
  expect home.chances() == ["2027-03-10 to 2027-03-31"]
}

test "a show that's made a wish by watching or resuming counts from that day" {
  var home = Household { ..viewer("S1E1-2 60m from 2026-01-01"), shows: [] }
  if each(true, false) {
    home.note("S1E1", "2027-03-10")
  } else {
    _ = commands.resume(edit home, "A", code("S1E2"), date("2027-03-10"))
  }

  expect home.chances() == ["2027-03-10 to 2027-03-31"]
}
