import random
import ./commands
import ./dates { days_after }
import ./helpers { code, date }
import ./listing_file
import ./numbering { Code }

fn Household.supply(edit self, list: Str, day: Str) {
  @catch_up(date(day))
  @update(listing_file.parse(list), date(day))
}

fn subscriber() -> Household {
  var home = Household {}
  home.supply("service Flix, 10", "2027-01-01")
  _ = commands.subscribed(edit home, "Flix", date("2027-01-05"), date("2027-01-01"))
  home
}

fn Household.charges(self) -> List<Text> {
  @subscriptions[0].payments.map(payment => "{payment.service} {payment.price}")
}

test "a renewal between two lists counts at the higher price, under the new spelling" {
  (listed, counted) = each(("12", "12.00"), ("8", "10.00"))
  var home = subscriber()
  home.supply("service FLIX, {listed}", "2027-01-08")
  expect home.charges() == ["FLIX 10.00", "FLIX {counted}"]
}

test "a service that drops off the list goes on charging" {
  var home = subscriber()
  home.supply("service Max, 1", "2027-01-02")
  home.catch_up(date("2027-01-05"))
  expect home.charges() == ["Flix 10.00", "Flix 10.00"]
}

// The episodes of a wish after S1E1-3 is listed and then `runs` is, with how many offers each has.
fn relisted(runs: Str) -> Text {
  var home = Household {}
  home.supply("service Flix, 1\nshow A\nS1E1-3 9m from 2026-01-01", "2027-01-01")
  _ = home.follow("A", date("2027-01-01"))
  home.supply("service Flix, 1\nshow a\n{runs} 9m from 2026-01-01", "2027-01-08")
  home.listing.episodes_of("A").map(episode => "{episode.code}:{episode.offers.size}").join(" ")
}

test "episodes that drop off the list are remembered, unless their season got shorter" {
  expect relisted("S2E1") == "S1E1:0 S1E2:0 S1E3:0 S2E1:1"
  expect relisted("S1E3-4") == "S1E1:0 S1E2:0 S1E3:1 S1E4:1"
  expect relisted("S1E1-2") == "S1E1:1 S1E2:1"
}

type Run { service: Text, code: Code, last: Date }

// Any episode may be on either service, on both or on neither, and leaves on a day of its own.
fn random_runs(edit rng: random.Rng) -> List<Run> {
  var runs = List<Run>()
  for service in ["Flix", "Max"] {
    for episode in ["S1E1", "S1E2", "S1E3", "S2E1", "S2E2"] {
      last = days_after(date("2027-01-01"), rng.below(40))
      if rng.below(3) > 0 { runs.push(Run { service, code: code(episode), last }) }
    }
  }

  runs
}

test "no episode is forgotten because it has left, or its service isn't listed" (seed: u64) {
  var rng = random.new(seed), home = Household {}, ever_listed = Set<Code>()
  runs = random_runs(edit rng)
  _ = home.follow("A", date("2027-01-01"))
  for week in 0..6 {
    today = days_after(date("2027-01-01"), week * 7)
    var list = ""
    for service in ["Flix", "Max"] {
      if rng.below(4) == 0 { continue }
      list += "service {service}, 1\nshow A\n"
      for run in runs.filter(run => run.service == service and today <= run.last) {
        list += "{run.code} 9m from 2026-01-01 until {run.last}\n"
        _ = ever_listed.add(run.code)
      }
    }

    home.supply(list, "{today}")
    expect home.listing.episodes_of("A").map(episode => episode.code) == ever_listed.keys().sorted()
  }
}

test "a service that has left the list can still be canceled late" {
  var home = subscriber()
  home.catch_up(date("2027-02-10"))
  _ = commands.canceled(edit home, "Flix", date("2027-02-10"))
  home.supply("service Max, 1", "2027-02-11")
  _ = commands.canceled(edit home, "flix", date("2027-01-20"))
  expect home.charges() == ["Flix 10.00", "Flix 10.00"]
}
