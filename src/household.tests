import ./commands
import ./helpers { date }
import ./listing_file

fn Household.supply(edit self, list: Str, day: Str) {
  @catch_up(date(day))
  @update(listing_file.parse(list), date(day))
}

fn subscriber() -> Household {
  var home = Household {}
  home.supply("service Flix, 10", "2027-01-01")
  _ = commands.subscribed(edit home, "Flix", date("2027-01-05"), date("2027-01-01"))
  home
}

fn Household.charges(self) -> List<Text> {
  @subscriptions[0].payments.map(payment => "{payment.service} {payment.price}")
}

test "a renewal between two lists counts at the higher price, under the new spelling" {
  (listed, counted) = each(("12", "12.00"), ("8", "10.00"))
  var home = subscriber()
  home.supply("service FLIX, {listed}", "2027-01-08")
  expect home.charges() == ["FLIX 10.00", "FLIX {counted}"]
}

test "a service that drops off the list goes on charging" {
  var home = subscriber()
  home.supply("service Max, 1", "2027-01-02")
  home.catch_up(date("2027-01-05"))
  expect home.charges() == ["Flix 10.00", "Flix 10.00"]
}

// The episodes of a wish after S1E1-3 is listed and then `runs` is, with how many offers each has.
fn relisted(runs: Str) -> Text {
  var home = Household {}
  home.supply("service Flix, 1\nshow A\nS1E1-3 9m from 2026-01-01", "2027-01-01")
  _ = home.follow("A")
  home.supply("service Flix, 1\nshow a\n{runs} 9m from 2026-01-01", "2027-01-08")
  home.listing.episodes_of("A").map(episode => "{episode.code}:{episode.offers.size}").join(" ")
}

test "episodes that drop off the list are remembered, unless their season got shorter" {
  expect relisted("S2E1") == "S1E1:0 S1E2:0 S1E3:0 S2E1:1"
  expect relisted("S1E3-4") == "S1E1:0 S1E2:0 S1E3:1 S1E4:1"
  expect relisted("S1E1-2") == "S1E1:1 S1E2:1"
}

test "a service that has left the list can still be canceled late" {
  var home = subscriber()
  home.catch_up(date("2027-02-10"))
  _ = commands.canceled(edit home, "Flix", date("2027-02-10"))
  home.supply("service Max, 1", "2027-02-11")
  _ = commands.canceled(edit home, "flix", date("2027-01-20"))
  expect home.charges() == ["Flix 10.00", "Flix 10.00"]
}
