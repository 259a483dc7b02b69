import ./commands
import ./helpers { date }
import ./listing_file

fn Household.supply(edit self, list: Str, day: Str) {
  @catch_up(date(day))
  @update(listing_file.parse(list), date(day))
}

fn subscriber() -> Household {
  var home = Household {}
  home.supply("service Flix, 10", "2027-01-01")
  _ = commands.subscribed(edit home, "Flix", date("2027-01-05"), date("2027-01-01"))
  home
}

fn Household.charges(self) -> List<Text> {
  @subscriptions[0].payments.map(payment => "{payment.service} {payment.price}")
}

test "a renewal between two lists counts at the higher price, under the new spelling" {
  (listed, counted) = each(("12", "12.00"), ("8", "10.00"))
  var home = subscriber()
  home.supply("service FLIX, {listed}", "2027-01-08")
  expect home.charges() == ["FLIX 10.00", "FLIX {counted}"]
}

test "a service that drops off the list goes on charging" {
  var home = subscriber()
  home.supply("service Max, 1", "2027-01-02")
  home.catch_up(date("2027-01-05"))
  expect home.charges() == ["Flix 10.00", "Flix 10.00"]
}
