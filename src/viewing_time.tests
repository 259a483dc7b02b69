import ./helpers { date }

fn an_hour_a_day() -> ViewingTime { ViewingTime(date("2027-01-01"), date("2027-01-31"), 7 * 60) }

test "a long episode uses up the following days" {
  var hours = an_hour_a_day()
  hours.spend(date("2027-01-01"), 150)
  expect not hours.has_room(date(each("2027-01-01", "2027-01-02")), 1)
  expect hours.has_room(date("2027-01-03"), 90)
}

test "an episode can't run into a later one" {
  var hours = an_hour_a_day()
  hours.spend(date("2027-01-03"), 40)
  expect hours.has_room(date("2027-01-01"), 140)
  expect not hours.has_room(date("2027-01-01"), 141)
}

expect not ViewingTime(date("2027-01-01"), date("2027-01-31"), 0).has_room(date("2027-01-01"), 1)
