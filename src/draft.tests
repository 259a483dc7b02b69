import ./helpers { date, payment }
import ./money { Amount }
import ./scenes { payments, pin, put_off, scene, spans }

const two_services = """
  service Flix, 10
  show A
  S1E1-5 60m from 2026-01-01
  service Max, 8
  show B
  S1E1-5 60m from 2026-01-01
  """

test "services take turns when the budget only covers one" {
  plan = make(scene(two_services, 17.99))
  expect payments(plan) == ["Flix 2027-01-10", "Max 2027-02-01"]
  expect spans(plan) == ["A: 5, 2027-01-10 to 2027-01-14", "B: 5, 2027-02-01 to 2027-02-05"]
}

test "a service isn't paid for until there's time for it" {
  expect payments(make(scene(two_services, 18.00))) == ["Flix 2027-01-10", "Max 2027-01-15"]
}

test "the subscription that ends first is used first" {
  paid = [payment("Flix", 10.00, "2027-01-05"), payment("Max", 8.00, "2026-12-16")]
  plan = make(scene(two_services, 50.00, paid: paid))
  expect payments(plan).is_empty()
  expect spans(plan) == ["A: 5, 2027-01-15 to 2027-01-19", "B: 5, 2027-01-10 to 2027-01-14"]
}

test "the cheaper of two services is chosen" {
  plan = make(scene(two_services.replace("show B", "show A"), 50.00))
  expect payments(plan) == ["Max 2027-01-10"]
}

test "a service is kept through a break of less than a week" {
  (release, charged) = each(("2027-01-21", "2027-01-15"), ("2027-01-22", "2027-01-22"))
  list = "service Flix, 10\nshow A\nS1E1-5 60m from {release}"
  plan = make(scene(list, 10.00, paid: [payment("Flix", 10.00, "2026-12-15")]))
  expect payments(plan) == ["Flix {charged}"]
}

test "a price rise beyond the budget stops a show" {
  list = "service Flix, 10\nprice 10.01 from 2027-02-01\nshow A\nS1E1-40 60m from 2026-01-01"
  expect spans(make(scene(list, 10.00))) == ["A: 31, 2027-01-10 to 2027-02-09"]
}

// Its finale is on March 14.
const weekly_show = "service Flix, 10\nshow A\nS1E1-10 60m from 2027-01-10 weekly"

test "a weekly season is saved up for one month" {
  plan = make(scene(weekly_show, 50.00))
  expect payments(plan) == ["Flix 2027-02-15"]
  expect spans(plan) == ["A: 10, 2027-02-15 to 2027-03-14"]
}

test "a lesser wish waits to share that month" {
  list = weekly_show + "\nshow B\nS1E1-3 60m from 2026-01-01"
  expect payments(make(scene(list, 50.00))) == ["Flix 2027-02-15"]
}

test "a weekly season is watched as it comes out if the service is well used anyway, or free" {
  list =
    each(weekly_show + "\nshow B\nS1E1-80 60m from 2026-01-01", weekly_show.replace(", 10", ", 0"))
  expect spans(make(scene(list, 50.00)))[0] == "A: 10, 2027-01-10 to 2027-03-14"
}

test "a season in two parts gets a month with time for the second" {
  list = "service Flix, 10\nshow A\nS1E1-4 60m from 2027-01-01\nS1E5-8 60m from 2027-03-10"
  expect payments(make(scene(list, 50.00))) == ["Flix 2027-02-14"]
}

fn only_flix_from(day: Str) -> Given {
  Given { services: ["Flix"], payments: [payment("Flix", 10.00, day)] }
}

test "a service whose payments are given gets no others, and they have their share of the budget" {
  plan = make(scene(two_services, 10.00), given: only_flix_from("2027-01-25"))
  expect payments(plan) == ["Flix 2027-01-25", "Max 2027-02-01"]
}

test "a given payment that's over the budget is left out" {
  plan = make(scene(two_services, 9.00), given: only_flix_from("2027-01-25"))
  expect payments(plan) == ["Max 2027-01-10"]
}

test "the most important wish has first call on a given month" {
  list = weekly_show + "\nshow B\nS1E1 420m from 2026-01-01"
  plan = make(scene(list, 10.00), given: only_flix_from("2027-02-15"))
  expect spans(plan) == ["A: 10, 2027-02-15 to 2027-03-14", "B: none"]
}

test "a given booking goes first, on its own service" {
  list = two_services.replace("show B", "show A")
  paid = [payment("Flix", 10.00, "2027-01-05"), payment("Max", 8.00, "2027-01-05")]
  booked = Sitting { day: date("2027-01-20"), service: "Max" }
  given = Given { bookings: [Booking { wish: 0, sitting: booked }] }
  expect make(scene(list, 20.00, paid: paid), given: given).tracks[0].sittings[..2]
    == [booked, Sitting { day: date("2027-01-21"), service: "Flix" }]
}

// Kidz is pinned, and next renews on January 20.
fn with_kidz(list: Str, budget: Amount = 20.00, through: Str = "9999-12-31") -> Situation {
  pin(scene(list, budget, paid: [payment("Kidz", 10.00, "2026-12-20")]), "Kidz", through)
}

test "an episode is watched on a pinned service, though another month is paid for" {
  list = "service Flix, 10\nshow A\nS1E1-20 60m from 2026-01-01"
    + "\nservice Kidz, 10\nshow A\nS1E2-20 60m from 2026-01-01"
  situation = with_kidz(list, through: each("2027-01-20", "9999-12-31"))
  expect make(situation).tracks[0].sittings.count(sitting => sitting.service == "Flix") == 1
}

const tides = "service Alto, 9\nshow Tides\nS1E1-3 60m from 2026-01-01\n"
const yard = "service Kidz, 10\nshow Yard\nS1E1-50 60m from 2026-01-01\n"

test "a pinned service's show takes its turn by importance" {
  expect spans(make(with_kidz(tides + yard)))
    == ["Tides: 3, 2027-01-10 to 2027-01-12", "Yard: 50, 2027-01-13 to 2027-03-03"]
  expect spans(make(with_kidz(yard + tides)))
    == ["Yard: 50, 2027-01-10 to 2027-02-28", "Tides: 3, 2027-03-01 to 2027-03-03"]
}

test "it fills the time until a more important show is affordable" {
  expect spans(make(with_kidz(tides.replace(", 9", ", 11\nprice 9 from 2027-02-01") + yard)))
    == ["Tides: 3, 2027-02-01 to 2027-02-03", "Yard: 50, 2027-01-10 to 2027-03-03"]
}

test "the last pinned month is used up like any paid month" {
  list = tides.replace("2026-01-01", "2027-02-25") + yard
  expect spans(make(with_kidz(list, through: "2027-02-20")))[0]
    == "Tides: 3, 2027-03-01 to 2027-03-03"
  expect spans(make(with_kidz(list, through: "2027-03-20")))[0]
    == "Tides: 3, 2027-02-25 to 2027-02-27"
}

test "a month that runs out is used before a pinned service, though that renews sooner" {
  var situation = with_kidz(yard + tides)
  situation.paid.push(payment("Alto", 9.00, "2027-01-05"))
  expect spans(make(situation))[1] == "Tides: 3, 2027-01-10 to 2027-01-12"
}

test "a show that leaves a pinned service before a lesser one's month runs out still goes first" {
  (leaves, start) = each(("2027-02-04", "2027-01-10"), ("2027-02-05", "2027-01-13"))
  var situation = with_kidz(yard.replace("01-01", "01-01 until {leaves}") + tides)
  situation.paid.push(payment("Alto", 9.00, "2027-01-05"))
  expect make(situation).tracks[0].sittings[0].day == date(start)
}

test "a long pinned episode doesn't run over into a more important show's day" {
  films = "service Kidz, 10\nshow Film\nS1E1-2 180m from 2026-01-01\n"
  list = tides.replace("2026-01-01", "2027-01-14") + films + yard.replace("service Kidz, 10\n", "")
  expect spans(make(with_kidz(list))) == [
    "Tides: 3, 2027-01-14 to 2027-01-16",
    "Film: 2, 2027-01-10 to 2027-01-17",
    "Yard: 50, 2027-01-13 to 2027-03-09",
  ]
}

test "a show that goes on to a pinned service gives way there, though it had first call" {
  pilot = "show Yard\nS1E1 60m from 2026-01-01\n"
  list = tides.replace("2026-01-01", "2027-01-14")
    + "service Bolt, 1\n{pilot}"
    + yard.replace("S1E1-", "S1E2-")
  expect spans(make(with_kidz(list)))
    == ["Tides: 3, 2027-01-14 to 2027-01-16", "Yard: 50, 2027-01-10 to 2027-03-03"]
}

test "a show that's put off starts on its day, and another has the time and money until then" {
  plan = make(put_off(scene(two_services, 10.00, favorites: 1), 0, "2027-03-10"))
  expect payments(plan) == ["Max 2027-01-10", "Flix 2027-03-10"]
  expect spans(plan) == ["A: 5, 2027-03-10 to 2027-03-14", "B: 5, 2027-01-10 to 2027-01-14"]
}

test "it's put off on a paid or pinned service too, and is then as important as before" {
  list = yard.replace("S1E1-50", "S1E1-3") + "show Barn\nS1E1-5 60m from 2026-01-01"
  paid = scene(list, 20.00, paid: [payment("Kidz", 10.00, "2026-12-20")])
  expect spans(make(put_off(each(paid, with_kidz(list)), 0, "2027-01-12")))
    == ["Yard: 3, 2027-01-12 to 2027-01-14", "Barn: 5, 2027-01-10 to 2027-01-17"]
}

test "a lesser wish doesn't wait for a weekly season that's put off" {
  list = weekly_show + "\nshow B\nS1E1-3 60m from 2026-01-01"
  expect payments(make(put_off(scene(list, 50.00), 0, "2027-06-01")))
    == ["Flix 2027-01-10", "Flix 2027-06-01"]
}

test "a show that's put off doesn't make an earlier month look well used" {
  list = weekly_show + "\nshow B\nS1E1-30 60m from 2026-01-01"
  expect payments(make(put_off(scene(list, 50.00), 1, "2027-06-01")))
    == ["Flix 2027-02-15", "Flix 2027-06-01"]
}

test "a month starts late enough to finish a show that's put off until near its end" {
  list = two_services.replace("service Max, 8\n", "")
  expect payments(make(put_off(scene(list, 50.00), 0, "2027-02-08"))) == ["Flix 2027-01-13"]
}
