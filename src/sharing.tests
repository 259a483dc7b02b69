import ./helpers { date, payment }
import ./money { Amount }
import ./planner
import ./scenes { payments, pin, put_off, scene, spans }

// Alone, the film would get a month from January 10 through February 9.
const film = "service Flix, 10\nshow Film\nS1E1 120m from 2026-01-01"

fn with_season(episodes: Int, day: Str) -> Text { "{film}\nshow A\nS1E1-{episodes} 60m from {day}" }

fn plan_for(list: Str, favorites: Int = 0) -> Plan {
  planner.make_plan(scene(list, 20.00, favorites))
}

test "a film waits for a month that starts up to 31 days after its own would end" {
  expect payments(plan_for(with_season(5, "2027-03-12"))) == ["Flix 2027-03-12"]
  expect payments(plan_for(with_season(5, "2027-03-13"))) == ["Flix 2027-01-10", "Flix 2027-03-13"]
}

test "a favorite waits too, and still goes first" {
  expect spans(plan_for(with_season(5, "2027-03-01"), favorites: 1))
    == ["Film: 1, 2027-03-01 to 2027-03-01", "A: 5, 2027-03-03 to 2027-03-07"]
}

test "a month is only shared if the hours are enough" {
  expect payments(plan_for(with_season(29, "2027-03-01"))) == ["Flix 2027-03-01"]
  expect payments(plan_for(with_season(31, "2027-03-01"))) == ["Flix 2027-01-10", "Flix 2027-03-01"]
}

test "the usual order gives way if it would lose an episode" {
  expect spans(plan_for(with_season(30, "2027-03-01")))
    == ["Film: 1, 2027-03-31 to 2027-03-31", "A: 30, 2027-03-01 to 2027-03-30"]
}

test "the shared month's own episodes may run on into the month after it" {
  plan = plan_for(with_season(40, "2027-03-01"))
  expect payments(plan) == ["Flix 2027-03-01", "Flix 2027-04-01"]
  expect spans(plan) == ["Film: 1, 2027-03-01 to 2027-03-01", "A: 40, 2027-03-03 to 2027-04-11"]
}

test "three months can become one" {
  list = with_season(5, "2027-03-01") + "\nshow B\nS1E1 60m from 2027-04-20"
  expect payments(plan_for(list)) == ["Flix 2027-04-20"]
}

test "a favorite doesn't wait if it would then need a warning" {
  list = with_season(5, "2027-03-01")
    + "\nservice Max, 99\nshow Film\nS1E1 120m from 2026-01-01 until 2027-02-28"
  expect payments(plan_for(list)) == ["Flix 2027-03-01"]
  expect payments(plan_for(list, favorites: 1)) == ["Flix 2027-01-10", "Flix 2027-03-01"]
}

test "a warning that's there anyway doesn't stop a favorite from waiting" {
  list = with_season(5, "2027-03-01").replace("show A\nS1", "S2")
    + "\nservice Max, 99\nshow Film\nS2E1 60m from 2026-01-01 until 2027-01-10"
  expect payments(plan_for(list, favorites: 1)) == ["Flix 2027-03-01"]
}

test "a month that's free or already paid for is still used" {
  list = with_season(5, "2027-03-01")
  situation = each(
    scene(list.replace("Flix, 10", "Flix, 0\nprice 10 from 2027-02-01"), 20.00),
    scene(list, 20.00, paid: [payment("Flix", 10.00, "2027-01-05")]),
  )
  expect spans(planner.make_plan(situation))[0] == "Film: 1, 2027-01-10 to 2027-01-10"
}

test "another service moves up into the time and money that are freed" {
  list = with_season(5, "2027-03-01") + "\nservice Max, 15\nshow B\nS1E1-5 60m from 2026-01-01"
  expect payments(plan_for(list)) == ["Max 2027-01-10", "Flix 2027-03-01"]
}

test "a service doesn't move up if it's free, or if that would cost more" {
  (price, start) = each(("0", "2027-01-12"), ("16\nprice 15 from 2027-02-01", "2027-02-01"))
  list = with_season(5, "2027-03-01") + "\nservice Max, {price}\nshow B\nS1E1-5 60m from 2026-01-01"
  expect payments(plan_for(list)) == ["Max {start}", "Flix 2027-03-01"]
}

// Unshared, Flix is billed on January 31, February 28 and March 31.
fn plan_from_january_31(finale: Str) -> Plan {
  var situation = scene(with_season(35, "2027-02-28") + "\nS1E36 60m from {finale}", 20.00)
  situation.today = date("2027-01-31")
  planner.make_plan(situation)
}

test "a renewal that becomes a restart is billed from its own day" {
  plan = plan_from_january_31(finale: "2027-04-27")
  expect payments(plan) == ["Flix 2027-02-28", "Flix 2027-03-28"]
  expect plan.ledger.planned[0].last == date("2027-03-27")
}

test "both months are kept if the restart would end a few days short of the next payment" {
  expect payments(plan_from_january_31(finale: "2027-04-29"))
    == ["Flix 2027-01-31", "Flix 2027-02-28", "Flix 2027-03-31"]
}

// Unshared, the film takes January's budget, so Max stops on January 27 until February 1.
fn plan_with_max(finale: Str) -> Plan {
  list = with_season(5, "2027-03-01")
    + "\nservice Max, 10\nshow B\nS1E1 60m from 2027-01-28\nS1E2 60m from {finale}"
  planner.make_plan(scene(list, 10.00, paid: [payment("Max", 10.00, "2026-12-28")]))
}

test "a service renews in place of a short break, once sharing frees the money" {
  expect payments(plan_with_max(finale: "2027-02-27")) == ["Max 2027-01-28", "Flix 2027-03-01"]
}

test "both months are kept if that renewal would lose an episode" {
  expect payments(plan_with_max(finale: "2027-02-28"))
    == ["Flix 2027-01-10", "Max 2027-02-01", "Flix 2027-03-01"]
}

// Alone, Max would be paid for on January 10, and Flix once season 1 is over.
fn rivals(on_flix: Str = "", second_season: Str = "S2E1-4 60m from 2026-01-01") -> Text {
  first_season = "show A\nS1E1-4 60m from 2026-01-01"
  "service Max, 8\n{first_season}\nservice Flix, 10\n{first_season} {on_flix}\n{second_season}"
}

test "a service with both seasons, or both shows, starts alone and today" {
  list =
    rivals(second_season: each("S2E1-4 60m from 2026-01-01", "show B\nS1E1 60m from 2026-01-01"))
  expect payments(planner.make_plan(scene(list, each(10.00, 20.00)))) == ["Flix 2027-01-10"]
}

test "another service's month is shared if it starts up to 31 days after the first would end" {
  expect payments(plan_for(rivals(second_season: "S2E1-4 60m from 2027-03-12")))
    == ["Flix 2027-03-12"]
  expect payments(plan_for(rivals(second_season: "S2E1-4 60m from 2027-03-13")))
    == ["Max 2027-01-10", "Flix 2027-03-13"]
}

test "both services are kept if one month's hours aren't enough" {
  expect payments(plan_for(rivals(second_season: "S2E1-27 60m from 2026-01-01")))
    == ["Flix 2027-01-10"]
  expect payments(plan_for(rivals(second_season: "S2E1-28 60m from 2026-01-01")))
    == ["Max 2027-01-10", "Flix 2027-01-14"]
}

test "another service's month doesn't start sooner to catch an episode" {
  expect payments(plan_for(rivals(on_flix: "until 2027-01-13")))
    == ["Max 2027-01-10", "Flix 2027-01-14"]
}

test "a favorite doesn't wait for another service if it would then need a warning" {
  list = rivals(second_season: "S2E1-4 60m from 2027-03-01")
    .replace("01\nservice Flix", "01 until 2027-02-20\nservice Flix")
  expect payments(plan_for(list)) == ["Flix 2027-03-01"]
  expect payments(plan_for(list, favorites: 1)) == ["Max 2027-01-10", "Flix 2027-03-01"]
}

test "the shared service doesn't move up if its episodes are still coming out" {
  list = rivals(second_season: "S2E1-2 60m from 2027-01-14 weekly")
  expect payments(plan_for(list)) == ["Flix 2027-01-14"]
}

test "the shared service doesn't move up if that would cost more" {
  list = rivals().replace("Flix, 10", "Flix, 11\nprice 10 from 2027-01-14")
  expect payments(plan_for(list)) == ["Flix 2027-01-14"]
}

test "a service that wasn't planned doesn't take the place of the one that's left out" {
  list = rivals() + "\nservice Oak, 9\nshow A\nS1E1-4 60m from 2026-01-01"
  expect payments(plan_for(list)) == ["Flix 2027-01-10"]
}

test "the shared service moves up though two of its later months were shared" {
  list = rivals() + "\nshow B\nS1E1 60m from 2027-06-01\nS2E1 60m from 2027-07-20"
  expect payments(plan_for(list)) == ["Flix 2027-01-10", "Flix 2027-07-20"]
}

// If Flix took Max's place on January 10, that month would end too soon to share the one in March.
test "sharing another service's month doesn't undo a greater saving" {
  list = rivals() + "\nS3E1-4 60m from 2027-03-16"
  expect payments(plan_for(list)) == ["Max 2027-01-10", "Flix 2027-03-16"]
}

// Unshared, Flix is billed on January 31, February 28 and March 31. A restart would be billed on
// March 28, before the price falls.
fn plan_before_a_cut(january: Amount, march: Amount) -> Plan {
  list = """
    service Flix, {january}
    price {march} from 2027-03-01
    price 9 from 2027-03-30
    show Long
    S1E1-78 60m from 2026-01-01
    show Visitor
    S1E1-2 60m from 2027-04-01 until 2027-04-03
    """
  planner.make_plan(scene(list, 24.00, 1, paid: [payment("Flix", january, "2026-12-31")]))
}

test "a month is shared though a later one then misses a price cut, unless the total would rise" {
  expect payments(plan_before_a_cut(10.00, 10.00)) == ["Flix 2027-02-28", "Flix 2027-03-28"]
  expect payments(plan_before_a_cut(5.00, 14.01))
    == ["Flix 2027-01-31", "Flix 2027-02-28", "Flix 2027-03-31"]
}

// Kidz renews on the 12th of each month.
fn plan_with_kidz(list: Str, through: Str = "9999-12-31") -> Plan {
  situation = scene(list, 30.00, favorites: 1, paid: [payment("Kidz", 10.00, "2026-12-12")])
  planner.make_plan(pin(situation, "Kidz", through))
}

fn film_on_kidz(from: Str) -> Text { "{film}\nservice Kidz, 10\nshow Film\nS1E1 120m from {from}" }

test "a film waits for a pinned month that starts up to 31 days after its own would end" {
  plan = plan_with_kidz(film_on_kidz("2027-04-11"), through: each("2027-03-12", "9999-12-31"))
  expect payments(plan).is_empty() and spans(plan) == ["Film: 1, 2027-04-11 to 2027-04-11"]
  expect payments(plan_with_kidz(film_on_kidz("2027-04-12"))) == ["Flix 2027-01-10"]
  expect payments(plan_with_kidz(film_on_kidz("2027-04-11"), through: "2027-03-11"))
    == ["Flix 2027-01-10"]
}

test "episodes that a pinned service has sooner don't wait for the shared month" {
  season = "show A\nS1E1-20 60m from"
  list = "service Flix, 10\n{season} 2026-01-01\nservice Kidz, 10\n{season} 2027-02-05"
  expect spans(plan_with_kidz(list)) == ["A: 20, 2027-02-05 to 2027-02-24"]
}

test "a pinned month isn't shared away, though another month has its episodes" {
  list = film_on_kidz("2026-01-01")
    + "\nservice Max, 1\nshow Film\nS1E1 120m from 2026-01-01"
    + "\nshow A\nS1E1 60m from 2027-01-20"
  plan = plan_with_kidz(list)
  expect plan.tracks[0].sittings[0].service == "Kidz" and plan.ledger.pinned.size == 14
}

test "a pinned service's show keeps its turn when the usual order has to give way" {
  list = with_season(29, "2027-03-01").replace("120m", "180m")
    + "\nservice Max, 1\nshow B\nS1E1-5 60m from 2026-01-01"
    + "\nservice Kidz, 10\nshow Yard\nS1E1-20 60m from 2026-01-01"
  expect spans(plan_with_kidz(list)) == [
    "Film: 1, 2027-03-30 to 2027-03-30",
    "A: 29, 2027-03-01 to 2027-03-29",
    "B: 5, 2027-01-13 to 2027-01-17",
    "Yard: 20, 2027-01-10 to 2027-02-03",
  ]
}

test "a film shares the month of a show that's put off, even if the usual order has to give way" {
  plan = planner.make_plan(put_off(scene(with_season(30, "2026-01-01"), 20.00), 1, "2027-03-01"))
  expect payments(plan) == ["Flix 2027-03-01"]
  expect spans(plan) == ["Film: 1, 2027-03-31 to 2027-03-31", "A: 30, 2027-03-01 to 2027-03-30"]
}

test "the search for an order that fits keeps a show back until its day" {
  list = "{film}\nshow A\nS1E1 60m from 2026-01-01\nshow B\nS1E1-29 60m from 2027-03-01"
  plan = planner.make_plan(put_off(scene(list, 20.00), 1, "2027-03-20"))
  expect payments(plan) == ["Flix 2027-03-01"]
  expect spans(plan)[1] == "A: 1, 2027-03-20 to 2027-03-20"
}
