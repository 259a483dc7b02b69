import random
import ./billing { Payment }
import ./dates { days_after }
import ./departures
import ./helpers { date, in_days, payment }
import ./listing { Offer }
import ./scenes { payments, pin, put_off, scene, spans }
import ./thrift
import ./worlds { any_world, rival_world, small_world, with_pins, with_put_offs, world }

// Each show has a service of its own, which costs 10.00. A run is like "S1E1-5 until 2027-01-31".
fn list_of(runs: [Str]) -> Text {
  var list = ""
  for index, run in runs {
    name = ["A", "B", "C"][index]
    (codes, ending) = run.cut(' ')
    list += "service {name}, 10\nshow {name}\n{codes} 60m from 2026-01-01 {ending else ""}\n"
  }

  list
}

test "a wish that's leaving goes ahead of a favorite that can wait" {
  plan = make_plan(scene(list_of(["S1E1-5", "S1E1-5 until 2027-01-31"]), 10.00, favorites: 1))
  expect payments(plan) == ["B 2027-01-10", "A 2027-02-01"]
}

test "a wish that leaves much later keeps its turn" {
  plan = make_plan(scene(list_of(["S1E1-5", "S1E1-5 until 2027-06-30"]), 10.00))
  expect payments(plan) == ["A 2027-01-10", "B 2027-02-01"]
}

test "when only one can be saved, it's the more important" {
  list = list_of(["S1E1-15 until 2027-01-31", "S1E1-10 until 2027-01-20"])
  plan = make_plan(scene(list, 20.00, favorites: each(0, 1, 2)))
  expect spans(plan) == ["A: 15, 2027-01-10 to 2027-01-24", "B: none"]
}

test "three shows are saved by watching them in order of departure" {
  list = list_of(["S1E1-5 until 2027-01-24", "S1E1-5 until 2027-01-19", "S1E1-5 until 2027-01-14"])
  expect spans(make_plan(scene(list, 30.00))) == [
    "A: 5, 2027-01-20 to 2027-01-24",
    "B: 5, 2027-01-15 to 2027-01-19",
    "C: 5, 2027-01-10 to 2027-01-14",
  ]
}

test "a favorite that can't be finished doesn't take another down with it" {
  list = list_of(["S1E1-50 until 2027-01-20", "S1E1-5 until 2027-01-21"])
  expect spans(make_plan(scene(list, 20.00, favorites: 2)))
    == ["A: 6, 2027-01-15 to 2027-01-20", "B: 5, 2027-01-10 to 2027-01-14"]
}

// Whether Film is planned. Moor is a favorite, whose last episode is on March 1, 2028, or on
// March 6 if Film goes first. Its ending may go on to more lines of Acorn's.
fn saves_film(ending: Str, favorites: Int = 1) -> Bool {
  moor = "service Acorn, 10\nshow Moor\nS1E1-120 60m from 2026-01-01{ending}"
  film = "service Birch, 5\nshow Film\nS1E1 90m from 2026-01-01 until 2027-01-31"
  var situation = scene("{moor}\n{film}", 15.00, favorites)
  situation.weekly_minutes = 120
  make_plan(situation).tracks[1].sittings.size == 1
}

test "a show that's only made later loses nothing, even past the plan's end" {
  ending = each(
    "",
    " until 2028-03-06",
    " until 9999-12-31",
    "\nprice 20 from 2028-02-16",
    "\nprice 20 from 9999-12-31",
    "\nprice 20 from 2028-01-12\nprice 15 from 2030-01-01",
  )
  expect saves_film(ending, favorites: each(0, 1, 2))
}

test "a favorite does lose if its episodes then leave, or can't be afforded" {
  expect not saves_film(
    each(" until 2028-03-05", " until 2028-02-15", "\nprice 20 from 2028-02-15")
  )
}

test "a long favorite that has to follow another loses if that one is made later" {
  (leaves, planned) = each(("2028-02-22", 0), ("2028-02-23", 1))
  list = list_of(["S1E1-400 until 2028-02-20", "S1E1-9 until {leaves}", "S1E1 until 2027-01-31"])
  expect make_plan(scene(list, 30.00, favorites: 2)).tracks[2].sittings.size == planned
}

const fen = "show Fen\nS1E1-20 60m from 2026-01-01 until 2027-02-15"

fn moor_with(second_season: Str) -> Text {
  "show Moor\nS1E1-8 60m from 2026-01-01 until 2027-01-31\n{second_season}"
}

test "a season that leaves much later is planned as if it stayed" {
  second = each(
    "S2E1-30 60m from 2026-01-01",
    "S2E1-30 60m from 2026-01-01 weekly",
    "S2E1-30 60m from 2027-01-25",
  )
  moor = moor_with("{second} until 2027-12-31")
  list = "service Acorn, 10\n" + each("{moor}\n{fen}", "{fen}\n{moor}")
  favorites = each(0, 1, 2)
  plan = make_plan(scene(list, 15.00, favorites))
  model = make_plan(scene(list.replace(" until 2027-12-31", ""), 15.00, favorites))
  expect plan.tracks.all(track => track.sittings.size == track.wish.episodes.size)
  expect spans(plan) == spans(model) and payments(plan) == payments(model)
}

test "only the season that's about to leave goes ahead of a favorite" {
  tide = "service Acorn, 10\nshow Tide\nS1E1-30 60m from 2026-01-01"
  moor = moor_with("S2E1-30 60m from 2026-01-01 until 2027-12-31")
  expect spans(make_plan(scene("{tide}\n{moor}\n{fen}", 15.00, favorites: 1))) == [
    "Tide: 30, 2027-02-07 to 2027-03-08",
    "Moor: 38, 2027-01-10 to 2027-04-07",
    "Fen: 20, 2027-01-18 to 2027-02-06",
  ]
}

test "a favorite that can't be finished keeps a season that there's time for" {
  moor = moor_with("S2E1-400 60m from 2026-01-01 until 2027-12-31").replace("01-31", "01-20")
  expect spans(make_plan(scene("service Acorn, 10\n{moor}\n{fen}", 15.00, favorites: 2)))
    == ["Moor: 336, 2027-01-10 to 2027-12-31", "Fen: 20, 2027-01-18 to 2027-02-06"]
}

fn episodes_planned(situation: Situation) -> List<Int> {
  make_plan(situation).tracks.map(track => track.sittings.size)
}

// The two months that can be afforded have 59 hours.
fn before_a_rise(hours_of_moor: Int, fen_leaves: Str) -> Text {
  moor = "show Moor\nS1E1-{hours_of_moor} 60m from 2026-01-01"
  "service Acorn, 10\nprice 20 from 2027-03-01\n{moor}\n{fen.replace("2027-02-15", fen_leaves)}"
}

test "a show that can be finished before a rise gives way to no lesser one, even in a paid month" {
  (hours, of_fen) = each((59, 0), (39, 20))
  paid = each(List<Payment>(), [payment("Acorn", 10.00, "2027-01-10")])
  list = before_a_rise(hours, each("2027-01-31", "2027-02-28"))
  expect episodes_planned(scene(list, 15.00, each(0, 1, 2), paid)) == [hours, of_fen]
}

test "one that couldn't be finished anyway still gives way, unless only it is a favorite" {
  (favorites, planned) = each((0, [39, 20]), (1, [59, 0]), (2, [39, 20]))
  expect episodes_planned(scene(before_a_rise(60, "2027-02-28"), 15.00, favorites)) == planned
}

test "nor is a show left unfinished if it leaves, or gets too dear, after the plan's end" {
  ending = each(" until 2028-03-05", "\nprice 20 from 2028-02-15")
  expect not saves_film(ending, favorites: each(0, 2))
}

test "nor if it's a pin's price that rises" {
  list = before_a_rise(59, "2027-02-28").replace("\nprice 20 from 2027-03-01", "")
    + "\nservice Kidz, 5\nprice 6 from 2027-03-01"
  situation = pin(scene(list, 15.00, each(0, 2), [payment("Kidz", 5.00, "2027-01-05")]), "Kidz")
  expect episodes_planned(situation) == [59, 0]
}

test "nor if its one month has to start late, to catch a finale after the rise" {
  list = """
    service Acorn, 10
    price 20 from 2027-02-22
    show Moor
    S1E1-5 60m from 2027-02-02 weekly
    show Fen
    S1E1-45 60m from 2026-01-01 until 2027-02-28
    """
  situation = scene(list, 15.00, each(0, 1, 2), [payment("Acorn", 10.00, "2026-12-26")])
  expect episodes_planned(situation)[0] == 5
}

test "a weekly season isn't saved up if its first episode would leave" {
  list = """
    service Flix, 10
    show A
    S1E1 60m from 2027-01-03 until 2027-01-17
    S1E2-10 60m from 2027-01-10 weekly
    """
  expect spans(make_plan(scene(list, 10.00))) == ["A: 10, 2027-01-10 to 2027-03-07"]
}

test "a distant departure isn't a reason to pay every month for a trickle" {
  list = "service Flix, 10\nshow A\nS1E1-99 10m from 2027-01-10 weekly until 9999-12-31"
  expect payments(make_plan(scene(list, 10.00, favorites: 1))).is_empty()
}

test "sharing months loses no episode, and adds no payment, cost or warning" (seed: u64) {
  situation = any_world(seed)
  (before, after) = (best_attempt(situation).plan, make_plan(situation))
  (planned, replanned) = (before.ledger.planned, after.ledger.planned)
  expect replanned.sum(due => due.price) <= planned.sum(due => due.price)
  for service in situation.services {
    expect replanned.count(due => due.service == service.name)
      <= planned.count(due => due.service == service.name)
  }

  for wish, track in before.tracks {
    expect after.tracks[wish].sittings.size >= track.sittings.size
    if not track.wish.is_favorite { continue }
    warned = departures.too_soon(track, situation.today)
    for now in departures.too_soon(after.tracks[wish], situation.today) {
      expect warned.any(was => was.service == now.service and was.day <= now.day)
    }
  }
}

test "sharing months never has a service canceled for less than a week" (seed: u64) {
  situation = any_world(seed)
  before = thrift.short_breaks(situation, best_attempt(situation).plan.ledger.planned)
  after = thrift.short_breaks(situation, make_plan(situation).ledger.planned)
  expect after.filter(found => not before.has(found)) == []
}

// With more services, a month can also be needless because another one can move out of the way.
test "a plan for one service changes only if it has a needless month or break" (seed: u64) {
  situation = small_world(seed, most_services: 1)
  (before, after) = (best_attempt(situation).plan, make_plan(situation))
  is_same = after.ledger.planned == before.ledger.planned
    and after.tracks.map(track => track.sittings) == before.tracks.map(track => track.sittings)
  expect is_same
    == (
      thrift.needless_months(situation, before) + thrift.needless_breaks(situation, before)
    ).is_empty()
}

// A has to give way to B, whose month is fixed first.
fn long_show_and_visitor(first: Str, last: Str) -> Text {
  long_show = "service Flix, 10\nshow A\nS1E1-100 60m from 2026-01-01"
  "{long_show}\nshow B\nS1E1-3 60m from {first} until {last}"
}

test "a service is kept through a short break before the month that saves a show" {
  list = long_show_and_visitor("2027-02-12", "2027-02-14").replace("S1E1-100", "S1E1-50")
  plan = make_plan(scene(list, 10.00, favorites: 1))
  expect payments(plan) == ["Flix 2027-01-10", "Flix 2027-02-10"]
  expect spans(plan)[1] == "B: 3, 2027-02-12 to 2027-02-14"
}

test "a subscription from the 31st returns to that day, though a show is saved on February 28" {
  list = long_show_and_visitor("2027-02-28", "2027-03-02")
  plan = make_plan(scene(list, 10.00, favorites: 1, paid: [payment("Flix", 10.00, "2026-12-31")]))
  expect payments(plan) == ["Flix 2027-01-31", "Flix 2027-02-28", "Flix 2027-03-31"]
  expect spans(plan)[1] == "B: 3, 2027-02-28 to 2027-03-02"
}

// B's first month would end 31 days before its second, or 33 if it were moved up to A's renewal.
test "closing a short break doesn't keep a month from being shared" {
  list = """
    service Flix, 10
    show A
    S1E1-31 60m from 2026-01-01
    show B
    S1E1 60m from 2027-02-12 until 2027-06-30
    S2E1 60m from 2027-04-11 until 2027-04-12
    S2E2 60m from 2027-07-01
    """
  expect payments(make_plan(scene(list, 10.00)))
    == ["Flix 2027-01-10", "Flix 2027-04-11", "Flix 2027-07-01"]
}

test "a show that's leaving a pinned service goes ahead if that saves it, and only then" {
  (leaves, start) = each(("2027-01-18", "2027-01-15"), ("2027-01-19", "2027-01-10"))
  list = list_of(["S1E1-5", "S1E1-5 until {leaves}"])
  situation = scene(list, 20.00, favorites: 1, paid: [payment("B", 10.00, "2026-12-25")])
  plan = make_plan(pin(situation, "B"))
  expect payments(plan) == ["A {start}"]
  expect plan.tracks.map(track => track.sittings.size) == [5, 5]
}

fn only_kidz(seed: u64) -> Situation {
  var rng = random.new(seed)
  (count, minutes) = (1 + rng.below(30), [25, 60, 150][rng.below(3)])
  released = days_after(date("2026-12-10"), rng.below(60))
  paid = payment("Kidz", 0.00, "{in_days(-rng.below(28))}")
  list = "service Kidz, 0\nshow Yard\nS1E1-{count} {minutes}m from {released}"
  pin(scene(list, 0.00, paid: [paid]), "Kidz")
}

fn expect_no_delay(before: Plan, after: Plan) {
  expect after.ledger.planned == before.ledger.planned
  for wish, track in before.tracks { expect after.tracks[wish].sittings == track.sittings }
}

test "a pinned show that matters least delays no other, and changes no payment" (seed: u64) {
  kidz = only_kidz(seed)
  var before = each(world(seed), small_world(seed), rival_world(seed))
  before.services += kidz.services
  before.paid += kidz.paid
  before.pinned = kidz.pinned
  after = Situation { ..before, wishes: before.wishes + kidz.wishes }
  expect_no_delay(best_attempt(before).plan, best_attempt(after).plan)

  // With no time to spare at the plan's end, sharing a month may have to reorder the episodes.
  plan = make_plan(after)
  if plan.tracks.all(track => track.sittings.all(each => each.day < date("2028-01-01"))) {
    expect_no_delay(make_plan(before), plan)
  }
}

test "a favorite that's put off is saved if there's still time, and never starts sooner for that" {
  (until, span) = each(
    ("2027-01-27", "A: 5, 2027-01-27 to 2027-01-31"),
    ("2027-01-31", "A: 1, 2027-01-31 to 2027-01-31"),
    ("2027-02-01", "A: none"),
    ("9999-12-31", "A: none"),
  )
  situation = scene(list_of(["S1E1-5 until 2027-01-31", "S1E1-50"]), 10.00, favorites: 1)
  expect spans(make_plan(put_off(situation, 0, until)))[0] == span
}

// Nothing is put off, but the list has those shows come out no sooner than their days.
fn as_late_releases(take situation: Situation) -> Situation {
  for edit frozen in situation.wishes {
    day = frozen.put_off_until else continue
    frozen.edit_value(wish => {
      wish.put_off_until = none
      for edit episode in wish.episodes {
        episode.offers = episode.offers
          .filter(offer => day <= (offer.last else day))
          .map(offer => Offer { ..offer, first: max(offer.first, day) })
      }
    })
  }

  situation
}

test "a show that's put off takes its turn as if it came out on that day" (seed: u64) {
  household = each(world(seed), small_world(seed), with_pins(rival_world(seed), seed))
  situation = with_put_offs(household, seed)
  (plan, model) = (best_attempt(situation).plan, best_attempt(as_late_releases(situation)).plan)
  expect plan.ledger.planned == model.ledger.planned
  expect plan.tracks.map(track => track.sittings) == model.tracks.map(track => track.sittings)
}
