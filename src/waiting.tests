import random
import ./billing { Payment }
import ./helpers { date, payment }
import ./listing_file
import ./money { Amount, Money }
import ./planner
import ./scenes { pin, put_off, scene }
import ./worlds { any_world, rival_world, small_world, with_pins, with_put_offs, world }

fn waits(situation: Situation) -> List<Text> { lines(situation, planner.make_plan(situation)) }

// The list goes on from the episodes of A, on a service that takes the whole budget.
fn on_flix(runs: Str) -> Situation { scene("service Flix, 10\nshow A\n{runs}", 10.00) }

const long_show = "S1E1-40 60m from 2026-01-01"

test "a show that's watched straight through doesn't wait" {
  expect waits(on_flix(long_show)).is_empty()
}

test "a wait comes with its end and its reason" {
  expect waits(on_flix("S1E1 60m from 2027-03-01"))
    == ["A S1E1 waits until 2027-03-01: it comes out on 2027-03-01."]
  expect waits(on_flix("S1E1-10 60m from 2027-01-10 weekly"))
    == ["A S1E1 waits until 2027-02-15: it's cheaper to let the season pile up first."]
  expect waits(on_flix("{long_show}\nshow B\nS1E1 60m from 2026-01-01"))
    == ["B S1E1 waits until 2027-02-19: your viewing hours don't reach it sooner."]
  expect waits(
    on_flix("S1E1 60m from 2026-01-01\nservice Max, 1\nshow B\nS1E1 60m from 2026-01-01")
  ) == ["B S1E1 waits until 2027-02-01: January's budget has no room for Max."]
}

test "a show that stops short says where and why" {
  expect waits(on_flix("{long_show} until 2027-01-09"))
    == ["A S1E1 isn't planned: no service has it any more."]
  expect waits(on_flix("{long_show} until 2027-01-11"))
    == ["A S1E3 isn't planned: it leaves Flix after 2027-01-11."]
  expect waits(on_flix("{long_show}\nprice 11 from 2027-02-01"))
    == ["A S1E32 isn't planned: Flix costs more than the budget."]
  expect waits(on_flix("S1E1 60m from 9999-12-31"))
    == ["A S1E1 isn't planned: it comes out on 9999-12-31."]
  expect waits(on_flix("")) == ["A S1E1 isn't planned: it isn't in the list."]
  expect waits(on_flix("{long_show}\nS3E1 60m from 2026-01-01"))
    == ["A stops after S1E40: the list skips to S3E1."]
}

test "a wish that waits to share a month isn't blamed on hours that are free" {
  expect waits(on_flix("S1E1-10 60m from 2027-01-10 weekly\nshow B\nS1E1 60m from 2026-01-01"))[1]
    == "B S1E1 waits until 2027-02-22: it's left for a later month of Flix."
}

test "with no hours at all, nothing is being saved up" {
  var situation = on_flix("S1E1-9 60m from 2027-01-10 weekly")
  situation.weekly_minutes = 0
  expect waits(situation) == ["A S1E1 isn't planned: your viewing hours don't reach it sooner."]
}

// The list's first show is the favorite.
fn on_january_8(budget: Amount, list: Str, paid: [Payment] = []) -> Situation {
  Situation { ..scene(list, budget, favorites: 1, paid: paid), today: date("2027-01-08") }
}

const alto = "service Alto, 9\nshow Tides\nS1E1-3 60m from 2026-01-01"
const kidz = "service Kidz, 10\nshow Yard\nS1E1-20 60m from 2026-01-01"
const kidz_paid = payment("Kidz", 10.00, "2026-12-20")
const bolt_paid = payment("Bolt", 4.00, "2027-01-02")

const tides_lacks_time =
  "Tides S1E1 waits until 2027-01-20: your viewing hours don't reach it sooner."

test "a service's own planned payment doesn't take its room, and an exact fit is room" {
  expect waits(on_january_8(each(19.00, 20.00, 100.00), "{alto}\n{kidz}", [kidz_paid]))
    == [tides_lacks_time]
}

test "another service's payment does take its room, whether it's planned or made" {
  expected: List<Text> = [
    tides_lacks_time,
    "Yard S1E13 waits until 2027-02-01: January's budget has no room for Kidz.",
  ]
  expect waits(on_january_8(18.99, "{alto}\n{kidz}", [kidz_paid])) == expected
  expect waits(on_january_8(20.00, "{alto}\n{kidz}\nservice Bolt, 4", [kidz_paid, bolt_paid]))
    == expected
}

test "with room and hours to spare, a wish is left for the service's later month" {
  list = "service Alto, 9\nshow Tides\nS1E1-6 60m from 2027-01-15 weekly"
  expect waits(on_january_8(15.00, "{list}\nshow Yard\nS1E1-2 60m from 2026-01-01")) == [
    "Tides S1E1 waits until 2027-01-20: it comes out on 2027-01-15.",
    "Yard S1E1 waits until 2027-01-21: it's left for a later month of Alto.",
  ]
}

test "a price that only fits after a cut later in the month is no room" {
  list = "{alto.replace("Alto, 9", "Alto, 18")}\nprice 9 from 2027-01-20\nservice Bolt, 4"
  expect waits(on_january_8(20.00, list, [bolt_paid]))
    == ["Tides S1E1 waits until 2027-01-20: January's budget has no room for Alto."]
}

test "a wish that isn't planned at all isn't blamed on a budget that has room" {
  list = "{alto.replace("S1E1-3", "S1E1-400")}\nshow Film\nS1E1 60m from 2026-01-01\n{kidz}"
  expect waits(on_january_8(15.00, list, [kidz_paid])) == [
    tides_lacks_time,
    "Tides S1E378 isn't planned: your viewing hours don't reach it sooner.",
    "Film S1E1 isn't planned: your viewing hours don't reach it sooner.",
    "Yard S1E13 isn't planned: January's budget has no room for Kidz.",
  ]
}

test "a show that a pinned service has isn't blamed on the budget for a cheaper one" {
  long = "show Yard\nS1E1-400 60m from 2026-01-01"
  list = "service Alto, 9\n{long}\nservice Kidz, 10\n{long}"
  situation = pin(scene(list, 10.00, paid: [kidz_paid]), "Kidz")
  expect waits(situation)
    == ["Yard S1E388 isn't planned: your viewing hours don't reach it sooner."]
}

// With 25.00 a month, of which Kidz has 15.00 pinned on the 20th. The list goes on from Acorn's
// price.
fn beside_kidz(acorn: Str, through: Str = "9999-12-31") -> Situation {
  paid = payment("Kidz", 15.00, "2026-12-20")
  pin(scene("service Kidz, 15\nservice Acorn, {acorn}", 25.00, paid: [paid]), "Kidz", through)
}

const barn = "show Barn\nS1E1 60m from 2026-01-01"
const barn_is_shut_out = "Barn S1E1 isn't planned: what's pinned leaves no room for Acorn."

test "a pin is blamed from a wait's first day in a second month" {
  expect waits(beside_kidz("12\n{barn} until 2027-02-01")) == [barn_is_shut_out]
  expect waits(beside_kidz("12\nshow Barn\nS1E1 60m from 2027-12-31")) == [barn_is_shut_out]
  expect waits(beside_kidz("12\nshow Barn\nS1E1 60m from 2028-01-01"))
    == ["Barn S1E1 isn't planned: January's budget has no room for Acorn."]
  expect waits(beside_kidz("12\n{barn}", through: "2027-01-31"))
    == ["Barn S1E1 waits until 2027-02-01: January's budget has no room for Acorn."]
}

test "one day of room in a wait's last two months clears the pin, even with no hours to use it" {
  (cut, rise, is_blamed) = each(
    ("2027-11-30", "2027-12-01", true),
    ("2027-12-01", "2027-12-02", false),
    ("2028-01-31", "2028-02-01", false),
    ("2028-02-01", "2028-02-02", true),
  )
  var situation = beside_kidz("12\nprice 10 from {cut}\nprice 12 from {rise}\n{barn}")
  situation.weekly_minutes = 0
  lacks_time = "Barn S1E1 isn't planned: your viewing hours don't reach it sooner."
  expect waits(situation) == [if is_blamed { barn_is_shut_out } else { lacks_time }]
}

test "a service's price is only held against the whole budget when the wait begins" {
  expect waits(beside_kidz("25\nprice 26 from 2027-01-11\n{barn}")) == [barn_is_shut_out]
  expect waits(beside_kidz("26\nprice 12 from 2027-01-11\n{barn}"))
    == ["Barn S1E1 isn't planned: Acorn costs more than the budget."]
}

test "a release comes before a pin as the reason" {
  expect waits(beside_kidz("12\nshow Barn\nS1E1 60m from 9999-12-31"))
    == ["Barn S1E1 isn't planned: it comes out on 9999-12-31."]
}

test "a free service has room, even where the pins are over the budget" {
  var situation = beside_kidz("0\n{barn}")
  (situation.budget, situation.weekly_minutes) = (14.00, 0)
  expect waits(situation) == ["Barn S1E1 isn't planned: your viewing hours don't reach it sooner."]
}

// The lines after the one that says that A, the list's first show, is put off.
fn further_waits(runs: Str, until: Str) -> List<Text> {
  found = waits(put_off(on_flix(runs), 0, until))
  expect found[0] == "A is put off until {until}."
  copy found[1..]
}

test "a further wait is measured from the day that a show is put off until" {
  expect further_waits(long_show, "2027-03-10").is_empty()
  expect further_waits("S1E1 60m from 2027-03-16", "2027-03-10").is_empty()
  expect further_waits("S1E1 60m from 2027-03-17", "2027-03-10")
    == ["A S1E1 waits until 2027-03-17: it comes out on 2027-03-17."]
}

test "a show that leaves before it's put off until says so" {
  expect further_waits("{long_show} until 2027-02-28", "2027-03-10")
    == ["A S1E1 isn't planned: it leaves Flix after 2027-02-28."]
}

test "a show that's put off past the plan's last day has no other line" {
  expect further_waits(long_show, "2028-01-31")
    == ["A S1E2 isn't planned: your viewing hours don't reach it sooner."]
  expect further_waits("", "2028-01-31") == ["A S1E1 isn't planned: it isn't in the list."]
  runs = each(long_show, "{long_show} until 2027-02-28", "")
  expect further_waits(runs, each("2028-02-01", "9999-12-31")).is_empty()
}

test "pins are only blamed for the wait after a show is put off until" {
  situation = beside_kidz("12\n{barn}", through: "2027-03-31")
  expect waits(put_off(situation, 0, "2027-02-28"))[1..]
    == ["Barn S1E1 waits until 2027-04-01: what's pinned leaves no room for Acorn."]
  expect waits(put_off(situation, 0, "2027-03-01"))[1..]
    == ["Barn S1E1 waits until 2027-04-01: March's budget has no room for Acorn."]
}

// The last line, when a weekly season waits behind a favorite that's all out.
fn behind_fen(hours_of_fen: Int, price: Amount, episodes: Int) -> Text {
  fen = "service Acorn, 10\nshow Fen\nS1E1-{hours_of_fen} 60m from 2026-01-01"
  moor = "service Birch, {price}\nshow Moor\nS1E1-{episodes} 60m from 2027-01-08 weekly"
  waits(on_january_8(15.00, "{fen}\n{moor}")).last() else panic("Moor waits")
}

const piles_up = "it's cheaper to let the season pile up first."
const lacks_hours = "your viewing hours don't reach it sooner."

test "a season piles up through the day of its finale, and no longer" {
  expect behind_fen(49, 5.00, 8) == "Moor S1E1 waits until 2027-02-26: {piles_up}"
  expect behind_fen(50, 5.00, 8) == "Moor S1E1 waits until 2027-02-27: {lacks_hours}"
}

test "a season that isn't planned only piles up if it's still coming out when the plan ends" {
  expect behind_fen(400, 5.00, 57) == "Moor S1E1 isn't planned: {piles_up}"
  expect behind_fen(400, 5.00, 56) == "Moor S1E1 isn't planned: {lacks_hours}"
}

test "a free service's season never piles up" {
  expect behind_fen(40, 0.00, 8) == "Moor S1E1 waits until 2027-02-17: {lacks_hours}"
}

test "the budget is the reason for a season that's all out, if it had no room" {
  expect behind_fen(50, 6.00, 8)
    == "Moor S1E1 waits until 2027-03-01: January's budget has no room for Birch."
}

// What a printed line is about: the offer that would be watched, the first day that it could be,
// and the day that it's planned for.
data Chance { offer: Offer, first: Date, planned: Date? }

// With several offers and no sitting, which one is meant is the planner's own choice.
fn first_chance(situation: Situation, plan: Plan, line: Str) -> Chance? {
  track = plan.tracks.first_where(track => line.starts_with("{track.wish.title} "))
    else panic("each line is about a wish")
  code = try line.words().get(1)
  index = try track.wish.episodes.find_where(episode => "{episode.code}" == code)
  planned = track.sittings.get(index)?.day
  until = planned else situation.last_day()
  offer = try likeliest_offer(situation, plan.ledger, track, index, until)
  start = track.wish.put_off_until else situation.today
  turn = if index == 0 { start } else { days_after(track.sittings[index - 1].day, 1) }
  Chance { offer, first: max(turn, offer.first), planned }
}

test "the budget is blamed where it has no room, and nowhere else" (seed: u64) {
  situation = any_world(seed)
  plan = planner.make_plan(situation)
  (paid, planned) = (situation.paid + situation.pinned, plan.ledger.planned)
  for line in lines(situation, plan) {
    chance = first_chance(situation, plan, line) else continue
    (service, day) = (chance.offer.service, chance.first)
    price = situation.service(service).price_on(day)
    others = (paid + planned.filter(due => due.service != service)).filter(
      due => due.first.year_month() == day.year_month()
    )
    fits = price == 0 or others.sum(due => due.price) + price <= situation.budget
    is_paid = (paid + planned).any(due => due.covers(service, day))
    if line.contains("budget has no room") {
      expect not fits and not is_paid
      expect line.ends_with("{time.month_names[day.month - 1]}'s budget has no room for {service}.")
    } else if line.contains("viewing hours") or line.contains("later month") {
      expect fits or is_paid or situation.weekly_minutes == 0
    }
  }
}

// The days of a wait, month by month.
fn months_waited(situation: Situation, chance: Chance) -> List<List<Date>> {
  days = chance.first.through(situation.last_day()).filter(day => match chance.planned {
    some(planned) => day.year_month() < planned.year_month()
    none => chance.offer.is_open(day)
  })

  days.group_by(day => day.year_month()).values()
}

fn charged_with(day: Date, payments: [Payment]) -> Money {
  payments.filter(due => due.first.year_month() == day.year_month()).sum(due => due.price)
}

// A slow model of when pins are the reason.
fn are_pins_to_blame(situation: Situation, plan: Plan, chance: Chance) -> Bool {
  [.., earlier, last] = months_waited(situation, chance) else return false
  (service, last_day) = (situation.service(chance.offer.service), last[last.size - 1])
  fixed = situation.paid + situation.pinned
  has_room = (earlier + last).any(day => {
    price = service.price_on(day)
    price == 0 or price + charged_with(day, fixed) <= situation.budget
  })

  service.price_on(chance.first) <= situation.budget
    and charged_with(last_day, situation.pinned) > 0
    and not has_room
    and not (fixed + plan.ledger.planned).any(due => due.covers(service.name, last_day))
}

// Kidz is pinned, and a service that's wanted fits exactly beside one of its months, or misses by a
// cent. Other services may be pinned too.
fn tight_world(seed: u64) -> Situation {
  var rng = random.new(seed ^ 1)
  var situation = each(
    world(seed),
    small_world(seed),
    with_pins(rival_world(seed), seed),
    with_put_offs(small_world(seed), seed),
  )
  today = situation.today
  offers = situation.wishes.flat_map(wish => wish.episodes.flat_map(episode => episode.offers))
  wanted = rng.choice(offers) else return situation
  change = "price {rng.below(4) * 5} from {days_after(today, rng.below(400))}"
  situation.services += listing_file.parse("service Kidz, 10\n{change}").services
  situation.paid.push(payment("Kidz", 10.00, "{days_after(today, -rng.below(28))}"))
  situation = pin(situation, "Kidz", through: "{days_after(today, rng.below(600))}")
  day = days_after(today, rng.below(120))
  needed = situation.service(wanted.service).price_on(day)
    + charged_with(day, situation.paid + situation.pinned)
  situation.budget = Money.units(max(needed.units - min(rng.below(4), 1), 0))
  situation
}

test "pins are blamed where they shut a service out, and nowhere else" (seed: u64) {
  situation = tight_world(seed)
  plan = planner.make_plan(situation)
  for line in lines(situation, plan) {
    if line.contains("it comes out on") or line.contains("in the list") { continue }
    if first_chance(situation, plan, line) is some(chance)
        and are_pins_to_blame(situation, plan, chance) {
      expect line.ends_with(": what's pinned leaves no room for {chance.offer.service}.")
    } else {
      expect not line.contains("pinned")
    }
  }
}
