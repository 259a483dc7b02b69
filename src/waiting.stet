// Says which wishes have to wait, and why.
import time { Date }
import ./billing { Payment }
import ./dates { Period, days_after, months_after }
import ./layout
import ./ledger { Ledger, cents_in, total_in }
import ./listing { Episode, Offer, Service }
import ./names { Name }
import ./patience { has_more_to_come }
import ./plan { Plan, Track, Wish }
import ./situation { Situation }

// A shorter wait than this is just the usual rhythm of watching.
const usual_gap_days = 7

type Reason =
  | not_offered
  | leaves(service: Name, last_day: Date)
  | unreleased(Date)
  | too_expensive(Name)
  | shut_out(Name)
  | budget_spent(service: Name, day: Date)
  | saving_up
  | no_time
  | later_month(Name)

// For each wish, the day that it's put off until, its first long wait, and the episode at which the
// plan stops short, if it has them.
pub fn lines(situation: Situation, plan: Plan) -> List<Text> {
  var found = List<Text>()
  for track in plan.tracks {
    if track.wish.put_off_until is some(day) {
      found.push("{track.wish.title} is put off until {day}.")
      if day > situation.last_day() { continue }
    }

    if first_pause(situation, plan, track) is some(line) { found.push(line) }
    if shortfall(situation, plan, track) is some(line) { found.push(line) }
  }

  found
}

fn first_pause(situation: Situation, plan: Plan, track: Track) -> Text? {
  for index, sitting in track.sittings {
    if time.days_between(turn_of(track, index, situation.today), sitting.day) >= usual_gap_days {
      why = explain(reason(situation, plan, track, index))
      code = track.wish.episodes[index].code
      return "{track.wish.title} {code} waits until {sitting.day}: {why}."
    }
  }

  none
}

fn shortfall(situation: Situation, plan: Plan, track: Track) -> Text? {
  (wish, index) = (track.wish, track.sittings.size)
  if not wish.continues_at(index) {
    return match wish.place_before(index) {
      :before(next) => "{wish.title} {next} isn't planned: it isn't in the list."
      :after(_) if index == wish.episodes.size => none
      :after(last) =>
        "{wish.title} stops after {last}: the list skips to {wish.episodes[index].code}."
    }
  }

  why = explain(reason(situation, plan, track, index))
  "{wish.title} {wish.episodes[index].code} isn't planned: {why}."
}

// An episode's turn comes on the day after the previous one is watched. The next unseen one's is
// today, or the day that its show is put off until.
fn turn_of(track: Track, index: Size, today: Date) -> Date {
  if index == 0 {
    track.wish.first_day_from(today)
  } else {
    days_after(track.sittings[index - 1].day, 1)
  }
}

// What stands in the way of an episode once its turn has come.
fn reason(situation: Situation, plan: Plan, track: Track, index: Size) -> Reason {
  // The budget is only blamed if it has no room on the day that the episode could first be watched.
  claim if result is :budget_spent(service, day) {
    not has_room(plan.ledger, situation.service(service), day)
      and any offer in track.wish.episodes[index].offers {
        offer.service == service and day == max(turn_of(track, index, situation.today), offer.first)
      }
  }

  // It's never blamed in a month when the plan itself pays that price, or more, for the service.
  claim if result is :budget_spent(service, day) {
    every due in plan.ledger.planned {
      if due.service == service and due.first.year_month() == day.year_month() {
        due.price < situation.service(service).price_on(day)
      }
    }
  }

  // Pins are only blamed for a service that has the episode, and that they really shut out.
  claim if result is :shut_out(service) {
    any offer in track.wish.episodes[index].offers {
      offer.service == service
        and lacks_room_beside_pins(
          plan.ledger,
          situation.service(service),
          wait_for(situation, track, index, offer),
        )
    }
  }

  // They're never blamed without a pin that costs something.
  claim if result is :shut_out(_) {
    any due in plan.ledger.pinned { due.price > 0 }
  }

  // A season only piles up on a service that costs something, and while it's still coming out.
  claim if result is :saving_up {
    any offer in track.wish.episodes[index].offers {
      situation.service(offer.service)
            .price_on(max(turn_of(track, index, situation.today), offer.first))
          > 0
        and has_more_to_come(
          track.wish,
          index,
          offer.service,
          track.sittings.get(index)?.day else situation.last_day(),
        )
    }
  }

  since = turn_of(track, index, situation.today)
  until = track.sittings.get(index)?.day else situation.last_day()
  offer = likeliest_offer(situation, plan.ledger, track, index, until) else return :not_offered
  ready = max(since, offer.first)
  if time.days_between(ready, until) < usual_gap_days and offer.first > since {
    return :unreleased(offer.first)
  }

  service = situation.service(offer.service)
  if is_shut_out(plan.ledger, service, wait_for(situation, track, index, offer)) {
    return :shut_out(offer.service)
  }

  payment = billing.first_payment(service, ready)
  is_paid = plan.ledger.paid_through(offer.service, ready) is not none
  if offer.last is some(last_day) and last_day < until { return :leaves(offer.service, last_day) }
  if is_paid or situation.weekly_minutes == 0 { return :no_time }
  if payment.price > situation.budget { return :too_expensive(offer.service) }
  finale = patience.piles_up_until(track.wish, index, payment, situation.weekly_minutes)
  if finale is some(day) and until <= day { return :saving_up }

  // This saves the prover a long search.
  proof planned_price_has_room(plan.ledger, service, ready)
  if not plan.ledger.can_afford_instead(payment) { return :budget_spent(offer.service, ready) }
  if is_busy(situation, plan, ready, until) { :no_time } else { :later_month(offer.service) }
}

// The day's price fits beside the month's other payments: all that were made or are pinned, and
// those that are planned for other services.
spec fn has_room(ledger: Ledger, service: Service, day: Date) -> Bool {
  others = cents_in(ledger.paid, day.year_month())
    + cents_in(ledger.pinned, day.year_month())
    + cents_in(ledger.planned.filter(due => due.service != service.name), day.year_month())
  service.price_on(day).units <= max(ledger.budget.units - others, 0)
}

// A price that the plan pays for a service has room in that month.
proof fn planned_price_has_room(ledger: Ledger, service: Service, day: Date) {
  claim every due in ledger.planned {
    if due.service == service.name and due.first.year_month() == day.year_month() {
      due.price < service.price_on(day) or has_room(ledger, service, day)
    }
  }
}

// From the day that an episode could first be watched, through the month before it's planned. If it
// isn't planned, it waits until it leaves or the plan ends.
fn wait_for(situation: Situation, track: Track, index: Size, offer: Offer) -> Period {
  last = match track.sittings.get(index) {
    some(sitting) => days_after(sitting.day.year_month().first_day(), -1)
    none => min(situation.last_day(), offer.last else situation.last_day())
  }

  Period { first: max(turn_of(track, index, situation.today), offer.first), last }
}

// Whether what's pinned keeps out a service that the whole budget could pay for. A wait within one
// month is left to that month's budget.
fn is_shut_out(ledger: Ledger, service: Service, wait: Period) -> Bool {
  claim if result { lacks_room_beside_pins(ledger, service, wait) }

  // The plan itself never pays the list's price for the service in the wait's last two months.
  claim if result {
    every due in ledger.planned {
      if due.service == service.name and is_late_in(wait, due.first) {
        due.price < service.price_on(due.first)
      }
    }
  }

  last_month = wait.last.year_month()
  last_two_months = max(wait.first, months_after(last_month.first_day(), -1)).through(wait.last)
  wait.first.year_month() < last_month
    and service.price_on(wait.first) <= ledger.budget
    and total_in(ledger.pinned, last_month) > 0
    and ledger.paid_through(service.name, wait.last) is none
    and not last_two_months.any(
      day => ledger.fits_beside_pins(service.price_on(day), day.year_month())
    )
}

// The wait runs into a later month, which has a pinned cost, and ends on a day that isn't paid for.
// On none of its days in its last two months does the price fit beside what's paid and pinned.
spec fn lacks_room_beside_pins(ledger: Ledger, service: Service, wait: Period) -> Bool {
  wait.first.year_month() < wait.last.year_month()
    and cents_in(ledger.pinned, wait.last.year_month()) > 0
    and not ledger.covers(service.name, wait.last)
    and every day: Date {
      if is_late_in(wait, day) {
        taken = cents_in(ledger.paid, day.year_month()) + cents_in(ledger.pinned, day.year_month())
        service.price_on(day).units > max(ledger.budget.units - taken, 0)
      }
    }
}

spec fn is_late_in(wait: Period, day: Date) -> Bool {
  wait.has(day) and day.year_month().months_until(wait.last.year_month()) <= 1
}

// Whether the plan fills at least half of the viewing time from `first` through `last`.
fn is_busy(situation: Situation, plan: Plan, first: Date, last: Date) -> Bool {
  var minutes = 0
  for track in plan.tracks {
    for index, sitting in track.sittings {
      if first <= sitting.day <= last { minutes += track.wish.episodes[index].minutes }
    }
  }

  2 * minutes * 7 >= (time.days_between(first, last) + 1) * situation.weekly_minutes
}

// The offer that the plan uses, or else a pinned one, the cheapest that lasts or the last to leave.
fn likeliest_offer(
  situation: Situation,
  ledger: Ledger,
  track: Track,
  index: Size,
  until: Date,
) -> Offer? {
  claim if result is some(offer) { track.wish.episodes[index].offers.has(offer) }

  offers = track.wish.episodes[index].offers.filter(offer => not offer.is_over_by(situation.today))
  if track.sittings.get(index) is some(sitting) {
    return offers.first_where(
      offer => offer.service == sitting.service and offer.is_open(sitting.day)
    )
  }

  lasting = offers.filter(offer => not offer.is_over_by(until))
  lasting.first_where(offer => offer.is_open(until) and ledger.is_pinned_on(offer.service, until))
    else lasting.min_by(offer => situation.service(offer.service).price_on(until))
    else offers.max_by(offer => offer.last else until)
}

fn explain(why: Reason) -> Text {
  match why {
    :not_offered => "no service has it any more"
    :leaves(service, last_day) => "it leaves {service} after {last_day}"
    :unreleased(day) => "it comes out on {day}"
    :too_expensive(service) => "{service} costs more than the budget"
    :shut_out(service) => "what's pinned leaves no room for {service}"
    :budget_spent(service, day) =>
      "{layout.month_name(day.year_month())}'s budget has no room for {service}"
    :saving_up => "it's cheaper to let the season pile up first"
    :no_time => "your viewing hours don't reach it sooner"
    :later_month(service) => "it's left for a later month of {service}"
  }
}
