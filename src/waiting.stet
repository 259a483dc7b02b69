// Says which wishes have to wait, and why.
part proofs/waiting

import time { Date }
import ./billing
import ./dates { Period, days_after, months_after }
import ./layout
import ./ledger { Ledger, cents_in, total_in }
import ./listing { Offer, Service }
import ./names { Name }
import ./patience { has_more_to_come }
import ./plan { Plan, Track }
import ./sevenths
import ./situation { Situation }

// A shorter wait than this is just the usual rhythm of watching.
const usual_gap_days = 7

type Reason =
  | not_offered
  | leaves(service: Name, last_day: Date)
  | unreleased(Date)
  | too_expensive(Name)
  | shut_out(Name)
  | budget_spent(service: Name, day: Date)
  | saving_up
  | no_time
  | later_month(Name)

// An episode's wait for the offer that it's likeliest to be watched on.
type Wait {
  offer: Offer,
  turn: Date,   // when it becomes its show's next episode
  first: Date,  // when it could first be watched, which is its turn or a later release
  end: Date,    // the day that it's planned for, or else the plan's last day

  // Pins are only judged up to this day. It ends the month before the planned one, since that one
  // had room. If the episode isn't planned, it's `end`, or the day that it leaves if that's sooner.
  last_missed_day: Date,
}

fn Wait.missed_days(self) -> Period { Period { first: @first, last: @last_missed_day } }

// For each wish, the day that it's put off until, its first long wait, and the episode at which the
// plan stops short, if it has them.
pub fn lines(situation: Situation, plan: Plan) -> List<Text> {
  var found = List<Text>()
  for track in plan.tracks {
    if track.wish.put_off_until is some(day) {
      found.push("{track.wish.title} is put off until {day}.")
      if day > situation.last_day() { continue }
    }

    if first_pause(situation, plan, track) is some(line) { found.push(line) }
    if shortfall(situation, plan, track) is some(line) { found.push(line) }
  }

  found
}

fn first_pause(situation: Situation, plan: Plan, track: Track) -> Text? {
  for index, sitting in track.sittings {
    if time.days_between(turn_of(track, index, situation.today), sitting.day) >= usual_gap_days {
      why = explain(reason(situation, plan, track, index))
      code = track.wish.episodes[index].code
      return "{track.wish.title} {code} waits until {sitting.day}: {why}."
    }
  }

  none
}

fn shortfall(situation: Situation, plan: Plan, track: Track) -> Text? {
  (wish, index) = (track.wish, track.sittings.size)
  if not wish.continues_at(index) {
    return match wish.place_before(index) {
      :before(next) => "{wish.title} {next} isn't planned: it isn't in the list."
      :after(_) if index == wish.episodes.size => none
      :after(last) =>
        "{wish.title} stops after {last}: the list skips to {wish.episodes[index].code}."
    }
  }

  why = explain(reason(situation, plan, track, index))
  "{wish.title} {wish.episodes[index].code} isn't planned: {why}."
}

// An episode's turn comes on the day after the previous one is watched. The next unseen one's is
// today, or the day that its show is put off until.
fn turn_of(track: Track, index: Size, today: Date) -> Date {
  if index == 0 {
    track.wish.first_day_from(today)
  } else {
    days_after(track.sittings[index - 1].day, 1)
  }
}

// What stands in the way of an episode once its turn has come. Several reasons may be true at once.
// The first is given, so they go from the one that explains the most to the one that's left over.
fn reason(situation: Situation, plan: Plan, track: Track, index: Size) -> Reason {
  claim is_justified(result, situation, plan.ledger, track, index)

  wait = wait_for(situation, plan.ledger, track, index) else return :not_offered
  (offer, service) = (wait.offer, situation.service(wait.offer.service))

  // If the wait is over within a week of the release, there's nothing else to explain.
  if offer.first > wait.turn and time.days_between(wait.first, wait.end) < usual_gap_days {
    return :unreleased(offer.first)
  }

  // Pins can be why a show is still unseen when it leaves, or why one month has no room.
  if is_shut_out(plan.ledger, service, wait.missed_days()) { return :shut_out(offer.service) }

  // Whatever else held it up, it matters more that the episode will be gone.
  if offer.last is some(last_day) and last_day < wait.end {
    return :leaves(offer.service, last_day)
  }

  // Money is no obstacle if the service is paid for, or if there's no time to watch at all.
  is_paid = plan.ledger.paid_through(offer.service, wait.first) is not none
  if is_paid or situation.weekly_minutes == 0 { return :no_time }

  // So the plan didn't pay when the wait began. A price that's over the whole budget never fits,
  // and a season that's piling up would wait even in a month that has room.
  payment = billing.first_payment(service, wait.first)
  if payment.price > situation.budget { return :too_expensive(offer.service) }
  finale = patience.piles_up_until(track.wish, index, payment, situation.weekly_minutes)
  if finale is some(day) and wait.end <= day { return :saving_up }

  // This saves the prover a long search.
  proof planned_price_has_room(plan.ledger, service, wait.first)
  if not plan.ledger.can_afford_instead(payment) { return :budget_spent(offer.service, wait.first) }

  // There was room, so either other shows had the time, or it was left for a better-used month.
  is_full = is_busy(situation, plan, wait.first, wait.end)
  if is_full { :no_time } else { :later_month(offer.service) }
}

// This is none if no service has the episode any more.
fn wait_for(situation: Situation, ledger: Ledger, track: Track, index: Size) -> Wait? {
  claim if result is some(wait) {
    index < track.wish.episodes.size
      and track.wish.episodes[index].offers.has(wait.offer)
      and wait.first == first_day_of_wait(situation, track, index, wait.offer)
      and wait.end == end_of_wait(situation, track, index)
      and wait.missed_days() == days_missed(situation, track, index, wait.offer)
  }

  planned = track.sittings.get(index)?.day
  end = planned else situation.last_day()
  offer = try likeliest_offer(situation, ledger, track, index, end)
  turn = turn_of(track, index, situation.today)
  last_missed_day = match planned {
    some(day) => days_after(day.year_month().first_day(), -1)
    none => min(end, offer.last else end)
  }

  Wait { offer, turn, first: max(turn, offer.first), end, last_missed_day }
}

// Whether what's pinned keeps out a service that the whole budget could pay for. A wait within one
// month is left to that month's budget.
fn is_shut_out(ledger: Ledger, service: Service, missed: Period) -> Bool {
  claim if result { lacks_room_beside_pins(ledger, service, missed) }

  // The plan itself never pays the list's price for the service in the wait's last two months.
  claim if result {
    every due in ledger.planned {
      if due.service == service.name and is_late_in(missed, due.first) {
        due.price < service.price_on(due.first)
      }
    }
  }

  last_month = missed.last.year_month()
  last_two_months = max(missed.first, months_after(last_month.first_day(), -1)).through(missed.last)
  missed.first.year_month() < last_month
    and service.price_on(missed.first) <= ledger.budget
    and total_in(ledger.pinned, last_month) > 0
    and ledger.paid_through(service.name, missed.last) is none
    and not last_two_months.any(
      day => ledger.fits_beside_pins(service.price_on(day), day.year_month())
    )
}

// Whether the plan fills at least half of the viewing time from `first` through `last`.
fn is_busy(situation: Situation, plan: Plan, first: Date, last: Date) -> Bool {
  var minutes = 0
  for track in plan.tracks {
    for index, sitting in track.sittings {
      if first <= sitting.day <= last { minutes += track.wish.episodes[index].minutes }
    }
  }

  2 * sevenths.of_minutes(minutes) >= sevenths.in_days(first, last, situation.weekly_minutes)
}

// The offer that the plan uses, or else a pinned one, the cheapest that lasts or the last to leave.
fn likeliest_offer(
  situation: Situation,
  ledger: Ledger,
  track: Track,
  index: Size,
  end: Date,
) -> Offer? {
  claim if result is some(offer) { track.wish.episodes[index].offers.has(offer) }

  offers = track.wish.episodes[index].offers.filter(offer => not offer.is_over_by(situation.today))
  if track.sittings.get(index) is some(sitting) {
    return offers.first_where(
      offer => offer.service == sitting.service and offer.is_open(sitting.day)
    )
  }

  lasting = offers.filter(offer => not offer.is_over_by(end))
  lasting.first_where(offer => offer.is_open(end) and ledger.is_pinned_on(offer.service, end))
    else lasting.min_by(offer => situation.service(offer.service).price_on(end))
    else offers.max_by(offer => offer.last else end)
}

fn explain(why: Reason) -> Text {
  match why {
    :not_offered => "no service has it any more"
    :leaves(service, last_day) => "it leaves {service} after {last_day}"
    :unreleased(day) => "it comes out on {day}"
    :too_expensive(service) => "{service} costs more than the budget"
    :shut_out(service) => "what's pinned leaves no room for {service}"
    :budget_spent(service, day) =>
      "{layout.month_name(day.year_month())}'s budget has no room for {service}"
    :saving_up => "it's cheaper to let the season pile up first"
    :no_time => "your viewing hours don't reach it sooner"
    :later_month(service) => "it's left for a later month of {service}"
  }
}
