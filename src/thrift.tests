// Judges whether a plan pays for a needless month, by trying every order of its episodes.
import time { Date }
import ./billing { Payment }
import ./dates { days_after, months_after }
import ./departures
import ./plan { Plan, Track }
import ./situation { Situation }

pub fn needless_months(situation: Situation, plan: Plan) -> List<Text> {
  plan.ledger.planned
    .filter(month => is_needless(situation, plan, month))
    .map(month => "{month.service} {month.first}")
}

fn is_needless(situation: Situation, plan: Plan, month: Payment) -> Bool {
  if month.price == 0 { return false }
  others = months_besides(situation, plan, month)
  if others.sum(due => due.price) > plan.ledger.planned.sum(due => due.price)
      or not others.all(
        due => is_allowed(situation, due, situation.paid + situation.pinned + others)
      ) {
    return false
  }

  known = short_breaks(situation, plan.ledger.planned)
  if short_breaks(situation, others).any(found => not known.has(found)) { return false }

  next = others.first_where(due => due.service == month.service and due.first > month.first)
  (situation.pinned + others).any(
    due => (due.service != month.service or next == due)
      and due.first >= month.first
      and time.days_between(month.last, due.first) <= 31
      and can_move(situation, plan, month, due, plan.ledger.paid + situation.pinned + others)
  )
}

// The service's next month is no longer a renewal, so it and its own renewals are billed from its
// first day.
fn months_besides(situation: Situation, plan: Plan, month: Payment) -> List<Payment> {
  var others = plan.ledger.planned.filter(due => due != month).sorted_by(due => due.first)
  next = copy others.first_where(due => due.service == month.service and due.first > month.first)
    else return others
  var renews_on = next.first, count = 0
  for edit due in others {
    if (due.service, due.first, due.billing_day) != (next.service, renews_on, next.billing_day) {
      continue
    }

    renews_on = due.renewal_date()
    last = days_after(months_after(next.first, count + 1), -1)
    due = Payment {
      ..due,
      first: months_after(next.first, count),
      last,
      billing_day: next.first.day,
      price: situation.service(due.service).price_on(months_after(next.first, count)),
    }

    count += 1
  }

  others
}

// Whether every episode fits these payments, with all of one month's in another.
fn can_move(
  situation: Situation,
  plan: Plan,
  month: Payment,
  into: Payment,
  payments: [Payment],
) -> Bool {
  var shows = List<List<Slot>>()
  for track in plan.tracks {
    shows.push(List.filled_by(track.sittings.size, index => {
      sitting = track.sittings[index]
      is_moved = sitting.service == month.service and month.first <= sitting.day <= month.last
      slot(situation, track, index, if is_moved { [into] } else { payments })
    }))
  }

  can_watch_all(shows, situation.weekly_minutes)
}

// Each time that a service is canceled for less than a week, though its renewal is affordable.
pub fn short_breaks(situation: Situation, planned: [Payment]) -> List<Text> {
  payments = situation.paid + situation.pinned + planned
  var found = List<Text>()
  for ended in payments.filter(payment => situation.renews_after(payment)) {
    restart = planned
        .filter(due => due.service == ended.service and due.first > ended.last)
        .min_by(due => due.first)
      else continue
    day = ended.renewal_date()
    price = situation.service(ended.service).price_on(day)
    spent = payments
      .filter(other => other != restart and other.first.year_month() == day.year_month())
      .sum(other => other.price)
    if is_short_break(ended, restart) and (price == 0 or spent + price <= situation.budget) {
      found.push("{ended.service} from {day} to {restart.first}")
    }
  }

  found
}

// To change a service's billing day takes a cancellation too, even with no day off.
fn is_short_break(ended: Payment, restart: Payment) -> Bool {
  days_off = time.days_between(ended.renewal_date(), restart.first)
  0 < days_off < 7 or (days_off == 0 and restart.billing_day != ended.billing_day)
}

// Each short break that renewing would close, with no episode moved, and no cost or break added.
pub fn needless_breaks(situation: Situation, plan: Plan) -> List<Text> {
  planned = plan.ledger.planned.sorted_by(due => due.first)
  sittings = plan.tracks.flat_map(track => track.sittings)
  known = short_breaks(situation, planned)
  var found = List<Text>()
  for ended in (situation.paid + situation.pinned + planned).filter(
    payment => situation.renews_after(payment)
  ) {
    restart = planned.first_where(due => due.service == ended.service and due.first > ended.last)
      else continue
    if not is_short_break(ended, restart) { continue }

    var months = copy planned, renews_on = restart.first, previous = ended
    for edit due in months {
      if (due.service, due.first, due.billing_day)
          != (ended.service, renews_on, restart.billing_day) {
        continue
      }

      renews_on = due.renewal_date()
      due = previous.renewal(situation.service(ended.service))
      previous = due
    }

    all = situation.paid + situation.pinned + months
    if sittings.all(each => all.any(month => month.covers(each.service, each.day)))
        and months.all(month => is_allowed(situation, month, all))
        and months.sum(month => month.price) <= planned.sum(month => month.price)
        and short_breaks(situation, months).all(short => known.has(short)) {
      found.push("{ended.service} from {ended.renewal_date()} to {restart.first}")
    }
  }

  found
}

fn is_allowed(situation: Situation, month: Payment, all: [Payment]) -> Bool {
  spent = all
    .filter(other => other.first.year_month() == month.first.year_month())
    .sum(other => other.price)
  (month.price == 0 or spent <= situation.budget) and all.count(other => other.overlaps(month)) == 1
}

// An episode's length, and the days on which it may start, counted from today.
pub data Slot { minutes: Int, days: List<Int> }

fn slot(situation: Situation, track: Track, index: Size, payments: [Payment]) -> Slot {
  episode = track.wish.episodes[index]
  warned = departures.too_soon(track, situation.today)
  var days = List<Int>()
  for offer in episode.offers {
    for payment in payments.filter(payment => payment.service == offer.service) {
      for day in payment.first.through(payment.last) {
        is_offered = offer.first <= day <= (offer.last else day)
        needs_warning = track.wish.is_favorite
          and episode.offers.any(
            other => other.last is some(last)
              and situation.today <= last < day
              and not warned.any(known => known.service == other.service and known.day <= last)
          )
        is_planned_day =
          (track.wish.put_off_until else situation.today) <= day <= situation.last_day()
        if is_offered and not needs_warning and is_planned_day {
          days.push(time.days_between(situation.today, day))
        }
      }
    }
  }

  Slot { minutes: episode.minutes, days: days.sorted() }
}

// After each round, `reached` has every way to have seen one more episode, as a count for each
// show, with the soonest that it can be done. The clock counts sevenths of a minute.
pub fn can_watch_all(shows: [List<Slot>], day_length: Int) -> Bool {
  var reached = Map<List<Int>, Int>()
  reached[List.filled(shows.size, 0)] = 0
  for _ in 0..shows.sum(show => show.size) {
    var further = Map<List<Int>, Int>()
    for seen, clock in reached {
      for index, show in shows {
        episode = show.get(seen[index]) else continue
        day = episode.days.first_where(day => day >= clock / day_length) else continue
        end = max(clock, day * day_length) + episode.minutes * 7
        var more = copy seen
        more[index] += 1
        further[more] = min(end, further.get(more) else end)
      }
    }

    reached = further
  }

  not reached.is_empty()
}
