// Works out the last day for each episode, before it leaves or its service can't be afforded.
import time { Date }
import ./dates { Period, days_after }
import ./ledger { Ledger }
import ./listing { Episode, Service }
import ./names { Name }
import ./plan { Wish }
import ./situation { Situation, planned_months }

// The deadline of an episode that can always wait.
pub const for_good = Date { year: 9999, month: 12, day: 31 }

// The days from `first` on when each service is paid for, or could be if no other needed the money.
pub type Access { first: Date, periods: Map<Name, List<Period>> }

pub fn Access.new(situation: Situation, ledger: Ledger, first: Date) -> Access {
  periods = Map.of(
    situation.services,
    service => (service.name, affordable(situation, ledger, service, first)),
  )
  Access { first, periods }
}

// The deadlines of a wish's episodes from `start` on, up to the first that can't be watched at all.
pub fn Access.deadlines(self, wish: Wish, start: Size) -> List<Date> {
  first = wish.first_day_from(@first)
  var found = List<Date>()
  while wish.continues_at(start + found.size) {
    found.push(@deadline(wish.episodes[start + found.size], first) else break)
  }

  found
}

fn Access.deadline(self, episode: Episode, first: Date) -> Date? {
  var latest: Date? = none
  for offer in episode.offers {
    offered = Period { first: max(offer.first, first), last: offer.last else for_good }
    for period in @periods.get(offer.service) else panic("an offer's service is listed") {
      both = period.overlap(offered) else continue
      latest = max(both.last, latest else both.last)
    }
  }

  latest
}

// The pins of the plan's last month are taken to go on for good.
fn affordable(situation: Situation, ledger: Ledger, service: Service, first: Date) -> List<Period> {
  last_day = situation.last_day()
  if ledger.is_pinned_on(service.name, last_day) { return [Period { first, last: for_good }] }

  months =
    (ledger.paid + ledger.pinned + ledger.planned).filter(month => month.service == service.name)
  var periods = months.map(month => Period { first: month.first, last: month.last })
  billing_day =
    months.first_where(month => month.first <= first <= month.last)?.billing_day else first.day

  // The price and the room for it only change on these days.
  changes = service.changes.map(change => change.first)
    + situation.months_ahead(planned_months).map(month => month.first_day())
  var end = for_good
  for start in reverse ([first] + changes.filter(day => first < day)).sorted() {
    if ledger.fits_beside_pins(service.price_on(start), min(start, last_day).year_month()) {
      periods.push(Period { first: start, last: end })
    }

    end = last_before_renewal(start, billing_day)
  }

  periods
}

// The last day of the month that's running as this day begins.
fn last_before_renewal(day: Date, billing_day: time.Day) -> Date {
  this_month = day.with_day(billing_day)
  if day <= this_month { return days_after(this_month, -1) }
  next_month = day.plus_months(1) else return for_good
  days_after(next_month.with_day(billing_day), -1)
}

// Splits a run of episodes into stages, and returns how many episodes have been watched as each one
// ends. A stage is due when its last episode is. An episode is due as soon as any later one is, so
// the stages are in order of date. Episodes that can always wait are in none.
pub fn stage_ends(deadlines: [Date]) -> List<Size> {
  var ends = List<Size>(), soonest = for_good
  for index, deadline in reverse deadlines {
    if deadline < soonest {
      ends.push(index + 1)
      soonest = deadline
    }
  }

  ends.reversed()
}
