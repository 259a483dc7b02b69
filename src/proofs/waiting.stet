// When each of the reasons under "Has to wait" may be given.
part of waiting

// The reasons that aren't named here are only tested.
spec fn is_justified(
  why: Reason,
  situation: Situation,
  ledger: Ledger,
  track: Track,
  index: Size,
) -> Bool {
  match why {
    :budget_spent(service, day) => may_blame_budget(situation, ledger, track, index, service, day)
    :shut_out(service) => may_blame_pins(situation, ledger, track, index, service)
    :saving_up => may_pile_up(situation, track, index)
    else => true
  }
}

// The budget is only blamed if it has no room on the day that the episode could first be watched.
// It's never blamed in a month when the plan itself pays that price, or more, for the service.
spec fn may_blame_budget(
  situation: Situation,
  ledger: Ledger,
  track: Track,
  index: Size,
  service: Str,
  day: Date,
) -> Bool {
  not has_room(ledger, situation.service(service), day)
    and (any offer in track.wish.episodes[index].offers {
      offer.service == service and day == first_day_of_wait(situation, track, index, offer)
    })
    and every due in ledger.planned {
      if due.service == service and due.first.year_month() == day.year_month() {
        due.price < situation.service(service).price_on(day)
      }
    }
}

// Pins are only blamed for a service that has the episode, and that they really shut out. They're
// never blamed without a pin that costs something.
spec fn may_blame_pins(
  situation: Situation,
  ledger: Ledger,
  track: Track,
  index: Size,
  service: Str,
) -> Bool {
  (any due in ledger.pinned { due.price > 0 }) and any offer in track.wish.episodes[index].offers {
    missed = days_missed(situation, track, index, offer)
    offer.service == service and lacks_room_beside_pins(ledger, situation.service(service), missed)
  }
}

// A season only piles up on a service that costs something, and while it's still coming out.
spec fn may_pile_up(situation: Situation, track: Track, index: Size) -> Bool {
  any offer in track.wish.episodes[index].offers {
    first = first_day_of_wait(situation, track, index, offer)
    situation.service(offer.service).price_on(first) > 0
      and has_more_to_come(track.wish, index, offer.service, end_of_wait(situation, track, index))
  }
}

spec fn first_day_of_wait(situation: Situation, track: Track, index: Size, offer: Offer) -> Date {
  max(turn_of(track, index, situation.today), offer.first)
}

spec fn end_of_wait(situation: Situation, track: Track, index: Size) -> Date {
  track.sittings.get(index)?.day else situation.last_day()
}

// From the day that an episode could first be watched, through the month before it's planned. If it
// isn't planned, it waits until it leaves or the plan ends.
spec fn days_missed(situation: Situation, track: Track, index: Size, offer: Offer) -> Period {
  last = match track.sittings.get(index) {
    some(sitting) => days_after(sitting.day.year_month().first_day(), -1)
    none => min(situation.last_day(), offer.last else situation.last_day())
  }

  Period { first: first_day_of_wait(situation, track, index, offer), last }
}

// The day's price fits beside the month's other payments: all that were made or are pinned, and
// those that are planned for other services.
spec fn has_room(ledger: Ledger, service: Service, day: Date) -> Bool {
  others = cents_in(ledger.paid, day.year_month())
    + cents_in(ledger.pinned, day.year_month())
    + cents_in(ledger.planned.filter(due => due.service != service.name), day.year_month())
  service.price_on(day).units <= max(ledger.budget.units - others, 0)
}

// A price that the plan pays for a service has room in that month.
proof fn planned_price_has_room(ledger: Ledger, service: Service, day: Date) {
  claim every due in ledger.planned {
    if due.service == service.name and due.first.year_month() == day.year_month() {
      due.price < service.price_on(day) or has_room(ledger, service, day)
    }
  }
}

// The wait runs into a later month, which has a pinned cost, and ends on a day that isn't paid for.
// On none of its days in its last two months does the price fit beside what's paid and pinned.
spec fn lacks_room_beside_pins(ledger: Ledger, service: Service, missed: Period) -> Bool {
  missed.first.year_month() < missed.last.year_month()
    and cents_in(ledger.pinned, missed.last.year_month()) > 0
    and not ledger.covers(service.name, missed.last)
    and every day: Date {
      if is_late_in(missed, day) {
        taken = cents_in(ledger.paid, day.year_month()) + cents_in(ledger.pinned, day.year_month())
        service.price_on(day).units > max(ledger.budget.units - taken, 0)
      }
    }
}

spec fn is_late_in(missed: Period, day: Date) -> Bool {
  missed.has(day) and day.year_month().months_until(missed.last.year_month()) <= 1
}
