// Finds where a service would be canceled for so short a time that it should renew instead.
import time { Date }
import ./billing { Payment }
import ./ledger { Ledger }
import ./names { Name }
import ./situation { Situation }

// Canceling and restarting isn't worth the trouble for a shorter break than this.
pub const shortest_days = 7

// `renewal` is canceled, though the budget has room for it in place of `restart`.
pub data Break { renewal: Payment, restart: Payment }

// A service is off from the day `first` until it's started again. That's the same day if the
// restart only changes its billing day.
pub data Gap { service: Name, first: Date, restart: Date }

// The household has to cancel for under a week, though the budget has room to renew instead.
spec fn is_short(gap: Gap, situation: Situation, planned: [Payment]) -> Bool {
  any ended in situation.paid + situation.pinned + planned {
    any restart in planned {
      lies_between(gap, ended, restart, situation, situation.paid + situation.pinned + planned)
    }
  }
}

spec fn lies_between(
  gap: Gap,
  ended: Payment,
  restart: Payment,
  situation: Situation,
  payments: [Payment],
) -> Bool {
  ended.service == gap.service
    and restart.service == gap.service
    and situation.renews_after(ended)
    and time.days_between(ended.last, gap.first) == 1
    and restart.first == gap.restart
    and 0 <= time.days_between(gap.first, gap.restart) <= 6
    and not restart.is_renewal_of(ended)
    and has_room(situation, payments.filter(payment => payment != restart), gap)
}

spec fn has_room(situation: Situation, others: [Payment], gap: Gap) -> Bool {
  service = situation.services.first_where(listed => listed.name == gap.service) else return false
  cents = service.price_on(gap.first).units
  cents == 0 or ledger.cents_in(others, gap.first.year_month()) + cents <= situation.budget.units
}

spec fn Break.gap(self) -> Gap {
  Gap { service: @restart.service, first: @renewal.first, restart: @restart.first }
}

pub spec fn adds_none(situation: Situation, planned: [Payment], earlier: [Payment]) -> Bool {
  every gap: Gap {
    if is_short(gap, situation, planned) { is_short(gap, situation, earlier) }
  }
}

// The first short break between these planned payments that the earlier ones didn't have.
pub fn first_added(situation: Situation, planned: [Payment], earlier: [Payment]) -> Break? {
  claim if result is none { adds_none(situation, planned, earlier) }

  known = too_short(situation, earlier)
  too_short(situation, planned).first_where(found => not known.has(found))
}

pub fn too_short(situation: Situation, planned: [Payment]) -> List<Break> {
  claim every found in result { is_short(found.gap(), situation, planned) }
  claim every gap: Gap {
    if is_short(gap, situation, planned) {
      any found in result { found.gap() == gap }
    }
  }

  payments = situation.paid + situation.pinned + planned
  var breaks = List<Break>()
  for at, ended in payments {
    invariant every done in payments[..at] {
      every restart in planned {
        every gap: Gap {
          if lies_between(gap, done, restart, situation, payments) {
            any found in breaks { found.gap() == gap }
          }
        }
      }
    }

    breaks += planned.filter_map(restart => between(ended, restart, situation, payments))
  }

  breaks
}

fn between(ended: Payment, restart: Payment, situation: Situation, payments: [Payment]) -> Break? {
  claim if result is some(found) {
    lies_between(found.gap(), ended, restart, situation, payments)
  }

  claim every gap: Gap {
    if lies_between(gap, ended, restart, situation, payments) {
      result is some(found) and found.gap() == gap
    }
  }

  if restart.service != ended.service or restart.follows(ended) { return none }
  days_off = time.days_between(ended.renewal_date(), restart.first)
  if not (0 <= days_off < shortest_days and situation.renews_after(ended)) { return none }
  renewal = ended.renewal(situation.service(ended.service))
  others = Ledger(situation.budget, payments.filter(payment => payment != restart))
  if others.can_afford(renewal) { Break { renewal, restart } } else { none }
}
