// Moves planned payments, and keeps their renewals on the days when the service would charge.
import ./billing { Payment }
import ./ledger { Ledger }
import ./plan { Plan }
import ./situation { Situation }

// The same episodes on the same days, under those of these months that they use.
pub fn paid_by(situation: Situation, plan: Plan, take months: List<Payment>) -> Plan? {
  proved require situation.is_basis_of(plan)
  claim if result is some(new) {
    new.tracks == plan.tracks
      and new.ledger.budget == situation.budget
      and new.ledger.paid == situation.paid
      and new.ledger.pinned == situation.pinned
      and new.wastes_nothing()
  }

  while months.first_where(month => not plan.is_using(month)) is some(unused) {
    months = without(situation, months, unused)
  }

  var ledger = Ledger(situation.budget, situation.paid, situation.pinned)
  for month in months {
    if not ledger.can_add(month) { return none }
    ledger.add(month)
  }

  plan.with_ledger(ledger)
}

// The other months, as they'd be billed if this one weren't paid for. A renewal on February 28 may
// stand for the 31st, but a restart on that day ends on March 27, so its renewals come sooner.
pub fn without(situation: Situation, months: [Payment], dropped: Payment) -> List<Payment> {
  kept = months.filter(month => month != dropped)
  next = kept.first_where(month => month.follows(dropped)) else return kept
  restart = billing.first_payment(situation.service(next.service), next.first)
  rebilled(situation, kept, was: next, now: restart)
}

// Replaces a payment, and moves its renewals to match. Each service's months are in order of date.
pub fn rebilled(
  situation: Situation,
  months: [Payment],
  was: Payment,
  now: Payment,
) -> List<Payment> {
  var moved = copy months, replaced = was, replacement = now
  for edit month in moved {
    if month != was and not month.follows(replaced) { continue }
    replaced = replace(edit month, replacement)
    replacement = month.renewal(situation.service(month.service))
  }

  moved
}
