// Turns a plan's payments into what the household has to do about each subscription.
import time { Date }
import ./billing { Payment }
import ./ledger { Ledger }
import ./names { Name }
import ./situation { Situation }

// `day` is that of the charge, or for :cancel, the last one before the renewal.
pub data Decision { day: Date, service: Name, action: Action }
pub type Action = keep(Payment) | start(Payment) | restart(Payment) | cancel

// In order of date. Every renewal that would happen is either kept or canceled.
pub fn decisions(situation: Situation, ledger: Ledger) -> List<Decision> {
  payments = ledger.paid + ledger.planned
  renewing = payments.filter(payment => situation.renews_after(payment))
  var decided = List<Decision>()
  for payment in renewing {
    if not ledger.planned.any(next => next.follows(payment)) {
      decided.push(Decision { day: payment.last, service: payment.service, action: :cancel })
    }
  }

  for payment in ledger.planned {
    action: Action = if renewing.any(earlier => payment.follows(earlier)) {
      :keep(payment)
    } else if payments.any(
      other => other.service == payment.service and other.last < payment.first
    ) {
      :restart(payment)
    } else {
      :start(payment)
    }

    decided.push(Decision { day: payment.first, service: payment.service, action })
  }

  decided.sorted_by(decision => decision.day)
}
