// Turns a plan's payments into what the household has to do about each subscription.
import time { Date }
import ./billing { Payment }
import ./ledger { Ledger }
import ./names { Name }
import ./situation { Situation }

// `day` is that of the charge, or for :cancel, the last one before the renewal.
pub data Decision { day: Date, service: Name, action: Action }
pub type Action = keep(Payment) | start(Payment) | restart(Payment) | cancel

// In order of date. Every renewal that would happen is pinned, kept or canceled.
pub fn decisions(situation: Situation, ledger: Ledger) -> List<Decision> {
  claim every i in 1..result.size { result[i - 1].day <= result[i].day }

  // They're told to make each planned payment, once and on its day.
  claim every payment in ledger.planned {
    any told in result { is_to_pay(told, payment) }
  }

  claim result.count(told => told.action != :cancel) == ledger.planned.size

  // They're told to cancel wherever a service would otherwise make a charge that isn't planned
  // or pinned.
  claim cancels_in_time(result, situation, ledger)

  // They're never told to cancel a service before a pinned renewal, or to pay for one of its days.
  claim every told in result {
    every due in ledger.pinned {
      if due.service == told.service {
        if told.action == :cancel { due.first <= told.day } else { due.last < told.day }
      }
    }
  }

  // They're told nothing else.
  claim every told in result { is_called_for(told, situation, ledger) }

  stops = cancellations(situation, ledger)
  charges = ledger.planned.map(payment => decide_on(payment, situation, ledger))
  prove stops.count(told => told.action != :cancel) == 0
  prove every told in charges { told.action != :cancel }
  all = stops + charges
  prove every told in all { is_called_for(told, situation, ledger) }
  all.sorted_by(decision => decision.day)
}

fn cancellations(situation: Situation, ledger: Ledger) -> List<Decision> {
  claim cancels_in_time(result, situation, ledger)
  claim every told in result {
    told.action == :cancel and is_called_for(told, situation, ledger)
  }

  var decided = List<Decision>()
  for ended in ledger.paid + ledger.pinned + ledger.planned {
    if situation.renews_after(ended)
        and not ledger.has_pinned_after(ended.service, ended.last)
        and not ledger.planned.any(next => next.follows(ended)) {
      decided.push(Decision { day: ended.last, service: ended.service, action: :cancel })
    }
  }

  decided
}

fn decide_on(payment: Payment, situation: Situation, ledger: Ledger) -> Decision {
  claim is_to_pay(result, payment)
  claim if ledger.planned.has(payment) { is_called_for(result, situation, ledger) }

  payments = ledger.paid + ledger.pinned + ledger.planned
  action: Action = if payments.any(
    earlier => payment.follows(earlier) and situation.renews_after(earlier)
  ) {
    :keep(payment)
  } else if payments.any(other => other.service == payment.service and other.last < payment.first) {
    :restart(payment)
  } else {
    :start(payment)
  }

  Decision { day: payment.first, service: payment.service, action }
}

spec fn cancels_in_time(decided: [Decision], situation: Situation, ledger: Ledger) -> Bool {
  every ended in ledger.paid + ledger.pinned + ledger.planned {
    if would_renew_unwanted(ended, situation, ledger) {
      any told in decided { is_to_cancel(told, ended) }
    }
  }
}

// A payment is a planned one, and is called "keep" just if it will come by itself.
spec fn is_called_for(told: Decision, situation: Situation, ledger: Ledger) -> Bool {
  payments = ledger.paid + ledger.pinned + ledger.planned
  match told.action {
    :cancel => any ended in payments {
      would_renew_unwanted(ended, situation, ledger) and is_to_cancel(told, ended)
    }
    :keep(due) | :start(due) | :restart(due) => ledger.planned.has(due)
      and is_to_pay(told, due)
      and (told.action is :keep(_)) == any earlier in payments {
        due.is_renewal_of(earlier) and situation.renews_after(earlier)
      }
  }
}

spec fn would_renew_unwanted(ended: Payment, situation: Situation, ledger: Ledger) -> Bool {
  situation.renews_after(ended)
    and not (any due in ledger.pinned { due.service == ended.service and ended.last < due.first })
    and not any next in ledger.planned { next.is_renewal_of(ended) }
}

spec fn is_to_pay(told: Decision, payment: Payment) -> Bool {
  told.day == payment.first and told.service == payment.service and match told.action {
    :keep(named) | :start(named) | :restart(named) => named == payment
    :cancel => false
  }
}

spec fn is_to_cancel(told: Decision, ended: Payment) -> Bool {
  told.action == :cancel and told.day == ended.last and told.service == ended.service
}
