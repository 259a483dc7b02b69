// Leaves out a month whose episodes can wait for the same service's next month, or for another
// service's planned or pinned one.
import time
import ./billing { Payment }
import ./breaks
import ./comparison { may_replace, total }
import ./goals { Goal }
import ./money { Amount }
import ./moving_up { move_up }
import ./packing_tasks { windows_of }
import ./plan { Plan }
import ./rebilling { rebilled, without }
import ./replanning { Sharing, replan }
import ./situation { Situation }

// Episodes don't wait for a month that starts longer than this after their own has ended.
const longest_gap_days = 31

// Whose month may be shared.
pub type Host = same_service | other_service

// Tries the months in order of date. This is none if they're all needed.
pub fn leave_out_each(situation: Situation, rushes: [Goal], plan: Plan, host: Host) -> Plan? {
  proved require situation.is_basis_of(plan)
  claim if result is some(new) { may_replace(situation, new, plan) }

  var cheaper: Plan? = none
  for month in plan.ledger.planned.sorted_by(month => month.first) {
    invariant if cheaper is some(new) { may_replace(situation, new, plan) }

    cheaper = leave_out(situation, rushes, cheaper else plan, month, host) else continue
  }

  cheaper
}

// The plan without this month, if it still has it and it's needless.
fn leave_out(
  situation: Situation,
  rushes: [Goal],
  plan: Plan,
  dropped: Payment,
  host: Host,
) -> Plan? {
  proved require situation.is_basis_of(plan)
  claim if result is some(new) { may_replace(situation, new, plan) }

  months = plan.ledger.planned.sorted_by(month => month.first)
  if dropped.price == 0 or not months.has(dropped) { return none }
  others = months.filter(month => month != dropped)
  for month in (situation.pinned + others).sorted_by(month => month.first) {
    if not may_share(month, dropped, others, host) or not has_episodes_of(month, dropped, plan) {
      continue
    }

    saving = saving_without(situation, months, dropped)
    for payments in ways_to_drop(situation, months, dropped) {
      shared = if others.find(month) is some(index) { payments[index] } else { month }
      sharing = Sharing { dropped, shared, saving }
      cheaper = replan(situation, rushes, plan, payments, sharing) else continue
      if host == :same_service { return cheaper }
      return move_up(situation, rushes, plan, cheaper, sharing) else cheaper
    }
  }

  none
}

fn may_share(month: Payment, dropped: Payment, others: [Payment], host: Host) -> Bool {
  is_hosts = match host {
    :same_service => others.first_where(
      next => next.service == dropped.service and next.first > dropped.first
    ) == month
    :other_service => month.service != dropped.service and month.first >= dropped.first
  }

  is_hosts and time.days_between(dropped.last, month.first) <= longest_gap_days
}

// This rules out most months before anything is drafted.
fn has_episodes_of(month: Payment, dropped: Payment, plan: Plan) -> Bool {
  for track in plan.tracks {
    for index, sitting in track.sittings {
      if dropped.covers(sitting.service, sitting.day)
          and windows_of(track.wish, index, [month], month.last, plan.ledger).is_empty() {
        return false
      }
    }
  }

  true
}

// The month's price, less what the service's later months would cost extra on their new days.
fn saving_without(situation: Situation, months: [Payment], dropped: Payment) -> Amount {
  (total(months) - total(without(situation, months, dropped))).clamp(0, dropped.price)
}

// The money that's freed may pay for a renewal that was put off for a few days. Unless something
// else takes that money, the service has to renew.
fn ways_to_drop(situation: Situation, months: [Payment], dropped: Payment) -> List<List<Payment>> {
  var kept = without(situation, months, dropped)
  var ways: List<List<Payment>> = [kept]
  while breaks.first_added(situation, kept, earlier: months) is some(short) {
    kept = rebilled(situation, kept, was: short.restart, now: short.renewal)
  }

  ways.push_unique(kept)
  ways
}
