// Starts a service sooner, once another's month has been left out in favor of its own.
import time { Date }
import ./comparison { may_replace }
import ./goals { Goal }
import ./plan { Plan }
import ./rebilling { rebilled }
import ./replanning { Sharing, draft_around, replan, services_that_stay }
import ./situation { Situation }

// Moves the shared month's service up into the time and money that were freed, if that gives up
// nothing. `plan` is `before` without the dropped month.
pub fn move_up(
  situation: Situation,
  rushes: [Goal],
  before: Plan,
  plan: Plan,
  sharing: Sharing,
) -> Plan? {
  proved require situation.is_basis_of(before) and situation.is_basis_of(plan)
  claim if result is some(new) { may_replace(situation, new, plan) }

  (dropped, shared) = (sharing.dropped, sharing.shared)
  staying = services_that_stay(plan) + [dropped.service]
  if staying.has(shared.service) { return none }

  months = plan.ledger.planned.sorted_by(month => month.first)
  services = situation.services.map(service => service.name)
  unused = services.filter(name => not months.any(month => month.service == name))
  usual = draft_around(situation, rushes, months, staying + unused)
  if starts(usual, shared.service) < starts(plan, shared.service)
      and comparison.is_as_good(situation, plan, usual) {
    return usual
  }

  // That draft may fail for another month's sake, as by paying again for one that was shared away.
  // So move just this month and its renewals, to the day when a draft would start it.
  alone = draft_around(situation, rushes, months, services.filter(name => name != shared.service))
  sooner = try alone.ledger.planned
    .filter(month => month.service == shared.service and not months.has(month))
    .filter(month => dropped.first <= month.first < shared.first)
    .min_by(month => month.first)
  payments = rebilled(situation, months, was: shared, now: sooner)
  moved = try replan(situation, rushes, before, payments, Sharing { ..sharing, shared: sooner })
  if comparison.is_as_good(situation, plan, moved) { moved } else { none }
}

fn starts(plan: Plan, service: Str) -> List<Date> {
  plan.ledger.planned.filter(month => month.service == service).map(month => month.first).sorted()
}
