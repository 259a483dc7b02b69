// Makes the chosen draft cheaper and simpler, by sharing months and closing short breaks.
import ./breaks
import ./comparison { is_no_worse, may_replace }
import ./goals { Goal }
import ./plan { Plan }
import ./rebilling { rebilled }
import ./sharing
import ./situation { Situation }

pub fn apply(situation: Situation, rushes: [Goal], take plan: Plan) -> Plan {
  proved require situation.is_basis_of(plan)
  claim situation.is_basis_of(result) and is_no_worse(situation, result, than: old plan)
  claim if (old plan).wastes_nothing() { result.wastes_nothing() }

  // Leaving out one month can make another needless, so go on until nothing changes. Closing a
  // break comes second, since it can move a month too far from the one it might share. So can
  // sharing another service's, which comes last so that it only ever adds to the savings.
  loop {
    invariant situation.is_basis_of(plan) and is_no_worse(situation, plan, than: old plan)

    plan = sharing.leave_out_each(situation, rushes, plan, :same_service)
      else close_a_break(situation, plan)
      else sharing.leave_out_each(situation, rushes, plan, :other_service)
      else return plan
  }
}

// A draft fixes some months before the ones that lead up to them, so they may not quite meet. This
// renews in place of one short break, if every episode can stay on its day at no more cost.
fn close_a_break(situation: Situation, plan: Plan) -> Plan? {
  proved require situation.is_basis_of(plan)
  claim if result is some(new) { may_replace(situation, new, plan) }

  months = (copy plan.ledger.planned).sorted_by(month => month.first)
  for short in breaks.too_short(situation, months) {
    renewed = rebilled(situation, months, was: short.restart, now: short.renewal)
    closed = rebilling.paid_by(situation, plan, renewed) else continue
    if comparison.has_payments_as_good(situation, plan, closed) { return closed }
  }

  none
}
