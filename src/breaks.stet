// Finds where a service would be canceled for so short a time that it should renew instead.
import time
import ./billing { Payment }
import ./ledger { Ledger }
import ./situation { Situation }

// Canceling and restarting isn't worth the trouble for a shorter break than this.
pub const shortest_days = 7

// `renewal` is canceled, though the budget has room for it in place of `restart`.
pub data Break { renewal: Payment, restart: Payment }

// The first short break between these planned payments that the earlier ones didn't have.
pub fn first_added(situation: Situation, planned: [Payment], earlier: [Payment]) -> Break? {
  known = too_short(situation, earlier)
  too_short(situation, planned).first_where(found => not known.has(found))
}

fn too_short(situation: Situation, planned: [Payment]) -> List<Break> {
  payments = situation.paid + planned
  payments.filter(ended => situation.renews_after(ended)).filter_map(ended => {
    restart = try planned.first_where(
      due => due.service == ended.service
        and 0 < time.days_between(ended.renewal_date(), due.first) < shortest_days
    )
    renewal = ended.renewal(situation.service(ended.service))
    others = Ledger(situation.budget, payments.filter(payment => payment != restart))
    if others.can_afford(renewal) { Break { renewal, restart } } else { none }
  })
}
