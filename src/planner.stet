// Chooses among drafts, to finish shows before they leave. This is a search by rule of thumb, so it
// may miss the best plan.
import time { Date }
import ./attempts { Attempt, attempt }
import ./deadlines { for_good }
import ./goals { Goal }
import ./plan { Plan }
import ./rescue
import ./sharing
import ./situation { Situation }

pub fn make_plan(situation: Situation) -> Plan {
  claim situation.is_basis_of(result)

  // No month is paid for that won't be used.
  claim result.wastes_nothing()

  // Sharing months never costs an episode or raises the total, nor adds a payment, warning or
  // break.
  claim sharing.is_no_worse(situation, result, than: best_attempt(situation).plan)

  best = best_attempt(situation)
  sharing.share_months(situation, best.rushes, best.plan)
}

fn best_attempt(situation: Situation) -> Attempt {
  claim result.is_for(situation)

  leaving = goals.leaving(situation)
  first_departures =
    situation.wishes.map(wish => goals.first_departure(situation, wish) else for_good)
  var best = attempt(situation, [])

  // Rush each show that's leaving, most important first. One that's safe for now is rushed too, so
  // that a less important one can't take its time or money.
  for rush in leaving {
    considered = rush.wish + 1
    for rushes in orders_to_try(best.rushes, rush, first_departures) {
      other = attempt(situation, rushes)
      (now, before) = (other.score(leaving, considered), best.score(leaving, considered))
      protects = is_saved(other.plan, rush) and not best.rushes.has(rush)
      if now > before or (now == before and protects) { best = other }
    }
  }

  // A rush pays no heed to how well a month is used, so drop those that turn out not to be needed.
  everything = situation.wishes.size
  for rush in reverse leaving {
    if not best.rushes.has(rush) { continue }
    other = attempt(situation, best.rushes.filter(kept => kept != rush))
    if other.score(leaving, everything) >= best.score(leaving, everything) { best = other }
  }

  rescue.rescue_shows(situation, leaving, best)
}

// Earliest deadline first is usually best, but it can spend the time on a show that's lost anyway.
fn orders_to_try(rushes: [Goal], added: Goal, first_departures: [Date]) -> List<List<Goal>> {
  at_end = rushes + [added]
  var orders: List<List<Goal>> = [at_end.sorted_by(rush => first_departures[rush.wish])]
  orders.push_unique(at_end)
  orders.push_unique([added] + rushes)
  orders
}

fn is_saved(plan: Plan, rush: Goal) -> Bool {
  plan.tracks[rush.wish].sittings.size >= rush.episodes
}
