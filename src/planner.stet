// Chooses among drafts, to finish shows before they leave. This is a search by rule of thumb, so it
// may miss the best plan.
import time { Date }
import ./attempts { Attempt, Measure, attempt }
import ./comparison
import ./deadlines { for_good }
import ./goals { Goal }
import ./plan { Plan }
import ./rescue
import ./savings
import ./situation { Situation }

pub fn make_plan(situation: Situation) -> Plan {
  claim situation.is_basis_of(result)

  // No month is paid for that won't be used.
  claim result.wastes_nothing()

  // Sharing months never costs an episode or raises the total, nor adds a payment, warning or
  // break.
  claim comparison.is_no_worse(situation, result, than: best_attempt(situation).plan)

  best = best_attempt(situation)
  savings.apply(situation, best.rushes, best.plan)
}

// Two searches share the work. The first keeps each show in one piece, which is how people like to
// watch, and is usually enough. The second splits shows up, so it only changes a plan to lose less.
fn best_attempt(situation: Situation) -> Attempt {
  claim result.is_for(situation)

  // With nothing leaving, there's no reason to depart from the usual order.
  leaving = goals.leaving(situation)
  if leaving.is_empty() { return attempt(situation, []) }

  rushed = rush_whole_shows(situation, leaving)
  whole = drop_needless_rushes(situation, leaving, rushed, :kept_then_planned)

  before = whole.score(leaving, :kept)
  rescued = rescue.rescue_shows(situation, leaving, whole)
  if rescued.score(leaving, :kept) == before { return rescued }
  drop_needless_rushes(situation, leaving, rescued, :kept)
}

// Tries one rush for each show that's leaving, most important first. The lesser shows' goals don't
// count yet, so that they have no say in how a greater one is saved.
fn rush_whole_shows(situation: Situation, leaving: [Goal]) -> Attempt {
  claim result.is_for(situation)

  first_departures =
    situation.wishes.map(wish => goals.first_departure(situation, wish) else for_good)
  var best = attempt(situation, [])
  for goal in leaving {
    for rushes in orders_to_try(best.rushes, goal, first_departures) {
      other = attempt(situation, rushes)
      now = other.score(leaving, :kept_then_planned, through: goal.wish)
      before = best.score(leaving, :kept_then_planned, through: goal.wish)

      // One that's safe for now is rushed too, so that a lesser one can't take its time or money.
      protects = other.plans(goal) and not best.rushes.has(goal)
      if now > before or (now == before and protects) { best = other }
    }
  }

  best
}

// Earliest departure first is usually best, but it can spend the time on a show that's lost anyway.
fn orders_to_try(rushes: [Goal], added: Goal, first_departures: [Date]) -> List<List<Goal>> {
  at_end = rushes + [added]
  var orders: List<List<Goal>> = [at_end.sorted_by(rush => first_departures[rush.wish])]
  orders.push_unique(at_end)
  orders.push_unique([added] + rushes)
  orders
}

// A rush pays no heed to how well a month is used, and both searches add more than they need. This
// keeps as few of each show's as it can without lowering the score, least important show first.
fn drop_needless_rushes(
  situation: Situation,
  leaving: [Goal],
  take best: Attempt,
  measure: Measure,
) -> Attempt {
  proved require best.is_for(situation)
  claim result.is_for(situation)

  for wish in reverse 0..situation.wishes.size {
    // Most shows need none, so that's tried before the search by halves.
    own = best.rushes.filter(rush => rush.wish == wish)
    var fewest = 0, enough = own.size, count = 0
    while fewest < enough {
      rushes = best.rushes.filter(rush => rush.wish != wish or rush.episodes < own[count].episodes)
      other = attempt(situation, rushes, best.months)
      if other.score(leaving, measure) >= best.score(leaving, measure) {
        (best, enough) = (other, count)
      } else {
        fewest = count + 1
      }

      count = (fewest + enough) / 2
    }
  }

  best
}
