// The planner's second search, which gives each show that still loses episodes another try. The
// shows take turns, and each is only rushed as far as its next deadline. A plan is only changed for
// one that loses less.
import time { Date }
import ./attempts { Attempt, attempt }
import ./billing { Payment }
import ./deadlines { Access }
import ./goals { Goal }
import ./losses { SpareTime }
import ./plan { Plan }
import ./situation { Situation }

// For each wish, the deadlines of its episodes.
type Due { by_wish: List<List<Date>> }

fn Due.new(situation: Situation, plan: Plan) -> Due {
  access = Access(situation, plan.ledger, situation.today)
  Due { by_wish: situation.wishes.map(wish => access.deadlines(wish, 0)) }
}

// Splits a goal into smaller ones, with one for each deadline on the way.
fn Due.stages(self, goal: Goal) -> List<Goal> {
  deadlines.stage_ends(@by_wish[goal.wish].first_items(goal.episodes))
    .map(episodes => Goal { wish: goal.wish, episodes })
}

fn Due.deadline(self, stage: Goal) -> Date { @by_wish[stage.wish][stage.episodes - 1] }

pub fn rescue_shows(situation: Situation, leaving: [Goal], take best: Attempt) -> Attempt {
  proved require best.is_for(situation)
  claim result.is_for(situation)

  due = Due(situation, best.plan)
  for wish in 0..situation.wishes.size {
    // A show that's leaving may only need to go between the stages of the others.
    if leaving.first_where(goal => goal.wish == wish) is some(goal) {
      best = rescue(situation, leaving, best, goal, due, copy best.months)
    }

    // Any show may have been crowded out by lesser ones that are leaving. It's tried with the
    // deadlines that it has without them, and then with the very payments that finished it too.
    alone = finished_alone(situation, leaving, best, wish) else continue
    whole = Goal { wish, episodes: alone.kept[wish] }
    due_alone = Due(situation, alone.plan)
    best = rescue(situation, leaving, best, whole, due_alone, copy best.months)
    best = rescue(situation, leaving, best, whole, due_alone, months_used(alone.plan, wish))
  }

  best
}

// Tries to meet one goal. It first holds all the episodes that the other shows have, and then just
// those that they're owed.
fn rescue(
  situation: Situation,
  leaving: [Goal],
  take best: Attempt,
  goal: Goal,
  due: Due,
  months: [Payment],
) -> Attempt {
  proved require best.is_for(situation)
  claim result.is_for(situation)

  for held in [copy best.kept, owed(best, leaving, goal.wish)] {
    if best.meets(goal) { break }
    rushes = by_deadline(situation, due, best.kept, held, goal) else continue
    other = attempt(situation, rushes, months)
    if other.score(leaving, :kept) > best.score(leaving, :kept) { best = other }
  }

  best
}

// For each wish, how many episodes this one may not take from it: those of a more important one's
// goals, and all of a favorite's unless this is a favorite too.
fn owed(best: Attempt, leaving: [Goal], taker: Size) -> List<Size> {
  is_favorite = best.plan.tracks[taker].wish.is_favorite
  var counts = List.filled_by(best.kept.size, wish => {
    if best.plan.tracks[wish].wish.is_favorite and not is_favorite { best.kept[wish] } else { 0 }
  })

  for goal in best.goals(leaving, considered: taker) {
    if best.meets(goal) { counts[goal.wish] = max(counts[goal.wish], goal.episodes) }
  }

  counts
}

// Rushes the goal and the episodes that are held, earliest deadline first, and then the others that
// were kept. This is none if the hours are too few, though part of a goal will do if all are held.
fn by_deadline(
  situation: Situation,
  due: Due,
  kept: [Size],
  held: [Size],
  goal: Goal,
) -> List<Goal>? {
  var hours = SpareTime(situation.today, situation.weekly_minutes)
  var first = List<Goal>(), rest = List<Goal>()
  for wish, wanted in situation.wishes {
    if wish == goal.wish { continue }
    hours.reserve(wanted.episodes, due.by_wish[wish].first_items(held[wish]))
    first += due.stages(Goal { wish, episodes: held[wish] })
    rest += due.stages(Goal { wish, episodes: kept[wish] })
      .filter(stage => stage.episodes > held[wish])
  }

  room = hours.room_for(situation.wishes[goal.wish].episodes, due.by_wish[goal.wish])
  if room < goal.episodes and held != kept { return none }
  added = due.stages(goal).filter(stage => stage.episodes <= room)
  if not added.any(stage => stage.episodes > kept[goal.wish]) { return none }
  (first + added).sorted_by(stage => (due.deadline(stage), stage.wish))
    + rest.sorted_by(stage => due.deadline(stage))
}

// A draft without the lesser shows that are leaving, if that finishes this wish and `best` doesn't.
fn finished_alone(situation: Situation, leaving: [Goal], best: Attempt, wish: Size) -> Attempt? {
  lesser = leaving.filter(goal => goal.wish > wish)
  if best.finishes(wish) or lesser.is_empty() { return none }

  var smaller = copy situation
  for goal in reverse lesser { _ = smaller.wishes.remove(goal.wish) }
  alone = attempt(smaller, best.rushes.filter(rush => rush.wish <= wish), best.months)
  if alone.finishes(wish) { alone } else { none }
}

// The planned payments that this wish or a more important one uses.
fn months_used(plan: Plan, wish: Size) -> List<Payment> {
  sittings = plan.tracks[..wish + 1].flat_map(track => track.sittings)
  plan.ledger.planned.filter(month => sittings.any(each => month.covers(each.service, each.day)))
}
