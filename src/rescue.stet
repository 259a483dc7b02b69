// Gives each show that still loses episodes another try. The shows take turns, and each is only
// rushed as far as its next deadline. A plan is only changed for one that loses less.
import time { Date }
import ./attempts { Attempt, Goal, attempt }
import ./billing { Payment }
import ./deadlines { Access }
import ./draft { Rush }
import ./losses { SpareTime }
import ./plan { Plan }
import ./situation { Situation }

// For each wish, the deadlines of its episodes.
type Due = List<List<Date>>

pub fn rescue_shows(situation: Situation, leaving: [Rush], take best: Attempt) -> Attempt {
  proved require best.is_for(situation)
  claim result.is_for(situation)

  if leaving.is_empty() { return best }
  (before, due) = (best.outcome(leaving), deadlines_in(situation, best.plan))
  for wish in 0..situation.wishes.size {
    if leaving.first_where(rush => rush.wish == wish) is some(rush) {
      goal = Goal { wish, episodes: rush.episodes }
      best = rescue(situation, leaving, best, goal, due, copy best.months)
    }

    // A show that was crowded out may need the very payments that finished it.
    alone = finished_alone(situation, leaving, best, wish) else continue
    whole = Goal { wish, episodes: alone.kept[wish] }
    due_alone = deadlines_in(situation, alone.plan)
    best = rescue(situation, leaving, best, whole, due_alone, copy best.months)
    best = rescue(situation, leaving, best, whole, due_alone, months_used(alone.plan, wish))
  }

  if best.outcome(leaving) > before { trim(situation, leaving, best) } else { best }
}

fn deadlines_in(situation: Situation, plan: Plan) -> Due {
  access = Access(situation, plan.ledger, situation.today)
  situation.wishes.map(wish => access.deadlines(wish, 0))
}

// It first tries to keep all that the other shows have, and then just what they're owed.
fn rescue(
  situation: Situation,
  leaving: [Rush],
  take best: Attempt,
  goal: Goal,
  due: Due,
  months: [Payment],
) -> Attempt {
  proved require best.is_for(situation)
  claim result.is_for(situation)

  for held in [copy best.kept, owed(best, leaving, goal.wish)] {
    if best.meets(goal) { break }
    rushes = by_deadline(situation, due, best.kept, held, goal) else continue
    other = attempt(situation, rushes, months)
    if other.outcome(leaving) > best.outcome(leaving) { best = other }
  }

  best
}

// For each wish, how many episodes this one may not take from it: those of a more important one's
// goals, and all of a favorite's unless this is a favorite too.
fn owed(best: Attempt, leaving: [Rush], taker: Size) -> List<Size> {
  is_favorite = best.plan.tracks[taker].wish.is_favorite
  var counts = List.filled_by(best.kept.size, wish => {
    if best.plan.tracks[wish].wish.is_favorite and not is_favorite { best.kept[wish] } else { 0 }
  })

  for goal in best.goals(leaving, considered: taker) {
    if best.meets(goal) { counts[goal.wish] = max(counts[goal.wish], goal.episodes) }
  }

  counts
}

// Rushes the goal and the episodes that are held, earliest deadline first, and then the others that
// were kept. This is none if the hours are too few, though part of a goal will do if all are held.
fn by_deadline(
  situation: Situation,
  due: Due,
  kept: [Size],
  held: [Size],
  goal: Goal,
) -> List<Rush>? {
  var hours = SpareTime(situation.today, situation.weekly_minutes)
  var first = List<Rush>(), rest = List<Rush>()
  for wish, wanted in situation.wishes {
    if wish == goal.wish { continue }
    hours.reserve(wanted.episodes, due[wish].first_items(held[wish]))
    first += rushes_for(due, wish, held[wish])
    rest += rushes_for(due, wish, kept[wish]).filter(rush => rush.episodes > held[wish])
  }

  room = hours.room_for(situation.wishes[goal.wish].episodes, due[goal.wish])
  if room < goal.episodes and held != kept { return none }
  added = rushes_for(due, goal.wish, goal.episodes).filter(rush => rush.episodes <= room)
  if not added.any(rush => rush.episodes > kept[goal.wish]) { return none }
  (first + added).sorted_by(rush => (rush.deadline, rush.wish))
    + rest.sorted_by(rush => rush.deadline)
}

fn rushes_for(due: Due, wish: Size, episodes: Size) -> List<Rush> {
  deadlines.stages(due[wish].first_items(episodes))
    .map(stage => Rush { wish, episodes: stage.episodes, deadline: stage.deadline })
}

// A draft without the lesser shows that are leaving, if that finishes this wish and `best` doesn't.
fn finished_alone(situation: Situation, leaving: [Rush], best: Attempt, wish: Size) -> Attempt? {
  lesser = leaving.filter(rush => rush.wish > wish)
  if best.finishes(wish) or lesser.is_empty() { return none }

  var smaller = copy situation
  for rush in reverse lesser { _ = smaller.wishes.remove(rush.wish) }
  alone = attempt(smaller, best.rushes.filter(rush => rush.wish <= wish), best.months)
  if alone.finishes(wish) { alone } else { none }
}

// The planned payments that this wish or a more important one uses.
fn months_used(plan: Plan, wish: Size) -> List<Payment> {
  sittings = plan.tracks[..wish + 1].flat_map(track => track.sittings)
  plan.ledger.planned.filter(month => sittings.any(each => month.covers(each.service, each.day)))
}

// A rush pays no heed to how well a month is used, so this keeps as few of each show's as it can.
fn trim(situation: Situation, leaving: [Rush], take best: Attempt) -> Attempt {
  proved require best.is_for(situation)
  claim result.is_for(situation)

  for wish in reverse 0..situation.wishes.size {
    // Most shows need none, so that's tried before the search by halves.
    own = best.rushes.filter(rush => rush.wish == wish)
    var fewest = 0, enough = own.size, count = 0
    while fewest < enough {
      rushes = best.rushes.filter(rush => rush.wish != wish or rush.episodes < own[count].episodes)
      other = attempt(situation, rushes, best.months)
      if other.outcome(leaving) >= best.outcome(leaving) {
        (best, enough) = (other, count)
      } else {
        fewest = count + 1
      }

      count = (fewest + enough) / 2
    }
  }

  best
}
