// What the planner tries to save of the shows that are leaving.
import time { Date }
import ./plan { Wish }
import ./situation { Situation }

// A wish's first so many episodes. Drafts are judged by the goals that they meet. To rush a goal is
// to plan it as early as it can be, ahead of everything else.
pub data Goal { wish: Size, episodes: Size }

// For each wish with episodes that leave during the plan, the goal that reaches the last of them.
pub fn leaving(situation: Situation) -> List<Goal> {
  var found = List<Goal>()
  for wish, wanted in situation.wishes {
    (index, _) = last_days(situation, wanted).last() else continue
    found.push(Goal { wish, episodes: index + 1 })
  }

  found
}

// The first day of the plan after which one of the wish's episodes leaves a service.
pub fn first_departure(situation: Situation, wish: Wish) -> Date? {
  last_days(situation, wish).map(((_, day)) => day).min()
}

// Each time that an episode leaves a service during the plan: its position, and its last day there.
// One that leaves while its show is put off can't be saved, so it doesn't count.
fn last_days(situation: Situation, wish: Wish) -> List<(Size, Date)> {
  (first, last) = (wish.first_day_from(situation.today), situation.last_day())
  var found = List<(Size, Date)>()
  for index, episode in wish.episodes {
    for offer in episode.offers {
      if offer.last is some(day) and first <= day <= last { found.push((index, day)) }
    }
  }

  found
}
