// A draft that the planner has tried, and how it compares with another.
import ./billing { Payment }
import ./draft { Given }
import ./goals { Goal }
import ./losses
import ./plan { Plan }
import ./situation { Situation }

pub data Attempt {
  rushes: List<Goal>,
  months: List<Payment>,  // the payments that were fixed beforehand
  plan: Plan,
  kept: List<Size>,  // how many of each wish's episodes are planned, or only left until later
}

pub fn attempt(situation: Situation, rushes: [Goal], months: [Payment] = []) -> Attempt {
  claim result.is_for(situation)

  plan = draft.make_without_waste(situation, rushes, Given { payments: months })
  Attempt { rushes, months, kept: losses.episodes_kept(situation, plan), plan }
}

pub spec fn Attempt.is_for(self, situation: Situation) -> Bool {
  situation.is_basis_of(@plan) and @plan.wastes_nothing()
}

pub fn Attempt.finishes(self, wish: Size) -> Bool {
  @kept[wish] == @plan.tracks[wish].wish.episodes.size
}

pub fn Attempt.meets(self, goal: Goal) -> Bool { @kept[goal.wish] >= goal.episodes }

// Whether it meets the goal by the plan's end.
pub fn Attempt.plans(self, goal: Goal) -> Bool {
  @plan.tracks[goal.wish].sittings.size >= goal.episodes
}

// What an attempt is judged by. The episodes that it keeps always come first, since the others are
// lost for good.
pub type Measure =
  | kept_then_planned  // A tie goes to the one that does more by the plan's end.
  | kept               // A tie stands, since being done sooner isn't worth splitting shows up.

// Tallies are compared field by field, and each list is in order of importance. So no number of
// lesser wishes outweighs a greater one.
pub data Tally {
  favorites_saved: List<Bool> = [],
  favorite_episodes: List<Size> = [],
  others_saved: List<Bool> = [],
}

// The higher score is the better. `planned` is left empty by a measure that doesn't count it.
pub data Score { kept: Tally, planned: Tally }

pub Tally is Ordered
pub Score is Ordered

// With `through`, the goals of the wishes after that one don't count.
pub fn Attempt.score(self, leaving: [Goal], measure: Measure, through: Size? = none) -> Score {
  considered = if through is some(wish) { wish + 1 } else { @kept.size }
  planned = match measure {
    :kept => Tally {}
    :kept_then_planned => tally(
      @plan,
      @plan.tracks.map(track => track.sittings.size),
      leaving.filter(goal => goal.wish < considered),
    )
  }

  Score { kept: tally(@plan, @kept, @goals(leaving, considered)), planned }
}

// The goals of the first `considered` wishes. Each is to be finished, or failing that, seen through
// the last episode that's leaving.
pub fn Attempt.goals(self, leaving: [Goal], considered: Size) -> List<Goal> {
  var goals = leaving.filter(goal => goal.wish < considered)
  for wish, track in @plan.tracks[..considered] {
    goals.push(Goal { wish, episodes: track.wish.episodes.size })
  }

  goals.sorted_by(goal => goal.wish)
}

fn tally(plan: Plan, episodes: [Size], goals: [Goal]) -> Tally {
  var total = Tally {}
  for wish, track in plan.tracks {
    if track.wish.is_favorite { total.favorite_episodes.push(episodes[wish]) }
  }

  for goal in goals {
    is_favorite = plan.tracks[goal.wish].wish.is_favorite
    edit saved = if is_favorite { total.favorites_saved } else { total.others_saved }
    saved.push(episodes[goal.wish] >= goal.episodes)
  }

  total
}
