// Races shows against their deadlines, in households that are simple enough to judge by counting
// days. Every episode is out already, and takes just one day's hours.
import random
import time
import ./dates { months_after }
import ./departures
import ./helpers { in_days, payment }
import ./plan { Plan }
import ./planner { make_plan }
import ./scenes { scene }
import ./situation { Situation }

// A season that leaves can be watched on the first `days` days, counting today.
type Season { episodes: Int, days: Int? }
type Show = List<Season>

// Flix may be paid for already, and may cost more than the budget from the day `rise` on.
fn race(shows: [Show], favorites: Int, is_paid: Bool, rise: Int? = none) -> Situation {
  var list = "service Flix, 10\n"
  if rise is some(day) { list += "price 20 from {in_days(day - 1)}\n" }
  for title, show in shows {
    list += "show {title}\n"
    for index, season in show {
      ending = if season.days is some(last) { " until {in_days(last - 1)}" } else { "" }
      list += "S{index + 1}E1-{season.episodes} 60m from 2026-01-01{ending}\n"
    }
  }

  scene(list, 15.00, favorites, if is_paid { [payment("Flix", 10.00, "2027-01-10")] } else { [] })
}

fn is_finished(plan: Plan, wish: Size) -> Bool {
  plan.tracks[wish].sittings.size == plan.tracks[wish].wish.episodes.size
}

// How many days are in the months that start before this day.
fn days_paid_before(day: Int) -> Int {
  var renewal = in_days(0)
  while renewal < in_days(day - 1) { renewal = months_after(renewal, 1) }
  time.days_between(in_days(0), renewal)
}

test "a wish goes ahead of a long favorite just if that loses no episode by it" (seed: u64) {
  var rng = random.new(seed)
  (long, short) = (340 + rng.below(120), 1 + rng.below(30))
  limit = long - 10 + rng.below(70)
  (leaves, rise): (Int?, Int?) = each((none, none), (limit, none), (none, limit))
  shows: List<Show> = [
    [Season { episodes: long, days: leaves }],
    [Season { episodes: short, days: 32 + short + rng.below(60) }],
  ]
  days = leaves else rise.map(day => days_paid_before(day))
  plan = make_plan(race(shows, favorites: 1, is_paid: rng.below(2) == 0, rise: rise))
  expect is_finished(plan, 1) == (long + short <= (days else long + short))
}

// Up to four shows, which could all be watched within the plan. Later seasons mostly leave later.
fn short_shows(edit rng: random.Rng) -> List<Show> {
  List.filled_by(2 + rng.below(3), _ => List.filled_by(1 + rng.below(3), season => {
    episodes = 1 + rng.below(25)
    days = episodes + rng.below([50, 200, 350][season])
    Season { episodes, days: if rng.below(5) == 0 { none } else { days } }
  }))
}

// Whether each day has had time for all that leaves by then, and all that leads up to it.
fn all_fit(shows: [Show]) -> Bool {
  for day in 1..=380 {
    needed = shows.sum(show => {
      last = show.find_last_where(season => season.days is some(days) and days <= day) else return 0
      show[..=last].sum(season => season.episodes)
    })

    if needed > day { return false }
  }

  true
}

test "a show is finished just if there's time beside the more important ones that are" (seed: u64) {
  var rng = random.new(seed), finished = List<Show>()
  shows = short_shows(edit rng)

  // A favorite that can't be finished gives nothing up for a plain wish, so those aren't mixed.
  favorites = if all_fit(shows) { rng.below(5) } else { rng.below(2) * 4 }
  plan = make_plan(race(shows, favorites, is_paid: rng.below(2) == 0))
  for wish, show in shows {
    fits = all_fit(finished + [show])
    expect is_finished(plan, wish) == fits
    expect departures.too_soon(plan.tracks[wish], in_days(0)).is_empty() == fits
    if fits { finished.push(show) }
  }
}

test "a show that's finished without the lesser ones is finished with them" (seed: u64) {
  var rng = random.new(seed)
  shows = short_shows(edit rng)
  (favorites, is_paid, rise) = (rng.below(5), rng.below(2) == 0, 2 + rng.below(120))
  plan = make_plan(race(shows, favorites, is_paid, rise))
  for wish in 0..shows.size {
    alone = make_plan(race(shows[..=wish], favorites, is_paid, rise))
    if is_finished(alone, wish) { expect is_finished(plan, wish) }
  }
}
