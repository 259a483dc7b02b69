// The `plan` command, from what's remembered to the printed page.
import time { Date }
import ./household { Household }
import ./layout
import ./plan { Wish }
import ./planner
import ./progress { Progress }
import ./refusal { Refusal }
import ./report
import ./situation { Situation }

pub fn lines(home: Household, today: Date, months: Int) -> List<Text> {
  listed_on = home.listed_on
    else fail Refusal { message: "supply a list first: rotate update FILE" }
  situation = situation_of(home, today)
  top: List<Text> = [
    "Plan for {layout.with_weekday(today)}, from the list of {listed_on}",
    "Viewing: {home.pace_on(today)}",
  ]
  top + report.lines(situation, planner.make_plan(situation), months)
}

pub fn situation_of(home: Household, today: Date) -> Situation {
  claim fails == (home.budget is none)
  claim if succeeds { home.budget == result.budget }

  // No favorite is left out of the plan.
  claim if succeeds {
    every show in home.shows {
      if show.interest == :favorite {
        any wish in result.wishes {
          wish.title == show.title and wish.is_favorite and wish.place == show.place
        }
      }
    }
  }

  budget = home.budget else fail Refusal { message: "set a budget first: rotate budget AMOUNT" }
  wanted = home.shows_by_importance().filter(show => show.interest != :unplanned)
  Situation {
    today,
    budget,
    weekly_minutes: home.pace_on(today).weekly_minutes,
    services: home.listing.services,
    paid: home.subscriptions.flat_map(subscription => subscription.recent_payments(today)),
    renewing: home.subscriptions.filter(each => each.is_renewing).map(each => each.service),
    wishes: wanted.map(show => Frozen.of(wish_for(home, show))),
  }
}

fn wish_for(home: Household, show: Progress) -> Wish {
  Wish {
    title: show.title,
    is_favorite: show.interest == :favorite,
    place: show.place,
    episodes: show.unseen(home.listing.episodes_of(show.title)),
  }
}
