// The `plan` command, from what's remembered to the printed page.
import time { Date }
import ./billing { Payment }
import ./household { Household }
import ./layout
import ./ledger
import ./listing { Listing }
import ./names { Name }
import ./plan { Plan, Wish }
import ./planner
import ./progress { Progress }
import ./refusal { Refusal }
import ./report
import ./situation { Situation }
import ./subscription { Subscription }

pub fn lines(home: Household, today: Date, months: Int) -> List<Text> {
  proved require home.is_caught_up(today)
  claim fails == (home.listed_on is none or home.budget is none)

  // Every favorite that leaves too soon is pointed out.
  claim if succeeds {
    warns_of_favorites(result, home, planner.make_plan(situation_of(home, today)), today)
  }

  // No episode is planned before the day that its show is put off until.
  claim if succeeds {
    keeps_shows_back(planner.make_plan(situation_of(home, today)), home, today)
  }

  // Below its two lines of heading, the page is the report of this household's own plan.
  claim if succeeds {
    result.size >= 2
      and result[2..] == report.lines(
        situation_of(home, today),
        planner.make_plan(situation_of(home, today)),
        months,
      )
  }

  listed_on = home.listed_on
    else fail Refusal { message: "supply a list first: rotate update FILE" }
  situation = situation_of(home, today)
  top: List<Text> = [
    "Plan for {layout.with_weekday(today)}, from the list of {listed_on}",
    "Viewing: {home.pace_on(today)}",
  ]
  plan = planner.make_plan(situation)
  page = top + report.lines(situation, plan, months)
  prove every track in plan.tracks {
    if track.wish.is_favorite { report.warns_about(track, page, today) }
  }

  prove every index, wish in situation.wishes {
    plan.tracks[index].wish == wish
      and if wish.is_favorite { report.warns_about(plan.tracks[index], page, today) }
  }

  page
}

spec fn warns_of_favorites(page: [Text], home: Household, plan: Plan, today: Date) -> Bool {
  every show in home.shows {
    if show.interest == :favorite {
      any track in plan.tracks {
        stands_for(track.wish, show, home.listing, today) and report.warns_about(track, page, today)
      }
    }
  }
}

spec fn keeps_shows_back(plan: Plan, home: Household, today: Date) -> Bool {
  every track in plan.tracks {
    any show in home.shows {
      show.title == track.wish.title
        and if show.put_off_until is some(day) and today < day {
          every sitting in track.sittings { day <= sitting.day }
        }
    }
  }
}

pub fn situation_of(home: Household, today: Date) -> Situation {
  proved require home.is_caught_up(today)
  claim fails == (home.budget is none)
  claim if succeeds {
    result.today == today
      and home.budget == result.budget
      and result.services == home.listing.services
      and result.weekly_minutes == home.pace_on(today).weekly_minutes
  }

  claim if succeeds { are_wishes_of(result.wishes, home, today) }
  claim if succeeds { are_charges_of(result.paid, home.subscriptions, today) }
  claim if succeeds { result.pinned == pinned_of(home, today, result.last_day()) }
  claim if succeeds {
    every name: Name {
      result.renewing.has(name)
        == any each in home.subscriptions { each.is_renewing and each.service == name }
    }
  }

  budget = home.budget else fail Refusal { message: "set a budget first: rotate budget AMOUNT" }
  var situation = Situation {
    today,
    budget,
    weekly_minutes: home.pace_on(today).weekly_minutes,
    services: home.listing.services,
    paid: charges_of(home.subscriptions, today),
    renewing: home.subscriptions.filter(each => each.is_renewing).map(each => each.service),
    wishes: wishes_of(home, today),
  }

  situation.pinned = pinned_of(home, today, situation.last_day())
  situation
}

fn pinned_of(home: Household, today: Date, last_day: Date) -> List<Payment> {
  claim every each in home.subscriptions {
    if home.listing.service(each.service) is some(service) {
      every due in each.pinned_renewals(service, today, last_day) { result.has(due) }
    }
  }

  home.subscriptions.flat_map(each => {
    service = home.listing.service(each.service) else return []  // Then it isn't renewing.
    each.pinned_renewals(service, today, last_day)
  })
}

// There's one for each wish or favorite, and no other.
spec fn are_wishes_of(wishes: [Frozen<Wish>], home: Household, today: Date) -> Bool {
  wishes.size == home.shows.count(show => show.interest != :unplanned)
    and (every show in home.shows {
      if show.interest != :unplanned {
        any wish in wishes { stands_for(wish, show, home.listing, today) }
      }
    })
    and every wish in wishes {
      any show in home.shows {
        show.interest != :unplanned and stands_for(wish, show, home.listing, today)
      }
    }
}

// The wish has the show's own place, and just the list's episodes that come after it, as listed.
// It's put off just if the show is, until a day after today.
spec fn stands_for(wish: Wish, show: Progress, listing: Listing, today: Date) -> Bool {
  wish.title == show.title
    and wish.is_favorite == (show.interest == :favorite)
    and wish.place == show.place
    and wish.put_off_until
      == (if today < (show.put_off_until else today) { show.put_off_until } else { none })
    and wish.episodes
      == listing.episodes_of(show.title).filter(episode => not show.place.has_seen(episode.code))
}

fn wishes_of(home: Household, today: Date) -> List<Frozen<Wish>> {
  claim are_wishes_of(result, home, today)

  ranked = home.shows_by_importance()
  prove ranked.count(show => show.interest != :unplanned)
    == home.shows.count(show => show.interest != :unplanned)
  wanted = ranked.filter(show => show.interest != :unplanned)
  wanted.map(show => Frozen.of(wish_for(show, home.listing, today)))
}

fn wish_for(show: Progress, listing: Listing, today: Date) -> Wish {
  claim stands_for(result, show, listing, today)

  Wish {
    title: show.title,
    is_favorite: show.interest == :favorite,
    place: show.place,
    episodes: show.unseen(listing.episodes_of(show.title)),
    put_off_until: show.put_off_after(today),
  }
}

// They include all of this month's charges so far, each counted once, and none that wasn't made.
spec fn are_charges_of(paid: [Payment], subscriptions: [Subscription], today: Date) -> Bool {
  ledger.cents_in(paid, today.year_month())
      == subscriptions.sum(each => each.cents_this_month(today))
    and (every each in subscriptions {
      every payment in each.payments {
        if subscription.is_this_months(payment, today) { paid.has(payment) }
      }
    })
    and every payment in paid {
      payment.first <= today and any each in subscriptions { each.payments.has(payment) }
    }
}

fn charges_of(subscriptions: [Subscription], today: Date) -> List<Payment> {
  claim are_charges_of(result, subscriptions, today)

  var paid = List<Payment>()
  for at, each in subscriptions {
    invariant ledger.cents_in(paid, today.year_month())
      == subscriptions[..at].sum(done => done.cents_this_month(today))

    paid += each.recent_payments(today)
  }

  paid
}
