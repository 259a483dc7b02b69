// Works out when the household had something to watch, going by the present list.
import time { Date }
import ./dates { Period, days_after, is_in }
import ./listing { Episode, Listing }
import ./names { Name }
import ./numbering { Code }
import ./progress { Progress, Viewing }
import ./subscription { Subscription }

const dawn = Date { year: 0, month: 1, day: 1 }

// The days on which an episode was its show's next.
type Turn { episode: Episode, days: Period }

// A show had been made a wish or a favorite by that day and wasn't put off, and its next episode
// was on a service that was paid for.
pub spec fn had_one(
  shows: [Progress],
  listing: Listing,
  subscriptions: [Subscription],
  day: Date,
) -> Bool {
  any show in shows { gave_one(show, listing, subscriptions, day) }
}

pub spec fn gave_one(
  show: Progress,
  listing: Listing,
  subscriptions: [Subscription],
  day: Date,
) -> Bool {
  show.interest != :unplanned
    and (show.wished_on else day) <= day
    and not is_in(show.days_put_off, day)
    and could_go_on(show, listing.episodes_of(show.title), subscriptions, day)
}

spec fn could_go_on(
  show: Progress,
  episodes: [Episode],
  subscriptions: [Subscription],
  day: Date,
) -> Bool {
  any index, episode in episodes {
    was_next(show, episodes, index, day) and was_paid_for(episode, subscriptions, day)
  }
}

// An episode is next from when those before it have all been noted, until it's noted itself. One
// that's behind the place and has no note was skipped, so it's never next.
spec fn was_next(show: Progress, episodes: [Episode], index: Int, day: Date) -> Bool {
  was_noted_next(show, episodes, index, day)
    or (is_next_now(show, episodes, index) and were_noted_by(show, episodes, day))
}

spec fn was_noted_next(show: Progress, episodes: [Episode], index: Int, day: Date) -> Bool {
  0 <= index < episodes.size
    and note_of(show, episodes[index]) is some(noted_on)
    and day < noted_on
    and were_noted_by(show, episodes[..index], day)
}

spec fn is_next_now(show: Progress, episodes: [Episode], index: Int) -> Bool {
  0 <= index < episodes.size
    and show.place.leads_to(episodes[index].code)
    and every earlier in episodes[..index] { show.place.has_seen(earlier.code) }
}

spec fn were_noted_by(show: Progress, episodes: [Episode], day: Date) -> Bool {
  every episode in episodes { (note_of(show, episode) else day) <= day }
}

spec fn note_of(show: Progress, episode: Episode) -> Date? {
  date_noted(show.viewings, episode.code)
}

spec fn date_noted(viewings: [Viewing], code: Code) -> Date? {
  latest = viewings.last() else return none
  if latest.code == code {
    latest.noted_on
  } else {
    date_noted(viewings[..viewings.size - 1], code)
  }
}

spec fn was_paid_for(episode: Episode, subscriptions: [Subscription], day: Date) -> Bool {
  any offer in episode.offers {
    offer.first <= day <= (offer.last else day) and any subscription in subscriptions {
      subscription.service == offer.service and subscription.is_paid_on(day)
    }
  }
}

// The periods are in no order, and may overlap.
pub fn to_watch(
  shows: [Progress],
  listing: Listing,
  subscriptions: [Subscription],
  today: Date,
) -> List<Period> {
  claim every day: Date {
    if day <= today {
      is_in(result, day) == had_one(shows, listing, subscriptions, day)
    }
  }

  paid = subscriptions.map(each => Paid { service: each.service, periods: each.paid_periods() })
  var chances = List<Period>()
  for show in shows {
    if show.interest == :unplanned { continue }
    episodes = listing.episodes_of(show.title)
    added = paid_days(turns_of(show, episodes, today), paid, today)
    prove every day: Date {
      if day <= today {
        is_in(added, day) == could_go_on(show, episodes, subscriptions, day)
      }
    }

    wanted = Period { first: show.wished_on else dawn, last: today }.without(show.days_put_off)
    chances += dates.overlaps(added, wanted)
  }

  chances
}

type Paid { service: Name, periods: List<Period> }

spec fn is_open(episode: Episode, paid: [Paid], day: Date) -> Bool {
  any offer in episode.offers {
    offer.first <= day <= (offer.last else day)
      and any each in paid { each.service == offer.service and is_in(each.periods, day) }
  }
}

fn paid_days(turns: [Turn], paid: [Paid], today: Date) -> List<Period> {
  claim every day: Date {
    if day <= today {
      is_in(result, day)
        == any turn in turns { turn.days.has(day) and is_open(turn.episode, paid, day) }
    }
  }

  turns.flat_map(turn => paid_days_of(turn, paid, today))
}

fn paid_days_of(turn: Turn, paid: [Paid], today: Date) -> List<Period> {
  claim every day: Date {
    if day <= today {
      is_in(result, day) == (turn.days.has(day) and is_open(turn.episode, paid, day))
    }
  }

  turn.episode.offers.flat_map(offer => {
    offered =
      turn.days.overlap(Period { first: offer.first, last: offer.last else today }) else return []
    while_paid(offered, offer.service, paid)
  })
}

fn while_paid(offered: Period, service: Str, paid: [Paid]) -> List<Period> {
  claim every day: Date {
    is_in(result, day)
      == (offered.has(day)
        and any each in paid { each.service == service and is_in(each.periods, day) })
  }

  var found = List<Period>()
  for each in paid {
    if each.service == service {
      found += each.periods.filter_map(period => period.overlap(offered))
    }
  }

  found
}

fn turns_of(show: Progress, episodes: [Episode], today: Date) -> List<Turn> {
  claim every turn in result {
    every day: Date {
      if turn.days.has(day) {
        any index, episode in episodes {
          episode == turn.episode and was_next(show, episodes, index, day)
        }
      }
    }
  }

  claim every index, episode in episodes {
    every day: Date {
      if day <= today and was_next(show, episodes, index, day) {
        any turn in result { turn.episode == episode and turn.days.has(day) }
      }
    }
  }

  notes = dates_noted(show.viewings)
  var turns = List<Turn>(), first = dawn
  for at, episode in episodes {
    invariant every day: Date { (first <= day) == were_noted_by(show, episodes[..at], day) }
    invariant every turn in turns {
      every day: Date {
        if turn.days.has(day) {
          any index, each in episodes {
            each == turn.episode and was_noted_next(show, episodes, index, day)
          }
        }
      }
    }

    invariant every index in 0..at {
      every day: Date {
        if was_noted_next(show, episodes, index, day) {
          any turn in turns { turn.episode == episodes[index] and turn.days.has(day) }
        }
      }
    }

    prove notes.get(episode.code) == note_of(show, episode)
    noted_on = notes.get(episode.code) else continue
    if noted_on <= first { continue }
    turns.push(Turn { episode, days: Period { first, last: days_after(noted_on, -1) } })
    first = noted_on
  }

  if episodes.first_where(episode => not show.place.has_seen(episode.code)) is some(next)
      and show.place.leads_to(next.code) {
    turns.push(Turn { episode: next, days: Period { first, last: today } })
  }

  turns
}

fn dates_noted(viewings: [Viewing]) -> Map<Code, Date> {
  claim every code: Code { result.get(code) == date_noted(viewings, code) }

  var notes = Map<Code, Date>()
  for at, viewing in viewings {
    invariant every code: Code { notes.get(code) == date_noted(viewings[..at], code) }

    notes[viewing.code] = viewing.noted_on
  }

  notes
}
