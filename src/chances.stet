// Works out when the household had something to watch, going by the present list and wishes.
import time { Date }
import ./dates { Period, days_after }
import ./listing { Episode, Listing }
import ./progress { Progress }
import ./subscription { Subscription }

const dawn = Date { year: 0, month: 1, day: 1 }

// The days on which an episode was its show's next.
type Turn { episode: Episode, days: Period }

// The days when a wish's or a favorite's next episode was on a service that was paid for. The
// periods are in no order, and may overlap.
pub fn to_watch(
  shows: [Progress],
  listing: Listing,
  subscriptions: [Subscription],
  today: Date,
) -> List<Period> {
  turns = shows
    .filter(show => show.interest != :unplanned)
    .flat_map(show => turns_of(show, listing.episodes_of(show.title), today))
  var chances = List<Period>()
  for subscription in subscriptions {
    paid = subscription.paid_periods()
    for turn in turns {
      for offer in turn.episode.offers {
        if offer.service != subscription.service { continue }
        offered = turn.days.overlap(Period { first: offer.first, last: offer.last else today })
          else continue
        chances += paid.filter_map(period => period.overlap(offered))
      }
    }
  }

  chances
}

// An episode is next from when those before it have all been noted, until it's noted itself. One
// that's behind the place and has no note was skipped, so it never has a turn.
fn turns_of(show: Progress, episodes: [Episode], today: Date) -> List<Turn> {
  notes = Map.of(show.viewings, viewing => (viewing.code, viewing.noted_on))
  var turns = List<Turn>(), first = dawn
  for episode in episodes {
    noted_on = notes.get(episode.code) else continue
    if noted_on <= first { continue }
    turns.push(Turn { episode, days: Period { first, last: days_after(noted_on, -1) } })
    first = noted_on
  }

  if episodes.first_where(episode => not show.place.has_seen(episode.code)) is some(next)
      and show.place.leads_to(next.code) {
    turns.push(Turn { episode: next, days: Period { first, last: today } })
  }

  turns
}
