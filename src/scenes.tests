// Small situations for tests, and short descriptions of their plans.
import ./billing { Payment }
import ./helpers { date }
import ./listing_file
import ./money { Amount }
import ./numbering
import ./plan { Plan, Wish }
import ./situation { Situation }
import ./subscription { Subscription }

// On January 10, a household that watches an hour a day wishes for every show in the list, in
// order. The first few are its favorites.
pub fn scene(list: Str, budget: Amount, favorites: Int = 0, paid: [Payment] = []) -> Situation {
  listed = listing_file.parse(list)
  var wishes = List<Frozen<Wish>>()
  for index, show in listed.shows {
    wishes.push(Frozen.of(Wish {
      title: show.title,
      is_favorite: index < favorites,
      place: numbering.beginning,
      episodes: show.episodes,
    }))
  }

  Situation {
    today: date("2027-01-10"),
    budget,
    weekly_minutes: 7 * 60,
    services: listed.services,
    paid,
    renewing: paid.map(payment => payment.service),
    wishes,
  }
}

// Pins a service that's paid for today.
pub fn pin(take situation: Situation, service: Str, through: Str = "9999-12-31") -> Situation {
  kept = Subscription {
    service,
    is_renewing: true,
    payments: situation.paid.filter(paid => paid.service == service),
    pin: :through(date(through)),
  }

  situation.pinned += kept.pinned_renewals(
    situation.service(service),
    situation.today,
    situation.last_day(),
  )
  situation
}

// Puts off the wish at this position.
pub fn put_off(take situation: Situation, wish: Size, until: Str) -> Situation {
  situation.wishes[wish].edit_value(wanted => wanted.put_off_until = date(until))
  situation
}

pub fn payments(plan: Plan) -> List<Text> {
  plan.ledger.planned.sorted_by(due => due.first).map(due => "{due.service} {due.first}")
}

// For each wish, how many episodes are planned, and the days of the first and the last.
pub fn spans(plan: Plan) -> List<Text> {
  plan.tracks.map(track => {
    first = track.sittings.first() else return "{track.wish.title}: none"
    last = track.sittings[track.sittings.size - 1]
    "{track.wish.title}: {track.sittings.size}, {first.day} to {last.day}"
  })
}
