// Decides when a season that's still coming out should be saved up for one well-used month.
import time { Date }
import ./billing { Payment }
import ./listing { Episode }
import ./plan { Track, Wish }
import ./sevenths

// A payment for this wish is premature if the month would have time to spare, and yet would end too
// soon for a season on that service, of this wish or of a more important one.
pub fn is_premature(payment: Payment, tracks: [Track], wish: Size, weekly_minutes: Size) -> Bool {
  payment.price > 0
    and tracks[..wish + 1].any(
      track => outlasts(track.wish, track.sittings.size, payment, weekly_minutes)
    )
    and fits(
      tracks.sum(track => backlog(track, payment)),
      payment.first,
      payment.last,
      weekly_minutes,
    )
}

// If this payment is too soon for the season of the episode at `start`, the day when the last of
// that season comes to its service. From the next day on, there's nothing more to wait for.
pub fn piles_up_until(wish: Wish, start: Size, payment: Payment, weekly_minutes: Size) -> Date? {
  claim if result is some(day) {
    payment.price > 0 and has_more_to_come(wish, start, payment.service, day)
  }

  if payment.price == 0 or not outlasts(wish, start, payment, weekly_minutes) { return none }
  season = wish.episodes[start].code.season
  wish.episodes
    .filter_map(episode => {
      if episode.code.season != season { return none }
      arrival(episode, payment.service, payment.first)
    })
    .max()
}

// Some of the episode's season comes out on the service on this day or later.
pub spec fn has_more_to_come(wish: Wish, index: Size, service: Str, day: Date) -> Bool {
  any episode in wish.episodes {
    episode.code.season == wish.episodes[index].code.season
      and any offer in episode.offers { offer.service == service and day <= offer.first }
  }
}

// Whether the episode at `start` is out by the end of the paid month, but the rest of its season
// comes out too late to be finished in it.
fn outlasts(wish: Wish, start: Size, payment: Payment, weekly_minutes: Size) -> Bool {
  if not wish.continues_at(start) { return false }
  next = wish.episodes[start]
  if not is_out_during(wish, next, payment) { return false }

  unplanned = wish.episodes[start..]
  season = unplanned[..unplanned.partition_point(later => later.code.season == next.code.season)]
  var minutes_left = 0
  for episode in reverse season {
    released = release(wish, episode, payment) else continue
    minutes_left += episode.minutes
    if released > payment.first and not fits(minutes_left, released, payment.last, weekly_minutes) {
      return true
    }
  }

  false
}

// The minutes of a wish that the payment would give access to.
fn backlog(track: Track, payment: Payment) -> Int {
  wish = track.wish
  var minutes = 0, index = track.sittings.size
  while wish.continues_at(index) and is_out_during(wish, wish.episodes[index], payment) {
    minutes += wish.episodes[index].minutes
    index += 1
  }

  minutes
}

fn is_out_during(wish: Wish, episode: Episode, payment: Payment) -> Bool {
  release(wish, episode, payment) is some(day) and day <= payment.last
}

// The day when the episode comes to the payment's service, unless it has left by the payment. If
// its show is put off, it counts as coming out no sooner than that ends.
fn release(wish: Wish, episode: Episode, payment: Payment) -> Date? {
  wish.first_day_from(try arrival(episode, payment.service, wish.first_day_from(payment.first)))
}

// The first day of the episode's earliest run on the service, of those that aren't over by `day`.
fn arrival(episode: Episode, service: Str, day: Date) -> Date? {
  claim if result is some(first) {
    any offer in episode.offers { offer.service == service and offer.first == first }
  }

  episode.offers
    .filter(offer => offer.service == service and not offer.is_over_by(day))
    .min_by(offer => offer.first)?.first
}

fn fits(minutes: Int, first: Date, last: Date, weekly_minutes: Size) -> Bool {
  sevenths.of_minutes(minutes) <= sevenths.in_days(first, last, weekly_minutes)
}
