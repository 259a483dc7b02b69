// All that's remembered between runs, and the ways to change it.
part proofs/hours

import json { Json }
import time { Date }
import ./chances
import ./dates { Period }
import ./listing { Listing }
import ./money { Amount }
import ./names { Name }
import ./numbering
import ./pace { Guess, Pace }
import ./progress { Progress, Viewing }
import ./subscription { Note, Subscription }

pub data Household {
  budget: Amount? = none,
  guess: Guess = Guess {},
  listed_on: Date? = none,
  listing: Listing = Listing {},
  shows: List<Progress> = [],
  subscriptions: List<Subscription> = [],
}

pub Household is Json { is_saved = true }

pub fn Household.update(edit self, take listing: Listing, today: Date) {
  // A new list changes nothing that the household has noted.
  claim @budget == old @budget and @guess == old @guess and @shows == old @shows
  claim @subscriptions.size == (old @subscriptions).size
    and every index, was in old @subscriptions {
      @subscriptions[index].notes == was.notes
        and @subscriptions[index].is_renewing == was.is_renewing
        and @subscriptions[index].pin == was.pin
    }

  // No charge counts for less than a price that the list gives for its day, however late it's told.
  claim every index, was in old @subscriptions {
    if (old listing).service(was.service) is some(service) {
      @subscriptions[index].has_dated_prices_of(service)
    }
  }

  previous_list = @listed_on else today
  for at, edit subscription in @subscriptions {
    invariant every index in at..@subscriptions.size {
      @subscriptions[index] == (old @subscriptions)[index]
    }

    invariant every index in 0..at {
      if listing.service((old @subscriptions)[index].service) is some(service) {
        @subscriptions[index].has_dated_prices_of(service)
      }
    }

    if listing.service(subscription.service) is some(service) {
      subscription.relist(service, previous_list)
    }
  }

  for subscription in @subscriptions {
    is_left_out = listing.service(subscription.service) is none
    if is_left_out
        and subscription.is_renewing
        and @listing.service(subscription.service) is some(known) {
      listing.services.push(known)  // It goes on charging, though the new list leaves it out.
    }
  }

  for show in @shows {
    if @listing.show(show.title) is some(known) { listing.remember(known, today) }
  }

  @listing = listing
  @listed_on = today
}

// Takes back the last note that was made about the subscription at this position, and returns it.
pub fn Household.undo(edit self, index: Size, today: Date) -> Note? {
  require index < @subscriptions.size

  // Nothing else that the household has noted changes.
  claim @budget == old @budget and @guess == old @guess and @shows == old @shows
  claim @listed_on == old @listed_on and @listing.shows == (old @listing).shows
  claim (old @listing).services.is_prefix_of(@listing.services)
  claim every at, was in old @subscriptions { at == index or @subscriptions.has(was) }

  // A service that has other notes is kept, with just those.
  claim if (old @subscriptions)[index].notes.size > 1 {
    result is some(undone)
      and @subscriptions[index].notes + [undone] == (old @subscriptions)[index].notes
      and @subscriptions[index].pin == (old @subscriptions)[index].pin
  }

  edit subscription = @subscriptions[index]
  listed = copy @listing.service(subscription.service)
  service = listed else subscription.as_last_charged()
  undone = try subscription.undo(service)
  subscription.catch_up(service, today)
  if subscription.is_renewing and listed is none {
    @listing.services.push(service)  // It charges again, though the list has dropped it.
  }

  if subscription.notes.is_empty() { _ = @subscriptions.remove(index) }
  undone
}

// Returns the show's position in `shows`. One that's new is added last, as a wish.
pub fn Household.follow(edit self, title: Name, today: Date) -> Size {
  claim @has_same_chances_before(today, was: old self)

  if @find_show(title) is some(index) { return index }
  @shows.push(Progress {
    title: @listing.show(title)?.title else title,
    interest: :wish,
    place: numbering.beginning,
    wished_on: today,
  })

  @shows.size - 1
}

pub fn Household.find_show(self, title: Str) -> Size? {
  @shows.find_where(show => names.is_same(show.title, title))
}

// The favorites, then the other wishes, and then the shows that were dropped.
pub fn Household.shows_by_importance(self) -> List<Progress> {
  @shows.sorted_by(show => Int(show.interest))
}

pub fn Household.find_subscription(self, service: Str) -> Size? {
  @subscriptions.find_where(subscription => names.is_same(subscription.service, service))
}

pub spec fn Household.is_caught_up(self, today: Date) -> Bool {
  every subscription in @subscriptions { subscription.is_caught_up(today) }
}

spec fn Household.lists_all_that_renew(self) -> Bool {
  every subscription in @subscriptions {
    if subscription.is_renewing {
      any service in @listing.services { service.name == subscription.service }
    }
  }
}

spec fn Household.has_only_renewed_since(self, was: Household) -> Bool {
  @guess == was.guess
    and @shows == was.shows
    and @listing == was.listing
    and @subscriptions.size == was.subscriptions.size
    and every index, earlier in was.subscriptions { @subscriptions[index].pays_as_before(earlier) }
}

pub fn Household.catch_up(edit self, today: Date) {
  claim if (old self).lists_all_that_renew() { @is_caught_up(today) }

  // Renewals don't change the past.
  claim @has_only_renewed_since(old self)

  for edit subscription in @subscriptions {
    if @listing.service(subscription.service) is some(service) {
      subscription.catch_up(service, today)
    }
  }
}

pub fn Household.pace_on(self, today: Date) -> Pace {
  claim pace.is_learned(result, @guess, @notes_in_use(today), @chances_by(today), today)

  pace.learn(@guess, @viewings(), @chances_by(today), today)
}

fn Household.viewings(self) -> List<Viewing> {
  // A dropped show's notes count too.
  claim every show in @shows {
    every note in show.viewings { result.has(note) }
  }

  claim every note in result {
    any show in @shows { show.viewings.has(note) }
  }

  claim result.size == @shows.sum(show => show.viewings.size)

  @shows.flat_map(show => show.viewings)
}

fn Household.notes_in_use(self, today: Date) -> List<Viewing> {
  pace.notes_in_use(@guess, @viewings(), today)
}

spec fn Household.could_watch(self, day: Date) -> Bool {
  chances.had_one(@shows, @listing, @subscriptions, day)
}

pub spec fn Household.has_same_chances_before(self, today: Date, was: Household) -> Bool {
  every day: Date {
    if day < today { @could_watch(day) == was.could_watch(day) }
  }
}

fn Household.chances_by(self, today: Date) -> List<Period> {
  claim every day: Date {
    if day <= today { dates.is_in(result, day) == @could_watch(day) }
  }

  chances.to_watch(@shows, @listing, @subscriptions, today)
}

// No command makes parts disagree, but a file that was damaged or edited by hand can.
pub fn Household.contradiction(self) -> Text? {
  claim if result is none { @lists_all_that_renew() }

  services = Set.of(@listing.services.map(service => service.name))
  for show in @listing.shows {
    if show.episodes.any(episode => episode.offers.any(offer => not services.has(offer.service))) {
      return "{show.title} is on a service that isn't listed"
    }
  }

  for subscription in @subscriptions {
    name = subscription.service
    if subscription.is_renewing and not services.has(name) {
      return "{name} renews, but isn't listed"
    }

    if subscription.payments.any(
      paid => paid.service != name or dates.is_extreme(paid.first) or dates.is_extreme(paid.last)
    ) {
      return "{name} has an impossible payment"
    }

    if subscription.notes.any(note => note.is_impossible()) {
      return "{name} was noted on an impossible date"
    }
  }

  for show in @shows {
    if show.viewings.any(viewing => dates.is_extreme(viewing.noted_on)) {
      return "{show.title} was noted on an impossible date"
    }
  }

  none
}
