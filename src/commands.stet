// The commands that change what's remembered. Each returns a message that says what it did.
import time { Date }
import ./subscription { Action, Note, Subscription }
import ./chances
import ./dates
import ./household { Household }
import ./listing { Listing }
import ./layout
import ./money { Amount }
import ./names { Name }
import ./numbering { Code }
import ./pace { Guess }
import ./progress { Interest, Progress }
import ./refusal { Refusal }

pub fn budget(edit home: Household, amount: Amount) -> Text {
  home.budget = amount
  "The budget is {amount} a month."
}

pub type Hours = Decimal(1)
pub type WeeklyHours = Hours where 0 <= it <= 168

pub fn hours(edit home: Household, weekly: WeeklyHours, today: Date) -> Text {
  // A guess is refused just if the present one is newer, and then nothing changes.
  claim fails == (today < ((old home).guess.made_on else today))
  claim if fails { identical(home, old home) } else { home.guess.made_on == today }

  refuse_if_newer("guess", home.guess.made_on, today)
  weekly_minutes = weekly.units * 6  // A unit is a tenth of an hour.
  home.guess = Guess { weekly_minutes, made_on: today }
  for edit show in home.shows {
    for edit note in show.viewings { note.precedes_guess = note.noted_on == today }
  }

  "Starting from {layout.duration(weekly_minutes)} a week, and learning from your notes."
}

pub fn update(edit home: Household, listing: Listing, today: Date) -> Text {
  // A list is refused just if the present one is newer, and then nothing changes.
  claim fails == (today < ((old home).listed_on else today))
  claim if fails { identical(home, old home) } else { home.listed_on == today }

  refuse_if_newer("list", home.listed_on, today)
  home.update(listing, today)
  services = listing.services.size.with_noun("service", "services")
  shows = listing.shows.size.with_noun("show", "shows")
  "The list has {services} and {shows}."
}

fn refuse_if_newer(what: Str, dated: Date?, today: Date) {
  if dated is some(day) and today < day {
    fail Refusal { message: "the present {what} is newer, from {day}" }
  }
}

pub fn wish(
  edit home: Household,
  title: Name,
  interest: Interest,
  goes_first: Bool,
  today: Date,
) -> Text {
  // A wish never changes what the days before it count for.
  claim if interest != :unplanned { home.has_same_chances_before(today, was: old home) }

  index = home.follow(title, today)
  spec was = home
  var show = home.shows.remove(index)
  if show.interest == :unplanned { show.wished_on = today }
  show.interest = interest
  prove every day: Date {
    if day < today and interest != :unplanned {
      chances.gave_one(show, was.listing, was.subscriptions, day)
        == chances.gave_one(was.shows[index], was.listing, was.subscriptions, day)
    }
  }

  home.shows.insert(if goes_first { 0 } else { index }, show)
  prove every each in home.shows { each == show or was.shows.has(each) }
  prove every each in was.shows { each == was.shows[index] or home.shows.has(each) }
  prove home.shows.has(show)
  prove if interest != :unplanned { home.has_same_chances_before(today, was) }
  "{show.title} is a {show.interest.name}.{if_unlisted(home, title)}"
}

pub fn drop(edit home: Household, title: Name, today: Date) -> Text {
  index = home.find_show(title) else fail Refusal { message: "you aren't following {title}" }
  edit show = home.shows[index]
  show.interest = :unplanned

  // If it's wished for again, it starts afresh, with no date to hold it back.
  show.stop_putting_off(today)
  "{show.title} won't be planned. Your place in it is kept."
}

pub fn postpone(edit home: Household, title: Name, until: Date, today: Date) -> Text {
  // It's refused just for a day that has passed, or a show that isn't a wish or a favorite.
  claim succeeds
    == (today <= until
      and (old home).find_show(title) is some(at)
      and (old home).shows[at].interest != :unplanned)

  // That show gets the new date, or none for today's, and no show changes in any other way.
  claim if succeeds {
    home.shows.size == (old home).shows.size and every at, was in (old home).shows {
      if (old home).find_show(title) == at {
        home.shows[at] == Progress {
          ..was,
          put_off_until: if today < until { until } else { none },
          days_put_off: home.shows[at].days_put_off,
        }
      } else {
        home.shows[at] == was
      }
    }
  }

  // It never changes what the days before it count for, whatever date it sets or takes off.
  claim home.has_same_chances_before(today, was: old home)

  // From today on, the show gives nothing to watch just until its date.
  claim if succeeds and (old home).find_show(title) is some(at) {
    every day: Date {
      if today <= day {
        dates.is_in(home.shows[at].days_put_off, day) == (day < until)
      }
    }
  }

  not_wanted = Refusal { message: "{title} isn't a wish or a favorite" }
  index = home.find_show(title) else fail not_wanted
  edit show = home.shows[index]
  if show.interest == :unplanned { fail not_wanted }
  if until < today { fail Refusal { message: "{until} has passed" } }
  show.put_off(until, today)
  prove every day: Date {
    if day < today {
      chances.gave_one(show, home.listing, home.subscriptions, day)
        == chances.gave_one((old home).shows[index], home.listing, home.subscriptions, day)
    }
  }

  if until == today { return "{show.title} isn't put off." }
  "{show.title} is put off until {until}."
}

pub fn watched(edit home: Household, title: Name, last: Code, today: Date) -> Text {
  listed = copy home.listing.show(title)
    else fail Refusal { message: "the list has no show {title}" }
  if not listed.episodes.any(episode => episode.code == last) {
    fail Refusal { message: "the list has no {last} of {listed.title}" }
  }

  index = home.follow(title, today)
  seen = home.shows[index].watch_through(listed.episodes, last, today)
  if seen.is_empty() { return "You had already seen {listed.title} {last}." }
  length = layout.duration(seen.sum(viewing => viewing.minutes))
  "Noted {seen.size.with_noun("episode", "episodes")} ({length}) of {listed.title}, through {last}."
}

pub fn resume(edit home: Household, title: Name, next: Code, today: Date) -> Text {
  index = home.follow(title, today)
  edit show = home.shows[index]
  if show.viewings.first_where(note => note.code >= next and note.noted_on > today) is some(later) {
    noted = "{show.title} {later.code} was noted later, on {later.noted_on}"
    fail Refusal { message: "{noted}. To take it back, resume on or after that day" }
  }

  show.resume_at(next)
  "Your next episode of {show.title} is {next}.{if_unlisted(home, title)}"
}

fn if_unlisted(home: Household, title: Str) -> Text {
  if home.listing.show(title) is none {
    " It isn't in the list, so check the spelling."
  } else {
    ""
  }
}

pub fn subscribed(edit home: Household, name: Name, renews: Date?, today: Date) -> Text {
  service = home.listing.service(name)
    else fail Refusal { message: "the list has no service {name}" }
  action: Action = if renews is some(renewal) { :renews(renewal) } else { :subscribed }
  added = Note { day: today, action }
  if added.is_impossible() {
    fail Refusal { message: "the next renewal has to be after {today}, by a month at most" }
  }

  index = home.find_subscription(name) else home.subscriptions.size
  if index == home.subscriptions.size {
    home.subscriptions.push(Subscription {
      service: service.name,
      is_renewing: false,
      payments: [],
    })
  }

  edit subscription = home.subscriptions[index]
  subscription.note(added, service)
  if subscription.notes.any(note => note.day > today) { return noted_late(subscription, today) }
  payment = subscription.payment_on(today) else panic("the latest note's day is paid for")
  next = payment.renewal_date()
  "{service.name} charged {payment.price} on {payment.first}, and renews on {next}."
}

pub fn canceled(edit home: Household, name: Name, today: Date) -> Text {
  // Each service whose next renewal was pinned still has a pinned renewal next.
  claim if succeeds {
    every at, was in (old home).subscriptions {
      if was.is_pinned() { home.subscriptions[at].is_pinned() }
    }
  }

  index = home.find_subscription(name)
    else fail Refusal { message: "you haven't subscribed to {name}" }
  edit subscription = home.subscriptions[index]
  service = copy home.listing.service(name) else subscription.as_last_charged()
  was_pinned = subscription.is_pinned()
  subscription.note(Note { day: today, action: :canceled }, service)
  if was_pinned and not subscription.is_pinned() { fail unpin_first(subscription.service) }
  if subscription.notes.any(note => note.day > today and note.action != :canceled) {
    return noted_late(subscription, today)
  }

  payment = subscription.payment_on(today) else return "{subscription.service} is canceled."
  "{subscription.service} is canceled, and is paid through {payment.last}."
}

pub fn undo(edit home: Household, name: Name, today: Date) -> Text {
  // Each service whose next renewal was pinned still has a pinned renewal next.
  claim if succeeds {
    every was in (old home).subscriptions {
      if was.is_pinned() {
        any now in home.subscriptions { now.service == was.service and now.is_pinned() }
      }
    }
  }

  nothing = Refusal { message: "there's nothing to take back for {name}" }
  index = home.find_subscription(name) else fail nothing
  service = copy home.subscriptions[index].service
  was_pinned = home.subscriptions[index].is_pinned()
  undone = home.undo(index, today) else fail nothing
  is_pinned = home.subscriptions.any(each => each.service == service and each.is_pinned())
  if was_pinned and not is_pinned { fail unpin_first(service) }
  command = if undone.action == :canceled { "canceled" } else { "subscribed" }
  "Took back \"{command} {service}\" of {undone.day}."
}

fn unpin_first(service: Str) -> Refusal {
  Refusal { message: "that would stop a pinned renewal, so unpin {service} first" }
}

pub fn pin(edit home: Household, name: Name, through: Date?) -> Text {
  not_renewing = Refusal { message: "{name} isn't renewing, so there's nothing to pin" }
  index = home.find_subscription(name) else fail not_renewing
  edit subscription = home.subscriptions[index]
  next = subscription.next_renewal() else fail not_renewing
  last = through else {
    subscription.pin = :always
    return "{subscription.service} is pinned."
  }

  if last < next {
    fail Refusal { message: "{subscription.service} next renews on {next}, which is after {last}" }
  }

  subscription.pin = :through(last)
  "{subscription.service} is pinned through {last}."
}

pub fn unpin(edit home: Household, name: Name) -> Text {
  not_pinned = Refusal { message: "{name} isn't pinned" }
  index = home.find_subscription(name) else fail not_pinned
  edit subscription = home.subscriptions[index]
  if subscription.pin is none { fail not_pinned }
  subscription.pin = none
  "{subscription.service} is rotated again."
}

// Says how things stand after the latest note, which outranks the one just made.
fn noted_late(subscription: Subscription, today: Date) -> Text {
  latest = subscription.notes.map(note => note.day).max() else today
  standing = if subscription.is_renewing and subscription.payment_on(latest) is some(payment) {
    "renews on {payment.renewal_date()}"
  } else {
    "is canceled"
  }

  "Noted for {today}. After your later note of {latest}, {subscription.service} {standing}."
}
