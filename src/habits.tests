// Tries the learning of hours on generated histories, and judges it a day at a time.
import random
import time { Date }
import ./commands
import ./dates { days_after }
import ./helpers { code, date }
import ./household { Household }
import ./listing { Episode }
import ./listing_file
import ./names { Name }
import ./pace { Pace }
import ./progress { Interest }

const services = ["Flix", "Max"]
const titles = ["A", "B", "C"]

// `dates_set` has each `postpone` and `drop` that was accepted, in the order they were entered.
type History { home: Household, today: Date, dates_set: List<DateSet> = [] }
type DateSet { title: Text, day: Date, until: Date }

// Seasons come and go on either service, and some are missing an episode.
fn random_list(edit rng: random.Rng, today: Date) -> Text {
  var list = ""
  for service in services {
    list += "service {service}, 5\n"
    for title in titles {
      list += "show {title}\n"
      for season in 1..=2 {
        if rng.below(4) == 0 { continue }
        first = days_after(today, rng.below(250) - 170)
        list += "S{season}E{1 + rng.below(8) / 7}-{3 + rng.below(2)} 50m from {first}"
        if rng.below(2) == 0 { list += " weekly" }
        if rng.below(3) == 0 { list += " until {days_after(first, 21 + rng.below(120))}" }
        list += "\n"
      }
    }
  }

  list
}

// Every command that bears on the hours, with pauses of many lengths. Some are noted late.
fn history(seed: u64) -> History {
  var rng = random.new(seed), past = History { home: Household {}, today: date("2027-01-10") }
  past.home.update(listing_file.parse(random_list(edit rng, past.today)), past.today)
  for _ in 0..rng.below(48) {
    past.today = days_after(past.today, [0, 0, 1, 2, 6, 7, 8, 40][rng.below(8)])
    day = days_after(past.today, if rng.below(6) == 0 { -rng.below(20) } else { 0 })
    past.home.catch_up(day)
    _ = past.act(edit rng, day) catch _ { continue }  // A refusal changes nothing.
  }

  past
}

fn History.act(edit self, edit rng: random.Rng, day: Date) -> Text {
  (service, title) = (services[rng.below(2)], titles[rng.below(3)])
  episode = code("S{1 + rng.below(3) / 2}E{1 + rng.below(4)}")
  match rng.below(31) {
    0 => commands.hours(edit @home, 3.5, day)
    1 => commands.update(edit @home, listing_file.parse(random_list(edit rng, day)), day)
    2 => commands.subscribed(edit @home, service, days_after(day, 1 + rng.below(28)), day)
    3..=6 => commands.subscribed(edit @home, service, none, day)
    7..=9 => commands.canceled(edit @home, service, day)
    10 => commands.wish(edit @home, title, :wish, false, day)
    11 => commands.wish(edit @home, title, :favorite, true, day)
    12..=13 => @drop(title, day)
    14..=15 => commands.resume(edit @home, title, episode, day)
    16..=17 => commands.undo(edit @home, service, day)
    18..=22 => @postpone(title, days_after(day, [0, 1, 9, 30, 100][rng.below(5)]), day)
    else => commands.watched(edit @home, title, episode, day)
  }
}

fn History.postpone(edit self, title: Name, until: Date, day: Date) -> Text {
  reply = commands.postpone(edit @home, title, until, day)
  @dates_set.push(DateSet { title, day, until })
  reply
}

fn History.drop(edit self, title: Name, day: Date) -> Text {
  reply = commands.drop(edit @home, title, day)
  @dates_set.push(DateSet { title, day, until: day })
  reply
}

fn History.was_put_off(self, title: Str, day: Date) -> Bool {
  @dates_set.last_where(set => set.title == title and set.day <= day) is some(latest)
    and day < latest.until
}

// What `status` and `plan` would go by, this many days after the last command.
fn History.pace_after(self, days: Int) -> Pace {
  var home = copy @home
  home.catch_up(days_after(@today, days))
  home.pace_on(days_after(@today, days))
}

fn History.had_something_to_watch(self, day: Date) -> Bool {
  for show in @home.shows.filter(show => show.interest != :unplanned) {
    if show.wished_on is some(wished_on) and day < wished_on { continue }
    if @was_put_off(show.title, day) { continue }
    for episode in @home.listing.episodes_of(show.title) {
      note = show.viewings.first_where(viewing => viewing.code == episode.code)
      is_skipped = note is none and show.place.has_seen(episode.code)
      if is_skipped or (note is some(made) and made.noted_on <= day) { continue }
      is_after_a_gap = note is none and not show.place.leads_to(episode.code)
      if not is_after_a_gap and is_paid_for(@home, episode, day) { return true }
      break
    }
  }

  false
}

fn is_paid_for(home: Household, episode: Episode, day: Date) -> Bool {
  payments = home.subscriptions.flat_map(subscription => subscription.payments)
  episode.offers.any(
    offer => offer.first <= day <= (offer.last else day)
      and payments.any(paid => paid.service == offer.service and paid.first <= day <= paid.last)
  )
}

fn slow_pace(past: History, today: Date) -> Pace {
  home = past.home
  notes = home.shows
    .flat_map(show => show.viewings)
    .filter(note => not note.precedes_guess)
    .filter(note => (home.guess.made_on else note.noted_on) <= note.noted_on <= today)
  first_note = notes.map(note => note.noted_on).min()
    else return Pace { weekly_minutes: home.guess.weekly_minutes, days_observed: 0 }

  counted = days_after(first_note, -6).through(today).filter(day => {
    is_covered = notes.any(note => 0 <= time.days_between(day, note.noted_on) <= 6)
    is_due = time.days_between(day, today) >= 7 or notes.any(note => day <= note.noted_on)
    is_covered or (is_due and past.had_something_to_watch(day))
  })

  days = counted.last_items(56)
  minutes = notes.filter(note => days.has(note.noted_on)).sum(note => note.minutes)
  guessed = home.guess.weekly_minutes * max(28 - days.size, 0)
  Pace { weekly_minutes: (minutes * 7 + guessed) / max(days.size, 28), days_observed: days.size }
}

test "hours come from the last 56 days with a note or something to watch" (seed: u64) {
  var past = history(seed)
  for days in [-30, 0, 7, 8, 30, 200] {
    day = days_after(past.today, days)
    past.home.catch_up(day)
    expect past.home.pace_on(day) == slow_pace(past, day)
  }
}

test "new hours stand until the next note, whatever came before them" (seed: u64) {
  var past = history(seed)
  _ = commands.hours(edit past.home, 5, past.today)
  expect past.pace_after(each(0, 8, 200)) == Pace { weekly_minutes: 300, days_observed: 0 }
}

test "no wish changes the hours that were learned before its day" (seed: u64) {
  var past = history(seed), rng = random.new(~seed)
  for title in titles {
    back = rng.below(3) * rng.below(30)
    before = past.pace_after(-back - 1)
    interest: Interest = if rng.below(2) == 0 { :wish } else { :favorite }
    _ = commands.wish(
      edit past.home,
      title,
      interest,
      rng.below(2) == 0,
      days_after(past.today, -back),
    )
    expect past.pace_after(-back - 1) == before
  }
}

test "no postpone changes what the days before it count for" (seed: u64) {
  var past = history(seed), rng = random.new(~seed)
  for title in titles {
    back = rng.below(3) * rng.below(30)
    (day, before) = (days_after(past.today, -back), past.pace_after(-back - 1))
    _ = past.postpone(title, days_after(day, rng.below(2) * rng.below(90)), day) catch _ {
      continue
    }

    expect past.pace_after(-back - 1) == before
  }
}

test "no command takes back an episode that was noted for a later day" (seed: u64) {
  var past = history(seed), rng = random.new(~seed)
  for _ in 0..10 {
    (day, before) = (days_after(past.today, -rng.below(60)), copy past.home.shows)
    _ = past.act(edit rng, day) catch _ { continue }
    for was in before {
      now = past.home.shows.first_where(show => show.title == was.title) else panic("it's kept")
      for note in was.viewings.filter(note => note.noted_on > day) {
        expect now.place.has_seen(note.code)
        expect now.viewings.any(kept => kept.code == note.code and kept.noted_on == note.noted_on)
      }
    }
  }
}

test "no command replaces a list or a guess that's dated after it" (seed: u64) {
  var past = history(seed), rng = random.new(~seed)
  for _ in 0..20 {
    (day, before) = (days_after(past.today, -rng.below(60)), copy past.home)
    _ = past.act(edit rng, day) catch _ { continue }
    if day < (before.listed_on else day) { expect past.home.listing == before.listing }
    if day < (before.guess.made_on else day) { expect past.home.guess == before.guess }
  }
}

type Lull = nothing_paid | nothing_wished | nothing_out | all_seen | all_put_off

// Within a month of this, there's nothing to watch.
fn History.begin(edit self, lull: Lull) {
  match lull {
    :nothing_paid => for subscription in copy @home.subscriptions {
      _ = commands.canceled(edit @home, subscription.service, @today)
    }
    :nothing_wished => for edit show in @home.shows { show.interest = :unplanned }
    :nothing_out => {
      shows = titles.map(title => "show {title}\nS1E1-4 50m from 9000-01-01\n").join("")
      @home.update(listing_file.parse("service Flix, 5\n{shows}"), @today)
    }
    :all_seen => for edit show in @home.shows {
      episodes = copy @home.listing.episodes_of(show.title)
      _ = show.watch_through(episodes, code("S2E4"), @today)
    }
    :all_put_off => for title in titles {
      _ = @postpone(title, date("9000-01-01"), @today) catch _ { continue }  // It isn't a wish.
    }
  }
}

type Wait = Int where 0 <= it <= 20_000

test "waiting with nothing to watch never changes the hours" (seed: u64, lull: Lull, wait: Wait) {
  var past = history(seed)
  past.begin(lull)
  expect past.pace_after(31 + 7 + wait) == past.pace_after(31 + 7)
}

test "every day with something to watch and no note is idle" (seed: u64) {
  var past = history(seed)
  list = "service Oak, 5\nshow Long\nS1E1-9 60m from 2026-01-01"
  past.home.update(listing_file.parse(list), past.today)
  _ = commands.subscribed(edit past.home, "Oak", none, past.today)
  _ = commands.watched(edit past.home, "Long", code("S1E1"), past.today)
  for days in 7..7 + 56 {
    (before, after) = (past.pace_after(days), past.pace_after(days + 1))
    expect after.days_observed == min(before.days_observed + 1, 56)
    expect after.weekly_minutes <= before.weekly_minutes
  }

  expect past.pace_after(7 + 56).weekly_minutes == 0
}
