// Learns how much the household really watches.
part proofs/pace

import time { Date }
import ./dates { Period, days_after }
import ./layout
import ./progress { Viewing }

pub type WeeklyMinutes = Int where 0 <= it <= 7 * 24 * 60

// The household's own estimate. Notes from before it was made don't count.
pub data Guess { weekly_minutes: WeeklyMinutes = 7 * 60, made_on: Date? = none }

pub data Pace { weekly_minutes: Size, days_observed: Size }

// Habits change, so only this many of the days that count are remembered.
const longest_memory_days = 56

// Until the notes cover this long, the guess stands in for the missing days.
const shortest_sample_days = 28

// `chances` has the days when there was something to watch.
pub fn learn(guess: Guess, viewings: [Viewing], chances: [Period], today: Date) -> Pace {
  claim is_learned(result, guess, notes_in_use(guess, viewings, today), chances, today)

  notes = notes_in_use(guess, viewings, today)
  counted = days_that_count(notes, chances, today)
  days_observed = counted.size
  days_guessed = max(shortest_sample_days - days_observed, 0)
  minutes = notes.filter(note => counted.has(note.noted_on)).sum(note => note.minutes)
  weekly_minutes =
    (minutes * 7 + guess.weekly_minutes * days_guessed) / (days_observed + days_guessed)
  Pace { weekly_minutes, days_observed }
}

pub fn notes_in_use(guess: Guess, viewings: [Viewing], today: Date) -> List<Viewing> {
  claim result == viewings.filter(
    note => not note.precedes_guess and (guess.made_on else note.noted_on) <= note.noted_on <= today
  )

  viewings.filter(viewing => counts(viewing, guess, today))
}

// The pace is the average of the latest 56 days that count.
pub spec fn is_learned(
  pace: Pace,
  guess: Guess,
  notes: [Viewing],
  chances: [Period],
  today: Date,
) -> Bool {
  any days: List<Date> {
    are_latest(days, notes, chances, today) and is_average(pace, guess, notes, days)
  }
}

// A day without a note adds no minutes, and the guess fills in for any days short of 28.
spec fn is_average(pace: Pace, guess: Guess, notes: [Viewing], days: [Date]) -> Bool {
  pace.days_observed == days.size
    and pace.weekly_minutes
      == (7 * minutes_on(days, notes) + guess.weekly_minutes * max(28 - days.size, 0))
        / max(days.size, 28)
}

spec fn minutes_on(days: [Date], notes: [Viewing]) -> Int {
  notes.filter(note => days.has(note.noted_on)).sum(note => note.minutes)
}

// No day is taken twice, and one that counts is only left out once there are 56 later ones.
spec fn are_latest(days: [Date], notes: [Viewing], chances: [Period], today: Date) -> Bool {
  days.size <= 56
    and (every i in 1..days.size { days[i] < days[i - 1] })
    and (every day in days { does_count(day, notes, chances, today) })
    and every day: Date {
      if does_count(day, notes, chances, today) and not days.has(day) {
        days.size == 56 and every later in days { day < later }
      }
    }
}

// A day counts if a note covers it. So does one with something to watch, from the first note's week
// on, once it's a week old or there's a later note.
pub spec fn does_count(day: Date, notes: [Viewing], chances: [Period], today: Date) -> Bool {
  (any note in notes { 0 <= time.days_between(day, note.noted_on) <= 6 })
    or (dates.is_in(chances, day)
      and (any note in notes { time.days_between(day, note.noted_on) <= 6 })
      and (time.days_between(day, today) >= 7 or any note in notes { day <= note.noted_on }))
}

fn days_that_count(notes: [Viewing], chances: [Period], today: Date) -> List<Date> {
  claim are_latest(result, notes, chances, today)

  days = notes.map(note => note.noted_on)
  (some(first_note), some(last_note)) = (days.min(), days.max()) else return []

  // A note covers the week that ends with it. The days since the last one may not have been noted
  // yet, so they only count as idle once they're a week old.
  known = Period { first: week_to(first_note).first, last: max(last_note, days_after(today, -7)) }
  weeks = days.map(day => week_to(day))
  prove every day: Date {
    dates.is_in(weeks, day) == any note in notes { 0 <= time.days_between(day, note.noted_on) <= 6 }
  }

  prove every day: Date {
    (known.first <= day) == any note in notes { time.days_between(day, note.noted_on) <= 6 }
  }

  prove every day: Date {
    (day <= known.last)
      == (time.days_between(day, today) >= 7 or any note in notes { day <= note.noted_on })
  }

  periods = weeks + chances
  prove every day: Date {
    is_in_known_part(periods, known, day) == does_count(day, notes, chances, today)
  }

  latest_days(periods, known)
}

fn week_to(last: Date) -> Period {
  claim every day: Date { result.has(day) == (0 <= time.days_between(day, last) <= 6) }
  claim time.days_between(result.first, last) == 6

  Period { first: days_after(last, -6), last }
}

// As many days as are remembered, going back through those of `known` that are in any period.
fn latest_days(periods: [Period], known: Period) -> List<Date> {
  // A day that doesn't count is never taken, and no day is taken twice.
  claim every day in result { is_in_known_part(periods, known, day) }
  claim every i in 1..result.size { result[i] < result[i - 1] }

  // A day that counts is only left out once there are 56 later ones.
  claim result.size <= 56
  claim every day: Date {
    if is_in_known_part(periods, known, day) and not result.has(day) {
      result.size == 56 and every later in result { day < later }
    }
  }

  var days = List<Date>(), day = known.last
  by_end = periods.sorted_by(period => period.last)
  for at, period in reverse by_end {
    invariant day <= known.last and days.size <= 56
    invariant every taken in days { day < taken and is_in_known_part(periods, known, taken) }

    invariant days.size == 56 or every done in by_end[at..] { day < max(done.first, known.first) }

    day = min(day, period.last)
    while day >= max(period.first, known.first) and days.size < longest_memory_days {
      invariant day <= known.last and day <= period.last and days.size <= 56
      invariant every other: Date {
        if other > day and is_in_known_part(periods, known, other) {
          days.has(other) or (days.size == 56 and every later in days { other < later })
        }
      }

      invariant days.size == 56
        or every done in by_end[at + 1..] { day < max(done.first, known.first) }

      days.push(day)
      day = days_after(day, -1)
    }
  }

  days
}

// The day is in one of the periods, and in `known` too.
spec fn is_in_known_part(periods: [Period], known: Period, day: Date) -> Bool {
  known.first <= day <= known.last and any period in periods { period.first <= day <= period.last }
}

fn counts(note: Viewing, guess: Guess, today: Date) -> Bool {
  is_superseded =
    note.precedes_guess or (guess.made_on is some(made_on) and note.noted_on < made_on)
  note.noted_on <= today and not is_superseded
}

pub Pace is Shown {
  fn text(self) -> Text {
    source = if @days_observed == 0 {
      "a guess"
    } else if @days_observed < shortest_sample_days {
      "from a guess and {@days_observed} days of notes"
    } else {
      "from {@days_observed} days of notes"
    }

    "{layout.duration(@weekly_minutes)} a week ({source})"
  }
}
