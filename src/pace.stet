// Learns how much the household really watches.
import time { Date }
import ./dates { Period, days_after }
import ./layout
import ./progress { Viewing }

pub type WeeklyMinutes = Int where 0 <= it <= 7 * 24 * 60

// The household's own estimate. Notes from before it was made don't count.
pub data Guess { weekly_minutes: WeeklyMinutes = 7 * 60, made_on: Date? = none }

pub data Pace { weekly_minutes: Size, days_observed: Size }

// Habits change, so only this many of the days that count are remembered.
const longest_memory_days = 56

// Until the notes cover this long, the guess stands in for the missing days.
const shortest_sample_days = 28

// A day counts if a note covers it, or if it's in `chances`, when there was something to watch.
pub fn learn(guess: Guess, viewings: [Viewing], chances: [Period], today: Date) -> Pace {
  notes = viewings.filter(viewing => counts(viewing.noted_on, guess, today))
  days = notes.map(note => note.noted_on)
  (some(first_note), some(last_note)) = (days.min(), days.max())
    else return Pace { weekly_minutes: guess.weekly_minutes, days_observed: 0 }

  // A note covers the week that ends with it. The days since the last one may not have been noted
  // yet, so they only count as idle once they're a week old.
  known = Period { first: week_to(first_note).first, last: max(last_note, days_after(today, -7)) }
  counted = latest_days(days.map(day => week_to(day)) + chances, known)
  days_observed = counted.size
  days_guessed = max(shortest_sample_days - days_observed, 0)
  minutes = notes.filter(note => counted.has(note.noted_on)).sum(note => note.minutes)
  weekly_minutes =
    (minutes * 7 + guess.weekly_minutes * days_guessed) / (days_observed + days_guessed)
  Pace { weekly_minutes, days_observed }
}

fn week_to(last: Date) -> Period { Period { first: days_after(last, -6), last } }

// As many days as are remembered, going back through those of `known` that are in any period.
fn latest_days(periods: [Period], known: Period) -> List<Date> {
  // A day that doesn't count is never taken, and no day is taken twice.
  claim every day in result { is_in(periods, known, day) }
  claim every i in 1..result.size { result[i] < result[i - 1] }

  // A day that counts is only left out once there are 56 later ones.
  claim result.size <= 56
  claim every day: Date {
    if is_in(periods, known, day) and not result.has(day) {
      result.size == 56 and every later in result { day < later }
    }
  }

  var days = List<Date>(), day = known.last
  by_end = periods.sorted_by(period => period.last)
  for at, period in reverse by_end {
    invariant day <= known.last and days.size <= 56
    invariant every taken in days { day < taken and is_in(periods, known, taken) }

    invariant days.size == 56 or every done in by_end[at..] { day < max(done.first, known.first) }

    day = min(day, period.last)
    while day >= max(period.first, known.first) and days.size < longest_memory_days {
      invariant day <= known.last and day <= period.last and days.size <= 56
      invariant every other: Date {
        if other > day and is_in(periods, known, other) {
          days.has(other) or (days.size == 56 and every later in days { other < later })
        }
      }

      invariant days.size == 56
        or every done in by_end[at + 1..] { day < max(done.first, known.first) }

      days.push(day)
      day = days_after(day, -1)
    }
  }

  days
}

spec fn is_in(periods: [Period], known: Period, day: Date) -> Bool {
  known.first <= day <= known.last and any period in periods { period.first <= day <= period.last }
}

fn counts(noted_on: Date, guess: Guess, today: Date) -> Bool {
  is_superseded = guess.made_on is some(made_on) and noted_on < made_on
  noted_on <= today and not is_superseded
}

pub Pace is Shown {
  fn text(self) -> Text {
    source = if @days_observed == 0 {
      "a guess"
    } else if @days_observed < shortest_sample_days {
      "from a guess and {@days_observed} days of notes"
    } else {
      "from {@days_observed} days of notes"
    }

    "{layout.duration(@weekly_minutes)} a week ({source})"
  }
}
