// A household's progress through one show.
import json { Json }
import time { Date }
import ./dates { Period, days_after, is_in }
import ./listing { Episode, Minutes }
import ./names { Name }
import ./numbering { Code, Place }

pub type Interest = favorite | wish | unplanned

pub data Progress {
  title: Name,
  interest: Interest,
  place: Place,
  viewings: List<Viewing> = [],
  wished_on: Date? = none,  // A wish from before this was saved counts on all days.

  // The date of the latest `postpone`. The plan and `status` go by this alone.
  put_off_until: Date? = none,

  // The days of every wait, past or present, which are only used to learn the hours. The date can't
  // be worked out from them, since a `postpone` from before these were saved has none.
  days_put_off: List<Period> = [],
}

pub data Viewing {
  noted_on: Date,
  code: Code,
  minutes: Minutes,
  precedes_guess: Bool = false,  // The guess of hours was made on the same day, but after it.
}

pub Viewing is Json { omits_defaults = true }

// The day that the show is put off until, if that's still to come.
pub fn Progress.put_off_after(self, today: Date) -> Date? {
  day = try @put_off_until
  if today < day { day } else { none }
}

// Replaces the date. Today's takes it off.
pub fn Progress.put_off(edit self, until: Date, today: Date) {
  claim identical(self, Progress {
    ..old self,
    put_off_until: if today < until { until } else { none },
    days_put_off: @days_put_off,
  })

  // It's put off from today through the day before its date, and earlier days stay as they were.
  claim every day: Date {
    is_in(@days_put_off, day)
      == if day < today { is_in(old @days_put_off, day) } else { day < until }
  }

  @days_put_off = @days_put_off.filter_map(period => period.before(today))
  @put_off_until = none
  if today < until {
    @days_put_off.push(Period { first: today, last: days_after(until, -1) })
    @put_off_until = until
  }
}

// Takes the date off, and ends any wait. The days that it was put off for until now are kept.
pub fn Progress.stop_putting_off(edit self, today: Date) { @put_off(until: today, today: today) }

pub fn Progress.unseen(self, episodes: [Episode]) -> List<Episode> {
  claim every episode in episodes { result.has(episode) == not @place.has_seen(episode.code) }

  episodes.filter(episode => not @place.has_seen(episode.code))
}

// Notes every unseen episode through `last`, and returns them. Noting one again changes nothing.
pub fn Progress.watch_through(
  edit self,
  episodes: [Episode],
  last: Code,
  today: Date,
) -> List<Viewing> {
  // Whatever its date, a note takes back no earlier one, and marks nothing past `last` as seen.
  claim every code: Code {
    @place.has_seen(code) == ((old @place).has_seen(code) or code <= last)
  }

  claim @viewings == old @viewings + result
  claim every episode in episodes {
    if episode.code <= last and not (old @place).has_seen(episode.code) {
      result.has(Viewing { noted_on: today, code: episode.code, minutes: episode.minutes })
    }
  }

  claim every note in result { note.code <= last and not (old @place).has_seen(note.code) }

  if @place.has_seen(last) { return [] }
  seen = @unseen(episodes)
    .filter(episode => episode.code <= last)
    .map(episode => Viewing { noted_on: today, code: episode.code, minutes: episode.minutes })
  @place = :after(last)
  @viewings.extend(seen)
  seen
}

// Moves the place without adding any hours. Moving it back undoes the notes from there on.
pub fn Progress.resume_at(edit self, next: Code) {
  claim every code: Code { @place.has_seen(code) == (code < next) }
  claim every note in old @viewings { @viewings.has(note) == (note.code < next) }

  @place = :before(next)
  @viewings.retain(viewing => viewing.code < next)
}
