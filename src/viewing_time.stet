// Shares the household's weekly hours evenly among the days, and tracks how much of each is free.
// An episode may run past its day's share, and then it uses up the following days'.
import time { Date }
import ./dates { days_after }
import ./listing { Minutes }
import ./sevenths

// `day_length` and `free` are in sevenths.
pub type ViewingTime { first_day: Date, day_length: Size, free: List<Int> }

pub fn ViewingTime.new(first_day: Date, last_day: Date, weekly_minutes: Size) -> ViewingTime {
  days = time.days_between(first_day, last_day) + 1
  day_length = sevenths.in_a_day(weekly_minutes)
  ViewingTime { first_day, day_length, free: List.filled(days, Int(day_length)) }
}

pub fn ViewingTime.is_full(self, day: Date) -> Bool { @free[@index_of(day)] == 0 }

// Whether an episode can start on this day without running into time that's already taken.
pub fn ViewingTime.has_room(self, day: Date, minutes: Minutes) -> Bool {
  if @is_full(day) { return false }
  var needed = sevenths.of_minutes(minutes)
  for offset, free in @free[@index_of(day)..] {
    if needed <= free { break }
    if offset > 0 and free < @day_length { return false }
    needed -= free
  }

  true
}

// The later days whose time an episode would use, if it were started on this one.
pub fn ViewingTime.overrun(self, day: Date, minutes: Minutes) -> List<Date> {
  var days = List<Date>(), needed = sevenths.of_minutes(minutes)
  for offset, free in @free[@index_of(day)..] {
    if needed <= 0 { break }
    if offset > 0 { days.push(days_after(day, offset)) }
    needed -= free
  }

  days
}

pub fn ViewingTime.spend(edit self, day: Date, minutes: Minutes) {
  require @has_room(day, minutes)

  start = @index_of(day)
  var needed = sevenths.of_minutes(minutes)
  for edit free in @free[start..] {
    used = min(needed, free)
    free -= used
    needed -= used
    if needed == 0 { break }
  }
}

fn ViewingTime.index_of(self, day: Date) -> Int { time.days_between(@first_day, day) }
