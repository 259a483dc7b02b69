// Viewing time is counted in sevenths of a minute. A week's minutes are shared evenly among its
// seven days, and in this unit a day's share is a whole number, so nothing is lost by rounding.
import time { Date }

pub fn of_minutes(minutes: Int) -> Int { minutes * 7 }

pub fn in_a_day(weekly_minutes: Size) -> Size { weekly_minutes }

// The time in the days from `first` through `last`.
pub fn in_days(first: Date, last: Date, weekly_minutes: Size) -> Int {
  (time.days_between(first, last) + 1) * in_a_day(weekly_minutes)
}
