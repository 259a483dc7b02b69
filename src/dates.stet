// Arithmetic on the dates around today, which is never near either end of the calendar.
import time { Date }

pub fn days_after(day: Date, count: Int) -> Date {
  day.plus_days(count) else panic("the date is far from the calendar's ends")
}

pub fn months_after(day: Date, count: Int) -> Date {
  day.plus_months(count) else panic("the date is far from the calendar's ends")
}

// Whether a date is too near an end of the calendar for this arithmetic.
pub fn is_extreme(day: Date) -> Bool { day.year == 0 or day.year == 9999 }

// The days from `first` through `last`. There are none if `last` is the earlier.
pub data Period { first: Date, last: Date }

pub spec fn Period.has(self, day: Date) -> Bool { @first <= day <= @last }

pub spec fn is_in(periods: [Period], day: Date) -> Bool {
  any period in periods { period.has(day) }
}

pub fn Period.overlap(self, other: Period) -> Period? {
  claim every day: Date {
    (result is some(both) and both.has(day)) == (@has(day) and other.has(day))
  }

  both = Period { first: max(@first, other.first), last: min(@last, other.last) }
  if both.first <= both.last { both } else { none }
}
