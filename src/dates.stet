// Arithmetic on the dates around today, which is never near either end of the calendar.
import time { Date }

pub fn days_after(day: Date, count: Int) -> Date {
  day.plus_days(count) else panic("the date is far from the calendar's ends")
}

pub fn months_after(day: Date, count: Int) -> Date {
  day.plus_months(count) else panic("the date is far from the calendar's ends")
}

// Whether a date is too near an end of the calendar for this arithmetic.
pub fn is_extreme(day: Date) -> Bool { day.year == 0 or day.year == 9999 }

// The days from `first` through `last`. There are none if `last` is the earlier.
pub data Period { first: Date, last: Date }

pub spec fn Period.has(self, day: Date) -> Bool { @first <= day <= @last }

pub spec fn is_in(periods: [Period], day: Date) -> Bool {
  any period in periods { period.has(day) }
}

pub fn Period.overlap(self, other: Period) -> Period? {
  claim every day: Date {
    (result is some(both) and both.has(day)) == (@has(day) and other.has(day))
  }

  both = Period { first: max(@first, other.first), last: min(@last, other.last) }
  if both.first <= both.last { both } else { none }
}

pub fn Period.before(self, end: Date) -> Period? {
  claim every day: Date {
    (result is some(part) and part.has(day)) == (@has(day) and day < end)
  }

  if end <= @first { return none }
  Period { first: @first, last: min(@last, days_after(end, -1)) }
}

fn Period.after(self, start: Date) -> Period? {
  claim every day: Date {
    (result is some(part) and part.has(day)) == (@has(day) and start < day)
  }

  if @last <= start { return none }
  Period { first: max(@first, days_after(start, 1)), last: @last }
}

// The parts of the period that are in none of the gaps.
pub fn Period.without(self, gaps: [Period]) -> List<Period> {
  claim every day: Date { is_in(result, day) == (@has(day) and not is_in(gaps, day)) }

  var parts: List<Period> = [self]
  for at, gap in gaps {
    invariant every day: Date {
      is_in(parts, day) == (@has(day) and not is_in(gaps[..at], day))
    }

    if gap.last < gap.first { continue }
    parts = parts.filter_map(part => part.before(gap.first))
      + parts.filter_map(part => part.after(gap.last))
  }

  parts
}

pub fn overlaps(periods: [Period], others: [Period]) -> List<Period> {
  claim every day: Date {
    is_in(result, day) == (is_in(periods, day) and is_in(others, day))
  }

  others.flat_map(other => periods.filter_map(period => period.overlap(other)))
}
