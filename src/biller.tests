// Plays a service's part a day at a time, as a model of what the notes about it lead to.
import time { Date }
import ./dates { Period, days_after, months_after }
import ./subscription { Note }

// The months that it charges for, up to `last`. Of one day's notes, the earlier acts first.
pub fn months_charged(notes: [Note], last: Date) -> List<Period> {
  first = notes.map(note => note.day).min() else return []
  var months = List<Period>(), is_on = false, billing_day: time.Day = 1
  for day in first.through(last) {
    if is_on and not is_paid(months, day) { months.push(month_from(day, billing_day)) }
    for note in notes {
      if note.day != day { continue }
      is_on = note.action != :canceled
      if note.action is :renews(renewal) {
        if is_paid(months, day) and months.last()?.last == days_after(renewal, -1) { continue }
        if is_paid(months, day) { _ = months.pop() }
        billing_day = renewal.day
        months.push(month_from(months_after(renewal, -1), billing_day))
      } else if is_on and not is_paid(months, day) {
        billing_day = day.day
        months.push(month_from(day, billing_day))
      }
    }
  }

  months
}

fn is_paid(months: [Period], day: Date) -> Bool {
  months.last() is some(month) and day <= month.last
}

fn month_from(first: Date, billing_day: time.Day) -> Period {
  Period { first, last: days_after(months_after(first, 1).with_day(billing_day), -1) }
}
