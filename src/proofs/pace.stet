// Lemmas for the rules about waiting and idle days, which hours.stet states.
part of pace

// The hours can only change when the notes do, or the days that count.
pub proof fn same_days_same_pace(
  guess: Guess,
  notes: [Viewing],
  was: Pace,
  old_chances: [Period],
  then: Date,
  now: Pace,
  chances: [Period],
  today: Date,
) {
  require is_learned(was, guess, notes, old_chances, then)
  require is_learned(now, guess, notes, chances, today)
  require every day: Date {
    does_count(day, notes, old_chances, then) == does_count(day, notes, chances, today)
  }

  claim now == was

  prove every a: List<Date> {
    every b: List<Date> {
      if are_latest(a, notes, chances, today) and are_latest(b, notes, chances, today) { a == b }
    }
  } by {
    one_latest(a, b, min(a.size, b.size), notes, chances, today)
    if a.size < b.size { descends(b, a.size) }
    if b.size < a.size { descends(a, b.size) }
  }
}

pub proof fn idle_days_push_out_notes(
  guess: Guess,
  notes: [Viewing],
  pace: Pace,
  chances: [Period],
  today: Date,
) {
  require is_learned(pace, guess, notes, chances, today), notes.size > 0
  require every note in notes { time.days_between(note.noted_on, today) >= 7 + 56 }
  require every day: Date {
    if 7 <= time.days_between(day, today) < 7 + 56 { dates.is_in(chances, day) }
  }

  claim pace.weekly_minutes == 0 and pace.days_observed == 56

  prove every days: List<Date> {
    if are_latest(days, notes, chances, today) { days.size == 56 and minutes_on(days, notes) == 0 }
  } by {
    takes_each_day(days, 56, notes, chances, today)
    prove every note in notes { not days.has(note.noted_on) }
  }
}

proof fn takes_each_day(days: [Date], size: Int, notes: [Viewing], chances: [Period], today: Date) {
  require are_latest(days, notes, chances, today), 0 <= size <= 56, notes.size > 0
  require time.days_between(notes[0].noted_on, today) >= 7 + 56
  require every day: Date {
    if 7 <= time.days_between(day, today) < 7 + 56 { does_count(day, notes, chances, today) }
  }

  claim size <= days.size and every i in 0..size { time.days_between(days[i], today) <= 7 + i }

  if size > 0 {
    takes_each_day(days, size - 1, notes, chances, today)
    if today.plus_days(-6 - size) is some(due) {
      prove every i in 0..size - 1 { due < days[i] }
      descends(days, size - 1)
    }
  }
}

proof fn one_latest(
  a: [Date],
  b: [Date],
  size: Int,
  notes: [Viewing],
  chances: [Period],
  today: Date,
) {
  require are_latest(a, notes, chances, today), are_latest(b, notes, chances, today)
  require 0 <= size <= a.size, size <= b.size
  claim every i in 0..size { a[i] == b[i] }

  if size > 0 {
    one_latest(a, b, size - 1, notes, chances, today)
    descends(a, size - 1)
    descends(b, size - 1)
    prove does_count(a[size - 1], notes, chances, today)
      and does_count(b[size - 1], notes, chances, today)
    prove not (a[size - 1] < b[size - 1])
    prove not (b[size - 1] < a[size - 1])
  }
}

proof fn descends(days: [Date], at: Int) {
  require 0 <= at < days.size, every i in 1..days.size { days[i] < days[i - 1] }
  claim every i in 0..at { days[at] < days[i] }
  claim every i in at + 1..days.size { days[i] < days[at] }
}
