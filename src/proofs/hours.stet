// The rules about waiting and idle days, for any household.
part of household

// Waiting with nothing to watch never changes the hours, however long it lasts. `home` is what
// `was` has become by today, perhaps with more renewals, or a list with new seasons.
pub proof fn waiting_keeps_the_hours(was: Household, then: Date, home: Household, today: Date) {
  require was.pace_on(then) returns _, home.pace_on(today) returns _
  require then <= today, home.guess == was.guess, home.shows == was.shows
  require every show in home.shows {
    every note in show.viewings { note.noted_on <= then }
  }

  require every day: Date {
    if day <= then { home.could_watch(day) == was.could_watch(day) }
  }

  // The wait began a week earlier, since an idle day only counts once it's a week old.
  require every day: Date {
    if time.days_between(day, then) < 7 and day <= today { not home.could_watch(day) }
  }

  claim home.pace_on(today) == was.pace_on(then)

  prove every note in was.viewings() { note.noted_on <= then }

  notes = was.notes_in_use(then)
  prove home.notes_in_use(today) == notes
  (earlier, later) = (was.chances_by(then), home.chances_by(today))

  pace.same_days_same_pace(
    home.guess,
    notes,
    was.pace_on(then),
    earlier,
    then,
    home.pace_on(today),
    later,
    today,
  )
}

// So the renewals that fall due during a wait are no exception.
pub proof fn renewals_keep_the_past(was: Household, then: Date, home: Household, day: Date) {
  require was.is_caught_up(then), home.has_only_renewed_since(was), day <= then
  claim home.could_watch(day) == was.could_watch(day)

  prove every index, earlier in was.subscriptions {
    home.subscriptions[index].service == earlier.service
      and home.subscriptions[index].is_paid_on(day) == earlier.is_paid_on(day)
  }
}

// After 56 days with something to watch and no note, which are all a week old, no hours are left.
pub proof fn idle_days_count(home: Household, today: Date) {
  require home.pace_on(today) returns _
  require home.notes_in_use(today).size > 0
  require every note in home.notes_in_use(today) {
    time.days_between(note.noted_on, today) >= 7 + 56
  }

  require every day: Date {
    if 7 <= time.days_between(day, today) < 7 + 56 { home.could_watch(day) }
  }

  claim home.pace_on(today) == Pace { weekly_minutes: 0, days_observed: 56 }

  pace.idle_days_push_out_notes(
    home.guess,
    home.notes_in_use(today),
    home.pace_on(today),
    home.chances_by(today),
    today,
  )
}
