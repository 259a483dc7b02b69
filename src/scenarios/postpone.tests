// `postpone`, and what it does to the plan and the hours.
import server/scenarios { read_file, run_command, write_file }
import ./tool {
  Setup, refusal, saved_file, says, says_in_2027, says_on, wait_until, with_household, with_list,
}

test "only a wish or a favorite is put off, and only until a date" with scenarios {
  with_list(() => {
    _ = says("watched Harbor S1E1")
    for arguments in ["postpone Harbor", "postpone Harbor March", "postpone Harbor 2028-02-30"] {
      expect run_command(arguments).exit_code == 2
    }

    expect says("postpone Harbor 2028-01-10") == "Harbor isn't put off."
    _ = says("drop Harbor")
    (title, day) = (each("Harbor", "Orbit"), each("2028-01-10", "2028-03-01"))
    expect refusal("postpone {title} {day}") == "{title} isn't a wish or a favorite"
  })
}

test "the date is kept until it's replaced or the show is dropped" with scenarios {
  with_list(() => {
    _ = says("wish Harbor")
    for day in ["2028-03-01", "9999-12-31", "2028-01-11"] {
      _ = says("postpone Harbor {day}")
      expect says("status").ends_with("left  put off until {day}")
    }

    for command in [
      "favorite Harbor --first",
      "wish Harbor",
      "watched Harbor S1E2",
      "resume Harbor S1E1",
      "update list",
    ] {
      _ = says(command)
      expect says("status").ends_with("left  put off until 2028-01-11")
    }

    for command in ["drop Harbor", "wish Harbor"] {
      _ = says(command)
      expect says("status").ends_with("16 left")
    }
  })
}

const moor_list = """
  service Acorn, 12
    show Moor
      S1E1-4 60m from 2026-06-01
  service Birch, 10
    show Tide
      S1E1-3 60m from 2026-06-01
  """

const moor_and_tide = Setup {
  list: moor_list,
  commands: ["budget 15", "favorite Moor", "wish Tide"],
}

test "a favorite that's put off leaves its time and money to a wish" with scenarios {
  page = """
    Plan for Fri 2027-01-08, from the list of 2027-01-08
    Viewing: 7h a week (a guess)

    Watch next
      Fri 2027-01-08  Tide S1E1  1h  Birch
      Sat 2027-01-09  Tide S1E2  1h  Birch
      Sun 2027-01-10  Tide S1E3  1h  Birch

    Subscriptions
      Start   Birch  on 2027-01-08  10.00 for 3h of Tide
      Cancel  Birch  by 2027-02-07  or it charges 10.00 the next day
      Start   Acorn  on 2027-03-10  12.00 for 4h of Moor

    Has to wait
      Moor is put off until 2027-03-10.

    January 2027: 10.00 planned, of 15.00
      Tide  S1E1 to S1E3  3h  Birch

    February 2027: 0.00 planned, of 15.00
      Nothing to watch.

    March 2027: 12.00 planned, of 15.00
      Moor  S1E1 to S1E4  4h  Acorn
    """
  remembered = """
    Budget: 15.00 a month
    Viewing: 7h a week (a guess)
    List: updated on 2027-01-08

    Services
      Acorn  12.00  not subscribed
      Birch  10.00  not subscribed

    Shows
      Moor  favorite  starting at S1E1  4 left  put off until 2027-03-10
      Tide  wish      starting at S1E1  3 left
    """
  with_household(moor_and_tide, () => {
    expect says_in_2027("postpone moor 2027-03-10") == "Moor is put off until 2027-03-10."
    expect refusal("postpone Moor 2027-01-07 --date 2027-01-08") == "2027-01-07 has passed"
    expect says_in_2027("plan --months 2") == page
    expect says_in_2027("status") == remembered
  })
}

test "a further wait is explained, and from its day on a show isn't put off" with scenarios {
  page = """
    Plan for Fri 2027-01-08, from the list of 2027-01-08
    Viewing: 7h a week (a guess)

    Watch next
      Fri 2027-01-08  Moor S1E1  1h  Acorn
      Sat 2027-01-09  Moor S1E2  1h  Acorn
      Sun 2027-01-10  Moor S1E3  1h  Acorn
      Mon 2027-01-11  Moor S1E4  1h  Acorn

    Subscriptions
      Start   Acorn  on 2027-01-08  12.00 for 4h of Moor
      Start   Birch  on 2027-02-01  10.00 for 3h of Tide
      Cancel  Acorn  by 2027-02-07  or it charges 12.00 the next day
      Cancel  Birch  by 2027-02-28  or it charges 10.00 the next day

    Has to wait
      Tide is put off until 2027-01-20.
      Tide S1E1 waits until 2027-02-01: January's budget has no room for Birch.

    January 2027: 12.00 planned, of 15.00
      Moor  S1E1 to S1E4  4h  Acorn

    February 2027: 10.00 planned, of 15.00
      Tide  S1E1 to S1E3  3h  Birch
    """
  on_the_day = """
    Plan for Wed 2027-01-20, from the list of 2027-01-08
    Viewing: 7h a week (a guess)

    Watch next
      Wed 2027-01-20  Moor S1E1  1h  Acorn
      Thu 2027-01-21  Moor S1E2  1h  Acorn
      Fri 2027-01-22  Moor S1E3  1h  Acorn
      Sat 2027-01-23  Moor S1E4  1h  Acorn

    Subscriptions
      Start   Acorn  on 2027-01-20  12.00 for 4h of Moor
      Start   Birch  on 2027-02-01  10.00 for 3h of Tide
      Cancel  Acorn  by 2027-02-19  or it charges 12.00 the next day
      Cancel  Birch  by 2027-02-28  or it charges 10.00 the next day

    Has to wait
      Tide S1E1 waits until 2027-02-01: January's budget has no room for Birch.

    January 2027: 12.00 planned, of 15.00
      Moor  S1E1 to S1E4  4h  Acorn

    February 2027: 10.00 planned, of 15.00
      Tide  S1E1 to S1E3  3h  Birch
    """
  with_household(moor_and_tide, () => {
    _ = says_in_2027("postpone Moor 2027-03-10")
    expect says_in_2027("postpone Moor 2027-01-08") == "Moor isn't put off."
    expect says_in_2027("postpone Tide 2027-01-20") == "Tide is put off until 2027-01-20."
    expect says_in_2027("plan --months 1") == page
    expect says_on("2027-01-20", "plan --months 1") == on_the_day
    expect says_on("2027-01-19", "status").ends_with("3 left  put off until 2027-01-20")
    expect says_on("2027-01-20", "status").ends_with("3 left")
  })
}

test "a favorite that's put off until it has left is still pointed out" with scenarios {
  with_list(() => {
    _ = says("budget 20")
    _ = says("favorite Orbit")
    _ = says("postpone Orbit {each("2028-01-13", "9999-12-31")}")
    page = says("plan")
    expect page.contains("WARNING: Orbit leaves Max after 2028-01-12, before you finish it.")
    expect page.contains("Watch next\n  Nothing is planned.")
  })
}

const pinned_moor = Setup {
  list: "service Acorn, 10\nshow Moor\nS1E1-30 60m from 2026-01-01",
  day: "2026-10-01",
  commands: ["budget 15", "subscribed Acorn", "pin Acorn", "favorite Moor"],
}

fn watch_a_week_and_put_off(until: Str) {
  _ = says_on("2026-10-08", "watched Moor S1E7")
  expect says_on("2026-10-08", "postpone Moor {until}") == "Moor is put off until {until}."
}

fn viewing_on(day: Str) -> Text { says_on(day, "status").lines()[1].trim_prefix("Viewing: ") }

test "waiting for a show that's put off leaves the hours alone, but idle days don't"
    with scenarios {
  page = """
    Plan for Tue 2026-12-01, from the list of 2026-10-01
    Viewing: 7h a week (from a guess and 7 days of notes)

    Watch next
      Tue 2026-12-01  Moor S1E8   1h  Acorn
      Wed 2026-12-02  Moor S1E9   1h  Acorn
      Thu 2026-12-03  Moor S1E10  1h  Acorn
      Fri 2026-12-04  Moor S1E11  1h  Acorn
      Sat 2026-12-05  Moor S1E12  1h  Acorn
      Sun 2026-12-06  Moor S1E13  1h  Acorn
      Mon 2026-12-07  Moor S1E14  1h  Acorn

    Pinned
      Acorn  10.00 for nothing that's planned

    December 2026: 10.00 paid and 0.00 planned, of 15.00
      Moor  S1E8 to S1E30  23h  Acorn

    January 2027: 10.00 pinned and 0.00 planned, of 15.00
      Nothing to watch.
    """
  with_household(pinned_moor, () => {
    watch_a_week_and_put_off("2026-12-01")
    expect says_on("2026-12-01", "plan --months 1") == page
    expect says_on("2026-12-15", "postpone Moor 2027-01-08") == "Moor is put off until 2027-01-08."
    expect says_in_2027("status") == """
      Budget: 15.00 a month
      Viewing: 3h 30m a week (from a guess and 21 days of notes)
      List: updated on 2026-10-01

      Services
        Acorn  10.00  renews on 2027-02-01, pinned

      Shows
        Moor  favorite  seen through S1E7  23 left
      """
  })
}

test "a wait that's ended early still doesn't count, and the days after it do" with scenarios {
  with_household(pinned_moor, () => {
    watch_a_week_and_put_off(each("2027-03-01", "9999-12-31"))
    _ = says_on(each("2026-11-01", "2026-12-01"), "postpone Moor 2026-12-01")
    expect viewing_on("2026-12-21") == "3h 30m a week (from a guess and 21 days of notes)"
  })
}

test "dropping a show ends its wait" with scenarios {
  with_household(pinned_moor, () => {
    watch_a_week_and_put_off("2027-03-01")
    _ = says_on("2026-12-01", "drop Moor")
    _ = says_on(each("2026-10-08", "2026-12-01"), "wish Moor")
    expect viewing_on("2026-12-21") == "3h 30m a week (from a guess and 21 days of notes)"
  })
}

test "a postpone that's noted late takes over from its own day" with scenarios {
  with_household(pinned_moor, () => {
    watch_a_week_and_put_off("2026-11-01")
    _ = says_on("2026-11-20", "postpone Moor 2027-03-01")
    _ = says_on("2026-10-20", "postpone Moor 2026-12-01")
    expect viewing_on("2026-12-21") == "3h 30m a week (from a guess and 21 days of notes)"
  })
}

test "a postpone from before its days were saved still counts as something to watch"
    with scenarios {
  with_list(() => {
    _ = says("subscribed Flix")
    _ = says("watched Harbor S1E2")
    hours = says("status --date 2028-03-01").lines()[1]
    saved = read_file(saved_file) else panic("it was just saved")
    write_file(saved_file, saved.replace(`,"days_put_off":[]`, `,"put_off_until":"2028-06-01"`))
    expect says("status").ends_with("put off until 2028-06-01")
    expect says("status --date 2028-03-01").lines()[1] == hours

    // A new date only counts from its own day.
    wait_until("2028-02-01")
    idle = says("status --date 2028-02-07").lines()[1]
    _ = says("postpone Harbor 2028-06-01")
    expect says("status --date 2028-06-01").lines()[1] == idle
  })
}
