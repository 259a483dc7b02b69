// `hours`, and how the hours are learned. Those of a show that's put off are in postpone.tests.
import server/scenarios { read_file, write_file }
import ./tool { refusal, saved_file, says, says_in_2027, says_on, with_list, with_tool }

test "hours are learned from what's watched, and going back undoes a note" with scenarios {
  with_list(() => {
    expect says("hours 2.5") == "Starting from 2h 30m a week, and learning from your notes."
    _ = says("resume Harbor S2E1")
    expect says("status").contains("Viewing: 2h 30m a week (a guess)")
    _ = says("watched Harbor S2E8")
    expect says("status").contains("Viewing: 3h 52m a week (from a guess and 7 days of notes)")
    _ = says("resume Harbor S2E2")
    expect says("status").contains("Viewing: 2h 7m a week")
  })
}

test "new hours leave out what was noted earlier that day, but not later" with scenarios {
  with_list(() => {
    _ = says("watched Harbor S2E1")
    _ = says("hours 5")
    expect says("status").contains("Viewing: 5h a week (a guess)")
    _ = says("watched Harbor S2E2")
    expect says("status").contains("Viewing: 4h a week (from a guess and 7 days of notes)")
  })
}

test "late hours don't replace a newer guess, but a late budget does" with scenarios {
  with_list(() => {
    _ = says("hours 5 --date 2028-01-05")
    expect refusal("hours 2 --date 2028-01-04") == "the present guess is newer, from 2028-01-05"
    _ = says("hours 3 --date 2028-01-05")
    _ = says("budget 20")
    _ = says("budget 15 --date 2028-01-04")
    expect says("status").starts_with("Budget: 15.00 a month\nViewing: 3h a week (a guess)")
  })
}

// Watches the first season in a week, and cancels until the second comes out.
fn finish_first_season() {
  seasons = """
    service Summit, 12.99
    show Ledger
    S1E1-7 60m from 2026-01-01
    S2E1-4 60m from 2027-01-08 until 2027-03-31
    """
  expect says_on("2026-10-01", "update -", seasons) == "The list has 1 service and 1 show."
  expect says_on("2026-10-01", "budget 25") == "The budget is 25.00 a month."
  expect says_on("2026-10-01", "subscribed Summit")
    == "Summit charged 12.99 on 2026-10-01, and renews on 2026-11-01."
  expect says_on("2026-10-07", "watched Ledger S1E7")
    == "Noted 7 episodes (7h) of Ledger, through S1E7."
  expect says_on("2026-10-07", "canceled Summit")
    == "Summit is canceled, and is paid through 2026-10-31."
}

test "after a wait for the next season, the plan still says to restart" with scenarios {
  with_tool(() => {
    finish_first_season()
    expect says_on("2027-01-08", "plan --months 1") == """
      Plan for Fri 2027-01-08, from the list of 2026-10-01
      Viewing: 7h a week (from a guess and 7 days of notes)

      Watch next
        Fri 2027-01-08  Ledger S2E1  1h  Summit
        Sat 2027-01-09  Ledger S2E2  1h  Summit
        Sun 2027-01-10  Ledger S2E3  1h  Summit
        Mon 2027-01-11  Ledger S2E4  1h  Summit

      Subscriptions
        Restart  Summit  on 2027-01-08  12.99 for 4h of Ledger
        Cancel   Summit  by 2027-02-07  or it charges 12.99 the next day

      January 2027: 12.99 planned, of 25.00
        Ledger  S2E1 to S2E4  4h  Summit

      February 2027: 0.00 planned, of 25.00
        Nothing to watch.
      """
  })
}

test "a short wait or a very long one leaves the hours alone" with scenarios {
  day = each("2026-10-15", "2026-11-20", "9000-12-31")
  with_tool(() => {
    finish_first_season()
    expect says_on(day, "status").contains("Viewing: 7h a week (from a guess and 7 days of notes)")
  })
}

test "once the season is out and paid for, days without a note are idle" with scenarios {
  with_tool(() => {
    finish_first_season()
    expect says_on("2027-01-08", "subscribed Summit")
      == "Summit charged 12.99 on 2027-01-08, and renews on 2027-02-08."
    viewing = "Viewing: 3h 15m a week (from a guess and 22 days of notes)"
    expect says_on("2027-01-29", "plan").contains(viewing)
    expect says_on("2027-01-29", "status") == """
      Budget: 25.00 a month
      {viewing}
      List: updated on 2026-10-01

      Services
        Summit  12.99  renews on 2027-02-08

      Shows
        Ledger  wish  seen through S1E7  4 left
      """
  })
}

// Alto has been paid for since June, when the only show was finished in a week.
fn finish_only_show() {
  shows = "show Yard\nS1E1-3 60m from 2026-01-01\nshow Tides\nS1E1-7 60m from 2026-01-01"
  _ = says_on("2026-06-01", "update -", "service Alto, 10\n{shows}")
  _ = says_on("2026-06-01", "budget 15")
  _ = says_on("2026-06-01", "subscribed Alto")
  _ = says_on("2026-06-07", "watched Tides S1E7")
}

test "a new wish leaves the hours alone, after months of paying with nothing to watch"
    with scenarios {
  with_tool(() => {
    finish_only_show()
    expect says_in_2027("wish Yard") == "Yard is a wish."
    expect says_in_2027("status") == """
      Budget: 15.00 a month
      Viewing: 7h a week (from a guess and 7 days of notes)
      List: updated on 2026-06-01

      Services
        Alto  10.00  renews on 2027-02-01

      Shows
        Tides  wish  seen through S1E7  0 left
        Yard   wish  starting at S1E1   3 left
      """
    expect says_in_2027("plan").contains("Fri 2027-01-08  Yard S1E1  1h  Alto")
  })
}

test "a wish in a file from before its day was saved counts on all days" with scenarios {
  with_tool(() => {
    finish_only_show()
    _ = says_in_2027("wish Yard")
    saved = read_file(saved_file) else panic("it was just saved")
    write_file(saved_file, saved.replace(`,"wished_on":"2027-01-08"`, ""))
    _ = says_in_2027("favorite Yard")
    expect says_in_2027("status").contains("Viewing: 0m a week (from 56 days of notes)")
  })
}
