// `plan`, where one month can do the work of two.
import server/scenarios
import ./tool { Setup, says_in_2027, with_household, with_tool }

fn ledger_list(ending: Str) -> Text {
  """
    service Summit, 12.99
    show Ledger
    S1E1-6 60m from 2026-08-14 {ending}
    S2E1-6 60m from 2027-02-08 weekly
    show Film
    S1E1 120m from 2026-01-01
    """
}

fn resume_ledger(ending: Str = "") {
  expect says_in_2027("update -", ledger_list(ending)) == "The list has 1 service and 2 shows."
  expect says_in_2027("budget 25") == "The budget is 25.00 a month."
  expect says_in_2027("resume Ledger S1E6") == "Your next episode of Ledger is S1E6."
}

test "a leftover episode waits for the next season's month" with scenarios {
  with_tool(() => {
    resume_ledger()
    expect says_in_2027("plan --months 2") == """
      Plan for Fri 2027-01-08, from the list of 2027-01-08
      Viewing: 7h a week (a guess)

      Watch next
        Tue 2027-02-16  Ledger S1E6  1h  Summit
        Wed 2027-02-17  Ledger S2E1  1h  Summit
        Thu 2027-02-18  Ledger S2E2  1h  Summit
        Mon 2027-02-22  Ledger S2E3  1h  Summit

      Subscriptions
        Start   Summit  on 2027-02-16  12.99 for 7h of Ledger
        Cancel  Summit  by 2027-03-15  or it charges 12.99 the next day

      Has to wait
        Ledger S1E6 waits until 2027-02-16: it's left for a later month of Summit.

      January 2027: 0.00 planned, of 25.00
        Nothing to watch.

      February 2027: 12.99 planned, of 25.00
        Ledger  S1E6 to S2E3  4h  Summit

      March 2027: 0.00 planned, of 25.00
        Ledger  S2E4 to S2E6  3h  Summit
      """
  })
}

test "a film shares that month too" with scenarios {
  with_tool(() => {
    resume_ledger()
    expect says_in_2027("wish Film") == "Film is a wish."
    expect says_in_2027("plan --months 2") == """
      Plan for Fri 2027-01-08, from the list of 2027-01-08
      Viewing: 7h a week (a guess)

      Watch next
        Tue 2027-02-16  Ledger S1E6  1h  Summit
        Wed 2027-02-17  Ledger S2E1  1h  Summit
        Thu 2027-02-18  Ledger S2E2  1h  Summit
        Fri 2027-02-19  Film S1E1    2h  Summit
        Mon 2027-02-22  Ledger S2E3  1h  Summit

      Subscriptions
        Start   Summit  on 2027-02-16  12.99 for 9h of Ledger, Film
        Cancel  Summit  by 2027-03-15  or it charges 12.99 the next day

      Has to wait
        Ledger S1E6 waits until 2027-02-16: it's left for a later month of Summit.
        Film S1E1 waits until 2027-02-19: it's left for a later month of Summit.

      January 2027: 0.00 planned, of 25.00
        Nothing to watch.

      February 2027: 12.99 planned, of 25.00
        Ledger  S1E6 to S2E3  4h  Summit
        Film    S1E1          2h  Summit

      March 2027: 0.00 planned, of 25.00
        Ledger  S2E4 to S2E6  3h  Summit
      """
  })
}

test "an episode that would leave first keeps a month of its own" with scenarios {
  with_tool(() => {
    resume_ledger("until 2027-01-31")
    _ = says_in_2027("wish Film")
    expect says_in_2027("plan --months 2") == """
      Plan for Fri 2027-01-08, from the list of 2027-01-08
      Viewing: 7h a week (a guess)

      Watch next
        Fri 2027-01-08  Ledger S1E6  1h  Summit
        Sat 2027-01-09  Film S1E1    2h  Summit

      Subscriptions
        Start    Summit  on 2027-01-08  12.99 for 3h of Ledger, Film
        Cancel   Summit  by 2027-02-07  or it charges 12.99 the next day
        Restart  Summit  on 2027-02-16  12.99 for 6h of Ledger
        Cancel   Summit  by 2027-03-15  or it charges 12.99 the next day

      Has to wait
        Ledger S2E1 waits until 2027-02-16: it's cheaper to let the season pile up first.

      January 2027: 12.99 planned, of 25.00
        Ledger  S1E6  1h  Summit
        Film    S1E1  2h  Summit

      February 2027: 12.99 planned, of 25.00
        Ledger  S2E1 to S2E3  3h  Summit

      March 2027: 0.00 planned, of 25.00
        Ledger  S2E4 to S2E6  3h  Summit
      """
  })
}

test "a subscription isn't kept for a leftover episode" with scenarios {
  with_tool(() => {
    resume_ledger()
    _ = says_in_2027("hours 3.5")
    _ = says_in_2027("resume Ledger S1E5")
    _ = says_in_2027("subscribed Summit --renews 2027-01-09")
    expect says_in_2027("plan").contains("""
      Subscriptions
        Cancel   Summit  by 2027-01-08  or it charges 12.99 the next day
        Restart  Summit  on 2027-02-17  12.99 for 7h of Ledger
        Cancel   Summit  by 2027-03-16  or it charges 12.99 the next day
      """)
  })
}

test "one service is paid for where it has all that two would" with scenarios {
  first_season = "show Zenith\nS1E1-4 60m from 2026-01-01"
  both =
    "service Max, 8\n{first_season}\nservice Flix, 10\n{first_season}\nS2E1-4 60m from 2026-01-01"
  page = """
    Plan for Fri 2027-01-08, from the list of 2027-01-08
    Viewing: 7h a week (a guess)

    Watch next
      Fri 2027-01-08  Zenith S1E1  1h  Flix
      Sat 2027-01-09  Zenith S1E2  1h  Flix
      Sun 2027-01-10  Zenith S1E3  1h  Flix
      Mon 2027-01-11  Zenith S1E4  1h  Flix
      Tue 2027-01-12  Zenith S2E1  1h  Flix
      Wed 2027-01-13  Zenith S2E2  1h  Flix
      Thu 2027-01-14  Zenith S2E3  1h  Flix

    Subscriptions
      Start   Flix  on 2027-01-08  10.00 for 8h of Zenith
      Cancel  Flix  by 2027-02-07  or it charges 10.00 the next day

    January 2027: 10.00 planned, of 25.00
      Zenith  S1E1 to S2E4  8h  Flix

    February 2027: 0.00 planned, of 25.00
      Nothing to watch.
    """
  with_household(Setup { list: both, commands: ["budget 25", "wish Zenith"] }, () => {
    expect says_in_2027("plan --months 1") == page
    expect says_in_2027("subscribed Max")
      == "Max charged 8.00 on 2027-01-08, and renews on 2027-02-08."
    expect says_in_2027("undo max") == `Took back "subscribed Max" of 2027-01-08.`
    expect says_in_2027("plan --months 1") == page
  })
}
