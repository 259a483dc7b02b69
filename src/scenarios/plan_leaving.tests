// `plan`, with shows that are leaving.
import server/scenarios
import ./households { move_in }
import ./tool { Setup, says, says_in_2027, with_household, with_list }

test "a favorite that leaves after the plan's end is still pointed out" with scenarios {
  with_list(() => {
    move_in()
    _ = says(
      "update -",
      "service Max, 8\nshow Orbit\nS1E1-999 60m from 2026-01-01 until 2029-06-30",
    )
    expect says("plan --months 1").contains("WARNING: Orbit leaves Max after 2029-06-30, perhaps")
  })
}

test "a wish that's leaving goes ahead of a favorite that runs past the plan's end" with scenarios {
  listed = """
    service Acorn, 10
    show Moor
    S1E1-120 60m from 2026-01-01
    service Birch, 5
    show Film
    S1E1 90m from 2026-01-01 until 2027-01-31
    """
  page = """
    Plan for Fri 2027-01-08, from the list of 2027-01-08
    Viewing: 2h a week (a guess)

    Watch next
      Fri 2027-01-08  Film S1E1  1h 30m  Birch
      Wed 2027-01-13  Moor S1E1  1h      Acorn

    Subscriptions
      Start   Birch  on 2027-01-08  5.00 for 1h 30m of Film
      Start   Acorn  on 2027-01-13  10.00 for 9h of Moor
      Cancel  Birch  by 2027-02-07  or it charges 5.00 the next day
      Keep    Acorn  on 2027-02-13  10.00 for 8h of Moor

    Has to wait
      Moor S1E111 isn't planned: your viewing hours don't reach it sooner.

    January 2027: 15.00 planned, of 15.00
      Film  S1E1          1h 30m  Birch
      Moor  S1E1 to S1E6  6h      Acorn

    February 2027: 10.00 planned, of 15.00
      Moor  S1E7 to S1E14  8h  Acorn
    """
  setup = Setup { list: listed, commands: ["budget 15", "hours 2", "favorite Moor", "wish Film"] }
  with_household(setup, () => { expect says_in_2027("plan --months 1") == page })
}

test "a show is watched between the seasons of another, if they leave on different days"
    with scenarios {
  listed = """
    service Acorn, 10
    show Moor
    S1E1-8 60m from 2026-01-01 until 2027-01-31
    S2E1-30 60m from 2026-01-01 until 2027-12-31
    show Fen
    S1E1-20 60m from 2026-01-01 until 2027-02-15
    """
  page = """
    Plan for Fri 2027-01-08, from the list of 2027-01-08
    Viewing: 7h a week (a guess)

    Watch next
      Fri 2027-01-08  Moor S1E1  1h  Acorn
      Sat 2027-01-09  Moor S1E2  1h  Acorn
      Sun 2027-01-10  Moor S1E3  1h  Acorn
      Mon 2027-01-11  Moor S1E4  1h  Acorn
      Tue 2027-01-12  Moor S1E5  1h  Acorn
      Wed 2027-01-13  Moor S1E6  1h  Acorn
      Thu 2027-01-14  Moor S1E7  1h  Acorn

    Subscriptions
      Start   Acorn  on 2027-01-08  10.00 for 31h of Moor, Fen
      Keep    Acorn  on 2027-02-08  10.00 for 27h of Moor
      Cancel  Acorn  by 2027-03-07  or it charges 10.00 the next day

    Has to wait
      Moor S2E1 waits until 2027-02-05: your viewing hours don't reach it sooner.
      Fen S1E1 waits until 2027-01-16: your viewing hours don't reach it sooner.

    January 2027: 10.00 planned, of 15.00
      Moor  S1E1 to S1E8   8h   Acorn
      Fen   S1E1 to S1E16  16h  Acorn

    February 2027: 10.00 planned, of 15.00
      Fen   S1E17 to S1E20  4h   Acorn
      Moor  S2E1 to S2E24   24h  Acorn

    March 2027: 0.00 planned, of 15.00
      Moor  S2E25 to S2E30  6h  Acorn
    """
  setup = Setup { list: listed, commands: ["budget 15", "favorite Moor", "favorite Fen"] }
  with_household(setup, () => { expect says_in_2027("plan --months 2") == page })
}

test "a lesser show isn't saved if a price rise would then stop a greater one" with scenarios {
  listed = """
    service Acorn, 10
    price 20 from 2027-03-01
    show Moor
    S1E1-59 60m from 2026-01-01
    show Fen
    S1E1-20 60m from 2026-01-01 until 2027-02-28
    """
  page = """
    Plan for Fri 2027-01-08, from the list of 2027-01-08
    Viewing: 7h a week (a guess)

    WARNING: Fen leaves Acorn after 2027-02-28, before you finish it.
      By then the plan covers 0 of the 20 left.

    Watch next
      Fri 2027-01-08  Moor S1E1  1h  Acorn
      Sat 2027-01-09  Moor S1E2  1h  Acorn
      Sun 2027-01-10  Moor S1E3  1h  Acorn
      Mon 2027-01-11  Moor S1E4  1h  Acorn
      Tue 2027-01-12  Moor S1E5  1h  Acorn
      Wed 2027-01-13  Moor S1E6  1h  Acorn
      Thu 2027-01-14  Moor S1E7  1h  Acorn

    Subscriptions
      Start   Acorn  on 2027-01-08  10.00 for 31h of Moor
      Keep    Acorn  on 2027-02-08  10.00 for 28h of Moor
      Cancel  Acorn  by 2027-03-07  or it charges 20.00 the next day

    Has to wait
      Fen S1E1 isn't planned: it leaves Acorn after 2027-02-28.

    January 2027: 10.00 planned, of 15.00
      Moor  S1E1 to S1E24  24h  Acorn

    February 2027: 10.00 planned, of 15.00
      Moor  S1E25 to S1E52  28h  Acorn

    March 2027: 0.00 planned, of 15.00
      Moor  S1E53 to S1E59  7h  Acorn
    """
  setup = Setup { list: listed, commands: ["budget 15", "favorite Moor", "favorite Fen"] }
  with_household(setup, () => { expect says_in_2027("plan --months 2") == page })
}

test "a favorite that a gap in the list stops is warned about too" with scenarios {
  listed = """
    service Acorn, 20
    show Moor
    S1E1-2 60m from 2026-01-01
    S1E4 60m from 2026-01-01 until 2028-06-30
    """
  page = """
    Plan for Fri 2027-01-08, from the list of 2027-01-08
    Viewing: 7h a week (a guess)

    WARNING: Moor leaves Acorn after 2028-06-30, perhaps before you finish it.
      Up to its end on 2028-01-31, the plan covers 2 of the 3 left.

    Watch next
      Fri 2027-01-08  Moor S1E1  1h  Acorn
      Sat 2027-01-09  Moor S1E2  1h  Acorn

    Subscriptions
      Cancel  Acorn  by 2027-02-07  or it charges 20.00 the next day

    Has to wait
      Moor stops after S1E2: the list skips to S1E4.

    January 2027: 20.00 paid already, which is over the budget, and 0.00 planned
      Moor  S1E1 to S1E2  2h  Acorn

    February 2027: 0.00 planned, of 15.00
      Nothing to watch.
    """
  setup = Setup { list: listed, commands: ["budget 15", "favorite Moor", "subscribed Acorn"] }
  with_household(setup, () => { expect says_in_2027("plan --months 1") == page })
}
