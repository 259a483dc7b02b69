// The reasons that `plan` gives under "Has to wait".
import server/scenarios
import ./households { kidz_family }
import ./tool { Setup, says_in_2027, with_household }

test "the budget isn't blamed for a service that the plan starts in that month" with scenarios {
  two_services = """
    service Kidz, 10
    show Yard
    S1E1-20 60m from 2026-01-01
    service Alto, 9
    show Tides
    S1E1-3 60m from 2026-01-01
    """
  page = """
    Plan for Fri 2027-01-08, from the list of 2027-01-01
    Viewing: 7h a week (a guess)

    Watch next
      Fri 2027-01-08  Yard S1E1  1h  Kidz
      Sat 2027-01-09  Yard S1E2  1h  Kidz
      Sun 2027-01-10  Yard S1E3  1h  Kidz
      Mon 2027-01-11  Yard S1E4  1h  Kidz
      Tue 2027-01-12  Yard S1E5  1h  Kidz
      Wed 2027-01-13  Yard S1E6  1h  Kidz
      Thu 2027-01-14  Yard S1E7  1h  Kidz

    Subscriptions
      Start   Alto  on 2027-01-20  9.00 for 3h of Tides
      Keep    Kidz  on 2027-01-20  10.00 for 8h of Yard
      Cancel  Alto  by 2027-02-19  or it charges 9.00 the next day
      Cancel  Kidz  by 2027-02-19  or it charges 10.00 the next day

    Has to wait
      Tides S1E1 waits until 2027-01-20: your viewing hours don't reach it sooner.

    January 2027: 19.00 planned, of 20.00
      Yard   S1E1 to S1E20  20h  Kidz
      Tides  S1E1 to S1E3   3h   Alto

    February 2027: 0.00 planned, of 20.00
      Nothing to watch.
    """
  with_household(Setup { ..kidz_family, list: two_services }, () => {
    expect says_in_2027("plan --months 1") == page
  })
}

test "a season that's all out isn't said to be piling up" with scenarios {
  listed = """
    service Acorn, 10
    show Fen
    S1E1-200 60m from 2026-01-01
    service Birch, 5
    show Moor
    S1E1-8 60m from 2027-01-08 weekly
    """
  page = """
    Plan for Fri 2027-01-08, from the list of 2027-01-08
    Viewing: 7h a week (a guess)

    Watch next
      Fri 2027-01-08  Fen S1E1  1h  Acorn
      Sat 2027-01-09  Fen S1E2  1h  Acorn
      Sun 2027-01-10  Fen S1E3  1h  Acorn
      Mon 2027-01-11  Fen S1E4  1h  Acorn
      Tue 2027-01-12  Fen S1E5  1h  Acorn
      Wed 2027-01-13  Fen S1E6  1h  Acorn
      Thu 2027-01-14  Fen S1E7  1h  Acorn

    Subscriptions
      Start  Acorn  on 2027-01-08  10.00 for 31h of Fen
      Keep   Acorn  on 2027-02-08  10.00 for 28h of Fen

    Has to wait
      Moor S1E1 waits until 2027-07-27: your viewing hours don't reach it sooner.

    January 2027: 10.00 planned, of 15.00
      Fen  S1E1 to S1E24  24h  Acorn

    February 2027: 10.00 planned, of 15.00
      Fen  S1E25 to S1E52  28h  Acorn
    """
  setup = Setup { list: listed, commands: ["budget 15", "favorite Fen", "wish Moor"] }
  with_household(setup, () => { expect says_in_2027("plan --months 1") == page })
}

const acorn_list = """
  service Kidz, 15
  service Acorn, 12
  show Moor
  S1E1-8 60m from 2027-01-17 weekly
  show Barn
  S1E1-4 60m from 2026-01-17
  show Dunes
  S1E1-4 60m from 2026-01-17 until 2027-09-30
  show Cliffs
  S1E1-10 60m from 2026-01-17
  show Ferry
  S1E1-4 60m from 2026-01-17 until 2027-01-31
  """

const kidz_beside_acorn = Setup {
  list: acorn_list,
  listed_on: "2027-01-01",
  commands: ["budget 25", "subscribed Kidz --renews 2027-01-20", "pin Kidz"],
}

const wanting_acorn = kidz_beside_acorn.then(["favorite Moor", "favorite Dunes", "wish Barn"])

test "a pin that shuts a service out is the reason for all of its shows" with scenarios {
  page = """
    Plan for Fri 2027-01-08, from the list of 2027-01-01
    Viewing: 7h a week (a guess)

    WARNING: Dunes leaves Acorn after 2027-09-30, before you finish it.
      By then the plan covers 0 of the 4 left.

    Watch next
      Nothing is planned.

    Pinned
      Kidz  30.00 for nothing that's planned

    Has to wait
      Moor S1E1 isn't planned: what's pinned leaves no room for Acorn.
      Dunes S1E1 isn't planned: what's pinned leaves no room for Acorn.
      Barn S1E1 isn't planned: what's pinned leaves no room for Acorn.

    January 2027: 15.00 pinned and 0.00 planned, of 25.00
      Nothing to watch.

    February 2027: 15.00 pinned and 0.00 planned, of 25.00
      Nothing to watch.
    """
  with_household(wanting_acorn, () => { expect says_in_2027("plan --months 1") == page })
}

test "a pin that ends is the reason for waiting until then" with scenarios {
  page = """
    Plan for Fri 2027-01-08, from the list of 2027-01-01
    Viewing: 7h a week (a guess)

    Watch next
      Wed 2027-09-01  Moor S1E1  1h  Acorn
      Thu 2027-09-02  Moor S1E2  1h  Acorn
      Fri 2027-09-03  Moor S1E3  1h  Acorn
      Sat 2027-09-04  Moor S1E4  1h  Acorn
      Sun 2027-09-05  Moor S1E5  1h  Acorn
      Mon 2027-09-06  Moor S1E6  1h  Acorn
      Tue 2027-09-07  Moor S1E7  1h  Acorn

    Pinned
      Kidz  30.00 for nothing that's planned

    Has to wait
      Moor S1E1 waits until 2027-09-01: what's pinned leaves no room for Acorn.
      Dunes S1E1 waits until 2027-09-09: what's pinned leaves no room for Acorn.
      Barn S1E1 waits until 2027-09-13: what's pinned leaves no room for Acorn.

    January 2027: 15.00 pinned and 0.00 planned, of 25.00
      Nothing to watch.

    February 2027: 15.00 pinned and 0.00 planned, of 25.00
      Nothing to watch.
    """
  with_household(wanting_acorn, () => {
    expect says_in_2027("pin Kidz --through 2027-08-31") == "Kidz is pinned through 2027-08-31."
    expect says_in_2027("plan --months 1") == page
  })
}

test "a pin isn't blamed if the service fits beside it exactly" with scenarios {
  page = """
    Plan for Fri 2027-01-08, from the list of 2027-01-01
    Viewing: 7h a week (a guess)

    Watch next
      Mon 2027-02-08  Moor S1E1   1h  Acorn
      Tue 2027-02-09  Moor S1E2   1h  Acorn
      Wed 2027-02-10  Moor S1E3   1h  Acorn
      Thu 2027-02-11  Moor S1E4   1h  Acorn
      Fri 2027-02-12  Dunes S1E1  1h  Acorn
      Sat 2027-02-13  Dunes S1E2  1h  Acorn
      Sun 2027-02-14  Moor S1E5   1h  Acorn

    Subscriptions
      Start  Acorn  on 2027-02-08  12.00 for 16h of Moor, Dunes, Barn

    Pinned
      Kidz  30.00 for nothing that's planned

    Has to wait
      Moor S1E1 waits until 2027-02-08: it's cheaper to let the season pile up first.
      Dunes S1E1 waits until 2027-02-12: it's left for a later month of Acorn.
      Barn S1E1 waits until 2027-02-17: it's left for a later month of Acorn.

    January 2027: 15.00 pinned and 0.00 planned, of 27.00
      Nothing to watch.

    February 2027: 15.00 pinned and 12.00 planned, of 27.00
      Moor   S1E1 to S1E7  7h  Acorn
      Dunes  S1E1 to S1E4  4h  Acorn
      Barn   S1E1 to S1E4  4h  Acorn
    """
  with_household(wanting_acorn, () => {
    _ = says_in_2027("budget 27")
    expect says_in_2027("plan --months 1") == page
  })
}

test "a pin isn't blamed if the service alone is over the budget" with scenarios {
  page = """
    Plan for Fri 2027-01-08, from the list of 2027-01-01
    Viewing: 7h a week (a guess)

    WARNING: Dunes leaves Acorn after 2027-09-30, before you finish it.
      By then the plan covers 0 of the 4 left.

    Watch next
      Nothing is planned.

    Pinned
      Kidz  30.00 for nothing that's planned

    Has to wait
      Moor S1E1 isn't planned: Acorn costs more than the budget.
      Dunes S1E1 isn't planned: it leaves Acorn after 2027-09-30.
      Barn S1E1 isn't planned: Acorn costs more than the budget.

    January 2027: 15.00 pinned, which is over the budget, and 0.00 planned
      Nothing to watch.

    February 2027: 15.00 pinned, which is over the budget, and 0.00 planned
      Nothing to watch.
    """
  with_household(wanting_acorn, () => {
    _ = says_in_2027("budget 11")
    expect says_in_2027("plan --months 1") == page
  })
}

test "a pin is blamed once the service's paid month runs out" with scenarios {
  page = """
    Plan for Fri 2027-01-08, from the list of 2027-01-01
    Viewing: 7h a week (a guess)

    Watch next
      Fri 2027-01-08  Cliffs S1E1  1h  Acorn
      Sat 2027-01-09  Cliffs S1E2  1h  Acorn
      Sun 2027-01-10  Cliffs S1E3  1h  Acorn
      Mon 2027-01-11  Cliffs S1E4  1h  Acorn

    Subscriptions
      Cancel  Acorn  by 2027-01-11  or it charges 12.00 the next day

    Pinned
      Kidz  30.00 for nothing that's planned

    Has to wait
      Cliffs S1E5 isn't planned: what's pinned leaves no room for Acorn.
      Barn S1E1 isn't planned: what's pinned leaves no room for Acorn.

    January 2027: 15.00 pinned and 0.00 planned, of 25.00
      Cliffs  S1E1 to S1E4  4h  Acorn

    February 2027: 15.00 pinned and 0.00 planned, of 25.00
      Nothing to watch.
    """
  setup =
    kidz_beside_acorn.then(["subscribed Acorn --renews 2027-01-12", "favorite Cliffs", "wish Barn"])
  with_household(setup, () => { expect says_in_2027("plan --months 1") == page })
}

test "a pin is blamed for a wait of two months, but not of one" with scenarios {
  page = """
    Plan for Fri 2027-01-08, from the list of 2027-01-01
    Viewing: 7h a week (a guess)

    Watch next
      Mon 2027-03-01  Barn S1E1  1h  Acorn
      Tue 2027-03-02  Barn S1E2  1h  Acorn
      Wed 2027-03-03  Barn S1E3  1h  Acorn
      Thu 2027-03-04  Barn S1E4  1h  Acorn

    Subscriptions
      Start   Acorn  on 2027-03-01  12.00 for 4h of Barn
      Cancel  Kidz   by 2027-03-19  or it charges 15.00 the next day
      Cancel  Acorn  by 2027-03-31  or it charges 12.00 the next day

    Pinned
      Kidz  30.00 for nothing that's planned

    Has to wait
      Ferry S1E1 isn't planned: it leaves Acorn after 2027-01-31.
      Barn S1E1 waits until 2027-03-01: what's pinned leaves no room for Acorn.

    January 2027: 15.00 pinned and 0.00 planned, of 25.00
      Nothing to watch.

    February 2027: 15.00 pinned and 0.00 planned, of 25.00
      Nothing to watch.

    March 2027: 12.00 planned, of 25.00
      Barn  S1E1 to S1E4  4h  Acorn
    """
  setup = kidz_beside_acorn.then(["pin Kidz --through 2027-02-28", "wish Ferry", "wish Barn"])
  with_household(setup, () => { expect says_in_2027("plan --months 2") == page })
}

test "a pin is blamed if it only takes the room after its price rises" with scenarios {
  page = """
    Plan for Fri 2027-01-08, from the list of 2027-01-01
    Viewing: 7h a week (a guess)

    Watch next
      Nothing is planned.

    Pinned
      Kidz  28.00 for nothing that's planned

    Has to wait
      Moor S1E1 isn't planned: what's pinned leaves no room for Acorn.

    January 2027: 13.00 pinned and 0.00 planned, of 25.00
      Nothing to watch.

    February 2027: 15.00 pinned and 0.00 planned, of 25.00
      Nothing to watch.
    """
  rising = acorn_list.replace("Kidz, 15", "Kidz, 13\nprice 15 from 2027-02-01")
  with_household(Setup { ..kidz_beside_acorn, list: rising }.then(["favorite Moor"]), () => {
    expect says_in_2027("plan --months 1") == page
  })
}
