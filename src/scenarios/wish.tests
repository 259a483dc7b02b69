// The tests of `wish`, `favorite` and `drop`.
import server/scenarios
import ./tool { Setup, refusal, says, says_in_2027, with_household, with_list }

test "favorites come first, and a dropped show keeps its place" with scenarios {
  with_list(() => {
    _ = says("watched Harbor S1E2")
    expect says("drop Harbor") == "Harbor won't be planned. Your place in it is kept."
    expect refusal("drop Orbit") == "you aren't following Orbit"
    expect says("wish Moss") == "Moss is a wish. It isn't in the list, so check the spelling."
    expect says("favorite orbit") == "Orbit is a favorite."
    _ = says("wish Fern --first")
    expect says("status").ends_with("""
      Shows
        Orbit   favorite   starting at S1E1   10 left
        Fern    wish       starting at S1E1   0 left
        Moss    wish       starting at S1E1   0 left
        Harbor  unplanned  seen through S1E2  14 left
      """)
  })
}

test "a wish that's put first is planned first, until it's dropped" with scenarios {
  run = "S1E1-3 60m from 2026-01-01"
  setup = Setup {
    list: "service Acorn, 10\nshow Moor\n{run}\nservice Birch, 10\nshow Fen\n{run}",
    commands: ["budget 15", "wish Moor", "wish Fen", "hours 3.5"],
  }

  page = """
    Plan for Fri 2027-01-08, from the list of 2027-01-08
    Viewing: 3h 30m a week (a guess)

    Watch next
      Fri 2027-01-08  Fen S1E1  1h  Birch
      Sun 2027-01-10  Fen S1E2  1h  Birch
      Tue 2027-01-12  Fen S1E3  1h  Birch

    Subscriptions
      Start   Birch  on 2027-01-08  10.00 for 3h of Fen
      Start   Acorn  on 2027-02-01  10.00 for 3h of Moor
      Cancel  Birch  by 2027-02-07  or it charges 10.00 the next day
      Cancel  Acorn  by 2027-02-28  or it charges 10.00 the next day

    Has to wait
      Moor S1E1 waits until 2027-02-01: January's budget has no room for Acorn.

    January 2027: 10.00 planned, of 15.00
      Fen  S1E1 to S1E3  3h  Birch

    February 2027: 10.00 planned, of 15.00
      Moor  S1E1 to S1E3  3h  Acorn
    """
  with_household(setup, () => {
    expect says_in_2027("wish fen --first") == "Fen is a wish."
    expect says_in_2027("plan --months 1") == page
    _ = says_in_2027("drop Fen")
    expect says_in_2027("status").ends_with("""
      Shows
        Moor  wish       starting at S1E1  3 left
        Fen   unplanned  starting at S1E1  3 left
      """)
  })
}
