// `plan`, with pinned renewals.
import server/scenarios
import ./households { kidz_family }
import ./tool { Setup, refusal, says, says_in_2027, says_on, usual_list, with_household, with_list }

fn pay_for_bolt() {
  _ = says_on("2027-01-02", "subscribed Bolt")
  _ = says_on("2027-01-02", "canceled Bolt")
}

test "a month's heading has its pinned cost, at that day's price, until it's charged"
    with scenarios {
  with_household(kidz_family, () => {
    _ = says_in_2027("pin Kidz")
    page = says_in_2027("plan")
    expect page.contains("January 2027: 10.00 pinned and 9.00 planned, of 20.00\n")
    expect page.contains("March 2027: 22.00 pinned, which is over the budget, and 0.00 planned\n")
    pay_for_bolt()
    _ = says_in_2027("budget 14")
    expect says_in_2027("plan")
      .contains("January 2027: 4.00 paid, 10.00 pinned and 0.00 planned, of 14.00\n")
    expect says_on("2027-01-20", "plan")
      .contains("January 2027: 14.00 paid and 0.00 planned, of 14.00\n")
    _ = says_in_2027("budget {each("13.99", "3")}")
    expect says_in_2027("plan").contains(
      "January 2027: 4.00 paid and 10.00 pinned, which is over the budget, and 0.00 planned\n"
    )
  })
}

test "a pinned service isn't canceled where the plan ends, or started on a past date"
    with scenarios {
  day = each("2028-01-10", "2027-12-10")
  with_list(() => {
    _ = says("budget 10")
    _ = says("wish Harbor")
    _ = says("subscribed Flix --date 2028-01-01")
    _ = says("pin Flix")
    page = says("plan --months 12 --date {day}")
    expect page.contains("December 2028: 10.00 pinned and") and not page.contains("Subscriptions")
  })
}

test "a pin through a date takes the budget first, and then ends in the usual advice"
    with scenarios {
  page = """
    Plan for Fri 2027-01-08, from the list of 2027-01-01
    Viewing: 7h a week (a guess)

    Watch next
      Fri 2027-01-08  Yard S1E1  1h  Kidz
      Sat 2027-01-09  Yard S1E2  1h  Kidz
      Sun 2027-01-10  Yard S1E3  1h  Kidz
      Mon 2027-01-11  Yard S1E4  1h  Kidz
      Tue 2027-01-12  Yard S1E5  1h  Kidz
      Wed 2027-01-13  Yard S1E6  1h  Kidz
      Thu 2027-01-14  Yard S1E7  1h  Kidz

    Subscriptions
      Start   Alto  on 2027-02-01  9.00 for 3h of Tides
      Cancel  Kidz  by 2027-02-19  or it charges 10.00 the next day
      Cancel  Alto  by 2027-02-28  or it charges 9.00 the next day

    Pinned
      Kidz  10.00 for 8h of Yard

    Has to wait
      Tides S1E1 waits until 2027-02-01: January's budget has no room for Alto.

    January 2027: 4.00 paid, 10.00 pinned and 0.00 planned, of 20.00
      Yard  S1E1 to S1E20  20h  Kidz

    February 2027: 9.00 planned, of 20.00
      Tides  S1E1 to S1E3  3h  Alto
    """
  with_household(kidz_family, () => {
    pay_for_bolt()
    _ = says_in_2027("pin Kidz --through 2027-01-31")
    expect says_in_2027("plan --months 1") == page
    expect says_in_2027("unpin Kidz") == "Kidz is rotated again."
    expect refusal("pin Bolt --date 2027-01-08") == "Bolt isn't renewing, so there's nothing to pin"
  })
}

test "pinned services are in the list's order, with the renewals of the months printed"
    with scenarios {
  with_list(() => {
    _ = says("update -", "service Oak, 0\n{usual_list.replace("S2E1-8", "S2E1-80")}")
    _ = says("budget 10")
    _ = says("wish Harbor")
    for service in ["Max", "Flix", "Oak"] {
      _ = says("subscribed {service}")
      _ = says("pin {service}")
    }

    _ = says("pin Max --through 2028-02-10")
    expect says("plan --months 1").contains("""
      Pinned
        Oak   0.00 for nothing that's planned
        Flix  10.00 for 29h of Harbor
        Max   8.00 for nothing that's planned
      """)
    expect says("plan --months 2").contains("20.00 for 57h of Harbor\n  Max   8.00 for nothing")
    expect not says("plan --date 2028-02-10").contains("Max   8.00 for")
  })
}

test "a pinned service doesn't hold back a favorite, or take advice" with scenarios {
  page = """
    Plan for Fri 2027-01-08, from the list of 2027-01-01
    Viewing: 7h a week (a guess)

    Watch next
      Fri 2027-01-08  Tides S1E1  1h  Alto
      Sat 2027-01-09  Tides S1E2  1h  Alto
      Sun 2027-01-10  Tides S1E3  1h  Alto
      Mon 2027-01-11  Yard S1E1   1h  Kidz
      Tue 2027-01-12  Yard S1E2   1h  Kidz
      Wed 2027-01-13  Yard S1E3   1h  Kidz
      Thu 2027-01-14  Yard S1E4   1h  Kidz

    Subscriptions
      Start   Alto  on 2027-01-08  9.00 for 3h of Tides
      Cancel  Alto  by 2027-02-07  or it charges 9.00 the next day

    Pinned
      Kidz  42.00 for 11h of Yard

    January 2027: 10.00 pinned and 9.00 planned, of 20.00
      Tides  S1E1 to S1E3   3h   Alto
      Yard   S1E1 to S1E20  20h  Kidz

    February 2027: 10.00 pinned and 0.00 planned, of 20.00
      Nothing to watch.

    March 2027: 22.00 pinned, which is over the budget, and 0.00 planned
      Nothing to watch.
    """
  with_household(kidz_family, () => {
    _ = says_in_2027("pin kidz")
    expect says_in_2027("plan --months 2") == page
    expect refusal("canceled Kidz --date 2027-01-08").ends_with("so unpin Kidz first")
  })
}

test "a yearly plan is a twelfth of its price, pinned through the year" with scenarios {
  arena = Setup { list: "service Arena, 9.99", commands: ["budget 20", "subscribed Arena"] }
  with_household(arena, () => {
    _ = says_in_2027("pin Arena --through 2028-01-07")
    expect says_in_2027("plan --months 12").contains("""
      Subscriptions
        Cancel  Arena  by 2028-01-07  or it charges 9.99 the next day

      Pinned
        Arena  109.89 for nothing that's planned
      """)
  })
}
