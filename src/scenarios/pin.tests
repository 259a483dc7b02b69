// `pin` and `unpin`. What a pin does to the plan is in plan_pinned.tests and plan_waiting.tests.
import server/scenarios { check_concurrent }
import ./households { kidz_family }
import ./tool { refusal, says, says_in_2027, says_on, wait_until, with_household, with_list }

test "a pin is shown until it's taken off" with scenarios {
  page = """
    Budget: 20.00 a month
    Viewing: 7h a week (a guess)
    List: updated on 2027-01-01

    Services
      Kidz  10.00  renews on 2027-01-20, pinned
      Alto   9.00  not subscribed
      Bolt   4.00  not subscribed

    Shows
      Tides  favorite  starting at S1E1  3 left
      Yard   wish      starting at S1E1  20 left
    """
  with_household(kidz_family, () => {
    expect says_in_2027("pin kidz") == "Kidz is pinned."
    expect says_in_2027("status") == page
    expect says_in_2027("unpin Kidz") == "Kidz is rotated again."
    expect says_in_2027("status") == page.replace(", pinned", "")
  })
}

test "a new pin replaces the old, and is shown until its last renewal is charged" with scenarios {
  last = each("2027-01-20", "2027-01-31", "2027-02-19")
  with_household(kidz_family, () => {
    _ = says_in_2027("pin Kidz")
    expect says_in_2027("pin Kidz --through {last}") == "Kidz is pinned through {last}."
    expect says_on("2027-01-19", "status").contains("on 2027-01-20, pinned through {last}\n")
    expect says_on("2027-01-20", "status").contains("renews on 2027-02-20\n")
    expect says_on("2027-01-20", "unpin Kidz") == "Kidz is rotated again."
  })
}

test "only a coming renewal can be pinned, and only a pin taken off" with scenarios {
  with_list(() => {
    expect refusal("pin Flix") == "Flix isn't renewing, so there's nothing to pin"
    expect refusal("unpin Flix") == "Flix isn't pinned"
    _ = says("subscribed Flix")
    expect refusal("unpin Flix") == "Flix isn't pinned"
    expect refusal("pin Flix --through 2028-02-09")
      == "Flix next renews on 2028-02-10, which is after 2028-02-09"
    _ = says("canceled Flix")
    expect refusal("pin Flix") == "Flix isn't renewing, so there's nothing to pin"
  })
}

test "a pin outlasts a new list, a corrected renewal and its undo" with scenarios {
  relisted = each("service FLIX, 10", "service Max, 8")
  with_list(() => {
    _ = says("subscribed Flix")
    _ = says("pin Flix")
    _ = says("update -", relisted)
    _ = says("subscribed Flix --renews 2028-01-20")
    expect says("status").contains("renews on 2028-01-20, pinned")
    _ = says("undo Flix")
    expect says("status").contains("renews on 2028-02-10, pinned")
  })
}

const unpin_flix = "that would stop a pinned renewal, so unpin Flix first"

test "a pinned renewal isn't stopped, however late the note, until it's unpinned" with scenarios {
  stop = each("canceled flix", "undo flix") + each("", " --date 2027-12-01")
  pin = each("pin Flix", "pin Flix --through 2028-02-05")
  with_list(() => {
    _ = says("subscribed Flix --date 2027-11-05")
    _ = says(pin)
    expect refusal(stop) == unpin_flix
    _ = says("unpin Flix")
    _ = says(stop)
    expect not says("status").contains("renews on")
  })
}

test "a service can be canceled once its last pinned renewal is charged" with scenarios {
  with_list(() => {
    _ = says("subscribed Flix")
    _ = says("pin Flix --through 2028-02-29")
    wait_until("2028-02-09")
    expect refusal("canceled Flix") == unpin_flix
    wait_until("2028-02-10")
    expect says("canceled Flix") == "Flix is canceled, and is paid through 2028-03-09."
  })
}

test "an old cancellation is accepted if the pinned service still renews" with scenarios {
  with_list(() => {
    _ = says("subscribed Flix --date 2027-10-01")
    _ = says("subscribed Flix --date 2028-01-05")
    _ = says("pin Flix")
    expect says("canceled Flix --date 2027-10-20").ends_with("Flix renews on 2028-02-05.")
    expect says("undo Flix") == `Took back "canceled Flix" of 2027-10-20.`
    expect says("status").contains("renews on 2028-02-01, pinned")
  })
}

test "undo doesn't move a pinned renewal past the pin's date" with scenarios {
  with_list(() => {
    _ = says("subscribed Flix --date 2027-12-07")
    _ = says("subscribed Flix --renews 2028-01-20")
    _ = says("pin Flix --through 2028-01-31")
    expect refusal("undo Flix") == unpin_flix
  })
}

test "a pin and a cancellation at once act as if one ran after the other" with scenarios {
  with_list(() => {
    _ = says("subscribed Flix")
    check_concurrent("pin Flix", "canceled Flix")
  })
}
