// `plan` as a whole. The other plan_ files each take a part of it.
import server/scenarios { CommandResult, read_file, run_command }
import ./households { move_in }
import ./tool { refusal, saved_file, says, with_list, with_tool }

test "a plan needs a list and a budget" with scenarios {
  with_tool(() => {
    expect run_command("plan")
      == CommandResult { exit_code: 1, stderr: "rotate: supply a list first: rotate update FILE\n" }
    expect read_file(saved_file) is none
    _ = says("update list")
    expect refusal("plan") == "set a budget first: rotate budget AMOUNT"
  })
}

test "a whole plan" with scenarios {
  with_list(() => {
    move_in()
    expect says("plan --months 1") == """
      Plan for Mon 2028-01-10, from the list of 2028-01-10
      Viewing: 7h a week (a guess)

      WARNING: Orbit leaves Max after 2028-01-12, before you finish it.
        By then the plan covers 6 of the 10 left.

      Watch next
        Mon 2028-01-10  Orbit S1E1   30m  Max
        Mon 2028-01-10  Orbit S1E2   30m  Max
        Tue 2028-01-11  Orbit S1E3   30m  Max
        Tue 2028-01-11  Orbit S1E4   30m  Max
        Wed 2028-01-12  Orbit S1E5   30m  Max
        Wed 2028-01-12  Orbit S1E6   30m  Max
        Thu 2028-01-13  Harbor S1E8  1h   Flix
        Fri 2028-01-14  Harbor S2E1  1h   Flix

      Subscriptions
        Cancel   Flix  by 2028-01-14  or it charges 10.00 the next day
        Restart  Flix  on 2028-02-01  10.00 for 7h of Harbor
        Cancel   Max   by 2028-02-02  or it charges 8.00 the next day
        Cancel   Flix  by 2028-02-29  or it charges 10.00 the next day

      Has to wait
        Orbit S1E7 isn't planned: it leaves Max after 2028-01-12.
        Harbor S2E2 waits until 2028-02-01: January's budget has no room for Flix.

      January 2028: 8.00 paid and 0.00 planned, of 10.00
        Orbit   S1E1 to S1E6  3h  Max
        Harbor  S1E8 to S2E1  2h  Flix

      February 2028: 10.00 planned, of 10.00
        Harbor  S2E2 to S2E8  7h  Flix
      """
  })
}

test "a month that's already over budget is pointed out, and a dropped show isn't" with scenarios {
  with_list(() => {
    move_in()
    _ = says("budget 7.99")
    _ = says("drop Orbit")
    expect says("plan").contains("8.00 paid already, which is over the budget, and 0.00 planned")
    expect not says("plan").contains("Orbit")
  })
}
