// The tests of `update`.
import server/scenarios
import ./households { move_in }
import ./tool { refusal, says, usual_list, with_list }

test "a bad list or a future date changes nothing" with scenarios {
  with_list(() => {
    expect refusal("update -", "\nshow A") == "-, line 2: this needs a service line above it"
    expect refusal("update -", "") == "- lists no services"
    expect refusal("update list --date 2028-01-11")
      == "nothing can be noted for 2028-01-11, which is still to come"
  })
}

test "a late list doesn't replace a newer one" with scenarios {
  without_departure = usual_list.replace(" until 2028-01-12", "")
  with_list(() => {
    move_in()
    expect refusal("update - --date 2028-01-03", without_departure)
      == "the present list is newer, from 2028-01-10"
    expect says("plan").contains("WARNING: Orbit leaves Max after 2028-01-12")
    _ = says("update - --date 2028-01-10", without_departure)
    expect not says("plan").contains("WARNING")
  })
}

test "a price rise that the list reports late counts against this month's budget" with scenarios {
  with_list(() => {
    _ = says("budget 18")
    _ = says("wish Orbit")
    _ = says("subscribed Flix --date 2027-12-05")
    _ = says("update -", usual_list.replace("10.00", "10.00\nprice 12 from 2028-01-01"))
    expect says("plan").contains("January 2028: 12.00 paid and 0.00 planned, of 18.00")
  })
}

test "a favorite that vanishes from the list is still mentioned" with scenarios {
  with_list(() => {
    move_in()
    _ = says("update -", "service Flix, 10")
    expect says("plan").contains("Orbit S1E1 isn't planned: no service has it any more.")
  })
}

test "the end of a season that has left isn't skipped once the list drops it" with scenarios {
  rest = "service Flix, 10\nshow Harbor\nS1E1-4 60m from 2026-01-01\nS2E1-2 60m from 2026-01-01\n"
  ending = each(
    "S1E5-8 60m from 2026-01-01 until 2028-01-05",
    "service Max, 8\nshow Harbor\nS1E5-8 60m from 2026-01-01",
  )
  with_list(() => {
    _ = says("budget 20")
    _ = says("update -", rest + ending)
    _ = says("favorite Harbor")
    for _ in 0..2 {
      _ = says("update -", rest)
      expect says("plan").contains("Harbor S1E5 isn't planned: no service has it any more.")
      expect not says("plan").contains("S2E1")
    }
  })
}

test "a list is refused whole if an episode leaves before it comes out" with scenarios {
  listed = "service Acorn, 12\nshow Moor\nS1E1-3 60m from 2027-01-01 weekly until 2027-01-14"
  with_list(() => { expect refusal("update -", listed).contains("leave") })
}
