// The tests of `subscribed` and `canceled`.
import server/scenarios { write_file }
import ./tool { refusal, saved_file, says, says_on, wait_until, with_list, with_tool }

test "a subscription renews by itself until it's canceled" with scenarios {
  with_list(() => {
    expect says("subscribed flix --renews 2028-01-31")
      == "Flix charged 10.00 on 2027-12-31, and renews on 2028-01-31."
    wait_until("2028-02-29")
    expect says("status").contains("Flix  10.00  renews on 2028-03-31")
    expect says("canceled Flix") == "Flix is canceled, and is paid through 2028-03-30."
    expect says("status --date 2028-03-31").contains("Flix  10.00  not subscribed")
  })
}

test "restarting within a paid month charges nothing more" with scenarios {
  with_list(() => {
    started = says("subscribed Max --date 2028-01-02")
    _ = says("canceled Max")
    expect says("subscribed Max") == started
  })
}

test "confirming a renewal in a short month keeps the billing day" with scenarios {
  with_tool(() => {
    _ = says_on("2026-01-31", "update -", "service Alto, 10")
    _ = says_on("2026-01-31", "subscribed Alto")
    expect says_on("2026-02-10", "subscribed Alto --renews 2026-02-28")
      == "Alto charged 10.00 on 2026-01-31, and renews on 2026-02-28."
    expect says_on("2026-03-29", "canceled Alto")
      == "Alto is canceled, and is paid through 2026-03-30."
  })
}

test "an unknown service or an impossible renewal is refused" with scenarios {
  with_list(() => {
    expect refusal("subscribed Oak") == "the list has no service Oak"
    expect refusal("canceled Max") == "you haven't subscribed to Max"
    for day in ["0000-01-01", "2028-01-10", "2028-02-11", "9999-12-31"] {
      expect refusal("subscribed Max --renews {day}")
        == "the next renewal has to be after 2028-01-10, by a month at most"
    }
  })
}

test "a cancellation that's noted late undoes the renewal after it" with scenarios {
  with_list(() => {
    _ = says("subscribed Max --date 2027-12-08")
    _ = says("update list")
    expect says("canceled Max --date 2028-01-07")
      == "Max is canceled, and is paid through 2028-01-07."
    expect says("status").contains("Max    8.00  not subscribed")
  })
}

test "a cancellation that's noted late leaves a later restart alone" with scenarios {
  with_list(() => {
    _ = says("subscribed Max --date 2027-10-01")
    _ = says("subscribed Max --date 2028-01-05")
    expect says("canceled Max --date 2027-10-20")
      == "Noted for 2027-10-20. After your later note of 2028-01-05, Max renews on 2028-02-05."
    expect says("status --date 2027-11-01").contains("Max    8.00  not subscribed")
    expect says("status").contains("Max    8.00  renews on 2028-02-05")
  })
}

test "a start that's noted late leaves a later cancellation and restart alone" with scenarios {
  with_list(() => {
    _ = says("subscribed Max --date 2027-11-01")
    _ = says("canceled Max --date 2027-11-20")
    expect says("subscribed Max --date 2027-10-01")
      == "Noted for 2027-10-01. After your later note of 2027-11-20, Max is canceled."
    _ = says("subscribed Max --date 2028-01-05")
    _ = says("subscribed Max --date 2027-09-01")
    expect says("status --date 2027-12-01").contains("Max    8.00  not subscribed")
    expect says("status").contains("Max    8.00  renews on 2028-02-05")
  })
}

test "a restart is kept in a file from before notes were saved" with scenarios {
  saved = """
    \{"listing":\{"services":[\{"name":"Max","price":"8.00"}]},
    "subscriptions":[\{"service":"Max","is_renewing":true,"payments":[
    \{"service":"Max","first":"2027-10-01","last":"2027-10-31","billing_day":1,"price":"8.00"},
    \{"service":"Max","first":"2028-01-05","last":"2028-02-04","billing_day":5,"price":"8.00"}]}]}
    """
  with_list(() => {
    write_file(saved_file, saved)
    _ = says(each("canceled Max --date 2027-10-20", "subscribed Max --date 2027-09-01"))
    expect says("status").contains("Max  8.00  renews on 2028-02-05")
  })
}
