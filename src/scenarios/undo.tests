// The tests of `undo`.
import server/scenarios { check_concurrent, read_file }
import ./tool { refusal, saved_file, says, with_list }

test "a wrong subscribed is taken back, with its charge" with scenarios {
  with_list(() => {
    _ = says("budget 10")
    _ = says("wish Harbor")
    (saved, page) = (read_file(saved_file), says("plan"))
    _ = says(each("subscribed Max", "subscribed Max --renews 2028-02-03"))
    expect says("undo max") == `Took back "subscribed Max" of 2028-01-10.`
    expect says("plan") == page and read_file(saved_file) == saved
    expect refusal("canceled Max") == "you haven't subscribed to Max"
    expect refusal("undo Max") == "there's nothing to take back for Max"
  })
}

test "notes are taken back in the order they were entered, whatever their dates" with scenarios {
  with_list(() => {
    _ = says("subscribed Max --date 2027-11-05")
    _ = says("canceled Max")
    _ = says("subscribed Flix")
    _ = says("canceled Max --date 2027-11-20")
    expect says("undo Max") == `Took back "canceled Max" of 2027-11-20.`
    expect says("status").contains("Max    8.00  canceled, paid through 2028-02-04")
    expect says("undo Max --date 2027-01-01") == `Took back "canceled Max" of 2028-01-10.`
    expect says("status").contains("Max    8.00  renews on 2028-02-05")
    expect says("undo Max") == `Took back "subscribed Max" of 2027-11-05.`
    expect says("status")
      .contains("Flix  10.00  renews on 2028-02-10\n  Max    8.00  not subscribed")
  })
}

test "a cancellation can be taken back after the service has left the list" with scenarios {
  with_list(() => {
    _ = says("subscribed Max --date 2027-11-05")
    _ = says("canceled Max --date 2027-11-20")
    _ = says("update -", "service Flix, 10")
    expect says("undo MAX") == `Took back "canceled Max" of 2027-11-20.`
    expect says("status").contains("Max    8.00  renews on 2028-02-05")
  })
}

test "two undos at once take back a note each" with scenarios {
  with_list(() => {
    _ = says("subscribed Max")
    _ = says("canceled Max")
    check_concurrent("undo Max", "undo Max")
  })
}
