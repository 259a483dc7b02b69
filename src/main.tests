// These tests run the real main on a simulated machine.
import tasks
import server/scenarios {
  CommandResult, check_all_or_nothing, check_concurrent, read_file, run_command, write_file,
}
import ./helpers { date }

const list = """
  service Flix, 10.00
    show Harbor
      S1E1-8 60m from 2026-01-01
      S2E1-8 60m from 2026-06-01
  service Max, 8.00
    show Orbit
      S1E1-10 30m from 2026-01-01 until 2028-01-12
  """

// Runs a test's commands at noon on January 10, 2028, once the list has been read.
fn with_tool(scene: fn()) {
  scenarios.run(main, autostart: false, settings: ["HOME=home"], files: [("list", list)], () => {
    wait_until("2028-01-10")
    expect says("update list") == "The list has 2 services and 2 shows."
    scene()
  })
}

fn wait_until(day: Str) {
  _ = tasks.sleep(date(day).start_of_day() + 12h - Clock.now())
}

const saved_file = "home/.local/share/rotate/household.json"

fn says(arguments: Str, input: Str = "") -> Text {
  result = run_command(arguments, input)
  expect result.stderr == "" and result.exit_code == 0
  result.stdout.trim_suffix("\n")
}

fn refusal(arguments: Str, input: Str = "") -> Text {
  before = read_file(saved_file)
  result = run_command(arguments, input)
  expect result.stdout == "" and result.exit_code == 1
  expect before is not none and read_file(saved_file) == before
  result.stderr.trim_prefix("rotate: ").trim_suffix("\n")
}

test "the budget and the list are remembered" with scenarios {
  with_tool(() => {
    expect says("budget 25.5") == "The budget is 25.50 a month."
    expect says("status").starts_with("Budget: 25.50 a month\nList: updated on 2028-01-10\n")
    expect says("status").contains("Max    8.00")
    expect says("--data other status").starts_with("Budget: not set\nList: none yet")
  })
}

test "a bad list or a future date changes nothing" with scenarios {
  with_tool(() => {
    expect refusal("update -", "\nshow A") == "-, line 2: this needs a service line above it"
    expect refusal("update -", "") == "- lists no services"
    expect refusal("update list --date 2028-01-11")
      == "nothing can be noted for 2028-01-11, which is still to come"
  })
}

test "a wrong argument or a missing file exits with 2" with scenarios {
  arguments = each("", "budget 1.234", "budget -1", "update absent", "status --date 9999-12-31")
  with_tool(() => { expect run_command(arguments).exit_code == 2 })
}

test "a damaged file is reported and left alone" with scenarios {
  with_tool(() => {
    write_file(saved_file, `{"budget":`)
    expect refusal("budget 5").contains("household.json is damaged")
    expect refusal("status").contains("household.json is damaged")
  })
}

table Use | arguments: Str {
  budget  | "budget 5"
  update  | "update list --date 2028-01-09"
  status  | "status"
}

test "two commands at once act as if one ran after the other" (first: Use, second: Use)
    with scenarios {
  with_tool(() => check_concurrent(first.arguments, second.arguments))
}

test "whatever fails, what's remembered is all old or all new" with scenarios {
  with_tool(() => check_all_or_nothing("budget 5", reads: ["status"]))
}
