// The tests in this folder run the real main on a simulated machine, with these helpers. Each file
// is about one command or a few that go together, and each test has one household.
import tasks
import server/scenarios { read_file, run_command }
import ../helpers { date }
import ../main

pub const saved_file = "home/.local/share/rotate/household.json"

// It's on the machine as the file "list".
pub const usual_list = """
  service Flix, 10.00
    show Harbor
      S1E1-8 60m from 2026-01-01
      S2E1-8 60m from 2026-06-01
  service Max, 8.00
    show Orbit
      S1E1-10 30m from 2026-01-01 until 2028-01-12
  """

// Runs a test's commands at noon on January 10, 2028, with nothing remembered yet.
pub fn with_tool(scene: fn()) {
  files = [("list", usual_list.bytes)]
  scenarios.run(main.main, autostart: false, settings: ["HOME=home"], files: files, () => {
    wait_until("2028-01-10")
    scene()
  })
}

// The same, once the usual list has been read.
pub fn with_list(scene: fn()) {
  with_tool(() => {
    expect says("update list") == "The list has 2 services and 2 shows."
    scene()
  })
}

// A household's own list, and the commands that it then enters on `day`.
pub data Setup {
  list: Text,
  commands: List<Text>,
  day: Text = "2027-01-08",
  listed_on: Text? = none,  // if that was before `day`
}

pub fn Setup.then(self, take more: List<Text>) -> Setup {
  Setup { ..self, commands: @commands + more }
}

pub fn with_household(setup: Setup, scene: fn()) {
  with_tool(() => {
    _ = says_on(setup.listed_on else setup.day, "update -", setup.list)
    for command in setup.commands { _ = says_on(setup.day, command) }
    scene()
  })
}

pub fn wait_until(day: Str) {
  _ = tasks.sleep(date(day).start_of_day() + 12h - Clock.now())
}

// What a command prints, which has to succeed.
pub fn says(arguments: Str, input: Str = "") -> Text {
  result = run_command(arguments, input)
  expect result.stderr == "" and result.exit_code == 0
  result.stdout.trim_suffix("\n")
}

pub fn says_on(day: Str, arguments: Str, input: Str = "") -> Text {
  says("--date {day} {arguments}", input)
}

pub fn says_in_2027(arguments: Str, input: Str = "") -> Text {
  says_on("2027-01-08", arguments, input)
}

// Why a command is refused, which has to leave the saved file as it was.
pub fn refusal(arguments: Str, input: Str = "") -> Text {
  before = read_file(saved_file)
  result = run_command(arguments, input)
  expect result.stdout == "" and result.exit_code == 1
  expect before is not none and read_file(saved_file) == before
  result.stderr.trim_prefix("rotate: ").trim_suffix("\n")
}
