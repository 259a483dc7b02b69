// The command line and its options. The tests of each command are in scenarios/.
import server/scenarios { read_file, run_command }
import ./scenarios/tool { saved_file, says, with_list }

test "the budget and the list are remembered" with scenarios {
  guessed = "Viewing: 7h a week (a guess)"
  with_list(() => {
    expect says("budget 25.5") == "The budget is 25.50 a month."
    expect says("status")
      .starts_with("Budget: 25.50 a month\n{guessed}\nList: updated on 2028-01-10\n")
    expect says("status").contains("Max    8.00")
    expect says("--data other status").starts_with("Budget: not set\n{guessed}\nList: none yet")
  })
}

test "a wrong argument or a missing file exits with 2" with scenarios {
  arguments = each("", "budget 1.234", "budget -1", "update absent", "status --date 9999-12-31")
  with_list(() => { expect run_command(arguments).exit_code == 2 })
}

test "another folder keeps another household" with scenarios {
  with_list(() => {
    before = read_file(saved_file)
    _ = says("--data other budget 5")
    expect says("--data other status").starts_with("Budget: 5.00 a month\n")
    expect read_file("other/household.json") is not none and read_file(saved_file) == before
  })
}
