// Generated households run every command, and judge the printed pages by their own diaries.
import random
import server/scenarios { run_command }
import ../dates { days_after }
import ../diaries { Command, Diary }
import ../helpers { date }
import ../readers
import ./tool { Setup, says_on, with_household }

fn setup_of(diary: Diary) -> Setup {
  Setup { list: diary.list(), day: "{diary.today}", commands: ["budget {diary.budget}"] }
}

// The command is refused just if the diary says that it will be.
fn enter(command: Command, diary: Diary) {
  result = run_command(command.arguments, diary.list())
  expect result.exit_code == if command.is_refused { 1 } else { 0 }
  expect result.stderr.is_empty() != command.is_refused
}

fn enter_commands(edit diary: Diary, edit rng: random.Rng, count: Int) {
  for _ in 0..count {
    command = diary.next_command(edit rng)
    enter(command, diary)
  }
}

fn judge_pages(diary: Diary) {
  readers.judge_status(says_on("{diary.today}", "status"), diary)
  readers.judge_plan(says_on("{diary.today}", "plan --months 12"), diary)
}

test "the printed pages keep the rules, whatever was noted and in whatever order" (seed: u64)
    with scenarios {
  var rng = random.new(seed), diary = Diary(edit rng)
  with_household(setup_of(diary), () => {
    for _ in 0..2 {
      enter_commands(edit diary, edit rng, 12)
      judge_pages(diary)
    }
  })
}

test "the printed pages keep the rules with pins, and are as before without" (seed: u64)
    with scenarios {
  var rng = random.new(seed), diary = Diary(edit rng)
  with_household(setup_of(diary), () => {
    enter_commands(edit diary, edit rng, 16)
    today = diary.today
    before = says_on("{today}", "plan --months 12")
    for index in 0..diary.accounts.size {
      command = diary.accounts[index].pin(edit rng, today)
      enter(command, diary)
    }

    diary.today = days_after(today, rng.below(2) * rng.below(60))
    judge_pages(diary)
    for account in diary.accounts {
      if account.pinned_through is not none { _ = says_on("{today}", "unpin {account.name}") }
    }

    expect says_on("{today}", "plan --months 12") == before
  })
}

test "the printed pages keep the rules with shows put off, until their days come" (seed: u64)
    with scenarios {
  var rng = random.new(seed), diary = Diary(edit rng)
  with_household(setup_of(diary), () => {
    enter_commands(edit diary, edit rng, 10)
    for _ in 0..7 {
      command = diary.shows[rng.below(3)].postpone(edit rng, diary.today)
      enter(command, diary)
      enter_commands(edit diary, edit rng, 1)
    }

    judge_pages(diary)

    // Once its day has come, a date might as well have been taken off on that day.
    later = "{days_after(diary.today, rng.below(2) * rng.below(60))}"
    before = says_on(later, "plan --months 12")
    for show in diary.shows {
      if show.put_off_until is some(day) and day <= date(later) {
        _ = says_on("{day}", "postpone {show.title} {day}")
      }
    }

    expect says_on(later, "plan --months 12") == before
  })
}
