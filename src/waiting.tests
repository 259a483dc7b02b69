import ./planner
import ./scenes { scene }

fn waits(runs: Str) -> List<Text> {
  situation = scene("service Flix, 10\nshow A\n{runs}", 10.00)
  lines(situation, planner.make_plan(situation))
}

const long_show = "S1E1-40 60m from 2026-01-01"

test "a show that's watched straight through doesn't wait" { expect waits(long_show).is_empty() }

test "a wait comes with its end and its reason" {
  expect waits("S1E1 60m from 2027-03-01")
    == ["A S1E1 waits until 2027-03-01: it comes out on 2027-03-01."]
  expect waits("S1E1-10 60m from 2027-01-10 weekly")
    == ["A S1E1 waits until 2027-02-15: it's cheaper to let the season pile up first."]
  expect waits("{long_show}\nshow B\nS1E1 60m from 2026-01-01")
    == ["B S1E1 waits until 2027-02-19: your viewing hours don't reach it sooner."]
  expect waits("S1E1 60m from 2026-01-01\nservice Max, 1\nshow B\nS1E1 60m from 2026-01-01")
    == ["B S1E1 waits until 2027-02-01: January's budget has no room for Max."]
}

test "a show that stops short says where and why" {
  expect waits("{long_show} until 2027-01-09")
    == ["A S1E1 isn't planned: no service has it any more."]
  expect waits("{long_show} until 2027-01-11")
    == ["A S1E3 isn't planned: it leaves Flix after 2027-01-11."]
  expect waits("{long_show}\nprice 11 from 2027-02-01")
    == ["A S1E32 isn't planned: Flix costs more than the budget."]
  expect waits("S1E1 60m from 9999-12-31") == ["A S1E1 isn't planned: it comes out on 9999-12-31."]
  expect waits("") == ["A S1E1 isn't planned: it isn't in the list."]
  expect waits("{long_show}\nS3E1 60m from 2026-01-01")
    == ["A stops after S1E40: the list skips to S3E1."]
}

test "a wish that waits to share a month isn't blamed on hours that are free" {
  expect waits("S1E1-10 60m from 2027-01-10 weekly\nshow B\nS1E1 60m from 2026-01-01")[1]
    == "B S1E1 waits until 2027-02-22: it's left for a later month of Flix."
}

test "with no hours at all, nothing is being saved up" {
  var situation = scene("service Flix, 10\nshow A\nS1E1-9 60m from 2027-01-10 weekly", 10.00)
  situation.weekly_minutes = 0
  expect lines(situation, planner.make_plan(situation))
    == ["A S1E1 isn't planned: your viewing hours don't reach it sooner."]
}
