import ./helpers { payment }
import ./planner
import ./scenes { pin, scene }

fn advice_for(situation: Situation) -> List<Text> {
  decisions(situation, planner.make_plan(situation).ledger).map(decision => {
    verb = match decision.action {
      :keep(_) => "keep"
      :start(_) => "start"
      :restart(_) => "restart"
      :cancel => "cancel"
    }

    "{decision.day} {verb} {decision.service}"
  })
}

fn two_subscriptions() -> Situation {
  list = """
    service Flix, 10
    show A
    S1E1-20 60m from 2026-01-01
    service Max, 10
    show B
    S1E1-5 60m from 2026-01-01
    service Oak, 10
    show C
    S1E1-5 60m from 2026-01-01
    """
  paid = [payment("Flix", 10.00, "2026-12-15"), payment("Max", 10.00, "2026-12-11")]
  scene(list, 10.00, paid: paid)
}

test "each subscription is kept, canceled or restarted in turn" {
  expect advice_for(two_subscriptions()) == [
    "2027-01-10 cancel Max",
    "2027-01-15 keep Flix",
    "2027-02-01 restart Max",
    "2027-02-14 cancel Flix",
    "2027-02-28 cancel Max",
    "2027-03-01 start Oak",
    "2027-03-31 cancel Oak",
  ]
}

test "one that's already canceled isn't canceled again, and has to be restarted" {
  situation = Situation { ..two_subscriptions(), renewing: [] }
  expect advice_for(situation)[0] == "2027-01-15 restart Flix"
}

// Flix is pinned for its renewals on January 15 and February 15.
fn advice_after_pin(run: Str) -> List<Text> {
  list = "service Flix, 10\nshow A\n{run}"
  paid = [payment("Flix", 10.00, "2026-12-15")]
  advice_for(pin(scene(list, 10.00, paid: paid), "Flix", through: "2027-02-15"))
}

test "there's no advice on a service until its last pinned month ends, and then it's as usual" {
  expect advice_after_pin("") == ["2027-03-14 cancel Flix"]
  expect advice_after_pin("S1E1 60m from {each("2027-03-15", "2027-03-21")}")
    == ["2027-03-15 keep Flix", "2027-04-14 cancel Flix"]
  expect advice_after_pin("S1E1 60m from 2027-03-22")
    == ["2027-03-14 cancel Flix", "2027-03-22 restart Flix", "2027-04-21 cancel Flix"]
}
