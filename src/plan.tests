import ./helpers { date, payment }
import ./listing_file
import ./numbering

fn plan_for(runs: Str) -> Plan {
  show = listing_file.parse("service Flix, 5\nshow A\n{runs}").shows[0]
  wish = Wish {
    title: "A",
    is_favorite: false,
    place: numbering.beginning,
    episodes: show.episodes,
  }

  Plan(Ledger(5.00, [payment("Flix", 5.00, "2027-01-01")]), [Frozen.of(wish)])
}

fn Plan.book_first_offer(edit self, day: Date) { @book(0, @tracks[0].offers_by(day)[0], day) }

test "an episode isn't offered for a day before the previous one's" {
  var plan = plan_for("S1E1-2 30m from 2027-01-01")
  plan.book_first_offer(date("2027-01-05"))
  expect plan.tracks[0].offers_by(date("2027-01-04")).is_empty()
  expect plan.tracks[0].offers_by(date("2027-01-05")).size == 1
}

test "a gap in the list stops a show" {
  after_gap = each("S1E3", "S2E2", "S3E1")
  var plan = plan_for("S1E1 30m from 2027-01-01\n{after_gap} 30m from 2027-01-01")
  plan.book_first_offer(date("2027-01-05"))
  expect plan.tracks[0].next_episode() is none
}

expect plan_for("S2E1 30m from 2027-01-01").tracks[0].next_episode() is none
