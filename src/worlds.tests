// Tries the whole planner on generated households, and judges it with plain code of its own.
import random
import time { Date }
import ./advice
import ./billing { Payment }
import ./dates { days_after }
import ./helpers { in_days, payment }
import ./money { Money }
import ./plan { Plan }
import ./planner
import ./report
import ./scenes { pin, put_off, scene }
import ./situation { Situation }
import ./thrift

const services = ["Flix", "Max", "Oak"]

pub fn world(seed: u64) -> Situation {
  var rng = random.new(seed), list = "", paid = List<Payment>()
  for service in services {
    price = Money.units(rng.below(4) * 499)
    list += "service {service}, {price}\nprice {rng.below(16)} from {in_days(rng.below(300))}\n"
    if rng.below(2) == 0 {
      paid.push(payment(service, price, "{in_days(-rng.below(40))}"))
    }

    for _ in 0..rng.below(5) { list += random_season(edit rng) }
  }

  var situation = scene(list, Money.units(rng.below(7) * 499), rng.below(4), paid)
  situation.weekly_minutes = [0, 45, 200, 420, 1500][rng.below(5)]
  situation.renewing.truncate(rng.below(4))
  situation
}

fn random_season(edit rng: random.Rng) -> Text {
  show = rng.below(5)
  (count, first, is_weekly) = (1 + rng.below(25), rng.below(200) - 120, rng.below(3) == 0)
  var text =
    "show {show}\nS{1 + rng.below(3) / 2}E1-{count} {22 + show * 25}m from {in_days(first)}"
  if is_weekly { text += " weekly" }
  finale = if is_weekly { first + count * 7 } else { first }
  if rng.below(2) == 0 { text += " until {in_days(max(finale, -5) + rng.below(90))}" }
  text + "\n"
}

// A few short seasons and films that come out weeks apart, so that months can often be shared.
pub fn small_world(seed: u64, most_services: Int = 3) -> Situation {
  var rng = random.new(seed), list = "", paid = List<Payment>()
  for service in services[..1 + rng.below(most_services)] {
    price = Money.units(min(rng.below(8), 2) * 499)
    list += "service {service}, {price}\nprice {rng.below(16)} from {in_days(rng.below(300))}\n"
    if rng.below(3) == 0 {
      paid.push(payment(service, price, "{in_days(-rng.below(40))}"))
    }

    for _ in 0..1 + rng.below(3) { list += short_show(edit rng) }
  }

  var situation = scene(list, Money.units((2 + rng.below(4)) * 499), rng.below(4), paid)
  situation.weekly_minutes = [60, 120, 200, 420][rng.below(4)]
  situation
}

fn short_show(edit rng: random.Rng) -> Text {
  show = rng.below(4)
  var text = "show {show}\n", first = rng.below(50) - 25
  for season in 1..=1 + rng.below(2) {
    count = 1 + rng.below([5, 4, 3, 1][show])
    text += "S{season}E1-{count} {[25, 60, 45, 150][show]}m from {in_days(first)}"
    if rng.below(2) == 0 { text += " weekly" }
    if rng.below(4) == 0 {
      text += " until {in_days(first + count * 7 + rng.below(70))}"
    }

    text += "\n"
    first += 20 + rng.below(50)
  }

  text
}

// Late in January, with little money, and seasons that begin and end near the turn of a month. So
// renewals are often cut short by February, or held up for a few days by the budget.
pub fn month_end_world(seed: u64) -> Situation {
  var rng = random.new(seed)
  (today, count) = (in_days(21 - rng.below(2) * rng.below(12)), 25 + rng.below(15))
  list = """
    service Flix, 10
    show Film
    S1E1 120m from 2026-01-01
    show A
    S1E1-{count} 60m from {in_days(47 + rng.below(4))}
    S1E{count + 1} 60m from {in_days(105 + rng.below(6))}
    service Max, 10
    show B
    S1E1 60m from {in_days(20 + rng.below(4))}
    S1E2 60m from {in_days(45 + rng.below(8))}
    """
  paid = payment("Max", 10.00, "{in_days(-10 - rng.below(8))}")
  var situation = scene(list, Money.units(1000 + rng.below(2) * 1000), rng.below(2), [paid])
  situation.today = today
  situation
}

// A long show has to give way to ones that visit for a few days, near the end of a month. So months
// are fixed out of order, and have to meet up. The price often changes in the last days of March,
// so that moving a payment changes what it costs.
pub fn visited_world(seed: u64) -> Situation {
  var rng = random.new(seed)
  changes_in = if rng.below(2) == 0 { rng.below(150) } else { 78 + rng.below(3) }
  var list = "service Flix, 10\nprice {8 + rng.below(5)} from {in_days(changes_in)}\n"
  list += "show Long\nS1E1-{40 + rng.below(120)} 60m from 2026-01-01\n"
  for show in 0..1 + rng.below(2) {
    first = [49, 80, 110, 141][rng.below(4)] + rng.below(2) * (rng.below(9) - 4)
    count = 1 + rng.below([3, 35][rng.below(2)])
    list += "show {show}\nS1E1-{count} 60m from {in_days(first)} until {in_days(first + count)}\n"
  }

  paid = payment("Flix", 10.00, "{in_days(-10 - rng.below(2) * rng.below(4))}")
  scene(list, Money.units(1200 + rng.below(2) * 1200), rng.below(2), [paid])
}

// A few short shows, whose seasons are each on one service or several, at different prices.
pub fn rival_world(seed: u64) -> Situation {
  var rng = random.new(seed), paid = List<Payment>(), lists = List<Text>()
  for service in services {
    price = Money.units(rng.below(8) * 200)
    lists.push("service {service}, {price}\nprice {rng.below(16)} from {in_days(rng.below(400))}\n")
    if rng.below(5) == 0 {
      paid.push(payment(service, price, "{in_days(-rng.below(40))}"))
    }
  }

  for show in 0..1 + rng.below(3) {
    for season in 1..=1 + rng.below(2) {
      (count, first) = (1 + rng.below(4), rng.below(100) - 70 + season * 10)
      run = "show {show}\nS{season}E1-{count} {[60, 25, 110][show]}m from {in_days(first)}"
        + if rng.below(5) == 0 { " weekly" } else { "" }
      home = rng.below(3)
      for index, edit list in lists {
        if index != home and rng.below(2) == 0 { continue }
        last = in_days(max(first, 0) + count * 7 + rng.below(50))
        list += if rng.below(5) == 0 { "{run} until {last}\n" } else { "{run}\n" }
      }
    }
  }

  var situation = scene(lists.join(""), Money.units(1400 + rng.below(3) * 700), rng.below(3), paid)
  situation.weekly_minutes = [60, 120, 200, 420][rng.below(4)]
  situation
}

// Has the household pay for one service or more, and pin each for good or for a few months.
pub fn with_pins(take situation: Situation, seed: u64) -> Situation {
  var rng = random.new(~seed)
  (today, listed) = (situation.today, copy situation.services)
  chosen = rng.below(listed.size)
  for index, service in listed {
    if index != chosen and rng.below(4) > 0 { continue }
    if not situation.paid.any(paid => paid.covers(service.name, today)) {
      situation.paid.retain(paid => paid.service != service.name)
      situation.paid.push(billing.first_payment(service, days_after(today, -rng.below(28))))
    }

    situation.renewing.push_unique(service.name)
    days = if rng.below(3) == 0 { 9999 } else { 31 + rng.below(90) }
    situation = pin(situation, service.name, through: "{days_after(today, days)}")
  }

  situation
}

// Puts off one wish or more, mostly by days or weeks, and now and then to around the plan's end.
pub fn with_put_offs(take situation: Situation, seed: u64) -> Situation {
  var rng = random.new(seed ^ 2)
  for wish in 0..situation.wishes.size {
    if rng.below(situation.wishes.size) > 1 { continue }
    days = [1 + rng.below(10), 1 + rng.below(60), 1 + rng.below(120), 360 + rng.below(40)]
    situation = put_off(situation, wish, "{days_after(situation.today, days[rng.below(4)])}")
  }

  situation
}

// One household of each kind in turn.
pub fn any_world(seed: u64) -> Situation {
  each(
    world(seed),
    small_world(seed),
    month_end_world(seed),
    visited_world(seed),
    rival_world(seed),
    with_pins(world(seed), seed),
    with_pins(visited_world(seed), seed),
    with_pins(rival_world(seed), seed),
    with_put_offs(world(seed), seed),
    with_put_offs(with_pins(rival_world(seed), seed), seed),
  )
}

test "no service is canceled for under a week if renewing would serve as well" (seed: u64) {
  situation = any_world(seed)
  expect thrift.needless_breaks(situation, planner.make_plan(situation)) == []
}

test "no month is paid for that a later month of any service makes needless" (seed: u64) {
  situation = each(
    small_world(seed),
    month_end_world(seed),
    visited_world(seed),
    rival_world(seed),
    with_pins(small_world(seed), seed),
    with_pins(rival_world(seed), seed),
    with_put_offs(small_world(seed), seed),
    with_put_offs(month_end_world(seed), seed),
    with_put_offs(with_pins(rival_world(seed), seed), seed),
  )
  expect thrift.needless_months(situation, planner.make_plan(situation)) == []
}

test "every planned payment is used, and costs the price of its day" (seed: u64) {
  situation = any_world(seed)
  plan = planner.make_plan(situation)
  sittings = plan.tracks.flat_map(track => track.sittings)
  for due in plan.ledger.planned {
    expect due.first >= situation.today
    expect sittings.any(used => used.service == due.service and due.first <= used.day <= due.last)
    service = situation.service(due.service)
    change = service.changes.first_where(change => due.first >= change.first)
    expect due.price == (change?.price else service.price)
  }
}

test "no span of days is overfilled by more than its last episode" (seed: u64) {
  situation = any_world(seed)
  var episodes = List<(Date, Int)>()
  for track in planner.make_plan(situation).tracks {
    for i, sitting in track.sittings {
      episodes.push((sitting.day, track.wish.episodes[i].minutes))
    }
  }

  episodes.sort()
  for start, (first, _) in episodes {
    expect first >= situation.today
    var before = 0
    for (day, minutes) in episodes[start..] {
      expect before * 7 < (time.days_between(first, day) + 1) * situation.weekly_minutes
      before += minutes
    }
  }
}

// Plays a service's part: it charges monthly from the day that it was started until it's canceled.
// Returns the charges from today on, for a household that does just as it's told.
fn charges(situation: Situation, plan: Plan, service: Str) -> List<Date> {
  told = advice.decisions(situation, plan.ledger).filter(decision => decision.service == service)
  current = situation.paid.first_where(paid => paid.covers(service, situation.today))
  var started = if situation.renewing.any(name => name == service) { current?.first } else { none }
  var months = 1, charged = List<Date>()
  for day in situation.today.through(in_days(500)) {
    if started is some(start) and start.plus_months(months) == day {
      charged.push(day)
      months += 1
    }

    for decision in told.filter(decision => decision.day == day) {
      expect (started is none) == (decision.action is :start(_) | :restart(_))
      match decision.action {
        :keep(_) => { expect charged.last() == day }
        :cancel => started = none
        :start(_) | :restart(_) => {
          (started, months) = (day, 1)
          charged.push(day)
        }
      }
    }
  }

  charged
}

test "a household that follows the advice is charged just as planned" (seed: u64) {
  situation = any_world(seed)
  plan = planner.make_plan(situation)
  for service in services {
    due = (situation.pinned + plan.ledger.planned).filter(each => each.service == service)
    expect charges(situation, plan, service) == due.map(each => each.first).sorted()
  }
}

type Few = Int where 1 <= it <= 70

test "the first favorite is finished whenever there's time and money for it" (
  seed: u64,
  episodes: Few,
  days: Few,
) {
  run = "S1E1-{episodes} 60m from 2026-01-01 until {in_days(days - 1)}"
  var situation = scene("service Own, 10\nshow First\n{run}", 15.00, favorites: 1)
  rivals = world(seed)
  situation.services += rivals.services
  situation.wishes += rivals.wishes
  planned = planner.make_plan(situation).tracks[0].sittings.size
  expect (planned == episodes) == (episodes <= days)
}

test "every wish that the plan leaves unfinished is explained" (seed: u64) {
  situation = any_world(seed)
  plan = planner.make_plan(situation)
  page = report.lines(situation, plan, 12)
  for track in plan.tracks {
    is_explained = page.any(
      line => line.starts_with("  {track.wish.title} ")
        and (line.contains("isn't planned") or line.contains("stops after"))
    )
    if track.wish.put_off_until is some(day) and day > situation.last_day() {
      expect page.filter(line => line.starts_with("  {track.wish.title} "))
        == ["  {track.wish.title} is put off until {day}."]
    } else {
      expect is_explained == (track.sittings.size < track.wish.episodes.size)
    }
  }
}
