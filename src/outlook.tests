// Lives through a year as a household would: a new plan each week, and then a week of following it.
import ./advice
import ./commands
import ./dates { days_after }
import ./helpers { date }
import ./listing_file
import ./money { Amount }

const list = """
  service Flix, 15.49
    price 17.99 from 2027-03-01
    show Harbor
      S1E1-16 52m from 2026-01-01
  service Prism, 9.99
    show Orbit
      S1E1-10 45m from 2026-01-01 until 2027-02-20
  service Maple, 11.99
    show Atlas
      S1E1-9 55m from 2027-01-17 weekly until 2027-04-30
  service Lantern, 7.99
    show Vets
      S1E1-24 28m from 2026-01-01 until 2027-06-15
  service Summit, 12.99
  """

fn five_subscriptions(budget: Amount, today: Date) -> Household {
  var home = Household { budget }
  home.update(listing_file.parse(list), today)
  for index, service in copy home.listing.services {
    _ = commands.subscribed(edit home, service.name, days_after(today, 31 - index * 7), today)
  }

  for index, show in copy home.listing.shows {
    _ = commands.wish(
      edit home,
      show.title,
      if index < 2 { :favorite } else { :wish },
      false,
      today,
    )
  }

  home
}

fn live_a_week(edit home: Household, start: Date) {
  home.catch_up(start)
  situation = situation_of(home, start)
  plan = planner.make_plan(situation)
  decisions = advice.decisions(situation, plan.ledger)
  for day in start.through(days_after(start, 6)) {
    home.catch_up(day)
    for decision in decisions.filter(decision => decision.day == day) {
      _ = match decision.action {
        :keep(_) => continue
        :start(_) | :restart(_) => commands.subscribed(edit home, decision.service, none, day)
        :cancel => commands.canceled(edit home, decision.service, day)
      }
    }

    for track in plan.tracks {
      index = track.sittings.find_last_where(sitting => sitting.day == day) else continue
      _ = commands.watched(edit home, track.wish.title, track.wish.episodes[index].code, day)
    }
  }
}

test "a household that follows each week's plan sees everything, within its budget" {
  budget: Amount = each(17.99, 25.00, 60.00)
  start = date("2026-12-31")
  var home = five_subscriptions(budget, start)
  for week in 0..52 { live_a_week(edit home, days_after(start, week * 7)) }

  expect home.shows.map(show => show.viewings.size) == [16, 10, 9, 24]
  expect not home.subscriptions.any(subscription => subscription.is_renewing)
  charges = home.subscriptions.flat_map(each => each.payments).filter(paid => paid.first > start)
  for month in 1..=12 {
    expect charges.filter(paid => paid.first.month == month).sum(paid => paid.price) <= budget
  }

  // Each show fits in one month of its service, and Prism's was paid for before the start.
  expect charges.map(paid => paid.service).sorted() == ["Flix", "Lantern", "Maple"]
}

test "a household that pins a service and follows each week's plan stays within its budget" {
  budget: Amount = each(30.98, 60.00)
  start = date("2026-12-31")
  var home = five_subscriptions(budget, start)
  _ = commands.pin(edit home, "Summit", none)
  for week in 0..52 { live_a_week(edit home, days_after(start, week * 7)) }

  expect home.shows.map(show => show.viewings.size) == [16, 10, 9, 24]
  charges = home.subscriptions.flat_map(each => each.payments).filter(paid => paid.first > start)
  expect charges.count(paid => paid.service == "Summit") == 12
  for month in 1..=12 {
    expect charges.filter(paid => paid.first.month == month).sum(paid => paid.price) <= budget
  }
}
