// Prints what's remembered.
import time { Date }
import ./household { Household }
import ./layout { section }
import ./numbering { Place }

pub fn lines(home: Household, today: Date) -> List<Text> {
  summary: List<Text> = [
    if home.budget is some(amount) { "Budget: {amount} a month" } else { "Budget: not set" },
    "Viewing: {home.pace_on(today)}",
    if home.listed_on is some(day) { "List: updated on {day}" } else { "List: none yet" },
  ]
  summary + section("Services", services(home, today)) + section("Shows", shows(home, today))
}

fn services(home: Household, today: Date) -> List<Text> {
  var rows = List<List<Text>>()
  for service in home.listing.services {
    rows.push([service.name, "{service.price_on(today)}", standing(home, service.name, today)])
  }

  layout.columns(rows, [:left, :right])
}

fn standing(home: Household, service: Str, today: Date) -> Text {
  index = home.find_subscription(service) else return "not subscribed"
  subscription = home.subscriptions[index]
  payment = subscription.payment_on(today) else return "not subscribed"
  if not subscription.is_renewing { return "canceled, paid through {payment.last}" }
  next = payment.renewal_date()
  if not subscription.pins(next) { return "renews on {next}" }
  if subscription.pin is some(:through(last)) { return "renews on {next}, pinned through {last}" }
  "renews on {next}, pinned"
}

fn shows(home: Household, today: Date) -> List<Text> {
  layout.columns(home.shows_by_importance().map(show => {
    left = show.unseen(home.listing.episodes_of(show.title)).size
    var row: List<Text> = [show.title, show.interest.name, describe(show.place), "{left} left"]
    if show.put_off_after(today) is some(day) { row.push("put off until {day}") }
    row
  }))
}

fn describe(place: Place) -> Text {
  match place {
    :before(next) => "starting at {next}"
    :after(last) => "seen through {last}"
  }
}
