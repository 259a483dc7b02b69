// Prints what's remembered.
import time { Date }
import ./household { Household }
import ./layout { section }

pub fn lines(home: Household, today: Date) -> List<Text> {
  summary: List<Text> = [
    if home.budget is some(amount) { "Budget: {amount} a month" } else { "Budget: not set" },
    if home.listed_on is some(day) { "List: updated on {day}" } else { "List: none yet" },
  ]
  summary + section("Services", services(home, today))
}

fn services(home: Household, today: Date) -> List<Text> {
  layout.columns(
    home.listing.services.map(service => ["{service.name}", "{service.price_on(today)}"]),
    [:left, :right],
  )
}
