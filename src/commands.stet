// The commands that change what's remembered. Each returns a message that says what it did.
import time { Date }
import ./household { Household }
import ./listing { Listing }
import ./money { Amount }

pub fn budget(edit home: Household, amount: Amount) -> Text {
  home.budget = amount
  "The budget is {amount} a month."
}

pub fn update(edit home: Household, listing: Listing, today: Date) -> Text {
  home.update(listing, today)
  services = listing.services.size.with_noun("service", "services")
  shows = listing.shows.size.with_noun("show", "shows")
  "The list has {services} and {shows}."
}
