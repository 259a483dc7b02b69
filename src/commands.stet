// The commands that change what's remembered. Each returns a message that says what it did.
import time { Date }
import ./household { Household }
import ./listing { Listing }
import ./layout
import ./money { Amount }
import ./names { Name }
import ./numbering { Code }
import ./progress { Interest }
import ./refusal { Refusal }

pub fn budget(edit home: Household, amount: Amount) -> Text {
  home.budget = amount
  "The budget is {amount} a month."
}

pub fn update(edit home: Household, listing: Listing, today: Date) -> Text {
  home.update(listing, today)
  services = listing.services.size.with_noun("service", "services")
  shows = listing.shows.size.with_noun("show", "shows")
  "The list has {services} and {shows}."
}

pub fn wish(edit home: Household, title: Name, interest: Interest, goes_first: Bool) -> Text {
  index = home.follow(title)
  var show = home.shows.remove(index)
  show.interest = interest
  home.shows.insert(if goes_first { 0 } else { index }, show)
  "{show.title} is a {show.interest.name}.{if_unlisted(home, title)}"
}

pub fn drop(edit home: Household, title: Name) -> Text {
  index = home.find_show(title) else fail Refusal { message: "you aren't following {title}" }
  edit show = home.shows[index]
  show.interest = :unplanned
  "{show.title} won't be planned. Your place in it is kept."
}

pub fn watched(edit home: Household, title: Name, last: Code, today: Date) -> Text {
  listed = copy home.listing.show(title)
    else fail Refusal { message: "the list has no show {title}" }
  if not listed.episodes.any(episode => episode.code == last) {
    fail Refusal { message: "the list has no {last} of {listed.title}" }
  }

  index = home.follow(title)
  seen = home.shows[index].watch_through(listed.episodes, last, today)
  if seen.is_empty() { return "You had already seen {listed.title} {last}." }
  length = layout.duration(seen.sum(viewing => viewing.minutes))
  "Noted {seen.size.with_noun("episode", "episodes")} ({length}) of {listed.title}, through {last}."
}

pub fn resume(edit home: Household, title: Name, next: Code) -> Text {
  index = home.follow(title)
  home.shows[index].resume_at(next)
  "Your next episode of {home.shows[index].title} is {next}.{if_unlisted(home, title)}"
}

fn if_unlisted(home: Household, title: Str) -> Text {
  if home.listing.show(title) is none {
    " It isn't in the list, so check the spelling."
  } else {
    ""
  }
}
