// All that's remembered between runs, and the ways to change it.
import json { Json }
import time { Date }
import ./listing { Listing }
import ./money { Amount }
import ./names { Name }
import ./numbering
import ./progress { Progress }

pub data Household {
  budget: Amount? = none,
  listed_on: Date? = none,
  listing: Listing = Listing {},
  shows: List<Progress> = [],
}

pub Household is Json { is_saved = true }

pub fn Household.update(edit self, take listing: Listing, today: Date) {
  @listing = listing
  @listed_on = today
}

// Returns the show's position in `shows`. One that's new is added last, as a wish.
pub fn Household.follow(edit self, title: Name) -> Size {
  if @find_show(title) is some(index) { return index }
  @shows.push(Progress {
    title: @listing.show(title)?.title else title,
    interest: :wish,
    place: numbering.beginning,
  })

  @shows.size - 1
}

pub fn Household.find_show(self, title: Str) -> Size? {
  @shows.find_where(show => names.is_same(show.title, title))
}

// The favorites, then the other wishes, and then the shows that were dropped.
pub fn Household.shows_by_importance(self) -> List<Progress> {
  @shows.sorted_by(show => Int(show.interest))
}
