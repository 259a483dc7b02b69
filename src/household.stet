// All that's remembered between runs, and the ways to change it.
import json { Json }
import time { Date }
import ./listing { Listing }
import ./money { Amount }

pub data Household {
  budget: Amount? = none,
  listed_on: Date? = none,
  listing: Listing = Listing {},
}

pub Household is Json { is_saved = true }

pub fn Household.update(edit self, take listing: Listing, today: Date) {
  @listing = listing
  @listed_on = today
}
