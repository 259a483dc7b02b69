// Households that the tests in several files start from.
import ./tool { Setup, says }

// A favorite is about to leave, and the budget has room for one of two subscriptions.
pub fn move_in() {
  _ = says("budget 10")
  _ = says("subscribed Max --renews 2028-02-03")
  _ = says("subscribed Flix --renews 2028-01-15")
  _ = says("resume Harbor S1E8")
  _ = says("favorite Orbit")
}

const family_list = """
  service Kidz, 10
  price 22 from 2027-03-01
  show Yard
  S1E1-20 60m from 2026-01-01
  service Alto, 9
  show Tides
  S1E1-3 60m from 2026-01-01
  service Bolt, 4
  """

pub const kidz_family = Setup {
  list: family_list,
  listed_on: "2027-01-01",
  commands: ["budget 20", "subscribed Kidz --renews 2027-01-20", "favorite Tides", "wish Yard"],
}
