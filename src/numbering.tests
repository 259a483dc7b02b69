import ./helpers { code }

test "a code reads back as it's printed" (written: Code) {
  expect Code.read("{written}") == written
}

expect Code.read("s02e05") == Code { season: 2, episode: 5 }

test "other text isn't a code" {
  expect Code.read(each("", "S1", "S1E", "E1", "S0E1", "S1E0", "S1E-2", "S1E100000")) is none
}

test "an episode leads to the next one, or to the start of the next season" {
  place = Place.after(code("S2E9"))
  expect place.leads_to(code(each("S2E10", "S3E1")))
  expect not place.leads_to(code(each("S2E9", "S2E11", "S3E2", "S4E1", "S1E10")))
}

test "episodes are compared by number and not by spelling" {
  expect Place.before(code("S2E10")).has_seen(code(each("S2E9", "S1E11")))
  expect not Place.before(code("S2E10")).has_seen(code(each("S2E10", "S10E1")))
}
