import ./helpers { date }

test "a price holds from its date, in whatever order the changes are listed" {
  changes: List<PriceChange> = [
    PriceChange { first: date("2027-06-01"), price: 12.00 },
    PriceChange { first: date("2027-03-01"), price: 11.00 },
  ]
  service = Service { name: "Flix", price: 10.00, changes }
  expect service.price_on(date("2027-02-28")) == 10.00
  expect service.price_on(date("2027-03-01")) == 11.00
  expect service.price_on(date("2027-06-01")) == 12.00
}

test "an offer includes its first and last days" {
  offer = Offer { service: "Flix", first: date("2027-01-10"), last: date("2027-01-20") }
  expect offer.is_open(date(each("2027-01-10", "2027-01-20")))
  expect not offer.is_open(date(each("2027-01-09", "2027-01-21")))
}
