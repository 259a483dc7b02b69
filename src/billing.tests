import ./helpers { date }
import ./listing { PriceChange }

fn flix() -> Service {
  rise = PriceChange { first: date("2027-03-01"), price: 12.00 }
  Service { name: "Flix", price: 10.00, changes: [rise] }
}

test "a payment covers its service until the same day of the next month" {
  paid = first_payment(flix(), date("2026-12-15"))
  expect paid.covers("Flix", date(each("2026-12-15", "2027-01-14")))
  expect not paid.covers("Flix", date(each("2026-12-14", "2027-01-15")))
  expect not paid.covers("Max", date("2026-12-15"))
}

test "renewals return to the 31st after February, each at the price of its day" {
  february = first_payment(flix(), date("2027-01-31")).renewal(flix())
  march = february.renewal(flix())
  expect february.first == date("2027-02-28") and february.price == 10.00
  expect march.first == date("2027-03-31") and march.price == 12.00
}

test "the payment before a renewal date renews on that date" {
  for day in date("2027-12-01").through(date("2028-04-01")) {
    expect payment_before(flix(), day).renewal_date() == day
  }
}

test "payments overlap only if they share a day" {
  paid = first_payment(flix(), date("2027-01-15"))
  expect paid.overlaps(first_payment(flix(), date("2027-02-14")))
  expect not paid.overlaps(paid.renewal(flix()))
}
