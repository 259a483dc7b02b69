import ./helpers { date, payment }

test "a month can be spent to the last cent, counting what's been paid" {
  var ledger = Ledger(20.00, [payment("Flix", 8.00, "2027-01-02")])
  ledger.add(payment("Max", 7.00, "2027-01-10"))
  expect ledger.can_add(payment("Oak", 5.00, "2027-01-31"))
  expect not ledger.can_add(payment("Oak", 5.01, "2027-01-31"))
  expect ledger.can_add(payment("Oak", 20.00, each("2027-02-01", "2028-01-01")))
}

test "a month that's already over budget has room only for what's free" {
  ledger = Ledger(5.00, [payment("Flix", 8.00, "2027-01-02")])
  expect not ledger.can_add(payment("Oak", 0.01, "2027-01-10"))
  expect ledger.can_add(payment("Oak", 0.00, "2027-01-10"))
}

test "a service can't be paid for again until its month is over" {
  ledger = Ledger(99.00, [payment("Flix", 8.00, "2027-01-02")])
  expect ledger.paid_through("Flix", date("2027-01-20")) == date("2027-02-01")
  expect not ledger.can_add(payment("Flix", 8.00, "2027-02-01"))
  expect ledger.can_add(payment("Flix", 8.00, "2027-02-02"))
}

test "pinned renewals are set aside first, and their days are paid for" {
  pinned = payment("Kidz", 10.00, "2027-01-20")
  ledger = Ledger(20.00, [payment("Flix", 4.00, "2027-01-02")], [pinned])
  expect ledger.can_add(payment("Oak", 6.00, "2027-01-10"))
  expect not ledger.can_add(payment("Oak", 6.01, "2027-01-10"))
  expect ledger.paid_through("Kidz", date("2027-02-01")) == date("2027-02-19")
  expect not ledger.can_add(payment("Kidz", 1.00, "2027-02-19"))
  expect ledger.can_add(payment("Kidz", 1.00, "2027-02-20"))
}
