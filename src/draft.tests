import ./helpers { payment }
import ./scenes { payments, scene, spans }

const two_services = """
  service Flix, 10
  show A
  S1E1-5 60m from 2026-01-01
  service Max, 8
  show B
  S1E1-5 60m from 2026-01-01
  """

test "services take turns when the budget only covers one" {
  plan = make(scene(two_services, 17.99))
  expect payments(plan) == ["Flix 2027-01-10", "Max 2027-02-01"]
  expect spans(plan) == ["A: 5, 2027-01-10 to 2027-01-14", "B: 5, 2027-02-01 to 2027-02-05"]
}

test "a service isn't paid for until there's time for it" {
  expect payments(make(scene(two_services, 18.00))) == ["Flix 2027-01-10", "Max 2027-01-15"]
}

test "the subscription that ends first is used first" {
  paid = [payment("Flix", 10.00, "2027-01-05"), payment("Max", 8.00, "2026-12-16")]
  plan = make(scene(two_services, 50.00, paid: paid))
  expect payments(plan).is_empty()
  expect spans(plan) == ["A: 5, 2027-01-15 to 2027-01-19", "B: 5, 2027-01-10 to 2027-01-14"]
}

test "the cheaper of two services is chosen" {
  plan = make(scene(two_services.replace("show B", "show A"), 50.00))
  expect payments(plan) == ["Max 2027-01-10"]
}

test "a service is kept through a break of less than a week" {
  (release, charged) = each(("2027-01-21", "2027-01-15"), ("2027-01-22", "2027-01-22"))
  list = "service Flix, 10\nshow A\nS1E1-5 60m from {release}"
  plan = make(scene(list, 10.00, paid: [payment("Flix", 10.00, "2026-12-15")]))
  expect payments(plan) == ["Flix {charged}"]
}

test "a price rise beyond the budget stops a show" {
  list = "service Flix, 10\nprice 10.01 from 2027-02-01\nshow A\nS1E1-40 60m from 2026-01-01"
  expect spans(make(scene(list, 10.00))) == ["A: 31, 2027-01-10 to 2027-02-09"]
}
