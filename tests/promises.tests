import /src/dates { date }
import ./service { Service, restricted }

test "a promise silences reminders and warnings until its payment could have cleared" {
  var service = Service {}
  service.miss("mar")
  service.report(:payment_promised("mar", date("2027-03-11")))
  expect service.run_through("03-16", delivers_warnings: false)
    == [("03-16", :warn(1, "mar", 100_00, 15, 0))]
}

test "a promise restores the line, and breaking it restricts the line again" {
  var service = restricted()
  service.report(:payment_promised("mar", date("2027-03-24")))
  service.report(:payment_promised("mar", date("2027-03-19")))  // This doesn't cut the first short.
  expect service.run_through("03-31") == [("03-19", :restore), ("03-30", :restrict("mar"))]
}

test "a promise outside the policy is refused, and leaves no trace" {
  var service = Service {}
  before = copy service.account
  expect service.report(:payment_promised("mar", date("2027-02-28"))) fails :date_passed
  far = date(each("2027-03-12", "9999-12-31"))
  expect service.report(:payment_promised("mar", far)) fails :too_far_ahead
  expect service.account == before
}

test "a repeated promise counts once" {
  var service = Service {}
  for day in ["02", "02", "03", "02"] {
    service.report(:payment_promised("mar", date("2027-03-{day}")))
  }

  expect service.report(:payment_promised("mar", date("2027-03-04"))) fails :too_many
}
