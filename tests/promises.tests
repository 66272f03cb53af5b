import /steward { Account }
import /src/calendar { Zone }
import /src/dates { at, date }
import /src/promises { PromiseRefusal }
import ./service { Service, restricted }

test "a promise silences reminders and warnings until its payment could have cleared" {
  var service = Service {}
  service.miss("mar")
  service.report(:payment_promised("mar", date("2027-03-11")))
  expect service.run_through("03-16", delivers_warnings: false)
    == [("03-16", :warn(1, "mar", 100_00, 15, 0))]
}

test "a promise restores the line, and breaking it restricts the line again" {
  var service = restricted()
  service.report(:payment_promised("mar", date("2027-03-24")))
  service.report(:payment_promised("mar", date("2027-03-19")))  // This doesn't cut the first short.
  expect service.run_through("03-31") == [("03-19", :restore), ("03-30", :restrict("mar"))]
}

test "a promise outside the policy is refused, and leaves no trace" {
  var service = Service {}
  before = copy service.account
  expect service.report(:payment_promised("mar", date("2027-02-28"))) fails :date_passed
  far = date(each("2027-03-12", "9999-12-31"))
  expect service.report(:payment_promised("mar", far)) fails :too_far_ahead
  expect service.account == before
}

test "a repeated promise counts once" {
  var service = Service {}
  for day in ["02", "02", "03", "02"] {
    service.report(:payment_promised("mar", date("2027-03-{day}")))
  }

  expect service.report(:payment_promised("mar", date("2027-03-04"))) fails :too_many
}

test "a promised date passes, and the next check comes, by the customer's own clock" {
  (zone, next_check) = each((Zone.acre, "11:00"), (Zone.brasilia, "09:00"))
  var service = Service { account: Account.new(zone), now: at("2027-03-01 12:00") }
  service.policy.max_reminders = 0
  service.miss("mar")
  expect service.decide() == []

  service.now = at("2027-03-02 01:30")
  var refusal: PromiseRefusal? = none
  service.report(:payment_promised("mar", date("2027-03-01"))) catch PromiseRefusal(e) {
    refusal = e
  }

  expect refusal == if zone is :acre { none } else { PromiseRefusal.date_passed }
  expect service.decision().next_check == at("2027-03-02 {next_check}")
}
