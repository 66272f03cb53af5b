import /src/dates { at }
import ./service { Service, restricted, warned }

test "a cancellation goes through once, at night and with no contacts left" {
  var service = Service { now: at("2027-03-07 03:00") }
  service.policy.weekly_contact_cap = 0
  service.report(:cancellation_requested)
  expect service.decide() == [:cancel]
  service.report(:cancellation_requested)
  expect service.decide() == []
}

test "a canceled plan's debt gets reminders, and no warning" {
  var service = Service {}
  service.policy.max_reminders = 1
  service.miss("mar")
  service.report(:cancellation_requested)
  expect service.run_through("05-31") == [("03-01", :cancel), ("03-01", :remind(1, "mar", 100_00))]
}

test "a canceled line is never restricted" {
  var service = warned()
  service.report(:notice_delivered(1))
  service.report(:cancellation_requested)
  expect service.run_through("05-31") == [("03-01", :cancel)]
}

test "paying doesn't bring a canceled line back" {
  var service = restricted()
  service.report(:cancellation_requested)
  service.pay("mar", 100_00)
  expect service.decide() == [:cancel, :stop_collection("mar")]
}
