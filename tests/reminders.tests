import /src/dates { at }
import ./service { Service }

test "reminders are spaced out, and stop at the policy's limit" {
  var service = Service {}
  service.policy.warn_after_days = 60
  service.miss("mar")
  expect service.run_through("03-31") == [
    ("03-01", :remind(1, "mar", 100_00)),
    ("03-05", :remind(2, "mar", 100_00)),
    ("03-09", :remind(3, "mar", 100_00)),
  ]
}

test "invoices share the weekly cap, and one notice a day" {
  var service = Service {}
  service.policy.max_reminders = 1
  service.policy.warn_after_days = 60
  for invoice in ["jan", "feb", "mar"] { service.miss(invoice) }
  expect service.decide() == [:remind(1, "jan", 100_00)]
  expect service.run_through("03-31")
    == [("03-02", :remind(2, "feb", 100_00)), ("03-08", :remind(3, "mar", 100_00))]
}

test "nobody is contacted at night" {
  var service = Service { now: at(each("2027-03-01 20:00", "2027-03-02 08:59")) }
  service.miss("mar")
  decision = service.decision()
  expect decision.instructions == []
  expect decision.next_check == at("2027-03-02 09:00")
}

test "a reminder leaves out what's paid or disputed" {
  var service = Service {}
  service.miss("mar")
  service.pay("mar", 20_00)
  service.report(:dispute_opened("mar", "roaming", 30_00))
  expect service.decide() == [:remind(1, "mar", 50_00)]
}

test "full payment stops collection once, even at night" {
  var service = Service { now: at("2027-03-01 23:00") }
  service.miss("mar")
  service.pay("mar", 100_00)
  expect service.run_through("03-31") == [("03-01", :stop_collection("mar"))]
  expect service.decision().next_check is none
}

test "a failure that's reported after its invoice was paid starts nothing" {
  var service = Service {}
  service.pay("mar", 100_00)
  expect service.decide() == []
  service.miss("mar")
  expect service.run_through("03-31") == [("03-01", :stop_collection("mar"))]
}
