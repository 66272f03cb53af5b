import /src/offers { Plan }
import ./service { Service }

const best = Plan { id: "best", monthly_price: 60_00, monthly_megabytes: 10_000 }

// The customer pays R$ 100 and uses 8,000 MB.
fn with_plans() -> Service {
  var service = Service {}
  service.policy.max_reminders = 0
  service.policy.warn_after_days = 366
  service.policy.plans = [
    Plan { id: "too small", monthly_price: 40_00, monthly_megabytes: 7_999 },
    Plan { id: "dearer", monthly_price: 80_00, monthly_megabytes: 20_000 },
    Plan { id: "less data", monthly_price: 60_00, monthly_megabytes: 8_000 },
    best,
  ]

  service
}

test "the cheapest plan that fits is offered, and not again until the gap has passed" {
  var service = with_plans()
  service.miss("feb")
  service.miss("mar")
  expect service.run_through("06-30")
    == [("03-04", :offer(1, "feb", best)), ("06-02", :offer(2, "feb", best))]
}

test "there's no offer that saves nothing" {
  var service = with_plans()
  service.customer.monthly_price = 60_00
  service.miss("mar")
  expect service.run_through("03-31") == []
}

test "an expired card is no reason for an offer" {
  var service = with_plans()
  service.report(:charge_failed("mar", "first", 100_00, :invalid_method))
  expect service.run_through("03-31") == []
}

test "an offer counts toward the cap" {
  var service = with_plans()
  service.policy.weekly_contact_cap = 1
  service.policy.max_reminders = 2
  service.miss("mar")
  expect service.run_through("03-31") == [
    ("03-01", :remind(1, "mar", 100_00)),
    ("03-08", :offer(2, "mar", best)),
    ("03-15", :remind(3, "mar", 100_00)),
  ]
}

test "an offer that's due, or already made, doesn't delay a cancellation" {
  var service = with_plans()
  service.miss("mar")
  service.now += 72h
  if each(false, true) { expect service.decide() == [:offer(1, "mar", best)] }
  service.report(:cancellation_requested)
  expect service.run_through("06-30") == [("03-04", :cancel)]
}
