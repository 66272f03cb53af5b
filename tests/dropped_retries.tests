// A retry that's still in the service's queue can be taken back.

import /src/dates { at, date }
import /src/messages { Event, UnknownRetry }
import ./service { Service }

// Sends no notices. It's 09:01 on Monday 8 March, a minute after a retry for R$ 100 was queued.
fn retry_queued() -> Service {
  var service = Service {}
  service.policy.weekly_contact_cap = 0
  service.report(:charge_failed("mar", "first", 100_00, :declined))
  expect service.run_through("03-08") == [("03-08", :retry_charge("mar", "mar/retry-1", 100_00))]
  service.now += 1m
  service
}

const first_dropped = Event.retry_dropped("mar", "mar/retry-1")

test "a dropped retry falls due again that day, for what's left, and doesn't count" {
  var service = retry_queued()
  log = service.follow_through("05-31", [
    ("03-08", :payment_confirmed("mar", "pix", 40_00)),
    ("03-08", first_dropped),
    ("03-09", :charge_failed("mar", "mar/retry-2", 100_00, :declined)),
    ("03-10", first_dropped),
    ("03-16", :charge_failed("mar", "mar/retry-3", 100_00, :declined)),
  ])
  expect log == [
    ("03-08", :retry_charge("mar", "mar/retry-2", 60_00)),
    ("03-15", :retry_charge("mar", "mar/retry-3", 60_00)),
  ]
}

test "a dropped retry keeps to a promise, or to the date that another failure has set" {
  other = each(
    Event.payment_promised("mar", date("2027-03-10")),
    Event.charge_failed("mar", "card", 100_00, :declined),
  )
  var service = retry_queued()
  for event in each([other, first_dropped], [first_dropped, other]) { service.report(event) }
  expect service.run_through("05-31") == [("03-15", :retry_charge("mar", "mar/retry-2", 100_00))]
}

test "a retry that's dropped after closing time waits for the next banking day" {
  var service = retry_queued()
  service.now = at("2027-03-12 20:00")
  service.report(first_dropped)
  expect service.decide() == []
  service.now = at("2027-03-13 09:00")
  expect service.run_through("05-31") == [("03-15", :retry_charge("mar", "mar/retry-2", 100_00))]
}

test "a drop changes nothing once the retry has been answered" {
  var service = retry_queued()
  service.report(
    each(
      Event.payment_pending("mar", "mar/retry-1", 100_00),
      Event.payment_confirmed("mar", "mar/retry-1", 100_00),
      Event.charge_failed("mar", "mar/retry-1", 100_00, each(:declined, :not_paid)),
    )
  )
  before = copy service.account
  service.report(:retry_dropped("mar", each("mar/retry-1", "first")))
  expect service.account == before
}

test "the drop of a retry that was never made is refused" {
  var service = retry_queued()
  before = copy service.account
  expect service.report(:retry_dropped(each("mar", "apr"), "mar/retry-2")) fails UnknownRetry {
    payment: "mar/retry-2",
  }

  expect service.account == before
}

test "a dropped retry that reaches the bank after all holds up the next" {
  var service = retry_queued()
  service.report(first_dropped)
  service.report(:payment_pending("mar", "mar/retry-1", 100_00))
  expect service.run_through("05-31") == []
}
