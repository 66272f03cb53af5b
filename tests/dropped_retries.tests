// A retry that's still in the service's queue can be taken back.

import /src/dates { at, date }
import /src/messages { Event, Instruction, UnknownRetry }
import ./service { Service, quiet_after_failure }

// Sends no notices. It's 09:01 on Monday 8 March, a minute after a retry for R$ 100 was queued.
fn retry_queued() -> Service {
  var service = quiet_after_failure(:declined)
  expect service.run_through("03-08") == [("03-08", :retry_charge("mar", "mar/retry-1", 100_00))]
  service.now += 1m
  service
}

const first_called_off = Instruction.call_off_retry("mar", "mar/retry-1")
const first_dropped = Event.retry_dropped("mar", "mar/retry-1")

test "a dropped retry falls due again that day, for what's left, and doesn't count" {
  var service = retry_queued()
  service.pay("mar", 40_00)
  expect service.decide() == [first_called_off]
  log = service.run_through("05-31", [
    ("03-08", first_dropped),
    ("03-09", :charge_failed("mar", "mar/retry-2", 100_00, :declined)),
    ("03-10", first_dropped),
    ("03-16", :charge_failed("mar", "mar/retry-3", 100_00, :declined)),
  ])
  expect log == [
    ("03-08", :retry_charge("mar", "mar/retry-2", 60_00)),
    ("03-15", :retry_charge("mar", "mar/retry-3", 60_00)),
  ]
}

test "a pending payment calls off a retry, and holds up the next" {
  var service = retry_queued()
  service.report(:payment_pending("mar", "pix", 100_00))
  expect service.decide() == [first_called_off]
  log = service.run_through("05-31", [
    ("03-08", first_dropped),
    ("03-10", :charge_failed("mar", "pix", 100_00, :declined)),
  ])
  expect log == [("03-15", :retry_charge("mar", "mar/retry-2", 100_00))]
}

test "a dispute calls off a retry, and the next leaves it out" {
  var service = retry_queued()
  service.report(:dispute_opened("mar", "roaming", 30_00))
  expect service.decide() == [first_called_off]
  service.report(first_dropped)
  expect service.run_through("05-31") == [("03-08", :retry_charge("mar", "mar/retry-2", 70_00))]
}

test "a revocation calls off another invoice's retry, at any hour, and none follows" {
  var service = retry_queued()
  service.now = at(each("2027-03-08 09:01", "2027-03-14 03:00"))
  service.report(:charge_failed("feb", "card", 100_00, :authorization_revoked))
  expect service.decide() == [first_called_off]
  service.report(first_dropped)
  service.now = at("2027-03-15 09:00")
  expect service.run_through("05-31") == []
}

test "a retry that has gone to the bank is called off once, and stays unanswered" {
  var service = retry_queued()
  log = service.run_through("05-31", [
    ("03-08", :payment_confirmed("mar", "pix", 40_00)),
    ("03-17", :charge_failed("mar", "mar/retry-1", 100_00, :declined)),
  ])
  expect log == [("03-08", first_called_off), ("03-22", :retry_charge("mar", "mar/retry-2", 60_00))]
}

test "a settled invoice needs only its stop" {
  var service = retry_queued()
  service.pay("mar", 100_00)
  expect service.run_through("05-31") == [("03-08", :stop_collection("mar"))]
}

test "a dropped retry keeps to a promise, or to the date that another failure has set" {
  other = each(
    Event.payment_promised("mar", date("2027-03-10")),
    Event.charge_failed("mar", "card", 100_00, :declined),
  )
  var service = retry_queued()
  for event in each([other, first_dropped], [first_dropped, other]) { service.report(event) }
  expect service.run_through("05-31") == [("03-15", :retry_charge("mar", "mar/retry-2", 100_00))]
}

test "a retry that's dropped after closing time waits for the next banking day" {
  var service = retry_queued()
  service.now = at("2027-03-12 20:00")
  service.report(first_dropped)
  expect service.decide() == []
  service.now = at("2027-03-13 09:00")
  expect service.run_through("05-31") == [("03-15", :retry_charge("mar", "mar/retry-2", 100_00))]
}

test "a drop changes nothing once the retry has been answered" {
  var service = retry_queued()
  service.report(
    each(
      Event.payment_pending("mar", "mar/retry-1", 100_00),
      Event.payment_confirmed("mar", "mar/retry-1", 100_00),
      Event.charge_failed("mar", "mar/retry-1", 100_00, each(:declined, :not_paid)),
    )
  )
  before = copy service.account
  service.report(:retry_dropped("mar", each("mar/retry-1", "first")))
  expect service.account == before
}

test "the drop of a retry that was never made is refused" {
  var service = retry_queued()
  before = copy service.account
  expect service.report(:retry_dropped(each("mar", "apr"), "mar/retry-2")) fails UnknownRetry {
    payment: "mar/retry-2",
  }

  expect service.account == before
}

test "a dropped retry that reaches the bank after all holds up the next" {
  var service = retry_queued()
  service.report(first_dropped)
  service.report(:payment_pending("mar", "mar/retry-1", 100_00))
  expect service.run_through("05-31") == []
}
