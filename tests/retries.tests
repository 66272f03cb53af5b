import /src/dates { at, date }
import /src/messages { Event, Instruction }
import /src/retries { FailureReason }
import ./service { Service, failure, quiet_after_failure, restricted, unpaid_boleto, warned }

// Sends no notices. A charge has failed on Monday 1 March, and the next payday is the 19th.
fn failed_before_payday(reason: FailureReason) -> Service {
  var service = quiet_after_failure(reason)
  service.customer.paydays = [date("2027-01-20"), date("2027-02-19")]
  service
}

test "the reason for a failure picks the date of the retry" {
  (reason, expected) = each(
    (FailureReason.technical, "03-02"),
    (FailureReason.declined, "03-08"),
    (FailureReason.insufficient_funds, "03-19"),
  )
  var service = failed_before_payday(reason)
  expect service.run_through("05-31") == [(expected, :retry_charge("mar", "mar/retry-1", 100_00))]
}

test "a payday that's too far off isn't waited for" {
  var service = failed_before_payday(:insufficient_funds)
  service.policy.max_payday_wait_days = 17
  expect service.run_through("05-31") == [("03-08", :retry_charge("mar", "mar/retry-1", 100_00))]
}

test "a dead card or a revoked authorization is never retried" {
  var service = failed_before_payday(each(:invalid_method, :authorization_revoked))
  service.report(:charge_failed("mar", "earlier", 100_00, :technical))
  expect service.run_through("05-31") == []
}

test "a dead card or a revoked authorization ends retries, whatever was known of that payment" {
  earlier = each(
    Event.charge_failed("mar", "card", 100_00, :declined),
    Event.charge_failed("mar", "card", 100_00, :not_paid),
    Event.payment_confirmed("mar", "card", 40_00),
  )
  ending = Event.charge_failed("mar", "card", 100_00, each(:invalid_method, :authorization_revoked))
  var service = failed_before_payday(:technical)
  for event in each([earlier, ending], [ending, earlier]) { service.report(event) }
  expect service.run_through("05-31") == []
}

test "retries stop at the limit, and a repeated report doesn't add one" {
  var service = failed_before_payday(:technical)
  expect service.run_through("03-02") == [("03-02", :retry_charge("mar", "mar/retry-1", 100_00))]
  service.report(:charge_failed("mar", "mar/retry-1", 100_00, :declined))
  service.report(:charge_failed("mar", "first", 100_00, :technical))
  expect service.run_through("03-08") == [("03-08", :retry_charge("mar", "mar/retry-2", 100_00))]
  service.report(:charge_failed("mar", "mar/retry-2", 100_00, :technical))
  expect service.run_through("05-31") == []
}

test "a retry waits for another payment's outcome, however long that takes" {
  var service = failed_before_payday(:technical)
  service.report(:payment_pending("mar", "boleto", 100_00))
  expect service.run_through("05-31") == []
  service.report(:charge_failed("mar", "boleto", 100_00, :not_paid))
  expect service.decide() == [:retry_charge("mar", "mar/retry-1", 100_00)]
}

test "a retry waits for a late boleto's outcome, and a second report of not paid isn't one" {
  var service = failed_before_payday(:technical)
  service.report(:charge_failed("mar", "boleto", 100_00, :not_paid))
  service.report(:payment_pending("mar", "boleto", 100_00))
  service.report(:charge_failed("mar", "boleto", 100_00, :not_paid))
  expect service.run_through("05-31") == []
  service.report(:charge_failed("mar", "boleto", 100_00, :technical))
  expect service.run_through("06-30") == [("06-01", :retry_charge("mar", "mar/retry-1", 100_00))]
}

test "a retry waits until a promise is broken" {
  var service = failed_before_payday(:technical)
  service.report(:payment_promised("mar", date("2027-03-10")))
  expect service.run_through("05-31") == [("03-15", :retry_charge("mar", "mar/retry-1", 100_00))]
}

test "a retry leaves out what's paid or disputed, and reuses no payment's id" {
  var service = failed_before_payday(:technical)
  service.report(:payment_confirmed("mar", "mar/retry-1", 20_00))
  service.report(:dispute_opened("mar", "roaming", 30_00))
  expect service.run_through("05-31") == [("03-02", :retry_charge("mar", "mar/retry-2", 50_00))]
}

test "a late confirmation of the failed charge cancels its retry" {
  var service = failed_before_payday(:technical)
  service.report(:payment_confirmed("mar", "first", 100_00))
  expect service.run_through("05-31") == [("03-01", :stop_collection("mar"))]
}

test "a restriction waits for a retry, though not forever" {
  var service = warned()
  service.report(:notice_delivered(1))
  service.now = at("2027-03-18 09:00")
  service.report(:charge_failed("mar", "card", 100_00, :technical))
  expect service.run_through("05-31")
    == [("03-19", :retry_charge("mar", "mar/retry-1", 100_00)), ("03-25", :restrict("mar"))]
}

test "a retry restores a line only once it's clearing" {
  var service = restricted()
  service.report(:charge_failed("mar", "card", 100_00, :technical))
  expect service.run_through("03-22") == [("03-22", :retry_charge("mar", "mar/retry-1", 100_00))]
  service.report(:payment_pending("mar", "mar/retry-1", 100_00))
  expect service.decide() == [:restore]
}

// Grace is over, and a retry falls due today, on Friday 19 March.
fn retry_due_after_grace() -> Service {
  var service = warned()
  service.report(:notice_delivered(1))
  service.now = at("2027-03-18 09:00")
  service.report(:charge_failed("mar", "card", 100_00, :technical))
  service.now = at("2027-03-19 09:00")
  service
}

test "a restriction waits for a retry that a clearing payment holds up" {
  var service = retry_due_after_grace()
  confirmed_on = each("03-19", "03-23")
  log = service.run_through("03-24", [
    ("03-19", :payment_pending("mar", "pix", 40_00)),
    (confirmed_on, :payment_confirmed("mar", "pix", 40_00)),
  ])
  expect log == [(confirmed_on, :retry_charge("mar", "mar/retry-1", 60_00))]
}

test "a retry that's held up delays a restriction only until the payment's wait runs out" {
  var service = retry_due_after_grace()
  log = service.run_through("05-31", [
    ("03-19", :payment_pending("mar", "pix", 40_00)),
    ("03-24", :payment_pending("mar", "token", 1)),
  ])
  expect log == [("03-25", :restrict("mar"))]
}

test "a centavo every three days holds off a restriction for one wait only" {
  var service = unpaid_boleto()
  var events: List<(Str, Event)> = [("03-25", :charge_failed("mar", "card", 100_00, :technical))]
  days = ["03-25", "03-28", "03-31", "04-03", "04-06", "04-09", "04-12"]
  for at, day in days {
    events.push((day, :payment_pending("mar", day, 1)))
    if at > 0 {
      events.push((day, :payment_confirmed("mar", days[at - 1], 1)))
    }
  }

  expect service.run_through("04-14", events)
    == [("03-08", :warn(1, "mar", 100_00, 15, 0)), ("04-02", :restrict("mar"))]
}

test "one centavo that's never confirmed holds it off only for its own wait" {
  var service = unpaid_boleto()
  log = service.run_through("04-30", [
    ("03-25", :charge_failed("mar", "card", 100_00, :technical)),
    ("03-25", :payment_pending("mar", "centavo", 1)),
  ])
  expect log == [("03-08", :warn(1, "mar", 100_00, 15, 0)), ("04-01", :restrict("mar"))]
}

test "a retry that has had its wait holds off nothing, unless it was made by then" {
  retry = Instruction.retry_charge("mar", "mar/retry-1", 60_00)
  (confirmed_on, expected) = each(
    ("03-24", [("03-24", retry), ("03-31", Instruction.restrict("mar"))]),
    ("03-25", [("03-25", Instruction.restrict("mar")), ("03-25", retry)]),
  )
  var service = retry_due_after_grace()
  log = service.run_through("04-30", [
    ("03-19", :payment_pending("mar", "pix", 40_00)),
    (confirmed_on, :payment_confirmed("mar", "pix", 40_00)),
  ])
  expect log == expected.map(((day, instruction)) => ("{day}", instruction))
}

test "the wait for a retry that's due starts after a promise" {
  var service = retry_due_after_grace()
  log = service.run_through("04-30", [
    ("03-19", :payment_promised("mar", date("2027-03-19"))),  // It protects through the 23rd.
    ("03-24", :payment_pending("mar", "first token", 1)),
    ("03-29", :payment_pending("mar", "second token", 1)),
    ("03-29", :payment_confirmed("mar", "first token", 1)),
  ])
  expect log == [("03-31", :restrict("mar"))]
}

test "pay that comes on the fifth working day, even a Saturday, times the retry" {
  (paydays, failed_on, expected) = each(
    (
      "2026-08-06 2026-09-05 2026-10-06 2026-11-07 2026-12-05 2027-01-07",
      "2027-02-01",
      "2027-02-05",
    ),
    (
      "2026-06-05 2026-07-06 2026-08-06 2026-09-05 2026-10-06 2026-11-07",
      "2026-12-01",
      "2026-12-07",
    ),
    (
      "2026-06-05 2026-07-06 2026-08-06 2026-09-04 2026-10-06 2026-11-06",
      "2026-12-01",
      "2026-12-04",
    ),
  )
  holidays =
    "2026-09-07 2026-10-12 2026-11-02 2026-11-20 2026-12-25 2027-01-01 2027-02-08 2027-02-09"
  var service = Service { now: at("{failed_on} 09:00") }
  service.policy.max_reminders = 0
  service.policy.calendar.holidays = holidays.words().map(text => date(text))
  service.customer.paydays = paydays.words().map(text => date(text))
  service.report(:charge_failed("mar", "first", 100_00, :insufficient_funds))
  while service.now < at("{expected} 09:00") {
    expect service.decide() == []
    service.now += 24h
  }

  expect service.decide() == [:retry_charge("mar", "mar/retry-1", 100_00)]
}

// She's paid on the 20th, or on the day before if that's a Sunday or a holiday.
test "Sunday's pay that came on two Saturdays can bring a retry a day early" {
  holidays = "2026-09-07 2026-10-12 2026-11-02 2026-11-20 2026-12-25 2027-01-01"
  paydays = "2026-07-20 2026-08-20 2026-09-19 2026-10-20 2026-11-19 2026-12-19"
  var service = Service { now: at("2027-01-04 09:00") }
  service.policy.max_reminders = 0
  service.policy.calendar.holidays = holidays.words().map(text => date(text))
  service.customer.paydays = paydays.words().map(text => date(text))
  service.report(failure("first", :insufficient_funds))
  expect service.run_through("01-19") == [
    ("01-11", :warn(1, "mar", 100_00, 15, 0)),
    ("01-19", :retry_charge("mar", "mar/retry-1", 100_00)),
  ]
  service.now += 1m
  expect service.run_through("01-20", [("01-19", failure("mar/retry-1", :insufficient_funds))])
    == [("01-20", :retry_charge("mar", "mar/retry-2", 100_00))]
}
