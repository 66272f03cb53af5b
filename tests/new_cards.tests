// The customer gives a new card, and the unpaid bills are tried again.

import /src/dates { at, date }
import /src/messages { Event, Instruction }
import /src/retries { FailureReason }
import ./service { Service, after_failure, failure, one_bill, quiet_after_failure }

const new_card = Event.card_added("visa")
const warning = Instruction.warn(1, "mar", 100_00, 15, 0)

fn retry(number: Int) -> Instruction { :retry_charge("mar", "mar/retry-{number}", 100_00) }

// It's 8 March, and "mar" has been warned of, a week after its card was found to be invalid.
fn expired() -> Service {
  var service = after_failure(:invalid_method)
  expect service.run_through("03-08") == [("03-08", warning)]
  service
}

// Reports at 09:01 that today's retry has failed, and decides again.
fn Service.fail_retry(edit self, number: Int, reason: FailureReason) -> List<Instruction> {
  @now += 1m
  @report(failure("mar/retry-{number}", reason))
  instructions = @decide()
  if instructions.has(warning) { @report(:notice_delivered(1)) }
  @now += 24h - 1m
  instructions
}

test "a new card gets the bill tried again that day" {
  var service = expired()
  log = service.run_through("05-31", [
    ("03-10", new_card),
    ("03-11", :payment_confirmed("mar", "mar/retry-1", 100_00)),
  ])
  expect log == [("03-10", retry(1)), ("03-11", :stop_collection("mar"))]
}

test "a card that's given on a Saturday is tried on Monday, as the status says" {
  var service = expired()
  expect service.run_through("03-13", [("03-13", new_card)]) == []
  expect service.status().unpaid[0].next_retry == date("2027-03-15")
  expect service.run_through("03-15") == [("03-15", retry(1))]
}

test "a new card's retry goes before a restriction, and gives no new grace" {
  var service = expired()
  log = service.run_through("05-31", [
    ("03-29", new_card),
    ("03-30", failure("mar/retry-1", :declined)),
  ])
  expect log == [("03-29", retry(1)), ("03-30", :restrict("mar")), ("04-05", retry(2))]
}

test "a new card restores no line until its retry is pending" {
  var service = expired()
  log = service.run_through("04-01", [
    ("03-31", new_card),
    ("04-01", :payment_pending("mar", "mar/retry-1", 100_00)),
  ])
  expect log == [("03-29", :restrict("mar")), ("03-31", retry(1)), ("04-01", :restore)]
}

test "another invalid method ends the retries until the next card, whatever is repeated" {
  var service = expired()
  expect service.run_through("03-10", [("03-10", new_card)]) == [("03-10", retry(1))]
  expect service.fail_retry(1, :invalid_method) == []
  log = service.run_through("03-18", [
    (each("never", "03-12"), new_card),
    ("03-18", :card_added("elo")),
  ])
  expect log == [("03-18", retry(2))]
}

test "a new card starts the count of retries again" {
  var service = after_failure(:declined)
  expect service.run_through("03-08") == [("03-08", retry(1))]
  expect service.fail_retry(1, :declined) == [warning]
  expect service.run_through("03-15") == [("03-15", retry(2))]
  expect service.fail_retry(2, :declined) == []
  expect service.run_through("03-17", [("03-17", new_card)]) == [("03-17", retry(3))]
  expect service.fail_retry(3, :declined) == []
  expect service.run_through("03-22") == [("03-22", retry(4))]
  expect service.fail_retry(4, :declined) == []
  expect service.run_through("05-31") == [("03-29", :restrict("mar"))]
}

test "a new card brings a retry forward, for what's left" {
  var service = after_failure(:insufficient_funds)
  expect service.status().unpaid[0].next_retry == date("2027-03-08")
  log = service.run_through("03-08", [
    ("03-02", :payment_confirmed("mar", "pix", 30_00)),
    ("03-03", new_card),
  ])
  expect log == [("03-03", :retry_charge("mar", "mar/retry-1", 70_00))]
}

test "a new card reaches each invoice whose charge has failed, and no other" {
  var service = Service {}
  service.policy.max_reminders = 0
  log = service.run_through("05-31", [
    ("03-01", :charge_failed("jan", "first", 100_00, :not_paid)),
    ("03-01", :charge_failed("feb", "first", 100_00, :declined)),
    ("03-02", failure("first", :invalid_method)),
    ("03-04", new_card),
  ])
  expect log.filter(((_, step)) => step is :retry_charge(_, _, _))
    == [("03-04", :retry_charge("feb", "feb/retry-1", 100_00)), ("03-04", retry(1))]
}

test "a new card has no effect on an invoice that's first reported afterward" {
  var service = Service { now: at("2027-02-25 09:00") }
  service.policy.weekly_contact_cap = 0
  service.report(new_card)
  decision = service.decision()
  expect decision.instructions == [] and decision.next_check is none

  reason = each(FailureReason.declined, :invalid_method)
  log = service.run_through("05-31", [("03-01", failure("first", reason)), ("03-02", new_card)])
  expect log == if reason is :declined { [("03-08", retry(1))] } else { [] }
}

test "a repeat of an invalid method doesn't undo a new card" {
  var service = quiet_after_failure(:invalid_method)
  service.report(new_card)
  service.report(failure("first", :invalid_method))
  expect service.decide() == [retry(1)]
}

test "a new card doesn't undo a revocation, even if there was an invalid method too" {
  revocation = Event.charge_failed(each("feb", "mar"), "other", 100_00, :authorization_revoked)
  invalid = failure("card", :invalid_method)
  var service = quiet_after_failure(:declined)
  for event in each([revocation, invalid], [invalid, revocation]) { service.report(event) }
  expect service.run_through("05-31", [("03-10", new_card)]) == []
}

test "a new card does reach an invoice that came after a revocation" {
  var service = quiet_after_failure(:authorization_revoked)
  service.report(:charge_failed("apr", "first", 100_00, :invalid_method))
  service.report(new_card)
  expect service.run_through("05-31") == [("03-01", :retry_charge("apr", "apr/retry-1", 100_00))]
}

test "a boleto that bounced isn't charged to a new card, though a later failed charge is retried" {
  var service = quiet_after_failure(:not_paid)
  log = service.run_through("05-31", [
    ("03-01", :payment_pending("mar", "boleto", 100_00)),
    ("03-02", failure("boleto", :not_paid)),
    ("03-02", :charge_failed("feb", "first", 100_00, :invalid_method)),
    ("03-02", :payment_confirmed("feb", "pix", 100_00)),
    ("03-03", new_card),
    ("04-01", failure("card", :declined)),
  ])
  expect log == [("03-02", :stop_collection("feb")), ("04-06", retry(1))]
}

test "a stale failure gives a new card nothing to retry, unless it's an invalid method" {
  var service = quiet_after_failure(:not_paid)
  reason = each(FailureReason.declined, :invalid_method)
  service.report(:payment_confirmed("mar", "pix", 30_00))
  service.report(failure("pix", reason))
  service.report(new_card)
  expect service.decide()
    == if reason is :declined { [] } else { [:retry_charge("mar", "mar/retry-1", 70_00)] }
}

test "a new card's retry waits for a promise, a pending payment or an agreement" {
  (hold, expected) = each(
    (Event.payment_promised("mar", date("2027-03-10")), "03-15"),
    (Event.payment_pending("mar", "pix", 30_00), "03-09"),
    (Event.agreement_made("deal", one_bill(2, "03-10")), "03-15"),
  )
  var service = quiet_after_failure(:invalid_method)
  log = service.run_through("05-31", [
    ("03-02", hold),
    ("03-03", new_card),
    ("03-09", failure("pix", :not_paid)),
  ])
  expect log.filter(((_, step)) => step is :retry_charge(_, _, _)) == [(expected, retry(1))]
}

test "a retry that's unanswered when a card comes holds up the next, and isn't counted" {
  (answer, expected) = each(
    (Event.retry_dropped("mar", "mar/retry-1"), "03-10"),
    (failure("mar/retry-1", :technical), "03-11"),
  )
  var service = quiet_after_failure(:declined)
  log = service.run_through("05-31", [
    ("03-09", new_card),
    ("03-10", answer),
    ("03-15", failure("mar/retry-2", :technical)),
    ("03-17", failure("mar/retry-3", :technical)),
  ])
  expect log == [("03-08", retry(1)), (expected, retry(2)), ("03-16", retry(3))]
}

test "a new card gets a canceled plan's debt retried, and nothing else" {
  var service = after_failure(:invalid_method)
  expect service.run_through("03-10", [("03-02", :cancellation_requested), ("03-10", new_card)])
    == [("03-02", :cancel), ("03-10", retry(1))]
  expect service.fail_retry(1, :declined) == []
  expect service.run_through("03-15") == [("03-15", retry(2))]
  expect service.fail_retry(2, :declined) == []
  expect service.run_through("05-31") == []
}
