// A revoked authorization or an invalid method is news about the whole account.

import /src/messages { Event }
import ./service { Service }

// Sends no notices, and has had February's invoice declined on 1 March. Its retry is due on the
// 8th.
fn february_declined() -> Service {
  var service = Service {}
  service.policy.weekly_contact_cap = 0
  service.report(:charge_failed("feb", "card", 100_00, :declined))
  service
}

test "a revocation ends the retries of every known invoice, and its repeat reaches no later one" {
  ending = Event.charge_failed("mar", "card", 100_00, each(:authorization_revoked, :invalid_method))
  var service = february_declined()
  log = service.run_through("05-31", [
    ("03-02", ending),
    ("04-01", :charge_failed("apr", "card", 100_00, :declined)),
    ("04-02", ending),
  ])
  expect log == [("04-06", :retry_charge("apr", "apr/retry-1", 100_00))]
}

test "a second revocation isn't taken for a repeat of the first" {
  second = each(
    Event.charge_failed("feb", "card", 100_00, :invalid_method),
    Event.charge_failed("mar", "other", 100_00, :invalid_method),
    Event.charge_failed("mar", "card", 100_00, :authorization_revoked),
  )
  var service = february_declined()
  log = service.run_through("05-31", [
    ("03-02", :charge_failed("mar", "card", 100_00, :invalid_method)),
    ("04-01", :charge_failed("apr", "card", 100_00, :declined)),
    ("04-02", second),
  ])
  expect log == []
}

test "a revocation reaches an invoice that's known only by a payment, and fails afterward" {
  var service = february_declined()
  log = service.run_through("05-31", [
    ("03-01", :payment_pending("apr", "card", 100_00)),
    ("03-02", :charge_failed("mar", "card", 100_00, :authorization_revoked)),
    ("03-03", :charge_failed("apr", "card", 100_00, :declined)),
  ])
  expect log == []
}
