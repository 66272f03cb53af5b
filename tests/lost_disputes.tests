// A customer pays what the warning asked for, and loses a dispute over the rest.

import /src/dates { date }
import /src/messages { Event }
import ./service { Service, unpaid_boleto }

const rejection = Event.dispute_closed("mar", "roaming", 0)

// R$ 30 is disputed, and a warning about the other R$ 70 has just been delivered, on 8 March.
fn warned_of_part() -> Service {
  var service = unpaid_boleto()
  service.report(:dispute_opened("mar", "roaming", 30_00))
  expect service.run_through("03-08") == [("03-08", :warn(1, "mar", 70_00, 15, 0))]
  service
}

fn pending(amount: Int) -> Event { :payment_pending("mar", "pix", amount) }

fn confirmed(amount: Int) -> Event { :payment_confirmed("mar", "pix", amount) }

test "money that's clearing goes to what was warned of, whenever the dispute ends" {
  var service = warned_of_part()
  rejected_on = each("03-22", "03-24")
  expect service.run_through("03-29", [(rejected_on, rejection), ("03-23", pending(70_00))]) == []
  expect service.status().line == :active
  expect service.status().unpaid[0].protection == :payment_clearing
  expect service.run_through("04-30", [("03-30", confirmed(70_00))])
    == [("03-30", :warn(2, "mar", 30_00, 15, 0)), ("04-19", :restrict("mar"))]
}

test "the tolerated amount applies to what's left, and the first warning stands after the wait" {
  (amount, expected) = each((70_00, "03-30"), (65_00, "03-30"), (64_99, "03-29"))
  var service = warned_of_part()
  expect service.run_through("04-30", [("03-22", rejection), ("03-23", pending(amount))])
    == [(expected, :restrict("mar"))]
}

test "the first warning stands if the payment fails" {
  var service = warned_of_part()
  log = service.run_through("04-30", [
    ("03-22", rejection),
    ("03-29", pending(70_00)),
    ("03-30", :charge_failed("mar", "pix", 100_00, :not_paid)),
  ])
  expect log == [("03-30", :restrict("mar"))]
}

test "a line that a clearing payment restored stays active when the dispute is lost" {
  var service = warned_of_part()
  log = service.run_through("04-30", [
    ("03-30", pending(70_00)),
    ("03-31", rejection),
    ("04-02", confirmed(70_00)),
  ])
  expect log == [
    ("03-29", :restrict("mar")),
    ("03-30", :restore),
    ("04-02", :warn(2, "mar", 30_00, 15, 0)),
    ("04-23", :restrict("mar")),
  ]
}

test "paying what was warned of restores the line after the dispute is lost" {
  var service = warned_of_part()
  payment = Event.payment_pending("mar", each("pix", "boleto"), 70_00)
  expect service.run_through("04-30", [("03-22", rejection), ("03-30", payment)])
    == [("03-29", :restrict("mar")), ("03-30", :restore), ("04-05", :restrict("mar"))]
}

test "the status names the clearing payment ahead of a promise or a grace period" {
  var service = warned_of_part()
  service.report(rejection)
  service.report(:payment_promised("mar", date("2027-03-10")))
  service.report(pending(70_00))
  expect service.status().unpaid[0].protection == :payment_clearing
}

test "a dispute that ends with no known amount restarts the warning for all that's owed, once" {
  var service = unpaid_boleto()
  log = service.run_through("04-30", [
    ("03-30", :dispute_closed("mar", "roaming", 10_00)),
    ("04-22", :dispute_opened("mar", "roaming", 30_00)),
    ("04-26", :dispute_closed("mar", "roaming", 10_00)),
  ])
  expect log == [
    ("03-08", :warn(1, "mar", 100_00, 15, 0)),
    ("03-29", :restrict("mar")),
    ("03-30", :restore),
    ("03-30", :warn(2, "mar", 90_00, 15, 0)),
    ("04-19", :restrict("mar")),
  ]
}

test "a lost dispute needs a new warning, even if its end is reported before its opening" {
  var service = unpaid_boleto()
  opening = Event.dispute_opened("mar", "roaming", 100_00)
  (first, second) = each((opening, rejection), (rejection, opening))
  expect service.run_through("04-30", [("03-25", first), ("03-25", second)]) == [
    ("03-08", :warn(1, "mar", 100_00, 15, 0)),
    ("03-25", :warn(2, "mar", 100_00, 15, 0)),
    ("04-14", :restrict("mar")),
  ]
}
