import /src/balance { ConflictingAmount }
import /src/dates { at }
import ./service { Service, restricted, unpaid_boleto, warned }

test "a boleto that's paid on the last day of grace, unseen, clears in time" {
  var service = warned()
  service.report(:notice_delivered(1))
  expect service.run_through("03-18") == []
  service.pay("mar", 100_00)
  expect service.run_through("03-31") == [("03-18", :stop_collection("mar"))]
}

test "a payment that's clearing restores the line until the wait runs out" {
  var service = restricted()
  service.report(:payment_pending("mar", "boleto", 100_00))
  expect service.run_through("03-23") == [("03-19", :restore)]
  service.report(:payment_pending("mar", "boleto", 100_00))  // A repeat buys no more time.
  expect service.run_through("03-31") == [("03-25", :restrict("mar"))]
  service.report(:payment_confirmed("mar", "boleto", 100_00))
  expect service.decide() == [:restore, :stop_collection("mar")]
}

test "a payment that fails to clear stops protecting the line" {
  var service = restricted()
  service.report(:payment_pending("mar", "debit", 100_00))
  expect service.decide() == [:restore]
  service.now = at("2027-03-20 09:00")
  service.report(:charge_failed("mar", "debit", 100_00, :not_paid))
  expect service.run_through("03-31") == [("03-22", :restrict("mar"))]
}

test "a token payment doesn't restore the line" {
  var service = restricted()
  service.report(:payment_pending("mar", "boleto", 1))
  expect service.decide() == []
}

test "another amount for a payment that's clearing is refused, and not ignored" {
  var service = restricted()
  payment = each("pix", "first")  // The second is the boleto that went unpaid.
  service.report(:payment_pending("mar", payment, 1_00))
  expect service.report(:payment_pending("mar", payment, 100_00)) fails ConflictingAmount {
    recorded: 1_00,
    reported: 100_00,
  }

  service.report(:payment_pending("mar", "rest", 99_00))
  expect service.decide() == [:restore]
}

test "nobody is asked for money that's already on its way" {
  var service = Service {}
  service.miss("mar")
  service.report(:payment_pending("mar", "part", 40_00))
  expect service.decide() == [:remind(1, "mar", 60_00)]
  service.now = at("2027-03-04 09:00")
  service.report(:payment_confirmed("mar", "part", 40_00))
  service.report(:payment_pending("mar", "rest", 60_00))
  expect service.run_through("03-10", delivers_warnings: false)
    == [("03-10", :warn(2, "mar", 60_00, 15, 0))]
}

test "a warning says how much is clearing within its wait, and stands if that never arrives" {
  (pending_on, clearing) = each(("03-04", 60_00), ("03-02", 0))
  var service = unpaid_boleto()
  log = service.run_through("04-30", [(pending_on, :payment_pending("mar", "pix", 60_00))])
  expect log == [("03-08", :warn(1, "mar", 100_00, 15, clearing)), ("03-29", :restrict("mar"))]
}
