// A boleto that was reported as not paid can still be paid.

import ./service { unpaid_boleto }

test "an overdue boleto that's paid late protects the line while it clears" {
  var service = unpaid_boleto()
  log = service.run_through("04-30", [
    ("03-25", :payment_pending("mar", "boleto", 100_00)),
    ("03-30", :payment_confirmed("mar", "boleto", 100_00)),
  ])
  expect log == [("03-08", :warn(1, "mar", 100_00, 15, 0)), ("03-30", :stop_collection("mar"))]
}

test "repeated reports neither end nor restart the wait for a late boleto" {
  var service = unpaid_boleto()
  log = service.run_through("04-30", [
    ("03-25", :payment_pending("mar", "boleto", 100_00)),
    ("03-29", :charge_failed("mar", "boleto", 100_00, :not_paid)),
    ("03-30", :payment_pending("mar", "boleto", 100_00)),
  ])
  expect log == [("03-08", :warn(1, "mar", 100_00, 15, 0)), ("04-01", :restrict("mar"))]
}

test "a late boleto restores the line until it fails for another reason" {
  var service = unpaid_boleto()
  log = service.run_through("04-30", [
    ("03-30", :payment_pending("mar", "boleto", 100_00)),
    ("03-31", :charge_failed("mar", "boleto", 100_00, :declined)),
    ("04-01", :payment_pending("mar", "boleto", 100_00)),
  ])
  expect log == [
    ("03-08", :warn(1, "mar", 100_00, 15, 0)),
    ("03-29", :restrict("mar")),
    ("03-30", :restore),
    ("03-31", :restrict("mar")),
    ("04-05", :retry_charge("mar", "mar/retry-1", 100_00)),  // As for any pending payment.
  ]
}

test "a late boleto counts for its own amount" {
  (amount, expected) = each((95_00, "04-01"), (94_99, "03-29"))
  var service = unpaid_boleto()
  log = service.run_through("04-30", [("03-25", :payment_pending("mar", "boleto", amount))])
  expect log == [("03-08", :warn(1, "mar", 100_00, 15, 0)), (expected, :restrict("mar"))]
}

test "a payment that was pending before it went unpaid stays failed" {
  var service = unpaid_boleto()
  log = service.run_through("04-30", [
    ("03-24", :payment_pending("mar", "pix", 100_00)),
    ("03-25", :charge_failed("mar", "pix", 100_00, :not_paid)),
    ("03-26", :payment_pending("mar", "pix", 100_00)),
  ])
  expect log == [("03-08", :warn(1, "mar", 100_00, 15, 0)), ("03-29", :restrict("mar"))]
}

test "an unpaid boleto that also fails for another reason stays failed, and isn't retried" {
  var service = unpaid_boleto()
  log = service.run_through("04-30", [
    ("03-10", :charge_failed("mar", "boleto", 100_00, :declined)),
    ("03-11", :charge_failed("mar", "boleto", 100_00, :not_paid)),
    ("03-25", :payment_pending("mar", "boleto", 100_00)),
  ])
  expect log == [("03-08", :warn(1, "mar", 100_00, 15, 0)), ("03-29", :restrict("mar"))]
}
