import /src/dates { at, date }
import /src/invoice { Protection }
import /src/messages { Event, UnpaidInvoice }
import ./service { Service, restricted, warned }

test "the status lists unpaid invoices, with their retry dates" {
  var service = Service {}
  service.miss("feb")
  service.pay("feb", 100_00)
  service.report(:charge_failed("mar", "first", 100_00, :declined))
  service.report(:dispute_opened("mar", "roaming", 30_00))
  expect service.status().unpaid == [
    UnpaidInvoice {
      id: "mar",
      owed: 100_00,
      undisputed: 70_00,
      protection: :not_warned,
      next_retry: date("2027-03-08"),
    },
  ]
}

test "after closing time, the next retry is on the next banking day" {
  (now, expected) = each(("08:59", "03-05"), ("19:59", "03-05"), ("20:00", "03-08"))
  var service = Service {}
  service.report(:charge_failed("mar", "first", 100_00, :technical))
  service.report(:payment_pending("mar", "boleto", 100_00))
  service.now = at("2027-03-05 {now}")  // A Friday.
  service.report(:charge_failed("mar", "boleto", 100_00, :not_paid))
  expect service.status().unpaid[0].next_retry == date("2027-{expected}")
}

test "the status follows a warning through to the restriction" {
  var service = warned()
  service.report(:notice_delivered(1))
  expect service.status().line == :active
  expect service.status().unpaid[0].protection == :in_grace
  _ = service.run_through("03-19")
  expect service.status().line == :restricted
  expect service.status().unpaid[0].protection is none
}

test "the status says what protects an invoice" {
  (event, protection) = each(
    (Event.dispute_opened("mar", "all", 100_00), Protection.disputed),
    (Event.payment_confirmed("mar", "pix", 95_00), Protection.small_amount),
    (Event.payment_pending("mar", "boleto", 100_00), Protection.payment_clearing),
    (Event.payment_promised("mar", date("2027-03-22")), Protection.promised),
  )
  var service = restricted()
  service.report(event)
  expect service.status().unpaid[0].protection == protection
}
