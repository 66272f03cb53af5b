// Missing an installment.

import /src/agreements { AgreementRefusal, Share, Terms }
import /src/dates { at, date }
import /src/promises { PromiseRefusal }
import ./service {
  Service, agreed, first_paid, installment_notice, one_bill, two_bills, unpaid_boleto,
}

test "with nothing paid, the line stays restricted and collection resumes" {
  var service = agreed()
  expect service.run_through("06-30") == [
    ("04-08", installment_notice(2, "04-12", [("mar", 66_68)])),
    ("04-15", :break_agreement("deal")),
    ("04-15", :warn(3, "apr", 100_00, 15, 0)),
  ]
  expect service.status().line == :restricted and service.status().agreements == []
}

test "a first installment that never clears leaves the old warning standing" {
  var service = agreed()
  expect service.run_through("06-30", [("04-12", :payment_pending("mar", "one", 66_68))]) == [
    ("04-08", installment_notice(2, "04-12", [("mar", 66_68)])),
    ("04-12", :restore),
    ("04-16", :restrict("mar")),
    ("04-16", :break_agreement("deal")),
    ("04-16", :warn(3, "apr", 100_00, 15, 0)),
  ]
}

test "missing a later installment takes a new warning and all its grace" {
  var service = first_paid()
  expect service.run_through("05-11")
    == [("05-08", installment_notice(3, "05-12", [("mar", 33_32), ("apr", 33_34)]))]
  expect service.report(
    :payment_promised("apr", date("2027-05-20"))
  ) fails PromiseRefusal.in_agreement
  expect service.run_through("05-20") == [
    ("05-15", :break_agreement("deal")),
    ("05-15", :warn(4, "mar", 33_32, 15, 0)),
    ("05-16", :warn(5, "apr", 100_00, 15, 0)),
  ]

  before = copy service.account
  service.report(:agreement_made("deal", two_bills()))
  again = Terms {
    invoices: ["apr"],
    total: 100_00,
    installments: 2,
    first_date: date("2027-05-25"),
  }

  expect service.report(
    :agreement_made("again", again)
  ) fails AgreementRefusal.invoice_agreed_before
  expect service.account == before
  expect service.run_through("06-30") == [("06-03", :restrict("mar"))]
}

test "an installment is missed by more than is tolerated, or if it overpays one invoice" {
  (to_mar, to_apr, is_broken) = each((33_32, 28_34, false), (33_32, 28_33, true), (66_66, 0, true))
  var service = first_paid()
  _ = service.run_through("05-12")
  service.pay("mar", to_mar)
  if to_apr > 0 { service.pay("apr", to_apr) }
  breaks = service.run_through("06-16").filter(((_, step)) => step is :break_agreement(_))
  expect breaks.map(((day, _)) => day) == if is_broken { ["05-15"] } else { [] }
}

test "a retry that an agreement called off is made when it breaks" {
  var service = Service {}
  service.policy.max_reminders = 0
  service.report(:charge_failed("mar", "card", 100_00, :declined))
  expect service.run_through("03-08") == [("03-08", :retry_charge("mar", "mar/retry-1", 100_00))]
  service.now += 1m
  service.report(:agreement_made("deal", one_bill(2, "03-15")))
  expect service.decide() == [:call_off_retry("mar", "mar/retry-1")]
  service.report(:retry_dropped("mar", "mar/retry-1"))
  expect service.decide() == []
  service.now = at("2027-03-09 09:00")
  expect service.run_through("03-18") == [
    ("03-11", installment_notice(1, "03-15", [("mar", 50_00)])),
    ("03-18", :break_agreement("deal")),
    ("03-18", :retry_charge("mar", "mar/retry-2", 100_00)),
  ]
}

test "an agreement breaks on a Saturday, and the restriction waits for the banks" {
  var service = unpaid_boleto()
  expect service.run_through("04-30", [("03-25", :agreement_made("deal", one_bill(3, "03-31")))])
    == [
      ("03-08", :warn(1, "mar", 100_00, 15, 0)),
      ("03-27", installment_notice(2, "03-31", [("mar", 33_34)])),
      ("04-03", :break_agreement("deal")),
      ("04-05", :restrict("mar")),
    ]
}

test "an agreement breaks at any hour, after a cancellation, and for good" {
  var service = agreed()
  service.now = at("2027-04-14 23:59")
  expect service.decide() == []
  service.now += 1m
  service.report(:cancellation_requested)
  expect service.decide() == [:cancel, :break_agreement("deal")]
  service.pay("mar", 66_68)
  expect service.decide() == [] and service.status().agreements == []
  service.report(:payment_promised("apr", date("2027-04-20")))
}

test "a payment that's reported before the decision saves an overdue installment" {
  var service = agreed()
  service.now = at("2027-04-20 09:00")
  service.pay("mar", 66_68)
  expect service.decide() == [:restore]
}

test "a line that's still restricted is restored by the decision that finds a later one missed" {
  var service = agreed()
  service.pay("mar", 66_68)
  service.now = at("2027-05-17 08:00")
  expect service.decide() == [:restore, :break_agreement("deal")]
}

test "a warning from before the agreement doesn't count if it's delivered after the break" {
  var service = unpaid_boleto()
  expect service.run_through("03-08", delivers_warnings: false)
    == [("03-08", :warn(1, "mar", 100_00, 15, 0))]
  service.report(:agreement_made("deal", one_bill(2, "03-08")))
  service.pay("mar", 50_00)
  service.policy.weekly_contact_cap = 0
  expect service.run_through("04-13") == [("04-13", :break_agreement("deal"))]
  service.report(:notice_delivered(1))
  expect service.run_through("06-30") == []
}

test "one agreement can break while another runs on" {
  var service = Service {}
  service.policy.max_reminders = 0
  for invoice in ["feb", "mar"] { service.miss(invoice) }
  halves = one_bill(2, "03-11")
  log = service.run_through("04-07", [
    ("03-02", :agreement_made("one", Terms { ..halves, invoices: ["feb"] })),
    ("03-02", :agreement_made("two", halves)),
    ("03-11", :payment_confirmed("feb", "pix", 50_00)),
  ])

  on_feb = Share { invoice: "feb", amount: 50_00 }
  on_mar = Share { invoice: "mar", amount: 50_00 }
  expect log == [
    ("03-07", :request_installment(1, "one", date("2027-03-11"), 50_00, [on_feb])),
    ("03-08", :request_installment(2, "two", date("2027-03-11"), 50_00, [on_mar])),
    ("03-16", :break_agreement("two")),
    ("03-16", :warn(3, "mar", 100_00, 15, 0)),
    ("04-05", :restrict("mar")),
    ("04-07", :request_installment(4, "one", date("2027-04-11"), 50_00, [on_feb])),
  ]
  expect service.status().agreements.map(running => running.id) == ["one"]
}
