// Collection while an agreement runs.

import /src/agreements { Terms }
import /src/dates { at, date }
import /src/offers { Plan }
import /src/promises { PromiseRefusal }
import ./service { Service, agreed, one_bill, two_behind, two_bills, unpaid_boleto }

test "an agreement's invoices get no retry, reminder, warning or offer" {
  var service = Service { now: at("2027-03-05 09:00") }
  service.policy.plans = [Plan { id: "small", monthly_price: 50_00, monthly_megabytes: 9_000 }]
  service.policy.warn_after_days = 0
  service.report(:charge_failed("mar", "card", 100_00, :insufficient_funds))
  service.report(:agreement_made("deal", one_bill(2, "03-15")))
  expect service.status().unpaid[0].next_retry is none
  expect service.run_through("03-10") == []
}

test "an agreement calls off an unanswered retry" {
  var service = Service {}
  service.policy.max_reminders = 0
  service.report(:charge_failed("mar", "card", 100_00, :declined))
  expect service.run_through("03-08") == [("03-08", :retry_charge("mar", "mar/retry-1", 100_00))]
  service.now += 1m
  service.report(:agreement_made("deal", one_bill(2, "03-15")))
  expect service.decide() == [:call_off_retry("mar", "mar/retry-1")]
  service.report(:retry_dropped("mar", "mar/retry-1"))
  expect service.run_through("03-10") == []
}

test "an agreement's invoices start no restriction" {
  var service = unpaid_boleto()
  _ = service.run_through("03-28")
  service.now += 24h
  service.report(:agreement_made("deal", one_bill(2, "04-08")))
  expect service.run_through("04-03") == []
}

test "the line is restored once the first installment is met, and the status says why" {
  var service = agreed()
  service.report(:payment_pending("mar", "most", 61_67))
  expect service.decide() == []
  expect service.status().unpaid.map(invoice => invoice.protection) == [none, :not_warned]

  service.report(:payment_pending("apr", "rest", 1))
  expect service.decide() == [:restore]
  expect service.status().unpaid.map(invoice => invoice.protection) == [:in_agreement, :not_warned]
}

test "a payment just before the agreement counts toward the first installment" {
  var service = two_behind()
  service.pay("mar", 66_68)
  service.report(:agreement_made("deal", two_bills()))
  expect service.status().agreements[0].schedule.map(each => Int(each.amount))
    == [66_68, 66_66, 66_66]
  expect service.decide() == [:restore]
}

test "an invoice outside the agreement keeps the line restricted" {
  var service = two_behind()
  service.report(:agreement_made("deal", Terms { ..two_bills(), invoices: ["apr"], total: 100_00 }))
  service.pay("apr", 50_00)
  expect service.decide() == []
}

test "a new promise is refused while an agreement runs, and a repeat isn't" {
  var service = two_behind()
  service.report(:payment_promised("apr", date("2027-04-06")))
  service.report(:agreement_made("deal", two_bills()))
  before = copy service.account
  service.report(:payment_promised("apr", date("2027-04-06")))
  expect service.report(
    :payment_promised("apr", date("2027-04-07"))
  ) fails PromiseRefusal.in_agreement
  expect service.account == before
  service.report(:payment_promised("may", date("2027-04-07")))
}
