// Making an agreement, and what's left of each installment.

import /steward { load_account }
import /src/agreements { AgreementRefusal, Installment, Terms }
import /src/dates { at, date }
import /src/messages { Event }
import ./service { Service, one_bill, two_behind, two_bills, unpaid_boleto }

// It's 25 March, and "mar" was warned of on the 8th.
fn one_behind() -> Service {
  var service = unpaid_boleto()
  expect service.run_through("03-24") == [("03-08", :warn(1, "mar", 100_00, 15, 0))]
  service.now += 24h
  service
}

fn in_thirds() -> Terms { one_bill(3, "03-31") }

fn remainders(service: Service) -> List<Int> {
  service.status().agreements[0].schedule.map(installment => Int(installment.remainder))
}

test "installments are equal, with the odd centavos in the first" {
  var service = two_behind()
  service.report(:agreement_made("deal", two_bills()))
  [agreement] = service.status().agreements else panic("expected one agreement")
  expect agreement.id == "deal" and agreement.invoices == ["mar", "apr"]
  expect agreement.schedule == [
    Installment { date: date("2027-04-12"), amount: 66_68, remainder: 66_68 },
    Installment { date: date("2027-05-12"), amount: 66_66, remainder: 133_34 },
    Installment { date: date("2027-06-12"), amount: 66_66, remainder: 200_00 },
  ]
}

test "an installment falls on a shorter month's last day, and the next goes back" {
  var service = one_behind()
  service.report(:agreement_made("deal", in_thirds()))
  expect service.status().agreements[0].schedule.map(each => (each.date, Int(each.amount)))
    == [(date("2027-03-31"), 33_34), (date("2027-04-30"), 33_33), (date("2027-05-31"), 33_33)]
}

test "an agreement that's refused says why, and changes nothing" {
  (terms, reason) = each(
    (Terms { ..in_thirds(), installments: 1 }, AgreementRefusal.too_few_installments),
    (Terms { ..in_thirds(), installments: 0 }, AgreementRefusal.too_few_installments),
    (Terms { ..in_thirds(), installments: 6 }, AgreementRefusal.installment_too_small),
    (Terms { ..in_thirds(), installments: 7 }, AgreementRefusal.too_many_installments),
    (Terms { ..in_thirds(), first_date: date("2027-03-24") }, AgreementRefusal.first_date_passed),
    (Terms { ..in_thirds(), first_date: date("2027-04-05") }, AgreementRefusal.first_date_too_far),
    (Terms { ..in_thirds(), total: 99_99 }, AgreementRefusal.less_than_owed),
    (Terms { ..in_thirds(), total: 100_01 }, AgreementRefusal.more_than_billed),
    (Terms { ..in_thirds(), invoices: [] }, AgreementRefusal.no_invoice),
    (Terms { ..in_thirds(), invoices: ["mar", "mar"] }, AgreementRefusal.invoice_named_twice),
    (Terms { ..in_thirds(), invoices: ["mar", "apr"] }, AgreementRefusal.no_failed_charge),
    (Terms { ..in_thirds(), invoices: ["mar", "feb"] }, AgreementRefusal.no_failed_charge),
  )
  var service = one_behind()
  service.pay("feb", 10_00)
  before = copy service.account
  var refusal: AgreementRefusal? = none
  service.report(:agreement_made("deal", terms)) catch AgreementRefusal(e) { refusal = e }
  expect refusal == reason and service.account == before
}

test "an agreement may be just at the policy's limits" {
  var service = one_behind()
  service.policy.max_installments = 5
  first_date = date(each("2027-03-25", "2027-04-04"))
  service.report(:agreement_made("deal", Terms { ..in_thirds(), installments: 5, first_date }))
  expect remainders(service) == [20_00, 40_00, 60_00, 80_00, 100_00]
}

test "an agreement that would outlast the calendar is refused" {
  var service = one_behind()
  service.policy.max_installments = 1_000_000
  service.policy.min_installment = 0
  expect service.report(:agreement_made("deal", Terms {
    ..in_thirds(),
    installments: 95_675,
  })) fails AgreementRefusal.too_many_installments

  service.report(:agreement_made("deal", Terms { ..in_thirds(), installments: 95_674 }))
  expect service.status().agreements[0].schedule.last()?.date == date("9999-12-31")
}

test "an id keeps its terms, and an invoice gets one agreement" {
  var service = one_behind()
  service.report(:agreement_made("deal", in_thirds()))
  before = copy service.account
  expect service.report(:agreement_made("deal", Terms {
    ..in_thirds(),
    installments: 4,
  })) fails AgreementRefusal.other_terms

  expect service.report(
    :agreement_made("other", in_thirds())
  ) fails AgreementRefusal.invoice_agreed_before

  // A repeat is accepted even if the date and the policy would now refuse it.
  service.now = at("2027-12-01 09:00")
  service.policy.max_installments = 0
  service.report(:agreement_made("deal", in_thirds()))
  expect service.account == before and load_account(service.account.save()) == before
}

test "payments come off the start of the schedule, and disputes off the end" {
  (event, expected) = each(
    (Event.payment_confirmed("apr", "pix", 70_00), [0, 63_34, 130_00]),
    (Event.payment_pending("apr", "pix", 70_00), [0, 63_34, 130_00]),
    (Event.payment_confirmed("mar", "pix", 150_00), [0, 33_34, 100_00]),
    (Event.payment_pending("mar", "pix", 150_00), [0, 33_34, 100_00]),
    (Event.dispute_opened("mar", "roaming", 70_00), [66_68, 130_00, 130_00]),
    (Event.dispute_opened("mar", "roaming", 150_00), [66_68, 100_00, 100_00]),
  )
  var service = two_behind()
  service.report(:agreement_made("deal", two_bills()))
  service.report(event)
  expect remainders(service) == expected
}

test "the status drops an agreement once all of its invoices are settled" {
  var service = two_behind()
  service.report(:agreement_made("deal", two_bills()))
  service.pay("mar", 100_00)
  expect service.status().agreements.size == 1
  service.pay("apr", 100_00)
  expect service.status().agreements == []
}
