// The one notice that each installment gets.

import /src/agreements { AmountDue, Share, Terms }
import /src/dates { at, date }
import /src/messages { Event }
import /src/offers { Plan }
import ./service { Service, agreed, first_paid, installment_notice, two_behind, two_bills }

fn second_installment(to_apr: Int) -> List<(Str, Event)> {
  [
    ("05-12", :payment_confirmed("mar", "two", 33_32)),
    ("05-12", :payment_confirmed("apr", "two", to_apr)),
  ]
}

// It's 13 May, and two installments have been paid in full.
fn second_paid(take service: Service) -> Service {
  expect service.run_through("05-13", second_installment(33_34)) == [
    ("05-08", installment_notice(3, "05-12", [("mar", 33_32), ("apr", 33_34)])),
    ("05-12", :stop_collection("mar")),
  ]
  service
}

test "each installment gets one notice, and paying them all ends the agreement" {
  var service = second_paid(first_paid())
  expect service.run_through("07-31", [("06-16", :payment_confirmed("apr", "three", 66_66))]) == [
    ("06-08", installment_notice(4, "06-12", [("apr", 66_66)])),
    ("06-16", :stop_collection("apr")),
  ]
  expect service.status().agreements == [] and service.decision().next_check is none
  service.report(:payment_promised("apr", date("2027-08-01")))
}

test "the last installment is missed once the banks have had their days" {
  var service = second_paid(first_paid())
  expect service.run_through("06-17") == [
    ("06-08", installment_notice(4, "06-12", [("apr", 66_66)])),
    ("06-17", :break_agreement("deal")),
    ("06-17", :warn(5, "apr", 66_66, 15, 0)),
  ]
}

test "a tolerated shortfall is asked for with the next installment" {
  var service = first_paid()
  _ = service.run_through("05-13", second_installment(28_34))
  expect service.run_through("06-16")
    == [("06-08", installment_notice(4, "06-12", [("apr", 71_66)]))]
}

test "a dispute comes off the end, and losing it breaks the agreement" {
  var service = first_paid()
  expect service.run_through("04-20", [("04-20", :dispute_opened("apr", "fee", 30_00))]) == []
  service = second_paid(service)
  expect service.run_through("07-31", [
    ("06-11", :payment_confirmed("apr", "three", 36_66)),
    ("07-01", :dispute_closed("apr", "fee", 0)),
  ])
    == [
      ("06-08", installment_notice(4, "06-12", [("apr", 36_66)])),
      ("07-01", :break_agreement("deal")),
      ("07-01", :warn(5, "apr", 30_00, 15, 0)),
      ("07-21", :restrict("apr")),
    ]
}

fn paid_ahead() -> Service {
  var service = two_behind()
  service.pay("mar", 66_68)
  service.report(:agreement_made("deal", two_bills()))
  expect service.run_through("04-19") == [("04-05", :restore)]
  service
}

test "an installment with no remainder gets no notice, and other invoices are collected" {
  var service = paid_ahead()
  var events = second_installment(33_34)
  events.push(("05-03", :charge_failed("may", "boleto", 100_00, :not_paid)))
  expect service.run_through("06-11", events) == [
    ("05-08", installment_notice(2, "05-12", [("mar", 33_32), ("apr", 33_34)])),
    ("05-10", :warn(3, "may", 100_00, 15, 0)),
    ("05-12", :stop_collection("mar")),
    ("05-28", :restrict("may")),
    ("06-08", installment_notice(4, "06-12", [("apr", 66_66)])),
  ]
}

test "a cancellation doesn't end an agreement or its notices" {
  var service = paid_ahead()
  var events = second_installment(33_34)
  events.push(("04-20", :cancellation_requested))
  expect service.run_through("06-11", events) == [
    ("04-20", :cancel),
    ("05-08", installment_notice(2, "05-12", [("mar", 33_32), ("apr", 33_34)])),
    ("05-12", :stop_collection("mar")),
    ("06-08", installment_notice(3, "06-12", [("apr", 66_66)])),
  ]
}

test "a notice follows the agreement's order, and leaves out what's disputed or clearing" {
  var service = two_behind()
  service.report(:agreement_made("deal", Terms { ..two_bills(), invoices: ["apr", "mar"] }))
  service.report(:dispute_opened("apr", "fee", 60_00))
  service.report(:payment_pending("apr", "pix", 10_00))
  expect service.run_through("04-08")
    == [("04-08", installment_notice(2, "04-12", [("apr", 30_00), ("mar", 26_68)]))]
}

test "a notice goes after warnings and before offers, with no limit on reminders" {
  var service = agreed()
  service.policy.plans = [Plan { id: "small", monthly_price: 50_00, monthly_megabytes: 9_000 }]
  service.policy.weekly_contact_cap = 7
  service.policy.warn_after_days = 3
  service.miss("may")
  expect service.run_through("04-10") == [
    ("04-08", :warn(2, "may", 100_00, 15, 0)),
    ("04-09", installment_notice(3, "04-12", [("mar", 66_68)])),
    ("04-10", :offer(4, "may", service.policy.plans[0])),
  ]
}

test "a notice waits for the cap, but only until its installment is overdue" {
  (room_on, is_sent) = each(("04-14", true), ("04-15", false))
  var service = agreed()
  service.pay("mar", 66_00)
  service.policy.weekly_contact_cap = 0
  expect service.run_through("04-13") == [("04-05", :restore)]
  service.policy.weekly_contact_cap = 2
  service.now = at("2027-{room_on} 09:00")
  expect service.decide()
    == if is_sent { [installment_notice(2, "04-12", [("mar", 68)])] } else { [] }
}

test "installments whose notices overlap get one each, in order" {
  var service = agreed()
  service.policy.reminder_gap_days = 40
  expect service.run_through("04-14") == [
    ("04-05", installment_notice(2, "04-12", [("mar", 66_68)])),
    ("04-06", installment_notice(3, "05-12", [("mar", 100_00), ("apr", 33_34)])),
  ]
}

test "what's due for an installment follows the payments and disputes since its notice" {
  var service = agreed()
  _ = service.run_through("04-08")
  service.pay("apr", 10_00)
  service.report(:dispute_opened("mar", "fee", 60_00))
  expect service.amount_due("deal", date("2027-04-12")) == AmountDue {
    remainder: 56_68,
    shares: [Share { invoice: "mar", amount: 40_00 }, Share { invoice: "apr", amount: 16_68 }],
  }
}

test "nothing is due for an installment that was never agreed" {
  (id, due) = each(
    ("other", "2027-04-12"),
    ("deal", each("0000-01-12", "2027-03-12", "2027-04-13", "2027-07-12", "9999-12-12")),
  )
  expect agreed().amount_due(id, date(due)) == AmountDue { remainder: 0, shares: [] }
}
