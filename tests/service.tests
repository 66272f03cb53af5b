// A stand-in for the billing service, with one account and a clock. It starts on Monday 1 March
// 2027.

import time { Date }
import /steward { Account }
import /src/agreements { AmountDue, Share, Terms }
import /src/balance { Centavos, Id }
import /src/calendar { Calendar, Instant }
import /src/dates { at, date }
import /src/messages { Decision, Event, Instruction, Status }
import /src/policy { Customer, Policy }
import /src/retries { FailureReason }

pub fn usual_policy() -> Policy {
  Policy {
    weekly_contact_cap: 2,
    opening_hour: 9,
    closing_hour: 20,
    max_reminders: 3,
    reminder_gap_days: 4,
    max_retries: 2,
    retry_gap_days: 5,
    max_payday_wait_days: 20,
    warn_after_days: 7,
    grace_days: 15,
    clearing_days: 2,
    pending_days: 3,
    max_promises: 2,
    max_promise_days: 10,
    max_installments: 6,
    min_installment: 20_00,
    tolerated_amount: 5_00,
    plans: [],
    offer_after_days: 3,
    offer_gap_days: 90,
    calendar: Calendar { holidays: [date("2027-03-26")] },  // Good Friday.
  }
}

pub data Service {
  account: Account = Account.new(:brasilia),
  policy: Policy = usual_policy(),
  customer: Customer = Customer { paydays: [], monthly_price: 100_00, monthly_megabytes: 8_000 },
  now: Instant = at("2027-03-01 09:00"),
}

pub fn Service.report(edit self, event: Event) { @account.report(@policy, event, @now) }

pub fn Service.decision(edit self) -> Decision { @account.decide(@policy, @customer, @now) }

pub fn Service.decide(edit self) -> List<Instruction> { @decision().instructions }

pub fn Service.status(self) -> Status { @account.status(@policy, @customer, @now) }

pub fn Service.amount_due(self, agreement: Id, due: Date) -> AmountDue {
  @account.amount_due(@policy, agreement, due, @now)
}

// Reports that an invoice for R$ 100 wasn't paid.
pub fn Service.miss(edit self, invoice: Id) {
  @report(:charge_failed(invoice, "first", 100_00, :not_paid))
}

pub fn Service.pay(edit self, invoice: Id, amount: Centavos) {
  @report(:payment_confirmed(invoice, "pix-{amount}", amount))
}

// Decides once a day, up to and including a date such as "03-20", and reports each event before the
// decision of its date. Returns each instruction with its date.
pub fn Service.run_through(
  edit self,
  last: Str,
  events: [(Str, Event)] = [],
  delivers_warnings: Bool = true,
) -> List<(Text, Instruction)> {
  var log = List<(Text, Instruction)>()
  loop {
    stamp = "{@now - 3h}"
    today = stamp[5..10]
    for (day, event) in events {
      if day == today { @report(event) }
    }

    for instruction in @decide() {
      if delivers_warnings and instruction is :warn(notice, _, _, _, _) {
        @report(:notice_delivered(notice))
      }

      log.push((today, instruction))
    }

    if @now >= at("2027-{last} 00:00") { return log }
    @now += 24h
  }
}

// A failed payment of the invoice "mar", which is for R$ 100.
pub fn failure(payment: Str, reason: FailureReason) -> Event {
  :charge_failed("mar", payment, 100_00, reason)
}

// Sends no reminders, and has just heard that "mar" failed, on Monday 1 March.
pub fn after_failure(reason: FailureReason) -> Service {
  var service = Service {}
  service.policy.max_reminders = 0
  service.report(failure("first", reason))
  service
}

// The same, but it sends no notices at all.
pub fn quiet_after_failure(reason: FailureReason) -> Service {
  var service = after_failure(reason)
  service.policy.weekly_contact_cap = 0
  service
}

// Sends no reminders, and has just sent notice 1, a warning about the invoice "mar".
pub fn warned() -> Service {
  var service = Service {
    policy: Policy { ..usual_policy(), max_reminders: 0, warn_after_days: 0 },
  }

  service.miss("mar")
  expect service.decide() == [:warn(1, "mar", 100_00, 15, 0)]
  service
}

// The same, once the warning has led to a restriction on Friday 19 March.
pub fn restricted() -> Service {
  var service = warned()
  service.report(:notice_delivered(1))
  expect service.run_through("03-19") == [("03-19", :restrict("mar"))]
  service
}

// Sends no reminders, and has just heard that the boleto for the invoice "mar" wasn't paid. Left
// alone, it warns on 8 March, and restricts on 29 March if the warning is delivered at once.
pub fn unpaid_boleto() -> Service {
  var service = Service { policy: Policy { ..usual_policy(), max_reminders: 0 } }
  service.policy.calendar.holidays.push(date("2027-04-21"))  // Tiradentes.
  service.report(:charge_failed("mar", "boleto", 100_00, :not_paid))
  service
}

// The same, on 5 April. The line has been restricted, and "apr" wasn't paid on the 1st.
pub fn two_behind() -> Service {
  var service = unpaid_boleto()
  log = service.run_through("04-04", [
    ("04-01", :charge_failed("apr", "boleto", 100_00, :not_paid)),
  ])
  expect log == [("03-08", :warn(1, "mar", 100_00, 15, 0)), ("03-29", :restrict("mar"))]
  service.now += 24h
  service
}

// All of "mar", from a date such as "03-15".
pub fn one_bill(installments: Int, first_date: Str) -> Terms {
  Terms { invoices: ["mar"], total: 100_00, installments, first_date: date("2027-{first_date}") }
}

// R$ 66.68 on 12 April, and R$ 66.66 on 12 May and on 12 June.
pub fn two_bills() -> Terms {
  Terms { invoices: ["mar", "apr"], total: 200_00, installments: 3, first_date: date("2027-04-12") }
}

// It's 5 April, and the customer who is two behind has just agreed to those terms.
pub fn agreed() -> Service {
  var service = two_behind()
  service.report(:agreement_made("deal", two_bills()))
  service
}

// The same, on 13 April. The first installment was pending on the 12th, and is now confirmed.
pub fn first_paid() -> Service {
  var service = agreed()
  log = service.run_through("04-13", [
    ("04-12", :payment_pending("mar", "one", 66_68)),
    ("04-13", :payment_confirmed("mar", "one", 66_68)),
  ])
  expect log == [("04-08", installment_notice(2, "04-12", [("mar", 66_68)])), ("04-12", :restore)]
  service
}

// The notice of an installment of the agreement "deal", for a date such as "04-12".
pub fn installment_notice(notice: Int, due: Str, amounts: [(Str, Int)]) -> Instruction {
  shares = amounts.map(((invoice, amount)) => Share { invoice, amount })
  :request_installment(
    notice,
    "deal",
    date("2027-{due}"),
    shares.sum(share => share.amount),
    shares,
  )
}
