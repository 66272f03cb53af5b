// Agreements to pay off several invoices in monthly installments.

import json { Json }
import time { Date }
import ./balance { Centavos, Id }
import ./calendar { Day, LocalTime }
import ./contacts { Contacts }
import ./invoice { Invoices }
import ./messages { Instruction }
import ./policy { Policy }

// What a customer has agreed to.
pub data Terms {
  // Each installment goes to these in order.
  invoices: List<Id>,
  total: Centavos,
  // How many there are. They're equal, with the odd centavos in the first.
  installments: Int,
  // The others fall monthly on the same day, or on a shorter month's last.
  first_date: Date,
}

// Why an agreement wasn't accepted. Tell the customer, since it won't protect them.
pub type AgreementRefusal =
  | other_terms
  | too_few_installments
  | too_many_installments
  | installment_too_small
  | first_date_passed
  | first_date_too_far
  | no_invoice
  | invoice_named_twice
  | no_failed_charge
  | invoice_agreed_before
  | less_than_owed
  | more_than_billed

pub AgreementRefusal is Shown {
  fn text(self) -> Text {
    match self {
      :other_terms => "the agreement's id was accepted with other terms"
      :too_few_installments => "the agreement has fewer than two installments"
      :too_many_installments => "the agreement has too many installments"
      :installment_too_small => "an installment is less than min_installment"
      :first_date_passed => "the first date has passed"
      :first_date_too_far => "the first date is more than max_promise_days ahead"
      :no_invoice => "the agreement names no invoice"
      :invoice_named_twice => "the agreement names an invoice twice"
      :no_failed_charge => "an invoice has no failed charge"
      :invoice_agreed_before => "an invoice has already been in an agreement"
      :less_than_owed => "the total is less than the invoices owe"
      :more_than_billed => "the total is more than the invoices were billed"
    }
  }
}

fn Terms.check_schedule(self, policy: Policy, today: Day) fails AgreementRefusal {
  if @installments < 2 { fail :too_few_installments }
  if @installments > policy.max_installments { fail :too_many_installments }

  // The calendar ends with the year 9999.
  if @first_date.plus_months(@installments - 1) is none { fail :too_many_installments }
  if @total / @installments < policy.min_installment { fail :installment_too_small }

  day = @first_date.day_number()
  if day < today { fail :first_date_passed }
  if day - today > policy.max_promise_days { fail :first_date_too_far }
}

pub data Installment {
  date: Date,
  amount: Centavos,
  // What's still to pay by this date, which includes what's left of the earlier installments.
  remainder: Centavos,
}

// The part of a remainder that's to be paid on one invoice.
pub data Share { invoice: Id, amount: Centavos }

// What an agreement's invoices have left to pay, with and without what's disputed. Both leave out
// what's clearing within its wait.
data Debt { owed: Size, to_ask: Size }

// Its installments are numbered from 0.
pub type Agreement {
  pub readonly terms: Terms,
  // The installments that have had their notice.
  pub readonly requested: List<Int>,
  pub readonly is_broken: Bool,
} where terms.installments >= 2

pub Agreement is Json

pub fn Agreement.is_running(self, invoices: Invoices) -> Bool {
  not @is_broken and @terms.invoices.any(id => not invoices[id].balance.is_settled())
}

fn Agreement.date(self, number: Int) -> Date {
  @terms.first_date.plus_months(number) else panic("the last date was checked")
}

fn Agreement.amount(self, number: Int) -> Centavos {
  odd_centavos = if number == 0 { @terms.total % @terms.installments } else { 0 }
  @terms.total / @terms.installments + odd_centavos
}

fn Agreement.debt(self, invoices: Invoices, policy: Policy, today: Day) -> Debt {
  Debt {
    owed: @terms.invoices.sum(id => invoices[id].amount_to_come(policy, today)),
    to_ask: @terms.invoices.sum(id => invoices[id].amount_to_ask(policy, today)),
  }
}

fn Agreement.remainder(self, number: Int, debt: Debt) -> Centavos {
  later = (@terms.installments - 1 - number) * (@terms.total / @terms.installments)
  min(max(debt.owed - later, 0), debt.to_ask)
}

fn Agreement.is_met(self, number: Int, debt: Debt, policy: Policy) -> Bool {
  @remainder(number, debt) <= policy.tolerated_amount
}

// As with a promise, a payment that was made on its date would have been seen by now.
fn Agreement.is_overdue(self, number: Int, policy: Policy, today: Day) -> Bool {
  day = @date(number).day_number()
  day < today and policy.calendar.clears_by(day, policy.clearing_days) < today
}

fn Agreement.has_missed_installment(self, debt: Debt, policy: Policy, today: Day) -> Bool {
  for number in 0..@terms.installments {
    if not @is_met(number, debt, policy) and @is_overdue(number, policy, today) { return true }
  }

  false
}

// Returns the earliest installment that's due for its notice.
fn Agreement.next_to_request(self, debt: Debt, policy: Policy, today: Day) -> Int? {
  for number in 0..@terms.installments {
    if @date(number).day_number() - today > policy.reminder_gap_days { break }
    if @remainder(number, debt) == 0 or @is_overdue(number, policy, today) { continue }
    if not @requested.has(number) { return number }
  }

  none
}

// Each invoice in turn takes all that it can.
fn Agreement.divide(
  self,
  amount: Centavos,
  invoices: Invoices,
  policy: Policy,
  today: Day,
) -> List<Share> {
  var shares = List<Share>(), left = amount
  for id in @terms.invoices {
    share = min(left, invoices[id].amount_to_ask(policy, today))
    if share > 0 { shares.push(Share { invoice: id, amount: share }) }
    left -= share
  }

  shares
}

pub fn Agreement.schedule(
  self,
  invoices: Invoices,
  policy: Policy,
  today: Day,
) -> List<Installment> {
  debt = @debt(invoices, policy, today)
  List.filled_by(@terms.installments, number => Installment {
    date: @date(number),
    amount: @amount(number),
    remainder: @remainder(number, debt),
  })
}

// Every agreement that an account has accepted, whether or not it still runs.
pub type Agreements { pub readonly by_id: Map<Id, Agreement> }

pub Agreements is Json

pub fn Agreements.new() -> Agreements { Agreements { by_id: Map() } }

pub fn Agreements.add(
  edit self,
  id: Id,
  terms: Terms,
  invoices: Invoices,
  policy: Policy,
  today: Day,
) fails AgreementRefusal {
  if @by_id.get(id) is some(known) {
    if known.terms != terms { fail :other_terms }
    return
  }

  terms.check_schedule(policy, today)
  if terms.invoices.is_empty() { fail :no_invoice }

  var named = Set<Id>(), owed = 0, billed = 0
  for name in terms.invoices {
    if named.has(name) { fail :invoice_named_twice }
    named.add(name)
    invoice = invoices.get(name) else fail :no_failed_charge
    billed += invoice.balance.total else fail :no_failed_charge
    owed += invoice.balance.owed()
  }

  if @by_id.any((_, earlier) => earlier.terms.invoices.any(name => named.has(name))) {
    fail :invoice_agreed_before
  }

  if terms.total < owed { fail :less_than_owed }
  if terms.total > billed { fail :more_than_billed }
  @by_id[id] = Agreement { terms, requested: [], is_broken: false }
}

pub fn Agreements.is_running_for(self, id: Id, invoices: Invoices) -> Bool {
  @by_id.any((_, agreement) => agreement.terms.invoices.has(id) and agreement.is_running(invoices))
}

// The invoices whose collection is on hold. Those of an agreement that was paid off stay among
// them, since they have nothing to collect.
pub fn Agreements.held_invoices(self) -> Set<Id> {
  var held = Set<Id>()
  for _, agreement in @by_id {
    if not agreement.is_broken { held.extend(agreement.terms.invoices) }
  }

  held
}

// Those of them that can't keep the line restricted, since the first installment is met.
pub fn Agreements.protected_invoices(
  self,
  invoices: Invoices,
  policy: Policy,
  today: Day,
) -> Set<Id> {
  var protected = Set<Id>()
  for _, agreement in @by_id {
    if agreement.is_broken { continue }
    if agreement.is_met(0, agreement.debt(invoices, policy, today), policy) {
      protected.extend(agreement.terms.invoices)
    }
  }

  protected
}

// Returns the notice of an installment, if one is due and `contacts` has room for it.
pub fn Agreements.send_request(
  edit self,
  edit contacts: Contacts,
  invoices: Invoices,
  policy: Policy,
  now: LocalTime,
) -> Instruction? {
  today = now.day()
  for id, edit agreement in @by_id {
    if agreement.is_broken { continue }
    debt = agreement.debt(invoices, policy, today)
    number = agreement.next_to_request(debt, policy, today) else continue
    notice = try contacts.add(now.instant, policy.weekly_contact_cap)
    agreement.requested.push(number)
    remainder = agreement.remainder(number, debt)
    shares = agreement.divide(remainder, invoices, policy, today)
    return :request_installment(notice, id, agreement.date(number), remainder, shares)
  }

  none
}

// Breaks each agreement that has an overdue installment that isn't met. Returns their ids, and the
// invoices whose warnings no longer count.
pub fn Agreements.break_missed(
  edit self,
  invoices: Invoices,
  policy: Policy,
  today: Day,
) -> (List<Id>, Set<Id>) {
  var broken = List<Id>(), unwarned = Set<Id>()
  for id, edit agreement in @by_id {
    if agreement.is_broken { continue }
    debt = agreement.debt(invoices, policy, today)
    if not agreement.has_missed_installment(debt, policy, today) { continue }
    agreement.is_broken = true
    broken.push(id)
    if agreement.is_met(0, debt, policy) { unwarned.extend(agreement.terms.invoices) }
  }

  (broken, unwarned)
}
