// Agreements to pay off several invoices in monthly installments.

import json { Json }
import time { Date }
import ./agreement_rules
import ./balance { Centavos, Id }
import ./calendar { Day, LocalTime }
import ./contacts { Contacts, is_within_cap }
import ./invoice { Invoices }
import ./messages { Instruction }
import ./policy { Policy }

// What a customer has agreed to.
pub data Terms {
  // Each installment goes to these in order.
  invoices: List<Id>,
  total: Centavos,
  // How many there are. They're equal, with the odd centavos in the first.
  installments: Int,
  // The others fall monthly on the same day, or on a shorter month's last.
  first_date: Date,
}

// Why an agreement wasn't accepted. Tell the customer, since it won't protect them.
pub type AgreementRefusal =
  | other_terms
  | too_few_installments
  | too_many_installments
  | installment_too_small
  | first_date_passed
  | first_date_too_far
  | no_invoice
  | invoice_named_twice
  | no_failed_charge
  | invoice_agreed_before
  | less_than_owed
  | more_than_billed

pub AgreementRefusal is Shown {
  fn text(self) -> Text {
    match self {
      :other_terms => "the agreement's id was accepted with other terms"
      :too_few_installments => "the agreement has fewer than two installments"
      :too_many_installments => "the agreement has too many installments"
      :installment_too_small => "an installment is less than min_installment"
      :first_date_passed => "the first date has passed"
      :first_date_too_far => "the first date is more than max_promise_days ahead"
      :no_invoice => "the agreement names no invoice"
      :invoice_named_twice => "the agreement names an invoice twice"
      :no_failed_charge => "an invoice has no failed charge"
      :invoice_agreed_before => "an invoice has already been in an agreement"
      :less_than_owed => "the total is less than the invoices owe"
      :more_than_billed => "the total is more than the invoices were billed"
    }
  }
}

fn Terms.check_schedule(self, policy: Policy, today: Day) fails AgreementRefusal {
  claim succeeds == agreement_rules.has_allowed_schedule(self, policy, today)

  if @installments < 2 { fail :too_few_installments }
  if @installments > policy.max_installments { fail :too_many_installments }

  // The calendar ends with the year 9999.
  if @first_date.plus_months(@installments - 1) is none { fail :too_many_installments }
  if @total / @installments < policy.min_installment { fail :installment_too_small }

  day = @first_date.day_number()
  if day < today { fail :first_date_passed }
  if day - today > policy.max_promise_days { fail :first_date_too_far }
}

pub data Installment {
  date: Date,
  amount: Centavos,
  // What's still to pay by this date, which includes what's left of the earlier installments.
  remainder: Centavos,
}

// The part of a remainder that's to be paid on one invoice.
pub data Share { invoice: Id, amount: Centavos }

// What a notice of an installment asks for. If that's nothing, it has no shares.
pub data AmountDue { remainder: Centavos, shares: List<Share> }

// What an agreement's invoices have left to pay, with and without what's disputed. Both leave out
// what's clearing within its wait.
data Debt { to_come: Size, to_ask: Size }

// Its installments are numbered from 0.
pub type Agreement {
  pub readonly terms: Terms,
  // The installments that have had their notice. The name is saved, and has nothing to do with a
  // `requested` payment, which is a retry.
  pub readonly requested: List<Int>,
  pub readonly is_broken: Bool,
} where terms.installments >= 2

pub Agreement is Json

pub fn Agreement.is_running(self, invoices: Invoices) -> Bool {
  not @is_broken and @terms.invoices.any(id => not invoices[id].balance.is_settled())
}

fn Agreement.date(self, number: Int) -> Date {
  require 0 <= number < @terms.installments
  claim agreement_rules.date_of(@terms, number) == result

  @terms.first_date.plus_months(number) else panic("the last date was checked")
}

// Returns the installment that falls on this date.
fn Agreement.number_of(self, date: Date) -> Int? {
  claim every number: Int {
    (result == number) == (agreement_rules.date_of(@terms, number) == date)
  }

  number = @terms.first_date.year_month().months_until(date.year_month())
  if 0 <= number < @terms.installments and @date(number) == date { number } else { none }
}

fn Agreement.amount(self, number: Int) -> Centavos {
  odd_centavos = if number == 0 { @terms.total % @terms.installments } else { 0 }
  @terms.total / @terms.installments + odd_centavos
}

fn Agreement.debt(self, invoices: Invoices, policy: Policy, today: Day) -> Debt {
  claim result.to_come == agreement_rules.all_to_come(@terms.invoices, invoices, policy, today)
  claim result.to_ask == agreement_rules.all_to_ask(@terms.invoices, invoices, policy, today)

  Debt {
    to_come: @terms.invoices.sum(id => invoices[id].amount_to_come(policy, today)),
    to_ask: @terms.invoices.sum(id => invoices[id].amount_to_ask(policy, today)),
  }
}

fn Agreement.remainder(self, number: Int, debt: Debt) -> Centavos {
  claim result == min(max(debt.to_come - agreement_rules.later(self, number), 0), debt.to_ask)

  later = (@terms.installments - 1 - number) * (@terms.total / @terms.installments)
  min(max(debt.to_come - later, 0), debt.to_ask)
}

fn Agreement.is_met(self, number: Int, debt: Debt, policy: Policy) -> Bool {
  @remainder(number, debt) <= policy.tolerated_amount
}

// As with a promise, a payment that was made on its date would have been seen by now.
fn Agreement.is_overdue(self, number: Int, policy: Policy, today: Day) -> Bool {
  claim result == agreement_rules.is_overdue(@terms, number, policy, today)

  day = @date(number).day_number()
  day < today and policy.calendar.clears_by(day, policy.clearing_days) < today
}

fn Agreement.has_met_first(self, invoices: Invoices, policy: Policy, today: Day) -> Bool {
  claim result == agreement_rules.is_met(self, 0, invoices, policy, today)

  @is_met(0, @debt(invoices, policy, today), policy)
}

fn Agreement.is_missed(self, invoices: Invoices, policy: Policy, today: Day) -> Bool {
  claim result == agreement_rules.is_missed(self, invoices, policy, today)

  if @is_broken { return false }
  debt = @debt(invoices, policy, today)
  for number in 0..@terms.installments {
    if not @is_met(number, debt, policy) and @is_overdue(number, policy, today) { return true }
  }

  false
}

// Returns the earliest installment that's due for its notice.
fn Agreement.next_for_notice(self, debt: Debt, policy: Policy, today: Day) -> Int? {
  claim if result is some(number) {
    agreement_rules.is_due_for_notice(self, number, policy, today)
      and min(debt.to_come - agreement_rules.later(self, number), debt.to_ask) > 0
  }

  for number in 0..@terms.installments {
    if @date(number).day_number() - today > policy.reminder_gap_days { break }
    if @remainder(number, debt) == 0 or @is_overdue(number, policy, today) { continue }
    if not @requested.has(number) { return number }
  }

  none
}

// Each invoice in turn takes all that it can.
fn Agreement.divide(
  self,
  amount: Centavos,
  invoices: Invoices,
  policy: Policy,
  today: Day,
) -> List<Share> {
  claim if amount <= agreement_rules.all_to_ask(@terms.invoices, invoices, policy, today) {
    agreement_rules.divides(result, amount, @terms.invoices, invoices, policy, today)
  }

  var shares = List<Share>(), left = amount
  for at, id in @terms.invoices {
    invariant shares.sum(each => each.amount) == amount - left
    invariant left == max(
      amount
        - @terms.invoices[..at].sum(done => agreement_rules.to_ask(invoices, done, policy, today)),
      0,
    )

    share = min(left, invoices[id].amount_to_ask(policy, today))
    if share > 0 { shares.push(Share { invoice: id, amount: share }) }
    left -= share
  }

  shares
}

pub fn Agreement.schedule(
  self,
  invoices: Invoices,
  policy: Policy,
  today: Day,
) -> List<Installment> {
  claim agreement_rules.is_schedule(result, self, invoices, policy, today)

  debt = @debt(invoices, policy, today)
  var schedule = List<Installment>()
  for number in 0..@terms.installments {
    invariant schedule.sum(each => each.amount)
      == number * (@terms.total / @terms.installments)
        + if number == 0 { 0 } else { @terms.total % @terms.installments }

    remainder = @remainder(number, debt)
    schedule.push(Installment { date: @date(number), amount: @amount(number), remainder })
  }

  schedule
}

// Every agreement that an account has accepted, whether or not it still runs.
pub type Agreements { pub readonly by_id: Map<Id, Agreement> }

pub Agreements is Json

pub fn Agreements.new() -> Agreements { Agreements { by_id: Map() } }

pub fn Agreements.add(
  edit self,
  id: Id,
  terms: Terms,
  invoices: Invoices,
  policy: Policy,
  today: Day,
) fails AgreementRefusal {
  claim succeeds == agreement_rules.accepts(id, terms, old self, invoices, policy, today)
  claim if fails {
    identical(self, old self)
  } else {
    agreement_rules.records_agreement(id, terms, old self, self)
  }

  claim if agreement_rules.terms_of(old self, id) is some(known) { succeeds == (known == terms) }

  if @by_id.get(id) is some(known) {
    if known.terms != terms { fail :other_terms }
    return
  }

  terms.check_schedule(policy, today)
  if terms.invoices.is_empty() { fail :no_invoice }

  var named = Set<Id>(), owed = 0, billed = 0
  for at, name in terms.invoices {
    invariant every other: Id { named.has(other) == terms.invoices[..at].has(other) }
    invariant agreement_rules.has_no_repeat(terms.invoices[..at])
    invariant owed == terms.invoices[..at].sum(done => agreement_rules.owed(invoices, done))
    invariant billed == terms.invoices[..at].sum(done => agreement_rules.billed(invoices, done))

    if named.has(name) { fail :invoice_named_twice }
    named.add(name)
    invoice = invoices.get(name) else fail :no_failed_charge
    billed += invoice.balance.total else fail :no_failed_charge
    owed += invoice.balance.owed()
  }

  if @by_id.any((_, earlier) => earlier.terms.invoices.any(name => named.has(name))) {
    fail :invoice_agreed_before
  }

  if terms.total < owed { fail :less_than_owed }
  if terms.total > billed { fail :more_than_billed }
  @by_id[id] = Agreement { terms, requested: [], is_broken: false }
}

pub fn Agreements.is_running_for(self, id: Id, invoices: Invoices) -> Bool {
  claim result == agreement_rules.is_running_for(self, invoices, id)

  @by_id.any((_, agreement) => agreement.terms.invoices.has(id) and agreement.is_running(invoices))
}

// The invoices of every agreement that isn't broken. Those of one that was paid off stay among
// them, since they have nothing to collect.
pub fn Agreements.agreed_invoices(self) -> Set<Id> {
  claim every id: Id { result.has(id) == agreement_rules.is_agreed(self, id) }

  var agreed = Set<Id>()
  for _, agreement in @by_id {
    if not agreement.is_broken { agreed.extend(agreement.terms.invoices) }
  }

  agreed
}

// Those of them that can't keep the line restricted, since the first installment is met.
pub fn Agreements.protected_invoices(
  self,
  invoices: Invoices,
  policy: Policy,
  today: Day,
) -> Set<Id> {
  claim every id: Id {
    result.has(id) == agreement_rules.has_met_first(self, invoices, id, policy, today)
  }

  var protected = Set<Id>()
  for _, agreement in @by_id {
    if agreement.is_broken { continue }
    if agreement.has_met_first(invoices, policy, today) {
      protected.extend(agreement.terms.invoices)
    }
  }

  protected
}

pub fn Agreements.amount_due(
  self,
  id: Id,
  date: Date,
  invoices: Invoices,
  policy: Policy,
  today: Day,
) -> AmountDue {
  claim agreement_rules.is_amount_due(result, self, id, date, invoices, policy, today)

  nothing = AmountDue { remainder: 0, shares: [] }
  agreement = @by_id.get(id) else return nothing
  number = agreement.number_of(date) else return nothing
  if agreement.is_broken { return nothing }

  remainder = agreement.remainder(number, agreement.debt(invoices, policy, today))
  AmountDue { remainder, shares: agreement.divide(remainder, invoices, policy, today) }
}

// Returns the notice of an installment, if one is due and `contacts` has room for it.
pub fn Agreements.send_installment_notice(
  edit self,
  edit contacts: Contacts,
  invoices: Invoices,
  policy: Policy,
  now: LocalTime,
) -> Instruction? {
  claim if result is some(instruction) {
    instruction is :request_installment(notice, _, _, _, _)
      and notice == contacts.times.size
      and contacts.times == (old contacts).times + [now.instant]
      and is_within_cap(contacts.times, now.instant, policy.weekly_contact_cap)
      and agreement_rules.asks_for_remainder(
        instruction,
        old self,
        self,
        invoices,
        policy,
        now.day(),
      )
  } else {
    identical(self, old self) and contacts == old contacts
  }

  claim agreement_rules.keeps_terms(old self, self)
  claim every id: Id {
    agreement_rules.is_broken(self, id) == agreement_rules.is_broken(old self, id)
  }

  today = now.day()
  for id, edit agreement in @by_id {
    if agreement.is_broken { continue }
    debt = agreement.debt(invoices, policy, today)
    number = agreement.next_for_notice(debt, policy, today) else continue
    notice = try contacts.add(now.instant, policy.weekly_contact_cap)
    agreement.requested.push(number)
    remainder = agreement.remainder(number, debt)
    shares = agreement.divide(remainder, invoices, policy, today)
    return :request_installment(notice, id, agreement.date(number), remainder, shares)
  }

  none
}

// Breaks each agreement that has an overdue installment that isn't met. Returns their ids, and the
// invoices whose warnings no longer count.
pub fn Agreements.break_missed(
  edit self,
  invoices: Invoices,
  policy: Policy,
  today: Day,
) -> (List<Id>, Set<Id>) {
  claim @by_id.keys() == (old @by_id).keys()
  claim every id, agreement in @by_id {
    was = (old @by_id)[id]
    agreement.terms == was.terms
      and agreement.requested == was.requested
      and agreement.is_broken
        == (was.is_broken or agreement_rules.is_missed(was, invoices, policy, today))
  }

  claim every id: Id {
    result.0.has(id)
      == ((old @by_id).get(id) is some(was)
        and agreement_rules.is_missed(was, invoices, policy, today))
  }

  claim every id: Id {
    result.1.has(id) == agreement_rules.needs_new_warning(old self, invoices, id, policy, today)
  }

  claim every id: Id {
    agreement_rules.is_agreed(self, id)
      == agreement_rules.is_on_time(old self, invoices, id, policy, today)
  }

  claim every id: Id {
    agreement_rules.has_met_first(old self, invoices, id, policy, today)
      == (agreement_rules.has_met_first(self, invoices, id, policy, today) or result.1.has(id))
  }

  var broken = List<Id>(), unwarned = Set<Id>()
  for id, agreement in @by_id {
    invariant every done: Id {
      broken.has(done)
        == (not _rest.has(done) and agreement_rules.must_break(self, invoices, done, policy, today))
    }

    if not agreement.is_missed(invoices, policy, today) { continue }
    broken.push(id)
    if agreement.has_met_first(invoices, policy, today) {
      unwarned.extend(agreement.terms.invoices)
    }
  }

  for at, id in broken {
    invariant every other, agreement in @by_id {
      was = (old @by_id)[other]
      agreement.terms == was.terms
        and agreement.requested == was.requested
        and agreement.is_broken == (was.is_broken or broken[..at].has(other))
    }

    @by_id[id].is_broken = true
  }

  prove every id, agreement in @by_id {
    agreement_rules.is_met(agreement, 0, invoices, policy, today)
      == agreement_rules.is_met((old @by_id)[id], 0, invoices, policy, today)
  }

  (broken, unwarned)
}
