// The rules on agreements in NOTES.md, as terms for claims. They call none of the code that they
// judge.

import time { Date }
import ./agreements { Agreement, Agreements, AmountDue, Installment, Share, Terms }
import ./balance { Id }
import ./invoice { Invoices }
import ./messages { Instruction }
import ./policy { Policy }
import ./record
import ./rules

// What an invoice owes, less what's clearing within its wait. An overpayment isn't moved.
pub spec fn to_come(invoices: Invoices, id: Id, policy: Policy, today: Int) -> Int {
  invoice = invoices.get(id) else return 0
  max(rules.debt(invoice.balance) - rules.on_its_way(invoice.balance, policy, today), 0)
}

// The part of that which isn't disputed.
pub spec fn to_ask(invoices: Invoices, id: Id, policy: Policy, today: Int) -> Int {
  invoice = invoices.get(id) else return 0
  max(rules.undisputed_debt(invoice.balance) - rules.on_its_way(invoice.balance, policy, today), 0)
}

pub spec fn all_to_come(ids: [Id], invoices: Invoices, policy: Policy, today: Int) -> Int {
  opaque
  ids.sum(id => to_come(invoices, id, policy, today))
}

pub spec fn all_to_ask(ids: [Id], invoices: Invoices, policy: Policy, today: Int) -> Int {
  opaque
  ids.sum(id => to_ask(invoices, id, policy, today))
}

pub spec fn have_same_debts(was: Invoices, invoices: Invoices, policy: Policy, today: Int) -> Bool {
  every id: Id {
    to_come(invoices, id, policy, today) == to_come(was, id, policy, today)
      and to_ask(invoices, id, policy, today) == to_ask(was, id, policy, today)
  }
}

pub proof fn same_debts_add_up(was: Invoices, invoices: Invoices, policy: Policy, today: Int) {
  require have_same_debts(was, invoices, policy, today)
  claim every ids: List<Id> {
    all_to_come(ids, invoices, policy, today) == all_to_come(ids, was, policy, today)
      and all_to_ask(ids, invoices, policy, today) == all_to_ask(ids, was, policy, today)
  }
}

pub proof fn same_debts_give_same_standing(
  agreements: Agreements,
  was: Invoices,
  invoices: Invoices,
  policy: Policy,
  today: Int,
) {
  require have_same_debts(was, invoices, policy, today)
  claim every id: Id {
    is_on_time(agreements, invoices, id, policy, today)
      == is_on_time(agreements, was, id, policy, today)
  }

  claim every id: Id {
    has_met_first(agreements, invoices, id, policy, today)
      == has_met_first(agreements, was, id, policy, today)
  }

  claim every id: Id {
    needs_new_warning(agreements, invoices, id, policy, today)
      == needs_new_warning(agreements, was, id, policy, today)
  }

  prove every agreement: Agreement, number: Int {
    is_met(agreement, number, invoices, policy, today)
      == is_met(agreement, number, was, policy, today)
  }
}

// What the installments after this one add up to.
pub spec fn later(agreement: Agreement, number: Int) -> Int {
  opaque
  terms = agreement.terms
  (terms.installments - 1 - number) * (terms.total / terms.installments)
}

pub spec fn remainder(
  agreement: Agreement,
  number: Int,
  invoices: Invoices,
  policy: Policy,
  today: Int,
) -> Int {
  ids = agreement.terms.invoices
  min(
    max(all_to_come(ids, invoices, policy, today) - later(agreement, number), 0),
    all_to_ask(ids, invoices, policy, today),
  )
}

pub spec fn is_met(
  agreement: Agreement,
  number: Int,
  invoices: Invoices,
  policy: Policy,
  today: Int,
) -> Bool {
  opaque
  remainder(agreement, number, invoices, policy, today) <= policy.tolerated_amount
}

pub spec fn date_of(terms: Terms, number: Int) -> Date? {
  opaque
  if 0 <= number < terms.installments { terms.first_date.plus_months(number) } else { none }
}

pub spec fn is_overdue(terms: Terms, number: Int, policy: Policy, today: Int) -> Bool {
  opaque
  date_of(terms, number) is some(date)
    and rules.would_have_cleared(date.day_number(), policy, today)
}

// A decision has to break it.
pub spec fn is_missed(
  agreement: Agreement,
  invoices: Invoices,
  policy: Policy,
  today: Int,
) -> Bool {
  opaque
  not agreement.is_broken and any number in 0..agreement.terms.installments {
    is_overdue(agreement.terms, number, policy, today)
      and not is_met(agreement, number, invoices, policy, today)
  }
}

// The invoice is in an agreement that isn't broken. That covers one that runs, and one that's paid.
pub spec fn is_agreed(agreements: Agreements, id: Id) -> Bool {
  opaque
  any _, agreement in agreements.by_id {
    not agreement.is_broken and agreement.terms.invoices.has(id)
  }
}

pub spec fn is_running_for(agreements: Agreements, invoices: Invoices, id: Id) -> Bool {
  any _, agreement in agreements.by_id {
    not agreement.is_broken
      and agreement.terms.invoices.has(id)
      and any other in agreement.terms.invoices {
        invoices.get(other) is some(invoice) and not rules.is_settled(invoice)
      }
  }
}

// Rule 10: the invoice's agreement isn't broken, and each overdue installment is met.
pub spec fn is_on_time(
  agreements: Agreements,
  invoices: Invoices,
  id: Id,
  policy: Policy,
  today: Int,
) -> Bool {
  opaque
  any _, agreement in agreements.by_id {
    not agreement.is_broken
      and agreement.terms.invoices.has(id)
      and not is_missed(agreement, invoices, policy, today)
  }
}

// Rule 10: the invoice's agreement isn't broken, and its first installment is met.
pub spec fn has_met_first(
  agreements: Agreements,
  invoices: Invoices,
  id: Id,
  policy: Policy,
  today: Int,
) -> Bool {
  opaque
  any _, agreement in agreements.by_id {
    not agreement.is_broken
      and agreement.terms.invoices.has(id)
      and is_met(agreement, 0, invoices, policy, today)
  }
}

// Rule 12: the invoice's first installment is met, and a later one has been missed.
pub spec fn needs_new_warning(
  agreements: Agreements,
  invoices: Invoices,
  id: Id,
  policy: Policy,
  today: Int,
) -> Bool {
  opaque
  any _, agreement in agreements.by_id {
    is_missed(agreement, invoices, policy, today)
      and agreement.terms.invoices.has(id)
      and is_met(agreement, 0, invoices, policy, today)
  }
}

// The invoice that an instruction collects in the usual way.
pub spec fn collects(instruction: Instruction) -> Id? {
  match instruction {
    :retry_charge(id, _, _) | :restrict(id) => id
    :remind(_, id, _) | :warn(_, id, _, _, _) | :offer(_, id, _) => id
    :request_installment(_, _, _, _, _) | :break_agreement(_) => none
    :call_off_retry(_, _) | :stop_collection(_) | :restore | :cancel => none
  }
}

pub spec fn has_had_notice(agreements: Agreements, id: Id, number: Int) -> Bool {
  agreements.by_id.get(id) is some(agreement) and agreement.requested.has(number)
}

// It's time for this installment's notice, and it hasn't had one.
pub spec fn is_due_for_notice(
  agreement: Agreement,
  number: Int,
  policy: Policy,
  today: Int,
) -> Bool {
  date_of(agreement.terms, number) is some(date)
    and today >= date.day_number() - policy.reminder_gap_days
    and not is_overdue(agreement.terms, number, policy, today)
    and not agreement.requested.has(number)
}

// The shares add up to the amount, and each is for something that its invoice may be asked for.
pub spec fn divides(
  shares: [Share],
  amount: Int,
  ids: [Id],
  invoices: Invoices,
  policy: Policy,
  today: Int,
) -> Bool {
  shares.sum(share => share.amount) == amount and every share in shares {
    ids.has(share.invoice) and 0 < share.amount <= to_ask(invoices, share.invoice, policy, today)
  }
}

// Rule 11: a notice asks for just the remainder of an installment, and goes on the record.
pub spec fn asks_for_remainder(
  instruction: Instruction,
  was: Agreements,
  agreements: Agreements,
  invoices: Invoices,
  policy: Policy,
  today: Int,
) -> Bool {
  :request_installment(_, id, date, amount, shares) = instruction else return true
  was.by_id.get(id) is some(before)
    and agreements.by_id.get(id) is some(after)
    and not after.is_broken
    and after.requested.last() is some(number)
    and is_due_for_notice(before, number, policy, today)
    and date_of(before.terms, number) == date
    and 0 < amount
    and amount == remainder(before, number, invoices, policy, today)
    and divides(shares, amount, before.terms.invoices, invoices, policy, today)
}

// Rule 11: it's just the remainder of the installment that falls on that date. Nothing is due if
// there's no such installment, or its agreement is broken.
pub spec fn is_amount_due(
  due: AmountDue,
  agreements: Agreements,
  id: Id,
  date: Date,
  invoices: Invoices,
  policy: Policy,
  today: Int,
) -> Bool {
  is_nothing = due.remainder == 0 and due.shares.is_empty()
  agreement = agreements.by_id.get(id) else return is_nothing
  has_date = any number: Int { date_of(agreement.terms, number) == date }
  if agreement.is_broken or not has_date { return is_nothing }

  divides(due.shares, due.remainder, agreement.terms.invoices, invoices, policy, today)
    and every number: Int {
      if date_of(agreement.terms, number) == date {
        due.remainder == remainder(agreement, number, invoices, policy, today)
      }
    }
}

pub spec fn terms_of(agreements: Agreements, id: Id) -> Terms? {
  (try agreements.by_id.get(id)).terms
}

pub spec fn is_broken(agreements: Agreements, id: Id) -> Bool {
  agreements.by_id.get(id) is some(agreement) and agreement.is_broken
}

pub spec fn must_break(
  agreements: Agreements,
  invoices: Invoices,
  id: Id,
  policy: Policy,
  today: Int,
) -> Bool {
  agreements.by_id.get(id) is some(agreement) and is_missed(agreement, invoices, policy, today)
}

pub spec fn differ_only_in_breaks(was: Agreements, agreements: Agreements) -> Bool {
  every id: Id {
    terms_of(agreements, id) == terms_of(was, id)
      and agreements.by_id.get(id)?.requested == was.by_id.get(id)?.requested
  }
}

// No agreement comes or goes, and each keeps its terms and the notices that it has had.
pub spec fn keeps_terms(was: Agreements, agreements: Agreements) -> Bool {
  (every id: Id { terms_of(agreements, id) == terms_of(was, id) }) and every id: Id, number: Int {
    if has_had_notice(was, id, number) { has_had_notice(agreements, id, number) }
  }
}

// An accepted agreement goes on the record as it was reported, and the others are kept.
pub spec fn records_agreement(
  id: Id,
  terms: Terms,
  was: Agreements,
  agreements: Agreements,
) -> Bool {
  if was.by_id.has(id) { return identical(agreements, was) }
  agreements.by_id.get(id) is some(added)
    and added.terms == terms
    and added.requested.is_empty()
    and not added.is_broken
    and every other: Id {
      other == id or agreements.by_id.get(other) == was.by_id.get(other)
    }
}

pub spec fn has_allowed_schedule(terms: Terms, policy: Policy, today: Int) -> Bool {
  2 <= terms.installments <= policy.max_installments
    and terms.first_date.year * 12 + terms.first_date.month + terms.installments - 1
      <= 9999 * 12 + 12
    and terms.total / terms.installments >= policy.min_installment
    and today <= terms.first_date.day_number() <= today + policy.max_promise_days
}

pub spec fn owed(invoices: Invoices, id: Id) -> Int {
  if invoices.get(id) is some(invoice) { max(rules.debt(invoice.balance), 0) } else { 0 }
}

pub spec fn billed(invoices: Invoices, id: Id) -> Int { record.total_of(invoices, id) else 0 }

pub spec fn has_no_repeat(ids: [Id]) -> Bool {
  every i in 0..ids.size {
    every j in 0..i { ids[i] != ids[j] }
  }
}

pub spec fn accepts(
  id: Id,
  terms: Terms,
  was: Agreements,
  invoices: Invoices,
  policy: Policy,
  today: Int,
) -> Bool {
  opaque
  if terms_of(was, id) is some(known) { return known == terms }
  ids = terms.invoices
  has_allowed_schedule(terms, policy, today)
    and ids.size > 0
    and has_no_repeat(ids)
    and (every name in ids { record.total_of(invoices, name) is not none })
    and (every _, earlier in was.by_id {
      every name in earlier.terms.invoices { not ids.has(name) }
    })
    and ids.sum(name => owed(invoices, name)) <= terms.total
    and terms.total <= ids.sum(name => billed(invoices, name))
}

// Rule 11: the installments add up to the total. They're equal, but for the first.
pub spec fn is_schedule(
  schedule: [Installment],
  agreement: Agreement,
  invoices: Invoices,
  policy: Policy,
  today: Int,
) -> Bool {
  terms = agreement.terms
  schedule.size == terms.installments
    and schedule.sum(installment => installment.amount) == terms.total
    and every number, installment in schedule {
      date_of(terms, number) == installment.date
        and (number == 0 or installment.amount == terms.total / terms.installments)
        and installment.remainder == remainder(agreement, number, invoices, policy, today)
    }
}
