// The rules in NOTES.md, as terms for claims. They call none of the code that they judge.

import time
import ./balance { Balance, Id }
import ./calendar { Calendar, Day, LocalTime, Zone }
import ./invoice { Invoice }
import ./messages { Instruction }
import ./policy { Policy }
import ./warning { Warning }

const hour = 3_600_000_000
const day = 24 * hour

pub spec fn day_of(instant: Moment, zone: Zone) -> Int {
  (instant.micros() - zone.hours_behind_utc * hour).floor_div(day)
}

// Day 4 was Monday 5 January 1970.
pub spec fn banks_open(calendar: Calendar, on: Int) -> Bool {
  (on - 4).floor_mod(7) < 5 and every holiday in calendar.holidays { time.epoch_day(holiday) != on }
}

// How many banking days there are, from the start of one day to the start of another.
pub spec fn banking_days(calendar: Calendar, from: Int, to: Int) -> Int {
  decreases to - from
  claim 0 <= result <= max(to - from, 0)

  if to <= from { return 0 }
  banking_days(calendar, from, to - 1) + if banks_open(calendar, to - 1) { 1 } else { 0 }
}

pub proof fn banking_days_add_up(calendar: Calendar, from: Int, middle: Int, to: Int) {
  claim if from <= middle <= to {
    banking_days(calendar, from, to)
      == banking_days(calendar, from, middle) + banking_days(calendar, middle, to)
  }
}

// The banks have the banking day on which they get a payment, and `wait` more.
pub spec fn may_be_clearing(calendar: Calendar, paid: Int, wait: Int, today: Int) -> Bool {
  claim if wait >= 0 and today <= paid + wait { result }

  banking_days(calendar, paid, today) <= wait
}

// What's left of an invoice after its payments, its credits and its open disputes.
pub spec fn undisputed_debt(balance: Balance) -> Int {
  opaque
  debt(balance)
    - balance.disputes.values().sum(each => if each is :open(amount) { amount } else { 0 })
}

pub spec fn debt(balance: Balance) -> Int {
  opaque
  paid = balance.payments.values().sum(each => if each is :confirmed(amount) { amount } else { 0 })
  credited = balance.disputes.values().sum(each => if each is :closed(amount) { amount } else { 0 })
  (balance.total else 0) - paid - credited
}

// The payments that have been clearing for no longer than the policy allows.
pub spec fn on_its_way(balance: Balance, policy: Policy, today: Int) -> Int {
  balance.payments.values().sum(each => match each {
    :clearing(amount, since) | :clearing_late(amount, since) => {
      if is_in_wait(since, policy, today) { amount } else { 0 }
    }
    :requested(_, _) | :confirmed(_) | :failed | :unpaid | :dropped => 0
  })
}

// What's left of the debt that a warning was about.
spec fn warned_debt(balance: Balance, warning: Warning) -> Int {
  undisputed_debt(balance) - warning.excluded
}

// A payment that was made by the end of `deadline` would have been seen by now.
pub spec fn would_have_cleared(deadline: Int, policy: Policy, today: Int) -> Bool {
  deadline < today and not may_be_clearing(policy.calendar, deadline, policy.clearing_days, today)
}

// The grace of every delivered warning has passed, and so has the time for a payment to clear.
spec fn has_had_grace(invoice: Invoice, policy: Policy, now: LocalTime) -> Bool {
  every warning in invoice.warnings {
    if warning.delivered is some(at) {
      grace = max(warning.grace_days, policy.grace_days)
      now.instant.micros() - at.micros() >= grace * day
        and would_have_cleared(day_of(at, now.zone) + grace, policy, day_of(now.instant, now.zone))
    }
  }
}

// Rules 1, 2 and 3.
pub spec fn justifies_restriction(invoice: Invoice, policy: Policy, now: LocalTime) -> Bool {
  today = day_of(now.instant, now.zone)
  clearing = on_its_way(invoice.balance, policy, today)
  has_ignored_warning = any warning in invoice.warnings {
    warning.delivered is not none
      and warned_debt(invoice.balance, warning) - clearing > policy.tolerated_amount
  }

  has_ignored_warning
    and has_had_grace(invoice, policy, now)
    and are_broken(invoice.promises.days, policy, today)
}

// A restriction or a retry starts only when the customer can do something about it.
pub spec fn is_business_time(policy: Policy, now: LocalTime) -> Bool {
  is_in_hours(policy, now) and banks_open(policy.calendar, day_of(now.instant, now.zone))
}

pub spec fn is_in_hours(policy: Policy, now: LocalTime) -> Bool {
  since_midnight = (now.instant.micros() - now.zone.hours_behind_utc * hour).floor_mod(day)
  policy.opening_hour * hour <= since_midnight < policy.closing_hour * hour
}

pub spec fn is_in_wait(since: Int, policy: Policy, today: Int) -> Bool {
  may_be_clearing(policy.calendar, since, policy.pending_days, today)
}

pub spec fn is_clearing(
  balance: Balance,
  payment: Text,
  amount: Int,
  policy: Policy,
  today: Int,
) -> Bool {
  balance.payments.get(payment)
      is some(:clearing(recorded, since) | :clearing_late(recorded, since))
    and recorded == amount
    and is_in_wait(since, policy, today)
}

pub spec fn are_broken(promises: [Day], policy: Policy, today: Int) -> Bool {
  every promised in promises { would_have_cleared(promised, policy, today) }
}

// It's within one wait of the first banking day after a promise would have cleared.
pub spec fn is_in_wait_after(promises: [Day], policy: Policy, today: Int) -> Bool {
  wait = policy.clearing_days + 1 + policy.pending_days
  any promised in promises { may_be_clearing(policy.calendar, promised, wait, today) }
}

// A retry has fallen due, after any promise, and no more than one wait ago.
pub spec fn is_newly_due(earliest: Int, promises: [Day], policy: Policy, today: Int) -> Bool {
  earliest <= today
    and are_broken(promises, policy, today)
    and (is_in_wait(earliest, policy, today) or is_in_wait_after(promises, policy, today))
}

// A retry holds off a new restriction while it's unanswered, or due. Neither outlasts its own wait,
// and one that's due doesn't outlast that of a payment that holds it up. The earliest day for a
// retry is taken as given.
pub spec fn waits_on_retry(invoice: Invoice, earliest: Day?, policy: Policy, today: Int) -> Bool {
  balance = invoice.balance
  is_due = earliest is some(first)
    and is_newly_due(first, invoice.promises.days, policy, today)
    and banks_open(policy.calendar, today)
    and undisputed_debt(balance) > 0

  is_unanswered = any _, payment in balance.payments {
    payment is :requested(_, since) and is_in_wait(since, policy, today)
  }

  is_unanswered
    or (is_due and every _, payment in balance.payments {
      if payment is :requested(_, since) | :clearing(_, since) | :clearing_late(_, since) {
        is_in_wait(since, policy, today)
      }
    })
}

// Rule 2: no warning comes to cover more than it did.
pub spec fn widens_no_warning(was: Invoice, invoice: Invoice) -> Bool {
  invoice.warnings.size == was.warnings.size and every at in 0..was.warnings.size {
    warned_debt(invoice.balance, invoice.warnings[at])
      <= max(warned_debt(was.balance, was.warnings[at]), 0)
  }
}

pub spec fn has_warned_of_nothing(invoice: Invoice) -> Bool {
  every warning in invoice.warnings { warned_debt(invoice.balance, warning) <= 0 }
}

spec fn may_ask(invoice: Invoice, amount: Int) -> Bool {
  0 < amount <= undisputed_debt(invoice.balance)
}

spec fn may_charge(invoice: Invoice, amount: Int) -> Bool {
  may_ask(invoice, amount)
    and invoice.retries.has_failed_charge
    and not invoice.retries.are_ended()
    and every _, payment in invoice.balance.payments {
      payment is :confirmed(_) | :failed | :unpaid | :dropped
    }
}

pub spec fn is_settled(invoice: Invoice) -> Bool {
  invoice.balance.total is not none and debt(invoice.balance) <= 0
}

// Rules 7 and 9: a retry for this amount mustn't be carried out now.
pub spec fn would_charge_wrongly(invoice: Invoice, amount: Int) -> Bool {
  amount > max(undisputed_debt(invoice.balance), 0)
    or invoice.retries.are_ended()
    or any _, other in invoice.balance.payments { other is :clearing(_, _) | :clearing_late(_, _) }
}

// Rule 7: the invoice isn't charged until every date that was promised for it has run out.
pub spec fn is_promised(invoice: Invoice, policy: Policy, today: Int) -> Bool {
  not are_broken(invoice.promises.days, policy, today)
}

// An agreement or a promise that holds the invoice calls it off too. A settled invoice has its stop
// instead.
pub spec fn needs_call_off(
  invoice: Invoice,
  payment: Id,
  is_agreed: Bool,
  policy: Policy,
  today: Int,
) -> Bool {
  invoice.balance.payments.get(payment) is some(:requested(amount, _))
    and (is_agreed or is_promised(invoice, policy, today) or would_charge_wrongly(invoice, amount))
    and not is_settled(invoice)
    and not invoice.called_off.has(payment)
}

// Rules 4, 7 and 14: each step of collection is for money that's still owed, and not disputed.
pub spec fn fits_the_debt(instruction: Instruction, invoices: Map<Id, Invoice>) -> Bool {
  match instruction {
    :retry_charge(id, _, amount) =>
      invoices.get(id) is some(invoice) and may_charge(invoice, amount)
    :remind(_, id, amount) | :warn(_, id, amount, _, _) =>
      invoices.get(id) is some(invoice) and may_ask(invoice, amount)
    :offer(_, id, _) | :restrict(id) => invoices.get(id) is some(invoice) and may_ask(invoice, 1)
    :stop_collection(id) => invoices.get(id) is some(invoice) and is_settled(invoice)
    :request_installment(_, _, _, _, shares) => every share in shares {
      invoices.get(share.invoice) is some(invoice) and may_ask(invoice, share.amount)
    }
    :call_off_retry(_, _) | :break_agreement(_) | :restore | :cancel => true
  }
}

// Something is always left to ask for.
pub spec fn tells_what_is_clearing(
  instruction: Instruction,
  invoices: Map<Id, Invoice>,
  policy: Policy,
  today: Int,
) -> Bool {
  :warn(_, id, amount, _, clearing) = instruction else return true
  invoices.get(id) is some(invoice)
    and clearing == on_its_way(invoice.balance, policy, today)
    and clearing < amount
}

pub spec fn is_contact(instruction: Instruction) -> Bool {
  match instruction {
    :remind(_, _, _) | :warn(_, _, _, _, _) | :offer(_, _, _) => true
    :request_installment(_, _, _, _, _) => true
    :retry_charge(_, _, _) | :call_off_retry(_, _) | :stop_collection(_) => false
    :break_agreement(_) | :restrict(_) | :restore | :cancel => false
  }
}

pub spec fn notice_of(instruction: Instruction) -> Int? {
  match instruction {
    :remind(notice, _, _) | :warn(notice, _, _, _, _) | :offer(notice, _, _) => notice
    :request_installment(notice, _, _, _, _) => notice
    :retry_charge(_, _, _) | :call_off_retry(_, _) | :stop_collection(_) => none
    :break_agreement(_) | :restrict(_) | :restore | :cancel => none
  }
}

// Rule 7, for the retries of a single decision.
pub spec fn charges_once(instructions: [Instruction]) -> Bool {
  every i in 0..instructions.size {
    every j in 0..i {
      if instructions[i] is :retry_charge(a, _, _) and instructions[j] is :retry_charge(b, _, _) {
        a != b
      }
    }
  }
}
