// The rules in NOTES.md, as terms for claims. They call none of the code that they judge.

import ./balance { Balance, Id }
import ./calendar { LocalTime }
import ./invoice { Invoice }
import ./messages { Event, Instruction }
import ./policy { Policy }
import ./warning { Warning }

const hour = 3_600_000_000
const day = 24 * hour

// What's left of an invoice after its payments, its credits and its open disputes.
pub spec fn undisputed_debt(balance: Balance) -> Int {
  debt(balance)
    - balance.disputes.values().sum(each => if each is :open(amount) { amount } else { 0 })
}

pub spec fn debt(balance: Balance) -> Int {
  paid = balance.payments.values().sum(each => if each is :confirmed(amount) { amount } else { 0 })
  credited = balance.disputes.values().sum(each => if each is :closed(amount) { amount } else { 0 })
  (balance.total else 0) - paid - credited
}

// The payments that have been clearing for no longer than the policy allows.
pub spec fn on_its_way(balance: Balance, policy: Policy, today: Int) -> Int {
  balance.payments.values().sum(each => match each {
    :clearing(amount, since) | :clearing_late(amount, since) => {
      if today <= since + policy.pending_days { amount } else { 0 }
    }
    :requested(_, _) | :confirmed(_) | :failed | :unpaid => 0
  })
}

// What's left of the debt that a warning was about.
spec fn warned_debt(balance: Balance, warning: Warning) -> Int {
  undisputed_debt(balance) - warning.excluded
}

// The grace of every delivered warning has passed.
spec fn has_had_grace(invoice: Invoice, policy: Policy, now: LocalTime) -> Bool {
  every warning in invoice.warnings {
    if warning.delivered is some(at) {
      now.instant.micros() - at.micros() >= max(warning.grace_days, policy.grace_days) * day
    }
  }
}

// Rules 1, 2, 3 and 9.
pub spec fn justifies_restriction(invoice: Invoice, policy: Policy, now: LocalTime) -> Bool {
  today = (now.instant.micros() - now.zone.hours_behind_utc * hour).floor_div(day)
  clearing = on_its_way(invoice.balance, policy, today)
  has_ignored_warning = any warning in invoice.warnings {
    warning.delivered is not none
      and warned_debt(invoice.balance, warning) - clearing > policy.tolerated_amount
  }

  has_ignored_warning
    and has_had_grace(invoice, policy, now)
    and every promised in invoice.promises.days { promised < today }
}

// Rule 9: no warning comes to cover more than it did.
pub spec fn widens_no_warning(was: Invoice, invoice: Invoice) -> Bool {
  invoice.warnings.size == was.warnings.size and every at in 0..was.warnings.size {
    warned_debt(invoice.balance, invoice.warnings[at])
      <= max(warned_debt(was.balance, was.warnings[at]), 0)
  }
}

spec fn may_ask(invoice: Invoice, amount: Int) -> Bool {
  0 < amount <= undisputed_debt(invoice.balance)
}

spec fn may_charge(invoice: Invoice, amount: Int) -> Bool {
  may_ask(invoice, amount) and every _, payment in invoice.balance.payments {
    payment is :confirmed(_) | :failed | :unpaid
  }
}

pub spec fn is_settled(invoice: Invoice) -> Bool {
  invoice.balance.total is not none and debt(invoice.balance) <= 0
}

// Rules 4 and 7: each step of collection is for money that's still owed, and not disputed.
pub spec fn fits_the_debt(instruction: Instruction, invoices: Map<Id, Invoice>) -> Bool {
  match instruction {
    :retry_charge(id, _, amount) =>
      invoices.get(id) is some(invoice) and may_charge(invoice, amount)
    :remind(_, id, amount) | :warn(_, id, amount, _) =>
      invoices.get(id) is some(invoice) and may_ask(invoice, amount)
    :offer(_, id, _) | :restrict(id) => invoices.get(id) is some(invoice) and may_ask(invoice, 1)
    :stop_collection(id) => invoices.get(id) is some(invoice) and is_settled(invoice)
    :restore | :cancel => true
  }
}

pub spec fn is_contact(instruction: Instruction) -> Bool {
  match instruction {
    :remind(_, _, _) | :warn(_, _, _, _) | :offer(_, _, _) => true
    :retry_charge(_, _, _) | :restrict(_) | :restore | :cancel | :stop_collection(_) => false
  }
}

pub spec fn is_recorded(event: Event, invoices: Map<Id, Invoice>) -> Bool {
  match event {
    :payment_confirmed(id, payment, amount) => invoices.get(id) is some(invoice)
      and invoice.balance.payments.get(payment) == :confirmed(amount)
    :payment_pending(id, payment, _) => invoices.get(id) is some(invoice)
      and invoice.balance.payments.get(payment)
        is some(:clearing(_, _) | :clearing_late(_, _) | :confirmed(_) | :failed)
    :payment_promised(id, date) =>
      invoices.get(id) is some(invoice) and invoice.promises.days.has(date.day_number())
    :dispute_opened(id, dispute, amount) => invoices.get(id) is some(invoice)
      and invoice.balance.disputes.get(dispute) is some(state)
      and (state == :open(amount) or state is :closed(_))
    else => true
  }
}

pub spec fn was_delivered(invoices: Map<Id, Invoice>, id: Id, notice: Int, at: Moment) -> Bool {
  invoices.get(id) is some(invoice)
    and any warning in invoice.warnings { warning.notice == notice and warning.delivered == at }
}
