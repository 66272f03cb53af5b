// The rules in NOTES.md, as terms for claims. They call none of the code that they judge.

import ./balance { Balance }
import ./calendar { LocalTime }
import ./invoice { Invoice }
import ./policy { Policy }

const hour = 3_600_000_000
const day = 24 * hour

// What's left of an invoice after its payments, its credits and its open disputes.
pub spec fn undisputed_debt(balance: Balance) -> Int {
  debt(balance)
    - balance.disputes.values().sum(each => if each is :open(amount) { amount } else { 0 })
}

pub spec fn debt(balance: Balance) -> Int {
  paid = balance.payments.values().sum(each => if each is :confirmed(amount) { amount } else { 0 })
  credited = balance.disputes.values().sum(each => if each is :closed(amount) { amount } else { 0 })
  (balance.total else 0) - paid - credited
}

// The payments that have been clearing for no longer than the policy allows.
pub spec fn on_its_way(balance: Balance, policy: Policy, today: Int) -> Int {
  balance.payments.values()
    .sum(each => if each is :clearing(amount, since) and today <= since + policy.pending_days {
      amount
    } else {
      0
    })
}

// A warning has been delivered, and the grace of every delivered one has passed.
spec fn has_had_grace(invoice: Invoice, policy: Policy, now: LocalTime) -> Bool {
  (any warning in invoice.warnings { warning.delivered is not none })
    and every warning in invoice.warnings {
      if warning.delivered is some(at) {
        now.instant.micros() - at.micros() >= max(warning.grace_days, policy.grace_days) * day
      }
    }
}

// Rules 1, 2 and 3.
pub spec fn justifies_restriction(invoice: Invoice, policy: Policy, now: LocalTime) -> Bool {
  today = (now.instant.micros() - now.zone.hours_behind_utc * hour).floor_div(day)
  has_had_grace(invoice, policy, now)
    and undisputed_debt(invoice.balance) - on_its_way(invoice.balance, policy, today)
      > policy.tolerated_amount
    and every promised in invoice.promises.days { promised < today }
}
