// The collection of one invoice: what has been done about it, and what's due next.

import json { Json }
import ./balance { Balance, Centavos }
import ./calendar { Day }
import ./policy { Policy }

pub type Invoice {
  pub readonly balance: Balance,
  reminders: Size,
  last_notice: Day?,
  // Whether the service has been told to stop collecting.
  pub readonly is_closed: Bool,
}

pub Invoice is Json

pub fn Invoice.new() -> Invoice {
  Invoice { balance: Balance.new(), reminders: 0, last_notice: none, is_closed: false }
}

pub fn Invoice.fail_charge(edit self, payment: Str, total: Centavos) {
  _ = @balance.fail_payment(payment, total)
}

pub fn Invoice.change_balance<E>(edit self, change: fn(edit Balance) fails E) {
  change(edit @balance)
}

// Closes the invoice if it's settled. Returns true only the first time.
pub fn Invoice.close_if_settled(edit self) -> Bool {
  if @is_closed or @balance.total is none or @balance.owed() > 0 { return false }
  @is_closed = true
  true
}

// What the customer may be asked for.
pub fn Invoice.amount_to_ask(self) -> Centavos { @balance.undisputed() }

pub fn Invoice.needs_reminder(self, policy: Policy, today: Day) -> Bool {
  if @last_notice is some(sent) and today - sent < policy.reminder_gap_days { return false }
  @reminders < policy.max_reminders and @amount_to_ask() > 0
}

pub fn Invoice.record_reminder(edit self, today: Day) {
  @reminders += 1
  @last_notice = today
}
