// What's owed on one invoice, worked out from reports that may be late, repeated or out of order.

import json { Json }
import ./calendar { Day }
import ./policy { Policy }
import ./retries { FailureReason }
import ./rules

// The service's own name for an invoice, a payment, a dispute or a plan.
pub type Id = Text where not it.is_empty(), "can't be empty"

// Up to a billion reais, so that totals stay far from overflowing.
pub type Centavos = Int where 0 <= it <= 100_000_000_000

// A report gave a different amount from an earlier report about the same thing.
pub data ConflictingAmount { recorded: Centavos, reported: Centavos }

pub ConflictingAmount is Shown {
  fn text(self) -> Text {
    "{@reported} centavos conflicts with the {@recorded} reported before"
  }
}

pub type Payment =
  // A retry that the library has asked for, and heard nothing about. The name is saved, and the
  // rest of the code calls this an unanswered retry.
  | requested(amount: Centavos, since: Day)
  | clearing(amount: Centavos, since: Day)
  | confirmed(Centavos)
  // Only a confirmation changes this.
  | failed
  // It has only ever been reported as not paid, so it can still be paid, as an overdue boleto can.
  | unpaid
  // It was unpaid, and is now clearing.
  | clearing_late(amount: Centavos, since: Day)
  // A retry that never reached the bank. If the bank reports on it after all, that counts.
  | dropped

fn Payment.received(self) -> Centavos {
  if self is :confirmed(amount) { amount } else { 0 }
}

// Returns the day on which the payment started, if its outcome isn't known yet.
pub fn Payment.unresolved_since(self) -> Day? {
  match self {
    :requested(_, since) | :clearing(_, since) | :clearing_late(_, since) => since
    :confirmed(_) | :failed | :unpaid | :dropped => none
  }
}

pub type Dispute = open(amount: Centavos) | closed(credited: Centavos)

fn Dispute.contested(self) -> Centavos {
  if self is :open(amount) { amount } else { 0 }
}

fn Dispute.credited(self) -> Centavos {
  if self is :closed(credited) { credited } else { 0 }
}

pub type Balance {
  // None until a charge is reported to have failed, which may be after its payment is reported.
  pub readonly total: Centavos?,
  pub readonly payments: Map<Text, Payment>,
  pub readonly disputes: Map<Text, Dispute>,
}

pub Balance is Json

pub fn Balance.new() -> Balance { Balance { total: none, payments: Map(), disputes: Map() } }

// What's neither paid nor credited, whether or not it's disputed.
pub fn Balance.owed(self) -> Centavos {
  claim result == max(rules.debt(self), 0)

  total = @total else return 0
  received = @payments.values().sum(payment => payment.received())
  credited = @disputes.values().sum(dispute => dispute.credited())
  max(total - received - credited, 0)
}

// The part of what's owed that no open dispute covers. Only this is ever collected.
pub fn Balance.undisputed(self) -> Centavos {
  claim result == max(rules.undisputed_debt(self), 0)

  max(@owed() - @disputes.values().sum(dispute => dispute.contested()), 0)
}

pub fn Balance.is_settled(self) -> Bool { @total is not none and @owed() == 0 }

pub fn Balance.has_pending_payment(self) -> Bool {
  @payments.any((_, payment) => payment is :clearing(_, _) | :clearing_late(_, _))
}

pub fn Balance.has_unresolved_payment(self) -> Bool {
  @payments.any((_, payment) => payment.unresolved_since() is not none)
}

// Records a retry for all that's undisputed, under an id that no other payment has.
pub fn Balance.add_retry(edit self, invoice: Str, today: Day) -> Id {
  claim rules.debt(self) == rules.debt(old self)
  claim rules.undisputed_debt(self) == rules.undisputed_debt(old self)
  claim every policy: Policy, day: Int {
    rules.on_its_way(self, policy, day) == rules.on_its_way(old self, policy, day)
  }

  claim not (old @payments).has(result)
  claim @payments.get(result) is some(:requested(amount, since))
    and amount == max(rules.undisputed_debt(old self), 0)
    and since == today
  claim every other: Text {
    other == result or @payments.get(other) == (old @payments).get(other)
  }

  var number = 1
  loop {
    id = "{invoice}/retry-{number}"
    if not @payments.has(id) {
      @payments[id] = :requested(@undisputed(), today)
      return id
    }

    number += 1
  }
}

// Returns false, and changes nothing, unless it's a retry that's unanswered.
pub fn Balance.drop_payment(edit self, id: Str) -> Bool {
  if @payments.get(id) is not some(:requested(_, _)) { return false }
  @payments[id] = :dropped
  true
}

fn check_same(recorded: Centavos, reported: Centavos) {
  if recorded != reported { fail ConflictingAmount { recorded, reported } }
}

// Returns false if the payment's fate was already known.
pub fn Balance.fail_payment(edit self, id: Str, total: Centavos, reason: FailureReason) -> Bool {
  if @total is some(recorded) { check_same(recorded, total) }
  @total = total

  match @payments.get(id) {
    none | some(:requested(_, _) | :dropped) if reason is :not_paid => @payments[id] = :unpaid
    // This can't be told from a repeat, which mustn't end the wait for a late payment.
    some(:unpaid | :clearing_late(_, _)) if reason is :not_paid => return false
    some(:confirmed(_) | :failed) => return false
    some(:unpaid) => {
      @payments[id] = :failed
      return false
    }
    none | some(:requested(_, _) | :dropped | :clearing(_, _) | :clearing_late(_, _)) =>
      @payments[id] = :failed
  }

  true
}

// A repeat doesn't restart the wait, and doesn't undo an outcome that overtook it.
pub fn Balance.start_payment(edit self, id: Str, amount: Centavos, today: Day) {
  claim fails
    == ((old @payments).get(id) is some(:clearing(known, _) | :clearing_late(known, _))
      and known != amount)
  claim rules.undisputed_debt(self) == rules.undisputed_debt(old self)

  match @payments.get(id) {
    none | some(:requested(_, _) | :dropped) => @payments[id] = :clearing(amount, today)
    some(:unpaid) => @payments[id] = :clearing_late(amount, today)
    some(:clearing(recorded, _) | :clearing_late(recorded, _)) => check_same(recorded, amount)
    some(:confirmed(_) | :failed) => {}
  }
}

// Money that has arrived counts, even if the payment was reported to have failed.
pub fn Balance.confirm_payment(edit self, id: Str, amount: Centavos) {
  claim fails == ((old @payments).get(id) is some(:confirmed(known)) and known != amount)
  claim rules.undisputed_debt(self) <= rules.undisputed_debt(old self)

  if @payments.get(id) is some(:confirmed(recorded)) { check_same(recorded, amount) }
  @payments[id] = :confirmed(amount)
}

pub fn Balance.open_dispute(edit self, id: Str, amount: Centavos) {
  claim fails == ((old @disputes).get(id) is some(:open(known)) and known != amount)
  claim rules.undisputed_debt(self) <= rules.undisputed_debt(old self)

  match @disputes.get(id) {
    none => @disputes[id] = :open(amount)
    some(:open(recorded)) => check_same(recorded, amount)
    some(:closed(_)) => {}
  }
}

pub fn Balance.close_dispute(edit self, id: Str, credited: Centavos) {
  claim fails == ((old @disputes).get(id) is some(:closed(known)) and known != credited)

  if @disputes.get(id) is some(:closed(recorded)) { check_same(recorded, credited) }
  @disputes[id] = :closed(credited)
}
