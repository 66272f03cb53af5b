// When to try a failed charge again.

import json { Json }
import ./balance { Id }
import ./calendar { Day }
import ./paydays { next_payday }
import ./policy { Customer, Policy }

pub type FailureReason =
  // Retried on the next payday.
  | insufficient_funds
  // The bank or the network was down. Retried on the next banking day.
  | technical
  // The bank gave no reason. Retried after the policy's gap.
  | declined
  // The card has expired or been stolen, or the account is closed. Not retried until there's a new
  // card.
  | invalid_method
  // The customer has withdrawn permission to charge. Never retried.
  | authorization_revoked
  // The customer's own boleto or Pix didn't arrive, so there's no charge to retry.
  | not_paid

// Whether it's news about the means of payment, and not about one charge.
pub fn FailureReason.ends_retries(self) -> Bool { self is :invalid_method | :authorization_revoked }

// The report of an invalid method or a revocation, which ends retries.
pub data Ending { invoice: Id, payment: Text, reason: FailureReason }

type State =
  | idle
  | due(failed_on: Day, reason: FailureReason)
  // A retry was dropped on this day, or the customer gave a new card.
  | due_again(day: Day)
  // The retries have ended. The name is saved.
  | barred

pub type Retries {
  // Since the latest new card.
  pub readonly made: Size,
  state: State,
  // Whether they've ended for good, and not just until there's a new card.
  pub readonly is_revoked: Bool = false,
  // Whether there's a charge to retry, and not just a payment that didn't arrive.
  pub readonly has_failed_charge: Bool = false,
}

pub Retries is Json

pub fn Retries.new() -> Retries { Retries { made: 0, state: :idle } }

// For claims, which mustn't share `have_ended` with the code that they judge.
pub spec fn Retries.are_ended(self) -> Bool { @state is :barred }

// What an ending leaves of one invoice's retries.
pub spec fn Retries.is_end_of(self, was: Retries, ending: Ending, invoice: Id) -> Bool {
  @state is :barred
    and @is_revoked == (was.is_revoked or ending.reason is not :invalid_method)
    and @has_failed_charge == (was.has_failed_charge or invoice == ending.invoice)
}

// What a new card makes of them.
pub spec fn Retries.is_restart_of(self, was: Retries, today: Day) -> Bool {
  renewed = if was.has_failed_charge { State.due_again(today) } else { State.idle }
  self == Retries { ..was, made: 0, state: if was.is_revoked { was.state } else { renewed } }
}

pub fn Retries.have_ended(self) -> Bool { @state is :barred }

pub fn Retries.is_due(self) -> Bool { @state is :due(_, _) | :due_again(_) }

pub fn Retries.end(edit self) { @state = :barred }

pub fn Retries.revoke(edit self) {
  @end()
  @is_revoked = true
}

pub fn Retries.note_failed_charge(edit self) { @has_failed_charge = true }

// The customer has given a new card, which is no new permission to charge.
pub fn Retries.restart(edit self, today: Day) {
  @made = 0
  if @is_revoked { return }
  @state = if @has_failed_charge { :due_again(today) } else { :idle }
}

pub fn Retries.record_failure(edit self, reason: FailureReason, today: Day) {
  // A milder failure that's reported afterward may have happened before.
  if @state is :barred { return }

  match reason {
    :insufficient_funds | :technical | :declined => @state = :due(today, reason)
    // The account ends the retries, since only it can tell a repeat.
    :invalid_method | :authorization_revoked | :not_paid => {}
  }
}

pub fn Retries.record_retry(edit self) {
  @made += 1
  @state = :idle
}

// A failure that was reported while the retry was queued keeps the date that it set.
pub fn Retries.record_drop(edit self, today: Day) {
  // Only the latest retry can be unanswered, so if none is counted, it came before a new card.
  if @made > 0 { @made -= 1 }
  if @state is :idle | :due_again(_) { @state = :due_again(today) }
}

// Returns the earliest day for the next retry, which may not be a banking day.
pub fn Retries.earliest_day(self, policy: Policy, customer: Customer) -> Day? {
  claim if @are_ended() or not @has_failed_charge { result is none }

  if not @has_failed_charge or @made >= policy.max_retries { return none }
  if @state is :due_again(day) { return day }
  :due(failed_on, reason) = @state else return none
  if reason is :technical { return failed_on + 1 }

  if reason is :insufficient_funds {
    last = failed_on + policy.max_payday_wait_days
    if next_payday(customer.paydays, policy.calendar, failed_on + 1, last) is some(day) {
      return day
    }
  }

  failed_on + policy.retry_gap_days
}
