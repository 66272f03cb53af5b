// The collection of one invoice: what has been done about it, and what's due next.

import json { Json }
import ./balance { Balance, Centavos, Id }
import ./calendar { Day, Instant, LocalTime }
import ./contacts { NoticeId }
import ./policy { Customer, Policy }
import ./promises { Promises }
import ./record
import ./retries { FailureReason, Retries }
import ./rules
import ./warning { Warning }

// Why an invoice is no ground for restricting the line.
pub type Protection =
  | nothing_owed
  | disputed
  | small_amount
  | payment_clearing
  | promised
  | not_warned
  | in_grace
  // It's in an agreement whose first installment is met, and has no other protection.
  | in_agreement

pub type Invoice {
  pub readonly balance: Balance,
  pub readonly overdue_since: Day?,
  // Whether a payment has failed in a way that a cheaper plan might help with.
  pub readonly shows_hardship: Bool,
  pub readonly warnings: List<Warning>,
  pub promises: Promises,
  pub retries: Retries,
  // The retries that the service has been told to drop if it still can.
  pub readonly called_off: List<Id> = [],
  reminders: Size,
  last_notice: Day?,
  // Whether the service has been told to stop collecting.
  pub readonly is_closed: Bool,
}

pub Invoice is Json

pub type Invoices = Map<Id, Invoice>

pub fn Invoice.new() -> Invoice {
  Invoice {
    balance: Balance.new(),
    overdue_since: none,
    shows_hardship: false,
    warnings: [],
    promises: Promises.new(),
    retries: Retries.new(),
    reminders: 0,
    last_notice: none,
    is_closed: false,
  }
}

pub spec fn Invoice.differs_only_in_retries(self, was: Invoice) -> Bool {
  identical(self, Invoice { ..was, retries: @retries })
}

pub spec fn Invoice.differs_only_in_warnings(self, was: Invoice) -> Bool {
  identical(self, Invoice { ..was, warnings: @warnings })
}

pub fn Invoice.fail_charge(
  edit self,
  payment: Str,
  total: Centavos,
  reason: FailureReason,
  today: Day,
) {
  is_stale = @balance.payments.get(payment) is some(:confirmed(_) | :failed)
  is_new_outcome = @balance.fail_payment(payment, total, reason)
  if is_new_outcome { @retries.record_failure(reason, today) }
  if not is_stale and reason is not :not_paid { @retries.note_failed_charge() }
  if @overdue_since is none { @overdue_since = today }
  if reason is :insufficient_funds | :not_paid { @shows_hardship = true }
}

pub inline fn Invoice.change_balance<E>(edit self, change: fn(edit Balance) fails E) {
  change(edit @balance)
}

// What comes out of the dispute is excluded from the warnings that were sent before. If its opening
// hasn't been reported, that may be all of the debt.
pub inline fn Invoice.close_dispute(edit self, dispute: Str, credited: Centavos) {
  before = if @balance.disputes.has(dispute) { @balance.undisputed() } else { 0 }
  @balance.close_dispute(dispute, credited)
  released = max(@balance.undisputed() - before, 0)
  for edit warning in @warnings { warning.excluded += released }
}

// Closes the invoice if it's settled. Returns true only the first time.
pub fn Invoice.close_if_settled(edit self) -> Bool {
  if @is_closed or not @balance.is_settled() { return false }
  @is_closed = true
  true
}

// What the customer may be asked for. A payment that's clearing is taken on trust for a while.
pub fn Invoice.amount_to_ask(self, policy: Policy, today: Day) -> Centavos {
  claim result
    == max(rules.undisputed_debt(@balance) - rules.on_its_way(@balance, policy, today), 0)

  max(@balance.undisputed() - @trusted(policy, today), 0)
}

// The same, with what's disputed.
pub fn Invoice.amount_to_come(self, policy: Policy, today: Day) -> Centavos {
  claim result == max(rules.debt(@balance) - rules.on_its_way(@balance, policy, today), 0)

  max(@balance.owed() - @trusted(policy, today), 0)
}

fn Invoice.trusted(self, policy: Policy, today: Day) -> Int {
  @balance.payments.values().sum(payment => match payment {
    :clearing(amount, since) | :clearing_late(amount, since) if policy.still_waits(since, today) =>
      amount
    else => 0
  })
}

// Returns the day of the next retry, as things stand. It's `from` at the earliest.
pub fn Invoice.next_retry(self, policy: Policy, customer: Customer, from: Day) -> Day? {
  claim if result is some(day) { not rules.is_promised(self, policy, day) }

  // However late a payment is, it may still arrive, and the customer would then have paid twice.
  if @balance.has_unresolved_payment() { return none }
  policy.calendar.roll_forward(max(try @retry_falls_due(policy, customer), from))
}

// Whether a retry is due today, even if it's held up by payments whose wait hasn't run out. It has
// only one wait of its own, or a chain of small payments could keep it due for ever.
fn Invoice.is_retry_newly_due(self, policy: Policy, customer: Customer, today: Day) -> Bool {
  due = @retry_falls_due(policy, customer) else return false
  has_stalled_payment = @balance.payments.any(
    (_, payment) => payment.unresolved_since() is some(since)
      and not policy.still_waits(since, today)
  )
  due <= today
    and policy.calendar.is_banking_day(today)
    and policy.still_waits(due, today)
    and not has_stalled_payment
}

// Returns the day on which the next retry falls due, which may be past, or not a banking day.
fn Invoice.retry_falls_due(self, policy: Policy, customer: Customer) -> Day? {
  claim every today: Day {
    (result is some(due) and due <= today and rules.is_in_wait(due, policy, today))
      == (rules.undisputed_debt(@balance) > 0
        and @retries.earliest_day(policy, customer) is some(first)
        and rules.is_newly_due(first, @promises.days, policy, today))
  }

  if @balance.undisputed() == 0 { return none }

  day = try @retries.earliest_day(policy, customer)
  if @promises.last_protected_day(policy) is some(last) { max(day, last + 1) } else { day }
}

// Returns the new payment's id.
pub fn Invoice.record_retry(edit self, invoice: Str, today: Day) -> Id {
  claim rules.undisputed_debt(@balance) == rules.undisputed_debt(old @balance)

  @retries.record_retry()
  @balance.add_retry(invoice, today)
}

// Calls off the unanswered retries that would now charge the customer wrongly, and returns their
// ids. Each is returned only once.
pub fn Invoice.call_off_retries(
  edit self,
  is_agreed: Bool,
  policy: Policy,
  today: Day,
) -> List<Id> {
  claim every id: Id {
    result.has(id) == rules.needs_call_off(old self, id, is_agreed, policy, today)
  }

  claim identical(self, Invoice { ..old self, called_off: @called_off })
  claim @called_off == old @called_off + result

  var ids = List<Id>()
  for key, payment in @balance.payments {
    :requested(amount, _) = payment else continue
    id = Id(key)
    must_wait = is_agreed or @promises.is_running(policy, today)
    if @must_call_off(amount, must_wait) and not @called_off.has(id) { ids.push(id) }
  }

  @called_off.extend(ids)
  ids
}

fn Invoice.must_call_off(self, amount: Centavos, must_wait: Bool) -> Bool {
  claim result
    == ((must_wait or rules.would_charge_wrongly(self, amount)) and not rules.is_settled(self))

  if @balance.is_settled() { return false }  // Its stop calls off everything.
  must_wait
    or @balance.has_pending_payment()
    or amount > @balance.undisputed()
    or @retries.have_ended()
}

pub fn Invoice.drop_retry(edit self, payment: Str, today: Day) {
  if @balance.drop_payment(payment) { @retries.record_drop(today) }
}

// A retry may settle the invoice, so nothing new starts until its outcome is known. It doesn't
// restore a line, or each failed retry would switch the line on and off.
fn Invoice.awaits_retry(self, policy: Policy, today: Day) -> Bool {
  @balance.payments.any(
    (_, payment) => payment is :requested(_, since) and policy.still_waits(since, today)
  )
}

fn Invoice.holds_notices(self, policy: Policy, today: Day) -> Bool {
  @promises.is_running(policy, today) or @awaits_retry(policy, today)
}

pub fn Invoice.needs_reminder(self, policy: Policy, today: Day) -> Bool {
  if @holds_notices(policy, today) { return false }
  if @last_notice is some(sent) and today - sent < policy.reminder_gap_days { return false }
  @reminders < policy.max_reminders and @amount_to_ask(policy, today) > 0
}

pub fn Invoice.record_reminder(edit self, today: Day) {
  @reminders += 1
  @last_notice = today
}

fn Invoice.is_overdue_by(self, days: Int, today: Day) -> Bool {
  @overdue_since is some(since) and today - since >= days
}

pub fn Invoice.calls_for_offer(self, policy: Policy, today: Day) -> Bool {
  @shows_hardship
    and @is_overdue_by(policy.offer_after_days, today)
    and @amount_to_ask(policy, today) > policy.tolerated_amount
    and not @holds_notices(policy, today)
}

// A warning is repeated until one is delivered.
pub fn Invoice.needs_warning(self, policy: Policy, now: LocalTime) -> Bool {
  today = now.day()
  if not @is_overdue_by(policy.warn_after_days, today) { return false }
  if @holds_notices(policy, today) { return false }
  if @amount_to_ask(policy, today) <= policy.tolerated_amount { return false }

  not @warnings.any(warning => {
    age = today - LocalTime { instant: warning.sent, zone: now.zone }.day()
    warning.covered(@balance.undisputed()) > policy.tolerated_amount
      and (warning.delivered is not none or age < policy.reminder_gap_days)
  })
}

pub fn Invoice.record_warning(edit self, notice: NoticeId, policy: Policy, now: LocalTime) {
  grace_days = policy.grace_days
  @warnings.push(Warning { notice, sent: now.instant, grace_days, delivered: none, excluded: 0 })
  @last_notice = now.day()
}

// A receipt for one of them then has nothing to mark.
pub fn Invoice.forget_warnings(edit self) { @warnings.clear() }

pub fn Invoice.record_delivery(edit self, notice: NoticeId, now: Instant) {
  claim @differs_only_in_warnings(old self)
  claim record.marks_delivered(notice, now, old @warnings, @warnings)

  for edit warning in @warnings {
    if warning.notice == notice and warning.delivered is none {
      warning.delivered = max(now, warning.sent)  // A slow clock mustn't use up the grace.
    }
  }
}

// Whether a delivered warning covers more of this debt than is tolerated.
fn Invoice.has_warned_of(self, debt: Centavos, policy: Policy) -> Bool {
  @warnings.any(
    warning => warning.delivered is not none and warning.covered(debt) > policy.tolerated_amount
  )
}

// Whether a retry should get its chance before the line is restricted.
pub fn Invoice.waits_on_retry(self, policy: Policy, customer: Customer, today: Day) -> Bool {
  claim result == rules.waits_on_retry(self, @retries.earliest_day(policy, customer), policy, today)

  @awaits_retry(policy, today) or @is_retry_newly_due(policy, customer, today)
}

pub spec fn Invoice.calls_for_restriction(
  self,
  policy: Policy,
  customer: Customer,
  now: LocalTime,
) -> Bool {
  rules.justifies_restriction(self, policy, now)
    and not rules.waits_on_retry(self, @retries.earliest_day(policy, customer), policy, now.day())
}

// Returns none if the line may be restricted over this invoice.
pub fn Invoice.protection(self, policy: Policy, now: LocalTime) -> Protection? {
  claim (result is none) == rules.justifies_restriction(self, policy, now)

  if @balance.owed() == 0 { return :nothing_owed }
  undisputed = @balance.undisputed()
  if undisputed == 0 { return :disputed }
  if undisputed <= policy.tolerated_amount { return :small_amount }
  to_ask = @amount_to_ask(policy, now.day())
  if to_ask <= policy.tolerated_amount { return :payment_clearing }

  // Money that's clearing goes first to what was warned of, as confirmed money does.
  is_warned = @has_warned_of(undisputed, policy)
  if is_warned and not @has_warned_of(to_ask, policy) { return :payment_clearing }

  if @promises.is_running(policy, now.day()) { return :promised }
  if not is_warned { return :not_warned }
  if @warnings.any(warning => warning.is_in_grace(policy, now)) { return :in_grace }
  none
}
