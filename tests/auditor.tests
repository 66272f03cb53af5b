// Checks the rules in NOTES.md from outside. It sees only events and instructions, and uses none of
// the library's logic.

import time { Date }
import /src/agreements { AmountDue, Share, Terms }
import /src/calendar { Zone }
import /src/messages { Event, Instruction, Status }
import /src/retries { FailureReason }
import ./almanac { Almanac }
import ./deal { Deal }

pub data Bill {
  total: Int = 0,
  paid: Map<Text, Int> = Map(),
  // The payments whose failure is final, and those that went unpaid before they were ever pending.
  failed: Set<Text> = Set(),
  unpaid: Set<Text> = Set(),
  // When each retry that wasn't dropped was made, and those that came after the latest new card.
  retried: Map<Text, Moment> = Map(),
  counted: Set<Text> = Set(),
  dropped: Set<Text> = Set(),
  // The amount of each retry, until it's called off.
  standing: Map<Text, Int> = Map(),
  pending: Map<Text, (Int, Moment)> = Map(),
  disputed: Map<Text, Int> = Map(),
  credited: Map<Text, Int> = Map(),
  // Whether it has been sent a warning that still counts.
  is_warned: Bool = false,
  // The disputes that were already over when each warning was sent.
  disputes_closed_before: Map<Int, List<Text>> = Map(),
  promised_days: List<Int> = [],
  // When each warning was delivered, and the days of grace that it stated.
  delivered: Map<Int, (Moment, Int)> = Map(),
  is_stopped: Bool = false,
  overdue_since: Moment? = none,
  // The latest failure that calls for a retry, until that retry is made.
  to_retry: (Moment, FailureReason)? = none,
  // When a retry was dropped or a new card called for one, until the next is made.
  renewed_at: Moment? = none,
  has_failed_charge: Bool = false,
  has_invalid_method: Bool = false,
  is_revoked: Bool = false,
  reminders: Int = 0,
  // Whether it's in an agreement that hasn't been broken.
  is_agreed: Bool = false,
}

fn Bill.has_ended_retries(self) -> Bool { @has_invalid_method or @is_revoked }

fn Bill.owed(self) -> Int { @total - @paid.values().sum() - @credited.values().sum() }

fn Bill.undisputed(self) -> Int {
  @owed() - @disputed.map((id, amount) => if @credited.has(id) { 0 } else { amount }).sum()
}

// A warning isn't about anything that has been in dispute since it was sent.
fn Bill.warned_of(self, notice: Int) -> Int {
  var amount = @owed()
  for id, disputed in @disputed {
    if not @disputes_closed_before[notice].has(id) {
      amount -= max(disputed - (@credited.get(id) else 0), 0)
    }
  }

  amount
}

fn Bill.is_resolved(self, payment: Str) -> Bool {
  @paid.has(payment) or @failed.has(payment) or (@unpaid.has(payment) and not @pending.has(payment))
}

fn Bill.is_unanswered(self, payment: Str) -> Bool {
  @retried.has(payment) and not @pending.has(payment) and not @is_resolved(payment)
}

// The amount of each payment that's clearing, within the policy's wait.
pub fn Bill.clearing(self, almanac: Almanac) -> Map<Text, Int> {
  var amounts = Map<Text, Int>()
  for id, (amount, since) in @pending {
    if not @is_resolved(id) and almanac.is_in_wait(since) { amounts[id] = amount }
  }

  amounts
}

fn Bill.is_promised(self, almanac: Almanac) -> Bool {
  @promised_days.any(day => not almanac.has_run_out(day))
}

fn Bill.is_in_grace(self, almanac: Almanac) -> Bool {
  @delivered.values().any(((at, days)) => {
    not almanac.has_run_out(almanac.day_of(at) + max(days, almanac.policy.grace_days))
  })
}

fn Bill.justifies_restriction(self, almanac: Almanac) -> Bool {
  clearing = @clearing(almanac).values().sum()
  @delivered.any((notice, _) => @warned_of(notice) - clearing > almanac.policy.tolerated_amount)
    and not @is_in_grace(almanac)
    and not @is_promised(almanac)
}

fn Bill.to_ask(self, almanac: Almanac) -> Int { @undisputed() - @clearing(almanac).values().sum() }

fn Bill.has_unknown_fate(self) -> Bool {
  (@pending.keys() + @retried.keys()).any(payment => not @is_resolved(payment))
}

fn Bill.needs_call_off(self, retry: Str, almanac: Almanac) -> Bool {
  amount = @standing.get(retry) else return false
  is_paying = @pending.any((payment, _) => not @is_resolved(payment))
  is_wrong = is_paying or amount > @undisputed() or @has_ended_retries()
  must_wait = @is_agreed or @is_promised(almanac)
  @is_unanswered(retry) and @owed() > 0 and (is_wrong or must_wait)
}

fn Bill.has_retry_to_call_off(self, almanac: Almanac) -> Bool {
  @retried.any((retry, _) => @needs_call_off(retry, almanac))
}

// The day that the latest failure, drop or card has set for a retry.
fn Bill.retry_set_for(self, pay_date: Int?, almanac: Almanac) -> Int? {
  policy = almanac.policy
  (failed_at, reason) = @to_retry else return almanac.day_of(try @renewed_at)
  failed_on = almanac.day_of(failed_at)
  if reason is :technical { return failed_on + 1 }
  if reason is :insufficient_funds and pay_date is some(day_of_month) {
    paydays = almanac.paydays(day_of_month, failed_on + policy.max_payday_wait_days)
    if paydays.first_where(day => day > failed_on) is some(day) { return day }
  }

  failed_on + policy.retry_gap_days
}

// The day on which the next retry fell due, if it has, whether or not a payment holds it up.
fn Bill.retry_due_since(self, pay_date: Int?, almanac: Almanac) -> Int? {
  if @has_ended_retries() or @counted.size >= almanac.policy.max_retries or @undisputed() <= 0 {
    return none
  }

  var day = try @retry_set_for(pay_date, almanac)
  for promised in @promised_days { day = max(day, almanac.runs_out_on(promised)) }
  if day <= almanac.today() { day } else { none }
}

fn Bill.is_due_for_retry(self, pay_date: Int?, almanac: Almanac) -> Bool {
  almanac.is_business_time()
    and not @is_agreed
    and not @has_unknown_fate()
    and @retry_due_since(pay_date, almanac) is not none
}

// Whether a retry goes before a new restriction.
fn Bill.has_retry_first(self, pay_date: Int?, almanac: Almanac) -> Bool {
  unanswered = @retried.filter((retry, _) => @is_unanswered(retry))
  if unanswered.any((_, made) => almanac.is_in_wait(made)) { return true }

  @retry_due_since(pay_date, almanac) is some(day)
    and almanac.is_in_wait_from(day)
    and unanswered.is_empty()
    and @pending.all((payment, (_, since)) => @is_resolved(payment) or almanac.is_in_wait(since))
}

// After a dispute, the library may wait for a new warning where the rules wouldn't make it.
fn Bill.is_due_for_restriction(self, pay_date: Int?, almanac: Almanac) -> Bool {
  almanac.is_business_time()
    and not @is_agreed
    and @credited.is_empty()
    and @justifies_restriction(almanac)
    and not @has_retry_first(pay_date, almanac)
}

// Whether it's overdue enough for a warning, and nothing holds one up.
fn Bill.may_be_warned(self, almanac: Almanac) -> Bool {
  since = @overdue_since else return false
  almanac.today() >= almanac.day_of(since) + almanac.policy.warn_after_days
    and @to_ask(almanac) > almanac.policy.tolerated_amount
    and not @is_promised(almanac)
    and not @is_agreed
}

fn Bill.is_due_for_first_warning(self, almanac: Almanac) -> Bool {
  not @is_warned and @retried.all((payment, _) => @is_resolved(payment)) and @may_be_warned(almanac)
}

pub data Auditor {
  zone: Zone = :brasilia,
  // The day of the month on which the customer is paid, if the service knows of one.
  pay_date: Int? = none,
  bills: Map<Text, Bill> = Map(),
  deals: Map<Text, Deal> = Map(),
  heard: List<Event> = [],
  warnings: Map<Int, (Text, Int)> = Map(),
  contacts: List<Moment> = [],
  is_restricted: Bool = false,
  wants_to_cancel: Bool = false,
  is_canceled: Bool = false,
}

fn Auditor.bill(edit self, id: Str) -> edit Bill { @bills.get_or_insert(id, Bill {}) }

// Notes an event that the library accepted.
pub fn Auditor.note(edit self, event: Event, now: Moment) {
  is_repeat = @heard.has(event)
  @heard.push(event)
  match event {
    :charge_failed(id, payment, total, reason) => {
      edit bill = @bill(id)
      bill.total = total
      if bill.overdue_since is none { bill.overdue_since = now }
      match reason {
        :insufficient_funds | :technical | :declined => if not bill.is_resolved(payment) {
          bill.to_retry = (now, reason)
        }
        :invalid_method | :authorization_revoked | :not_paid => {}
      }

      is_ending = reason is :invalid_method | :authorization_revoked and not is_repeat
      is_stale = bill.paid.has(payment) or bill.failed.has(payment)
      if is_ending or (reason is not :not_paid and not is_stale) { bill.has_failed_charge = true }

      can_be_paid =
        reason is :not_paid and (bill.unpaid.has(payment) or not bill.pending.has(payment))
      if can_be_paid { bill.unpaid.add(payment) } else { bill.failed.add(payment) }
      if not is_ending { return }
      for _, edit known in @bills {
        if reason is :invalid_method {
          known.has_invalid_method = true
        } else {
          known.is_revoked = true
        }
      }
    }
    :card_added(_) => if not is_repeat {
      for _, edit known in @bills {
        known.has_invalid_method = false
        known.counted.clear()
        if known.owed() <= 0 or not known.has_failed_charge { continue }
        known.to_retry = none
        known.renewed_at = now
      }
    }
    :payment_pending(id, payment, amount) => {
      edit bill = @bill(id)
      _ = bill.pending.get_or_insert(payment, (amount, now))
      expect bill.is_resolved(payment) or bill.pending[payment].0 == amount
    }
    :payment_confirmed(id, payment, amount) => @bill(id).paid[payment] = amount
    :retry_dropped(id, payment) => if @bills[id].is_unanswered(payment) {
      edit bill = @bills[id]
      _ = bill.retried.swap_remove(payment)
      _ = bill.counted.swap_remove(payment)
      bill.dropped.add(payment)
      bill.renewed_at = now
    }
    :payment_promised(id, date) => {
      expect is_repeat
        or not @deals.any((_, deal) => deal.terms.invoices.has(id) and @is_running(deal))
      @bill(id).promised_days.push(date.day_number())
    }
    :dispute_opened(id, dispute, amount) => _ = @bill(id).disputed.get_or_insert(dispute, amount)
    :dispute_closed(id, dispute, amount) => @bill(id).credited[dispute] = amount
    :notice_delivered(notice) => if @warnings.get(notice) is some((id, days)) {
      // Whatever the clock says, it can't have arrived before it was sent.
      _ = @bill(id).delivered.get_or_insert(notice, (max(now, @contacts[notice - 1]), days))
    }
    :agreement_made(id, terms) => if not is_repeat {
      @deals[id] = Deal { terms }
      for invoice in terms.invoices { @bills[invoice].is_agreed = true }
    }
    :cancellation_requested => @wants_to_cancel = true
  }
}

pub fn Auditor.check(edit self, instructions: [Instruction], almanac: Almanac) {
  if @wants_to_cancel and not @is_canceled { expect instructions.first() is some(:cancel) }
  @check_breaks(instructions, almanac)
  had_room = @has_room_for_notice(almanac)
  had_ground = @bills.any((_, bill) => bill.is_due_for_restriction(@pay_date, almanac))
  for instruction in instructions { @check_instruction(instruction, almanac) }

  // Nothing that's due is left undone.
  if had_ground and not @is_canceled { expect @is_restricted }
  expect not @bills.any((_, bill) => bill.is_due_for_retry(@pay_date, almanac))
  if had_room and not @is_canceled and not instructions.any(each => each is :warn(_, _, _, _, _)) {
    expect not @bills.any((_, bill) => bill.is_due_for_first_warning(almanac))
  }

  if had_room
      and not instructions.any(
        each => each is :warn(_, _, _, _, _) | :request_installment(_, _, _, _, _)
      ) {
    expect @deals.all((_, deal) => @due_for_notice(deal, almanac) is none)
  }

  if @is_restricted and not @is_canceled {
    expect @bills.any(
      (id, bill) => bill.justifies_restriction(almanac) and not @has_met_first(id, almanac)
    )
  }

  for _, bill in @bills {
    expect not bill.has_retry_to_call_off(almanac)
    expect bill.is_stopped == (bill.total > 0 and bill.owed() <= 0)
  }
}

fn Auditor.has_room_for_notice(self, almanac: Almanac) -> Bool {
  almanac.is_in_hours()
    and @contacts.all(sent => almanac.day_of(sent) != almanac.today())
    and @contacts.count(sent => sent > almanac.now - 168h) < almanac.policy.weekly_contact_cap
}

fn Auditor.check_notice(edit self, notice: Int, id: Str, almanac: Almanac) {
  expect not @bills[id].is_promised(almanac) and not @bills[id].is_agreed
  @check_contact(notice, almanac)
}

fn Auditor.check_contact(edit self, notice: Int, almanac: Almanac) {
  expect almanac.is_in_hours()
  expect @contacts.all(sent => almanac.day_of(sent) != almanac.today())
  @contacts.push(almanac.now)
  expect notice == @contacts.size

  // The clock may have been set back, so this needn't be the last contact of its week.
  for start in @contacts.filter(sent => almanac.now - 168h < sent <= almanac.now) {
    expect @contacts.count(sent => start <= sent < start + 168h)
      <= almanac.policy.weekly_contact_cap
  }
}

fn Auditor.check_instruction(edit self, instruction: Instruction, almanac: Almanac) {
  policy = almanac.policy
  match instruction {
    :retry_charge(id, payment, amount) => {
      expect @bills[id].is_due_for_retry(@pay_date, almanac)
      expect @bills.all((_, bill) => not bill.has_retry_to_call_off(almanac))
      edit bill = @bills[id]
      expect amount == bill.undisputed() and not bill.is_resolved(payment)
      expect not bill.dropped.has(payment)
      bill.to_retry = none
      bill.renewed_at = none
      bill.retried[payment] = almanac.now
      bill.standing[payment] = amount
      bill.counted.add(payment)
      expect bill.counted.size <= policy.max_retries
      expect @heard.any(
        event => event is :charge_failed(about, _, _, reason)
          and about == id
          and reason is not :not_paid
      )
    }
    :call_off_retry(id, payment) => {
      expect @bills[id].needs_call_off(payment, almanac)
      _ = @bills[id].standing.swap_remove(payment)
    }
    :remind(notice, id, amount) => {
      expect 0 < amount and amount == @bills[id].to_ask(almanac)
      @bills[id].reminders += 1
      expect @bills[id].reminders <= policy.max_reminders
      @check_notice(notice, id, almanac)
    }
    :warn(notice, id, amount, days, clearing) => {
      expect amount - clearing == @bills[id].to_ask(almanac)
      expect 0 < amount <= @bills[id].undisputed() and days == policy.grace_days
      expect not @wants_to_cancel and @bills[id].may_be_warned(almanac)
      @warnings[notice] = (id, days)
      @bills[id].is_warned = true
      @bills[id].disputes_closed_before[notice] = @bills[id].credited.keys()
      @check_notice(notice, id, almanac)
    }
    :offer(notice, id, _) => {
      expect not @wants_to_cancel and @bills[id].undisputed() > 0
      @check_notice(notice, id, almanac)
    }
    :request_installment(notice, id, date, remainder, shares) => {
      expect @due_for_notice(@deals[id], almanac) == (date, Int(remainder))
      expect @wants_to_cancel or not @bills.any((_, bill) => bill.is_due_for_first_warning(almanac))
      @check_shares(@deals[id], remainder, shares, almanac)
      @deals[id].noticed.push(date)
      @check_contact(notice, almanac)
    }
    :break_agreement(_) => {}  // `check_breaks` has seen to it.
    :restrict(id) => {
      expect not @is_restricted and not @wants_to_cancel
      expect almanac.is_business_time() and @bills[id].justifies_restriction(almanac)
      expect not @bills[id].has_retry_first(@pay_date, almanac) and not @bills[id].is_agreed
      @is_restricted = true
    }
    :restore => {
      expect @is_restricted and not @wants_to_cancel
      @is_restricted = false
    }
    :cancel => {
      expect @wants_to_cancel and not @is_canceled
      @is_canceled = true
    }
    :stop_collection(id) => {
      expect not @bills[id].is_stopped
      @bills[id].is_stopped = true
    }
  }
}

pub fn Auditor.would_accept(self, id: Str, terms: Terms, almanac: Almanac) -> Bool {
  if @deals.get(id) is some(deal) { return deal.terms == terms }
  bills = @bills.filter_map((name, bill) => if terms.invoices.has(name) and bill.total > 0 {
    bill
  } else {
    none
  })

  Deal { terms }.is_within_policy(almanac)
    and 0 < bills.size
    and bills.size == terms.invoices.size
    and @deals.all((_, deal) => not deal.terms.invoices.any(name => terms.invoices.has(name)))
    and bills.sum(bill => max(bill.owed(), 0)) <= terms.total <= bills.sum(bill => bill.total)
}

fn Auditor.is_running(self, deal: Deal) -> Bool {
  not deal.is_broken and deal.terms.invoices.any(id => @bills[id].owed() > 0)
}

// Each installment's date and remainder. What has been paid fills the installments from the first.
fn Auditor.remainders(self, deal: Deal, almanac: Almanac) -> List<(Date, Int)> {
  var paid = Int(deal.terms.total), to_ask = 0
  for id in deal.terms.invoices {
    bill = @bills[id]
    paid -= max(bill.owed() - bill.clearing(almanac).values().sum(), 0)
    to_ask += max(bill.to_ask(almanac), 0)
  }

  amounts = deal.amounts()
  dates = deal.dates()
  List.filled_by(dates.size, at => (dates[at], (amounts[..at + 1].sum() - paid).clamp(0, to_ask)))
}

fn Auditor.has_met_first(self, id: Str, almanac: Almanac) -> Bool {
  @deals.any((_, deal) => {
    @is_running(deal)
      and deal.terms.invoices.any(name => name == id)
      and @remainders(deal, almanac)[0].1 <= almanac.policy.tolerated_amount
  })
}

fn Auditor.due_for_notice(self, deal: Deal, almanac: Almanac) -> (Date, Int)? {
  if not @is_running(deal) { return none }
  @remainders(deal, almanac).first_where(((date, remainder)) => {
    remainder > 0
      and not deal.noticed.has(date)
      and almanac.today() >= date.day_number() - almanac.policy.reminder_gap_days
      and not almanac.has_run_out(date.day_number())
  })
}

// Only the last invoice that gets a share may get less than all it has.
fn Auditor.check_shares(self, deal: Deal, remainder: Int, shares: [Share], almanac: Almanac) {
  expect shares.sum(share => share.amount) == remainder
  open = deal.terms.invoices.filter(id => @bills[id].to_ask(almanac) > 0)
  for at, share in shares {
    most = @bills[share.invoice].to_ask(almanac)
    expect share.invoice == open[at] and 0 < share.amount <= most
    expect share.amount == most or at == shares.size - 1
  }
}

fn Auditor.check_breaks(edit self, instructions: [Instruction], almanac: Almanac) {
  for id in @deals.keys() {
    deal = copy @deals[id]
    is_missed = @is_running(deal) and @remainders(deal, almanac).any(((date, remainder)) => {
      remainder > almanac.policy.tolerated_amount and almanac.has_run_out(date.day_number())
    })

    breaks = instructions.count(each => each is :break_agreement(which) and which == id)
    expect breaks == if is_missed { 1 } else { 0 }
    if not is_missed { continue }

    for invoice in deal.terms.invoices {
      @bills[invoice].is_agreed = false
      if not @has_met_first(invoice, almanac) { continue }
      @warnings.retain((_, (about, _)) => about != invoice)
      @bills[invoice].delivered.clear()
      @bills[invoice].is_warned = false
    }

    @deals[id].is_broken = true
  }
}

// Checks what's said to be due for the installment that has this number, counting from 0.
pub fn Auditor.check_amount_due(self, id: Str, number: Int, due: AmountDue, almanac: Almanac) {
  deal = @deals[id]
  expect due.remainder == if @is_running(deal) { @remainders(deal, almanac)[number].1 } else { 0 }
  @check_shares(deal, due.remainder, due.shares, almanac)
}

pub fn Auditor.check_status(self, status: Status, almanac: Almanac) {
  expect status.agreements.size == @deals.count((_, deal) => @is_running(deal))
  for shown in status.agreements {
    deal = @deals[shown.id]
    expect @is_running(deal) and shown.invoices == deal.terms.invoices
    expect shown.schedule.map(each => Int(each.amount)) == deal.amounts()
    expect shown.schedule.map(each => (each.date, Int(each.remainder)))
      == @remainders(deal, almanac)
  }

  for invoice in status.unpaid {
    if @has_met_first(invoice.id, almanac) {
      expect invoice.protection is not none
    } else {
      expect invoice.protection is not some(:in_agreement)
    }
  }
}
