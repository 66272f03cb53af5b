// Decides how to handle a phone plan after a missed payment. The billing service reports what has
// happened to an Account, and then asks it to decide what to do.

part laws, upgrade

import json { Json }
import time { Date }
import ./src/agreement_rules
import ./src/agreements { AgreementRefusal, Agreements, AmountDue }
import ./src/balance { Balance, ConflictingAmount, Id }
import ./src/calendar { Day, Instant, LocalTime, Zone }
import ./src/contacts { Contacts, NoticeId, is_within_cap }
import ./src/invoice { Invoice, Protection }
import ./src/messages {
  Decision, Event, Instruction, Line, RunningAgreement, Status, UnknownNotice, UnknownRetry,
  UnpaidInvoice,
}
import ./src/offers { cheaper_plan }
import ./src/policy { Customer, Policy }
import ./src/promises { PromiseRefusal }
import ./src/record
import ./src/retries { FinalFailure }
import ./src/rules

// The collection history of one phone plan, across all of its invoices.
pub type Account {
  zone: Zone,
  line: Line,
  invoices: Map<Id, Invoice>,
  contacts: Contacts,
  last_offer: Day?,
  // Kept so that a repeat of one doesn't reach the invoices that have come since. Earlier versions
  // saved none, and `load_account` fills it in.
  final_failures: Set<FinalFailure>?,
  agreements: Agreements = Agreements.new(),
  // The id of each new card, so that a repeat changes nothing. `load_account` fills this in too.
  cards: Set<Id>?,
}

// Only a field that earlier versions didn't save has a default, so that any other that has gone
// missing is an error.
Account is Json { is_saved = true }

// Every account that a caller holds is, since each call that makes or edits one claims so.
spec fn Account.is_current(self) -> Bool { @final_failures is not none and @cards is not none }

// Starts an account whose line is active, in the customer's time zone.
export fn Account.new(zone: Zone) -> Account {
  claim result.zone == zone and result.line is :active
  claim result.invoices.is_empty() and result.contacts.times.is_empty()
  claim result.agreements.by_id.is_empty()
  claim result.final_failures is some(failures) and failures.is_empty()
  claim result.cards is some(cards) and cards.is_empty()

  Account {
    zone,
    line: :active,
    invoices: Map(),
    contacts: Contacts.new(),
    last_offer: none,
    final_failures: Set<FinalFailure>(),
    cards: Set<Id>(),
  }
}

// Returns the account as JSON, for the service to store.
export fn Account.save(self) -> Text {
  claim json.spells(result, self)

  json.encode(self)
}

// Reads what `save` returned.
export fn load_account(saved: Str) -> Account fails json.Error {
  // What was saved always loads, and has the same contents in the same order.
  claim every account: Account {
    if account.is_current() and json.spells(saved, account) {
      succeeds and json.is_copy(result, account)
    }
  }

  claim if succeeds { result.is_current() }

  // Rule 9: a revocation can be taken for a repeat only if the save itself lists it.
  claim every account: Account, failure: FinalFailure {
    if succeeds
        and json.means_as_saved(saved, account)
        and failure.reason is :authorization_revoked {
      record.has_heard(result.final_failures, failure)
        == record.has_heard(account.final_failures, failure)
    }
  }

  var account = json.decode_saved<Account>(saved)
  if account.final_failures is none { account.recover_final_failures() }
  if account.cards is none { account.prepare_for_cards() }
  account
}

// Records an event that the service has learned of at `now`. One that's refused changes nothing.
// Report all that's known, and then call `decide`.
export fn Account.report(edit self, policy: Policy, event: Event, now: Instant)
    fails AgreementRefusal | ConflictingAmount | PromiseRefusal | UnknownNotice | UnknownRetry {
  spec was = old @invoices
  spec day = rules.day_of(now, old @zone)

  claim fails
    == record.is_refused(event, was, old @agreements, (old @contacts).times.size, policy, day)

  claim if fails { identical(self, old self) }
  claim @contacts == old @contacts and @zone == old @zone and @last_offer == old @last_offer
  claim @is_current() == (old self).is_current()

  // The record changes just as the event says, and the rest of it is kept.
  claim every id: Id {
    if succeeds {
      record.total_of(@invoices, id) == record.total_after(event, was, id)
    }
  }

  claim every id: Id, payment: Text {
    if succeeds {
      record.payment_of(@invoices, id, payment)
        == record.payment_after(event, was, id, payment, day)
    }
  }

  claim every id: Id, dispute: Text {
    if succeeds {
      record.dispute_of(@invoices, id, dispute) == record.dispute_after(event, was, id, dispute)
    }
  }

  claim every id: Id {
    if succeeds {
      record.promises_of(@invoices, id) == record.promises_after(event, was, id)
    }
  }

  claim every id: Id {
    if succeeds { record.keeps_warnings(event, was, @invoices, id, now) }
  }

  claim every id: Id { record.is_closed(@invoices, id) == record.is_closed(was, id) }
  claim record.keeps_call_offs(was, @invoices)

  claim if succeeds and event is :agreement_made(id, terms) {
    agreement_rules.records_agreement(id, terms, old @agreements, @agreements)
  } else {
    identical(@agreements, old @agreements)
  }

  claim every id: Id {
    if succeeds {
      record.notes_failure(event, was, old @final_failures, @invoices, id)
    }
  }

  claim every failure: FinalFailure {
    if succeeds {
      record.has_heard(@final_failures, failure)
        == (record.has_heard(old @final_failures, failure)
          or record.final_failure_of(event) == failure)
    }
  }

  claim every id: Id {
    if succeeds {
      record.notes_bar(event, was, old @final_failures, old @cards, @invoices, id)
    }
  }

  claim every card: Id {
    record.has_card(@cards, card)
      == (record.has_card(old @cards, card) or event == :card_added(card))
  }

  // A new card starts every known invoice's retries again, and changes nothing else about it.
  claim if record.is_new_card(event, old @cards) {
    @invoices.keys() == was.keys() and every id, invoice in @invoices {
      invoice.differs_only_in_retries(was[id])
        and every customer: Customer { record.starts_again(invoice, policy, customer, day) }
    }
  }

  // Money that was clearing counts for just as much once it's confirmed.
  claim if event is :payment_confirmed(id, payment, amount)
      and was.get(id) is some(before)
      and rules.is_clearing(before.balance, payment, amount, policy, day) {
    @invoices.get(id) is some(after)
      and record.is_confirmation(before, after, payment, amount, policy, day)
      and every other: Id {
        other == id or identical(@invoices.get(other), was.get(other))
      }
  }

  // Repeating an event that's on the record changes nothing, not even the order of the invoices.
  claim if (old self).has_recorded(event) {
    succeeds and self == old self and @invoices.keys() == was.keys()
  }

  // Nor does the drop of anything but an unanswered retry.
  claim if event is :retry_dropped(id, payment)
      and record.payment_of(was, id, payment) is not some(:requested(_, _)) {
    self == old self and @invoices.keys() == was.keys()
  }

  // A warning counts as delivered only by its own receipt, and from no earlier than that.
  claim every id, invoice in @invoices {
    every warning in invoice.warnings {
      if warning.delivered is some(at) {
        rules.was_delivered(old @invoices, id, warning.notice, at)
          or (event == :notice_delivered(warning.notice) and at >= now)
      }
    }
  }

  // What comes out of a dispute isn't covered by a warning that was sent before.
  claim if event is :dispute_closed(id, _, _) and was.get(id) is some(before) {
    @invoices.get(id) is some(invoice) and rules.widens_no_warning(before, invoice)
  }

  // A dispute may have been over any of the debt, for all that's known before its opening is.
  claim if event is :dispute_closed(id, dispute, _)
      and record.dispute_of(was, id, dispute) is none {
    @invoices.get(id) is some(invoice) and rules.has_warned_of_nothing(invoice)
  }

  // A request to cancel is never refused, and no other event can undo it.
  claim if event is :cancellation_requested {
    succeeds and @line == if old @line is :canceled { Line.canceled } else { Line.canceling }
  } else {
    @line == old @line
  }

  today = @local(now).day()
  match event {
    :charge_failed(id, payment, total, reason) => {
      @change_invoice(id, (edit invoice) => invoice.fail_charge(payment, total, reason, today))
      if reason.ends_retries() { @end_retries(FinalFailure { invoice: id, payment, reason }) }
    }
    :retry_dropped(id, payment) => @change_invoice(id, (edit invoice) => {
      if not invoice.balance.payments.has(payment) { fail UnknownRetry { payment } }
      invoice.drop_retry(payment, today)
    })
    :card_added(card) => @restart_retries(card, today)
    :payment_promised(id, pay_by) => {
      is_in_agreement = @agreements.is_running_for(id, @invoices)
      @change_invoice(
        id,
        (edit invoice) => invoice.promises.add(pay_by, is_in_agreement, policy, today),
      )
    }
    :agreement_made(id, terms) => @agreements.add(id, terms, @invoices, policy, today)
    :payment_pending(id, payment, amount) =>
      @change_balance(id, (edit balance) => balance.start_payment(payment, amount, today))
    :payment_confirmed(id, payment, amount) =>
      @change_balance(id, (edit balance) => balance.confirm_payment(payment, amount))
    :dispute_opened(id, dispute, amount) =>
      @change_balance(id, (edit balance) => balance.open_dispute(dispute, amount))
    :dispute_closed(id, dispute, credited) =>
      @change_invoice(id, (edit invoice) => invoice.close_dispute(dispute, credited))
    :notice_delivered(notice) => @record_delivery(notice, now)
    :cancellation_requested => if @line is not :canceled { @line = :canceling }
  }
}

// Returns what to do now, and records it as done. Save the account and queue the instructions in
// one transaction.
export fn Account.decide(edit self, policy: Policy, customer: Customer, now: Instant) -> Decision {
  spec time = LocalTime { instant: now, zone: old @zone }
  spec day = rules.day_of(now, old @zone)

  // A line is restricted only over an invoice that justifies it, and only for as long as one does.
  claim every instruction in result.instructions {
    if instruction is :restrict(id) {
      @line is :restricted
        and (old @invoices).get(id) is some(invoice)
        and rules.justifies_restriction(invoice, policy, time)
        and not agreement_rules.needs_new_warning(old @agreements, old @invoices, id, policy, day)
    }
  }

  claim if @line is :restricted {
    any _, invoice in old @invoices { rules.justifies_restriction(invoice, policy, time) }
  }

  // Such an invoice does restrict the line, unless it's the wrong time or a retry goes first.
  claim (@line is :restricted) == (old self).calls_for_restriction(policy, customer, time)

  // Deciding never marks a warning as delivered.
  claim every id, invoice in @invoices {
    every warning in invoice.warnings {
      if warning.delivered is some(at) {
        rules.was_delivered(old @invoices, id, warning.notice, at)
      }
    }
  }

  // The record gains just what the service is told to do, and the rest of it is kept.
  claim @zone == old @zone and record.keeps_reports(old @invoices, @invoices)
  claim @final_failures == old @final_failures and @cards == old @cards
  claim record.records_retries(result.instructions, old @invoices, @invoices, day)
  claim record.records_stops(result.instructions, old @invoices, @invoices)
  claim record.records_call_offs(result.instructions, old @invoices, @invoices)

  // The only warnings to go are those of a customer who met the first installment and missed
  // another.
  claim every id: Id {
    is_forgotten =
      agreement_rules.needs_new_warning(old @agreements, old @invoices, id, policy, day)
    kept = if is_forgotten { [] } else { record.warnings_of(old @invoices, id) }
    record.records_warnings(result.instructions, id, kept, old @invoices, @invoices, now)
  }

  // Just the agreements with a missed installment are broken, for good, and the service is told
  // once.
  claim every id: Id {
    result.instructions.has(:break_agreement(id))
      == agreement_rules.must_break(old @agreements, old @invoices, id, policy, day)
  }

  claim every id: Id {
    agreement_rules.is_broken(@agreements, id)
      == (agreement_rules.is_broken(old @agreements, id)
        or agreement_rules.must_break(old @agreements, old @invoices, id, policy, day))
  }

  claim agreement_rules.keeps_terms(old @agreements, @agreements)

  // A customer who keeps to an agreement is asked for its installments, and for nothing else on it.
  claim every instruction in result.instructions {
    if agreement_rules.collects(instruction) is some(id) {
      not agreement_rules.is_on_time(old @agreements, old @invoices, id, policy, day)
    }
  }

  claim every instruction in result.instructions {
    agreement_rules.asks_for_remainder(
      instruction,
      old @agreements,
      @agreements,
      old @invoices,
      policy,
      day,
    )
  }

  // The service is told whenever a restriction starts or ends.
  claim result.instructions.any(instruction => instruction is :restrict(_))
    == (old @line is not :restricted and @line is :restricted)
  claim result.instructions.has(:restore) == (old @line is :restricted and @line is :active)

  // Each notice and each retry is within the policy's hours.
  claim every instruction in result.instructions {
    if rules.is_contact(instruction) or instruction is :retry_charge(_, _, _) {
      rules.is_in_hours(policy, time)
    }
  }

  // Nothing that's paid or disputed is collected, and the service is told to drop what it has
  // queued.
  claim every instruction in result.instructions { rules.fits_the_debt(instruction, old @invoices) }
  claim rules.charges_once(result.instructions)
  claim every id, invoice in old @invoices {
    if rules.is_settled(invoice) and not invoice.is_closed {
      result.instructions.has(:stop_collection(id))
    }
  }

  // A warning says how much is on its way, so that nobody is asked for it twice.
  claim every instruction in result.instructions {
    rules.tells_what_is_clearing(instruction, old @invoices, policy, day)
  }

  // Just the retries that would now charge wrongly are called off, at any hour, and only once.
  claim every id: Id, payment: Id {
    is_held = agreement_rules.is_on_time(old @agreements, old @invoices, id, policy, day)
    result.instructions.has(:call_off_retry(id, payment))
      == ((old @invoices).get(id) is some(invoice)
        and rules.needs_call_off(invoice, payment, is_held, policy, day))
  }

  // Rule 7: while a promise holds an invoice, it gets no new retry either.
  claim every instruction in result.instructions {
    if instruction is :retry_charge(id, _, _) {
      (old @invoices).get(id) is some(invoice) and not rules.is_promised(invoice, policy, day)
    }
  }

  // Every notice is logged as a contact, and none takes a week over the cap.
  spec notices = result.instructions.count(instruction => rules.is_contact(instruction))
  claim if notices == 0 {
    @contacts.times == old @contacts.times
  } else {
    notices == 1
      and @contacts.times == old @contacts.times + [now]
      and is_within_cap(@contacts.times, now, policy.weekly_contact_cap)
  }

  // Each notice has the next number, so that no receipt can be taken for another notice's.
  claim every instruction in result.instructions {
    if rules.notice_of(instruction) is some(notice) { notice == @contacts.times.size }
  }

  // A requested cancellation comes first, whatever else is going on, and is final.
  claim result.instructions.has(:cancel) == (old @line is :canceling)
  claim if old @line is :canceling { result.instructions.first() is some(:cancel) }
  claim (@line is :canceling | :canceled) == (old @line is :canceling | :canceled)
  claim @line is not :canceling
  claim every instruction in result.instructions {
    if instruction is :warn(_, _, _, _, _) | :offer(_, _, _) { @line is not :canceled }
  }

  local = @local(now)
  breaks = @break_agreements(policy, local.day())

  // The line is judged by the invoices as they were, apart from the warnings that a break takes
  // off.
  prove every id, invoice in @invoices {
    (old @invoices).get(id) is some(was)
      and if agreement_rules.needs_new_warning(old @agreements, old @invoices, id, policy, day) {
        invoice.warnings.is_empty()
      } else {
        identical(invoice, was)
      }
  }

  held = @agreements.held_invoices()
  var instructions = List<Instruction>()
  if @update_line(held, policy, customer, local) is some(change) { instructions.push(change) }
  prove (@line is :restricted) == (old self).calls_for_restriction(policy, customer, time)
  instructions.append(breaks)
  instructions.append(@close_settled_invoices())
  instructions.append(@call_off_retries(held, policy, local.day()))

  // Without this step, the claim that each instruction fits the debt needs the longer search.
  prove every id, invoice in @invoices {
    (old @invoices).get(id) is some(was)
      and identical(was.balance, invoice.balance)
      and was.retries.is_barred() == invoice.retries.is_barred()
      and was.retries.has_failed_charge == invoice.retries.has_failed_charge
  }

  prove every instruction in instructions { rules.fits_the_debt(instruction, old @invoices) }
  instructions.append(@retry_charges(held, policy, customer, local))
  prove every instruction in instructions { rules.fits_the_debt(instruction, old @invoices) }

  // Without this one, so does the claim that each retry is recorded.
  prove record.records_retries(instructions, old @invoices, @invoices, local.day())
  proof agreement_rules.same_debts_add_up(old @invoices, @invoices, policy, day)
  if @send_notice(held, policy, customer, local) is some(notice) { instructions.push(notice) }
  Decision { instructions, next_check: @next_check(policy, local) }
}

// Says where the account stands, as for a support agent's screen.
export fn Account.status(self, policy: Policy, customer: Customer, now: Instant) -> Status {
  claim every running in result.agreements {
    @agreements.by_id.get(running.id) is some(agreement)
      and agreement_rules.is_schedule(
        running.schedule,
        agreement,
        @invoices,
        policy,
        rules.day_of(now, @zone),
      )
  }

  local = @local(now)
  held = @agreements.held_invoices()
  protected = @agreements.protected_invoices(@invoices, policy, local.day())
  var unpaid = List<UnpaidInvoice>()
  for id, invoice in @invoices {
    if invoice.balance.owed() == 0 { continue }
    agreed = if protected.has(id) { Protection.in_agreement } else { none }
    retry_day = if held.has(id) {
      none
    } else {
      invoice.next_retry(policy, customer, policy.first_open_day(local))
    }

    unpaid.push(UnpaidInvoice {
      id,
      owed: invoice.balance.owed(),
      undisputed: invoice.balance.undisputed(),
      protection: invoice.protection(policy, local) else agreed,
      next_retry: retry_day.map(day => Date.from_day_number(day)),
    })
  }

  var agreements = List<RunningAgreement>()
  for id, agreement in @agreements.by_id {
    if not agreement.is_running(@invoices) { continue }
    schedule = agreement.schedule(@invoices, policy, local.day())
    agreements.push(RunningAgreement { id, invoices: agreement.terms.invoices, schedule })
  }

  Status { line: @line, unpaid, agreements }
}

// Says what the notice of an agreement's installment would ask for now, so that one that's still
// queued can be brought up to date. Nothing is due if the agreement is broken, or has no
// installment on that date.
export fn Account.amount_due(
  self,
  policy: Policy,
  agreement: Id,
  date: Date,
  now: Instant,
) -> AmountDue {
  spec day = rules.day_of(now, @zone)

  claim agreement_rules.is_amount_due(result, @agreements, agreement, date, @invoices, policy, day)

  @agreements.amount_due(agreement, date, @invoices, policy, @local(now).day())
}

spec fn Account.calls_for_restriction(
  self,
  policy: Policy,
  customer: Customer,
  now: LocalTime,
) -> Bool {
  today = rules.day_of(now.instant, now.zone)
  match @line {
    :active => rules.is_business_time(policy, now) and any id, invoice in @invoices {
      invoice.calls_for_restriction(policy, customer, now)
        and not agreement_rules.is_on_time(@agreements, @invoices, id, policy, today)
        and not agreement_rules.needs_new_warning(@agreements, @invoices, id, policy, today)
    }
    :restricted => any id, invoice in @invoices {
      rules.justifies_restriction(invoice, policy, now)
        and not agreement_rules.has_met_first(@agreements, @invoices, id, policy, today)
    }
    :canceling | :canceled => false
  }
}

fn Account.local(self, now: Instant) -> LocalTime { LocalTime { instant: now, zone: @zone } }

// A payment or a dispute may overtake the report of the failed charge, so any of them can be the
// first news of an invoice. The change is made to a draft, so that a refusal leaves no trace.
// This and both `change_balance`s are inline so that the proof of `report` follows each change.
inline fn Account.change_invoice<E>(edit self, id: Id, change: fn(edit Invoice) fails E) {
  var draft = copy @invoices.get(id) else Invoice.new()
  change(edit draft)
  @invoices[id] = draft
}

inline fn Account.change_balance<E>(edit self, id: Id, change: fn(edit Balance) fails E) {
  @change_invoice(id, (edit invoice) => invoice.change_balance(change))
}

// The library doesn't know which card pays which invoice, so the news reaches them all. It counts
// even if that payment's fate was already known.
fn Account.end_retries(edit self, failure: FinalFailure) {
  claim if record.has_heard(old @final_failures, failure) {
    identical(self, old self)
  } else {
    every id, invoice in @invoices {
      invoice.retries.is_end_of((old @invoices)[id].retries, failure, id)
    }
  }

  claim @final_failures is not none and old @final_failures is not none
  claim every other: FinalFailure {
    record.has_heard(@final_failures, other)
      == (record.has_heard(old @final_failures, other) or other == failure)
  }

  claim @invoices.keys() == (old @invoices).keys()
  claim every id, invoice in @invoices { invoice.differs_only_in_retries((old @invoices)[id]) }

  edit heard = @final_failures else panic("load_account fills this in")
  if heard.has(failure) { return }
  heard.add(failure)
  for id, edit invoice in @invoices {
    invariant every done, each in @invoices {
      was = (old @invoices)[done].retries
      if _rest.has(done) { each.retries == was } else { each.retries.is_end_of(was, failure, done) }
    }

    if failure.reason is :invalid_method { invoice.retries.end() } else { invoice.retries.revoke() }
    if id == failure.invoice { invoice.retries.note_failed_charge() }
  }
}

fn Account.restart_retries(edit self, card: Id, today: Day) {
  claim if record.has_card(old @cards, card) {
    identical(self, old self)
  } else {
    every id, invoice in @invoices {
      invoice.retries.is_restart_of((old @invoices)[id].retries, today)
    }
  }

  claim @cards is not none and old @cards is not none
  claim every other: Id {
    record.has_card(@cards, other) == (record.has_card(old @cards, other) or other == card)
  }

  claim @invoices.keys() == (old @invoices).keys()
  claim every id, invoice in @invoices { invoice.differs_only_in_retries((old @invoices)[id]) }

  edit cards = @cards else panic("load_account fills this in")
  if cards.has(card) { return }
  cards.add(card)
  for _, edit invoice in @invoices {
    invariant every done, each in @invoices {
      was = (old @invoices)[done].retries
      if _rest.has(done) { each.retries == was } else { each.retries.is_restart_of(was, today) }
    }

    invoice.retries.restart(today)
  }
}

fn Account.record_delivery(edit self, notice: NoticeId, now: Instant) {
  claim fails == (notice > @contacts.times.size)
  claim if fails { identical(self, old self) }
  claim @invoices.keys() == (old @invoices).keys()
  claim every id, invoice in @invoices {
    was = (old @invoices)[id]
    invoice.differs_only_in_warnings(was)
      and (fails or record.marks_delivered(notice, now, was.warnings, invoice.warnings))
  }

  if notice > @contacts.times.size { fail UnknownNotice { notice } }
  for _, edit invoice in @invoices { invoice.record_delivery(notice, now) }
}

fn Account.break_agreements(edit self, policy: Policy, today: Day) -> List<Instruction> {
  spec was = old @agreements

  claim every each in result { each is :break_agreement(_) }
  claim every id: Id {
    result.has(:break_agreement(id))
      == agreement_rules.must_break(was, old @invoices, id, policy, today)
  }

  claim every id: Id {
    agreement_rules.is_broken(@agreements, id)
      == (agreement_rules.is_broken(was, id)
        or agreement_rules.must_break(was, old @invoices, id, policy, today))
  }

  claim agreement_rules.differ_only_in_breaks(was, @agreements)
  claim every id: Id {
    agreement_rules.is_held(@agreements, id)
      == agreement_rules.is_on_time(was, old @invoices, id, policy, today)
  }

  claim every id: Id {
    agreement_rules.has_met_first(was, old @invoices, id, policy, today)
      == (agreement_rules.has_met_first(@agreements, @invoices, id, policy, today)
        or agreement_rules.needs_new_warning(was, old @invoices, id, policy, today))
  }

  claim record.keeps_reports(old @invoices, @invoices)
  claim record.keeps_call_offs(old @invoices, @invoices)
  claim every id: Id {
    record.is_closed(@invoices, id) == record.is_closed(old @invoices, id)
  }

  claim every id: Id, payment: Text {
    record.payment_of(@invoices, id, payment) == record.payment_of(old @invoices, id, payment)
  }

  claim every id: Id {
    is_forgotten = agreement_rules.needs_new_warning(was, old @invoices, id, policy, today)
    record.warnings_of(@invoices, id)
      == if is_forgotten { [] } else { record.warnings_of(old @invoices, id) }
  }

  claim every id, invoice in @invoices {
    (old @invoices).get(id) is some(before) and invoice.differs_only_in_warnings(before)
  }

  (broken, unwarned) = @agreements.break_missed(@invoices, policy, today)
  @forget_warnings(unwarned)
  proof agreement_rules.same_debts_give_same_standing(
    @agreements,
    old @invoices,
    @invoices,
    policy,
    today,
  )
  broken.map(id => :break_agreement(id))
}

fn Account.forget_warnings(edit self, ids: Set<Id>) {
  claim every id: Id { @invoices.has(id) == (old @invoices).has(id) }
  claim every id, invoice in @invoices { invoice.differs_only_in_warnings((old @invoices)[id]) }
  claim every id, invoice in @invoices {
    if ids.has(id) {
      invoice.warnings.is_empty()
    } else {
      invoice.warnings == (old @invoices)[id].warnings
    }
  }

  for id in ids {
    invariant every other: Id { @invoices.has(other) == (old @invoices).has(other) }
    invariant every other, invoice in @invoices {
      was = (old @invoices)[other]
      invoice.differs_only_in_warnings(was)
        and if ids.has(other) and not _rest.has(other) {
          invoice.warnings.is_empty()
        } else {
          invoice.warnings == was.warnings
        }
    }

    @invoices[id].forget_warnings()
  }
}

fn Account.update_line(
  edit self,
  held: Set<Id>,
  policy: Policy,
  customer: Customer,
  now: LocalTime,
) -> Instruction? {
  claim match result {
    none => @line == old @line and @line is not :canceling
    some(:restrict(_)) => old @line is :active and @line is :restricted
    some(:restore) => old @line is :restricted and @line is :active
    some(:cancel) => old @line is :canceling and @line is :canceled
    else => false
  }

  claim if result is some(:restrict(id)) {
    not held.has(id)
      and @invoices.get(id) is some(invoice)
      and rules.justifies_restriction(invoice, policy, now)
      and rules.undisputed_debt(invoice.balance) > 0
  }

  claim (@line is :restricted) == match old @line {
    :active => rules.is_business_time(policy, now) and any id, invoice in @invoices {
      invoice.calls_for_restriction(policy, customer, now) and not held.has(id)
    }
    :restricted => any id, invoice in @invoices {
      rules.justifies_restriction(invoice, policy, now)
        and not agreement_rules.has_met_first(@agreements, @invoices, id, policy, now.day())
    }
    :canceling | :canceled => false
  }

  match @line {
    :active => {
      today = now.day()

      // Only cut someone off at a time when they can do something about it.
      if not policy.is_open(now) or not policy.calendar.is_banking_day(today) { return none }

      id = try @find_invoice(
        held,
        invoice => invoice.protection(policy, now) is none
          and not invoice.waits_on_retry(policy, customer, today),
      )
      @line = :restricted
      :restrict(id)
    }
    :restricted => {
      protected = @agreements.protected_invoices(@invoices, policy, now.day())
      ground = @find_invoice(protected, invoice => invoice.protection(policy, now) is none)
      if ground is not none { return none }
      @line = :active
      :restore
    }
    :canceling => {
      @line = :canceled
      :cancel
    }
    :canceled => none
  }
}

fn Account.close_settled_invoices(edit self) -> List<Instruction> {
  claim every stop in result {
    stop is :stop_collection(_) and rules.fits_the_debt(stop, old @invoices)
  }

  claim every id, invoice in old @invoices {
    if rules.is_settled(invoice) and not invoice.is_closed { result.has(:stop_collection(id)) }
  }

  claim every id, invoice in @invoices {
    (old @invoices).get(id) is some(was) and identical(was.balance, invoice.balance)
  }

  claim record.keeps_reports(old @invoices, @invoices)
  claim every id: Id {
    record.warnings_of(@invoices, id) == record.warnings_of(old @invoices, id)
  }

  claim record.records_stops(result, old @invoices, @invoices)
  claim record.keeps_call_offs(old @invoices, @invoices)

  var stops = List<Instruction>()
  for id, edit invoice in @invoices {
    if invoice.close_if_settled() { stops.push(:stop_collection(id)) }
  }

  stops
}

fn Account.call_off_retries(
  edit self,
  held: Set<Id>,
  policy: Policy,
  today: Day,
) -> List<Instruction> {
  claim every call_off in result { call_off is :call_off_retry(_, _) }
  claim every id: Id, payment: Id {
    result.has(:call_off_retry(id, payment))
      == ((old @invoices).get(id) is some(invoice)
        and rules.needs_call_off(invoice, payment, held.has(id), policy, today))
  }

  claim record.records_call_offs(result, old @invoices, @invoices)
  claim record.keeps_reports(old @invoices, @invoices)
  claim every id, invoice in @invoices {
    (old @invoices).get(id) is some(was)
      and identical(was.balance, invoice.balance)
      and was.warnings == invoice.warnings
      and was.is_closed == invoice.is_closed
  }

  claim every id: Id, payment: Text {
    record.payment_of(@invoices, id, payment) == record.payment_of(old @invoices, id, payment)
  }

  var call_offs = List<Instruction>()
  for id, edit invoice in @invoices {
    invariant every done: Id, payment: Id {
      call_offs.has(:call_off_retry(done, payment))
        == (not _rest.has(done)
          and (old @invoices).get(done) is some(was)
          and rules.needs_call_off(was, payment, held.has(done), policy, today))
    }

    payments = invoice.call_off_retries(held.has(id), policy, today)
    call_offs.append(payments.map(payment => :call_off_retry(id, payment)))
  }

  call_offs
}

fn Account.retry_charges(
  edit self,
  held: Set<Id>,
  policy: Policy,
  customer: Customer,
  now: LocalTime,
) -> List<Instruction> {
  claim every retry in result {
    retry is :retry_charge(id, _, _)
      and not held.has(id)
      and rules.fits_the_debt(retry, old @invoices)
  }

  claim every retry in result {
    if retry is :retry_charge(id, _, _) {
      (old @invoices).get(id) is some(invoice) and not rules.is_promised(invoice, policy, now.day())
    }
  }

  claim every id, invoice in @invoices {
    (old @invoices).get(id) is some(was)
      and rules.debt(was.balance) == rules.debt(invoice.balance)
      and rules.undisputed_debt(was.balance) == rules.undisputed_debt(invoice.balance)
      and rules.on_its_way(was.balance, policy, now.day())
        == rules.on_its_way(invoice.balance, policy, now.day())
  }

  claim record.keeps_reports(old @invoices, @invoices)
  claim every id: Id {
    record.warnings_of(@invoices, id) == record.warnings_of(old @invoices, id)
  }

  claim every id: Id {
    record.is_closed(@invoices, id) == record.is_closed(old @invoices, id)
  }

  claim record.records_retries(result, old @invoices, @invoices, now.day())
  claim record.keeps_call_offs(old @invoices, @invoices)
  claim rules.charges_once(result)
  claim result.is_empty() or rules.is_in_hours(policy, now)

  var retries = List<Instruction>()
  if not policy.is_open(now) { return retries }

  today = now.day()
  for id, edit invoice in @invoices {
    if held.has(id) or invoice.next_retry(policy, customer, today) != today { continue }
    payment = invoice.record_retry(id, today)
    retries.push(:retry_charge(id, payment, invoice.balance.undisputed()))
  }

  retries
}

fn Account.send_notice(
  edit self,
  held: Set<Id>,
  policy: Policy,
  customer: Customer,
  now: LocalTime,
) -> Instruction? {
  claim if result is some(notice) {
    rules.is_contact(notice) and rules.fits_the_debt(notice, old @invoices)
  }

  claim if result is some(notice) {
    rules.tells_what_is_clearing(notice, old @invoices, policy, now.day())
  }

  claim @contacts.times
    == if result is none { old @contacts.times } else { old @contacts.times + [now.instant] }
  claim if result is not none {
    is_within_cap(@contacts.times, now.instant, policy.weekly_contact_cap)
  }

  claim if result is some(notice) {
    rules.notice_of(notice) == @contacts.times.size and rules.is_in_hours(policy, now)
  }

  claim if result is some(:warn(_, _, _, _, _) | :offer(_, _, _)) { @line is not :canceled }
  claim record.keeps_reports(old @invoices, @invoices)
  claim record.keeps_call_offs(old @invoices, @invoices)
  claim every id: Id {
    record.is_closed(@invoices, id) == record.is_closed(old @invoices, id)
  }

  claim every id: Id, payment: Text {
    record.payment_of(@invoices, id, payment) == record.payment_of(old @invoices, id, payment)
  }

  claim every id: Id {
    record.records_warnings(
      if result is some(notice) { [notice] } else { [] },
      id,
      record.warnings_of(old @invoices, id),
      old @invoices,
      @invoices,
      now.instant,
    )
  }

  claim if result is some(notice) and agreement_rules.collects(notice) is some(id) {
    not held.has(id)
  }

  claim if result is some(notice) {
    agreement_rules.asks_for_remainder(
      notice,
      old @agreements,
      @agreements,
      old @invoices,
      policy,
      now.day(),
    )
  }

  claim agreement_rules.keeps_terms(old @agreements, @agreements)
  claim every id: Id {
    agreement_rules.is_broken(@agreements, id) == agreement_rules.is_broken(old @agreements, id)
  }

  if not policy.is_open(now) { return none }
  today = now.day()
  if @contacts.times.any(sent => @local(sent).day() == today) { return none }

  if @line is :canceled {
    return @send_request(policy, now) else @send_reminder(held, policy, now)
  }

  @send_warning(held, policy, now)
    else @send_request(policy, now)
    else @send_offer(held, policy, customer, now)
    else @send_reminder(held, policy, now)
}

fn Account.send_warning(edit self, held: Set<Id>, policy: Policy, now: LocalTime) -> Instruction? {
  id = try @find_invoice(held, invoice => invoice.needs_warning(policy, now))
  notice = try @contacts.add(now.instant, policy.weekly_contact_cap)
  @invoices[id].record_warning(notice, policy, now)
  amount = @invoices[id].balance.undisputed()
  clearing = amount - @invoices[id].amount_to_ask(policy, now.day())
  :warn(notice, id, amount, policy.grace_days, clearing)
}

fn Account.send_request(edit self, policy: Policy, now: LocalTime) -> Instruction? {
  @agreements.send_request(edit @contacts, @invoices, policy, now)
}

fn Account.send_offer(
  edit self,
  held: Set<Id>,
  policy: Policy,
  customer: Customer,
  now: LocalTime,
) -> Instruction? {
  today = now.day()
  if @last_offer is some(sent) and today - sent < policy.offer_gap_days { return none }

  id = try @find_invoice(held, invoice => invoice.calls_for_offer(policy, today))
  plan = try cheaper_plan(policy.plans, customer.monthly_price, customer.monthly_megabytes)
  notice = try @contacts.add(now.instant, policy.weekly_contact_cap)
  @last_offer = today
  :offer(notice, id, plan)
}

fn Account.send_reminder(edit self, held: Set<Id>, policy: Policy, now: LocalTime) -> Instruction? {
  today = now.day()
  id = try @find_invoice(held, invoice => invoice.needs_reminder(policy, today))
  notice = try @contacts.add(now.instant, policy.weekly_contact_cap)
  @invoices[id].record_reminder(today)
  :remind(notice, id, @invoices[id].amount_to_ask(policy, today))
}

// Returns the id of the earliest reported invoice that matches, apart from those that are skipped.
fn Account.find_invoice(self, skipped: Set<Id>, matches: pure fn(Invoice) -> Bool) -> Id? {
  for id, invoice in @invoices {
    if not skipped.has(id) and matches(invoice) { return id }
  }

  none
}

// Every deadline is a whole day, so a daily check meets them all, and picks up changes of policy.
fn Account.next_check(self, policy: Policy, now: LocalTime) -> Moment? {
  if @invoices.all((_, invoice) => invoice.balance.undisputed() == 0) { return none }
  policy.next_opening(now)
}
