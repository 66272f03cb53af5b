// Decides how to handle a phone plan after a missed payment. The billing service reports what has
// happened to an Account, and then asks it to decide what to do.

part account/reports, account/decisions, account/notices, account/old_saves
part account/guarantees, account/laws

import json { Json }
import time { Date }
import ./src/agreement_rules
import ./src/agreements { AgreementRefusal, Agreements, AmountDue }
import ./src/balance { Balance, ConflictingAmount, Id }
import ./src/calendar { Day, Instant, LocalTime, Zone }
import ./src/contacts { Contacts, NoticeId, is_within_cap }
import ./src/invoice { Invoice, Invoices, Protection }
import ./src/messages {
  Decision, Event, Instruction, Line, RunningAgreement, Status, UnknownNotice, UnknownRetry,
  UnpaidInvoice,
}
import ./src/offers { cheaper_plan }
import ./src/policy { Customer, Policy }
import ./src/promises { PromiseRefusal }
import ./src/record
import ./src/retries { Ending }
import ./src/rules

// The collection history of one phone plan, across all of its invoices.
pub type Account {
  zone: Zone,
  line: Line,
  invoices: Map<Id, Invoice>,
  contacts: Contacts,
  last_offer: Day?,
  // Each ending, so that its repeat doesn't reach the invoices that have come since. The name is
  // saved. account/old_saves.stet says why this and `cards` are optional.
  final_failures: Set<Ending>?,
  agreements: Agreements = Agreements.new(),
  // The id of each new card, so that a repeat changes nothing.
  cards: Set<Id>?,
}
  claim every pub method { @is_current() == (old self).is_current() }

// Only a field that an older layout lacks has a default, so that any other that has gone
// missing is an error.
Account is Json { is_saved = true }

// Starts an account whose line is active, in the customer's time zone.
export fn Account.new(zone: Zone) -> Account {
  claim result.zone == zone and result.line is :active
  claim result.invoices.is_empty() and result.contacts.times.is_empty()
  claim result.agreements.by_id.is_empty()
  claim result.is_current() and result.endings().is_empty() and result.card_ids().is_empty()

  Account {
    zone,
    line: :active,
    invoices: Map(),
    contacts: Contacts.new(),
    last_offer: none,
    final_failures: Set<Ending>(),
    cards: Set<Id>(),
  }
}

// Returns the account as JSON, for the service to store.
export fn Account.save(self) -> Text {
  claim json.spells(result, self)

  json.encode(self)
}

// Reads what `save` returned.
export fn load_account(saved: Str) -> Account fails json.Error {
  // What was saved always loads, and has the same contents in the same order.
  claim every account: Account {
    if account.is_current() and json.spells(saved, account) {
      succeeds and json.is_copy(result, account)
    }
  }

  claim if succeeds { result.is_current() }

  // Rule 9: a revocation can be taken for a repeat only if the save itself lists it.
  claim every account: Account, ending: Ending {
    if succeeds
        and json.means_as_saved(saved, account)
        and ending.reason is :authorization_revoked {
      result.endings().has(ending) == account.endings().has(ending)
    }
  }

  var account = json.decode_saved<Account>(saved)
  account.upgrade()
  account
}

// Records an event that the service has learned of at `now`. One that's refused changes nothing.
// Report all that's known, and then call `decide`.
export fn Account.report(edit self, policy: Policy, event: Event, now: Instant)
    fails AgreementRefusal | ConflictingAmount | PromiseRefusal | UnknownNotice | UnknownRetry {
  spec was = old @invoices
  spec day = rules.day_of(now, old @zone)

  claim fails
    == record.is_refused(event, was, old @agreements, (old @contacts).times.size, policy, day)

  // The record changes just as the event says, and the rest of it is kept.
  claim if succeeds {
    record.records_event(event, was, @invoices, now, day)
  } else {
    identical(self, old self)
  }

  claim @contacts == old @contacts and @zone == old @zone and @last_offer == old @last_offer
  claim record.keeps_stops(was, @invoices)
  claim record.keeps_call_offs(was, @invoices)

  claim if succeeds and event is :agreement_made(id, terms) {
    agreement_rules.records_agreement(id, terms, old @agreements, @agreements)
  } else {
    identical(@agreements, old @agreements)
  }

  claim every id: Id {
    if succeeds {
      record.notes_failure(event, was, (old self).endings(), @invoices, id)
    }
  }

  claim every ending: Ending {
    if succeeds {
      @endings().has(ending)
        == ((old self).endings().has(ending) or record.ending_of(event) == ending)
    }
  }

  claim every id: Id {
    if succeeds {
      record.notes_ending(event, was, (old self).endings(), (old self).card_ids(), @invoices, id)
    }
  }

  claim every card: Id {
    @card_ids().has(card) == ((old self).card_ids().has(card) or event == :card_added(card))
  }

  // A new card starts every known invoice's retries again, and changes nothing else about it.
  claim if record.is_new_card(event, (old self).card_ids()) {
    @invoices.keys() == was.keys() and every id, invoice in @invoices {
      invoice.differs_only_in_retries(was[id])
        and every customer: Customer { record.starts_again(invoice, policy, customer, day) }
    }
  }

  // Money that was clearing counts for just as much once it's confirmed.
  claim if event is :payment_confirmed(id, payment, amount)
      and was.get(id) is some(before)
      and rules.is_clearing(before.balance, payment, amount, policy, day) {
    @invoices.get(id) is some(after)
      and record.is_confirmation(before, after, payment, amount, policy, day)
      and every other: Id {
        other == id or identical(@invoices.get(other), was.get(other))
      }
  }

  // Repeating an event that's on the record changes nothing, not even the order of the invoices.
  claim if (old self).has_recorded(event) {
    succeeds and self == old self and @invoices.keys() == was.keys()
  }

  // Nor does the drop of anything but an unanswered retry.
  claim if event is :retry_dropped(id, payment)
      and record.payment_of(was, id, payment) is not some(:requested(_, _)) {
    self == old self and @invoices.keys() == was.keys()
  }

  // What comes out of a dispute isn't covered by a warning that was sent before.
  claim if event is :dispute_closed(id, _, _) and was.get(id) is some(before) {
    @invoices.get(id) is some(invoice) and rules.widens_no_warning(before, invoice)
  }

  // A dispute may have been over any of the debt, for all that's known before its opening is.
  claim if event is :dispute_closed(id, dispute, _)
      and record.dispute_of(was, id, dispute) is none {
    @invoices.get(id) is some(invoice) and rules.has_warned_of_nothing(invoice)
  }

  // A request to cancel is never refused, and no other event can undo it.
  claim if event is :cancellation_requested {
    succeeds and @line == if old @line is :canceled { Line.canceled } else { Line.canceling }
  } else {
    @line == old @line
  }

  today = @local(now).day()
  match event {
    :charge_failed(id, payment, total, reason) => {
      @change_invoice(id, (edit invoice) => invoice.fail_charge(payment, total, reason, today))
      if reason.ends_retries() {
        ending = Ending { invoice: id, payment, reason }
        if add_if_new(edit @final_failures, ending) { @end_retries(ending) }
      }
    }
    :retry_dropped(id, payment) => @change_invoice(id, (edit invoice) => {
      if not invoice.balance.payments.has(payment) { fail UnknownRetry { payment } }
      invoice.drop_retry(payment, today)
    })
    :card_added(card) => if add_if_new(edit @cards, card) { @restart_retries(today) }
    :payment_promised(id, pay_by) => {
      is_in_agreement = @agreements.is_running_for(id, @invoices)
      @change_invoice(
        id,
        (edit invoice) => invoice.promises.add(pay_by, is_in_agreement, policy, today),
      )
    }
    :agreement_made(id, terms) => @agreements.add(id, terms, @invoices, policy, today)
    :payment_pending(id, payment, amount) =>
      @change_balance(id, (edit balance) => balance.start_payment(payment, amount, today))
    :payment_confirmed(id, payment, amount) =>
      @change_balance(id, (edit balance) => balance.confirm_payment(payment, amount))
    :dispute_opened(id, dispute, amount) =>
      @change_balance(id, (edit balance) => balance.open_dispute(dispute, amount))
    :dispute_closed(id, dispute, credited) =>
      @change_invoice(id, (edit invoice) => invoice.close_dispute(dispute, credited))
    :notice_delivered(notice) => @record_delivery(notice, now)
    :cancellation_requested => if @line is not :canceled { @line = :canceling }
  }
}

// Returns what to do now, and records it as done. Save the account and queue the instructions in
// one transaction.
export fn Account.decide(edit self, policy: Policy, customer: Customer, now: Instant) -> Decision {
  spec time = LocalTime { instant: now, zone: old @zone }
  spec day = rules.day_of(now, old @zone)
  spec call = Deciding { was: old self, policy, customer, time }

  // account/guarantees.stet spells these out.
  claim call.cancels_at_once(self, result.instructions)
  claim call.restricts_just_with_cause(self, result.instructions)
  claim call.breaks_just_missed_agreements(self, result.instructions)
  claim call.asks_only_for_installments(self, result.instructions)
  claim call.collects_only_what_is_owed(result.instructions)
  claim call.leaves_no_wrong_retry(result.instructions)
  claim call.keeps_to_hours_and_cap(self, result.instructions)
  claim call.records_just_its_instructions(self, result.instructions)

  local = @local(now)
  breaks = @break_agreements(policy, local.day())

  // The line is judged by the invoices as they were, apart from the warnings that a break takes
  // off.
  prove every id, invoice in @invoices {
    (old @invoices).get(id) is some(was)
      and if agreement_rules.needs_new_warning(old @agreements, old @invoices, id, policy, day) {
        invoice.warnings.is_empty()
      } else {
        identical(invoice, was)
      }
  }

  agreed = @agreements.agreed_invoices()
  var instructions = List<Instruction>()
  if @update_line(agreed, policy, customer, local) is some(change) { instructions.push(change) }
  prove (@line is :restricted) == (old self).calls_for_restriction(policy, customer, time)
  instructions.append(breaks)
  instructions.append(@close_settled_invoices())
  instructions.append(@call_off_retries(agreed, policy, local.day()))

  // Without this step, the claim that each instruction fits the debt needs the longer search.
  prove every id, invoice in @invoices {
    (old @invoices).get(id) is some(was)
      and identical(was.balance, invoice.balance)
      and was.retries.are_ended() == invoice.retries.are_ended()
      and was.retries.has_failed_charge == invoice.retries.has_failed_charge
  }

  prove every instruction in instructions { rules.fits_the_debt(instruction, old @invoices) }
  instructions.append(@retry_charges(agreed, policy, customer, local))
  prove every instruction in instructions { rules.fits_the_debt(instruction, old @invoices) }

  // Without this one, so does the claim that each retry is recorded.
  prove record.records_retries(instructions, old @invoices, @invoices, local.day())
  proof agreement_rules.same_debts_add_up(old @invoices, @invoices, policy, day)
  if @send_notice(agreed, policy, customer, local) is some(notice) { instructions.push(notice) }
  Decision { instructions, next_check: @next_check(policy, local) }
}

// Says where the account stands, as for a support agent's screen.
export fn Account.status(self, policy: Policy, customer: Customer, now: Instant) -> Status {
  claim every running in result.agreements {
    @agreements.by_id.get(running.id) is some(agreement)
      and agreement_rules.is_schedule(
        running.schedule,
        agreement,
        @invoices,
        policy,
        rules.day_of(now, @zone),
      )
  }

  local = @local(now)
  agreed = @agreements.agreed_invoices()
  protected = @agreements.protected_invoices(@invoices, policy, local.day())
  var unpaid = List<UnpaidInvoice>()
  for id, invoice in @invoices {
    if invoice.balance.owed() == 0 { continue }
    by_agreement = if protected.has(id) { Protection.in_agreement } else { none }
    retry_day = if agreed.has(id) {
      none
    } else {
      invoice.next_retry(policy, customer, policy.first_open_day(local))
    }

    unpaid.push(UnpaidInvoice {
      id,
      owed: invoice.balance.owed(),
      undisputed: invoice.balance.undisputed(),
      protection: invoice.protection(policy, local) else by_agreement,
      next_retry: retry_day.map(day => Date.from_day_number(day)),
    })
  }

  var agreements = List<RunningAgreement>()
  for id, agreement in @agreements.by_id {
    if not agreement.is_running(@invoices) { continue }
    schedule = agreement.schedule(@invoices, policy, local.day())
    agreements.push(RunningAgreement { id, invoices: agreement.terms.invoices, schedule })
  }

  Status { line: @line, unpaid, agreements }
}

// Says what the notice of an agreement's installment would ask for now, so that one that's still
// queued can be brought up to date. Nothing is due if the agreement is broken, or has no
// installment on that date.
export fn Account.amount_due(
  self,
  policy: Policy,
  agreement: Id,
  date: Date,
  now: Instant,
) -> AmountDue {
  spec day = rules.day_of(now, @zone)

  claim agreement_rules.is_amount_due(result, @agreements, agreement, date, @invoices, policy, day)

  @agreements.amount_due(agreement, date, @invoices, policy, @local(now).day())
}

fn Account.local(self, now: Instant) -> LocalTime { LocalTime { instant: now, zone: @zone } }
