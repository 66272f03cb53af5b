// What an account's record has to hold, as terms for claims. The rules judge a decision by the
// record, so these tie the record to what was reported and what was instructed. They call none of
// the code that they judge.

import ./agreement_rules
import ./agreements { Agreements }
import ./balance { Centavos, Dispute, Id, Payment }
import ./calendar { Day, Instant }
import ./invoice { Invoice, Invoices }
import ./messages { Event, Instruction, Line }
import ./policy { Customer, Policy }
import ./retries { Ending }
import ./rules
import ./warning { Warning }

// An invoice that nobody has mentioned has nothing on record.
pub spec fn total_of(invoices: Invoices, id: Id) -> Centavos? {
  (try invoices.get(id)).balance.total
}

pub spec fn payment_of(invoices: Invoices, id: Id, payment: Text) -> Payment? {
  (try invoices.get(id)).balance.payments.get(payment)
}

pub spec fn dispute_of(invoices: Invoices, id: Id, dispute: Text) -> Dispute? {
  (try invoices.get(id)).balance.disputes.get(dispute)
}

pub spec fn promises_of(invoices: Invoices, id: Id) -> [Day] {
  if invoices.get(id) is some(invoice) { invoice.promises.days } else { [] }
}

pub spec fn warnings_of(invoices: Invoices, id: Id) -> [Warning] {
  if invoices.get(id) is some(invoice) { invoice.warnings } else { [] }
}

pub spec fn is_closed(invoices: Invoices, id: Id) -> Bool {
  invoices.get(id) is some(invoice) and invoice.is_closed
}

spec fn collectible(invoices: Invoices, id: Id) -> Int {
  if invoices.get(id) is some(invoice) { max(rules.undisputed_debt(invoice.balance), 0) } else { 0 }
}

// An event is refused only if it contradicts the record, or is a promise or an agreement that isn't
// allowed.
pub spec fn is_refused(
  event: Event,
  was: Invoices,
  agreements: Agreements,
  notices: Int,
  policy: Policy,
  today: Int,
) -> Bool {
  match event {
    :charge_failed(id, _, total, _) => total_of(was, id) is some(known) and known != total
    :payment_pending(id, payment, amount) => payment_of(was, id, payment)
        is some(:clearing(known, _) | :clearing_late(known, _))
      and known != amount
    :payment_confirmed(id, payment, amount) =>
      payment_of(was, id, payment) is some(:confirmed(known)) and known != amount
    :dispute_opened(id, dispute, amount) =>
      dispute_of(was, id, dispute) is some(:open(known)) and known != amount
    :dispute_closed(id, dispute, credited) =>
      dispute_of(was, id, dispute) is some(:closed(known)) and known != credited
    :payment_promised(id, date) => {
      day = date.day_number()
      is_allowed = today <= day <= today + policy.max_promise_days
        and promises_of(was, id).size < policy.max_promises
        and not agreement_rules.is_running_for(agreements, was, id)
      not is_allowed and not promises_of(was, id).has(day)
    }
    :retry_dropped(id, payment) => payment_of(was, id, payment) is none
    :notice_delivered(notice) => notice > notices
    :agreement_made(id, terms) =>
      not agreement_rules.accepts(id, terms, agreements, was, policy, today)
    :card_added(_) | :cancellation_requested => false
  }
}

// The record shows this event, or an outcome that has overtaken it.
pub spec fn is_recorded(
  event: Event,
  invoices: Invoices,
  agreements: Agreements,
  cards: Set<Id>,
  notices: Int,
  line: Line,
) -> Bool {
  match event {
    :charge_failed(id, payment, total, reason) => total_of(invoices, id) == total
      and is_overdue(invoices, id)
      and (shows_hardship(invoices, id) or reason is not :insufficient_funds | :not_paid)
      and match payment_of(invoices, id, payment) {
        some(:confirmed(_) | :failed) => true
        some(:unpaid | :clearing_late(_, _)) => reason is :not_paid
        none | some(:requested(_, _) | :dropped | :clearing(_, _)) => false
      }
    :payment_pending(id, payment, amount) => match payment_of(invoices, id, payment) {
      some(:clearing(known, _) | :clearing_late(known, _)) => known == amount
      some(:confirmed(_) | :failed) => true
      none | some(:requested(_, _) | :dropped | :unpaid) => false
    }
    :payment_confirmed(id, payment, amount) =>
      payment_of(invoices, id, payment) == :confirmed(amount)
    :retry_dropped(id, payment) =>
      payment_of(invoices, id, payment) is some(state) and state is not :requested(_, _)
    :payment_promised(id, date) => promises_of(invoices, id).has(date.day_number())
    :dispute_opened(id, dispute, amount) => dispute_of(invoices, id, dispute) is some(state)
      and (state == :open(amount) or state is :closed(_))
    :dispute_closed(id, dispute, credited) => dispute_of(invoices, id, dispute) == :closed(credited)
    :notice_delivered(notice) => notice <= notices and every id: Id {
      every warning in warnings_of(invoices, id) {
        warning.notice != notice or warning.delivered is not none
      }
    }
    :agreement_made(id, terms) => agreement_rules.terms_of(agreements, id) == terms
    :card_added(card) => cards.has(card)
    :cancellation_requested => line is :canceling | :canceled
  }
}

// Each total, payment, dispute, promise and warning is as an accepted event should leave it.
pub spec fn records_event(
  event: Event,
  was: Invoices,
  invoices: Invoices,
  now: Instant,
  today: Day,
) -> Bool {
  every id: Id {
    total_of(invoices, id) == total_after(event, was, id)
      and (every payment: Text {
        payment_of(invoices, id, payment) == payment_after(event, was, id, payment, today)
      })
      and (every dispute: Text {
        dispute_of(invoices, id, dispute) == dispute_after(event, was, id, dispute)
      })
      and promises_of(invoices, id) == promises_after(event, was, id)
      and keeps_warnings(event, was, invoices, id, now)
  }
}

spec fn total_after(event: Event, was: Invoices, id: Id) -> Centavos? {
  if event is :charge_failed(about, _, total, _) and about == id {
    total
  } else {
    total_of(was, id)
  }
}

spec fn is_overdue(invoices: Invoices, id: Id) -> Bool {
  invoices.get(id) is some(invoice) and invoice.overdue_since is not none
}

spec fn shows_hardship(invoices: Invoices, id: Id) -> Bool {
  invoices.get(id) is some(invoice) and invoice.shows_hardship
}

spec fn has_ended_retries(invoices: Invoices, id: Id) -> Bool {
  invoices.get(id) is some(invoice) and invoice.retries.are_ended()
}

spec fn is_revoked(invoices: Invoices, id: Id) -> Bool {
  invoices.get(id) is some(invoice) and invoice.retries.is_revoked
}

spec fn has_failed_charge(invoices: Invoices, id: Id) -> Bool {
  invoices.get(id) is some(invoice) and invoice.retries.has_failed_charge
}

pub spec fn is_new_card(event: Event, cards: Set<Id>) -> Bool {
  event is :card_added(card) and not cards.has(card)
}

pub spec fn ending_of(event: Event) -> Ending? {
  :charge_failed(invoice, payment, _, reason) = event else return none
  if reason is not :invalid_method | :authorization_revoked { return none }
  Ending { invoice, payment, reason }
}

// What a failure shows about an invoice is noted for good, and nothing else shows it. Rule 14: one
// that has only been reported as not paid has no failed charge.
pub spec fn notes_failure(
  event: Event,
  was: Invoices,
  endings: Set<Ending>,
  invoices: Invoices,
  id: Id,
) -> Bool {
  has_failed = event is :charge_failed(about, _, _, _) and about == id
  is_short = event is :charge_failed(_, _, _, :insufficient_funds | :not_paid)
  is_charge = event is :charge_failed(_, payment, _, reason)
    and reason is not :not_paid
    and (payment_of(was, id, payment) is not some(:confirmed(_) | :failed)
      or is_new_ending(event, endings))
  is_overdue(invoices, id) == (is_overdue(was, id) or has_failed)
    and shows_hardship(invoices, id) == (shows_hardship(was, id) or (has_failed and is_short))
    and has_failed_charge(invoices, id)
      == (has_failed_charge(was, id) or (has_failed and is_charge))
}

spec fn is_new_ending(event: Event, endings: Set<Ending>) -> Bool {
  ending_of(event) is some(ending) and not endings.has(ending)
}

// Rules 9 and 13: the first report of an ending ends the retries of its invoice, and of every one
// that was known. A new card undoes that, just if no revocation has reached the invoice.
pub spec fn notes_ending(
  event: Event,
  was: Invoices,
  endings: Set<Ending>,
  cards: Set<Id>,
  invoices: Invoices,
  id: Id,
) -> Bool {
  is_named = event is :charge_failed(about, _, _, _) and about == id
  is_reached = is_new_ending(event, endings) and (is_named or was.has(id))
  is_revocation = event is :charge_failed(_, _, _, :authorization_revoked)
  is_undone = is_new_card(event, cards) and not is_revoked(was, id)
  has_ended_retries(invoices, id) == ((has_ended_retries(was, id) and not is_undone) or is_reached)
    and is_revoked(invoices, id) == (is_revoked(was, id) or (is_reached and is_revocation))
}

pub spec fn differ_only_in_retries(was: Invoices, invoices: Invoices) -> Bool {
  invoices.keys() == was.keys()
    and every id, invoice in invoices { invoice.differs_only_in_retries(was[id]) }
}

// After a new card, no retry is counted, and one falls due that day if there's a charge to retry.
pub spec fn starts_again(invoice: Invoice, policy: Policy, customer: Customer, today: Day) -> Bool {
  retries = invoice.retries
  retries.made == 0
    and (retries.is_revoked
      or retries.earliest_day(policy, customer)
        == if retries.has_failed_charge and policy.max_retries > 0 { today } else { none })
}

// A confirmation is final, and overrides a failure. After a failure, a pending report counts only
// if the payment has only ever gone unpaid.
spec fn payment_after(event: Event, was: Invoices, id: Id, payment: Text, today: Day) -> Payment? {
  state = payment_of(was, id, payment)
  match event {
    :payment_confirmed(about, which, amount) if about == id and which == payment =>
      :confirmed(amount)
    :payment_pending(about, which, amount) if about == id and which == payment => match state {
      none | some(:requested(_, _) | :dropped) => :clearing(amount, today)
      some(:unpaid) => :clearing_late(amount, today)
      else => state
    }
    :charge_failed(about, which, _, reason) if about == id and which == payment => match state {
      some(:confirmed(_)) => state
      some(:clearing_late(_, _)) if reason is :not_paid => state
      none | some(:requested(_, _) | :dropped | :unpaid) if reason is :not_paid => :unpaid
      else => :failed
    }
    :retry_dropped(about, which) if about == id and which == payment => match state {
      some(:requested(_, _)) => :dropped
      else => state
    }
    else => state
  }
}

spec fn dispute_after(event: Event, was: Invoices, id: Id, dispute: Text) -> Dispute? {
  state = dispute_of(was, id, dispute)
  match event {
    :dispute_opened(about, which, amount) if about == id and which == dispute and state is none =>
      :open(amount)
    :dispute_closed(about, which, credited) if about == id and which == dispute => :closed(credited)
    else => state
  }
}

spec fn promises_after(event: Event, was: Invoices, id: Id) -> [Day] {
  days = promises_of(was, id)
  if event is :payment_promised(about, date) and about == id and not days.has(date.day_number()) {
    return days + [date.day_number()]
  }

  days
}

// An event changes a warning in only two ways: its first receipt marks it as delivered, and the end
// of a dispute excludes from it all that this adds to the debt, or all of the debt if the dispute's
// opening isn't on the record.
spec fn keeps_warnings(
  event: Event,
  was: Invoices,
  invoices: Invoices,
  id: Id,
  now: Instant,
) -> Bool {
  before = warnings_of(was, id)
  after = warnings_of(invoices, id)
  match event {
    :notice_delivered(notice) => marks_delivered(notice, now, before, after)
    :dispute_closed(about, dispute, _) if about == id => {
      never_disputed = if dispute_of(was, id, dispute) is none { 0 } else { collectible(was, id) }
      excludes(max(collectible(invoices, id) - never_disputed, 0), before, after)
    }
    else => after == before
  }
}

pub spec fn marks_delivered(
  notice: Int,
  now: Instant,
  before: [Warning],
  after: [Warning],
) -> Bool {
  after.size == before.size and every at, warning in before {
    is_first_receipt = warning.notice == notice and warning.delivered is none
    after[at]
      == if is_first_receipt {
        Warning { ..warning, delivered: max(now, warning.sent) }
      } else {
        warning
      }
  }
}

spec fn excludes(amount: Int, before: [Warning], after: [Warning]) -> Bool {
  after.size == before.size and every at, warning in before {
    after[at].excluded == warning.excluded + amount
      and after[at] == Warning { ..warning, excluded: after[at].excluded }
  }
}

// The only change to the payments is that each retry is added, under a new id.
pub spec fn records_retries(
  instructions: [Instruction],
  was: Invoices,
  invoices: Invoices,
  today: Int,
) -> Bool {
  are_added = every instruction in instructions {
    if instruction is :retry_charge(id, payment, amount) {
      payment_of(was, id, payment) is none
        and payment_of(invoices, id, payment) is some(:requested(recorded, since))
        and recorded == amount
        and since == today
    }
  }

  are_added and every id: Id, payment: Id {
    payment_of(invoices, id, payment) == payment_of(was, id, payment)
      or (payment_of(invoices, id, payment) is some(:requested(amount, _))
        and instructions.has(:retry_charge(id, payment, amount)))
  }
}

// The invoice has the warnings that are `kept`, and any new one as it was worded, undelivered.
// That's about all of the undisputed debt, which is what it asks for.
pub spec fn records_warnings(
  instructions: [Instruction],
  id: Id,
  kept: [Warning],
  was: Invoices,
  invoices: Invoices,
  now: Instant,
) -> Bool {
  are_added = every instruction in instructions {
    if instruction is :warn(notice, about, amount, grace_days, _) and about == id {
      amount == collectible(was, id)
        and warnings_of(invoices, id)
          == kept + [Warning { notice, sent: now, grace_days, delivered: none, excluded: 0 }]
    }
  }

  are_added
    and (warnings_of(invoices, id) == kept or any instruction in instructions {
      instruction is :warn(_, about, _, _, _) and about == id
    })
}

// An invoice is closed just when the service is told to stop collecting it, which happens once.
pub spec fn records_stops(instructions: [Instruction], was: Invoices, invoices: Invoices) -> Bool {
  every id: Id {
    if instructions.has(:stop_collection(id)) {
      is_closed(invoices, id) and not is_closed(was, id)
    } else {
      is_closed(invoices, id) == is_closed(was, id)
    }
  }
}

pub spec fn keeps_stops(was: Invoices, invoices: Invoices) -> Bool {
  every id: Id { is_closed(invoices, id) == is_closed(was, id) }
}

pub spec fn is_called_off(invoices: Invoices, id: Id, payment: Id) -> Bool {
  invoices.get(id) is some(invoice) and invoice.called_off.has(payment)
}

// A retry is marked as called off just when the service is told so, and stays marked.
pub spec fn records_call_offs(
  instructions: [Instruction],
  was: Invoices,
  invoices: Invoices,
) -> Bool {
  every id: Id, payment: Id {
    is_called_off(invoices, id, payment)
      == (is_called_off(was, id, payment) or instructions.has(:call_off_retry(id, payment)))
  }
}

pub spec fn keeps_call_offs(was: Invoices, invoices: Invoices) -> Bool {
  every id: Id, payment: Id {
    is_called_off(invoices, id, payment) == is_called_off(was, id, payment)
  }
}

// No invoice comes or goes, and what the service has reported of each is kept.
pub spec fn keeps_reports(was: Invoices, invoices: Invoices) -> Bool {
  every id: Id {
    invoices.has(id) == was.has(id)
      and if was.get(id) is some(before) and invoices.get(id) is some(after) {
        after.balance.total == before.balance.total
          and identical(after.balance.disputes, before.balance.disputes)
          and after.promises == before.promises
          and after.overdue_since == before.overdue_since
          and after.shows_hardship == before.shows_hardship
          and after.retries.are_ended() == before.retries.are_ended()
          and after.retries.is_revoked == before.retries.is_revoked
          and after.retries.has_failed_charge == before.retries.has_failed_charge
      } else {
        true
      }
  }
}

// The parts of the record that a decision may change.
pub type Part = payments | warnings | stops | call_offs

// A step of a decision changes at most this part, and the rest of the record is kept.
pub spec fn changes_only(part: Part, was: Invoices, invoices: Invoices) -> Bool {
  keeps_reports(was, invoices)
    and (part is :payments or keeps_balances(was, invoices))
    and (part is :warnings or every id: Id { warnings_of(invoices, id) == warnings_of(was, id) })
    and (part is :stops or keeps_stops(was, invoices))
    and (part is :call_offs or keeps_call_offs(was, invoices))
}

spec fn keeps_balances(was: Invoices, invoices: Invoices) -> Bool {
  every id, after in invoices {
    was.get(id) is some(before) and identical(before.balance, after.balance)
  }
}

// One payment that was clearing is now confirmed, and nothing else that bears on the line differs.
pub spec fn is_confirmation(
  before: Invoice,
  after: Invoice,
  payment: Text,
  amount: Int,
  policy: Policy,
  today: Int,
) -> Bool {
  rules.is_clearing(before.balance, payment, amount, policy, today)
    and after.balance.payments.get(payment) is some(:confirmed(_))
    and (every other: Text {
      other == payment or after.balance.payments.get(other) == before.balance.payments.get(other)
    })
    and rules.debt(after.balance) == rules.debt(before.balance) - amount
    and rules.undisputed_debt(after.balance) == rules.undisputed_debt(before.balance) - amount
    and rules.on_its_way(after.balance, policy, today)
      == rules.on_its_way(before.balance, policy, today) - amount
    and after.warnings == before.warnings
    and after.promises == before.promises
    and after.retries == before.retries
}
