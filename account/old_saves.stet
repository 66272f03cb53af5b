// Accounts that were saved in an older layout. These are the layouts, with what each one added.
// They have the same numbers in README.md, saved/ and tests/saves/.
//
// 1. The first, in which a boleto that wasn't paid is just `failed`.
// 2. Late boletos: `Payment.unpaid` and `clearing_late`.
// 3. Endings that reach every invoice: `Account.final_failures`.
// 4. Dropped retries: `Payment.dropped` and `State.due_again`.
// 5. Call-offs: `Invoice.called_off`.
// 6. Agreements: `Account.agreements`.
// 7. New cards: `Account.cards`, `Retries.is_revoked` and `has_failed_charge`. This is the current
//    one, since saved/0008 only renames a type.
//
// A default can't make up for what 3 and 7 added. So `final_failures` and `cards` are optional, and
// none marks a save for `upgrade` to fill in. No other file looks at whether they're there.
//
// A `version` on Account would put it beyond the proof that saving loses nothing. So would another
// type to read saves into, unless every `save` copied the whole account into that type too.

part of steward

// Every account that a caller holds is current, since each call that makes or edits one claims so.
spec fn Account.is_current(self) -> Bool { @final_failures is not none and @cards is not none }

spec fn Account.endings(self) -> Set<Ending> { @final_failures else Set<Ending>() }

spec fn Account.card_ids(self) -> Set<Id> { @cards else Set<Id>() }

// Adds an item to one of those two sets. Returns false if it's a repeat.
fn add_if_new<T: Key + Owned + Copy>(edit field: Set<T>?, item: T) -> Bool {
  claim old field is some(before)
    and field is some(after)
    and result == not before.has(item)
    and every other: T { after.has(other) == (before.has(other) or other == item) }
  claim result or identical(field, old field)

  edit items = field else panic("load_account fills this in")
  if items.has(item) { return false }
  items.add(item)
  true
}

fn Account.upgrade(edit self) {
  claim @is_current()

  endings = @final_failures.take() else recover_endings(edit @invoices)
  if @cards is none {
    prepare_for_cards(edit @invoices, endings)
    @cards = Set<Id>()
  }

  @final_failures = endings
}

// Before layout 3, an ending reached only its own invoice, and its report wasn't kept. Its reason
// is unknown, so it's for good, as a revocation's is. But it's listed as an invalid method, so that
// no revocation is taken for its repeat (rule 9).
fn recover_endings(edit invoices: Invoices) -> Set<Ending> {
  claim every ending in result { ending.reason is :invalid_method }

  var endings = Set<Ending>()

  // Invoices are in the order of their first reports, so those that come before an ended one were
  // known at its ending. Those that come after may not have been.
  var ended_ahead = invoices.count((_, invoice) => invoice.retries.have_ended())
  for id, edit invoice in invoices {
    if ended_ahead == 0 { break }
    if invoice.retries.have_ended() {
      ended_ahead -= 1

      // It may have been over any payment that has an outcome, and a repeat has to change nothing.
      for payment, state in invoice.balance.payments {
        if state is not :failed | :confirmed(_) { continue }
        endings.add(Ending { invoice: id, payment, reason: :invalid_method })
      }
    }

    invoice.retries.revoke()
  }

  endings
}

// Before layout 7, invoices didn't record whether a charge had failed, or why their retries had
// ended. Where the record can't tell, a new card doesn't get the invoice charged (rules 9 and 14).
fn prepare_for_cards(edit invoices: Invoices, endings: Set<Ending>) {
  // Nothing says which invoices were known at a revocation, so it may have reached any whose
  // retries have ended.
  has_revoked = endings.any(ending => ending.reason is :authorization_revoked)
  named = Set.of(endings.map(ending => ending.invoice))
  for id, edit invoice in invoices {
    if has_revoked and invoice.retries.have_ended() { invoice.retries.revoke() }
    if named.has(id) or shows_failed_charge(invoice) { invoice.retries.note_failed_charge() }
  }
}

// A failed payment may be a boleto that was pending and then not paid, but that shows hardship.
fn shows_failed_charge(invoice: Invoice) -> Bool {
  invoice.retries.is_due()
    or invoice.retries.made > 0
    or invoice.balance.payments.any(
      (_, payment) => payment is :dropped or (payment is :failed and not invoice.shows_hardship)
    )
}
