// Brings up to date an account that an earlier version saved. `load_account` calls this itself,
// since giving Account a `version` would put it beyond the proof that saving loses nothing.

part of steward

// An ending used to reach only its own invoice, and its report wasn't kept. Its reason is
// unknown, so it's for good, as a revocation's is. But it's listed as an invalid method, so
// that no revocation is taken for its repeat (rule 9).
fn Account.recover_endings(edit self) {
  claim @final_failures is some(heard)
    and every ending in heard { ending.reason is :invalid_method }

  var endings = Set<Ending>()

  // Invoices are in the order of their first reports, so those that come before an ended one were
  // known at its ending. Those that come after may not have been.
  var ended_ahead = @invoices.count((_, invoice) => invoice.retries.have_ended())
  for id, edit invoice in @invoices {
    if ended_ahead == 0 { break }
    if invoice.retries.have_ended() {
      ended_ahead -= 1

      // It may have been over any payment that has an outcome, and a repeat has to change nothing.
      for payment, state in invoice.balance.payments {
        if state is not :failed | :confirmed(_) { continue }
        endings.add(Ending { invoice: id, payment, reason: :invalid_method })
      }
    }

    invoice.retries.revoke()
  }

  @final_failures = endings
}

// Invoices didn't record whether a charge had failed, or why their retries had ended. Where the
// record can't tell, a new card doesn't get the invoice charged (rules 9 and 14).
fn Account.prepare_for_cards(edit self) {
  claim @is_current()

  endings = @final_failures else panic("load_account fills this in first")

  // Nothing says which invoices were known at a revocation, so it may have reached any whose
  // retries have ended.
  has_revoked = endings.any(ending => ending.reason is :authorization_revoked)
  named = Set.of(endings.map(ending => ending.invoice))
  for id, edit invoice in @invoices {
    if has_revoked and invoice.retries.have_ended() { invoice.retries.revoke() }
    if named.has(id) or shows_failed_charge(invoice) { invoice.retries.note_failed_charge() }
  }

  @cards = Set<Id>()
}

// A failed payment may be a boleto that was pending and then not paid, but that shows hardship.
fn shows_failed_charge(invoice: Invoice) -> Bool {
  invoice.retries.is_due()
    or invoice.retries.made > 0
    or invoice.balance.payments.any(
      (_, payment) => payment is :dropped or (payment is :failed and not invoice.shows_hardship)
    )
}
