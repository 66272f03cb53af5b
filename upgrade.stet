// Brings up to date an account that an earlier version saved. `load_account` calls this itself,
// since giving Account a `version` would put it beyond the proof that saving loses nothing.

part of steward

// A final failure used to bar only its own invoice, and its report wasn't kept.
fn Account.recover_final_failures(edit self) {
  claim @final_failures is not none

  var failures = Set<FinalFailure>()

  // Invoices are in the order of their first reports, so those that come before a barred one were
  // known when it was barred. Those that come after may not have been.
  var barred_ahead = @invoices.count((_, invoice) => invoice.retries.have_ended())
  for id, edit invoice in @invoices {
    if invoice.retries.have_ended() {
      barred_ahead -= 1

      // It may have been over any payment that has an outcome, and a repeat has to change nothing.
      for payment, state in invoice.balance.payments {
        if state is not :failed | :confirmed(_) { continue }
        for reason in [FailureReason.invalid_method, :authorization_revoked] {
          failures.add(FinalFailure { invoice: id, payment, reason })
        }
      }
    }

    if barred_ahead > 0 { invoice.retries.end() }
  }

  @final_failures = failures
}

// Invoices didn't record whether a charge had failed, or why their retries had ended.
fn Account.prepare_for_cards(edit self) {
  for _, edit invoice in @invoices {
    if invoice.retries.have_ended() { invoice.retries.revoke() }
    if invoice.retries.is_due() or invoice.retries.made > 0 { invoice.retries.note_failed_charge() }
  }

  @cards = Set<Id>()
}
