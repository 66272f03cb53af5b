// The steps of `report`.

part of steward

// A payment or a dispute may overtake the report of the failed charge, so any of them can be the
// first news of an invoice. The change is made to a draft, so that a refusal leaves no trace.
// This and both `change_balance`s are inline so that the proof of `report` follows each change.
inline fn Account.change_invoice<E>(edit self, id: Id, change: fn(edit Invoice) fails E) {
  var draft = copy @invoices.get(id) else Invoice.new()
  change(edit draft)
  @invoices[id] = draft
}

inline fn Account.change_balance<E>(edit self, id: Id, change: fn(edit Balance) fails E) {
  @change_invoice(id, (edit invoice) => invoice.change_balance(change))
}

// The library doesn't know which card pays which invoice, so the news reaches them all. It counts
// even if that payment's fate was already known.
fn Account.end_retries(edit self, ending: Ending) {
  claim record.differ_only_in_retries(old @invoices, @invoices)
  claim every id, invoice in @invoices {
    invoice.retries.is_end_of((old @invoices)[id].retries, ending, id)
  }

  for id, edit invoice in @invoices {
    invariant every done, each in @invoices {
      was = (old @invoices)[done].retries
      if _rest.has(done) { each.retries == was } else { each.retries.is_end_of(was, ending, done) }
    }

    if ending.reason is :invalid_method { invoice.retries.end() } else { invoice.retries.revoke() }
    if id == ending.invoice { invoice.retries.note_failed_charge() }
  }
}

fn Account.restart_retries(edit self, today: Day) {
  claim record.differ_only_in_retries(old @invoices, @invoices)
  claim every id, invoice in @invoices {
    invoice.retries.is_restart_of((old @invoices)[id].retries, today)
  }

  for _, edit invoice in @invoices {
    invariant every done, each in @invoices {
      was = (old @invoices)[done].retries
      if _rest.has(done) { each.retries == was } else { each.retries.is_restart_of(was, today) }
    }

    invoice.retries.restart(today)
  }
}

fn Account.record_delivery(edit self, notice: NoticeId, now: Instant) {
  claim fails == (notice > @contacts.times.size)
  claim if fails { identical(self, old self) }
  claim @invoices.keys() == (old @invoices).keys()
  claim every id, invoice in @invoices {
    was = (old @invoices)[id]
    invoice.differs_only_in_warnings(was)
      and (fails or record.marks_delivered(notice, now, was.warnings, invoice.warnings))
  }

  if notice > @contacts.times.size { fail UnknownNotice { notice } }
  for _, edit invoice in @invoices { invoice.record_delivery(notice, now) }
}
