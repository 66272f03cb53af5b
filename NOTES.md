# Notes

## Rules that must always hold
1. My line is restricted only after a warning has reached me, and all the grace it gave has passed.
2. My line is never restricted, or kept restricted, over an amount that I dispute. Once that amount
   has come out of the dispute, it takes a warning that covers it, delivered and with all its grace.
3. I'm not cut off before the date that I promised, or while my payment is clearing. Within the
   policy's wait, my line is never restricted or kept restricted where that same payment, confirmed,
   would have spared it. This compares one decision, and doesn't look back to earlier days.
4. Once I've paid an invoice in full, every step to collect it stops.
5. I'm never contacted more often in a week than the cap allows.
6. When I ask to cancel, the plan is canceled at once, whatever I've been offered.
7. A retry, even one that's already queued, never charges me for more than my undisputed debt, while
   the fate of another payment of that invoice is unknown, or while my promise holds that invoice.
8. Repeating a report that was accepted, however much later, changes nothing. The one exception is
   the first repeat of a revocation that was saved without its reason, which counts as new.
9. Once I've revoked permission, no invoice already on my account is retried.
10. While I meet my installments on time, those invoices are never retried and never get my line
    restricted. Once I've met the first, they don't keep it restricted.
11. My installments add up to exactly the agreed total. While the agreement runs, no notice, even one
    that's already queued, asks me to pay more on it than an installment's remainder.
12. If I pay the first installment and miss a later one, those invoices restrict my line only after
    a new warning and all its grace.
13. Once I've given a new card, an invalid method that was reported before it no longer stops my
    retries. Rule 9 comes first where an older save can't tell it from a revocation.
14. A new card never gets me charged for an invoice that has only been reported as not paid.

## Other rules
These are the ones that neither SPEC.md nor README.md gives.

Timing
- The policy's hours are in the customer's time zone. A retry or a restriction starts only in those
  hours, on a banking day.
- Warnings go first, then notices of installments, then offers, then reminders.
- A week is any 168 hours, and a notice counts when the library asks for it.
- A warning is repeated every `reminder_gap_days` until one is delivered.
- Grace starts on the day after delivery. A new policy can lengthen it, and can't shorten it.
- A grace period or a promise that ends while the banks are closed runs to the next banking day, and
  its `clearing_days` come after that.

Money
- Each invoice stands alone, so `tolerated_amount` and the limits on reminders, retries and promises
  apply to each.
- A confirmation is final, and overrides a failure. Report a chargeback as a new invoice, and each
  new attempt to pay under a new id. If a boleto that's paid late then fails, it's retried as any
  pending payment would be.
- Report a credit or a write-off as a confirmed payment, and never by ending a dispute that wasn't
  opened.
- A cancellation ends the plan and not the debt. Reminders, retries, agreements and their notices go
  on.
- A promise is refused if its date has passed by the time that it's reported.
- A payment's first pending report fixes its amount. While it's clearing, one with another amount is
  refused, so report any more money under a new id. A confirmation may be for any amount.
- A warning is for the whole undisputed debt, so that it stands if a payment fails.
- Money that's clearing goes first to what was warned of, whenever a dispute over the rest ends, and
  `tolerated_amount` applies to what's left of that. The status names the payment as the protection,
  ahead of a promise or a grace period. If it fails or its wait runs out, the warning stands, with
  no new grace. What came out of the dispute gets its own warning once the payment is confirmed.

Retries and offers
- A retry restores a line only once it's reported as pending or confirmed.
- A retry that has been due for longer than its wait holds off no restriction, even if it's made in
  that same decision. If clearing payments hold it up, it also stops counting when the wait for one
  of them runs out. The break of an agreement that held it up gives it no new wait, so one decision
  can restrict and retry.
- An invalid method or a revoked authorization counts even if that payment had already failed or
  been confirmed. It's a repeat only if it has the same invoice, payment and reason as an earlier
  one. The account knows of an invoice from the first accepted report that names it.
- A retry that's called off stays unanswered until its outcome or its drop is reported.
- A dropped retry falls due again that day, under a new id and for what's left, unless another
  failure has set a date. Whatever holds up a retry holds it up. If the bank reports on it after
  all, that counts as for any payment.
- A new card's retry falls due in place of any other date. Whatever holds up a retry holds it up.
- A charge has failed if a failure was reported for any reason but "not paid". A stale report, of a
  payment that was already confirmed or had failed for good, counts only if it ends retries.
- A retry that's unanswered when a new card comes doesn't count toward the new limit. The card's
  retry waits for it, and takes the date that its failure or drop sets.
- A payday's schedule is a fixed date, the end of the month or its nth working day. A fixed date is
  preferred where both fit, and once any schedule has repeated, one-off payments are left out. With
  no payday expected within `max_payday_wait_days`, the retry uses `retry_gap_days`.
- A schedule that has had no Saturday pay keeps to banking days, even if another of the customer's
  has had some.
- A plan is offered only after a lack of funds or an unpaid boleto. It's the cheapest that costs
  less than the customer's and covers their data. If they accept, the service changes the plan, and
  what they already owe stays the same.

Agreements
- An agreement runs until it's broken or all of its invoices are settled. Its installments fall
  monthly on the first one's day, or on a shorter month's last.
- It's refused if it has fewer than two installments, more than `max_installments`, one below
  `min_installment` or one after the year 9999; if its first date has passed or is more than
  `max_promise_days` ahead; if it names no invoice, one twice, one with no failed charge or one that
  has been in an agreement; if its total is less than they owe or more than they were billed; or if
  its id was accepted with other terms. The order of its invoices is one of the terms.
- An installment's remainder is what the invoices owe, less what's clearing within its wait, less
  the later installments, so it includes what's left of the earlier ones. It's never more than
  what's undisputed and not clearing. Money that's clearing counts only toward its own invoice.
- An installment is met while its remainder is at most `tolerated_amount`. It's overdue once a
  promise for its date would have run out.
- A promise that was made before an agreement still counts.
- An installment gets its notice however small its remainder is. Each invoice in turn takes all it
  has that's undisputed and not clearing, and one that takes nothing is left out.
- An installment falls due even if the hours and the weekly cap left no room for its notice. No
  promise or unanswered retry holds that notice up. It doesn't count toward the limit on reminders,
  or put off the next one.
- Once the first installment is met, the status names the agreement as the protection of an invoice
  that has no other.
- A decision says that an agreement is broken just after any change to the line, and collection
  resumes in that decision. A warning that the break takes off doesn't count, whenever it's
  delivered.

The sample service
- An event with a bad argument drops only itself, as a refused one does. Every refusal is returned.
- The notice of an installment leaves the queue with its own number and date, and may ask for more
  than it was queued for. If it's dropped, that installment gets no other notice.
