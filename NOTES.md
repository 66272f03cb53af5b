# Notes

## Open questions
- **Should Saturday pay also fit a date on the Sunday after?** Some employers bring Sunday's pay
  forward to Saturday. The ticket fits a Saturday only to a schedule that names it, so such a
  customer can be retried a day or two before she's paid. Fitting both would let a fixed date tie
  with the fifth working day more often, and win.

## Rules that must always hold
1. My line is restricted only after a warning has reached me, and all the grace it gave has passed.
2. My line is never restricted, or kept restricted, over an amount that I dispute.
3. I'm not cut off while my payment is clearing, or before the date that I promised.
4. Once I've paid an invoice in full, every step to collect it stops.
5. I'm never contacted more often in a week than the cap allows.
6. When I ask to cancel, the plan is canceled at once, whatever I've been offered.
7. I'm never charged again while an earlier payment's fate is unknown, or for more than I owe.
8. Repeating a report that was accepted, however much later, changes nothing. The one exception is
   the first repeat of a revocation that was saved without its reason, which counts as new.
9. My line is never restricted over an amount that came out of a dispute until a warning that covers
   it has reached me and its grace has passed.
10. While my payment is clearing, within the policy's wait, my line is never restricted or kept
    restricted where that same payment, confirmed, would have spared it. This compares one decision,
    and doesn't look back to earlier days.
11. Once I've revoked permission, no invoice already on my account is retried.
12. A retry that's still queued never charges me while another payment of that invoice is pending,
    or for more than my undisputed debt.
13. While I meet my installments on time, those invoices are never retried and never get my line
    restricted. Once I've met the first, they don't keep it restricted.
14. My installments add up to exactly the agreed total, and while the agreement runs, I'm never
    asked to pay more on it than an installment's remainder.
15. If I pay the first installment and miss a later one, those invoices restrict my line only after
    a new warning and all its grace.
16. Once I've given a new card, an invalid method that was reported before it no longer stops my
    retries. Rule 11 comes first where an older save can't tell it from a revocation.
17. A new card never gets me charged for an invoice that has only been reported as not paid.
18. A retry that's still queued never charges me while my promise holds that invoice.
19. A notice that's still queued never asks me for more on a running agreement than an installment's
    remainder.

## Other rules
Timing
- Notices, retries and restrictions start only in the policy's hours, in the customer's time zone.
  Retries and restrictions also need a banking day. Restoring and canceling happen at any time.
- A customer gets at most one notice a day. Warnings go first, then notices of installments, then
  offers, then reminders.
- A week is any 168 hours, and a notice counts when the library asks for it.
- A warning is repeated every `reminder_gap_days` until one is delivered.
- Grace starts on the day after delivery. If two warnings about an invoice arrive, the later grace
  holds. A new policy can lengthen a grace period, and can't shorten one.
- A grace period or a promise that ends while the banks are closed runs to the next banking day.
  Both then run for `clearing_days` more, in case of a payment that nobody has seen yet.

Money
- Each invoice stands alone. An overpayment isn't moved to another, and `tolerated_amount` and the
  limits on reminders, retries and promises apply to each.
- A confirmation is final, and overrides a failure. Report a chargeback as a new invoice, and each
  new attempt to pay under a new id. A boleto that's paid late keeps its id, and if it then fails,
  it's retried as any pending payment would be. One that's paid again after a bounce takes a new id.
- Report a credit or a write-off as a confirmed payment, and never by ending a dispute that wasn't
  opened.
- A dispute protects only its own amount. The rest is still collected, and can lead to a
  restriction.
- A cancellation ends the plan and not the debt. Reminders, retries, agreements and their notices go
  on, and warnings, offers and restrictions stop.
- A payment may stay unconfirmed for `pending_days`. After that the line can be restricted, though
  the customer isn't charged again until the payment's fate is known.
- An amount that comes out of a dispute needs a new warning and a new grace period. If a
  dispute's end is reported before its opening, its amount isn't known, so that goes for all that's
  still owed on the invoice.
- A promise is refused if its date has passed by the time that it's reported.
- A promise restores the line, and holds its invoice's notices and retries. A later promise never
  shortens an earlier one.
- A payment that's clearing counts for its own amount, so a token payment doesn't restore a line.
  Its first pending report fixes that amount. While it's clearing, one with another amount is
  refused, so report any more money under a new id. A confirmation may be for any amount.
- A warning is for the whole undisputed debt, so that it stands if a payment fails. It also says how
  much of that is clearing within its wait, so that the message can ask for the rest.
- Money that's clearing goes first to what was warned of, whenever a dispute over the rest ends, and
  `tolerated_amount` applies to what's left of that. The status names the payment as the protection,
  ahead of a promise or a grace period. If it fails or its wait runs out, the warning stands, with
  no new grace. What came out of the dispute gets its own warning once the payment is confirmed.

Retries and offers
- An unanswered retry holds off a new restriction, for up to `pending_days`. It restores a line only
  once it's reported as pending or confirmed.
- A retry that's due, and hasn't been made, holds off a new restriction too, for one such wait from
  the day on which it fell due, after any promise. After that it holds off nothing, even if it's
  made in that same decision. If clearing payments hold it up, it also stops counting when the wait
  for one of them runs out. A drop, another failure or a new card gives it a new date, and so a new
  wait. The break of an agreement that held it up doesn't, so one decision can restrict and retry.
- An invalid method or a revoked authorization counts even if that payment had already failed or
  been confirmed. It's a repeat only if it has the same invoice, payment and reason as an earlier
  one. The account knows of an invoice from the first accepted report that names it.
- A decision, at any hour, calls off an unanswered retry if another payment of its invoice is
  pending, however long for, if it's for more than is now undisputed, if the invoice's retries have
  been ended, or if a promise or a running agreement holds it. It says so once, before any new
  retry. A settled invoice gets only its stop. The retry stays unanswered until its outcome or its
  drop is reported.
- A dropped retry doesn't count toward the limit. It falls due again that day, under a new id and
  for what's left, unless another failure has set a date. Whatever holds up a retry holds it up.
- A report of a drop changes nothing unless that retry is unanswered. If the invoice has no payment
  with that id, it's also refused, or its repeat could drop a later retry, against rule 8. If the
  bank reports on a dropped retry after all, that counts as for any payment.
- A new card is always accepted, and is a repeat if the account has ever had its id. For each invoice
  that the account knows of, it undoes an invalid method and starts the count of retries again. If a
  charge of the invoice has failed, a retry falls due that day, in place of any other date. Whatever
  holds up a retry holds it up. The card undoes no revocation, restores no line, and changes no
  warning or grace.
- A charge has failed if a failure was reported for any reason but "not paid". A stale report, of a
  payment that was already confirmed or had failed for good, counts only if it ends retries.
- A retry that's unanswered when a new card comes isn't called off for that, and doesn't count toward
  the new limit. The card's retry waits for it, and takes the date that its failure or drop sets.
- Paydays are predicted from the last six months, as a fixed date, the end of the month or its nth
  working day. A fixed date is preferred where both fit, and once any schedule has repeated, one-off
  payments are left out. With none expected within `max_payday_wait_days`, the retry uses
  `retry_gap_days`.
- Pay that came on a Saturday counts toward the schedules that name that Saturday. If one of those
  next falls on a Saturday, the retry is on the banking day after. A schedule that has had no such
  pay keeps to banking days, even if another of the customer's has.
- A plan is offered only after a lack of funds or an unpaid boleto. It's the cheapest that costs
  less than the customer's and covers their data. If they accept, the service changes the plan, and
  what they already owe stays the same.

Agreements
- An agreement runs until it's broken or all of its invoices are settled. Its installments are
  equal, with the odd centavos in the first. They fall monthly on the first one's day, or on a
  shorter month's last.
- It's refused if it has fewer than two installments, more than `max_installments`, one below
  `min_installment` or one after the year 9999; if its first date has passed or is more than
  `max_promise_days` ahead; if it names no invoice, one twice, one with no failed charge or one that
  has been in an agreement; if its total is less than they owe or more than they were billed; or if
  its id was accepted with other terms. The order of its invoices is one of the terms.
- An installment's remainder is what the invoices owe, less what's clearing within its wait, less
  the later installments, so it includes what's left of the earlier ones. It's never more than
  what's undisputed and not clearing. Money that's clearing counts only toward its own invoice.
- An installment is met while its remainder is at most `tolerated_amount`. It's overdue once a
  promise for its date would have run out.
- While it runs, its invoices get no retry, reminder, warning or offer, and start no restriction.
  They can keep a line restricted only while the first installment isn't met. A new promise is
  refused, and an earlier one still counts.
- Each installment with a remainder, however small, gets one notice, from `reminder_gap_days` before
  its date until it's overdue. The remainder is divided among the invoices in the agreement's order,
  each taking all it has that's undisputed and not clearing. One that takes nothing is left out.
- That notice keeps to the hours and the weekly cap, and an installment falls due even if they left
  no room for it. No promise or unanswered retry holds it up. It doesn't count toward the limit on
  reminders, or put off the next one.
- The status gives the schedule of each running agreement. Once the first installment is met, it
  names the agreement as the protection of an invoice that has no other.
- A decision, at any hour, that finds an overdue installment not met breaks the agreement for good.
  It says so once, just after any change to the line, and collection resumes in that decision. If
  the first installment is met at that moment, earlier warnings about its invoices no longer count,
  whenever they're delivered. Otherwise they stand, with no new grace.

The sample service
- A refused event drops only itself, as does one with a bad argument. The others are kept, the
  decision is made, and every refusal is returned.
- An event has the same effect whether it's passed by value or as a pointer.
- An agreement drops the reminders, warnings and offers that are still queued for its invoices.
- The notice of an installment leaves the queue with its number and date, and asks for the remainder
  as of the latest decision, divided as a new notice would be. That may be more than it was queued
  for. It's dropped if by then there's none or the agreement is broken, and that installment gets no
  other notice.
