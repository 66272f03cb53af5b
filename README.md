# Lapsing Subscription Steward
A library for a Go billing service, which decides how to handle a phone plan after a missed payment.
The service reports what has happened, and the library says when to retry, remind, warn, offer a
cheaper plan, ask for an installment, restrict, restore or cancel. The service keeps the money, the
messages and the clock.

## Build it and run the demo
The library is written in Stet, and compiles to a plain Go package, with no cgo.

    stet release steward.stet --lib go -o dist/go
    cd hosts/go
    go run .
    go test .

hosts/go is a small billing service, and its demo follows five customers for six weeks. To start
your own, copy the `require` and `replace` lines from its go.mod, and its policy.go and billing.go.

## Call it
Keep one `Account` for each phone plan. With its error checks left out, a first call looks like this:

```go
account, _ := steward.NewAccount(steward.ZoneBrasilia) // Later, steward.LoadAccount(saved).
defer account.Close()

account.Report(policy, steward.EventChargeFailed{
	Invoice: "mar", Payment: "first", InvoiceTotal: 89_90, // Amounts are in centavos.
	Reason: steward.FailureReasonInsufficientFunds,
}, now)
decision, _ := account.Decide(policy, customer, now)
saved, _ := account.Save()
```

[src/messages.stet](src/messages.stet) lists the events and instructions, and
[src/policy.stet](src/policy.stet) the settings, which include the bank holidays. List those of the
last six months too, since paydays are predicted from them. Events may be repeated, late or out of
order. `Status` shows what's owed, what protects the line, when the next retry is and the schedule of
each running agreement. [NOTES.md](NOTES.md) has the finer rules.

List pay that came on a Saturday under that Saturday's date. If its schedule next falls on a
Saturday, the retry then waits for the banking day after. There are two limits:
- A customer with no Saturday among the last six months' paydays is taken to be paid on banking days
  only. If her payday then falls on a Saturday, the retry may be on the Friday, before she's paid.
- Saturday pay fits only a schedule that names that Saturday. So pay that's due on a Sunday or a
  holiday, and comes on the Saturday before, can suggest the wrong schedule, and a retry that's a day
  or two early.

A customer who's behind can agree to pay off several invoices in monthly installments, within the
policy's `MaxInstallments` and `MinInstallment`:

```go
err := account.Report(policy, steward.EventAgreementMade{Agreement: "deal", Terms: steward.Terms{
	Invoices: []string{"mar", "apr"}, Total: 200_00, Installments: 3,
	FirstDate: steward.TimeDate{Year: 2027, Month: 4, Day: 12},
}}, now) // If it's refused, err is an AgreementRefusal that says why.
```

Those invoices are then collected only by `RequestInstallment`, whose `Shares` say how much to pay on
each. Report the payments against the invoices, since an overpayment isn't moved. If an installment
is missed, a decision says `BreakAgreement`, and the usual collection resumes. An earlier release
would lose an account's agreements, so don't roll back once one has been accepted.

A boleto that went unpaid can still be paid. If a payment has only ever been reported as not paid, a
pending report under its id counts like any other, for its own amount and from the day it's
reported. Every other pending report that follows a failure is stale. There are two limits:
- Once that boleto is pending, another "not paid" can't be told from a repeat, so it changes
  nothing. The line stays protected until `PendingDays` run out, and the invoice's retries stay on
  hold even after that. A failure for any other reason ends both at once. If it's paid again after a
  bounce, report that under a new id.
- Earlier versions saved no reason for a failure, so the failures that they recorded are final.
  Report a late payment of such a boleto, and its confirmation, under one new id.

A revoked authorization or an invalid method ends the retries of every invoice that the account
knows of at that moment: the first for good, and the second until there's a new card. There are four
limits:
- An invoice that's first reported afterward is retried as usual, and a repeat of that report
  doesn't reach it. If permission is still withdrawn, report that as the reason for its own failure.
- The first versions ended only the retries of the invoice that was named. Loading such an account
  also ends those of the invoices that were first reported before that one. To reach the rest,
  report the revocation again.
- Nor did they save which of the two reasons it was. So once such an account is loaded, the first
  revocation under each payment id counts as new, even if it's a repeat, and reaches every invoice
  that's known by then. Later repeats change nothing, and nor does a repeat of an invalid method.
- That can't be applied if a release in between has loaded that account and saved it again. It then
  lists both reasons as reported, so a revocation under one of those old payment ids returns no
  error and does nothing. For any account that dates from the first versions and may have been saved
  since, report a revocation under a payment id that its invoice has never had, and keep that id for
  its repeats. Do the same for any revocation that you've already reported on such an account.

When the customer gives a new card, report `steward.EventCardAdded{Card: id}`. Use a new id each
time, even for a card that they've had before, or it's taken for a repeat. Each known invoice's
count of retries starts again, and unless permission was revoked, a retry falls due that day if a
charge of it has failed. The release before new cards can't load what this one saves, with or
without a card, so don't roll back to it or run the two together. There are three limits:
- A failure doesn't say which card it was about. So a new one counts even if it was for a charge to
  the old card, and an invalid method ends the retries again, until the next new card.
- Earlier versions didn't save which invoices a revocation had reached. If an account that they
  saved has had one, a new card undoes none of the endings that they recorded. Nor does it if the
  ending comes from the first versions, which didn't save its reason.
- They didn't save whether a charge had failed either, so a new card retries only where their record
  shows it. Above all, a lack of funds that was never retried looks just like a boleto that bounced,
  once another invoice's invalid method has ended its retries. To have such an invoice retried,
  report its failure under a new payment id before you report the card.

The service has to do its part:
- Call `Decide` after reporting, and again at `decision.NextCheck`. If an event is refused, go on
  with the others, and decide all the same.
- Store `saved` and queue `decision.Instructions` in one transaction, one at a time for each
  account. An instruction is given only once.
- Skip each queued job that a later instruction calls off, as `goesOut` in billing.go does.
  Otherwise a customer who has just paid can still be charged.
- When a decision calls off a retry that's still queued, report `RetryDropped` and decide again in
  the same transaction, as `decide` in billing.go does. If the retry has gone to the bank, report
  only its outcome.
- When an agreement is accepted, drop the reminders, warnings and offers that are still queued for
  its invoices, as `goesOut` in billing.go does. They ask for the whole debt. `Report`
  accepts a pointer to an event too, so look for both.
- After each decision, call `AmountDue` for each notice of an installment that's still queued, as
  `currentInstallments` in billing.go does. Send the notice with the latest remainder and shares, or drop
  it if there's no remainder. Otherwise a customer who has just paid is asked to pay again.
- Set your own limit on new cards. The library has none, and each card can bring a charge and put
  off a restriction.
- Word a warning to ask for its `Amount` less its `Clearing`, and for all of it if that fails.
- Carry the instructions out promptly and in order, and report each retry's outcome and each
  warning's delivery. A retry's wait starts again after a drop, so empty the queue promptly.
  Otherwise a customer who keeps getting queued retries dropped can put off a restriction.

## What's proved
These hold for every call that returns, whatever the policy, the time zone, the clock and the record.

Restrictions
- A line is restricted, or left restricted, only over an invoice that has a delivered warning. Only
  a warning's own receipt marks it as delivered.
- The grace of each of that invoice's delivered warnings has passed, and so has each date promised
  for it, with `ClearingDays` more banking days after each. Grace is in calendar days. Banking days
  leave out weekends and the policy's holidays.
- That invoice owes more than the tolerated amount, leaving out open disputes, any payment that has
  been pending for at most `PendingDays` banking days, and what has come out of a dispute since the
  warning was sent. If a dispute's end is reported before its opening, the whole debt counts as
  having come out of it.
- Such an invoice does restrict an active line, in the policy's hours on a banking day, unless an
  agreement spares it or a retry goes first.
- A retry goes first for at most `PendingDays` banking days from the day it fell due, after any
  promise, and as long again from the day it's made. A drop, a failure or a new card can start that
  wait again, so there's no limit on the whole delay.
- A decision, at any hour, restores the line if there's no such invoice. One in a running agreement
  whose first installment is met doesn't count.
- The line is never restricted or restored without an instruction to the service.
- Confirming a payment that's clearing, for the same amount and within its wait, makes no difference
  to whether a decision at that moment leaves the line restricted.

Collection
- No retry or notice is for an invoice that's paid or wholly disputed, and none asks for more than
  the undisputed debt. When an invoice is settled, the next decision tells the service to stop
  collecting it, and no later one does.
- No retry is made while another payment or retry of the invoice has no outcome, or until each date
  promised for it has passed, with `ClearingDays` more banking days.
- Once a revoked authorization is first accepted, no invoice that's on the account at that moment is
  ever retried. After an invalid method, none is until there's a new card.
- No retry is for an invoice that has only been reported as not paid, with or without a new card.
- A new card is never refused. For each known invoice, it undoes an invalid method and starts the
  count of retries again. It doesn't change the line, or anything about an invoice but its retries.
- The card makes a retry due that day for each unpaid invoice whose charge has failed, unless a
  revocation has reached it or the policy allows no retries. That it's then made is only tested.
- A decision, at any hour, calls off an unanswered retry in these cases and no others: another
  payment of its invoice is pending, it's for more than the undisputed debt, a revocation or an
  invalid method has ended the invoice's retries, or a promise or a running agreement holds the
  invoice. No later decision calls it off again, and a settled invoice gets only its stop.
- A warning says exactly how much of its amount is clearing within its wait, which is never all.
- Every notice is counted, and none takes any seven days over the cap. Notices and retries keep to
  the policy's hours.
- A request to cancel is never refused, and is the first instruction of the next decision. A
  canceled line is never restricted, restored, warned or made an offer.

Agreements
- The installments that `Status` gives add up to exactly the agreed total, are equal but for the odd
  centavos in the first, and have the dates and remainders that NOTES.md describes.
- Until an agreement is broken, its invoices get no retry, reminder, warning or offer, and start no
  restriction. Nor do they keep the line restricted, as long as the first installment is met.
- A notice of an installment gives its date, and asks for exactly its remainder. Its shares add up to
  that, and each is within what an invoice of the agreement has that's undisputed and not clearing.
  It's sent only from the reminder gap before that date until the installment is overdue, never twice
  and never once the agreement is broken.
- `AmountDue` gives exactly the remainder of the installment on that date, with shares that keep to
  the same rules. It gives nothing if there's no such installment, or the agreement is broken.
- A decision, at any hour, breaks an agreement if an overdue installment isn't met, and never
  otherwise. It tells the service, and no later decision does. The agreement stays broken, even if
  the customer catches up.
- If the first installment is met at that moment, every earlier warning about its invoices is taken
  off the record, so they restrict the line only after a new one and all its grace. Otherwise the
  warnings stay as they were.

The record, which those rules go by
- An event is refused only if its amount conflicts with the record, it's a new promise outside the
  policy or during an agreement, a receipt for a notice that wasn't sent or a drop under an id that
  its invoice doesn't have. An agreement is refused in just the cases that NOTES.md lists. A refused
  event changes nothing, and nor does the drop of anything but an unanswered retry.
- An accepted event goes on the record with its own amount, unless it's a repeat or an outcome has
  overtaken it. A pending payment, a promise and a warning's receipt get their own dates too. The
  date of a failure, which times the first warning and the retry, is only tested.
- Every other total, payment, dispute, promise, agreement and warning is kept, except that what
  comes out of a dispute is excluded from earlier warnings.
- A decision records each retry and warning as it instructed it, with the amount of the one and the
  grace of the other, and changes nothing that was reported, apart from the warnings that a broken
  agreement takes off.
- Repeating an accepted event changes nothing, whatever has been reported or decided since.
- What `Save` returns always loads, and gives the same account.
- Loading a save of any version puts no revocation on the record that the save doesn't list, so no
  other is taken for a repeat.

The proofs stop in these places:
- They say when a retry or a notice mustn't go out, and not that one ever does. Nor do they show
  that a retry falls due on the right day, except just after a new card.
- They compare a clearing payment with a confirmed one for a single decision, and not over the days
  that follow.
- They don't cover what an earlier version recorded or saved, so the first repeat of a revocation
  that was saved with no reason does count. An earlier version could also ignore an invalid method
  or a revocation for a payment that already had an outcome. Report that again, under a new payment
  id, to end the retries. It also left a warning standing if a dispute's end came before its opening,
  and those warnings still stand. What a new card does for such an account is only tested.
- They end at the instructions. A job that waits in the service's queue can go out of date, so a
  queued reminder or warning may ask for money that has since been paid or disputed. Keeping an
  installment's notice up to date is the service's job.
- They take the service's word for the time, the holidays and what has happened.

## What's only tested
- That retries happen, a new card's included, on the right dates and within their limit, and that a
  first warning is sent when it's due. An independent auditor checks those, and most of the rules
  above, from the events and instructions alone. Its random histories have every time zone,
  holidays, a payday on a fixed date, changes of policy and a clock that's set back.
- That an account that was saved before new cards gets the same decision as it would have, and that
  a new card gets it no retry that a fuller record wouldn't, in random histories.
- That a customer gets at most one notice a day and a limited number of reminders, that a promise
  holds reminders, warnings and offers, and that a reminder leaves out what's clearing. The auditor
  checks these too.
- That each retry is made on the date that `Status` gives, if the service follows `NextCheck`. It
  gives none while the invoice's agreement runs.
- That the predicted payday follows a schedule that best fits six months of pay, with or without a
  one-off payment, and with or without Saturdays. Where two schedules fit equally well, it may be the
  wrong one.
- That a dropped retry falls due again and doesn't count toward the limit, and that a call-off comes
  before any new retry and only once in a decision. The auditor checks these too.
- That each installment does get its notice, after any first warning that's due, with the remainder
  divided in the agreement's order, there and in `AmountDue`. That a decision names each broken
  agreement only once, and that `Status` lists just the running ones. The auditor checks these too.
- That no charge leaves the Go caller's queue for an invoice whose retries have ended, while another
  payment is pending, before a promised date is over or for more than is undisputed, in random
  histories.
- That an installment's notice leaves the Go caller's queue with just the remainder as of the latest
  decision, and that no other notice on a running agreement leaves it, in random histories.
- That a refused event drops only itself in the Go caller, and that a pointer to an event has the
  same effect as the event, in random calls.
- That the Go caller skips just the queued jobs that were called off, in random backlogs.
- By examples alone: two paydays a month, when reminders, offers and later warnings are sent, which
  plan is offered, which reason a refusal gives, that an installment's notice goes before an offer,
  the rest of `Status` and `NextCheck`, loading older accounts and the rest of the Go caller.

Arguments are checked on every call, and a bad one gives `ErrInvalidArgument`. An amount is at most
a billion reais, and a period in the policy at most 366 days. Arithmetic is checked at run time too.
