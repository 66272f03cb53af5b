# Lapsing Subscription Steward
This library decides how a Brazilian carrier handles a phone plan after a missed payment, so that it
doesn't cut off people whose payments are merely slow to clear. The carrier's Go billing service
reports what has happened, and the library says when to retry, remind, warn, offer a cheaper plan,
ask for an installment, restrict, restore or cancel. The service keeps the money, the messages and
the clock.

The rules that protect a customer, such as that no line is restricted without a delivered warning,
are [proved](#whats-proved). That retries and notices do go out, and on the right day, is
[only tested](#whats-only-tested).

## Run a first example
The library is written in Stet, and compiles to a plain Go package, with no cgo. With `stet` and
Go 1.24 or later installed, run these from the top of the project:

    stet release steward.stet --lib go -o dist/go
    cd hosts/go
    go run ./first

That runs this program, in which a customer who's paid on the 5th is short of funds on 1 March:

```go
// Follows one missed payment, from the failed charge to the retry that settles it.
package main

import (
	"fmt"
	"log"
	"time"

	"stet/steward"
)

func main() {
	policy := steward.Policy{
		WeeklyContactCap: 2, OpeningHour: 9, ClosingHour: 20,
		MaxReminders: 1, ReminderGapDays: 4,
		MaxRetries: 2, RetryGapDays: 5, MaxPaydayWaitDays: 20,
		WarnAfterDays: 7, GraceDays: 15, ClearingDays: 2, PendingDays: 3,
		OfferGapDays: 90,
	}
	customer := steward.Customer{Paydays: []steward.TimeDate{
		{Year: 2027, Month: 1, Day: 5}, {Year: 2027, Month: 2, Day: 5},
	}}
	now := time.Date(2027, time.March, 1, 12, 0, 0, 0, time.UTC) // It's 09:00 in Brasília.

	account, err := steward.NewAccount(steward.ZoneBrasilia)
	check(err)
	defer account.Close()

	check(account.Report(policy, steward.EventChargeFailed{
		Invoice: "mar", Payment: "first", InvoiceTotal: 89_90, // Amounts are in centavos.
		Reason: steward.FailureReasonInsufficientFunds,
	}, now))

	for {
		decision, err := account.Decide(policy, customer, now)
		check(err)
		for _, instruction := range decision.Instructions {
			fmt.Printf("%s %T%+v\n", now.Format("02 Jan"), instruction, instruction)
			if retry, ok := instruction.(steward.InstructionRetryCharge); ok {
				// A real service would charge the card here, and report the bank's answer.
				check(account.Report(policy, steward.EventPaymentConfirmed{
					Invoice: retry.Invoice, Payment: retry.Payment, Amount: retry.Amount,
				}, now))
			}
		}
		if decision.NextCheck == nil {
			return
		}
		now = *decision.NextCheck
	}
}

func check(err error) {
	if err != nil {
		log.Fatal(err)
	}
}
```

She's reminded at once and charged again on her payday, and then collection stops:

```text
01 Mar steward.InstructionRemind{Notice:1 Invoice:mar Amount:8990}
05 Mar steward.InstructionRetryCharge{Invoice:mar Payment:mar/retry-1 Amount:8990}
06 Mar steward.InstructionStopCollection{Invoice:mar}
```

The same folder, hosts/go, has a small sample service. There, `go run .` follows five customers for
six weeks, and `go test .` runs its tests. To start your own service, copy its policy.go and
billing.go, and the `require` and `replace` lines from its go.mod.

## What every service has to do
Keep one `Account` for each phone plan. `Save` returns it as text for you to store, and `LoadAccount`
reads that back. [src/messages.stet](src/messages.stet) lists the events and instructions, and
[src/policy.stet](src/policy.stet) the settings. `Status` shows what's owed, what protects the line,
when the next retry is and the schedule of each running agreement.

- Report each event as you learn of it. Events may be repeated, late or out of order.
- Call `Decide` after reporting, and again at `decision.NextCheck`. If an event is refused, go on
  with the others, and decide all the same.
- Store the saved account and queue `decision.Instructions` in one transaction, one at a time for
  each account. An instruction is given only once.
- Carry the instructions out promptly and in order, and report each retry's outcome and each
  warning's delivery.
- Word a warning to ask for its `Amount` less its `Clearing`, and for all of it if that fails.
- List the bank holidays in the policy. Include those of the last six months, since paydays are
  predicted from them.
- Set your own limit on new cards. The library has none, and each card can bring a charge and put
  off a restriction.

A job can go out of date while it waits in your queue, so do what [billing.go](hosts/go/billing.go)
does:
- Skip each queued job that a later instruction calls off, as `goesOut` does. Otherwise a customer
  who has just paid can still be charged.
- When an agreement is accepted, skip the reminders, warnings and offers that are still queued for
  its invoices too, since they ask for the whole debt. `Report` accepts a pointer to an event as well
  as the event, so look for both, as `isAgreement` does.
- When a decision calls off a retry that's still queued, report `RetryDropped` and decide again in
  the same transaction, as `decide` does. If the retry has gone to the bank, report only its outcome.
- After each decision, call `AmountDue` for each notice of an installment that's still queued, as
  `currentInstallments` does. Send the notice with the latest remainder and shares, or drop it if
  there's no remainder. Otherwise a customer who has just paid is asked to pay again.
- Empty the queue promptly. A retry's wait starts again after a drop, so a customer who keeps getting
  queued retries dropped can put off a restriction.

## Finer points
[NOTES.md](NOTES.md) has the rules that must always hold, and the details that aren't here.

### Agreements
A customer who's behind can agree to pay off several invoices in monthly installments, within the
policy's `MaxInstallments` and `MinInstallment`. Report `EventAgreementMade`, whose `Terms` give the
invoices, the total, the number of installments and the first date. If it's refused, the error is an
`AgreementRefusal` that says why.

Those invoices are then collected only by `RequestInstallment`, which is the notice of an
installment. Its `Shares` say how much to pay on each invoice. Report the payments against the
invoices, since an overpayment isn't moved. If an installment is missed, a decision says
`BreakAgreement`, and the usual collection resumes.

### Boletos that are paid late
A boleto that went unpaid can still be paid. If a payment has only ever been reported as not paid, a
pending report under its id counts like any other, for its own amount and from the day it's
reported. Every other pending report that follows a failure is stale.

Once that boleto is pending, another "not paid" can't be told from a repeat, so it changes nothing.
The line stays protected until `PendingDays` run out, and the invoice's retries stay on hold even
after that. A failure for any other reason ends both at once. If it's paid again after a bounce,
report that under a new id.

### Revocations, invalid methods and new cards
A revoked authorization or an invalid method ends the retries of every invoice that the account
knows of at that moment: the first for good, and the second until there's a new card. An invoice
that's first reported afterward is retried as usual, and a repeat of that report doesn't reach it. If
permission is still withdrawn, report that as the reason for its own failure.

When the customer gives a new card, report `EventCardAdded`. Use a new id each time, even for a card
that they've had before, or it's taken for a repeat. Each known invoice's count of retries starts
again, and unless permission was revoked, a retry falls due that day if a charge of it has failed.

A failure doesn't say which card it was about. So a new one counts even if it was for a charge to
the old card, and an invalid method ends the retries again, until the next new card.

### Pay that comes on a Saturday
List pay that came on a Saturday under that Saturday's date. If its schedule next falls on a
Saturday, the retry then waits for the banking day after. There are two limits:
- A customer with no Saturday among the last six months' paydays is taken to be paid on banking days
  only. If her payday then falls on a Saturday, the retry may be on the Friday, before she's paid.
- Saturday pay fits only a schedule that names that Saturday. So pay that's due on a Sunday or a
  holiday, and comes on the Saturday before, can suggest the wrong schedule, and a retry that's a day
  or two early.

## Older accounts
You can skip this section if this release made all of your accounts. The saved text has had seven
layouts. This release loads them all, and saves layout 7.

| Layout | What it added |
|-|-|
| 1 | It was the first. |
| 2 | It tells a boleto that went unpaid from a charge that failed. |
| 3 | It lists each revocation and invalid method, as `final_failures`. |
| 4 | It records the retries that were dropped. |
| 5 | It records the retries that were called off, as `called_off`. |
| 6 | It has `agreements`. |
| 7 | It has `cards`, and says which invoices were revoked and which have had a failed charge. |

Don't roll back to a release that saves an older layout, or run the two together. A release of
layout 6 can't load layout 7, with or without a card, and one before it would lose the agreements.

Loading can't recover what a layout didn't save, so these limits stay with an account afterward.

If it was saved in layout 1:
- The failures that it had recorded by then are final, since it has no reason for them. Report a late
  payment of such a boleto, and its confirmation, under one new id.

If it was saved in layout 1 or 2:
- A revocation or an invalid method ended only the retries of the invoice that was named. Loading
  also ends those of the invoices that were first reported before that one. To reach the rest, report
  the revocation again.
- It doesn't say which of those two reasons it was. So once it's loaded, the first revocation under
  each payment id counts as new, even if it's a repeat, and reaches every invoice that's known by
  then. Later repeats change nothing, and nor does a repeat of an invalid method. A new card undoes
  none of those endings.
- An older release, of any layout from 3 to 7, may have loaded it and saved it again with both
  reasons listed as reported. A revocation under one of those old payment ids then returns no error
  and does nothing. If that may have happened, report a revocation under a payment id that its
  invoice has never had, and keep that id for its repeats. Do the same for any revocation that you've
  already reported on such an account.
- It may have ignored an invalid method or a revocation for a payment that already had an outcome.
  Report that again, under a new payment id, to end the retries.
- It may have left a warning standing if a dispute's end came before its opening, and that warning
  still stands.

If it was saved in any of layouts 1 to 6:
- It doesn't say which invoices a revocation had reached. If it had had one, a new card undoes none
  of the endings that it had recorded.
- It doesn't say whether a charge had failed, so a new card retries only where its record shows one.
  Above all, a lack of funds that was never retried looks just like a boleto that bounced, once
  another invoice's invalid method has ended its retries. To have such an invoice retried, report its
  failure under a new payment id before you report the card.

## What's proved
These hold for every call that returns, whatever the policy, the time zone, the clock and the record.

### Restrictions
- A line is restricted, or left restricted, only over an invoice that has a delivered warning. Only
  a warning's own receipt marks it as delivered.
- The grace of each of that invoice's delivered warnings has passed, and so has each date promised
  for it, with `ClearingDays` more banking days after each. Grace is in calendar days. Banking days
  leave out weekends and the policy's holidays.
- That invoice owes more than the tolerated amount, leaving out open disputes, any payment that has
  been pending for at most `PendingDays` banking days, and what has come out of a dispute since the
  warning was sent. If a dispute's end is reported before its opening, the whole debt counts as
  having come out of it.
- Such an invoice does restrict an active line, in the policy's hours on a banking day, unless an
  agreement spares it or a retry goes first.
- A retry goes first for at most `PendingDays` banking days from the day it fell due, after any
  promise, and as long again from the day it's made. A drop, a failure or a new card can start that
  wait again, so there's no limit on the whole delay.
- A decision, at any hour, restores the line if there's no such invoice. One in a running agreement
  whose first installment is met doesn't count.
- The line is never restricted or restored without an instruction to the service.
- Confirming a payment that's clearing, for the same amount and within its wait, makes no difference
  to whether a decision at that moment leaves the line restricted.

### Collection
- No retry or notice is for an invoice that's paid or wholly disputed, and none asks for more than
  the undisputed debt. When an invoice is settled, the next decision tells the service to stop
  collecting it, and no later one does.
- No retry is made while another payment or retry of the invoice has no outcome, or until each date
  promised for it has passed, with `ClearingDays` more banking days.
- Once a revoked authorization is first accepted, no invoice that's on the account at that moment is
  ever retried. After an invalid method, none is until there's a new card.
- No retry is for an invoice that has only been reported as not paid, with or without a new card.
- A new card is never refused. For each known invoice, it undoes an invalid method and starts the
  count of retries again. It doesn't change the line, or anything about an invoice but its retries.
- The card makes a retry due that day for each unpaid invoice whose charge has failed, unless a
  revocation has reached it or the policy allows no retries. That it's then made is only tested.
- A decision, at any hour, calls off an unanswered retry in these cases and no others: another
  payment of its invoice is pending, it's for more than the undisputed debt, a revocation or an
  invalid method has ended the invoice's retries, or a promise or a running agreement holds the
  invoice. No later decision calls it off again, and a settled invoice gets only its stop.
- A warning says exactly how much of its amount is clearing within its wait, which is never all.
- Every notice is counted, and none takes any seven days over the cap. Notices and retries keep to
  the policy's hours.
- A request to cancel is never refused, and is the first instruction of the next decision. A
  canceled line is never restricted, restored, warned or made an offer.

### Installments
- The installments that `Status` gives add up to exactly the agreed total, are equal but for the odd
  centavos in the first, and have the dates and remainders that NOTES.md describes.
- Until an agreement is broken, its invoices get no retry, reminder, warning or offer, and start no
  restriction. Nor do they keep the line restricted, as long as the first installment is met.
- A notice of an installment gives its date, and asks for exactly its remainder. Its shares add up to
  that, and each is within what an invoice of the agreement has that's undisputed and not clearing.
  It's sent only from the reminder gap before that date until the installment is overdue, never twice
  and never once the agreement is broken.
- `AmountDue` gives exactly the remainder of the installment on that date, with shares that keep to
  the same rules. It gives nothing if there's no such installment, or the agreement is broken.
- A decision, at any hour, breaks an agreement if an overdue installment isn't met, and never
  otherwise. It tells the service, and no later decision does. The agreement stays broken, even if
  the customer catches up.
- If the first installment is met at that moment, every earlier warning about its invoices is taken
  off the record, so they restrict the line only after a new one and all its grace. Otherwise the
  warnings stay as they were.

### The record, which those rules go by
- An event is refused only if its amount conflicts with the record, it's a new promise outside the
  policy or during an agreement, a receipt for a notice that wasn't sent or a drop under an id that
  its invoice doesn't have. An agreement is refused in just the cases that NOTES.md lists. A refused
  event changes nothing, and nor does the drop of anything but an unanswered retry.
- An accepted event goes on the record with its own amount, unless it's a repeat or an outcome has
  overtaken it. A pending payment, a promise and a warning's receipt get their own dates too. The
  date of a failure, which times the first warning and the retry, is only tested.
- Every other total, payment, dispute, promise, agreement and warning is kept, except that what
  comes out of a dispute is excluded from earlier warnings.
- A decision records each retry and warning as it instructed it, with the amount of the one and the
  grace of the other, and changes nothing that was reported, apart from the warnings that a broken
  agreement takes off.
- Repeating an accepted event changes nothing, whatever has been reported or decided since.
- What `Save` returns always loads, and gives the same account.
- Loading a save of any layout puts no revocation on the record that the save doesn't list, so no
  other is taken for a repeat.

### Where the proofs stop
- They say when a retry or a notice mustn't go out, and not that one ever does. Nor do they show
  that a retry falls due on the right day, except just after a new card.
- They compare a clearing payment with a confirmed one for a single decision, and not over the days
  that follow.
- They don't cover what was recorded or saved in an [older layout](#older-accounts), so the first
  repeat of a revocation from layout 1 or 2 does count. What a new card does for an account from
  layouts 1 to 6 is only tested.
- They end at the instructions. A job that waits in the service's queue can go out of date, so a
  queued reminder or warning may ask for money that has since been paid or disputed. Keeping an
  installment's notice up to date is the service's job.
- They take the service's word for the time, the holidays and what has happened.

## What's only tested
Tests check the following, and no proof does.
- Retries happen, a new card's included, on the right dates and within their limit, and a first
  warning is sent when it's due. An independent auditor checks those, and most of the rules above,
  from the events and instructions alone. Its random histories have every time zone, holidays, a
  payday on a fixed date, changes of policy and a clock that's set back.
- An account that was saved in layout 6 gets the same decision as it would have, and a new card
  gets it no retry that a fuller record wouldn't, in random histories.
- A customer gets at most one notice a day and a limited number of reminders, a promise holds
  reminders, warnings and offers, and a reminder leaves out what's clearing. The auditor checks
  these too.
- Each retry is made on the date that `Status` gives, if the service follows `NextCheck`. It gives
  none while the invoice's agreement runs.
- The predicted payday follows a schedule that best fits six months of pay, with or without a
  one-off payment, and with or without Saturdays. Where two schedules fit equally well, it may be
  the wrong one.
- A dropped retry falls due again and doesn't count toward the limit, and a call-off comes before
  any new retry and only once in a decision. The auditor checks these too.
- Each installment does get its notice, after any first warning that's due, with the remainder
  divided in the agreement's order, there and in `AmountDue`. A decision names each broken agreement
  only once, and `Status` lists just the running ones. The auditor checks these too.
- No charge leaves the sample service's queue for an invoice whose retries have ended, while another
  payment is pending, before a promised date is over or for more than is undisputed, in random
  histories.
- An installment's notice leaves the sample service's queue with just the remainder as of the latest
  decision, and no other notice on a running agreement leaves it, in random histories.
- A refused event drops only itself in the sample service, and a pointer to an event has the same
  effect as the event, in random calls.
- The sample service skips just the queued jobs that were called off, in random backlogs.
- Only examples check two paydays a month, when reminders, offers and later warnings are sent, which
  plan is offered, which reason a refusal gives, that an installment's notice goes before an offer,
  the rest of `Status` and `NextCheck`, loading older accounts and the rest of the sample service.

Arguments are checked on every call, and a bad one gives `ErrInvalidArgument`. An amount is at most
a billion reais, and a period in the policy at most 366 days. Arithmetic is checked at run time too.
