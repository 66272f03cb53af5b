# Lapsing Subscription Steward
A library for a Go billing service, which decides how to handle a phone plan after a missed payment.
The service reports what has happened, and the library says when to retry, remind, warn, offer a
cheaper plan, restrict, restore or cancel. The service keeps the money, the messages and the clock.

## Build it and run the demo
The library is written in Stet, and compiles to a plain Go package, with no cgo.

    stet release steward.stet --lib go -o dist/go
    cd hosts/go
    go run .
    go test .

hosts/go is a small billing service, and its demo follows three customers for six weeks. To start
your own, copy the `require` and `replace` lines from its go.mod, and its policy.go and billing.go.

## Call it
Keep one `Account` for each phone plan. With its error checks left out, a first call looks like this:

```go
account, _ := steward.NewAccount(steward.ZoneBrasilia) // Later, steward.LoadAccount(saved).
defer account.Close()

account.Report(policy, steward.EventChargeFailed{
	Invoice: "mar", Payment: "first", InvoiceTotal: 89_90, // Amounts are in centavos.
	Reason: steward.FailureReasonInsufficientFunds,
}, now)
decision, _ := account.Decide(policy, customer, now)
saved, _ := account.Save()
```

[src/messages.stet](src/messages.stet) lists the events and instructions, and
[src/policy.stet](src/policy.stet) the settings, which include the bank holidays. Events may be
repeated, late or out of order. `Status` shows what's owed, what protects the line and when the next
retry is. [NOTES.md](NOTES.md) has the finer rules, and the open questions.

A boleto that went unpaid can still be paid. If a payment has only ever been reported as not paid, a
pending report under its id counts like any other, for its own amount and from the day it's
reported. Every other pending report that follows a failure is stale. There are two limits:
- Once that boleto is pending, another "not paid" can't be told from a repeat, so it changes
  nothing. The line stays protected until `PendingDays` run out, and the invoice's retries stay on
  hold even after that. A failure for any other reason ends both at once.
- Earlier versions saved no reason for a failure, so the failures that they recorded are final.
  Report a late payment of such a boleto, and its confirmation, under one new id.

The service has to do its part:
- Call `Decide` after reporting, and again at `decision.NextCheck`.
- Store `saved` and queue `decision.Instructions` in one transaction, one at a time for each account.
  An instruction is given only once.
- Carry the instructions out promptly and in order, and report each retry's outcome and each
  warning's delivery.

## What's proved
These hold for every decision, whatever the policy and whatever the account has on record.
- A line is restricted, or left restricted, only over an invoice that has a delivered warning whose
  grace has passed. Only a warning's own receipt marks it as delivered.
- That invoice has no promised date still to come. It owes more than the tolerated amount, leaving
  out open disputes, what's on record as having come out of a dispute since that warning was sent,
  and any payment that has been clearing for up to `PendingDays` calendar days.
- The end of a dispute never adds to what an earlier warning covers.
- No retry, reminder, warning or offer is for an invoice that's paid or wholly disputed, and none
  asks for more than the undisputed debt. When an invoice is settled, the service is told to stop
  collecting it, unless it's on record as already told.
- No retry is made while another payment of the invoice has no outcome.
- Every notice is counted, and none takes any seven days over the cap.
- A request to cancel is never refused, and is the first instruction of the next decision. A
  canceled line is never restricted or restored.
- An accepted confirmation, promise or dispute goes on the record as it was reported, unless that
  dispute is already closed. A refused event changes nothing, and saving loses nothing.

## What's only tested
- That the rest of the record is kept correctly from call to call, such as the grace that each
  warning stated, and the amounts and dates of pending payments. An independent auditor checks
  random histories for that, from the events and instructions alone.
- Which pending reports count after a failure, and that a repeated report changes nothing, however
  late it comes.
- That a clearing payment spares the line whenever confirming it would, as when it holds up a retry.
- That retries, notices and restrictions do happen, and on the right dates. That covers paydays,
  holidays, hours, the extra banking days for clearing, and the new warning after a lost dispute.
- Which plan is offered, `Status`, `NextCheck`, loading older accounts and the Go caller.

Arguments are checked on every call, and a bad one gives `ErrInvalidArgument`. An amount is at most
a billion reais, and a period in the policy at most 366 days. Arithmetic is checked at run time too.
