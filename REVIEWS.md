# Reviews

## 8 January 2027, of 4c2c49e (new cards)
Two bugs, and neither is in the new cards. Unless it says otherwise, a case is in 2027, in Brasília,
under the sample policy with no reminders and no plans. Each invoice is for R$ 100, there's a
decision at 09:00 each day, and each warning is delivered on the day that it's sent.

### What I tried
All of it went through the Go package.
- 20,000 random histories, with cards, repeats, saves, and accounts handed on from four earlier
  releases. None broke rule 8, 11 or 17, the limit on retries or the uniqueness of their ids. An
  account from the previous release got the same decisions until it had a card. Rule 11 wasn't
  checked for accounts from the two releases that came before it.
- Paydays from 44 known schedules, once and twice a month, with Brazil's bank holidays, for a failure
  on each day of 21 months. Every fixed date was predicted rightly.
- A card with a dispute, a cancellation, a revocation, a pending payment and an unanswered retry.
  Events that arrive while a job is queued. The gaps that README.md and NOTES.md name.
- Odd and 2 MB ids, a saved account cut at each byte, 10,000 invoices and 2,000 cards. Each of the
  last two took about half a second.

### Bugs
**1. The sample service asks for an installment that has just been paid.**
- Input: "feb" and "mar" are reported as not paid on 1 March. On 2 March the customer agrees to pay
  "mar" and "feb", R$ 200, in three installments from 11 March. The first notice is queued at 09:00
  on 7 March. At 09:01, R$ 66.68 is confirmed on "mar", or reported as pending. `TakeJobs` follows.
- Right: no request for money, since `Status` now gives that installment a remainder of 0. Rule 14
  says "while the agreement runs, I'm never asked to pay more on it than an installment's remainder".
- Seen: "pay R$ 66,68 by 11/03 (R$ 66,68 on mar)". A customer who obeys has paid R$ 133.36 on a
  R$ 100 invoice, and the excess isn't moved to "feb". NOTES.md lists when a queued notice shrinks,
  and this isn't among the cases, but rule 14 makes no exception for the queue.

**2. Pay that comes on a Saturday makes the predicted payday wrong.**
- Input: the customer is paid on each month's fifth working day, counting Saturdays, and on the
  Saturday itself when it is one: 6 August, 5 September, 6 October, 7 November and 5 December 2026,
  and 7 January 2027. The holidays are 7 September, 12 October, 2 and 20 November, 25 December,
  1 January, and 8 and 9 February. A charge fails for lack of funds on 1 February.
- Right: a retry on Friday 5 February, the fifth working day. NOTES.md names that schedule, it fits
  all six dates, and README.md says that the best fit is followed. This is no tie, since no fixed
  date fits all six. With the three Saturdays given as the Fridays before, the answer is 5 February.
- Seen: a warning of restriction on 8 February, and the retry on 10 February, five days after payday.
  The same customer's retries in April and July are each a day late.

### For the owner to decide
These are as README.md or NOTES.md describes them, but each could hurt someone. I saw each happen.

New cards
- **Cards bring back the chain of centavos.** "mar" fails with an invalid method on 1 March. One
  centavo is pending on 25 March. Every third day after that there's a new card, another centavo is
  pending and the last is confirmed. By 28 June the line had never been restricted or charged.
  Without the cards it's restricted on 29 March. The ticket has the card's day replace "any later
  date", and the program replaces an earlier one too, which gives a held-up retry a new wait. Should
  an earlier date stand?
- **There's no limit on charges.** 2,000 cards in one day, each declined, gave 2,000 retries.
- **Some older accounts are still cut off with a good card on file,** against rule 16. Each of these
  got a card on 10 March and no retry, and was restricted on 30 March over the invoice in question:
  - The previous release saved "feb" as short of funds on 1 March, and "mar" with an invalid method
    on 2 March. Only "mar" is retried. Nothing tells the service to report "feb" again.
  - It saved a revocation over "jan", which was then paid, and later an invalid method on "mar".
  - A release from before reasons were saved recorded an invalid method on "mar".
- **A card can go untried, and `Report` doesn't say so.** The line was then restricted in each case:
  after a revocation; when a retry on the old card fails with an invalid method the day after the
  card came; when a card is given again under its old id; and when a boleto went from not paid to
  pending to not paid, which holds the invoice's retries without end.

Revocations
- An invoice that's first reported a day after a revocation is still charged, even an older one.
- A revocation that gives another total for its invoice, as with a late fee, is refused whole. The
  service gets the error, but the customer is charged on 8 March unless it reports it again.

The sample service's queue, when the event comes a minute after the job is queued
- A retry is still charged after an accepted promise.
- A reminder, under the full sample policy, still asks for an invoice that's now wholly disputed.
- A restriction is still carried out after an agreement is accepted.

Timing
- An installment's notice can come after its date. With reminders on, and two other invoices warned
  of on 8 and 9 March, "pay by 12/03" went out on 15 March, and the agreement broke on 17 March.
- Where two schedules tie, a retry can go before payday. Someone paid on the fifth banking day from
  July to December 2026 is retried on 7 January, and paid on the 8th. It was early in two months
  of 24.

## 8 January 2027, of 0e6f341 (a second look)
Two more bugs, each of which needs an unusual report. The code hasn't changed since the review above,
so its two bugs stand. The cases have the same setup.

### What I tried
All of it went through the Go package that `stet release` built. README.md's steps to build, run the
demo and test all work.
- Accounts saved by the two releases that came before rule 11 (7eb289f and 97b6e67), about 2,000
  from each with a revocation. With a new card too, no invoice was retried that README.md says is
  safe, and reporting the revocation under a new id reached the rest.
- 6,000 histories with the least and greatest settings and amounts, in every zone, from 1970 to
  8999. No call was stopped, and every save loaded.
- 1,500 histories with no agreements, decided every hour and also just at `NextCheck` and after
  reports. The two gave the same instructions at the same times.
- 10,000 customers who pay just what each warning or installment's notice asks, on its last day.
  None was restricted. A lost dispute often broke an agreement, as below.
- Paydays on pairs of fixed dates, with a thirteenth salary, weekly, and after a change of job. The
  pairs were wrong only in May and June 2028, and the ones that I checked were ties.
- Nil, zero and pointer arguments, slices changed after a call, `Close` while other goroutines call,
  saved JSON with its keys sorted, and 40,000 lines in the sample service.

### Bugs
**1. A customer with an older account is charged after revoking permission.**
- Input: a release from before rule 11 (7eb289f or 97b6e67) records that "feb" failed with an invalid
  method on 1 March, under the payment id "card", and saves the account. This release loads it.
  "mar" is declined on 2 March. On 3 March a revoked authorization is reported for the first time,
  on "feb" under "card".
- Right: "mar" is never retried, by rule 11. NOTES.md says that a revocation "counts even if that
  payment had already failed", and is "a repeat only if it has the same invoice, payment and reason
  as an earlier one". The same three reports on a new account give no retry. README.md's advice to
  use a new payment id is about a revocation that the earlier version had recorded, and this is none.
- Seen: `Report` returns no error, and "mar/retry-1" charges R$ 100 on 8 March.

**2. The sample service asks for the whole debt after an agreement that's passed as a pointer.**
- Input: under the full sample policy, "mar" is reported as not paid on 1 March, and its warning is
  queued at 09:00 on 8 March. At 09:01 `Billing.Report` gets `&steward.EventAgreementMade{…}`, for
  R$ 100 in two installments from 18 March. `TakeJobs` follows.
- Right: no job, as when the event is passed by value. The library accepts the pointer, and `Status`
  shows the agreement. NOTES.md says that an agreement drops the warnings that are still queued, and
  rule 14 allows a request for R$ 50 at most.
- Seen: no error, and then "warn: pay R$ 100,00 within 15 days".

### For the owner to decide
None of these is against README.md or NOTES.md, but each could hurt someone. I saw each happen.

Agreements
- **A customer who pays all that she's asked can lose her agreement.** "feb" and "mar" are declined,
  and agreed in two installments from 11 March, with R$ 30 of "mar" disputed. She pays the first. The
  notice of 7 April asks for R$ 70, the dispute is rejected on 8 April, and she pays the R$ 70 on
  11 April. Nothing asks for the rest. On 15 April the agreement is broken and she's charged R$ 30.
  Should a remainder that grows get another notice?
- **A first installment that's merely slow to clear costs the agreement and the line.** "mar" is
  warned of on 8 March, and agreed in three installments from 29 March. The first is pending that
  day. On 2 April the agreement is broken and the line restricted. The confirmation on 5 April
  restores nothing, and a new agreement is refused.
- **A paid invoice in an agreement restores a line for nothing.** "feb" was paid on 2 March, and
  "mar" restricts the line on 29 March. An agreement on 31 March for both, R$ 200 in two installments
  from 10 April, restores it at once. Nothing is asked for until 6 May.
- **A retry that's at the bank doesn't hold up an installment's notice.** With R$ 100 unanswered, the
  notice asked for R$ 50. Both arrived, so R$ 150 was paid on a R$ 100 invoice.

Restrictions
- **Paying two bills under one invoice gets the line cut off.** With R$ 200 confirmed on "feb" and
  nothing on "mar", "mar" was retried, and restricted the line when that failed. Neither `Report` nor
  `Status` shows the excess.
- **What comes out of a dispute isn't charged if the last retry succeeded.** "mar" is declined, R$ 30
  is disputed, and the retry for R$ 70 is confirmed. The dispute is rejected on 15 March. There's a
  warning but no retry, and the line is restricted on 2 April, with a good card and a retry to spare.
- **The bank's outages use up the retries.** After technical failures on 1, 3 and 5 March there's no
  other retry, and the line is restricted on 29 March.
- **Disputes can put off a restriction again and again.** Disputing R$ 95 of R$ 100 and losing the
  next day brings a new warning and a new grace. Three of those moved it from 29 March to 20 May.

The order of reports
- A lack of funds that's reported after "not paid", under the same id, is never retried, and the line
  is restricted on 29 March. In the other order it's retried on 8 March. A test expects the like, but
  NOTES.md doesn't say so, and README.md says that events may be out of order.

Paydays
- Weekly pay isn't recognized. For someone paid every Friday, 621 of 915 retries came before the next
  payday. The second to fifth banking day from the month's end was right only 26% to 57% of the time.
- Any two payments on a like date make a schedule. Someone paid on the 5th, with a thirteenth salary
  on 19 November and 18 December, fails on 16 January and is retried on the 19th, not on 5 February.
  After a change of job in November, a retry in March still went on the old job's payday.

The sample service
- `Open` accepts a customer with an impossible payday, such as 30 February. `Report` then returns an
  error and keeps nothing, not even a request to cancel, and the customer can't be corrected.
