# Reviews

## 8 January 2027, of 4c2c49e (new cards)
Two bugs, and neither is in the new cards. Unless it says otherwise, a case is in 2027, in Brasília,
under the sample policy with no reminders and no plans. Each invoice is for R$ 100, there's a
decision at 09:00 each day, and each warning is delivered on the day that it's sent.

### What I tried
All of it went through the Go package.
- 20,000 random histories, with cards, repeats, saves, and accounts handed on from four earlier
  releases. None broke rule 8, 11 or 17, the limit on retries or the uniqueness of their ids. An
  account from the previous release got the same decisions until it had a card. Rule 11 wasn't
  checked for accounts from the two releases that came before it.
- Paydays from 44 known schedules, once and twice a month, with Brazil's bank holidays, for a failure
  on each day of 21 months. Every fixed date was predicted rightly.
- A card with a dispute, a cancellation, a revocation, a pending payment and an unanswered retry.
  Events that arrive while a job is queued. The gaps that README.md and NOTES.md name.
- Odd and 2 MB ids, a saved account cut at each byte, 10,000 invoices and 2,000 cards. Each of the
  last two took about half a second.

### Bugs
**1. The sample service asks for an installment that has just been paid.**
- Input: "feb" and "mar" are reported as not paid on 1 March. On 2 March the customer agrees to pay
  "mar" and "feb", R$ 200, in three installments from 11 March. The first notice is queued at 09:00
  on 7 March. At 09:01, R$ 66.68 is confirmed on "mar", or reported as pending. `TakeJobs` follows.
- Right: no request for money, since `Status` now gives that installment a remainder of 0. Rule 14
  says "while the agreement runs, I'm never asked to pay more on it than an installment's remainder".
- Seen: "pay R$ 66,68 by 11/03 (R$ 66,68 on mar)". A customer who obeys has paid R$ 133.36 on a
  R$ 100 invoice, and the excess isn't moved to "feb". NOTES.md lists when a queued notice shrinks,
  and this isn't among the cases, but rule 14 makes no exception for the queue.

**2. Pay that comes on a Saturday makes the predicted payday wrong.**
- Input: the customer is paid on each month's fifth working day, counting Saturdays, and on the
  Saturday itself when it is one: 6 August, 5 September, 6 October, 7 November and 5 December 2026,
  and 7 January 2027. The holidays are 7 September, 12 October, 2 and 20 November, 25 December,
  1 January, and 8 and 9 February. A charge fails for lack of funds on 1 February.
- Right: a retry on Friday 5 February, the fifth working day. NOTES.md names that schedule, it fits
  all six dates, and README.md says that the best fit is followed. This is no tie, since no fixed
  date fits all six. With the three Saturdays given as the Fridays before, the answer is 5 February.
- Seen: a warning of restriction on 8 February, and the retry on 10 February, five days after payday.
  The same customer's retries in April and July are each a day late.

### For the owner to decide
These are as README.md or NOTES.md describes them, but each could hurt someone. I saw each happen.

New cards
- **Cards bring back the chain of centavos.** "mar" fails with an invalid method on 1 March. One
  centavo is pending on 25 March. Every third day after that there's a new card, another centavo is
  pending and the last is confirmed. By 28 June the line had never been restricted or charged.
  Without the cards it's restricted on 29 March. The ticket has the card's day replace "any later
  date", and the program replaces an earlier one too, which gives a held-up retry a new wait. Should
  an earlier date stand?
- **There's no limit on charges.** 2,000 cards in one day, each declined, gave 2,000 retries.
- **Some older accounts are still cut off with a good card on file,** against rule 16. Each of these
  got a card on 10 March and no retry, and was restricted on 30 March over the invoice in question:
  - The previous release saved "feb" as short of funds on 1 March, and "mar" with an invalid method
    on 2 March. Only "mar" is retried. Nothing tells the service to report "feb" again.
  - It saved a revocation over "jan", which was then paid, and later an invalid method on "mar".
  - A release from before reasons were saved recorded an invalid method on "mar".
- **A card can go untried, and `Report` doesn't say so.** The line was then restricted in each case:
  after a revocation; when a retry on the old card fails with an invalid method the day after the
  card came; when a card is given again under its old id; and when a boleto went from not paid to
  pending to not paid, which holds the invoice's retries without end.

Revocations
- An invoice that's first reported a day after a revocation is still charged, even an older one.
- A revocation that gives another total for its invoice, as with a late fee, is refused whole. The
  service gets the error, but the customer is charged on 8 March unless it reports it again.

The sample service's queue, when the event comes a minute after the job is queued
- A retry is still charged after an accepted promise.
- A reminder, under the full sample policy, still asks for an invoice that's now wholly disputed.
- A restriction is still carried out after an agreement is accepted.

Timing
- An installment's notice can come after its date. With reminders on, and two other invoices warned
  of on 8 and 9 March, "pay by 12/03" went out on 15 March, and the agreement broke on 17 March.
- Where two schedules tie, a retry can go before payday. Someone paid on the fifth banking day from
  July to December 2026 is retried on 7 January, and paid on the 8th. It was early in two months
  of 24.
