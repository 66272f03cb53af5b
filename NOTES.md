# Notes

## Open questions
- **Does a dispute over part of an invoice protect all of it?** Here it doesn't. The undisputed
  rest is still collected, and can lead to a restriction.
- **How long may a payment stay unconfirmed?** Here, for the policy's `pending_days`. After that
  the line can be restricted, though the customer isn't charged again until the payment's fate is
  known.
- **Does a cancellation end collection?** Here it ends the plan and not the debt. Reminders and
  retries go on, and warnings, offers and restrictions stop.
- **What is a week, and when does a contact count?** Here a week is any 168 hours, and a notice
  counts when the library asks for it. A service that holds messages back could deliver them closer
  together.

## Rules that must always hold
1. My line is restricted only after a warning has reached me, and all the grace it gave has passed.
2. My line is never restricted, or kept restricted, over an amount that I dispute.
3. I'm not cut off while my payment is clearing, or before the date that I promised.
4. Once I've paid an invoice in full, every step to collect it stops.
5. I'm never contacted more often in a week than the cap allows.
6. When I ask to cancel, the plan is canceled at once, whatever I've been offered.
7. I'm never charged again while an earlier payment's fate is unknown, or for more than I owe.
