// The rules that are about several calls. Each function here makes the real calls, for a claim to
// judge them. Nothing calls these functions.

part of steward

spec fn Account.has_recorded(self, event: Event) -> Bool {
  record.is_recorded(event, @invoices, @contacts.times.size, @line)
}

// Rule 8. `report` claims that repeating an event that's on the record changes nothing. These three
// show that an accepted event goes on the record, and that no later call takes it off.
pub fn report_is_recorded(edit account: Account, policy: Policy, event: Event, now: Instant) {
  claim if succeeds { account.has_recorded(event) }

  account.report(policy, event, now)
}

pub fn report_forgets_nothing(
  edit account: Account,
  earlier: Event,
  policy: Policy,
  event: Event,
  now: Instant,
) {
  claim if (old account).has_recorded(earlier) { account.has_recorded(earlier) }

  account.report(policy, event, now)
}

pub fn decision_forgets_nothing(
  edit account: Account,
  earlier: Event,
  policy: Policy,
  customer: Customer,
  now: Instant,
) {
  claim if (old account).has_recorded(earlier) { account.has_recorded(earlier) }

  _ = account.decide(policy, customer, now)
}
