// The rules that are about several calls. Each `pub fn` here makes the real calls, for a claim to
// judge them, and nothing calls it.

part of steward

spec fn Account.has_recorded(self, event: Event) -> Bool {
  record.is_recorded(event, @invoices, @agreements, @card_ids(), @contacts.times.size, @line)
    and (record.ending_of(event) is not some(ending) or @endings().has(ending))
}

// Rule 8. `report` claims that repeating an event that's on the record changes nothing. These three
// show that an accepted event goes on the record, and that no later call takes it off.
pub fn report_is_recorded(edit account: Account, policy: Policy, event: Event, now: Instant) {
  claim if succeeds { account.has_recorded(event) }

  account.report(policy, event, now)
}

pub fn report_forgets_nothing(
  edit account: Account,
  earlier: Event,
  policy: Policy,
  event: Event,
  now: Instant,
) {
  claim if (old account).has_recorded(earlier) { account.has_recorded(earlier) }

  account.report(policy, event, now)
}

pub fn decision_forgets_nothing(
  edit account: Account,
  earlier: Event,
  policy: Policy,
  customer: Customer,
  now: Instant,
) {
  claim if (old account).has_recorded(earlier) { account.has_recorded(earlier) }

  _ = account.decide(policy, customer, now)
}

// Rule 3, for each payment by itself. Returns the line after a decision, and what it would have
// been if that payment had been confirmed first.
pub fn lines_with_and_without_confirmation(
  account: Account,
  id: Id,
  payment: Id,
  amount: messages.Amount,
  policy: Policy,
  customer: Customer,
  now: Instant,
) -> (Line, Line) {
  claim if account.invoices.get(id) is some(invoice)
      and rules.is_clearing(
        invoice.balance,
        payment,
        amount,
        policy,
        rules.day_of(now, account.zone),
      ) {
    succeeds and (result.0 is :restricted) == (result.1 is :restricted)
  }

  var waiting = copy account, confirmed = copy account
  confirmed.report(policy, :payment_confirmed(id, payment, amount), now)
  spec time = LocalTime { instant: now, zone: account.zone }
  if account.invoices.get(id) is some(before) and confirmed.invoices.get(id) is some(after) {
    proof confirming_changes_no_ground(before, after, payment, amount, policy, customer, time)
  }

  spec day = time.day()
  proof if account.invoices.get(id) is some(before)
      and rules.is_clearing(before.balance, payment, amount, policy, day) {
    agreement_rules.same_debts_give_same_standing(
      account.agreements, account.invoices, confirmed.invoices, policy, day,
    )
  }

  // The other invoices are untouched, so the same holds of the whole account.
  prove if account.invoices.get(id) is some(invoice)
      and rules.is_clearing(invoice.balance, payment, amount, policy, time.day()) {
    account.calls_for_restriction(policy, customer, time)
      == confirmed.calls_for_restriction(policy, customer, time)
  }

  _ = waiting.decide(policy, customer, now)
  _ = confirmed.decide(policy, customer, now)
  (waiting.line, confirmed.line)
}

proof fn confirming_changes_no_ground(
  before: Invoice,
  after: Invoice,
  payment: Id,
  amount: Int,
  policy: Policy,
  customer: Customer,
  now: LocalTime,
) {
  claim if record.is_confirmation(before, after, payment, amount, policy, now.day()) {
    rules.justifies_restriction(before, policy, now)
        == rules.justifies_restriction(after, policy, now)
      and before.calls_for_restriction(policy, customer, now)
        == after.calls_for_restriction(policy, customer, now)
  }
}

// Saving loses nothing.
pub fn saved_and_loaded(account: Account) -> Account {
  claim if account.is_current() {
    succeeds and result == account and result.invoices.keys() == account.invoices.keys()
  }

  load_account(account.save())
}
