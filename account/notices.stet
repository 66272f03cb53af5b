// The last step of `decide`, which picks the day's one notice.

part of steward

fn Account.send_notice(
  edit self,
  agreed: Set<Id>,
  policy: Policy,
  customer: Customer,
  now: LocalTime,
) -> Instruction? {
  claim record.changes_only(:warnings, old @invoices, @invoices)
  claim if result is some(notice) {
    rules.is_contact(notice) and rules.fits_the_debt(notice, old @invoices)
  }

  claim if result is some(notice) {
    rules.tells_what_is_clearing(notice, old @invoices, policy, now.day())
  }

  claim @contacts.times
    == if result is none { old @contacts.times } else { old @contacts.times + [now.instant] }
  claim if result is not none {
    is_within_cap(@contacts.times, now.instant, policy.weekly_contact_cap)
  }

  claim if result is some(notice) {
    rules.notice_of(notice) == @contacts.times.size and rules.is_in_hours(policy, now)
  }

  claim if result is some(:warn(_, _, _, _, _) | :offer(_, _, _)) { @line is not :canceled }
  claim every id: Id {
    record.records_warnings(
      if result is some(notice) { [notice] } else { [] },
      id,
      record.warnings_of(old @invoices, id),
      old @invoices,
      @invoices,
      now.instant,
    )
  }

  claim if result is some(notice) and agreement_rules.collects(notice) is some(id) {
    not agreed.has(id)
  }

  claim if result is some(notice) {
    agreement_rules.asks_for_remainder(
      notice,
      old @agreements,
      @agreements,
      old @invoices,
      policy,
      now.day(),
    )
  }

  claim agreement_rules.keeps_terms(old @agreements, @agreements)
  claim every id: Id {
    agreement_rules.is_broken(@agreements, id) == agreement_rules.is_broken(old @agreements, id)
  }

  if not policy.is_open(now) { return none }
  today = now.day()
  if @contacts.times.any(sent => @local(sent).day() == today) { return none }

  if @line is :canceled {
    return @send_installment_notice(policy, now) else @send_reminder(agreed, policy, now)
  }

  @send_warning(agreed, policy, now)
    else @send_installment_notice(policy, now)
    else @send_offer(agreed, policy, customer, now)
    else @send_reminder(agreed, policy, now)
}

fn Account.send_warning(
  edit self,
  agreed: Set<Id>,
  policy: Policy,
  now: LocalTime,
) -> Instruction? {
  id = try @find_invoice(agreed, invoice => invoice.needs_warning(policy, now))
  notice = try @contacts.add(now.instant, policy.weekly_contact_cap)
  @invoices[id].record_warning(notice, policy, now)
  amount = @invoices[id].balance.undisputed()
  clearing = amount - @invoices[id].amount_to_ask(policy, now.day())
  :warn(notice, id, amount, policy.grace_days, clearing)
}

fn Account.send_installment_notice(edit self, policy: Policy, now: LocalTime) -> Instruction? {
  @agreements.send_installment_notice(edit @contacts, @invoices, policy, now)
}

fn Account.send_offer(
  edit self,
  agreed: Set<Id>,
  policy: Policy,
  customer: Customer,
  now: LocalTime,
) -> Instruction? {
  today = now.day()
  if @last_offer is some(sent) and today - sent < policy.offer_gap_days { return none }

  id = try @find_invoice(agreed, invoice => invoice.calls_for_offer(policy, today))
  plan = try cheaper_plan(policy.plans, customer.monthly_price, customer.monthly_megabytes)
  notice = try @contacts.add(now.instant, policy.weekly_contact_cap)
  @last_offer = today
  :offer(notice, id, plan)
}

fn Account.send_reminder(
  edit self,
  agreed: Set<Id>,
  policy: Policy,
  now: LocalTime,
) -> Instruction? {
  today = now.day()
  id = try @find_invoice(agreed, invoice => invoice.needs_reminder(policy, today))
  notice = try @contacts.add(now.instant, policy.weekly_contact_cap)
  @invoices[id].record_reminder(today)
  :remind(notice, id, @invoices[id].amount_to_ask(policy, today))
}
