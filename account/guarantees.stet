// What `decide` claims, by subject. These call none of the code that they judge.

part of steward

// What a call of `decide` is given. Each guarantee judges the account that the call leaves, and the
// instructions that it returns.
spec data Deciding { was: Account, policy: Policy, customer: Customer, time: LocalTime }

spec fn Deciding.day(self) -> Int { rules.day_of(@time.instant, @time.zone) }

spec fn Deciding.is_on_time(self, invoice: Id) -> Bool {
  agreement_rules.is_on_time(@was.agreements, @was.invoices, invoice, @policy, @day())
}

spec fn Deciding.needs_new_warning(self, invoice: Id) -> Bool {
  agreement_rules.needs_new_warning(@was.agreements, @was.invoices, invoice, @policy, @day())
}

// Rule 6: a requested cancellation comes first, whatever else is going on, and is final.
spec fn Deciding.cancels_at_once(self, account: Account, instructions: [Instruction]) -> Bool {
  is_requested = @was.line is :canceling
  is_left_alone = every instruction in instructions {
    if instruction is :warn(_, _, _, _, _) | :offer(_, _, _) { account.line is not :canceled }
  }

  instructions.has(:cancel) == is_requested
    and (not is_requested or instructions.first() is some(:cancel))
    and (account.line is :canceling | :canceled) == (@was.line is :canceling | :canceled)
    and account.line is not :canceling
    and is_left_alone
}

// Rules 1, 2, 3 and 12: a line is restricted only over an invoice that justifies it, and only for
// as long as one does. Such an invoice does restrict it, unless it's the wrong time or a retry goes
// first. The service is told whenever a restriction starts or ends.
spec fn Deciding.restricts_just_with_cause(
  self,
  account: Account,
  instructions: [Instruction],
) -> Bool {
  was_restricted = @was.line is :restricted
  is_restricted = account.line is :restricted
  names_its_ground = every instruction in instructions {
    if instruction is :restrict(id) {
      is_restricted
        and @was.invoices.get(id) is some(invoice)
        and rules.justifies_restriction(invoice, @policy, @time)
        and not @needs_new_warning(id)
    }
  }

  has_ground = any _, invoice in @was.invoices {
    rules.justifies_restriction(invoice, @policy, @time)
  }

  names_its_ground
    and (not is_restricted or has_ground)
    and is_restricted == @was.calls_for_restriction(@policy, @customer, @time)
    and instructions.any(each => each is :restrict(_)) == (not was_restricted and is_restricted)
    and instructions.has(:restore) == (was_restricted and account.line is :active)
}

spec fn Account.calls_for_restriction(
  self,
  policy: Policy,
  customer: Customer,
  now: LocalTime,
) -> Bool {
  today = rules.day_of(now.instant, now.zone)
  match @line {
    :active => rules.is_business_time(policy, now) and any id, invoice in @invoices {
      invoice.calls_for_restriction(policy, customer, now)
        and not agreement_rules.is_on_time(@agreements, @invoices, id, policy, today)
        and not agreement_rules.needs_new_warning(@agreements, @invoices, id, policy, today)
    }
    :restricted => any id, invoice in @invoices {
      rules.justifies_restriction(invoice, policy, now)
        and not agreement_rules.has_met_first(@agreements, @invoices, id, policy, today)
    }
    :canceling | :canceled => false
  }
}

// Just the agreements with a missed installment are broken, for good, and the service is told once.
spec fn Deciding.breaks_just_missed_agreements(
  self,
  account: Account,
  instructions: [Instruction],
) -> Bool {
  agreement_rules.keeps_terms(@was.agreements, account.agreements) and every id: Id {
    must_break = agreement_rules.must_break(@was.agreements, @was.invoices, id, @policy, @day())
    instructions.has(:break_agreement(id)) == must_break
      and agreement_rules.is_broken(account.agreements, id)
        == (agreement_rules.is_broken(@was.agreements, id) or must_break)
  }
}

// Rules 10 and 11: a customer who keeps to an agreement is asked for its installments, and for
// nothing else on it.
spec fn Deciding.asks_only_for_installments(
  self,
  account: Account,
  instructions: [Instruction],
) -> Bool {
  every instruction in instructions {
    not (agreement_rules.collects(instruction) is some(id) and @is_on_time(id))
      and agreement_rules.asks_for_remainder(
        instruction,
        @was.agreements,
        account.agreements,
        @was.invoices,
        @policy,
        @day(),
      )
  }
}

// Rule 4: nothing that's paid or disputed is collected, and the service is told to drop what it has
// queued. A warning says how much is on its way, so that nobody is asked for it twice.
spec fn Deciding.collects_only_what_is_owed(self, instructions: [Instruction]) -> Bool {
  stops_the_settled = every id, invoice in @was.invoices {
    if rules.is_settled(invoice) and not invoice.is_closed {
      instructions.has(:stop_collection(id))
    }
  }

  stops_the_settled and every instruction in instructions {
    rules.fits_the_debt(instruction, @was.invoices)
      and rules.tells_what_is_clearing(instruction, @was.invoices, @policy, @day())
  }
}

// Rule 7: just the retries that would now charge wrongly are called off, at any hour, and only
// once. An invoice gets at most one new retry, and none while a promise holds it.
spec fn Deciding.leaves_no_wrong_retry(self, instructions: [Instruction]) -> Bool {
  are_called_off = every id: Id, payment: Id {
    instructions.has(:call_off_retry(id, payment))
      == (@was.invoices.get(id) is some(invoice)
        and rules.needs_call_off(invoice, payment, @is_on_time(id), @policy, @day()))
  }

  are_called_off and rules.charges_once(instructions) and every instruction in instructions {
    if instruction is :retry_charge(id, _, _) {
      @was.invoices.get(id) is some(invoice) and not rules.is_promised(invoice, @policy, @day())
    }
  }
}

// Rule 5: every notice is logged as a contact, and none takes a week over the cap. It has the next
// number, so that no receipt can be taken for another's. Notices and retries keep to the hours.
spec fn Deciding.keeps_to_hours_and_cap(
  self,
  account: Account,
  instructions: [Instruction],
) -> Bool {
  times = account.contacts.times
  are_in_hours = every instruction in instructions {
    if rules.is_contact(instruction) or instruction is :retry_charge(_, _, _) {
      rules.is_in_hours(@policy, @time)
    }
  }

  are_numbered = every instruction in instructions {
    if rules.notice_of(instruction) is some(notice) { notice == times.size }
  }

  notices = instructions.count(instruction => rules.is_contact(instruction))
  are_in_hours
    and are_numbered
    and if notices == 0 {
      times == @was.contacts.times
    } else {
      notices == 1
        and times == @was.contacts.times + [@time.instant]
        and is_within_cap(times, @time.instant, @policy.weekly_contact_cap)
    }
}

// The record gains just what the service is told to do, and the rest of it is kept. The only
// warnings to go are those of a customer who met the first installment and missed another.
spec fn Deciding.records_just_its_instructions(
  self,
  account: Account,
  instructions: [Instruction],
) -> Bool {
  before = @was.invoices
  after = account.invoices
  records_warnings = every id: Id {
    kept = if @needs_new_warning(id) { [] } else { record.warnings_of(before, id) }
    record.records_warnings(instructions, id, kept, before, after, @time.instant)
  }

  records_warnings
    and record.records_retries(instructions, before, after, @day())
    and record.records_stops(instructions, before, after)
    and record.records_call_offs(instructions, before, after)
    and record.keeps_reports(before, after)
    and account.zone == @was.zone
    and account.final_failures == @was.final_failures
    and account.cards == @was.cards
}
