// The steps of `decide`, in its order. The choice of a notice is in notices.stet.

part of steward

fn Account.break_agreements(edit self, policy: Policy, today: Day) -> List<Instruction> {
  spec was = old @agreements

  claim record.changes_only(:warnings, old @invoices, @invoices)
  claim every each in result { each is :break_agreement(_) }
  claim every id: Id {
    result.has(:break_agreement(id))
      == agreement_rules.must_break(was, old @invoices, id, policy, today)
  }

  claim every id: Id {
    agreement_rules.is_broken(@agreements, id)
      == (agreement_rules.is_broken(was, id)
        or agreement_rules.must_break(was, old @invoices, id, policy, today))
  }

  claim agreement_rules.differ_only_in_breaks(was, @agreements)
  claim every id: Id {
    agreement_rules.is_agreed(@agreements, id)
      == agreement_rules.is_on_time(was, old @invoices, id, policy, today)
  }

  claim every id: Id {
    agreement_rules.has_met_first(was, old @invoices, id, policy, today)
      == (agreement_rules.has_met_first(@agreements, @invoices, id, policy, today)
        or agreement_rules.needs_new_warning(was, old @invoices, id, policy, today))
  }

  claim every id: Id {
    is_forgotten = agreement_rules.needs_new_warning(was, old @invoices, id, policy, today)
    record.warnings_of(@invoices, id)
      == if is_forgotten { [] } else { record.warnings_of(old @invoices, id) }
  }

  claim every id, invoice in @invoices {
    (old @invoices).get(id) is some(before) and invoice.differs_only_in_warnings(before)
  }

  (broken, unwarned) = @agreements.break_missed(@invoices, policy, today)
  @forget_warnings(unwarned)
  proof agreement_rules.same_debts_give_same_standing(
    @agreements,
    old @invoices,
    @invoices,
    policy,
    today,
  )
  broken.map(id => :break_agreement(id))
}

fn Account.forget_warnings(edit self, ids: Set<Id>) {
  claim every id: Id { @invoices.has(id) == (old @invoices).has(id) }
  claim every id, invoice in @invoices { invoice.differs_only_in_warnings((old @invoices)[id]) }
  claim every id, invoice in @invoices {
    if ids.has(id) {
      invoice.warnings.is_empty()
    } else {
      invoice.warnings == (old @invoices)[id].warnings
    }
  }

  for id in ids {
    invariant every other: Id { @invoices.has(other) == (old @invoices).has(other) }
    invariant every other, invoice in @invoices {
      was = (old @invoices)[other]
      invoice.differs_only_in_warnings(was)
        and if ids.has(other) and not _rest.has(other) {
          invoice.warnings.is_empty()
        } else {
          invoice.warnings == was.warnings
        }
    }

    @invoices[id].forget_warnings()
  }
}

fn Account.update_line(
  edit self,
  agreed: Set<Id>,
  policy: Policy,
  customer: Customer,
  now: LocalTime,
) -> Instruction? {
  claim match result {
    none => @line == old @line and @line is not :canceling
    some(:restrict(_)) => old @line is :active and @line is :restricted
    some(:restore) => old @line is :restricted and @line is :active
    some(:cancel) => old @line is :canceling and @line is :canceled
    else => false
  }

  claim if result is some(:restrict(id)) {
    not agreed.has(id)
      and @invoices.get(id) is some(invoice)
      and rules.justifies_restriction(invoice, policy, now)
      and rules.undisputed_debt(invoice.balance) > 0
  }

  claim (@line is :restricted) == match old @line {
    :active => rules.is_business_time(policy, now) and any id, invoice in @invoices {
      invoice.calls_for_restriction(policy, customer, now) and not agreed.has(id)
    }
    :restricted => any id, invoice in @invoices {
      rules.justifies_restriction(invoice, policy, now)
        and not agreement_rules.has_met_first(@agreements, @invoices, id, policy, now.day())
    }
    :canceling | :canceled => false
  }

  match @line {
    :active => {
      today = now.day()

      // Only cut someone off at a time when they can do something about it.
      if not policy.is_open(now) or not policy.calendar.is_banking_day(today) { return none }

      id = try @find_invoice(
        agreed,
        invoice => invoice.protection(policy, now) is none
          and not invoice.waits_on_retry(policy, customer, today),
      )
      @line = :restricted
      :restrict(id)
    }
    :restricted => {
      protected = @agreements.protected_invoices(@invoices, policy, now.day())
      ground = @find_invoice(protected, invoice => invoice.protection(policy, now) is none)
      if ground is not none { return none }
      @line = :active
      :restore
    }
    :canceling => {
      @line = :canceled
      :cancel
    }
    :canceled => none
  }
}

fn Account.close_settled_invoices(edit self) -> List<Instruction> {
  claim record.changes_only(:stops, old @invoices, @invoices)
  claim every stop in result {
    stop is :stop_collection(_) and rules.fits_the_debt(stop, old @invoices)
  }

  claim every id, invoice in old @invoices {
    if rules.is_settled(invoice) and not invoice.is_closed { result.has(:stop_collection(id)) }
  }

  claim record.records_stops(result, old @invoices, @invoices)

  var stops = List<Instruction>()
  for id, edit invoice in @invoices {
    if invoice.close_if_settled() { stops.push(:stop_collection(id)) }
  }

  stops
}

fn Account.call_off_retries(
  edit self,
  agreed: Set<Id>,
  policy: Policy,
  today: Day,
) -> List<Instruction> {
  claim record.changes_only(:call_offs, old @invoices, @invoices)
  claim every call_off in result { call_off is :call_off_retry(_, _) }
  claim every id: Id, payment: Id {
    result.has(:call_off_retry(id, payment))
      == ((old @invoices).get(id) is some(invoice)
        and rules.needs_call_off(invoice, payment, agreed.has(id), policy, today))
  }

  claim record.records_call_offs(result, old @invoices, @invoices)

  var call_offs = List<Instruction>()
  for id, edit invoice in @invoices {
    invariant every done: Id, payment: Id {
      call_offs.has(:call_off_retry(done, payment))
        == (not _rest.has(done)
          and (old @invoices).get(done) is some(was)
          and rules.needs_call_off(was, payment, agreed.has(done), policy, today))
    }

    payments = invoice.call_off_retries(agreed.has(id), policy, today)
    call_offs.append(payments.map(payment => :call_off_retry(id, payment)))
  }

  call_offs
}

fn Account.retry_charges(
  edit self,
  agreed: Set<Id>,
  policy: Policy,
  customer: Customer,
  now: LocalTime,
) -> List<Instruction> {
  claim record.changes_only(:payments, old @invoices, @invoices)
  claim every retry in result {
    retry is :retry_charge(id, _, _)
      and not agreed.has(id)
      and rules.fits_the_debt(retry, old @invoices)
  }

  claim every retry in result {
    if retry is :retry_charge(id, _, _) {
      (old @invoices).get(id) is some(invoice) and not rules.is_promised(invoice, policy, now.day())
    }
  }

  claim every id, invoice in @invoices {
    (old @invoices).get(id) is some(was)
      and rules.debt(was.balance) == rules.debt(invoice.balance)
      and rules.undisputed_debt(was.balance) == rules.undisputed_debt(invoice.balance)
      and rules.on_its_way(was.balance, policy, now.day())
        == rules.on_its_way(invoice.balance, policy, now.day())
  }

  claim record.records_retries(result, old @invoices, @invoices, now.day())
  claim rules.charges_once(result)
  claim result.is_empty() or rules.is_in_hours(policy, now)

  var retries = List<Instruction>()
  if not policy.is_open(now) { return retries }

  today = now.day()
  for id, edit invoice in @invoices {
    if agreed.has(id) or invoice.next_retry(policy, customer, today) != today { continue }
    payment = invoice.record_retry(id, today)
    retries.push(:retry_charge(id, payment, invoice.balance.undisputed()))
  }

  retries
}

// Returns the id of the earliest reported invoice that matches, apart from those that are skipped.
fn Account.find_invoice(self, skipped: Set<Id>, matches: pure fn(Invoice) -> Bool) -> Id? {
  for id, invoice in @invoices {
    if not skipped.has(id) and matches(invoice) { return id }
  }

  none
}

// Every deadline is a whole day, so a daily check meets them all, and picks up changes of policy.
fn Account.next_check(self, policy: Policy, now: LocalTime) -> Moment? {
  if @invoices.all((_, invoice) => invoice.balance.undisputed() == 0) { return none }
  policy.next_opening(now)
}
