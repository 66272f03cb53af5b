// Months of random events, with repeats and reports out of order, under the auditor's eye. Now and
// then the policy changes, or the clock is set back.

import random { Rng }
import time { Date }
import /steward { Account, load_account }
import /src/agreements { Terms }
import /src/balance { Id }
import /src/calendar { Calendar, Zone }
import /src/dates { at, day }
import /src/messages { Event, Instruction, Line }
import /src/offers { Plan }
import /src/policy { Policy }
import /src/retries { FailureReason }
import ./almanac { Almanac }
import ./auditor { Auditor }
import ./service { Service, usual_policy }

fn pick<T: Copy + Owned>(edit rng: Rng, choices: [T]) -> T { choices[rng.below(choices.size)] }

// A few breaks in March to June, of up to five days each.
fn random_calendar(edit rng: Rng) -> Calendar {
  var holidays = List<Date>()
  for _ in 0..rng.below(6) {
    first = day("2027-03-01") + rng.below(120)
    for offset in 0..=rng.below(5) { holidays.push(Date.from_day_number(first + offset)) }
  }

  Calendar { holidays }
}

fn random_policy(edit rng: Rng) -> Policy {
  Policy {
    ..usual_policy(),
    weekly_contact_cap: rng.below(4),
    opening_hour: pick(edit rng, [0, 9]),
    closing_hour: pick(edit rng, [20, 24]),
    reminder_gap_days: 1 + rng.below(5),
    max_retries: 1 + rng.below(4),
    retry_gap_days: 1 + rng.below(7),
    max_payday_wait_days: rng.below(35),
    warn_after_days: rng.below(8),
    grace_days: 1 + rng.below(15),
    clearing_days: rng.below(3),
    pending_days: rng.below(5),
    tolerated_amount: pick(edit rng, [0, 30_00]),
    plans: [Plan { id: "small", monthly_price: 50_00, monthly_megabytes: 9_000 }],
    calendar: random_calendar(edit rng),
  }
}

fn random_event(edit rng: Rng, last_notice: Int, now: Moment) -> Event {
  invoice = "invoice-{rng.below(2)}"
  part = rng.below(3)

  // Now and then an amount conflicts with the usual one for its id.
  amount = [30_00, 70_00, 100_00][if rng.below(8) == 0 { rng.below(3) } else { part }]
  id = if rng.below(2) == 0 { "own-{part}" } else { "{invoice}/retry-{part}" }
  match rng.below(100) {
    0..=24 => :charge_failed(invoice, id, 100_00, pick(edit rng, FailureReason.all))
    25..=34 => :payment_pending(invoice, id, amount)
    35..=39 => :payment_confirmed(invoice, id, amount)
    40..=47 => :payment_promised(invoice, time.date(now + 24h * rng.below(13)))
    48..=54 => :dispute_opened(invoice, "dispute-{part}", amount)
    55..=60 => :dispute_closed(invoice, "dispute-{part}", pick(edit rng, [0, 0, amount]))
    61 => :cancellation_requested
    62..=69 => :retry_dropped(invoice, id)
    else => :notice_delivered(max(last_notice - rng.below(3), 1))
  }
}

// One invoice, with many partial payments that seldom arrive, and disputes that are lost.
fn contested_event(edit rng: Rng, last_notice: Int, now: Moment) -> Event {
  part = rng.below(3)
  amount = [20_00, 50_00, 80_00][part]
  payment = "own-{part}-{time.date(now).day_number() / 10}"
  match rng.below(100) {
    0..=24 => :charge_failed("mar", payment, 100_00, pick(edit rng, [
      :not_paid,
      :not_paid,
      :technical,
      :insufficient_funds,
    ]))
    25..=54 => :payment_pending("mar", payment, amount)
    55..=56 => :payment_confirmed("mar", payment, amount)
    57..=68 => :dispute_opened("mar", "dispute-{part}", 20_00)
    69..=78 => :dispute_closed("mar", "dispute-{part}", 0)
    else => :notice_delivered(max(last_notice, 1))
  }
}

// A new invoice every ten days, whose charges fail in ways that are mostly worth a retry. Now and
// then the card dies, or the customer revokes it, which may be reported over an older invoice.
fn card_event(edit rng: Rng, last_notice: Int, now: Moment) -> Event {
  latest = time.date(now).day_number() / 10
  invoice = "invoice-{latest - rng.below(2)}"
  id = pick(edit rng, ["own-0", "own-1", "own-2", "{invoice}/retry-1", "{invoice}/retry-2"])
  match rng.below(100) {
    0..=39 => :charge_failed(invoice, id, 100_00, pick(edit rng, [:technical, :declined]))
    40..=49 => :charge_failed("invoice-{latest - rng.below(4)}", "own-0", 100_00, pick(edit rng, [
      :invalid_method,
      :authorization_revoked,
    ]))
    50..=64 => :payment_pending(invoice, id, 40_00)
    65..=79 => :payment_confirmed(invoice, id, 40_00)
    80..=84 => :dispute_opened(invoice, "roaming", 30_00)
    85..=89 => :dispute_closed(invoice, "roaming", 0)
    90..=94 => :retry_dropped(invoice, id)
    else => :notice_delivered(max(last_notice, 1))
  }
}

// Two new invoices every six weeks, with agreements that are often out of bounds or left unpaid.
fn installment_event(edit rng: Rng, last_notice: Int, now: Moment) -> Event {
  latest = time.date(now).day_number() / 42 * 2
  invoice = "invoice-{latest + rng.below(2)}"
  part = rng.below(4)
  amount = [20_00, 34_00, 50_00, 110_00][part]
  id = pick(edit rng, ["own-{part}", "own-{part}", "{invoice}/retry-1"])
  match rng.below(100) {
    0..=24 => :charge_failed(invoice, id, 100_00, pick(edit rng, [:not_paid, :technical]))
    25..=49 => {
      var invoices = List<Id>()
      for _ in 0..=rng.below(2) { invoices.push("invoice-{latest + 1 - rng.below(3)}") }
      :agreement_made("deal-{latest + rng.below(2)}", Terms {
        invoices,
        total: invoices.size * 100_00 + pick(edit rng, [0, 0, 0, 1, -20_01]),
        installments: pick(edit rng, [1, 2, 2, 2, 3, 3, 6, 7]),
        first_date: time.date(now + 24h * (rng.below(13) - 1)),
      })
    }
    50..=59 => :payment_pending(invoice, id, amount)
    60..=69 => :payment_confirmed(invoice, id, amount)
    70..=73 => :payment_promised(invoice, time.date(now + 24h * rng.below(11)))
    74..=76 => :dispute_opened(invoice, "fee", 60_00)
    77..=79 => :dispute_closed(invoice, "fee", pick(edit rng, [0, 30_00]))
    80 => if rng.below(3) == 0 { :cancellation_requested } else { :retry_dropped(invoice, id) }
    else => :notice_delivered(max(last_notice - rng.below(3), 1))
  }
}

// A new card, whose id may have been given before, or else an event that's drawn as usual.
fn card_or(edit rng: Rng, take usual: Event) -> Event {
  if rng.below(6) == 0 { :card_added("card-{rng.below(20)}") } else { usual }
}

// What the next decision would make of the line, if these were reported first.
fn line_after(take service: Service, events: [Event]) -> Line {
  for event in events { service.report(event) }
  _ = service.decide()
  service.status().line
}

// Whether confirming any one payment that's clearing, or all of them, would spare the line.
fn confirming_would_spare(service: Service, auditor: Auditor, almanac: Almanac) -> Bool {
  var confirmations = List<Event>()
  for invoice, bill in auditor.bills {
    for payment, amount in bill.clearing(almanac) {
      confirmations.push(:payment_confirmed(invoice, payment, amount))
    }
  }

  line_after(service, confirmations) is :active
    or confirmations.any(confirmation => line_after(service, [confirmation]) is :active)
}

fn audit_decision(edit service: Service, edit auditor: Auditor) -> List<Instruction> {
  almanac = Almanac { policy: service.policy, zone: auditor.zone, now: service.now }
  if auditor.pay_date is some(day_of_month) {
    service.customer.paydays =
      almanac.paydays(day_of_month, almanac.today()).map(payday => Date.from_day_number(payday))
  }

  audit_retry_dates(service, auditor.zone)
  auditor.check_status(service.status(), almanac)
  would_be_spared = confirming_would_spare(service, auditor, almanac)
  instructions = service.decide()
  if would_be_spared { expect service.status().line == :active }
  auditor.check(instructions, almanac)
  for id, deal in auditor.deals {
    for number, date in deal.dates() {
      auditor.check_amount_due(id, number, service.amount_due(id, date), almanac)
    }
  }

  instructions
}

// If nothing more is reported, and the service decides at each `next_check`, every retry is made on
// the date that the status gives now. It gives none for an invoice until its agreement is broken.
fn audit_retry_dates(take service: Service, zone: Zone) {
  var expected = Map<Text, Int>(), made = Map<Text, Int>()
  for invoice in service.status().unpaid {
    if invoice.next_retry is some(date) { expected[invoice.id] = date.day_number() }
  }

  last = expected.values().max() else return
  agreements = service.status().agreements
  var released = List<Id>()
  loop {
    today = Almanac { policy: service.policy, zone, now: service.now }.today()
    if today > last { break }
    decision = service.decision()
    for instruction in decision.instructions {
      if instruction is :break_agreement(id) {
        released.append(agreements.filter(each => each.id == id).flat_map(each => each.invoices))
      }

      if instruction is :retry_charge(id, _, _) and not released.has(id) { made[id] = today }
    }

    service.now = decision.next_check else break
  }

  expect made == expected
}

fn audit_report(edit service: Service, edit auditor: Auditor, event: Event) {
  if event is :agreement_made(id, terms) {
    almanac = Almanac { policy: service.policy, zone: auditor.zone, now: service.now }
    var trial = copy service, is_accepted = true
    trial.report(event) catch _ { is_accepted = false }
    expect is_accepted == auditor.would_accept(id, terms, almanac)
  }

  service.report(event)
  auditor.note(event, service.now)
}

// Returns every instruction that the history led to.
fn audit_history(seed: u32, draw_event: fn(edit Rng, Int, Moment) -> Event) -> List<Instruction> {
  var rng = random.new(seed), log = List<Instruction>(), accepted = List<Event>()
  zone = pick(edit rng, Zone.all)
  var auditor = Auditor { zone, pay_date: if rng.below(4) == 0 { none } else { 1 + rng.below(28) } }
  var service = Service { account: Account.new(zone), policy: random_policy(edit rng) }
  is_steady = rng.below(2) == 0
  for _ in 0..150 {
    while rng.below(4) == 0 {
      event = draw_event(edit rng, auditor.contacts.size, service.now)
      before = copy service.account
      audit_report(edit service, edit auditor, event) catch _ {
        expect service.account == before
        continue
      }

      once = copy service.account
      service.report(event)
      expect service.account == once
      accepted.push(event)
    }

    // A repeat changes nothing, however much has happened since.
    if not accepted.is_empty() {
      before = copy service.account
      service.report(pick(edit rng, accepted))
      expect service.account == before
    }

    instructions = audit_decision(edit service, edit auditor)
    log.extend(instructions)

    // Half of the retries that are called off are still in the queue.
    for instruction in instructions {
      if instruction is :call_off_retry(id, payment) and rng.below(2) == 0 {
        audit_report(edit service, edit auditor, :retry_dropped(id, payment))
        accepted.push(:retry_dropped(id, payment))
        log.append(audit_decision(edit service, edit auditor))
      }
    }

    expect service.decide() == []
    expect load_account(service.account.save()) == service.account
    service.now += 1h * rng.below(40)
    if is_steady { continue }
    if rng.below(20) == 0 { service.policy = random_policy(edit rng) }
    if rng.below(20) == 0 { service.now -= 1m * rng.below(10 * 24 * 60) }
  }

  log
}

// Three invoices lapse, and two go into an agreement. Returns every instruction.
fn audit_agreement(seed: u32) -> List<Instruction> {
  var rng = random.new(seed), auditor = Auditor {}, log = List<Instruction>()
  var service = Service { policy: Policy { ..random_policy(edit rng), weekly_contact_cap: 3 } }
  var coming = List<(Int, Event)>()
  for invoice in ["jan", "feb", "mar"] {
    coming.push(
      (0, :charge_failed(invoice, "card", 100_00, pick(edit rng, [:not_paid, :declined])))
    )
  }

  agreed_on = rng.below(40)
  coming.push(
    (
      agreed_on,
      :agreement_made("deal", Terms {
        invoices: ["mar", "feb"],
        total: 200_00,
        installments: 2 + rng.below(3),
        first_date: time.date(service.now + 24h * (agreed_on + rng.below(11))),
      }),
    )
  )
  coming.push((rng.below(60), :payment_confirmed("jan", "pix", 100_00)))
  if rng.below(3) == 0 {
    coming.push((rng.below(60), :dispute_opened("feb", "fee", 1 + rng.below(100_00))))
    coming.push((60 + rng.below(60), :dispute_closed("feb", "fee", 0)))
  }

  for day in 0..150 {
    for (on, event) in coming {
      if on == day { audit_report(edit service, edit auditor, event) }
    }

    for instruction in audit_decision(edit service, edit auditor) {
      log.push(instruction)
      if instruction is :warn(notice, _, _, _, _) {
        coming.push((day + pick(edit rng, [1, 1, 2, 50]), :notice_delivered(notice)))
      }

      :request_installment(notice, _, _, _, shares) = instruction else continue
      for share in shares {
        if rng.below(8) == 0 { continue }
        paid_on = day + 1 + rng.below(4)
        payment = "boleto-{notice}"
        coming.push((paid_on, :payment_pending(share.invoice, payment, share.amount)))
        if rng.below(8) == 0 { continue }
        coming.push(
          (paid_on + rng.below(4), :payment_confirmed(share.invoice, payment, share.amount))
        )
      }
    }

    service.now += 24h
  }

  log
}

test "no history breaks a rule" (seed: u32) { _ = audit_history(seed, random_event) }

test "no history of disputes and partial payments breaks a rule" (seed: u32) {
  _ = audit_history(seed, contested_event)
}

test "no history of failed cards across many invoices breaks a rule" (seed: u32) {
  _ = audit_history(seed, card_event)
}

test "no history of agreements breaks a rule" (seed: u32) {
  _ = audit_history(seed, installment_event)
}

test "no history with new cards breaks a rule" (seed: u32) {
  _ = audit_history(seed, (edit rng, last_notice, now) => {
    usual = match seed % 4 {
      0 => random_event(edit rng, last_notice, now)
      1 => contested_event(edit rng, last_notice, now)
      2 => card_event(edit rng, last_notice, now)
      else => installment_event(edit rng, last_notice, now)
    }

    card_or(edit rng, usual)
  })
}

// Returns what the version before new cards would have saved.
fn without_cards(saved: Str) -> Text {
  var older = saved.replace(`,"cards":[]`, "")
  for field in ["is_revoked", "has_failed_charge"] {
    for value in [true, false] { older = older.replace(",\"{field}\":{value}", "") }
  }

  older
}

test "an older save decides as it did, and a new card charges it for nothing more" (seed: u32) {
  var rng = random.new(seed), service = Service {}
  for _ in 0..60 {
    draw = if seed % 2 == 0 {
      random_event(edit rng, 1, service.now)
    } else {
      card_event(edit rng, 1, service.now)
    }

    service.report(draw) catch _ { continue }

    var loaded = Service { ..service, account: load_account(without_cards(service.account.save())) }
    expect loaded.status() == service.status()
    expect loaded.decide() == service.decide()

    var kept = copy service
    kept.report(:card_added("visa"))
    loaded.report(:card_added("visa"))
    for at, invoice in loaded.status().unpaid {
      expect invoice.next_retry is none or invoice.next_retry == kept.status().unpaid[at].next_retry
    }

    service.now += 1h * rng.below(80)
  }
}

// Returns it as the first versions would have saved it, with no list of final failures.
fn without_reasons(saved: Str) -> Text {
  (head, tail) = without_cards(saved).cut_text(`,"final_failures":`)
  (_, agreements) = (tail else panic("no final failures")).cut_text(`,"agreements":`)
  "{head},\"agreements\":{agreements else panic("no agreements")}"
}

fn has_retry_ahead(service: Service) -> Bool {
  service.status().unpaid.any(invoice => invoice.next_retry is not none)
}

test "a save with no reasons heeds a revocation under any payment id, just once" (seed: u32) {
  var rng = random.new(seed), service = Service {}, revocations = List<Event>()
  for _ in 0..1 + rng.below(40) {
    event = card_event(edit rng, 1, service.now)
    service.report(event) catch _ { continue }
    if event is :charge_failed(id, payment, _, _) | :payment_confirmed(id, payment, _) {
      revocations.push_unique(:charge_failed(id, payment, 100_00, :authorization_revoked))
    }

    _ = service.decide()
    service.now += 1h * rng.below(80)
  }

  service.account = load_account(without_reasons(service.account.save()))
  service.report(:charge_failed("before", "card", 100_00, :declined))
  for revocation in revocations {
    var revoked = copy service
    revoked.report(revocation)
    expect not has_retry_ahead(revoked)
    revoked.report(:card_added("visa"))
    expect not has_retry_ahead(revoked)

    revoked.report(:charge_failed("after", "card", 100_00, :declined))
    revoked.account = load_account(revoked.account.save())
    revoked.report(revocation)
    expect has_retry_ahead(revoked)
  }
}

// They seldom get far into an agreement, so this customer mostly pays what each notice asks.
test "no agreement that's mostly kept breaks a rule" (seed: u32) { _ = audit_agreement(seed) }

// Random histories seldom have much going on just as a restriction falls due.
test "no run of four events at the end of grace breaks a rule" {
  var service = Service {}, auditor = Auditor {}
  service.policy.warn_after_days = 0
  audit_report(edit service, edit auditor, :charge_failed("mar", "boleto", 100_00, :not_paid))
  audit_report(edit service, edit auditor, :dispute_opened("mar", "roaming", 30_00))
  expect audit_decision(edit service, edit auditor) == [:warn(1, "mar", 70_00, 15, 0)]
  audit_report(edit service, edit auditor, :notice_delivered(1))

  for date in ["03-17", "03-18", "03-19", "03-22"] {
    service.now = at("2027-{date} 09:00")
    event = each(
      Event.payment_pending("mar", "boleto", 70_00),
      Event.payment_pending("mar", "pix", 40_00),
      Event.payment_confirmed("mar", "cash", 30_00),
      Event.charge_failed("mar", "boleto", 100_00, :not_paid),
      Event.charge_failed("mar", "card", 100_00, :technical),
      Event.dispute_closed("mar", "roaming", 0),
    )
    audit_report(edit service, edit auditor, event)
    _ = audit_decision(edit service, edit auditor)
  }
}

// Nor do they often answer a retry, so this tries each order of cards and answers.
test "no run of five cards, failures and drops breaks a rule" {
  var service = Service {}, auditor = Auditor {}, latest = "first"
  service.policy.max_retries = 1
  audit_report(edit service, edit auditor, :charge_failed("mar", latest, 100_00, :technical))
  for step in 0..5 {
    service.now += 24h
    for instruction in audit_decision(edit service, edit auditor) {
      if instruction is :retry_charge(_, payment, _) { latest = payment }
    }

    event = each(
      Event.card_added("card-{step}"),
      Event.charge_failed("mar", latest, 100_00, :technical),
      Event.charge_failed("mar", latest, 100_00, :invalid_method),
      Event.charge_failed("feb", "card", 100_00, :authorization_revoked),
      Event.retry_dropped("mar", latest),
    )
    audit_report(edit service, edit auditor, event)
    _ = audit_decision(edit service, edit auditor)
  }
}

// Nor do they keep a chain going, with each payment pending before the last is confirmed.
test "no chain of token payments breaks a rule" (seed: u32) {
  var rng = random.new(seed), auditor = Auditor {}
  var service = Service {
    policy: Policy { ..random_policy(edit rng), weekly_contact_cap: 1, warn_after_days: 0 },
  }

  audit_report(edit service, edit auditor, :charge_failed("mar", "boleto", 100_00, :not_paid))
  _ = audit_decision(edit service, edit auditor)
  audit_report(edit service, edit auditor, :notice_delivered(1))

  fails_on = rng.below(20)
  promises_on = rng.below(40)
  links = 1 + rng.below(20)
  gap = 1 + rng.below(4)
  for day in 0..50 {
    service.now += 24h
    var events = List<Event>()
    if day == fails_on {
      events.push(:charge_failed("mar", "card", 100_00, :technical))
    }

    if day == promises_on {
      events.push(:payment_promised("mar", time.date(service.now)))
    }

    if day % gap == 0 {
      link = day / gap
      if link < links { events.push(:payment_pending("mar", "token-{link}", 1)) }
      if 0 < link <= links {
        events.push(:payment_confirmed("mar", "token-{link - 1}", 1))
      }
    }

    for event in events { audit_report(edit service, edit auditor, event) }
    _ = audit_decision(edit service, edit auditor)
  }
}

test "the histories reach every instruction" {
  var log = List<Instruction>()
  for seed in 0..40 { log.append(audit_history(u32(seed), random_event)) }

  expect log.count(step => step is :retry_charge(_, _, _)) >= 10
  expect log.count(step => step is :call_off_retry(_, _)) >= 10
  expect log.count(step => step is :remind(_, _, _)) >= 10
  expect log.count(step => step is :warn(_, _, _, _, _)) >= 10
  expect log.count(step => step is :offer(_, _, _)) >= 10
  expect log.count(step => step is :restrict(_)) >= 10
  expect log.count(step => step is :restore) >= 10
  expect log.count(step => step is :cancel) >= 10
  expect log.count(step => step is :stop_collection(_)) >= 10
}

test "the histories of agreements reach their notices, their breaks and their ends" {
  var log = List<Instruction>(), paid_off = 0, late_breaks = 0
  for seed in 0..40 {
    log.append(audit_history(u32(seed), installment_event))
    steps = audit_agreement(u32(seed))
    if not steps.has(:break_agreement("deal")) {
      if steps.has(:stop_collection("feb")) { paid_off += 1 }
    } else if steps.count(step => step is :request_installment(_, _, _, _, _)) >= 2 {
      late_breaks += 1
    }
  }

  expect log.count(step => step is :request_installment(_, _, _, _, _)) >= 10
  expect log.count(step => step is :break_agreement(_)) >= 10
  expect paid_off >= 5 and late_breaks >= 5
}
