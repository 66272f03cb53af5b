// Months of random events, with repeats and reports out of order, under the auditor's eye. Now and
// then the policy changes, or the clock is set back.

import random { Rng }
import time
import /steward { Account, load_account }
import /src/agreements { Terms }
import /src/calendar { Zone }
import /src/dates { at }
import /src/messages { Event, Instruction }
import /src/policy { Policy }
import ./audit { audit_decision, audit_report }
import ./auditor { Auditor }
import ./generators {
  card_event, card_or, contested_event, installment_event, pick, random_event, random_policy,
}
import ./service { Service }

// Returns every instruction that the history led to.
fn audit_history(seed: u32, draw_event: fn(edit Rng, Int, Moment) -> Event) -> List<Instruction> {
  var rng = random.new(seed), log = List<Instruction>(), accepted = List<Event>()
  zone = pick(edit rng, Zone.all)
  var auditor = Auditor { zone, pay_date: if rng.below(4) == 0 { none } else { 1 + rng.below(28) } }
  var service = Service { account: Account.new(zone), policy: random_policy(edit rng) }
  is_steady = rng.below(2) == 0
  for _ in 0..150 {
    while rng.below(4) == 0 {
      event = draw_event(edit rng, auditor.contacts.size, service.now)
      before = copy service.account
      audit_report(edit service, edit auditor, event) catch _ {
        expect service.account == before
        continue
      }

      once = copy service.account
      service.report(event)
      expect service.account == once
      accepted.push(event)
    }

    // A repeat changes nothing, however much has happened since.
    if not accepted.is_empty() {
      before = copy service.account
      service.report(pick(edit rng, accepted))
      expect service.account == before
    }

    instructions = audit_decision(edit service, edit auditor)
    log.extend(instructions)

    // Half of the retries that are called off are still in the queue.
    for instruction in instructions {
      if instruction is :call_off_retry(id, payment) and rng.below(2) == 0 {
        audit_report(edit service, edit auditor, :retry_dropped(id, payment))
        accepted.push(:retry_dropped(id, payment))
        log.append(audit_decision(edit service, edit auditor))
      }
    }

    expect service.decide() == []
    expect load_account(service.account.save()) == service.account
    service.now += 1h * rng.below(40)
    if is_steady { continue }
    if rng.below(20) == 0 { service.policy = random_policy(edit rng) }
    if rng.below(20) == 0 { service.now -= 1m * rng.below(10 * 24 * 60) }
  }

  log
}

// Random events seldom get far into an agreement, so this customer mostly pays what each notice
// asks. Three invoices lapse, and two go into the agreement. Returns every instruction.
fn audit_agreement(seed: u32) -> List<Instruction> {
  var rng = random.new(seed), auditor = Auditor {}, log = List<Instruction>()
  var service = Service { policy: Policy { ..random_policy(edit rng), weekly_contact_cap: 3 } }
  var coming = List<(Int, Event)>()
  for invoice in ["jan", "feb", "mar"] {
    coming.push(
      (0, :charge_failed(invoice, "card", 100_00, pick(edit rng, [:not_paid, :declined])))
    )
  }

  agreed_on = rng.below(40)
  coming.push(
    (
      agreed_on,
      :agreement_made("deal", Terms {
        invoices: ["mar", "feb"],
        total: 200_00,
        installments: 2 + rng.below(3),
        first_date: time.date(service.now + 24h * (agreed_on + rng.below(11))),
      }),
    )
  )
  coming.push((rng.below(60), :payment_confirmed("jan", "pix", 100_00)))
  if rng.below(3) == 0 {
    coming.push((rng.below(60), :dispute_opened("feb", "fee", 1 + rng.below(100_00))))
    coming.push((60 + rng.below(60), :dispute_closed("feb", "fee", 0)))
  }

  for day in 0..150 {
    for (on, event) in coming {
      if on == day { audit_report(edit service, edit auditor, event) }
    }

    for instruction in audit_decision(edit service, edit auditor) {
      log.push(instruction)
      if instruction is :warn(notice, _, _, _, _) {
        coming.push((day + pick(edit rng, [1, 1, 2, 50]), :notice_delivered(notice)))
      }

      :request_installment(notice, _, _, _, shares) = instruction else continue
      for share in shares {
        if rng.below(8) == 0 { continue }
        paid_on = day + 1 + rng.below(4)
        payment = "boleto-{notice}"
        coming.push((paid_on, :payment_pending(share.invoice, payment, share.amount)))
        if rng.below(8) == 0 { continue }
        coming.push(
          (paid_on + rng.below(4), :payment_confirmed(share.invoice, payment, share.amount))
        )
      }
    }

    service.now += 24h
  }

  log
}

test "no history breaks a rule" (seed: u32) { _ = audit_history(seed, random_event) }

test "no history of disputes and partial payments breaks a rule" (seed: u32) {
  _ = audit_history(seed, contested_event)
}

test "no history of failed cards across many invoices breaks a rule" (seed: u32) {
  _ = audit_history(seed, card_event)
}

test "no history of agreements breaks a rule" (seed: u32) {
  _ = audit_history(seed, installment_event)
}

test "no history with new cards breaks a rule" (seed: u32) {
  _ = audit_history(seed, (edit rng, last_notice, now) => {
    usual = match seed % 4 {
      0 => random_event(edit rng, last_notice, now)
      1 => contested_event(edit rng, last_notice, now)
      2 => card_event(edit rng, last_notice, now)
      else => installment_event(edit rng, last_notice, now)
    }

    card_or(edit rng, usual)
  })
}

test "no agreement that's mostly kept breaks a rule" (seed: u32) { _ = audit_agreement(seed) }

// Random histories seldom have much going on just as a restriction falls due.
test "no run of four events at the end of grace breaks a rule" {
  var service = Service {}, auditor = Auditor {}
  service.policy.warn_after_days = 0
  audit_report(edit service, edit auditor, :charge_failed("mar", "boleto", 100_00, :not_paid))
  audit_report(edit service, edit auditor, :dispute_opened("mar", "roaming", 30_00))
  expect audit_decision(edit service, edit auditor) == [:warn(1, "mar", 70_00, 15, 0)]
  audit_report(edit service, edit auditor, :notice_delivered(1))

  for date in ["03-17", "03-18", "03-19", "03-22"] {
    service.now = at("2027-{date} 09:00")
    event = each(
      Event.payment_pending("mar", "boleto", 70_00),
      Event.payment_pending("mar", "pix", 40_00),
      Event.payment_confirmed("mar", "cash", 30_00),
      Event.charge_failed("mar", "boleto", 100_00, :not_paid),
      Event.charge_failed("mar", "card", 100_00, :technical),
      Event.dispute_closed("mar", "roaming", 0),
    )
    audit_report(edit service, edit auditor, event)
    _ = audit_decision(edit service, edit auditor)
  }
}

// Random histories seldom answer a retry, so this tries each order of cards and answers.
test "no run of five cards, failures and drops breaks a rule" {
  var service = Service {}, auditor = Auditor {}, latest = "first"
  service.policy.max_retries = 1
  audit_report(edit service, edit auditor, :charge_failed("mar", latest, 100_00, :technical))
  for step in 0..5 {
    service.now += 24h
    for instruction in audit_decision(edit service, edit auditor) {
      if instruction is :retry_charge(_, payment, _) { latest = payment }
    }

    event = each(
      Event.card_added("card-{step}"),
      Event.charge_failed("mar", latest, 100_00, :technical),
      Event.charge_failed("mar", latest, 100_00, :invalid_method),
      Event.charge_failed("feb", "card", 100_00, :authorization_revoked),
      Event.retry_dropped("mar", latest),
    )
    audit_report(edit service, edit auditor, event)
    _ = audit_decision(edit service, edit auditor)
  }
}

// Random histories seldom keep a chain going, with each payment pending before the last is
// confirmed.
test "no chain of token payments breaks a rule" (seed: u32) {
  var rng = random.new(seed), auditor = Auditor {}
  var service = Service {
    policy: Policy { ..random_policy(edit rng), weekly_contact_cap: 1, warn_after_days: 0 },
  }

  audit_report(edit service, edit auditor, :charge_failed("mar", "boleto", 100_00, :not_paid))
  _ = audit_decision(edit service, edit auditor)
  audit_report(edit service, edit auditor, :notice_delivered(1))

  fails_on = rng.below(20)
  promises_on = rng.below(40)
  links = 1 + rng.below(20)
  gap = 1 + rng.below(4)
  for day in 0..50 {
    service.now += 24h
    var events = List<Event>()
    if day == fails_on {
      events.push(:charge_failed("mar", "card", 100_00, :technical))
    }

    if day == promises_on {
      events.push(:payment_promised("mar", time.date(service.now)))
    }

    if day % gap == 0 {
      link = day / gap
      if link < links { events.push(:payment_pending("mar", "token-{link}", 1)) }
      if 0 < link <= links {
        events.push(:payment_confirmed("mar", "token-{link - 1}", 1))
      }
    }

    for event in events { audit_report(edit service, edit auditor, event) }
    _ = audit_decision(edit service, edit auditor)
  }
}

test "the histories reach every instruction" {
  var log = List<Instruction>()
  for seed in 0..40 { log.append(audit_history(u32(seed), random_event)) }

  expect log.count(step => step is :retry_charge(_, _, _)) >= 10
  expect log.count(step => step is :call_off_retry(_, _)) >= 10
  expect log.count(step => step is :remind(_, _, _)) >= 10
  expect log.count(step => step is :warn(_, _, _, _, _)) >= 10
  expect log.count(step => step is :offer(_, _, _)) >= 10
  expect log.count(step => step is :restrict(_)) >= 10
  expect log.count(step => step is :restore) >= 10
  expect log.count(step => step is :cancel) >= 10
  expect log.count(step => step is :stop_collection(_)) >= 10
}

test "the histories of agreements reach their notices, their breaks and their ends" {
  var log = List<Instruction>(), paid_off = 0, late_breaks = 0
  for seed in 0..40 {
    log.append(audit_history(u32(seed), installment_event))
    steps = audit_agreement(u32(seed))
    if not steps.has(:break_agreement("deal")) {
      if steps.has(:stop_collection("feb")) { paid_off += 1 }
    } else if steps.count(step => step is :request_installment(_, _, _, _, _)) >= 2 {
      late_breaks += 1
    }
  }

  expect log.count(step => step is :request_installment(_, _, _, _, _)) >= 10
  expect log.count(step => step is :break_agreement(_)) >= 10
  expect paid_off >= 5 and late_breaks >= 5
}
