// Random policies and events.

import random { Rng }
import time { Date }
import /src/agreements { Terms }
import /src/balance { Id }
import /src/calendar { Calendar }
import /src/dates { day }
import /src/messages { Event }
import /src/offers { Plan }
import /src/policy { Policy }
import /src/retries { FailureReason }
import ./service { usual_policy }

pub fn pick<T: Copy + Owned>(edit rng: Rng, choices: [T]) -> T { choices[rng.below(choices.size)] }

// A few breaks in March to June, of up to five days each.
fn random_calendar(edit rng: Rng) -> Calendar {
  var holidays = List<Date>()
  for _ in 0..rng.below(6) {
    first = day("2027-03-01") + rng.below(120)
    for offset in 0..=rng.below(5) { holidays.push(Date.from_day_number(first + offset)) }
  }

  Calendar { holidays }
}

pub fn random_policy(edit rng: Rng) -> Policy {
  Policy {
    ..usual_policy(),
    weekly_contact_cap: rng.below(4),
    opening_hour: pick(edit rng, [0, 9]),
    closing_hour: pick(edit rng, [20, 24]),
    reminder_gap_days: 1 + rng.below(5),
    max_retries: 1 + rng.below(4),
    retry_gap_days: 1 + rng.below(7),
    max_payday_wait_days: rng.below(35),
    warn_after_days: rng.below(8),
    grace_days: 1 + rng.below(15),
    clearing_days: rng.below(3),
    pending_days: rng.below(5),
    tolerated_amount: pick(edit rng, [0, 30_00]),
    plans: [Plan { id: "small", monthly_price: 50_00, monthly_megabytes: 9_000 }],
    calendar: random_calendar(edit rng),
  }
}

pub fn random_event(edit rng: Rng, last_notice: Int, now: Moment) -> Event {
  invoice = "invoice-{rng.below(2)}"
  part = rng.below(3)

  // Now and then an amount conflicts with the usual one for its id.
  amount = [30_00, 70_00, 100_00][if rng.below(8) == 0 { rng.below(3) } else { part }]
  id = if rng.below(2) == 0 { "own-{part}" } else { "{invoice}/retry-{part}" }
  match rng.below(100) {
    0..=24 => :charge_failed(invoice, id, 100_00, pick(edit rng, FailureReason.all))
    25..=34 => :payment_pending(invoice, id, amount)
    35..=39 => :payment_confirmed(invoice, id, amount)
    40..=47 => :payment_promised(invoice, time.date(now + 24h * rng.below(13)))
    48..=54 => :dispute_opened(invoice, "dispute-{part}", amount)
    55..=60 => :dispute_closed(invoice, "dispute-{part}", pick(edit rng, [0, 0, amount]))
    61 => :cancellation_requested
    62..=69 => :retry_dropped(invoice, id)
    else => :notice_delivered(max(last_notice - rng.below(3), 1))
  }
}

// One invoice, with many partial payments that seldom arrive, and disputes that are lost.
pub fn contested_event(edit rng: Rng, last_notice: Int, now: Moment) -> Event {
  part = rng.below(3)
  amount = [20_00, 50_00, 80_00][part]
  payment = "own-{part}-{time.date(now).day_number() / 10}"
  match rng.below(100) {
    0..=24 => :charge_failed("mar", payment, 100_00, pick(edit rng, [
      :not_paid,
      :not_paid,
      :technical,
      :insufficient_funds,
    ]))
    25..=54 => :payment_pending("mar", payment, amount)
    55..=56 => :payment_confirmed("mar", payment, amount)
    57..=68 => :dispute_opened("mar", "dispute-{part}", 20_00)
    69..=78 => :dispute_closed("mar", "dispute-{part}", 0)
    else => :notice_delivered(max(last_notice, 1))
  }
}

// A new invoice every ten days, whose charges fail in ways that are mostly worth a retry. Now and
// then the card dies, or the customer revokes it, which may be reported over an older invoice.
pub fn card_event(edit rng: Rng, last_notice: Int, now: Moment) -> Event {
  latest = time.date(now).day_number() / 10
  invoice = "invoice-{latest - rng.below(2)}"
  id = pick(edit rng, ["own-0", "own-1", "own-2", "{invoice}/retry-1", "{invoice}/retry-2"])
  match rng.below(100) {
    0..=39 => :charge_failed(invoice, id, 100_00, pick(edit rng, [:technical, :declined]))
    40..=49 => :charge_failed("invoice-{latest - rng.below(4)}", "own-0", 100_00, pick(edit rng, [
      :invalid_method,
      :authorization_revoked,
    ]))
    50..=64 => :payment_pending(invoice, id, 40_00)
    65..=79 => :payment_confirmed(invoice, id, 40_00)
    80..=84 => :dispute_opened(invoice, "roaming", 30_00)
    85..=89 => :dispute_closed(invoice, "roaming", 0)
    90..=94 => :retry_dropped(invoice, id)
    else => :notice_delivered(max(last_notice, 1))
  }
}

// Two new invoices every six weeks, with agreements that are often out of bounds or left unpaid.
pub fn installment_event(edit rng: Rng, last_notice: Int, now: Moment) -> Event {
  latest = time.date(now).day_number() / 42 * 2
  invoice = "invoice-{latest + rng.below(2)}"
  part = rng.below(4)
  amount = [20_00, 34_00, 50_00, 110_00][part]
  id = pick(edit rng, ["own-{part}", "own-{part}", "{invoice}/retry-1"])
  match rng.below(100) {
    0..=24 => :charge_failed(invoice, id, 100_00, pick(edit rng, [:not_paid, :technical]))
    25..=49 => {
      var invoices = List<Id>()
      for _ in 0..=rng.below(2) { invoices.push("invoice-{latest + 1 - rng.below(3)}") }
      :agreement_made("deal-{latest + rng.below(2)}", Terms {
        invoices,
        total: invoices.size * 100_00 + pick(edit rng, [0, 0, 0, 1, -20_01]),
        installments: pick(edit rng, [1, 2, 2, 2, 3, 3, 6, 7]),
        first_date: time.date(now + 24h * (rng.below(13) - 1)),
      })
    }
    50..=59 => :payment_pending(invoice, id, amount)
    60..=69 => :payment_confirmed(invoice, id, amount)
    70..=73 => :payment_promised(invoice, time.date(now + 24h * rng.below(11)))
    74..=76 => :dispute_opened(invoice, "fee", 60_00)
    77..=79 => :dispute_closed(invoice, "fee", pick(edit rng, [0, 30_00]))
    80 => if rng.below(3) == 0 { :cancellation_requested } else { :retry_dropped(invoice, id) }
    else => :notice_delivered(max(last_notice - rng.below(3), 1))
  }
}

// A new card, whose id may have been given before, or else an event that's drawn as usual.
pub fn card_or(edit rng: Rng, take usual: Event) -> Event {
  if rng.below(6) == 0 { :card_added("card-{rng.below(20)}") } else { usual }
}
