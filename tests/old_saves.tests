// Accounts that were saved in an older layout. account/old_saves.stet lists the layouts.

import random
import /steward { load_account }
import /src/dates { at }
import /src/messages { Event, Instruction }
import ./generators { card_event, random_event }
import ./service { Service }

// On 23 March, R$ 70 is clearing. The boleto went unpaid, and a dispute over R$ 30 was rejected.
const layout_1_clearing: Str = embed "saves/layout_1_clearing.json"

test "an account in layout 1 still loads, and its failures are final" {
  var service = Service { account: load_account(layout_1_clearing), now: at("2027-03-25 09:00") }
  service.report(:charge_failed("mar", "boleto", 100_00, :not_paid))
  service.report(:payment_pending("mar", "boleto", 100_00))
  with_new_fields = layout_1_clearing
    .replace(`"idle"`, `"idle","is_revoked":false,"has_failed_charge":false`)
    .replace(`"reminders"`, `"called_off":[],"reminders"`)
    .replace("]}}\n", `]},"final_failures":[],"agreements":{"by_id":{}},"cards":[]}`)
  expect service.account.save() == with_new_fields
}

test "a payment that was saved in layout 1 protects the line while it clears" {
  var service = Service { account: load_account(layout_1_clearing), now: at("2027-03-25 09:00") }
  service.policy.max_reminders = 0
  expect service.run_through("04-30") == [("03-30", :restrict("mar"))]
}

// "feb" was declined on 1 March, "mar" revoked on the 2nd and "apr" declined on the 3rd. Only "mar"
// had its retries ended.
const layout_2_revoked: Str = embed "saves/layout_2_revoked.json"

test "a failure that was saved with no reason ends the retries of just the older invoices" {
  var service = Service { account: load_account(layout_2_revoked), now: at("2027-03-04 09:00") }
  service.policy.weekly_contact_cap = 0
  service.report(:charge_failed("mar", "card", 100_00, :invalid_method))
  expect service.account == load_account(layout_2_revoked)
  expect service.run_through("05-31") == [("03-08", :retry_charge("apr", "apr/retry-1", 100_00))]
}

test "a revocation that was saved earlier reaches every invoice if it's reported again" {
  var service = Service { account: load_account(layout_2_revoked), now: at("2027-03-04 09:00") }
  service.policy.weekly_contact_cap = 0
  service.report(:charge_failed("mar", each("card", "again"), 100_00, :authorization_revoked))
  expect service.run_through("05-31") == []
}

// "feb" failed under "card" on 1 March. This layout is the same for an invalid method as for a
// revocation.
const layout_1_ended: Str = embed "saves/layout_1_ended.json"

// Loads that, and has "mar" declined on 2 March. Returns the retries up to 31 May.
fn retries_after_loading(events: [(Str, Event)], reloads: Bool) -> List<(Text, Text)> {
  var service = Service { account: load_account(layout_1_ended) }
  service.policy.max_reminders = 0
  var log = List<(Text, Instruction)>()
  for (day, event) in [("03-02", Event.charge_failed("mar", "card", 100_00, :declined))] + events {
    log.append(service.run_through(day, [(day, event)]))
    if reloads { service.account = load_account(service.account.save()) }
  }

  log.append(service.run_through("05-31"))
  log.filter_map(((day, step)) => if step is :retry_charge(id, _, _) {
    (day, Text(id))
  } else {
    none
  })
}

test "the first revocation after loading a save with no reasons is new, and its repeat isn't" {
  revocation = Event.charge_failed("feb", "card", 100_00, :authorization_revoked)
  retries = retries_after_loading(
    [
      ("03-03", revocation),
      ("03-05", :charge_failed("apr", "card", 100_00, :declined)),
      ("03-06", revocation),
    ],
    reloads: each(false, true),
  )
  expect retries == [("03-10", "apr")]
}

test "an invalid method is a repeat for a save with no reasons, and a new card doesn't undo it" {
  retries = retries_after_loading(
    [
      ("03-03", :charge_failed("feb", "card", 100_00, :invalid_method)),
      ("03-10", :card_added("visa")),
    ],
    reloads: each(false, true),
  )
  expect retries == [("03-08", "mar")]
}

// The same save, once an older release had loaded it and saved it again. It lists both reasons.
const layout_7_resaved: Str = embed "saves/layout_7_resaved.json"

test "a save with no reasons that another release has saved again needs a new payment id" {
  (payment, expected) = each(("card", 1), ("revocation", 0))
  retries = retried_after(layout_7_resaved, [
    :charge_failed("mar", "card", 100_00, :declined),
    :charge_failed("feb", payment, 100_00, :authorization_revoked),
    :card_added("visa"),
  ])
  expect retries.size == expected
}

// Returns the invoices that are retried at once if these are reported on 10 March.
fn retried_after(saved: Str, events: [Event]) -> List<Text> {
  var service = Service { account: load_account(saved), now: at("2027-03-10 09:00") }
  for event in events { service.report(event) }
  service.decide().filter_map(step => if step is :retry_charge(id, _, _) { Text(id) } else { none })
}

// An invalid method on "expired" ended the retries of all but "later". "unpaid" and "bounced" were
// only reported as not paid, the second after it was pending. "declined" was declined, and the rest
// failed for lack of funds. Two of those had had a retry.
const layout_6_invalid_method: Str = embed "saves/layout_6_invalid_method.json"

test "an account that was saved before new cards is treated as it was until it has one" {
  var service = Service {
    account: load_account(layout_6_invalid_method),
    now: at("2027-03-09 09:00"),
  }

  service.policy.weekly_contact_cap = 0
  service.report(:charge_failed("expired", "card", 100_00, :invalid_method))
  service.report(:charge_failed("short", "card", 100_00, :insufficient_funds))
  expect service.account == load_account(layout_6_invalid_method)
  expect service.run_through("05-31")
    == [("03-15", :retry_charge("later", "later/retry-1", 100_00))]
}

test "a new card reaches the invoices whose saved record shows a failed charge" {
  expect retried_after(layout_6_invalid_method, [:card_added("visa")])
    == ["retried", "dropped", "declined", "expired", "later"]
}

test "a lack of funds that was saved just like a bounced boleto has to be reported again" {
  again = Event.charge_failed("short", "again", 100_00, :insufficient_funds)
  expect retried_after(layout_6_invalid_method, [again, :card_added("visa")]).has("short")
}

// "jan" was revoked, "feb" then failed with an invalid method, and "mar" was then declined. The
// record would be the same if "feb" had been pending before.
const layout_6_both_endings: Str = embed "saves/layout_6_both_endings.json"

test "a new card reaches no invoice that a saved revocation may have reached" {
  expect retried_after(layout_6_both_endings, [:card_added("visa")]) == ["mar"]
  expect retried_after(layout_2_revoked, [:card_added("visa")]) == ["apr"]
}

// Returns a save that has no cards as it would be in layout 6.
fn in_layout_6(saved: Str) -> Text {
  var older = saved.replace(`,"cards":[]`, "")
  for field in ["is_revoked", "has_failed_charge"] {
    for value in [true, false] { older = older.replace(",\"{field}\":{value}", "") }
  }

  older
}

test "an older save decides as it did, and a new card charges it for nothing more" (seed: u32) {
  var rng = random.new(seed), service = Service {}
  for _ in 0..60 {
    draw = if seed % 2 == 0 {
      random_event(edit rng, 1, service.now)
    } else {
      card_event(edit rng, 1, service.now)
    }

    service.report(draw) catch _ { continue }

    var loaded = Service { ..service, account: load_account(in_layout_6(service.account.save())) }
    expect loaded.status() == service.status()
    expect loaded.decide() == service.decide()

    var kept = copy service
    kept.report(:card_added("visa"))
    loaded.report(:card_added("visa"))
    for at, invoice in loaded.status().unpaid {
      expect invoice.next_retry is none or invoice.next_retry == kept.status().unpaid[at].next_retry
    }

    service.now += 1h * rng.below(80)
  }
}

// Returns it with no list of endings either, as in layouts 1 and 2.
fn without_endings(saved: Str) -> Text {
  (head, tail) = in_layout_6(saved).cut_text(`,"final_failures":`)
  (_, agreements) = (tail else panic("no final failures")).cut_text(`,"agreements":`)
  "{head},\"agreements\":{agreements else panic("no agreements")}"
}

fn has_retry_ahead(service: Service) -> Bool {
  service.status().unpaid.any(invoice => invoice.next_retry is not none)
}

test "a save with no reasons heeds a revocation under any payment id, just once" (seed: u32) {
  var rng = random.new(seed), service = Service {}, revocations = List<Event>()
  for _ in 0..1 + rng.below(40) {
    event = card_event(edit rng, 1, service.now)
    service.report(event) catch _ { continue }
    if event is :charge_failed(id, payment, _, _) | :payment_confirmed(id, payment, _) {
      revocations.push_unique(:charge_failed(id, payment, 100_00, :authorization_revoked))
    }

    _ = service.decide()
    service.now += 1h * rng.below(80)
  }

  service.account = load_account(without_endings(service.account.save()))
  service.report(:charge_failed("before", "card", 100_00, :declined))
  for revocation in revocations {
    var revoked = copy service
    revoked.report(revocation)
    expect not has_retry_ahead(revoked)
    revoked.report(:card_added("visa"))
    expect not has_retry_ahead(revoked)

    revoked.report(:charge_failed("after", "card", 100_00, :declined))
    revoked.account = load_account(revoked.account.save())
    revoked.report(revocation)
    expect has_retry_ahead(revoked)
  }
}
