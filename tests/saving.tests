import json
import /steward { load_account }
import /src/dates { at }
import ./service { Service }

test "an account reads back exactly" {
  var service = Service {}
  service.now += 1us
  service.miss("março")
  service.report(:dispute_opened("março", "roaming", 30_00))
  _ = service.decide()
  expect load_account(service.account.save()) == service.account
}

// On 23 March, R$ 70 is clearing. The boleto went unpaid, and a dispute over R$ 30 was rejected.
const first_layout: Str = embed "first_layout.json"

test "an account in the first layout still loads, and its failures are final" {
  var service = Service { account: load_account(first_layout), now: at("2027-03-25 09:00") }
  service.report(:charge_failed("mar", "boleto", 100_00, :not_paid))
  service.report(:payment_pending("mar", "boleto", 100_00))
  with_new_fields = first_layout
    .replace(`"idle"`, `"idle","is_revoked":false,"has_failed_charge":false`)
    .replace(`"reminders"`, `"called_off":[],"reminders"`)
    .replace("]}}\n", `]},"final_failures":[],"agreements":{"by_id":{}},"cards":[]}`)
  expect service.account.save() == with_new_fields
}

test "a payment that was saved in the first layout protects the line while it clears" {
  var service = Service { account: load_account(first_layout), now: at("2027-03-25 09:00") }
  service.policy.max_reminders = 0
  expect service.run_through("04-30") == [("03-30", :restrict("mar"))]
}

// "feb" was declined on 1 March, "mar" revoked on the 2nd and "apr" declined on the 3rd. Only "mar"
// had its retries ended.
const revoked_layout: Str = embed "revoked_layout.json"

test "a revocation that was saved earlier reaches the older invoices, and its repeat no others" {
  var service = Service { account: load_account(revoked_layout), now: at("2027-03-04 09:00") }
  service.policy.weekly_contact_cap = 0
  service.report(:charge_failed("mar", "card", 100_00, :authorization_revoked))
  expect service.account == load_account(revoked_layout)
  expect service.run_through("05-31") == [("03-08", :retry_charge("apr", "apr/retry-1", 100_00))]
}

test "a revocation that was saved earlier reaches every invoice if it's reported under a new id" {
  var service = Service { account: load_account(revoked_layout), now: at("2027-03-04 09:00") }
  service.policy.weekly_contact_cap = 0
  service.report(:charge_failed("mar", "again", 100_00, :authorization_revoked))
  expect service.run_through("05-31") == []
}

test "a damaged account is refused" {
  var service = Service {}
  service.miss("mar")
  saved = service.account.save()
  expect load_account(saved[..saved.size - 1]) fails json.Error { .. }
  expect load_account(saved.replace("10000", "-1")) fails json.Error { cause: :invalid, .. }
  expect load_account(saved.replace(`,"disputes":{}`, "")) fails json.Error { cause: :missing, .. }
}
