import json
import /steward { load_account }
import /src/dates { at }
import ./service { Service }

test "an account reads back exactly" {
  var service = Service {}
  service.now += 1us
  service.miss("março")
  service.report(:dispute_opened("março", "roaming", 30_00))
  _ = service.decide()
  expect load_account(service.account.save()) == service.account
}

// On 23 March, R$ 70 is clearing. The boleto went unpaid, and a dispute over R$ 30 was rejected.
const first_layout: Str = embed "first_layout.json"

test "an account in the first layout still loads, and its failures are final" {
  var service = Service { account: load_account(first_layout), now: at("2027-03-25 09:00") }
  service.report(:charge_failed("mar", "boleto", 100_00, :not_paid))
  service.report(:payment_pending("mar", "boleto", 100_00))
  expect service.account.save() == first_layout.trim()
}

test "a payment that was saved in the first layout protects the line while it clears" {
  var service = Service { account: load_account(first_layout), now: at("2027-03-25 09:00") }
  service.policy.max_reminders = 0
  expect service.run_through("04-30") == [("03-30", :restrict("mar"))]
}

test "a damaged account is refused" {
  var service = Service {}
  service.miss("mar")
  saved = service.account.save()
  expect load_account(saved[..saved.size - 1]) fails json.Error { .. }
  expect load_account(saved.replace("10000", "-1")) fails json.Error { cause: :invalid, .. }
  expect load_account(saved.replace(`,"disputes":{}`, "")) fails json.Error { cause: :missing, .. }
}
