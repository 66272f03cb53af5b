import json
import /steward { load_account }
import ./service { Service }

test "an account reads back exactly" {
  var service = Service {}
  service.now += 1us
  service.miss("março")
  service.report(:dispute_opened("março", "roaming", 30_00))
  _ = service.decide()
  expect load_account(service.account.save()) == service.account
}

test "a damaged account is refused" {
  var service = Service {}
  service.miss("mar")
  saved = service.account.save()
  expect load_account(saved[..saved.size - 1]) fails json.Error { .. }
  expect load_account(saved.replace("10000", "-1")) fails json.Error { cause: :invalid, .. }
  expect load_account(saved.replace(`,"disputes":{}`, "")) fails json.Error { cause: :missing, .. }
}
