fn overdue(total: Centavos) -> Balance {
  var balance = Balance.new()
  _ = balance.fail_payment("card", total, :declined)
  balance
}

test "payments add up, and an overpayment leaves nothing owed" {
  var balance = overdue(100_00)
  balance.confirm_payment("first", 40_00)
  balance.start_payment("second", 70_00, 0)
  expect balance.owed() == 60_00
  balance.confirm_payment("second", 70_00)
  expect balance.owed() == 0
}

test "a payment goes to the undisputed part first" {
  var balance = overdue(100_00)
  balance.open_dispute("roaming", 30_00)
  expect balance.undisputed() == 70_00
  balance.confirm_payment("pix", 70_00)
  expect (balance.owed(), balance.undisputed()) == (30_00, 0)
  balance.close_dispute("roaming", 10_00)
  expect (balance.owed(), balance.undisputed()) == (20_00, 20_00)
}

test "a report that contradicts an earlier one is refused" {
  var balance = overdue(100_00)
  balance.confirm_payment("pix", 10_00)
  balance.open_dispute("roaming", 20_00)
  balance.close_dispute("fee", 5_00)
  before = copy balance

  expect balance.fail_payment("other", 1, :declined) fails ConflictingAmount {
    recorded: 100_00,
    reported: 1,
  }

  expect balance.confirm_payment("pix", 1) fails ConflictingAmount { recorded: 10_00, .. }
  expect balance.open_dispute("roaming", 1) fails ConflictingAmount { recorded: 20_00, .. }
  expect balance.close_dispute("fee", 1) fails ConflictingAmount { recorded: 5_00, .. }
  expect balance == before
}

type Report = card_failed | card_pending | card_confirmed | fee_opened | fee_closed | data_opened

test "neither the order of reports nor their repeats change what's owed" (first: List<Report>) {
  var balance = Balance.new()
  for report in first + Report.all.filter(report => not first.has(report)) {
    match report {
      :card_failed => _ = balance.fail_payment("card", 100_00, :declined)
      :card_pending => balance.start_payment("card", 45_00, 0)
      :card_confirmed => balance.confirm_payment("card", 40_00)
      :fee_opened => balance.open_dispute("fee", 8_00)
      :fee_closed => balance.close_dispute("fee", 5_00)
      :data_opened => balance.open_dispute("data", 20_00)
    }
  }

  expect (balance.owed(), balance.undisputed()) == (55_00, 35_00)
}
