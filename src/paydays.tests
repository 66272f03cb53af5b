import ./dates { date, day }

// Looks 40 days ahead.
fn predict(paydays: [Str], from: Str) -> Text? {
  holidays = ["2026-11-02", "2026-11-20", "2026-12-25", "2027-01-01", "2027-03-26"]
  calendar = Calendar { holidays: holidays.map(text => date(text)) }
  found = try next_payday(paydays.map(text => date(text)), calendar, day(from), day(from) + 40)
  "{Date.from_day_number(found)}"
}

test "the fifth banking day" {
  expect predict(["2026-12-07", "2027-01-08", "2027-02-05"], "2027-03-10") == "2027-04-07"
}

test "the fifth working day, counting Saturdays" {
  expect predict(["2026-12-04", "2027-01-07", "2027-02-05"], "2027-03-10") == "2027-04-06"
}

test "a fixed date moves off a weekend the way that it did before" {
  expect predict(["2027-01-20", "2027-02-19"], "2027-03-01") == "2027-03-19"
  expect predict(["2027-01-20", "2027-02-22"], "2027-03-01") == "2027-03-22"
}

test "the end of the month, however long that is" {
  expect predict(["2026-11-30", "2026-12-31", "2027-01-29"], "2027-02-01") == "2027-02-26"
  expect predict(["2026-11-30", "2026-12-31", "2027-01-29"], "2027-03-01") == "2027-03-31"
}

test "a salary and an advance, unsorted, with a bonus that was listed twice" {
  paydays = ["2027-02-19", "2027-01-05", "2027-01-13", "2027-02-05", "2027-01-20", "2027-01-13"]
  expect predict(paydays, "2027-03-01") == "2027-03-05"
  expect predict(paydays, "2027-03-06") == "2027-03-19"
}

test "a one-off payment just before a payday doesn't bring the next one forward" {
  salary = ["2026-09-08", "2026-10-05", "2026-11-05", "2026-12-07", "2027-01-05"]
  expect predict(salary, "2027-01-14") == "2027-02-05"
  expect predict(salary + ["2027-01-04"], "2027-01-14") == "2027-02-05"
}

test "a fixed date is preferred to a count of working days that happens to fit as well" {
  paydays = ["2026-11-19", "2026-12-18", "2027-01-20"]
  expect predict(paydays, "2027-01-21") == "2027-02-19"
}

test "a single payday is expected on the same date" {
  expect predict(["2027-01-11"], "2027-03-01") == "2027-03-11"
}

test "pay that's known to come early is taken at its word" {
  expect predict(["2027-01-20", "2027-02-19", "2027-03-06"], "2027-03-01") == "2027-03-08"
}

test "no paydays, or only distant ones, predict nothing" {
  expect predict([], "2027-03-01") is none
  expect predict(["0000-01-01", "2026-01-05", "9999-12-31"], "2027-03-01") is none
}
