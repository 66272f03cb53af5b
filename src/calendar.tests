import ./dates { at, date, day }

test "the day changes at the customer's midnight" {
  midnight = at("2027-03-02 00:00")
  expect LocalTime { instant: midnight, zone: :brasilia }.day() == day("2027-03-02")
  expect LocalTime { instant: midnight - 1us, zone: :brasilia }.day() == day("2027-03-01")
  expect LocalTime { instant: midnight, zone: :acre }.day() == day("2027-03-01")
  expect Zone.all.map(zone => LocalTime { instant: midnight, zone }.hour()) == [1, 0, 23, 22]
}

test "an instant is within the hour that its clock shows" (now: LocalTime) {
  start = now.zone.moment(now.day(), now.hour())
  expect start <= now.instant < start + 1h
}

test "clearing skips weekends and Carnival" {
  calendar = Calendar { holidays: [date("2027-02-09"), date("2027-02-08")] }
  expect calendar.clears_by(day("2027-02-05"), 0) == day("2027-02-05")
  expect calendar.clears_by(day("2027-02-05"), 1) == day("2027-02-10")
  expect calendar.clears_by(day("2027-02-06"), 0) == day("2027-02-10")
  expect calendar.clears_by(day("2027-02-06"), 3) == day("2027-02-15")
}
