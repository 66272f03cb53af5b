import random
import ./dates { date, day }

fn usual_calendar() -> Calendar {
  holidays = ["2026-11-02", "2026-11-20", "2026-12-25", "2027-01-01", "2027-03-26"]
  Calendar { holidays: holidays.map(text => date(text)) }
}

// Looks 40 days ahead.
fn predict_day(paydays: [Day], from: Day) -> Day? {
  next_payday(paydays.map(each => Date.from_day_number(each)), usual_calendar(), from, from + 40)
}

fn predict(paydays: [Str], from: Str) -> Text? {
  "{Date.from_day_number(try predict_day(paydays.map(text => day(text)), day(from)))}"
}

test "the fifth banking day" {
  expect predict(["2026-12-07", "2027-01-08", "2027-02-05"], "2027-03-10") == "2027-04-07"
}

test "the fifth working day, counting Saturdays" {
  expect predict(["2026-12-04", "2027-01-07", "2027-02-05"], "2027-03-10") == "2027-04-06"
}

test "a fixed date moves off a weekend the way that it did before" {
  expect predict(["2027-01-20", "2027-02-19"], "2027-03-01") == "2027-03-19"
  expect predict(["2027-01-20", "2027-02-22"], "2027-03-01") == "2027-03-22"
}

test "the end of the month, however long that is" {
  expect predict(["2026-11-30", "2026-12-31", "2027-01-29"], "2027-02-01") == "2027-02-26"
  expect predict(["2026-11-30", "2026-12-31", "2027-01-29"], "2027-03-01") == "2027-03-31"
}

test "a salary and an advance, unsorted, with a bonus that was listed twice" {
  paydays = ["2027-02-19", "2027-01-05", "2027-01-13", "2027-02-05", "2027-01-20", "2027-01-13"]
  expect predict(paydays, "2027-03-01") == "2027-03-05"
  expect predict(paydays, "2027-03-06") == "2027-03-19"
}

test "a one-off payment just before a payday doesn't bring the next one forward" {
  salary = ["2026-09-08", "2026-10-05", "2026-11-05", "2026-12-07", "2027-01-05"]
  expect predict(salary, "2027-01-14") == "2027-02-05"
  expect predict(salary + ["2027-01-04"], "2027-01-14") == "2027-02-05"
}

test "a fixed date is preferred to a count of working days that happens to fit as well" {
  paydays = ["2026-11-19", "2026-12-18", "2027-01-20"]
  expect predict(paydays, "2027-01-21") == "2027-02-19"
}

test "a single payday is expected on the same date" {
  expect predict(["2027-01-11"], "2027-03-01") == "2027-03-11"
}

test "pay that's known to come early is taken at its word" {
  expect predict(["2027-01-20", "2027-02-19", "2027-03-06"], "2027-03-01") == "2027-03-08"
}

test "no paydays, or only distant ones, predict nothing" {
  expect predict([], "2027-03-01") is none
  expect predict(["0000-01-01", "2026-01-05", "9999-12-31"], "2027-03-01") is none
}

// The day on which an employer pays for the month that starts on `first`, if it has that day.
fn Schedule.pays_on(self, first: Day, calendar: Calendar) -> Day? {
  month = List.filled_by(Date.from_day_number(first).year_month().last_day().day, at => first + at)
  var due = match self {
    :on_or_after(number) | :on_or_before(number) => month[min(number, month.size) - 1]
    :nth_working_day(number) =>
      try month.filter(each => calendar.is_working_day(each)).get(number - 1)
    :nth_banking_day(number) =>
      try month.filter(each => calendar.is_banking_day(each)).get(number - 1)
  }

  while not calendar.is_banking_day(due) {
    due += if self is :on_or_after(_) { 1 } else { -1 }
  }

  due
}

// Its paydays from `first` to `last`, within two years of April 2026.
fn Schedule.paydays(self, first: Day, last: Day) -> List<Day> {
  calendar = usual_calendar()
  var days = List<Day>(), month = day("2026-04-01")
  for _ in 0..24 {
    if @pays_on(month, calendar) is some(due) { days.push(due) }
    month = Date.from_day_number(month).year_month().last_day().day_number() + 1
  }

  days.filter(each => first <= each <= last)
}

// The schedules that explain the most paydays. Of those, a fixed date is likelier than a count.
fn likeliest(schedules: [(Schedule, List<Day>)], past: [Day]) -> List<List<Day>> {
  scores = schedules.map(((schedule, days)) => {
    (days.count(each => past.has(each)), schedule is :on_or_after(_) | :on_or_before(_))
  })

  best = scores.max()
  var found = List<List<Day>>()
  for at, (_, days) in schedules {
    if scores[at] == best { found.push(days) }
  }

  found
}

test "the next payday fits six months of pay, whatever one-off payment came between" (seed: u32) {
  var rng = random.new(seed)
  from = day("2026-11-01") + rng.below(365)
  kinds = List.filled_by(31, at => Schedule.on_or_after(at + 1))
    + List.filled_by(31, at => Schedule.on_or_before(at + 1))
    + List.filled_by(31, at => Schedule.nth_working_day(at + 1))
    + List.filled_by(31, at => Schedule.nth_banking_day(at + 1))
  schedules = kinds.map(each => (each, each.paydays(from - 183, from + 40)))
  salaries =
    schedules.map(((_, days)) => days.filter(each => each < from)).filter(days => days.size >= 5)
  salary = salaries[rng.below(salaries.size)]

  // The first of these is a payday already, which leaves the salary by itself.
  for one_off in salary[0]..salary[salary.size - 1] {
    if not usual_calendar().is_banking_day(one_off) { continue }
    past = salary + [one_off]
    expected = likeliest(schedules, past).map(days => days.first_where(each => each >= from))
    expect expected.has(predict_day(past, from))
  }
}
