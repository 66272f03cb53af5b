import random
import ./dates { date, day }

fn usual_calendar() -> Calendar {
  holidays = ["2026-11-02", "2026-11-20", "2026-12-25", "2027-01-01", "2027-03-26"]
  Calendar { holidays: holidays.map(text => date(text)) }
}

// Looks 40 days ahead.
fn predict_day(paydays: [Day], from: Day) -> Day? {
  next_payday(paydays.map(each => Date.from_day_number(each)), usual_calendar(), from, from + 40)
}

fn predict(paydays: [Str], from: Str) -> Text? {
  "{Date.from_day_number(try predict_day(paydays.map(text => day(text)), day(from)))}"
}

test "the fifth banking day" {
  expect predict(["2026-12-07", "2027-01-08", "2027-02-05"], "2027-03-10") == "2027-04-07"
}

test "the fifth working day, counting Saturdays" {
  expect predict(["2026-12-04", "2027-01-07", "2027-02-05"], "2027-03-10") == "2027-04-06"
}

test "a fixed date moves off a weekend the way that it did before" {
  expect predict(["2027-01-20", "2027-02-19"], "2027-03-01") == "2027-03-19"
  expect predict(["2027-01-20", "2027-02-22"], "2027-03-01") == "2027-03-22"
}

test "the end of the month, however long that is" {
  expect predict(["2026-11-30", "2026-12-31", "2027-01-29"], "2027-02-01") == "2027-02-26"
  expect predict(["2026-11-30", "2026-12-31", "2027-01-29"], "2027-03-01") == "2027-03-31"
}

test "a salary and an advance, unsorted, with a bonus that was listed twice" {
  paydays = ["2027-02-19", "2027-01-05", "2027-01-13", "2027-02-05", "2027-01-20", "2027-01-13"]
  expect predict(paydays, "2027-03-01") == "2027-03-05"
  expect predict(paydays, "2027-03-06") == "2027-03-19"
}

test "a one-off payment just before a payday doesn't bring the next one forward" {
  salary = ["2026-09-08", "2026-10-05", "2026-11-05", "2026-12-07", "2027-01-05"]
  expect predict(salary, "2027-01-14") == "2027-02-05"
  expect predict(salary + ["2027-01-04"], "2027-01-14") == "2027-02-05"
}

test "a fixed date is preferred to a count of working days that happens to fit as well" {
  paydays = ["2026-11-19", "2026-12-18", "2027-01-20"]
  expect predict(paydays, "2027-01-21") == "2027-02-19"
}

test "a single payday is expected on the same date" {
  expect predict(["2027-01-11"], "2027-03-01") == "2027-03-11"
}

test "pay that's known to come early is taken at its word" {
  expect predict(["2027-01-20", "2027-02-19", "2027-03-06"], "2027-03-01") == "2027-03-08"
}

// The salary is due on the 6th and the advance on the 20th. Both fall on Saturdays in March.
test "a Saturday's pay waits for the banks, but only on the schedule that has had some" {
  salary = ["2026-10-06", "2026-11-06", "2026-12-04", "2027-01-06", "2027-02-06"]
  advance = ["2026-10-20", "2026-11-19", "2026-12-18", "2027-01-20", "2027-02-19"]
  expect predict(salary[..] + advance, each("2027-03-01", "2027-03-07", "2027-03-08"))
    == "2027-03-08"
  expect predict(salary[..] + advance, "2027-03-09") == "2027-03-19"
}

test "a Saturday's pay isn't expected if the banks open too late for it" {
  paydays = [date("2026-12-04"), date("2027-01-06"), date("2027-02-06")]
  expect next_payday(paydays, usual_calendar(), day("2027-03-01"), day("2027-03-07")) is none
}

test "once a date has won, its Sundays' pay that came on Saturdays makes no second schedule" {
  paydays = ["2026-10-14", "2026-11-14", "2026-12-14", "2027-01-14", "2027-02-13", "2027-03-13"]
  expect predict(paydays, "2027-04-01") == "2027-04-14"
}

test "one-off payments on a Friday and its Saturday make no schedule" {
  paydays = ["2026-12-21", "2027-01-08", "2027-01-09", "2027-01-21", "2027-02-22"]
  expect predict(paydays, "2027-03-01") == "2027-03-22"
}

test "no paydays, or only distant ones, predict nothing" {
  expect predict([], "2027-03-01") is none
  expect predict(["0000-01-01", "2026-01-05", "9999-12-31"], "2027-03-01") is none
}

// The day that it names in the month that starts on `first`, if that month has it.
fn Schedule.names(self, first: Day, calendar: Calendar) -> Day? {
  month = List.filled_by(Date.from_day_number(first).year_month().last_day().day, at => first + at)
  match self {
    :on_or_after(number) | :on_or_before(number) => month[min(number, month.size) - 1]
    :nth_working_day(number) =>
      try month.filter(each => calendar.is_working_day(each)).get(number - 1)
    :nth_banking_day(number) =>
      try month.filter(each => calendar.is_banking_day(each)).get(number - 1)
  }
}

// The day on which a month's pay comes, from an employer who pays only on banking days and from one
// who pays on Saturdays too.
data Pay { on_banking_day: Day, with_saturdays: Day }

fn is_on_saturday(payday: Day) -> Bool { Date.from_day_number(payday).weekday() == 6 }

// Its pay in each month within two years of April 2026.
fn Schedule.months(self) -> List<Pay> {
  calendar = usual_calendar()
  var months = List<Pay>(), month = day("2026-04-01")
  for _ in 0..24 {
    if @names(month, calendar) is some(named) {
      var due = named
      while not calendar.is_banking_day(due) {
        due += if self is :on_or_after(_) { 1 } else { -1 }
      }

      months.push(Pay {
        on_banking_day: due,
        with_saturdays: if is_on_saturday(named) { named } else { due },
      })
    }

    month = Date.from_day_number(month).year_month().last_day().day_number() + 1
  }

  months
}

fn all_schedules() -> List<Schedule> {
  List.filled_by(31, at => Schedule.on_or_after(at + 1))
    + List.filled_by(31, at => Schedule.on_or_before(at + 1))
    + List.filled_by(31, at => Schedule.nth_working_day(at + 1))
    + List.filled_by(31, at => Schedule.nth_banking_day(at + 1))
}

// The last six months' pay on each schedule that had at least five paydays in them.
fn past_salaries(
  schedules: [(Schedule, List<Pay>)],
  from: Day,
  pays_on_saturdays: Bool,
) -> List<List<Day>> {
  schedules
    .map(((_, months)) => months.map(pay => if pays_on_saturdays {
      pay.with_saturdays
    } else {
      pay.on_banking_day
    }))
    .map(days => days.filter(each => from - 183 <= each < from))
    .filter(days => days.size >= 5)
}

// The next day on which each of the likeliest schedules has pay in the bank. Those fit the most
// paydays, and a fixed date is likelier than a count. One that has paid on a Saturday does so
// again.
fn likeliest_days(schedules: [(Schedule, List<Pay>)], past: [Day], from: Day) -> List<Day?> {
  scores = schedules.map(((schedule, months)) => {
    fits = months.count(pay => past.has(pay.on_banking_day) or past.has(pay.with_saturdays))
    (fits, schedule is :on_or_after(_) | :on_or_before(_))
  })

  best = scores.max()
  var found = List<Day?>()
  for at, (_, months) in schedules {
    if scores[at] != best { continue }
    has_saturdays =
      months.any(pay => is_on_saturday(pay.with_saturdays) and past.has(pay.with_saturdays))
    days =
      past + months.map(pay => if has_saturdays { pay.with_saturdays } else { pay.on_banking_day })
    found.push(
      days
        .map(each => usual_calendar().roll_forward(each))
        .filter(each => from <= each <= from + 40)
        .min()
    )
  }

  found
}

test "the next payday fits six months of pay, whatever one-off payment came between" (seed: u32) {
  var rng = random.new(seed)
  from = day("2026-11-01") + rng.below(365)
  schedules = all_schedules().map(each => (each, each.months()))
  salaries = past_salaries(schedules, from, pays_on_saturdays: false)
  salary = salaries[rng.below(salaries.size)]

  // The first of these is a payday already, which leaves the salary by itself.
  for one_off in salary[0]..salary[salary.size - 1] {
    if not usual_calendar().is_banking_day(one_off) { continue }
    past = salary + [one_off]
    expect likeliest_days(schedules, past, from).has(predict_day(past, from))
  }
}

test "it fits them too where the salary or the one-off payment came on a Saturday" (seed: u32) {
  var rng = random.new(seed)
  from = day("2026-11-01") + rng.below(365)
  schedules = all_schedules().map(each => (each, each.months()))
  pays_on_saturdays = rng.below(4) > 0
  salaries = past_salaries(schedules, from, pays_on_saturdays)
    .filter(days => days.any(is_on_saturday) == pays_on_saturdays)
  salary = salaries[rng.below(salaries.size)]

  for one_off in salary[0]..salary[salary.size - 1] {
    if not usual_calendar().is_banking_day(one_off) and not is_on_saturday(one_off) { continue }
    past = salary + [one_off]
    expect likeliest_days(schedules, past, from).has(predict_day(past, from))
  }
}
