// Predicts a customer's next payday, by finding the monthly schedules that explain the past ones.

import time { Date }
import ./calendar { Calendar, Day }

// Older paydays may be from another job.
const history_days = 183

type Schedule =
  | on_or_after(day_of_month: Int)
  // With 31, this is the month's last banking day.
  | on_or_before(day_of_month: Int)
  // The "quinto dia útil" is the usual one. Some employers count Saturdays, and some don't.
  | nth_working_day(Int)
  | nth_banking_day(Int)

// Returns the first banking day from `first` to `last` on which pay is expected to be in the bank.
pub fn next_payday(paydays: [Date], calendar: Calendar, first: Day, last: Day) -> Day? {
  require first >= 0  // It follows a failure, and no `Instant` is before 1970.

  days = paydays.map(payday => payday.day_number())
  recent = days.filter(day => first - history_days <= day <= last)
  known = Set.of(recent.map(day => calendar.roll_forward(day)))
  schedules = best_schedules(known.keys(), calendar)

  for day in first..=last {
    if not calendar.is_banking_day(day) { continue }
    if known.has(day) or schedules_of(day, calendar).any(each => schedules.has(each)) { return day }
  }

  none
}

// Takes the schedule that explains the most paydays, and then does the same for those that are
// left, so a salary and its mid-month advance each get their own. Once any schedule has repeated,
// one-off payments are left out.
fn best_schedules(paydays: [Day], calendar: Calendar) -> List<Schedule> {
  var unexplained = paydays.sorted().map(day => schedules_of(day, calendar))
  var repeated = List<Schedule>()
  while most_common(unexplained) is some((schedule, count)) and count > 1 {
    repeated.push(schedule)
    unexplained.retain(schedules => not schedules.has(schedule))
  }

  if repeated.is_empty() { unexplained.map(schedules => schedules[0]) } else { repeated }
}

// Returns the schedule that's in the most lists, and in how many. A fixed date wins a tie.
fn most_common(lists: [List<Schedule>]) -> (Schedule, Int)? {
  var votes = Map<Schedule, Int>()
  for schedules in lists {
    for schedule in schedules { votes.increment(schedule) }
  }

  votes
    .map((schedule, count) => (schedule, count))
    .max_by(((schedule, count)) => (count, schedule is :on_or_after(_) | :on_or_before(_)))
}

// Lists the schedules that would pay on this banking day, starting with its own date.
fn schedules_of(payday: Day, calendar: Calendar) -> List<Schedule> {
  var first = payday
  while not calendar.is_banking_day(first - 1) { first -= 1 }

  var schedules = List<Schedule>()
  for day in reverse first..payday + 1 {
    for number in days_of_month(day) { schedules.push(:on_or_after(number)) }
  }

  for day in payday..calendar.roll_forward(payday + 1) {
    for number in days_of_month(day) { schedules.push(:on_or_before(number)) }
    if calendar.is_working_day(day) {
      schedules.push(
        :nth_working_day(month_through(day).count(each => calendar.is_working_day(each)))
      )
    }
  }

  schedules.push(:nth_banking_day(month_through(payday).count(day => calendar.is_banking_day(day))))
  schedules
}

// A month's last day also stands for the days that the month lacks.
fn days_of_month(day: Day) -> List<Int> {
  date = Date.from_day_number(day)
  last = if date == date.year_month().last_day() { 31 } else { date.day }
  List.filled_by(last - date.day + 1, offset => date.day + offset)
}

fn month_through(day: Day) -> List<Day> {
  List.filled_by(Date.from_day_number(day).day, offset => day - offset)
}
