// Predicts a customer's next payday, by finding the monthly schedules that explain the past ones.

import time { Date }
import ./calendar { Calendar, Day }

// Older paydays may be from another job.
const history_days = 183

type Schedule =
  | on_or_after(day_of_month: Int)
  // With 31, this is the month's last banking day.
  | on_or_before(day_of_month: Int)
  // The "quinto dia útil" is the usual one. Some employers count Saturdays, and some don't.
  | nth_working_day(Int)
  | nth_banking_day(Int)

// A day that a schedule names. The pay moves off it if the banks are closed, though some employers
// pay on a Saturday.
data Slot { schedule: Schedule, day: Day }

// Returns the first banking day from `first` to `last` on which pay is expected to be in the bank.
pub fn next_payday(paydays: [Date], calendar: Calendar, first: Day, last: Day) -> Day? {
  require first >= 0  // It follows a failure, and no `Instant` is before 1970.

  days = paydays.map(payday => payday.day_number())
  recent = days.filter(day => first - history_days <= day <= last)
  known = Set.of(recent.map(day => if is_saturday(day) { day } else { calendar.roll_forward(day) }))
  schedules = best_schedules(known.keys(), calendar)

  // A schedule that has paid on a Saturday is expected to do so again.
  saturdays = known.keys().filter(is_saturday).flat_map(day => slots_of(day, calendar))
  with_saturdays = Set.of(saturdays.map(slot => slot.schedule))

  for day in closed_since(first, calendar)..=last {
    may_pay = if is_saturday(day) { not saturdays.is_empty() } else { calendar.is_banking_day(day) }
    if not may_pay { continue }
    is_expected = slots_of(day, calendar).any(slot => {
      is_paid_on_saturday = is_saturday(slot.day) and with_saturdays.has(slot.schedule)
      schedules.has(slot.schedule) and is_paid_on_saturday == is_saturday(day)
    })

    if not known.has(day) and not is_expected { continue }
    banked = calendar.roll_forward(day)
    if banked <= last { return banked }
  }

  none
}

// Takes the schedule that explains the most paydays, and then does the same for those that are
// left, so a salary and its mid-month advance each get their own. Once any schedule has repeated,
// one-off payments are left out.
fn best_schedules(paydays: [Day], calendar: Calendar) -> List<Schedule> {
  var unexplained = paydays.sorted().map(day => slots_of(day, calendar))
  var repeated = List<Schedule>()
  while most_common(unexplained) is some((schedule, count)) and count > 1 {
    repeated.push(schedule)
    unexplained.retain(slots => not schedule.explains(slots, calendar))
  }

  if repeated.is_empty() { unexplained.map(slots => slots[0].schedule) } else { repeated }
}

// Whether it accounts for the payday that has these slots. A Saturday's pay may be Sunday's come
// early, and two of those mustn't make a schedule of their own.
fn Schedule.explains(self, slots: [Slot], calendar: Calendar) -> Bool {
  payday = slots[0].day
  slots.any(slot => slot.schedule == self)
    or (is_saturday(payday)
      and slots_of(calendar.roll_forward(payday), calendar).any(slot => slot.schedule == self))
}

// Returns the schedule that has the most slots in these lists, and how many. They're in order of
// date, and a slot that a Saturday shares with its neighbor counts once. A fixed date wins a tie.
fn most_common(lists: [List<Slot>]) -> (Schedule, Int)? {
  var votes = Map<Schedule, Int>()
  for at, slots in lists {
    for slot in slots {
      if at == 0 or not lists[at - 1].has(slot) { votes.increment(slot.schedule) }
    }
  }

  votes
    .map((schedule, count) => (schedule, count))
    .max_by(((schedule, count)) => (count, schedule is :on_or_after(_) | :on_or_before(_)))
}

// Lists the slots whose pay could come on this banking day or Saturday, starting with its own date.
// A Saturday has only those that name it.
fn slots_of(payday: Day, calendar: Calendar) -> List<Slot> {
  is_banking_day = calendar.is_banking_day(payday)
  first = if is_banking_day { closed_since(payday, calendar) } else { payday }
  end = if is_banking_day { calendar.roll_forward(payday + 1) } else { payday + 1 }

  var slots = List<Slot>()
  for day in reverse first..payday + 1 {
    for number in days_of_month(day) { slots.push(Slot { schedule: :on_or_after(number), day }) }
  }

  for day in payday..end {
    for number in days_of_month(day) { slots.push(Slot { schedule: :on_or_before(number), day }) }
    if calendar.is_working_day(day) {
      number = month_through(day).count(each => calendar.is_working_day(each))
      slots.push(Slot { schedule: :nth_working_day(number), day })
    }
  }

  if is_banking_day {
    number = month_through(payday).count(day => calendar.is_banking_day(day))
    slots.push(Slot { schedule: :nth_banking_day(number), day: payday })
  }

  slots
}

// Returns the day after the last banking day before this one.
fn closed_since(day: Day, calendar: Calendar) -> Day {
  var first = day
  while not calendar.is_banking_day(first - 1) { first -= 1 }

  first
}

// Day 2 was Saturday 3 January 1970.
fn is_saturday(day: Day) -> Bool { day.floor_mod(7) == 2 }

// A month's last day also stands for the days that the month lacks.
fn days_of_month(day: Day) -> List<Int> {
  date = Date.from_day_number(day)
  last = if date == date.year_month().last_day() { 31 } else { date.day }
  List.filled_by(last - date.day + 1, offset => date.day + offset)
}

fn month_through(day: Day) -> List<Day> {
  List.filled_by(Date.from_day_number(day).day, offset => day - offset)
}
