// Predicts a customer's next payday, by finding the monthly schedules that explain the past ones.

import time { Date }
import ./calendar { Calendar, Day }

// Older paydays may be from another job.
const history_days = 183

type Schedule =
  | on_or_after(day_of_month: Int)
  // With 31, this is the month's last banking day.
  | on_or_before(day_of_month: Int)
  // The "quinto dia útil" is the usual one. Some employers count Saturdays, and some don't.
  | nth_working_day(Int)
  | nth_banking_day(Int)

// A day that a schedule names. The pay moves off it if the banks are closed, though some employers
// pay on a Saturday.
data Slot { schedule: Schedule, day: Day }

// What one day's pay shows about the schedules.
data Evidence {
  // The slots that it fits, starting with its own date. Each is a vote for its schedule.
  slots: List<Slot>,
  // The slots whose pay it may be, come early. They get no vote.
  early_for: List<Slot> = [],
}

// The schedules that a customer is expected to be paid on.
data Forecast {
  schedules: List<Schedule>,
  // Those of them that have paid on a Saturday, and so are expected to again.
  with_saturdays: List<Schedule>,
}

// Returns the first banking day from `first` to `last` on which pay is expected to be in the bank.
pub fn next_payday(paydays: [Date], calendar: Calendar, first: Day, last: Day) -> Day? {
  require first >= 0  // It follows a failure, and no `Instant` is before 1970.

  days = paydays.map(payday => payday.day_number())
  recent = days.filter(day => first - history_days <= day <= last)
  known = Set.of(recent.map(day => paid_on(day, calendar)))
  forecast = Forecast.new(known.keys().sorted(), calendar)
  for day in closed_since(first, calendar)..=last {
    if not known.has(day) and not forecast.pays_on(day, calendar) { continue }
    banked = calendar.roll_forward(day)
    if banked <= last { return banked }
  }

  none
}

// Pay comes on a banking day or on a Saturday. This and the next three functions are the only ones
// that tell the two apart.
fn paid_on(listed: Day, calendar: Calendar) -> Day {
  if is_saturday(listed) { listed } else { calendar.roll_forward(listed) }
}

// Saturday pay fits only a schedule that names that Saturday. It may really be the pay of the
// Sunday or holiday after, but a vote for that date too would let fixed dates tie with the fifth
// working day more often, and win.
fn Evidence.new(payday: Day, calendar: Calendar) -> Evidence {
  if not is_saturday(payday) { return Evidence { slots: slots_paid_on(payday, calendar) } }

  Evidence {
    slots: slots_naming(payday, calendar),
    early_for: slots_paid_on(calendar.roll_forward(payday), calendar),
  }
}

// The paydays are in order of date.
fn Forecast.new(paydays: [Day], calendar: Calendar) -> Forecast {
  schedules = best_schedules(paydays.map(day => Evidence.new(day, calendar)))
  saturdays = paydays.filter(is_saturday).flat_map(day => slots_naming(day, calendar))
  with_saturdays = schedules.filter(schedule => schedule.is_among(saturdays))
  Forecast { schedules, with_saturdays }
}

fn Forecast.pays_on(self, day: Day, calendar: Calendar) -> Bool {
  if is_saturday(day) {
    return @with_saturdays.any(schedule => schedule.is_among(slots_naming(day, calendar)))
  }

  calendar.is_banking_day(day) and slots_paid_on(day, calendar).any(slot => {
    // Pay that comes on its Saturday doesn't move to the Friday too, or a retry would go before it.
    stays_on_saturday = is_saturday(slot.day) and @with_saturdays.has(slot.schedule)
    @schedules.has(slot.schedule) and not stays_on_saturday
  })
}

// Takes the schedule that fits the most paydays, and then does the same for those that it doesn't
// explain, so a salary and its mid-month advance each get their own. Once any schedule has
// repeated, one-off payments are left out.
fn best_schedules(take paydays: List<Evidence>) -> List<Schedule> {
  var unexplained = paydays, repeated = List<Schedule>()
  while most_common(unexplained) is some((schedule, count)) and count > 1 {
    repeated.push(schedule)
    unexplained.retain(payday => not schedule.explains(payday))
  }

  if repeated.is_empty() { unexplained.map(payday => payday.slots[0].schedule) } else { repeated }
}

// A schedule that has been chosen also explains its pay that came early, which then votes for no
// other. Until then that pay does vote, so it can win and make a schedule of its own.
fn Schedule.explains(self, payday: Evidence) -> Bool {
  @is_among(payday.slots) or @is_among(payday.early_for)
}

fn Schedule.is_among(self, slots: [Slot]) -> Bool { slots.any(slot => slot.schedule == self) }

// Returns the schedule that has the most votes, and how many. A fixed date wins a tie.
fn most_common(paydays: [Evidence]) -> (Schedule, Int)? {
  var votes = Map<Schedule, Int>()
  for at, payday in paydays {
    for slot in payday.slots {
      // A slot is paid only once, so it gets one vote if two paydays in a row both fit it.
      if at == 0 or not paydays[at - 1].slots.has(slot) { votes.increment(slot.schedule) }
    }
  }

  votes
    .map((schedule, count) => (schedule, count))
    .max_by(((schedule, count)) => (count, schedule is :on_or_after(_) | :on_or_before(_)))
}

// Lists the slots whose pay could come on this banking day, starting with its own date.
fn slots_paid_on(payday: Day, calendar: Calendar) -> List<Slot> {
  reopens = calendar.roll_forward(payday + 1)
  var slots = slots_moved_to(payday, closed_since(payday, calendar), reopens, calendar)
  number = month_through(payday).count(day => calendar.is_banking_day(day))
  slots.push(Slot { schedule: :nth_banking_day(number), day: payday })
  slots
}

// Lists the slots that fall on this very day, when the banks are closed.
fn slots_naming(day: Day, calendar: Calendar) -> List<Slot> {
  slots_moved_to(day, day, day + 1, calendar)
}

// Lists the fixed dates and working days in `first..end` whose pay would move toward this day.
fn slots_moved_to(payday: Day, first: Day, end: Day, calendar: Calendar) -> List<Slot> {
  var slots = List<Slot>()
  for day in reverse first..payday + 1 {
    for number in days_of_month(day) { slots.push(Slot { schedule: :on_or_after(number), day }) }
  }

  for day in payday..end {
    for number in days_of_month(day) { slots.push(Slot { schedule: :on_or_before(number), day }) }
    if calendar.is_working_day(day) {
      number = month_through(day).count(each => calendar.is_working_day(each))
      slots.push(Slot { schedule: :nth_working_day(number), day })
    }
  }

  slots
}

// Returns the day after the last banking day before this one.
fn closed_since(day: Day, calendar: Calendar) -> Day {
  var first = day
  while not calendar.is_banking_day(first - 1) { first -= 1 }

  first
}

// Day 2 was Saturday 3 January 1970.
fn is_saturday(day: Day) -> Bool { day.floor_mod(7) == 2 }

// A month's last day also stands for the days that the month lacks.
fn days_of_month(day: Day) -> List<Int> {
  date = Date.from_day_number(day)
  last = if date == date.year_month().last_day() { 31 } else { date.day }
  List.filled_by(last - date.day + 1, offset => date.day + offset)
}

fn month_through(day: Day) -> List<Day> {
  List.filled_by(Date.from_day_number(day).day, offset => day - offset)
}
