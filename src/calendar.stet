// Local days in Brazil, and the days on which banks move money.

import time { Date }
import ./rules

// From 1970 to the end of 8999. That refuses Go's zero time, and leaves room for deadlines.
pub type Instant = Moment where 0 <= it.micros() < 221_845_392_000_000_000

// A date, as the number of days since 1 January 1970.
pub type Day = time.DayNumber

// Brazil's time zones. None of them has daylight saving time.
pub table Zone | hours_behind_utc: Int {
  noronha      | 2
  brasilia     | 3
  amazon       | 4
  acre         | 5
}

const micros_per_hour = 3_600_000_000

// An instant, as the customer's clock shows it.
pub data LocalTime { instant: Instant, zone: Zone }

fn LocalTime.hours_since_1970(self) -> Int {
  @instant.micros() / micros_per_hour - @zone.hours_behind_utc
}

pub fn LocalTime.day(self) -> Day {
  claim result == rules.day_of(@instant, @zone)

  @hours_since_1970().floor_div(24)
}

pub fn LocalTime.hour(self) -> Int { @hours_since_1970().floor_mod(24) }

// Returns the moment at which an hour of a local day begins.
pub fn Zone.moment(self, day: Day, hour: time.Hour) -> Moment {
  Moment.from_seconds((day * 24 + hour + @hours_behind_utc) * 3600)
}

// Banks work from Monday to Friday, apart from these holidays.
pub data Calendar { holidays: List<Date> = [] }

pub fn Calendar.is_banking_day(self, day: Day) -> Bool {
  claim result == rules.banks_open(self, day)

  date = Date.from_day_number(day)
  date.weekday() <= 5 and not @holidays.has(date)
}

// Labor law counts Saturdays too.
pub fn Calendar.is_working_day(self, day: Day) -> Bool {
  date = Date.from_day_number(day)
  date.weekday() <= 6 and not @holidays.has(date)
}

// Returns the first banking day on or after `day`.
pub fn Calendar.roll_forward(self, day: Day) -> Day {
  claim result >= day
  claim rules.banks_open(self, result) and rules.banking_days(self, day, result) == 0

  var found = day
  while not @is_banking_day(found) { found += 1 }

  found
}

// Returns the last day on which a payment that's made on `paid` may still be clearing. Banks treat
// one that's made while they're closed as made on the day that they open.
pub fn Calendar.clears_by(self, paid: Day, banking_days: Size) -> Day {
  claim result >= paid + banking_days
  claim rules.banking_days(self, paid, result + 1) == banking_days + 1
  claim every today: Day {
    (today <= result) == rules.may_be_clearing(self, paid, banking_days, today)
  }

  var day = @roll_forward(paid)
  for done in 0..banking_days {
    invariant day >= paid + done
      and rules.banks_open(self, day)
      and rules.banking_days(self, paid, day) == done

    next = @roll_forward(day + 1)
    proof rules.banking_days_add_up(self, paid, day + 1, next)
    day = next
  }

  day
}
