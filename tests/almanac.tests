// The customer's clock and the banks' days, for the auditor. It uses none of the library's logic.

import time { Date }
import /src/calendar { Zone }
import /src/dates { date }
import /src/policy { Policy }

table utc_offset(zone: Zone) -> Duration {
  :noronha  => 2h
  :brasilia => 3h
  :amazon   => 4h
  :acre     => 5h
}

// A policy, and a moment as one customer sees it. Days are counted from 1970.
pub data Almanac { policy: Policy, zone: Zone, now: Moment }

pub fn Almanac.day_of(self, moment: Moment) -> Int {
  time.date(moment - utc_offset(@zone)).day_number()
}

pub fn Almanac.today(self) -> Int { @day_of(@now) }

pub fn Almanac.is_in_hours(self) -> Bool {
  midnight = Date.from_day_number(@today()).start_of_day() + utc_offset(@zone)
  midnight + 1h * @policy.opening_hour <= @now < midnight + 1h * @policy.closing_hour
}

pub fn Almanac.banks_open(self, day: Int) -> Bool {
  as_date = Date.from_day_number(day)
  as_date.weekday() is 1..=5 and not @policy.calendar.holidays.has(as_date)
}

pub fn Almanac.is_business_time(self) -> Bool { @is_in_hours() and @banks_open(@today()) }

// Whether the banks have had the banking day that a payment reached them on, and `wait` more.
fn Almanac.has_waited(self, paid: Int, wait: Int) -> Bool {
  var banking_days = 0
  for day in paid..@today() {
    if @banks_open(day) { banking_days += 1 }
    if banking_days > wait { return true }
  }

  false
}

pub fn Almanac.is_in_wait(self, since: Moment) -> Bool { @is_in_wait_from(@day_of(since)) }

pub fn Almanac.is_in_wait_from(self, day: Int) -> Bool {
  not @has_waited(day, @policy.pending_days)
}

// Whether a payment that was made on the last day of a grace period or a promise would be known.
pub fn Almanac.has_run_out(self, last_day: Int) -> Bool {
  @has_waited(last_day, @policy.clearing_days)
}

// The first day on which that's so.
pub fn Almanac.runs_out_on(self, last_day: Int) -> Int {
  var day = last_day, banking_days = 0
  while banking_days <= @policy.clearing_days {
    if @banks_open(day) { banking_days += 1 }
    day += 1
  }

  day
}

// When someone who is paid on this day of each month has had their pay, from August 2026 up to
// `last`. If the banks are closed, it comes when they open.
pub fn Almanac.paydays(self, day_of_month: Int, last: Int) -> List<Int> {
  var days = List<Int>(), month = date("2026-08-01")
  loop {
    var day = month.day_number() + day_of_month - 1
    while not @banks_open(day) { day += 1 }
    if day > last { return days }
    days.push(day)
    month = Date.from_day_number(month.year_month().last_day().day_number() + 1)
  }
}
