// What the service supplies with each call. None of it is saved with an account.

import time { Date }
import ./balance { Centavos }
import ./calendar { Calendar, Day, LocalTime }
import ./offers { Plan }
import ./rules

// Periods are at most a year, so that every deadline is a real date.
pub type Days = Int where 0 <= it <= 366
pub type PositiveDays = Int where 1 <= it <= 366

// What the service knows about a customer today.
pub data Customer {
  // The dates on which they're known to have been paid, in any order.
  paydays: List<Date>,
  // What their plan costs.
  monthly_price: Centavos,
  // How much data they use in a usual month.
  monthly_megabytes: Size,
}

// The company's rules for collection.
pub data Policy {
  // The most notices of all kinds that a customer is sent in any seven days.
  weekly_contact_cap: Size,
  // Collection starts at this hour of the customer's day.
  opening_hour: time.Hour,
  // It stops when this hour begins.
  closing_hour: Int,
  // The most reminders for one invoice.
  max_reminders: Size,
  // How long to wait after a notice about an invoice before repeating the message, and how long
  // before an installment's date to send its notice.
  reminder_gap_days: PositiveDays,
  // The most retries for one invoice. A new card starts the count again.
  max_retries: Size,
  // How long after a failed charge to retry, when there's no better date.
  retry_gap_days: PositiveDays,
  // How long a retry may wait for a payday.
  max_payday_wait_days: Days,
  // How long after an invoice's first failed charge to warn of a restriction.
  warn_after_days: Days,
  // How many whole days the customer has to pay, after the day that a warning is delivered.
  grace_days: PositiveDays,
  // How many banking days a payment may take to come to the service's notice.
  clearing_days: Days,
  // How many banking days to wait for the outcome of a payment that's known to be under way.
  pending_days: Days,
  // The most promises to pay that are accepted for one invoice.
  max_promises: Size,
  // How far ahead a promised date, or an agreement's first installment, may be.
  max_promise_days: Days,
  // The most installments that an agreement may have.
  max_installments: Size,
  // The least that an installment may be.
  min_installment: Centavos,
  // An invoice with this much or less unpaid never leads to an offer, a warning or a restriction.
  tolerated_amount: Centavos,
  // The plans that may be offered to someone who is short of money.
  plans: List<Plan>,
  // How long after an invoice's first failed charge to make an offer.
  offer_after_days: Days,
  // The least time between two offers to one customer.
  offer_gap_days: PositiveDays,
  calendar: Calendar,
} where opening_hour < closing_hour <= 24

pub fn Policy.is_open(self, now: LocalTime) -> Bool {
  claim result == rules.is_in_hours(self, now)

  @opening_hour <= now.hour() < @closing_hour
}

// Returns today, or tomorrow once today's hours are over.
pub fn Policy.first_open_day(self, now: LocalTime) -> Day {
  if now.hour() < @closing_hour { now.day() } else { now.day() + 1 }
}

pub fn Policy.next_opening(self, now: LocalTime) -> Moment {
  day = if now.hour() < @opening_hour { now.day() } else { now.day() + 1 }
  now.zone.moment(day, @opening_hour)
}

// Whether to go on waiting for the outcome of a payment that started on `since`.
pub fn Policy.still_waits(self, since: Day, today: Day) -> Bool {
  today <= @calendar.clears_by(since, @pending_days)
}
