// The dates by which a customer has promised to pay an invoice.

import json { Json }
import time { Date }
import ./calendar { Day }
import ./policy { Policy }
import ./rules

// Why a promise wasn't accepted. Tell the customer, since it won't protect them.
pub type PromiseRefusal = date_passed | too_far_ahead | too_many | in_agreement

pub PromiseRefusal is Shown {
  fn text(self) -> Text {
    match self {
      :date_passed => "the promised date has passed"
      :too_far_ahead => "the promised date is more than max_promise_days ahead"
      :too_many => "the invoice already has max_promises promises"
      :in_agreement => "the invoice is being paid in installments"
    }
  }
}

pub type Promises { pub readonly days: List<Day> }

pub Promises is Json

pub fn Promises.new() -> Promises { Promises { days: [] } }

pub fn Promises.add(edit self, pay_by: Date, is_in_agreement: Bool, policy: Policy, today: Day)
    fails PromiseRefusal {
  day = pay_by.day_number()
  if @days.has(day) { return }
  if is_in_agreement { fail :in_agreement }
  if day < today { fail :date_passed }
  if day - today > policy.max_promise_days { fail :too_far_ahead }
  if @days.size >= policy.max_promises { fail :too_many }
  @days.push(day)
}

// A promise isn't broken until a payment made on its date would have cleared.
pub fn Promises.last_protected_day(self, policy: Policy) -> Day? {
  claim every today: Day {
    rules.are_broken(@days, policy, today) == (result is not some(last) or last < today)
  }

  claim every today: Day {
    rules.is_in_wait_after(@days, policy, today)
      == (result is some(last) and rules.is_in_wait(last + 1, policy, today))
  }

  policy.calendar.clears_by(try @days.max(), policy.clearing_days)
}

pub fn Promises.is_running(self, policy: Policy, today: Day) -> Bool {
  @last_protected_day(policy) is some(last) and today <= last
}
