// An agreement as the auditor sees it. It uses none of the library's logic.

import time { Date }
import /src/agreements { Terms }
import ./almanac { Almanac }

pub data Deal {
  terms: Terms,
  is_broken: Bool = false,
  // The dates of the installments that have had a notice.
  noticed: List<Date> = [],
}

// The total is dealt out a centavo at a time, for as long as there's one for each installment.
pub fn Deal.amounts(self) -> List<Int> {
  var share = 0, left = Int(@terms.total)
  for step in [10_00, 1] {
    while left >= step * @terms.installments {
      share += step
      left -= step * @terms.installments
    }
  }

  List.filled_by(@terms.installments, at => if at == 0 { share + left } else { share })
}

pub fn Deal.dates(self) -> List<Date> {
  var dates = List<Date>(), month = @terms.first_date.year_month()
  for _ in 0..@terms.installments {
    last = month.last_day().day_number()
    day = month.first_day().day_number() + @terms.first_date.day - 1
    dates.push(Date.from_day_number(min(day, last)))
    month = Date.from_day_number(last + 1).year_month()
  }

  dates
}

pub fn Deal.is_within_policy(self, almanac: Almanac) -> Bool {
  policy = almanac.policy
  2 <= @terms.installments <= policy.max_installments
    and @amounts().all(amount => amount >= policy.min_installment)
    and 0 <= @terms.first_date.day_number() - almanac.today() <= policy.max_promise_days
}
