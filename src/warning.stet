// A warning that the line will be restricted, and the grace that it gives.

import ./balance { Centavos }
import ./calendar { Instant, LocalTime }
import ./contacts { NoticeId }
import ./policy { Policy, PositiveDays }

pub data Warning {
  notice: NoticeId,
  sent: Instant,
  grace_days: PositiveDays,
  delivered: Instant?,
  // How much has come out of dispute since it was sent. That needs a warning of its own.
  excluded: Size,
}

// How much of the invoice's undisputed debt this warning is about.
pub fn Warning.covered(self, undisputed: Centavos) -> Centavos { max(undisputed - @excluded, 0) }

// Grace starts on the day after delivery, and a change of policy can lengthen it but not shorten
// it. It then runs on until a payment made on its last day would have cleared.
pub fn Warning.is_in_grace(self, policy: Policy, now: LocalTime) -> Bool {
  instant = @delivered else return false
  last_day = LocalTime { instant, zone: now.zone }.day() + max(@grace_days, policy.grace_days)
  now.day() <= policy.calendar.clears_by(last_day, policy.clearing_days)
}
