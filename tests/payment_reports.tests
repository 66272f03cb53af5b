// Every short run of reports about one payment, against a model that reads the whole run.

import /src/dates { at }
import /src/messages { Event }
import ./service { restricted }

type Report = pending | not_paid | declined | confirmed

fn Report.event(self) -> Event {
  match self {
    :pending => :payment_pending("mar", "boleto", 100_00)
    :not_paid => :charge_failed("mar", "boleto", 100_00, :not_paid)
    :declined => :charge_failed("mar", "boleto", 100_00, :declined)
    :confirmed => :payment_confirmed("mar", "boleto", 100_00)
  }
}

// There's one report for each banking day, and the last is today's.
fn spares_the_line(reports: [Report], pending_days: Int) -> Bool {
  if reports.has(:confirmed) { return true }
  if reports.has(:declined) { return false }
  paid_on = reports.find(:pending) else return false
  if reports.find(:not_paid) is some(failed_on) and failed_on > paid_on { return false }
  reports.size - 1 <= paid_on + pending_days
}

test "a payment protects the line just while it's clearing or confirmed, in any order of reports" {
  var service = restricted(), reports = List<Report>()
  service.policy.max_retries = 0
  service.policy.pending_days = 2
  service.now = at("2027-04-05 09:00")  // A Monday.
  for _ in 0..5 {
    report = each(Report.all)
    reports.push(report)
    service.report(report.event())
    _ = service.decide()
    expect (service.status().line is :active) == spares_the_line(reports, 2)
    service.now += 24h
  }
}
