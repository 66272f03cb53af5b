// Makes a service's reports and decisions under the auditor's eye.

import time { Date }
import /src/balance { Id }
import /src/calendar { Zone }
import /src/messages { Event, Instruction, Line }
import ./almanac { Almanac }
import ./auditor { Auditor }
import ./service { Service }

// What the next decision would make of the line, if these were reported first.
fn line_after(take service: Service, events: [Event]) -> Line {
  for event in events { service.report(event) }
  _ = service.decide()
  service.status().line
}

// Whether confirming any one payment that's clearing, or all of them, would spare the line.
fn confirming_would_spare(service: Service, auditor: Auditor, almanac: Almanac) -> Bool {
  var confirmations = List<Event>()
  for invoice, bill in auditor.bills {
    for payment, amount in bill.clearing(almanac) {
      confirmations.push(:payment_confirmed(invoice, payment, amount))
    }
  }

  line_after(service, confirmations) is :active
    or confirmations.any(confirmation => line_after(service, [confirmation]) is :active)
}

pub fn audit_decision(edit service: Service, edit auditor: Auditor) -> List<Instruction> {
  almanac = Almanac { policy: service.policy, zone: auditor.zone, now: service.now }
  if auditor.pay_date is some(day_of_month) {
    service.customer.paydays =
      almanac.paydays(day_of_month, almanac.today()).map(payday => Date.from_day_number(payday))
  }

  audit_retry_dates(service, auditor.zone)
  auditor.check_status(service.status(), almanac)
  would_be_spared = confirming_would_spare(service, auditor, almanac)
  instructions = service.decide()
  if would_be_spared { expect service.status().line == :active }
  auditor.check(instructions, almanac)
  for id, deal in auditor.deals {
    for number, date in deal.dates() {
      auditor.check_amount_due(id, number, service.amount_due(id, date), almanac)
    }
  }

  instructions
}

// If nothing more is reported, and the service decides at each `next_check`, every retry is made on
// the date that the status gives now. It gives none for an invoice until its agreement is broken.
fn audit_retry_dates(take service: Service, zone: Zone) {
  var expected = Map<Text, Int>(), made = Map<Text, Int>()
  for invoice in service.status().unpaid {
    if invoice.next_retry is some(date) { expected[invoice.id] = date.day_number() }
  }

  last = expected.values().max() else return
  agreements = service.status().agreements
  var released = List<Id>()
  loop {
    today = Almanac { policy: service.policy, zone, now: service.now }.today()
    if today > last { break }
    decision = service.decision()
    for instruction in decision.instructions {
      if instruction is :break_agreement(id) {
        released.append(agreements.filter(each => each.id == id).flat_map(each => each.invoices))
      }

      if instruction is :retry_charge(id, _, _) and not released.has(id) { made[id] = today }
    }

    service.now = decision.next_check else break
  }

  expect made == expected
}

pub fn audit_report(edit service: Service, edit auditor: Auditor, event: Event) {
  if event is :agreement_made(id, terms) {
    almanac = Almanac { policy: service.policy, zone: auditor.zone, now: service.now }
    var trial = copy service, is_accepted = true
    trial.report(event) catch _ { is_accepted = false }
    expect is_accepted == auditor.would_accept(id, terms, almanac)
  }

  service.report(event)
  auditor.note(event, service.now)
}
