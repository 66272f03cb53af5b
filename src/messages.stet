// What the billing service and the library tell each other.

import time { Date }
import ./agreements { Installment, Share, Terms }
import ./balance { Centavos, Id }
import ./contacts { NoticeId }
import ./invoice { Protection }
import ./offers { Plan }
import ./policy { PositiveDays }
import ./retries { FailureReason }

// Zero is what Go sends for a field that was left out, and a dispute of zero would protect nothing.
pub type Amount = Centavos where it > 0

// Something that has happened. It's safe to report one twice. The ids of payments and disputes need
// only be unique within their invoice.
pub type Event =
  // A charge failed, or a boleto went unpaid. The first one starts collection of its invoice.
  // An invalid method or a revoked authorization ends the retries of every known invoice.
  | charge_failed(invoice: Id, payment: Id, invoice_total: Amount, reason: FailureReason)
  // A payment has been made, and hasn't cleared yet. It may be a boleto that was reported as not
  // paid.
  | payment_pending(invoice: Id, payment: Id, amount: Amount)
  // The money has arrived. This overrides a failure of the same payment, whichever comes first.
  | payment_confirmed(invoice: Id, payment: Id, amount: Amount)
  // A retry was taken out of the queue, and never reached the bank. It doesn't count toward the
  // limit, and falls due again. This changes nothing unless the retry is unanswered.
  | retry_dropped(invoice: Id, payment: Id)
  // The customer has given a new card, and an id that the account has had before is a repeat. Each
  // known invoice's retries start again, unless a revoked authorization has ended them.
  | card_added(card: Id)
  // The customer promises to pay by the end of this date. The policy may refuse the promise.
  | payment_promised(invoice: Id, pay_by: Date)
  // The customer agrees to pay off some invoices in installments. It may be refused. Their payments
  // are still reported against the invoices.
  | agreement_made(agreement: Id, terms: Terms)
  // The customer disputes this much of an invoice.
  | dispute_opened(invoice: Id, dispute: Id, amount: Amount)
  // A dispute is over, and `credited` comes off the invoice. That's 0 if it was rejected.
  | dispute_closed(invoice: Id, dispute: Id, credited: Centavos)
  // A notice has reached the customer. If it's a warning, this starts the grace period.
  | notice_delivered(notice: NoticeId)
  // The customer has asked to end the plan.
  | cancellation_requested

// A delivery was reported for a notice that this account never sent.
pub data UnknownNotice { notice: NoticeId }

pub UnknownNotice is Shown {
  fn text(self) -> Text { "notice {@notice} was never sent" }
}

// A drop was reported under an id that its invoice doesn't have. A later retry may take that id,
// and a repeat of the report would then drop it.
pub data UnknownRetry { payment: Id }

pub UnknownRetry is Shown {
  fn text(self) -> Text { "retry {@payment} was never made" }
}

// Something for the service to do.
pub type Instruction =
  // Charge this amount, and report the outcome under this payment id. With the account's own id, it
  // makes an idempotency key.
  | retry_charge(invoice: Id, payment: Id, amount: Centavos)
  // If this retry is still queued, drop it and report that. If it has gone to the bank, report its
  // outcome as usual.
  | call_off_retry(invoice: Id, payment: Id)
  // Ask the customer for this amount.
  | remind(notice: NoticeId, invoice: Id, amount: Centavos)
  // Tell the customer that the line will be restricted unless this amount is paid within this many
  // days of their getting the notice. `clearing` of it is already on its way, so ask for the rest,
  // and say that the whole is due if that fails. Report its delivery.
  | warn(
    notice: NoticeId,
    invoice: Id,
    amount: Centavos,
    grace_days: PositiveDays,
    clearing: Centavos,
  )
  // Offer this plan for the months to come, since this invoice went unpaid. Nothing waits for an
  // answer.
  | offer(notice: NoticeId, invoice: Id, plan: Plan)
  // The notice of an installment, which charges nothing. Ask the customer to pay `remainder` by
  // this date, to keep this agreement. The shares say how much of it to pay on each invoice. While
  // it's queued, keep both up to date by `amount_due`.
  | request_installment(
    notice: NoticeId,
    agreement: Id,
    date: Date,
    remainder: Centavos,
    shares: List<Share>,
  )
  // An installment was missed, so this agreement is over, and its invoices are collected as usual.
  | break_agreement(agreement: Id)
  // Restrict the line because of this invoice.
  | restrict(invoice: Id)
  // Lift the restriction, or drop it if it's still queued.
  | restore
  // End the plan, and withdraw any offer or warning. Debts are still collected.
  | cancel
  // The invoice is settled. Drop every message and charge that's still queued for it.
  | stop_collection(invoice: Id)

pub data Decision {
  // Carry these out in order. Each is given only once.
  instructions: List<Instruction>,
  // When to decide again if nothing is reported first. There's none if nothing is being collected.
  next_check: Moment?,
}

// A line is `canceling` from the customer's request until the next decision.
pub type Line = active | restricted | canceling | canceled

pub data Status { line: Line, unpaid: List<UnpaidInvoice>, agreements: List<RunningAgreement> }

pub data RunningAgreement { id: Id, invoices: List<Id>, schedule: List<Installment> }

pub data UnpaidInvoice {
  id: Id,
  // What's neither confirmed nor credited, so it includes what's clearing.
  owed: Centavos,
  // The part of `owed` that's being collected.
  undisputed: Centavos,
  // Why the invoice is no ground for a restriction. There's none if it is one, though an invoice
  // in a running agreement can only keep a restriction going, and can't start one.
  protection: Protection?,
  next_retry: Date?,
}
