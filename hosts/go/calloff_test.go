package main

import (
	"testing"
	"time"

	"stet/steward"
)

// retryQueued has "mar" declined on 1 March, and its retry for R$ 100 queued at 09:00 on the 8th.
func retryQueued(t *testing.T) *Billing {
	policy := samplePolicy()
	policy.MaxReminders, policy.Plans = 0, nil
	billing := open(t, policy)
	must(t, billing.Report(phone, march(1), declined("first")))
	must(t, billing.RunDue(march(8)))
	return billing
}

func declined(payment string) steward.Event {
	return steward.EventChargeFailed{Invoice: "mar", Payment: payment, InvoiceTotal: 100_00, Reason: steward.FailureReasonDeclined}
}

func TestAQueuedRetryDoesNotChargeSomeoneWhoHasJustPaid(t *testing.T) {
	stale := steward.InstructionRetryCharge{Invoice: "mar", Payment: "mar/retry-1", Amount: 100_00}
	for _, event := range []steward.Event{
		steward.EventPaymentPending{Invoice: "mar", Payment: "pix", Amount: 100_00},
		steward.EventPaymentConfirmed{Invoice: "mar", Payment: "pix", Amount: 40_00},
	} {
		billing := retryQueued(t)
		must(t, billing.Report(phone, march(8).Add(time.Minute), event))
		for _, job := range billing.TakeJobs() {
			if job.Instruction == stale {
				t.Errorf("charged R$ 100 after %#v", event)
			}
		}
	}
}
