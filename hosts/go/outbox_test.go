package main

import (
	"testing"
	"time"

	"stet/steward"
)

func TestPaymentDropsAQueuedCharge(t *testing.T) {
	billing := open(t, samplePolicy())
	must(t, billing.Report(phone, march(1), failure(steward.FailureReasonTechnical)))
	must(t, billing.RunDue(march(2)))

	paid := steward.EventPaymentConfirmed{Invoice: "mar", Payment: "pix", Amount: 89_90}
	must(t, billing.Report(phone, march(2).Add(time.Minute), paid))
	expectJobs(t, billing, steward.InstructionStopCollection{Invoice: "mar"})
}

func TestCancellationDropsAQueuedOffer(t *testing.T) {
	billing := NewBilling(samplePolicy())
	must(t, billing.Open(phone, steward.ZoneBrasilia, customers["Ana"]))
	must(t, billing.Report(phone, march(1), missed))
	must(t, billing.RunDue(march(4)))

	must(t, billing.Report(phone, march(4).Add(time.Minute), steward.EventCancellationRequested{}))
	expectJobs(t, billing,
		steward.InstructionRemind{Notice: 1, Invoice: "mar", Amount: 100_00},
		steward.InstructionCancel{},
	)
}
