package main

import (
	"testing"
	"time"

	"stet/steward"
)

// requestQueued has the notice of a first installment queued at 09:00 on 7 March, for R$ 66.68 on
// "mar". The agreement is for "mar" and "feb", in that order.
func requestQueued(t *testing.T) *Billing {
	policy := samplePolicy()
	policy.MaxReminders, policy.Plans = 0, nil
	billing := open(t, policy)
	must(t, billing.Report(phone, march(1), missedInvoice("feb"), missed))
	must(t, billing.Report(phone, march(2), steward.EventAgreementMade{Agreement: "deal", Terms: steward.Terms{
		Invoices: []string{"mar", "feb"}, Total: 200_00, Installments: 3, FirstDate: march11,
	}}))
	must(t, billing.RunDue(march(7)))
	return billing
}

var march11 = steward.TimeDate{Year: 2027, Month: 3, Day: 11}

func firstRequest(onMar, onFeb int) steward.Instruction {
	request := steward.InstructionRequestInstallment{Notice: 1, Agreement: "deal", Date: march11, Remainder: onMar + onFeb}
	for _, share := range []steward.Share{{Invoice: "mar", Amount: onMar}, {Invoice: "feb", Amount: onFeb}} {
		if share.Amount > 0 {
			request.Shares = append(request.Shares, share)
		}
	}
	return request
}

func dispute(invoice string, amount int) steward.Event {
	return steward.EventDisputeOpened{Invoice: invoice, Dispute: "fee", Amount: amount}
}

var firstPending = steward.EventPaymentPending{Invoice: "mar", Payment: "pix", Amount: 66_68}

func TestAQueuedRequestAsksForWhatIsLeft(t *testing.T) {
	type events = []steward.Event
	type jobs = []steward.Instruction
	for name, test := range map[string]struct {
		events events
		want   jobs
	}{
		"nothing":             {nil, jobs{firstRequest(66_68, 0)}},
		"confirmed":           {events{payment("mar", 66_68)}, nil},
		"pending":             {events{firstPending}, nil},
		"feb paid in full":    {events{payment("feb", 100_00)}, jobs{steward.InstructionStopCollection{Invoice: "feb"}}},
		"both disputed":       {events{dispute("mar", 100_00), dispute("feb", 100_00)}, nil},
		"part paid on mar":    {events{payment("mar", 30_00)}, jobs{firstRequest(36_68, 0)}},
		"part paid on feb":    {events{payment("feb", 30_00)}, jobs{firstRequest(36_68, 0)}},
		"mar partly disputed": {events{dispute("mar", 60_00)}, jobs{firstRequest(40_00, 26_68)}},
		"mar wholly disputed": {events{dispute("mar", 100_00)}, jobs{firstRequest(0, 66_68)}},
	} {
		t.Run(name, func(t *testing.T) {
			billing := requestQueued(t)
			must(t, billing.Report(phone, march(7).Add(time.Minute), test.events...))
			expectJobs(t, billing, test.want...)
		})
	}
}

func TestARequestIsDroppedOnlyAsItLeavesTheQueue(t *testing.T) {
	billing := requestQueued(t)
	must(t, billing.Report(phone, march(7), firstPending))
	must(t, billing.Report(phone, march(8), declined("pix")))
	expectJobs(t, billing, firstRequest(66_68, 0))

	// Its installment then gets no other.
	billing = requestQueued(t)
	must(t, billing.Report(phone, march(7), firstPending))
	expectJobs(t, billing)
	must(t, billing.Report(phone, march(8), declined("pix")))
	must(t, billing.RunDue(march(11)))
	expectJobs(t, billing)
}
