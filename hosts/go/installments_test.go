package main

import (
	"reflect"
	"testing"
	"time"

	"stet/steward"
)

// agreedInThirds has an agreement from 2 March, on "mar" and "feb" in that order.
func agreedInThirds(t *testing.T) *Billing {
	billing := open(t, quietPolicy())
	must(t, billing.Report(phone, march(1), failed("feb", "first", notPaid), failed("mar", "first", notPaid)))
	must(t, billing.Report(phone, march(2), steward.EventAgreementMade{Agreement: "deal", Terms: steward.Terms{
		Invoices: []string{"mar", "feb"}, Total: 200_00, Installments: 3, FirstDate: march11,
	}}))
	return billing
}

// firstThirdQueued has its first notice queued at 09:00 on 7 March, for R$ 66.68 on "mar".
func firstThirdQueued(t *testing.T) *Billing {
	billing := agreedInThirds(t)
	must(t, billing.RunDue(march(7)))
	return billing
}

var march11 = steward.TimeDate{Year: 2027, Month: 3, Day: 11}

func firstThird(onMar, onFeb int) steward.Instruction {
	notice := steward.InstructionRequestInstallment{Notice: 1, Agreement: "deal", Date: march11, Remainder: onMar + onFeb}
	for _, share := range []steward.Share{{Invoice: "mar", Amount: onMar}, {Invoice: "feb", Amount: onFeb}} {
		if share.Amount > 0 {
			notice.Shares = append(notice.Shares, share)
		}
	}
	return notice
}

var firstPending = steward.EventPaymentPending{Invoice: "mar", Payment: "pix", Amount: 66_68}

func TestAQueuedNoticeAsksForWhatIsLeft(t *testing.T) {
	type events = []steward.Event
	type jobs = []steward.Instruction
	for name, test := range map[string]struct {
		events events
		want   jobs
	}{
		"nothing":             {nil, jobs{firstThird(66_68, 0)}},
		"confirmed":           {events{payment("mar", 66_68)}, nil},
		"pending":             {events{firstPending}, nil},
		"feb paid in full":    {events{payment("feb", 100_00)}, jobs{steward.InstructionStopCollection{Invoice: "feb"}}},
		"both disputed":       {events{dispute("mar", 100_00), dispute("feb", 100_00)}, nil},
		"part paid on mar":    {events{payment("mar", 30_00)}, jobs{firstThird(36_68, 0)}},
		"part paid on feb":    {events{payment("feb", 30_00)}, jobs{firstThird(36_68, 0)}},
		"mar partly disputed": {events{dispute("mar", 60_00)}, jobs{firstThird(40_00, 26_68)}},
		"mar wholly disputed": {events{dispute("mar", 100_00)}, jobs{firstThird(0, 66_68)}},
	} {
		t.Run(name, func(t *testing.T) {
			billing := firstThirdQueued(t)
			must(t, billing.Report(phone, march(7).Add(time.Minute), test.events...))
			expectJobs(t, billing, test.want...)
		})
	}
}

func TestANoticeIsDroppedOnlyAsItLeavesTheQueue(t *testing.T) {
	billing := firstThirdQueued(t)
	must(t, billing.Report(phone, march(7), firstPending))
	must(t, billing.Report(phone, march(8), failed("mar", "pix", declined)))
	expectJobs(t, billing, firstThird(66_68, 0))

	// Its installment then gets no other.
	billing = firstThirdQueued(t)
	must(t, billing.Report(phone, march(7), firstPending))
	expectJobs(t, billing)
	must(t, billing.Report(phone, march(8), failed("mar", "pix", declined)))
	must(t, billing.RunDue(march(11)))
	expectJobs(t, billing)
}

func TestAQueuedNoticeGrowsWhenADisputeIsLost(t *testing.T) {
	billing := agreedInThirds(t)
	must(t, billing.Report(phone, march(3), dispute("mar", 100_00), dispute("feb", 60_00)))
	must(t, billing.RunDue(march(7)))
	if !reflect.DeepEqual(billing.outbox.outgoing(), []Job{{phone, firstThird(0, 40_00)}}) {
		t.Fatalf("queued %#v", billing.outbox.outgoing())
	}

	must(t, billing.Report(phone, march(7).Add(time.Minute), steward.EventDisputeClosed{Invoice: "mar", Dispute: "fee"}))
	expectJobs(t, billing, firstThird(66_68, 0))
}

func TestALaterInstallmentIsDueUntilTheDecisionThatBreaksItsAgreement(t *testing.T) {
	billing := agreedInThirds(t)
	dueInApril := func() steward.AmountDue {
		account, err := steward.LoadAccount(billing.lines[phone].savedAccount)
		must(t, err)
		defer account.Close()
		due, err := account.AmountDue(quietPolicy(), "deal", steward.TimeDate{Year: 2027, Month: 4, Day: 11}, march(16))
		must(t, err)
		return due
	}

	routine{first: 3, last: 15}.run(t, billing)
	shares := []steward.Share{{Invoice: "mar", Amount: 100_00}, {Invoice: "feb", Amount: 33_34}}
	if due := dueInApril(); due.Remainder != 133_34 || !reflect.DeepEqual(due.Shares, shares) {
		t.Fatalf("before the break: %+v", due)
	}
	expectLog(t, routine{first: 16, last: 16}.run(t, billing),
		"16 Mar mark deal as broken",
		"16 Mar warn: pay R$ 100,00 within 15 days",
	)
	if due := dueInApril(); due.Remainder != 0 || len(due.Shares) != 0 {
		t.Fatalf("after the break: %+v", due)
	}
}

// firstHalfQueued has an agreement to pay three invoices in halves. Its first notice is queued on
// 6 March, for R$ 100 on "jan" and R$ 50 on "feb".
func firstHalfQueued(t *testing.T) *Billing {
	billing := open(t, samplePolicy())
	must(t, billing.Report(phone, march(1),
		failed("jan", "first", notPaid), failed("feb", "first", notPaid), failed("mar", "first", notPaid), agreement(2, "jan", "feb", "mar")))
	must(t, billing.RunDue(march(6)))
	return billing
}

func TestABreakDropsAQueuedNoticeAndARepeatDropsNothing(t *testing.T) {
	billing := firstHalfQueued(t)
	must(t, billing.RunDue(march(15)))
	must(t, billing.Report(phone, march(15), agreement(2, "jan", "feb", "mar")))
	expectJobs(t, billing,
		steward.InstructionBreakAgreement{Agreement: "deal"},
		steward.InstructionWarn{Notice: 2, Invoice: "jan", Amount: 100_00, GraceDays: 15},
	)
}

func TestAQueuedNoticeLosesTheShareOfASettledInvoice(t *testing.T) {
	billing := firstHalfQueued(t)
	must(t, billing.Report(phone, march(7), payment("jan", 100_00)))
	expectJobs(t, billing,
		steward.InstructionRequestInstallment{
			Notice: 1, Agreement: "deal", Date: march10, Remainder: 50_00,
			Shares: []steward.Share{{Invoice: "feb", Amount: 50_00}},
		},
		steward.InstructionStopCollection{Invoice: "jan"},
	)

	billing = firstHalfQueued(t)
	must(t, billing.Report(phone, march(7), payment("jan", 100_00), payment("feb", 100_00)))
	expectJobs(t, billing,
		steward.InstructionStopCollection{Invoice: "jan"},
		steward.InstructionStopCollection{Invoice: "feb"},
	)
}
