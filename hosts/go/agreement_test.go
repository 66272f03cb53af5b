package main

import (
	"errors"
	"slices"
	"testing"
	"time"

	"stet/steward"
)

var march10 = steward.TimeDate{Year: 2027, Month: 3, Day: 10}

func agreement(installments int, invoices ...string) steward.Event {
	return steward.EventAgreementMade{Agreement: "deal", Terms: steward.Terms{
		Invoices: invoices, Total: len(invoices) * 100_00, Installments: installments, FirstDate: march10,
	}}
}

func TestAnAgreementDropsAQueuedRetry(t *testing.T) {
	policy := samplePolicy()
	policy.MaxReminders = 0
	billing := open(t, policy)
	must(t, billing.Report(phone, march(1), failed("mar", "card", declined)))
	must(t, billing.RunDue(march(8)))
	must(t, billing.Report(phone, march(8).Add(time.Minute), agreement(2, "mar")))
	expectJobs(t, billing,
		steward.InstructionCallOffRetry{Invoice: "mar", Payment: "mar/retry-1"},
		steward.InstructionRequestInstallment{
			Notice: 1, Agreement: "deal", Date: march10, Remainder: 50_00,
			Shares: []steward.Share{{Invoice: "mar", Amount: 50_00}},
		},
	)

	must(t, billing.RunDue(march(15)))
	expectJobs(t, billing,
		steward.InstructionBreakAgreement{Agreement: "deal"},
		steward.InstructionRetryCharge{Invoice: "mar", Payment: "mar/retry-2", Amount: 100_00},
	)
}

func TestAnAgreementDropsJustItsInvoicesQueuedNotices(t *testing.T) {
	policy := samplePolicy()
	policy.WeeklyContactCap, policy.WarnAfterDays, policy.OfferAfterDays = 7, 3, 2
	billing := NewBilling(policy)
	for _, who := range []string{phone, "other"} {
		must(t, billing.Open(who, steward.ZoneBrasilia, customers["Ana"]))
		must(t, billing.Report(who, march(1), failed("mar", "first", notPaid), failed("feb", "first", notPaid)))
	}
	for day := 2; day <= 4; day++ {
		must(t, billing.RunDue(march(day)))
	}

	err := billing.Report(phone, march(4), agreement(1, "mar"))
	if !errors.Is(err, steward.AgreementRefusalTooFewInstallments) || len(billing.outbox.outgoing()) != 8 {
		t.Fatalf("got %v, and %#v", err, billing.outbox.outgoing())
	}

	must(t, billing.Report(phone, march(4), agreement(2, "mar")))
	aboutFeb := steward.InstructionRemind{Notice: 2, Invoice: "feb", Amount: 100_00}
	expectJobs(t, billing,
		steward.InstructionRemind{Notice: 1, Invoice: "mar", Amount: 100_00},
		aboutFeb,
		aboutFeb,
		steward.InstructionOffer{Notice: 3, Invoice: "mar", Plan: policy.Plans[0]},
		steward.InstructionWarn{Notice: 4, Invoice: "mar", Amount: 100_00, GraceDays: 15},
	)
}

func TestAnAgreementThatIsPassedAsAPointerDropsAQueuedWarning(t *testing.T) {
	made := steward.EventAgreementMade{Agreement: "deal", Terms: steward.Terms{
		Invoices: []string{"mar"}, Total: 100_00, Installments: 2, FirstDate: steward.TimeDate{Year: 2027, Month: 3, Day: 18},
	}}
	for _, event := range []steward.Event{made, &made} {
		billing := open(t, samplePolicy())
		must(t, billing.Report(phone, march(1), failed("mar", "first", notPaid)))
		for day := 2; day <= 8; day++ {
			billing.TakeJobs()
			must(t, billing.RunDue(march(day)))
		}
		warning := steward.InstructionWarn{Notice: 3, Invoice: "mar", Amount: 100_00, GraceDays: 15}
		if !slices.Equal(billing.outbox.outgoing(), []Job{{phone, warning}}) {
			t.Fatalf("queued %#v", billing.outbox.outgoing())
		}

		must(t, billing.Report(phone, justAfter, event))
		expectJobs(t, billing)
	}
}
