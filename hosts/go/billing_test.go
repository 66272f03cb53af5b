package main

import (
	"errors"
	"sync"
	"sync/atomic"
	"testing"
	"time"

	"stet/steward"
)

func TestRemindersEndWithPayment(t *testing.T) {
	billing := open(t, samplePolicy())
	must(t, billing.Report(phone, march(1), failed("mar", "first", notPaid)))
	expectJobs(t, billing, steward.InstructionRemind{Notice: 1, Invoice: "mar", Amount: 100_00})

	must(t, billing.RunDue(march(5)))
	expectJobs(t, billing, steward.InstructionRemind{Notice: 2, Invoice: "mar", Amount: 100_00})

	// A real clock has nanoseconds, which the library doesn't keep.
	paid := steward.EventPaymentConfirmed{Invoice: "mar", Payment: "pix", Amount: 100_00}
	must(t, billing.Report(phone, march(6).Add(123*time.Nanosecond), paid))
	must(t, billing.RunDue(march(31)))
	expectJobs(t, billing, steward.InstructionStopCollection{Invoice: "mar"})
}

func TestBadArgumentsAreRefused(t *testing.T) {
	billing := open(t, samplePolicy())
	negative, unnamed := failed("mar", "first", notPaid), failed("mar", "first", notPaid)
	negative.InvoiceTotal = -1
	unnamed.Invoice = ""

	for name, err := range map[string]error{
		"negative amount": billing.Report(phone, march(1), negative),
		"missing amount":  billing.Report(phone, march(1), steward.EventDisputeOpened{Invoice: "mar", Dispute: "fee"}),
		"empty id":        billing.Report(phone, march(1), unnamed),
		"empty card id":   billing.Report(phone, march(1), steward.EventCardAdded{}),
		"nil event":       billing.Report(phone, march(1), nil),
		"zero time":       billing.Report(phone, time.Time{}, failed("mar", "first", notPaid)),
		"zero policy":     open(t, steward.Policy{}).Report(phone, march(1), failed("mar", "first", notPaid)),
	} {
		if !errors.Is(err, steward.ErrInvalidArgument) {
			t.Errorf("%s: got %v", name, err)
		}
	}
	expectJobs(t, billing)
}

func TestSimultaneousReportsSendOneReminder(t *testing.T) {
	billing := open(t, samplePolicy())
	var group sync.WaitGroup
	for range 16 {
		group.Add(1)
		go func() {
			defer group.Done()
			if err := billing.Report(phone, march(1), failed("mar", "first", notPaid)); err != nil {
				t.Error(err)
			}
		}()
	}
	group.Wait()
	expectJobs(t, billing, steward.InstructionRemind{Notice: 1, Invoice: "mar", Amount: 100_00})
}

func TestRefusalsAreTypedErrors(t *testing.T) {
	billing := open(t, samplePolicy())
	christmas := steward.TimeDate{Year: 2027, Month: 12, Day: 25}
	err := billing.Report(phone, march(1), steward.EventPaymentPromised{Invoice: "mar", PayBy: christmas})
	if !errors.Is(err, steward.PromiseRefusalTooFarAhead) {
		t.Errorf("got %v", err)
	}

	err = billing.Report(phone, march(1), steward.EventNoticeDelivered{Notice: 7})
	var unknown steward.UnknownNotice
	if !errors.As(err, &unknown) || err.Error() != "notice 7 was never sent" {
		t.Errorf("got %v", err)
	}
}

func TestGoroutinesThatShareAnAccountChargeOnce(t *testing.T) {
	account, err := steward.NewAccount(steward.ZoneBrasilia)
	must(t, err)
	defer account.Close()

	var group sync.WaitGroup
	var charges atomic.Int32
	for range 16 {
		group.Add(1)
		go func() {
			defer group.Done()
			reportErr := account.Report(samplePolicy(), failure(technical), march(1))
			decision, err := account.Decide(samplePolicy(), steward.Customer{}, march(2))
			if err := errors.Join(reportErr, err); err != nil {
				t.Error(err)
			}
			for _, instruction := range decision.Instructions {
				if _, ok := instruction.(steward.InstructionRetryCharge); ok {
					charges.Add(1)
				}
			}
		}()
	}
	group.Wait()
	if charges.Load() != 1 {
		t.Errorf("charged %d times", charges.Load())
	}
}
