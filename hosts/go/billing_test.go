package main

import (
	"errors"
	"reflect"
	"sync"
	"sync/atomic"
	"testing"
	"time"

	"stet/steward"
)

const phone = "11 90000-0000"

var missed = steward.EventChargeFailed{
	Invoice: "mar", Payment: "first", InvoiceTotal: 100_00, Reason: steward.FailureReasonNotPaid,
}

func must(t testing.TB, err error) {
	t.Helper()
	if err != nil {
		t.Fatal(err)
	}
}

func open(t testing.TB, policy steward.Policy) *Billing {
	t.Helper()
	billing := NewBilling(policy)
	must(t, billing.Open(phone, steward.ZoneBrasilia, steward.Customer{}))
	return billing
}

func expectJobs(t *testing.T, billing *Billing, want ...steward.Instruction) {
	t.Helper()
	var got []steward.Instruction
	for _, job := range billing.TakeJobs() {
		got = append(got, job.Instruction)
	}
	if !reflect.DeepEqual(got, want) {
		t.Fatalf("got %#v\nwant %#v", got, want)
	}
}

func TestRemindersEndWithPayment(t *testing.T) {
	billing := open(t, samplePolicy())
	must(t, billing.Report(phone, march(1), missed))
	expectJobs(t, billing, steward.InstructionRemind{Notice: 1, Invoice: "mar", Amount: 100_00})

	must(t, billing.RunDue(march(5)))
	expectJobs(t, billing, steward.InstructionRemind{Notice: 2, Invoice: "mar", Amount: 100_00})

	// A real clock has nanoseconds, which the library doesn't keep.
	paid := steward.EventPaymentConfirmed{Invoice: "mar", Payment: "pix", Amount: 100_00}
	must(t, billing.Report(phone, march(6).Add(123*time.Nanosecond), paid))
	must(t, billing.RunDue(march(31)))
	expectJobs(t, billing, steward.InstructionStopCollection{Invoice: "mar"})
}

func TestBadArgumentsAreRefused(t *testing.T) {
	billing := open(t, samplePolicy())
	negative, unnamed := missed, missed
	negative.InvoiceTotal = -1
	unnamed.Invoice = ""

	for name, err := range map[string]error{
		"negative amount": billing.Report(phone, march(1), negative),
		"missing amount":  billing.Report(phone, march(1), steward.EventDisputeOpened{Invoice: "mar", Dispute: "fee"}),
		"empty id":        billing.Report(phone, march(1), unnamed),
		"empty card id":   billing.Report(phone, march(1), steward.EventCardAdded{}),
		"nil event":       billing.Report(phone, march(1), nil),
		"zero time":       billing.Report(phone, time.Time{}, missed),
		"zero policy":     open(t, steward.Policy{}).Report(phone, march(1), missed),
	} {
		if !errors.Is(err, steward.ErrInvalidArgument) {
			t.Errorf("%s: got %v", name, err)
		}
	}
	expectJobs(t, billing)
}

func TestSimultaneousReportsSendOneReminder(t *testing.T) {
	billing := open(t, samplePolicy())
	var group sync.WaitGroup
	for range 16 {
		group.Add(1)
		go func() {
			defer group.Done()
			if err := billing.Report(phone, march(1), missed); err != nil {
				t.Error(err)
			}
		}()
	}
	group.Wait()
	expectJobs(t, billing, steward.InstructionRemind{Notice: 1, Invoice: "mar", Amount: 100_00})
}

func TestRefusalsAreTypedErrors(t *testing.T) {
	billing := open(t, samplePolicy())
	christmas := steward.TimeDate{Year: 2027, Month: 12, Day: 25}
	err := billing.Report(phone, march(1), steward.EventPaymentPromised{Invoice: "mar", PayBy: christmas})
	if !errors.Is(err, steward.PromiseRefusalTooFarAhead) {
		t.Errorf("got %v", err)
	}

	err = billing.Report(phone, march(1), steward.EventNoticeDelivered{Notice: 7})
	var unknown steward.UnknownNotice
	if !errors.As(err, &unknown) || err.Error() != "notice 7 was never sent" {
		t.Errorf("got %v", err)
	}
}

func TestGoroutinesThatShareAnAccountChargeOnce(t *testing.T) {
	account, err := steward.NewAccount(steward.ZoneBrasilia)
	must(t, err)
	defer account.Close()

	var group sync.WaitGroup
	var charges atomic.Int32
	for range 16 {
		group.Add(1)
		go func() {
			defer group.Done()
			reportErr := account.Report(samplePolicy(), failure(steward.FailureReasonTechnical), march(1))
			decision, err := account.Decide(samplePolicy(), steward.Customer{}, march(2))
			if err := errors.Join(reportErr, err); err != nil {
				t.Error(err)
			}
			for _, instruction := range decision.Instructions {
				if _, ok := instruction.(steward.InstructionRetryCharge); ok {
					charges.Add(1)
				}
			}
		}()
	}
	group.Wait()
	if charges.Load() != 1 {
		t.Errorf("charged %d times", charges.Load())
	}
}
