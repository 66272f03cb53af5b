package main

import (
	"errors"
	"fmt"
	"slices"
	"sync"
	"testing"
	"time"

	"stet/steward"
)

// retryQueued has "mar" declined on 1 March, and its retry for R$ 100 queued at 09:00 on the 8th.
func retryQueued(t *testing.T) *Billing {
	policy := samplePolicy()
	policy.MaxReminders, policy.Plans = 0, nil
	billing := open(t, policy)
	must(t, billing.Report(phone, march(1), declined("first")))
	must(t, billing.RunDue(march(8)))
	return billing
}

func declined(payment string) steward.Event {
	return steward.EventChargeFailed{Invoice: "mar", Payment: payment, InvoiceTotal: 100_00, Reason: steward.FailureReasonDeclined}
}

func retry(number, amount int) steward.Instruction {
	return steward.InstructionRetryCharge{Invoice: "mar", Payment: fmt.Sprint("mar/retry-", number), Amount: amount}
}

var (
	firstCalledOff = steward.InstructionCallOffRetry{Invoice: "mar", Payment: "mar/retry-1"}
	partPaid       = steward.EventPaymentConfirmed{Invoice: "mar", Payment: "pix", Amount: 40_00}
	justAfter      = march(8).Add(time.Minute)
)

// expectRetries empties the outbox, and compares the retries and call-offs that were in it.
func expectRetries(t *testing.T, billing *Billing, want ...steward.Instruction) {
	t.Helper()
	if got := takeRetries(billing); !slices.Equal(got, want) {
		t.Fatalf("got %#v\nwant %#v", got, want)
	}
}

func takeRetries(billing *Billing) (got []steward.Instruction) {
	for _, job := range billing.TakeJobs() {
		switch job.Instruction.(type) {
		case steward.InstructionRetryCharge, steward.InstructionCallOffRetry:
			got = append(got, job.Instruction)
		}
	}
	return got
}

// expectNextRetry decides daily from one day to another, and expects just that retry, on the last.
func expectNextRetry(t *testing.T, billing *Billing, from, to int, want ...steward.Instruction) {
	t.Helper()
	for day := from; day <= to; day++ {
		expectRetries(t, billing)
		must(t, billing.RunDue(march(day)))
	}
	expectRetries(t, billing, want...)
}

func TestAPartialPaymentReplacesAQueuedRetry(t *testing.T) {
	billing := retryQueued(t)
	must(t, billing.Report(phone, justAfter, partPaid))
	expectRetries(t, billing, firstCalledOff, retry(2, 60_00))

	must(t, billing.Report(phone, march(9), declined("mar/retry-2")))
	must(t, billing.Report(phone, march(10), steward.EventRetryDropped{Invoice: "mar", Payment: "mar/retry-1"}))
	expectNextRetry(t, billing, 11, 15, retry(3, 60_00))
	must(t, billing.Report(phone, march(16), declined("mar/retry-3")))
	expectNextRetry(t, billing, 17, 90)
}

func TestAPendingPaymentDropsAQueuedRetry(t *testing.T) {
	billing := retryQueued(t)
	must(t, billing.Report(phone, justAfter, steward.EventPaymentPending{Invoice: "mar", Payment: "pix", Amount: 100_00}))
	expectRetries(t, billing, firstCalledOff)
	expectNextRetry(t, billing, 9, 9)
	must(t, billing.Report(phone, march(10), declined("pix")))
	expectNextRetry(t, billing, 11, 15, retry(2, 100_00))
}

func TestADisputeReplacesAQueuedRetry(t *testing.T) {
	billing := retryQueued(t)
	must(t, billing.Report(phone, justAfter, steward.EventDisputeOpened{Invoice: "mar", Dispute: "roaming", Amount: 30_00}))
	expectRetries(t, billing, firstCalledOff, retry(2, 70_00))
}

func TestARevocationDropsAQueuedRetry(t *testing.T) {
	billing := retryQueued(t)
	must(t, billing.Report(phone, justAfter, steward.EventChargeFailed{
		Invoice: "feb", Payment: "first", InvoiceTotal: 100_00, Reason: steward.FailureReasonAuthorizationRevoked,
	}))
	expectRetries(t, billing, firstCalledOff)
	expectNextRetry(t, billing, 9, 90)
}

func TestARetryAtTheBankIsNotDropped(t *testing.T) {
	billing := retryQueued(t)
	expectRetries(t, billing, retry(1, 100_00))
	must(t, billing.Report(phone, justAfter, partPaid))
	expectRetries(t, billing, firstCalledOff)
	expectNextRetry(t, billing, 9, 16)
	must(t, billing.Report(phone, march(17), declined("mar/retry-1")))
	expectNextRetry(t, billing, 18, 22, retry(2, 60_00))
}

func TestAPaymentThatRacesTheQueueIsChargedOnce(t *testing.T) {
	sent := []steward.Instruction{retry(1, 100_00), firstCalledOff}
	dropped := []steward.Instruction{firstCalledOff, retry(2, 60_00)}
	for range 200 {
		billing := retryQueued(t)
		var got []steward.Instruction
		var err error
		var group sync.WaitGroup
		group.Add(2)
		go func() { defer group.Done(); got = takeRetries(billing) }()
		go func() { defer group.Done(); err = billing.Report(phone, justAfter, partPaid) }()
		group.Wait()

		must(t, err)
		if got = append(got, takeRetries(billing)...); !slices.Equal(got, sent) && !slices.Equal(got, dropped) {
			t.Fatalf("got %#v", got)
		}
	}
}

func promise(day int) steward.Event {
	return steward.EventPaymentPromised{Invoice: "mar", PayBy: steward.TimeDate{Year: 2027, Month: 3, Day: day}}
}

// declineRetries decides daily from one day to the end of May. It delivers each warning at once,
// declines each retry a minute after it's made, and returns every job with its date.
func declineRetries(t *testing.T, billing *Billing, from int) (log []string) {
	for day := from; day <= 92; day++ {
		now := march(day)
		must(t, billing.RunDue(now))
		for jobs := billing.TakeJobs(); len(jobs) > 0; jobs = billing.TakeJobs() {
			now = now.Add(time.Minute)
			for _, job := range jobs {
				log = append(log, now.Format("02 Jan ")+describe(job.Instruction))
				switch it := job.Instruction.(type) {
				case steward.InstructionRetryCharge:
					must(t, billing.Report(phone, now, declined(it.Payment)))
				case steward.InstructionWarn:
					must(t, billing.Report(phone, now, steward.EventNoticeDelivered{Notice: it.Notice}))
				}
			}
		}
	}
	return log
}

func TestAPromiseDropsAQueuedRetry(t *testing.T) {
	billing := retryQueued(t)
	must(t, billing.Report(phone, justAfter, promise(15)))
	expectJobs(t, billing, firstCalledOff)
	want := []string{
		"18 Mar charge R$ 100,00 as mar/retry-2",
		"18 Mar warn: pay R$ 100,00 within 15 days",
		"23 Mar charge R$ 100,00 as mar/retry-3",
		"07 Apr restrict the line",
	}
	if got := declineRetries(t, billing, 9); !slices.Equal(got, want) {
		t.Fatalf("got %q", got)
	}
}

func TestARefusedPromiseLeavesAQueuedRetryAlone(t *testing.T) {
	billing := retryQueued(t)
	if err := billing.Report(phone, justAfter, promise(25)); !errors.Is(err, steward.PromiseRefusalTooFarAhead) {
		t.Fatalf("got %v", err)
	}
	expectJobs(t, billing, retry(1, 100_00))
}

func TestARetryAtTheBankStillCountsAfterAPromise(t *testing.T) {
	billing := retryQueued(t)
	expectJobs(t, billing, retry(1, 100_00))
	must(t, billing.Report(phone, justAfter, promise(15)))
	expectJobs(t, billing, firstCalledOff)
	must(t, billing.RunDue(march(9)))
	must(t, billing.Report(phone, march(9), declined("mar/retry-1")))
	want := []string{
		"18 Mar charge R$ 100,00 as mar/retry-2",
		"18 Mar warn: pay R$ 100,00 within 15 days",
		"07 Apr restrict the line",
	}
	if got := declineRetries(t, billing, 10); !slices.Equal(got, want) {
		t.Fatalf("got %q", got)
	}
}
