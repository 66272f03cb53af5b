package main

import (
	"errors"
	"slices"
	"sync"
	"testing"
	"time"

	"stet/steward"
)

// retryQueued has "mar" declined on 1 March, and its retry for R$ 100 queued at 09:00 on the 8th.
func retryQueued(t *testing.T) *Billing {
	billing := open(t, quietPolicy())
	must(t, billing.Report(phone, march(1), failed("mar", "first", declined)))
	must(t, billing.RunDue(march(8)))
	return billing
}

var (
	firstCalledOff = steward.InstructionCallOffRetry{Invoice: "mar", Payment: "mar/retry-1"}
	partPaid       = steward.EventPaymentConfirmed{Invoice: "mar", Payment: "pix", Amount: 40_00}
	justAfter      = march(8).Add(time.Minute)
)

// expectNextRetry decides daily from one day to another, and expects just that retry, on the last.
func expectNextRetry(t *testing.T, billing *Billing, from, to int, want ...steward.Instruction) {
	t.Helper()
	for day := from; day <= to; day++ {
		expectRetries(t, billing)
		must(t, billing.RunDue(march(day)))
	}
	expectRetries(t, billing, want...)
}

func TestAPartialPaymentReplacesAQueuedRetry(t *testing.T) {
	billing := retryQueued(t)
	must(t, billing.Report(phone, justAfter, partPaid))
	expectRetries(t, billing, firstCalledOff, retry(2, 60_00))

	must(t, billing.Report(phone, march(9), failed("mar", "mar/retry-2", declined)))
	must(t, billing.Report(phone, march(10), steward.EventRetryDropped{Invoice: "mar", Payment: "mar/retry-1"}))
	expectNextRetry(t, billing, 11, 15, retry(3, 60_00))
	must(t, billing.Report(phone, march(16), failed("mar", "mar/retry-3", declined)))
	expectNextRetry(t, billing, 17, 90)
}

func TestAPendingPaymentDropsAQueuedRetry(t *testing.T) {
	billing := retryQueued(t)
	must(t, billing.Report(phone, justAfter, steward.EventPaymentPending{Invoice: "mar", Payment: "pix", Amount: 100_00}))
	expectRetries(t, billing, firstCalledOff)
	expectNextRetry(t, billing, 9, 9)
	must(t, billing.Report(phone, march(10), failed("mar", "pix", declined)))
	expectNextRetry(t, billing, 11, 15, retry(2, 100_00))
}

func TestADisputeReplacesAQueuedRetry(t *testing.T) {
	billing := retryQueued(t)
	must(t, billing.Report(phone, justAfter, steward.EventDisputeOpened{Invoice: "mar", Dispute: "roaming", Amount: 30_00}))
	expectRetries(t, billing, firstCalledOff, retry(2, 70_00))
}

func TestARevocationDropsAQueuedRetry(t *testing.T) {
	billing := retryQueued(t)
	must(t, billing.Report(phone, justAfter, failed("feb", "first", revoked)))
	expectRetries(t, billing, firstCalledOff)
	expectNextRetry(t, billing, 9, 90)
}

func TestARetryAtTheBankIsNotDropped(t *testing.T) {
	billing := retryQueued(t)
	expectRetries(t, billing, retry(1, 100_00))
	must(t, billing.Report(phone, justAfter, partPaid))
	expectRetries(t, billing, firstCalledOff)
	expectNextRetry(t, billing, 9, 16)
	must(t, billing.Report(phone, march(17), failed("mar", "mar/retry-1", declined)))
	expectNextRetry(t, billing, 18, 22, retry(2, 60_00))
}

func TestAPaymentThatRacesTheQueueIsChargedOnce(t *testing.T) {
	sent := []steward.Instruction{retry(1, 100_00), firstCalledOff}
	dropped := []steward.Instruction{firstCalledOff, retry(2, 60_00)}
	for range 200 {
		billing := retryQueued(t)
		var got []steward.Instruction
		var err error
		var group sync.WaitGroup
		group.Add(2)
		go func() { defer group.Done(); got = takeRetries(billing) }()
		go func() { defer group.Done(); err = billing.Report(phone, justAfter, partPaid) }()
		group.Wait()

		must(t, err)
		if got = append(got, takeRetries(billing)...); !slices.Equal(got, sent) && !slices.Equal(got, dropped) {
			t.Fatalf("got %#v", got)
		}
	}
}

func TestAPromiseDropsAQueuedRetry(t *testing.T) {
	billing := retryQueued(t)
	must(t, billing.Report(phone, justAfter, promise(15)))
	expectJobs(t, billing, firstCalledOff)
	expectLog(t, routine{first: 9, last: endOfMay, declinesRetries: true}.run(t, billing),
		"18 Mar charge R$ 100,00 as mar/retry-2",
		"18 Mar warn: pay R$ 100,00 within 15 days",
		"23 Mar charge R$ 100,00 as mar/retry-3",
		"07 Apr restrict the line",
	)
}

func TestAPromiseLeavesAnotherInvoicesQueuedRetryAlone(t *testing.T) {
	billing := open(t, quietPolicy())
	must(t, billing.Report(phone, march(1), failed("feb", "first", declined), failed("mar", "first", declined)))
	must(t, billing.RunDue(march(8)))
	must(t, billing.Report(phone, justAfter, promise(15)))
	expectJobs(t, billing,
		steward.InstructionRetryCharge{Invoice: "feb", Payment: "feb/retry-1", Amount: 100_00},
		firstCalledOff,
	)
}

func TestARefusedPromiseLeavesAQueuedRetryAlone(t *testing.T) {
	billing := retryQueued(t)
	if err := billing.Report(phone, justAfter, promise(25)); !errors.Is(err, steward.PromiseRefusalTooFarAhead) {
		t.Fatalf("got %v", err)
	}
	expectJobs(t, billing, retry(1, 100_00))
}

func TestARetryAtTheBankStillCountsAfterAPromise(t *testing.T) {
	billing := retryQueued(t)
	expectJobs(t, billing, retry(1, 100_00))
	must(t, billing.Report(phone, justAfter, promise(15)))
	expectJobs(t, billing, firstCalledOff)
	must(t, billing.RunDue(march(9)))
	must(t, billing.Report(phone, march(9), failed("mar", "mar/retry-1", declined)))
	expectLog(t, routine{first: 10, last: endOfMay, declinesRetries: true}.run(t, billing),
		"18 Mar charge R$ 100,00 as mar/retry-2",
		"18 Mar warn: pay R$ 100,00 within 15 days",
		"07 Apr restrict the line",
	)
}
