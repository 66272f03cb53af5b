package main

import (
	"fmt"
	"math/rand"
	"regexp"
	"slices"
	"testing"
	"time"

	"stet/steward"
)

func TestPaymentDropsAQueuedCharge(t *testing.T) {
	billing := open(t, samplePolicy())
	must(t, billing.Report(phone, march(1), failure(technical)))
	must(t, billing.RunDue(march(2)))

	paid := steward.EventPaymentConfirmed{Invoice: "mar", Payment: "pix", Amount: 89_90}
	must(t, billing.Report(phone, march(2).Add(time.Minute), paid))
	expectJobs(t, billing, steward.InstructionStopCollection{Invoice: "mar"})
}

func TestCancellationDropsAQueuedOffer(t *testing.T) {
	billing := NewBilling(samplePolicy())
	must(t, billing.Open(phone, steward.ZoneBrasilia, customers["Ana"]))
	must(t, billing.Report(phone, march(1), failed("mar", "first", notPaid)))
	must(t, billing.RunDue(march(4)))

	must(t, billing.Report(phone, march(4).Add(time.Minute), steward.EventCancellationRequested{}))
	expectJobs(t, billing,
		steward.InstructionRemind{Notice: 1, Invoice: "mar", Amount: 100_00},
		steward.InstructionCancel{},
	)
}

// jobsAfter has two customers miss the same two invoices, and lets their jobs pile up for days. It
// then reports the events for one of them, and returns what's queued for each.
func jobsAfter(t *testing.T, seed int64, events ...steward.Event) (mine, others []steward.Instruction) {
	rng := rand.New(rand.NewSource(seed))
	policy := samplePolicy()
	policy.WeeklyContactCap, policy.GraceDays = 7, 1+rng.Intn(10)
	billing := NewBilling(policy)
	reasons := []steward.FailureReason{notPaid, insufficientFunds}
	reason, last := reasons[rng.Intn(2)], 1+rng.Intn(30)
	for _, who := range []string{phone, "other"} {
		must(t, billing.Open(who, steward.ZoneBrasilia, customers["Ana"]))
		for _, invoice := range []string{"feb", "mar"} {
			must(t, billing.Report(who, march(1), failed(invoice, "first", reason)))
		}
	}

	// Warnings are reported as delivered, so that some backlogs have a restriction too.
	for day := 1; day <= last; day++ {
		must(t, billing.RunDue(march(day)))
		for _, job := range slices.Clone(billing.outbox.jobs) {
			if warning, ok := job.Instruction.(steward.InstructionWarn); ok {
				must(t, billing.Report(job.Phone, march(day), steward.EventNoticeDelivered{Notice: warning.Notice}))
			}
		}
	}

	must(t, billing.Report(phone, march(last), events...))
	for _, job := range billing.TakeJobs() {
		if job.Phone == phone {
			mine = append(mine, job.Instruction)
		} else {
			others = append(others, job.Instruction)
		}
	}
	return mine, others
}

func TestABacklogKeepsJustTheJobsThatStillApply(t *testing.T) {
	for _, test := range []struct {
		name   string
		events []steward.Event
		stale  *regexp.Regexp
	}{
		{"pays one", []steward.Event{payment("mar", 100_00)}, regexp.MustCompile(`(RetryCharge|Remind|Warn|Offer)\{.*"mar"`)},
		{"pays both", []steward.Event{payment("feb", 100_00), payment("mar", 100_00)}, regexp.MustCompile(`RetryCharge|Remind|Warn|Offer|Restrict`)},
		{"cancels", []steward.Event{steward.EventCancellationRequested{}}, regexp.MustCompile(`Warn|Offer`)},
	} {
		isStale := func(it steward.Instruction) bool { return test.stale.MatchString(fmt.Sprintf("%#v", it)) }
		for seed := range int64(100) {
			backlog, _ := jobsAfter(t, seed)
			mine, others := jobsAfter(t, seed, test.events...)
			if at := slices.IndexFunc(mine, isStale); at >= 0 {
				t.Errorf("%s, seed %d: %#v is still queued", test.name, seed, mine[at])
				break
			}
			if !slices.Equal(others, backlog) {
				t.Fatalf("%s, seed %d: another customer's jobs changed to %#v", test.name, seed, others)
			}
			kept := slices.DeleteFunc(backlog, isStale)
			if len(mine) < len(kept) || !slices.Equal(mine[:len(kept)], kept) {
				t.Fatalf("%s, seed %d:\n got %#v\nwant %#v first", test.name, seed, mine, kept)
			}
		}
	}
}
