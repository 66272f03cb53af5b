package main

import (
	"errors"
	"math/rand"
	"reflect"
	"slices"
	"testing"

	"stet/steward"
)

var (
	cancel     = steward.EventCancellationRequested{}
	farPromise = steward.EventPaymentPromised{Invoice: "mar", PayBy: steward.TimeDate{Year: 2027, Month: 4, Day: 30}}
)

func TestARefusedPromiseDoesNotLoseACancellation(t *testing.T) {
	for _, events := range [][]steward.Event{{cancel, farPromise}, {farPromise, cancel}} {
		billing := open(t, quietPolicy())
		must(t, billing.Report(phone, march(1), failed("mar", "first", notPaid)))
		if err := billing.Report(phone, march(2), events...); !errors.Is(err, steward.PromiseRefusalTooFarAhead) {
			t.Errorf("got %v", err)
		}
		expectJobs(t, billing, steward.InstructionCancel{})
	}
}

// One service gets each day's events with refused ones mixed in, and its twin gets just the rest.
func TestARefusedEventDropsOnlyItself(t *testing.T) {
	accepted := []steward.Event{
		cancel,
		partPaid,
		failed("mar", "card", declined),
		steward.EventPaymentPending{Invoice: "mar", Payment: "boleto", Amount: 30_00},
		steward.EventDisputeOpened{Invoice: "mar", Dispute: "roaming", Amount: 20_00},
	}
	refused := []struct {
		event steward.Event
		err   error
	}{
		{farPromise, steward.PromiseRefusalTooFarAhead},
		{steward.EventNoticeDelivered{Notice: 99}, steward.UnknownNotice{Notice: 99}},
		{steward.EventRetryDropped{Invoice: "mar", Payment: "none"}, steward.UnknownRetry{Payment: "none"}},
		{failure(declined), steward.ConflictingAmount{Recorded: 100_00, Reported: 89_90}},
		{steward.EventDisputeOpened{Invoice: "mar", Dispute: "no amount"}, steward.ErrInvalidArgument},
		{steward.EventPaymentPromised{Invoice: "mar"}, steward.ErrInvalidArgument},
		{nil, steward.ErrInvalidArgument},
	}

	for seed := range int64(100) {
		rng := rand.New(rand.NewSource(seed))
		billing, twin := open(t, samplePolicy()), open(t, samplePolicy())
		for _, each := range []*Billing{billing, twin} {
			must(t, each.Report(phone, march(1), failed("mar", "first", notPaid)))
		}
		for day := 2; day <= 12; day++ {
			var all, kept []steward.Event
			var want []error
			for range rng.Intn(5) {
				if bad := refused[rng.Intn(len(refused))]; rng.Intn(2) == 0 {
					all, want = append(all, bad.event), append(want, bad.err)
				} else {
					event := accepted[rng.Intn(len(accepted))]
					all, kept = append(all, event), append(kept, event)
				}
			}

			err := billing.Report(phone, march(day), all...)
			must(t, twin.Report(phone, march(day), kept...))
			if !reflect.DeepEqual(billing, twin) || !slices.Equal(billing.TakeJobs(), twin.TakeJobs()) {
				t.Fatalf("seed %d: the refusals in %#v changed more", seed, all)
			}
			isMissing := func(refusal error) bool { return !errors.Is(err, refusal) }
			if (err == nil) != (want == nil) || slices.ContainsFunc(want, isMissing) {
				t.Fatalf("seed %d: got %v\nwant %v", seed, err, want)
			}
		}
	}
}
