package main

import (
	"errors"
	"testing"

	"stet/steward"
)

var (
	cancel     = steward.EventCancellationRequested{}
	farPromise = steward.EventPaymentPromised{Invoice: "mar", PayBy: steward.TimeDate{Year: 2027, Month: 4, Day: 30}}
)

func TestARefusedPromiseDoesNotLoseACancellation(t *testing.T) {
	policy := samplePolicy()
	policy.MaxReminders, policy.Plans = 0, nil
	for _, events := range [][]steward.Event{{cancel, farPromise}, {farPromise, cancel}} {
		billing := open(t, policy)
		must(t, billing.Report(phone, march(1), missed))
		if err := billing.Report(phone, march(2), events...); !errors.Is(err, steward.PromiseRefusalTooFarAhead) {
			t.Errorf("got %v", err)
		}
		expectJobs(t, billing, steward.InstructionCancel{})
	}
}
