package main

import (
	"fmt"
	"math/rand"
	"reflect"
	"testing"

	"stet/steward"
)

func pointerTo(event steward.Event) steward.Event {
	pointer := reflect.New(reflect.TypeOf(event))
	pointer.Elem().Set(reflect.ValueOf(event))
	return pointer.Interface().(steward.Event)
}

// One service gets each event by value, and its twin gets a pointer to it, while their jobs pile up.
func TestAnEventHasTheSameEffectHoweverItIsPassed(t *testing.T) {
	events := []steward.Event{
		failed("mar", "card", declined),
		firstPending,
		partPaid,
		payment("feb", 100_00),
		steward.EventRetryDropped{Invoice: "mar", Payment: "mar/retry-1"},
		newCard,
		promise(12),
		agreement(2, "mar", "feb"),
		dispute("mar", 30_00),
		steward.EventDisputeClosed{Invoice: "mar", Dispute: "fee"},
		steward.EventNoticeDelivered{Notice: 2},
		cancel,
	}

	accepted := map[reflect.Type]bool{}
	for seed := range int64(100) {
		rng := rand.New(rand.NewSource(seed))
		billing, twin := open(t, samplePolicy()), open(t, samplePolicy())
		for _, each := range []*Billing{billing, twin} {
			must(t, each.Report(phone, march(1), failed("mar", "first", notPaid), failed("feb", "first", notPaid)))
		}
		for day := 2; day <= 20; day++ {
			event := events[rng.Intn(len(events))]
			want := billing.Report(phone, march(day), event)
			got := twin.Report(phone, march(day), pointerTo(event))
			if want == nil {
				accepted[reflect.TypeOf(event)] = true
			}
			if fmt.Sprint(got) != fmt.Sprint(want) || !reflect.DeepEqual(twin, billing) {
				t.Fatalf("seed %d: a pointer to %T had another effect", seed, event)
			}
			if rng.Intn(8) == 0 && !reflect.DeepEqual(twin.TakeJobs(), billing.TakeJobs()) {
				t.Fatalf("seed %d: other jobs were handed out", seed)
			}
		}
	}

	for _, kind := range steward.EventCases() {
		if !accepted[reflect.TypeOf(kind)] {
			t.Errorf("no %T was tried", kind)
		}
	}
}
