package main

import (
	"sync"
	"testing"

	"stet/steward"
)

var newCard = steward.EventCardAdded{Card: "visa"}

func TestSimultaneousReportsOfANewCardChargeOnce(t *testing.T) {
	billing := open(t, samplePolicy())
	must(t, billing.Report(phone, march(1), failed("mar", "first", invalidMethod)))
	var group sync.WaitGroup
	for range 16 {
		group.Add(1)
		go func() {
			defer group.Done()
			if err := billing.Report(phone, march(10), newCard, failed("mar", "first", invalidMethod)); err != nil {
				t.Error(err)
			}
		}()
	}
	group.Wait()
	expectRetries(t, billing, retry(1, 100_00))
}

func TestANewCardLeavesAQueuedRetryAlone(t *testing.T) {
	billing := retryQueued(t)
	must(t, billing.Report(phone, justAfter, newCard))
	expectRetries(t, billing, retry(1, 100_00))
}

func TestARetryFromBeforeANewCardCanStillBeDropped(t *testing.T) {
	billing := retryQueued(t)
	must(t, billing.Report(phone, justAfter, newCard, partPaid))
	expectRetries(t, billing, firstCalledOff, retry(2, 60_00))
}
