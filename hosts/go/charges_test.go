package main

import (
	"fmt"
	"math/rand"
	"slices"
	"testing"
	"time"

	"stet/steward"
)

// A debt is what one customer knows about one invoice, without asking the library.
type debt struct {
	phone, invoice string
	undisputed     int
	pending        []string // The customer's own payments, of R$ 20 each.
	disputes       []string // Over R$ 30 each.
	atBank         []string // The retries that were carried out, and have no outcome yet.
	charges        int
	revoked        bool
	promises       []time.Time // The midnight at which each promised date ends.
}

func pop(ids *[]string) string {
	id := (*ids)[0]
	*ids = (*ids)[1:]
	return id
}

// start draws something new for the customer to do.
func (d *debt) start(rng *rand.Rand, id string, now time.Time) steward.Event {
	if len(d.promises) < samplePolicy().MaxPromises && rng.Intn(6) == 0 {
		year, month, day := now.AddDate(0, 0, rng.Intn(8)).Date()
		d.promises = append(d.promises, time.Date(year, month, day+1, 0, 0, 0, 0, brasilia))
		return steward.EventPaymentPromised{Invoice: d.invoice, PayBy: steward.TimeDate{Year: year, Month: int(month), Day: day}}
	}

	switch draw := rng.Intn(30); {
	case draw < 15:
		d.pending = append(d.pending, id)
		return steward.EventPaymentPending{Invoice: d.invoice, Payment: id, Amount: 20_00}
	case draw < 22:
		d.undisputed -= 20_00
		return steward.EventPaymentConfirmed{Invoice: d.invoice, Payment: id, Amount: 20_00}
	case draw < 29:
		d.undisputed -= 30_00
		d.disputes = append(d.disputes, id)
		return steward.EventDisputeOpened{Invoice: d.invoice, Dispute: id, Amount: 30_00}
	}
	return failed(d.invoice, id, revoked)
}

// finish ends one thing that's under way. It returns nil if there's none.
func (d *debt) finish(rng *rand.Rand) steward.Event {
	switch {
	case len(d.pending) > 0 && rng.Intn(3) == 0:
		d.undisputed -= 20_00
		return steward.EventPaymentConfirmed{Invoice: d.invoice, Payment: pop(&d.pending), Amount: 20_00}
	case len(d.pending) > 0:
		reasons := []steward.FailureReason{notPaid, technical}
		return failed(d.invoice, pop(&d.pending), reasons[rng.Intn(2)])
	case len(d.atBank) > 0:
		return failed(d.invoice, pop(&d.atBank), technical)
	case len(d.disputes) > 0:
		d.undisputed += 30_00
		return steward.EventDisputeClosed{Invoice: d.invoice, Dispute: pop(&d.disputes)}
	}
	return nil
}

// Two customers have the same two invoices. For a while they do all sorts of things, at all hours,
// and the queue is seldom emptied. Then they stop, and everything runs its course.
func TestEveryChargeIsRightWhenItLeavesTheQueue(t *testing.T) {
	policy := samplePolicy()
	for seed := range int64(100) {
		rng, billing, now := rand.New(rand.NewSource(seed)), NewBilling(policy), march(1)
		var debts []*debt
		for _, who := range []string{phone, "other"} {
			must(t, billing.Open(who, steward.ZoneBrasilia, steward.Customer{}))
			for _, invoice := range []string{"feb", "mar"} {
				d := &debt{phone: who, invoice: invoice, undisputed: 100_00}
				must(t, billing.Report(who, now, failed(d.invoice, "first", technical)))
				debts = append(debts, d)
			}
		}

		for step := range 140 {
			isBusy := step < 60
			now = now.Add(time.Duration(rng.Intn(16)) * time.Hour)
			must(t, billing.RunDue(now))

			d := debts[step%len(debts)]
			var event steward.Event
			if isBusy && rng.Intn(3) == 0 {
				event = d.start(rng, fmt.Sprint("own-", step), now)
			} else {
				event = d.finish(rng)
			}
			if it, ok := event.(steward.EventChargeFailed); ok && it.Reason == revoked {
				for _, each := range debts {
					each.revoked = each.revoked || each.phone == d.phone
				}
			}
			if event != nil {
				must(t, billing.Report(d.phone, now, event))
			}
			if !isBusy || rng.Intn(6) == 0 {
				charge(t, seed, billing.TakeJobs(), debts, now)
			}
		}

		// Just the charges that were carried out count toward the limit.
		for _, d := range debts {
			if d.charges > policy.MaxRetries || d.charges < policy.MaxRetries && d.undisputed > 0 && !d.revoked {
				t.Fatalf("seed %d: wrong number of charges for %+v", seed, *d)
			}
		}
	}
}

func charge(t *testing.T, seed int64, jobs []Job, debts []*debt, now time.Time) {
	for _, job := range jobs {
		retry, ok := job.Instruction.(steward.InstructionRetryCharge)
		for _, d := range debts {
			if !ok || d.phone != job.Phone || d.invoice != retry.Invoice {
				continue
			}
			if d.revoked || slices.ContainsFunc(d.promises, now.Before) || len(d.pending)+len(d.atBank) > 0 || retry.Amount > d.undisputed {
				t.Fatalf("seed %d: charged %d for %+v", seed, retry.Amount, *d)
			}
			d.atBank = append(d.atBank, retry.Payment)
			d.charges++
		}
	}
}
