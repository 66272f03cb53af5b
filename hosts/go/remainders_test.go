package main

import (
	"fmt"
	"math/rand"
	"reflect"
	"slices"
	"testing"
	"time"

	"stet/steward"
)

// A ledger is what one customer knows about her agreement, without asking the library. It's for
// R$ 300 on three invoices, in three installments from 10 March.
type ledger struct {
	phone          string
	paid, disputed map[string]int
	pending        []pendingPayment
	disputes       []steward.EventDisputeOpened
	isAgreed       bool
	decided        time.Time
}

type pendingPayment struct {
	steward.EventPaymentPending
	since time.Time
}

var agreedInvoices = []string{"mar", "jan", "feb"}

// isInWait reports whether a payment is still taken on trust. The policy has no holidays.
func (p pendingPayment) isInWait(now time.Time, policy steward.Policy) bool {
	bankingDays := 0
	for day := p.since; day.YearDay() < now.YearDay(); day = day.AddDate(0, 0, 1) {
		if day.Weekday() != time.Saturday && day.Weekday() != time.Sunday {
			bankingDays++
		}
	}
	return bankingDays <= policy.PendingDays
}

// draw returns something for the customer to do, or nil.
func (l *ledger) draw(rng *rand.Rand, id string, now time.Time) steward.Event {
	invoice, amount := agreedInvoices[rng.Intn(3)], 10_00*(1+rng.Intn(6))
	switch draw := rng.Intn(12); {
	case draw == 0:
		l.paid[invoice] += amount
		return steward.EventPaymentConfirmed{Invoice: invoice, Payment: id, Amount: amount}
	case draw <= 2:
		event := steward.EventPaymentPending{Invoice: invoice, Payment: id, Amount: amount}
		l.pending = append(l.pending, pendingPayment{event, now})
		return event
	case draw == 3 && len(l.pending) > 0:
		it := l.pending[0]
		l.pending = l.pending[1:]
		return failed(it.Invoice, it.Payment, notPaid)
	case draw == 4:
		event := steward.EventDisputeOpened{Invoice: invoice, Dispute: id, Amount: 2 * amount}
		l.disputed[invoice] += event.Amount
		l.disputes = append(l.disputes, event)
		return event
	case draw == 5 && len(l.disputes) > 0:
		it := l.disputes[0]
		l.disputes = l.disputes[1:]
		l.disputed[it.Invoice] -= it.Amount
		return steward.EventDisputeClosed{Invoice: it.Invoice, Dispute: it.Dispute}
	}
	return nil
}

// expected returns a queued notice as it should be worded after the latest decision.
func (l *ledger) expected(queued steward.InstructionRequestInstallment, policy steward.Policy) steward.InstructionRequestInstallment {
	covered := map[string]int{}
	for _, it := range l.pending {
		if it.isInWait(l.decided, policy) {
			covered[it.Invoice] += it.Amount
		}
	}
	left := (queued.Date.Month - 2) * 100_00
	for _, invoice := range agreedInvoices {
		covered[invoice] = min(covered[invoice]+l.paid[invoice], 100_00)
		left -= covered[invoice]
	}

	queued.Remainder, queued.Shares = 0, nil
	for _, invoice := range agreedInvoices {
		if share := min(left, 100_00-covered[invoice]-l.disputed[invoice]); share > 0 {
			queued.Shares = append(queued.Shares, steward.Share{Invoice: invoice, Amount: share})
			queued.Remainder += share
			left -= share
		}
	}
	return queued
}

// checkNotices compares the jobs that were handed out with those that had been queued.
func (l *ledger) checkNotices(t *testing.T, seed int64, queued, taken []Job, policy steward.Policy) (changed int) {
	if slices.Contains(queued, Job{l.phone, steward.InstructionBreakAgreement{Agreement: "deal"}}) {
		l.isAgreed = false
	}

	var got, want []steward.InstructionRequestInstallment
	for _, job := range queued {
		if it, ok := job.Instruction.(steward.InstructionRequestInstallment); ok && job.Phone == l.phone && l.isAgreed {
			notice := l.expected(it, policy)
			if notice.Remainder > 0 {
				want = append(want, notice)
			}
			if !reflect.DeepEqual(notice, it) {
				changed++
			}
		}
	}
	for _, job := range taken {
		if job.Phone != l.phone {
			continue
		}
		switch it := job.Instruction.(type) {
		case steward.InstructionRequestInstallment:
			got = append(got, it)
		case steward.InstructionRemind, steward.InstructionWarn, steward.InstructionOffer:
			if l.isAgreed {
				t.Fatalf("seed %d: %#v went out during the agreement", seed, it)
			}
		}
	}
	if !reflect.DeepEqual(got, want) {
		t.Fatalf("seed %d:\n got %+v\nwant %+v", seed, got, want)
	}
	return changed
}

// Two customers make the same agreement, and then pay and dispute at all hours. The queue is seldom
// emptied, and may hold the notices of several installments.
func TestEveryNoticeOnAnAgreementIsRightWhenItLeavesTheQueue(t *testing.T) {
	changed := 0
	for seed := range int64(200) {
		rng, now := rand.New(rand.NewSource(seed)), march(5)
		policy := samplePolicy()
		policy.Calendar.Holidays = nil
		policy.WeeklyContactCap, policy.WarnAfterDays, policy.ReminderGapDays = 7, rng.Intn(5), 1+rng.Intn(40)
		billing := NewBilling(policy)
		var ledgers []*ledger
		for _, who := range []string{phone, "other"} {
			must(t, billing.Open(who, steward.ZoneBrasilia, customers["Ana"]))
			must(t, billing.Report(who, march(1), failed("jan", "first", notPaid), failed("feb", "first", notPaid), failed("mar", "first", notPaid)))
			must(t, billing.Report(who, march(4)))
			must(t, billing.Report(who, now, agreement(3, agreedInvoices...)))
			ledgers = append(ledgers, &ledger{
				phone: who, paid: map[string]int{}, disputed: map[string]int{}, isAgreed: true, decided: now,
			})
		}

		queued := slices.Clone(billing.outbox.jobs) // Each job as it was first worded.
		for step := range 80 {
			now = now.Add(time.Duration(rng.Intn(24)) * time.Hour)
			l := ledgers[rng.Intn(2)]
			var events []steward.Event
			if event := l.draw(rng, fmt.Sprint("own-", step), now); event != nil {
				events = append(events, event)
			}
			must(t, billing.Report(l.phone, now, events...))
			l.decided = now
			queued = append(queued, billing.outbox.jobs[len(queued):]...)

			if rng.Intn(12) == 0 {
				taken := billing.TakeJobs()
				for _, each := range ledgers {
					changed += each.checkNotices(t, seed, queued, taken, policy)
				}
				queued = nil
			}
		}
	}
	if changed < 100 {
		t.Errorf("only %d notices went out of date in the queue", changed)
	}
}
