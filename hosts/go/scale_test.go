package main

import (
	"fmt"
	"testing"
	"time"

	"stet/steward"
)

// lapseMonthly misses an invoice every 30 days, and delivers every warning. If the customer pays,
// it's on the last of those days. It returns how many times the line was restricted.
func lapseMonthly(t testing.TB, billing *Billing, months int, pays bool) (restrictions int) {
	report := func(day int) {
		now, invoice := march(day), fmt.Sprint("invoice-", (day-1)/30)
		if day%30 == 1 {
			must(t, billing.Report(phone, now, failed(invoice, "first", notPaid)))
		}
		if pays && day%30 == 0 {
			must(t, billing.RunDue(now))
			must(t, billing.Report(phone, now, payment(invoice, 100_00)))
		}
	}
	done := routine{first: 1, last: months * 30, report: report}.run(t, billing)
	for _, job := range done {
		if _, ok := job.instruction.(steward.InstructionRestrict); ok {
			restrictions++
		}
	}
	return restrictions
}

func TestTenYearsOfMissedPayments(t *testing.T) {
	policy := samplePolicy()
	policy.GraceDays = 10
	for pays, want := range map[bool]int{true: 120, false: 1} {
		billing := open(t, policy)
		if got := lapseMonthly(t, billing, 120, pays); got != want {
			t.Errorf("pays %v: restricted %d times, want %d", pays, got, want)
		}
		t.Logf("pays %v: the account takes %d bytes", pays, len(billing.lines[phone].savedAccount))
	}
}

// The last shape has as many installments as the calendar has months left.
func TestHugeAgreements(t *testing.T) {
	policy := samplePolicy()
	policy.MaxInstallments, policy.MinInstallment, policy.ToleratedAmount = 1_000_000, 0, 0
	for _, shape := range []struct{ agreements, invoices, installments int }{
		{1, 10_000, 6}, {2_000, 1, 2}, {1, 1_000, 95_674},
	} {
		var events []steward.Event
		for deal := range shape.agreements {
			var invoices []string
			for at := range shape.invoices {
				invoices = append(invoices, fmt.Sprint(deal, "-", at))
				events = append(events, failed(invoices[at], "first", notPaid))
			}
			event := agreement(shape.installments, invoices...).(steward.EventAgreementMade)
			event.Agreement = fmt.Sprint(deal)
			events = append(events, event)
		}

		billing := open(t, policy)
		start := time.Now()
		must(t, billing.Report(phone, march(6), events...))
		must(t, billing.Report(phone, march(6))) // This brings the queued notice up to date.
		reported := time.Now()
		if jobs := billing.TakeJobs(); len(jobs) != 1 {
			t.Fatalf("%+v: %d notices", shape, len(jobs))
		}
		must(t, billing.RunDue(march(15)))
		t.Logf("%+v: reported in %v, broken in %v", shape, reported.Sub(start), time.Since(reported))
		if jobs := billing.TakeJobs(); len(jobs) != shape.agreements+1 {
			t.Errorf("%+v: %d jobs, want each break and one warning", shape, len(jobs))
		}
	}
}

func TestANewCardForManyInvoices(t *testing.T) {
	const invoices = 10_000
	var events []steward.Event
	for at := range invoices {
		events = append(events, failed(fmt.Sprint("invoice-", at), "first", declined))
	}
	billing := open(t, samplePolicy())
	must(t, billing.Report(phone, march(1), append(events, failed("mar", "card", invalidMethod))...))

	start := time.Now()
	must(t, billing.Report(phone, march(10), newCard))
	t.Logf("took %v", time.Since(start))
	if got := len(takeRetries(billing)); got != invoices+1 {
		t.Errorf("%d retries, want %d", got, invoices+1)
	}
}

func BenchmarkLoadDecideSave(b *testing.B) {
	for _, months := range []int{1, 120} {
		b.Run(fmt.Sprint(months, " unpaid"), func(b *testing.B) {
			billing := open(b, samplePolicy())
			lapseMonthly(b, billing, months, false)
			for b.Loop() {
				must(b, billing.Report(phone, march(1+months*30)))
			}
		})
	}
}
