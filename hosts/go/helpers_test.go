package main

import (
	"fmt"
	"reflect"
	"slices"
	"testing"
	"time"

	"stet/steward"
)

const phone = "11 90000-0000"

const (
	insufficientFunds = steward.FailureReasonInsufficientFunds
	technical         = steward.FailureReasonTechnical
	declined          = steward.FailureReasonDeclined
	invalidMethod     = steward.FailureReasonInvalidMethod
	revoked           = steward.FailureReasonAuthorizationRevoked
	notPaid           = steward.FailureReasonNotPaid
)

// failed is the failure of a payment, on an invoice for R$ 100.
func failed(invoice, payment string, reason steward.FailureReason) steward.EventChargeFailed {
	return steward.EventChargeFailed{Invoice: invoice, Payment: payment, InvoiceTotal: 100_00, Reason: reason}
}

func payment(invoice string, amount int) steward.Event {
	return steward.EventPaymentConfirmed{Invoice: invoice, Payment: "pix", Amount: amount}
}

func promise(day int) steward.Event {
	return steward.EventPaymentPromised{Invoice: "mar", PayBy: steward.TimeDate{Year: 2027, Month: 3, Day: day}}
}

func dispute(invoice string, amount int) steward.Event {
	return steward.EventDisputeOpened{Invoice: invoice, Dispute: "fee", Amount: amount}
}

func retry(number, amount int) steward.Instruction {
	return steward.InstructionRetryCharge{Invoice: "mar", Payment: fmt.Sprint("mar/retry-", number), Amount: amount}
}

func must(t testing.TB, err error) {
	t.Helper()
	if err != nil {
		t.Fatal(err)
	}
}

// quietPolicy is the sample policy with no reminders and no plans.
func quietPolicy() steward.Policy {
	policy := samplePolicy()
	policy.MaxReminders, policy.Plans = 0, nil
	return policy
}

func open(t testing.TB, policy steward.Policy) *Billing {
	t.Helper()
	billing := NewBilling(policy)
	must(t, billing.Open(phone, steward.ZoneBrasilia, steward.Customer{}))
	return billing
}

func expectJobs(t *testing.T, billing *Billing, want ...steward.Instruction) {
	t.Helper()
	var got []steward.Instruction
	for _, job := range billing.TakeJobs() {
		got = append(got, job.Instruction)
	}
	if !reflect.DeepEqual(got, want) {
		t.Fatalf("got %#v\nwant %#v", got, want)
	}
}

// expectRetries empties the outbox, and compares the retries and call-offs that were in it.
func expectRetries(t *testing.T, billing *Billing, want ...steward.Instruction) {
	t.Helper()
	if got := takeRetries(billing); !slices.Equal(got, want) {
		t.Fatalf("got %#v\nwant %#v", got, want)
	}
}

func takeRetries(billing *Billing) (got []steward.Instruction) {
	for _, job := range billing.TakeJobs() {
		switch job.Instruction.(type) {
		case steward.InstructionRetryCharge, steward.InstructionCallOffRetry:
			got = append(got, job.Instruction)
		}
	}
	return got
}

const endOfApril, endOfMay = 61, 92

// A routine is what happens on each day from first to last, which are counted as march counts them.
type routine struct {
	first, last int
	// Makes the day's reports, if there are any, before its decision.
	report          func(day int)
	declinesRetries bool
}

type doneJob struct {
	day         time.Time
	instruction steward.Instruction
}

// run decides at 09:00 each day, and empties the outbox. A minute later it delivers each warning, and
// declines each retry if the routine says so. It returns every job.
func (r routine) run(t testing.TB, billing *Billing) (done []doneJob) {
	for day := r.first; day <= r.last; day++ {
		if r.report != nil {
			r.report(day)
		}
		now := march(day)
		must(t, billing.RunDue(now))
		for jobs := billing.TakeJobs(); len(jobs) > 0; jobs = billing.TakeJobs() {
			now = now.Add(time.Minute)
			for _, job := range jobs {
				done = append(done, doneJob{now, job.Instruction})
				switch it := job.Instruction.(type) {
				case steward.InstructionWarn:
					must(t, billing.Report(phone, now, steward.EventNoticeDelivered{Notice: it.Notice}))
				case steward.InstructionRetryCharge:
					if r.declinesRetries {
						must(t, billing.Report(phone, now, failed(it.Invoice, it.Payment, declined)))
					}
				}
			}
		}
	}
	return done
}

// expectLog compares jobs with lines such as "07 Apr restrict the line".
func expectLog(t *testing.T, done []doneJob, want ...string) {
	t.Helper()
	var got []string
	for _, job := range done {
		got = append(got, job.day.Format("02 Jan ")+describe(job.instruction))
	}
	if !slices.Equal(got, want) {
		t.Fatalf("got %q\nwant %q", got, want)
	}
}
