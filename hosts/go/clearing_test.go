package main

import (
	"fmt"
	"strings"
	"testing"

	"stet/steward"
)

// A timeline has the events to report on dates such as "03-25".
type timeline map[string]steward.Event

// follow misses a boleto on 1 March, decides daily until the end of April, and delivers every
// warning. It returns the instructions with their dates.
func follow(t *testing.T, events timeline) string {
	policy := samplePolicy()
	policy.MaxReminders, policy.Plans = 0, nil
	billing := open(t, policy)
	must(t, billing.Report(phone, march(1), boletoFailed(steward.FailureReasonNotPaid)))

	var log []string
	for day := 1; day <= 61; day++ {
		now := march(day)
		date := now.Format("01-02")
		if event, ok := events[date]; ok {
			must(t, billing.Report(phone, now, event))
		}
		must(t, billing.RunDue(now))

		for _, job := range billing.TakeJobs() {
			_, name, _ := strings.Cut(fmt.Sprintf("%T", job.Instruction), "Instruction")
			log = append(log, date+" "+name)
			if warning, ok := job.Instruction.(steward.InstructionWarn); ok {
				must(t, billing.Report(phone, now, steward.EventNoticeDelivered{Notice: warning.Notice}))
			}
		}
	}
	return strings.Join(log, ", ")
}

func boletoFailed(reason steward.FailureReason) steward.Event {
	return steward.EventChargeFailed{Invoice: "mar", Payment: "boleto", InvoiceTotal: 100_00, Reason: reason}
}

func TestClearingPaymentsProtectTheLine(t *testing.T) {
	paidLate := steward.EventPaymentPending{Invoice: "mar", Payment: "boleto", Amount: 100_00}
	for name, test := range map[string]struct {
		events timeline
		want   string
	}{
		"a late boleto, with repeated reports": {
			timeline{"03-25": paidLate, "03-29": boletoFailed(steward.FailureReasonNotPaid), "03-30": paidLate},
			"03-08 Warn, 04-01 Restrict",
		},
		"a late boleto that's declined": {
			timeline{"03-30": paidLate, "03-31": boletoFailed(steward.FailureReasonDeclined), "04-01": paidLate},
			"03-08 Warn, 03-29 Restrict, 03-30 Restore, 03-31 Restrict, 04-05 RetryCharge",
		},
		"a dispute that's lost while the rest is clearing": {
			timeline{
				"03-01": steward.EventDisputeOpened{Invoice: "mar", Dispute: "roaming", Amount: 30_00},
				"03-30": steward.EventPaymentPending{Invoice: "mar", Payment: "pix", Amount: 70_00},
				"03-31": steward.EventDisputeClosed{Invoice: "mar", Dispute: "roaming"},
				"04-02": steward.EventPaymentConfirmed{Invoice: "mar", Payment: "pix", Amount: 70_00},
			},
			"03-08 Warn, 03-29 Restrict, 03-30 Restore, 04-02 Warn, 04-23 Restrict",
		},
	} {
		if got := follow(t, test.events); got != test.want {
			t.Errorf("%s:\n got %s\nwant %s", name, got, test.want)
		}
	}
}

func TestAWarningAsksOnlyForWhatIsNotOnItsWay(t *testing.T) {
	for pendingOn, want := range map[int]string{
		4: "warn: pay R$ 40,00 within 15 days, or R$ 100,00 if the R$ 60,00 on its way doesn't arrive",
		2: "warn: pay R$ 100,00 within 15 days",
	} {
		policy := samplePolicy()
		policy.MaxReminders, policy.Plans = 0, nil
		billing := open(t, policy)
		must(t, billing.Report(phone, march(1), missed))
		must(t, billing.Report(phone, march(pendingOn), steward.EventPaymentPending{Invoice: "mar", Payment: "pix", Amount: 60_00}))
		must(t, billing.RunDue(march(8)))
		if jobs := billing.TakeJobs(); len(jobs) != 1 || describe(jobs[0].Instruction) != want {
			t.Errorf("pending on %d March: got %#v\nwant %s", pendingOn, jobs, want)
		}
	}
}
