package main

import (
	"testing"

	"stet/steward"
)

// A timeline has the events to report on dates such as "03-25".
type timeline map[string]steward.Event

func TestClearingPaymentsProtectTheLine(t *testing.T) {
	paidLate := steward.EventPaymentPending{Invoice: "mar", Payment: "boleto", Amount: 100_00}
	for name, test := range map[string]struct {
		events timeline
		want   []string
	}{
		"a late boleto, with repeated reports": {
			timeline{"03-25": paidLate, "03-29": failed("mar", "boleto", notPaid), "03-30": paidLate},
			[]string{"08 Mar warn: pay R$ 100,00 within 15 days", "01 Apr restrict the line"},
		},
		"a late boleto that's declined": {
			timeline{"03-30": paidLate, "03-31": failed("mar", "boleto", declined), "04-01": paidLate},
			[]string{
				"08 Mar warn: pay R$ 100,00 within 15 days",
				"29 Mar restrict the line",
				"30 Mar restore the line",
				"31 Mar restrict the line",
				"05 Apr charge R$ 100,00 as mar/retry-1",
			},
		},
		"a dispute that's lost while the rest is clearing": {
			timeline{
				"03-01": steward.EventDisputeOpened{Invoice: "mar", Dispute: "roaming", Amount: 30_00},
				"03-30": steward.EventPaymentPending{Invoice: "mar", Payment: "pix", Amount: 70_00},
				"03-31": steward.EventDisputeClosed{Invoice: "mar", Dispute: "roaming"},
				"04-02": steward.EventPaymentConfirmed{Invoice: "mar", Payment: "pix", Amount: 70_00},
			},
			[]string{
				"08 Mar warn: pay R$ 70,00 within 15 days",
				"29 Mar restrict the line",
				"30 Mar restore the line",
				"02 Apr warn: pay R$ 30,00 within 15 days",
				"23 Apr restrict the line",
			},
		},
	} {
		t.Run(name, func(t *testing.T) {
			billing := open(t, quietPolicy())
			must(t, billing.Report(phone, march(1), failed("mar", "boleto", notPaid)))
			report := func(day int) {
				if event, ok := test.events[march(day).Format("01-02")]; ok {
					must(t, billing.Report(phone, march(day), event))
				}
			}
			expectLog(t, routine{first: 1, last: endOfApril, report: report}.run(t, billing), test.want...)
		})
	}
}

func TestAWarningAsksOnlyForWhatIsNotOnItsWay(t *testing.T) {
	for pendingOn, want := range map[int]string{
		4: "warn: pay R$ 40,00 within 15 days, or R$ 100,00 if the R$ 60,00 on its way doesn't arrive",
		2: "warn: pay R$ 100,00 within 15 days",
	} {
		billing := open(t, quietPolicy())
		must(t, billing.Report(phone, march(1), failed("mar", "first", notPaid)))
		must(t, billing.Report(phone, march(pendingOn), steward.EventPaymentPending{Invoice: "mar", Payment: "pix", Amount: 60_00}))
		must(t, billing.RunDue(march(8)))
		if jobs := billing.TakeJobs(); len(jobs) != 1 || describe(jobs[0].Instruction) != want {
			t.Errorf("pending on %d March: got %#v\nwant %s", pendingOn, jobs, want)
		}
	}
}
