// This demo follows five customers whose payments fail on 1 March 2027.
package main

import (
	"fmt"
	"log"
	"strings"
	"time"

	"stet/steward"
)

var brasilia = time.FixedZone("BRT", -3*60*60)

// march returns nine in the morning in Brasília, on a day counted from the start of March 2027.
func march(day int) time.Time {
	return time.Date(2027, time.March, day, 9, 0, 0, 0, brasilia)
}

var customers = map[string]steward.Customer{
	"Ana": {MonthlyPrice: 89_90, MonthlyMegabytes: 4_000, Paydays: []steward.TimeDate{
		{Year: 2027, Month: 1, Day: 8}, {Year: 2027, Month: 2, Day: 5},
	}},
	"Bruno": {MonthlyPrice: 89_90, MonthlyMegabytes: 30_000},
	"Carla": {MonthlyPrice: 89_90, MonthlyMegabytes: 12_000},
	"Davi":  {MonthlyPrice: 89_90, MonthlyMegabytes: 30_000},
	"Elisa": {MonthlyPrice: 89_90, MonthlyMegabytes: 30_000},
}

func failure(reason steward.FailureReason) steward.Event {
	return steward.EventChargeFailed{Invoice: "mar", Payment: "first", InvoiceTotal: 89_90, Reason: reason}
}

var story = []struct {
	day       int
	who, what string
	event     steward.Event
}{
	{1, "Ana", "is short of funds", failure(steward.FailureReasonInsufficientFunds)},
	{1, "Bruno", "has an expired card", failure(steward.FailureReasonInvalidMethod)},
	{1, "Carla", "hasn't paid her boleto", failure(steward.FailureReasonNotPaid)},
	{1, "Davi", "hasn't paid February's boleto", steward.EventChargeFailed{Invoice: "feb", Payment: "first", InvoiceTotal: 89_90, Reason: steward.FailureReasonNotPaid}},
	{1, "Davi", "hasn't paid March's either", failure(steward.FailureReasonNotPaid)},
	{1, "Elisa", "has an expired card", failure(steward.FailureReasonInvalidMethod)},
	{2, "Bruno", "disputes R$ 30,00", steward.EventDisputeOpened{Invoice: "mar", Dispute: "roaming", Amount: 30_00}},
	{2, "Davi", "agrees to pay both in three installments", steward.EventAgreementMade{Agreement: "deal", Terms: steward.Terms{
		Invoices: []string{"feb", "mar"}, Total: 179_80, Installments: 3, FirstDate: steward.TimeDate{Year: 2027, Month: 3, Day: 11},
	}}},
	{5, "Carla", "asks to cancel", steward.EventCancellationRequested{}},
	{6, "Ana", "has paid by the retry", steward.EventPaymentConfirmed{Invoice: "mar", Payment: "mar/retry-1", Amount: 89_90}},
	{6, "Carla", "promises to pay by 12 March", steward.EventPaymentPromised{Invoice: "mar", PayBy: steward.TimeDate{Year: 2027, Month: 3, Day: 12}}},
	{9, "Bruno", "gets the warning", steward.EventNoticeDelivered{Notice: 3}},
	{10, "Elisa", "gives a new card", steward.EventCardAdded{Card: "visa"}},
	{11, "Elisa", "has paid by the retry", steward.EventPaymentConfirmed{Invoice: "mar", Payment: "mar/retry-1", Amount: 89_90}},
	{11, "Davi", "pays the first installment", steward.EventPaymentConfirmed{Invoice: "feb", Payment: "pix", Amount: 59_94}},
	{15, "Carla", "has paid", steward.EventPaymentConfirmed{Invoice: "mar", Payment: "boleto", Amount: 89_90}},
	{31, "Bruno", "pays a boleto", steward.EventPaymentPending{Invoice: "mar", Payment: "boleto", Amount: 59_90}},
	{33, "Bruno", "has paid, now that it has cleared", steward.EventPaymentConfirmed{Invoice: "mar", Payment: "boleto", Amount: 59_90}},
	{38, "Bruno", "wins the dispute", steward.EventDisputeClosed{Invoice: "mar", Dispute: "roaming", Credited: 30_00}},
}

func main() {
	billing := NewBilling(samplePolicy())
	for name, customer := range customers {
		check(billing.Open(name, steward.ZoneBrasilia, customer))
	}

	for day := 1; day <= 46; day++ {
		now := march(day)
		for _, scene := range story {
			if scene.day == day {
				fmt.Printf("%s  %-5s %s\n", now.Format("Mon 02 Jan"), scene.who, scene.what)
				check(billing.Report(scene.who, now, scene.event))
			}
		}

		check(billing.RunDue(now))
		for _, job := range billing.TakeJobs() {
			fmt.Printf("%s  %-5s -> %s\n", now.Format("Mon 02 Jan"), job.Phone, describe(job.Instruction))
		}
	}
}

// describe stands in for the code that would charge, send messages and change the line.
func describe(instruction steward.Instruction) string {
	switch it := instruction.(type) {
	case steward.InstructionRetryCharge:
		return fmt.Sprintf("charge %s as %s", reais(it.Amount), it.Payment)
	case steward.InstructionCallOffRetry:
		return "call off " + it.Payment
	case steward.InstructionRemind:
		return "remind about " + reais(it.Amount)
	case steward.InstructionWarn:
		text := fmt.Sprintf("warn: pay %s within %d days", reais(it.Amount-it.Clearing), it.GraceDays)
		if it.Clearing > 0 {
			text += fmt.Sprintf(", or %s if the %s on its way doesn't arrive", reais(it.Amount), reais(it.Clearing))
		}
		return text
	case steward.InstructionOffer:
		return fmt.Sprintf("offer %s at %s", it.Plan.ID, reais(it.Plan.MonthlyPrice))
	case steward.InstructionRequestInstallment:
		var shares []string
		for _, share := range it.Shares {
			shares = append(shares, reais(share.Amount)+" on "+share.Invoice)
		}
		return fmt.Sprintf("installment of %s: pay %s by %02d/%02d (%s)",
			it.Agreement, reais(it.Remainder), it.Date.Day, it.Date.Month, strings.Join(shares, " and "))
	case steward.InstructionBreakAgreement:
		return "mark " + it.Agreement + " as broken"
	case steward.InstructionRestrict:
		return "restrict the line"
	case steward.InstructionRestore:
		return "restore the line"
	case steward.InstructionCancel:
		return "cancel the plan"
	case steward.InstructionStopCollection:
		return "stop collecting"
	}
	panic(fmt.Sprintf("unknown instruction %T", instruction))
}

func reais(centavos int) string {
	return fmt.Sprintf("R$ %d,%02d", centavos/100, centavos%100)
}

func check(err error) {
	if err != nil {
		log.Fatal(err)
	}
}
