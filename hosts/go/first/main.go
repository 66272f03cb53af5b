// Follows one missed payment, from the failed charge to the retry that settles it.
package main

import (
	"fmt"
	"log"
	"time"

	"stet/steward"
)

func main() {
	policy := steward.Policy{
		WeeklyContactCap: 2, OpeningHour: 9, ClosingHour: 20,
		MaxReminders: 1, ReminderGapDays: 4,
		MaxRetries: 2, RetryGapDays: 5, MaxPaydayWaitDays: 20,
		WarnAfterDays: 7, GraceDays: 15, ClearingDays: 2, PendingDays: 3,
		OfferGapDays: 90,
	}
	customer := steward.Customer{Paydays: []steward.TimeDate{
		{Year: 2027, Month: 1, Day: 5}, {Year: 2027, Month: 2, Day: 5},
	}}
	now := time.Date(2027, time.March, 1, 12, 0, 0, 0, time.UTC) // It's 09:00 in Brasília.

	account, err := steward.NewAccount(steward.ZoneBrasilia)
	check(err)
	defer account.Close()

	check(account.Report(policy, steward.EventChargeFailed{
		Invoice: "mar", Payment: "first", InvoiceTotal: 89_90, // Amounts are in centavos.
		Reason: steward.FailureReasonInsufficientFunds,
	}, now))

	for {
		decision, err := account.Decide(policy, customer, now)
		check(err)
		for _, instruction := range decision.Instructions {
			fmt.Printf("%s %T%+v\n", now.Format("02 Jan"), instruction, instruction)
			if retry, ok := instruction.(steward.InstructionRetryCharge); ok {
				// A real service would charge the card here, and report the bank's answer.
				check(account.Report(policy, steward.EventPaymentConfirmed{
					Invoice: retry.Invoice, Payment: retry.Payment, Amount: retry.Amount,
				}, now))
			}
		}
		if decision.NextCheck == nil {
			return
		}
		now = *decision.NextCheck
	}
}

func check(err error) {
	if err != nil {
		log.Fatal(err)
	}
}
