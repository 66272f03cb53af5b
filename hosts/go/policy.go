package main

import "stet/steward"

// samplePolicy is only an illustration. A carrier sets its own, within its regulator's rules.
func samplePolicy() steward.Policy {
	return steward.Policy{
		WeeklyContactCap:  2,
		OpeningHour:       9,
		ClosingHour:       20,
		MaxReminders:      3,
		ReminderGapDays:   4,
		MaxRetries:        2,
		RetryGapDays:      5,
		MaxPaydayWaitDays: 20,
		WarnAfterDays:     7,
		GraceDays:         15,
		ClearingDays:      2,
		PendingDays:       3,
		MaxPromises:       2,
		MaxPromiseDays:    10,
		MaxInstallments:   6,
		MinInstallment:    20_00,
		ToleratedAmount:   5_00,
		Plans: []steward.Plan{
			{ID: "Controle 5 GB", MonthlyPrice: 39_90, MonthlyMegabytes: 5_000},
			{ID: "Controle 15 GB", MonthlyPrice: 59_90, MonthlyMegabytes: 15_000},
		},
		OfferAfterDays: 3,
		OfferGapDays:   90,
		Calendar: steward.Calendar{Holidays: []steward.TimeDate{
			{Year: 2027, Month: 3, Day: 26}, // Good Friday
			{Year: 2027, Month: 4, Day: 21}, // Tiradentes
		}},
	}
}
