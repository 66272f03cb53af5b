package main

import "stet/steward"

// samplePolicy is only an illustration. A carrier sets its own, within its regulator's rules.
func samplePolicy() steward.Policy {
	return steward.Policy{
		WeeklyContactCap: 2,
		OpeningHour:      9,
		ClosingHour:      20,
		MaxReminders:     3,
		ReminderGapDays:  4,
	}
}
