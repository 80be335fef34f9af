package main

import (
	"fmt"
	"testing"
	"time"
)

// at is a local time in January 2027, in the sample tariff's time zone. Monday is the 4th.
func at(day, hour, minute int) time.Time {
	return time.Date(2027, time.January, day, hour, minute, 0, 0, time.FixedZone("", 3600))
}

// ride is the log of one of Bob's rides, which takes ten minutes.
func ride(start time.Time, from, to string) string {
	return fmt.Sprintf("bob,%s,entry,%s\nbob,%s,exit,%s\n",
		start.Format(time.RFC3339), from, start.Add(10*time.Minute).Format(time.RFC3339), to)
}

const bobsTransfer = `bob owes 0.00
  0.00  04:05 Museum to Central (zone 1, off-peak): transfer on the Center ticket from 03:45 on 2027-01-05, paid on an earlier bill.
`

func TestATicketRunsOnIntoTheNextDay(t *testing.T) {
	log := ride(at(5, 3, 45), "Central", "Museum") + ride(at(5, 4, 5), "Museum", "Central")
	for date, want := range map[string]string{
		"2027-01-04": `bob owes 2.00
  2.00  03:45 Central to Museum (zone 1, off-peak): bought the Center ticket for 2.00.
`,
		"2027-01-05": bobsTransfer,
		"2027-01-06": "",
	} {
		if output, problem := billOn(sampleTariff, date, log); output != want || problem != "" {
			t.Errorf("%s: got %q and %q", date, output, problem)
		}
	}
}
