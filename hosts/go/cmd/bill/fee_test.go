package main

import "testing"

func TestAnEntryFeeIsChargedAndExplained(t *testing.T) {
	log := ride(at(4, 10, 0), "Airport", "Central") +
		ride(at(5, 3, 45), "Harbor", "Airport") + ride(at(5, 4, 15), "Airport", "Harbor")
	expectBills(t, feeTariff, log, map[string]string{
		"2027-01-04": `bob owes 9.40
  7.00  10:00 Airport to Central (zones 1-3, off-peak): bought the Region ticket for 4.50. Added the entry fee at Airport for 2.50.
  2.40  03:45 Harbor to Airport (zones 2-3, off-peak): bought the Outer ticket for 2.40.
`,
		"2027-01-05": `bob owes 2.50
  2.50  04:15 Airport to Harbor (zones 2-3, off-peak): transfer on the Outer ticket from 03:45 on 2027-01-05, paid on an earlier bill. Added the entry fee at Airport for 2.50.
`,
	})
}
