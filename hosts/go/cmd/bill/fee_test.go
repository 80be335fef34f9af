package main

import "testing"

func TestAnEntryFeeIsChargedAndExplained(t *testing.T) {
	log := ride(at(4, 10, 0), "Airport", "Central") +
		ride(at(5, 3, 45), "Harbor", "Airport") + ride(at(5, 4, 15), "Airport", "Harbor")
	expectBills(t, feeTariff, log, map[string]string{
		"2027-01-04": `bob owes 9.40
  7.00  10:00 Airport to Central (zones 1-3, off-peak): bought the Region ticket for 4.50. Added the entry fee at Airport for 2.50.
  2.40  03:45 Harbor to Airport (zones 2-3, off-peak): bought the Outer ticket for 2.40.
`,
		"2027-01-05": `bob owes 2.50
  2.50  04:15 Airport to Harbor (zones 2-3, off-peak): transfer on the Outer ticket from 03:45 on 2027-01-05, paid on an earlier bill. Added the entry fee at Airport for 2.50.
`,
	})
}

func TestTheRideThatBuysAWeekPassPaysItsUpgradeAndNoFee(t *testing.T) {
	tariff := editedTariff(t, weekTariff, `"peaks":`, `"entry_fees": {"Airport": 2.50}, "peaks":`)
	log := commutes("Harbor", 4, 5, 6) + ride(at(7, 8, 0), "Airport", "Central") + ride(at(7, 17, 30), "Central", "Harbor")
	expectBills(t, tariff, forCard("ann", log), map[string]string{"2027-01-07": `ann owes 8.20
  8.20  08:00 Airport to Central (zones 1-3, peak): bought the City week for 6.40, which is 28.00 less a credit of 21.60, to cover 2 rides. Added the Airport extension for 1.80.
  0.00  17:30 Central to Harbor (zones 1-2, peak): covered by the City week from 08:00.
  week so far 29.80
`})
}
