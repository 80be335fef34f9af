package main

import "testing"

func TestOtherDaysInTheLogAreLeftOut(t *testing.T) {
	output, problem := bill(bobsRide + "bob,2027-01-05T10:00:00+01:00,entry,Central\n")
	if output != bobsBill || problem != "" {
		t.Errorf("got %q and %q", output, problem)
	}
}

func TestOneBadCardDoesNotStopTheOthers(t *testing.T) {
	output, problem := bill("ann,2027-01-04T10:00:00+01:00,entry,Moon\n" + bobsRide)
	if output != bobsBill || problem != `card ann: unknown stop: "Moon"` {
		t.Errorf("got %q and %q", output, problem)
	}
}

func TestOneLogBillsEachRideOnOneDayWhenTheClocksChange(t *testing.T) {
	// Saturday's service day has 23 hours. Ann's rides are at the very edges of Sunday's tap window.
	log := `ann,2027-03-28T00:29:00+01:00,entry,Central
ann,2027-03-28T00:30:00+01:00,entry,Central
ann,2027-03-28T04:00:00+02:00,exit,Museum
ann,2027-03-29T03:59:59+02:00,entry,Central
ann,2027-03-29T06:29:59+02:00,exit,Museum
ann,2027-03-29T06:30:00+02:00,entry,Museum
bob,2027-03-28T01:55:00+01:00,entry,Central
bob,2027-03-28T04:05:00+02:00,exit,Museum
`
	expectBills(t, sampleTariff, log, map[string]string{
		"2027-03-27": `ann owes 4.50
  4.50  00:29 from Central with no exit tap (counted as zones 1-3, off-peak): bought the Region ticket for 4.50.
bob owes 2.00
  2.00  01:55 Central to Museum (zone 1, off-peak): bought the Center ticket for 2.00.
`,
		"2027-03-28": `ann owes 6.50
  4.50  04:00 to Museum with no entry tap (counted as zones 1-3, off-peak): bought the Region ticket for 4.50.
  2.00  03:59 Central to Museum (zone 1, off-peak): bought the Center ticket for 2.00.
bob owes 0.00
`,
		"2027-03-29": `ann owes 5.50
  5.50  06:30 from Museum with no exit tap (counted as zones 1-3, peak): bought the Region ticket for 4.50 plus a peak surcharge of 1.00.
`,
	})
}

func TestAnUnknownStopRefusesOnlyTheDayOfItsRide(t *testing.T) {
	log := `bob,2027-01-05T03:50:00+01:00,entry,Central
bob,2027-01-05T04:10:00+01:00,exit,Stadium
bob,2027-01-05T10:00:00+01:00,entry,Central
bob,2027-01-05T10:10:00+01:00,exit,Museum
`
	if output, problem := bill(log); output != "" || problem != `card bob: unknown stop: "Stadium"` {
		t.Errorf("Monday: got %q and %q", output, problem)
	}
	want := bobsBill + "  leaves out 2027-01-04: unknown stop: \"Stadium\"\n"
	expectBills(t, sampleTariff, log, map[string]string{"2027-01-05": want})
}

func TestRefusedCardsAreReportedInOrderOfName(t *testing.T) {
	log := forCard("cy", ride(at(4, 10, 0), "Mars", "Central")) + ride(at(4, 10, 0), "Central", "Museum") +
		forCard("ann", ride(at(4, 10, 0), "Moon", "Central"))
	expectProcess(t, []string{sampleTariff, "2027-01-04"}, log, outcome{
		stdout: bobsBill,
		stderr: "card ann: unknown stop: \"Moon\"\ncard cy: unknown stop: \"Mars\"\n",
		status: 1,
	})
}

func TestWithNoDateTheCommandGivesItsUsage(t *testing.T) {
	expectProcess(t, []string{sampleTariff}, bobsRide, outcome{stderr: "usage: bill TARIFF.json YYYY-MM-DD < TAPS.csv\n", status: 1})
}
