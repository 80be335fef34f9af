package main

import (
	"fmt"
	"strings"
	"testing"
)

// expectTotals is given what Bob owes on some days of January, and how each bill ends after "week so far".
func expectTotals(t *testing.T, log string, days map[int][2]string) {
	t.Helper()
	for day, want := range days {
		output, problem := billOn(weekTariff, fmt.Sprintf("2027-01-%02d", day), log)
		if !strings.HasPrefix(output, "bob owes "+want[0]+"\n") || !strings.HasSuffix(output, "\n  week so far "+want[1]+"\n") || problem != "" {
			t.Errorf("January %d: got %q and %q", day, output, problem)
		}
	}
}

func TestACommuterEarnsTheWeekPass(t *testing.T) {
	log := commutes("Harbor", 4, 5, 6, 7, 8)
	expectTotals(t, log, map[int][2]string{4: {"7.20", "7.20"}, 5: {"7.20", "14.40"}, 6: {"7.20", "21.60"}, 8: {"0.00", "28.00"}})

	want := `bob owes 6.40
  6.40  08:00 Harbor to Central (zones 1-2, peak): bought the City week for 6.40, which is 28.00 less a credit of 21.60, to cover 2 rides.
  0.00  17:30 Central to Harbor (zones 1-2, peak): covered by the City week from 08:00.
  week so far 28.00
`
	expectBills(t, weekTariff, log, map[string]string{"2027-01-07": want})
}

func TestAWeekSkipsDaysWithNoTapsAndEndsWithSunday(t *testing.T) {
	log := commutes("Harbor", 4, 5, 6, 7, 8) + ride(at(11, 3, 45), "Harbor", "Central") + ride(at(11, 4, 5), "Central", "Harbor")
	expectTotals(t, log, map[int][2]string{10: {"0.00", "28.00"}, 11: {"3.00", "3.00"}})
}

func TestARefusedDayAddsNothingToTheWeek(t *testing.T) {
	for reason, wednesday := range map[string]string{
		`unknown stop: "Stadium"`:                         commutes("Stadium", 6),
		`tap is neither an entry nor an exit: "sideways"`: commutes("Harbor", 6) + "bob,2027-01-06T12:00:00+01:00,sideways,Central\n",
	} {
		log := commutes("Harbor", 4, 5, 7, 8) + wednesday
		if output, problem := billOn(weekTariff, "2027-01-06", log); output != "" || problem == "" {
			t.Errorf("got %q and %q", output, problem)
		}
		leftOut := "\n  leaves out 2027-01-06: " + reason
		expectTotals(t, log, map[int][2]string{7: {"7.20", "21.60" + leftOut}, 8: {"6.40", "28.00" + leftOut}})
	}
}

func TestABillWithNoRidesShowsTheWeekOnlyIfItHasStarted(t *testing.T) {
	// Each of these rides is in the next day's tap window too.
	log := ride(at(5, 3, 0), "Harbor", "Central") + ride(at(11, 3, 0), "Harbor", "Central")
	expectBills(t, weekTariff, log, map[string]string{"2027-01-05": "bob owes 0.00\n  week so far 3.00\n", "2027-01-11": "bob owes 0.00\n"})
}

func TestEachCardHasItsOwnWeek(t *testing.T) {
	log := forCard("ann", commutes("Harbor", 4, 5, 6, 7)) + commutes("Harbor", 7)
	if output, problem := billOn(weekTariff, "2027-01-07", log); !strings.Contains(output, "week so far 28.00\nbob owes 7.20\n") || problem != "" {
		t.Errorf("got %q and %q", output, problem)
	}
}

func TestABillMayHaveARunningTicketAndANewWeekPass(t *testing.T) {
	log := commutes("Harbor", 4, 5, 6, 7) + ride(at(7, 3, 45), "Harbor", "Airport") + ride(at(7, 4, 15), "Airport", "Harbor")
	expectTotals(t, log, map[int][2]string{6: {"9.60", "24.00"}})
	expectBills(t, weekTariff, forCard("ann", log), map[string]string{"2027-01-07": `ann owes 5.80
  0.00  04:15 Airport to Harbor (zones 2-3, off-peak): transfer on the Outer ticket from 03:45 on 2027-01-07, paid on an earlier bill.
  5.80  08:00 Harbor to Central (zones 1-2, peak): bought the City week for 5.80, which is 28.00 less a credit of 22.20, to cover 2 rides.
  0.00  17:30 Central to Harbor (zones 1-2, peak): covered by the City week from 08:00.
  week so far 29.80
`})
}
