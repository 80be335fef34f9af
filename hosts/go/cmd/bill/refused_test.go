package main

import (
	"os"
	"path/filepath"
	"strings"
	"testing"
)

// editedTariff writes a copy of a tariff with each old text replaced by its new one, and returns its path.
func editedTariff(t *testing.T, original string, oldAndNew ...string) string {
	source, err := os.ReadFile(original)
	if err != nil {
		t.Fatal(err)
	}
	path := filepath.Join(t.TempDir(), "tariff.json")
	if err := os.WriteFile(path, []byte(strings.NewReplacer(oldAndNew...).Replace(string(source))), 0o600); err != nil {
		t.Fatal(err)
	}
	return path
}

func expectBills(t *testing.T, tariff, log string, days map[string]string) {
	t.Helper()
	for date, want := range days {
		if output, problem := billOn(tariff, date, log); output != want || problem != "" {
			t.Errorf("%s: got %q and\n%s", date, problem, output)
		}
	}
}

const commuteOnTickets = ` owes 7.20
  3.60  08:00 Harbor to Central (zones 1-2, peak): bought the City ticket for 3.00 plus a peak surcharge of 0.60.
  3.60  17:30 Central to Harbor (zones 1-2, peak): bought the City ticket for 3.00 plus a peak surcharge of 0.60.
`

func TestABillNamesTheDaysFromAStopThatHasClosed(t *testing.T) {
	tariff := editedTariff(t, weekTariff, `"University": 2, `, "")
	log := commutes("Harbor", 7, 8, 11)
	log += strings.ReplaceAll(log, "bob", "cy")
	for _, day := range []int{4, 5, 6} {
		log += ride(at(day, 8, 0), "University", "Central") + ride(at(day, 17, 30), "Central", "Harbor")
	}

	const leftOut = `  leaves out 2027-01-04: unknown stop: "University"
  leaves out 2027-01-05: unknown stop: "University"
  leaves out 2027-01-06: unknown stop: "University"
`
	first, second := commuteOnTickets+"  week so far 7.20\n", commuteOnTickets+"  week so far 14.40\n"
	expectBills(t, tariff, log, map[string]string{
		"2027-01-07": "bob" + first + leftOut + "cy" + first,
		"2027-01-08": "bob" + second + leftOut + "cy" + second,
		"2027-01-11": "bob" + first + "cy" + first,
	})
}

func TestABillNamesBothDaysThatAMistypedTapRefuses(t *testing.T) {
	log := commutes("Harbor", 4, 5, 6, 7) + "bob,2027-01-06T05:00:00+01:00,Entry,Harbor\n"
	expectBills(t, weekTariff, log, map[string]string{"2027-01-07": "bob" + commuteOnTickets + `  week so far 14.40
  leaves out 2027-01-05: tap is neither an entry nor an exit: "Entry"
  leaves out 2027-01-06: tap is neither an entry nor an exit: "Entry"
`})
}

func TestOnlyMondaysBillNamesARefusedSunday(t *testing.T) {
	log := ride(at(10, 10, 0), "Stadium", "Central") +
		ride(at(11, 10, 0), "Central", "Museum") + ride(at(12, 10, 0), "Central", "Museum")
	expectBills(t, sampleTariff, log, map[string]string{
		"2027-01-11": bobsBill + "  leaves out 2027-01-10: unknown stop: \"Stadium\"\n",
		"2027-01-12": bobsBill,
	})
}
