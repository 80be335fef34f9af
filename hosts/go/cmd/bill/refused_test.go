package main

import (
	"fmt"
	"math/rand/v2"
	"slices"
	"strings"
	"testing"
	"time"
)

const commuteOnTickets = ` owes 7.20
  3.60  08:00 Harbor to Central (zones 1-2, peak): bought the City ticket for 3.00 plus a peak surcharge of 0.60.
  3.60  17:30 Central to Harbor (zones 1-2, peak): bought the City ticket for 3.00 plus a peak surcharge of 0.60.
`

func TestABillNamesTheDaysFromAStopThatHasClosed(t *testing.T) {
	tariff := editedTariff(t, weekTariff, `"University": 2, `, "")
	log := commutes("Harbor", 7, 8, 11)
	log += forCard("cy", log)
	for _, day := range []int{4, 5, 6} {
		log += ride(at(day, 8, 0), "University", "Central") + ride(at(day, 17, 30), "Central", "Harbor")
	}

	const leftOut = `  leaves out 2027-01-04: unknown stop: "University"
  leaves out 2027-01-05: unknown stop: "University"
  leaves out 2027-01-06: unknown stop: "University"
`
	first, second := commuteOnTickets+"  week so far 7.20\n", commuteOnTickets+"  week so far 14.40\n"
	expectBills(t, tariff, log, map[string]string{
		"2027-01-07": "bob" + first + leftOut + "cy" + first,
		"2027-01-08": "bob" + second + leftOut + "cy" + second,
		"2027-01-11": "bob" + first + "cy" + first,
	})
}

func TestABillNamesBothDaysThatAMistypedTapRefuses(t *testing.T) {
	log := commutes("Harbor", 4, 5, 6, 7) + "bob,2027-01-06T05:00:00+01:00,Entry,Harbor\n"
	expectBills(t, weekTariff, log, map[string]string{"2027-01-07": "bob" + commuteOnTickets + `  week so far 14.40
  leaves out 2027-01-05: tap is neither an entry nor an exit: "Entry"
  leaves out 2027-01-06: tap is neither an entry nor an exit: "Entry"
`})
}

func TestOnlyMondaysBillNamesARefusedSunday(t *testing.T) {
	log := ride(at(10, 10, 0), "Stadium", "Central") +
		ride(at(11, 10, 0), "Central", "Museum") + ride(at(12, 10, 0), "Central", "Museum")
	expectBills(t, sampleTariff, log, map[string]string{
		"2027-01-11": bobsBill + "  leaves out 2027-01-10: unknown stop: \"Stadium\"\n",
		"2027-01-12": bobsBill,
	})
}

func TestABillNamesADayThatIsRefusedForATapDaysLater(t *testing.T) {
	// Monday's tap window reaches to 06:00 on Thursday.
	tariff := editedTariff(t, sampleTariff, `"longest_ride_minutes": 150`, `"longest_ride_minutes": 3000`)
	log := "bob,2027-01-07T05:00:00+01:00,out,Harbor\n" + ride(at(10, 10, 0), "Central", "Museum")
	want := bobsBill
	for day := 4; day <= 9; day++ {
		want += fmt.Sprintf("  leaves out 2027-01-%02d: tap is neither an entry nor an exit: \"out\"\n", day)
	}
	expectBills(t, tariff, log, map[string]string{"2027-01-10": want})
}

// faultyLog has a few taps in the two weeks from Monday the 4th. Some of them tie, and some have an
// unknown stop or kind.
func faultyLog(rng *rand.Rand) (lines []string) {
	for range 1 + rng.IntN(8) {
		when := at(4+rng.IntN(14), rng.IntN(24), 0).Format(time.RFC3339)
		for range 1 + rng.IntN(2) {
			kind := pick(rng, "entry", "entry", "entry", "exit", "exit", "exit", "Entry", "out")
			lines = append(lines, fmt.Sprintf("bob,%s,%s,%s\n", when, kind, pick(rng, "Central", "Harbor", "Airport", "Moon", "Mars")))
		}
	}
	return lines
}

// The command is run for every day, so its own refusals say what each bill has to name.
func TestEachBillEndsWithJustTheRefusalsOfItsWeek(t *testing.T) {
	named := 0
	for seed := range uint64(300) {
		rng := rand.New(rand.NewPCG(seed, 0))
		tariff := editedTariff(t, pick(rng, sampleTariff, weekTariff),
			"Europe/Berlin", pick(rng, "Europe/Berlin", "Pacific/Kiritimati", "Pacific/Pago_Pago"),
			"04:00", pick(rng, "00:00", "04:00", "23:30"),
			"150", pick(rng, "1", "150", "1500", "3000")) // The longest ride sets how far a bad tap reaches.
		lines := faultyLog(rng)

		var refused []string
		for day := at(-3, 0, 0); day.Before(at(22, 0, 0)); day = day.AddDate(0, 0, 1) {
			date, log := day.Format(time.DateOnly), strings.Join(lines, "")
			output, problem := billOn(tariff, date, log)

			slices.Reverse(lines)
			if again, _ := billOn(tariff, date, strings.Join(lines, "")); again != output {
				t.Fatalf("seed %d, %s: got\n%sand with the log reversed\n%s", seed, date, output, again)
			}

			want := strings.Join(refused, "")
			if output != "" {
				rest, ok := strings.CutSuffix(output, want)
				if !ok || strings.Contains(rest, "leaves out") || problem != "" {
					t.Fatalf("seed %d, %s: got %q and\n%swhich should end with\n%sfor\n%s", seed, date, problem, output, want, log)
				}
				named += strings.Count(want, "\n")
			}

			if day.Weekday() == time.Sunday || day.Weekday() == time.Monday {
				refused = nil // Monday's bill looks back only to Sunday, and Tuesday's to Monday.
			}
			if reason, ok := strings.CutPrefix(problem, "card bob: "); ok {
				refused = append(refused, "  leaves out "+date+": "+reason+"\n")
			}
		}
	}
	if named < 100 {
		t.Errorf("the bills named only %d days", named)
	}
}

func TestTheEarliestMistypedKindIsQuotedAndOfTiedOnesTheFirstByName(t *testing.T) {
	const out, entry = "ann,2027-01-04T12:00:00+01:00,out,Central\n", "ann,2027-01-04T12:00:00+01:00,Entry,Harbor\n"
	const sideways = "ann,2027-01-04T11:00:00+01:00,sideways,Central\n"
	for log, kind := range map[string]string{out + entry: "Entry", entry + out: "Entry", out + entry + sideways: "sideways"} {
		want := fmt.Sprintf("card ann: tap is neither an entry nor an exit: %q", kind)
		if output, problem := bill(log); output != "" || problem != want {
			t.Errorf("%q: got %q and %q", log, output, problem)
		}
	}
}
