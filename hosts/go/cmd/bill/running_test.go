package main

import (
	"fmt"
	"math/rand/v2"
	"strings"
	"testing"
	"time"

	"backoffice/fares"
)

const bobsTransfer = `bob owes 0.00
  0.00  04:05 Museum to Central (zone 1, off-peak): transfer on the Center ticket from 03:45 on 2027-01-05, paid on an earlier bill.
`

func TestATicketRunsOnIntoTheNextDay(t *testing.T) {
	log := ride(at(5, 3, 45), "Central", "Museum") + ride(at(5, 4, 5), "Museum", "Central")
	expectBills(t, sampleTariff, log, map[string]string{
		"2027-01-04": `bob owes 2.00
  2.00  03:45 Central to Museum (zone 1, off-peak): bought the Center ticket for 2.00.
`,
		"2027-01-05": bobsTransfer,
		"2027-01-06": "",
	})
}

// oneTicketTariff writes a tariff whose only fare is a ticket for 1.00, and returns its path.
func oneTicketTariff(t *testing.T, timeZone, dayStarts string, window time.Duration) string {
	return writeTariff(t, fmt.Sprintf(`{
		"time_zone": %q, "day_starts": %q, "longest_ride_minutes": 150, "repeat_tap_seconds": 60,
		"stops": {"Central": 1},
		"tickets": [{"name": "ticket", "zones": [1, 1], "price": 1, "transfer_minutes": %d}]
	}`, timeZone, dayStarts, window/time.Minute))
}

// A rider with paper tickets knows nothing of service days, and buys one when the last has run out.
// The stamp shows whole seconds, whatever fractions the log has.
func TestTheDaysBillsComeToWhatPaperTicketsCost(t *testing.T) {
	for seed := range uint64(300) {
		rng := rand.New(rand.NewPCG(seed, 0))
		window := pick(rng, time.Hour, 24*time.Hour, 72*time.Hour)
		timeZone := pick(rng, "Europe/Berlin", "Pacific/Kiritimati", "Pacific/Pago_Pago")
		tariff := oneTicketTariff(t, timeZone, pick(rng, "00:00", "04:00", "23:30"), window)

		var log string
		var paper, billed fares.Cents
		var stamped time.Time
		now := at(4, 0, 30*rng.IntN(48))
		for range 1 + rng.IntN(8) {
			now = now.Add(pick(rng, 30*time.Minute, window/2, window, window+time.Second, 23*time.Hour))
			log = ride(now.Add(pick(rng, 0, 0, time.Microsecond, time.Second-time.Microsecond)), "Central", "Central") + log
			if now.Sub(stamped) > window {
				paper, stamped = paper+100, now
			}
		}

		for day := at(1, 0, 0); day.Before(now.AddDate(0, 0, 2)); day = day.AddDate(0, 0, 1) {
			output, problem := billOn(tariff, day.Format(time.DateOnly), log)
			if problem != "" {
				t.Fatalf("seed %d: %s", seed, problem)
			}
			if heading, _, ok := strings.Cut(output, "\n"); ok {
				var whole fares.Cents
				if _, err := fmt.Sscanf(heading, "bob owes %d.00", &whole); err != nil {
					t.Fatalf("seed %d: %q: %v", seed, heading, err)
				}
				billed += 100 * whole
			}
		}
		if billed != paper {
			t.Fatalf("seed %d: the bills come to %v, and paper tickets to %v, for\n%s", seed, billed, paper, log)
		}
	}
}

func TestARefusedDayHandsOnItsTicketsAndBuysNone(t *testing.T) {
	tariff := oneTicketTariff(t, "Europe/Berlin", "04:00", 72*time.Hour)
	for _, bad := range []string{"entry,Stadium", "sideways,Central"} {
		log := "bob,2027-01-05T12:00:00+01:00," + bad + "\n" +
			ride(at(5, 10, 0), "Central", "Central") + ride(at(6, 10, 0), "Central", "Central")
		for mondays, want := range map[string]string{"": "bob owes 1.00\n", ride(at(4, 10, 0), "Central", "Central"): "bob owes 0.00\n"} {
			if output, problem := billOn(tariff, "2027-01-06", log+mondays); !strings.HasPrefix(output, want) || problem != "" {
				t.Errorf("%s: got %q and %q", bad, output, problem)
			}
		}
	}
}

func TestACardRidesOnlyOnItsOwnTickets(t *testing.T) {
	back := ride(at(5, 4, 5), "Museum", "Central")
	log := forCard("cy", back) + back + ride(at(5, 3, 45), "Central", "Museum")
	if output, problem := billOn(sampleTariff, "2027-01-05", log); !strings.HasPrefix(output, bobsTransfer+"cy owes 2.00\n") || problem != "" {
		t.Errorf("got %q and %q", output, problem)
	}
}

func TestALogMayReachTheEndsOfTheCalendar(t *testing.T) {
	log := "bob,0000-01-01T00:00:00+14:00,entry,Central\nbob,9999-12-31T23:59:59-12:00,entry,Central\n" +
		"bob,0000-01-01T12:00:00Z,entry,Central\n" + bobsRide
	if output, problem := bill(log); output != bobsBill || problem != "" {
		t.Errorf("got %q and %q", output, problem)
	}
}
