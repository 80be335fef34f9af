package fares

import (
	"encoding/json"
	"errors"
	"reflect"
	"strings"
	"sync"
	"testing"
	"time"
)

func visitorTariff() *Tariff {
	sample := example("tariff.json")
	return must(Compile([]byte(strings.Replace(sample, `"tickets": [`, `"tickets": [{
		"name": "Visitor ticket", "zones": [1, 2], "price": 5.00, "peak_surcharge": 1.00, "transfer_minutes": 4320,
		"upgrades": [{"name": "Extension", "zones": [1, 3], "price": 1.20}]
	},`, 1))))
}

func TestAStoredTicketKeepsItsTerms(t *testing.T) {
	// The ticket is only valid for Tuesday's ride at 08:00 if its surcharge was paid.
	for hour, want := range map[int]struct{ surcharge, total Cents }{8: {100, 240}, 10: {0, 670}} {
		tickets := []RunningTicket{visitorTicket(hour, want.surcharge)}
		first := must(visitorTariff().PriceDay(monday, rides("Harbor", hour, 14)))
		var stored []RunningTicket
		if err := json.Unmarshal(must(json.Marshal(first.Running)), &stored); err != nil || !reflect.DeepEqual(stored, tickets) {
			t.Fatalf("got %+v and %v", stored, err)
		}
		next := must(sampleTariff().PriceDayWith(tuesday, rides("Airport", 24+8, 24+12), stored))
		if next.Total != want.total || !reflect.DeepEqual(next.Running, tickets) {
			t.Errorf("got %+v", next)
		}
	}
}

func TestATicketThatWasStoredWithAFractionLastsThroughItsLastSecond(t *testing.T) {
	const stored = `[{"Name":"Center ticket","FirstUsed":"2027-01-05T02:45:00.4Z","TransferMinutes":60,
		"Zones":{"Low":1,"High":1},"AllowsPeak":false,"BasePrice":200,"PeakSurcharge":0,"Upgrades":[]}]`
	var running []RunningTicket
	if err := json.Unmarshal([]byte(stored), &running); err != nil {
		t.Fatal(err)
	}
	for delay, want := range map[time.Duration]Cents{time.Second - time.Nanosecond: 0, time.Second: 200} {
		taps := []Tap{{at(24+4, 45).Add(delay), Entry, "Central"}, {at(24+4, 55), Exit, "Museum"}}
		if got := must(sampleTariff().PriceDayWith(tuesday, taps, running)).Total; got != want {
			t.Errorf("%v after 04:45: got %v", delay, got)
		}
	}
}

func TestARunningTicketCostsNothingOnALaterBill(t *testing.T) {
	tariff, running := sampleTariff(), []RunningTicket{visitorTicket(8, 100)}
	want := []Purchase{{Name: "Visitor ticket", Zones: Zones{1, 2}, FirstUsed: at(8, 0), Rides: []int{0, 1}, PaidEarlier: true}}

	// Goroutines may share the tickets too.
	var workers sync.WaitGroup
	for range 8 {
		workers.Add(1)
		go func() {
			defer workers.Done()
			bill, err := tariff.PriceDayWith(tuesday, rides("Harbor", 24+8, 24+12), running)
			if err != nil || bill.Total != 0 || !reflect.DeepEqual(bill.Purchases, want) {
				t.Errorf("got %+v and %v", bill, err)
			}
		}()
	}
	workers.Wait()
}

func TestBadTicketsAreRefused(t *testing.T) {
	tariff := sampleTariff()
	for _, damage := range []func(*RunningTicket){
		func(r *RunningTicket) { *r = RunningTicket{} },
		func(r *RunningTicket) { r.FirstUsed = at(24+4, 0) },
		func(r *RunningTicket) { r.FirstUsed = time.Unix(r.FirstUsed.Unix()+1<<58, 0) },
		func(r *RunningTicket) { r.Name = "\xff" },
		func(r *RunningTicket) { r.Zones = Zones{2, 1} },
		func(r *RunningTicket) { r.AllowsPeak = false },
		func(r *RunningTicket) { r.BasePrice = -1 },
		func(r *RunningTicket) { r.PeakSurcharge = 100_000_000_001 },
		func(r *RunningTicket) { r.Upgrades[0].Name = "\xff" },
		func(r *RunningTicket) { r.Upgrades[0].Price = -1 },
		func(r *RunningTicket) { r.Upgrades[0].Zones = Zones{3, 1} },
		func(r *RunningTicket) { r.Upgrades[0].Zones = Zones{3, 3} },
	} {
		running := []RunningTicket{visitorTicket(8, 100), visitorTicket(8, 100)}
		damage(&running[1])
		_, err := tariff.PriceDayWith(tuesday, nil, running)
		if !errors.Is(err, ErrInvalidTicket) || !strings.HasSuffix(err.Error(), "position 1") {
			t.Errorf("%+v: got %v", running[1], err)
		}
	}
}

func TestATicketThatRanOutLongAgoIsIgnored(t *testing.T) {
	tariff, taps, ticket := sampleTariff(), rides("Harbor", 24+10), visitorTicket(8, 100)
	wrapsToMonday := time.Unix(at(8, 0).Unix()-1<<58, 0)
	for _, ticket.FirstUsed = range []time.Time{at(-72, 0), {}, wrapsToMonday} {
		got := must(tariff.PriceDayWith(tuesday, taps, []RunningTicket{ticket}))
		if !reflect.DeepEqual(got, must(tariff.PriceDay(tuesday, taps))) {
			t.Errorf("%v: got %+v", ticket.FirstUsed, got)
		}
	}
}
