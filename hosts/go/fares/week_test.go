package fares

import (
	"encoding/json"
	"errors"
	"math"
	"reflect"
	"strings"
	"sync"
	"testing"
	"time"
)

// weekTariff is the sample with week passes. Its Center week is only valid off-peak.
func weekTariff() *Tariff {
	source := example("week-tariff.json")
	return must(Compile([]byte(strings.Replace(source, "18.00", `18.00, "off_peak_only": true`, 1))))
}

func commute(day int) []Tap { return rides("Harbor", 24*day+8, 24*day+17) }

func TestAStoredWeekEarnsItsPass(t *testing.T) {
	tariff, stored := weekTariff(), []byte("null")
	var bill Bill
	for day, want := range []Cents{720, 720, 720, 640} {
		var week *WeekSoFar
		if err := json.Unmarshal(stored, &week); err != nil {
			t.Fatal(err)
		}
		if bill = must(tariff.PriceDayInWeek(january(day), commute(day), nil, week)); bill.Total != want {
			t.Fatalf("day %d: got %+v", day, bill)
		}
		stored = must(json.Marshal(bill.Week))
	}

	want := []Purchase{{
		Name: "City week", IsPass: true, IsWeekPass: true, Zones: Zones{1, 2}, BasePrice: 2800, Credit: 2160,
		FirstUsed: at(3*24+8, 0), Rides: []int{0, 1},
	}}
	if !reflect.DeepEqual(bill.Purchases, want) || !reflect.DeepEqual(bill.Week, thursdaysWeek()) {
		t.Errorf("got %+v and %s", bill.Purchases, stored)
	}
}

func TestAHeldPassKeepsItsTermsAndCostsNothingOnALaterBill(t *testing.T) {
	tariff, week, next := sampleTariff(), thursdaysWeek(), thursdaysWeek()
	next.LastDay, next.Total, next.Passes[2].Credit = january(4), 2980, 2980
	want := []Purchase{{
		Name: "City week", IsPass: true, IsWeekPass: true, Zones: Zones{1, 2},
		FirstUsed: at(3*24+8, 0), Rides: []int{0}, PaidEarlier: true,
	}}

	// Goroutines may share the week too.
	var workers sync.WaitGroup
	for range 8 {
		workers.Add(1)
		go func() {
			defer workers.Done()
			bill, err := tariff.PriceDayInWeek(january(4), rides("Airport", 4*24+8), nil, week)
			if err != nil || bill.Total != 180 || !reflect.DeepEqual(bill.Purchases, want) || !reflect.DeepEqual(bill.Week, next) {
				t.Errorf("got %+v and %v", bill, err)
			}
		}()
	}
	workers.Wait()
}

func TestPriceDayStartsTheWeekAfresh(t *testing.T) {
	tariff := weekTariff()
	want := must(tariff.PriceDayInWeek(january(7), commute(7), nil, thursdaysWeek()))
	if got := must(tariff.PriceDay(january(7), commute(7))); !reflect.DeepEqual(got, want) || got.Week.Total != 720 {
		t.Errorf("got %+v\nwant %+v", got, want)
	}
}

func TestAStoredBillWithoutWeekPassesHasNoFieldsForThem(t *testing.T) {
	stored := string(must(json.Marshal(must(sampleTariff().PriceDay(monday, commute(0))))))
	if strings.Contains(stored, "Week") || strings.Contains(stored, "Credit") {
		t.Errorf("got %s", stored)
	}
}

func TestBadWeeksAreRefusedLast(t *testing.T) {
	tariff, friday := weekTariff(), january(4)
	for i, damage := range []func(*WeekSoFar){
		func(w *WeekSoFar) { *w = WeekSoFar{} },
		func(w *WeekSoFar) { w.LastDay = friday },
		func(w *WeekSoFar) { w.LastDay = Date{2026, time.February, 29} },
		func(w *WeekSoFar) { w.Total = -1 },
		func(w *WeekSoFar) { w.Total = 2799 },
		func(w *WeekSoFar) { w.Passes, w.Held = nil, nil },
		func(w *WeekSoFar) { w.Passes[1].Name = "" },
		func(w *WeekSoFar) { w.Passes[1].Name = "\xff" },
		func(w *WeekSoFar) { w.Passes[1].Zones = Zones{2, 1} },
		func(w *WeekSoFar) { w.Passes[0].Price = -1 },
		func(w *WeekSoFar) { w.Passes[0].Price = 100_000_000_001 },
		func(w *WeekSoFar) { w.Passes[1].Credit = -1 },
		func(w *WeekSoFar) { w.Passes[1].Credit = 2801 },
		func(w *WeekSoFar) { w.Passes[1].Credit = math.MaxInt64 },
		func(w *WeekSoFar) { w.Passes[1].Upgrades[0].Price = -1 },
		func(w *WeekSoFar) { w.Passes[1].Upgrades[0].AllowsPeak = false },
		func(w *WeekSoFar) { w.Held.Pass = -1 },
		func(w *WeekSoFar) { w.Held.Pass = 3 },
		func(w *WeekSoFar) { w.Held.Pass = math.MaxInt },
		func(w *WeekSoFar) { w.Held.FirstUsed = at(4*24+4, 0) },
		func(w *WeekSoFar) { w.Held.FirstUsed = time.Unix(w.Held.FirstUsed.Unix()+1<<58, 0) },
		func(w *WeekSoFar) { w.Held.FirstUsed = time.Unix(w.Held.FirstUsed.Unix()-1<<58, 0) },
	} {
		week := thursdaysWeek()
		damage(week)
		if _, err := tariff.PriceDayInWeek(friday, commute(4), nil, week); !errors.Is(err, ErrInvalidWeek) {
			t.Errorf("case %d: got %v", i, err)
		}
		if _, err := tariff.PriceDayInWeek(friday, commute(4), []RunningTicket{{}}, week); !errors.Is(err, ErrInvalidTicket) {
			t.Errorf("case %d with a bad ticket: got %v", i, err)
		}
	}
}

func TestAWeeksTotalDoesNotWrapAround(t *testing.T) {
	week := thursdaysWeek()
	week.Total = math.MaxInt64
	if bill, err := weekTariff().PriceDayInWeek(january(4), rides("Airport", 4*24+8), nil, week); err == nil {
		t.Errorf("got %+v", bill.Week)
	}
}
