package fares

import (
	"math/rand/v2"
	"reflect"
	"runtime"
	"slices"
	"sync"
	"testing"
	"time"
)

// randomDay spreads rides over the service day, and loses one tap in twenty.
func randomDay(seed uint64, rides int) []Tap {
	stops := []string{"Central", "Museum", "Harbor", "University", "Airport"}
	rng := rand.New(rand.NewPCG(seed, 0))
	slot := 24 * time.Hour / time.Duration(rides)
	var taps []Tap
	for i := range rides {
		start := at(4, 0).Add(slot*time.Duration(i) + time.Duration(rng.Int64N(int64(slot/2))))
		taps = append(taps,
			Tap{start, Entry, stops[rng.IntN(len(stops))]},
			Tap{start.Add(min(slot/2, 20*time.Minute)), Exit, stops[rng.IntN(len(stops))]})
	}
	return slices.DeleteFunc(taps, func(Tap) bool { return rng.IntN(20) == 0 })
}

func TestGoroutinesShareATariff(t *testing.T) {
	// Only a copy is kept, which has to survive the collections below.
	tariff := *sampleTariff()
	want := make([]Bill, 200)
	for card := range want {
		want[card] = must(tariff.PriceDay(monday, randomDay(uint64(card), 1+card%12)))
	}

	var workers sync.WaitGroup
	for worker := range uint64(8) {
		workers.Add(1)
		go func() {
			defer workers.Done()
			rng := rand.New(rand.NewPCG(worker, 1))
			for card := range want {
				if card%50 == 0 {
					sampleTariff()
					runtime.GC()
				}
				taps := randomDay(uint64(card), 1+card%12)
				rng.Shuffle(len(taps), func(i, j int) { taps[i], taps[j] = taps[j], taps[i] })
				if got, err := tariff.PriceDay(monday, taps); err != nil || !reflect.DeepEqual(got, want[card]) {
					t.Errorf("card %d: got %+v and %v", card, got, err)
				}
			}
		}()
	}
	workers.Wait()
}

func TestARideEveryMinuteCostsOnePass(t *testing.T) {
	bill := must(sampleTariff().PriceDay(monday, randomDay(1, 24*60)))
	if bill.Total != 1200 || len(bill.Purchases) != 1 || len(bill.Purchases[0].Rides) != len(bill.Charges) {
		t.Errorf("got %v for %d purchases", bill.Total, len(bill.Purchases))
	}
}

func BenchmarkFourRides(b *testing.B) {
	tariff, taps := sampleTariff(), randomDay(1, 4)
	for b.Loop() {
		must(tariff.PriceDay(monday, taps))
	}
}
