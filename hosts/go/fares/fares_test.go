package fares

import (
	"errors"
	"fmt"
	"reflect"
	"testing"
	"time"
)

func TestEveryFieldOfABillArrives(t *testing.T) {
	taps := []Tap{
		{at(8, 0), Entry, "Central"}, {at(8, 20), Exit, "Harbor"},
		{at(9, 45), Entry, "Harbor"},
	}
	want := Bill{
		Total: 550,
		Purchases: []Purchase{{
			Name: "Region ticket", Zones: Zones{1, 3}, BasePrice: 450, PeakSurcharge: 100,
			FirstUsed: at(8, 0), Rides: []int{0, 1},
		}},
		Charges: []Charge{{
			Ride:   Ride{Entry: &taps[0], Exit: &taps[1], Start: at(8, 0), Zones: Zones{1, 2}, IsPeak: true},
			Amount: 550,
			Explanation: "08:00 Central to Harbor (zones 1-2, peak): bought the Region ticket for 4.50 " +
				"plus a peak surcharge of 1.00, to cover 2 rides.",
		}, {
			Ride: Ride{Entry: &taps[2], Start: at(9, 45), Zones: Zones{1, 3}},
			Explanation: "09:45 from Harbor with no exit tap (counted as zones 1-3, off-peak): " +
				"transfer on the Region ticket from 08:00.",
		}},
	}
	if got := must(sampleTariff().PriceDay(monday, taps)); !reflect.DeepEqual(got, want) {
		t.Errorf("got %+v\nwant %+v", got, want)
	}
}

func TestAPassWithAnUpgrade(t *testing.T) {
	bill := must(sampleTariff().PriceDay(monday, []Tap{
		{at(7, 0), Entry, "Airport"}, {at(7, 20), Exit, "Harbor"},
		{at(10, 0), Entry, "Harbor"}, {at(10, 20), Exit, "Central"},
		{at(13, 0), Entry, "Central"}, {at(13, 20), Exit, "Harbor"},
		{at(17, 0), Entry, "Harbor"}, {at(17, 20), Exit, "Museum"},
	}))
	last := bill.Charges[3]
	if bill.Total != 990 || last.Purchase != 1 || !bill.Purchases[1].IsPass ||
		!reflect.DeepEqual(last.Upgrade, &Upgrade{"Peak step-up", 150}) {
		t.Errorf("got %+v", bill)
	}
}

func TestNoTapsCostNothing(t *testing.T) {
	if bill := must(sampleTariff().PriceDay(monday, nil)); bill.Total != 0 || len(bill.Charges) != 0 {
		t.Errorf("got %+v", bill)
	}
}

func TestTapWindow(t *testing.T) {
	from, until, err := sampleTariff().TapWindow(monday)
	if err != nil || !from.Equal(at(1, 29)) || !until.Equal(at(24+6, 30)) {
		t.Errorf("got %v to %v, and %v", from, until, err)
	}
}

func TestBadTariffsAreRefused(t *testing.T) {
	for _, source := range [][]byte{nil, []byte("{}"), []byte("\xff")} {
		if _, err := Compile(source); !errors.Is(err, ErrInvalidTariff) {
			t.Errorf("%q: got %v", source, err)
		}
	}
}

func TestBadTapsAreRefused(t *testing.T) {
	tariff := sampleTariff()
	wrapsToMonday := time.Unix(at(8, 0).Unix()+1<<58, 0)
	for tap, want := range map[Tap]error{
		{at(8, 0), Entry, "Moon"}:         ErrUnknownStop,
		{at(8, 0), Entry, ""}:             ErrUnknownStop,
		{at(8, 0), Entry, "\xff"}:         ErrUnknownStop,
		{at(8, 0), "", "Central"}:         ErrInvalidTap,
		{at(1, 28), Entry, "Central"}:     ErrTapOutsideDay,
		{time.Time{}, Entry, "Central"}:   ErrTapOutsideDay,
		{wrapsToMonday, Entry, "Central"}: ErrTapOutsideDay,
	} {
		if _, err := tariff.PriceDay(monday, []Tap{tap}); !errors.Is(err, want) {
			t.Errorf("%v: got %v, want %v", tap, err, want)
		}
	}
}

func TestAnUnknownStopRefusesOnlyItsOwnDayWhateverItsName(t *testing.T) {
	tariff := sampleTariff()
	stops := []string{"Stadium", ""}
	for last := range 256 {
		stops = append(stops, "Central"+string([]byte{byte(last)}))
	}
	for _, stop := range stops {
		// The second entry is a repeat, so the ride is Monday's.
		taps := []Tap{{at(24+3, 59), Entry, stop}, {at(24+4, 0), Entry, stop}, {at(24+4, 10), Exit, "Museum"}}
		if _, err := tariff.PriceDay(monday, taps); fmt.Sprint(err) != fmt.Sprintf("unknown stop: %q", stop) {
			t.Fatalf("%q on Monday: got %v", stop, err)
		}
		if bill, err := tariff.PriceDay(tuesday, taps); err != nil || len(bill.Charges) != 0 {
			t.Fatalf("%q on Tuesday: got %+v and %v", stop, bill, err)
		}

		taps[0].Stop += "\xff"
		if _, err := tariff.PriceDay(tuesday, taps); !errors.Is(err, ErrUnknownStop) {
			t.Fatalf("%q after another stop: got %v", stop, err)
		}
	}
}

func TestBadDatesAreRefused(t *testing.T) {
	tariff := sampleTariff()
	for _, date := range []Date{{}, {2027, time.February, 29}, {9999, time.December, 31}, {10000, 1, 1}} {
		if _, err := tariff.PriceDay(date, nil); !errors.Is(err, ErrInvalidDate) {
			t.Errorf("PriceDay(%v): got %v", date, err)
		}
		if _, _, err := tariff.TapWindow(date); !errors.Is(err, ErrInvalidDate) {
			t.Errorf("TapWindow(%v): got %v", date, err)
		}
	}
}

func TestCentsPrintAsMoney(t *testing.T) {
	for amount, want := range map[Cents]string{0: "0.00", 1205: "12.05", -5: "-0.05"} {
		if amount.String() != want {
			t.Errorf("got %v, want %v", amount, want)
		}
	}
}
