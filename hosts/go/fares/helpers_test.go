package fares

import (
	"os"
	"time"
)

func must[T any](value T, err error) T {
	if err != nil {
		panic(err)
	}
	return value
}

var monday, tuesday = Date{2027, time.January, 4}, Date{2027, time.January, 5}

// january counts days from Monday the 4th.
func january(day int) Date { return Date{2027, time.January, 4 + day} }

// at is a local time on that Monday, in the sample tariff's time zone.
func at(hour, minute int) time.Time {
	return time.Date(2027, time.January, 4, hour-1, minute, 0, 0, time.UTC)
}

// example returns the text of a file in examples/.
func example(name string) string { return string(must(os.ReadFile("../../../examples/" + name))) }

func sampleTariff() *Tariff {
	return must(Compile([]byte(example("tariff.json"))))
}

// rides go from Central, at hours that are counted from the start of Monday.
func rides(to string, hours ...int) (taps []Tap) {
	for _, hour := range hours {
		taps = append(taps, Tap{at(hour, 0), Entry, "Central"}, Tap{at(hour, 10), Exit, to})
	}
	return taps
}

// visitorTicket was first used at this hour on Monday.
func visitorTicket(hour int, surcharge Cents) RunningTicket {
	return RunningTicket{
		Name: "Visitor ticket", FirstUsed: at(hour, 0), TransferMinutes: 4320, Zones: Zones{1, 2},
		AllowsPeak: surcharge > 0, BasePrice: 500, PeakSurcharge: surcharge,
		Upgrades: []UpgradeTerms{{Name: "Extension", Price: 120, Zones: Zones{1, 3}, AllowsPeak: surcharge > 0}},
	}
}

// thursdaysWeek is what four days of commutes leave.
func thursdaysWeek() *WeekSoFar {
	extension := UpgradeTerms{Name: "Airport extension", Price: 180, Zones: Zones{1, 3}, AllowsPeak: true}
	return &WeekSoFar{
		LastDay: january(3),
		Total:   2800,
		Passes: []WeekPass{
			{Name: "Center week", Zones: Zones{1, 1}, Price: 1800, Upgrades: []UpgradeTerms{}},
			{Name: "City week", Zones: Zones{1, 2}, AllowsPeak: true, Price: 2800, Upgrades: []UpgradeTerms{extension}, Credit: 2800},
			{Name: "Region week", Zones: Zones{1, 3}, AllowsPeak: true, Price: 4000, Upgrades: []UpgradeTerms{}, Credit: 2800},
		},
		Held: &HeldPass{Pass: 1, FirstUsed: at(3*24+8, 0)},
	}
}
