// Days prices one card's Monday and Tuesday.
package main

import (
	"fmt"
	"log"
	"os"
	"time"

	"backoffice/fares"
)

func main() {
	source, err := os.ReadFile("../../examples/week-tariff.json")
	check(err)
	tariff, err := fares.Compile(source)
	check(err)

	// The first ride is just before Monday's service day ends, and the second is just after.
	start := time.Date(2027, time.January, 5, 3, 45, 0, 0, time.FixedZone("CET", 3600))
	history := []fares.Tap{
		{At: start, Kind: fares.Entry, Stop: "Central"},
		{At: start.Add(10 * time.Minute), Kind: fares.Exit, Stop: "Museum"},
		{At: start.Add(20 * time.Minute), Kind: fares.Entry, Stop: "Museum"},
		{At: start.Add(30 * time.Minute), Kind: fares.Exit, Stop: "Central"},
	}

	var last fares.Bill // A back office stores this bill's Running and Week for each card.
	for day := 4; day <= 5; day++ {
		date := fares.Date{Year: 2027, Month: time.January, Day: day}
		from, until, err := tariff.TapWindow(date)
		check(err)
		var taps []fares.Tap
		for _, tap := range history {
			if !tap.At.Before(from) && tap.At.Before(until) {
				taps = append(taps, tap)
			}
		}

		bill, err := tariff.PriceDayInWeek(date, taps, last.Running, last.Week)
		check(err)
		fmt.Printf("January %d costs %v\n", day, bill.Total)
		for _, charge := range bill.Charges {
			fmt.Printf("  %s\n", charge.Explanation)
		}
		last = bill
	}
}

func check(err error) {
	if err != nil {
		log.Fatal(err)
	}
}
