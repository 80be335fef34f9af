// Bill prints each card's bill for one service day, from a log of taps.
//
//	bill TARIFF.json YYYY-MM-DD < TAPS.csv
//
// Each line of the log has a card, an RFC 3339 time, "entry" or "exit", and a stop. The log may be
// in any order, and may cover other days too. Its earlier days give each card's running tickets and
// its week so far, and a bill ends by naming those of its week that were refused.
package main

import (
	"bufio"
	"errors"
	"fmt"
	"io"
	"maps"
	"os"
	"slices"
	"time"

	"backoffice/fares"
)

func main() {
	if err := run(os.Args[1:], os.Stdin, os.Stdout); err != nil {
		fmt.Fprintln(os.Stderr, err)
		os.Exit(1)
	}
}

func run(args []string, log io.Reader, output io.Writer) error {
	if len(args) != 2 {
		return errors.New("usage: bill TARIFF.json YYYY-MM-DD < TAPS.csv")
	}
	source, err := os.ReadFile(args[0])
	if err != nil {
		return err
	}
	tariff, err := fares.Compile(source)
	if err != nil {
		return err
	}
	midnight, err := time.Parse(time.DateOnly, args[1])
	if err != nil {
		return err
	}
	date := fares.DateOf(midnight)
	from, until, err := tariff.TapWindow(date)
	if err != nil {
		return err
	}
	cards, err := readTaps(log, until)
	if err != nil {
		return err
	}
	return printBills(output, tariff, date, from, until.Sub(midnight), cards)
}

// printBills bills the cards with a tap in the date's window, which starts at `from` and ends `reach`
// after the date begins in UTC. It goes on past a card that can't be priced, and reports all such
// cards at the end.
func printBills(output io.Writer, tariff *fares.Tariff, date fares.Date, from time.Time, reach time.Duration, cards map[string][]fares.Tap) error {
	buffered := bufio.NewWriter(output)
	var problems []error
	for _, card := range slices.Sorted(maps.Keys(cards)) {
		taps := cards[card]
		_, today := cut(taps, from)
		if len(today) == 0 {
			continue
		}
		var bill fares.Bill
		last, leftOut, err := lastBill(tariff, date, reach, taps)
		if err == nil {
			bill, err = tariff.PriceDayInWeek(date, today, last.Running, last.Week)
		}
		if err != nil {
			problems = append(problems, fmt.Errorf("card %s: %w", card, err))
			continue
		}
		fmt.Fprintf(buffered, "%s owes %v\n", card, bill.Total)
		for _, charge := range bill.Charges {
			fmt.Fprintf(buffered, "%6v  %s\n", charge.Amount, charge.Explanation)
		}
		if bill.Week != nil {
			fmt.Fprintf(buffered, "  week so far %v\n", bill.Week.Total)
		}
		for _, day := range leftOut {
			fmt.Fprintf(buffered, "  leaves out %s: %v\n", day.date.Format(time.DateOnly), day.reason)
		}
	}
	return errors.Join(append(problems, buffered.Flush())...)
}

type refusedDay struct {
	date   time.Time
	reason error
}

// lastBill prices a card's days before `date`, each with what the one before hands on, and returns
// the last bill, or an empty one, and the refused days that the date's bill has to name. It skips the
// days with no taps, since the library ignores a ticket or a week that has run out meanwhile.
func lastBill(tariff *fares.Tariff, date fares.Date, reach time.Duration, sorted []fares.Tap) (last fares.Bill, leftOut []refusedDay, err error) {
	end := time.Date(date.Year, date.Month, date.Day, 0, 0, 0, 0, time.UTC)
	sinceMonday := (int(end.Weekday()) + 6) % 7
	firstNamed := end.AddDate(0, 0, -max(sinceMonday, 1)) // A Monday looks back to Sunday.
	for day := time.Date(0, time.January, 1, 0, 0, 0, 0, time.UTC); len(sorted) > 0; day = day.Add(oneDay) {
		// No earlier day's window has this tap, even if the time zone has since moved by two days.
		if earliest := sorted[0].At.UTC().Add(-reach).Truncate(oneDay).Add(-oneDay); day.Before(earliest) {
			day = earliest
		}
		if !day.Before(end) {
			break
		}
		from, until, err := tariff.TapWindow(fares.DateOf(day))
		if err != nil {
			return fares.Bill{}, nil, err
		}
		_, sorted = cut(sorted, from)
		taps, _ := cut(sorted, until)
		if len(taps) == 0 {
			continue
		}
		bill, err := tariff.PriceDayInWeek(fares.DateOf(day), taps, last.Running, last.Week)
		if errors.Is(err, fares.ErrUnknownStop) || errors.Is(err, fares.ErrInvalidTap) {
			if !day.Before(firstNamed) {
				leftOut = append(leftOut, refusedDay{day, err})
			}
			continue // A refused day counts as one with no rides.
		}
		if err != nil {
			return fares.Bill{}, nil, err
		}
		last = bill
	}
	return last, leftOut, nil
}

const oneDay = 24 * time.Hour

func cut(sorted []fares.Tap, at time.Time) (before, rest []fares.Tap) {
	count, _ := slices.BinarySearchFunc(sorted, at, func(tap fares.Tap, at time.Time) int { return tap.At.Compare(at) })
	return sorted[:count], sorted[count:]
}
