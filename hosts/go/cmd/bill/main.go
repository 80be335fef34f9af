// Bill prints each card's bill for one service day, from a log of taps.
//
//	bill TARIFF.json YYYY-MM-DD < TAPS.csv
//
// Each line of the log has a card, an RFC 3339 time, "entry" or "exit", and a stop. The log may be
// in any order, and may cover other days too. Its earlier days give each card's running tickets and
// its week so far.
package main

import (
	"bufio"
	"encoding/csv"
	"errors"
	"fmt"
	"io"
	"maps"
	"os"
	"slices"
	"strings"
	"time"
	"unicode"

	"backoffice/fares"
)

func main() {
	if err := run(os.Args[1:], os.Stdin, os.Stdout); err != nil {
		fmt.Fprintln(os.Stderr, err)
		os.Exit(1)
	}
}

func run(args []string, log io.Reader, output io.Writer) error {
	if len(args) != 2 {
		return errors.New("usage: bill TARIFF.json YYYY-MM-DD < TAPS.csv")
	}
	source, err := os.ReadFile(args[0])
	if err != nil {
		return err
	}
	tariff, err := fares.Compile(source)
	if err != nil {
		return err
	}
	midnight, err := time.Parse(time.DateOnly, args[1])
	if err != nil {
		return err
	}
	date := fares.DateOf(midnight)
	from, until, err := tariff.TapWindow(date)
	if err != nil {
		return err
	}
	cards, err := readTaps(log, until)
	if err != nil {
		return err
	}
	return printBills(output, tariff, date, from, cards)
}

// readTaps returns each card's taps before `until`.
func readTaps(log io.Reader, until time.Time) (map[string][]fares.Tap, error) {
	reader := csv.NewReader(log)
	reader.FieldsPerRecord = 4
	cards := map[string][]fares.Tap{}
	for {
		row, err := reader.Read()
		if err == io.EOF {
			return cards, nil
		}
		if err != nil {
			return nil, err
		}
		card, timestamp, kind, stop := strings.TrimFunc(row[0], isUnseen), row[1], row[2], row[3]
		if card == "" {
			line, _ := reader.FieldPos(0)
			return nil, fmt.Errorf("line %d: the card is blank", line)
		}
		at, err := time.Parse(time.RFC3339, timestamp)
		if err != nil {
			line, _ := reader.FieldPos(1)
			return nil, fmt.Errorf("line %d: %w", line, err)
		}
		if at.Before(until) {
			cards[card] = append(cards[card], fares.Tap{At: at, Kind: fares.TapKind(kind), Stop: stop})
		}
	}
}

// isUnseen matches spaces, byte-order marks and the like. One beside a card's name would split its
// taps between two bills, each with a missing tap.
func isUnseen(char rune) bool {
	return char == ' ' || !unicode.IsPrint(char)
}

// printBills bills the cards with a tap in the date's window, which starts at `from`. It goes on past
// a card that can't be priced, and reports all such cards at the end.
func printBills(output io.Writer, tariff *fares.Tariff, date fares.Date, from time.Time, cards map[string][]fares.Tap) error {
	buffered := bufio.NewWriter(output)
	var problems []error
	for _, card := range slices.Sorted(maps.Keys(cards)) {
		taps := cards[card]
		slices.SortStableFunc(taps, func(a, b fares.Tap) int { return a.At.Compare(b.At) })
		_, today := cut(taps, from)
		if len(today) == 0 {
			continue
		}
		var bill fares.Bill
		last, err := lastBill(tariff, date, taps)
		if err == nil {
			bill, err = tariff.PriceDayInWeek(date, today, last.Running, last.Week)
		}
		if err != nil {
			problems = append(problems, fmt.Errorf("card %s: %w", card, err))
			continue
		}
		fmt.Fprintf(buffered, "%s owes %v\n", card, bill.Total)
		for _, charge := range bill.Charges {
			fmt.Fprintf(buffered, "%6v  %s\n", charge.Amount, charge.Explanation)
		}
		if bill.Week != nil {
			fmt.Fprintf(buffered, "  week so far %v\n", bill.Week.Total)
		}
	}
	return errors.Join(append(problems, buffered.Flush())...)
}

// lastBill prices a card's days before `date`, each with what the one before hands on, and returns
// the last bill, or an empty one. It skips the days with no taps, since the library ignores a ticket
// or a week that has run out meanwhile.
func lastBill(tariff *fares.Tariff, date fares.Date, sorted []fares.Tap) (fares.Bill, error) {
	var last fares.Bill
	end := time.Date(date.Year, date.Month, date.Day, 0, 0, 0, 0, time.UTC)
	for day := time.Date(0, time.January, 1, 0, 0, 0, 0, time.UTC); len(sorted) > 0; day = day.Add(oneDay) {
		// In any time zone, a tap's service day is at most two days before its date in UTC.
		if earliest := sorted[0].At.UTC().Truncate(oneDay).Add(-2 * oneDay); day.Before(earliest) {
			day = earliest
		}
		if !day.Before(end) {
			break
		}
		from, until, err := tariff.TapWindow(fares.DateOf(day))
		if err != nil {
			return fares.Bill{}, err
		}
		_, sorted = cut(sorted, from)
		taps, _ := cut(sorted, until)
		if len(taps) == 0 {
			continue
		}
		bill, err := tariff.PriceDayInWeek(fares.DateOf(day), taps, last.Running, last.Week)
		if errors.Is(err, fares.ErrUnknownStop) || errors.Is(err, fares.ErrInvalidTap) {
			continue // A refused day counts as one with no rides.
		}
		if err != nil {
			return fares.Bill{}, err
		}
		last = bill
	}
	return last, nil
}

const oneDay = 24 * time.Hour

func cut(sorted []fares.Tap, at time.Time) (before, rest []fares.Tap) {
	count, _ := slices.BinarySearchFunc(sorted, at, func(tap fares.Tap, at time.Time) int { return tap.At.Compare(at) })
	return sorted[:count], sorted[count:]
}
