// Bill prints each card's bill for one service day, from a log of taps.
//
//	bill TARIFF.json YYYY-MM-DD < TAPS.csv
//
// Each line of the log has a card, an RFC 3339 time, "entry" or "exit", and a stop. The log may be
// in any order, and may cover other days too. Its earlier days give each card's running tickets and
// its week so far, and a bill ends by naming those of its week that were refused.
package main

import (
	"bufio"
	"errors"
	"fmt"
	"io"
	"maps"
	"os"
	"slices"
	"time"

	"backoffice/fares"
)

func main() {
	if err := run(os.Args[1:], os.Stdin, os.Stdout); err != nil {
		fmt.Fprintln(os.Stderr, err)
		os.Exit(1)
	}
}

func run(args []string, log io.Reader, output io.Writer) error {
	if len(args) != 2 {
		return errors.New("usage: bill TARIFF.json YYYY-MM-DD < TAPS.csv")
	}
	source, err := os.ReadFile(args[0])
	if err != nil {
		return err
	}
	tariff, err := fares.Compile(source)
	if err != nil {
		return err
	}
	midnight, err := time.Parse(time.DateOnly, args[1])
	if err != nil {
		return err
	}
	return billCards(output, newCalendar(tariff), dayOf(midnight), log)
}

// billCards prints a bill for each card with a tap in today's window. It goes on past a card that
// can't be priced, and reports all such cards at the end.
func billCards(output io.Writer, calendar calendar, today serviceDay, log io.Reader) error {
	window, err := calendar.window(today)
	if err != nil {
		return err
	}
	cards, err := readTaps(log, window.until)
	if err != nil {
		return err
	}

	buffered := bufio.NewWriter(output)
	var problems []error
	for _, card := range slices.Sorted(maps.Keys(cards)) {
		_, taps := cut(cards[card], window.from)
		if len(taps) == 0 {
			continue
		}
		statement, err := statementFor(calendar, cards[card], dayOfTaps{today, taps})
		if err != nil {
			problems = append(problems, fmt.Errorf("card %s: %w", card, err))
			continue
		}
		statement.print(buffered, card)
	}
	return errors.Join(append(problems, buffered.Flush())...)
}
