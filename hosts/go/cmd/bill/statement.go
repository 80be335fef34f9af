package main

import (
	"errors"
	"fmt"
	"io"

	"backoffice/fares"
)

// statement is a card's bill for one day, with the refused days that it has to name.
type statement struct {
	bill    fares.Bill
	leftOut []refusedDay
}

type refusedDay struct {
	day    serviceDay
	reason error
}

// statementFor prices the earlier days of a card's history and then today, each with what the one
// before hands on. It can skip those with no taps, since the library ignores a ticket or a week that
// has run out meanwhile.
func statementFor(calendar calendar, history []fares.Tap, today dayOfTaps) (statement, error) {
	earlier, err := calendar.daysBefore(today.day, history)
	if err != nil {
		return statement{}, err
	}
	tariff := calendar.tariff
	firstNamed := min(today.day.monday(), today.day-1) // A Monday looks back to Sunday.
	var last fares.Bill
	var leftOut []refusedDay
	for _, past := range earlier {
		bill, err := tariff.PriceDayInWeek(past.day.date(), past.taps, last.Running, last.Week)
		switch {
		case err == nil:
			last = bill
		case errors.Is(err, fares.ErrUnknownStop), errors.Is(err, fares.ErrInvalidTap):
			// A refused day counts as one with no rides.
			if past.day >= firstNamed {
				leftOut = append(leftOut, refusedDay{past.day, err})
			}
		default:
			return statement{}, err
		}
	}
	bill, err := tariff.PriceDayInWeek(today.day.date(), today.taps, last.Running, last.Week)
	return statement{bill, leftOut}, err
}

func (s statement) print(output io.Writer, card string) {
	fmt.Fprintf(output, "%s owes %v\n", card, s.bill.Total)
	for _, charge := range s.bill.Charges {
		fmt.Fprintf(output, "%6v  %s\n", charge.Amount, charge.Explanation)
	}
	if s.bill.Week != nil {
		fmt.Fprintf(output, "  week so far %v\n", s.bill.Week.Total)
	}
	for _, refused := range s.leftOut {
		fmt.Fprintf(output, "  leaves out %v: %v\n", refused.day, refused.reason)
	}
}
