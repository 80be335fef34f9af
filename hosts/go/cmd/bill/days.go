package main

import (
	"slices"
	"time"

	"backoffice/fares"
)

// serviceDay counts days from 1 January 1970, so the next day is one more.
type serviceDay int

const secondsInDay = 24 * 60 * 60

// The library prices no day before this one, though a log can have a tap that's earlier.
var firstDay = dayOf(time.Date(0, time.January, 1, 0, 0, 0, 0, time.UTC))

// dayOf returns the day that's named for this time's date in UTC.
func dayOf(at time.Time) serviceDay {
	return serviceDay(at.Truncate(secondsInDay*time.Second).Unix() / secondsInDay)
}

func (d serviceDay) midnight() time.Time { return time.Unix(int64(d)*secondsInDay, 0).UTC() }
func (d serviceDay) date() fares.Date    { return fares.DateOf(d.midnight()) }
func (d serviceDay) String() string      { return d.midnight().Format(time.DateOnly) }

// monday returns the first day of this one's week.
func (d serviceDay) monday() serviceDay { return d - serviceDay((d.midnight().Weekday()+6)%7) }

// window has the times of the taps that a day is priced from.
type window struct{ from, until time.Time }

// calendar finds the days that taps belong to. It asks the tariff for each day's window only once.
type calendar struct {
	tariff  *fares.Tariff
	windows map[serviceDay]window
}

func newCalendar(tariff *fares.Tariff) calendar {
	return calendar{tariff, map[serviceDay]window{}}
}

func (c calendar) window(day serviceDay) (window, error) {
	if known, ok := c.windows[day]; ok {
		return known, nil
	}
	from, until, err := c.tariff.TapWindow(day.date())
	if err != nil {
		return window{}, err
	}
	c.windows[day] = window{from, until}
	return window{from, until}, nil
}

// dayOfTaps has all of one card's taps in a day's window.
type dayOfTaps struct {
	day  serviceDay
	taps []fares.Tap
}

// daysBefore returns the days before `today` that have any of these taps, earliest first.
func (c calendar) daysBefore(today serviceDay, sorted []fares.Tap) (days []dayOfTaps, err error) {
	for day := firstDay; len(sorted) > 0; day++ {
		day, err = c.skipEmptyDays(day, today, sorted[0].At)
		if err != nil || day >= today {
			return days, err
		}
		window, err := c.window(day)
		if err != nil {
			return nil, err
		}
		_, sorted = cut(sorted, window.from)
		if taps, _ := cut(sorted, window.until); len(taps) > 0 {
			days = append(days, dayOfTaps{day, taps})
		}
	}
	return days, nil
}

// skipEmptyDays returns a day from `first` to `last`, passing over only days whose windows are over
// before the next tap. That may be years away, so this counts back from the tap's own date.
func (c calendar) skipEmptyDays(first, last serviceDay, nextTap time.Time) (serviceDay, error) {
	for day := min(dayOf(nextTap), last); day > first; day-- {
		before, err := c.window(day - 1)
		if err != nil || !nextTap.Before(before.until) {
			return day, err
		}
	}
	return first, nil
}

func cut(sorted []fares.Tap, at time.Time) (before, rest []fares.Tap) {
	count, _ := slices.BinarySearchFunc(sorted, at, func(tap fares.Tap, at time.Time) int { return tap.At.Compare(at) })
	return sorted[:count], sorted[count:]
}
