package fares

import (
	"errors"
	"fmt"
	"time"
)

// Test for these with errors.Is.
var (
	ErrInvalidTariff = errors.New("invalid tariff")
	ErrInvalidDate   = errors.New("invalid date")
	ErrInvalidTap    = errors.New("tap is neither an entry nor an exit")
	ErrUnknownStop   = errors.New("unknown stop")
	ErrTapOutsideDay = errors.New("tap is too far from the service day")
	ErrInvalidTicket = errors.New("running ticket isn't from an earlier day's bill")
	ErrInvalidWeek   = errors.New("week so far isn't from an earlier day's bill")
)

// Cents is an amount of money, in hundredths of the tariff's currency.
type Cents int64

func (c Cents) String() string {
	if c < 0 {
		return fmt.Sprintf("-%d.%02d", -(c / 100), -(c % 100))
	}
	return fmt.Sprintf("%d.%02d", c/100, c%100)
}

// Date names a service day by the local date on which it starts.
type Date struct {
	Year  int
	Month time.Month
	Day   int
}

// DateOf returns t's date in t's own location.
func DateOf(t time.Time) Date {
	return Date{t.Year(), t.Month(), t.Day()}
}

type TapKind string

const (
	Entry TapKind = "entry"
	Exit  TapKind = "exit"
)

// Tap is one touch of a card on a reader. Its time is kept to the microsecond.
type Tap struct {
	At   time.Time
	Kind TapKind
	Stop string
}

// Zones is a run of neighboring zones, with both ends included.
type Zones struct{ Low, High int64 }

// Bill is what a card owes for one service day. Its times are in UTC.
type Bill struct {
	Total     Cents
	Purchases []Purchase
	Charges   []Charge        // One for each ride, in order of time.
	Running   []RunningTicket // To hand in for the next service day. Nil if there are none.
	Week      *WeekSoFar      `json:",omitempty"` // To hand in too. Nil until the week has started.
}

// RunningTicket is a ticket whose transfer window reaches into a later service day, with the terms
// on which it was bought. It's plain data, and can be stored as JSON.
type RunningTicket struct {
	Name            string
	FirstUsed       time.Time // Kept to the microsecond. The window is counted from its whole second.
	TransferMinutes uint16
	Zones           Zones
	AllowsPeak      bool // False if it has a surcharge that wasn't paid.
	BasePrice       Cents
	PeakSurcharge   Cents // What was paid.
	Upgrades        []UpgradeTerms
}

// WeekSoFar is a card's week, from its first day with a ride and a week pass on sale. It's plain
// data, and can be stored as JSON.
type WeekSoFar struct {
	LastDay Date       // The day of the bill that gave it.
	Total   Cents      // What its bills come to.
	Passes  []WeekPass // Those that were on sale on its first day, in the tariff's order.
	Held    *HeldPass  // Nil if none has been bought.
}

// WeekPass has the terms that a week started with, and the credit that comes off its price.
type WeekPass struct {
	Name       string
	Zones      Zones
	AllowsPeak bool
	Price      Cents
	Upgrades   []UpgradeTerms
	Credit     Cents
}

type HeldPass struct {
	Pass      int // A position in the week's Passes.
	FirstUsed time.Time
}

// UpgradeTerms says where and when a running ticket or a week pass is valid for a ride that pays
// this price.
type UpgradeTerms struct {
	Name       string
	Price      Cents
	Zones      Zones
	AllowsPeak bool
}

// Purchase is a ticket, a day pass or a week pass. The rides on one ticket are a journey.
type Purchase struct {
	Name          string
	IsPass        bool // It's a day pass or a week pass.
	Zones         Zones
	BasePrice     Cents
	PeakSurcharge Cents
	FirstUsed     time.Time
	Rides         []int // Positions in the bill's Charges.
	PaidEarlier   bool  // It's a running ticket or a held week pass, so both of its prices are 0 on this bill.
	IsWeekPass    bool  `json:",omitempty"`
	Credit        Cents `json:",omitempty"` // What came off a week pass's BasePrice on this bill.
}

// Charge is what one ride pays: its upgrade, its entry fee, and its fare if it's the first to use that.
type Charge struct {
	Ride        Ride
	Purchase    int      // A position in the bill's Purchases.
	Upgrade     *Upgrade // Nil if the ride needs none.
	Amount      Cents
	Explanation string
	EntryFee    Cents `json:",omitempty"` // The part of Amount that's the fee at Ride.Entry's stop.
}

type Ride struct {
	Entry, Exit *Tap // Nil if that tap is missing.
	Start       time.Time
	Zones       Zones
	IsPeak      bool
}

type Upgrade struct {
	Name  string
	Price Cents
}
