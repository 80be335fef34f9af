// Package fares finds the cheapest valid way to charge a day of a rider's taps.
//
// All of the pricing is done by the Stet library in lib/. This package only converts values.
package fares

// Keep every use of C in this file. cgo reports inconsistent definitions for the header's types if
// two files name them.

// #cgo LDFLAGS: ${SRCDIR}/lib/libfares.a
// #include <stdlib.h>
// #include "lib/fares.h"
// static int64_t max_price(void) { return fares_max_price; }
import "C"

import (
	_ "embed"
	"fmt"
	"runtime"
	"strconv"
	"strings"
	"time"
	"unicode/utf8"
	"unsafe"
)

// Embedding the archive makes Go's build cache notice when it changes.
//
//go:embed lib/libfares.a
var _ string

// Tariff is a compiled tariff. Any number of goroutines may use one at once, and the garbage
// collector frees it.
type Tariff struct{ owner *tariffOwner }

// tariffOwner is separate from Tariff so that a copy of a Tariff keeps the handle alive too.
type tariffOwner struct{ handle *C.fares_Tariff }

// Compile reads and checks a tariff's JSON.
func Compile(source []byte) (*Tariff, error) {
	text := C.fares_Bytes{data: (*C.uint8_t)(unsafe.SliceData(source)), size: C.size_t(len(source))}
	done, err := call(func(heap *C.fares_Heap, result *C.fares_TariffOrInvalidTariff) C.fares_TryStatus {
		return C.fares_try_Tariff_compile(heap, text, result)
	})
	if err != nil {
		return nil, err
	}
	value := unsafe.Pointer(&done.result.anon0)
	if done.result.kind != C.fares_TariffOrInvalidTariff_ok {
		defer done.free()
		return nil, fmt.Errorf("%w: %s", ErrInvalidTariff, goText(&(*C.fares_InvalidTariff)(value).reason))
	}

	owner := &tariffOwner{handle: (*C.fares_Tariff)(value)}
	runtime.AddCleanup(owner, outcome[C.fares_TariffOrInvalidTariff].free, done)
	return &Tariff{owner}, nil
}

// TapWindow returns the times of the taps that a day is priced from, from `from` to just before `until`.
// They reach past both ends of the service day, so that a ride which crosses one keeps both taps.
func (t *Tariff) TapWindow(date Date) (from, until time.Time, err error) {
	defer runtime.KeepAlive(t.owner)
	day, err := cDate(date)
	if err != nil {
		return from, until, err
	}
	done, err := call(func(heap *C.fares_Heap, result *C.fares_PeriodOrRefusal) C.fares_TryStatus {
		return C.fares_try_tap_window(heap, t.owner.handle, &day, result)
	})
	if err != nil {
		return from, until, err
	}
	defer done.free()

	value := unsafe.Pointer(&done.result.anon0)
	if done.result.kind != C.fares_PeriodOrRefusal_ok {
		return from, until, goRefusal((*C.fares_Refusal)(value))
	}
	window := (*C.fares_Period)(value)
	return goTime(window.from), goTime(window.until), nil
}

// PriceDay is PriceDayWith for a card that has no running tickets.
func (t *Tariff) PriceDay(date Date, taps []Tap) (Bill, error) {
	return t.PriceDayWith(date, taps, nil)
}

// PriceDayWith is PriceDayInWeek for a card that has no week so far.
func (t *Tariff) PriceDayWith(date Date, taps []Tap, running []RunningTicket) (Bill, error) {
	return t.PriceDayInWeek(date, taps, running, nil)
}

// PriceDayInWeek prices the rides that start on one service day. Pass all of one card's taps in
// TapWindow, in any order, and the running tickets and the week so far from its bill for the day before.
func (t *Tariff) PriceDayInWeek(date Date, taps []Tap, running []RunningTicket, week *WeekSoFar) (Bill, error) {
	defer runtime.KeepAlive(t.owner)
	day, err := cDate(date)
	if err != nil {
		return Bill{}, err
	}
	var pinner runtime.Pinner
	defer pinner.Unpin()
	given, err := cTaps(taps, &pinner)
	if err != nil {
		return Bill{}, err
	}
	held, soFar := cTickets(running, &pinner), cWeek(week, &pinner)
	done, err := call(func(heap *C.fares_Heap, result *C.fares_BillOrRefusal) C.fares_TryStatus {
		return C.fares_try_price_day(heap, t.owner.handle, &day, given, held, soFar, result)
	})
	if err != nil {
		return Bill{}, err
	}
	defer done.free()

	value := unsafe.Pointer(&done.result.anon0)
	if done.result.kind != C.fares_BillOrRefusal_ok {
		return Bill{}, goRefusal((*C.fares_Refusal)(value))
	}
	return goBill((*C.fares_Bill)(value)), nil
}

// outcome is a call's result, with the heap that holds all that it points to. Both are in C's
// memory, where they don't move.
type outcome[R any] struct {
	heap   *C.fares_Heap
	result *R
}

func (o outcome[R]) free() {
	C.fares_free_heap(o.heap)
	C.free(unsafe.Pointer(o.heap))
	C.free(unsafe.Pointer(o.result))
}

// call gives each call a heap of its own, so that one which panics can't take the tariff with it.
func call[R any](export func(*C.fares_Heap, *R) C.fares_TryStatus) (outcome[R], error) {
	// The reason that a call stopped is kept for its thread.
	runtime.LockOSThread()
	defer runtime.UnlockOSThread()

	done := outcome[R]{cNew[C.fares_Heap](), cNew[R]()}
	if export(done.heap, done.result) != C.fares_RETURNED {
		defer done.free()
		return outcome[R]{}, fmt.Errorf("the fares library stopped: %s", C.GoString(C.fares_stopped()))
	}
	return done, nil
}

// cNew uses cgo's malloc because, unlike calloc, that never returns nil.
func cNew[T any]() *T {
	var zero T
	block := C.malloc(C.size_t(unsafe.Sizeof(zero)))
	clear(unsafe.Slice((*byte)(block), unsafe.Sizeof(zero)))
	return (*T)(block)
}

func cDate(date Date) (C.fares_Date, error) {
	normalized := DateOf(time.Date(date.Year, date.Month, date.Day, 0, 0, 0, 0, time.UTC))
	if date != normalized || date.Year < 0 || date.Year > 9999 {
		return C.fares_Date{}, fmt.Errorf("%w: %d-%02d-%02d", ErrInvalidDate, date.Year, date.Month, date.Day)
	}
	return C.fares_Date{year: C.int64_t(date.Year), month: C.int64_t(date.Month), day: C.int64_t(date.Day)}, nil
}

var cTapKinds = map[TapKind]C.fares_TapKind{Entry: C.fares_TapKind_entry, Exit: C.fares_TapKind_exit}

// cTaps lends the stops' names to the library until the pinner is unpinned.
func cTaps(taps []Tap, pinner *runtime.Pinner) (C.fares_TapSlice, error) {
	converted := make([]C.fares_Tap, len(taps))
	for i, tap := range taps {
		kind, ok := cTapKinds[tap.Kind]
		if !ok {
			return C.fares_TapSlice{}, fmt.Errorf("%w: %q", ErrInvalidTap, tap.Kind)
		}
		// No service day is near such a time, and its microseconds could wrap around into one.
		if year := tap.At.UTC().Year(); year < -1 || year > 10000 {
			return C.fares_TapSlice{}, tapOutsideDay(tap.At)
		}

		converted[i] = C.fares_Tap{at: C.fares_Moment(tap.At.UnixMicro()), kind: kind, stop: cText(escapeStop(tap.Stop), pinner)}
	}
	return C.fares_TapSlice{data: unsafe.SliceData(converted), size: C.size_t(len(converted))}, nil
}

// cTickets lends the tickets to the library until the pinner is unpinned. One that doesn't fit the
// library's types would stop the call, so it's left blank, which the library refuses.
func cTickets(tickets []RunningTicket, pinner *runtime.Pinner) C.fares_RunningTicketSlice {
	converted := make([]C.fares_RunningTicket, len(tickets))
	for i, ticket := range tickets {
		if ticket.fits() {
			converted[i] = cTicket(ticket, pinner)
		}
	}
	return C.fares_RunningTicketSlice{data: unsafe.SliceData(converted), size: C.size_t(len(converted))}
}

// No ticket from outside these times reaches a service day, and its microseconds could wrap around.
var (
	longAgo   = time.Date(-1, time.January, 1, 0, 0, 0, 0, time.UTC)
	farFuture = time.Date(10001, time.January, 1, 0, 0, 0, 0, time.UTC)
)

// cgo can't link to the header's constant, so a function reads it.
var maxPrice = Cents(C.max_price())

func (t RunningTicket) fits() bool {
	return utf8.ValidString(t.Name) && t.Zones.fits() && t.BasePrice.fits() && t.PeakSurcharge.fits() &&
		t.FirstUsed.Before(farFuture) && allFit(t.Upgrades)
}

func (w WeekSoFar) fits() bool {
	if held := w.Held; held != nil {
		if held.Pass < 0 || held.Pass >= len(w.Passes) || held.FirstUsed.Before(longAgo) || !held.FirstUsed.Before(farFuture) {
			return false
		}
	}
	return w.Total >= 0 && allFit(w.Passes)
}

func (p WeekPass) fits() bool {
	return utf8.ValidString(p.Name) && p.Zones.fits() && p.Price.fits() && p.Credit.fits() && allFit(p.Upgrades)
}

func (u UpgradeTerms) fits() bool {
	return utf8.ValidString(u.Name) && u.Zones.fits() && u.Price.fits()
}

func allFit[T interface{ fits() bool }](items []T) bool {
	for _, item := range items {
		if !item.fits() {
			return false
		}
	}
	return true
}

func (z Zones) fits() bool { return z.Low <= z.High }
func (c Cents) fits() bool { return 0 <= c && c <= maxPrice }

func cTicket(ticket RunningTicket, pinner *runtime.Pinner) C.fares_RunningTicket {
	fare := C.fares_Fare{
		name:           cText(ticket.Name, pinner),
		kind:           C.fares_Kind{kind: C.fares_Kind_ticket},
		scope:          cScope(ticket.Zones, ticket.AllowsPeak),
		base_price:     C.int64_t(ticket.BasePrice),
		peak_surcharge: C.int64_t(ticket.PeakSurcharge),
		upgrades:       cUpgrades(ticket.Upgrades, pinner),
	}
	window := time.Duration(ticket.TransferMinutes) * time.Minute
	*(*C.fares_Duration)(unsafe.Pointer(&fare.kind.anon0)) = C.fares_Duration(window.Microseconds())

	if ticket.FirstUsed.Before(longAgo) {
		ticket.FirstUsed = longAgo // It has run out either way.
	}
	return C.fares_RunningTicket{first_used: C.fares_Moment(ticket.FirstUsed.UnixMicro()), fare: fare}
}

// cWeek lends the week to the library until the pinner is unpinned. One that doesn't fit the
// library's types is left with no passes, which the library refuses once it has looked for other faults.
func cWeek(week *WeekSoFar, pinner *runtime.Pinner) C.fares_WeekSoFarOrNone {
	if week == nil {
		return C.fares_WeekSoFarOrNone{}
	}
	lastDay, err := cDate(week.LastDay)
	if err != nil || !week.fits() || len(week.Passes) == 0 {
		blank := C.fares_WeekSoFar{last_day: C.fares_Date{month: 1, day: 1}}
		return C.fares_WeekSoFarOrNone{is_some: true, value: blank}
	}

	passes := make([]C.fares_WeekPass, len(week.Passes))
	for i, pass := range week.Passes {
		fare := C.fares_Fare{
			name:       cText(pass.Name, pinner),
			kind:       C.fares_Kind{kind: C.fares_Kind_week_pass},
			scope:      cScope(pass.Zones, pass.AllowsPeak),
			base_price: C.int64_t(pass.Price),
			upgrades:   cUpgrades(pass.Upgrades, pinner),
		}
		passes[i] = C.fares_WeekPass{fare: fare, credit: C.int64_t(pass.Credit)}
	}
	pinner.Pin(&passes[0])

	converted := C.fares_WeekSoFar{
		last_day: lastDay,
		total:    C.int64_t(week.Total),
		passes:   C.fares_WeekPassList{data: &passes[0], size: C.size_t(len(passes))},
	}
	if held := week.Held; held != nil {
		converted.held.is_some = true
		converted.held.value = C.fares_HeldPass{pass: C.int64_t(held.Pass), first_used: C.fares_Moment(held.FirstUsed.UnixMicro())}
	}
	return C.fares_WeekSoFarOrNone{is_some: true, value: converted}
}

func cUpgrades(terms []UpgradeTerms, pinner *runtime.Pinner) C.fares_UpgradeList {
	if len(terms) == 0 {
		return C.fares_UpgradeList{}
	}
	upgrades := make([]C.fares_Upgrade, len(terms))
	for i, upgrade := range terms {
		upgrades[i] = C.fares_Upgrade{
			name:  cText(upgrade.Name, pinner),
			price: C.int64_t(upgrade.Price),
			scope: cScope(upgrade.Zones, upgrade.AllowsPeak),
		}
	}
	pinner.Pin(&upgrades[0])
	return C.fares_UpgradeList{data: &upgrades[0], size: C.size_t(len(upgrades))}
}

func cScope(zones Zones, allowsPeak bool) C.fares_Scope {
	return C.fares_Scope{
		zones:       C.fares_Zones{low: C.int64_t(zones.Low), high: C.int64_t(zones.High)},
		allows_peak: C.bool(allowsPeak),
	}
}

func cText(text string, pinner *runtime.Pinner) C.fares_Text {
	if text == "" {
		return C.fares_Text{}
	}
	data := unsafe.StringData(text)
	pinner.Pin(data)
	return C.fares_Text{data: (*C.char)(unsafe.Pointer(data)), size: C.size_t(len(text))}
}

const escapedPrefix = "\uFFFD\x00not UTF-8: "

// escapeStop gives a name that isn't UTF-8 a stand-in of its own. The library takes only UTF-8, and
// has to pair such a tap to know which day it refuses.
func escapeStop(stop string) string {
	if utf8.ValidString(stop) {
		return stop
	}
	return escapedPrefix + strconv.Quote(stop)
}

func unescapeStop(name string) string {
	if quoted, ok := strings.CutPrefix(name, escapedPrefix); ok {
		if stop, err := strconv.Unquote(quoted); err == nil {
			return stop
		}
	}
	return name
}

func tapOutsideDay(at time.Time) error {
	return fmt.Errorf("%w: %s", ErrTapOutsideDay, at.Format(time.RFC3339Nano))
}

func goRefusal(refusal *C.fares_Refusal) error {
	value := unsafe.Pointer(&refusal.anon0)
	switch refusal.kind {
	case C.fares_Refusal_unknown_stop:
		return fmt.Errorf("%w: %q", ErrUnknownStop, unescapeStop(goText((*C.fares_Text)(value))))
	case C.fares_Refusal_tap_outside_day:
		return tapOutsideDay(goTime(*(*C.fares_Moment)(value)))
	case C.fares_Refusal_date_out_of_range:
		return fmt.Errorf("%w: it's out of range", ErrInvalidDate)
	case C.fares_Refusal_invalid_ticket:
		return fmt.Errorf("%w: the one at position %d", ErrInvalidTicket, *(*C.int64_t)(value))
	case C.fares_Refusal_invalid_week:
		return ErrInvalidWeek
	}
	panic("fares: the library has a refusal that this package doesn't know")
}

func goBill(bill *C.fares_Bill) Bill {
	converted := Bill{
		Total:     Cents(bill.total),
		Purchases: goList(&bill.purchases.data, bill.purchases.size, goPurchase),
		Charges:   goList(&bill.charges.data, bill.charges.size, goCharge),
	}
	if bill.running.size > 0 {
		converted.Running = goList(&bill.running.data, bill.running.size, goTicket)
	}
	if bill.week.is_some {
		converted.Week = goWeek(&bill.week.value)
	}
	return converted
}

func goWeek(week *C.fares_WeekSoFar) *WeekSoFar {
	converted := &WeekSoFar{
		LastDay: Date{int(week.last_day.year), time.Month(week.last_day.month), int(week.last_day.day)},
		Total:   Cents(week.total),
		Passes:  goList(&week.passes.data, week.passes.size, goWeekPass),
	}
	if held := &week.held; held.is_some {
		converted.Held = &HeldPass{Pass: int(held.value.pass), FirstUsed: goTime(held.value.first_used)}
	}
	return converted
}

func goWeekPass(pass *C.fares_WeekPass) WeekPass {
	fare := &pass.fare
	return WeekPass{
		Name:       goText(&fare.name),
		Zones:      goZones(fare.scope.zones),
		AllowsPeak: bool(fare.scope.allows_peak),
		Price:      Cents(fare.base_price),
		Upgrades:   goList(&fare.upgrades.data, fare.upgrades.size, goUpgradeTerms),
		Credit:     Cents(pass.credit),
	}
}

func goTicket(ticket *C.fares_RunningTicket) RunningTicket {
	fare := &ticket.fare
	window := time.Duration(*(*C.fares_Duration)(unsafe.Pointer(&fare.kind.anon0))) * time.Microsecond
	return RunningTicket{
		Name:            goText(&fare.name),
		FirstUsed:       goTime(ticket.first_used),
		TransferMinutes: uint16(window / time.Minute),
		Zones:           goZones(fare.scope.zones),
		AllowsPeak:      bool(fare.scope.allows_peak),
		BasePrice:       Cents(fare.base_price),
		PeakSurcharge:   Cents(fare.peak_surcharge),
		Upgrades:        goList(&fare.upgrades.data, fare.upgrades.size, goUpgradeTerms),
	}
}

func goUpgradeTerms(upgrade *C.fares_Upgrade) UpgradeTerms {
	return UpgradeTerms{
		Name:       goText(&upgrade.name),
		Price:      Cents(upgrade.price),
		Zones:      goZones(upgrade.scope.zones),
		AllowsPeak: bool(upgrade.scope.allows_peak),
	}
}

func goPurchase(purchase *C.fares_Purchase) Purchase {
	fare := &purchase.fare
	converted := Purchase{
		Name:        goText(&fare.name),
		IsPass:      fare.kind.kind != C.fares_Kind_ticket,
		Zones:       goZones(fare.scope.zones),
		FirstUsed:   goTime(purchase.first_used),
		Rides:       goList(&purchase.rides.data, purchase.rides.size, func(at *C.int64_t) int { return int(*at) }),
		PaidEarlier: bool(purchase.is_paid_earlier),
		IsWeekPass:  fare.kind.kind == C.fares_Kind_week_pass,
		Credit:      Cents(purchase.credit),
	}
	if !converted.PaidEarlier {
		converted.BasePrice, converted.PeakSurcharge = Cents(fare.base_price), Cents(fare.peak_surcharge)
	}
	return converted
}

func goCharge(charge *C.fares_Charge) Charge {
	ride := &charge.ride
	converted := Charge{
		Ride: Ride{
			Entry:  goTap(&ride.entry),
			Exit:   goTap(&ride.exit),
			Start:  goTime(ride.travel.start),
			Zones:  goZones(ride.travel.zones),
			IsPeak: bool(ride.travel.is_peak),
		},
		Purchase:    int(charge.purchase),
		Amount:      Cents(charge.amount),
		Explanation: goText(&charge.explanation),
		EntryFee:    Cents(charge.entry_fee),
	}
	if upgrade := &charge.upgrade; upgrade.is_some {
		converted.Upgrade = &Upgrade{Name: goText(&upgrade.value.name), Price: Cents(upgrade.value.price)}
	}
	return converted
}

func goTap(tap *C.fares_TapOrNone) *Tap {
	if !tap.is_some {
		return nil
	}
	kind := Entry
	if tap.value.kind == C.fares_TapKind_exit {
		kind = Exit
	}
	return &Tap{At: goTime(tap.value.at), Kind: kind, Stop: goText(&tap.value.stop)}
}

func goZones(zones C.fares_Zones) Zones {
	return Zones{int64(zones.low), int64(zones.high)}
}

func goTime(at C.fares_Moment) time.Time {
	return time.UnixMicro(int64(at)).UTC()
}

// An empty text or list needn't have a valid pointer, so these two never load one into Go.

func goText(text *C.fares_Text) string {
	if text.size == 0 {
		return ""
	}
	return string(unsafe.Slice((*byte)(unsafe.Pointer(text.data)), text.size))
}

func goList[From, To any](data **From, size C.size_t, convert func(*From) To) []To {
	converted := make([]To, size)
	for i := range converted {
		converted[i] = convert(&unsafe.Slice(*data, size)[i])
	}
	return converted
}
