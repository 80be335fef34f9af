# fares

This library works out what a transit rider owes for a day. You give it the operator's tariff and one card's taps. It pairs the taps into rides, finds the cheapest tickets and passes that cover them, and explains each charge. So tapping a card never costs more than buying the right tickets for that day, within the limits that are listed below.

It's written in Stet, and a Go back office calls it. The back office keeps the cards and the payments.

This page uses a few terms:
- A **service day** is the day that a bill covers. It starts at a local time that the tariff sets, which is 04:00 in the samples. A ride belongs to the day on which it starts.
- A **fare** is a ticket, a day pass or a week pass. A ticket covers the rides in its zones that start within its **transfer window**, and those rides are one journey.
- An **upgrade** makes a fare valid in more zones, or at peak hours, for one ride.
- A **running ticket** is one whose transfer window reaches into the next service day.
- The **week so far** records what a card has paid since Monday, which counts toward a week pass.

## Build it
You need Stet, Go 1.24 or later, and a C compiler for cgo. Run these first, and then run the examples from hosts/go. To ship the library, use `release` in place of `build`.

    stet build fares.stet --lib c -o hosts/go/fares/lib
    cd hosts/go

## Price a card's days from Go
Compile the tariff once. Then price the card's days in order, and hand each day the running tickets and the week so far from the bill before.

```go
// Days prices one card's Monday and Tuesday.
package main

import (
	"fmt"
	"log"
	"os"
	"time"

	"backoffice/fares"
)

func main() {
	source, err := os.ReadFile("../../examples/week-tariff.json")
	check(err)
	tariff, err := fares.Compile(source)
	check(err)

	// The first ride is just before Monday's service day ends, and the second is just after.
	start := time.Date(2027, time.January, 5, 3, 45, 0, 0, time.FixedZone("CET", 3600))
	history := []fares.Tap{
		{At: start, Kind: fares.Entry, Stop: "Central"},
		{At: start.Add(10 * time.Minute), Kind: fares.Exit, Stop: "Museum"},
		{At: start.Add(20 * time.Minute), Kind: fares.Entry, Stop: "Museum"},
		{At: start.Add(30 * time.Minute), Kind: fares.Exit, Stop: "Central"},
	}

	var last fares.Bill // A back office stores this bill's Running and Week for each card.
	for day := 4; day <= 5; day++ {
		date := fares.Date{Year: 2027, Month: time.January, Day: day}
		from, until, err := tariff.TapWindow(date)
		check(err)
		var taps []fares.Tap
		for _, tap := range history {
			if !tap.At.Before(from) && tap.At.Before(until) {
				taps = append(taps, tap)
			}
		}

		bill, err := tariff.PriceDayInWeek(date, taps, last.Running, last.Week)
		check(err)
		fmt.Printf("January %d costs %v\n", day, bill.Total)
		for _, charge := range bill.Charges {
			fmt.Printf("  %s\n", charge.Explanation)
		}
		last = bill
	}
}

func check(err error) {
	if err != nil {
		log.Fatal(err)
	}
}
```

That program is in hosts/go/cmd/days, and the package that it imports is in hosts/go/fares.

    go run ./cmd/days

It prints:

    January 4 costs 2.00
      03:45 Central to Museum (zone 1, off-peak): bought the Center ticket for 2.00.
    January 5 costs 0.00
      04:05 Museum to Central (zone 1, off-peak): transfer on the Center ticket from 03:45 on 2027-01-05, paid on an earlier bill.

A bill has a total, a charge for each ride, and the fares that the rides used. Read "Running a back office", below, before you bill real riders.

## Price a log with the command
The command prints one day's bill for each card in a log. Each line of the log is CSV, with a card, an RFC 3339 time, `entry` or `exit`, and a stop. The lines may be in any order.

    go run ./cmd/bill ../../examples/tariff.json 2027-01-04 < ../../examples/taps.csv

It prints:

    ann owes 8.10
      3.60  08:00 Central to Museum (zone 1, peak): bought the City ticket for 3.00 plus a peak surcharge of 0.60, to cover 2 rides.
      0.00  08:35 Museum to Harbor (zones 1-2, peak): transfer on the City ticket from 08:00.
      4.50  20:00 from Harbor with no exit tap (counted as zones 1-3, off-peak): bought the Region ticket for 4.50.
    bob owes 7.50
      6.00  10:00 Harbor to Central (zones 1-2, off-peak): bought the Off-peak pass for 6.00, to cover 3 rides.
      0.00  13:00 Central to University (zones 1-2, off-peak): covered by the Off-peak pass from 10:00.
      1.50  17:00 University to Museum (zones 1-2, peak): covered by the Off-peak pass from 10:00. Added the Peak step-up for 1.50.

## What's proved
Stet proves these for every input. `stet prove --list-claims` prints the exact claims.

- **The tariff is used as it was written.** No fare, price, stop, fee or peak is added, changed or left out. If its fields are each valid, it's refused only for the faults listed under "The tariff".
- **Each ride is billed once, on the day that it starts.** Taps are paired by the rules in src/pairing.stet, and only a repeated tap is left out. An entry and a later exit within the longest ride are one ride, unless another tap comes between them or ties with one, or the card tapped in at that stop just before. Across days, this supposes one tariff, and that each day gets all of the taps in its window.
- **Each ride is on a fare that's valid for its zones and its time.** Its zones come from its stops, and its peak from the local clock. A ticket covers rides through its window's last second and never after, and it's handed on unchanged for as long as it could cover one.
- **The day is as cheap as it can be.** No choice of tickets, day passes and running tickets covers its rides for less, with each ride on one fare and one upgrade at most. So a day never costs more than a day pass that covers it, and neither a running ticket nor a week pass makes it dearer. Nor is it undercharged.
- **The charges add up to the total, and none is negative.** A fare is paid for once, by its first ride. Upgrades and entry fees are paid by just the rides that owe them.
- **Each explanation matches its charge.** It gives the ride's time, stops, zones and fare. It quotes just the prices that the ride pays, and the price and credit of a week pass that it buys.
- **The order of uploads doesn't matter.** The same taps give the same bill, in any order and however often each is sent. Fractions of a second don't change the total either, unless they change the rides' order, zones, peak or fees.
- **A week never costs more than a week pass that covers its rides,** plus the upgrades that they'd need. That's for a pass on sale when the week so far started, and supposes that each day is handed the week from the bill before. Credits follow the rules under "Week passes", never exceed what was paid, and end with their week.
- **A day is refused just for the faults listed under "Refused days",** and the refusal names a real one. That leaves out a date that doesn't exist and a tap's kind, which the Go package checks. A later day never refuses the running tickets or the week that a bill gave, on any tariff, if it starts once that bill's day is over.
- **Compiling a tariff and pricing a day always end with an answer or a refusal,** unless a sum of money overflows. That's checked on every call, and ends just that call with an error. It would take some 20 million rides in a day at the highest prices, or a week so far with a made-up total.

The proofs trust Stet's libraries to read the JSON and to give each time zone's offsets. They don't cover the Go code, or limit time or memory.

## What's only tested
- The Go package and the command are only tested. That includes storing tickets and weeks, reading a log, choosing a day's taps, and naming the days that a bill leaves out.
- Tests check which of a tariff's fields are valid, what each weekday's name means, and which fault an error names. They also compare the bills on generated tariffs with a slow model.
- Tests check that the pairing rules find the rides that were really taken when taps tie. NOTES.md has the cases in which they don't.
- Tests check when a service day starts if the clocks skip that time, or in the years 0 and 9999. They also check that no day ends before it begins, which the proofs across days suppose. That's tried at every change of the clocks from 1800 to 2039, in every time zone.
- Tests check how an explanation spells local times, dates, zones and money, and that a surcharge "for a later ride" has such a ride.
- Tests check which of two equally cheap plans is chosen, and that a bill lists a week pass only once. They also check that a fee of 0.00, a ticket that has run out, or one that's handed in twice changes nothing on a bill.

## Running a back office
**Compile a tariff once, and share it among goroutines.** Go's collector doesn't see its size, so compiling one for each card can take a gigabyte.

**Pass all of the card's taps in `tariff.TapWindow(date)`.** The window reaches past both ends of the service day, so that a ride which crosses one isn't mistaken for a ride with a missing tap.

**Store each bill's `Running` and `Week`, and hand them in for the card's next day.** They're plain data, and keep the terms on which they started. `Week` is nil until the week's first day with a ride and a week pass on sale. If a day is refused or skipped, hand the same ones to the day after, since those that have run out are ignored. The library can't tell whether they're really this card's. A ride on a fare from an earlier day pays only for its upgrade and any entry fee, and its purchase is marked `PaidEarlier`.

**Call `PriceDayInWeek`.** `PriceDayWith` hands in no week, so it never builds up a credit. `PriceDay` hands in no tickets either, so it can charge for a ride that an earlier ticket covers.

**After a late tap, price again each day whose tap window has it,** earliest first. That can include the days before and after the tap's own. Then go on through the following days, each on its own tariff, until one hands on the same tickets and week as it did before. With week passes, expect that to take the rest of the week, and more if Sunday's running tickets change. Replace those bills, whose totals may go up or down. Do the same from a refused day once it can be priced.

**Give a card's taps different times if you know their order.** The order of taps that tie has to be guessed, and a wrong guess charges for a missing tap. Times are kept to the microsecond, so add one for each earlier tap in the same tick of the readers' clock, the same way on every upload. Those microseconds never cost a transfer, but they can push a tap past the longest ride or the limit for a repeat.

**Keep the readers' clocks in step.** Taps are read in the order of their times, so any two clocks have to differ by less than the quickest time from a tap at one to a tap at the other. That's usually a change of trains, and may be a second. If a change has its entry before its exit, two rides are billed as three, and two of those have a missing tap. Rides worth 2.00 on the sample tariff then cost 4.50, or 9.00 if they span over two hours, and more at peak. A smaller difference can still move a tap across the end of a transfer window, the edge of a peak or the turn of the day.

**Price neighboring days with the same `time_zone`, `day_starts`, `longest_ride_minutes` and `repeat_tap_seconds`.** If one changes overnight, a ride near the turn of the day can be on both bills, or on neither. Stops may open or close overnight.

### Refused days
One fault refuses the card's whole day. The date and the taps' kinds are checked first, and then the rest in this order.

| Error | When it's returned |
|-|-|
| `ErrInvalidDate` | The date doesn't exist, or isn't from 0000-01-01 to 9999-12-30. |
| `ErrInvalidTap` | A tap is neither an entry nor an exit. That refuses each day whose window has it. |
| `ErrUnknownStop` | One of the day's own rides has a stop that the tariff lacks. |
| `ErrTapOutsideDay` | A tap is outside the day's tap window. |
| `ErrInvalidTicket` | A running ticket's first ride isn't before the day's start, or no tariff could have its terms. |
| `ErrInvalidWeek` | The week so far already counts this day or a later one. Or it has impossible terms, a negative amount, or a credit above its pass's price or the week's total. |

## Running the command
The command bills each card that has a tap in the day's window. If a card's day is refused, it bills the others, reports that card and exits with 1.

**It stores no bills,** so it prices the log's earlier days again, on the one tariff that it's given. After a price or a fee changes, its credits and running tickets can differ from what the rider paid for, with no warning, and a week can cost more than a pass. To keep them right across a change, call the library and store them.

**A bill names the refused days that it leaves out.** It ends with a line for each one since that week's Monday, earliest first, or on a Monday for the day before. That's so even without week passes, and doesn't change the exit status. Older days aren't named, even if a ticket from one would still be running.

      leaves out 2027-01-04: unknown stop: "University"

Such a day earns no credit and buys no running ticket, so the bill can be wrong, and is then usually too high. **Hold that bill, and mend what the line names.** Correct the tap, or put the stop back in the tariff with the zone and fee that it had. Then run the command again for that day and each one since, and replace their bills. When a stop closes, keep it in the tariff until the week of its last ride is over and the next Monday is billed.

**A damaged log bills nobody,** and the error names the line. A line is damaged if it has a blank card, a bad time or the wrong number of fields. It's also damaged if it has an unseen character outside a card's quotes, even a space. Byte-order marks at the start of any line are the exception, so exports can be joined end to end.

**Unseen characters around a card's name are ignored,** if they're inside its quotes or it has none. Those are spaces, characters that can't be printed, and all that Unicode calls default ignorable, such as U+FE0F. A name with nothing else is blank. Accents still count, and so does any character inside a name, seen or not. So two names that look alike can be two cards, each charged for a missing tap. That includes an `é` that's one character in one name, and `e` and an accent in the other.

## The tariff
A tariff is JSON, and examples/week-tariff.json and examples/fee-tariff.json have every field between them. Prices have up to two decimal places, and `zones` is a lowest and a highest zone, such as `[1, 3]`. Fields marked `?` can be left out.

| Field | What it says |
|-|-|
| `time_zone` | An IANA name. Its rules are built into the library, so build again with a newer Stet if they change. |
| `day_starts` | The local time at which a service day starts, and the last day's passes end. |
| `longest_ride_minutes` | An exit that comes later than this after an entry belongs to another ride. |
| `repeat_tap_seconds` | A tap is ignored if it repeats the one before, at the same stop, within this time. |
| `stops` | Each stop's zone. |
| `entry_fees?` | A price for some of those stops, such as `{"Airport": 2.50}`. |
| `peaks?` | Each has `days`, `from` and `until`. A ride is at peak if it starts in one. |
| `tickets?` | Each has `name`, `zones`, `price`, `transfer_minutes`, `peak_surcharge?` and `upgrades?`. The window runs from the start of its first ride, goes by whole seconds and includes its last one. The surcharge is paid once, if any of its rides needs it. |
| `passes?` | Each has `name`, `zones`, `price`, `off_peak_only?` and `upgrades?`. It lasts for the service day. |
| `week_passes?` | These are written like `passes`. Each lasts until Sunday's service day ends. |

An upgrade has `name`, `price`, `zones?` and `adds_peak?`.

A tariff is refused if it has an unknown time zone, no stops, two fares with one name, an upgrade that leaves out some of its fare's zones, or an entry fee at a stop that it lacks, even a fee of 0.00. It's also refused unless some ticket or day pass, perhaps with an upgrade, covers every zone at all hours. NOTES.md has the limits on each field, and the finer rules of pricing.

### Week passes
A week is seven service days from Monday. It keeps the week passes that were on sale when it started, on those terms, so a change waits for the next week.

Each pass has a credit, which starts at 0.00 and never goes below that. Each day adds its total, and takes off the least that it would have cost with that pass for free, no other week pass and the same running tickets.

A day buys a week pass for its price less its credit just when that makes the day cheaper, and of equally cheap ones it buys the first listed. Its upgrades are paid by the ride. Its purchase is marked `IsWeekPass`, and on the day that it's bought has the `BasePrice` and the `Credit` that came off it. A commuter who pays 7.20 a day from Monday earns one on Thursday:

    go run ./cmd/bill ../../examples/week-tariff.json 2027-01-07 < ../../examples/week-taps.csv

It prints:

    cy owes 6.40
      6.40  08:00 Harbor to Central (zones 1-2, peak): bought the City week for 6.40, which is 28.00 less a credit of 21.60, to cover 2 rides.
      0.00  17:30 Central to Harbor (zones 1-2, peak): covered by the City week from 08:00.
      week so far 28.00

Friday is then free:

    go run ./cmd/bill ../../examples/week-tariff.json 2027-01-08 < ../../examples/week-taps.csv

It prints:

    cy owes 0.00
      0.00  08:00 Harbor to Central (zones 1-2, peak): covered by the City week from 08:00 on 2027-01-07, paid on an earlier bill.
      0.00  17:30 Central to Harbor (zones 1-2, peak): covered by the City week from 08:00 on 2027-01-07, paid on an earlier bill.
      week so far 28.00

### Entry fees
A ride on a ticket pays the fee of the stop where it tapped in. That includes a transfer, a ride on a running ticket and a ride with no exit tap. A ride with no entry tap pays none, and nor does one on a pass, with or without an upgrade. A charge's `EntryFee` is the part to pass on to `Ride.Entry.Stop`. It's already in the `Amount` and the bill's `Total`, so don't add it again.

The fees count when the cheapest fares are chosen. Here a fee of 2.50 at Airport makes a pass the cheaper way for Ed to ride from there twice:

    go run ./cmd/bill ../../examples/fee-tariff.json 2027-01-04 < ../../examples/fee-taps.csv

It prints:

    di owes 7.00
      7.00  10:00 Airport to Central (zones 1-3, off-peak): bought the Region ticket for 4.50. Added the entry fee at Airport for 2.50.
    ed owes 12.00
     12.00  10:00 Airport to Central (zones 1-3, off-peak): bought the Region pass for 12.00, to cover 2 rides.
      0.00  14:00 Airport to Central (zones 1-3, off-peak): covered by the Region pass from 10:00.

## Limits
The prices here are those of examples/tariff.json.
- Each day is the cheapest for its own rides, and never buys a dearer ticket for the sake of a later day. So several days can cost more than the best paper tickets for them all. Central to Museum at 03:45 and on to Harbor at 04:05 cost 5.00, where one City ticket costs 3.00.
- A card holds one week pass at a time. Buying another replaces it from the start of that day, and the old one can be bought again for its price less its credit. So a week can cost more than two paper week passes that cover its rides between them.
- A ride uses one fare, with one upgrade at most. Central to Airport costs 4.50, though two tickets have its zones between them for 4.40.
- A ride's zones come from its two stops, so one from zone 3 across the center to zone 3 pays for zone 3 alone.
- A ride with a missing tap counts as all zones, with no penalty. A ride that overruns the longest ride counts as two, so 151 minutes in zone 1 cost 9.00.

## Speed
On the sample tariff, one core prices a million cards of up to six rides in 6 s, and a card with a ride every minute in 60 ms. Time grows with the square of a card's rides, and 16,000 take 13 s.

**One card can hold up a billing run.** The search is exact, has no time limit and can't be canceled, and its worst case grows exponentially with the number of fares. With 12 zones and 156 fares that all have upgrades, 40 scattered rides took 40 ms, and 100 took 1.5 s. It's worst when many passes are each just worth buying. With one ticket and a pass for each zone, a rider who goes through all the zones twice takes 0.1 s for 12 zones, 2.4 s for 14, and over a minute for 16. Try such a day on any tariff with many zones.

A day is searched once for each week pass, and once more if none is held. With the three sample week passes, the command takes 1.7 times as long on ordinary cards, and 3.3 times as long on one with 16,000 rides.

The command holds the log's earlier days in memory, and prices them all for each card that it bills. Thirty days of 10,000 cards take 3.5 s and 500 MB.
