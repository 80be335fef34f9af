# fares

Finds the cheapest valid way to charge a rider's taps for a day, and explains each charge. It's a Stet library that a Go back office calls. The back office keeps the cards and the payments.

## Try it
This needs Go 1.24 or later, and a C compiler for cgo.

    stet build fares.stet --lib c -o hosts/go/fares/lib
    cd hosts/go
    go run ./cmd/bill ../../examples/tariff.json 2027-01-04 < ../../examples/taps.csv

It prints:

    ann owes 8.10
      3.60  08:00 Central to Museum (zone 1, peak): bought the City ticket for 3.00 plus a peak surcharge of 0.60, to cover 2 rides.
      0.00  08:35 Museum to Harbor (zones 1-2, peak): transfer on the City ticket from 08:00.
      4.50  20:00 from Harbor with no exit tap (counted as zones 1-3, off-peak): bought the Region ticket for 4.50.
    bob owes 7.50
      6.00  10:00 Harbor to Central (zones 1-2, off-peak): bought the Off-peak pass for 6.00, to cover 3 rides.
      0.00  13:00 Central to University (zones 1-2, off-peak): covered by the Off-peak pass from 10:00.
      1.50  17:00 University to Museum (zones 1-2, peak): covered by the Off-peak pass from 10:00. Added the Peak step-up for 1.50.

examples/week-tariff.json adds three week passes. A commuter who pays 7.20 a day from Monday earns one on Thursday:

    go run ./cmd/bill ../../examples/week-tariff.json 2027-01-07 < ../../examples/week-taps.csv

It prints:

    cy owes 6.40
      6.40  08:00 Harbor to Central (zones 1-2, peak): bought the City week for 6.40, which is 28.00 less a credit of 21.60, to cover 2 rides.
      0.00  17:30 Central to Harbor (zones 1-2, peak): covered by the City week from 08:00.
      week so far 28.00

And on Friday:

    go run ./cmd/bill ../../examples/week-tariff.json 2027-01-08 < ../../examples/week-taps.csv

It prints:

    cy owes 0.00
      0.00  08:00 Harbor to Central (zones 1-2, peak): covered by the City week from 08:00 on 2027-01-07, paid on an earlier bill.
      0.00  17:30 Central to Harbor (zones 1-2, peak): covered by the City week from 08:00 on 2027-01-07, paid on an earlier bill.
      week so far 28.00

examples/fee-tariff.json has an entry fee of 2.50 at Airport. It makes a pass the cheaper way for Ed to ride from there twice:

    go run ./cmd/bill ../../examples/fee-tariff.json 2027-01-04 < ../../examples/fee-taps.csv

It prints:

    di owes 7.00
      7.00  10:00 Airport to Central (zones 1-3, off-peak): bought the Region ticket for 4.50. Added the entry fee at Airport for 2.50.
    ed owes 12.00
     12.00  10:00 Airport to Central (zones 1-3, off-peak): bought the Region pass for 12.00, to cover 2 rides.
      0.00  14:00 Airport to Central (zones 1-3, off-peak): covered by the Region pass from 10:00.

To ship the library, build it with `release` in place of `build`.

## The command's log
Each line has a card, an RFC 3339 time, `entry` or `exit`, and a stop. A byte-order mark at the start of any line is ignored, so exports can be joined end to end. The command stores no bills, so it prices the log's earlier days again, on the one tariff that it's given.

**Unseen characters around a card's name are ignored.** Those are spaces, characters that can't be printed, and all that Unicode calls default ignorable, such as U+FE0F. A name with nothing else is blank, and then nobody is billed. Accents still count, and so does any character inside a name, seen or not. So two names that look alike can still be two cards, each charged for a missing tap. That includes an `é` that's written as one character in one name, and as `e` and an accent in the other. An unseen character outside a card's quotes, other than a leading byte-order mark, is damage to the log, so nobody is billed and the error names the line.

**A bill names the refused days that it leaves out.** It ends with a line for each of the card's refused days since that week's Monday, earliest first, or on a Monday for the day before. That's so even without week passes, and doesn't change the exit status.

      week so far 7.20
      leaves out 2027-01-04: unknown stop: "University"

Such a day adds nothing to the week's credits and buys no running ticket, so the bill can be wrong, and is then usually too high. **Hold that bill, and mend what the line names.** Correct the tap in the log, or put the stop back in the tariff, with the zone and fee that it had. Then run the command again for that day and each one since, and replace their bills. To avoid this when a stop closes, keep it in the tariff until the week of its last ride is over, and the next Monday is billed. Older days aren't named, even if a ticket from one would still be running.

**A changed price or fee gets no such line.** The earlier days are counted at the new prices, so credits and running tickets can differ from what the rider paid for, with no warning. To keep them right across a change, store each bill's running tickets and week so far, as below.

## Call it from Go
Import `backoffice/fares`, which is in hosts/go/fares. Compile a tariff once, and share it among goroutines. Go's collector doesn't see its size, so compiling one for each card can take a gigabyte.

```go
// Days prices one card's Monday and Tuesday.
package main

import (
	"fmt"
	"log"
	"os"
	"time"

	"backoffice/fares"
)

func main() {
	source, err := os.ReadFile("../../examples/week-tariff.json")
	check(err)
	tariff, err := fares.Compile(source)
	check(err)

	// The first ride is just before Monday's service day ends, and the second is just after.
	start := time.Date(2027, time.January, 5, 3, 45, 0, 0, time.FixedZone("CET", 3600))
	history := []fares.Tap{
		{At: start, Kind: fares.Entry, Stop: "Central"},
		{At: start.Add(10 * time.Minute), Kind: fares.Exit, Stop: "Museum"},
		{At: start.Add(20 * time.Minute), Kind: fares.Entry, Stop: "Museum"},
		{At: start.Add(30 * time.Minute), Kind: fares.Exit, Stop: "Central"},
	}

	var last fares.Bill // A back office stores this bill's Running and Week for each card.
	for day := 4; day <= 5; day++ {
		date := fares.Date{Year: 2027, Month: time.January, Day: day}
		from, until, err := tariff.TapWindow(date)
		check(err)
		var taps []fares.Tap
		for _, tap := range history {
			if !tap.At.Before(from) && tap.At.Before(until) {
				taps = append(taps, tap)
			}
		}

		bill, err := tariff.PriceDayInWeek(date, taps, last.Running, last.Week)
		check(err)
		fmt.Printf("January %d costs %v\n", day, bill.Total)
		for _, charge := range bill.Charges {
			fmt.Printf("  %s\n", charge.Explanation)
		}
		last = bill
	}
}

func check(err error) {
	if err != nil {
		log.Fatal(err)
	}
}
```

That's hosts/go/cmd/days/main.go. Run it from hosts/go:

    go run ./cmd/days

It prints:

    January 4 costs 2.00
      03:45 Central to Museum (zone 1, off-peak): bought the Center ticket for 2.00.
    January 5 costs 0.00
      04:05 Museum to Central (zone 1, off-peak): transfer on the Center ticket from 03:45 on 2027-01-05, paid on an earlier bill.

A bill has a charge for each ride, and the tickets and passes that they used. The rides on one ticket are a journey.

**Store each bill's `Running`, and hand it in for the card's next day.** Those are its running tickets, whose transfer windows reach into that day. They're plain data, and keep the terms on which they were bought. A ride on one pays only for its upgrade and its entry fee, and its purchase is marked `PaidEarlier`. If a day is refused, or you skip one with no taps, hand the same tickets to the day after, since any that have run out are ignored. A ticket whose first ride isn't before the day's start, or whose terms no tariff could have, gets `ErrInvalidTicket`. The library can't tell whether this card really bought it. `PriceDay` hands in none, so it can charge for a ride that an earlier ticket covers.

**Store each bill's `Week` too, and hand it in with them.** That's the week so far, as plain data: its `Total`, the pass that's `Held`, and each pass's `Price` and `Credit`. It's nil until the week's first day with a ride and a week pass on sale. If a day is refused or skipped, hand the same one to the day after. One from an earlier week is ignored. One that already counts the day or a later one gets `ErrInvalidWeek`, and so does one with impossible terms, a negative amount, or a credit above its price or the total. The library can't tell whether it's really this card's. `PriceDayWith` and `PriceDay` hand in none, so they start the week afresh every day, and never build up a credit.

**Pass all of the card's taps in `tariff.TapWindow(date)`.** That reaches a little past both ends of the service day, so that a ride which crosses one isn't mistaken for a ride with a missing tap. Only the rides that start within the day are charged.

**After a late tap, price again each day whose tap window has it,** earliest first. That can include the days before and after the tap's own. Then go on through the following days, each on its own tariff and with the new running tickets and week so far, until a day hands on the same of both as it did before. With week passes, expect that to take the rest of the week, through Sunday, and more if Sunday's running tickets change. Replace those bills, whose totals may go up or down. Do the same from a refused day once it can be priced.

**Give a card's taps different times if you know their order.** Times are kept to the microsecond, so add one for each earlier tap in the same tick of the readers' clock, the same way on every upload. The order of taps that tie has to be guessed, and a wrong guess charges for a missing tap. Those microseconds don't cost a transfer, since a transfer window goes by whole seconds. The longest ride and repeated taps are timed to the microsecond, so they can put a tap that's exactly at one of those limits past it.

**Keep the readers' clocks in step.** Any two have to differ by less than the shortest time in which a rider can tap at one and then at the other, which is usually the quickest change of trains. If that can take a second, they have to agree to better than a second. Taps are read in the order of their times, and can't show that a clock was wrong. So if a change of trains has its entry before its exit, two rides are billed as three, and two of those have a missing tap and count as all zones. Rides worth 2.00 on the sample tariff then cost 4.50, or 9.00 if the first and last taps are over two hours apart, and more at peak. A smaller difference can still move a tap across the end of a transfer window, the edge of a peak or the turn of the day.

**Price neighboring days with the same `time_zone`, `day_starts`, `longest_ride_minutes` and `repeat_tap_seconds`.** If one changes overnight, a ride near the turn of the day can be on both bills, or on neither. Stops may open or close overnight, since an unknown stop refuses only the day on which its ride starts.

## Week passes
A week is seven service days from Monday. It keeps the week passes that were on sale when it started, on those terms, so a change waits for the next week.

Each pass has a credit, which starts at 0.00. Each day adds its total, and takes off the least that it would have cost with that pass for free, no other week pass and the same running tickets. A credit never goes below 0.00.

A day buys a week pass for its price less its credit just when that makes the day cheaper, and of equally cheap ones it buys the first listed. The pass covers rides on its terms until Sunday's service day ends, and its upgrades are paid by the ride. Its purchase is marked `IsWeekPass`. That has the `BasePrice` and the `Credit` that came off it, or is marked `PaidEarlier`.

## Entry fees
A ride on a ticket pays the fee of the stop where it tapped in, by the tariff of its own day. That includes a transfer, a ride on a running ticket and a ride with no exit tap. A ride with no entry tap pays none, and nor does one on a day pass or a week pass, with or without an upgrade. The fees count when the cheapest fares are chosen.

A charge's `EntryFee` is the part of its `Amount` to pass on to the stop, which is `Ride.Entry.Stop`. It's already in the bill's `Total`, so don't add it again.

## Limits
Prices here are the sample tariff's.
- Each day is the cheapest for its own rides, given its running tickets and its week so far. It never buys a dearer ticket for the sake of a later day, so several days can cost more than the best paper tickets for them all. Central to Museum at 03:45 and on to Harbor at 04:05 cost 5.00, where one City ticket costs 3.00.
- A card holds one week pass at a time. Buying another replaces it from the start of that day, and the old one can be bought again for its price less its credit. So a week can cost more than two paper week passes that cover its rides between them.
- A ride uses one fare, with one upgrade at most. Central to Airport costs 4.50, though two tickets have its zones between them for 4.40.
- A ride's zones come from its two stops, so one from zone 3 across the center to zone 3 pays for zone 3 alone.
- A missing tap counts as all zones, with no penalty. A ride that overruns the longest ride counts as two, so 151 minutes in zone 1 cost 9.00.
- The search is exact and has no time limit, so one card can hold up a billing run. See Speed, below.

## The tariff
examples/week-tariff.json and examples/fee-tariff.json have every field between them. Prices have up to two decimal places, and `zones` is a lowest and a highest zone, such as `[1, 3]`. Fields marked `?` can be left out.

| Field | What it says |
|-|-|
| `time_zone` | An IANA name. Its rules are built into the library, so build again with a newer Stet if they change. |
| `day_starts` | The local time at which a service day starts, and the last day's passes end. |
| `longest_ride_minutes` | An exit that comes later than this after an entry belongs to another ride. |
| `repeat_tap_seconds` | A tap is ignored if it repeats the one before, at the same stop, within this time. |
| `stops` | Each stop's zone. |
| `entry_fees?` | A price for some of those stops, such as `{"Airport": 2.50}`. One of 0.00 is the same as none. A stop that isn't in `stops` refuses the tariff. |
| `peaks?` | Each has `days`, `from` and `until`. A ride is at peak if it starts in one. |
| `tickets?` | Each has `name`, `zones`, `price`, `transfer_minutes`, `peak_surcharge?` and `upgrades?`. It covers the rides in its zones that start within that time of its first. Any fraction of a second is dropped from both starts, and the window includes its last second, on a running ticket too. The surcharge is paid once, if any of them needs it. |
| `passes?` | Each has `name`, `zones`, `price`, `off_peak_only?` and `upgrades?`. It lasts for the service day. |
| `week_passes?` | Written like `passes`. Each lasts until Sunday's service day ends. |

An upgrade has `name`, `price`, `zones?` and `adds_peak?`. It makes its fare valid in those wider zones, or at peak, for one ride. Some ticket or day pass has to cover every zone at all hours, since a ride with a missing tap counts as using every zone. NOTES.md has the finer rules.

## What's proved
**The tariff,** for any text that `compile` is given (src/written.stet):
- The compiled fares are the tickets, day passes and week passes that were written, with their names, zones, prices, surcharges, transfer windows and upgrades. None is added or left out, and the week passes keep their order. The stops, entry fees, peak hours, time zone, start of the day and limits on taps are as written too.
- If each of its fields is valid by itself, a tariff is refused just when it has an unknown time zone, no stops, an entry fee at a stop that it doesn't have, two fares with one name, an upgrade that leaves out some of its fare's zones, or no ticket or day pass for all zones and hours.
- Compiling always ends, and never panics.

**A day's bill,** for any compiled tariff, date, taps, running tickets and week so far (fares.stet):
- Pricing a day always ends with a bill or a refusal, unless a sum of money overflows. That's checked on every call, and ends just that call with an error. It would take some 20 million rides in a day at the highest prices allowed, or a week so far with a made-up total of some 9 × 10¹⁶.
- A day is refused for an unknown stop just when one of its own rides has one.
- Otherwise it's refused just when a tap is outside its tap window, the date is 9999-12-31, or a running ticket or the week so far is invalid. One is invalid if it doesn't date from an earlier day, or has impossible terms or credits. The refusal names a real fault, and names the week only if there's no other.
- The bill has each ride that starts on the service day, once, and no other. Taps are paired into rides by the rules in src/pairing.stet, and no tap is in two rides.
- A ride has the zones between its stops, or all zones if a tap is missing. It's at peak just when its start, by the local clock, is in the tariff's peak hours.
- Each ride is on one of the tariff's fares, a running ticket or the one week pass that's held. That fare, with the ride's upgrade if it takes one, is valid for the ride's zones and time. So a ticket covers no ride after its window's last second.
- A ride pays an entry fee just when it's on a ticket and tapped in at a stop that has one. It pays that stop's fee once, as part of its charge.
- No choice of the tariff's tickets, its day passes and the running tickets covers the rides for less, counting upgrades and entry fees. A choice may hold several fares at once, but puts each ride on one fare with one upgrade at most. It may use a ticket all through its window's last second. So a week pass never makes a day dearer.
- The day isn't undercharged either. Its total is just the least that it can cost with the week pass that it ends up holding, if any, plus what it paid for that pass.
- The week so far starts, keeps its terms, buys a pass and changes its credits just as "Week passes" says above (src/week_rules.stet). No credit is above its pass's price or the week's total.
- The charges add up to the total, and none is negative. The total is also the price of the fares and upgrades bought that day, plus the entry fees, less a week pass's credit.
- A fare is charged whole to its first ride, and an upgrade to the ride that takes it. Nothing is charged for a running ticket itself, or for a week pass that was already held.
- Each purchase lists just the rides that use it, and has at least one.
- The bill's running tickets are just those, bought or handed in, whose windows reach the next day, with their terms unchanged. A pass is never one.
- Each explanation gives its own ride's time, stops, zones and fare, and quotes the prices that the ride pays and no others, except a week pass's price and the credit that came off it. For a running ticket or a week pass from an earlier day, it gives the time and date of the first ride.
- The same taps give the same bill, in any order and however often each is sent.

**From the written tariff to the bill, and from day to day** (proved.stet):
- A day never costs more than the written price of a day pass that covers all of its rides with no upgrade.
- The entry fee that a ride pays is the one written in its own day's tariff, and its explanation ends by quoting that and the stop.
- Handing in more running tickets never makes a day dearer, given the same week so far.
- Fractions of a second in the rides' starts never change a day's total, given the same running tickets and week so far. That's for rides with the same order, zones, peak and entry fees, so it doesn't cover a fraction that changes how taps are paired.
- A ticket that a day bought or was handed is handed on if a later day's ride could be in time for it.
- A week so far never costs more than a week pass that was on sale on its first day and covers all of its rides, plus the upgrades that they'd need. Its total is what its bills come to, and no credit is more than that. This holds even if the tariff changes, as long as each day is handed the week so far from the bill before.
- No credit or week pass outlasts its week: a valid week so far from an earlier week gives the same bill as none.
- A bill charges for a ticket or a pass only if its first ride is on that day, so two days that don't overlap never both charge for it.
- A bill's running tickets and week so far aren't refused by any later day that starts once its own is over, on any tariff. That supposes that its own day doesn't end before it begins, which is only tested.

**A card's whole history** (proved.stet), if each day is priced on the same tariff and given all of the card's taps in its window:
- A day's bill has just those rides in the card's whole history that start on that day, so the window never cuts a ride in two.
- Each service day ends where the next begins. If one day is over when another starts, no tap is on both bills.
- Each tap is in a ride, whether or not its stop is known, unless the card made the same kind of tap at that stop within `repeat_tap_seconds` before.
- An entry that isn't such a repeat, and a later exit within the longest ride, are billed as one ride if the card has no other tap from the one's time to the other's.

The proofs start from what Stet's libraries give them: the values read from the JSON, and each time zone's offsets. They stop at the library's three calls, and don't limit time or memory. The command stores no bills, and prices earlier days again on the one tariff that it's given. So after a tariff changes, its running tickets and credits can differ from what the rider paid for, and a week can cost more than a pass.

## What's only tested
- Which fields are valid by themselves: their names, and limits such as that no price or entry fee is negative. Also that each weekday's name means that day, and that a refused tariff's error names the right fault. Generated tariffs, with and without entry fees, are priced from their JSON, and compared with a model that tries every way of grouping the rides.
- That the pairing rules find the rides that were really taken, when a ride or a change of trains takes no time. That's tried on generated days with no missing or repeated taps, and no three that tie. NOTES.md has cases in which they don't.
- When a service day starts if the clocks skip that time, or in the years 0 and 9999. Otherwise it's proved to be the first time that the clock shows `day_starts`.
- That no service day ends before it begins, which could make two days overlap. That's tried around every change of the clocks from 1800 to 2039, in every time zone.
- That an explanation's times and dates are by the local clock, and how it spells those, a run of zones and a sum of money. Also that a surcharge "for a later ride" has such a ride.
- That a fee of 0.00 gives the very same bill as none. It's proved to be charged nothing.
- That a ticket which has run out, or is handed in twice, changes nothing on the bill.
- That a bill lists a week pass as just one purchase. The rules for weeks are also compared with a model, on nine generated days whose tariff changes daily.
- How other ties between equally cheap plans are settled. On tariffs with one ticket, generated weeks of bills come to just what paper tickets cost.
- The Go package and the command, including storing a running ticket or a week so far, refusing one with a negative amount, the command's choice of the taps in a window, and its handing tickets and weeks from day to day.
- That the command's bills name the refused days that they leave out. On generated logs, each bill is compared with what the command says for the days before it.
- How the command reads its log. Every space, control, format and default-ignorable character is tried on each side of a card's name, and generated exports are joined with their byte-order marks and without.

## Speed
On the sample tariff, one core prices a million cards of up to six rides in 6 s, and a card with a ride every minute in 60 ms. The search is exact and has no time limit, and its worst case grows exponentially with the number of fares. With 12 zones and 156 fares that all have upgrades, 20 scattered rides took 3 ms, 40 took 40 ms, and 100 took 1.5 s.

Far fewer can be slow if many passes are each just worth buying. With one ticket and a pass for each zone, a rider who goes through all the zones twice takes 0.1 s for 12 zones, 2.4 s for 14, and over a minute for 16, which is only 32 rides. A call can't be canceled, so try such a day on any tariff with many zones. Time also grows with the square of the rides, and 16,000 on one card take 13 s on the sample tariff.

A day in a week so far is searched once for each week pass, and once more if none is held. With the three in examples/week-tariff.json, the command takes 1.7 times as long on ordinary cards, and 3.3 times as long on one with 16,000 rides.

The command holds the log's earlier days in memory, and prices them all for each card that it bills. Thirty days of 10,000 cards take 3.5 s and 500 MB. A back office that stores running tickets and weeks prices each day once.
