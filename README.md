# fares

Finds the cheapest valid way to charge a rider's taps for a day, and explains each charge. It's a Stet library that a Go back office calls. The back office keeps the cards and the payments.

## Try it
This needs Go 1.24 or later, and a C compiler for cgo.

    stet build fares.stet --lib c -o hosts/go/fares/lib
    cd hosts/go
    go run ./cmd/bill ../../examples/tariff.json 2027-01-04 < ../../examples/taps.csv

It prints:

    ann owes 8.10
      3.60  08:00 Central to Museum (zone 1, peak): bought the City ticket for 3.00 plus a peak surcharge of 0.60, to cover 2 rides.
      0.00  08:35 Museum to Harbor (zones 1-2, peak): transfer on the City ticket from 08:00.
      4.50  20:00 from Harbor with no exit tap (counted as zones 1-3, off-peak): bought the Region ticket for 4.50.
    bob owes 7.50
      6.00  10:00 Harbor to Central (zones 1-2, off-peak): bought the Off-peak pass for 6.00, to cover 3 rides.
      0.00  13:00 Central to University (zones 1-2, off-peak): covered by the Off-peak pass from 10:00.
      1.50  17:00 University to Museum (zones 1-2, peak): covered by the Off-peak pass from 10:00. Added the Peak step-up for 1.50.

To ship the library, build it with `release` in place of `build`.

## Call it from Go
Import `backoffice/fares`, which is in hosts/go/fares. Compile a tariff once, and share it among goroutines.

```go
tariff, err := fares.Compile(tariffJSON)
if err != nil {
	return err
}
start := time.Date(2027, time.January, 4, 9, 0, 0, 0, time.UTC)
bill, err := tariff.PriceDay(fares.Date{Year: 2027, Month: time.January, Day: 4}, []fares.Tap{
	{At: start, Kind: fares.Entry, Stop: "Central"},
	{At: start.Add(20 * time.Minute), Kind: fares.Exit, Stop: "Harbor"},
})
if err != nil {
	return err
}
fmt.Println(bill.Total) // 3.00
```

A bill has a charge for each ride, and the tickets and passes that were bought. The rides on one ticket are a journey.

**Pass all of the card's taps in `tariff.TapWindow(date)`.** That reaches a little past both ends of the service day, so that a ride which crosses one isn't mistaken for a ride with a missing tap. Only the rides that start within the day are charged. If a tap arrives late, price the day again and replace its bill, whose total may go up or down.

## The tariff
examples/tariff.json is a whole one. Prices have up to two decimal places, and `zones` is a lowest and a highest zone, such as `[1, 3]`. Fields marked `?` can be left out.

| Field | What it says |
|-|-|
| `time_zone` | An IANA name. Its rules are built into the library, so build again with a newer Stet if they change. |
| `day_starts` | The local time at which a service day starts, and the last day's passes end. |
| `longest_ride_minutes` | An exit that comes later than this after an entry belongs to another ride. |
| `repeat_tap_seconds` | A tap is ignored if it repeats the one before, at the same stop, within this time. |
| `stops` | Each stop's zone. |
| `peaks?` | Each has `days`, `from` and `until`. A ride is at peak if it starts in one. |
| `tickets?` | Each has `name`, `zones`, `price`, `transfer_minutes`, `peak_surcharge?` and `upgrades?`. It covers the rides in its zones that start within that time of its first. The surcharge is paid once, if any of them needs it. |
| `passes?` | Each has `name`, `zones`, `price`, `off_peak_only?` and `upgrades?`. It lasts for the service day. |

An upgrade has `name`, `price`, `zones?` and `adds_peak?`. It makes its fare valid in those wider zones, or at peak, for one ride. Some fare has to cover every zone at all hours, since a ride with a missing tap counts as using every zone. NOTES.md has the finer rules.

## What's proved
These hold for any compiled tariff, date and taps, whenever the library's `price_day` returns.
- No choice of the tariff's tickets, passes and upgrades covers the bill's rides for less, even one that holds several fares at once. A ride takes one upgrade at most.
- So the total is never more than a pass that covers all of those rides.
- Each ride on the bill has one of the tariff's fares, which is valid for its zones, for the peak if it's at peak, and within its transfer window.
- The charges add up to the total, which is also the price of the listed fares and upgrades. No charge is negative.
- The same taps give the same bill, in any order and however often each is sent.
- Each ride on the bill is made of taps that were given. It has the zones between its stops, or all zones if a tap is missing.
- A day is refused only for an unknown stop, a tap outside the window, or a date that has no window.

## What's only tested
- Compiling the JSON into fares, and working out a date's tap window.
- Which taps pair up into rides, which day a ride belongs to, whether it's at peak, and that no ride is left off or billed twice.
- The explanations, and each purchase's list of rides.
- The Go package and the command.

Overflow and indexes are checked at run time. A failed check would end that one call with an error.

## Speed
On the sample tariff, one core prices a million cards of up to six rides in 6 s, and a card with a ride every minute in 60 ms. The search is exact and has no time limit, and its worst case grows exponentially with the number of fares. With 12 zones and 156 fares that all have upgrades, 20 scattered rides took 3 ms, 40 took 40 ms, and 100 took 1.5 s. On so large a tariff, set aside a card with hundreds of rides for review.
