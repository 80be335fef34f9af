# Notes

## Open questions about the spec
The prices here are the sample tariff's.
- **Should a transfer window run on into the next service day?** It doesn't, since each day is priced by itself. Rides in zone 1 at 03:45 and 04:05 cost 4.00, where a paper ticket costs 2.00, which breaks the promise to riders. To keep it, `price_day` would need the last day's tickets, and a late tap could change two bills.
- **May one ride use two fares?** It can't, since the spec says "a fare". Central to Airport costs 4.50, though a Center ticket and an Outer ticket have its zones between them for 4.40. If a rider with paper tickets may do that, tapping costs more.
- **What should a card pay if its cheapest fares take too long to find?** The search runs until it's done, so on a tariff with many passes one card can hold up a billing run (README.md, Speed). A limit would mean refusing that card's day, or charging a total that may not be the least.
- **Can two of a card's taps carry the same time?** If so, the library needs their order, as README.md says. Without it, each of these is charged for a missing tap, such as 4.50 for 2.00:
  - In and out at 10:00, and the exit repeated at 10:01.
  - In at 10:00, and the entry repeated and out at 10:01.
  - In, out and in again at one stop at 10:00, where the second entry looks like a second upload.
  - Two rides in the same tick.
  - In and out at 03:50, and again at 04:10, after the day has turned over.
- **What should a missing tap cost?** The ride is taken to use every zone, so that its fare is valid wherever the rider went. There's no penalty on top, and a pass for all zones still caps the day. An exit with no entry is treated the same way, so a ride that overruns the longest ride counts as two: 151 minutes in zone 1 cost 9.00. It could count as one.
- **How should a tariff change overnight?** Each day knows only its own. If `day_starts` goes from 04:00 to 03:00, a ride at 03:30 is on both bills. README.md tells callers to avoid that. The alternative is a tariff with dates.
- **What is an upgrade?** Here it's an add-on that a ticket or a pass offers, which stretches it to more zones, to the peak or to both, for one ride. A ride takes one at most, so a peak step-up and a zone extension can't be combined. Trading a ticket up by paying the difference needs no rule, since the search can buy the wider ticket from the start.
- **Which zones does a ride use?** Those from its entry's zone to its exit's. Taps don't show the route, so a ride from zone 3 across the center to zone 3 pays for zone 3 alone.

## Rules that must always hold
1. Tapping never costs me more than any choice of tickets, passes and upgrades that covers my day's rides, each on one fare.
2. Each of my rides is covered by a fare that's valid for its zones and its time.
3. The charges for my rides add up exactly to my day's total, and I pay for each fare once.
4. My day never costs more than a pass that covers all of its rides.
5. My bill is the same in whatever order my taps are uploaded, and however many times.
6. I'm charged only for rides that I tapped for, and for each on one day only.
7. Every ride that I tapped for is billed, on the day that it starts, and my entry and its exit are one ride.
8. The fares, prices and peak hours that I'm charged by are the ones that the operator wrote, and they can price any ride.
9. The explanation of a charge quotes just what that ride pays.
10. My day is refused for an unknown stop just when one of its own rides has one.

## Other rules
- A fare's whole price is charged to the first ride that uses it, even a peak surcharge that only a later ride needs.
- A transfer window runs from entry to entry, and includes its last instant. A ride may end after it.
- Peak hours include their start and not their end. They may run past midnight, and their `days` are those on which they begin. Midnight is written 00:00, so a whole day takes two peaks. There are no holidays.
- A ride with no entry tap is timed by its exit.
- Tapping in and then out at one stop is a ride in that stop's zone.
- An exit and an entry at the same instant are a change of trains, or one ride if neither has another tap to pair with. Several such ties in a row, on one service day, are a ride each if the first exit and the last entry have no other tap to pair with.
- Such a ride's exit doesn't repeat the exit before it. Nor does the next entry repeat its entry, if that one's own exit comes next, on the same day.
- Each repeated tap is timed from the one before it, so a long run of them counts once. The first is the one that counts, for the peak and for the longest ride.
- If the clocks skip the time at which a day starts, it starts that much later. If they repeat it, the first counts.
- One ride with an unknown stop, or one tap outside the tap window, refuses that card's whole day. If there are both, the stop is named.
- A tariff is refused if it has an unknown field, two fares with one name, an upgrade that leaves out some of its fare's zones, a price over 1,000,000,000, or a count of minutes or seconds over 65,535.
- The command ignores spaces and unseen characters around a card's name. A line with a blank card, a bad time or the wrong number of fields bills nobody.
