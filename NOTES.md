# Notes

## Open questions about the spec
- **What should a missing tap cost?** The ride is taken to use every zone, so that its fare is valid wherever the rider went. There's no penalty on top, and a pass for all zones still caps the day. An exit with no entry is treated the same way.
- **What is an upgrade?** Here it's an add-on that a ticket or a pass offers, which stretches it to more zones, to the peak or to both, for one ride. A ride takes one at most. Trading a ticket up by paying the difference needs no rule, since the search can buy the wider ticket from the start.
- **Which zones does a ride use?** Those from its entry's zone to its exit's. Taps don't show the route, so a ride from zone 3 across the center to zone 3 pays for zone 3 alone.
- **Should a transfer window run on into the next service day?** It doesn't, since each day is priced by itself. A rider who changes trains just after the day turns over buys a new ticket.

## Rules that must always hold
1. Tapping never costs me more than any choice of tickets, passes and upgrades that covers my day's rides.
2. Each of my rides is covered by a fare that's valid for its zones and its time.
3. The charges for my rides add up exactly to my day's total, and I pay for each fare once.
4. My day never costs more than a pass that covers all of its rides.
5. My bill is the same in whatever order my taps are uploaded, and however many times.
6. I'm charged only for rides that I tapped for, and for each on one day only.
7. Every ride that I tapped for is billed, on the day that it starts, and my entry and its exit are one ride.
8. The fares, prices and peak hours that I'm charged by are the ones that the operator wrote, and they can price any ride.
9. The explanation of a charge quotes just what that ride pays.

## Other rules
- A fare's whole price is charged to the first ride that uses it, even a peak surcharge that only a later ride needs.
- A transfer window runs from entry to entry, and includes its last instant. A ride may end after it.
- Peak hours include their start and not their end. They may run past midnight, and their `days` are those on which they begin. There are no holidays.
- A ride with no entry tap is timed by its exit.
- Tapping in and then out at one stop is a ride in that stop's zone.
- An exit and an entry at the same instant are a change of trains, or one ride if neither has another tap to pair with. Several such ties in a row, on one service day, are a ride each if the first exit and the last entry have no other tap to pair with.
- Such a ride's exit doesn't repeat the exit before it. Nor does the next entry repeat its entry, if that one's own exit comes next, on the same day.
- Each repeated tap is timed from the one before it, so a long run of them counts once. The first is the one that counts, for the peak and for the longest ride.
- If the clocks skip the time at which a day starts, it starts that much later. If they repeat it, the first counts.
- One tap at an unknown stop, or outside the tap window, refuses that card's whole day.
- A tariff is refused if it has an unknown field, two fares with one name, an upgrade that leaves out some of its fare's zones, a price over 1,000,000,000, or a count of minutes or seconds over 65,535.
- The command ignores spaces and unseen characters around a card's name. A line with a blank card, a bad time or the wrong number of fields bills nobody.
