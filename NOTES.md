# Notes

## Questions that the owner has settled
The prices here are the sample tariff's.
- A ride uses one fare, with one upgrade at most, and its zones come from its two stops.
- A missing tap counts as all zones, with no penalty. A ride that overruns the longest ride counts as two.
- The search stays exact, with no time limit.
- Neighboring days need the same time zone, start of the day and limits on taps.
- No rule chooses between equally cheap fares, other than whether to buy a week pass and which. So a tie doesn't go to the fare that would run on into the next day.
- A week so far counts a day with no rides, so the one on such a day's bill differs only in its last day, and is refused if it's handed to that day again. A skipped or refused day isn't counted.
- A tap that's neither an entry nor an exit refuses each day whose tap window has it.
- An entry fee of 0.00 at a stop that the tariff doesn't have refuses the tariff, like any other fee there.
- Taps are read in the order of their times, even if the readers' clocks disagree.
- Tied taps are read by the rules below, and a caller who knows their order gives them different times. Otherwise each of these is charged for a missing tap, such as 4.50 for 2.00:
  - In and out at 10:00, and the exit repeated at 10:01.
  - In at 10:00, and the entry repeated and out at 10:01.
  - In, out and in again at one stop at 10:00, where the second entry looks like a second upload.
  - Two rides in the same tick.
  - In and out at 03:50, and again at 04:10, after the day has turned over.

## Rules that must always hold
1. My day never costs more than any choice of new fares and running tickets that covers its rides, each on one fare and with the entry fees that it would pay, so a running ticket never makes it dearer.
2. Each of my rides is covered by a fare that's valid for its zones and its time.
3. The charges for my rides add up exactly to my day's total, and I pay for each fare once.
4. My day never costs more than a pass that covers all of its rides.
5. My bill is the same in whatever order my taps are uploaded, and however many times.
6. I'm charged only for rides that I tapped for, and for each on one day only.
7. Every ride that I tapped for is billed, on the day that it starts, and my entry and its exit are one ride.
8. The fares, prices and peak hours that I'm charged by are the ones that the operator wrote, and they can price any ride. A running ticket keeps the terms on which I bought it, and my week so far keeps the week passes that it started with.
9. The explanation of a charge quotes just what that ride pays, and the price and credit that a week pass's cost comes from.
10. My day is refused for an unknown stop just when one of its own rides has one.
11. I pay for a ticket once, on one bill, and it covers my rides on its terms until its window ends, and never after.
12. My week so far never costs more than any of its week passes that covers all its rides, plus the upgrades that they'd need.
13. A week pass never makes my day dearer, given my running tickets, and no charge is negative.
14. My credit never exceeds what I've paid this week, and no credit or week pass outlasts its week.
15. I pay an entry fee just when my ride is on a ticket and I tapped in at a stop that has one, and only once for that ride.
16. The fee that I pay is the one that the operator wrote, and my ride's explanation quotes it.
17. My bill from the command names each refused day of its week that it leaves out.
18. Unseen characters around my card's name never change my bill.
19. My ticket covers transfers through its window's last second, and never after.

## Other rules
- A fare's whole price is charged to the first ride that uses it, even a peak surcharge that only a later ride needs.
- A transfer window runs from entry to entry, so a ride may end after it.
- A ticket is running even if the next day starts in its window's last second. One that's handed in twice is handed on once.
- Whether a ride on a running ticket is at peak, which zones it has and its entry fee go by the tariff of the ride's own day.
- If a ticket that will run on could start on either of two rides for the same total, because a fare that's already held covers the first, the search favors the second.
- No tariff could have a ticket with a blank name, a surcharge that doesn't make it valid at peak, or an upgrade that has a blank name or narrows its zones or hours. Nor could it have one outside the limits below, or whose window isn't whole minutes. Such a ticket refuses the day even if it has run out.
- No tariff could give a week so far with no week passes, two with one name, or one whose name, price or upgrades a pass couldn't have. Nor could it hold a pass that it doesn't list. Such a week refuses the day even if it's an earlier week, and so does one with a bad amount.
- A week so far already counts a day if its last day isn't before that one, or if the first ride on its pass isn't before that day's start.
- Entry fees are part of a day's total, so they count toward the week's total and its credits. A week pass that's bought later doesn't change the fees on earlier bills.
- The week's total leaves out any days before the week so far started.
- Whether a ride on a week pass is at peak, and which zones it has, go by the tariff of the ride's own day.
- A week pass that's bought again dates from its first ride after that.
- Peak hours include their start and not their end. They may run past midnight, and their `days` are those on which they begin. Midnight is written 00:00, so a whole day takes two peaks. There are no holidays.
- A ride with no entry tap is timed by its exit.
- Tapping in and then out at one stop is a ride in that stop's zone, and on a ticket it pays that stop's entry fee.
- An exit and an entry at the same instant are a change of trains, or one ride if neither has another tap to pair with. Several such ties in a row, on one service day, are a ride each if the first exit and the last entry have no other tap to pair with.
- Such a ride's exit doesn't repeat the exit before it. Nor does the next entry repeat its entry, if that one's own exit comes next, on the same day.
- Each repeated tap is timed from the one before it, so a long run of them counts once. The first is the one that counts, for the peak and for the longest ride.
- If the clocks skip the time at which a day starts, it starts that much later. If they repeat it, the first counts.
- One ride with an unknown stop, one tap outside the tap window, one bad ticket or a bad week so far refuses that card's whole day. They're looked for in that order.
- A tariff is refused if it has an unknown field, two fares with one name (week passes included), an upgrade that leaves out some of its fare's zones, a price or an entry fee over 1,000,000,000, or a count of minutes or seconds over 65,535.
- The command prints a bill just for the cards with a tap in the day's tap window. It prices the log's earlier days on the one tariff that it's given.
- If a day has several taps that are neither an entry nor an exit, the command quotes the earliest, and of tied ones the kind that sorts first.
- Several byte-order marks in a row are ignored at the start of a line, even of one that a quoted field runs on to.
- A line of the log with a blank card, a bad time or the wrong number of fields bills nobody.
