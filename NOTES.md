# Notes

## Rules that must always hold
1. My day never costs more than any choice of new fares and running tickets that covers its rides, each on one fare and with the entry fees that it would pay. So it never costs more than a pass that covers them all, and neither a running ticket nor a week pass makes it dearer.
2. Each of my rides is covered by a fare that's valid for its zones and its time. A ticket covers my transfers through its window's last second, and never after.
3. The charges for my rides add up exactly to my day's total, and none is negative. I pay for each fare once, on one bill.
4. My bill is the same in whatever order my taps are uploaded, and however many times.
5. I'm billed for just the rides that I tapped for, each of them once, on the day that it starts. My entry and its exit are one ride.
6. The fares, prices and peak hours that I'm charged by are the ones that the operator wrote, and they can price any ride. A running ticket keeps the terms on which I bought it, and my week so far keeps the week passes that it started with.
7. I pay an entry fee just when my ride is on a ticket and I tapped in at a stop that has one. It's the fee that the operator wrote, and I pay it once for that ride.
8. The explanation of a charge quotes just what that ride pays, including its entry fee, and the price and credit that a week pass's cost comes from.
9. My week so far never costs more than any of its week passes that covers all its rides, plus the upgrades that they'd need.
10. My credit never exceeds what I've paid this week, and no credit or week pass outlasts its week.
11. My day is refused for an unknown stop just when one of its own rides has one.
12. My bill from the command names each refused day of its week that it leaves out.
13. Unseen characters around my card's name never change my bill. Outside its quotes they damage the log, and nobody is billed.

## Other rules

### Days and peaks
- If the clocks skip the time at which a day starts, it starts that much later. If they repeat it, the first counts.
- Peak hours include their start and not their end. They may run past midnight, and their `days` are those on which they begin. Midnight is written 00:00, so a whole day takes two peaks. There are no holidays.
- A ride's zones, its peak and its entry fee go by the tariff of its own day, even on a running ticket or a week pass.

### Taps
- A ride with no entry tap is timed by its exit.
- Tapping in and then out at one stop is a ride in that stop's zone, and on a ticket it pays that stop's entry fee.
- Each repeated tap is timed from the one before it, so a long run of them counts once. The first is the one that counts, for the peak and for the longest ride.
- An exit and an entry at the same instant are a change of trains, or one ride if neither has another tap to pair with. Several such ties in a row, on one service day, are a ride each if the first exit and the last entry have no other tap to pair with.
- Such a ride's exit doesn't repeat the exit before it. Nor does the next entry repeat its entry, if that one's own exit comes next, on the same day.
- Those rules misread each of these ties, and charge for a missing tap, such as 4.50 for 2.00 on the sample tariff:
  - In and out at 10:00, and the exit repeated at 10:01.
  - In at 10:00, and the entry repeated and out at 10:01.
  - In, out and in again at one stop at 10:00, where the second entry looks like a second upload.
  - Two rides in the same tick.
  - In and out at 03:50, and again at 04:10, after the day has turned over.

### Tickets
- A ticket's first ride pays its peak surcharge, even if only a later ride needs it.
- A ride may end after its ticket's transfer window.
- A ticket is running even if the next day starts in its window's last second. One that's handed in twice is handed on once.
- No rule chooses between equally cheap tickets and day passes, so a tie doesn't go to the one that would run on into the next day. But if a ticket that will run on could start on either of two rides, because a fare that's already held covers the first, the search favors the second.

### Weeks
- The week's total leaves out any days before the week so far started. It includes entry fees, and so do the credits.
- A week so far counts a day with no rides, which changes only its last day, so it's refused if it's handed to that day again. A skipped or refused day isn't counted.
- A week pass that's bought again dates from its first ride after that.

### What's refused
- A tariff is refused if it has an unknown field, a blank name, a peak that ends when it begins or a longest ride of 0 minutes. So is one with a price or a fee that's negative or over 1,000,000,000, or a count of minutes or seconds over 65,535.
- A running ticket has impossible terms if it's outside those limits, or has a window that isn't whole minutes, a surcharge that doesn't make it valid at peak, or an upgrade that narrows its zones or hours. It refuses the day even if it has run out.
- A week so far has impossible terms if it has no week passes, two with one name, or one whose name, price or upgrades a pass couldn't have, or if it holds a pass that it doesn't list. Those, or a bad amount, refuse the day even if it's an earlier week.
- A week so far already counts a day if its last day isn't before that one, or if the first ride on its pass isn't before that day's start.

### The command
- Cards are billed, and refused ones are reported, in the order of their names.
- If a day has several taps that are neither an entry nor an exit, the error quotes the earliest, and of tied ones the kind that sorts first.
- Byte-order marks are ignored even at the start of a line that a quoted field runs on to.
