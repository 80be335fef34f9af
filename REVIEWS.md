# Reviews

## 2027-01-08, of edc91d4 (entry fees)
I found one small bug, in the command, and none in the library or the Go package.

### What I tried
- 24,000 generated days through the Go package, against a brute-force model of my own. They had entry fees, week passes, upgrades, tickets that last for days, free fares, missing and repeated taps, tariffs that change overnight, and changes of the clocks. Running tickets and weeks were stored as JSON in between. Every total, fee, credit and held week pass agreed, and so did the number of running tickets.
- Each of those days again from eight goroutines at once, with its taps doubled and shuffled. The bills were the same.
- 185,000 days that end with several rides, for NOTES.md's rule that a ticket which runs on starts on the later of two rides. None broke it.
- Some 45 odd tariffs: repeated keys, nulls, prices as text or with exponents, misspelled fields and stops, deep nesting, and a file that's doubled or cut short. Each was read rightly or refused.
- Logs that are doubled, cut short, quoted or in CR LF, with taps in the years 0 and 9999, and with 70,000 repeats of one tap.
- Speed with and without fees, on up to 12 zones, 234 fares and 78 week passes. No day of 40 rides took half a second. A slow day without fees takes as long as it did before the ticket.

### Bugs
1. **A log that starts with a byte-order mark bills nobody if its first card is quoted.** A program that exports UTF-8 with the mark and quotes every field writes such a log.

       printf '\357\273\277"ann","2027-01-04T10:00:00+01:00","entry","Airport"\n' |
         go run ./cmd/bill ../../examples/fee-tariff.json 2027-01-04

   It should print `ann owes 7.00` and her charge, as it does with the mark alone or the quotes alone. NOTES.md says that unseen characters around a card's name are ignored, and a test says that a log may start with the mark. It prints `parse error on line 1, column 4: bare " in non-quoted-field`, and exits with 1.

### For the owner to decide
README.md or NOTES.md names each of these gaps, so I don't count them as bugs. The week is that of Monday 2027-01-04. Items 1 to 3 use examples/week-tariff.json, and 4 to 6 use examples/fee-tariff.json.

1. **If a stop closes midweek, the command forgets what its riders have paid, with no warning.** It prices earlier days on today's tariff, which refuses them. Ride University to Central at 08:00 and Central to Harbor at 17:30 from Monday to Wednesday, for 21.60. University leaves the tariff on Thursday, and the rider starts from Harbor. The command bills 7.20 on Thursday ("week so far 7.20") and 7.20 on Friday, where a stored week would give 6.40 and 0.00. So the week costs 36.00, and the City week is 28.00.
2. **If a fee starts midweek, the command credits fees that nobody paid.** Ride Airport to Harbor at 08:00 and back at 17:30 from Monday to Friday, for 24.00. A fee of 2.50 at Airport starts on Saturday. The same rides should then cost 7.30, but the command sells "the Region week for 3.50, which is 40.00 less a credit of 36.50".
3. **Fees that went to the airport come off a week pass.** With that fee all week, the same rider pays 40.00 by Saturday and holds the Region week. 12.50 of that has been passed on, so the operator keeps 27.50.
4. **One visit to the gate can pay the fee twice, or pay it with no trip.** An entry at Airport at 10:00:00, again at 10:01:01, and an exit at Harbor at 10:10 cost 9.50 with two fees. With the second entry a second sooner, they cost 4.90. NOTES.md's tie "in at 10:00, and the entry repeated and out at 10:01" costs 9.50 at Airport too. In at Airport and out again 20 seconds later costs 4.90. These readings of the taps were settled before there were fees.
5. **A tie decides whether the airport is paid.** With a fee of 3.00, Airport to Central at 10:00 and back at 14:00 cost 12.00 on two tickets or on the Region pass. Today it's the tickets, so the airport gets 3.00, but no rule says so.
6. **Moving the start of the day bills a ride twice** (already settled). If `day_starts` goes from 04:00 on Monday to 03:00 on Tuesday, Airport to Central on Tuesday at 03:30 costs 7.00 on each bill, fee included.
7. **One card can hold up a billing run** (already settled), for longer than README.md's figures suggest. Take one ticket at 2.00 with no transfers, a day pass for each zone at 3.00, and a rider who goes through all the zones twice. With 14 zones that took 8 s, or 33 s with a week pass for each zone too. With 16 zones and no week passes, I stopped it after five minutes.
