# Reviews

## 2027-01-08, of edc91d4 (entry fees)
I found one small bug, in the command, and none in the library or the Go package.

### What I tried
- 24,000 generated days through the Go package, against a brute-force model of my own. They had entry fees, week passes, upgrades, tickets that last for days, free fares, missing and repeated taps, tariffs that change overnight, and changes of the clocks. Running tickets and weeks were stored as JSON in between. Every total, fee, credit and held week pass agreed, and so did the number of running tickets.
- Each of those days again from eight goroutines at once, with its taps doubled and shuffled. The bills were the same.
- 185,000 days that end with several rides, for NOTES.md's rule that a ticket which runs on starts on the later of two rides. None broke it.
- Some 45 odd tariffs: repeated keys, nulls, prices as text or with exponents, misspelled fields and stops, deep nesting, and a file that's doubled or cut short. Each was read rightly or refused.
- Logs that are doubled, cut short, quoted or in CR LF, with taps in the years 0 and 9999, and with 70,000 repeats of one tap.
- Speed with and without fees, on up to 12 zones, 234 fares and 78 week passes. No day of 40 rides took half a second. A slow day without fees takes as long as it did before the ticket.

### Bugs
1. **A log that starts with a byte-order mark bills nobody if its first card is quoted.** A program that exports UTF-8 with the mark and quotes every field writes such a log.

       printf '\357\273\277"ann","2027-01-04T10:00:00+01:00","entry","Airport"\n' |
         go run ./cmd/bill ../../examples/fee-tariff.json 2027-01-04

   It should print `ann owes 7.00` and her charge, as it does with the mark alone or the quotes alone. NOTES.md says that unseen characters around a card's name are ignored, and a test says that a log may start with the mark. It prints `parse error on line 1, column 4: bare " in non-quoted-field`, and exits with 1.

### For the owner to decide
README.md or NOTES.md names each of these gaps, so I don't count them as bugs. The week is that of Monday 2027-01-04. Items 1 to 3 use examples/week-tariff.json, and 4 to 6 use examples/fee-tariff.json.

1. **If a stop closes midweek, the command forgets what its riders have paid, with no warning.** It prices earlier days on today's tariff, which refuses them. Ride University to Central at 08:00 and Central to Harbor at 17:30 from Monday to Wednesday, for 21.60. University leaves the tariff on Thursday, and the rider starts from Harbor. The command bills 7.20 on Thursday ("week so far 7.20") and 7.20 on Friday, where a stored week would give 6.40 and 0.00. So the week costs 36.00, and the City week is 28.00.
2. **If a fee starts midweek, the command credits fees that nobody paid.** Ride Airport to Harbor at 08:00 and back at 17:30 from Monday to Friday, for 24.00. A fee of 2.50 at Airport starts on Saturday. The same rides should then cost 7.30, but the command sells "the Region week for 3.50, which is 40.00 less a credit of 36.50".
3. **Fees that went to the airport come off a week pass.** With that fee all week, the same rider pays 40.00 by Saturday and holds the Region week. 12.50 of that has been passed on, so the operator keeps 27.50.
4. **One visit to the gate can pay the fee twice, or pay it with no trip.** An entry at Airport at 10:00:00, again at 10:01:01, and an exit at Harbor at 10:10 cost 9.50 with two fees. With the second entry a second sooner, they cost 4.90. NOTES.md's tie "in at 10:00, and the entry repeated and out at 10:01" costs 9.50 at Airport too. In at Airport and out again 20 seconds later costs 4.90. These readings of the taps were settled before there were fees.
5. **A tie decides whether the airport is paid.** With a fee of 3.00, Airport to Central at 10:00 and back at 14:00 cost 12.00 on two tickets or on the Region pass. Today it's the tickets, so the airport gets 3.00, but no rule says so.
6. **Moving the start of the day bills a ride twice** (already settled). If `day_starts` goes from 04:00 on Monday to 03:00 on Tuesday, Airport to Central on Tuesday at 03:30 costs 7.00 on each bill, fee included.
7. **One card can hold up a billing run** (already settled), for longer than README.md's figures suggest. Take one ticket at 2.00 with no transfers, a day pass for each zone at 3.00, and a rider who goes through all the zones twice. With 14 zones that took 8 s, or 33 s with a week pass for each zone too. With 16 zones and no week passes, I stopped it after five minutes.

## 2027-01-08, of 8a69633 (a second look)
I found two small bugs, one in README.md's advice to callers and one in the command. The library priced the taps that it was given rightly. The first review's bug is still there.

### What I tried
- 568,000 taps in 598 time zones, from 2024 to 9998 and around changes of the clocks, against Go's own zone rules. I compared the service day, the peak, and an explanation's time and date. They differed only for parts of Canada, and for Cuba, Morocco, Western Sahara and Moldova. The library's rules are newer than Go's there (2026f against 2025c).
- 20,000 late taps, each followed by README.md's steps for pricing again, with fees, week passes, running tickets and refused days. The bills were those of pricing every day afresh. The command printed the same charges for 16 days of 150 such cards.
- Six million calls from 200 goroutines, with refusals, overflows and compiles among them. Memory stayed at 23 MB. Shorter runs were clean under Go's race, address and cgo pointer checks.
- The `release` build that README.md says to ship, which passes the Go tests.
- Some 60 more odd tariffs: times of day, names of time zones, fields in the wrong place, a key repeated in another spelling, and very long prices. Each was read rightly or refused. One with 400,000 stops and fees compiles in 0.12 s, and prices a day about as fast as one with 1,000.
- Speed with 24-hour, 72-hour and free tickets, and with no passes. No day of 1,440 rides took a third of a second. A search for slow days on 9 zones with 180 fares and week passes found none over 0.15 s for 24 rides.

### Bugs
Run these in hosts/go.

1. **A caller who orders tied taps as README.md advises can cost a rider a transfer.** README.md says to add a microsecond for each earlier tap in the same tick of the readers' clock. Here the readers tick once a minute, and Ann changes trains at 11:30, in the last minute of her City ticket. So her entry gets a microsecond:

       printf 'ann,2027-01-04T%s+01:00,%s\n' 10:00:00 entry,Harbor 11:30:00 exit,Central \
         11:30:00.000001 entry,Central 11:40:00 exit,Museum |
         go run ./cmd/bill ../../examples/tariff.json 2027-01-04

   She should owe 3.00, as she does without the microsecond, since NOTES.md says that a transfer window includes its last instant. She's charged 4.50 for a Region ticket. That's right for the times handed in, but README.md offers the advice only as a way to avoid a wrong charge, with no warning of this one.
2. **Some unseen characters beside a card's name still make a second card.** This one is the variation selector U+FE0F, which can come along with pasted text. U+034F and U+3164 do the same.

       printf 'ann,2027-01-04T10:00:00+01:00,entry,Central\nann\357\270\217,2027-01-04T10:10:00+01:00,exit,Museum\n' |
         go run ./cmd/bill ../../examples/tariff.json 2027-01-04

   It should print one bill, `ann owes 2.00`, since NOTES.md says that unseen characters around a card's name are ignored. It prints two that both read `ann owes 4.50`, each for a missing tap, and exits with 0.

### For the owner to decide
README.md or NOTES.md names these gaps, other than the last, and the first review didn't list them. The week is that of Monday 2027-01-04. Items 1, 3 and 4 use examples/week-tariff.json, and the rest use examples/tariff.json.

1. **Two week passes can cost far more than on paper, and one can be charged for twice.** Add an Outer week for zones 2-3 at 15.00. Ride Central to Museum at 07:00, 11:00, 14:00 and 17:00 each day, but Harbor to Airport on Thursday and Friday. The rider has paid the Center week's 18.00 by Wednesday, and is charged 4.20 for it again on Saturday. The week costs 37.20, and both passes on paper cost 33.00. Now sell just those two week passes, and make the Central rides every day, with Harbor to Airport at 05:30, 09:30 and 19:30 too. That week costs 68.40.
2. **A ticket that lasts for days caps nothing.** Add a 72-hour ticket for zones 1-2 at 15.00. Harbor to Central at 08:00 and back at 17:30 from Monday to Wednesday cost 21.60, since no one day is worth the ticket. Even a tie can go against the rider (already settled). With a 24-hour ticket at 7.20 instead, rides at 09:00 and 17:30 buy two City tickets for that same 7.20, and Tuesday's ride at 08:00 costs 3.60 where it would have been free.
3. **One mistyped tap can refuse two days** (already settled). Give that commuter a whole week, and one more tap at 05:00 on Wednesday whose kind is `Entry`. Tuesday and Wednesday are both refused. The command then bills 7.20 on Thursday and on Friday, with no warning that the week so far lacks two days. Without that tap they cost 6.40 and 0.00.
4. **A missing tap isn't covered by a narrower week pass** (already settled). A rider who holds the Center week and misses an exit at 08:00 pays 5.50. One who holds the City week pays 1.80 for the Airport extension.
5. **Readers whose clocks differ by a second can turn a change of trains into two missing taps.** In at Central at 10:00, out at Museum at 10:10:01, in again at 10:10:00 by another reader, and out at Central at 10:20 are billed as three rides for 4.50. The two real rides cost 2.00. Nothing says how closely the readers' clocks have to agree.
