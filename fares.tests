import random
import ./src/samples {
  amounts, bill_on, date, day_of, days_later, explanations, moment, mon, monday, ride, sample_json,
  tap_in, tap_out, trip, tue,
}
import ./src/taps { TapKind }

expect bill_on(mon, []) == Bill { total: 0, purchases: [], charges: [], running: [] }

test "rides within a transfer window are one journey" {
  taps = ride("10:00", "Central", "Museum")
    + ride("11:00", "Museum", "Central")
    + ride("13:00", "Central", "Harbor")
  day = bill_on(mon, taps)
  expect day.purchases.map(bought => (bought.fare.name, bought.rides))
    == [("Center ticket", [0, 1]), ("City ticket", [2])]
  expect day.charges.map(charge => (charge.purchase, charge.amount)) == [(0, 200), (0, 0), (1, 300)]
  expect day.total == 500
}

test "a transfer one second late needs a ticket with a longer window" {
  taps = ride("10:00", "Central", "Museum") + ride("11:00:01", "Museum", "Central")
  expect amounts(bill_on(mon, taps)) == [300, 0]
}

test "a change of trains in a window's last second is a transfer, whatever the fractions" {
  (delay, name, total) =
    each((1us, "City ticket", 300), (999_999us, "City ticket", 300), (1s, "Region ticket", 450))
  day = bill_on(mon, [
    tap_in(each("10:00:00", "10:00:00.9"), "Harbor"),
    tap_out("11:30", "Central"),
    Tap { at: monday("11:30") + delay, kind: :entry, stop: "Central" },
    tap_out("11:40", "Museum"),
  ])
  expect day.total == total and day.purchases.map(bought => bought.fare.name) == [name]
}

test "a journey pays the peak surcharge once, whichever of its rides are at peak" {
  taps = ride(each("06:10", "06:30"), "Central", "Museum") + ride("06:50", "Museum", "Harbor")
  expect amounts(bill_on(mon, taps)) == [360, 0]
}

test "a missing exit costs the fare for all zones, and a pass still caps the day" {
  expect amounts(bill_on(mon, [tap_in("10:00", "Central")])) == [450]
  entries = ["07:00", "10:00", "13:00", "17:00"].map(clock => tap_in(clock, "Central"))
  expect amounts(bill_on(mon, entries)) == [1200, 0, 0, 0]
}

test "a ride across the start of a day is charged on the day that it began" {
  taps = ride("03:55", "Central", "Museum")
  expect bill_on(mon - 1, taps).total == 200
  expect bill_on(mon, taps).total == 0
}

test "taps that can't be priced are refused" {
  expect bill_on(mon, [tap_in("10:00", "Moon")]) fails :unknown_stop("Moon")
  expect bill_on(tue, [tap_in("10:00", "Central")]) fails :tap_outside_day(_)
  expect bill_on(day_of("9999-12-31"), []) fails :date_out_of_range
  expect bill_on(day_of(each("0000-01-01", "9999-12-30")), []).total == 0
}

// Prices each day from the taps in its window, and compares the bills with the whole history.
fn expect_each_ride_once(rules: Tariff, days: [Date], taps: [Tap]) {
  history = in_order(taps)
  billed = days.flat_map(day => {
    window = tap_window(rules, day)
    price_day(rules, day, taps.filter(tap => window.has(tap.at)), []).charges
      .map(charge => charge.ride)
  })

  periods = days.map(day => service_day(rules, day))
  expect billed == periods.flat_map(day => {
    rides_of(rules, day, history).filter(each => day.has(each.travel.start))
  })

  for at, tap in history {
    times = billed.count(each => each.entry == tap or each.exit == tap)
    may_be_repeat = history.get(at - 1) is some(last)
      and (last.kind, last.stop) == (tap.kind, tap.stop)
      and tap.at - last.at <= rules.repeat_window
    expect times == 1 or (times == 0 and may_be_repeat)
  }

  // Only a ride that takes no time can be read differently because a day turns over.
  unbroken = rides_of(rules, Period { ..periods[0], until: periods[days.size - 1].until }, history)
  if unbroken.all(each => each.entry?.at != each.exit?.at) { expect billed == unbroken }
}

// Times within three hours of 04:00, with many that tie or are right at one of the tariff's limits.
type HalfHours = Int where -6 <= it <= 6
type HalfMinutes = Int where -3 <= it <= 3

fn around_the_turn(drawn: [(HalfHours, HalfMinutes, TapKind, Bool)], other_stop: Str) -> List<Tap> {
  drawn.map(((coarse, fine, kind, is_central)) => Tap {
    at: monday("04:00") + 30m * coarse + 30s * fine,
    kind,
    stop: if is_central { "Central" } else { other_stop },
  })
}

test "two days' bills have each ride once" (drawn: [(HalfHours, HalfMinutes, TapKind, Bool)]) {
  sample = Tariff.compile(sample_json)
  taps = around_the_turn(drawn, "Airport")
  expect_each_ride_once(sample, [date("2027-01-03"), date("2027-01-04")], taps)
}

// Dates on which the clocks skip or repeat an hour, half an hour, midnight or the whole day.
const clock_changes: List<(Text, Text)> = [
  ("Europe/Berlin", "2027-03-28"),
  ("Europe/Berlin", "2027-10-31"),
  ("Australia/Lord_Howe", "2027-04-04"),
  ("America/Havana", "2027-03-14"),
  ("America/Havana", "2027-11-07"),
  ("Pacific/Apia", "2011-12-30"),
]

fn pick<T: Copy>(edit rng: random.Rng, choices: [T]) -> T { choices[rng.below(choices.size)] }

test "a week's bills have each ride once, on any tariff and across a change of the clocks" (
  seed: u64,
) {
  var rng = random.new(seed)
  (time_zone, changed_on) = pick(edit rng, clock_changes)
  varied = Tariff.compile(
    sample_json
      .replace("Europe/Berlin", time_zone)
      .replace("04:00", pick(edit rng, ["00:00", "01:45", "02:30", "04:00"]))
      .replace(`_minutes": 150`, `_minutes": ` + pick(edit rng, ["1", "150", "1500"]))
      .replace(`_seconds": 60`, `_seconds": ` + pick(edit rng, ["0", "60", "4000"]))
  )

  days = [-3, -2, -1, 0, 1, 2, 3].filter_map(count => date(changed_on).plus_days(count))

  // Each tap is at the turn of a day, or right at one of the tariff's limits from there.
  taps = List.filled_by(rng.below(16), _ => Tap {
    at: service_day(varied, days[3 + rng.below(2)]).from
      + varied.longest_ride * (rng.below(3) - 1)
      + varied.repeat_window * (rng.below(3) - 1)
      + 1us * (rng.below(3) - 1),
    kind: pick(edit rng, TapKind.all),
    stop: pick(edit rng, ["Central", "Airport"]),
  })

  expect_each_ride_once(varied, days, taps)
}

fn ride_at(timestamp: Str) -> List<Tap> {
  start = moment(timestamp)
  [
    Tap { at: start, kind: :entry, stop: "Central" },
    Tap { at: start + 10m, kind: :exit, stop: "Museum" },
  ]
}

test "a transfer window goes by the time that has passed, whatever the clocks do" {
  spring = ride_at("2027-03-28T01:30:00+01:00") + ride_at("2027-03-28T03:30:00+02:00")
  autumn = ride_at("2027-10-31T02:15:00+02:00") + ride_at("2027-10-31T02:50:00+01:00")
  expect bill_on(day_of("2027-03-27"), spring).total == 200
  expect bill_on(day_of("2027-10-30"), autumn).total == 400
}

test "the day turns over by the new time on the night that the clocks change" {
  (eve, day, offset) =
    each(("2027-03-27", "2027-03-28", "+02:00"), ("2027-10-30", "2027-10-31", "+01:00"))
  (clock, owed) = each(("03:59:59", (200, 0)), ("04:00:00", (0, 200)))
  taps = ride_at("{day}T{clock}{offset}")
  expect (bill_on(day_of(eve), taps).total, bill_on(day_of(day), taps).total) == owed
}

test "a repeated entry just inside the window doesn't hide an exit from both days" {
  taps = [tap_in("01:29", "Central"), tap_in("01:30", "Central"), tap_out("04:00", "Harbor")]
  expect amounts(bill_on(mon, taps)) == [450]
}

test "each repeated tap is timed from the one before, and the first decides the peak" {
  taps = [tap_in("06:29:30", "Central"), tap_in("06:31:00", "Central"), tap_out("06:40", "Museum")]
  one_ride = bill_on(mon, taps + [tap_in("06:30:15", "Central")])
  expect amounts(one_ride) == [200]
  expect explanations(one_ride)
    == "06:29 Central to Museum (zone 1, off-peak): bought the Center ticket for 2.00."

  expect amounts(bill_on(mon, taps)) == [550, 0]
  expect explanations(bill_on(mon, taps)) == """
    06:29 from Central with no exit tap (counted as zones 1-3, off-peak): bought the Region ticket for 4.50 plus a peak surcharge of 1.00 for a later ride, to cover 2 rides.
    06:31 Central to Museum (zone 1, peak): transfer on the Region ticket from 06:29.
    """
}

test "a ticket, its surcharge and a transfer are explained" {
  taps = ride("06:10", "Central", "Museum")
    + ride("06:50", "Museum", "Harbor")
    + ride("17:00", "Museum", "Central")
  expect explanations(bill_on(mon, taps)) == """
    06:10 Central to Museum (zone 1, off-peak): bought the City ticket for 3.00 plus a peak surcharge of 0.60 for a later ride, to cover 2 rides.
    06:50 Museum to Harbor (zones 1-2, peak): transfer on the City ticket from 06:10.
    17:00 Museum to Central (zone 1, peak): bought the Center ticket for 2.00 plus a peak surcharge of 0.50.
    """
}

test "a pass and its upgrade are explained" {
  taps = ride("10:00", "Harbor", "Central")
    + ride("13:00", "Central", "University")
    + ride("17:00", "University", "Museum")
  expect amounts(bill_on(mon, taps)) == [600, 0, 150]
  expect explanations(bill_on(mon, taps)) == """
    10:00 Harbor to Central (zones 1-2, off-peak): bought the Off-peak pass for 6.00, to cover 3 rides.
    13:00 Central to University (zones 1-2, off-peak): covered by the Off-peak pass from 10:00.
    17:00 University to Museum (zones 1-2, peak): covered by the Off-peak pass from 10:00. Added the Peak step-up for 1.50.
    """
}

test "missing taps are explained" {
  expect explanations(bill_on(mon, [tap_in("10:00", "Central"), tap_out("20:00", "Harbor")])) == """
    10:00 from Central with no exit tap (counted as zones 1-3, off-peak): bought the Region ticket for 4.50.
    20:00 to Harbor with no entry tap (counted as zones 1-3, off-peak): bought the Region ticket for 4.50.
    """
}

test "taps that arrive backwards, or twice, give the same bill" {
  taps = ride("08:00", "Central", "Harbor")
    + ride("08:10", "Harbor", "Airport")
    + [tap_in("17:00", "Airport"), tap_in("17:00", "Harbor")]
  expect bill_on(mon, taps.reversed()) == bill_on(mon, taps)
  expect bill_on(mon, taps.reversed() + taps) == bill_on(mon, taps)
}

test "two rides that each end within one tick of the readers' clock are billed as they were taken" {
  taps = [
    tap_in("10:00", "Central"),
    tap_out("10:00", "Museum"),
    tap_in("12:20", "Museum"),
    tap_out("12:20", "Central"),
  ]
  expect explanations(bill_on(mon, taps)) == """
    10:00 Central to Museum (zone 1, off-peak): bought the Center ticket for 2.00.
    12:20 Museum to Central (zone 1, off-peak): bought the Center ticket for 2.00.
    """
}

test "taps are read in the order of their times, even if the readers' clocks disagree" {
  (first, last, in_step, swapped) =
    each(("10:00", "10:20", [200, 0], [450, 0, 0]), ("09:35", "11:40", [200, 0], [450, 0, 450]))
  ends = [tap_in(first, "Central"), tap_out(last, "Central")]
  expect amounts(bill_on(mon, ends + [tap_out("10:10:00", "Museum"), tap_in("10:10:01", "Museum")]))
    == in_step
  expect amounts(bill_on(mon, ends + [tap_out("10:10:01", "Museum"), tap_in("10:10:00", "Museum")]))
    == swapped
}

// This starts from what the rider did, and knows nothing of how taps are paired. A ride may take no
// time, and so may a change of trains. No three taps tie, since their order couldn't be told.
test "a rider who misses no tap is billed for just the rides that they took" (seed: u64) {
  var rng = random.new(seed), now = monday("04:00"), can_tie = true
  var taps = List<Tap>()
  for at in 0..2 * rng.below(6) {
    taps.push(Tap {
      at: now,
      kind: if at % 2 == 0 { :entry } else { :exit },
      stop: pick(edit rng, ["Central", "Harbor", "Airport"]),
    })

    gap = if can_tie and rng.below(3) > 0 { 0s } else { pick(edit rng, [1us, 60s, 61s, 150m]) }
    now += gap
    can_tie = gap > 0s
  }

  expect bill_on(mon, taps).charges.map(charge => (charge.ride.entry, charge.ride.exit))
    == taps.chunks(2).map(pair => (some(pair[0]), some(pair[1])))
}

test "a ride from a stop that opens on Tuesday doesn't refuse Monday" {
  tuesdays = trip(tue, "06:00", "Stadium", "Central")
  expect bill_on(mon, ride("10:00", "Central", "Museum") + tuesdays).total == 200
  expect bill_on(tue, tuesdays) fails :unknown_stop("Stadium")
}

test "an exit at an unknown stop refuses the day of its entry" {
  overnight = days_later(1, [tap_in("03:50", "Central"), tap_out("04:10", "Stadium")])
  expect bill_on(mon, overnight) fails :unknown_stop("Stadium")
  expect bill_on(tue, overnight + trip(tue, "10:00", "Central", "Museum")).total == 200
}

// A tariff that has the stop says whose ride each tap is in.
test "a stop that the tariff lacks refuses the days with a ride there, and changes no other" (
  drawn: [(HalfHours, HalfMinutes, TapKind, Bool)],
) {
  whole = Tariff.compile(sample_json)
  lacking = Tariff.compile(sample_json.replace(`"Harbor": 2, `, ""))
  day = date(each("2027-01-03", "2027-01-04"))
  taps = around_the_turn(drawn, "Harbor").filter(tap => tap_window(whole, day).has(tap.at))
  owed = price_day(whole, day, taps, [])
  rides = owed.charges.map(charge => charge.ride)
  if rides.any(taken => taken.entry?.stop == "Harbor" or taken.exit?.stop == "Harbor") {
    expect price_day(lacking, day, taps, []) fails :unknown_stop("Harbor")
  } else {
    expect price_day(lacking, day, taps, []) == owed
  }
}
