import ../fares { price_day }
import ./bill { Bill }
import ./fare { Upgrade }
import ./samples { date, days_later, monday, ride, sample_json, scope, ticket, with_upgrade }
import ./taps { Tap }
import ./tariff { Tariff }

// Days are counted from Monday 4 January 2027.
const mon = 0
const tue = 1
const wed = 2

fn trip(day: Int, clock: Str, from: Str, to: Str) -> List<Tap> {
  days_later(day, ride(clock, from, to))
}

fn bill_on(day: Int, taps: [Tap], running: [RunningTicket], json: Str = sample_json) -> Bill {
  today = date("2027-01-04").plus_days(day) else panic("that's a date")
  price_day(Tariff.compile(json), today, taps, running)
}

// What a ride in zone 1 buys at 03:45 on Tuesday.
fn center_ticket() -> RunningTicket {
  RunningTicket {
    first_used: monday("03:45") + 24h,
    fare: Fare { ..ticket(200, scope(1, 1, allows_peak: false)), name: "Center ticket" },
  }
}

test "a ride on a running ticket is free, and the bill says that it was paid for earlier" {
  back = trip(tue, "04:05", "Museum", "Central")
  owed = bill_on(tue, back, [center_ticket()])
  expect owed.total == 0
  expect owed.purchases.map(held => (held.is_paid_earlier, held.first_used, held.rides))
    == [(true, center_ticket().first_used, [0])]
  expect owed.charges[0].explanation == """
    04:05 Museum to Central (zone 1, off-peak): transfer on the Center ticket from 03:45 on 2027-01-05, paid on an earlier bill.
    """
  expect bill_on(tue, back, []).total == 200
}

test "a running ticket is valid to the end of its window, and only in its zones" {
  (clock, to, total) =
    each(("04:45:00", "Central", 0), ("04:45:01", "Central", 200), ("04:05", "Harbor", 300))
  expect bill_on(tue, trip(tue, clock, "Museum", to), [center_ticket()]).total == total
}

test "a ticket that has run out is ignored" {
  taps = trip(wed, "04:05", "Museum", "Central")
  expect bill_on(wed, taps, [center_ticket()]) == bill_on(wed, taps, [])
}

test "a ticket's first ride has to be before the day's start" {
  expect bill_on(mon, [], [center_ticket()]) fails :invalid_ticket(0)

  early = RunningTicket { ..center_ticket(), first_used: monday("04:00") - 1us }
  late = RunningTicket { ..center_ticket(), first_used: monday("04:00") }
  expect bill_on(mon, [], [early, late]) fails :invalid_ticket(1)
}

test "terms that no tariff could have refuse the day, even once they've run out" {
  sound = ticket(200, scope(1, 2), 1m * each(0, 65_535))
  expect bill_on(wed, [], [RunningTicket { ..center_ticket(), fare: sound }]).total == 0

  fare = each(
    Fare { ..sound, kind: :day_pass },
    Fare { ..sound, kind: :ticket(1m * 65_536) },
    Fare { ..sound, kind: :ticket(60m + 1us) },
    Fare { ..sound, name: " " },
    Fare { ..sound, scope: scope(1, 2, allows_peak: false), peak_surcharge: 50 },
    Fare { ..sound, upgrades: [Upgrade { name: "", price: 100, scope: scope(1, 3) }] },
    with_upgrade(sound, 100, scope(2, 3)),
    with_upgrade(sound, 100, scope(1, 3, allows_peak: false)),
  )
  expect bill_on(
    each(tue, wed),
    [],
    [RunningTicket { ..center_ticket(), fare }],
  ) fails :invalid_ticket(0)
}
