import ./fare { Upgrade }
import ./samples {
  amounts, bill_on, bills, explanations, mon, monday, sample_json, scope, ticket, totals, trip, tue,
  wed, with_upgrade,
}
import ./taps { Tap }

// What a ride in zone 1 buys at 03:45 on Tuesday.
fn center_ticket() -> RunningTicket {
  RunningTicket {
    first_used: monday("03:45") + 24h,
    fare: Fare { ..ticket(200, scope(1, 1, allows_peak: false)), name: "Center ticket" },
  }
}

test "a ride on a running ticket is free, and the bill says that it was paid for earlier" {
  back = trip(tue, "04:05", "Museum", "Central")
  owed = bill_on(tue, back, running: [center_ticket()])
  expect owed.total == 0
  expect owed.purchases.map(held => (held.is_paid_earlier, held.first_used, held.rides))
    == [(true, center_ticket().first_used, [0])]
  expect owed.charges[0].explanation == """
    04:05 Museum to Central (zone 1, off-peak): transfer on the Center ticket from 03:45 on 2027-01-05, paid on an earlier bill.
    """
  expect bill_on(tue, back).total == 200
}

test "a running ticket is valid to the end of its window, and only in its zones" {
  (clock, to, total) =
    each(("04:45:00", "Central", 0), ("04:45:01", "Central", 200), ("04:05", "Harbor", 300))
  expect bill_on(tue, trip(tue, clock, "Museum", to), running: [center_ticket()]).total == total
}

test "a ticket that has run out is ignored" {
  taps = trip(wed, "04:05", "Museum", "Central")
  expect bill_on(wed, taps, running: [center_ticket()]) == bill_on(wed, taps)
}

test "a ticket's first ride has to be before the day's start" {
  expect bill_on(mon, [], running: [center_ticket()]) fails :invalid_ticket(0)

  early = RunningTicket { ..center_ticket(), first_used: monday("04:00") - 1us }
  late = RunningTicket { ..center_ticket(), first_used: monday("04:00") }
  expect bill_on(mon, [], running: [early, late]) fails :invalid_ticket(1)
}

test "terms that no tariff could have refuse the day, even once they've run out" {
  sound = ticket(200, scope(1, 2), 1m * each(0, 65_535))
  expect bill_on(wed, [], running: [RunningTicket { ..center_ticket(), fare: sound }]).total == 0

  fare = each(
    Fare { ..sound, kind: :day_pass },
    Fare { ..sound, kind: :ticket(1m * 65_536) },
    Fare { ..sound, kind: :ticket(60m + 1us) },
    Fare { ..sound, name: " " },
    Fare { ..sound, scope: scope(1, 2, allows_peak: false), peak_surcharge: 50 },
    Fare { ..sound, upgrades: [Upgrade { name: "", price: 100, scope: scope(1, 3) }] },
    with_upgrade(sound, 100, scope(2, 3)),
    with_upgrade(sound, 100, scope(1, 3, allows_peak: false)),
  )
  damaged = RunningTicket { ..center_ticket(), fare }
  expect bill_on(each(tue, wed), [], running: [damaged]) fails :invalid_ticket(0)
}

fn to_harbor(day: Int, clocks: [Str]) -> List<Tap> {
  clocks.flat_map(clock => trip(day, clock, "Central", "Harbor"))
}

test "a bill gives the tickets whose windows reach the next day, if only its first instant" {
  owed = bill_on(mon, trip(tue, "03:45", "Central", "Museum"))
  expect owed.total == 200 and owed.running == [center_ticket()]
  expect bill_on(mon, trip(tue, "02:59:59", "Central", "Museum")).running == []
  days = [trip(tue, "03:00", "Central", "Museum"), trip(tue, "04:00", "Museum", "Central")]
  expect totals(bills(days)) == [200, 0]
}

test "a running ticket lasts through its window's last second" {
  (out, back, running, total) = each(
    ("03:00:00", "04:00:00.5", 1, 0),
    ("03:00:00", "04:00:01", 1, 200),
    ("02:59:59.9", "04:00:00", 0, 200),
  )
  days = bills([trip(tue, out, "Central", "Museum"), trip(tue, back, "Museum", "Central")])
  expect days[mon].running.size == running
  expect totals(days) == [200, total]
}

test "a ticket runs on if the next day starts partway through its last second" {
  json = sample_json.replace("04:00", "04:00:00.5")
  days = [trip(tue, "03:00", "Central", "Museum"), trip(tue, "04:00:00.7", "Museum", "Central")]
  expect totals(bills(days, [json])) == [200, 0]
}

test "a pass ends with its day, and no dearer ticket is bought for the next day's sake" {
  days = [to_harbor(mon, ["10:00", "13:00"]) + to_harbor(tue, ["03:45"]), to_harbor(tue, ["04:05"])]
  expect totals(bills(days)) == [600, 300]
  expect bills(days)[mon].running == []
}

test "a day buys what its running ticket doesn't cover, and a pass still caps it" {
  eve = to_harbor(tue, ["03:45"])
  expect totals(bills([eve, to_harbor(tue, ["04:30", "10:00"])])) == [300, 300]
  busy = bills([eve, to_harbor(tue, ["04:30", "10:00", "13:00", "20:00"])])[tue]
  expect amounts(busy) == [0, 600, 0, 0]
}

fn visitor_json() -> Text {
  visitor = `{"name": "Visitor ticket", "zones": [1, 2], "price": 5.00, "peak_surcharge": 1.00,`
    + `"transfer_minutes": 4320, "upgrades": [{"name": "Extension", "zones": [1, 3], "price": 1.20}]},`
  sample_json.replace(`"tickets": [`, `"tickets": [` + visitor)
}

test "a ticket that lasts for days keeps its terms, even if the tariff drops it" {
  days = bills([to_harbor(mon, ["10:00", "14:00"]), [], [], []], [visitor_json()])
  expect days.map(owed => (owed.total, owed.running.size)) == [(500, 1), (0, 1), (0, 1), (0, 0)]

  taps = trip(wed, "08:00", "Central", "Museum") + trip(wed, "12:00", "Central", "Airport")
  owed = bill_on(wed, taps, each(visitor_json(), sample_json), days[tue].running)
  expect owed.total == 370 and owed.running == days[mon].running
  expect explanations(owed) == """
    08:00 Central to Museum (zone 1, peak): bought the Center ticket for 2.00 plus a peak surcharge of 0.50.
    12:00 Central to Airport (zones 1-3, off-peak): transfer on the Visitor ticket from 10:00 on 2027-01-04, paid on an earlier bill. Added the Extension for 1.20.
    """
}

test "a ticket that's handed in twice counts once" {
  running = bill_on(mon, to_harbor(mon, ["10:00", "14:00"]), visitor_json()).running
  taps = to_harbor(tue, ["10:00", "14:00"])
  expect bill_on(tue, taps, running: running + running) == bill_on(tue, taps, running: running)
}

test "a ticket that will run on isn't started while a running one still covers the rides" {
  json = sample_json.replace(`"transfer_minutes": 60`, `"transfer_minutes": 1440`)
  today =
    ["05:00", "05:30", "12:30", "13:00"].flat_map(clock => trip(tue, clock, "Central", "Museum"))
  owed = bills([trip(mon, "06:00", "Central", "Museum"), today], [json])[tue]
  expect amounts(owed) == [0, 0, 200, 0]
}
