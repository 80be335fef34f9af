import ../fares { price_day }
import ./bill { Bill, Purchase }
import ./fare { RunningTicket, Upgrade }
import ./samples {
  amounts, bill_on, bills, commute, commutes, date, date_of, days_later, explanations, fri, mon,
  monday, next_mon, sample_json, sat, scope, sun, tap_in, thu, totals, trip, tue, wed, week_json,
  with_upgrade,
}
import ./tariff { Tariff }

fn week_of(owed: Bill) -> WeekSoFar { owed.week else panic("the bill has a week so far") }

fn credits(owed: Bill) -> List<Int> { week_of(owed).passes.map(pass => pass.credit) }

test "each pass is credited with what it would have saved" {
  priced = bills(commutes(wed), [week_json])
  expect totals(priced) == [720, 720, 720]
  expect credits(priced[wed]) == [0, 2160, 2160] and week_of(priced[wed]).total == 2160
}

test "a ride on a running ticket earns no more credit" {
  days = [trip(tue, "03:45", "Central", "Museum"), trip(tue, "04:05", "Museum", "Central")]
  priced = bills(days, [week_json])
  expect totals(priced) == [200, 0]
  expect credits(priced[each(mon, tue)]) == [200, 200, 200]
}

test "the week so far starts on the first day with a ride and a week pass on sale" {
  priced = bills([commute(mon), [], commute(wed)], [sample_json, week_json])
  expect priced.map(owed => owed.week?.total) == [none, none, 720]
}

test "the week so far is handed on through a day with no rides, which it then counts" {
  priced = bills([commute(mon), []], [week_json])
  expect week_of(priced[tue]) == WeekSoFar { ..week_of(priced[mon]), last_day: date_of(tue) }
}

test "a week is seven service days from Monday, all through the calendar" {
  passes = week_of(bill_on(mon, commute(mon), week_json)).passes
  tariff = Tariff.compile(week_json)
  start = date(each("0000-01-01", "1969-12-20", "2026-12-21", "9999-12-10"))
  days = start.through(start.plus_days(20) else panic("that's a date"))
  for at, last_day in days {
    for later in at + 1..days.size {
      owed = price_day(tariff, days[later], [], [], WeekSoFar { last_day, total: 720, passes })
      expect (owed.week is none) == days[at + 1..later + 1].any(day => day.weekday() == 1)
    }
  }
}

fn held_name(owed: Bill) -> Text? {
  week = try owed.week
  week.passes[(try week.held).pass].fare.name
}

test "a commuter earns the City week on Thursday" {
  priced = bills(commutes(fri), [week_json])
  expect totals(priced) == [720, 720, 720, 640, 0] and week_of(priced[thu]).total == 2800
  expect amounts(priced[thu]) == [640, 0]
  expect explanations(priced[thu]) == """
    08:00 Harbor to Central (zones 1-2, peak): bought the City week for 6.40, which is 28.00 less a credit of 21.60, to cover 2 rides.
    17:30 Central to Harbor (zones 1-2, peak): covered by the City week from 08:00.
    """

  pass = Purchase {
    fare: Tariff.compile(week_json).week_passes[1],
    first_used: monday("08:00") + 24h * thu,
    is_paid_earlier: false,
    credit: 2160,
    rides: [0, 1],
  }

  expect priced[thu].purchases == [pass]
  expect priced[fri].purchases == [Purchase { ..pass, is_paid_earlier: true, credit: 0 }]
  expect bill_on(thu, commute(thu), week_json).total == 720
}

test "a week pass and the credits end with Sunday's service day" {
  days = commutes(fri) + [
    [],
    trip(next_mon, "03:45", "Harbor", "Central"),
    trip(next_mon, "04:05", "Central", "Harbor"),
  ]
  priced = bills(days, [week_json])
  expect priced[sun].total == 0 and priced[sun].running == []
  expect priced[next_mon].total == 300 and credits(priced[next_mon]) == [0, 300, 300]
  expect held_name(priced[next_mon]) is none
}

test "a week pass's upgrades are paid by the ride" {
  no_exit = days_later(sat, [tap_in("12:00", "Central")])
  priced = bills([commute(mon, "Airport")] + commutes(fri)[tue..] + [no_exit], [week_json])
  expect totals(priced) == [1100, 720, 720, 620, 0, 180]
  expect credits(priced[mon]) == [0, 740, 1100] and week_of(priced[sat]).total == 3340
  expect explanations(priced[sat]) == """
    12:00 from Central with no exit tap (counted as zones 1-3, off-peak): covered by the City week from 08:00 on 2027-01-07, paid on an earlier bill. Added the Airport extension for 1.80.
    """
}

test "a wider week pass takes the place of the one that's held" {
  saturday = trip(sat, "10:00", "Harbor", "Central") + trip(sat, "15:00", "Central", "Harbor")
  priced = bills(commutes(thu, "Museum") + [commute(fri), saturday], [week_json])
  expect totals(priced) == [500, 500, 500, 300, 720, 280]
  expect priced[wed..].map(held_name) == [none, "Center week", "Center week", "City week"]
  expect week_of(priced[sat]).total == 2800 and credits(priced[sat]) == [1480, 2800, 2800]
}

fn with_outer_week() -> Text {
  week_json.replace(`40.00}`, `40.00}, {"name": "Outer week", "zones": [2, 3], "price": 10.00}`)
}

test "a credit falls when another pass does better, but never below nothing" {
  priced = bills(commutes(wed, "Harbor", "Airport") + [commute(thu, "Museum")], [with_outer_week()])
  expect totals(priced) == [480, 480, 40, 500]
  expect credits(priced[wed]) == [0, 0, 1000, 1000]
  expect credits(priced[thu]) == [500, 500, 1500, 1000]
}

test "a pass that was replaced no longer covers rides, and can be bought again" {
  json = with_outer_week().replace("18.00", "4.00")
  outer = commutes(wed, "Harbor", "Airport")
  mixed = commute(fri, "Harbor", "Airport") + trip(fri, "12:00", "Museum", "Central")
  priced = bills(outer + [commute(thu, "Museum"), mixed], [json])
  expect totals(priced) == [480, 480, 40, 400, 300] and credits(priced[thu])[3] == 900
  expect priced[wed..].map(held_name) == ["Outer week", "Center week", "Outer week"]
  expect priced[fri].purchases.map(bought => bought.fare.name) == ["Outer week", "Center ticket"]
}

test "a pass that's bought again dates from its first ride after that" {
  json = sample_json.replace(
    `"peaks":`,
    """
      "week_passes": [
        \{"name": "Center week", "zones": [1, 1], "price": 4.00},
        \{"name": "Outer week", "zones": [2, 3], "price": 10.00}
      ],
      "peaks":
      """,
  )
  var days = commutes(sat, "Harbor", "Airport")
  days[thu] = commute(thu, "Museum")
  priced = bills(days, [json])
  expect totals(priced) == [480, 480, 40, 400, 100, 0]
  expect priced[wed..].map(held_name) == ["Outer week", "Center week", "Outer week", "Outer week"]
  expect explanations(priced[sat]) == """
    08:00 Harbor to Airport (zones 2-3, off-peak): covered by the Outer week from 08:00 on 2027-01-08, paid on an earlier bill.
    17:30 Airport to Harbor (zones 2-3, off-peak): covered by the Outer week from 08:00 on 2027-01-08, paid on an earlier bill.
    """
}

test "a week pass isn't bought in a tie, and may be bought for nothing" {
  priced = bills(commutes(fri), [week_json.replace("28.00", "28.80")])
  expect totals(priced) == [720, 720, 720, 720, 0]
  expect priced[thu].purchases.map(bought => bought.fare.name) == ["City ticket", "City ticket"]
  expect priced[fri].charges[0].explanation.ends_with(
    "bought the City week for 0.00, which is 28.80 less a credit of 28.80, to cover 2 rides."
  )
}

test "of equally cheap week passes, the first listed is bought" {
  expect held_name(bills(commutes(thu), [week_json.replace("40.00", "28.00")])[thu]) == "City week"
  expect held_name(bills(commutes(thu), [week_json.replace("40.00", "27.99")])[thu])
    == "Region week"
}

test "with no credit, a week pass is bought in the same words as a day pass" {
  owed = bill_on(mon, commute(mon), week_json.replace("28.00", "7.00"))
  expect owed.charges[0].explanation
    == "08:00 Harbor to Central (zones 1-2, peak): bought the City week for 7.00, to cover 2 rides."
}

test "a change to the week passes waits for the next week" {
  changed = each(week_json.replace("28.00", "35.00"), copy sample_json)
  priced = bills(commutes(next_mon), [week_json, week_json, changed])
  expect priced[..next_mon] == bills(commutes(sun), [week_json])
  expect priced[next_mon] == bill_on(next_mon, commute(next_mon), changed)
}

test "after a refused day, the same week so far is handed to the next" {
  tuesdays = week_of(bills(commutes(tue), [week_json])[tue])
  refused = commute(wed, "Stadium")
  expect bill_on(wed, refused, week_json, week: tuesdays) fails :unknown_stop("Stadium")
  thursday = bill_on(thu, commute(thu), week_json, week: tuesdays)
  expect thursday.total == 720
    and bill_on(fri, commute(fri), week_json, week: thursday.week).total == 640
}

test "a week so far that already counts the day is refused, and an earlier week's is ignored" {
  thursdays = week_of(bills(commutes(thu), [week_json])[thu])
  day = each(thu, tue, mon - 1)
  json = each(week_json, sample_json)
  expect bill_on(day, commute(day), json, week: thursdays) fails :invalid_week

  taps = each(commute(next_mon), [])
  expect bill_on(next_mon, taps, week_json, week: thursdays) == bill_on(next_mon, taps, week_json)
}

test "a week so far that no bill could have given is refused, even in a later week" {
  sound = week_of(bills(commutes(thu), [week_json])[thu])
  day = each(fri, next_mon)
  city = sound.passes[1]
  week = each(
    WeekSoFar { ..sound, total: 2799 },
    WeekSoFar { ..sound, passes: [sound.passes[0], WeekPass { ..city, credit: 2801 }] },
    WeekSoFar {
      ..sound,
      total: 5000,
      passes: [sound.passes[0], WeekPass { ..city, credit: 2801 }],
    },
    WeekSoFar { ..sound, passes: [city, city] },
    WeekSoFar { ..sound, passes: [city] },
    WeekSoFar { ..sound, passes: [], held: none },
    WeekSoFar { ..sound, held: HeldPass { pass: 1, first_used: monday("04:00") + 24h * day } },
  )
  expect bill_on(day, [], week_json, week: week) fails :invalid_week
}

test "a week pass with terms that no tariff could have is refused" {
  sound = Tariff.compile(week_json).week_passes[1]
  fare = each(
    Fare { ..sound, kind: :day_pass },
    Fare { ..sound, kind: :ticket(60m) },
    Fare { ..sound, name: " " },
    Fare { ..sound, peak_surcharge: 50 },
    Fare { ..sound, upgrades: [Upgrade { name: "", price: 100, scope: scope(1, 3) }] },
    with_upgrade(sound, 100, scope(2, 3)),
    with_upgrade(sound, 100, scope(1, 3, allows_peak: false)),
  )
  week = WeekSoFar { last_day: date_of(mon), total: 0, passes: [WeekPass { fare, credit: 0 }] }
  expect bill_on(tue, [], week_json, week: week) fails :invalid_week
}

test "a bad week so far is looked for last, and a week pass is no running ticket" {
  tariff = Tariff.compile(week_json)
  bad = WeekSoFar { last_day: date_of(mon), total: 0, passes: [] }
  running = [RunningTicket { first_used: monday("08:00"), fare: tariff.week_passes[1] }]
  expect bill_on(tue, commute(tue, "Stadium"), week_json, week: bad) fails :unknown_stop(_)
  expect bill_on(tue, commute(thu), week_json, week: bad) fails :tap_outside_day(_)
  expect price_day(tariff, date_of(tue), [], running, bad) fails :invalid_ticket(0)
}
