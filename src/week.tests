import ../fares { price_day }
import ./bill { Bill }
import ./samples { date, days_later, ride, sample_json, week_json }
import ./taps { Tap }
import ./tariff { Tariff }

// Days are counted from Monday 4 January 2027.
const mon = 0
const tue = 1
const wed = 2
const thu = 3
const fri = 4
const sat = 5
const sun = 6
const next_mon = 7

fn date_of(day: Int) -> Date {
  date("2027-01-04").plus_days(day) else panic("that's a date")
}

fn trip(day: Int, clock: Str, from: Str, to: Str) -> List<Tap> {
  days_later(day, ride(clock, from, to))
}

fn commute(day: Int, from: Str = "Harbor", to: Str = "Central") -> List<Tap> {
  trip(day, "08:00", from, to) + trip(day, "17:30", to, from)
}

fn commutes(last: Int, from: Str = "Harbor", to: Str = "Central") -> List<List<Tap>> {
  List.filled_by(last + 1, day => commute(day, from, to))
}

fn bill_on(day: Int, taps: [Tap], week: WeekSoFar?, json: Str = week_json) -> Bill {
  price_day(Tariff.compile(json), date_of(day), taps, [], week)
}

// Prices each day from Monday on, with the running tickets and the week so far of the day before.
// The last of the tariffs is used for any days that are left.
fn bills(days: [List<Tap>], tariffs: [Str] = [week_json]) -> List<Bill> {
  var priced = List<Bill>()
  for day, taps in days {
    tariff = Tariff.compile(tariffs[min(day, tariffs.size - 1)])
    eve = priced.last()
    priced.push(price_day(tariff, date_of(day), taps, eve?.running else [], eve?.week))
  }

  priced
}

fn totals(priced: [Bill]) -> List<Int> { priced.map(owed => owed.total) }

fn week_of(owed: Bill) -> WeekSoFar { owed.week else panic("the bill has a week so far") }

fn credits(owed: Bill) -> List<Int> { week_of(owed).passes.map(pass => pass.credit) }

test "each pass is credited with what it would have saved" {
  priced = bills(commutes(wed))
  expect totals(priced) == [720, 720, 720]
  expect credits(priced[wed]) == [0, 2160, 2160] and week_of(priced[wed]).total == 2160
}

test "a ride on a running ticket earns no more credit" {
  priced = bills([trip(tue, "03:45", "Central", "Museum"), trip(tue, "04:05", "Museum", "Central")])
  expect totals(priced) == [200, 0]
  expect credits(priced[each(mon, tue)]) == [200, 200, 200]
}

test "the week so far starts on the first day with a ride and a week pass on sale" {
  priced = bills([commute(mon), [], commute(wed)], [sample_json, week_json])
  expect priced.map(owed => owed.week?.total) == [none, none, 720]
}

test "the week so far is handed on through a day with no rides, which it then counts" {
  priced = bills([commute(mon), []])
  expect week_of(priced[tue]) == WeekSoFar { ..week_of(priced[mon]), last_day: date_of(tue) }
}

test "a week is seven service days from Monday, all through the calendar" {
  passes = week_of(bill_on(mon, commute(mon), none)).passes
  tariff = Tariff.compile(week_json)
  start = date(each("0000-01-01", "1969-12-20", "2026-12-21", "9999-12-10"))
  days = start.through(start.plus_days(20) else panic("that's a date"))
  for at, last_day in days {
    for later in at + 1..days.size {
      owed = price_day(tariff, days[later], [], [], WeekSoFar { last_day, total: 720, passes })
      expect (owed.week is none) == days[at + 1..later + 1].any(day => day.weekday() == 1)
    }
  }
}
