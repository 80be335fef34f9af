// Short ways for tests to write times, fares and rides, and to price them.
import time
import ../fares { price_day }
import ./bill { Bill }
import ./fare { Fare, Price, RunningTicket, Scope, Travel, Upgrade, Zones }
import ./taps { Tap }
import ./tariff { Tariff }
import ./week { WeekSoFar }

pub const sample_json: Str = embed "../examples/tariff.json"

// The same, with the Center, City and Region weeks.
pub const week_json: Str = embed "../examples/week-tariff.json"

// `fees` is what goes between the braces of the tariff's `entry_fees`.
pub fn with_fees(fees: Str, json: Str = sample_json) -> Text {
  json.replace(`"peaks":`, `"entry_fees": {` + fees + `}, "peaks":`)
}

pub fn date(text: Str) -> time.Date { time.Date.parse(text) else panic("that's a date") }

// Days are counted from Monday 4 January 2027.
pub const mon = 0
pub const tue = 1
pub const wed = 2
pub const thu = 3
pub const fri = 4
pub const sat = 5
pub const sun = 6
pub const next_mon = 7

pub fn date_of(day: Int) -> time.Date {
  date("2027-01-04").plus_days(day) else panic("that's a date")
}

pub fn day_of(text: Str) -> Int { date(text).day_number() - date_of(mon).day_number() }

pub fn moment(text: Str) -> Moment { time.parse(text) else panic("that's a timestamp") }

pub fn minute(count: Int) -> Moment { Moment.epoch() + 1m * count }

pub fn travel(start: Int, low: Int, high: Int, is_peak: Bool = false) -> Travel {
  Travel { start: minute(start), zones: Zones { low, high }, is_peak }
}

pub fn scope(low: Int, high: Int, allows_peak: Bool = true) -> Scope {
  Scope { zones: Zones { low, high }, allows_peak }
}

pub fn ticket(price: Price, valid_in: Scope, window: Duration = 60m) -> Fare {
  Fare { name: "ticket", kind: :ticket(window), scope: valid_in, base_price: price }
}

pub fn day_pass(price: Price, valid_in: Scope) -> Fare {
  Fare { name: "pass", kind: :day_pass, scope: valid_in, base_price: price }
}

pub fn with_upgrade(base: Fare, price: Price, valid_in: Scope) -> Fare {
  Fare { ..base, upgrades: base.upgrades + [Upgrade { name: "upgrade", price, scope: valid_in }] }
}

// A local time on Monday 4 January 2027, in the sample tariff's time zone.
pub fn monday(clock: Str) -> Moment {
  date_of(mon).at(time.TimeOfDay.parse(clock) else panic("that's a time")) - 1h
}

pub fn tap_in(clock: Str, stop: Str) -> Tap { Tap { at: monday(clock), kind: :entry, stop } }
pub fn tap_out(clock: Str, stop: Str) -> Tap { Tap { at: monday(clock), kind: :exit, stop } }

// A ride of ten minutes on Monday.
pub fn ride(clock: Str, from: Str, to: Str) -> List<Tap> {
  [tap_in(clock, from), Tap { at: monday(clock) + 10m, kind: :exit, stop: to }]
}

pub fn days_later(count: Int, taps: [Tap]) -> List<Tap> {
  taps.map(tap => Tap { ..tap, at: tap.at + 24h * count })
}

// A ride of ten minutes on any day.
pub fn trip(day: Int, clock: Str, from: Str, to: Str) -> List<Tap> {
  days_later(day, ride(clock, from, to))
}

pub fn commute(day: Int, from: Str = "Harbor", to: Str = "Central") -> List<Tap> {
  trip(day, "08:00", from, to) + trip(day, "17:30", to, from)
}

// The taps of each day from Monday to `last`.
pub fn commutes(last: Int, from: Str = "Harbor", to: Str = "Central") -> List<List<Tap>> {
  List.filled_by(last + 1, day => commute(day, from, to))
}

pub fn bill_on(
  day: Int,
  taps: [Tap],
  json: Str = sample_json,
  running: [RunningTicket] = [],
  week: WeekSoFar? = none,
) -> Bill {
  price_day(Tariff.compile(json), date_of(day), taps, running, week)
}

// Prices each day from Monday on, with the running tickets and the week so far of the day before.
// The last of the tariffs is used for any days that are left.
pub fn bills(days: [List<Tap>], tariffs: [Str] = [sample_json]) -> List<Bill> {
  var priced = List<Bill>()
  for day, taps in days {
    json = tariffs[min(day, tariffs.size - 1)]
    eve = priced.last()
    priced.push(bill_on(day, taps, json, eve?.running else [], eve?.week))
  }

  priced
}

pub fn totals(priced: [Bill]) -> List<Int> { priced.map(owed => owed.total) }

pub fn amounts(owed: Bill) -> List<Int> { owed.charges.map(charge => charge.amount) }

pub fn explanations(owed: Bill) -> Text {
  owed.charges.map(charge => charge.explanation).join("\n")
}
