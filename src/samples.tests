// Short ways for tests to write times, fares and rides.
import time
import ./taps { Tap }
import ./fare { Fare, Price, Scope, Travel, Upgrade, Zones }

pub const sample_json: Str = embed "../examples/tariff.json"

// The same, with the Center, City and Region weeks.
pub const week_json: Str = embed "../examples/week-tariff.json"

// `fees` is what goes between the braces of the tariff's `entry_fees`.
pub fn with_fees(fees: Str, json: Str = sample_json) -> Text {
  json.replace(`"peaks":`, `"entry_fees": {` + fees + `}, "peaks":`)
}

pub fn date(text: Str) -> time.Date { time.Date.parse(text) else panic("that's a date") }

pub fn moment(text: Str) -> Moment { time.parse(text) else panic("that's a timestamp") }

pub fn minute(count: Int) -> Moment { Moment.epoch() + 1m * count }

pub fn travel(start: Int, low: Int, high: Int, is_peak: Bool = false) -> Travel {
  Travel { start: minute(start), zones: Zones { low, high }, is_peak }
}

pub fn scope(low: Int, high: Int, allows_peak: Bool = true) -> Scope {
  Scope { zones: Zones { low, high }, allows_peak }
}

pub fn ticket(price: Price, valid_in: Scope, window: Duration = 60m) -> Fare {
  Fare { name: "ticket", kind: :ticket(window), scope: valid_in, base_price: price }
}

pub fn day_pass(price: Price, valid_in: Scope) -> Fare {
  Fare { name: "pass", kind: :day_pass, scope: valid_in, base_price: price }
}

pub fn with_upgrade(base: Fare, price: Price, valid_in: Scope) -> Fare {
  Fare { ..base, upgrades: base.upgrades + [Upgrade { name: "upgrade", price, scope: valid_in }] }
}

// A local time on Monday 4 January 2027, in the sample tariff's time zone.
pub fn monday(clock: Str) -> Moment {
  date("2027-01-04").at(time.TimeOfDay.parse(clock) else panic("that's a time")) - 1h
}

pub fn tap_in(clock: Str, stop: Str) -> Tap { Tap { at: monday(clock), kind: :entry, stop } }
pub fn tap_out(clock: Str, stop: Str) -> Tap { Tap { at: monday(clock), kind: :exit, stop } }

// A ride of ten minutes.
pub fn ride(clock: Str, from: Str, to: Str) -> List<Tap> {
  [tap_in(clock, from), Tap { at: monday(clock) + 10m, kind: :exit, stop: to }]
}

pub fn days_later(count: Int, taps: [Tap]) -> List<Tap> {
  taps.map(tap => Tap { ..tap, at: tap.at + 24h * count })
}
