// What a card carries from one day of a week to the next.
import time { Date }
import ./fare { Cents, Fare, Price }

// A card's week, up to and including `last_day`. `passes` are those that were on sale on its first
// day, in the tariff's order and with that day's terms.
pub data WeekSoFar { last_day: Date, total: Cents, passes: List<WeekPass>, held: HeldPass? = none }

// The credit comes off the pass's price if it's bought.
pub data WeekPass { fare: Fare, credit: Price }

pub fn WeekPass.price_left(self) -> Int { @fare.base_price - @credit }

// `pass` is a position in the week's passes.
pub data HeldPass { pass: Size, first_used: Moment }

// Weeks are counted from a Monday. Day 0, which is 1 January 1970, was a Thursday.
fn week_number(date: Date) -> Int { (date.day_number() + 3).floor_div(7) }

// The week so far that a day is priced in, before the day itself is counted.
pub fn opening_week(
  on_sale: [Fare],
  handed_in: WeekSoFar?,
  date: Date,
  has_rides: Bool,
) -> WeekSoFar? {
  if handed_in is some(week) and week_number(week.last_day) == week_number(date) { return week }
  if on_sale.is_empty() or not has_rides { return none }
  WeekSoFar { last_day: date, total: 0, passes: on_sale.map(fare => WeekPass { fare, credit: 0 }) }
}
