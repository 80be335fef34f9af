// What a card carries from one day of a week to the next.
import time { Date }
import ./calendar { Period }
import ./fare { Cents, Fare, Price, are_distinct, repeated_name }
import ./running { has_possible_upgrades }
import ./tariff { Tariff }
import ./week_rules { week_before }

// A card's week, up to and including `last_day`. `passes` are those that were on sale on its first
// day, in the tariff's order and with that day's terms.
pub data WeekSoFar { last_day: Date, total: Cents, passes: List<WeekPass>, held: HeldPass? = none }

// The credit comes off the pass's price if it's bought.
pub data WeekPass { fare: Fare, credit: Price }

pub fn WeekPass.price_left(self) -> Int { @fare.base_price - @credit }

// `pass` is a position in the week's passes.
pub data HeldPass { pass: Size, first_used: Moment }

// A tariff could sell this as a week pass. The types already limit its prices and order its zones.
pub spec fn is_possible_week_pass(fare: Fare) -> Bool {
  opaque

  fare.kind is :week_pass
    and not fare.name.is_blank()
    and fare.peak_surcharge == 0
    and has_possible_upgrades(fare)
}

// Its terms and amounts are possible. The types already rule out a negative amount.
pub spec fn is_possible_week(week: WeekSoFar) -> Bool {
  week.passes.size > 0
    and are_distinct(week.passes.map(pass => pass.fare.name))
    and every pass in week.passes {
      is_possible_week_pass(pass.fare)
        and pass.credit <= pass.fare.base_price
        and pass.credit <= week.total
    }
    and (if week.held is some(held) { held.pass < week.passes.size })
}

// The week is possible, and doesn't yet count `date`, whose service day is `day`.
pub spec fn is_acceptable_week(week: WeekSoFar, date: Date, day: Period) -> Bool {
  is_possible_week(week)
    and week.last_day.day_number() < date.day_number()
    and (if week.held is some(held) { held.first_used < day.from })
}

// Whether the day takes this week, which has to end before it and have possible terms and amounts.
pub fn accepts_week(week: WeekSoFar, date: Date, day: Period) -> Bool {
  claim result == is_acceptable_week(week, date, day)

  if week.held is some(held) and (held.pass >= week.passes.size or held.first_used >= day.from) {
    return false
  }

  week.last_day < date
    and not week.passes.is_empty()
    and week.passes.all(pass => pass.is_sound(week.total))
    and repeated_name(week.passes.map(pass => pass.fare.name)) is none
}

fn WeekPass.is_sound(self, paid: Cents) -> Bool {
  @fare.kind is :week_pass
    and not @fare.name.is_blank()
    and @fare.peak_surcharge == 0
    and @fare.has_sound_upgrades()
    and @credit <= min(@fare.base_price, paid)
}

// Weeks are counted from a Monday. Day 0, which is 1 January 1970, was a Thursday.
fn week_number(date: Date) -> Int { (date.day_number() + 3).floor_div(7) }

// The week so far that a day is priced in, before the day itself is counted.
pub fn opening_week(
  tariff: Tariff,
  handed_in: WeekSoFar?,
  date: Date,
  has_rides: Bool,
) -> WeekSoFar? {
  proved require if handed_in is some(week) { is_possible_week(week) }
  claim result == week_before(tariff, handed_in, date, has_rides)
  claim if result is some(week) { is_possible_week(week) }

  if handed_in is some(week) and week_number(week.last_day) == week_number(date) { return week }
  if tariff.week_passes.is_empty() or not has_rides { return none }
  WeekSoFar {
    last_day: date,
    total: 0,
    passes: tariff.week_passes.map(fare => WeekPass { fare, credit: 0 }),
  }
}
