// Says which week a day is priced in, when it buys a week pass, and what that does to the credits.
// It calls none of the code that decides those, so that the claims don't share a slip with that.
import time { Date }
import ./bill { Purchase }
import ./fare { Cents, Fare, RunningTicket, Travel }
import ./plan {
  can_be_used, come_after, differ_by_fractions, same_plans, fewer_tickets_are_a_rival,
  free_pass_is_a_rival, upgrade_needed, is_least_cost, longest_list, with_free_pass,
}
import ./tariff { Tariff }
import ./week { WeekPass, WeekSoFar }

part proofs/day_in_week

pub spec fn is_same_week(a: Date, b: Date) -> Bool {
  a.day_number() - a.weekday() == b.day_number() - b.weekday()
}

// The week so far as it stands when the day starts.
pub spec fn week_before(
  tariff: Tariff,
  handed_in: WeekSoFar?,
  date: Date,
  has_rides: Bool,
) -> WeekSoFar? {
  if handed_in is some(week) and is_same_week(week.last_day, date) {
    week
  } else if has_rides and tariff.week_passes.size > 0 {
    passes = tariff.week_passes.map(fare => WeekPass { fare, credit: 0 })
    WeekSoFar { last_day: date, total: 0, passes, held: none }
  } else {
    none
  }
}

// A day with these rides costs `total`, and takes the week from `before` to `after`.
pub spec fn follows_week_rules(
  fares: [Fare],
  running: [RunningTicket],
  rides: [Travel],
  total: Int,
  before: WeekSoFar,
  after: WeekSoFar,
) -> Bool {
  any costs: LeastCosts {
    are_least(costs, fares, running, rides, before)
      and follows_buying_rule(costs, total, before, after)
      and follows_credit_rule(costs, total, before, after)
  }
}

// What a day costs if it buys no week pass, and with each one for free and no other.
pub data LeastCosts { unchanged: Cents, if_free: List<Cents> }

pub spec fn are_least(
  costs: LeastCosts,
  fares: [Fare],
  running: [RunningTicket],
  rides: [Travel],
  week: WeekSoFar,
) -> Bool {
  costs.if_free.size == week.passes.size
    and every index, pass in week.passes {
      is_least_cost(fares, with_free_pass(running, pass.fare), rides, costs.if_free[index])
    }
    and match week.held {
      some(held) => costs.if_free.get(held.pass) == costs.unchanged
      none => is_least_cost(fares, running, rides, costs.unchanged)
    }
}

// A pass is bought for its price less its credit just when that makes the day cheaper. It's the
// first of the cheapest, and takes the place of any that's held.
pub spec fn follows_buying_rule(
  costs: LeastCosts,
  total: Int,
  before: WeekSoFar,
  after: WeekSoFar,
) -> Bool {
  costs.if_free.size == before.passes.size
    and total <= costs.unchanged
    and every index, pass in before.passes { total <= cost_if_bought(pass, costs.if_free[index]) }
    and if total == costs.unchanged {
      after.held == before.held
    } else {
      after.held is some(held)
        and held.pass < before.passes.size
        and total == cost_if_bought(before.passes[held.pass], costs.if_free[held.pass])
        and every earlier in 0..held.pass {
          total < cost_if_bought(before.passes[earlier], costs.if_free[earlier])
        }
    }
}

pub spec fn cost_if_bought(pass: WeekPass, if_free: Int) -> Int {
  pass.fare.base_price - pass.credit + if_free
}

// The passes keep their terms. Each credit gains the day's total, and loses what the day would have
// cost with that pass for free.
pub spec fn follows_credit_rule(
  costs: LeastCosts,
  total: Int,
  before: WeekSoFar,
  after: WeekSoFar,
) -> Bool {
  after.total == before.total + total
    and after.passes.size == before.passes.size
    and costs.if_free.size == before.passes.size
    and every index, pass in after.passes {
      pass.fare == before.passes[index].fare
        and pass.credit == max(0, before.passes[index].credit + total - costs.if_free[index])
    }
}

// The purchase is the week pass that's held once the day is over. Either it was held already, or
// the day bought it with its credit.
pub spec fn is_held_pass(bought: Purchase, before: WeekSoFar, after: WeekSoFar) -> Bool {
  held = after.held else return false
  pass = before.passes.get(held.pass) else return false
  bought.fare == pass.fare
    and bought.first_used == held.first_used
    and bought.is_paid_earlier == (before.held == after.held)
    and bought.credit == if bought.is_paid_earlier { 0 } else { pass.credit }
}
