// Prices a day within its week, buys a week pass if that's cheaper, and works out the credits.
//
// To the search, a week pass that's free is one more fare in hand, which lasts all day. So the
// day is searched once with each pass, and those costs decide everything else.
import time { Date }
import ./fare { Cents, Fare, RunningTicket, Travel }
import ./payment { Origin, Payment, is_valid_payment, shares_of, total_of }
import ./plan {
  Cover, FareInHand, can_cost, cost_of, has_fare_for, is_cheapest, is_least_cost, is_valid_plan,
  pass_may_go_unused, with_free_pass,
}
import ./search { cheapest_plan, plus }
import ./week { HeldPass, WeekPass, WeekSoFar, is_possible_week }
import ./week_rules {
  LeastCosts, are_least, cost_if_bought, follows_credit_rule, follows_week_rules,
}

// The rides have to be in order of time. `turn` is when the next day starts.
pub fn cheapest_payment(
  fares: [Fare],
  running: [RunningTicket],
  opening: WeekSoFar?,
  date: Date,
  rides: [Travel],
  turn: Moment,
) -> Payment {
  proved require every ride in rides { has_fare_for(fares, ride) }
  proved require if opening is some(week) { is_possible_week(week) }
  claim is_valid_payment(fares, running, opening, rides, result)
  claim is_cheapest(fares, running, rides, total_of(result.shares))
  claim if opening is none {
    result.week is none and can_cost(fares, running, rides, total_of(result.shares))
  }

  claim if opening is some(before) {
    result.week is some(after)
      and after.last_day == date
      and is_possible_week(after)
      and follows_week_rules(fares, running, rides, total_of(result.shares), before, after)
      and (after.held == before.held or any ride in rides { after.held?.first_used == ride.start })
  }

  week = opening
    else return Payment { shares: shares_of(cheapest_plan(fares, running, rides, turn), running) }
  plans = week.passes.map(pass => plan_with(fares, running, pass.fare, rides, turn))
  unchanged = match week.held {
    some(held) => plans[held.pass]
    none => cheapest_plan(fares, running, rides, turn)
  }

  costs = LeastCosts { unchanged: cost(unchanged), if_free: plans.map(plan => cost(plan)) }
  prove are_least(costs, fares, running, rides, week)
  prove is_cheapest(fares, running, rides, costs.unchanged)

  if best_buy(week.passes, costs) is some(index) {
    pass = week.passes[index]
    proof pass_may_go_unused(fares, running, pass.fare, rides, plans[index])

    // The plan had the pass for free, so its first ride is still to pay for it.
    var shares = shares_of(plans[index], running, :new_week_pass(index))
    first = shares.find_where(share => share.origin is :new_week_pass(_))
      else panic("a pass can't make the day cheaper unless a ride uses it")
    shares[first].amount += pass.price_left()

    total = pass.price_left() + costs.if_free[index]
    held = HeldPass { pass: index, first_used: rides[first].start }
    return Payment { shares, week: after_day(week, date, total, costs, held) }
  }

  Payment {
    shares: shares_of(unchanged, running, week.held.map(held => Origin.held_week_pass(held))),
    week: after_day(week, date, costs.unchanged, costs, week.held),
  }
}

// The cheapest plan with a week pass for free.
fn plan_with(
  fares: [Fare],
  running: [RunningTicket],
  pass: Fare,
  rides: [Travel],
  turn: Moment,
) -> List<Cover> {
  proved require every ride in rides { has_fare_for(fares, ride) }
  claim is_valid_plan(fares, with_free_pass(running, pass), rides, result)
  claim is_least_cost(fares, with_free_pass(running, pass), rides, cost_of(result))
  claim is_cheapest(fares, running, rides, cost_of(result))

  in_hand = running + [FareInHand { first_used: Moment.epoch(), fare: pass }]
  cheapest_plan(fares, in_hand, rides, turn)
}

fn cost(plan: [Cover]) -> Cents { plan.sum(cover => cover.amount) }

// The first of the passes that make the day cheapest, if any makes it cheaper.
fn best_buy(passes: [WeekPass], costs: LeastCosts) -> Size? {
  proved require costs.if_free.size == passes.size
  proved require every pass in passes { pass.credit <= pass.fare.base_price }
  claim is_best_buy(result, passes, costs, passes.size)

  var best: Size? = none, least = costs.unchanged
  for index, pass in passes {
    invariant least
      == if best is some(known) {
        cost_if_bought(passes[known], costs.if_free[known])
      } else {
        costs.unchanged
      }

    total = plus(pass.price_left(), costs.if_free[index])
    if total < least {
      best = index
      least = total
    }
  }

  best
}

spec fn is_best_buy(best: Size?, passes: [WeekPass], costs: LeastCosts, tried: Int) -> Bool {
  if not (tried <= passes.size and passes.size == costs.if_free.size) { return false }
  index = best else return every other in 0..tried {
    costs.unchanged <= cost_if_bought(passes[other], costs.if_free[other])
  }

  if index >= tried { return false }
  least = cost_if_bought(passes[index], costs.if_free[index])
  least < costs.unchanged and every other in 0..tried {
    total = cost_if_bought(passes[other], costs.if_free[other])
    if other < index { least < total } else { least <= total }
  }
}

fn after_day(
  week: WeekSoFar,
  date: Date,
  total: Cents,
  costs: LeastCosts,
  held: HeldPass?,
) -> WeekSoFar {
  proved require is_possible_week(week), costs.if_free.size == week.passes.size
  proved require every index, pass in week.passes {
    total <= cost_if_bought(pass, costs.if_free[index])
  }

  proved require if held is some(known) { known.pass < week.passes.size }
  claim follows_credit_rule(costs, total, week, result) and is_possible_week(result)
  claim result.last_day == date and result.held == held

  passes = List.filled_by(week.passes.size, index => {
    pass = week.passes[index]
    WeekPass { ..pass, credit: max(pass.credit + (total - costs.if_free[index]), 0) }
  })

  WeekSoFar { last_day: date, total: plus(week.total, total), passes, held }
}
