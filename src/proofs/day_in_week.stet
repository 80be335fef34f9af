// Why what rivals.stet shows about one plan also holds of a day in a week, which is tried with each
// week pass. `longest_list` is explained there.
part of week_rules

// If a pass covers the day's rides, its credit gains all that the day cost beyond their upgrades.
pub proof fn credit_has_the_excess(
  fares: [Fare],
  running: [RunningTicket],
  rides: [Travel],
  total: Int,
  before: WeekSoFar,
  after: WeekSoFar,
  index: Size,
) {
  require follows_week_rules(fares, running, rides, total, before, after),
    running.size <= longest_list,
    rides.size <= longest_list
  require index < before.passes.size

  spec pass = before.passes[index]

  require pass.fare.kind is :week_pass, every ride in rides { can_be_used(pass.fare, ride) }

  claim after.passes[index].credit
    >= pass.credit + total - rides.sum(ride => upgrade_needed(pass.fare, ride))

  prove every costs: LeastCosts {
    if are_least(costs, fares, running, rides, before) {
      costs.if_free[index] <= rides.sum(ride => upgrade_needed(pass.fare, ride))
    }
  } by {
    free_pass_is_a_rival(fares, running, pass.fare, rides, costs.if_free[index])
  }
}

// More running tickets make each of the day's choices no dearer, and so the cheapest of them too.
pub proof fn fewer_tickets_in_a_week(
  fares: [Fare],
  fewer: [RunningTicket],
  more: [RunningTicket],
  rides: [Travel],
  before: WeekSoFar,
  cost: Int,
  after_fewer: WeekSoFar,
  total: Int,
  after_more: WeekSoFar,
) {
  require more.size <= longest_list, every ticket in fewer { more.has(ticket) }
  require follows_week_rules(fares, fewer, rides, cost, before, after_fewer),
    follows_week_rules(fares, more, rides, total, before, after_more)
  claim total <= cost

  prove every high: LeastCosts {
    every low: LeastCosts {
      if are_least(high, fares, fewer, rides, before)
          and are_least(low, fares, more, rides, before) {
        are_no_dearer(low, high)
      }
    }
  } by {
    fewer_tickets_cost_more(fares, fewer, more, rides, before, high, low)
  }
}

spec fn are_no_dearer(low: LeastCosts, high: LeastCosts) -> Bool {
  low.unchanged <= high.unchanged
    and low.if_free.size == high.if_free.size
    and every index, cost in low.if_free { cost <= high.if_free[index] }
}

proof fn fewer_tickets_cost_more(
  fares: [Fare],
  fewer: [RunningTicket],
  more: [RunningTicket],
  rides: [Travel],
  week: WeekSoFar,
  high: LeastCosts,
  low: LeastCosts,
) {
  require more.size <= longest_list, every ticket in fewer { more.has(ticket) }
  require are_least(high, fares, fewer, rides, week), are_least(low, fares, more, rides, week)
  claim are_no_dearer(low, high)

  prove every index, pass in week.passes { low.if_free[index] <= high.if_free[index] } by {
    spec some_held = with_free_pass(fewer, pass.fare)
    spec all_held = with_free_pass(more, pass.fare)
    fewer_tickets_are_a_rival(
      fares,
      some_held,
      all_held,
      rides,
      high.if_free[index],
      low.if_free[index],
    )
  }

  if week.held is none {
    fewer_tickets_are_a_rival(fares, fewer, more, rides, high.unchanged, low.unchanged)
  }
}

// Each of the day's choices costs the same for both lists of rides, and so does the cheapest.
pub proof fn same_total_in_a_week(
  fares: [Fare],
  running: [RunningTicket],
  a: [Travel],
  b: [Travel],
  before: WeekSoFar,
  total_a: Int,
  after_a: WeekSoFar,
  total_b: Int,
  after_b: WeekSoFar,
) {
  require differ_by_fractions(a, b), come_after(running, a), come_after(running, b)
  require every pass in before.passes { pass.fare.kind is :week_pass }
  require follows_week_rules(fares, running, a, total_a, before, after_a),
    follows_week_rules(fares, running, b, total_b, before, after_b)
  claim total_a == total_b

  prove every one: LeastCosts {
    every other: LeastCosts {
      if are_least(one, fares, running, a, before) and are_least(other, fares, running, b, before) {
        one == other
      }
    }
  } by {
    prove every index, pass in before.passes { one.if_free[index] == other.if_free[index] } by {
      same_plans(fares, with_free_pass(running, pass.fare), a, b)
    }

    same_plans(fares, running, a, b)
  }
}
