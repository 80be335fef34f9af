// A plan is one way to pay for a day: a list with a Cover for each ride. This module says
// which plans are valid, in its own words, so that the claims don't share a slip with the code.
import ./fare { Cents, Fare, RunningTicket, Scope, Travel }

// A fare that a plan may use without buying it. That's a running ticket, or a week pass that the
// day is being tried with. A pass has no window, so its `first_used` is never looked at.
pub type FareInHand = RunningTicket

// What `bought_on` is for a fare in hand.
pub const no_ride = -1

// How a plan covers one ride. `fare`, `bought_on` and `upgrade` are positions in the tariff's
// fares, the day's rides and that fare's upgrades. If `bought_on` is `no_ride`, `fare` is a
// position in the fares in hand instead. `amount` is the ride's upgrade and entry fee, plus its
// fare if it buys that. The search copies these in its inner loops, so they're flat.
pub data Cover { fare: Size, bought_on: Int, upgrade: Size?, amount: Cents }

pub spec fn is_same_purchase(a: Cover, b: Cover) -> Bool {
  a.fare == b.fare and a.bought_on == b.bought_on
}

pub spec fn is_in_scope(scope: Scope, ride: Travel) -> Bool {
  scope.zones.low <= ride.zones.low
    and ride.zones.high <= scope.zones.high
    and (if ride.is_peak { scope.allows_peak })
}

// The fare, with this upgrade of its own if there is one, is valid for the ride's zones and for the
// peak.
pub spec fn fits(fare: Fare, upgrade: Size?, ride: Travel) -> Bool {
  index = upgrade else return is_in_scope(fare.scope, ride)
  index < fare.upgrades.size and is_in_scope(fare.upgrades[index].scope, ride)
}

// The fare is valid for the ride's zones and for the peak, by itself or with one of its upgrades.
pub spec fn can_be_used(fare: Fare, ride: Travel) -> Bool {
  is_in_scope(fare.scope, ride) or any upgrade in fare.upgrades { is_in_scope(upgrade.scope, ride) }
}

pub spec fn has_fare_for(fares: [Fare], ride: Travel) -> Bool {
  any fare in fares { can_be_used(fare, ride) }
}

// A transfer window goes by whole seconds, and includes this one. It's counted from 1970.
pub spec fn last_second(first_used: Moment, window: Duration) -> Int {
  first_used.seconds() + window.seconds()
}

// The ride starts within the transfer window that opened at `first_used`, if the fare has one.
pub spec fn is_in_time(fare: Fare, first_used: Moment, ride: Travel) -> Bool {
  if fare.kind is :ticket(window) {
    first_used <= ride.start and ride.start.seconds() <= last_second(first_used, window)
  }
}

pub spec fn upgrade_price(fare: Fare, upgrade: Size?) -> Int {
  if upgrade is some(index) and index < fare.upgrades.size { fare.upgrades[index].price } else { 0 }
}

// Each ride on a ticket pays its own entry fee, and no ride on a pass does.
pub spec fn fee_due(fare: Fare, ride: Travel) -> Int {
  if fare.kind is :ticket(_) { ride.entry_fee } else { 0 }
}

// What a ride pays on top of its fare.
pub spec fn extras(fare: Fare, upgrade: Size?, ride: Travel) -> Int {
  upgrade_price(fare, upgrade) + fee_due(fare, ride)
}

// The cover is valid for the ride at `at`, which pays for its extras, and for the fare if it's the
// first to use it.
pub spec fn is_valid_cover(fares: [Fare], rides: [Travel], cover: Cover, at: Int) -> Bool {
  if not (cover.fare < fares.size and 0 <= cover.bought_on <= at < rides.size) { return false }
  fare = fares[cover.fare]
  extra = extras(fare, cover.upgrade, rides[at])
  fits(fare, cover.upgrade, rides[at])
    and if cover.bought_on == at {
      cover.amount == fare.base_price + fare.peak_surcharge + extra
    } else {
      is_in_time(fare, rides[cover.bought_on].start, rides[at]) and cover.amount == extra
    }
}

// The ride that this cover names did buy its fare.
pub spec fn is_paid_for(plan: [Cover], cover: Cover) -> Bool {
  0 <= cover.bought_on < plan.size
    and plan[cover.bought_on].bought_on == cover.bought_on
    and plan[cover.bought_on].fare == cover.fare
}

// The cover is one of the fares in hand, which is valid for the ride and hasn't run out. The ride
// pays only for its extras.
pub spec fn is_on_fare_in_hand(in_hand: [FareInHand], cover: Cover, ride: Travel) -> Bool {
  held = in_hand.get(cover.fare) else return false
  cover.bought_on == no_ride
    and fits(held.fare, cover.upgrade, ride)
    and is_in_time(held.fare, held.first_used, ride)
    and cover.amount == extras(held.fare, cover.upgrade, ride)
}

pub spec fn is_valid_plan(
  fares: [Fare],
  in_hand: [FareInHand],
  rides: [Travel],
  plan: [Cover],
) -> Bool {
  plan.size == rides.size and every at, cover in plan {
    if cover.bought_on == no_ride {
      is_on_fare_in_hand(in_hand, cover, rides[at])
    } else {
      is_valid_cover(fares, rides, cover, at) and is_paid_for(plan, cover)
    }
  }
}

pub spec fn cost_of(plan: [Cover]) -> Int { plan.sum(cover => cover.amount) }

// No valid plan costs less than `total`.
pub spec fn is_cheapest(fares: [Fare], in_hand: [FareInHand], rides: [Travel], total: Int) -> Bool {
  every rival: List<Cover> {
    if is_valid_plan(fares, in_hand, rides, rival) { total <= cost_of(rival) }
  }
}

pub spec fn is_least_cost(
  fares: [Fare],
  in_hand: [FareInHand],
  rides: [Travel],
  total: Int,
) -> Bool {
  opaque

  can_cost(fares, in_hand, rides, total) and is_cheapest(fares, in_hand, rides, total)
}

// The fares in hand when a day is tried with a week pass for free.
pub spec fn with_free_pass(running: [RunningTicket], pass: Fare) -> [FareInHand] {
  running + [FareInHand { first_used: Moment.epoch(), fare: pass }]
}

// The plans that don't use a free pass are just the plans without it.
pub proof fn pass_may_go_unused(
  fares: [Fare],
  in_hand: [FareInHand],
  pass: Fare,
  rides: [Travel],
  plan: [Cover],
) {
  claim is_valid_plan(fares, in_hand, rides, plan)
    == (is_valid_plan(fares, with_free_pass(in_hand, pass), rides, plan)
      and every cover in plan { cover.bought_on != no_ride or cover.fare != in_hand.size })
}

// The price of the cheapest upgrade that makes the fare valid for the ride, if it needs one.
pub spec fn upgrade_needed(fare: Fare, ride: Travel) -> Int {
  if is_in_scope(fare.scope, ride) { return 0 }
  fare.upgrades
      .filter(upgrade => is_in_scope(upgrade.scope, ride))
      .map(upgrade => upgrade.price)
      .min()
    else 0
}

// Taking every ride on a free pass is among the plans that the cheapest has to beat.
pub proof fn free_pass_is_a_rival(
  fares: [Fare],
  in_hand: [FareInHand],
  pass: Fare,
  rides: [Travel],
  total: Int,
) {
  require is_least_cost(fares, with_free_pass(in_hand, pass), rides, total),
    in_hand.size <= 1 << 48,
    rides.size <= 1 << 48
  require pass.kind is :week_pass, every ride in rides { can_be_used(pass, ride) }
  claim total <= rides.sum(ride => upgrade_needed(pass, ride))

  spec rival = rides.map(ride => cover_on(pass, in_hand.size, ride))
  prove is_valid_plan(fares, with_free_pass(in_hand, pass), rides, rival)
}

spec fn cover_on(pass: Fare, position: Size, ride: Travel) -> Cover {
  claim result.amount == upgrade_needed(pass, ride)
  claim if can_be_used(pass, ride) {
    fits(pass, result.upgrade, ride) and result.amount == upgrade_price(pass, result.upgrade)
  }

  amount = upgrade_needed(pass, ride)
  upgrade = if is_in_scope(pass.scope, ride) {
    none
  } else {
    pass.upgrades.find_where(each => is_in_scope(each.scope, ride) and each.price == amount)
  }

  Cover { fare: position, bought_on: no_ride, upgrade, amount }
}

// Buying one pass on the first ride is among the plans that the cheapest has to beat.
pub proof fn pass_is_a_rival(
  fares: [Fare],
  in_hand: [FareInHand],
  rides: [Travel],
  total: Int,
  index: Size,
) {
  require is_cheapest(fares, in_hand, rides, total), index < fares.size, rides.size <= 1 << 48
  require fares[index].kind is :day_pass,
    every ride in rides { is_in_scope(fares[index].scope, ride) }
  claim total <= fares[index].base_price + fares[index].peak_surcharge

  spec price = fares[index].base_price + fares[index].peak_surcharge
  spec rival = range_list(0, rides.size).map(at => Cover {
    fare: index,
    bought_on: 0,
    upgrade: none,
    amount: if at == 0 { price } else { 0 },
  })

  prove cost_of(rival) <= price
}

pub spec fn can_cost(fares: [Fare], in_hand: [FareInHand], rides: [Travel], total: Int) -> Bool {
  any plan: List<Cover> {
    is_valid_plan(fares, in_hand, rides, plan) and cost_of(plan) == total
  }
}

// A plan that uses only some of the fares in hand is among those that the cheapest has to beat.
pub proof fn fewer_tickets_are_a_rival(
  fares: [Fare],
  fewer: [FareInHand],
  more: [FareInHand],
  rides: [Travel],
  cost: Int,
  total: Int,
) {
  require more.size <= 1 << 56, every held in fewer { more.has(held) }
  require can_cost(fares, fewer, rides, cost), is_cheapest(fares, more, rides, total)
  claim total <= cost

  prove every plan: List<Cover> {
    if is_valid_plan(fares, fewer, rides, plan) { total <= cost_of(plan) }
  } by {
    spec rival = plan.map(cover => renumbered(cover, fewer, more))
    prove every at, cover in plan {
      rival[at].amount == cover.amount
        and rival[at].bought_on == cover.bought_on
        and if cover.bought_on == no_ride {
          is_on_fare_in_hand(more, rival[at], rides[at])
        } else {
          rival[at] == cover
        }
    }

    prove is_valid_plan(fares, more, rides, rival)
    prove cost_of(rival) == cost_of(plan)
  }
}

spec fn renumbered(cover: Cover, from: [FareInHand], to: [FareInHand]) -> Cover {
  if cover.bought_on == no_ride
      and from.get(cover.fare) is some(held)
      and to.size <= 1 << 56
      and to.find(held) is some(index) {
    Cover { ..cover, fare: index }
  } else {
    cover
  }
}

// Each ride has the same zones, peak and entry fee in both, and starts in the same second.
pub spec fn differ_by_fractions(a: [Travel], b: [Travel]) -> Bool {
  a.size == b.size and every at, ride in a {
    b[at] == Travel { ..ride, start: b[at].start } and b[at].start.seconds() == ride.start.seconds()
  }
}

// The rides are in order of time, and none is before the first ride on a ticket in hand.
pub spec fn come_after(in_hand: [FareInHand], rides: [Travel]) -> Bool {
  every at, ride in rides {
    every earlier in 0..at { rides[earlier].start <= ride.start } and every held in in_hand {
      if held.fare.kind is :ticket(_) { held.first_used <= ride.start }
    }
  }
}

pub proof fn same_plans(fares: [Fare], in_hand: [FareInHand], a: [Travel], b: [Travel]) {
  require differ_by_fractions(a, b), come_after(in_hand, a), come_after(in_hand, b)
  claim every plan: List<Cover> {
    is_valid_plan(fares, in_hand, a, plan) == is_valid_plan(fares, in_hand, b, plan)
  }
}
