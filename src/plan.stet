// A plan is one way to pay for a day: a list with a Cover for each ride. This module says
// which plans are valid, in its own words, so that the claims don't share a slip with the code.
import ./fare { Cents, Fare, RunningTicket, Scope, Travel }

part proofs/rivals

// A fare that a plan may use without buying it. That's a running ticket, or a week pass that the
// day is being tried with. A pass has no window, so its `first_used` is never looked at.
pub type FareInHand = RunningTicket

// What `bought_on` is for a fare in hand.
pub const no_ride = -1

// How a plan covers one ride. `fare`, `bought_on` and `upgrade` are positions in the tariff's
// fares, the day's rides and that fare's upgrades. If `bought_on` is `no_ride`, `fare` is a
// position in the fares in hand instead. `amount` is the ride's upgrade and entry fee, plus its
// fare if it buys that. The search copies these in its inner loops, so they're flat.
pub data Cover { fare: Size, bought_on: Int, upgrade: Size?, amount: Cents }

pub spec fn is_same_purchase(a: Cover, b: Cover) -> Bool {
  a.fare == b.fare and a.bought_on == b.bought_on
}

pub spec fn is_in_scope(scope: Scope, ride: Travel) -> Bool {
  scope.zones.low <= ride.zones.low
    and ride.zones.high <= scope.zones.high
    and (if ride.is_peak { scope.allows_peak })
}

// The fare, with this upgrade of its own if there is one, is valid for the ride's zones and for the
// peak.
pub spec fn fits(fare: Fare, upgrade: Size?, ride: Travel) -> Bool {
  index = upgrade else return is_in_scope(fare.scope, ride)
  index < fare.upgrades.size and is_in_scope(fare.upgrades[index].scope, ride)
}

// The fare is valid for the ride's zones and for the peak, by itself or with one of its upgrades.
pub spec fn can_be_used(fare: Fare, ride: Travel) -> Bool {
  is_in_scope(fare.scope, ride) or any upgrade in fare.upgrades { is_in_scope(upgrade.scope, ride) }
}

pub spec fn has_fare_for(fares: [Fare], ride: Travel) -> Bool {
  any fare in fares { can_be_used(fare, ride) }
}

// A transfer window goes by whole seconds, and includes this one. It's counted from 1970.
pub spec fn last_second(first_used: Moment, window: Duration) -> Int {
  first_used.seconds() + window.seconds()
}

// The ride starts within the transfer window that opened at `first_used`, if the fare has one.
pub spec fn is_in_time(fare: Fare, first_used: Moment, ride: Travel) -> Bool {
  if fare.kind is :ticket(window) {
    first_used <= ride.start and ride.start.seconds() <= last_second(first_used, window)
  }
}

pub spec fn upgrade_price(fare: Fare, upgrade: Size?) -> Int {
  if upgrade is some(index) and index < fare.upgrades.size { fare.upgrades[index].price } else { 0 }
}

// Each ride on a ticket pays its own entry fee, and no ride on a pass does.
pub spec fn fee_due(fare: Fare, ride: Travel) -> Int {
  if fare.kind is :ticket(_) { ride.entry_fee } else { 0 }
}

// What a ride pays on top of its fare.
pub spec fn extras(fare: Fare, upgrade: Size?, ride: Travel) -> Int {
  upgrade_price(fare, upgrade) + fee_due(fare, ride)
}

// The cover is valid for the ride at `at`, which pays for its extras, and for the fare if it's the
// first to use it.
pub spec fn is_valid_cover(fares: [Fare], rides: [Travel], cover: Cover, at: Int) -> Bool {
  if not (cover.fare < fares.size and 0 <= cover.bought_on <= at < rides.size) { return false }
  fare = fares[cover.fare]
  extra = extras(fare, cover.upgrade, rides[at])
  fits(fare, cover.upgrade, rides[at])
    and if cover.bought_on == at {
      cover.amount == fare.base_price + fare.peak_surcharge + extra
    } else {
      is_in_time(fare, rides[cover.bought_on].start, rides[at]) and cover.amount == extra
    }
}

// The ride that this cover names did buy its fare.
pub spec fn is_paid_for(plan: [Cover], cover: Cover) -> Bool {
  0 <= cover.bought_on < plan.size
    and plan[cover.bought_on].bought_on == cover.bought_on
    and plan[cover.bought_on].fare == cover.fare
}

// The cover is one of the fares in hand, which is valid for the ride and hasn't run out. The ride
// pays only for its extras.
pub spec fn is_on_fare_in_hand(in_hand: [FareInHand], cover: Cover, ride: Travel) -> Bool {
  held = in_hand.get(cover.fare) else return false
  cover.bought_on == no_ride
    and fits(held.fare, cover.upgrade, ride)
    and is_in_time(held.fare, held.first_used, ride)
    and cover.amount == extras(held.fare, cover.upgrade, ride)
}

pub spec fn is_valid_plan(
  fares: [Fare],
  in_hand: [FareInHand],
  rides: [Travel],
  plan: [Cover],
) -> Bool {
  plan.size == rides.size and every at, cover in plan {
    if cover.bought_on == no_ride {
      is_on_fare_in_hand(in_hand, cover, rides[at])
    } else {
      is_valid_cover(fares, rides, cover, at) and is_paid_for(plan, cover)
    }
  }
}

pub spec fn cost_of(plan: [Cover]) -> Int { plan.sum(cover => cover.amount) }

// Some valid plan costs just `total`.
pub spec fn can_cost(fares: [Fare], in_hand: [FareInHand], rides: [Travel], total: Int) -> Bool {
  any plan: List<Cover> {
    is_valid_plan(fares, in_hand, rides, plan) and cost_of(plan) == total
  }
}

// No valid plan costs less than `total`.
pub spec fn is_cheapest(fares: [Fare], in_hand: [FareInHand], rides: [Travel], total: Int) -> Bool {
  every rival: List<Cover> {
    if is_valid_plan(fares, in_hand, rides, rival) { total <= cost_of(rival) }
  }
}

pub spec fn is_least_cost(
  fares: [Fare],
  in_hand: [FareInHand],
  rides: [Travel],
  total: Int,
) -> Bool {
  opaque

  can_cost(fares, in_hand, rides, total) and is_cheapest(fares, in_hand, rides, total)
}

// The fares in hand when a day is tried with a week pass for free.
pub spec fn with_free_pass(running: [RunningTicket], pass: Fare) -> [FareInHand] {
  running + [FareInHand { first_used: Moment.epoch(), fare: pass }]
}

// The price of the cheapest upgrade that makes the fare valid for the ride, if it needs one.
pub spec fn upgrade_needed(fare: Fare, ride: Travel) -> Int {
  if is_in_scope(fare.scope, ride) { return 0 }
  fare.upgrades
      .filter(upgrade => is_in_scope(upgrade.scope, ride))
      .map(upgrade => upgrade.price)
      .min()
    else 0
}

// Each ride has the same zones, peak and entry fee in both, and starts in the same second.
pub spec fn differ_by_fractions(a: [Travel], b: [Travel]) -> Bool {
  a.size == b.size and every at, ride in a {
    b[at] == Travel { ..ride, start: b[at].start } and b[at].start.seconds() == ride.start.seconds()
  }
}
