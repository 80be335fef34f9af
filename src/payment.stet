// Says which fare each of a day's rides is on, and what each ride pays.
import ./fare { Cents, Fare, RunningTicket, Travel }
import ./plan { Cover, cost_of, extras, fits, is_in_time, no_ride }
import ./week { HeldPass, WeekSoFar }

// How a day is paid for, with a share for each ride, and the week so far that it leaves.
pub data Payment { shares: List<Share>, week: WeekSoFar? = none }

// `upgrade` is a position in the fare's upgrades. `amount` is all that the ride pays: its upgrade,
// its entry fee, and its fare if the day buys that and this ride is the first on it.
pub data Share { origin: Origin, upgrade: Size?, amount: Cents }

// Where a ride's ticket or pass came from. Rides with the same origin are on the same one.
pub type Origin =
  | new_fare(Size, Size)  // A position in the tariff's fares, and that of the ride which buys it.
  | running_ticket(Size)  // A position in the running tickets.
  | new_week_pass(Size)  // A position in the passes of the week that the day opened with.
  | held_week_pass(HeldPass)  // The pass that was held when it opened.

// Sets a plan out as shares. The fares that it had in hand were the running tickets, and then
// `pass` if there is one.
pub fn shares_of(plan: [Cover], running: [RunningTicket], pass: Origin? = none) -> List<Share> {
  proved require every cover in plan {
    if cover.bought_on == no_ride {
      cover.fare < running.size + (if pass is none { 0 } else { 1 })
    } else {
      0 <= cover.bought_on < plan.size
    }
  }

  claim result.size == plan.size and total_of(result) == cost_of(plan)
  claim every at, cover in plan {
    result[at].upgrade == cover.upgrade
      and result[at].amount == cover.amount
      and is_origin_of(cover, result[at].origin, running, pass)
  }

  var in_hand = List.filled_by(running.size, index => Origin.running_ticket(index))
  if pass is some(origin) { in_hand.push(origin) }
  plan.map(cover => Share {
    origin: if cover.bought_on == no_ride {
      in_hand[cover.fare]
    } else {
      :new_fare(cover.fare, cover.bought_on)
    },
    upgrade: cover.upgrade,
    amount: cover.amount,
  })
}

spec fn is_origin_of(
  cover: Cover,
  origin: Origin,
  running: [RunningTicket],
  pass: Origin?,
) -> Bool {
  if cover.bought_on != no_ride {
    origin is :new_fare(fare, bought_on) and fare == cover.fare and bought_on == cover.bought_on
  } else if cover.fare < running.size {
    origin == :running_ticket(cover.fare)
  } else {
    pass == origin
  }
}

pub spec fn total_of(shares: [Share]) -> Int { shares.sum(share => share.amount) }

pub spec fn fare_from(
  origin: Origin,
  fares: [Fare],
  running: [RunningTicket],
  opening: WeekSoFar?,
) -> Fare? {
  match origin {
    :new_fare(index, _) => fares.get(index)
    :running_ticket(index) => running.get(index)?.fare
    :new_week_pass(index) => opening?.passes.get(index)?.fare
    :held_week_pass(held) => opening?.passes.get(held.pass)?.fare
  }
}

pub spec fn is_new(origin: Origin) -> Bool { origin is :new_fare(_, _) | :new_week_pass(_) }

pub spec fn credit_for(origin: Origin, opening: WeekSoFar?) -> Int {
  if origin is :new_week_pass(index) { opening?.passes.get(index)?.credit else 0 } else { 0 }
}

// When the fare was first used, if the day's first ride on it starts at `first`.
pub spec fn first_use(origin: Origin, running: [RunningTicket], first: Moment) -> Moment {
  match origin {
    :new_fare(_, _) | :new_week_pass(_) => first
    :running_ticket(index) => running.get(index)?.first_used else first
    :held_week_pass(held) => held.first_used
  }
}

pub spec fn is_first_on(shares: [Share], origin: Origin, at: Int) -> Bool {
  0 <= at < shares.size
    and shares[at].origin == origin
    and every earlier in 0..at { shares[earlier].origin != origin }
}

// The share's fare is valid for the ride at `at`, which pays what it should. `first` is the day's
// first ride on that fare.
pub spec fn is_valid_share(
  fares: [Fare],
  running: [RunningTicket],
  opening: WeekSoFar?,
  rides: [Travel],
  share: Share,
  at: Int,
  first: Int,
) -> Bool {
  if not (0 <= first <= at < rides.size) { return false }
  fare = fare_from(share.origin, fares, running, opening) else return false
  price = fare.base_price + fare.peak_surcharge - credit_for(share.origin, opening)
  fits(fare, share.upgrade, rides[at])
    and is_in_time(fare, first_use(share.origin, running, rides[first].start), rides[at])
    and price >= 0
    and share.amount
      == extras(fare, share.upgrade, rides[at])
        + if at == first and is_new(share.origin) { price } else { 0 }
}

// If it's a week pass, it's the one that's held once the day is over. A new one dates from `first`.
pub spec fn agrees_with_week(
  origin: Origin,
  first: Moment,
  opening: WeekSoFar?,
  closing: WeekSoFar?,
) -> Bool {
  match origin {
    :new_fare(_, _) | :running_ticket(_) => true
    :new_week_pass(pass) =>
      closing?.held == HeldPass { pass, first_used: first } and opening?.held != closing?.held
    :held_week_pass(held) => opening?.held == held and closing?.held == held
  }
}

// Each ride has a valid share, going by the first ride with its origin.
pub spec fn is_valid_payment(
  fares: [Fare],
  running: [RunningTicket],
  opening: WeekSoFar?,
  rides: [Travel],
  payment: Payment,
) -> Bool {
  opaque

  payment.shares.size == rides.size and every at, share in payment.shares {
    every first in 0..rides.size {
      if is_first_on(payment.shares, share.origin, first) {
        is_valid_share(fares, running, opening, rides, share, at, first)
          and agrees_with_week(share.origin, rides[first].start, opening, payment.week)
      }
    }
  }
}
