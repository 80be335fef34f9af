// Sets a plan out as the fares that were bought, and a charge for each ride.
import ./calendar { Calendar, Period }
import ./capping { Payment, first_on_pass, is_on_week_pass, is_valid_payment, total_of }
import ./explain
import ./fare { Fare, Price, RunningTicket, Upgrade }
import ./plan {
  Cover, cost_of, no_ride, fee_due, is_in_scope, is_same_purchase, last_second, upgrade_price,
}
import ./running { are_handed_on, still_running }
import ./taps { Ride }
import ./tariff { Tariff }
import ./week { WeekSoFar }

// What a card owes for one service day, in cents. The charges are in order of time. `running` has
// the tickets whose windows reach into the next service day, to be handed in when that's priced.
// So is `week`, which is none until the week has had a ride with a week pass on sale.
pub data Bill {
  total: Int,
  purchases: List<Purchase>,
  charges: List<Charge>,
  running: List<RunningTicket>,
  week: WeekSoFar? = none,
}

// A ticket or a pass, with the positions of the charges that it covers. The rides on one ticket
// are a journey. One that was paid earlier is a running ticket or a week pass, and costs nothing
// on this bill. `credit` is what came off the price of a week pass that was bought on this one.
pub data Purchase {
  fare: Fare,
  first_used: Moment,
  is_paid_earlier: Bool,
  credit: Price = 0,
  rides: List<Size>,
}

// A ride pays for its upgrade and its entry fee, and for its fare if it's the first to use that.
// `purchase` is a position in the bill's purchases. `entry_fee` is the part of `amount` that goes
// to the stop where the ride tapped in.
pub data Charge {
  ride: Ride,
  purchase: Size,
  upgrade: Upgrade?,
  amount: Int,
  explanation: Text,
  entry_fee: Price = 0,
}

// The charge names one of the purchases, which is valid for its ride's zones and time, perhaps with
// an upgrade that its fare offers.
pub spec fn is_covered(purchases: [Purchase], charge: Charge) -> Bool {
  bought = purchases.get(charge.purchase) else return false
  travel = charge.ride.travel
  is_in_time = if bought.fare.kind is :ticket(window) {
    bought.first_used <= travel.start
      and travel.start.seconds() <= last_second(bought.first_used, window)
  }

  is_in_time and match charge.upgrade {
    some(upgrade) => bought.fare.upgrades.has(upgrade) and is_in_scope(upgrade.scope, travel)
    none => is_in_scope(bought.fare.scope, travel)
  }
}

pub spec fn price_due(bought: Purchase) -> Int {
  if bought.is_paid_earlier {
    0
  } else {
    bought.fare.base_price + bought.fare.peak_surcharge - bought.credit
  }
}

// The purchase is one of the tariff's fares, or one of the running tickets just as it was handed
// in.
pub spec fn is_available(fares: [Fare], running: [RunningTicket], bought: Purchase) -> Bool {
  bought.credit == 0
    and if bought.is_paid_earlier {
      running.has(RunningTicket { first_used: bought.first_used, fare: bought.fare })
    } else {
      fares.has(bought.fare)
    }
}

spec fn paid_on_top(charge: Charge) -> Int { (charge.upgrade?.price else 0) + charge.entry_fee }

// What all the day's fares, upgrades and entry fees cost, counting each once.
pub spec fn list_price(purchases: [Purchase], charges: [Charge]) -> Int {
  purchases.sum(bought => price_due(bought)) + charges.sum(charge => paid_on_top(charge))
}

// No charge before the one at `at` names its purchase.
pub spec fn is_first_use(charges: [Charge], at: Int) -> Bool {
  0 <= at < charges.size
    and every earlier in 0..at { charges[earlier].purchase != charges[at].purchase }
}

// Each ride pays for its own upgrade and entry fee, and for the whole of its fare if it's the first
// to use that.
pub spec fn is_shared_out(purchases: [Purchase], charges: [Charge]) -> Bool {
  every at, charge in charges {
    purchases.get(charge.purchase) is some(bought)
      and charge.amount - paid_on_top(charge)
        == if is_first_use(charges, at) { price_due(bought) } else { 0 }
  }
}

// The purchase at `index` lists just the charges that name it, in order. There's at least one, and
// the purchase dates from the first, unless it was paid earlier.
pub spec fn lists_its_rides(bought: Purchase, index: Int, charges: [Charge]) -> Bool {
  first = bought.rides.first() else return false
  bought.rides.strictly_sorted((a, b) => a < b)
    and every at in bought.rides { at < charges.size }
    and every at, charge in charges { bought.rides.has(at) == (charge.purchase == index) }
    and (bought.is_paid_earlier or bought.first_used == charges[first].ride.travel.start)
}

// Each explanation is worded from its own charge, and from the purchase that the charge names.
pub spec fn is_explained(local: Calendar, purchases: [Purchase], charges: [Charge]) -> Bool {
  every at, charge in charges {
    purchases.get(charge.purchase) is some(bought)
      and explain.explains(
        charge.explanation,
        local,
        charge.ride,
        bought,
        is_first_use(charges, at) and not bought.is_paid_earlier,
        charge.upgrade,
        charge.entry_fee,
      )
  }
}

pub fn itemize(
  tariff: Tariff,
  day: Period,
  running: [RunningTicket],
  rides: [Ride],
  payment: Payment,
) -> Bill {
  proved require is_valid_payment(tariff.fares, running, rides.map(ride => ride.travel), payment)
  proved require every ride in rides { ride.entry is not none or ride.exit is not none }
  claim result.charges.map(charge => charge.ride) == rides
  claim every charge in result.charges {
    is_covered(result.purchases, charge) and charge.amount >= 0
  }

  claim every charge in result.charges {
    charge.entry_fee == fee_due(result.purchases[charge.purchase].fare, charge.ride.travel)
      and charge.entry_fee <= charge.amount
  }

  claim every bought in result.purchases {
    is_available(tariff.fares, running, bought) or is_pass(bought, payment.pass)
  }

  claim result.total == total_of(payment) and result.week == payment.week
  claim result.total == result.charges.sum(charge => charge.amount)
  claim result.total == list_price(result.purchases, result.charges)
  claim is_shared_out(result.purchases, result.charges)
  claim every index, bought in result.purchases { lists_its_rides(bought, index, result.charges) }
  claim is_explained(tariff.calendar, result.purchases, result.charges)
  claim are_handed_on(result.running, running, result.purchases, day.until)

  covers = payment.covers
  firsts = List.filled_by(covers.size, at => first_user(covers, at))
  spec pass_price = if payment.pass is some(pass) { price_due(pass) } else { 0 }
  spec pass_opener = first_on_pass(covers, running)
  prove every at, cover in covers {
    (is_on_week_pass(cover, running) and firsts[at] == at) == (at == pass_opener)
  }

  var purchases = List<Purchase>(), charges = List<Charge>()
  spec var openers: [Int] = []  // The first ride on each purchase.
  for at, cover in covers {
    invariant charges.size == at
    invariant every done, charge in charges {
      charge.ride == rides[done]
        and charge.amount >= 0
        and is_covered(purchases, charge)
        and is_named_by(
          purchases[charge.purchase],
          covers[done],
          tariff.fares,
          running,
          payment.pass,
          rides,
        )
    }

    invariant every done, charge in charges {
      explain.explains(
        charge.explanation,
        tariff.calendar,
        charge.ride,
        purchases[charge.purchase],
        firsts[done] == done and not purchases[charge.purchase].is_paid_earlier,
        charge.upgrade,
        charge.entry_fee,
      )
    }

    invariant every charge in charges {
      charge.entry_fee == fee_due(purchases[charge.purchase].fare, charge.ride.travel)
        and charge.entry_fee <= charge.amount
    }

    invariant openers.size == purchases.size
    invariant every index, first in openers {
      0 <= first < at
        and firsts[first] == first
        and charges[first].purchase == index
        and are_users(purchases[index].rides, firsts, first)
    }

    invariant every done, charge in charges { openers[charge.purchase] == firsts[done] }
    invariant every done, charge in charges {
      charge.amount == covers[done].amount + (if done == pass_opener { pass_price } else { 0 })
        and (charge.upgrade?.price else 0)
          == upgrade_price(purchases[charge.purchase].fare, covers[done].upgrade)
    }

    invariant every bought in purchases {
      is_available(tariff.fares, running, bought) or is_pass(bought, payment.pass)
    }

    invariant charges.sum(charge => charge.amount)
      == cost_of(covers[..at]) + (if pass_opener < at { pass_price } else { 0 })
    invariant list_price(purchases, charges) == charges.sum(charge => charge.amount)

    ride = rides[at]
    is_first = firsts[at] == at
    purchase = if is_first { purchases.size } else { charges[firsts[at]].purchase }
    if is_first {
      spec openers = openers + [at]
      bought = purchase_for(tariff.fares, running, payment.pass, cover, ride)
      purchases.push(Purchase { ..bought, rides: users_of(firsts, at) })
    }

    held = purchases[purchase]
    pays = is_first and not held.is_paid_earlier
    upgrade: Upgrade? = cover.upgrade.map(index => held.fare.upgrades[index])
    amount = if pays and is_on_week_pass(cover, running) {
      held.fare.price() - held.credit + cover.amount
    } else {
      cover.amount
    }

    entry_fee = held.fare.fee_for(ride.travel)
    explanation = explain.explanation(tariff.calendar, ride, held, pays, upgrade, entry_fee)
    charges.push(Charge { ride, purchase, upgrade, amount, explanation, entry_fee })
  }

  prove every at, first in firsts { is_first_use(charges, at) == (first == at) }
  next = still_running(running, purchases, day.until)
  Bill {
    total: charges.sum(charge => charge.amount),
    purchases,
    charges,
    running: next,
    week: payment.week,
  }
}

// The ticket or pass that a cover names, given its first ride of the day. No rides are listed yet.
fn purchase_for(
  fares: [Fare],
  running: [RunningTicket],
  pass: Purchase?,
  cover: Cover,
  first: Ride,
) -> Purchase {
  if pass is some(bought) and is_on_week_pass(cover, running) { return bought }
  is_paid_earlier = cover.bought_on == no_ride
  Purchase {
    fare: if is_paid_earlier { running[cover.fare].fare } else { fares[cover.fare] },
    first_used: if is_paid_earlier { running[cover.fare].first_used } else { first.travel.start },
    is_paid_earlier,
    rides: [],
  }
}

pub spec fn is_pass(bought: Purchase, pass: Purchase?) -> Bool {
  pass is some(known)
    and bought.fare == known.fare
    and bought.first_used == known.first_used
    and bought.is_paid_earlier == known.is_paid_earlier
    and bought.credit == known.credit
}

spec fn is_named_by(
  bought: Purchase,
  cover: Cover,
  fares: [Fare],
  running: [RunningTicket],
  pass: Purchase?,
  rides: [Ride],
) -> Bool {
  if cover.bought_on == no_ride and cover.fare == running.size { return is_pass(bought, pass) }
  bought.credit == 0
    and if bought.is_paid_earlier {
      cover.bought_on == no_ride
        and running.get(cover.fare)
          == RunningTicket { first_used: bought.first_used, fare: bought.fare }
    } else {
      fares.get(cover.fare) == bought.fare
        and rides.get(cover.bought_on)?.travel.start == bought.first_used
    }
}

// The day's first ride on the same ticket or pass as the ride at `at`.
fn first_user(covers: [Cover], at: Size) -> Size {
  proved require at < covers.size
  claim result <= at and is_same_purchase(covers[result], covers[at])
  claim every earlier in max(covers[at].bought_on, 0)..result {
    not is_same_purchase(covers[earlier], covers[at])
  }

  cover = covers[at]
  for earlier in max(cover.bought_on, 0)..at {
    if covers[earlier].bought_on == cover.bought_on and covers[earlier].fare == cover.fare {
      return earlier
    }
  }

  at
}

// The rides on one ticket or pass, given the first ride on each ride's.
fn users_of(firsts: [Size], first: Size) -> List<Size> {
  claim are_users(result, firsts, first)

  var rides = List<Size>()
  for at in 0..firsts.size {
    if firsts[at] == first { rides.push(at) }
  }

  rides
}

spec fn are_users(rides: [Size], firsts: [Size], first: Int) -> Bool {
  rides.strictly_sorted((a, b) => a < b)
    and every at in rides { at < firsts.size }
    and every at in 0..firsts.size { rides.has(at) == (firsts[at] == first) }
}
