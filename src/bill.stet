// Sets a plan out as the fares that were bought, and a charge for each ride.
import ./calendar { Calendar }
import ./explain
import ./fare { Fare, Upgrade }
import ./plan { Cover, cost_of, is_in_scope, is_valid_plan, upgrade_price }
import ./taps { Ride }
import ./tariff { Tariff }

// What a card owes for one service day, in cents. The charges are in order of time.
pub data Bill { total: Int, purchases: List<Purchase>, charges: List<Charge> }

// A ticket or a pass, with the positions of the charges that it covers. The rides on one ticket
// are a journey.
pub data Purchase { fare: Fare, first_used: Moment, rides: List<Size> }

// A ride pays for its upgrade, and for its fare if it's the first to use that. `purchase` is a
// position in the bill's purchases.
pub data Charge { ride: Ride, purchase: Size, upgrade: Upgrade?, amount: Int, explanation: Text }

// The charge names one of the purchases, which is valid for its ride's zones and time, perhaps with
// an upgrade that its fare offers.
pub spec fn is_covered(purchases: [Purchase], charge: Charge) -> Bool {
  bought = purchases.get(charge.purchase) else return false
  travel = charge.ride.travel
  is_in_time = if bought.fare.kind is :ticket(window) {
    bought.first_used <= travel.start and travel.start - bought.first_used <= window
  }

  is_in_time and match charge.upgrade {
    some(upgrade) => bought.fare.upgrades.has(upgrade) and is_in_scope(upgrade.scope, travel)
    none => is_in_scope(bought.fare.scope, travel)
  }
}

// What all the fares and upgrades cost, counting each once.
pub spec fn list_price(purchases: [Purchase], charges: [Charge]) -> Int {
  purchases.sum(bought => bought.fare.base_price + bought.fare.peak_surcharge)
    + charges.sum(charge => charge.upgrade?.price else 0)
}

// No charge before the one at `at` names its purchase.
pub spec fn is_first_use(charges: [Charge], at: Int) -> Bool {
  0 <= at < charges.size
    and every earlier in 0..at { charges[earlier].purchase != charges[at].purchase }
}

// Each ride pays for its own upgrade, and for the whole of its fare if it's the first to use that.
pub spec fn is_shared_out(purchases: [Purchase], charges: [Charge]) -> Bool {
  every at, charge in charges {
    purchases.get(charge.purchase) is some(bought)
      and charge.amount - (charge.upgrade?.price else 0)
        == if is_first_use(charges, at) {
          bought.fare.base_price + bought.fare.peak_surcharge
        } else {
          0
        }
  }
}

// The purchase at `index` lists just the charges that name it, in order. There's at least one, and
// the purchase dates from the first.
pub spec fn lists_its_rides(bought: Purchase, index: Int, charges: [Charge]) -> Bool {
  first = bought.rides.first() else return false
  bought.rides.strictly_sorted((a, b) => a < b)
    and every at in bought.rides { at < charges.size }
    and every at, charge in charges { bought.rides.has(at) == (charge.purchase == index) }
    and bought.first_used == charges[first].ride.travel.start
}

// Each explanation is worded from its own charge, and from the purchase that the charge names.
pub spec fn is_explained(local: Calendar, purchases: [Purchase], charges: [Charge]) -> Bool {
  every at, charge in charges {
    purchases.get(charge.purchase) is some(bought)
      and explain.explains(
        charge.explanation,
        local,
        charge.ride,
        bought,
        is_first_use(charges, at),
        charge.upgrade,
      )
  }
}

pub fn itemize(tariff: Tariff, rides: [Ride], covers: [Cover]) -> Bill {
  proved require is_valid_plan(tariff.fares, [], rides.map(ride => ride.travel), covers)
  proved require every ride in rides { ride.entry is not none or ride.exit is not none }
  claim result.charges.map(charge => charge.ride) == rides
  claim every charge in result.charges {
    is_covered(result.purchases, charge) and charge.amount >= 0
  }

  claim every bought in result.purchases { tariff.fares.has(bought.fare) }
  claim result.total == cost_of(covers)
  claim result.total == result.charges.sum(charge => charge.amount)
  claim result.total == list_price(result.purchases, result.charges)
  claim is_shared_out(result.purchases, result.charges)
  claim every index, bought in result.purchases { lists_its_rides(bought, index, result.charges) }
  claim is_explained(tariff.calendar, result.purchases, result.charges)

  var purchases = List<Purchase>(), charges = List<Charge>()
  spec var buyers: [Int] = []  // The ride that bought each purchase.
  for at, cover in covers {
    invariant charges.size == at
    invariant every done, charge in charges {
      charge.ride == rides[done]
        and charge.amount >= 0
        and is_covered(purchases, charge)
        and purchases[charge.purchase].fare == tariff.fares[covers[done].fare]
        and purchases[charge.purchase].first_used == rides[covers[done].bought_on].travel.start
    }

    invariant every done, charge in charges {
      explain.explains(
        charge.explanation,
        tariff.calendar,
        charge.ride,
        purchases[charge.purchase],
        covers[done].bought_on == done,
        charge.upgrade,
      )
    }

    invariant buyers.size == purchases.size
    invariant every index, buyer in buyers {
      0 <= buyer < at
        and covers[buyer].bought_on == buyer
        and charges[buyer].purchase == index
        and are_users(purchases[index].rides, covers, buyer)
    }

    invariant every done, charge in charges { buyers[charge.purchase] == covers[done].bought_on }
    invariant every done, charge in charges {
      charge.amount == covers[done].amount
        and (charge.upgrade?.price else 0)
          == upgrade_price(tariff.fares[covers[done].fare], covers[done].upgrade)
    }

    invariant every bought in purchases { tariff.fares.has(bought.fare) }
    invariant charges.sum(charge => charge.amount) == cost_of(covers[..at])
    invariant list_price(purchases, charges) == cost_of(covers[..at])

    ride = rides[at]
    held = tariff.fares[cover.fare]
    is_first = cover.bought_on == at
    purchase = if is_first { purchases.size } else { charges[cover.bought_on].purchase }
    if is_first {
      spec buyers = buyers + [at]
      purchases.push(Purchase {
        fare: held,
        first_used: ride.travel.start,
        rides: users_of(covers, at),
      })
    }

    upgrade: Upgrade? = cover.upgrade.map(index => held.upgrades[index])
    explanation = explain.explanation(tariff.calendar, ride, purchases[purchase], is_first, upgrade)
    charges.push(Charge { ride, purchase, upgrade, amount: cover.amount, explanation })
  }

  prove every at, cover in covers { is_first_use(charges, at) == (cover.bought_on == at) }
  Bill { total: covers.sum(cover => cover.amount), purchases, charges }
}

// The rides that use the fare which one ride bought.
fn users_of(covers: [Cover], buyer: Size) -> List<Size> {
  claim are_users(result, covers, buyer)

  var rides = List<Size>()
  for at, cover in covers {
    invariant are_users(rides, covers[..at], buyer)

    if cover.bought_on == buyer { rides.push(at) }
  }

  rides
}

spec fn are_users(rides: [Size], covers: [Cover], buyer: Int) -> Bool {
  rides.strictly_sorted((a, b) => a < b)
    and every at in rides { at < covers.size }
    and every at, cover in covers { rides.has(at) == (cover.bought_on == buyer) }
}
