// Sets a payment out as the fares that were used, and a charge for each ride.
import ./calendar { Calendar, Period }
import ./explain
import ./fare { Fare, Price, RunningTicket, Upgrade }
import ./payment {
  Origin, Payment, Share, agrees_with_week, credit_for, fare_from, first_use, is_first_on, is_new,
  is_valid_payment, is_valid_share, total_of,
}
import ./plan { fee_due, fits, is_in_scope, last_second }
import ./running { are_handed_on, still_running }
import ./taps { Ride }
import ./tariff { Tariff }
import ./week { WeekPass, WeekSoFar }
import ./week_rules { is_held_pass }

part proofs/itemized

// What a card owes for one service day, in cents. The charges are in order of time. `running` has
// the tickets whose windows reach into the next service day, to be handed in when that's priced.
// So is `week`, which is none until the week has had a ride with a week pass on sale.
pub data Bill {
  total: Int,
  purchases: List<Purchase>,
  charges: List<Charge>,
  running: List<RunningTicket>,
  week: WeekSoFar? = none,
}

// A ticket or a pass, with the positions of the charges that it covers. The rides on one ticket
// are a journey. One that was paid earlier is a running ticket or a week pass, and costs nothing
// on this bill. `credit` is what came off the price of a week pass that was bought on this one.
pub data Purchase {
  fare: Fare,
  first_used: Moment,
  is_paid_earlier: Bool,
  credit: Price = 0,
  rides: List<Size>,
}

// A ride pays for its upgrade and its entry fee, and for its fare if it's the first to use that.
// `purchase` is a position in the bill's purchases. `entry_fee` is the part of `amount` that goes
// to the stop where the ride tapped in.
pub data Charge {
  ride: Ride,
  purchase: Size,
  upgrade: Upgrade?,
  amount: Int,
  explanation: Text,
  entry_fee: Price = 0,
}

// The charge names one of the purchases, which is valid for its ride's zones and time, perhaps with
// an upgrade that its fare offers.
pub spec fn is_covered(purchases: [Purchase], charge: Charge) -> Bool {
  bought = purchases.get(charge.purchase) else return false
  travel = charge.ride.travel
  is_in_time = if bought.fare.kind is :ticket(window) {
    bought.first_used <= travel.start
      and travel.start.seconds() <= last_second(bought.first_used, window)
  }

  is_in_time and match charge.upgrade {
    some(upgrade) => bought.fare.upgrades.has(upgrade) and is_in_scope(upgrade.scope, travel)
    none => is_in_scope(bought.fare.scope, travel)
  }
}

pub spec fn price_due(bought: Purchase) -> Int {
  if bought.is_paid_earlier {
    0
  } else {
    bought.fare.base_price + bought.fare.peak_surcharge - bought.credit
  }
}

// The purchase is one of the tariff's fares, or one of the running tickets just as it was handed
// in.
pub spec fn is_available(fares: [Fare], running: [RunningTicket], bought: Purchase) -> Bool {
  bought.credit == 0
    and if bought.is_paid_earlier {
      running.has(RunningTicket { first_used: bought.first_used, fare: bought.fare })
    } else {
      fares.has(bought.fare)
    }
}

spec fn paid_on_top(charge: Charge) -> Int { (charge.upgrade?.price else 0) + charge.entry_fee }

// What all the day's fares, upgrades and entry fees cost, counting each once.
pub spec fn list_price(purchases: [Purchase], charges: [Charge]) -> Int {
  purchases.sum(bought => price_due(bought)) + charges.sum(charge => paid_on_top(charge))
}

// No charge before the one at `at` names its purchase.
pub spec fn is_first_use(charges: [Charge], at: Int) -> Bool {
  0 <= at < charges.size
    and every earlier in 0..at { charges[earlier].purchase != charges[at].purchase }
}

// Each ride pays for its own upgrade and entry fee, and for the whole of its fare if it's the first
// to use that.
pub spec fn is_shared_out(purchases: [Purchase], charges: [Charge]) -> Bool {
  every at, charge in charges {
    purchases.get(charge.purchase) is some(bought)
      and charge.amount - paid_on_top(charge)
        == if is_first_use(charges, at) { price_due(bought) } else { 0 }
  }
}

// The purchase at `index` lists just the charges that name it, in order. There's at least one, and
// the purchase dates from the first, unless it was paid earlier.
pub spec fn lists_its_rides(bought: Purchase, index: Int, charges: [Charge]) -> Bool {
  first = bought.rides.first() else return false
  bought.rides.strictly_sorted((a, b) => a < b)
    and every at in bought.rides { at < charges.size }
    and every at, charge in charges { bought.rides.has(at) == (charge.purchase == index) }
    and (bought.is_paid_earlier or bought.first_used == charges[first].ride.travel.start)
}

// Each explanation is worded from its own charge, and from the purchase that the charge names.
pub spec fn is_explained(local: Calendar, purchases: [Purchase], charges: [Charge]) -> Bool {
  every at, charge in charges {
    purchases.get(charge.purchase) is some(bought)
      and explain.explains(
        charge.explanation,
        local,
        charge.ride,
        bought,
        is_first_use(charges, at) and not bought.is_paid_earlier,
        charge.upgrade,
        charge.entry_fee,
      )
  }
}

// Groups the rides by their fares, and words each one's share. `opening` is the week so far that
// the day was priced in.
pub fn itemize(
  tariff: Tariff,
  day: Period,
  running: [RunningTicket],
  opening: WeekSoFar?,
  take rides: List<Ride>,
  take payment: Payment,
) -> Bill {
  proved require is_valid_payment(
    tariff.fares,
    running,
    opening,
    rides.map(ride => ride.travel),
    payment,
  )
  proved require every ride in rides { ride.entry is not none or ride.exit is not none }
  claim result.charges.map(charge => charge.ride) == old rides
  claim every charge in result.charges {
    is_covered(result.purchases, charge) and charge.amount >= 0
  }

  claim every charge in result.charges {
    charge.entry_fee == fee_due(result.purchases[charge.purchase].fare, charge.ride.travel)
      and charge.entry_fee <= charge.amount
  }

  claim every bought in result.purchases {
    is_available(tariff.fares, running, bought)
      or (opening is some(before)
        and payment.week is some(after)
        and is_held_pass(bought, before, after))
  }

  claim result.total == total_of(payment.shares) and result.week == payment.week
  claim result.total == result.charges.sum(charge => charge.amount)
  claim result.total == list_price(result.purchases, result.charges)
  claim is_shared_out(result.purchases, result.charges)
  claim every index, bought in result.purchases { lists_its_rides(bought, index, result.charges) }
  claim is_explained(tariff.calendar, result.purchases, result.charges)
  claim are_handed_on(result.running, running, result.purchases, day.until)

  (groups, group_of) = group_by_origin(payment.shares)
  proof groups_are_valid(tariff.fares, running, opening, rides, payment, groups, group_of)
  purchases = groups.map(group => purchase_for(tariff.fares, running, opening, rides, group))
  charges = charges_for(tariff.calendar, purchases, group_of, rides, payment.shares)
  prove every at, index in group_of {
    is_first_use(charges, at) == (purchases[index].rides[0] == at)
  }

  proof each_fare_is_charged_once(purchases, charges, charges.size, purchases.size)
  next = still_running(running, purchases, day.until)
  Bill {
    total: charges.sum(charge => charge.amount),
    purchases,
    charges,
    running: next,
    week: payment.week,
  }
}

// The positions of the rides that are on one ticket or pass.
type Group { origin: Origin, rides: List<Size> }

// Returns the groups in the order of their first rides, and the position of each ride's group.
fn group_by_origin(shares: [Share]) -> (List<Group>, List<Size>) {
  claim is_grouping(shares, result.0, result.1)

  var groups = List<Group>(), group_of = List<Size>(), positions = Map<Origin, Size>()
  for at, share in shares {
    invariant is_grouping(shares[..at], groups, group_of)
    invariant every index, group in groups { positions.get(group.origin) == index }
    invariant every origin, index in positions { groups.get(index)?.origin == origin }

    index = positions.get_or_insert(share.origin, groups.size)
    if index == groups.size { groups.push(Group { origin: share.origin, rides: [] }) }
    groups[index].rides.push(at)
    group_of.push(index)
  }

  (groups, group_of)
}

fn purchase_for(
  fares: [Fare],
  running: [RunningTicket],
  opening: WeekSoFar?,
  rides: [Ride],
  group: Group,
) -> Purchase {
  proved require group.rides.size > 0 and group.rides[0] < rides.size
  proved require fare_from(group.origin, fares, running, opening) is not none
  claim is_purchase_for(result, fares, running, opening, rides, group)

  start = rides[group.rides[0]].travel.start
  (fare, first_used, is_paid_earlier, credit) = match group.origin {
    :new_fare(index, _) => (fares[index], start, false, 0)
    :running_ticket(index) => (running[index].fare, running[index].first_used, true, 0)
    :new_week_pass(index) => {
      pass = pass_at(opening, index)
      (pass.fare, start, false, pass.credit)
    }
    :held_week_pass(held) => (pass_at(opening, held.pass).fare, held.first_used, true, 0)
  }

  Purchase { fare, first_used, is_paid_earlier, credit, rides: group.rides }
}

fn pass_at(opening: WeekSoFar?, index: Size) -> read WeekPass {
  week = opening else panic("only a day in a week so far has a week pass")
  week.passes[index]
}

// Words each ride's share. `purchase_of` has the position of each ride's purchase.
fn charges_for(
  local: Calendar,
  purchases: [Purchase],
  purchase_of: [Size],
  take rides: List<Ride>,
  shares: [Share],
) -> List<Charge> {
  proved require purchase_of.size == rides.size and shares.size == rides.size
  proved require every at, ride in rides {
    (ride.entry is not none or ride.exit is not none)
      and purchases.get(purchase_of[at]) is some(bought)
      and bought.rides.size > 0
      and fits(bought.fare, shares[at].upgrade, ride.travel)
  }

  claim result.size == shares.size
  claim every at, charge in result {
    is_charge_for(charge, local, purchases, purchase_of[at], (old rides)[at], shares[at], at)
  }

  var charges = List<Charge>()
  charges.reserve(rides.size)
  for at, ride in take rides {
    invariant charges.size == at

    share = shares[at]
    purchase = purchase_of[at]
    bought = purchases[purchase]
    pays_for_fare = bought.rides[0] == at and not bought.is_paid_earlier
    upgrade: Upgrade? = share.upgrade.map(index => bought.fare.upgrades[index])
    entry_fee = bought.fare.fee_for(ride.travel)
    explanation = explain.explanation(local, ride, bought, pays_for_fare, upgrade, entry_fee)
    charges.push(Charge { ride, purchase, upgrade, amount: share.amount, explanation, entry_fee })
  }

  charges
}
