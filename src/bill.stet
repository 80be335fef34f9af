// Sets a plan out as the fares that were bought, and a charge for each ride.
import ./explain
import ./fare { Fare, Upgrade }
import ./plan { Cover }
import ./taps { Ride }
import ./tariff { Tariff }

// What a card owes for one service day, in cents. The charges are in order of time.
pub data Bill { total: Int, purchases: List<Purchase>, charges: List<Charge> }

// A ticket or a pass, with the positions of the charges that it covers. The rides on one ticket
// are a journey.
pub data Purchase { fare: Fare, first_used: Moment, rides: List<Size> }

// A ride pays for its upgrade, and for its fare if it's the first to use that. `purchase` is a
// position in the bill's purchases.
pub data Charge { ride: Ride, purchase: Size, upgrade: Upgrade?, amount: Int, explanation: Text }

pub fn itemize(tariff: Tariff, rides: [Ride], covers: [Cover]) -> Bill {
  var purchases = List<Purchase>(), charges = List<Charge>()
  for at, cover in covers {
    ride = rides[at]
    held = tariff.fares[cover.fare]
    is_first = cover.bought_on == at
    purchase = if is_first { purchases.size } else { charges[cover.bought_on].purchase }
    if is_first {
      purchases.push(Purchase {
        fare: held,
        first_used: ride.travel.start,
        rides: users_of(covers, at),
      })
    }

    upgrade: Upgrade? = cover.upgrade.map(index => held.upgrades[index])
    explanation = explain.explanation(tariff.calendar, ride, purchases[purchase], is_first, upgrade)
    charges.push(Charge { ride, purchase, upgrade, amount: cover.amount, explanation })
  }

  Bill { total: covers.sum(cover => cover.amount), purchases, charges }
}

// The rides that use the fare which one ride bought.
fn users_of(covers: [Cover], buyer: Size) -> List<Size> {
  var rides = List<Size>()
  for at, cover in covers {
    if cover.bought_on == buyer { rides.push(at) }
  }

  rides
}
