// Why a bill says just what its payment does.
part of bill

// Each group has the rides with one origin, in order. The groups go by their first rides.
spec fn is_grouping(shares: [Share], groups: [Group], group_of: [Size]) -> Bool {
  group_of.size == shares.size
    and every at, index in group_of {
      index < groups.size and groups[index].origin == shares[at].origin
    }
    and every index, group in groups { has_its_rides(group.rides, index, group_of) }
    and every later, group in groups {
      every earlier in 0..later {
        groups[earlier].origin != group.origin and groups[earlier].rides[0] < group.rides[0]
      }
    }
}

spec fn has_its_rides(rides: [Size], index: Int, group_of: [Size]) -> Bool {
  rides.size > 0
    and rides.strictly_sorted((a, b) => a < b)
    and every at in rides { at < group_of.size }
    and every at in 0..group_of.size { rides.has(at) == (group_of[at] == index) }
}

spec fn is_purchase_for(
  bought: Purchase,
  fares: [Fare],
  running: [RunningTicket],
  opening: WeekSoFar?,
  rides: [Ride],
  group: Group,
) -> Bool {
  at = group.rides.first() else return false
  first = rides.get(at) else return false
  fare_from(group.origin, fares, running, opening) == bought.fare
    and bought.first_used == first_use(group.origin, running, first.travel.start)
    and bought.is_paid_earlier != is_new(group.origin)
    and bought.credit == credit_for(group.origin, opening)
    and bought.rides == group.rides
}

spec fn is_charge_for(
  charge: Charge,
  local: Calendar,
  purchases: [Purchase],
  purchase: Size,
  ride: Ride,
  share: Share,
  at: Int,
) -> Bool {
  bought = purchases.get(purchase) else return false
  first = bought.rides.first() else return false
  charge.ride == ride
    and charge.purchase == purchase
    and charge.amount == share.amount
    and charge.entry_fee == fee_due(bought.fare, ride.travel)
    and match share.upgrade {
      some(index) =>
        index < bought.fare.upgrades.size and charge.upgrade == bought.fare.upgrades[index]
      none => charge.upgrade is none
    }
    and explain.explains(
      charge.explanation,
      local,
      ride,
      bought,
      first == at and not bought.is_paid_earlier,
      charge.upgrade,
      charge.entry_fee,
    )
}

// Each ride's share is valid for the fare that its group is on.
spec fn are_valid_groups(
  fares: [Fare],
  running: [RunningTicket],
  opening: WeekSoFar?,
  rides: [Ride],
  payment: Payment,
  groups: [Group],
) -> Bool {
  every group in groups {
    group.rides.first() is some(first)
      and first < rides.size
      and fare_from(group.origin, fares, running, opening) is not none
      and agrees_with_week(group.origin, rides[first].travel.start, opening, payment.week)
  }
}

proof fn groups_are_valid(
  fares: [Fare],
  running: [RunningTicket],
  opening: WeekSoFar?,
  rides: [Ride],
  payment: Payment,
  groups: [Group],
  group_of: [Size],
) {
  spec travels = rides.map(ride => ride.travel)

  require is_valid_payment(fares, running, opening, travels, payment)
  require is_grouping(payment.shares, groups, group_of)

  claim are_valid_groups(fares, running, opening, rides, payment, groups)
  claim every at, share in payment.shares {
    is_valid_share(fares, running, opening, travels, share, at, groups[group_of[at]].rides[0])
  }

  prove every group in groups { is_first_on(payment.shares, group.origin, group.rides[0]) }
}

// The first `count` charges pay for the `opened` purchases that they use, and for their own extras.
proof fn each_fare_is_charged_once(
  purchases: [Purchase],
  charges: [Charge],
  count: Int,
  opened: Int,
) {
  require 0 <= count <= charges.size, 0 <= opened <= purchases.size
  require is_shared_out(purchases, charges), are_in_order_of_use(purchases, charges)
  require every index, bought in purchases { (bought.rides[0] < count) == (index < opened) }
  claim list_price(purchases[..opened], charges[..count])
    == charges[..count].sum(charge => charge.amount)

  if count > 0 {
    spec opened_before = if is_first_use(charges, count - 1) { opened - 1 } else { opened }
    each_fare_is_charged_once(purchases, charges, count - 1, opened_before)
  }
}

spec fn are_in_order_of_use(purchases: [Purchase], charges: [Charge]) -> Bool {
  every index, bought in purchases {
    bought.rides.first() is some(first)
      and is_first_use(charges, first)
      and charges[first].purchase == index
  }
    and every later, bought in purchases {
      every earlier in 0..later { purchases[earlier].rides[0] < bought.rides[0] }
    }
}
