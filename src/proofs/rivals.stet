// Why the cheapest plan costs no more than some other way to pay. Most of these lemmas build that
// way as a plan, which is then a rival that the cheapest has to beat.
part of plan

// The next two bounds are Stet's own, and don't limit what's proved. A lemma has to ask for them
// because a proof's lists can be of any length. The claims that use it meet them for any input.

// No list in a running program is longer, so nor is a plan that the cheapest has to beat.
pub const longest_list = 1 << 48

// The largest `Size`, which is how a cover names a fare in hand. It leaves room for a week pass
// beside the longest list of running tickets.
const largest_size = 1 << 56

// Buying one pass on the first ride is among the plans that the cheapest has to beat.
pub proof fn pass_is_a_rival(
  fares: [Fare],
  in_hand: [FareInHand],
  rides: [Travel],
  total: Int,
  index: Size,
) {
  require is_cheapest(fares, in_hand, rides, total), index < fares.size, rides.size <= longest_list
  require fares[index].kind is :day_pass,
    every ride in rides { is_in_scope(fares[index].scope, ride) }
  claim total <= fares[index].base_price + fares[index].peak_surcharge

  spec price = fares[index].base_price + fares[index].peak_surcharge
  spec rival = range_list(0, rides.size).map(at => Cover {
    fare: index,
    bought_on: 0,
    upgrade: none,
    amount: if at == 0 { price } else { 0 },
  })

  prove cost_of(rival) <= price
}

// The plans that don't use a free pass are just the plans without it.
pub proof fn pass_may_go_unused(
  fares: [Fare],
  in_hand: [FareInHand],
  pass: Fare,
  rides: [Travel],
  plan: [Cover],
) {
  claim is_valid_plan(fares, in_hand, rides, plan)
    == (is_valid_plan(fares, with_free_pass(in_hand, pass), rides, plan)
      and every cover in plan { cover.bought_on != no_ride or cover.fare != in_hand.size })
}

// Taking every ride on a free pass is among the plans that the cheapest has to beat.
pub proof fn free_pass_is_a_rival(
  fares: [Fare],
  in_hand: [FareInHand],
  pass: Fare,
  rides: [Travel],
  total: Int,
) {
  require is_least_cost(fares, with_free_pass(in_hand, pass), rides, total),
    in_hand.size <= longest_list,
    rides.size <= longest_list
  require pass.kind is :week_pass, every ride in rides { can_be_used(pass, ride) }
  claim total <= rides.sum(ride => upgrade_needed(pass, ride))

  spec rival = rides.map(ride => cover_on(pass, in_hand.size, ride))
  prove is_valid_plan(fares, with_free_pass(in_hand, pass), rides, rival)
}

spec fn cover_on(pass: Fare, position: Size, ride: Travel) -> Cover {
  claim result.amount == upgrade_needed(pass, ride)
  claim if can_be_used(pass, ride) {
    fits(pass, result.upgrade, ride) and result.amount == upgrade_price(pass, result.upgrade)
  }

  amount = upgrade_needed(pass, ride)
  upgrade = if is_in_scope(pass.scope, ride) {
    none
  } else {
    pass.upgrades.find_where(each => is_in_scope(each.scope, ride) and each.price == amount)
  }

  Cover { fare: position, bought_on: no_ride, upgrade, amount }
}

// A plan that uses only some of the fares in hand is among those that the cheapest has to beat.
pub proof fn fewer_tickets_are_a_rival(
  fares: [Fare],
  fewer: [FareInHand],
  more: [FareInHand],
  rides: [Travel],
  cost: Int,
  total: Int,
) {
  require more.size <= largest_size, every held in fewer { more.has(held) }
  require can_cost(fares, fewer, rides, cost), is_cheapest(fares, more, rides, total)
  claim total <= cost

  prove every plan: List<Cover> {
    if is_valid_plan(fares, fewer, rides, plan) { total <= cost_of(plan) }
  } by {
    spec rival = plan.map(cover => renumbered(cover, fewer, more))
    prove every at, cover in plan {
      rival[at].amount == cover.amount
        and rival[at].bought_on == cover.bought_on
        and if cover.bought_on == no_ride {
          is_on_fare_in_hand(more, rival[at], rides[at])
        } else {
          rival[at] == cover
        }
    }

    prove is_valid_plan(fares, more, rides, rival)
    prove cost_of(rival) == cost_of(plan)
  }
}

spec fn renumbered(cover: Cover, from: [FareInHand], to: [FareInHand]) -> Cover {
  if cover.bought_on == no_ride
      and from.get(cover.fare) is some(held)
      and to.size <= largest_size
      and to.find(held) is some(index) {
    Cover { ..cover, fare: index }
  } else {
    cover
  }
}

// The rides are in order of time, and none is before the first ride on a ticket in hand.
pub spec fn come_after(in_hand: [FareInHand], rides: [Travel]) -> Bool {
  every at, ride in rides {
    every earlier in 0..at { rides[earlier].start <= ride.start } and every held in in_hand {
      if held.fare.kind is :ticket(_) { held.first_used <= ride.start }
    }
  }
}

// Fractions of a second in the rides' starts make no plan valid or invalid.
pub proof fn same_plans(fares: [Fare], in_hand: [FareInHand], a: [Travel], b: [Travel]) {
  require differ_by_fractions(a, b), come_after(in_hand, a), come_after(in_hand, b)
  claim every plan: List<Cover> {
    is_valid_plan(fares, in_hand, a, plan) == is_valid_plan(fares, in_hand, b, plan)
  }
}
