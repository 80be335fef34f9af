// Why no plan is cheaper than the search's.
//
// Take any valid plan as a rival. After each ride, some draft matches the part of the rival that
// has been bought so far. After the last ride, that part is the whole rival.
part of search

spec fn amount_at(covers: [Cover], ride: Int) -> Int {
  if 0 <= ride < covers.size { covers[ride].amount } else { 0 }
}

// The most that `a` can come to cost beyond `b` on one ride. A saving only counts once the ride is
// settled, since a later purchase may give `b` the same.
spec fn excess_at(a: [Cover], b: [Cover], settled: Int, ride: Int) -> Int {
  difference = amount_at(a, ride) - amount_at(b, ride)
  if ride < settled { difference } else { max(difference, 0) }
}

spec fn excess(a: [Cover], b: [Cover], settled: Int, count: Int) -> Int {
  if count <= 0 {
    0
  } else {
    excess(a, b, settled, count - 1) + excess_at(a, b, settled, count - 1)
  }
}

spec fn matches(a: [Cover], b: [Cover], settled: Int) -> Bool {
  a.size == b.size and excess(a, b, settled, a.size) <= 0
}

spec fn has_match(drafts: [Draft], covers: [Cover], settled: Int) -> Bool {
  any draft in drafts { matches(draft.covers, covers, settled) }
}

// The rival's covers that use a fare bought on the rides `from..to`, and separate fares otherwise.
spec fn part_of(rival: [Cover], separate: [Cover], from: Int, to: Int) -> [Cover] {
  range_list(0, separate.size).map(ride => {
    if ride < rival.size and from <= rival[ride].bought_on < to {
      rival[ride]
    } else {
      separate[ride]
    }
  })
}

spec fn rivals_are_matched(
  fares: [Fare],
  in_hand: [FareInHand],
  rides: [Travel],
  separate: [Cover],
  drafts: [Draft],
  settled: Int,
) -> Bool {
  every rival: List<Cover> {
    if is_valid_plan(fares, in_hand, rides, rival) {
      has_match(drafts, part_of(rival, separate, no_ride, settled), settled)
    }
  }
}

// An offer matches any use of the first `tried` fares, when one is bought on the ride at `at`.
spec fn purchases_are_matched(
  fares: [Fare],
  in_hand: [FareInHand],
  rides: [Travel],
  separate: [Cover],
  offers: [Draft],
  at: Int,
  tried: Int,
) -> Bool {
  every rival: List<Cover> {
    if is_valid_plan(fares, in_hand, rides, rival)
        and 0 <= at < rival.size
        and rival[at].bought_on == at
        and rival[at].fare < tried {
      has_match(offers, part_of(rival, separate, at, at + 1), at + 1)
    }
  }
}

// No ride after the purchase, and before `count`, could use it for less.
spec fn is_best_use(
  fares: [Fare],
  rides: [Travel],
  covers: [Cover],
  bought: Cover,
  count: Int,
) -> Bool {
  every ride in bought.bought_on + 1..count {
    every other: Cover {
      if is_valid_cover(fares, rides, other, ride) and is_same_purchase(other, bought) {
        amount_at(covers, ride) <= other.amount
      }
    }
  }
}

// None of the first `tried` fares in hand covers the ride for less.
spec fn beats_fares_in_hand(in_hand: [FareInHand], cover: Cover, ride: Travel, tried: Int) -> Bool {
  every other: Cover {
    if is_on_fare_in_hand(in_hand, other, ride) and other.fare < tried {
      cover.amount <= other.amount
    }
  }
}

// `next` matches these covers riding on a fare that's held, and taking the first `tried` offers.
spec fn is_continued(next: [Draft], covers: [Cover], offers: [Draft], tried: Int, at: Int) -> Bool {
  (if 0 <= at < covers.size and covers[at].bought_on < at { has_match(next, covers, at + 1) })
    and every index, offer in offers {
      if index < tried { has_match(next, merge(covers, offer.covers, at), at + 1) }
    }
}

proof fn excess_when_settled(a: [Cover], b: [Cover], settled: Int, count: Int) {
  require 0 <= count <= settled, count <= a.size, count <= b.size
  claim excess(a, b, settled, count) == cost_of(a[..count]) - cost_of(b[..count])

  if count > 0 { excess_when_settled(a, b, settled, count - 1) }
}

proof fn matches_chain(a: [Cover], b: [Cover], c: [Cover], settled: Int) {
  about matches(a, b, settled), matches(b, c, settled)
  claim if matches(a, b, settled) and matches(b, c, settled) { matches(a, c, settled) }
}

proof fn matches_itself(covers: [Cover], settled: Int) { claim matches(covers, covers, settled) }

proof fn start_matches(
  fares: [Fare],
  in_hand: [FareInHand],
  rides: [Travel],
  separate: [Cover],
  drafts: [Draft],
) {
  require drafts.size == 1, separate.size == rides.size, is_no_dearer(drafts[0].covers, separate, 0)
  require every at, cover in drafts[0].covers {
    beats_fares_in_hand(in_hand, cover, rides[at], in_hand.size)
  }

  claim rivals_are_matched(fares, in_hand, rides, separate, drafts, 0)
}

proof fn purchase_is_matched(
  fares: [Fare],
  in_hand: [FareInHand],
  rides: [Travel],
  separate: [Cover],
  offers: [Draft],
  offer: [Cover],
  at: Int,
) {
  require is_separate(fares, rides, separate), is_offer(fares, rides, separate, offer, at)
  require purchases_are_matched(fares, in_hand, rides, separate, offers, at, offer[at].fare)
  require has_match(offers, offer, at + 1)
  require is_best_use(fares, rides, offer, offer[at], rides.size)
  require every other: Cover {
    if is_valid_cover(fares, rides, other, at) and is_same_purchase(other, offer[at]) {
      offer[at].amount <= other.amount
    }
  }

  claim purchases_are_matched(fares, in_hand, rides, separate, offers, at, offer[at].fare + 1)

  prove every rival: List<Cover> {
    if is_valid_plan(fares, in_hand, rides, rival) and is_same_purchase(rival[at], offer[at]) {
      matches(offer, part_of(rival, separate, at, at + 1), at + 1)
    }
  } by {
    spec target = part_of(rival, separate, at, at + 1)
    prove every ride in 0..rides.size { excess_at(offer, target, at + 1, ride) <= 0 }
    prove every count in 0..rides.size + 1 { excess(offer, target, at + 1, count) <= 0 }
  }
}

// The rival buys a fare on this ride, and so does the draft.
proof fn buying_keeps_up(
  fares: [Fare],
  in_hand: [FareInHand],
  rides: [Travel],
  separate: [Cover],
  covers: [Cover],
  offer: [Cover],
  rival: [Cover],
  at: Int,
) {
  require is_valid_plan(fares, in_hand, rides, rival),
    is_separate(fares, rides, separate),
    is_offer(fares, rides, separate, offer, at)
  require rival[at].bought_on == at
  require matches(covers, part_of(rival, separate, no_ride, at), at)
  require matches(offer, part_of(rival, separate, at, at + 1), at + 1)
  require is_no_dearer(covers, separate, at)
  claim matches(merge(covers, offer, at), part_of(rival, separate, no_ride, at + 1), at + 1)

  spec merged = merge(covers, offer, at)
  spec before = part_of(rival, separate, no_ride, at)
  spec added = part_of(rival, separate, at, at + 1)
  spec after = part_of(rival, separate, no_ride, at + 1)
  prove every ride in 0..rides.size {
    excess_at(merged, after, at + 1, ride)
      <= excess_at(covers, before, at, ride) + excess_at(offer, added, at + 1, ride)
  }

  prove every count in 0..rides.size + 1 {
    excess(merged, after, at + 1, count)
      <= excess(covers, before, at, count) + excess(offer, added, at + 1, count)
  }
}

// The rival buys nothing on this ride.
proof fn holding_keeps_up(
  fares: [Fare],
  in_hand: [FareInHand],
  rides: [Travel],
  separate: [Cover],
  covers: [Cover],
  rival: [Cover],
  at: Int,
) {
  require is_valid_plan(fares, in_hand, rides, rival),
    0 <= at < rides.size,
    rival[at].bought_on != at
  require matches(covers, part_of(rival, separate, no_ride, at), at)
  claim matches(covers, part_of(rival, separate, no_ride, at + 1), at + 1)
}

// A draft that pays separately for this ride does as well by taking an offer.
proof fn offer_replaces_separate_fare(
  fares: [Fare],
  in_hand: [FareInHand],
  rides: [Travel],
  separate: [Cover],
  draft: Draft,
  offer: [Cover],
  at: Int,
) {
  require is_separate(fares, rides, separate), is_offer(fares, rides, separate, offer, at)
  require is_draft(fares, in_hand, rides, separate, draft, at), draft.covers[at].bought_on == at
  require matches(offer, part_of(draft.covers, separate, at, at + 1), at + 1)
  claim matches(merge(draft.covers, offer, at), draft.covers, at + 1)

  spec merged = merge(draft.covers, offer, at)
  spec added = part_of(draft.covers, separate, at, at + 1)
  prove every ride in 0..rides.size {
    excess_at(merged, draft.covers, at + 1, ride) <= excess_at(offer, added, at + 1, ride)
  }
}

proof fn rivals_stay_matched(
  fares: [Fare],
  in_hand: [FareInHand],
  rides: [Travel],
  separate: [Cover],
  drafts: [Draft],
  offers: [Draft],
  next: [Draft],
  at: Int,
) {
  require 0 <= at < rides.size, is_separate(fares, rides, separate)
  require every draft in drafts {
    is_draft(fares, in_hand, rides, separate, draft, at)
      and is_continued(next, draft.covers, offers, offers.size, at)
  }

  require every offer in offers { is_offer(fares, rides, separate, offer.covers, at) }
  require rivals_are_matched(fares, in_hand, rides, separate, drafts, at)
  require purchases_are_matched(fares, in_hand, rides, separate, offers, at, fares.size)
  claim rivals_are_matched(fares, in_hand, rides, separate, next, at + 1)

  prove every draft in drafts { has_match(next, draft.covers, at + 1) } by {
    spec added = part_of(draft.covers, separate, at, at + 1)
    if draft.covers[at].bought_on == at
        and offers.first_where(offer => matches(offer.covers, added, at + 1)) is some(found) {
      offer_replaces_separate_fare(fares, in_hand, rides, separate, draft, found.covers, at)
    }
  }

  prove every rival: List<Cover> {
    if is_valid_plan(fares, in_hand, rides, rival) {
      has_match(next, part_of(rival, separate, no_ride, at + 1), at + 1)
    }
  } by {
    spec before = part_of(rival, separate, no_ride, at)
    spec added = part_of(rival, separate, at, at + 1)
    if drafts.first_where(draft => matches(draft.covers, before, at)) is some(leader) {
      if rival[at].bought_on != at {
        holding_keeps_up(fares, in_hand, rides, separate, leader.covers, rival, at)
      } else if offers.first_where(offer => matches(offer.covers, added, at + 1)) is some(found) {
        buying_keeps_up(fares, in_hand, rides, separate, leader.covers, found.covers, rival, at)
      }
    }
  }
}

proof fn least_is_cheapest(
  fares: [Fare],
  in_hand: [FareInHand],
  rides: [Travel],
  separate: [Cover],
  drafts: [Draft],
  least: Int,
) {
  require separate.size == rides.size,
    rivals_are_matched(fares, in_hand, rides, separate, drafts, rides.size)
  require every draft in drafts {
    is_draft(fares, in_hand, rides, separate, draft, rides.size) and least <= draft.spent
  }

  claim is_cheapest(fares, in_hand, rides, least)

  prove every rival: List<Cover> {
    if is_valid_plan(fares, in_hand, rides, rival) { least <= cost_of(rival) }
  } by {
    prove part_of(rival, separate, no_ride, rides.size) == rival
    if drafts.first_where(draft => matches(draft.covers, rival, rides.size)) is some(leader) {
      excess_when_settled(leader.covers, rival, rides.size, rides.size)
    }
  }
}
