// Why the search's plan is valid.
part of search

spec fn is_separate(fares: [Fare], rides: [Travel], covers: [Cover]) -> Bool {
  covers.size == rides.size and every at, cover in covers {
    is_valid_cover(fares, rides, cover, at) and cover.bought_on == at
  }
}

spec fn is_no_dearer(covers: [Cover], separate: [Cover], from: Int) -> Bool {
  covers.size == separate.size and every ride, cover in covers {
    if ride >= from { cover.amount <= separate[ride].amount }
  }
}

// The covers differ from `separate` only by using the fare that the ride at `at` buys.
spec fn is_offer(
  fares: [Fare],
  rides: [Travel],
  separate: [Cover],
  covers: [Cover],
  at: Int,
) -> Bool {
  0 <= at < rides.size
    and covers.size == rides.size
    and separate.size == rides.size
    and covers[at].bought_on == at
    and is_no_dearer(covers, separate, at + 1)
    and every ride, cover in covers {
      is_valid_cover(fares, rides, cover, ride)
        and (cover == separate[ride] or is_same_purchase(cover, covers[at]))
    }
}

spec fn is_tallied(draft: Draft, settled: Int) -> Bool {
  0 <= settled <= draft.covers.size and draft.spent == cost_of(draft.covers[..settled])
}

// The draft is a valid plan, and no ride depends on a purchase that may yet be replaced.
spec fn is_draft(
  fares: [Fare],
  in_hand: [FareInHand],
  rides: [Travel],
  separate: [Cover],
  draft: Draft,
  settled: Int,
) -> Bool {
  is_valid_plan(fares, in_hand, rides, draft.covers)
    and is_tallied(draft, settled)
    and every ride, cover in draft.covers { cover.bought_on < settled or cover.bought_on == ride }
    and is_no_dearer(draft.covers, separate, settled)
}

spec fn merge(covers: [Cover], offer: [Cover], at: Int) -> [Cover] {
  range_list(0, covers.size).map(ride => {
    is_taken = ride < offer.size
      and offer[ride].bought_on == at
      and (ride == at or offer[ride].amount <= covers[ride].amount)
    if is_taken { offer[ride] } else { covers[ride] }
  })
}

proof fn merge_is_draft(
  fares: [Fare],
  in_hand: [FareInHand],
  rides: [Travel],
  separate: [Cover],
  draft: Draft,
  offer: [Cover],
  merged: Draft,
  at: Int,
) {
  require is_separate(fares, rides, separate), is_offer(fares, rides, separate, offer, at)
  require is_draft(fares, in_hand, rides, separate, draft, at),
    merged.covers == merge(draft.covers, offer, at)
  require merged.spent == draft.spent + offer[at].amount
  claim is_draft(fares, in_hand, rides, separate, merged, at + 1)

  prove merged.covers[..at] == draft.covers[..at]
  prove is_tallied(merged, at + 1)
  prove is_valid_plan(fares, in_hand, rides, merged.covers)
}
