// Why the search's plan is valid.
part of search

spec fn is_same_purchase(a: Cover, b: Cover) -> Bool {
  a.fare == b.fare and a.bought_on == b.bought_on
}

spec fn is_separate(fares: [Fare], rides: [Travel], covers: [Cover]) -> Bool {
  covers.size == rides.size and every at, cover in covers {
    is_valid_cover(fares, rides, cover, at) and cover.bought_on == at
  }
}

// The covers differ from `separate` only by using the fare that the ride at `at` buys.
spec fn is_offer(
  fares: [Fare],
  rides: [Travel],
  separate: [Cover],
  covers: [Cover],
  at: Int,
) -> Bool {
  0 <= at < rides.size
    and covers.size == rides.size
    and separate.size == rides.size
    and covers[at].bought_on == at
    and every ride, cover in covers {
      is_valid_cover(fares, rides, cover, ride)
        and (cover == separate[ride] or is_same_purchase(cover, covers[at]))
    }
}

spec fn is_tallied(draft: Draft, settled: Int) -> Bool {
  0 <= settled <= draft.covers.size and draft.spent == cost_of(draft.covers[..settled])
}

// The draft is a valid plan, and no ride depends on a purchase that may yet be replaced.
spec fn is_draft(fares: [Fare], rides: [Travel], draft: Draft, settled: Int) -> Bool {
  is_valid_plan(fares, rides, draft.covers)
    and is_tallied(draft, settled)
    and every ride, cover in draft.covers { cover.bought_on < settled or cover.bought_on == ride }
}

spec fn is_merge(covers: [Cover], offer: [Cover], merged: [Cover], at: Int) -> Bool {
  merged.size == covers.size and offer.size == covers.size and every ride, cover in merged {
    cover
      == if offer[ride].bought_on == at
          and (ride == at or offer[ride].amount <= covers[ride].amount) {
            offer[ride]
          } else {
            covers[ride]
          }
  }
}

proof fn merge_is_draft(
  fares: [Fare],
  rides: [Travel],
  separate: [Cover],
  draft: Draft,
  offer: [Cover],
  merged: Draft,
  at: Int,
) {
  require is_separate(fares, rides, separate), is_offer(fares, rides, separate, offer, at)
  require is_draft(fares, rides, draft, at), is_merge(draft.covers, offer, merged.covers, at)
  require merged.spent == draft.spent + offer[at].amount
  claim is_draft(fares, rides, merged, at + 1)

  prove merged.covers[..at] == draft.covers[..at]
  prove is_tallied(merged, at + 1)
  prove is_valid_plan(fares, rides, merged.covers)
}
