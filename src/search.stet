// Finds the cheapest plan for a day's rides.
//
// A rider may hold several fares at once, and go back to an earlier ticket while it lasts, so it
// isn't enough to split the day into runs of rides. The search goes through the rides in order,
// and keeps every draft that could still turn out cheapest. At each ride, a draft either uses a
// fare that it holds or buys one more. The fares in hand are held from the start.
import ./fare { Cents, Fare, Travel }
import ./plan {
  Cover, FareInHand, cost_of, can_be_used, no_ride, fits, has_fare_for, is_cheapest,
  is_on_fare_in_hand, is_same_purchase, is_valid_cover, is_valid_plan, extras,
}

part proofs/valid, proofs/cheapest

// A plan whose covers are final for the rides that the search has passed, and cost `spent` for
// those. Each later ride has the cheapest cover known so far: a fare that's already held, or one
// bought for it alone.
type Draft { covers: List<Cover>, spent: Cents }

// What it takes for a fare that's held to cover a ride. The price includes any entry fee.
type Fit { upgrade: Size?, price: Int }

// The rides have to be in order of time. `turn` is when the next day starts, and only settles ties.
pub fn cheapest_plan(
  fares: [Fare],
  in_hand: [FareInHand],
  rides: [Travel],
  turn: Moment,
) -> List<Cover> {
  proved require every ride in rides { has_fare_for(fares, ride) }
  claim is_valid_plan(fares, in_hand, rides, result)
  claim is_cheapest(fares, in_hand, rides, cost_of(result))

  separate = separate_fares(fares, rides)
  covers = List.filled_by(rides.size, at => cheapest_at_start(in_hand, separate[at], rides[at]))
  var drafts: List<Draft> = [Draft { covers, spent: 0 }]
  proof start_matches(fares, in_hand, rides, separate, drafts)
  for at in 0..rides.size {
    // Every draft is a valid plan.
    invariant every draft in drafts { is_draft(fares, in_hand, rides, separate, draft, at) }

    // Whatever a rider might have bought by now, some draft has done as well.
    invariant rivals_are_matched(fares, in_hand, rides, separate, drafts, at)

    drafts = advance(fares, in_hand, rides, separate, drafts, at, turn)
  }

  best = drafts.min_by(draft => draft.spent) else panic("a draft is only dropped for a better one")
  proof least_is_cheapest(fares, in_hand, rides, separate, drafts, best.spent)
  best.covers
}

// Returns none if the fare isn't valid for the ride, even with an upgrade.
fn cheapest_fit(fare: Fare, ride: Travel) -> Fit? {
  claim if result is some(fit) {
    fits(fare, fit.upgrade, ride) and fit.price == extras(fare, fit.upgrade, ride)
  }

  claim (result is not none) == can_be_used(fare, ride)
  claim every other: Size? {
    if fits(fare, other, ride) {
      result is some(fit) and fit.price <= extras(fare, other, ride)
    }
  }

  fee = fare.fee_for(ride)
  if fare.scope.allows(ride) { return Fit { upgrade: none, price: fee } }

  var best: Fit? = none
  for index, upgrade in fare.upgrades {
    price = upgrade.price + fee
    if best is some(fit) and fit.price <= price { continue }
    if upgrade.scope.allows(ride) { best = Fit { upgrade: index, price } }
  }

  best
}

// Covers the ride at `at` by buying the fare at `index`, if that's valid for it.
fn buy(fares: [Fare], rides: [Travel], index: Size, at: Size) -> Cover? {
  require index < fares.size, at < rides.size
  claim (result is not none) == can_be_used(fares[index], rides[at])
  claim if result is some(cover) {
    is_valid_cover(fares, rides, cover, at) and cover.fare == index and cover.bought_on == at
  }

  claim every other: Cover {
    if is_valid_cover(fares, rides, other, at) and other.fare == index and other.bought_on == at {
      result is some(cover) and cover.amount <= other.amount
    }
  }

  fit = try cheapest_fit(fares[index], rides[at])
  Cover {
    fare: index,
    bought_on: at,
    upgrade: fit.upgrade,
    amount: fares[index].price() + fit.price,
  }
}

// Covers the ride at `at` with the fare that an earlier ride bought, if that's still valid.
fn reuse(fares: [Fare], rides: [Travel], bought: Cover, at: Size) -> Cover? {
  require bought.fare < fares.size, 0 <= bought.bought_on < at < rides.size
  claim if result is some(cover) {
    is_valid_cover(fares, rides, cover, at) and is_same_purchase(cover, bought)
  }

  claim every other: Cover {
    if is_valid_cover(fares, rides, other, at) and is_same_purchase(other, bought) {
      result is some(cover) and cover.amount <= other.amount
    }
  }

  held = fares[bought.fare]
  if not held.lasts(rides[bought.bought_on].start, rides[at].start) { return none }
  fit = try cheapest_fit(held, rides[at])
  Cover { ..bought, upgrade: fit.upgrade, amount: fit.price }
}

fn cheapest_alone(fares: [Fare], rides: [Travel], at: Size) -> Cover {
  proved require at < rides.size, has_fare_for(fares, rides[at])
  claim is_valid_cover(fares, rides, result, at) and result.bought_on == at

  var best: Cover? = none
  for index in 0..fares.size {
    invariant best is not none
      or every tried in 0..index { not can_be_used(fares[tried], rides[at]) }
    invariant if best is some(known) {
      is_valid_cover(fares, rides, known, at) and known.bought_on == at
    }

    cover = buy(fares, rides, index, at) else continue
    if best is some(known) and known.amount <= cover.amount { continue }
    best = cover
  }

  best else panic("a tariff has a fare for every ride")
}

// The plan in which every ride buys a fare of its own.
fn separate_fares(fares: [Fare], rides: [Travel]) -> List<Cover> {
  proved require every ride in rides { has_fare_for(fares, ride) }
  claim is_separate(fares, rides, result)

  List.filled_by(rides.size, at => cheapest_alone(fares, rides, at))
}

// The ride's cheapest cover on a fare in hand, or `alone` if none does as well.
fn cheapest_at_start(in_hand: [FareInHand], alone: Cover, ride: Travel) -> Cover {
  claim result == alone or is_on_fare_in_hand(in_hand, result, ride)
  claim result.amount <= alone.amount and beats_fares_in_hand(in_hand, result, ride, in_hand.size)

  var best = alone
  for index, held in in_hand {
    invariant best == alone or is_on_fare_in_hand(in_hand, best, ride)
    invariant best.amount <= alone.amount and beats_fares_in_hand(in_hand, best, ride, index)

    if not held.fare.lasts(held.first_used, ride.start) { continue }
    fit = cheapest_fit(held.fare, ride) else continue
    if fit.price <= best.amount {
      best = Cover { fare: index, bought_on: no_ride, upgrade: fit.upgrade, amount: fit.price }
    }
  }

  best
}

// An offer for each fare that's worth buying on the ride at `at`. That's a draft which buys the
// fare as if the day began there.
fn offers_at(
  fares: [Fare],
  in_hand: [FareInHand],
  rides: [Travel],
  separate: [Cover],
  at: Size,
) -> List<Draft> {
  proved require at < rides.size, is_separate(fares, rides, separate)
  claim every offer in result {
    is_offer(fares, rides, separate, offer.covers, at) and is_tallied(offer, at + 1)
  }

  claim purchases_are_matched(fares, in_hand, rides, separate, result, at, fares.size)

  var offers = List<Draft>()
  spent = separate[..at].sum(cover => cover.amount)
  for index in 0..fares.size {
    invariant every offer in offers {
      is_offer(fares, rides, separate, offer.covers, at) and is_tallied(offer, at + 1)
    }

    invariant purchases_are_matched(fares, in_hand, rides, separate, offers, at, index)

    bought = buy(fares, rides, index, at) else continue
    covers = with_purchase(fares, rides, separate, bought)
    spec offered = covers
    keep(edit offers, Draft { covers, spent: plus(spent, bought.amount) }, at + 1)
    proof purchase_is_matched(fares, in_hand, rides, separate, offers, offered, at)
  }

  offers
}

// Changes `separate` so that one ride buys another fare, which later rides use unless it's dearer.
fn with_purchase(fares: [Fare], rides: [Travel], separate: [Cover], bought: Cover) -> List<Cover> {
  proved require is_separate(fares, rides, separate),
    is_valid_cover(fares, rides, bought, bought.bought_on)
  claim is_offer(fares, rides, separate, result, bought.bought_on)
  claim result[bought.bought_on] == bought
  claim is_best_use(fares, rides, result, bought, rides.size)

  var covers = copy separate
  covers[bought.bought_on] = bought
  for later in bought.bought_on + 1..rides.size {
    cover = reuse(fares, rides, bought, later) else continue
    if cover.amount <= separate[later].amount { covers[later] = cover }
  }

  covers
}

// Settles the ride at `at` in every way that's worth keeping.
fn advance(
  fares: [Fare],
  in_hand: [FareInHand],
  rides: [Travel],
  separate: [Cover],
  drafts: [Draft],
  at: Size,
  turn: Moment,
) -> List<Draft> {
  proved require at < rides.size, is_separate(fares, rides, separate)
  proved require every draft in drafts { is_draft(fares, in_hand, rides, separate, draft, at) }
  proved require rivals_are_matched(fares, in_hand, rides, separate, drafts, at)
  claim every draft in result { is_draft(fares, in_hand, rides, separate, draft, at + 1) }
  claim rivals_are_matched(fares, in_hand, rides, separate, result, at + 1)

  offers = offers_at(fares, in_hand, rides, separate, at)
  var next = List<Draft>()
  for index, draft in drafts {
    // This comes first, so that a fare that's already held wins a tie with a new one.
    cover = draft.covers[at]
    if cover.bought_on < at {
      keep(edit next, Draft { ..draft, spent: plus(draft.spent, cover.amount) }, at + 1)
    }

    for tried, offer in offers {
      invariant every kept in next { is_draft(fares, in_hand, rides, separate, kept, at + 1) }
      invariant every done in 0..index {
        is_continued(next, drafts[done].covers, offers, offers.size, at)
      }

      invariant is_continued(next, draft.covers, offers, tried, at)

      merged = draft.merged(offer, at)
      proof merge_is_draft(fares, in_hand, rides, separate, draft, offer.covers, merged, at)
      runs_on = fares[offer.covers[at].fare].runs_on(rides[at].start, turn)
      keep(edit next, merged, at + 1, runs_on)
    }
  }

  proof rivals_stay_matched(fares, in_hand, rides, separate, drafts, offers, next, at)
  next
}

// This draft, if it also buys what `offer` buys on the ride at `at`.
fn Draft.merged(self, offer: Draft, at: Size) -> Draft {
  proved require at < @covers.size, offer.covers.size == @covers.size
  claim result.covers == merge(@covers, offer.covers, at)
  claim result.spent == @spent + offer.covers[at].amount

  covers = List.filled_by(@covers.size, ride => {
    offered = offer.covers[ride]
    is_taken = offered.bought_on == at and (ride == at or offered.amount <= @covers[ride].amount)
    if is_taken { offered } else { @covers[ride] }
  })

  Draft { covers, spent: plus(@spent, offer.covers[at].amount) }
}

// Adds a draft unless another is as good, and drops those that it makes needless. `runs_on` says
// that it has just bought a ticket which lasts into the next day.
fn keep(edit drafts: List<Draft>, take draft: Draft, settled: Size, runs_on: Bool = false) {
  proved require is_tallied(draft, settled), settled > 0
  proved require every other in drafts {
    is_tallied(other, settled) and other.covers.size == draft.covers.size
  }

  claim every kept in drafts { kept == draft or (old drafts).has(kept) }
  claim has_match(drafts, draft.covers, settled)
  claim every rival: List<Cover> {
    if has_match(old drafts, rival, settled) { has_match(drafts, rival, settled) }
  }

  for index in 0..drafts.size {
    invariant drafts == old drafts

    if not drafts[index].is_as_good_as(draft, settled) { continue }

    // Starting that ticket sooner costs no more today, but it would run out sooner tomorrow.
    if runs_on
        and draft.has_waited(drafts[index], settled - 1)
        and draft.is_as_good_as(drafts[index], settled) {
      break
    }

    // A few drafts rule out most others, and moving them forward can save nine tenths of the time.
    drafts.swap(index, index / 2)
    return
  }

  drafts.retain(other => not draft.is_as_good_as(other, settled))
  spec added = draft.covers
  prove drafts == (old drafts).filter(other => not matches(added, other.covers, settled))
  drafts.push(draft)

  proof matches_itself(added, settled)
  prove drafts[drafts.size - 1].covers == added
}

// Whether `other` bought the fare for the ride at `at` on a ride where this draft used one it held.
fn Draft.has_waited(self, other: Draft, at: Size) -> Bool {
  proved require at < @covers.size, other.covers.size == @covers.size

  sooner = other.covers[at]
  sooner.fare == @covers[at].fare
    and @covers.get(sooner.bought_on) is some(held)
    and held.bought_on < sooner.bought_on
}

// Whether this draft has saved enough on the first `settled` rides to make up for every later ride
// that `other` covers for less.
fn Draft.is_as_good_as(self, other: Draft, settled: Size) -> Bool {
  proved require is_tallied(self, settled),
    is_tallied(other, settled),
    other.covers.size == @covers.size
  claim result == matches(@covers, other.covers, settled)

  var saved = other.spent - @spent
  for ride in settled..@covers.size {
    invariant saved == -excess(@covers, other.covers, settled, ride)

    if saved < 0 { return false }
    saved -= max(@covers[ride].amount - other.covers[ride].amount, 0)
  }

  saved >= 0
}

// This has a name so that `price_day` can claim that only a sum may panic. It would take 20 million
// rides at the highest prices to overflow.
pub fn plus(spent: Cents, amount: Cents) -> Cents { spent + amount }
