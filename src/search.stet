// Finds the cheapest plan for a day's rides.
//
// A rider may hold several fares at once, and go back to an earlier ticket while it lasts, so it
// isn't enough to split the day into runs of rides. The search goes through the rides in order,
// and keeps every draft that could still turn out cheapest. At each ride, a draft either uses a
// fare that it holds or buys one more.
import ./fare { Fare, Travel }
import ./plan { Cover }

// A plan whose covers are final for the rides that the search has passed, and cost `spent` for
// those. Each later ride has the cheapest cover known so far: a fare that's already held, or one
// bought for it alone.
type Draft { covers: List<Cover>, spent: Int }

// What it takes for a fare that's held to cover a ride.
type Fit { upgrade: Size?, price: Int }

// The rides have to be in order of time, and some fare has to be valid for each.
pub fn cheapest_plan(fares: [Fare], rides: [Travel]) -> List<Cover> {
  separate = separate_fares(fares, rides)
  var drafts: List<Draft> = [Draft { covers: separate, spent: 0 }]
  for at in 0..rides.size {
    drafts = advance(drafts, purchases(fares, rides, separate, at), at)
  }

  best = drafts.min_by(draft => draft.spent) else panic("a draft is only dropped for a better one")
  best.covers
}

// Returns none if the fare isn't valid for the ride, even with an upgrade.
fn cheapest_fit(fare: Fare, ride: Travel) -> Fit? {
  if fare.scope.allows(ride) { return Fit { upgrade: none, price: 0 } }

  var best: Fit? = none
  for index, upgrade in fare.upgrades {
    if best is some(fit) and fit.price <= upgrade.price { continue }
    if upgrade.scope.allows(ride) { best = Fit { upgrade: index, price: upgrade.price } }
  }

  best
}

// Covers the ride at `at` by buying the fare at `index`, if that's valid for it.
fn buy(fares: [Fare], rides: [Travel], index: Size, at: Size) -> Cover? {
  fit = try cheapest_fit(fares[index], rides[at])
  Cover {
    fare: index,
    bought_on: at,
    upgrade: fit.upgrade,
    amount: fares[index].price() + fit.price,
  }
}

// Covers the ride at `at` with the fare that an earlier ride bought, if that's still valid.
fn reuse(fares: [Fare], rides: [Travel], bought: Cover, at: Size) -> Cover? {
  held = fares[bought.fare]
  if not held.lasts(rides[bought.bought_on].start, rides[at].start) { return none }
  fit = try cheapest_fit(held, rides[at])
  Cover { ..bought, upgrade: fit.upgrade, amount: fit.price }
}

fn cheapest_alone(fares: [Fare], rides: [Travel], at: Size) -> Cover {
  var best: Cover? = none
  for index in 0..fares.size {
    cover = buy(fares, rides, index, at) else continue
    if best is some(known) and known.amount <= cover.amount { continue }
    best = cover
  }

  best else panic("a tariff has a fare for every ride")
}

// The plan in which every ride buys a fare of its own.
fn separate_fares(fares: [Fare], rides: [Travel]) -> List<Cover> {
  List.filled_by(rides.size, at => cheapest_alone(fares, rides, at))
}

// A draft for each fare that's worth buying on the ride at `at`, as if the day began there.
fn purchases(fares: [Fare], rides: [Travel], separate: [Cover], at: Size) -> List<Draft> {
  var drafts = List<Draft>()
  spent = separate[..at].sum(cover => cover.amount)
  for index in 0..fares.size {
    bought = buy(fares, rides, index, at) else continue
    covers = with_purchase(fares, rides, separate, bought)
    keep(edit drafts, Draft { covers, spent: spent + bought.amount }, at + 1)
  }

  drafts
}

// Changes `separate` so that one ride buys another fare, which later rides use unless it's dearer.
fn with_purchase(fares: [Fare], rides: [Travel], separate: [Cover], bought: Cover) -> List<Cover> {
  var covers = copy separate
  covers[bought.bought_on] = bought
  for later in bought.bought_on + 1..rides.size {
    cover = reuse(fares, rides, bought, later) else continue
    if cover.amount <= separate[later].amount { covers[later] = cover }
  }

  covers
}

// Settles the ride at `at` in every way that's worth keeping.
fn advance(drafts: [Draft], offers: [Draft], at: Size) -> List<Draft> {
  var next = List<Draft>()
  for draft in drafts {
    // This comes first, so that a fare that's already held wins a tie with a new one.
    cover = draft.covers[at]
    if cover.bought_on < at {
      keep(edit next, Draft { ..draft, spent: draft.spent + cover.amount }, at + 1)
    }

    for offer in offers { keep(edit next, draft.merged(offer, at), at + 1) }
  }

  next
}

// This draft, if it also buys what `offer` buys on the ride at `at`.
fn Draft.merged(self, offer: Draft, at: Size) -> Draft {
  covers = List.filled_by(@covers.size, ride => {
    offered = offer.covers[ride]
    is_taken = offered.bought_on == at and (ride == at or offered.amount <= @covers[ride].amount)
    if is_taken { offered } else { @covers[ride] }
  })

  Draft { covers, spent: @spent + offer.covers[at].amount }
}

// Adds a draft unless another is as good, and drops those that it makes needless.
fn keep(edit drafts: List<Draft>, take draft: Draft, settled: Size) {
  if drafts.any(other => other.is_as_good_as(draft, settled)) { return }
  drafts.retain(other => not draft.is_as_good_as(other, settled))
  drafts.push(draft)
}

// Whether this draft has saved enough on the first `settled` rides to make up for every later ride
// that `other` covers for less.
fn Draft.is_as_good_as(self, other: Draft, settled: Size) -> Bool {
  var saved = other.spent - @spent
  for ride in settled..@covers.size {
    if saved < 0 { return false }
    saved -= max(@covers[ride].amount - other.covers[ride].amount, 0)
  }

  saved >= 0
}
