import random
import ./fare { RunningTicket, Scope }
import ./samples { day_pass, minute, scope, ticket, travel, with_upgrade }

fn plan_amounts(fares: [Fare], rides: [Travel], running: [RunningTicket] = []) -> List<Int> {
  cheapest_plan(fares, running, rides, minute(1440)).map(cover => cover.amount)
}

expect plan_amounts([ticket(200, scope(1, 1))], []) == []

test "a wider ticket is bought from the start if a transfer needs it" {
  fares = [ticket(200, scope(1, 1)), ticket(300, scope(1, 2))]
  expect plan_amounts(fares, [travel(0, 1, 1), travel(30, 1, 2)]) == [300, 0]
}

test "a new ticket may start while the last one is still valid" {
  fares = [ticket(200, scope(1, 1)), ticket(500, scope(1, 3))]
  expect plan_amounts(fares, [travel(0, 1, 1), travel(50, 1, 3), travel(100, 1, 3)])
    == [200, 500, 0]
}

test "a rider can go back to an earlier ticket" {
  fares = [ticket(200, scope(1, 1)), ticket(150, scope(3, 3)), ticket(500, scope(1, 3))]
  plan =
    cheapest_plan(fares, [], [travel(0, 1, 1), travel(20, 3, 3), travel(50, 1, 1)], minute(1440))
  expect plan.map(cover => (cover.bought_on, cover.amount)) == [(0, 200), (1, 150), (0, 0)]
}

test "two small passes can beat one large one" {
  fares = [day_pass(300, scope(1, 1)), day_pass(300, scope(3, 3)), day_pass(700, scope(1, 3))]
  rides = [travel(0, 1, 1), travel(200, 3, 3), travel(400, 1, 1), travel(600, 3, 3)]
  expect plan_amounts(fares, rides) == [300, 300, 0, 0]
}

test "upgrades are used until a wider pass is cheaper" {
  fares = [with_upgrade(day_pass(400, scope(1, 1)), 120, scope(1, 3)), day_pass(700, scope(1, 3))]
  rides = [travel(0, 1, 3), travel(200, 1, 1), travel(400, 1, 3), travel(600, 1, 3)]
  expect plan_amounts(fares, rides[..3]) == [520, 0, 120]
  expect plan_amounts(fares, rides) == [700, 0, 0, 0]
}

test "a ride on a fare that's held doesn't buy a free one" {
  plan = cheapest_plan(
    [ticket(0, scope(1, 1))],
    [],
    [travel(0, 1, 1), travel(30, 1, 1)],
    minute(each(40, 1440)),
  )
  expect plan.map(cover => cover.bought_on) == [0, 0]
}

test "a running ticket's upgrade is taken unless a new fare is cheaper" {
  held = with_upgrade(ticket(200, scope(1, 1)), 120, scope(1, 2))
  running = [RunningTicket { first_used: minute(-10), fare: held }]
  fares = [ticket(300, scope(1, 2))]
  rides = [travel(0, 1, 1), travel(10, 1, 2), travel(20, 1, 2), travel(70, 1, 2)]
  expect plan_amounts(fares, rides[..3], running) == [0, 120, 120]
  expect plan_amounts(fares, rides, running) == [0, 300, 0, 0]
}

// The model. A wallet holds fares, each with the time that it was stamped.
fn is_within(valid_in: Scope, ride: Travel) -> Bool {
  for zone in ride.zones.low..=ride.zones.high {
    if zone < valid_in.zones.low or zone > valid_in.zones.high { return false }
  }

  if ride.is_peak { valid_in.allows_peak } else { true }
}

fn cost_with(wallet: [(Fare, Moment)], rides: [Travel]) -> Int? {
  var cost = wallet.sum(((held, _)) => held.base_price + held.peak_surcharge)
  for ride in rides {
    var extras = List<Int>()
    for (held, stamped) in wallet {
      if held.kind is :ticket(window)
          and not (stamped <= ride.start < stamped.round_down(1s) + window + 1s) {
        continue
      }

      fee = if held.kind is :ticket(_) { ride.entry_fee } else { 0 }
      if is_within(held.scope, ride) { extras.push(fee) }
      for upgrade in held.upgrades {
        if is_within(upgrade.scope, ride) { extras.push(upgrade.price + fee) }
      }
    }

    cost += try extras.min()
  }

  cost
}

// Tries every wallet that adds one fare, or none, at each ride from `at` on.
fn least_cost(fares: [Fare], rides: [Travel], edit wallet: List<(Fare, Moment)>, at: Size) -> Int? {
  if at == rides.size { return cost_with(wallet, rides) }

  var costs: List<Int?> = [least_cost(fares, rides, edit wallet, at + 1)]
  for next in fares {
    wallet.push((next, rides[at].start))
    costs.push(least_cost(fares, rides, edit wallet, at + 1))
    _ = wallet.pop()
  }

  costs.filter_map(cost => cost).min()
}

fn any_scope(edit rng: random.Rng) -> Scope {
  low = rng.below(4)
  scope(low, low + rng.below(4 - low), allows_peak: rng.below(3) > 0)
}

fn any_fare(edit rng: random.Rng) -> Fare {
  var drawn = ticket(rng.below(12), any_scope(edit rng), 10m * rng.below(8))
  drawn.peak_surcharge = rng.below(2)
  if rng.below(3) == 0 { drawn.kind = :day_pass }
  for _ in 0..rng.below(3) {
    drawn = with_upgrade(drawn, rng.below(6), any_scope(edit rng))
  }

  drawn
}

test "the search agrees with trying every wallet" (seed: u64) {
  var rng = random.new(seed), start = 0
  fares = List.filled_by(3, _ => any_fare(edit rng)) + [ticket(15, scope(0, 3), 20m)]
  highest_fee = each(0, 7)

  // Each ride is later past its minute than the one before, by some fractions of a second.
  fraction = [0s, 1us, 400ms][rng.below(3)]
  var late = 0s
  rides = List.filled_by(1 + rng.below(5), _ => {
    start += 10 * rng.below(4)
    zones = any_scope(edit rng).zones
    taken = travel(start, zones.low, zones.high, is_peak: rng.below(3) == 0)
    late += fraction * rng.below(3)
    Travel { ..taken, start: taken.start + late, entry_fee: rng.below(highest_fee + 1) }
  })

  var wallet = List<(Fare, Moment)>()
  expect plan_amounts(fares, rides).sum() == least_cost(fares, rides, edit wallet, 0)

  // A running ticket is in the wallet from the start, and costs nothing.
  running = List.filled_by(1 + rng.below(3), _ => RunningTicket {
    first_used: minute(-10 - 10 * rng.below(3)) + fraction * rng.below(3),
    fare: Fare { ..any_fare(edit rng), kind: :ticket(10m * rng.below(10)) },
  })

  wallet =
    running.map(held => (Fare { ..held.fare, base_price: 0, peak_surcharge: 0 }, held.first_used))
  expect plan_amounts(fares, rides, running).sum() == least_cost(fares, rides, edit wallet, 0)
}

test "with one kind of ticket, the one that runs on starts when a paper ticket would" (seed: u64) {
  var rng = random.new(seed), start = 0, stamped = -1 - rng.below(70)
  only = ticket(200, scope(1, 1))
  running = [RunningTicket { first_used: minute(stamped), fare: only }]
  rides = List.filled_by(1 + rng.below(12), _ => {
    start += 1 + rng.below(25)
    if start - stamped > 60 { stamped = start }
    travel(start, 1, 1)
  })

  last = cheapest_plan([only], running, rides, minute(stamped + 60))[rides.size - 1]
  expect (rides.get(last.bought_on)?.start else running[0].first_used) == minute(stamped)
}
