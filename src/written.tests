// Prices days on generated tariffs, from their JSON to the words on the bill, and compares each
// with a model that follows README.md and has no compiled fares.
import random
import ../fares { price_day }
import ./bill { Bill }
import ./fare { RunningTicket }
import ./samples { date, moment }
import ./taps { Tap }
import ./week { WeekSoFar }

// A ticket if it has `minutes`, and otherwise a pass. Prices are in cents.
data Product {
  low: Int,
  high: Int,
  price: Int,
  minutes: Int?,
  surcharge: Int,
  off_peak_only: Bool,
  extras: List<Extra>,
}

data Extra { zones: (Int, Int)?, adds_peak: Bool, price: Int }

// A ride that starts some minutes after 07:00 on Monday. The peak is from 07:30 to 08:00 each day.
// `fee` is what its own day's tariff asks for entering at `from`.
data Trip { minute: Int, from: Int, to: Int, fee: Int = 0 }

// The entry fees at stops 1, 2 and 3, or at none of them.
fn any_fees(edit rng: random.Rng) -> List<Int> {
  if rng.below(3) == 0 { [] } else { List.filled_by(3, _ => 100 * rng.below(4)) }
}

fn under_fees(trips: [Trip], fees: [Int]) -> List<Trip> {
  trips.map(trip => Trip { ..trip, fee: fees.get(trip.from - 1) else 0 })
}

fn Trip.is_peak(self) -> Bool { 30 <= @minute % 1440 < 60 }
fn Trip.is_within(self, low: Int, high: Int) -> Bool { low <= @from <= high and low <= @to <= high }

fn written_price(cents: Int) -> Text { "{cents / 100}.{(cents % 100).zero_pad(2)}" }

fn Extra.json(self) -> Text {
  var text = `{"name": "extra", "price": ` + written_price(@price)
  if @zones is some((low, high)) { text.add(`, "zones": ` + "[{low}, {high}]") }
  if @adds_peak { text.add(`, "adds_peak": true`) }
  text + "}"
}

fn Product.json(self, name: Str) -> Text {
  var text = `{"name": "` + name + `", "zones": ` + "[{@low}, {@high}]"
  text.add(`, "price": ` + written_price(@price))
  if @minutes is some(minutes) { text.add(`, "transfer_minutes": ` + "{minutes}") }
  if @surcharge > 0 { text.add(`, "peak_surcharge": ` + written_price(@surcharge)) }
  if @off_peak_only { text.add(`, "off_peak_only": true`) }
  text + `, "upgrades": [` + @extras.map(extra => extra.json()).join(", ") + "]}"
}

fn tariff_json(
  products: [Product],
  fees: [Int],
  day_starts: Str = "04:00",
  weekly: [Product] = [],
) -> Text {
  var tickets = List<Text>(), passes = List<Text>()
  for at, product in products {
    edit group = if product.minutes is none { passes } else { tickets }
    group.push(product.json("fare {at}"))
  }

  `{"time_zone": "UTC", "day_starts": "`
    + day_starts
    + `", "longest_ride_minutes": 5, "repeat_tap_seconds": 0,`
    + `"stops": {"1": 1, "2": 2, "3": 3},`
    + `"entry_fees": {`
    + List.filled_by(fees.size, at => "\"{at + 1}\": {written_price(fees[at])}").join(", ")
    + `}, "peaks": [{"days": ["mon", "tue", "wed", "thu", "fri", "sat", "sun"],`
    + `"from": "07:30", "until": "08:00"}],`
    + `"tickets": [`
    + tickets.join(", ")
    + `], "passes": [`
    + passes.join(", ")
    + `], "week_passes": [`
    + List.filled_by(weekly.size, at => weekly[at].json("week {at}")).join(", ")
    + "]}"
}

// What one of these costs for all of the trips, with the upgrades and entry fees that they need.
fn Product.cost(self, trips: [Trip], pays_surcharge: Bool) -> Int? {
  if @minutes is some(limit) and trips.any(trip => trip.minute - trips[0].minute > limit) {
    return none
  }

  has_peak = not @off_peak_only and (pays_surcharge or @surcharge == 0)
  var cost = @price + if pays_surcharge { @surcharge } else { 0 }
  for trip in trips {
    if @minutes is not none { cost += trip.fee }
    has_hours = has_peak or not trip.is_peak()
    if has_hours and trip.is_within(@low, @high) { continue }
    usable = @extras.filter(extra => {
      (low, high) = extra.zones else (@low, @high)
      (has_hours or extra.adds_peak) and trip.is_within(low, high)
    })

    cost += try usable.map(extra => extra.price).min()
  }

  cost
}

// A ticket from the day before.
data Held { product: Product, first_minute: Int, paid_surcharge: Bool }

fn Held.cost(self, trip: Trip) -> Int? {
  if trip.minute - @first_minute > (try @product.minutes) { return none }
  (try @product.cost([trip], @paid_surcharge)) - (try @product.cost([], @paid_surcharge))
}

// Tries each group of trips that could share a fare with the first, and does the same for the rest.
fn least_cost(products: [Product], trips: [Trip], held: [Held] = []) -> Int? {
  if trips.is_empty() { return 0 }

  var costs = List<Int>()
  for chosen in 1..1 << trips.size by 2 {
    var together = List<Trip>(), others = List<Trip>()
    for at, trip in trips {
      if (chosen >> at) % 2 == 1 { together.push(trip) } else { others.push(trip) }
    }

    rest = least_cost(products, others, held) else continue
    for ticket in held {
      if together is [only] and ticket.cost(only) is some(cost) { costs.push(cost + rest) }
    }

    for product in products {
      for pays_surcharge in [false, true] {
        if product.cost(together, pays_surcharge) is some(cost) { costs.push(cost + rest) }
      }
    }
  }

  costs.min()
}

fn any_product(edit rng: random.Rng) -> Product {
  low = 1 + rng.below(3) / 2
  high = low + rng.below(4 - low)
  is_ticket = rng.below(3) > 0
  Product {
    low,
    high,
    price: rng.below(if is_ticket { 400 } else { 900 }),
    minutes: if is_ticket { 10 * rng.below(7) } else { none },
    surcharge: if is_ticket { rng.below(3) * 45 } else { 0 },
    off_peak_only: not is_ticket and rng.below(2) == 0,
    extras: List.filled_by(rng.below(3), _ => Extra {
      zones: if rng.below(3) > 0 { (1 + rng.below(low), 3 - rng.below(4 - high)) } else { none },
      adds_peak: rng.below(2) == 0,
      price: rng.below(150),
    }),
  }
}

fn price_trips(
  tariff: Tariff,
  trips: [Trip],
  day: Str = "2027-01-04",
  running: [RunningTicket] = [],
  week: WeekSoFar? = none,
) -> Bill {
  taps = trips.flat_map(trip => {
    start = moment("2027-01-04T07:00:00Z") + 1m * trip.minute
    [
      Tap { at: start, kind: :entry, stop: "{trip.from}" },
      Tap { at: start + 5m, kind: :exit, stop: "{trip.to}" },
    ]
  })

  price_day(tariff, date(day), taps, running, week)
}

// Adds up the sums of money that a rider would read in the text.
fn quoted_cents(text: Str) -> Int {
  text.words()
    .filter_map(word => {
      (whole, fraction) = word.trim_chars(ascii_set(".,")).cut('.')
      (try whole.to_int()) * 100 + (try (try fraction).to_int())
    })
    .sum()
}

// Each ride on a ticket pays its fee, and no other ride pays one.
fn expect_fees(bill: Bill, trips: [Trip]) {
  for at, charge in bill.charges {
    is_on_ticket = bill.purchases[charge.purchase].fare.kind is :ticket(_)
    expect charge.entry_fee == if is_on_ticket { trips[at].fee } else { 0 }
  }
}

test "a day costs the least that the written tariff allows, and its words add up" (seed: u64) {
  var rng = random.new(seed), minute = 0
  products = List.filled_by(1 + rng.below(5), _ => any_product(edit rng))
  fees = any_fees(edit rng)
  taken = List.filled_by(1 + rng.below(5), _ => {
    minute += 10 + 10 * rng.below(3)
    Trip { minute, from: 1 + rng.below(3), to: 1 + rng.below(3) }
  })

  trips = under_fees(taken, fees)

  if least_cost(products, [Trip { minute: 30, from: 1, to: 3 }]) is none {
    expect Tariff.compile(tariff_json(products, fees)) fails _
    return
  }

  bill = price_trips(Tariff.compile(tariff_json(products, fees)), trips)
  expect bill.total == least_cost(products, trips)
  expect_fees(bill, trips)
  for charge in bill.charges { expect quoted_cents(charge.explanation) == charge.amount }

  // An explanation puts a surcharge down to its own ride or a later one, so one has to be at peak.
  for bought in bill.purchases {
    if bought.fare.peak_surcharge > 0 { expect bought.rides.any(at => trips[at].is_peak()) }
  }
}

// The last of them covers every ride.
fn any_products(edit rng: random.Rng) -> List<Product> {
  anywhere = Product {
    ..any_product(edit rng),
    low: 1,
    high: 3,
    price: 900,
    off_peak_only: false,
    extras: [],
  }

  List.filled_by(rng.below(5), _ => any_product(edit rng)) + [anywhere]
}

fn held_from(sold: [Product], fare: Fare, first_used: Moment) -> Held {
  Held {
    product: sold[fare.name.trim_prefix("fare ").to_int() else panic("fares are numbered")],
    first_minute: (first_used - moment("2027-01-04T07:00:00Z")) / 1m,
    paid_surcharge: fare.peak_surcharge > 0,
  }
}

test "the next day costs the least that its own tariff and the running tickets allow" (seed: u64) {
  var rng = random.new(seed)
  products = List.filled_by(2, _ => any_products(edit rng))
  fees = List.filled_by(2, _ => any_fees(edit rng))

  // The day turns over during the peak.
  tariffs = List.filled_by(2, day => Tariff.compile(tariff_json(products[day], fees[day], "07:40")))
  trips =
    List.filled_by(8, at => Trip { minute: 10 * at, from: 1 + rng.below(3), to: 1 + rng.below(3) })
  eve = price_trips(tariffs[0], trips[rng.below(3)..3 + rng.below(2)], "2027-01-03")
  held = eve.purchases.map(bought => held_from(products[0], bought.fare, bought.first_used))
  later = under_fees(trips[4 + rng.below(4)..], fees[1])
  bill = price_trips(tariffs[1], later, running: eve.running)
  expect bill.total == least_cost(products[1], later, held)
  expect_fees(bill, later)
  for charge in bill.charges { expect quoted_cents(charge.explanation) == charge.amount }
}

// The model of a week, which hasn't started if it has no passes.
data Week {
  passes: List<Product> = [],
  credits: List<Int> = [],
  held: Int? = none,
  total: Int = 0,
  trips: List<Trip> = [],
}

// Returns what the day costs.
fn Week.add_day(edit self, sold: [Product], trips: [Trip], running: [Held]) -> Int {
  if_free = @passes.map(pass => {
    least_cost(sold + [Product { ..pass, price: 0 }], trips, running) else panic("it's covered")
  })

  plain = least_cost(sold, trips, running) else panic("it's covered")
  unchanged = @held.map(at => if_free[at]) else plain
  offers = List.filled_by(@passes.size, at => @passes[at].price - @credits[at] + if_free[at])
  total = min(unchanged, offers.min() else unchanged)
  if total < unchanged { @held = offers.find(total) }
  for at, free in if_free { @credits[at] = max(0, @credits[at] + total - free) }
  @total += total
  @trips.extend(trips)
  total
}

// Its prices are round, so that there are ties.
fn any_week_pass(edit rng: random.Rng) -> Product {
  low = 1 + rng.below(3)
  high = low + rng.below(4 - low)
  Product {
    low,
    high,
    price: 100 * rng.below(12),
    minutes: none,
    surcharge: 0,
    off_peak_only: rng.below(4) == 0,
    extras: List.filled_by(rng.below(3), _ => Extra {
      zones: (1 + rng.below(low), 3 - rng.below(4 - high)),
      adds_peak: rng.below(2) == 0,
      price: 100 * rng.below(3),
    }),
  }
}

// The tariff changes every day, and the day turns over during the peak, with rides on both sides.
test "nine days' bills follow the rules for weeks, and no week costs more than a pass" (seed: u64) {
  var rng = random.new(seed), model = Week {}, held = List<Held>()
  var eve = Bill { total: 0, purchases: [], charges: [], running: [] }
  for day in 0..9 {
    sold = any_products(edit rng).map(each => Product { ..each, price: each.price.round_up(100) })
    weekly = List.filled_by(rng.below(4), _ => any_week_pass(edit rng))
    fees = any_fees(edit rng)
    low = 1 + rng.below(3)
    taken = [40, 60, 90, 1440, 1470]
      .filter(_ => rng.below(2) == 0)
      .map(minute => Trip { minute: 1440 * day + minute, from: low, to: low + rng.below(4 - low) })
    trips = under_fees(taken, fees)

    if day == 7 or model.passes.is_empty() {
      model = if trips.is_empty() {
        Week {}
      } else {
        Week { passes: weekly, credits: weekly.map(_ => 0) }
      }
    }

    tariff = Tariff.compile(tariff_json(sold, fees, "07:40", weekly))
    today = "2027-01-{(4 + day).zero_pad(2)}"
    bill = price_trips(tariff, trips, today, eve.running, eve.week)
    expect bill.total == model.add_day(sold, trips, held)
    expect_fees(bill, trips)
    expect bill.purchases.count(bought => bought.fare.kind is :week_pass) <= 1
    expect (bill.week is none) == model.passes.is_empty()
    if bill.week is some(week) {
      expect week.passes.map(pass => pass.credit) == model.credits
      expect week.total == model.total and week.held?.pass == model.held
      expect week.passes.all(pass => pass.credit <= model.total)
      for pass in model.passes {
        if pass.cost(model.trips, false) is some(paper) { expect week.total <= paper }
      }
    }

    expect bill.total <= (least_cost(sold, trips, held) else panic("it's covered"))
    for charge in bill.charges {
      // A price and its credit are quoted after the sum that's paid.
      bought = bill.purchases[charge.purchase]
      shows_credit = bought.credit > 0 and bill.charges[bought.rides[0]] == charge
      expect charge.amount >= 0
      expect quoted_cents(charge.explanation)
        == charge.amount + if shows_credit { bought.fare.base_price + bought.credit } else { 0 }
    }

    held = bill.running.map(ticket => held_from(sold, ticket.fare, ticket.first_used))
    eve = bill
  }
}
