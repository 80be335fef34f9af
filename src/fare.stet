// What a rider can buy, and when it's valid.

// The limit keeps a day's sums far inside an Int.
export const max_price = 100_000_000_000

// All money is counted in cents.
pub type Price = Int where 0 <= it <= max_price

// A sum of prices.
pub type Cents = Int where it >= 0

// A run of neighboring zones, with both ends included.
pub data Zones { low: Int, high: Int } where low <= high

Zones is Shown {
  fn text(self) -> Text {
    if @low == @high { "zone {@low}" } else { "zones {@low}-{@high}" }
  }
}

pub fn Zones.includes(self, other: Zones) -> Bool { @low <= other.low and other.high <= @high }

// The facts about a ride that decide which fares are valid for it, and what it costs on each.
// `entry_fee` is that of the stop where it tapped in, whether or not the ride ends up paying it.
pub data Travel { start: Moment, zones: Zones, is_peak: Bool, entry_fee: Price = 0 }

// Where, and at what times of day, a fare or an upgrade lets its holder ride.
pub data Scope { zones: Zones, allows_peak: Bool }

pub fn Scope.allows(self, travel: Travel) -> Bool {
  claim result
    == (@zones.low <= travel.zones.low
      and travel.zones.high <= @zones.high
      and not (travel.is_peak and not @allows_peak))

  @zones.includes(travel.zones) and (@allows_peak or not travel.is_peak)
}

pub fn Scope.includes(self, other: Scope) -> Bool {
  @zones.includes(other.zones) and (@allows_peak or not other.allows_peak)
}

// An add-on that gives a fare a wider scope for one ride.
pub data Upgrade { name: Text, price: Price, scope: Scope }

// How long after a ticket's first entry another ride may start on it.
pub type TransferWindow = Duration where it >= 0s

pub type Kind = ticket(TransferWindow) | day_pass | week_pass

// A ticket with a peak surcharge is two Fares: one for off-peak rides, and one for any time.
pub data Fare {
  name: Text,
  kind: Kind,
  scope: Scope,
  base_price: Price,
  peak_surcharge: Price = 0,
  upgrades: List<Upgrade> = [],
}

pub fn Fare.price(self) -> Int { @base_price + @peak_surcharge }

// The entry fee that a ride pays on this fare. A pass includes it.
pub fn Fare.fee_for(self, travel: Travel) -> Price {
  match @kind {
    :ticket(_) => travel.entry_fee
    :day_pass | :week_pass => 0
  }
}

pub fn Fare.has_sound_upgrades(self) -> Bool {
  @upgrades.all(upgrade => not upgrade.name.is_blank() and upgrade.scope.includes(@scope))
}

// A bill tells fares apart by their names, so no two may have the same one.
pub fn repeated_name(names: [Text]) -> Text? {
  claim (result is none) == are_distinct(names)

  var seen = Set<Text>()
  for at, name in names {
    invariant every known in seen {
      any earlier in 0..at { names[earlier] == known }
    }

    if seen.has(name) { return name }
    seen.add(name)
  }

  none
}

pub spec fn are_distinct(names: [Text]) -> Bool {
  every later, name in names {
    every earlier in 0..later { names[earlier] != name }
  }
}

// A window goes by whole seconds, so the fractions that put taps in order never cost a transfer.
fn is_still_open(window: TransferWindow, first_used: Moment, at: Moment) -> Bool {
  at.seconds() - first_used.seconds() <= window.seconds()
}

// Whether a ride may still start at `start`. A pass is only asked about its own day or week.
pub fn Fare.lasts(self, first_used: Moment, start: Moment) -> Bool {
  match @kind {
    :ticket(window) => first_used <= start and is_still_open(window, first_used, start)
    :day_pass | :week_pass => true
  }
}

// Whether it's a ticket whose window reaches into the service day that starts at `turn`.
pub fn Fare.runs_on(self, first_used: Moment, turn: Moment) -> Bool {
  @kind is :ticket(window) and is_still_open(window, first_used, turn)
}

// A ticket that was paid for on an earlier service day, with the terms on which it was bought.
pub data RunningTicket { first_used: Moment, fare: Fare }
