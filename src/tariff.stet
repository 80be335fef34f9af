// Compiles an operator's tariff, which is written in JSON, into the fares that a rider can buy.
import json { Json }
import time { TimeOfDay }
import tzdata
import ./calendar { Calendar, Peak }
import ./fare { Fare, Kind, Scope, Travel, Upgrade, Zones, are_distinct, max_price, repeated_name }
import ./plan { can_be_used, has_fare_for }
import ./running { has_possible_terms }
import ./week { is_possible_week_pass }
import ./written {
  are_written_fares, are_written_week_passes, is_as_written, is_pass, is_ticket, offers_ticket,
  all_include, covers_every_ride, has_distinct_names, has_every_stop, is_sound, pass_goes_anywhere,
  ticket_goes_anywhere, written_terms_are_possible, written_week_passes_are_possible,
  has_fees_only_at_stops,
}

part proofs/coverage

// A tariff that has been checked, and can price any ride between its stops.
pub type Tariff {
  pub readonly calendar: Calendar,
  pub readonly stops: Map<Text, Int>,
  pub readonly entry_fees: Map<Text, Amount>,
  pub readonly all_zones: Zones,
  pub readonly fares: List<Fare>,
  pub readonly week_passes: List<Fare>,
  pub readonly longest_ride: Duration,
  pub readonly repeat_window: Duration,
}
  // `all_zones` runs from the lowest of the stops' zones to the highest.
  claim every _, zone in @stops { @all_zones.low <= zone <= @all_zones.high }
  claim @stops.values().has(@all_zones.low) and @stops.values().has(@all_zones.high)

  claim 0s <= @longest_ride <= 1m * 65_535 and 0s <= @repeat_window <= 1s * 65_535

  // No later day refuses one of these tickets for its terms.
  claim every fare in @fares { fare.kind is :day_pass or has_possible_terms(fare) }

  // Nor does it refuse a week so far for these passes.
  claim every pass in @week_passes { is_possible_week_pass(pass) }
  claim are_distinct(@week_passes.map(pass => pass.name))

  // There's a fare for any ride in those zones, and for the peak if there is one.
  claim has_fare_for(@fares, Travel {
    start: Moment.epoch(),
    zones: @all_zones,
    is_peak: @calendar.peaks.size > 0,
  })

pub data InvalidTariff { reason: Text }

InvalidTariff is Shown {
  fn text(self) -> Text { @reason }
}

pub type Amount = Decimal(2) where 0 <= it.units <= max_price, "must be from 0 to 1000000000"
pub type ZonePair = [Int; 2] where it[0] <= it[1], "must give the lower zone first"
pub type Name = Text where not it.is_blank(), "can't be blank"
pub type RideMinutes = u16 where it > 0

pub data Source is Json {
  time_zone: Text,
  day_starts: TimeOfDay,
  longest_ride_minutes: RideMinutes,
  repeat_tap_seconds: u16,
  stops: Map<Text, Int>,
  entry_fees: Map<Text, Amount> = Map(),
  peaks: List<Peak> = [],
  tickets: List<TicketSource> = [],
  passes: List<PassSource> = [],
  week_passes: List<PassSource> = [],
}

pub data TicketSource {
  name: Name,
  zones: ZonePair,
  price: Amount,
  peak_surcharge: Amount = 0,
  transfer_minutes: u16,
  upgrades: List<UpgradeSource> = [],
}

pub data PassSource {
  name: Name,
  zones: ZonePair,
  price: Amount,
  off_peak_only: Bool = false,
  upgrades: List<UpgradeSource> = [],
}

pub data UpgradeSource {
  name: Name,
  price: Amount,
  zones: ZonePair? = none,
  adds_peak: Bool = false,
}

// Reads and checks a tariff. README.md describes the JSON.
export fn Tariff.compile(text: [u8]) -> Tariff fails InvalidTariff {
  claim never panics
  claim terminates
  claim succeeds == (json.decode_strict<Source>(text) returns source and is_sound(source))
  claim if succeeds {
    json.decode_strict<Source>(text) returns source and is_as_written(result, source)
  }

  source = json.decode_strict<Source>(text) catch problem {
    fail InvalidTariff { reason: "{problem}" }
  }

  Tariff.of(source)
}

fn Tariff.of(take source: Source) -> Tariff fails InvalidTariff {
  claim succeeds == is_sound(old source)
  claim if succeeds { is_as_written(result, old source) }

  time_zone = tzdata.load(source.time_zone)
    else fail InvalidTariff { reason: "there's no time zone named {source.time_zone}" }
  all_zones = span_of(source.stops.values())
    else fail InvalidTariff { reason: "there are no stops" }
  check_entry_fees(source)
  check_names(source)

  fares = source.day_fares()
  week_passes = source.week_fares()
  proof written_terms_are_possible(source, fares)
  proof written_week_passes_are_possible(source, week_passes)

  // A ride with a missing tap asks the most of a fare, so one that's valid for it will do for any.
  hardest = Travel { start: Moment.epoch(), zones: all_zones, is_peak: not source.peaks.is_empty() }
  proof hardest_ride_decides(source, fares, hardest)
  if not fares.any(each => can_cover(each, hardest)) {
    fail InvalidTariff { reason: "no fare covers {all_zones} at all hours" }
  }

  Tariff {
    calendar: Calendar { time_zone, day_starts: source.day_starts, peaks: source.peaks },
    stops: source.stops,
    entry_fees: source.entry_fees,
    all_zones,
    fares,
    week_passes,
    longest_ride: 1m * source.longest_ride_minutes,
    repeat_window: 1s * source.repeat_tap_seconds,
  }
}

fn span_of(zones: [Int]) -> Zones? { Zones { low: try zones.min(), high: try zones.max() } }

fn zones_of(pair: ZonePair) -> Zones { Zones { low: pair[0], high: pair[1] } }

fn can_cover(held: Fare, ride: Travel) -> Bool {
  claim result == can_be_used(held, ride)

  held.scope.allows(ride) or held.upgrades.any(upgrade => upgrade.scope.allows(ride))
}

fn check_entry_fees(source: Source) {
  claim succeeds == has_fees_only_at_stops(source)

  for stop, _ in source.entry_fees {
    if not source.stops.has(stop) {
      fail InvalidTariff { reason: "there's an entry fee at {stop}, which isn't one of the stops" }
    }
  }
}

fn check_names(source: Source) {
  claim succeeds == has_distinct_names(source)

  names = source.tickets.map(ticket => ticket.name)
    + source.passes.map(pass => pass.name)
    + source.week_passes.map(pass => pass.name)
  if repeated_name(names) is some(name) {
    fail InvalidTariff { reason: "two fares are named {name}" }
  }
}

fn Source.day_fares(self) -> List<Fare> {
  claim succeeds
    == (every ticket in @tickets { all_include(ticket.upgrades, ticket.zones) }
      and every pass in @passes { all_include(pass.upgrades, pass.zones) })
  claim if succeeds { are_written_fares(result, self) }

  tickets = @tickets.flat_map(ticket => ticket.fares())
  passes = @passes.map(pass => pass.fare(:day_pass))
  prove every fare in tickets {
    any ticket in @tickets { is_ticket(fare, ticket) }
  }

  tickets + passes
}

fn Source.week_fares(self) -> List<Fare> {
  claim succeeds == every pass in @week_passes { all_include(pass.upgrades, pass.zones) }
  claim if succeeds { are_written_week_passes(result, self) }

  @week_passes.map(pass => pass.fare(:week_pass))
}

fn TicketSource.fares(self) -> List<Fare> {
  claim succeeds == all_include(@upgrades, @zones)
  claim if succeeds {
    offers_ticket(result, self) and every fare in result { is_ticket(fare, self) }
  }

  any_time = @fare(allows_peak: true)
  if @peak_surcharge == 0 { [any_time] } else { [@fare(allows_peak: false), any_time] }
}

fn TicketSource.fare(self, allows_peak: Bool) -> Fare {
  claim succeeds == all_include(@upgrades, @zones)
  claim if succeeds {
    is_ticket(result, self) and result.scope.allows_peak == allows_peak
  }

  scope = Scope { zones: zones_of(@zones), allows_peak }
  Fare {
    name: @name,
    kind: :ticket(1m * @transfer_minutes),
    scope,
    base_price: @price.units,
    peak_surcharge: if allows_peak { @peak_surcharge.units } else { 0 },
    upgrades: @upgrades.map(upgrade => upgrade.on_top_of(scope)),
  }
}

fn PassSource.fare(self, kind: Kind) -> Fare {
  claim succeeds == all_include(@upgrades, @zones)
  claim if succeeds { is_pass(result, self, kind) }

  scope = Scope { zones: zones_of(@zones), allows_peak: not @off_peak_only }
  Fare {
    name: @name,
    kind,
    scope,
    base_price: @price.units,
    upgrades: @upgrades.map(upgrade => upgrade.on_top_of(scope)),
  }
}

fn UpgradeSource.on_top_of(self, base: Scope) -> Upgrade {
  zones = @zones.map(zones_of) else base.zones

  // An author who lists just the added zones would get an upgrade that no ride out to them can use.
  if not zones.includes(base.zones) {
    fail InvalidTariff { reason: "the upgrade {@name} has to include its fare's {base.zones}" }
  }

  Upgrade {
    name: @name,
    price: @price.units,
    scope: Scope { zones, allows_peak: base.allows_peak or @adds_peak },
  }
}
