// Says when a compiled tariff is the one that its operator wrote, and which ones are accepted. It
// calls none of the code that compiles one, so that the claims don't share a slip with that.
import tzdata
import ./fare { Fare, Kind, Upgrade, Zones, are_distinct }
import ./running { has_possible_terms }
import ./tariff { PassSource, Source, Tariff, TicketSource, UpgradeSource, ZonePair }
import ./week { is_possible_week_pass }

pub spec fn is_as_written(tariff: Tariff, source: Source) -> Bool {
  tzdata.load(source.time_zone) is some(time_zone)
    and identical(tariff.calendar.time_zone, time_zone)
    and tariff.calendar.day_starts == source.day_starts
    and tariff.calendar.peaks == source.peaks
    and tariff.stops == source.stops
    and tariff.entry_fees == source.entry_fees
    and tariff.longest_ride.micros() == source.longest_ride_minutes * 60_000_000
    and tariff.repeat_window.micros() == source.repeat_tap_seconds * 1_000_000
    and are_written_fares(tariff.fares, source)
    and are_written_week_passes(tariff.week_passes, source)
}

// No fare is made up, and none is left out.
pub spec fn are_written_fares(fares: [Fare], source: Source) -> Bool {
  every fare in fares {
    any ticket in source.tickets { is_ticket(fare, ticket) }
      or any pass in source.passes { is_pass(fare, pass, :day_pass) }
  }
    and every ticket in source.tickets { offers_ticket(fares, ticket) }
    and every pass in source.passes {
      any fare in fares { is_pass(fare, pass, :day_pass) }
    }
}

// Their order is kept too, since it settles ties.
pub spec fn are_written_week_passes(passes: [Fare], source: Source) -> Bool {
  passes.size == source.week_passes.size
    and every at, fare in passes { is_pass(fare, source.week_passes[at], :week_pass) }
}

// The ticket can be had for any time, and for off-peak rides without its surcharge if it has one.
pub spec fn offers_ticket(fares: [Fare], ticket: TicketSource) -> Bool {
  any fare in fares { is_ticket(fare, ticket) and fare.scope.allows_peak }
    and any fare in fares { is_ticket(fare, ticket) and fare.peak_surcharge == 0 }
}

// The fare is this ticket. It has the surcharge if it's valid at peak, and only then.
pub spec fn is_ticket(fare: Fare, ticket: TicketSource) -> Bool {
  opaque

  fare.name == ticket.name
    and fare.kind is :ticket(window)
    and window.micros() == ticket.transfer_minutes * 60_000_000
    and is_span(fare.scope.zones, ticket.zones)
    and fare.base_price == ticket.price.units
    and fare.peak_surcharge
      == (if fare.scope.allows_peak { ticket.peak_surcharge.units } else { 0 })
    and has_upgrades(fare, ticket.upgrades)
}

pub spec fn is_pass(fare: Fare, pass: PassSource, kind: Kind) -> Bool {
  opaque

  fare.name == pass.name
    and fare.kind == kind
    and is_span(fare.scope.zones, pass.zones)
    and fare.scope.allows_peak != pass.off_peak_only
    and fare.base_price == pass.price.units
    and fare.peak_surcharge == 0
    and has_upgrades(fare, pass.upgrades)
}

spec fn has_upgrades(fare: Fare, written: [UpgradeSource]) -> Bool {
  fare.upgrades.size == written.size
    and every at, upgrade in fare.upgrades { is_upgrade(upgrade, written[at], fare) }
}

// An upgrade keeps its fare's zones and hours, unless it says otherwise.
spec fn is_upgrade(upgrade: Upgrade, written: UpgradeSource, fare: Fare) -> Bool {
  zones = upgrade.scope.zones
  upgrade.name == written.name
    and upgrade.price == written.price.units
    and (if written.zones is some(pair) { is_span(zones, pair) } else { zones == fare.scope.zones })
    and upgrade.scope.allows_peak == (written.adds_peak or fare.scope.allows_peak)
}

spec fn is_span(zones: Zones, pair: ZonePair) -> Bool {
  zones.low == pair[0] and zones.high == pair[1]
}

// The tariffs that have to be accepted, of those whose JSON can be read. No others are.
pub spec fn is_sound(source: Source) -> Bool {
  tzdata.load(source.time_zone) is not none
    and source.stops.size > 0
    and has_fees_only_at_stops(source)
    and has_distinct_names(source)
    and upgrades_only_widen(source)
    and covers_every_ride(source)
}

pub spec fn has_fees_only_at_stops(source: Source) -> Bool {
  every stop, _ in source.entry_fees { source.stops.has(stop) }
}

pub spec fn has_distinct_names(source: Source) -> Bool {
  names = source.tickets.map(ticket => ticket.name)
    + source.passes.map(pass => pass.name)
    + source.week_passes.map(pass => pass.name)
  are_distinct(names)
}

pub spec fn upgrades_only_widen(source: Source) -> Bool {
  every ticket in source.tickets { all_include(ticket.upgrades, ticket.zones) }
    and every pass in source.passes { all_include(pass.upgrades, pass.zones) }
    and every pass in source.week_passes { all_include(pass.upgrades, pass.zones) }
}

pub spec fn all_include(upgrades: [UpgradeSource], zones: ZonePair) -> Bool {
  every upgrade in upgrades {
    if upgrade.zones is some(wider) { wider[0] <= zones[0] and zones[1] <= wider[1] }
  }
}

// One ticket or day pass, perhaps with an upgrade, is valid at every stop and at all hours.
pub spec fn covers_every_ride(source: Source) -> Bool {
  any ticket in source.tickets { ticket_goes_anywhere(ticket, source) }
    or any pass in source.passes { pass_goes_anywhere(pass, source) }
}

pub spec fn ticket_goes_anywhere(ticket: TicketSource, source: Source) -> Bool {
  has_every_stop(ticket.zones, source)
    or any upgrade in ticket.upgrades { has_every_stop(upgrade.zones else ticket.zones, source) }
}

pub spec fn pass_goes_anywhere(pass: PassSource, source: Source) -> Bool {
  has_all_hours = source.peaks.size == 0 or not pass.off_peak_only
  (has_all_hours and has_every_stop(pass.zones, source)) or any upgrade in pass.upgrades {
    (has_all_hours or upgrade.adds_peak) and has_every_stop(upgrade.zones else pass.zones, source)
  }
}

pub spec fn has_every_stop(zones: ZonePair, source: Source) -> Bool {
  every _, zone in source.stops { zones[0] <= zone <= zones[1] }
}

pub proof fn written_terms_are_possible(source: Source, fares: [Fare]) {
  require are_written_fares(fares, source), upgrades_only_widen(source)
  claim every fare in fares { fare.kind is :day_pass or has_possible_terms(fare) }
}

pub proof fn written_week_passes_are_possible(source: Source, passes: [Fare]) {
  require are_written_week_passes(passes, source),
    upgrades_only_widen(source),
    has_distinct_names(source)
  claim every pass in passes { is_possible_week_pass(pass) }
  claim are_distinct(passes.map(pass => pass.name))
}
