// Why the rules put each counted tap in exactly one ride.
part of pairing

proof fn one_partner(taps: [Tap], longest: Duration, entry: Tap, exit: Tap, other: Tap) {
  require are_partners(taps, longest, entry, exit)
  claim if are_partners(taps, longest, entry, other) { other == exit }
  claim if are_partners(taps, longest, other, exit) { other == entry }
}

// Whatever the taps, the rules never put one of them in two rides.
pub proof fn one_ride_for_a_tap(tariff: Tariff, taps: [Tap], tap: Tap, a: Ride, b: Ride) {
  require is_ride(tariff, taps, a), is_ride(tariff, taps, b), has_tap(a, tap), has_tap(b, tap)
  claim a == b

  spec kept = counted(taps, tariff.repeat_window)
  if a.entry is some(entry) and a.exit is some(exit) {
    if b.entry is some(other) { one_partner(kept, tariff.longest_ride, entry, exit, other) }
    if b.exit is some(other) { one_partner(kept, tariff.longest_ride, entry, exit, other) }
  }

  prove a.entry == b.entry and a.exit == b.exit
}

// A list of rides that has every counted tap has every ride.
pub proof fn no_ride_is_missing(tariff: Tariff, taps: [Tap], rides: [Ride]) {
  require every ride in rides { is_ride(tariff, taps, ride) }
  require every tap in counted(taps, tariff.repeat_window) {
    any ride in rides { has_tap(ride, tap) }
  }

  claim every ride: Ride {
    if is_ride(tariff, taps, ride) { rides.has(ride) }
  } by {
    if (ride.entry else ride.exit) is some(tap) {
      prove counted(taps, tariff.repeat_window).has(tap)
      if rides.first_where(each => has_tap(each, tap)) is some(found) {
        one_ride_for_a_tap(tariff, taps, tap, ride, found)
      }
    }
  }
}

// The ride that's made of these taps.
pub spec fn ride_with(tariff: Tariff, entry: Tap?, exit: Tap?) -> Ride {
  start = (entry else exit)?.at else Moment.epoch()
  var zones = tariff.all_zones
  if (entry, exit) is (some(first), some(second))
      and tariff.stops.get(first.stop) is some(from)
      and tariff.stops.get(second.stop) is some(to) {
    zones = Zones { low: min(from, to), high: max(from, to) }
  }

  Ride {
    entry,
    exit,
    travel: Travel { start, zones, is_peak: is_in_peak_hours(tariff.calendar, start) },
  }
}

pub proof fn counted_tap_has_a_ride(tariff: Tariff, taps: [Tap], tap: Tap) {
  require counted(taps, tariff.repeat_window).has(tap),
    every each in taps { tariff.stops.has(each.stop) }
  claim any ride: Ride { is_ride(tariff, taps, ride) and has_tap(ride, tap) }

  spec kept = counted(taps, tariff.repeat_window)
  if kept.first_where(other => are_partners(kept, tariff.longest_ride, tap, other)) is some(exit) {
    prove is_ride(tariff, taps, ride_with(tariff, tap, exit))
  } else if kept.first_where(other => are_partners(kept, tariff.longest_ride, other, tap))
      is some(entry) {
    prove is_ride(tariff, taps, ride_with(tariff, entry, tap))
  } else if tap.kind is :entry {
    prove is_ride(tariff, taps, ride_with(tariff, tap, none))
  } else {
    prove is_ride(tariff, taps, ride_with(tariff, none, tap))
  }
}
