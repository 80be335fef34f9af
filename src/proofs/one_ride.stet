// Why the rules put no tap in two rides, and leave out only repeats.
part of pairing

proof fn one_partner(
  taps: [Tap],
  longest: Duration,
  day: Period,
  entry: Tap,
  exit: Tap,
  other: Tap,
) {
  require are_partners(taps, longest, day, entry, exit)
  claim if are_partners(taps, longest, day, entry, other) { other == exit }
  claim if are_partners(taps, longest, day, other, exit) { other == entry }

  partners_agree(taps, longest, day, entry, exit)
  partners_agree(taps, longest, day, other, exit)
}

// Whatever the taps, the rules never put one of them in two rides.
pub proof fn one_ride_for_a_tap(
  tariff: Tariff,
  day: Period,
  taps: [Tap],
  tap: Tap,
  a: Ride,
  b: Ride,
) {
  require is_ride(tariff, day, taps, a),
    is_ride(tariff, day, taps, b),
    has_tap(a, tap),
    has_tap(b, tap)
  claim a == b

  spec kept = counted(tariff, day, taps)
  if a.entry is some(entry) and a.exit is some(exit) {
    if b.entry is some(other) {
      one_partner(kept, tariff.longest_ride, day, entry, exit, other)
    }

    if b.exit is some(other) {
      one_partner(kept, tariff.longest_ride, day, entry, exit, other)
    }
  }

  prove a.entry == b.entry and a.exit == b.exit
}

pub spec fn is_accounted_for(tariff: Tariff, taps: [Tap], rides: [Ride], tap: Tap) -> Bool {
  (tap.kind is :exit and is_repeat(taps, tariff.repeat_window, tap))
    or any ride in rides { has_tap(ride, tap) }
}

// A list of rides that accounts for every counted tap has every ride.
pub proof fn no_ride_is_missing(tariff: Tariff, day: Period, taps: [Tap], rides: [Ride]) {
  require every ride in rides { is_ride(tariff, day, taps, ride) }
  require every tap in counted(tariff, day, taps) { is_accounted_for(tariff, taps, rides, tap) }

  claim every ride: Ride {
    if is_ride(tariff, day, taps, ride) { rides.has(ride) }
  } by {
    if (ride.entry else ride.exit) is some(tap) {
      prove counted(tariff, day, taps).has(tap)
      if rides.first_where(each => has_tap(each, tap)) is some(found) {
        one_ride_for_a_tap(tariff, day, taps, tap, ride, found)
      }
    }
  }
}

// The ride that's made of these taps.
pub spec fn ride_with(tariff: Tariff, entry: Tap?, exit: Tap?) -> Ride {
  start = (entry else exit)?.at else Moment.epoch()
  var zones = tariff.all_zones
  if (entry, exit) is (some(first), some(second))
      and tariff.stops.get(first.stop) is some(from)
      and tariff.stops.get(second.stop) is some(to) {
    zones = Zones { low: min(from, to), high: max(from, to) }
  }

  Ride {
    entry,
    exit,
    travel: Travel {
      start,
      zones,
      is_peak: is_in_peak_hours(tariff.calendar, start),
      entry_fee: fee_to_enter(tariff, entry),
    },
  }
}

pub proof fn tap_has_a_ride(tariff: Tariff, day: Period, taps: [Tap], tap: Tap) {
  require taps.has(tap), not is_repeat(taps, tariff.repeat_window, tap)
  claim any ride: Ride { is_ride(tariff, day, taps, ride) and has_tap(ride, tap) }

  spec kept = counted(tariff, day, taps)
  if kept.first_where(other => are_partners(kept, tariff.longest_ride, day, tap, other))
      is some(exit) {
    prove is_ride(tariff, day, taps, ride_with(tariff, tap, exit))
  } else if kept.first_where(other => are_partners(kept, tariff.longest_ride, day, other, tap))
      is some(entry) {
    prove is_ride(tariff, day, taps, ride_with(tariff, entry, tap))
  } else if tap.kind is :entry {
    prove is_ride(tariff, day, taps, ride_with(tariff, tap, none))
  } else {
    prove is_ride(tariff, day, taps, ride_with(tariff, none, tap))
  }
}
