// Why two service days agree about a ride that starts before the turn of the day and ends after it.
part of pairing

spec fn is_to_one_side(day: Period, turn: Moment) -> Bool { day.until <= turn or turn <= day.from }

spec fn is_between(first: Tap, tap: Tap, last: Tap) -> Bool {
  precedes(first, tap) and precedes(tap, last)
}

spec fn is_next_exit(taps: [Tap], entry: Tap, exit: Tap) -> Bool {
  taps.has(entry)
    and taps.has(exit)
    and entry.kind is :entry
    and exit.kind is :exit
    and every tap in taps { tap.kind is :entry or not is_between(entry, tap, exit) }
}

// No instant ride changes which of such a ride's taps are counted.
proof fn only_repeats_matter(
  tariff: Tariff,
  day: Period,
  taps: [Tap],
  turn: Moment,
  entry: Tap,
  exit: Tap,
  tap: Tap,
) {
  require is_next_exit(taps, entry, exit), entry.at < turn <= exit.at, is_to_one_side(day, turn)
  require taps.has(tap), tap == entry or is_between(entry, tap, exit)
  claim is_counted(tariff, day, taps, tap) == not is_repeat(taps, tariff.repeat_window, tap)

  spec longest = tariff.longest_ride
  prove every other in taps {
    if is_instant(taps, longest, day, other) { day.has(other.at) and is_tied(taps, other) }
  } by {
    instant_is_in_day(taps, longest, day, other)
    run_ends_at(taps, longest, day, other)
  }

  prove every other in taps {
    if is_between(entry, other, exit) { not is_tied(taps, other) }
  }

  prove not follows_instant(taps, longest, day, tap)
  prove if is_tied(taps, tap) { not is_repeat(taps, tariff.repeat_window, tap) }
}

proof fn same_overnight_pair(
  tariff: Tariff,
  a: Period,
  b: Period,
  taps: [Tap],
  turn: Moment,
  entry: Tap,
  exit: Tap,
) {
  require entry.at < turn <= exit.at, is_to_one_side(a, turn), is_to_one_side(b, turn)
  require are_partners(counted(tariff, a, taps), tariff.longest_ride, a, entry, exit)
  claim are_partners(counted(tariff, b, taps), tariff.longest_ride, b, entry, exit)

  prove is_next_exit(taps, entry, exit)
  prove not is_repeat(taps, tariff.repeat_window, exit)
  prove every tap in taps {
    if tap == entry or is_between(entry, tap, exit) {
      is_counted(tariff, a, taps, tap) == is_counted(tariff, b, taps, tap)
    }
  } by {
    only_repeats_matter(tariff, a, taps, turn, entry, exit, tap)
    only_repeats_matter(tariff, b, taps, turn, entry, exit, tap)
  }

  across_pair(counted(tariff, b, taps), tariff.longest_ride, b, entry, exit)
}

pub proof fn same_overnight_ride(
  tariff: Tariff,
  a: Period,
  b: Period,
  taps: [Tap],
  turn: Moment,
  ride: Ride,
  tap: Tap,
) {
  require is_to_one_side(a, turn), is_to_one_side(b, turn)
  require is_ride(tariff, a, taps, ride), has_tap(ride, tap), ride.travel.start < turn <= tap.at
  claim is_ride(tariff, b, taps, ride)

  if ride.entry is some(entry) and ride.exit is some(exit) {
    same_overnight_pair(tariff, a, b, taps, turn, entry, exit)
  }
}
